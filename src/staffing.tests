import ./samples { Picks, random_round, round_of, searched }

fn accepts(places: [Size]) -> Bool {
  Staffing.checked(round_of("A B C Bh A2", "A>B B>AC"), places) is not none
}

test "staying, swapping and taking a vacancy are accepted" {
  expect accepts([0, 1]) and accepts([1, 0]) and accepts([1, 2])
}

test "a school that wasn't requested is refused" { expect not accepts([2, 1]) }
test "another post at a teacher's own school is refused" { expect not accepts([4, 1]) }
test "a post in the wrong subject is refused" { expect not accepts([3, 1]) }
test "two teachers in one post are refused" { expect not accepts([1, 1]) }

test "everyone needs a post that exists" {
  expect not accepts([0]) and not accepts([0, 1, 2]) and not accepts([0, 5])
}

test "a round in which two teachers start in one post is refused" {
  expect Staffing.checked(round_of("A B", "A>B A>"), [1, 0]) is none
}

test "each teacher who moves is one request granted" {
  staffing = Staffing.checked(round_of("A B C", "A>B B>A C>A"), [1, 0, 2]) else panic("it's safe")
  expect staffing.granted() == 2 and staffing.round.request_count() == 3
}

test "a withdrawal cancels a whole circle, and no other" {
  var staffing = searched(round_of("A B C D E", "A>B B>C C>A D>E E>D"))
  expect staffing.withdraw(1) == [1, 0, 2] and staffing.places == [0, 1, 2, 4, 3]
}

test "a withdrawal cancels the moves behind it in a chain, and not those ahead" {
  var staffing = searched(round_of("A B C D", "A>B B>C C>D"))
  expect staffing.withdraw(1) == [1, 0] and staffing.places == [0, 1, 3]
  expect staffing.withdraw(2) == [2] and staffing.places == [0, 1, 2]
}

test "a teacher who isn't moving has nothing to cancel" {
  var staffing = searched(round_of("A B C", "A>C B>C"))
  expect staffing.withdraw(1) == [] and staffing.places == [2, 1]
}

// A move is cancelled if its teacher withdrew, or if its post's holder is staying.
fn model_withdrawals(issued: Staffing, withdrawn: [Size]) -> List<Size> {
  var places = copy issued.places
  for _ in 0..places.size {
    for who, teacher in issued.round.teachers {
      is_blocked = places.count(place => place == places[who]) > 1
      if withdrawn.has(who) or is_blocked { places[who] = teacher.own_post }
    }
  }

  places
}

test "withdrawals in any order match the model" (seed: u64, picks: Picks) {
  issued = searched(random_round(seed, 30, 8))
  var staffing = copy issued, withdrawn = List<Size>()
  for pick in picks {
    who = Int(pick) % issued.places.size
    _ = staffing.withdraw(who)
    withdrawn.push(who)
    expect staffing.places == model_withdrawals(issued, withdrawn)
  }
}
