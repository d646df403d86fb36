import ./samples { round_of }

fn accepts(places: [Size]) -> Bool {
  Staffing.checked(round_of("A B C Bh A2", "A>B B>AC"), places) is not none
}

test "staying, swapping and taking a vacancy are accepted" {
  expect accepts([0, 1]) and accepts([1, 0]) and accepts([1, 2])
}

test "a school that wasn't requested is refused" { expect not accepts([2, 1]) }
test "another post at a teacher's own school is refused" { expect not accepts([4, 1]) }
test "a post in the wrong subject is refused" { expect not accepts([3, 1]) }
test "two teachers in one post are refused" { expect not accepts([1, 1]) }

test "everyone needs a post that exists" {
  expect not accepts([0]) and not accepts([0, 1, 2]) and not accepts([0, 5])
}

test "a round in which two teachers start in one post is refused" {
  expect Staffing.checked(round_of("A B", "A>B A>"), [1, 0]) is none
}

test "each teacher who moves is one request granted" {
  staffing = Staffing.checked(round_of("A B C", "A>B B>A C>A"), [1, 0, 2]) else panic("it's safe")
  expect staffing.granted() == 2 and staffing.round.request_count() == 3
}
