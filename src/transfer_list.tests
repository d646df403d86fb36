import ./groups
import ./report
import ./samples { random_round, round_of }
import ./search

// The old method grants nothing here, so the new list stands.
fn list_for(round: Round) -> TransferList {
  TransferList.issue(Comparison.checked(round, round.own_posts(), search.follow_wishes(round)))
}

test "a cancelled move is put down to the first withdrawal that it depended on" {
  var list = list_for(round_of("A B C D E", "A>B B>C C>D D>E"))
  expect list.withdraw(1) == [1, 0] and list.withdraw(0) == [] and list.withdraw(3) == [3, 2]
  expect list.withdrawn == [1, 0, 3]
  expect list.cancelled_by == Map.of_pairs([(0, 1), (1, 1), (2, 3), (3, 3)])
}

// That's enough for every teacher in the round to withdraw twice.
type Picks = List<u8> where it.size <= 60

test "a withdrawal cancels a printed circle, or a chain down to its line" (
  seed: u64,
  picks: Picks,
) {
  var list = list_for(random_round(seed, 30, 8)), expected = Map<Size, Size>()
  issued = list.issued()
  printed = groups.find_groups(issued.round.own_posts(), issued.places)
  for pick in picks {
    who = Int(pick) % issued.places.size
    _ = list.withdraw(who)
    for group in printed {
      line = group.teachers.find(who) else continue
      affected = if group.kind is :circle { group.teachers[..] } else { group.teachers[..line + 1] }
      for teacher in affected { _ = expected.get_or_insert(teacher, who) }
    }

    expect list.cancelled_by == expected
  }
}

test "a list reads back, and prints the same, after any withdrawals" (seed: u64, picks: Picks) {
  var list = list_for(random_round(seed, 30, 8))
  for pick in picks { _ = list.withdraw(Int(pick) % list.standing.places.size) }

  read_back = TransferList.decode(list.encode())
  expect read_back == list and report.list_text(read_back) == report.list_text(list)
}

// An earlier version saved this, when a subject could have two spellings.
const earlier_file: [u8] = embed "../test/data/earlier_list.json"

test "a list that an earlier version issued keeps its moves and withdrawals" {
  list = TransferList.decode(earlier_file)
  expect list.issued().places == [3, 1] and list.standing.places == [1, 0]
  expect list.cancelled_by == Map.of_pairs([(0, 0), (1, 0)])
  expect list.encode().bytes == earlier_file
}

test "a list with any digit changed is refused or printed, and never crashes" {
  for position, byte in earlier_file {
    if not byte.is_digit() { continue }
    for digit in "012349".bytes {
      var contents = copy earlier_file
      contents[position] = digit
      list = TransferList.decode(contents) catch Damaged(_) { continue }
      expect report.list_text(list).starts_with("2 requests")
    }
  }
}
