import ./cancelled_moves { Move }
import ./groups
import ./report
import ./samples { Picks, list_for, random_round, round_of }

test "a cancelled move is put down to the first withdrawal that it depended on" {
  var list = list_for(round_of("A B C D E", "A>B B>C C>D D>E"))
  expect list.withdraw(1) == [1, 0] and list.withdraw(0) == [] and list.withdraw(3) == [3, 2]
  expect list.withdrawn == [1, 0, 3]
  expect list.cancelled_by == Map.of_pairs([(0, 1), (1, 1), (2, 3), (3, 3)])
}

test "a withdrawal cancels a printed circle, or a chain down to its line" (
  seed: u64,
  picks: Picks,
) {
  var list = list_for(random_round(seed, 30, 8)), expected = Map<Size, Size>()
  issued = list.offered
  printed = groups.find_groups(issued.round.own_posts(), issued.places)
  for pick in picks {
    who = Int(pick) % issued.places.size
    _ = list.withdraw(who)
    for group in printed {
      line = group.teachers.find(who) else continue
      affected = if group.kind is :circle { group.teachers[..] } else { group.teachers[..line + 1] }
      for teacher in affected { _ = expected.get_or_insert(teacher, who) }
    }

    expect list.cancelled_by == expected
  }
}

test "a list reads back, and prints the same, after any withdrawals" (seed: u64, picks: Picks) {
  var list = list_for(random_round(seed, 30, 8))
  for pick in picks { _ = list.withdraw(Int(pick) % list.standing.places.size) }

  read_back = TransferList.decode(list.encode())
  expect read_back == list and report.list_text(read_back) == report.list_text(list)
}

test "a withdrawal cancels what depends on it, whichever offer made it" {
  var list = list_for(round_of("A B C D", "A>C B>C D>B"))
  expect list.withdraw(0) == [0] and list.reoffer() and list.standing.places == [0, 2, 1]
  expect list.cancelled_by.is_empty() and not list.reoffer()
  expect list.withdraw(1) == [1, 2] and list.standing.places == [0, 1, 3]
}

// Returns the teachers in the group that has each number, or nobody if it's gone.
fn numbered(list: TransferList) -> List<List<Size>> {
  list.numbered_groups().map(group => group?.teachers else [])
}

test "new moves join a chain at the top, and it keeps its number" {
  var list = list_for(round_of("A B C D E F G", "A>B B>C D>E E>D F>B G>F"))
  expect numbered(list) == [[0, 1], [2, 3]]
  _ = list.withdraw(0)
  expect list.reoffer() and numbered(list) == [[5, 4, 1], [2, 3]]
}

test "a group's number is never used again, even for the same teacher" {
  var list = list_for(round_of("A B C D", "A>D B>D C>D D>ABC"))
  expect numbered(list) == [[0, 3]]
  _ = list.withdraw(0)
  expect list.reoffer() and numbered(list) == [[], [1, 3]]
  _ = list.withdraw(1)
  expect list.reoffer() and numbered(list) == [[], [], [2, 3]]
}

test "an offer that grants nothing leaves the list as it was" {
  var list = list_for(round_of("A B", "A>B B>A"))
  _ = list.withdraw(0)
  before = copy list
  expect not list.reoffer() and list == before
}

test "a list reads back after any offers and withdrawals" (seed: u64, picks: Picks) {
  var list = list_for(random_round(seed, 30, 8))
  for pick in picks {
    _ = list.withdraw(Int(pick) % list.standing.places.size)
    if pick % 3 == 0 { _ = list.reoffer() }
    expect TransferList.decode(list.encode()) == list
  }
}

test "a later offer's moves are checked when they're read" {
  var list = list_for(round_of("A B C D", "A>C B>C D>B"))
  _ = list.withdraw(0)
  expect list.reoffer()
  (edited, reason) = each(
    (`,"offered":[2,2,1]`, "its moves break a rule"),
    (`,"offered":[3,2,1]`, "its moves break a rule"),
    (`,"offered":[0,2]`, "its moves break a rule"),
    ("", "its offers don't match its moves"),
  )

  expect TransferList.decode(list.encode().replace(`,"offered":[0,2,1]`, edited)) fails Damaged {
    reason,
  }
}

// An earlier version saved this, when a subject could have two spellings.
const earlier_list: [u8] = embed "../test/data/earlier_list.json"

test "a list that an earlier version issued keeps its moves and withdrawals" {
  list = TransferList.decode(earlier_list)
  expect list.offered.places == [3, 1] and list.standing.places == [1, 0]
  expect list.cancelled_by == Map.of_pairs([(0, 0), (1, 0)])
  expect list.encode().bytes == earlier_list
}

test "a list that an earlier version issued is never offered again" {
  var list = TransferList.decode(earlier_list)
  expect list.reoffer() fails IssuedEarlier {}
  _ = list.withdraw(1)
  list = TransferList.decode(list.encode())
  expect list.withdrawn == [0, 1]
  expect list.reoffer() fails IssuedEarlier {}
}

// Changes each digit of a file in turn, and returns the lists that aren't refused.
fn lists_with_a_digit_changed(saved: [u8]) -> List<TransferList> {
  var lists = List<TransferList>()
  for position, byte in saved {
    if not byte.is_digit() { continue }
    for digit in "012349".bytes {
      var contents = copy saved
      contents[position] = digit
      lists.push(TransferList.decode(contents) catch Damaged(_) { continue })
    }
  }

  lists
}

test "a list with any digit changed is refused or printed, and never crashes" {
  for list in lists_with_a_digit_changed(earlier_list) {
    expect report.list_text(list).starts_with("2 requests")
  }
}

test "a list with offers and any digit changed is refused or used, and never crashes" {
  var original = list_for(round_of("A B C D", "A>D B>D C>D D>ABC"))
  _ = original.withdraw(0)
  expect original.reoffer()
  _ = original.withdraw(1)
  var lists = lists_with_a_digit_changed(original.encode())
  for edit list in lists {
    expect report.list_text(list).starts_with("4 requests")
    if list.reoffer() {
      expect report.latest_offer_text(list).starts_with("Offer 3: ")
    }
  }
}

test "a move stays cancelled while it depends on another withdrawal" {
  var list = list_for(round_of("A B C D E", "A>B B>C C>D D>E"))
  expect list.withdraw(3) == [3, 2, 1, 0] and list.withdraw(1) == []
  expect list.reinstate(3) == [2, 3] and list.cancelled_by == Map.of_pairs([(0, 1), (1, 1)])
  expect list.reinstate(1) == [0, 1] and list.standing == list.offered
}

test "a circle is restored only when nobody in it has withdrawn" {
  var list = list_for(round_of("A B C", "A>B B>C C>A"))
  for who in [0, 2] { _ = list.withdraw(who) }
  (first, second) = each((0, 2), (2, 0))
  expect list.reinstate(first) == [] and list.withdrawn == [second]
  expect list.cancelled_by.values() == [second, second, second]
  expect list.reinstate(second) == [0, 1, 2]
}

test "a withdrawal that's taken back straight away leaves no trace" (seed: u64, picks: Picks) {
  var list = list_for(random_round(seed, 30, 8))
  for pick in picks {
    who = Int(pick) % list.standing.places.size
    if list.withdrawn.has(who) {
      _ = list.reinstate(who)
    } else {
      var undone = copy list
      cancelled = undone.withdraw(who)
      expect undone.reinstate(who) == cancelled.sorted() and undone == list
      _ = list.withdraw(who)
    }

    if pick % 3 == 0 { _ = list.reoffer() }
  }
}

test "an offer keeps the moves that it clears out, with their groups and offers" {
  var list = list_for(round_of("A B C D", "A>D B>D C>D D>ABC"))
  for who in [0, 1] {
    _ = list.withdraw(who)
    expect list.reoffer()
  }

  kept = list.history?.cleared else panic("there was an offer")
  expect kept.map(each => each.position) == [0, 1]
  expect kept[0].moves == [Move { who: 0, post: 3, offer: 1 }, Move { who: 3, post: 0, offer: 1 }]
  expect kept[1].moves == [Move { who: 1, post: 3, offer: 2 }, Move { who: 3, post: 1, offer: 2 }]
}

// Makes these withdrawals, and then an offer that grants a move.
fn offered_after(round: Round, withdrawn: [Size]) -> TransferList {
  var list = list_for(round)
  for who in withdrawn { _ = list.withdraw(who) }
  expect list.reoffer()
  list
}

test "a group that an offer cleared out comes back with its number" {
  var list = offered_after(round_of("A B C D E", "A>B B>A C>E D>E"), [0, 2])
  expect numbered(list) == [[], [], [3]]
  expect list.reinstate(0) == [0, 1] and numbered(list) == [[0, 1], [], [3]]
}

test "a move whose post was given away is gone for good" {
  var list = offered_after(round_of("A B C", "A>C B>C"), [0])
  expect list.reinstate(0) == [] and list.standing.places == [0, 2]
  _ = list.withdraw(1)
  expect list.withdraw(0) == [] and list.reinstate(0) == []
}

test "a teacher keeps a later move, and the rest of their chain is restored" {
  var list = offered_after(round_of("A B C D", "A>C B>AD"), [0])
  expect list.reinstate(0) == [0] and list.standing.places == [2, 3]
  expect numbered(list) == [[0], [1]]
}

test "a restored move is in the group of the teacher whose post it takes" {
  var list = offered_after(round_of("A B C", "A>B B>AC"), [0])
  expect list.reinstate(0) == [0] and numbered(list) == [[], [0, 1]]
}

test "a cleared move waits for every withdrawal that it depends on" {
  var list = offered_after(round_of("A B C D E F", "A>B B>C D>F E>F"), [0, 2])
  _ = list.withdraw(1)
  expect list.reinstate(0) == [] and list.reinstate(1) == [0, 1]
  expect numbered(list) == [[0, 1], [], [3]]
}

test "a cancelled row makes way for a restored move, and can be restored in its turn" {
  var list = offered_after(round_of("A B C", "A>B B>AC C>B"), [0])
  expect list.withdraw(2) == [2, 1] and list.reinstate(0) == [0, 1]
  expect numbered(list) == [[0, 1], []] and list.cancelled_by.is_empty()
  expect report.list_text(list).count("offer 2") == 0

  expect list.withdraw(0) == [0, 1] and list.reinstate(2) == [1, 2]
  expect numbered(list) == [[], [1, 2]] and report.list_text(list).count("offer 2") == 2
}

test "moves from two offers are restored as a circle, which takes its last move's number" {
  var list = offered_after(round_of("A B C D E F X Y", "F>Y B>CA C>X A>YB D>X E>Y"), [0, 2])
  expect numbered(list) == [[], [], [1, 3], [4]] and list.withdraw(3) == [3, 1] and list.reoffer()
  expect list.reinstate(2) == [] and list.reinstate(3) == [1, 3]
  expect numbered(list) == [[], [1, 3], [], [4], [5]]
}

test "a withdrawal is recent until there's an offer, or an older one is taken back" {
  var list = offered_after(round_of("A B C D E F G", "A>B B>C D>F E>F G>F"), [0, 2])
  for who in [1, 3, 4] { _ = list.withdraw(who) }
  expect list.recent == [1, 3, 4] and TransferList.decode(list.encode()) == list
  expect list.reinstate(4) == [] and list.recent == [1, 3]

  if each(false, true) { expect list.reoffer() } else { _ = list.reinstate(0) }
  expect list.recent == []
}

test "a list is refused if it has a recent withdrawal that wasn't made" {
  saved = offered_after(round_of("A B C", "A>C B>C"), [0]).encode()
  expect TransferList.decode(saved.replace(`"recent":[]`, `"recent":[1]`)) fails Damaged {
    reason: "it has a withdrawal from a move that isn't there",
  }
}

test "a circle's moves come back as they can be made, whoever withdrew first" {
  round = round_of("A B C D X", "A>B B>CX C>D D>A")
  var list = offered_after(round, each([0, 2], [2, 0]))
  expect list.reinstate(0) == [0, 3] and numbered(list) == [[], [3, 0, 1]]
  expect list.reinstate(2) == [2] and numbered(list) == [[], [2, 3, 0, 1]]
}

test "a move is held back until a withdrawal from another offer's group frees its post" {
  var list = offered_after(round_of("A B C D E X Y", "A>X B>AY C>EB D>CY E>D"), [4, 0])
  expect list.withdraw(1) == [1, 2, 3] and list.reoffer()
  expect list.reinstate(1) == [] and list.reinstate(0) == [0, 1, 2]
  expect numbered(list) == [[2, 1, 0], [], [], [3]]
}

test "a move that another withdrawal cancelled isn't restored by withdrawing and coming back" {
  // The offer gives B's post to D, who then leaves it empty.
  var list = offered_after(round_of("A B C D E X Y", "D>EB A>B B>CY C>X E>D"), [3, 4])
  expect list.withdraw(0) == [0] and list.standing.places == [3, 0, 6, 2, 4]
  before = copy list
  expect list.withdraw(1) == [] and list.reinstate(1) == [] and list == before
  expect list.reinstate(3) == [1, 3]
}

test "a list with cleared moves and any digit changed is refused or restored, and never crashes" {
  saved = offered_after(round_of("A B C D E", "A>B B>A C>E D>E"), [0, 2]).encode()
  var lists = lists_with_a_digit_changed(saved)
  for edit list in lists {
    who = list.withdrawn[0]
    restored = list.reinstate(who) catch Damaged(_) { continue }
    expect report.reinstatement_text(list, who, restored).count(" -> ") == restored.size
  }
}

// Returns the list as a version without `reinstate` would have saved it.
fn without_cleared_moves(list: TransferList) -> TransferList {
  var saved = json.decode<Saved>(list.encode())
  if edit saved.history is some(history) { history.cleared = none }
  saved.recent = none
  restore(saved)
}

test "the issue's moves are restored though an earlier version's offer cleared them out" {
  round = round_of("A B C D E F", "A>B B>A C>F D>F E>F")
  var list = without_cleared_moves(offered_after(round, [0, 2]))
  if each(false, true) {
    _ = list.withdraw(3)
    expect list.reoffer()
  }

  expect list.reinstate(2) == [] and list.reinstate(0) == [0, 1] and numbered(list)[0] == [0, 1]
}

test "a withdrawal that's taken back straight away doesn't show in an earlier version's list" (
  seed: u64,
  picks: Picks,
) {
  var list = list_for(random_round(seed, 30, 8))
  for pick in picks {
    who = Int(pick) % list.standing.places.size
    if list.withdrawn.has(who) { continue }

    var undone = without_cleared_moves(list)
    _ = undone.withdraw(who)
    _ = undone.reinstate(who)
    expect report.list_text(undone) == report.list_text(list)
    _ = list.withdraw(who)
    if pick % 3 == 0 { _ = list.reoffer() }
  }
}

// Returns the list as a version that didn't record recent withdrawals would have saved it.
fn without_recent(list: TransferList) -> TransferList {
  restore(Saved { ..json.decode<Saved>(list.encode()), recent: none })
}

test "a withdrawal that an earlier version just recorded is taken back with no trace" {
  // The offer gives B's post to D, who then leaves it empty.
  var list = offered_after(round_of("A B C D E X Y", "D>EB A>B B>CY C>X E>D"), [3, 4])
  _ = list.withdraw(0)
  before = report.list_text(list)
  _ = list.withdraw(1)
  list = without_recent(list)
  expect list.reinstate(1) == [] and report.list_text(list) == before
}

test "an earlier version's last withdrawal isn't recent if it came before the latest offer" {
  round = round_of("A B C D X", "A>B B>CX C>D D>A")
  var list = without_recent(offered_after(round, each([0, 2], [2, 0])))
  expect list.reinstate(0) == [0, 3] and list.reinstate(2) == [2]
}

test "moves that an earlier version left out don't come back by withdrawing and coming back" {
  // The circle's first withdrawal was taken back, and that restored nothing.
  offered = offered_after(round_of("A B C D X", "A>B B>CX C>D D>A"), each([0], [0, 2]))
  var list = restore(Saved { ..json.decode<Saved>(offered.encode()), withdrawn: [2], recent: none })
  before = report.list_text(list)
  expect list.withdraw(3) == [] and list.reinstate(3) == [] and report.list_text(list) == before
  expect list.reinstate(2) == [0, 2, 3]
}
