import ../report
import ../samples { Picks, list_for, random_round, round_of }

test "a move stays cancelled while it depends on another withdrawal" {
  var list = list_for(round_of("A B C D E", "A>B B>C C>D D>E"))
  expect list.withdraw(3) == [3, 2, 1, 0] and list.withdraw(1) == []
  expect list.reinstate(3) == [2, 3] and list.cancelled_by == Map.of_pairs([(0, 1), (1, 1)])
  expect list.reinstate(1) == [0, 1] and list.standing == list.offered
}

test "a circle is restored only when nobody in it has withdrawn" {
  var list = list_for(round_of("A B C", "A>B B>C C>A"))
  for who in [0, 2] { _ = list.withdraw(who) }
  (first, second) = each((0, 2), (2, 0))
  expect list.reinstate(first) == [] and list.withdrawn == [second]
  expect list.cancelled_by.values() == [second, second, second]
  expect list.reinstate(second) == [0, 1, 2]
}

test "a withdrawal that's taken back straight away leaves no trace" (seed: u64, picks: Picks) {
  var list = list_for(random_round(seed, 30, 8))
  for pick in picks {
    who = Int(pick) % list.standing.places.size
    if list.withdrawn.has(who) {
      _ = list.reinstate(who)
    } else {
      var undone = copy list
      cancelled = undone.withdraw(who)
      expect undone.reinstate(who) == cancelled.sorted() and undone == list
      _ = list.withdraw(who)
    }

    if pick % 3 == 0 { _ = list.reoffer() }
  }
}

test "a group that an offer cleared out comes back with its number" {
  var list = offered_after(round_of("A B C D E", "A>B B>A C>E D>E"), [0, 2])
  expect numbered(list) == [[], [], [3]]
  expect list.reinstate(0) == [0, 1] and numbered(list) == [[0, 1], [], [3]]
}

test "a move whose post was given away is gone for good" {
  var list = offered_after(round_of("A B C", "A>C B>C"), [0])
  expect list.reinstate(0) == [] and list.standing.places == [0, 2]
  _ = list.withdraw(1)
  expect list.withdraw(0) == [] and list.reinstate(0) == []
}

test "a teacher keeps a later move, and the rest of their chain is restored" {
  var list = offered_after(round_of("A B C D", "A>C B>AD"), [0])
  expect list.reinstate(0) == [0] and list.standing.places == [2, 3]
  expect numbered(list) == [[0], [1]]
}

test "a restored move is in the group of the teacher whose post it takes" {
  var list = offered_after(round_of("A B C", "A>B B>AC"), [0])
  expect list.reinstate(0) == [0] and numbered(list) == [[], [0, 1]]
}

test "a cleared move waits for every withdrawal that it depends on" {
  var list = offered_after(round_of("A B C D E F", "A>B B>C D>F E>F"), [0, 2])
  _ = list.withdraw(1)
  expect list.reinstate(0) == [] and list.reinstate(1) == [0, 1]
  expect numbered(list) == [[0, 1], [], [3]]
}

test "a cancelled row makes way for a restored move, and can be restored in its turn" {
  var list = offered_after(round_of("A B C", "A>B B>AC C>B"), [0])
  expect list.withdraw(2) == [2, 1] and list.reinstate(0) == [0, 1]
  expect numbered(list) == [[0, 1], []] and list.cancelled_by.is_empty()
  expect report.list_text(list).count("offer 2") == 0

  expect list.withdraw(0) == [0, 1] and list.reinstate(2) == [1, 2]
  expect numbered(list) == [[], [1, 2]] and report.list_text(list).count("offer 2") == 2
}

test "moves from two offers are restored as a circle, which takes its last move's number" {
  var list = offered_after(round_of("A B C D E F X Y", "F>Y B>CA C>X A>YB D>X E>Y"), [0, 2])
  expect numbered(list) == [[], [], [1, 3], [4]] and list.withdraw(3) == [3, 1] and list.reoffer()
  expect list.reinstate(2) == [] and list.reinstate(3) == [1, 3]
  expect numbered(list) == [[], [1, 3], [], [4], [5]]
}

test "a withdrawal is recent until there's an offer, or an older one is taken back" {
  var list = offered_after(round_of("A B C D E F G", "A>B B>C D>F E>F G>F"), [0, 2])
  for who in [1, 3, 4] { _ = list.withdraw(who) }
  expect list.recent == :kept([1, 3, 4]) and TransferList.decode(list.encode()) == list
  expect list.reinstate(4) == [] and list.recent == :kept([1, 3])

  if each(false, true) { expect list.reoffer() } else { _ = list.reinstate(0) }
  expect list.recent == :kept([])
}

test "a circle's moves come back as they can be made, whoever withdrew first" {
  round = round_of("A B C D X", "A>B B>CX C>D D>A")
  var list = offered_after(round, each([0, 2], [2, 0]))
  expect list.reinstate(0) == [0, 3] and numbered(list) == [[], [3, 0, 1]]
  expect list.reinstate(2) == [2] and numbered(list) == [[], [2, 3, 0, 1]]
}

test "a move is held back until a withdrawal from another offer's group frees its post" {
  var list = offered_after(round_of("A B C D E X Y", "A>X B>AY C>EB D>CY E>D"), [4, 0])
  expect list.withdraw(1) == [1, 2, 3] and list.reoffer()
  expect list.reinstate(1) == [] and list.reinstate(0) == [0, 1, 2]
  expect numbered(list) == [[2, 1, 0], [], [], [3]]
}

test "a move that another withdrawal cancelled isn't restored by withdrawing and coming back" {
  // The offer gives B's post to D, who then leaves it empty.
  var list = offered_after(round_of("A B C D E X Y", "D>EB A>B B>CY C>X E>D"), [3, 4])
  expect list.withdraw(0) == [0] and list.standing.places == [3, 0, 6, 2, 4]
  before = copy list
  expect list.withdraw(1) == [] and list.reinstate(1) == [] and list == before
  expect list.reinstate(3) == [1, 3]
}
