import ../report
import ../samples { Picks, list_for, random_round, round_of }

test "a list that an earlier version issued keeps its moves and withdrawals" {
  list = TransferList.decode(earlier_list)
  expect list.offered.places == [3, 1] and list.standing.places == [1, 0]
  expect list.cancelled_by == Map.of_pairs([(0, 0), (1, 0)])
  expect list.encode().bytes == earlier_list
}

test "a list that an earlier version issued is never offered again" {
  var list = TransferList.decode(earlier_list)
  expect list.reoffer() fails IssuedEarlier {}
  _ = list.withdraw(1)
  list = TransferList.decode(list.encode())
  expect list.withdrawn == [0, 1]
  expect list.reoffer() fails IssuedEarlier {}
}

// Returns the list as a version without `reinstate` would have saved it.
fn without_cleared_moves(list: TransferList) -> TransferList {
  var saved = json.decode<Saved>(list.encode())
  if edit saved.history is some(history) { history.cleared = none }
  saved.recent = none
  from_saved(saved)
}

test "the issue's moves are restored though an earlier version's offer cleared them out" {
  round = round_of("A B C D E F", "A>B B>A C>F D>F E>F")
  var list = without_cleared_moves(offered_after(round, [0, 2]))
  if each(false, true) {
    _ = list.withdraw(3)
    expect list.reoffer()
  }

  expect list.reinstate(2) == [] and list.reinstate(0) == [0, 1] and numbered(list)[0] == [0, 1]
}

test "a withdrawal that's taken back straight away doesn't show in an earlier version's list" (
  seed: u64,
  picks: Picks,
) {
  var list = list_for(random_round(seed, 30, 8))
  for pick in picks {
    who = Int(pick) % list.standing.places.size
    if list.withdrawn.has(who) { continue }

    var undone = without_cleared_moves(list)
    _ = undone.withdraw(who)
    _ = undone.reinstate(who)
    expect report.list_text(undone) == report.list_text(list)
    _ = list.withdraw(who)
    if pick % 3 == 0 { _ = list.reoffer() }
  }
}

// Returns the list as a version that didn't record recent withdrawals would have saved it.
fn without_recent(list: TransferList) -> TransferList {
  from_saved(Saved { ..json.decode<Saved>(list.encode()), recent: none })
}

test "a withdrawal that an earlier version just recorded is taken back with no trace" {
  // The offer gives B's post to D, who then leaves it empty.
  var list = offered_after(round_of("A B C D E X Y", "D>EB A>B B>CY C>X E>D"), [3, 4])
  _ = list.withdraw(0)
  before = report.list_text(list)
  _ = list.withdraw(1)
  list = without_recent(list)
  expect list.reinstate(1) == [] and report.list_text(list) == before
}

test "an earlier version's last withdrawal isn't recent if it came before the latest offer" {
  round = round_of("A B C D X", "A>B B>CX C>D D>A")
  var list = without_recent(offered_after(round, each([0, 2], [2, 0])))
  expect list.reinstate(0) == [0, 3] and list.reinstate(2) == [2]
}

test "moves that an earlier version left out don't come back by withdrawing and coming back" {
  // The circle's first withdrawal was taken back, and that restored nothing.
  offered = offered_after(round_of("A B C D X", "A>B B>CX C>D D>A"), each([0], [0, 2]))
  var list =
    from_saved(Saved { ..json.decode<Saved>(offered.encode()), withdrawn: [2], recent: none })
  before = report.list_text(list)
  expect list.withdraw(3) == [] and list.reinstate(3) == [] and report.list_text(list) == before
  expect list.reinstate(2) == [0, 2, 3]
}

test "each form of file says what it lacks" {
  round = round_of("A B C", "A>C B>C")
  issued = TransferList.decode(list_for(round).encode())
  expect not issued.history.predates_offers
  expect TransferList.decode(earlier_list).history.predates_offers
  expect issued.history.cleared is :not_yet and issued.recent is :not_yet

  offered = offered_after(round, [0])
  expect offered.history.cleared is :kept(_) and offered.recent is :kept(_)
  expect without_recent(offered).history.cleared is :kept(_)
  expect without_recent(offered).recent is :lacking

  var oldest = without_cleared_moves(offered)
  expect oldest.history.cleared is :lacking and oldest.recent is :lacking
  _ = oldest.withdraw(1)
  expect oldest.history.cleared is :lacking and oldest.recent == :kept([1])
}
