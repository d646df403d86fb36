// The forms that a list's file has had, and the guesses that stand in for what each one lacks. They
// all still open. A file has no version number, so its form shows in the fields that it leaves out.
//
// | Saved by                      | The file leaves out       | The list has            |
// |-------------------------------|---------------------------|-------------------------|
// | a version without `reoffer`   | history, offered, recent  | `predates_offers`       |
// | any since, before offer 2     | cleared, offered, recent  | `:not_yet` for both     |
// | a version without `reinstate` | cleared, recent           | `:lacking` for both     |
// | the first with `reinstate`    | recent                    | `:lacking` for `recent` |
// | today's                       | nothing                   | `:kept` for both        |
//
// "Both" are `History.cleared` and `recent`, and the last three forms have a later offer. A list
// that predates offers may also lack withdrawals by teachers who had no move, or have vacancies
// that nobody declared. That can't be guessed, so it stays in its form and is never offered again.
//
// What's lacking is guessed each time that it's needed, until a command has something to record
// there. A withdrawal begins `recent`, so a list may lack `cleared` alone. An offer records both,
// and so does a reinstatement that looks for cleared moves to restore.
part of transfer_list

// A file that was edited by hand may keep something before there's a later offer.
spec fn is_known_form(history: History, recent: Recorded<Size>) -> Bool {
  (not history.predates_offers or history == History { predates_offers: true })
    and if history.has_later_offer() {
      history.cleared is not :not_yet and recent is not :not_yet
    } else {
      history.cleared is not :lacking and recent is not :lacking
    }
}

// A list that lacks its cleared rows still has the issue's moves, though not those of other offers.
// Any that are found here and haven't been cleared out do no harm, since no move is restored twice.
fn TransferList.guess_cleared_rows(self) -> List<CancelledRows> {
  issued = @comparison.winning_list()
  withdrawn = Set.of(@withdrawn)
  var found = List<CancelledRows>()
  for position, group in groups.find_groups(issued.round.own_posts(), issued.places) {
    found.push(CancelledRows.of(position, group, issued, Map(), withdrawn) else continue)
  }

  found
}

// The last withdrawal may have only just been made, unless a cleared move depends on that one
// alone, or the list is still as the latest offer left it.
fn TransferList.guess_is_recent(self, who: Size) -> Bool {
  if @withdrawn.last() != who or @seems_as_offered() { return false }

  cleared = @cleared_rows()
  dependent = depending_on(cleared, Set.of(@withdrawn.filter(other => other != who)))
  cleared.all(rows => rows.moves.all(move => dependent.has(move)))
}

// Nothing is cancelled, and as many teachers are asking to move as the latest offer turned down.
fn TransferList.seems_as_offered(self) -> Bool {
  latest = @history.offers.last() else return false
  asking = offer.round_after(@standing, @withdrawn).request_count()
  @cancelled_by.is_empty() and asking + latest.moved.size == latest.counts.requests
}
