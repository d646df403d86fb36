// Clears cancelled rows out of their groups, and keeps them in the history. An offer clears them
// all, and a reinstatement clears those that are in a restored move's way.
part of transfer_list

// Returns the cancelled rows of each group that has any, as they'd be cleared out.
fn TransferList.cancelled_rows(self) -> List<CancelledRows> {
  offer_numbers = @history.offer_numbers()
  withdrawn = Set.of(@withdrawn)
  var found = List<CancelledRows>()
  for position, slot in @numbered_groups() {
    group = slot else continue
    found.push(CancelledRows.of(position, group, @offered, offer_numbers, withdrawn) else continue)
  }

  found
}

// Returns the rows that have been cleared out and are still kept. Only a later offer clears the
// first of them.
fn TransferList.cleared_rows(self) -> List<CancelledRows> {
  claim if not @history.has_later_offer() { result.is_empty() }
  claim if @history.has_later_offer() and @history.cleared is :kept(kept) { result == kept }

  if not @history.has_later_offer() { return [] }
  if @history.cleared is :lacking { @guess_cleared_rows() } else { @history.cleared.items() }
}

// Records every group's number, and keeps the cancelled moves of those that are to be cleared out.
// Returns the teachers whose moves those are.
fn TransferList.clear_groups(
  self,
  edit history: History,
  is_cleared: fn(Group) -> Bool,
) -> Set<Size> {
  claim history.offers == old history.offers

  history.group_ends = @numbered_groups().map(group => (try group).last_teacher())
  var kept = @cleared_rows(), teachers = Set<Size>()
  for rows in @cancelled_rows() {
    if not is_cleared(rows.group) { continue }

    teachers.extend(rows.moves.map(move => move.who))
    kept.push(rows)
    if not @standing.is_moved(rows.group.last_teacher()) {
      history.group_ends[rows.position] = none
    }
  }

  history.cleared = :kept(kept)
  teachers
}
