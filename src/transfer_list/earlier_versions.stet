// Works out what an earlier version didn't record.
part of transfer_list

// An earlier version didn't record this. Its last withdrawal may have only just been made, unless a
// cleared move depends on that one alone, or the list is still as the latest offer left it.
fn TransferList.is_recent(self, who: Size) -> Bool {
  if @recent is some(recent) { return recent.has(who) }
  if @withdrawn.last() != who or @is_as_offered() { return false }

  kept = @cleared_rows()
  dependent = depending_on(kept, Set.of(@withdrawn.filter(other => other != who)))
  kept.all(rows => rows.moves.all(move => dependent.has(move)))
}

// Nothing is cancelled, and as many teachers are asking to move as the latest offer turned down.
fn TransferList.is_as_offered(self) -> Bool {
  latest = (@history else History {}).offers.last() else return false
  asking = offer.round_after(@standing, @withdrawn).request_count()
  @cancelled_by.is_empty() and asking + latest.moved.size == latest.counts.requests
}
