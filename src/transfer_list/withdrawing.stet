// Records a withdrawal, and cancels the moves that depended on it.
part of transfer_list

// Returns the teachers whose moves were cancelled. The withdrawal is recorded even if there are
// none.
pub fn TransferList.withdraw(edit self, who: Size) -> List<Size> {
  require who < @standing.places.size

  claim @comparison == old @comparison and @history == old @history and @offered == old @offered
  claim stays(@standing, who)
  claim result.is_empty() == stays(old @standing, who)
  claim @withdrawn
    == if (old @withdrawn).has(who) { old @withdrawn } else { old @withdrawn + [who] }
  claim @recent
    == if (old @withdrawn).has(who) or not @history.has_later_offer() {
      old @recent
    } else {
      :kept((old @recent).items() + [who])
    }

  claim if result.is_empty() {
    @standing == old @standing and @cancelled_by == old @cancelled_by
  }

  // It names just the moves that stood until now and depended on this one.
  claim every other in result { other < @standing.places.size }
  claim every other in 0..@standing.places.size {
    result.has(other) == (not stays(old @standing, other) and depends_on(@offered, other, who))
  }

  spec offered = @offered
  spec before = @standing
  cancelled = @standing.withdraw(who)

  // Each move that was cancelled depended on this one.
  prove is_part_of(before, offered) and is_part_of(@standing, offered)

  // They all stood until now, and each was to the post of the one before.
  prove every other in cancelled { not stays(before, other) }
  prove every at in 1..cancelled.size { takes_post_of(offered, cancelled[at], cancelled[at - 1]) }
  prove every at in 0..cancelled.size { depends_on(offered, cancelled[at], who) } by {
    dependence.line_depends(offered, cancelled, at)
  }

  // No move that depended on it is left.
  prove every other in 0..offered.places.size {
    if depends_on(offered, other, who) { stays(@standing, other) }
  } by {
    dependence.dependents_stay(@standing, offered, other, who)
  }

  // Earlier withdrawals keep what they cancelled, and this one is the cause of the rest.
  prove every other in 0..offered.places.size {
    first_cause(offered, @withdrawn + [who], other)
      == if first_cause(offered, @withdrawn, other) is some(earlier) {
        earlier
      } else if depends_on(offered, other, who) {
        who
      } else {
        none
      }
  }

  prove every other in 0..offered.places.size {
    if not cancelled.is_empty() and depends_on(offered, other, who) { not stays(offered, other) }
  } by {
    dependence.dependents_move(offered, other, who)  // Only a move can depend on another teacher.
  }

  if not @withdrawn.has(who) {
    @withdrawn.push(who)
    if @history.has_later_offer() { @recent = :kept(@recent.items() + [who]) }
  }

  for done, teacher in cancelled {
    invariant every other: Size {
      @cancelled_by.get(other)
        == if cancelled[..done].has(other) { who } else { (old @cancelled_by).get(other) }
    }

    @cancelled_by[teacher] = who
  }

  cancelled
}

// Starts again from these moves, and makes these withdrawals in order. Afterwards, the ones that
// are recent are those in `recent`.
fn TransferList.replay(
  edit self,
  take offered: Staffing,
  withdrawn: [Size],
  take recent: Recorded<Size>,
) {
  proved require is_part_of(@standing, offered) and are_possible(offered, withdrawn)
  proved require @history.has_later_offer() or offered == @offered
  proved require every who in withdrawn { stays(@standing, who) }
  proved require every who in recent.items() { withdrawn.has(who) }
  proved require is_known_form(@history, recent)

  claim @comparison == old @comparison and @history == old @history
  claim @offered == old offered and @withdrawn == withdrawn and @recent == old recent
  claim keeps_moves(old @standing, @standing)

  spec before = @standing
  @standing = offered
  @offered = offered
  @withdrawn = []
  @cancelled_by = Map()
  @recent = :kept([])
  for who in withdrawn { _ = @withdraw(who) }
  @recent = recent

  // A move that stood depends on nobody who was staying.
  prove every who in 0..before.places.size {
    stays(before, who) or first_cause(@offered, withdrawn, who) is none
  } by {
    if first_cause(@offered, withdrawn, who) is some(cause) {
      dependence.dependents_stay(before, @offered, who, cause)
    }
  }
}
