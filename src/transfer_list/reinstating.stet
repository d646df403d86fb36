// Takes back a withdrawal, and restores the moves that it cancelled.
part of transfer_list

// Every move that stood still does, with the same post.
spec fn keeps_moves(was: Staffing, now: Staffing) -> Bool {
  now.round == was.round
    and every who in 0..was.places.size { stays(was, who) or now.places[who] == was.places[who] }
}

// It's the same list, with every standing move and every withdrawal but this teacher's.
pub spec fn is_reinstatement(was: TransferList, now: TransferList, who: Int) -> Bool {
  now.comparison == was.comparison
    and now.withdrawn == was.withdrawn.filter(other => other != who)
    and keeps_moves(was.standing, now.standing)
    and adds_no_offer(was.history, now.history)
}

spec fn adds_no_offer(was: History, now: History) -> Bool {
  now.offers.size == was.offers.size and now.predates_offers == was.predates_offers
}

// Takes back a withdrawal, and returns the teachers whose moves that restores.
pub fn TransferList.reinstate(edit self, who: Size) -> List<Size> {
  require @withdrawn.has(who)

  claim is_reinstatement(old self, self, who)
  claim if succeeds {
    every other in 0..@standing.places.size {
      result.has(other) == (stays(old @standing, other) and not stays(@standing, other))
    }
  }

  // With no cleared move to restore, it's as if the teacher had never withdrawn.
  claim if (old @recent).items().has(who) or (old self).cleared_rows().is_empty() {
    succeeds and @offered == old @offered and @history == old @history and match old @recent {
      :kept(recent) => @recent == :kept(recent.filter(other => other != who))
      :not_yet | :lacking => @recent == old @recent
    }
  }

  before = copy @standing.places
  if @cleared_rows().is_empty() or @is_recent(who) {
    @reinstate_rows_only(who)
  } else {
    @reinstate_with_cleared(who)
  }

  List
    .filled_by(before.size, teacher => Size(teacher))
    .filter(teacher => @standing.places[teacher] != before[teacher])
}

fn TransferList.is_recent(self, who: Size) -> Bool {
  if @recent is :lacking { @guess_is_recent(who) } else { @recent.items().has(who) }
}

// Restores the rows that depend on no other withdrawal, as if this one had never been made.
fn TransferList.reinstate_rows_only(edit self, who: Size) {
  var recent = copy @recent
  if edit recent is :kept(teachers) { teachers.retain(other => other != who) }
  @replay(@offered, @withdrawn.filter(other => other != who), recent)
}

// Restores those rows, and then any other moves that can be made. No withdrawal is recent
// afterwards.
fn TransferList.reinstate_with_cleared(edit self, who: Size) {
  proved require @history.has_later_offer()

  claim is_reinstatement(old self, self, who)

  before = copy @standing
  cleared = @cleared_rows()
  cancelled = cleared + @cancelled_rows()
  @replay(@offered, @withdrawn.filter(other => other != who), recent: :kept([]))

  @check_cleared(cleared)
  @history.cleared = :kept(cleared)  // They may have been a guess until now.
  @restore_moves(moves_to_try(cancelled, who, Set.of(@withdrawn), before))
  @forget_lost_moves()
}

// Restores those of these cancelled moves that disturb no standing move.
fn TransferList.restore_moves(edit self, moves: [Move]) {
  proved require @history.has_later_offer()

  claim @comparison == old @comparison and @withdrawn == old @withdrawn
  claim keeps_moves(old @standing, @standing) and adds_no_offer(old @history, @history)

  restored = choose_moves(moves, @standing)
  if restored.is_empty() { return }

  // A cancelled row that has the teacher or the post of a restored move has to make way for it.
  var history = copy @history
  posts = Set.of(restored.map((_, move) => move.post))
  making_way = @clear_groups(edit history, group => {
    group.teachers.any(who => restored.has(who) or posts.has(@offered.places[who]))
  })

  places = List.filled_by(@standing.places.size, who => match restored.get(who) {
    some(move) => move.post
    none => if making_way.has(who) { @standing.places[who] } else { @offered.places[who] }
  })

  offered = Staffing.checked(@offered.round, places)
    else fail Damaged { reason: "its moves break a rule" }
  history.renumber(restored, groups.find_groups(offered.round.own_posts(), places))
  history.keep_cleared(move => restored.get(move.who) != move)
  @history = history
  @replay(offered, @withdrawn, @recent)
}

// A cleared move is lost once it's waiting for nobody who has withdrawn.
fn TransferList.forget_lost_moves(edit self) {
  waiting = waiting_for(@cleared_rows() + @cancelled_rows(), Set.of(@withdrawn), @standing)
  @history.keep_cleared(move => waiting.has(move))
}

// A withdrawal that's taken back straight away leaves the very same list, except that one from an
// earlier version now says that no withdrawal is recent. Nothing calls this, since it's only here
// for its claim.
pub fn withdrawal_is_undone(list: TransferList, who: Size) -> Bool {
  proved require who < list.standing.places.size and not list.withdrawn.has(who)

  claim succeeds and result

  var undone = copy list
  _ = undone.withdraw(who)
  prove undone.withdrawn.filter(other => other != who) == list.withdrawn
  spec recent = list.recent.items()
  prove not recent.has(who)
  prove (recent + [who]).filter(other => other != who) == recent
  _ = undone.reinstate(who)
  var expected = copy list
  if list.recent is :lacking { expected.recent = :kept([]) }
  prove saved_form(undone) == saved_form(expected)
  undone == expected
}
