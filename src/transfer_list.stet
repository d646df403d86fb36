// An issued list, and the file that keeps it. The file has all that the list needs, so it doesn't
// change when the office's sheets do.
import json { Json }
import ./cancelled_moves {
  CancelledRows, Move, choose_moves, depending_on, moves_to_try, waiting_for,
}
import ./comparison { Comparison }
import ./dependence { depends_on, is_part_of, stays, takes_post_of }
import ./groups { Group }
import ./history { History, Offer }
import ./offer { is_round_after }
import ./roster { Post, Teacher }
import ./round { Round, is_of_sheets }
import ./staffing { Staffing }

pub type TransferList {
  pub readonly comparison: Comparison,  // at the issue, which is offer 1
  pub readonly history: History?,  // none if a version that couldn't offer again issued the list

  // Every move that has a row in a group, whether it stands or is cancelled. An offer changes
  // this, and so does a reinstatement that restores a move which had been cleared out.
  pub readonly offered: Staffing,
  pub readonly standing: Staffing,  // that, less the moves that are cancelled
  pub readonly withdrawn: List<Size>,  // in the order that they withdrew, with a move or without
  pub readonly cancelled_by: Map<Size, Size>,  // whose withdrawal cancelled each of those moves

  // Those who have withdrawn since the latest offer, or since an older withdrawal was last taken
  // back. It's none until there's a later offer, and in a list that an earlier version saved.
  pub readonly recent: List<Size>?,
}
  claim @offered.round == @comparison.swaps.round
  claim has_later_offer(@history) or @offered == @comparison.winning_list()
  claim is_outcome(@offered, @withdrawn, @standing, @cancelled_by)
  claim are_possible(@offered, @withdrawn)
  claim every who in @withdrawn { stays(@standing, who) }
  claim every who in @recent else [] { @withdrawn.has(who) }

fn has_later_offer(history: History?) -> Bool {
  history is some(kept) and not kept.offers.is_empty()
}

// A move is cancelled by the first withdrawal that it depends on. Every other move stands as
// offered.
spec fn is_outcome(
  offered: Staffing,
  withdrawn: [Size],
  standing: Staffing,
  cancelled_by: Map<Size, Size>,
) -> Bool {
  standing.round == offered.round
    and (every who, _ in cancelled_by { who < offered.places.size and not stays(offered, who) })
    and every who in 0..offered.places.size {
      cancelled_by.get(who)
          == (if stays(offered, who) { none } else { first_cause(offered, withdrawn, who) })
        and standing.places[who]
          == if cancelled_by.has(who) {
            offered.round.teachers[who].own_post
          } else {
            offered.places[who]
          }
    }
}

spec fn first_cause(offered: Staffing, withdrawn: [Size], who: Int) -> Size? {
  claim (result is none) == every other in withdrawn { not depends_on(offered, who, other) }
  claim if result is some(cause) { withdrawn.has(cause) and depends_on(offered, who, cause) }

  last = withdrawn.last() else return none
  if first_cause(offered, withdrawn[..withdrawn.size - 1], who) is some(earlier) { return earlier }
  if depends_on(offered, who, last) { last } else { none }
}

// No move depends on a teacher who's staying, so their withdrawal cancels nothing.
proof fn nothing_is_cancelled(offered: Staffing, withdrawn: [Size]) {
  require every who in withdrawn { stays(offered, who) }
  claim every who in 0..offered.places.size {
    stays(offered, who) or first_cause(offered, withdrawn, who) is none
  } by {
    if first_cause(offered, withdrawn, who) is some(cause) {
      dependence.dependents_stay(offered, offered, who, cause)
    }
  }
}

// Each withdrawal is by a teacher in the round, who hadn't withdrawn before.
spec fn are_possible(offered: Staffing, withdrawn: [Size]) -> Bool {
  every at in 0..withdrawn.size {
    withdrawn[at] < offered.places.size and not withdrawn[..at].has(withdrawn[at])
  }
}

// In the sheets' own terms: whoever withdraws, each teacher has their own post or a school that
// they asked for, and nobody else has that post.
pub proof fn harms_nobody(list: TransferList, posts: [Post], teachers: [Teacher]) {
  require is_of_sheets(list.comparison.swaps.round, posts, teachers)

  spec places = list.standing.places
  claim every teacher in teachers {
    any who in 0..places.size {
      list.standing.round.teachers[who].id == teacher.id
        and places[who] < posts.size
        and (places[who] == teacher.post or teacher.wishes.has(posts[places[who]].school))
        and every other in 0..places.size { other == who or places[other] != places[who] }
    }
  }
}

data Saved {
  round: Round,
  swapped: List<Size>,
  circled: List<Size>,
  withdrawn: List<Size> = [],
  history: History? = none,
  offered: List<Size>? = none,  // none until there's a later offer
  recent: List<Size>? = none,
}

Saved is Json { is_saved = true }

pub data Damaged { reason: Text }

// The list may lack withdrawals, or have vacancies that nobody declared.
pub data IssuedEarlier {}

pub fn TransferList.issue(take comparison: Comparison) -> TransferList {
  claim result.standing == (old comparison).winning_list()
  claim result.comparison == old comparison and result.withdrawn.is_empty()
  claim result.history == History {}

  offered = comparison.winning_list()
  TransferList {
    comparison,
    history: History {},
    offered,
    standing: offered,
    withdrawn: [],
    cancelled_by: Map(),
    recent: none,
  }
}

// Returns the group that has each number, with any cancelled rows that it still has.
pub fn TransferList.numbered_groups(self) -> List<Group?> {
  claim every who in 0..@offered.places.size {
    result.count(slot => slot is some(group) and group.teachers.has(who))
      == if stays(@offered, who) { 0 } else { 1 }
  }

  found = groups.find_groups(@offered.round.own_posts(), @offered.places)
  (@history else History {}).number_groups(found)
}

// It's the same list, in which every move that stood and everyone who withdrew is as before.
pub spec fn disturbs_nobody(was: TransferList, now: TransferList) -> Bool {
  now.comparison == was.comparison
    and now.withdrawn == was.withdrawn
    and every who in 0..was.standing.places.size {
      if not stays(was.standing, who) or was.withdrawn.has(who) {
        now.standing.places[who] == was.standing.places[who]
      }
    }
}

// Both methods ran on those who take part, and the moves of the one that grants more were added.
pub spec fn adds_winner(was: TransferList, now: TransferList, comparison: Comparison) -> Bool {
  is_round_after(comparison.swaps.round, was.standing, was.withdrawn)
    and now.standing.places == comparison.winning_list().places
}

// Adds the moves of the method that grants more. Returns false if neither grants any.
pub fn TransferList.reoffer(edit self) -> Bool {
  claim disturbs_nobody(old self, self)
  claim if fails or not result { self == old self }
  claim if succeeds and result { @offered == @standing and @cancelled_by.is_empty() }
  claim if old @history is none { fails IssuedEarlier }
  claim if succeeds {
    any offer.run_both_methods(_, _) returned comparison {
      adds_winner(old self, self, comparison)
        and result == (comparison.winning_list().granted() > 0)
    }
  }

  var history = @history else fail IssuedEarlier {}
  comparison = offer.run_both_methods(@standing, @withdrawn)
  added = comparison.winning_list()
  if added.granted() == 0 { return false }

  _ = @clear_groups(edit history, _ => true)
  spec before = @standing
  @standing.add_moves(added)

  // Those who have a move or have withdrawn had no wish in this round, so they're where they were.
  prove every who in 0..before.places.size {
    if not stays(before, who) or @withdrawn.has(who) { @standing.places[who] == before.places[who] }
  }

  proof nothing_is_cancelled(@standing, @withdrawn)
  history.offers.push(Offer {
    counts: comparison.counts(),
    total: @standing.granted(),
    moved: List.filled_by(added.places.size, who => Size(who)).filter(who => added.is_moved(who)),
  })

  @history = history
  @offered = @standing
  @cancelled_by = Map()
  @recent = []
  true
}

// A version without `reinstate` kept none, but its lists still have the issue's moves. Any of those
// that are found here and haven't been cleared out do no harm, since no move is restored twice.
fn TransferList.cleared_rows(self) -> List<CancelledRows> {
  claim if not has_later_offer(@history) { result.is_empty() }
  claim if has_later_offer(@history) and @history?.cleared is some(kept) { result == kept }

  if not has_later_offer(@history) { return [] }
  if @history?.cleared is some(kept) { return kept }

  issued = @comparison.winning_list()
  withdrawn = Set.of(@withdrawn)
  var found = List<CancelledRows>()
  for position, group in groups.find_groups(issued.round.own_posts(), issued.places) {
    found.push(CancelledRows.of(position, group, issued, Map(), withdrawn) else continue)
  }

  found
}

// Returns the cancelled rows of each group that has any, as they'd be cleared out.
fn TransferList.cancelled_rows(self) -> List<CancelledRows> {
  offer_numbers = (@history else History {}).offer_numbers()
  withdrawn = Set.of(@withdrawn)
  var found = List<CancelledRows>()
  for position, slot in @numbered_groups() {
    group = slot else continue
    found.push(CancelledRows.of(position, group, @offered, offer_numbers, withdrawn) else continue)
  }

  found
}

// Records every group's number, and keeps the cancelled moves of those that are to be cleared out.
// Returns the teachers whose moves those are.
fn TransferList.clear_groups(
  self,
  edit history: History,
  is_cleared: fn(Group) -> Bool,
) -> Set<Size> {
  claim history.offers == old history.offers

  history.group_ends = @numbered_groups().map(group => (try group).last_teacher())
  var kept = @cleared_rows(), teachers = Set<Size>()
  for rows in @cancelled_rows() {
    if not is_cleared(rows.group) { continue }

    teachers.extend(rows.moves.map(move => move.who))
    kept.push(rows)
    if not @standing.is_moved(rows.group.last_teacher()) {
      history.group_ends[rows.position] = none
    }
  }

  history.cleared = kept
  teachers
}

// Returns the teachers whose moves were cancelled. The withdrawal is recorded even if there are
// none.
pub fn TransferList.withdraw(edit self, who: Size) -> List<Size> {
  require who < @standing.places.size

  claim @comparison == old @comparison and @history == old @history and @offered == old @offered
  claim stays(@standing, who)
  claim result.is_empty() == stays(old @standing, who)
  claim @withdrawn
    == if (old @withdrawn).has(who) { old @withdrawn } else { old @withdrawn + [who] }
  claim @recent
    == if (old @withdrawn).has(who) or not has_later_offer(@history) {
      old @recent
    } else {
      (old @recent else []) + [who]
    }

  claim if result.is_empty() {
    @standing == old @standing and @cancelled_by == old @cancelled_by
  }

  // It names just the moves that stood until now and depended on this one.
  claim every other in result { other < @standing.places.size }
  claim every other in 0..@standing.places.size {
    result.has(other) == (not stays(old @standing, other) and depends_on(@offered, other, who))
  }

  spec offered = @offered
  spec before = @standing
  cancelled = @standing.withdraw(who)

  // Each move that was cancelled depended on this one.
  prove is_part_of(before, offered) and is_part_of(@standing, offered)

  // They all stood until now, and each was to the post of the one before.
  prove every other in cancelled { not stays(before, other) }
  prove every at in 1..cancelled.size { takes_post_of(offered, cancelled[at], cancelled[at - 1]) }
  prove every at in 0..cancelled.size { depends_on(offered, cancelled[at], who) } by {
    dependence.line_depends(offered, cancelled, at)
  }

  // No move that depended on it is left.
  prove every other in 0..offered.places.size {
    if depends_on(offered, other, who) { stays(@standing, other) }
  } by {
    dependence.dependents_stay(@standing, offered, other, who)
  }

  // Earlier withdrawals keep what they cancelled, and this one is the cause of the rest.
  prove every other in 0..offered.places.size {
    first_cause(offered, @withdrawn + [who], other)
      == if first_cause(offered, @withdrawn, other) is some(earlier) {
        earlier
      } else if depends_on(offered, other, who) {
        who
      } else {
        none
      }
  }

  prove every other in 0..offered.places.size {
    if not cancelled.is_empty() and depends_on(offered, other, who) { not stays(offered, other) }
  } by {
    dependence.dependents_move(offered, other, who)  // Only a move can depend on another teacher.
  }

  if not @withdrawn.has(who) {
    @withdrawn.push(who)
    if has_later_offer(@history) { @recent = (@recent else []) + [who] }
  }

  for done, teacher in cancelled {
    invariant every other: Size {
      @cancelled_by.get(other)
        == if cancelled[..done].has(other) { who } else { (old @cancelled_by).get(other) }
    }

    @cancelled_by[teacher] = who
  }

  cancelled
}

// Every move that stood still does, with the same post.
spec fn keeps_moves(was: Staffing, now: Staffing) -> Bool {
  now.round == was.round
    and every who in 0..was.places.size { stays(was, who) or now.places[who] == was.places[who] }
}

// It's the same list, with every standing move and every withdrawal but this teacher's.
pub spec fn is_reinstatement(was: TransferList, now: TransferList, who: Int) -> Bool {
  now.comparison == was.comparison
    and now.withdrawn == was.withdrawn.filter(other => other != who)
    and keeps_moves(was.standing, now.standing)
    and offer_count(now.history) == offer_count(was.history)
}

spec fn offer_count(history: History?) -> Int? { history?.offers.size }

// Takes back a withdrawal, and returns the teachers whose moves that restores.
pub fn TransferList.reinstate(edit self, who: Size) -> List<Size> {
  require @withdrawn.has(who)

  claim is_reinstatement(old self, self, who)
  claim if succeeds {
    every other in 0..@standing.places.size {
      result.has(other) == (stays(old @standing, other) and not stays(@standing, other))
    }
  }

  // With no cleared move to restore, it's as if the teacher had never withdrawn.
  claim if (old @recent else []).has(who) or (old self).cleared_rows().is_empty() {
    succeeds
      and @offered == old @offered
      and @history == old @history
      and @recent == (old @recent).map(recent => recent.filter(other => other != who))
  }

  before = copy @standing.places
  if @cleared_rows().is_empty() or @is_recent(who) {
    recent = @recent.map(teachers => teachers.filter(other => other != who))
    @replay(@offered, @withdrawn.filter(other => other != who))
    @recent = recent
  } else {
    @reinstate_with_cleared(who)
  }

  List
    .filled_by(before.size, teacher => Size(teacher))
    .filter(teacher => @standing.places[teacher] != before[teacher])
}

// An earlier version didn't record this. Its last withdrawal may have only just been made, unless a
// cleared move depends on that one alone, or the list is still as the latest offer left it.
fn TransferList.is_recent(self, who: Size) -> Bool {
  if @recent is some(recent) { return recent.has(who) }
  if @withdrawn.last() != who or @is_as_offered() { return false }

  kept = @cleared_rows()
  dependent = depending_on(kept, Set.of(@withdrawn.filter(other => other != who)))
  kept.all(rows => rows.moves.all(move => dependent.has(move)))
}

// Nothing is cancelled, and as many teachers are asking to move as the latest offer turned down.
fn TransferList.is_as_offered(self) -> Bool {
  latest = (@history else History {}).offers.last() else return false
  asking = offer.round_after(@standing, @withdrawn).request_count()
  @cancelled_by.is_empty() and asking + latest.moved.size == latest.counts.requests
}

// Restores the rows that depend on no other withdrawal, and then any other moves that can be made.
fn TransferList.reinstate_with_cleared(edit self, who: Size) {
  proved require has_later_offer(@history)

  claim is_reinstatement(old self, self, who)

  before = copy @standing
  kept = @cleared_rows()
  cancelled = kept + @cancelled_rows()
  @replay(@offered, @withdrawn.filter(other => other != who))

  var history = @history else panic("only a later offer clears a move")
  for rows in kept {
    if rows.position >= history.group_ends.size
        or rows.group.teachers.is_empty()
        or rows.moves.any(move => move.who >= before.places.size) {
      fail Damaged { reason: "it has a cancelled move that isn't there" }
    }
  }

  history.cleared = kept
  @history = history
  withdrawn = Set.of(@withdrawn)
  @restore_moves(moves_to_try(cancelled, who, withdrawn, before))

  waiting = waiting_for(@cleared_rows() + @cancelled_rows(), withdrawn, @standing)
  if edit @history is some(restored) { restored.keep_cleared(move => waiting.has(move)) }
  @recent = []
}

// Restores those of these cancelled moves that disturb no standing move.
fn TransferList.restore_moves(edit self, moves: [Move]) {
  proved require has_later_offer(@history)

  claim @comparison == old @comparison and @withdrawn == old @withdrawn
  claim keeps_moves(old @standing, @standing) and offer_count(@history) == offer_count(old @history)

  restored = choose_moves(moves, @standing)
  if restored.is_empty() { return }

  // A cancelled row that has the teacher or the post of a restored move has to make way for it.
  var history = @history else panic("only a later offer clears a move")
  posts = Set.of(restored.map((_, move) => move.post))
  making_way = @clear_groups(edit history, group => {
    group.teachers.any(who => restored.has(who) or posts.has(@offered.places[who]))
  })

  places = List.filled_by(@standing.places.size, who => match restored.get(who) {
    some(move) => move.post
    none => if making_way.has(who) { @standing.places[who] } else { @offered.places[who] }
  })

  offered = Staffing.checked(@offered.round, places)
    else fail Damaged { reason: "its moves break a rule" }
  history.renumber(restored, groups.find_groups(offered.round.own_posts(), places))
  history.keep_cleared(move => restored.get(move.who) != move)
  @history = history
  @replay(offered, @withdrawn)
}

// Starts again from these moves, and makes these withdrawals in order.
fn TransferList.replay(edit self, take offered: Staffing, withdrawn: [Size]) {
  proved require is_part_of(@standing, offered) and are_possible(offered, withdrawn)
  proved require has_later_offer(@history) or offered == @offered
  proved require every who in withdrawn { stays(@standing, who) }

  claim @comparison == old @comparison and @history == old @history
  claim @offered == old offered and @withdrawn == withdrawn
  claim keeps_moves(old @standing, @standing)

  spec before = @standing
  @standing = offered
  @offered = offered
  @withdrawn = []
  @cancelled_by = Map()
  @recent = none
  for who in withdrawn { _ = @withdraw(who) }

  // A move that stood depends on nobody who was staying.
  prove every who in 0..before.places.size {
    stays(before, who) or first_cause(@offered, withdrawn, who) is none
  } by {
    if first_cause(@offered, withdrawn, who) is some(cause) {
      dependence.dependents_stay(before, @offered, who, cause)
    }
  }
}

spec fn saved_form(list: TransferList) -> Saved {
  Saved {
    round: list.comparison.swaps.round,
    swapped: list.comparison.swaps.places,
    circled: list.comparison.circles.places,
    withdrawn: list.withdrawn,
    history: list.history,
    offered: if has_later_offer(list.history) { list.offered.places } else { none },
    recent: list.recent,
  }
}

// A file with these contents holds this list.
pub spec fn is_file_of(contents: [u8], list: TransferList) -> Bool {
  is_utf8(json.unmarked(contents))
    and json.means_as_saved(json.unmarked(contents), saved_form(list))
}

pub fn TransferList.encode(self) -> Text {
  claim is_file_of(result, self)

  json.encode(Saved {
    round: @comparison.swaps.round,
    swapped: @comparison.swaps.places,
    circled: @comparison.circles.places,
    withdrawn: @withdrawn,
    history: @history,
    offered: if has_later_offer(@history) { @offered.places } else { none },
    recent: @recent,
  }) + "\n"
}

pub fn TransferList.decode(contents: [u8]) -> TransferList {
  claim if succeeds { is_file_of(contents, result) }
  claim every list: TransferList {
    if is_file_of(contents, list) { succeeds and result == list }
  }

  restore(json.decode_saved<Saved>(contents) catch e { fail Damaged { reason: "{e}" } })
}

// The moves are checked again, since anyone may have edited the file.
fn restore(saved: Saved) -> TransferList {
  claim if succeeds { saved_form(result) == saved }
  claim every list: TransferList {
    if saved_form(list) == saved { succeeds }
  }

  comparison = Comparison.checked(saved.round, saved.swapped, saved.circled) catch _ {
    fail Damaged { reason: "its moves break a rule" }
  }

  if has_later_offer(saved.history) == (saved.offered is none) {
    fail Damaged { reason: "its offers don't match its moves" }
  }

  offered = match saved.offered {
    some(places) => Staffing.checked(saved.round, places)
      else fail Damaged { reason: "its moves break a rule" }
    none => comparison.winning_list()
  }

  var list = TransferList {
    comparison,
    history: saved.history,
    offered,
    standing: offered,
    withdrawn: [],
    cancelled_by: Map(),
    recent: none,
  }

  // Those who withdrew before the latest offer have no move in it, so they cancel nothing here.
  for done, who in saved.withdrawn {
    invariant saved_form(list)
      == Saved { ..saved, withdrawn: saved.withdrawn[..done], recent: list.recent }

    if who >= saved.round.teachers.size or list.withdrawn.has(who) {
      fail Damaged { reason: "it has a withdrawal from a move that isn't there" }
    }

    _ = list.withdraw(who)
  }

  if (saved.recent else []).any(who => not list.withdrawn.has(who)) {
    fail Damaged { reason: "it has a withdrawal from a move that isn't there" }
  }

  list.recent = saved.recent
  list
}

// What's saved settles the rest of a list.
proof fn saved_form_is_enough(a: TransferList, b: TransferList) {
  about saved_form(a), saved_form(b)
  claim if saved_form(a) == saved_form(b) { a == b }
}

pub proof fn reads_back(list: TransferList) { claim TransferList.decode(list.encode()) == list }

// A withdrawal that's taken back straight away leaves the very same list, except that one from an
// earlier version now says that no withdrawal is recent. Nothing calls this, since it's only here
// for its claim.
pub fn withdrawal_is_undone(list: TransferList, who: Size) -> Bool {
  proved require who < list.standing.places.size and not list.withdrawn.has(who)

  claim succeeds and result

  var undone = copy list
  _ = undone.withdraw(who)
  prove undone.withdrawn.filter(other => other != who) == list.withdrawn
  spec recent = list.recent else []
  prove not recent.has(who)
  prove (recent + [who]).filter(other => other != who) == recent
  _ = undone.reinstate(who)
  var expected = copy list
  if has_later_offer(list.history) and list.recent is none { expected.recent = [] }
  prove saved_form(undone) == saved_form(expected)
  undone == expected
}
