// An issued list, and the file that keeps it. The file has all that the list needs, so it doesn't
// change when the office's sheets do.
import json { Json }
import ./comparison { Comparison }
import ./dependence { depends_on, is_part_of, stays, takes_post_of }
import ./roster { Post, Teacher }
import ./round { Round, is_of_sheets }
import ./staffing { Staffing }

pub type TransferList {
  pub readonly comparison: Comparison,
  pub readonly standing: Staffing,  // the winning list, less the moves that were cancelled
  pub readonly withdrawn: List<Size>,  // in the order that they withdrew, with a move or without
  pub readonly cancelled_by: Map<Size, Size>,  // whose withdrawal cancelled each teacher's move
}
  claim is_outcome(@comparison.winning_list(), @withdrawn, @standing, @cancelled_by)
  claim are_possible(@comparison.winning_list(), @withdrawn)
  claim every who in @withdrawn { stays(@standing, who) }

// A move is cancelled by the first withdrawal that it depends on. Every other move stands as
// issued.
spec fn is_outcome(
  issued: Staffing,
  withdrawn: [Size],
  standing: Staffing,
  cancelled_by: Map<Size, Size>,
) -> Bool {
  standing.round == issued.round
    and (every who, _ in cancelled_by { who < issued.places.size and not stays(issued, who) })
    and every who in 0..issued.places.size {
      cancelled_by.get(who)
          == (if stays(issued, who) { none } else { first_cause(issued, withdrawn, who) })
        and standing.places[who]
          == if cancelled_by.has(who) {
            issued.round.teachers[who].own_post
          } else {
            issued.places[who]
          }
    }
}

spec fn first_cause(issued: Staffing, withdrawn: [Size], who: Int) -> Size? {
  claim (result is none) == every other in withdrawn { not depends_on(issued, who, other) }
  claim if result is some(cause) { withdrawn.has(cause) and depends_on(issued, who, cause) }

  last = withdrawn.last() else return none
  if first_cause(issued, withdrawn[..withdrawn.size - 1], who) is some(earlier) { return earlier }
  if depends_on(issued, who, last) { last } else { none }
}

// Each withdrawal is by a teacher in the round, who hadn't withdrawn before.
spec fn are_possible(issued: Staffing, withdrawn: [Size]) -> Bool {
  every at in 0..withdrawn.size {
    withdrawn[at] < issued.places.size and not withdrawn[..at].has(withdrawn[at])
  }
}

// In the sheets' own terms: whoever withdraws, each teacher has their own post or a school that
// they asked for, and nobody else has that post.
pub proof fn harms_nobody(list: TransferList, posts: [Post], teachers: [Teacher]) {
  require is_of_sheets(list.comparison.swaps.round, posts, teachers)

  spec places = list.standing.places
  claim every teacher in teachers {
    any who in 0..places.size {
      list.standing.round.teachers[who].id == teacher.id
        and places[who] < posts.size
        and (places[who] == teacher.post or teacher.wishes.has(posts[places[who]].school))
        and every other in 0..places.size { other == who or places[other] != places[who] }
    }
  }
}

data Saved { round: Round, swapped: List<Size>, circled: List<Size>, withdrawn: List<Size> = [] }

Saved is Json { is_saved = true }

pub data Damaged { reason: Text }

pub fn TransferList.issue(take comparison: Comparison) -> TransferList {
  claim result.standing == (old comparison).winning_list()
  claim result.comparison == old comparison and result.withdrawn.is_empty()

  standing = comparison.winning_list()
  TransferList { comparison, standing, withdrawn: [], cancelled_by: Map() }
}

pub fn TransferList.issued(self) -> Staffing { @comparison.winning_list() }

// Returns the teachers whose moves were cancelled. The withdrawal is recorded even if there are
// none.
pub fn TransferList.withdraw(edit self, who: Size) -> List<Size> {
  require who < @standing.places.size

  claim @comparison == old @comparison
  claim stays(@standing, who)
  claim result.is_empty() == stays(old @standing, who)
  claim @withdrawn
    == if (old @withdrawn).has(who) { old @withdrawn } else { old @withdrawn + [who] }
  claim if result.is_empty() {
    @standing == old @standing and @cancelled_by == old @cancelled_by
  }

  // It names just the moves that stood until now and depended on this one.
  claim every other in result { other < @standing.places.size }
  claim every other in 0..@standing.places.size {
    result.has(other)
      == (not stays(old @standing, other) and depends_on(@comparison.winning_list(), other, who))
  }

  spec issued = @comparison.winning_list()
  spec before = @standing
  cancelled = @standing.withdraw(who)

  // Each move that was cancelled depended on this one.
  prove is_part_of(before, issued) and is_part_of(@standing, issued)
  prove every other in cancelled { not stays(before, other) }
  prove every at in 1..cancelled.size { takes_post_of(issued, cancelled[at], cancelled[at - 1]) }
  prove every at in 0..cancelled.size { depends_on(issued, cancelled[at], who) } by {
    dependence.line_depends(issued, cancelled, at)
  }

  // No move that depended on it is left.
  prove every other in 0..issued.places.size {
    if depends_on(issued, other, who) { stays(@standing, other) }
  } by {
    dependence.dependents_stay(@standing, issued, other, who)
  }

  // Earlier withdrawals keep what they cancelled, and this one is the cause of the rest.
  prove every other in 0..issued.places.size {
    first_cause(issued, @withdrawn + [who], other)
      == if first_cause(issued, @withdrawn, other) is some(earlier) {
        earlier
      } else if depends_on(issued, other, who) {
        who
      } else {
        none
      }
  }

  prove every other in 0..issued.places.size {
    if not cancelled.is_empty() and depends_on(issued, other, who) { not stays(issued, other) }
  } by {
    dependence.dependents_move(issued, other, who)
  }

  if not @withdrawn.has(who) { @withdrawn.push(who) }
  for done, teacher in cancelled {
    invariant every other: Size {
      @cancelled_by.get(other)
        == if cancelled[..done].has(other) { who } else { (old @cancelled_by).get(other) }
    }

    @cancelled_by[teacher] = who
  }

  cancelled
}

spec fn saved_form(list: TransferList) -> Saved {
  Saved {
    round: list.comparison.swaps.round,
    swapped: list.comparison.swaps.places,
    circled: list.comparison.circles.places,
    withdrawn: list.withdrawn,
  }
}

// A file with these contents holds this list.
pub spec fn is_file_of(contents: [u8], list: TransferList) -> Bool {
  is_utf8(json.unmarked(contents))
    and json.means_as_saved(json.unmarked(contents), saved_form(list))
}

pub fn TransferList.encode(self) -> Text {
  claim is_file_of(result, self)

  json.encode(Saved {
    round: @comparison.swaps.round,
    swapped: @comparison.swaps.places,
    circled: @comparison.circles.places,
    withdrawn: @withdrawn,
  }) + "\n"
}

pub fn TransferList.decode(contents: [u8]) -> TransferList {
  claim if succeeds { is_file_of(contents, result) }
  claim every list: TransferList {
    if is_file_of(contents, list) { succeeds and result == list }
  }

  restore(json.decode_saved<Saved>(contents) catch e { fail Damaged { reason: "{e}" } })
}

// The moves are checked again, since anyone may have edited the file.
fn restore(saved: Saved) -> TransferList {
  claim if succeeds { saved_form(result) == saved }
  claim every list: TransferList {
    if saved_form(list) == saved { succeeds }
  }

  comparison = Comparison.checked(saved.round, saved.swapped, saved.circled) catch _ {
    fail Damaged { reason: "its moves break a rule" }
  }

  spec checked = comparison
  var list = TransferList.issue(comparison)
  for done, who in saved.withdrawn {
    invariant list.comparison == checked and list.withdrawn == saved.withdrawn[..done]

    if who >= saved.round.teachers.size or list.withdrawn.has(who) {
      fail Damaged { reason: "it has a withdrawal from a move that isn't there" }
    }

    _ = list.withdraw(who)
  }

  list
}

// What's saved settles the rest of a list.
proof fn saved_form_is_enough(a: TransferList, b: TransferList) {
  about saved_form(a), saved_form(b)
  claim if saved_form(a) == saved_form(b) { a == b }
}

pub proof fn reads_back(list: TransferList) { claim TransferList.decode(list.encode()) == list }
