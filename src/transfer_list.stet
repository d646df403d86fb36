// An issued list, and the rules that it keeps whatever is done to it. Each thing that can be done
// to it has a part of its own.
part transfer_list/withdrawing, transfer_list/offering, transfer_list/clearing
part transfer_list/reinstating, transfer_list/saving, transfer_list/earlier_versions

import json { Json }
import ./cancelled_moves {
  CancelledRows, Move, choose_moves, depending_on, moves_to_try, waiting_for,
}
import ./comparison { Comparison }
import ./dependence { depends_on, is_part_of, stays, takes_post_of }
import ./groups { Group }
import ./history { History, Offer, Recorded }
import ./offer { is_round_after }
import ./roster { Post, Teacher }
import ./round { Round, is_of_sheets }
import ./staffing { Staffing }

pub type TransferList {
  pub readonly comparison: Comparison,  // at the issue, which is offer 1
  pub readonly history: History,

  // Every move that has a row in a group, whether it stands or is cancelled. An offer changes
  // this, and so does a reinstatement that restores a move which had been cleared out.
  pub readonly offered: Staffing,
  pub readonly standing: Staffing,  // that, less the moves that are cancelled
  pub readonly withdrawn: List<Size>,  // in the order that they withdrew, with a move or without
  pub readonly cancelled_by: Map<Size, Size>,  // whose withdrawal cancelled each of those moves

  // Those who have withdrawn since the latest offer, or since an older withdrawal was last taken
  // back.
  pub readonly recent: Recorded<Size>,
}
  claim @offered.round == @comparison.swaps.round
  claim @history.has_later_offer() or @offered == @comparison.winning_list()
  claim is_outcome(@offered, @withdrawn, @standing, @cancelled_by)
  claim are_possible(@offered, @withdrawn)
  claim every who in @withdrawn { stays(@standing, who) }
  claim every who in @recent.items() { @withdrawn.has(who) }
  claim is_known_form(@history, @recent)

// A move is cancelled by the first withdrawal that it depends on. Every other move stands as
// offered.
spec fn is_outcome(
  offered: Staffing,
  withdrawn: [Size],
  standing: Staffing,
  cancelled_by: Map<Size, Size>,
) -> Bool {
  standing.round == offered.round
    and (every who, _ in cancelled_by { who < offered.places.size and not stays(offered, who) })
    and every who in 0..offered.places.size {
      cancelled_by.get(who)
          == (if stays(offered, who) { none } else { first_cause(offered, withdrawn, who) })
        and standing.places[who]
          == if cancelled_by.has(who) {
            offered.round.teachers[who].own_post
          } else {
            offered.places[who]
          }
    }
}

spec fn first_cause(offered: Staffing, withdrawn: [Size], who: Int) -> Size? {
  claim (result is none) == every other in withdrawn { not depends_on(offered, who, other) }
  claim if result is some(cause) { withdrawn.has(cause) and depends_on(offered, who, cause) }

  last = withdrawn.last() else return none
  if first_cause(offered, withdrawn[..withdrawn.size - 1], who) is some(earlier) { return earlier }
  if depends_on(offered, who, last) { last } else { none }
}

// No move depends on a teacher who's staying, so their withdrawal cancels nothing.
proof fn nothing_is_cancelled(offered: Staffing, withdrawn: [Size]) {
  require every who in withdrawn { stays(offered, who) }
  claim every who in 0..offered.places.size {
    stays(offered, who) or first_cause(offered, withdrawn, who) is none
  } by {
    if first_cause(offered, withdrawn, who) is some(cause) {
      dependence.dependents_stay(offered, offered, who, cause)
    }
  }
}

// Each withdrawal is by a teacher in the round, who hadn't withdrawn before.
spec fn are_possible(offered: Staffing, withdrawn: [Size]) -> Bool {
  every at in 0..withdrawn.size {
    withdrawn[at] < offered.places.size and not withdrawn[..at].has(withdrawn[at])
  }
}

// In the sheets' own terms: whoever withdraws, each teacher has their own post or a school that
// they asked for, and nobody else has that post.
pub proof fn harms_nobody(list: TransferList, posts: [Post], teachers: [Teacher]) {
  require is_of_sheets(list.comparison.swaps.round, posts, teachers)

  spec places = list.standing.places
  claim every teacher in teachers {
    any who in 0..places.size {
      list.standing.round.teachers[who].id == teacher.id
        and places[who] < posts.size
        and (places[who] == teacher.post or teacher.wishes.has(posts[places[who]].school))
        and every other in 0..places.size { other == who or places[other] != places[who] }
    }
  }
}

pub fn TransferList.issue(take comparison: Comparison) -> TransferList {
  claim result.standing == (old comparison).winning_list()
  claim result.comparison == old comparison and result.withdrawn.is_empty()
  claim result.history == History {}

  offered = comparison.winning_list()
  TransferList {
    comparison,
    history: History {},
    offered,
    standing: offered,
    withdrawn: [],
    cancelled_by: Map(),
    recent: :not_yet,
  }
}

// Returns the group that has each number, with any cancelled rows that it still has.
pub fn TransferList.numbered_groups(self) -> List<Group?> {
  claim every who in 0..@offered.places.size {
    result.count(slot => slot is some(group) and group.teachers.has(who))
      == if stays(@offered, who) { 0 } else { 1 }
  }

  found = groups.find_groups(@offered.round.own_posts(), @offered.places)
  @history.number_groups(found)
}
