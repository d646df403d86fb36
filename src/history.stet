// What a list remembers of its offers after the issue, in order to print them and to restore
// the moves that they cleared out.
import ./cancelled_moves { CancelledRows, Move }
import ./comparison { Counts }
import ./groups { Group }

pub data Offer {
  counts: Counts,
  total: Int,  // how many moves stood just after it
  // the teachers that it gave a move, unless an earlier one of theirs was restored
  moved: List<Size>,
}

// Something that a list only records once it has a later offer.
pub type Recorded<T> =
  | not_yet  // There has been no later offer.
  | lacking  // There has, but the version that made it didn't record this.
  | kept(List<T>)

pub fn Recorded.items(self) -> [T] {
  claim if self is :kept(kept) { result == kept } else { result.is_empty() }

  match self {
    :kept(items) => items
    :not_yet | :lacking => []
  }
}

pub data History {
  offers: List<Offer> = [],

  // For each group's number, the last teacher in that group, or none if it had no move left. A
  // group only grows or shrinks at the top, so that teacher identifies it. This is written whenever
  // rows are cleared out or moves are restored, and newer groups are numbered on from its end.
  group_ends: List<Size?> = [],

  cleared: Recorded<CancelledRows> = :not_yet,  // in the order that they were cleared out
  predates_offers: Bool = false,  // whether a version without `reoffer` issued the list
}

pub const first_later_offer = 2  // The issue is offer 1.

pub fn History.has_later_offer(self) -> Bool { not @offers.is_empty() }

// For each teacher whose latest move is from a later offer, that offer's number.
pub fn History.offer_numbers(self) -> Map<Size, Int> {
  var numbers = Map<Size, Int>()
  for index, offer in @offers {
    for who in offer.moved { numbers[who] = first_later_offer + index }
  }

  numbers
}

// Forgets the other cleared moves.
pub fn History.keep_cleared(edit self, is_kept: fn(Move) -> Bool) {
  claim @offers == old @offers

  :kept(kept) = edit @cleared else return
  for edit rows in kept { rows.moves.retain(is_kept) }
  kept.retain(rows => not rows.moves.is_empty())
}

// Gives these cleared moves the numbers that they had. One of `groups` that ends with such a move
// takes that move's number, unless it's in use.
pub fn History.renumber(edit self, restored: Map<Size, Move>, groups: [Group]) {
  var positions = Map<Move, Size>()
  for rows in @cleared.items() {
    for move in rows.moves { positions[move] = rows.position }
  }

  for group in groups {
    last = restored.get(group.last_teacher()) else continue
    if @group_ends[positions[last]] is none { @group_ends[positions[last]] = last.who }
  }

  for index, edit offer in @offers {
    offer.moved.retain(who => not restored.has(who))
    for who, move in restored {
      if move.offer == first_later_offer + index { offer.moved.push(who) }
    }
  }
}

// Returns the group that has each number, from 1 to the highest that was ever used. New groups are
// numbered in the order that they're given.
pub fn History.number_groups(self, groups: [Group]) -> List<Group?> {
  // No group is lost or repeated.
  claim every who: Size {
    result.count(slot => slot is some(group) and group.teachers.has(who))
      == groups.count(group => group.teachers.has(who))
  }

  claim every slot in result {
    if slot is some(group) { groups.has(group) }
  }

  var positions = Map<Size, Size>()
  for position, end in @group_ends {
    invariant every teacher, at in positions { at < position and @group_ends[at] == teacher }

    if end is some(teacher) { positions[teacher] = position }
  }

  var numbered = List<Group?>.filled(@group_ends.size, none)
  for done, group in groups {
    invariant numbered.size >= @group_ends.size
    invariant every teacher, at in positions {
      at < @group_ends.size and @group_ends[at] == teacher and numbered[at] is none
    }

    invariant every who: Size {
      numbered.count(slot => slot is some(each) and each.teachers.has(who))
        == groups[..done].count(each => each.teachers.has(who))
    }

    match positions.swap_remove(group.last_teacher()) {
      some(position) => numbered[position] = group
      none => numbered.push(group)
    }
  }

  numbered
}
