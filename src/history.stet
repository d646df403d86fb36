// What a list remembers of its offers after the issue, in order to print them and to restore
// the moves that they cleared out.
import ./cleared { Cleared }
import ./comparison { Counts }
import ./groups { Group }

pub data Offer {
  counts: Counts,
  total: Int,         // how many moves stood just after it
  moved: List<Size>,  // the teachers that it gave a move
}

pub data History {
  offers: List<Offer> = [],

  // For each number that was used before the latest offer, the last teacher in that group, or none
  // if it had no move left. A group only grows or shrinks at the top, so that teacher identifies
  // it.
  group_ends: List<Size?> = [],

  // In the order that they were cleared. It's none until this version saves a later offer.
  cleared: List<Cleared>? = none,
}

pub const first_later_offer = 2  // The issue is offer 1.

// For each teacher whom a later offer moved, the number of the last one that did.
pub fn History.offer_numbers(self) -> Map<Size, Int> {
  var numbers = Map<Size, Int>()
  for index, offer in @offers {
    for who in offer.moved { numbers[who] = first_later_offer + index }
  }

  numbers
}

// Returns the group that has each number, from 1 to the highest that was ever used. New groups are
// numbered in the order that they're given.
pub fn History.number_groups(self, groups: [Group]) -> List<Group?> {
  // No group is lost or repeated.
  claim every who: Size {
    result.count(slot => slot is some(group) and group.teachers.has(who))
      == groups.count(group => group.teachers.has(who))
  }

  claim every slot in result {
    if slot is some(group) { groups.has(group) }
  }

  var positions = Map<Size, Size>()
  for position, end in @group_ends {
    invariant every teacher, at in positions { at < position and @group_ends[at] == teacher }

    if end is some(teacher) { positions[teacher] = position }
  }

  var numbered = List<Group?>.filled(@group_ends.size, none)
  for done, group in groups {
    invariant numbered.size >= @group_ends.size
    invariant every teacher, at in positions {
      at < @group_ends.size and @group_ends[at] == teacher and numbered[at] is none
    }

    invariant every who: Size {
      numbered.count(slot => slot is some(each) and each.teachers.has(who))
        == groups[..done].count(each => each.teachers.has(who))
    }

    match positions.swap_remove(group.last_teacher()) {
      some(position) => numbered[position] = group
      none => numbered.push(group)
    }
  }

  numbered
}
