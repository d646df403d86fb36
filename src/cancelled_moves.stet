// The moves that withdrawals have cancelled, and which of them come back when one is taken back. A
// cancelled move first keeps its row in its group. Once that's cleared out, the list's history
// keeps the move for as long as it's waiting for a teacher who has withdrawn.
import ./dependence { stays }
import ./groups { Group }
import ./staffing { Staffing }

pub data Move { who: Size, post: Size, offer: Int }

// One group's cancelled moves, whether or not they've been cleared out of it.
pub data CancelledRows {
  position: Size,     // the group's number, less one
  group: Group,       // as it was, with any moves that stood
  moves: List<Move>,  // those that were cancelled, and are still kept
}

const issue_number = 1

// Returns none if these withdrawals cancel nothing in the group.
pub fn CancelledRows.of(
  position: Size,
  group: Group,
  offered: Staffing,
  offer_numbers: Map<Size, Int>,
  withdrawn: Set<Size>,
) -> CancelledRows? {
  moves = group.teachers[..cancelled_count(group, withdrawn)].map(who => Move {
    who,
    post: offered.places[who],
    offer: offer_numbers.get(who) else issue_number,
  })

  if moves.is_empty() { none } else { CancelledRows { position, group, moves } }
}

// Returns the moves that depended on one of these teachers, in the groups that they were in.
pub fn depending_on(cancelled: [CancelledRows], teachers: Set<Size>) -> Set<Move> {
  Set.of(cancelled.flat_map(rows => {
    behind = Set.of(rows.group.teachers[..cancelled_count(rows.group, teachers)])
    rows.moves.filter(move => behind.has(move.who))
  }))
}

// A move is waiting for a teacher if it depended on them, or if it's to a post that a waiting move
// would free.
pub fn waiting_for(
  cancelled: [CancelledRows],
  teachers: Set<Size>,
  standing: Staffing,
) -> Set<Move> {
  var arriving = cancelled
    .flat_map(rows => rows.moves.filter(move => not standing.is_moved(move.who)))
    .group_by(move => move.post)
  var waiting = depending_on(cancelled, teachers)
  var unseen = waiting.keys()
  while unseen.pop() is some(move) {
    if standing.is_moved(move.who) { continue }
    followers = arriving.swap_remove(standing.places[move.who]) else continue
    waiting.extend(followers)
    unseen.extend(followers)
  }

  waiting
}

// Returns the moves that may come back when `who` is reinstated, best first: those that depended on
// nobody who's still withdrawn, and then the others that were waiting for `who`. Among each, a
// later group in `cancelled` comes first.
pub fn moves_to_try(
  cancelled: [CancelledRows],
  who: Size,
  still_withdrawn: Set<Size>,
  standing: Staffing,
) -> List<Move> {
  claim every move in result { not still_withdrawn.has(move.who) }

  dependent = depending_on(cancelled, still_withdrawn)
  waiting = waiting_for(cancelled, Set.of([who]), standing)
  moves = cancelled.reversed()
    .flat_map(rows => copy rows.moves)
    .filter(move => not still_withdrawn.has(move.who))
  moves.filter(move => not dependent.has(move))
    + moves.filter(move => dependent.has(move) and waiting.has(move))
}

// Chooses among these moves, preferring the first, until no more can be made without changing one
// that stands. Returns them by their teachers.
pub fn choose_moves(moves: [Move], standing: Staffing) -> Map<Size, Move> {
  claim every who, _ in result { stays(standing, who) }

  idle = moves.filter(move => not standing.is_moved(move.who))
  var untried = idle.reversed().group_by(move => move.who)
  var holders = Map<Size, Size>(), chosen = Map<Size, Move>()
  for who, place in standing.places { holders[place] = who }

  for first in idle {
    invariant every who, _ in chosen { stays(standing, who) }
    invariant every _, rest in untried { rest.all(move => stays(standing, move.who)) }

    if chosen.has(first.who) { continue }

    // Each move in the line is to the post of the next one's teacher.
    var line: List<Move> = [first], positions = Map.of_pairs([(first.who, Size(0))])
    while line.size > 0 {
      invariant every _, rest in untried { rest.all(move => stays(standing, move.who)) }
      invariant every move in line { stays(standing, move.who) }

      holder = holders.get(line[line.size - 1].post)
      if holder is some(who) and not positions.has(who) {
        if not chosen.has(who) and untried.get_or_insert(who, []).pop() is some(next) {
          positions[who] = line.size
          line.push(next)
        } else {
          _ = positions.swap_remove(line.remove(line.size - 1).who)  // That holder can't leave.
        }

        continue
      }

      // The line ends at an empty post, or has come around to one of its own teachers.
      ready = line.split_off(if holder is some(who) { positions[who] } else { 0 })
      _ = holders.swap_remove(standing.places[ready[0].who])
      for move in ready {
        _ = positions.swap_remove(move.who)
        holders[move.post] = move.who
        chosen[move.who] = move
      }
    }
  }

  chosen
}

// A withdrawal cancels a whole circle, or a chain from its top down to that teacher.
fn cancelled_count(group: Group, withdrawn: Set<Size>) -> Size {
  last = group.teachers.find_last_where(who => withdrawn.has(who)) else return 0
  if group.kind is :circle { group.teachers.size } else { last + 1 }
}
