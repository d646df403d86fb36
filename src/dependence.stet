// What it means for one move to depend on another. Only claims use this.
import ./staffing { Staffing }

pub spec data Steps { count: Int }

// The teacher is `other`, or is to take the post of somebody whose move depends on `other`'s.
pub spec fn depends_on(offered: Staffing, who: Int, other: Int) -> Bool {
  opaque
  any steps: Steps { is_behind(offered, who, other, steps.count) }
}

spec fn is_behind(offered: Staffing, who: Int, other: Int, steps: Int) -> Bool {
  decreases max(steps, 0)

  if steps <= 0 { return who == other }
  any ahead in 0..offered.places.size {
    takes_post_of(offered, who, ahead) and is_behind(offered, ahead, other, steps - 1)
  }
}

pub spec fn takes_post_of(offered: Staffing, who: Int, ahead: Int) -> Bool {
  0 <= who < offered.places.size
    and 0 <= ahead < offered.places.size
    and who != ahead
    and offered.places[who] == offered.round.teachers[ahead].own_post
}

pub spec fn stays(staffing: Staffing, who: Int) -> Bool {
  0 <= who < staffing.places.size and staffing.places[who] == staffing.round.teachers[who].own_post
}

// Each teacher has the post that they were offered, or their own.
pub spec fn is_part_of(standing: Staffing, offered: Staffing) -> Bool {
  standing.round == offered.round and every who in 0..offered.places.size {
    stays(standing, who) or standing.places[who] == offered.places[who]
  }
}

// If a teacher stays, so must everyone who depends on them, or a post would have two holders.
pub proof fn dependents_stay(standing: Staffing, offered: Staffing, who: Int, other: Int) {
  require is_part_of(standing, offered), stays(standing, other), depends_on(offered, who, other)
  claim stays(standing, who)

  prove every steps: Steps {
    if is_behind(offered, who, other, steps.count) { stays(standing, who) }
  } by {
    those_behind_stay(standing, offered, who, other, steps.count)
  }
}

proof fn those_behind_stay(
  standing: Staffing,
  offered: Staffing,
  who: Int,
  other: Int,
  steps: Int,
) {
  require is_part_of(standing, offered),
    stays(standing, other),
    is_behind(offered, who, other, steps)
  claim stays(standing, who)
  decreases max(steps, 0)

  if steps > 0 {
    prove every ahead in 0..offered.places.size {
      if takes_post_of(offered, who, ahead) and is_behind(offered, ahead, other, steps - 1) {
        stays(standing, who)
      }
    } by {
      those_behind_stay(standing, offered, ahead, other, steps - 1)
    }
  }
}

// In a line of teachers who each take the post of the one before, everyone depends on the first.
pub proof fn line_depends(offered: Staffing, line: [Size], at: Int) {
  require 0 <= at < line.size
  require every next in 1..line.size { takes_post_of(offered, line[next], line[next - 1]) }
  claim depends_on(offered, line[at], line[0])

  line_is_behind(offered, line, at)
}

proof fn line_is_behind(offered: Staffing, line: [Size], at: Int) {
  require 0 <= at < line.size
  require every next in 1..line.size { takes_post_of(offered, line[next], line[next - 1]) }
  claim is_behind(offered, line[at], line[0], at)
  decreases at

  if at > 0 { line_is_behind(offered, line, at - 1) }
}

// A teacher who was never to move depends on nobody else.
pub proof fn dependents_move(offered: Staffing, who: Int, other: Int) {
  require depends_on(offered, who, other)
  claim who == other or not stays(offered, who)
}
