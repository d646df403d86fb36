// Splits a list's moves into the groups that have to move together.

pub type Kind = circle | chain

// Each teacher takes the next one's post. The last takes the first one's in a circle, and a vacant
// post in a chain.
pub data Group { kind: Kind, teachers: List<Size> }

pub fn Group.last_teacher(self) -> Size { @teachers.last() else panic("no group is empty") }

// Each teacher in the line takes the post of the next.
spec fn is_line(own_posts: [Size], places: [Size], line: [Size]) -> Bool {
  line.size > 0
    and (every who in line {
      who < own_posts.size and who < places.size and places[who] != own_posts[who]
    })
    and (every a in 0..line.size {
      every b in 0..a { line[a] != line[b] }
    })
    and every at in 1..line.size { places[line[at - 1]] == own_posts[line[at]] }
}

spec fn is_group(own_posts: [Size], places: [Size], group: Group) -> Bool {
  if not is_line(own_posts, places, group.teachers) { return false }
  first = group.teachers[0]
  last = group.teachers[group.teachers.size - 1]
  match group.kind {
    :circle => places[last] == own_posts[first]
    :chain => not own_posts.has(places[last]) and not places.has(own_posts[first])
  }
}

// Nobody among these teachers takes the post of one who isn't, or leaves theirs to one.
spec fn is_independent(own_posts: [Size], places: [Size], teachers: [Size]) -> Bool {
  every who in 0..places.size {
    every holder in 0..own_posts.size {
      if places[who] == own_posts[holder] { teachers.has(who) == teachers.has(holder) }
    }
  }
}

// The groups are in order of their most senior teachers, and a circle begins with its own.
pub fn find_groups(own_posts: [Size], places: [Size]) -> List<Group> {
  require own_posts.size == places.size

  claim every group in result { is_group(own_posts, places, group) }

  // No group waits for another.
  claim every group in result { is_independent(own_posts, places, group.teachers) }

  // Every move is in exactly one group.
  claim every who in 0..places.size {
    result.count(group => group.teachers.has(who))
      == if places[who] == own_posts[who] { 0 } else { 1 }
  }

  leaving = teachers_by_post(own_posts)
  arriving = teachers_by_post(places)

  var groups = List<Group>(), grouped = Set<Size>()
  for who in 0..own_posts.size {
    invariant every group in groups {
      is_group(own_posts, places, group) and is_independent(own_posts, places, group.teachers)
    }

    invariant is_independent(own_posts, places, grouped.keys())
    invariant every other in 0..places.size {
      groups.count(group => group.teachers.has(other)) == if grouped.has(other) { 1 } else { 0 }
    }

    invariant every other in 0..who { grouped.has(other) or places[other] == own_posts[other] }
    invariant every other in 0..places.size {
      if grouped.has(other) { places[other] != own_posts[other] }
    }

    if places[who] == own_posts[who] or grouped.has(who) { continue }

    group = group_of(who, own_posts, places, leaving, arriving)
    prove every at in 0..group.teachers.size {
      grouped.has(group.teachers[at]) == grouped.has(group.teachers[0])
    } by {
      line_is_in_or_out(own_posts, places, group.teachers, grouped.keys(), at)
    }

    prove every other in group.teachers { not grouped.has(other) }
    spec earlier = grouped.keys()
    grouped.extend(group.teachers)
    prove every other in 0..places.size {
      grouped.keys().has(other) == (earlier.has(other) or group.teachers.has(other))
    }

    groups.push(group)
  }

  groups
}

proof fn line_is_in_or_out(
  own_posts: [Size],
  places: [Size],
  line: [Size],
  teachers: [Size],
  at: Int,
) {
  require is_line(own_posts, places, line),
    is_independent(own_posts, places, teachers),
    0 <= at < line.size
  claim teachers.has(line[at]) == teachers.has(line[0])
  decreases at

  if at > 0 { line_is_in_or_out(own_posts, places, line, teachers, at - 1) }
}

fn group_of(
  who: Size,
  own_posts: [Size],
  places: [Size],
  leaving: Map<Size, Size>,
  arriving: Map<Size, Size>,
) -> Group {
  proved require own_posts.size == places.size
    and who < places.size
    and places[who] != own_posts[who]
  proved require is_index_of(leaving, own_posts) and is_index_of(arriving, places)

  claim is_group(own_posts, places, result) and result.teachers.has(who)
  claim is_independent(own_posts, places, result.teachers)

  // Go forward to a vacant post, or all the way around.
  var teachers: List<Size> = [who], last: Size = who
  while leaving.get(places[last]) is some(next) {
    invariant is_line(own_posts, places, teachers)
      and teachers[0] == who
      and teachers[teachers.size - 1] == last

    if next == who { return Group { kind: :circle, teachers } }
    teachers.push(next)
    last = next
  }

  // Go back to the teacher whose post is left empty.
  var first: Size = who
  teachers.reverse()
  while arriving.get(own_posts[first]) is some(follower) {
    invariant teachers.size > 0
      and teachers[0] == last
      and teachers[teachers.size - 1] == first
      and teachers.has(who)
    invariant every each in teachers { each < places.size and places[each] != own_posts[each] }
    invariant every a in 0..teachers.size {
      every b in 0..a { teachers[a] != teachers[b] }
    }

    invariant every at in 1..teachers.size { places[teachers[at]] == own_posts[teachers[at - 1]] }

    teachers.push(follower)
    first = follower
  }

  teachers.reverse()
  Group { kind: :chain, teachers }
}

spec fn is_index_of(teachers: Map<Size, Size>, places: [Size]) -> Bool {
  (every who in 0..places.size { teachers.get(places[who]) == who })
    and every place, who in teachers { who < places.size and places[who] == place }
}

fn teachers_by_post(places: [Size]) -> Map<Size, Size> {
  claim is_index_of(result, places)

  var teachers = Map<Size, Size>()
  for who, place in places {
    if teachers.has(place) { panic("no two teachers share a post") }
    teachers[place] = who
  }

  teachers
}
