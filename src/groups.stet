// Splits a list's moves into the groups that have to move together.

pub type Kind = circle | chain

// Each teacher takes the next one's post. The last takes the first one's in a circle, and a vacant
// post in a chain.
pub data Group { kind: Kind, teachers: List<Size> }

// The groups are in order of their most senior teachers, and a circle begins with its own.
pub fn find_groups(own_posts: [Size], places: [Size]) -> List<Group> {
  leaving = teachers_by_post(own_posts)
  arriving = teachers_by_post(places)

  var groups = List<Group>(), grouped = Set<Size>()
  for who in 0..own_posts.size {
    if places[who] == own_posts[who] or grouped.has(who) { continue }

    // Go back to the teacher whose post is left empty, or all the way around.
    var first: Size = who, kind = Kind.chain
    while kind is :chain and arriving.get(own_posts[first]) is some(follower) {
      first = follower
      if first == who { kind = :circle }
    }

    var teachers: List<Size> = [first], last = first
    while leaving.get(places[last]) is some(next) and next != first {
      teachers.push(next)
      last = next
    }

    grouped.extend(teachers)
    groups.push(Group { kind, teachers })
  }

  groups
}

fn teachers_by_post(places: [Size]) -> Map<Size, Size> {
  var teachers = Map<Size, Size>()
  for who, place in places { teachers[place] = who }
  if teachers.size != places.size { panic("no two teachers share a post") }
  teachers
}
