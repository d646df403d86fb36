import ./samples { random_round, round_of, searched }
import ./staffing { Staffing }

fn groups_of(staffing: Staffing) -> List<Group> {
  find_groups(staffing.round.own_posts(), staffing.places)
}

test "circles and chains come in order of seniority, and those who stay are left out" {
  round = round_of("A B C D E F G H I J", "H>A E>F A>B F>G B>C D>E C>A I>J")
  expect groups_of(searched(round)) == [
    Group { kind: :chain, teachers: [5, 1, 3] },
    Group { kind: :circle, teachers: [2, 4, 6] },
    Group { kind: :chain, teachers: [7] },
  ]
}

test "every move is in exactly one group" (seed: u64, post_count: u8) {
  staffing = searched(random_round(seed, post_count, 12))
  groups = groups_of(staffing)
  own_posts = staffing.round.own_posts()
  for who, place in staffing.places {
    times = groups.sum(group => group.teachers.count(each => each == who))
    expect times == if place == own_posts[who] { 0 } else { 1 }
  }
}

test "a group can move alone, and each teacher waits for the next" (seed: u64, post_count: u8) {
  staffing = searched(random_round(seed, post_count, 12))
  own_posts = staffing.round.own_posts()
  for group in groups_of(staffing) {
    var places = copy own_posts
    for who in group.teachers { places[who] = staffing.places[who] }
    expect Staffing.checked(staffing.round, places) is not none

    members = group.teachers
    for at in 1..members.size { expect places[members[at - 1]] == own_posts[members[at]] }

    last_post = places[members[members.size - 1]]
    match group.kind {
      :circle => expect last_post == own_posts[members[0]]
      :chain => expect not own_posts.has(last_post)
    }
  }
}

test "groups are in order of their most senior teachers" (seed: u64, post_count: u8) {
  groups = groups_of(searched(random_round(seed, post_count, 12)))
  seniors = groups.map(group => group.teachers.min() else panic("no group is empty"))
  expect seniors.is_sorted()
  for at, group in groups {
    expect group.kind is :chain or group.teachers[0] == seniors[at]
  }
}
