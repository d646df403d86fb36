import ./samples { random_round, round_of, searched }

test "a circle that visits a school twice becomes two" {
  round = round_of("A1 B A2 C", "A1>B B>A A2>C C>A")
  expect shorten_groups(round, [1, 2, 3, 0]) == [1, 0, 3, 2]
}

test "a chain that visits a school twice becomes a circle and a shorter chain" {
  round = round_of("A B1 C B2", "A>B B1>C C>B")
  expect shorten_groups(round, [1, 2, 3]) == [3, 2, 1]
}

test "posts in different subjects aren't exchanged" {
  round = round_of("A B Ah C", "A>B B>A+ Ah>C+ C>A")
  expect shorten_groups(round, [1, 2, 3, 0]) == [1, 2, 3, 0]
}

test "an idle vacancy is used in place of a post that has to be left first" {
  expect shorten_groups(round_of("A B1 B2 C", "A>B B1>C"), [1, 3]) == [2, 3]
}

test "no group of the new method has two moves to equal posts" (seed: u64, post_count: u8) {
  round = random_round(seed, post_count, 12)
  places = searched(round).places
  for group in groups.find_groups(round.own_posts(), places) {
    posts = group.teachers.map(who => round.posts[places[who]])
    expect Set.of(posts.map(post => "{post.school} {post.subject}")).size == posts.size
  }
}

test "nobody waits for a colleague while an equal post is idle" (seed: u64, post_count: u8) {
  round = random_round(seed, post_count, 12)
  own_posts = round.own_posts()
  places = searched(round).places
  for idle, vacancy in round.posts {
    if own_posts.has(idle) or places.has(idle) { continue }
    for who, place in places {
      post = round.posts[place]
      is_waiting = place != own_posts[who] and own_posts.has(place)
      expect not (is_waiting and post.school == vacancy.school and post.subject == vacancy.subject)
    }
  }
}

test "a post that was vacant all along is used in place of one that an earlier offer freed" {
  round = round_of("A B1 B2", "A>B")
  expect shorten_groups(round, [1], freed: [1]) == [2]
  expect shorten_groups(round, [2], freed: [1]) == [2]
}

test "a freed post is no better than one that a colleague leaves" {
  expect shorten_groups(round_of("A B1 B2 C", "A>B B1>C"), [1, 3], freed: [2]) == [1, 3]
}
