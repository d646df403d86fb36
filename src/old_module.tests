// Compares the real Python, and the glue that calls it, with models of the rules in NOTES.md.
import ./networks { Network, PostCount, degrees_for, random_network }

fn is_qualified(teacher: Teacher, post: Post) -> Bool {
  degrees_for(post.subject).any(degree => teacher.subjects.has(degree))
}

test "a teacher may teach just what a degree of theirs covers" (seed: u64, post_count: PostCount) {
  Network { posts, teachers } = random_network(seed, post_count)
  eligible = OldModule.eligible_subjects(posts, teachers)
  expect eligible.size == teachers.size
  for who, teacher in teachers {
    suitable = posts.filter(post => is_qualified(teacher, post))
    expect Set.of(eligible[who]) == Set.of(suitable.map(post => post.subject))
  }
}

fn senior_count(teachers: [Teacher], who: Size) -> Int {
  teacher = teachers[who]
  teachers.count(other => {
    other.joined < teacher.joined or (other.joined == teacher.joined and other.id < teacher.id)
  })
}

test "a teacher is ranked just after all who are senior" (seed: u64, post_count: PostCount) {
  Network { posts, teachers } = random_network(seed, post_count)
  order = OldModule.rank(posts, teachers)
  expect order.size == teachers.size
  for who in 0..teachers.size { expect order[senior_count(teachers, who)] == who }
}

// Which of a teacher's wishes a colleague's post would grant.
fn wish_granted(network: Network, who: Size, colleague: Size) -> Size? {
  post = network.posts[network.teachers[colleague].post]
  if not is_qualified(network.teachers[who], post) { return none }
  network.teachers[who].wishes.find(post.school)
}

// The model lists every swap that both teachers would accept. It goes through them by the senior's
// rank, then their wish, then the junior's rank, and keeps each whose teachers are still free.
fn model_swaps(network: Network) -> List<Swap> {
  ranks = List.filled_by(network.teachers.size, who => senior_count(network.teachers, who))
  var possible = List<((Int, Int, Int), Swap)>()
  for senior in 0..ranks.size {
    for junior in 0..ranks.size {
      wish = wish_granted(network, senior, junior) else continue
      if ranks[senior] < ranks[junior] and wish_granted(network, junior, senior) is not none {
        possible.push(((ranks[senior], wish, ranks[junior]), Swap { senior, junior }))
      }
    }
  }

  var swaps = List<Swap>(), paired = Set<Size>()
  for (_, swap) in possible.sorted_by(entry => entry.0) {
    if paired.has(swap.senior) or paired.has(swap.junior) { continue }
    paired.extend([swap.senior, swap.junior])
    swaps.push(swap)
  }

  swaps
}

test "the swaps are the model's" {
  var swap_count = 0
  for seed in 0..500 {
    network = random_network(u64(seed), seed % 41)
    swaps = OldModule.pair_swaps(network.posts, network.teachers)
    expect swaps == model_swaps(network)
    swap_count += swaps.size
  }

  expect swap_count > 500  // The networks are busy enough to show something.
}
