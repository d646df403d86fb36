// These tests call the real Python, except where they set its answer.
import ./networks { Network, PostCount, random_network }
import ./samples { round_of }

fn consult(rows: Str) -> (Round, List<Size>) {
  sheet = roster.read_posts("""
    post,school,subject
    K,Kochi,Physical Science
    A,Aluva,Physical Science
    T,Thrissur,Physics
    """)
  header = "teacher,name,post,subjects,joined,wishes"
  consult_old_module(sheet.posts, roster.read_teachers("{header}\n{rows}", sheet, 2027))
}

const three = """
  T1,Latha,K,Chemistry,2010-06-01,Thrissur;Aluva
  T2,Biju,A,Physical Science,2001-06-01,Kochi
  T3,Asha,T,Physics,2005-06-01,Kochi
  """

test "the old module ranks the teachers, says what they may teach and pairs them" {
  (round, swapped) = consult(three)
  expect round.teachers.map(teacher => teacher.name) == ["Biju", "Asha", "Latha"]
  expect round.teachers[1].may_teach == ["Physical Science", "Physics"]
  expect round.teachers[2].may_teach == ["Physical Science"]
  expect round.own_posts() == [1, 2, 0] and swapped == [0, 2, 1]
}

test "a teacher who isn't qualified for their own post is refused" {
  expect consult("T1,Latha,T,Chemistry,2010-06-01,") fails Mistake {
    message: "T1 holds post T, but isn't qualified for Physics",
  }
}

test "a ranking has to name each teacher once" {
  orders: List<List<Size>> = [[0, 1], [0, 1, 1], [0, 1, 3], [0, 1, 2, 2]]
  OldModule.rank.answer_next(orders[each(0..orders.size)])
  expect consult(three) fails WrongAnswer { about: "seniority" }
}

test "eligibility has to cover each teacher" {
  OldModule.eligible_subjects.answer_next([["Physics"]])
  expect consult(three) fails WrongAnswer { about: "eligibility" }
}

test "a swap has to be between two real teachers who are in no other" {
  (senior, junior) = each((0, 2), (2, 2), (2, 3))
  OldModule.pair_swaps.answer_next([Swap { senior: 0, junior: 1 }, Swap { senior, junior }])
  expect consult(three) fails WrongAnswer { about: "swaps" }
}

test "a fair roster is accepted, seniors first" (seed: u64, post_count: PostCount) {
  Network { posts, teachers } = random_network(seed, post_count)
  (round, _) = consult_old_module(posts, teachers)
  ranked = teachers.sorted_by(teacher => (teacher.joined, teacher.id[..]))
  expect round.teachers.map(member => member.id) == ranked.map(teacher => teacher.id)
}

test "ids that an earlier version told apart still name their own teachers" {
  round = round_of("A\u{200b} A", "A\u{200b}> A>")
  expect round.find_teacher("tA\u{200b}") == 0 and round.find_teacher("tA") == 1
}

test "the old module pairs a ranked round as it pairs the sheets" {
  for seed in 0..300 {
    Network { posts, teachers } = random_network(u64(seed), seed % 41)
    (round, swapped) = consult_old_module(posts, teachers)
    expect round.swap_again() == swapped
  }
}
