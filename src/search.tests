import ./samples { random_round, round_of }
import ./staffing { Staffing }

// Returns the id of each teacher's post.
fn placed(posts: Str, teachers: Str) -> Text {
  round = round_of(posts, teachers)
  follow_wishes(round).map(place => round.posts[place].id).join(" ")
}

test "an empty network" { expect placed("", "") == "" }
test "a circle of four" { expect placed("A B C D", "A>B B>C C>D D>A") == "B C D A" }
test "a chain toward a vacancy" { expect placed("A B C D", "A>B B>C C>D") == "B C D" }
test "a teacher with no request is never moved" { expect placed("A B C", "A>B B>") == "A B" }

test "the senior teacher gets the only vacancy" { expect placed("A B C", "B>C A>C") == "C A" }

test "a second choice is granted when the first can't be" {
  expect placed("A B C", "A>BC B> C>A") == "C B A"
}

test "a circle may cross subjects, but only through teachers who have both" {
  expect placed("A Bh", "A>B+ Bh>A+") == "Bh A"
  expect placed("A Bh", "A>B+ Bh>A") == "A Bh"
}

test "a senior takes another post at the same school, to make room for a junior" {
  expect placed("A B C Ch", "A>C+ B>C") == "Ch C"
}

// The model tries every way to fill the posts. An outcome lists which choice each teacher got,
// from the most senior down, with staying as the last. The best one sorts first.
fn choice_of(round: Round, who: Size, place: Size) -> Int? {
  teacher = round.teachers[who]
  post = round.posts[place]
  if place == teacher.own_post { return teacher.wishes.size }
  if not teacher.may_teach.has(post.subject) { return none }
  try teacher.wishes.find(post.school)
}

fn best_outcome(round: Round, taken: List<Size>) -> List<Int>? {
  if taken.size == round.teachers.size { return List<Int>() }

  var outcomes = List<List<Int>>()
  for place in 0..round.posts.size {
    if taken.has(place) { continue }
    choice = choice_of(round, taken.size, place) else continue
    var outcome = best_outcome(round, taken + [place]) else continue
    outcome.insert(0, choice)
    outcomes.push(outcome)
  }

  outcomes.sorted().first()
}

test "nobody could do better without a senior doing worse" {
  for seed in 0..2_000 {
    round = random_round(u64(seed), 1 + seed % 9)
    places = follow_wishes(round)
    outcome = List.filled_by(places.size, who => choice_of(round, who, places[who]) else -1)
    expect Staffing.checked(round, places) is not none
    expect best_outcome(round, []) == outcome
  }
}

test "a larger round's answer passes the check" (seed: u64, post_count: u8) {
  round = random_round(seed, post_count, 12)
  expect Staffing.checked(round, follow_wishes(round)) is not none
}
