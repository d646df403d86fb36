import ./roster { Post }
import ./round { Member }
import ./samples { random_round, round_of }
import ./staffing { Staffing }

// Returns the id of each teacher's post.
fn placed(posts: Str, teachers: Str) -> Text {
  round = round_of(posts, teachers)
  follow_wishes(round).map(place => round.posts[place].id).join(" ")
}

test "an empty network" { expect placed("", "") == "" }
test "a circle of four" { expect placed("A B C D", "A>B B>C C>D D>A") == "B C D A" }
test "a chain toward a vacancy" { expect placed("A B C D", "A>B B>C C>D") == "B C D" }
test "a teacher with no request is never moved" { expect placed("A B C", "A>B B>") == "A B" }

test "the senior teacher gets the only vacancy" { expect placed("A B C", "B>C A>C") == "C A" }

test "a second choice is granted when the first can't be" {
  expect placed("A B C", "A>BC B> C>A") == "C B A"
}

test "a circle may cross subjects, but only through teachers who have both" {
  expect placed("A Bh", "A>B+ Bh>A+") == "Bh A"
  expect placed("A Bh", "A>B+ Bh>A") == "A Bh"
}

test "a senior takes another post at the same school, to make room for a junior" {
  expect placed("A B C Ch", "A>C+ B>C") == "Ch C"
}

// The model tries every way to fill the posts. An outcome lists which choice each teacher got,
// from the most senior down, with staying as the last. The best one sorts first.
fn choice_of(round: Round, who: Size, place: Size) -> Int? {
  teacher = round.teachers[who]
  post = round.posts[place]
  if place == teacher.own_post { return teacher.wishes.size }
  if not teacher.may_teach.has(post.subject) { return none }
  try teacher.wishes.find(post.school)
}

fn best_outcome(round: Round, taken: List<Size>) -> List<Int>? {
  if taken.size == round.teachers.size { return List<Int>() }

  var outcomes = List<List<Int>>()
  for place in 0..round.posts.size {
    if taken.has(place) { continue }
    choice = choice_of(round, taken.size, place) else continue
    var outcome = best_outcome(round, taken + [place]) else continue
    outcome.insert(0, choice)
    outcomes.push(outcome)
  }

  outcomes.sorted().first()
}

test "nobody could do better without a senior doing worse" {
  for seed in 0..2_000 {
    round = random_round(u64(seed), 1 + seed % 9)
    places = follow_wishes(round)
    outcome = List.filled_by(places.size, who => choice_of(round, who, places[who]) else -1)
    expect Staffing.checked(round, places) is not none
    expect best_outcome(round, []) == outcome
  }
}

test "a larger round's answer passes the check" (seed: u64, post_count: u8) {
  round = random_round(seed, post_count, 12)
  expect Staffing.checked(round, follow_wishes(round)) is not none
}

// Rounds that are too large for that get a second model, which matches teachers to posts afresh.
fn can_place_all(options: [List<Size>]) -> Bool {
  var holders = Map<Size, Size>()
  for who in 0..options.size {
    var tried = Set<Size>()
    if not make_room(who, options, edit holders, edit tried) { return false }
  }

  true
}

fn make_room(
  who: Size,
  options: [List<Size>],
  edit holders: Map<Size, Size>,
  edit tried: Set<Size>,
) -> Bool {
  for place in options[who] {
    if not tried.add(place) { continue }
    if holders.get(place) is some(holder)
        and not make_room(holder, options, edit holders, edit tried) {
      continue
    }

    holders[place] = who
    return true
  }

  false
}

fn expect_best_schools(round: Round) {
  places = follow_wishes(round)
  all_posts = List.filled_by(round.posts.size, place => Size(place))
  var options = List.filled_by(
    places.size,
    who => all_posts.filter(place => choice_of(round, who, place) is not none),
  )
  for who, place in places {
    granted = choice_of(round, who, place) else panic("the search's answer is unsafe")
    acceptable = options[who]
    options[who] =
      acceptable.filter(other => choice_of(round, who, other) is some(choice) and choice < granted)
    expect not can_place_all(options)
    options[who] = acceptable.filter(other => choice_of(round, who, other) == granted)
  }
}

test "in a larger round, any better school would make a senior do worse" {
  for seed in 0..60 {
    expect_best_schools(random_round(u64(seed), 20 + 2 * seed, 12))
  }
}

// Searches often fail here, so these rounds are divided into many regions.
test "with no vacancies, any better school would make a senior do worse" {
  for seed in 0..300 {
    expect_best_schools(
      random_round(u64(seed), 30 + seed % 40, 8 + seed % 19, has_vacancies: false)
    )
  }
}

test "a circle is found however long it is" {
  size = 2_000
  round = Round {
    posts: List.filled_by(size, at => Post { id: "P{at}", school: "S{at}", subject: "Maths" }),
    teachers: List.filled_by(size, who => Member {
      id: "T{who}",
      name: "Teacher {who}",
      own_post: who,
      may_teach: ["Maths"],
      wishes: ["S{(who + 1) % size}"],
    }),
  }

  expect follow_wishes(round) == List.filled_by(size, who => (who + 1) % size)
}

test "a teacher who ends up staying has their own post, and not a colleague's" {
  expect placed("A1 A2 B", "A2>B A1> B>") == "A2 A1 B"
  expect placed("A1 A2 B", "A2>B B>") == "A2 B"
}
