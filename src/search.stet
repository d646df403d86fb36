// The new method. In order of seniority, each teacher gets the best school that they can have
// while every senior teacher keeps the school that they were given.
//
// Everyone has a post at every step. A teacher gets into a school by following wishes: the holder
// of a post there moves to a post that they'd accept, whose holder moves too, until somebody takes
// an empty one. That's a vacancy, or in a circle the post that the first teacher left.
import ./round { Round }
import ./untangle

type Search {
  options: List<List<Size>>,  // the posts that each teacher would still accept
  places: List<Size>,         // each teacher's post so far
  holders: List<Size?>,       // each post's teacher so far
}

// Returns each teacher's post.
pub fn follow_wishes(round: Round) -> List<Size> {
  choices = list_choices(round)
  var search = Search {
    options: choices.map(ranked => ranked.flat_map(posts => copy posts)),
    places: round.own_posts(),
    holders: List<Size?>.filled(round.posts.size, none),
  }

  for who, teacher in round.teachers { search.holders[teacher.own_post] = who }
  for who, ranked in choices { search.settle(who, ranked) }
  untangle.shorten_groups(round, search.places)
}

// For each teacher, the posts that suit them at each school that they requested, best school first.
// The last choice is their own post.
fn list_choices(round: Round) -> List<List<List<Size>>> {
  var posts_at = Map<Text, List<Size>>()
  for position, post in round.posts { posts_at.get_or_insert(post.school, []).push(position) }

  round.teachers.map(teacher => {
    var ranked = List<List<Size>>()
    for school in teacher.wishes {
      posts = posts_at.get(school) else continue
      ranked.push(posts.filter(post => teacher.may_teach.has(round.posts[post].subject)))
    }

    ranked.push([teacher.own_post])
    ranked
  })
}

// Gives a teacher their best possible choice, and holds them to it from now on. They may still be
// moved between posts at that school, if it makes room for a junior.
fn Search.settle(edit self, who: Size, choices: [List<Size>]) {
  @holders[@places[who]] = none

  // A post that led to no empty one for a better choice won't for a worse one.
  var claimants = Map<Size, Size>()
  for posts in choices {
    @options[who] = posts
    empty = @find_empty_post(who, edit claimants) else continue
    @shift_into(empty, who, claimants)
    return
  }

  panic("the post that a teacher just left is empty, and is among their choices")
}

// Searches breadth first, so that it disturbs the fewest teachers. For each post that it reaches,
// `claimants` gets the teacher who would move into it.
fn Search.find_empty_post(self, who: Size, edit claimants: Map<Size, Size>) -> Size? {
  var displaced = Deque<Size>()
  displaced.push_back(who)
  while displaced.pop_front() is some(teacher) {
    for post in @options[teacher] {
      if claimants.has(post) { continue }
      claimants[post] = teacher
      holder = @holders[post] else return post
      displaced.push_back(holder)
    }
  }

  none
}

// Moves each teacher on the path that was found, from the empty post back to `who`.
fn Search.shift_into(edit self, empty: Size, who: Size, claimants: Map<Size, Size>) {
  var post = empty
  loop {
    teacher = claimants.get(post) else panic("the search reached each post on the path")
    @holders[post] = teacher
    post = replace(edit @places[teacher], post)
    if teacher == who { return }
  }
}
