// One round of transfers: the roster, with the old module's eligibility and ranking applied.
import unicode
import ./old_module { OldModule, Swap }
import ./roster { Mistake, Post, Teacher }

pub data Member {
  id: Text,
  name: Text,
  own_post: Size,  // where they are before the round
  may_teach: List<Text>,
  wishes: List<Text>,
}

// The most senior teacher is first. Other modules name posts and teachers by their positions here.
pub data Round { posts: List<Post>, teachers: List<Member> }

// The old module's answer makes no sense, so nothing can be built on it.
pub data WrongAnswer { about: Text }

pub fn Round.own_posts(self) -> List<Size> { @teachers.map(teacher => teacher.own_post) }

pub fn Round.request_count(self) -> Int {
  @teachers.count(teacher => not teacher.wishes.is_empty())
}

pub fn Round.find_teacher(self, id: Str) -> Size? {
  key = unicode.name_key(id)
  @teachers.find_where(teacher => unicode.name_key(teacher.id) == key)
}

// Returns the round, and the post that each of its teachers has under the old method.
pub fn consult_old_module(posts: [Post], teachers: [Teacher]) -> (Round, List<Size>) {
  ranked = rank(posts, teachers)
  eligible = OldModule.eligible_subjects(posts, ranked)
  if eligible.size != ranked.size { fail WrongAnswer { about: "eligibility" } }

  var members = List<Member>()
  for position, teacher in ranked {
    post = posts[teacher.post]
    if not eligible[position].has(post.subject) {
      fail Mistake {
        message: "{teacher.id} holds post {post.id}, but isn't qualified for {post.subject}",
      }
    }

    members.push(Member {
      id: teacher.id,
      name: teacher.name,
      own_post: teacher.post,
      may_teach: eligible[position],
      wishes: teacher.wishes,
    })
  }

  round = Round { posts, teachers: members }
  swapped = apply_swaps(round.own_posts(), OldModule.pair_swaps(posts, ranked))
  (round, swapped)
}

fn rank(posts: [Post], teachers: [Teacher]) -> List<Teacher> {
  order = OldModule.rank(posts, teachers)
  if order.sorted() != List.filled_by(teachers.size, position => position) {
    fail WrongAnswer { about: "seniority" }
  }

  order.map(position => teachers[position])
}

fn apply_swaps(take places: List<Size>, swaps: [Swap]) -> List<Size> {
  var paired = Set<Size>()
  for swap in swaps {
    for teacher in [swap.senior, swap.junior] {
      if teacher >= places.size or not paired.add(teacher) { fail WrongAnswer { about: "swaps" } }
    }

    places.swap(swap.senior, swap.junior)
  }

  places
}
