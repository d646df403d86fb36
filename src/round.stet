// One round of transfers: the roster, with the old module's eligibility and ranking applied.
import ./names
import ./old_module { OldModule, Swap }
import ./roster { Mistake, Post, Teacher }

pub data Member {
  id: Text,
  name: Text,
  own_post: Size,  // where they are before the round
  may_teach: List<Text>,
  wishes: List<Text>,
}

// The most senior teacher is first. Other modules name posts and teachers by their positions here.
pub data Round { posts: List<Post>, teachers: List<Member> }

// One subject at one school. The posts in a job are equally good to a teacher.
pub data Job { school: Text, subject: Text }

// The old module's answer makes no sense, so nothing can be built on it.
pub data WrongAnswer { about: Text }

pub fn Round.own_posts(self) -> List<Size> { @teachers.map(teacher => teacher.own_post) }

pub fn Round.job_of(self, post: Size) -> Job {
  Job { school: @posts[post].school, subject: @posts[post].subject }
}

pub fn Round.request_count(self) -> Int {
  @teachers.count(teacher => not teacher.wishes.is_empty())
}

pub spec fn has_id(teacher: Member, id: Str) -> Bool { names.key(teacher.id) == names.key(id) }

pub fn Round.find_teacher(self, id: Str) -> Size? {
  claim match result {
    some(who) => who < @teachers.size and has_id(@teachers[who], id)
    none => every teacher in @teachers { not has_id(teacher, id) }
  }

  // An exact id comes first, since a list that an earlier version issued may have two with one key.
  key = names.key(id)
  @teachers.find_where(teacher => teacher.id == id)
    else @teachers.find_where(teacher => names.key(teacher.id) == key)
}

// The round has the sheets' posts and teachers. Nobody is added, left out or given another's
// wishes.
pub spec fn is_of_sheets(round: Round, posts: [Post], teachers: [Teacher]) -> Bool {
  round.posts == posts
    and round.teachers.size == teachers.size
    and (every member in round.teachers {
      any teacher in teachers { is_same(member, teacher) }
    })
    and (every teacher in teachers {
      any member in round.teachers { is_same(member, teacher) }
    })
}

pub spec fn is_same(member: Member, teacher: Teacher) -> Bool {
  member.id == teacher.id
    and member.name == teacher.name
    and member.own_post == teacher.post
    and member.wishes == teacher.wishes
}

// The members are these teachers, in this order.
spec fn are_same(members: [Member], teachers: [Teacher]) -> Bool {
  members.size == teachers.size
    and every who in 0..members.size { is_same(members[who], teachers[who]) }
}

// Returns the round, and the post that each of its teachers has under the old method.
pub fn consult_old_module(posts: [Post], teachers: [Teacher]) -> (Round, List<Size>) {
  claim if succeeds { is_of_sheets(result.0, posts, teachers) }

  // Each of the old module's answers is applied to the teacher that it was about.
  claim if succeeds {
    any rank(_, all) returned ranked { all == teachers and are_same(result.0.teachers, ranked) }
  }

  claim if succeeds {
    any OldModule.eligible_subjects(asked_posts, asked) returned eligible {
      asked_posts == posts
        and are_same(result.0.teachers, asked)
        and result.0.teachers.map(member => member.may_teach) == eligible
    }
  }

  claim if succeeds {
    any OldModule.pair_swaps(asked_posts, asked) returned swaps {
      asked_posts == posts
        and are_same(result.0.teachers, asked)
        and is_swapped(asked.map(teacher => teacher.post), swaps, result.1)
    }
  }

  // It's asked about the teachers as the sheet has them, with their own degrees.
  claim before OldModule.eligible_subjects(_, asked) {
    every teacher in asked { teachers.has(teacher) }
  }

  claim before OldModule.pair_swaps(_, asked) {
    every teacher in asked { teachers.has(teacher) }
  }

  ranked = rank(posts, teachers)
  eligible = OldModule.eligible_subjects(posts, ranked)
  if eligible.size != ranked.size { fail WrongAnswer { about: "eligibility" } }

  var members = List<Member>()
  for position, teacher in ranked {
    post = posts[teacher.post]
    if not eligible[position].has(post.subject) {
      fail Mistake {
        message: "{teacher.id} holds post {post.id}, but isn't qualified for {post.subject}",
      }
    }

    members.push(Member {
      id: teacher.id,
      name: teacher.name,
      own_post: teacher.post,
      may_teach: eligible[position],
      wishes: teacher.wishes,
    })
  }

  round = Round { posts, teachers: members }
  swapped = apply_swaps(round.own_posts(), OldModule.pair_swaps(posts, ranked))
  (round, swapped)
}

// Returns each teacher's post under the old method, for a round that's already ranked.
pub fn Round.swap_again(self) -> List<Size> {
  claim if succeeds {
    any OldModule.pair_ranked(asked) returned swaps {
      asked == self and is_swapped(@own_posts(), swaps, result)
    }
  }

  apply_swaps(@own_posts(), OldModule.pair_ranked(self))
}

fn rank(posts: [Post], teachers: [Teacher]) -> List<Teacher> {
  claim if succeeds {
    result.size == teachers.size
      and (every teacher in result { teachers.has(teacher) })
      and (every teacher in teachers { result.has(teacher) })
  }

  claim if succeeds {
    any OldModule.rank(_, asked) returned order {
      asked == teachers
        and order.size == result.size
        and every at in 0..order.size { teachers.get(order[at]) == result[at] }
    }
  }

  order = OldModule.rank(posts, teachers)
  if order.sorted() != List.filled_by(teachers.size, position => position) {
    fail WrongAnswer { about: "seniority" }
  }

  order.map(position => teachers[position])
}

// The two teachers in each swap have each other's posts, and everyone else has their own.
spec fn is_swapped(own_posts: [Size], swaps: [Swap], places: [Size]) -> Bool {
  places.size == own_posts.size
    and (every swap in swaps {
      swap.senior < places.size
        and swap.junior < places.size
        and places[swap.senior] == own_posts[swap.junior]
        and places[swap.junior] == own_posts[swap.senior]
    })
    and every who in 0..places.size {
      places[who] == own_posts[who]
        or any swap in swaps { who == swap.senior or who == swap.junior }
    }
}

fn apply_swaps(take places: List<Size>, swaps: [Swap]) -> List<Size> {
  claim if succeeds { is_swapped(old places, swaps, result) }

  var paired = Set<Size>()
  for swap in swaps {
    for teacher in [swap.senior, swap.junior] {
      if teacher >= places.size or not paired.add(teacher) { fail WrongAnswer { about: "swaps" } }
    }

    places.swap(swap.senior, swap.junior)
  }

  places
}
