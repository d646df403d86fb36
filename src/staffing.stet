// Who is in which post after a round. Neither the old module nor the search is proved, so what they
// propose has to pass a check to become a Staffing, and only a Staffing can be issued.
import ./roster { PostSheet, Teacher, is_complete }
import ./round { Member, Round, is_of_sheets }

pub type Staffing {
  pub readonly round: Round,
  pub readonly places: List<Size>,  // each teacher's post
}
  claim is_safe(@round, @places)

  // It's also safe for everyone to stay, which a withdrawal relies on.
  claim is_safe(@round, @round.teachers.map(teacher => teacher.own_post))

spec fn is_safe(round: Round, places: [Size]) -> Bool {
  places.size == round.teachers.size
    and (every who in 0..places.size { is_acceptable(round, round.teachers[who], places[who]) })
    and has_no_shared_post(places)
}

// The teacher is qualified for the post, and it's their own or is at a school that they requested.
spec fn is_acceptable(round: Round, teacher: Member, place: Int) -> Bool {
  0 <= place < round.posts.size
    and teacher.may_teach.has(round.posts[place].subject)
    and (place == teacher.own_post or teacher.wishes.has(round.posts[place].school))
}

spec fn has_no_shared_post(places: [Size]) -> Bool {
  every a in 0..places.size {
    every b in 0..places.size {
      if a != b { places[a] != places[b] }
    }
  }
}

// Whoever moves goes to one of these vacant posts, or to one whose holder moves out.
pub spec fn fills_only_free_posts(staffing: Staffing, vacant: Set<Size>) -> Bool {
  every who in 0..staffing.places.size { takes_free_post(staffing, who, vacant) }
}

spec fn takes_free_post(staffing: Staffing, who: Int, vacant: Set<Size>) -> Bool {
  place = staffing.places[who]
  place == staffing.round.teachers[who].own_post
    or vacant.has(place)
    or any holder in 0..staffing.places.size {
      staffing.round.teachers[holder].own_post == place and staffing.places[holder] != place
    }
}

// Any post that isn't vacant has its holder in the round, and two teachers never share a post.
pub proof fn gives_no_post_away(staffing: Staffing, post_sheet: PostSheet, teachers: [Teacher]) {
  require is_of_sheets(staffing.round, post_sheet.posts, teachers),
    is_complete(post_sheet, teachers)
  claim fills_only_free_posts(staffing, post_sheet.vacant)

  prove every who in 0..staffing.places.size {
    takes_free_post(staffing, who, post_sheet.vacant)
  } by {
    prove staffing.places[who] < post_sheet.posts.size
  }
}

fn passes_check(round: Round, places: [Size]) -> Bool {
  claim result == is_safe(round, places)

  if places.size != round.teachers.size { return false }

  var taken = Set<Size>()
  for who, place in places {
    teacher = round.teachers[who]
    post = round.posts.get(place) else return false
    if not teacher.may_teach.has(post.subject) { return false }
    if place != teacher.own_post and not teacher.wishes.has(post.school) { return false }
    if not taken.add(place) { return false }
  }

  true
}

pub fn Staffing.checked(round: Round, places: [Size]) -> Staffing? {
  claim (result is not none)
    == (is_safe(round, places) and is_safe(round, round.teachers.map(teacher => teacher.own_post)))
  claim if result is some(staffing) { staffing.round == round and staffing.places == places }

  if not passes_check(round, places) or not passes_check(round, round.own_posts()) { return none }
  Staffing { round, places }
}

pub fn Staffing.is_moved(self, who: Size) -> Bool { @places[who] != @round.teachers[who].own_post }

pub fn Staffing.granted(self) -> Int {
  claim result
    == range_list(0, @places.size).count(who => @places[who] != @round.teachers[who].own_post)

  var count = 0
  for who in 0..@places.size {
    if @is_moved(who) { count += 1 }
  }

  count
}

// Which of a teacher's wishes they got, counting from 1.
pub fn Staffing.choice_granted(self, who: Size) -> Int? {
  school = @round.posts[@places[who]].school
  1 + try @round.teachers[who].wishes.find(school)
}

// Everyone starts this round in the post that they have now, with no new wish or qualification.
pub spec fn starts_from(round: Round, staffing: Staffing) -> Bool {
  round.posts == staffing.round.posts
    and round.teachers.size == staffing.places.size
    and every who in 0..round.teachers.size {
      round.teachers[who].own_post == staffing.places[who]
        and round.teachers[who].may_teach == staffing.round.teachers[who].may_teach
        and (round.teachers[who].wishes.is_empty()
          or round.teachers[who].wishes == staffing.round.teachers[who].wishes)
    }
}

pub fn Staffing.add_moves(edit self, later: Staffing) {
  proved require starts_from(later.round, self)

  claim @round == old @round and @places == later.places

  @places = later.places
}

// Keeps a teacher in their own post, and so too whoever was to take that post, and so on. Returns
// the teachers whose moves were cancelled, in that order.
pub fn Staffing.withdraw(edit self, who: Size) -> List<Size> {
  require who < @places.size

  claim @round == old @round
  claim @places[who] == @round.teachers[who].own_post
  claim every other in 0..@places.size {
    @places[other]
      == if result.has(other) { @round.teachers[other].own_post } else { old @places[other] }
  }

  // Only a move that depended on this one is cancelled.
  claim result.is_empty() == (old @places[who] == @round.teachers[who].own_post)
  claim every other in result { other < @places.size }
  claim every other in result { (old @places)[other] != @round.teachers[other].own_post }
  claim if not result.is_empty() { result[0] == who }
  claim every at in 1..result.size {
    (old @places)[result[at]] == @round.teachers[result[at - 1]].own_post
  }

  var cancelled = List<Size>()
  if not @is_moved(who) { return cancelled }

  var staying = who
  loop {
    invariant staying < @places.size and @is_moved(staying)
    invariant every other in 0..@places.size {
      @places[other]
        == if cancelled.has(other) { @round.teachers[other].own_post } else { old @places[other] }
    }

    // The teacher who has to stay next is the only one who may be sharing a post.
    invariant every a in 0..@places.size {
      every b in 0..@places.size {
        if a != b and a != staying and b != staying { @places[a] != @places[b] }
      }
    }

    invariant if cancelled.is_empty() {
      staying == who
    } else {
      cancelled[0] == who
        and (old @places)[staying] == @round.teachers[cancelled[cancelled.size - 1]].own_post
    }

    own_post = @round.teachers[staying].own_post
    follower = @places.find(own_post)
    @places[staying] = own_post
    cancelled.push(staying)
    staying = follower else return cancelled
  }
}
