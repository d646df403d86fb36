// Small rounds and lists for the other modules' tests, and the helpers that those share.
import random
import ./comparison { Comparison }
import ./roster { Post }
import ./round { Member, Round }
import ./search
import ./staffing { Staffing }
import ./transfer_list { TransferList }

// Each word of `posts` is a post's id, whose first letter is its school. The subject is Maths,
// or Hindi if the id ends in h. Each teacher is written as "POST>SCHOOLS", as in "A>CB", from the
// most senior down. They can teach their post's subject, or both if there's a + at the end.
pub fn round_of(posts: Str, teachers: Str) -> Round {
  ids = posts.words().map(id => copy id)
  members = teachers.words().map(word => {
    (id, some(wishes)) = word.trim_suffix("+").cut('>') else panic("a teacher needs a >")
    Member {
      id: "t{id}",
      name: "Teacher {id}",
      own_post: ids.find(id) else panic("that post isn't listed"),
      may_teach: if word.ends_with("+") { ["Maths", "Hindi"] } else { [subject_of(id)] },
      wishes: wishes.char_list().map(school => "{school}"),
    }
  })

  Round {
    posts: ids.map(id => Post { id, school: id.first_bytes(1), subject: subject_of(id) }),
    teachers: members,
  }
}

fn subject_of(id: Str) -> Text {
  if id.ends_with("h") { "Hindi" } else { "Maths" }
}

// Makes a round with few schools and subjects, so that wishes often meet.
pub fn random_round(
  seed: u64,
  post_count: Size,
  school_count: Size = 4,
  has_vacancies: Bool = true,
) -> Round {
  var rng = random.new(seed), posts = List<Text>(), teachers = List<Text>()
  schools = "ABCDEFGHIJKLMNOPQRSTUVWXYZ".first_bytes(school_count).char_list()
  for number in 0..post_count {
    school = schools[rng.below(schools.size)]
    id = "{school}{number}{if rng.below(4) == 0 { "h" } else { "" }}"
    posts.push(id)
    if rng.below(6) == 0 and has_vacancies { continue }

    var others = schools.filter(other => other != school)
    rng.shuffle(edit others)
    wishes = others.first_items(rng.below(4)).map(wish => "{wish}").join("")
    teachers.push("{id}>{wishes}{if rng.below(3) == 0 { "+" } else { "" }}")
  }

  rng.shuffle(edit teachers)
  round_of(posts.join(" "), teachers.join(" "))
}

pub fn searched(round: Round) -> Staffing {
  Staffing.checked(round, search.follow_wishes(round)) else panic("the search's answer is unsafe")
}

// Which methods are run. One that isn't run moves nobody.
pub type Methods = only_old | only_new | both

pub fn list_for(round: Round, methods: Methods = :only_new) -> TransferList {
  swapped = if methods is :only_new { round.own_posts() } else { round.swap_again() }
  circled = if methods is :only_old { round.own_posts() } else { search.follow_wishes(round) }
  TransferList.issue(Comparison.checked(round, swapped, circled))
}

// Each picks a teacher. That's enough for everyone in a round of 30 posts to withdraw twice.
pub type Picks = List<u8> where it.size <= 60

// Returns the lines, without the spaces that line up their columns.
pub fn plain_lines(text: Str) -> List<Text> {
  text.lines().map(line => line.words().list().join(" "))
}
