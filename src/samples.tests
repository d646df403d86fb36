// Small rounds for the other modules' tests.
import random
import ./roster { Post }
import ./round { Member, Round }
import ./search
import ./staffing { Staffing }

// Each word of `posts` is a post's id, whose first letter is its school. The subject is Maths,
// or Hindi if the id ends in h. Each teacher is written as "POST>SCHOOLS", as in "A>CB", from the
// most senior down. They can teach their post's subject, or both if there's a + at the end.
pub fn round_of(posts: Str, teachers: Str) -> Round {
  ids = posts.words().map(id => copy id)
  members = teachers.words().map(word => {
    (id, some(wishes)) = word.trim_suffix("+").cut('>') else panic("a teacher needs a >")
    Member {
      id: "t{id}",
      name: "Teacher {id}",
      own_post: ids.find(id) else panic("that post isn't listed"),
      may_teach: if word.ends_with("+") { ["Maths", "Hindi"] } else { [subject_of(id)] },
      wishes: wishes.char_list().map(school => "{school}"),
    }
  })

  Round {
    posts: ids.map(id => Post { id, school: id.first_bytes(1), subject: subject_of(id) }),
    teachers: members,
  }
}

fn subject_of(id: Str) -> Text {
  if id.ends_with("h") { "Hindi" } else { "Maths" }
}

// Makes a round with few schools and subjects, so that wishes often meet.
pub fn random_round(
  seed: u64,
  post_count: Size,
  school_count: Size = 4,
  has_vacancies: Bool = true,
) -> Round {
  var rng = random.new(seed), posts = List<Text>(), teachers = List<Text>()
  schools = "ABCDEFGHIJKLMNOPQRSTUVWXYZ".first_bytes(school_count).char_list()
  for number in 0..post_count {
    school = schools[rng.below(schools.size)]
    id = "{school}{number}{if rng.below(4) == 0 { "h" } else { "" }}"
    posts.push(id)
    if rng.below(6) == 0 and has_vacancies { continue }

    var others = schools.filter(other => other != school)
    rng.shuffle(edit others)
    wishes = others.first_items(rng.below(4)).map(wish => "{wish}").join("")
    teachers.push("{id}>{wishes}{if rng.below(3) == 0 { "+" } else { "" }}")
  }

  rng.shuffle(edit teachers)
  round_of(posts.join(" "), teachers.join(" "))
}

pub fn searched(round: Round) -> Staffing {
  Staffing.checked(round, search.follow_wishes(round)) else panic("the search's answer is unsafe")
}
