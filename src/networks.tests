// Made-up networks for the other modules' tests, and their sheets as a careless clerk types them.
import random { Rng }
import time
import unicode
import ./roster { Post, Teacher }

// Every name in it has its usual spelling.
pub data Network { posts: List<Post>, teachers: List<Teacher> }

pub fn Network.vacant(self) -> Set<Size> {
  var vacant = Set.of(List.filled_by(@posts.size, at => Size(at)))
  for teacher in @teachers { _ = vacant.swap_remove(teacher.post) }
  vacant
}

// A network's number of posts. With its four schools, that's enough for wishes to meet.
pub type PostCount = Int where 0 <= it <= 40

const schools: List<Text> = ["GHS Aluva", "St. Mary's", "സെന്റ് പോൾസ്", "കോട്ടയം സെൻട്രൽ"]

const subjects: List<Text> = [
  "Maths", "Physics", "Physical Science", "Natural Science", "Social Science",
]

// What qualifies a teacher for a post, as NOTES.md gives it.
pub fn degrees_for(subject: Str) -> List<Text> {
  match subject {
    "Physical Science" => [subject, "Physics", "Chemistry"]
    "Natural Science" => [subject, "Botany", "Zoology"]
    "Social Science" => [subject, "History", "Geography", "Economics", "Political Science"]
    else => [subject]
  }
}

fn one_of(edit rng: Rng, names: [Text]) -> Text { names[rng.below(names.size)] }

// Teachers often join on the same day, and the sheet is in neither id nor seniority order.
pub fn random_network(seed: u64, post_count: PostCount) -> Network {
  var rng = random.new(seed), posts = List<Post>(), teachers = List<Teacher>()
  taught = subjects[rng.below(subjects.size)..]
  for number in 0..post_count {
    post = Post {
      id: "P{number}",
      school: one_of(edit rng, schools),
      subject: one_of(edit rng, taught),
    }

    posts.push(post)
  }

  for number, post in posts {
    if rng.below(5) == 0 { continue }

    var degrees: List<Text> = [one_of(edit rng, degrees_for(post.subject))]
    for _ in 0..rng.below(3) {
      degrees.push_unique(one_of(edit rng, degrees_for(one_of(edit rng, subjects))))
    }

    var others = schools.filter(school => {
      school != post.school and posts.any(other => other.school == school)
    })

    rng.shuffle(edit others)
    teachers.push(Teacher {
      id: "T{number}",
      name: "Teacher {number}",
      post: number,
      subjects: degrees,
      joined: time.Date.of(2000 + rng.below(3), 9 + rng.below(2), 9 + rng.below(2))
        else panic("that's a date"),
      wishes: others.first_items(rng.below(4)),
    })
  }

  rng.shuffle(edit teachers)
  Network { posts, teachers }
}

pub type Typing = tidy | careless(seed: u64)

type Clerk { rng: Rng? }

fn Clerk.new(typing: Typing) -> Clerk {
  Clerk { rng: if typing is :careless(seed) { random.new(seed) } else { none } }
}

// What a reader can't tell apart, or wouldn't: the usual way to type it, and another.
const lookalikes: List<(Text, Text)> = [
  (" ", "  "),
  (" ", "\u{a0}"),
  ("'", "\u{2018}"),
  ("'", "\u{2019}"),
  ("\u{d28}\u{d4d}\u{d31}", "\u{d7b}\u{d4d}\u{d31}"),
  ("\u{d7b}", "\u{d28}\u{d4d}\u{200d}"),
  ("\u{d7d}", "\u{d32}\u{d4d}\u{200d}"),
  ("\u{d7e}", "\u{d33}\u{d4d}\u{200d}"),
  ("\u{d28}\u{d4d}\u{d31}", "\u{d28}\u{d4d}\u{200d}\u{d31}"),
]

const invisible_marks: List<Text> = ["\u{ad}", "\u{200b}", "\u{200c}", "\u{200e}", "\u{2060}"]

// Puts back the usual form of each lookalike, in reverse, since one may be typed over another.
pub fn without_lookalikes(typed: Str) -> Text {
  var text = copy typed
  for mark in invisible_marks { text = text.replace(mark, "") }
  for (usual, other) in reverse lookalikes { text = text.replace(other, usual) }
  text
}

// Sometimes leaves an invisible mark at one end, as pasting does.
fn Clerk.paste(edit self, name: Str) -> Text {
  edit rng = @rng else return name
  mark = one_of(edit rng, invisible_marks)
  match rng.below(6) {
    0 => "{mark}{name}"
    1 => "{name}{mark}"
    else => name
  }
}

fn Clerk.name(edit self, name: Str) -> Text {
  var typed = @paste(name)
  edit rng = @rng else return name
  for (usual, other) in lookalikes {
    if rng.below(3) == 0 { typed = typed.replace(usual, other) }
  }

  match rng.below(5) {
    0 => typed.upper_ascii()
    1 => typed.lower_ascii()
    2 => " {typed}\u{a0}"
    3 => unicode.nfd(typed)
    else => typed
  }
}

fn Clerk.row(edit self, cells: [Text]) -> Text { cells.map(cell => @name(cell)).join(",") + "\n" }

pub fn posts_sheet(network: Network, typing: Typing) -> Text {
  var clerk = Clerk(typing)
  var sheet = clerk.row(["post", "school", "subject", "vacant"])
  vacant = network.vacant()
  for at, post in network.posts {
    declared = if vacant.has(at) { "yes" } else if at % 2 == 0 { "no" } else { "" }
    sheet.add(clerk.row([post.id, post.school, post.subject, declared]))
  }

  sheet
}

pub fn teachers_sheet(network: Network, typing: Typing) -> Text {
  var clerk = Clerk(typing)
  var sheet = "teacher,name,post,subjects,joined,{clerk.name("wishes")}\n"
  for teacher in network.teachers {
    post = clerk.name(network.posts[teacher.post].id)
    degrees = teacher.subjects.map(subject => clerk.name(subject)).join(";")
    wishes = teacher.wishes.map(school => clerk.name(school)).join(";")
    sheet.add(
      "{clerk.paste(teacher.id)},{teacher.name},{post},{degrees},{teacher.joined},{wishes}\n"
    )
  }

  sheet
}
