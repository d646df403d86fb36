// Reads the office's two sheets: the posts, and the teachers who hold them.
import csv
import time
import unicode
import ./names

// Every post at a school has the same spelling of its name, and so does every wish for it.
// A subject has one spelling too, so other modules can compare both as plain text.
pub data Post { id: Text, school: Text, subject: Text }

// The posts, and the positions of those that the office declared vacant.
pub data PostSheet { posts: List<Post>, vacant: Set<Size> }

pub data Teacher {
  id: Text,
  name: Text,
  post: Size,  // a position in the list of posts
  subjects: List<Text>,
  joined: time.Date,
  wishes: List<Text>,  // schools, first choice first
}

pub data Mistake { message: Text }

data TeacherRow {
  teacher: Text,
  name: Text,
  post: Text,
  subjects: Text,
  joined: time.Date,
  wishes: Text,
}

data PostRow { post: Text, school: Text, subject: Text, vacant: Text = "" }

TeacherRow is csv.Csv
PostRow is csv.Csv

fn mistake_at(line: Int, message: Str) -> Mistake { Mistake { message: "line {line}: {message}" } }

// Returns each row that has anything in it, with its line number.
fn read_rows<Row: csv.Csv + Owned>(text: Str, optional_columns: [Str] = []) -> List<(Int, Row)> {
  var rows = List<(Int, Row)>()
  options = csv.RecordOptions { allow_missing: optional_columns, trim_cells: true }
  {
    var reader = csv.named_reader(text, ',')
    reader.rename_columns(name => names.key(name))
    for column in csv.column_names<Row>() {
      if optional_columns.has(column) { continue }
      if not reader.names.has(column) { fail Mistake { message: "there's no {column} column" } }
    }

    while reader.next() {
      if reader.row.all(cell => cell.is_blank()) { continue }
      rows.push((reader.line, reader.decode<Row>(options)))
    }
  } catch e {
    fail match e {
      csv.ParseError(problem) => Mistake { message: "{problem}" }
      csv.RecordError(problem) => Mistake { message: "{problem}" }
      Mistake(mistake) => mistake
    }
  }

  rows
}

fn required(line: Int, column: Str, cell: Str) -> Text {
  claim if succeeds { result == unicode.trim(cell) }

  text = unicode.trim(cell)
  if names.plain(text).is_empty() { fail mistake_at(line, "the {column} is blank") }
  text
}

fn split_list(cell: Str) -> List<Text> {
  cell.split(';').map(item => names.plain(item)).filter(item => not item.is_empty())
}

fn read_vacant(line: Int, cell: Str) -> Bool {
  match names.key(cell) {
    "yes" => true
    "no" | "" => false
    else => fail mistake_at(line, "vacant has to be yes, no or blank, and not {cell}")
  }
}

spec fn is_post_of(post: Post, row: PostRow) -> Bool {
  post.id == unicode.trim(row.post)
    and names.key(post.school) == names.key(unicode.trim(row.school))
    and names.key(post.subject) == names.key(names.plain(unicode.trim(row.subject)))
}

pub fn read_posts(text: Str) -> PostSheet {
  // Each row is one post, which is declared vacant just if the row says yes.
  claim if succeeds {
    any read_rows<PostRow>(sheet, _) returned rows {
      sheet == text and result.posts.size == rows.size and every at in 0..rows.size {
        is_post_of(result.posts[at], rows[at].1)
          and result.vacant.has(at) == (names.key(rows[at].1.vacant) == "yes")
      }
    }
  }

  // No school or subject is spelled in two ways.
  claim if succeeds {
    every a in result.posts {
      every b in result.posts {
        (a.school == b.school) == (names.key(a.school) == names.key(b.school))
          and (a.subject == b.subject) == (names.key(a.subject) == names.key(b.subject))
      }
    }
  }

  var posts = List<Post>(), vacant = Set<Size>(), ids = Set<Text>()
  var schools = Map<Text, Text>(), subjects = Map<Text, Text>()  // the first spelling of each
  rows = read_rows<PostRow>(text, optional_columns: ["vacant"])
  for done, (line, row) in rows {
    invariant every key, school in schools { names.key(school) == key }
    invariant every key, subject in subjects { names.key(subject) == key }
    invariant every post in posts { schools.get(names.key(post.school)) == post.school }
    invariant every post in posts { subjects.get(names.key(post.subject)) == post.subject }
    invariant posts.size == done and every at in 0..done { is_post_of(posts[at], rows[at].1) }
    invariant every at: Size {
      vacant.has(at) == (at < done and names.key(rows[at].1.vacant) == "yes")
    }

    id = required(line, "post", row.post)
    if not ids.add(names.key(id)) { fail mistake_at(line, "post {id} is listed twice") }

    school = required(line, "school", row.school)
    if school.has(';') {
      fail mistake_at(line, "a school's name can't have a semicolon, which separates wishes")
    }

    // The old module knows subjects only by their plain names.
    subject = names.plain(required(line, "subject", row.subject))
    posts.push(Post {
      id,
      school: schools.get_or_insert(names.key(school), school),
      subject: subjects.get_or_insert(names.key(subject), subject),
    })

    if read_vacant(line, row.vacant) { _ = vacant.add(done) }
  }

  PostSheet { posts, vacant }
}

// The wishes are the schools that were typed, in the same order.
spec fn are_wishes_of(wishes: [Text], typed: [Text]) -> Bool {
  wishes.size == typed.size
    and every at in 0..wishes.size { names.key(wishes[at]) == names.key(typed[at]) }
}

fn read_wishes(line: Int, cell: Str, own_school: Str, schools: Map<Text, Text>) -> List<Text> {
  proved require every key, school in schools { names.key(school) == key }

  claim if succeeds { are_wishes_of(result, split_list(cell)) }

  var wishes = Set<Text>()
  typed = split_list(cell)
  for done, wish in typed {
    invariant are_wishes_of(wishes.keys(), typed[..done])

    school =
      schools.get(names.key(wish)) else fail mistake_at(line, "there's no school named {wish}")
    if school == own_school {
      fail mistake_at(line, "{school} is this teacher's own school")
    }

    if not wishes.add(school) { fail mistake_at(line, "{school} is requested twice") }
  }

  wishes.keys()
}

spec fn is_teacher_of(teacher: Teacher, row: TeacherRow, posts: [Post]) -> Bool {
  teacher.id == names.plain(unicode.trim(row.teacher))
    and teacher.joined == row.joined
    and teacher.post < posts.size
    and names.key(posts[teacher.post].id) == names.key(unicode.trim(row.post))
    and are_wishes_of(teacher.wishes, split_list(row.wishes))
}

const earliest_joining_year = 1950

pub fn read_teachers(text: Str, post_sheet: PostSheet, this_year: time.Year) -> List<Teacher> {
  // Each row is one teacher, who has the post and the wishes that the row names.
  claim if succeeds {
    any read_rows<TeacherRow>(sheet, _) returned rows {
      sheet == text
        and result.size == rows.size
        and every at in 0..rows.size { is_teacher_of(result[at], rows[at].1, post_sheet.posts) }
    }
  }

  // Nobody holds a post that was declared vacant.
  claim if succeeds {
    every teacher in result { not post_sheet.vacant.has(teacher.post) }
  }

  claim if succeeds {
    every teacher in result { earliest_joining_year <= teacher.joined.year <= this_year }
  }

  // An id names one teacher, so one can't be mistaken for another.
  claim if succeeds {
    every a in 0..result.size {
      every b in 0..a { names.key(result[a].id) != names.key(result[b].id) }
    }
  }

  posts = post_sheet.posts
  var positions = Map<Text, Size>(), schools = Map<Text, Text>(), subjects = Map<Text, Text>()
  for position, post in posts {
    invariant every key, at in positions { at < posts.size and names.key(posts[at].id) == key }

    positions[names.key(post.id)] = position
    schools[names.key(post.school)] = post.school
    subjects[names.key(post.subject)] = post.subject
  }

  var teachers = List<Teacher>(), ids = Set<Text>(), holders = Map<Size, Text>()
  rows = read_rows<TeacherRow>(text)
  for done, (line, row) in rows {
    invariant teachers.size == done
    invariant every at in 0..done { is_teacher_of(teachers[at], rows[at].1, posts) }
    invariant every teacher in teachers { ids.has(names.key(teacher.id)) }

    // An id settles a tie in seniority, which an invisible mark mustn't change.
    id = names.plain(required(line, "teacher", row.teacher))
    if not ids.add(names.key(id)) { fail mistake_at(line, "teacher {id} is listed twice") }

    post = positions.get(names.key(required(line, "post", row.post)))
      else fail mistake_at(line, "there's no post {row.post}")
    if holders.get(post) is some(holder) {
      fail mistake_at(line, "post {row.post} is already held by {holder}")
    }

    if post_sheet.vacant.has(post) {
      fail mistake_at(line, "post {posts[post].id} is marked vacant, but {id} holds it")
    }

    if not earliest_joining_year <= row.joined.year <= this_year {
      years = "{earliest_joining_year} to {this_year}"
      fail mistake_at(line, "the joining date {row.joined} isn't in the years {years}")
    }

    holders[post] = id
    teachers.push(Teacher {
      id,
      name: required(line, "name", row.name),
      post,
      subjects: split_list(row.subjects).map(typed => subjects.get(names.key(typed)) else typed),
      joined: row.joined,
      wishes: read_wishes(line, row.wishes, posts[post].school, schools),
    })
  }

  teachers
}

pub spec fn is_complete(post_sheet: PostSheet, teachers: [Teacher]) -> Bool {
  every at in 0..post_sheet.posts.size {
    post_sheet.vacant.has(at) or any teacher in teachers { teacher.post == at }
  }
}

const max_posts_named = 10

// A post that's neither held nor declared vacant may have a teacher whose row was lost.
pub fn check_complete(post_sheet: PostSheet, teachers: [Teacher]) {
  claim succeeds == is_complete(post_sheet, teachers)

  held = Set.of(teachers.map(teacher => teacher.post))
  var ids = List<Text>()
  for at, post in post_sheet.posts {
    if not held.has(at) and not post_sheet.vacant.has(at) { ids.push(post.id) }
  }

  if ids.is_empty() { return }

  count = ids.size.with_noun("post that's", "posts that are")
  var named = ids.first_items(max_posts_named).join(", ")
  if ids.size > max_posts_named {
    named.add(" and {(ids.size - max_posts_named).with_commas()} more")
  }

  fail Mistake {
    message: "no teacher holds {count} not marked vacant: {named}. "
      + "Add the teacher, or mark the post vacant in the sheet of posts",
  }
}
