import ./networks { PostCount, random_network }

const posts_sheet = "post,school,subject\nK1,Kochi,Maths\nK2,KOCHI,Hindi\nA1,Aluva,Maths\n"
const header = "teacher,name,post,subjects,joined,wishes\n"
const this_year = 2027

fn posts_mistake(rows: Str) -> Text {
  _ = read_posts("post,school,subject\n{rows}") catch e { return e.message }
  "none"
}

fn teachers_mistake(rows: Str) -> Text {
  _ = read_teachers("{header}{rows}", read_posts(posts_sheet), this_year) catch e {
    return e.message
  }

  "none"
}

test "a school has one spelling, however it's typed" {
  sheet = read_posts(posts_sheet)
  expect sheet.posts.map(post => post.school) == ["Kochi", "Kochi", "Aluva"]

  teachers =
    read_teachers("{header}T1, ലത ,a1,Maths; Hindi,2001-06-01, kochi ;\n", sheet, this_year)
  joined = time.Date.of(2001, 6, 1) else panic("that's a date")
  expect teachers == [
    Teacher {
      id: "T1",
      name: "ലത",
      post: 2,
      subjects: ["Maths", "Hindi"],
      joined,
      wishes: ["Kochi"],
    },
  ]
}

test "a subject has one spelling, however it's typed" {
  (first, other) = each(
    ("Maths", " MATHS "),
    ("Social Science", "social \u{a0} science"),
    // one vowel sign, or its halves
    ("\u{d15}\u{d4b}\u{d21}\u{d4d}", "\u{d15}\u{d47}\u{d3e}\u{d21}\u{d4d}"),
  )

  sheet = read_posts("post,school,subject\nK1,Kochi,{first}\nA1,Aluva,{other}\nA2,Aluva,Hindi")
  expect sheet.posts.map(post => post.subject) == [first, first, "Hindi"]

  teachers = read_teachers("{header}T1,Latha,A1,{other};Urdu,2001-06-01,", sheet, this_year)
  expect teachers[0].subjects == [first, "Urdu"]
}

test "a spreadsheet's export is read, with its extra columns and empty rows" {
  sheet = "\u{feff}Subject, School ,Note,POST\r\nMaths,\"GHS, Kochi\",,K1\r\n,,,\r\n"
  expect read_posts(sheet).posts == [Post { id: "K1", school: "GHS, Kochi", subject: "Maths" }]
}

test "a post is declared vacant by a yes, however that's typed" {
  yes = each("yes", " YES ", "\u{a0}Yes\u{200b}")
  no = each("no", " NO ", "", " ", "\u{200b}")
  sheet = read_posts("post,school,subject, Vacant\nK1,Kochi,Maths,{no}\n,,,\nA1,Aluva,Maths,{yes}")
  expect sheet.vacant.keys() == [1]
}

test "a sheet with no vacant column declares no vacancies" {
  expect read_posts(posts_sheet).vacant.is_empty()
}

test "anything else in the vacant column is refused" {
  typed = each("Maybe", "y", "true", "1", "y es", "yes;no")
  expect read_posts(
    "post,school,subject,vacant\nK1,Kochi,Maths,\nA1,Aluva,Maths,{typed}"
  ) fails Mistake { message: "line 3: vacant has to be yes, no or blank, and not {typed}" }
}

test "a missing column is refused, even with no rows" {
  expect read_posts("") fails Mistake { message: "there's no post column" }
  expect read_teachers(
    "teacher,name,post,subjects,joined\n",
    read_posts(posts_sheet),
    this_year,
  ) fails Mistake { message: "there's no wishes column" }
}

test "mistakes in the posts" {
  expect posts_mistake("K1,Kochi,Maths\nk1,Aluva,Maths") == "line 3: post k1 is listed twice"
  expect posts_mistake("K1,,Maths") == "line 2: the school is blank"
  expect posts_mistake("K1,\u{200b},Maths") == "line 2: the school is blank"
  expect posts_mistake("K1,Kochi,") == "line 2: the subject is blank"
  expect posts_mistake("K1,Kochi;Aluva,Maths").contains("semicolon")
  expect posts_mistake("K1,Kochi")
    == "a row has a different number of cells than the header, on line 2"
}

test "mistakes in the teachers" {
  latha = "T1,Latha,K1,Maths,2001-06-01,"
  expect teachers_mistake(latha) == "none"
  expect teachers_mistake("{latha}Kollam") == "line 2: there's no school named Kollam"
  expect teachers_mistake("{latha}kochi") == "line 2: Kochi is this teacher's own school"
  expect teachers_mistake("{latha}Aluva;aluva") == "line 2: Aluva is requested twice"
  expect teachers_mistake("{latha}\nt1,Biju,A1,Maths,2002-06-01,")
    == "line 3: teacher t1 is listed twice"
  expect teachers_mistake("{latha}\nT2,Biju,k1,Maths,2002-06-01,")
    == "line 3: post k1 is already held by T1"
  expect teachers_mistake("T1,Latha,K9,Maths,2001-06-01,") == "line 2: there's no post K9"
  expect teachers_mistake("T1,Latha,K1,Maths,2001-02-30,").contains("joined")
  expect teachers_mistake("T1,Latha,K1,Maths,0000-01-01,")
    == "line 2: the joining date 0000-01-01 isn't in the years 1950 to 2027"
}

test "the first ten posts with no teacher are named, in the sheet's order" {
  (size, ending) = each((10, "."), (11, " and 1 more."), (1234, " and 1,224 more."))
  rows = List.filled_by(size, at => "P{size - at},Kochi,Maths\n")
  first_ten = List.filled_by(10, at => "P{size - at}").join(", ")
  expect check_complete(read_posts("post,school,subject\n{rows.join("")}"), []) fails Mistake {
    message: "no teacher holds {size.with_commas()} posts that are not marked vacant: "
      + "{first_ten}{ending} Add the teacher, or mark the post vacant in the sheet of posts",
  }
}

test "a damaged sheet is read or refused, and never crashes the reader" (position: u8, byte: u8) {
  var sheet = copy "{header}T1,Latha,K1,Maths;Hindi,2001-06-01,Aluva\n".bytes
  sheet[Int(position) % sheet.size] = byte
  _ = read_teachers(sheet.utf8_lossy(), read_posts(posts_sheet), this_year) catch Mistake(_) {}
}

test "tidy sheets are read as they were written" (seed: u64, post_count: PostCount) {
  network = random_network(seed, post_count)
  sheet = read_posts(networks.posts_sheet(network, :tidy))
  expect sheet == PostSheet { posts: network.posts, vacant: network.vacant() }
  expect read_teachers(networks.teachers_sheet(network, :tidy), sheet, this_year)
    == network.teachers
}
