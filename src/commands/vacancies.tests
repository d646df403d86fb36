// How `compare` and `issue` treat a post that is declared vacant, or has no teacher.
import server/scenarios { read_file, run_command, write_file }
import ../main {
  Sheets, compare_methods, expect_printed, expect_sheets_refused, issue_list, refusal, sample,
  teachers_header, with_sheets,
}
import ../networks { Network, PostCount, random_network }

const latha_and_biju = """
  T01,Latha Nair,KLM-1,Maths,1999-06-01,GHSS Thrissur;GHSS Kottayam
  T02,Biju Thomas,KTM-1,Maths,2004-06-02,GHSS Kollam

  """

const fathima = "T03,Fathima Beevi,TSR-1,Maths,2008-07-14,\n"

fn missing_teachers(posts: Str, ids: Str) -> Text {
  "teachers: no teacher holds {posts} not marked vacant: {ids}. "
    + "Add the teacher, or mark the post vacant in the sheet of posts"
}

test "a post isn't given away when its teacher's row is lost" with scenarios {
  with_sheets(sample, () => {
    write_file(
      "posts",
      """
        post,school,subject
        KLM-1,GHSS Kollam,Maths
        TSR-1,GHSS Thrissur,Maths
        KTM-1,GHSS Kottayam,Maths
        """,
    )
    write_file("teachers", "{teachers_header}{latha_and_biju}")
    expect_sheets_refused(missing_teachers("1 post that's", "TSR-1"))

    write_file("teachers", "{teachers_header}{latha_and_biju}{fathima}")
    expect_printed(issue_list, """
      2 requests
      Method                    Granted  First choices
      Direct swaps (old)              2              1
      Circles and chains (new)        2              1
      The new list stands.

      Group 1: a swap
        T01  Latha Nair   GHSS Kollam (KLM-1)    -> GHSS Kottayam (KTM-1)  Maths  choice 2
        T02  Biju Thomas  GHSS Kottayam (KTM-1)  -> GHSS Kollam (KLM-1)    Maths  choice 1

      """)
  })
}

test "sheets are accepted only if no teacher's row is lost" (
  seed: u64,
  post_count: PostCount,
  lost_rows: Set<PostCount>,
) with scenarios {
  network = random_network(seed, post_count)
  kept = network.teachers.filter(teacher => not lost_rows.has(teacher.post))
  lost = network.teachers.map(teacher => teacher.post).filter(post => lost_rows.has(post)).sorted()
  with_sheets(sample, () => {
    write_file("posts", networks.posts_sheet(network, :tidy))
    write_file(
      "teachers",
      networks.teachers_sheet(Network { ..network, teachers: kept }, :careless(seed)),
    )
    if lost.is_empty() {
      expect run_command(issue_list).exit_code == 0
    } else {
      count = if lost.size == 1 { "1 post that's" } else { "{lost.size} posts that are" }
      ids = lost.first_items(10).map(post => network.posts[post].id).join(", ")
      more = if lost.size > 10 { " and {lost.size - 10} more" } else { "" }
      expect_sheets_refused(missing_teachers(count, "{ids}{more}"))
    }
  })
}

const posts_with_a_vacancy = """
  post,school,subject,Vacant
  KLM-1,GHSS Kollam,Maths,No
  TSR-1,GHSS Thrissur,Maths, YES\u{20}
  KTM-1,GHSS Kottayam,Maths,
  PKD-1,GHSS Palakkad,English,
  """

const vinod = "T04,Vinod Kumar,PKD-1,English,1950-01-01,\n"

fn one_vacancy(teachers: Str) -> Sheets {
  Sheets { posts: posts_with_a_vacancy, teachers: "{teachers_header}{teachers}" }
}

test "a post that's declared vacant is given out" with scenarios {
  with_sheets(one_vacancy("{latha_and_biju}{vinod}"), () => {
    expect_printed(issue_list, """
      2 requests
      Method                    Granted  First choices
      Direct swaps (old)              2              1
      Circles and chains (new)        2              2
      The new list stands.

      Group 1: a chain of 2, ending at a vacant post
        T02  Biju Thomas  GHSS Kottayam (KTM-1)  -> GHSS Kollam (KLM-1)    Maths  choice 1
        T01  Latha Nair   GHSS Kollam (KLM-1)    -> GHSS Thrissur (TSR-1)  Maths  choice 1

      """)
  })
}

test "a missing teacher is noticed even if nobody wants their post" with scenarios {
  with_sheets(one_vacancy(latha_and_biju), () => {
    expect_sheets_refused(missing_teachers("1 post that's", "PKD-1"))
  })
}

test "a post can't be both held and declared vacant" with scenarios {
  with_sheets(one_vacancy("{latha_and_biju}{fathima}{vinod}"), () => {
    expect_sheets_refused("teachers: line 4: post TSR-1 is marked vacant, but T03 holds it")
  })
}

test "a doubtful vacancy is refused" with scenarios {
  with_sheets(one_vacancy("{latha_and_biju}{fathima}{vinod}"), () => {
    write_file("posts", posts_with_a_vacancy.replace(" YES ", "maybe"))
    expect_sheets_refused("posts: line 3: vacant has to be yes, no or blank, and not maybe")
  })
}

test "a mistake in a row is reported before a missing teacher" with scenarios {
  (post, mistake) = each(
    ("PKD-7", "line 3: there's no post PKD-7"),
    ("KLM-1", "line 3: post KLM-1 is already held by T01"),
    ("TSR-1", "line 3: post TSR-1 is marked vacant, but T04 holds it"),
    ("KTM-1", "T04 holds post KTM-1, but isn't qualified for Maths"),
  )

  teachers = "T01,Latha Nair,KLM-1,Maths,1999-06-01,\n{vinod.replace("PKD-1", post)}"
  with_sheets(one_vacancy(teachers), () => expect_sheets_refused("teachers: {mistake}"))
}
