// Names that look alike are the same to every command.
import unicode
import server/scenarios { run_command, write_file }
import ../main {
  expect_printed, issue_list, sample, sheets_of, show_list, teachers_with, with_list, with_sheets,
  withdrawal,
}
import ../networks { Network, PostCount, Typing, random_network }

test "a vacancy is used however its subject is typed, so the move outlives a withdrawal"
    with scenarios {
  posts = "A1,A,Maths,\nB1,B,Maths,\nB2,B,{each("Maths", "MATHS")},yes\nC1,C,Maths,yes"
  teachers = "T1,Latha,A1,Maths,2005-06-01,B\nT2,Biju,B1,Maths,2001-06-01,C"
  with_list(sheets_of(posts, teachers), () => {
    expect teachers_with(run_command(withdrawal("T2")).stdout, "CANCELLED") == ["T2"]
    expect teachers_with(run_command(show_list).stdout, "-> B (B2)") == ["T1"]
  })
}

test "a group has one move to a school and subject, however that's typed" with scenarios {
  posts = "A1,A,Maths,\nA2,A,Maths,\nB1,B,Maths,yes\nB2,B,{each("Maths", "MATHS")},"
  teachers = """
    T1,Latha,A1,Maths,2001-06-01,B
    T2,Biju,B2,Maths,2002-06-01,A
    T3,Asha,A2,Maths,2003-06-01,B
    """
  with_list(sheets_of(posts, teachers), () => {
    expect teachers_with(run_command(withdrawal("T1")).stdout, "CANCELLED") == ["T1", "T2"]
    expect teachers_with(run_command(show_list).stdout, "-> B (B1)") == ["T3"]
  })
}

test "a school's vacancy goes to the senior, though its name was typed in two ways" with scenarios {
  (usual, other) = each(
    ("GHSS Kollam", "GHSS  Kollam"),
    ("GHSS Kollam", "GHSS\u{a0}Kollam"),
    ("GHSS Kollam", "GHSS Kollam\u{200b}"),
    ("St. Mary's", "St. Mary\u{2019}s"),
    // Kannur, with its last letter as one character or as three
    ("കണ്ണൂ\u{d7c}", "കണ്ണൂ\u{d30}\u{d4d}\u{200d}"),
  )

  posts = "A1,A,Maths,\nA2,A,Maths,\nB1,{usual},Hindi,yes\nB2,{other},Maths,yes"
  teachers = "T1,Latha,A1,Maths,2001-06-01,{usual}\nT2,Biju,A2,Maths,2011-06-01,{other}"
  with_list(sheets_of(posts, teachers), () => {
    expect teachers_with(run_command(show_list).stdout, "-> {usual} (B2)") == ["T1"]
  })
}

test "a school is the same in straight and in curly quotation marks" with scenarios {
  posts = "A1,A,Maths,\nB1,GHSS 'West',English,yes\nB2,GHSS ‘West’,Maths,yes"
  with_sheets(sheets_of(posts, "T1,Anu,A1,Maths,2001-06-01,GHSS 'West'"), () => {
    expect_printed(issue_list, """
      1 request
      Method                    Granted  First choices
      Direct swaps (old)              0              0
      Circles and chains (new)        1              1
      The new list stands.

      Group 1: a move to a vacant post
        T1  Anu  A (A1)  -> GHSS 'West' (B2)  Maths  choice 1

      """)
  })
}

test "a teacher can withdraw though their id was pasted with an invisible mark" with scenarios {
  with_list(
    sheets_of("A1,A,Maths,\nB1,B,Maths,yes", "T1\u{200b},Latha,A1,Maths,2001-06-01,B"),
    () => {
      expect run_command(withdrawal("T1")).stdout.starts_with("This cancels 1 move.")
    },
  )
}

// Returns the words of the list that's issued, in lower case and their usual forms.
fn issued_words(network: Network, typing: Typing, list: Str) -> List<Text> {
  write_file("posts", networks.posts_sheet(network, typing))
  write_file("teachers", networks.teachers_sheet(network, typing))
  result = run_command("issue posts teachers --list {list}")
  expect result.exit_code == 0
  unicode.name_key(networks.without_lookalikes(result.stdout)).words().map(word => copy word)
}

test "how names are typed changes no move" (seed: u64, post_count: PostCount) with scenarios {
  network = random_network(seed, post_count)
  with_sheets(sample, () => {
    expect issued_words(network, :careless(seed), "one") == issued_words(network, :tidy, "other")
  })
}
