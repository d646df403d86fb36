import server/scenarios {
  check_all_or_nothing, check_concurrent, read_file, run_command, write_file,
}
import ../main {
  expect_printed, issue_list, refusal, sample, sample_comparison, sample_groups, saved_list,
  sheets_of, show_list, teachers_header, two_swaps, with_sheets,
}

test "a list is issued in groups, and outlives changes to the sheets" with scenarios {
  with_sheets(sample, () => {
    expected = sample_comparison + sample_groups
    expect_printed(issue_list, expected)
    write_file("teachers", teachers_header)
    expect_printed(show_list, expected)
  })
}

test "the old list is the one that's issued if it grants more" with scenarios {
  with_sheets(two_swaps, () => {
    printed = run_command(issue_list).stdout
    expect printed.ends_with("""
      Group 1: a swap
        T1  Latha  GHSS Kollam (KLM-1)   -> GHS Kalpetta (WYD-1)  Maths  choice 2
        T4  Ravi   GHS Kalpetta (WYD-1)  -> GHSS Kollam (KLM-1)   Maths  choice 1

      Group 2: a swap
        T2  Biju  GHSS Kottayam (KTM-1)  -> GHSS Thrissur (TSR-1)  Maths  choice 1
        T3  Asha  GHSS Thrissur (TSR-1)  -> GHSS Kottayam (KTM-1)  Maths  choice 2

      """)
    expect_printed(show_list, printed)
  })
}

test "issuing never replaces a file" with scenarios {
  with_sheets(sample, () => {
    expect run_command("issue posts teachers --list posts")
      == refusal(1, "posts: this file exists, so give the new list another name")
    expect read_file("posts") == sample.posts
  })
}

test "whatever fails, a list is issued whole or not at all" with scenarios {
  with_sheets(sample, () => check_all_or_nothing(issue_list, reads: [show_list]))
}

test "of two lists that are issued to one file at once, only one is" with scenarios {
  with_sheets(sample, () => {
    write_file("other_posts", two_swaps.posts)
    write_file("others", two_swaps.teachers)
    check_concurrent(issue_list, "issue other_posts others --list list", reads: [show_list])
  })
}

test "a list that's issued a second time is refused, and the first one is kept" with scenarios {
  posts = """
    A1,A,Maths,
    B1,B,Maths,
    C1,C,Maths,
    D1,D,Maths,
    """
  teachers = """
    T1,Anu,A1,Maths,2001-06-01,B;D
    T2,Biju,B1,Maths,2002-06-01,C
    T3,Chitra,C1,Maths,2003-06-01,A;B
    T4,Deepa,D1,Maths,2004-06-01,A
    """
  with_sheets(sheets_of(posts, teachers), () => {
    expect_printed(issue_list, """
      4 requests
      Method                    Granted  First choices
      Direct swaps (old)              4              2
      Circles and chains (new)        3              3
      The old list stands, since it grants more requests.

      Group 1: a swap
        T1  Anu    A (A1)  -> D (D1)  Maths  choice 2
        T4  Deepa  D (D1)  -> A (A1)  Maths  choice 1

      Group 2: a swap
        T2  Biju    B (B1)  -> C (C1)  Maths  choice 1
        T3  Chitra  C (C1)  -> B (B1)  Maths  choice 2

      """)
    saved = saved_list()
    expect run_command(issue_list)
      == refusal(1, "list: this file exists, so give the new list another name")
    expect saved_list() == saved
  })
}

test "a degree covers its combined subject, and a tie goes to the id that sorts first"
    with scenarios {
  posts = """
    A1,A,Physics,
    B1,B,Chemistry,
    C1,C,Physical Science,
    X1,X,Physical Science,yes
    Y1,Y,Physics,yes
    """
  teachers = """
    T2,Anu,A1,Physics,2005-06-01,X
    T10,Biju,B1,Chemistry,2005-06-01,X
    T3,Chitra,C1,Physical Science,2001-06-01,Y
    """
  with_sheets(sheets_of(posts, teachers), () => {
    expect_printed(issue_list, """
      3 requests
      Method                    Granted  First choices
      Direct swaps (old)              0              0
      Circles and chains (new)        1              1
      The new list stands.

      Group 1: a move to a vacant post
        T10  Biju  B (B1)  -> X (X1)  Physical Science  choice 1

      Not granted
        T3  Chitra  stays at C (C1)
        T2  Anu     stays at A (A1)

      """)
  })
}
