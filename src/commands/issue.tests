import server/scenarios {
  check_all_or_nothing, check_concurrent, read_file, run_command, write_file,
}
import ../main {
  expect_printed, issue_list, refusal, sample, sample_comparison, sample_groups, show_list,
  teachers_header, two_swaps, with_sheets,
}

test "a list is issued in groups, and outlives changes to the sheets" with scenarios {
  with_sheets(sample, () => {
    expected = sample_comparison + sample_groups
    expect_printed(issue_list, expected)
    write_file("teachers", teachers_header)
    expect_printed(show_list, expected)
  })
}

test "the old list is the one that's issued if it grants more" with scenarios {
  with_sheets(two_swaps, () => {
    printed = run_command(issue_list).stdout
    expect printed.ends_with("""
      Group 1: a swap
        T1  Latha  GHSS Kollam (KLM-1)   -> GHS Kalpetta (WYD-1)  Maths  choice 2
        T4  Ravi   GHS Kalpetta (WYD-1)  -> GHSS Kollam (KLM-1)   Maths  choice 1

      Group 2: a swap
        T2  Biju  GHSS Kottayam (KTM-1)  -> GHSS Thrissur (TSR-1)  Maths  choice 1
        T3  Asha  GHSS Thrissur (TSR-1)  -> GHSS Kottayam (KTM-1)  Maths  choice 2

      """)
    expect_printed(show_list, printed)
  })
}

test "issuing never replaces a file" with scenarios {
  with_sheets(sample, () => {
    expect run_command("issue posts teachers --list posts")
      == refusal(1, "posts: this file exists, so give the new list another name")
    expect read_file("posts") == sample.posts
  })
}

test "whatever fails, a list is issued whole or not at all" with scenarios {
  with_sheets(sample, () => check_all_or_nothing(issue_list, reads: [show_list]))
}

test "of two lists that are issued to one file at once, only one is" with scenarios {
  with_sheets(sample, () => {
    write_file("other_posts", two_swaps.posts)
    write_file("others", two_swaps.teachers)
    check_concurrent(issue_list, "issue other_posts others --list list", reads: [show_list])
  })
}
