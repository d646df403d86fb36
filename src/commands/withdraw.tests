import server/scenarios { check_all_or_nothing, check_concurrent, read_file, run_command }
import ../main {
  expect_output_lost, expect_printed, issue_list, refusal, sample, sample_comparison, show_list,
  teachers_with, two_swaps, with_list, with_sheets, withdrawal,
}

test "withdrawals are announced, and the list then shows what stands" with scenarios {
  with_list(sample, () => {
    expect_printed(withdrawal("t05"), """
      This cancels 2 moves.
        T05  Anitha Joseph  stays at GHSS Thrissur (TSR-2)  CANCELLED: T05 withdrew
        T06  Rahim Kutty    stays at GHSS Kannur (KNR-1)    CANCELLED: T05 withdrew
      After withdrawals: 6 granted, 2 cancelled.

      """)
    expect run_command(withdrawal("T02")).stdout.starts_with("This cancels 3 moves.")

    shown = run_command(show_list).stdout
    expect shown.starts_with("{sample_comparison}After withdrawals: 3 granted, 5 cancelled.\n")
    expect teachers_with(shown, "->") == ["T04", "T07", "T08"]
    expect teachers_with(shown, "CANCELLED: T02 withdrew") == ["T01", "T02", "T03"]
    expect teachers_with(shown, "CANCELLED: T05 withdrew") == ["T06", "T05"]
  })
}

test "a withdrawal from the old list cancels both halves of a swap" with scenarios {
  with_sheets(two_swaps, () => {
    _ = run_command(issue_list)
    expect teachers_with(run_command(withdrawal("T4")).stdout, "CANCELLED") == ["T4", "T1"]
    expect teachers_with(run_command(show_list).stdout, "->") == ["T2", "T3"]
  })
}

test "a withdrawal with no move behind it is recorded, and changes no move" with scenarios {
  with_list(sample, () => {
    _ = run_command(withdrawal("T05"))
    before = run_command(show_list).stdout
    for id in ["T06", "T09", "T10"] {
      result = run_command(withdrawal(id))
      expect result.exit_code == 0 and result.stdout.starts_with("That teacher has no move")
      expect result.stdout.ends_with(")\nThey won't be offered a move.\n")
    }

    shown = run_command(show_list).stdout
    expect teachers_with(shown, "WITHDRAWN") == ["T06", "T09"]
    expect shown.replace("  WITHDRAWN\n", "\n").words().list() == before.words().list()
  })
}

test "a repeated or mistaken withdrawal changes nothing" with scenarios {
  with_list(sample, () => {
    ids = ["T05", "T06", "T09", "T10"]
    for id in ids { _ = run_command(withdrawal(id)) }
    saved = read_file("list")
    for id in ids {
      result = run_command(withdrawal(id))
      expect result.exit_code == 0 and result.stdout.starts_with("That teacher has no move")
    }

    expect run_command(withdrawal("T99")) == refusal(1, "list: there's no teacher T99")
    expect read_file("list") == saved
    expect run_command("withdraw T05 --list gone") == refusal(2, "gone: no such file or folder")
  })
}

test "a list or a withdrawal is saved even if its output is lost" with scenarios {
  with_sheets(sample, () => {
    expect_output_lost(issue_list)
    expect_output_lost(withdrawal("T05"))
    expect teachers_with(run_command(show_list).stdout, "CANCELLED") == ["T06", "T05"]
  })
}

test "whatever fails, a withdrawal is saved whole or not at all" with scenarios {
  with_list(sample, () => check_all_or_nothing(withdrawal("T05"), reads: [show_list]))
}

table Rival   | command: Str {
  same_chain  | "withdraw T04 --list list"
  other_group | "withdraw T01 --list list"
  reader      | "show --list list"
}

test "commands at the same time act as if one came after the other" (rival: Rival) with scenarios {
  with_list(sample, () => check_concurrent(withdrawal("T05"), rival.command, reads: [show_list]))
}
