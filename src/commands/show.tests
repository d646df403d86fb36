import server/scenarios { run_command, write_file }
import ../main {
  expect_printed, issue_list, refusal, sample, saved_list, sheets_of, show_list, with_list,
  with_sheets, withdrawal,
}

test "a list that was edited to break a rule is refused" with scenarios {
  with_sheets(sample, () => {
    _ = run_command(issue_list)
    saved = saved_list()
    write_file("list", saved.replace(`"wishes":["GHSS Kollam"]`, `"wishes":[]`))
    expect run_command(show_list)
      == refusal(1, "list: not a valid transfer list: its moves break a rule")

    write_file("list", saved.first_bytes(100))
    expect run_command(show_list).stderr.contains("list: not a valid transfer list")
  })
}

test "a saved withdrawal that can't have happened is refused" with scenarios {
  with_list(sample, () => {
    saved = saved_list()
    for withdrawn in ["[10]", "[0,0]"] {
      write_file("list", saved.replace(`"withdrawn":[]`, "\"withdrawn\":{withdrawn}"))
      expect run_command(show_list).stderr.contains("a withdrawal from a move that isn't there")
    }
  })
}

test "after reinstatements, the counts end with how many moves stand" with scenarios {
  commands: List<Text> = [
    "withdraw T02", "withdraw T04", "reoffer", "reinstate T02", "reinstate T04",
  ]
  with_list(sample, after: commands, () => {
    expect_printed(show_list, """
      9 requests
      Method                    Granted  First choices
      Direct swaps (old)              4              3
      Circles and chains (new)        8              8
      The new list stands.

      Offer 2: 5 requests
      Method                    Granted  First choices
      Direct swaps (old)              2              1
      Circles and chains (new)        2              1
      The new list stands.
      In all: 4 granted.
      After reinstatements: 8 granted.

      Group 1: a circle of 3
        T01  Latha Nair     GHSS Kollam (KLM-1)    -> GHSS Thrissur (TSR-1)  Maths  choice 1
        T02  Biju Thomas    GHSS Thrissur (TSR-1)  -> GHSS Kottayam (KTM-1)  Maths  choice 1
        T03  Fathima Beevi  GHSS Kottayam (KTM-1)  -> GHSS Kollam (KLM-1)    Maths  choice 1

      Group 2: a move to a vacant post
        T04  Suresh Menon  GHSS Palakkad (PKD-1)  -> GHSS Kollam (KLM-2)  Physical Science  choice 1

      Group 3: a swap
        T07  Deepa Varma   GHSS Kottayam (KTM-2)  -> GHSS Kannur (KNR-2)    Malayalam  choice 1
        T08  Manoj Pillai  GHSS Kannur (KNR-2)    -> GHSS Kottayam (KTM-2)  Malayalam  choice 1

      Group 4: a swap
        T05  Anitha Joseph  GHSS Thrissur (TSR-2)  -> GHSS Kannur (KNR-1)    Physical Science  choice 2  offer 2
        T06  Rahim Kutty    GHSS Kannur (KNR-1)    -> GHSS Thrissur (TSR-2)  Physical Science  choice 1  offer 2

      Not granted
        T09  Shiny George  stays at GHS Kalpetta (WYD-1)

      """)
  })
}

test "a list in which a teacher withdrew twice is refused, and is left as it was" with scenarios {
  teachers = "T1,Anu,A1,Maths,2001-06-01,B\nT2,Biju,B1,Maths,2002-06-01,A"
  with_list(sheets_of("A1,A,Maths,\nB1,B,Maths,", teachers), () => {
    edited = saved_list().replace(`"withdrawn":[]`, `"withdrawn":[0,0]`)
    write_file("list", edited)
    reason = "it has a withdrawal from a move that isn't there"
    expect run_command(show_list) == refusal(1, "list: not a valid transfer list: {reason}")
    expect saved_list() == edited
  })
}
