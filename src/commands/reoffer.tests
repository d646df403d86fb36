import server/scenarios {
  check_all_or_nothing, check_concurrent, read_file, read_file_bytes, run_command, write_file,
}
import ../main {
  district, expect_output_lost, expect_printed, freeing_posts, issue_list, refusal, reoffer_list,
  sample, saved_list, set_clock, sheets_of, show_list, with_list, with_sheets, withdrawal,
}
import ../old_module { OldModule, Swap }

test "freed posts are offered again, between withdrawals" with scenarios {
  with_sheets(district, () => {
    expect_printed(issue_list, """
      7 requests
      Method                    Granted  First choices
      Direct swaps (old)              4              2
      Circles and chains (new)        4              3
      The new list stands.

      Group 1: a circle of 3
        T01  Latha Nair     GHSS Kollam (KLM-1)    -> GHSS Thrissur (TSR-1)  Maths  choice 1
        T02  Biju Thomas    GHSS Thrissur (TSR-1)  -> GHSS Kottayam (KTM-1)  Maths  choice 1
        T03  Fathima Beevi  GHSS Kottayam (KTM-1)  -> GHSS Kollam (KLM-1)    Maths  choice 1

      Group 2: a move to a vacant post
        T04  Suresh Menon  GHSS Palakkad (PKD-1)  -> GHSS Kannur (KNR-1)  Maths  choice 2

      Not granted
        T05  Anitha Joseph  stays at GHSS Aluva (ALV-1)
        T06  Rahim Kutty    stays at GHS Kalpetta (WYD-1)
        T07  Deepa Varma    stays at GHSS Tirur (TIR-1)

      """)
    expect_printed(withdrawal("T01"), """
      This cancels 3 moves.
        T01  Latha Nair     stays at GHSS Kollam (KLM-1)    CANCELLED: T01 withdrew
        T03  Fathima Beevi  stays at GHSS Kottayam (KTM-1)  CANCELLED: T01 withdrew
        T02  Biju Thomas    stays at GHSS Thrissur (TSR-1)  CANCELLED: T01 withdrew
      After withdrawals: 1 granted, 3 cancelled.

      """)
    expect_printed(withdrawal("T06"), """
      That teacher has no move to cancel.
        T06  Rahim Kutty  stays at GHS Kalpetta (WYD-1)
      They won't be offered a move.

      """)
    expect_printed(reoffer_list, """
      Offer 2: 4 requests
      Method                    Granted  First choices
      Direct swaps (old)              2              1
      Circles and chains (new)        4              2
      The new list stands.
      In all: 5 granted.

      Group 2: a chain of 3, ending at a vacant post
        T07  Deepa Varma   GHSS Tirur (TIR-1)     -> GHSS Thrissur (TSR-1)  Maths  choice 1  offer 2
        T02  Biju Thomas   GHSS Thrissur (TSR-1)  -> GHSS Palakkad (PKD-1)  Maths  choice 2  offer 2
        T04  Suresh Menon  GHSS Palakkad (PKD-1)  -> GHSS Kannur (KNR-1)    Maths  choice 2

      Group 3: a swap
        T03  Fathima Beevi  GHSS Kottayam (KTM-1)  -> GHSS Aluva (ALV-1)     Maths  choice 2  offer 2
        T05  Anitha Joseph  GHSS Aluva (ALV-1)     -> GHSS Kottayam (KTM-1)  Maths  choice 1  offer 2

      """)
    expect_printed(withdrawal("T04"), """
      This cancels 3 moves.
        T04  Suresh Menon  stays at GHSS Palakkad (PKD-1)  CANCELLED: T04 withdrew
        T02  Biju Thomas   stays at GHSS Thrissur (TSR-1)  CANCELLED: T04 withdrew
        T07  Deepa Varma   stays at GHSS Tirur (TIR-1)     CANCELLED: T04 withdrew
      After withdrawals: 2 granted, 3 cancelled.

      """)
    expect_printed(reoffer_list, "No more moves can be granted.\n")
    expect_printed(show_list, """
      7 requests
      Method                    Granted  First choices
      Direct swaps (old)              4              2
      Circles and chains (new)        4              3
      The new list stands.

      Offer 2: 4 requests
      Method                    Granted  First choices
      Direct swaps (old)              2              1
      Circles and chains (new)        4              2
      The new list stands.
      In all: 5 granted.
      After withdrawals: 2 granted, 3 cancelled.

      Group 2: a chain of 3, ending at a vacant post
        T07  Deepa Varma   stays at GHSS Tirur (TIR-1)     CANCELLED: T04 withdrew
        T02  Biju Thomas   stays at GHSS Thrissur (TSR-1)  CANCELLED: T04 withdrew
        T04  Suresh Menon  stays at GHSS Palakkad (PKD-1)  CANCELLED: T04 withdrew

      Group 3: a swap
        T03  Fathima Beevi  GHSS Kottayam (KTM-1)  -> GHSS Aluva (ALV-1)     Maths  choice 2  offer 2
        T05  Anitha Joseph  GHSS Aluva (ALV-1)     -> GHSS Kottayam (KTM-1)  Maths  choice 1  offer 2

      Not granted
        T01  Latha Nair   stays at GHSS Kollam (KLM-1)   WITHDRAWN
        T06  Rahim Kutty  stays at GHS Kalpetta (WYD-1)  WITHDRAWN

      """)
  })
}

test "an offer reads no sheet, and the clock doesn't change it" with scenarios {
  with_list(district, after: freeing_posts, () => {
    write_file("other", saved_list())
    expected = run_command("reoffer --list other")
    expect expected.stdout.starts_with("Offer 2: 5 requests")

    write_file("posts", "")
    write_file("teachers", "")
    set_clock(each("1980-01-01T00:00:00Z", "2090-01-01T00:00:00Z"))
    expect run_command(reoffer_list) == expected and read_file("list") == read_file("other")
  })
}

test "an offer that grants nothing leaves the file as it was typed" with scenarios {
  with_list(sample, () => {
    saved = " " + saved_list()
    write_file("list", saved)
    expect_printed(reoffer_list, "No more moves can be granted.\n")
    expect read_file("list") == saved
  })
}

test "an offer that fails changes nothing" with scenarios {
  with_list(district, after: freeing_posts, () => {
    saved = read_file("list")
    expect run_command("reoffer --list gone") == refusal(2, "gone: no such file or folder")
    expect read_file("gone") is none

    OldModule.pair_ranked.answer_next([Swap { senior: 0, junior: 1 }])  // T01 has withdrawn.
    expect run_command(reoffer_list)
      == refusal(3, "Direct swaps (old) made a list that breaks a rule")

    OldModule.pair_ranked.answer_next([Swap { senior: 1, junior: 7 }])
    expect run_command(reoffer_list) == refusal(3, "the old module gave a wrong answer about swaps")
    expect read_file("list") == saved
  })
}

test "an offer is saved even if its output is lost" with scenarios {
  with_list(district, after: freeing_posts, () => {
    expect_output_lost(reoffer_list)
    expect run_command(show_list).stdout.contains("Offer 2: 5 requests")
  })
}

test "whatever fails, an offer is saved whole or not at all" with scenarios {
  with_list(district, after: freeing_posts, () => check_all_or_nothing(reoffer_list, reads: [
    show_list,
  ]))
}

test "an offer and another command at once act as if one came after the other" with scenarios {
  // T04 has a move that the offer builds on, and T06 has none yet.
  rival = each(reoffer_list, show_list, "withdraw T04 --list list", "withdraw T06 --list list")
  with_list(district, after: freeing_posts, () => check_concurrent(reoffer_list, rival, reads: [
    show_list,
  ]))
}

test "a withdrawal isn't lost to an offer that begins while it's being saved" with scenarios {
  with_list(
    district,
    after: freeing_posts,
    () => check_concurrent(withdrawal("T06"), reoffer_list, reads: [show_list]),
  )
}

test "a damaged list is offered again or is refused as a mistake" (at: u16, byte: u8)
    with scenarios {
  with_list(district, after: freeing_posts, () => {
    for command in [reoffer_list, "withdraw T06 --list list"] { _ = run_command(command) }
    var contents = read_file_bytes("list") else panic("it was just written")
    contents[Int(at) % contents.size] = byte
    write_file("list", contents)

    result = run_command(reoffer_list)
    is_refused = not result.stderr.is_empty()
    expect result.exit_code == if is_refused { 1 } else { 0 }
    expect result.stdout.is_empty() == is_refused
  })
}

test "a lost move whose post is freed later is given out by a further offer" with scenarios {
  posts = """
    A1,A,Maths,
    B1,B,Maths,
    X1,X,Maths,yes
    """
  teachers = """
    T1,Anu,A1,Maths,2001-06-01,X
    T2,Biju,B1,Maths,2002-06-01,X
    """
  commands: List<Text> = ["withdraw T1", "reoffer", "reinstate T1", "withdraw T2"]
  with_list(sheets_of(posts, teachers), after: commands, () => {
    expect_printed(reoffer_list, """
      Offer 3: 1 request
      Method                    Granted  First choices
      Direct swaps (old)              0              0
      Circles and chains (new)        1              1
      The new list stands.
      In all: 1 granted.

      Group 3: a move to a vacant post
        T1  Anu  A (A1)  -> X (X1)  Maths  choice 1  offer 3

      """)
  })
}
