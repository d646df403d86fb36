import server/scenarios {
  check_all_or_nothing, check_concurrent, read_file, run_command, write_file,
}
import ../main {
  district, expect_output_lost, expect_printed, freeing_posts, refusal, reinstatement, reoffer_list,
  sample, saved_list, sheets_of, show_list, teachers_with, with_list, with_sheets, withdrawal,
}

test "a mistaken withdrawal is taken back, and its circle is restored" with scenarios {
  with_list(district, () => {
    issued = run_command(show_list).stdout
    _ = run_command(withdrawal("T02"))
    expect_printed(reinstatement("t02"), """
      The withdrawal of T02 (Biju Thomas) is taken back.
      This restores 3 moves.
        T01  Latha Nair     GHSS Kollam (KLM-1)    -> GHSS Thrissur (TSR-1)  Maths  choice 1
        T02  Biju Thomas    GHSS Thrissur (TSR-1)  -> GHSS Kottayam (KTM-1)  Maths  choice 1
        T03  Fathima Beevi  GHSS Kottayam (KTM-1)  -> GHSS Kollam (KLM-1)    Maths  choice 1
      In all: 4 granted.

      """)
    expect_printed(show_list, issued)
    expect run_command(reinstatement("T02")) == refusal(1, "list: T02 hasn't withdrawn")
    expect run_command(withdrawal("T02")).stdout.starts_with("This cancels 3 moves.")
  })
}

test "a teacher who had no move takes part in offers once they're reinstated" with scenarios {
  with_list(district, after: ["withdraw T01", "withdraw T06"], () => {
    expect_printed(reinstatement("T06"), """
      The withdrawal of T06 (Rahim Kutty) is taken back.
      No move is restored.
      In all: 1 granted.

      """)
    expect_printed(reoffer_list, """
      Offer 2: 5 requests
      Method                    Granted  First choices
      Direct swaps (old)              2              1
      Circles and chains (new)        4              2
      The new list stands.
      In all: 5 granted.

      Group 2: a chain of 3, ending at a vacant post
        T06  Rahim Kutty   GHS Kalpetta (WYD-1)   -> GHSS Thrissur (TSR-1)  Maths  choice 1  offer 2
        T02  Biju Thomas   GHSS Thrissur (TSR-1)  -> GHSS Palakkad (PKD-1)  Maths  choice 2  offer 2
        T04  Suresh Menon  GHSS Palakkad (PKD-1)  -> GHSS Kannur (KNR-1)    Maths  choice 2

      Group 3: a swap
        T03  Fathima Beevi  GHSS Kottayam (KTM-1)  -> GHSS Aluva (ALV-1)     Maths  choice 2  offer 2
        T05  Anitha Joseph  GHSS Aluva (ALV-1)     -> GHSS Kottayam (KTM-1)  Maths  choice 1  offer 2

      """)
  })
}

test "a withdrawal that's taken back after an offer takes nothing from that offer" with scenarios {
  with_list(district, after: ["withdraw T01", "reoffer"], () => {
    before = run_command(show_list).stdout
    expect_printed(reinstatement("T01"), """
      The withdrawal of T01 (Latha Nair) is taken back.
      No move is restored.
      In all: 5 granted.

      """)
    expect_printed(show_list, before.replace("  WITHDRAWN", ""))
  })
}

test "a reinstatement prints no control character from a name" with scenarios {
  teachers = "T1,\"Latha\n\u{1b}[2JNair\",A1,Maths,2001-06-01,X"
  with_list(sheets_of("A1,A,Maths,\nX1,X,Maths,yes", teachers), () => {
    _ = run_command(withdrawal("T1"))
    expect_printed(reinstatement("T1"), """
      The withdrawal of T1 (Latha\u{fffd}\u{fffd}[2JNair) is taken back.
      This restores 1 move.
        T1  Latha\u{fffd}\u{fffd}[2JNair  A (A1)  -> X (X1)  Maths  choice 1
      In all: 1 granted.

      """)
  })
}

test "a reinstatement that's refused changes nothing" with scenarios {
  with_list(district, after: freeing_posts, () => {
    saved = read_file("list")
    expect run_command(reinstatement("T99")) == refusal(1, "list: there's no teacher T99")

    // T01's withdrawal cancelled this teacher's move.
    expect run_command(reinstatement("T02")) == refusal(1, "list: T02 hasn't withdrawn")
    expect run_command("reinstate T01 --list gone") == refusal(2, "gone: no such file or folder")
    expect read_file("list") == saved and read_file("gone") is none
  })
}

test "a cleared move that was edited to break a rule isn't restored" with scenarios {
  with_list(district, after: ["withdraw T01", "reoffer"], () => {
    saved = saved_list()
    edited = saved.replace(`"who":0,"post":1`, `"who":0,"post":6`)
    write_file("list", edited)
    expect run_command(reinstatement("T01"))
      == refusal(1, "list: not a valid transfer list: its moves break a rule")
    expect read_file("list") == edited
  })
}

test "a reinstatement is saved even if its output is lost" with scenarios {
  with_list(district, after: freeing_posts, () => {
    expect_output_lost(reinstatement("T01"))
    expect teachers_with(run_command(show_list).stdout, "->") == ["T01", "T02", "T03", "T04"]
  })
}

test "whatever fails, a reinstatement is saved whole or not at all" with scenarios {
  with_list(
    district,
    after: freeing_posts,
    () => check_all_or_nothing(reinstatement("T01"), reads: [show_list]),
  )
}

test "a reinstatement and another command at once act as if one came after the other"
    with scenarios {
  rival = each(show_list, reoffer_list, "withdraw T02 --list list", "reinstate T01 --list list")
  with_list(
    district,
    after: freeing_posts,
    () => check_concurrent(reinstatement("T01"), rival, reads: [show_list]),
  )
}

test "the help names reinstate" with scenarios {
  with_sheets(sample, () => { expect run_command("--help").stdout.contains("reinstate") })
}

test "moves come back though the other teacher in their circle withdrew first" with scenarios {
  posts = """
    A1,A,Maths,
    B1,B,Maths,
    C1,C,Maths,
    D1,D,Maths,
    X1,X,Maths,yes
    """
  teachers = """
    T1,Anu,A1,Maths,2001-06-01,B
    T2,Biju,B1,Maths,2002-06-01,C;X
    T3,Chitra,C1,Maths,2003-06-01,D
    T4,Deepa,D1,Maths,2004-06-01,A
    """
  commands: List<Text> = ["withdraw T3", "withdraw T1", "reoffer"]
  with_list(sheets_of(posts, teachers), after: commands, () => {
    expect_printed(reinstatement("T1"), """
      The withdrawal of T1 (Anu) is taken back.
      This restores 2 moves.
        T4  Deepa  D (D1)  -> A (A1)  Maths  choice 1
        T1  Anu    A (A1)  -> B (B1)  Maths  choice 1
      In all: 3 granted.

      """)
  })
}

test "moves from two offers come back as one swap" with scenarios {
  posts = """
    A1,A,Maths,
    B1,B,Maths,
    C1,C,Maths,
    D1,D,Maths,
    E1,E,Maths,
    F1,F,Maths,
    X1,X,Maths,yes
    Y1,Y,Maths,yes
    """
  teachers = """
    T1,Anu,F1,Maths,2001-06-01,Y
    T2,Biju,B1,Maths,2002-06-01,C;A
    T3,Chitra,C1,Maths,2003-06-01,X
    T4,Deepa,A1,Maths,2004-06-01,Y;B
    T5,Elsy,D1,Maths,2005-06-01,X
    T6,Faisal,E1,Maths,2006-06-01,Y
    """
  commands: List<Text> = [
    "withdraw T1", "withdraw T3", "reoffer", "withdraw T4", "reoffer", "reinstate T3",
  ]
  with_list(sheets_of(posts, teachers), after: commands, () => {
    expect_printed(reinstatement("T4"), """
      The withdrawal of T4 (Deepa) is taken back.
      This restores 2 moves.
        T2  Biju   B (B1)  -> A (A1)  Maths  choice 2  offer 2
        T4  Deepa  A (A1)  -> B (B1)  Maths  choice 2
      In all: 4 granted.

      """)
    expect_printed(show_list, """
      6 requests
      Method                    Granted  First choices
      Direct swaps (old)              2              0
      Circles and chains (new)        4              3
      The new list stands.

      Offer 2: 4 requests
      Method                    Granted  First choices
      Direct swaps (old)              2              0
      Circles and chains (new)        3              2
      The new list stands.
      In all: 3 granted.

      Offer 3: 2 requests
      Method                    Granted  First choices
      Direct swaps (old)              0              0
      Circles and chains (new)        1              1
      The new list stands.
      In all: 2 granted.
      After reinstatements: 4 granted.

      Group 2: a swap
        T2  Biju   B (B1)  -> A (A1)  Maths  choice 2  offer 2
        T4  Deepa  A (A1)  -> B (B1)  Maths  choice 2

      Group 4: a move to a vacant post
        T5  Elsy  D (D1)  -> X (X1)  Maths  choice 1  offer 2

      Group 5: a move to a vacant post
        T6  Faisal  E (E1)  -> Y (Y1)  Maths  choice 1  offer 3

      Not granted
        T1  Anu     stays at F (F1)  WITHDRAWN
        T3  Chitra  stays at C (C1)

      """)
  })
}
