// What every command does with the lists in test/data/, which earlier versions saved.
import server/scenarios { read_file, read_file_bytes, run_command, write_file }
import ../main {
  expect_printed, refusal, reinstatement, reoffer_list, sample, show_list, teachers_with,
  with_sheets, withdrawal,
}

// An earlier version issued this from sheets that declared no vacancy, and whose joining years were
// 0201 and 2091. Then T02 withdrew.
const list_with_undeclared_vacancy: [u8] = embed "../../test/data/list_with_undeclared_vacancy.json"

test "a list that was issued earlier opens, whatever its vacancies and dates" with scenarios {
  with_sheets(sample, () => {
    write_file("list", list_with_undeclared_vacancy)
    expect_printed(show_list, """
      2 requests
      Method                    Granted  First choices
      Direct swaps (old)              0              0
      Circles and chains (new)        2              2
      The new list stands.
      After withdrawals: 1 granted, 1 cancelled.

      Group 1: a chain of 2, ending at a vacant post
        T02  Biju Thomas  stays at GHSS Kottayam (KTM-1)  CANCELLED: T02 withdrew
        T01  Latha Nair   GHSS Kollam (KLM-1)             -> GHSS Thrissur (TSR-1)  Maths  choice 1

      """)
    expect_printed(withdrawal("T01"), """
      This cancels 1 move.
        T01  Latha Nair  stays at GHSS Kollam (KLM-1)  CANCELLED: T01 withdrew
      After withdrawals: 0 granted, 2 cancelled.

      """)
    expect read_file_bytes("list")
      == list_with_undeclared_vacancy.replace(`"withdrawn":[0]`, `"withdrawn":[0,1]`)
  })
}

// A version without `reoffer` issued this, and nobody has withdrawn.
const list_before_offers: [u8] = embed "../../test/data/list_before_offers.json"

test "an earlier version's list isn't offered again, even after a withdrawal" with scenarios {
  refused = refusal(
    1,
    "list: an earlier version issued this list, so it may lack withdrawals or have vacancies "
      + "that nobody declared, and its posts can't be offered again",
  )

  with_sheets(sample, () => {
    write_file("list", list_before_offers)
    expect run_command(reoffer_list) == refused and read_file_bytes("list") == list_before_offers

    for id in ["T02", "T01"] {
      expect run_command(withdrawal(id)).exit_code == 0
      saved = read_file("list")
      expect run_command(reoffer_list) == refused and read_file("list") == saved
    }

    expect teachers_with(run_command(show_list).stdout, "withdrew") == ["T02", "T01"]
  })
}

test "a withdrawal from an earlier version's list is taken back, and it still gets no offer"
    with scenarios {
  with_sheets(sample, () => {
    write_file("list", list_before_offers.replace(`"withdrawn":[]`, `"withdrawn":[1]`))
    expect_printed(reinstatement("T02"), """
      The withdrawal of T02 (Biju Thomas) is taken back.
      This restores 1 move.
        T02  Biju Thomas  GHSS Kottayam (KTM-1)  -> GHSS Kollam (KLM-1)  Maths  choice 1
      In all: 2 granted.

      """)
    result = run_command(reoffer_list)
    expect result.exit_code == 1 and result.stdout.is_empty() and result.stderr.contains("earlier")
    expect read_file_bytes("list") == list_before_offers
  })
}

// An earlier version issued this, when those were two schools.
const list_with_both_apostrophes: [u8] = embed "../../test/data/list_with_both_apostrophes.json"

test "a list that was saved with both spellings of a school reads as it did" with scenarios {
  with_sheets(sample, () => {
    write_file("list", list_with_both_apostrophes)
    expect_printed(show_list, """
      2 requests
      Method                    Granted  First choices
      Direct swaps (old)              0              0
      Circles and chains (new)        1              1
      The new list stands.

      Group 1: a move to a vacant post
        T2  Biju  C (C1)  -> GHSS ‘West’ (B2)  Maths  choice 1

      Not granted
        T1  Anu  stays at A (A1)

      """)
  })
}

// A version without `reinstate` saved this. T01 and T06 withdrew, there was an offer, and then T04
// withdrew.
const list_before_reinstating: [u8] = embed "../../test/data/list_before_reinstating.json"

test "a restored move keeps the number of its offer" with scenarios {
  with_sheets(sample, () => {
    write_file("list", list_before_reinstating)
    expect_printed(reinstatement("T04"), """
      The withdrawal of T04 (Suresh Menon) is taken back.
      This restores 3 moves.
        T07  Deepa Varma   GHSS Tirur (TIR-1)     -> GHSS Thrissur (TSR-1)  Maths  choice 1  offer 2
        T02  Biju Thomas   GHSS Thrissur (TSR-1)  -> GHSS Palakkad (PKD-1)  Maths  choice 2  offer 2
        T04  Suresh Menon  GHSS Palakkad (PKD-1)  -> GHSS Kannur (KNR-1)    Maths  choice 2
      In all: 5 granted.

      """)
  })
}

// An earlier version saved this. T1 to T4 formed a circle. T1 withdrew, an offer sent T2 to a
// vacancy, and then T3 withdrew with no move to cancel.
const list_with_held_circle: [u8] = embed "../../test/data/list_with_held_circle.json"

test "a withdrawal doesn't hold back moves that can be made without it" with scenarios {
  with_sheets(sample, () => {
    write_file("list", list_with_held_circle)
    expect_printed(reinstatement("T1"), """
      The withdrawal of T1 (Anu) is taken back.
      This restores 2 moves.
        T4  Deepa  D (D1)  -> A (A1)  Maths  choice 1
        T1  Anu    A (A1)  -> B (B1)  Maths  choice 1
      In all: 3 granted.

      """)
    expect_printed(reinstatement("T3"), """
      The withdrawal of T3 (Chitra) is taken back.
      This restores 1 move.
        T3  Chitra  C (C1)  -> D (D1)  Maths  choice 1
      In all: 4 granted.

      """)
  })
}

// An earlier version saved this. T5 and T1 withdrew, there was an offer, T2 withdrew, there was
// another offer, and T1 was reinstated.
const list_with_three_offers: [u8] = embed "../../test/data/list_with_three_offers.json"

test "a post is free if a restored move from another offer leaves it" with scenarios {
  with_sheets(sample, () => {
    write_file("list", list_with_three_offers)
    expect_printed(reinstatement("T2"), """
      The withdrawal of T2 (Biju) is taken back.
      This restores 2 moves.
        T3  Chitra  C (C1)  -> B (B1)  Maths  choice 2  offer 2
        T2  Biju    B (B1)  -> A (A1)  Maths  choice 1
      In all: 4 granted.

      """)
    expect_printed(show_list, """
      5 requests
      Method                    Granted  First choices
      Direct swaps (old)              0              0
      Circles and chains (new)        5              5
      The new list stands.

      Offer 2: 3 requests
      Method                    Granted  First choices
      Direct swaps (old)              0              0
      Circles and chains (new)        3              1
      The new list stands.
      In all: 3 granted.

      Offer 3: 2 requests
      Method                    Granted  First choices
      Direct swaps (old)              0              0
      Circles and chains (new)        1              0
      The new list stands.
      In all: 1 granted.
      After reinstatements: 4 granted.

      Group 1: a chain of 3, ending at a vacant post
        T3  Chitra  C (C1)  -> B (B1)  Maths  choice 2  offer 2
        T2  Biju    B (B1)  -> A (A1)  Maths  choice 1
        T1  Anu     A (A1)  -> X (X1)  Maths  choice 1

      Group 4: a move to a vacant post
        T4  Deepa  D (D1)  -> Y (Y1)  Maths  choice 2  offer 3

      Not granted
        T5  Elsy  stays at E (E1)  WITHDRAWN

      """)
  })
}
