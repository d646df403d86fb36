import server/scenarios { run_command, write_file }
import ../main {
  compare_methods, expect_output_lost, expect_printed, refusal, sample, sample_comparison,
  teachers_header, two_swaps, with_sheets,
}
import ../old_module { OldModule, Swap }

test "the sample is compared" with scenarios {
  with_sheets(sample, () => expect_printed(compare_methods, sample_comparison))
}

test "the old list stands if it grants more" with scenarios {
  with_sheets(two_swaps, () => {
    expect_printed(compare_methods, """
      4 requests
      Method                    Granted  First choices
      Direct swaps (old)              4              2
      Circles and chains (new)        3              3
      The old list stands, since it grants more requests.

      """)
  })
}

test "a mistake names its file" with scenarios {
  with_sheets(sample, () => {
    expect run_command("compare posts gone") == refusal(2, "gone: no such file or folder")
    expect run_command("compare teachers posts") == refusal(1, "teachers: there's no school column")

    write_file("teachers", "{teachers_header}T1,Latha,KLM-1,Hindi,2001-06-01,")
    expect run_command(compare_methods)
      == refusal(1, "teachers: T1 holds post KLM-1, but isn't qualified for Maths")
  })
}

test "a swap that nobody asked for stops the command" with scenarios {
  with_sheets(sample, () => {
    OldModule.pair_swaps.answer_next([Swap { senior: 0, junior: 1 }])
    expect run_command(compare_methods)
      == refusal(3, "Direct swaps (old) made a list that breaks a rule")
  })
}

test "lost output is reported" with scenarios {
  with_sheets(sample, () => expect_output_lost(compare_methods))
}
