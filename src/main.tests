// These tests run the real main and the real Python, on a simulated machine.
import server/scenarios { CommandResult, run_command, start_command, write_file }
import ./old_module { OldModule, Swap }

const sample_posts: [u8] = embed "../sample/posts.csv"
const sample_teachers: [u8] = embed "../sample/teachers.csv"
const header = "teacher,name,post,subjects,joined,wishes\n"

fn with_sample(scene: fn()) {
  files = [("posts", sample_posts), ("teachers", sample_teachers)]
  scenarios.run(main, autostart: false, files: files, scene)
}

fn refusal(exit_code: Int, message: Str) -> CommandResult {
  CommandResult { exit_code, stderr: "transfers: {message}\n" }
}

const sample_comparison = """
  9 requests
  Method                    Granted  First choices
  Direct swaps (old)              4              3
  Circles and chains (new)        8              8
  The new list stands.

  """

test "the sample is compared" with scenarios {
  with_sample(() => {
    expect run_command("compare posts teachers") == CommandResult { stdout: sample_comparison }
  })
}

// The senior teacher's first choice makes a circle of three, which breaks up two swaps.
const two_swaps = """
  T1,Latha,KLM-1,Maths,2001-06-01,GHSS Kottayam;GHS Kalpetta
  T2,Biju,KTM-1,Maths,2002-06-01,GHSS Thrissur
  T3,Asha,TSR-1,Maths,2003-06-01,GHSS Kollam;GHSS Kottayam
  T4,Ravi,WYD-1,Maths,2004-06-01,GHSS Kollam
  """

test "the old list stands if it grants more" with scenarios {
  with_sample(() => {
    write_file("teachers", "{header}{two_swaps}")
    expect run_command("compare posts teachers").stdout == """
      4 requests
      Method                    Granted  First choices
      Direct swaps (old)              4              2
      Circles and chains (new)        3              3
      The old list stands, since it grants more requests.

      """
  })
}

test "a mistake names its file" with scenarios {
  with_sample(() => {
    expect run_command("compare posts gone") == refusal(2, "gone: no such file or folder")
    expect run_command("compare teachers posts") == refusal(1, "teachers: there's no school column")

    write_file("teachers", "{header}T1,Latha,KLM-1,Hindi,2001-06-01,")
    expect run_command("compare posts teachers")
      == refusal(1, "teachers: T1 holds post KLM-1, but isn't qualified for Maths")
  })
}

test "a swap that nobody asked for stops the command" with scenarios {
  with_sample(() => {
    OldModule.pair_swaps.answer_next([Swap { senior: 0, junior: 1 }])
    expect run_command("compare posts teachers")
      == refusal(3, "Direct swaps (old) made a list that breaks a rule")
  })
}

test "lost output is reported" with scenarios {
  with_sample(() => {
    process = start_command("compare posts teachers")
    process.close_output()
    expect process.wait_for_exit(1m) == 4
  })
}
