// These tests run the real main and the real Python, on a simulated machine.
import server/scenarios {
  CommandResult, check_all_or_nothing, check_concurrent, checkpoint, move_clock, read_file,
  read_file_bytes, run_command, start_command, write_file,
}
import time
import unicode
import ./networks { Network, PostCount, Typing, random_network }
import ./old_module { OldModule, Swap }

const posts_header = "post,school,subject,vacant\n"
const teachers_header = "teacher,name,post,subjects,joined,wishes\n"

data Sheets { posts: Text, teachers: Text }

// Puts the usual headers above these rows.
fn sheets_of(posts: Str, teachers: Str) -> Sheets {
  Sheets { posts: "{posts_header}{posts}", teachers: "{teachers_header}{teachers}" }
}

const sample_posts: Str = embed "../sample/posts.csv"
const sample_teachers: Str = embed "../sample/teachers.csv"
const sample = Sheets { posts: sample_posts, teachers: sample_teachers }

const issue_list = "issue posts teachers --list list"
const show_list = "show --list list"
const reoffer_list = "reoffer --list list"

fn withdrawal(id: Str) -> Text { "withdraw {id} --list list" }

fn reinstatement(id: Str) -> Text { "reinstate {id} --list list" }

// Plays a scene in a folder that has these sheets, as the files `posts` and `teachers`.
fn with_sheets(sheets: Sheets, scene: fn()) {
  files = [("posts", sheets.posts.bytes), ("teachers", sheets.teachers.bytes)]
  scenarios.run(main, autostart: false, files: files, scene)
}

// The same, once the file `list` has been issued from them, and has had these commands run on it.
fn with_list(sheets: Sheets, after: [Text] = [], scene: fn()) {
  with_sheets(sheets, () => {
    expect run_command(issue_list).exit_code == 0
    for command in after { expect run_command("{command} --list list").exit_code == 0 }
    scene()
  })
}

fn saved_list() -> Text { read_file("list") else panic("there's no list") }

fn expect_printed(command: Str, stdout: Str) {
  expect run_command(command) == CommandResult { stdout }
}

// Runs a command whose output nobody reads.
fn expect_output_lost(command: Str) {
  process = start_command(command)
  process.close_output()
  expect process.wait_for_exit(1m) == 4
}

fn refusal(exit_code: Int, message: Str) -> CommandResult {
  CommandResult { exit_code, stderr: "transfers: {message}\n" }
}

const sample_comparison = """
  9 requests
  Method                    Granted  First choices
  Direct swaps (old)              4              3
  Circles and chains (new)        8              8
  The new list stands.

  """

test "the sample is compared" with scenarios {
  with_sheets(sample, () => { expect_printed("compare posts teachers", sample_comparison) })
}

// The senior teacher's first choice makes a circle of three, which breaks up two swaps.
const two_swaps_teachers = """
  T1,Latha,KLM-1,Maths,2001-06-01,GHSS Kottayam;GHS Kalpetta
  T2,Biju,KTM-1,Maths,2002-06-01,GHSS Thrissur
  T3,Asha,TSR-1,Maths,2003-06-01,GHSS Kollam;GHSS Kottayam
  T4,Ravi,WYD-1,Maths,2004-06-01,GHSS Kollam
  """

const two_swaps_posts = """
  KLM-1,GHSS Kollam,Maths,
  KTM-1,GHSS Kottayam,Maths,
  TSR-1,GHSS Thrissur,Maths,
  WYD-1,GHS Kalpetta,Maths,
  """

const two_swaps = sheets_of(two_swaps_posts, two_swaps_teachers)

test "the old list stands if it grants more" with scenarios {
  with_sheets(two_swaps, () => {
    expect_printed(
      "compare posts teachers",
      """
        4 requests
        Method                    Granted  First choices
        Direct swaps (old)              4              2
        Circles and chains (new)        3              3
        The old list stands, since it grants more requests.

        """,
    )
  })
}

test "a mistake names its file" with scenarios {
  with_sheets(sample, () => {
    expect run_command("compare posts gone") == refusal(2, "gone: no such file or folder")
    expect run_command("compare teachers posts") == refusal(1, "teachers: there's no school column")

    write_file("teachers", "{teachers_header}T1,Latha,KLM-1,Hindi,2001-06-01,")
    expect run_command("compare posts teachers")
      == refusal(1, "teachers: T1 holds post KLM-1, but isn't qualified for Maths")
  })
}

test "a swap that nobody asked for stops the command" with scenarios {
  with_sheets(sample, () => {
    OldModule.pair_swaps.answer_next([Swap { senior: 0, junior: 1 }])
    expect run_command("compare posts teachers")
      == refusal(3, "Direct swaps (old) made a list that breaks a rule")
  })
}

test "lost output is reported" with scenarios {
  with_sheets(sample, () => { expect_output_lost("compare posts teachers") })
}

const sample_groups = """

  Group 1: a circle of 3
    T01  Latha Nair     GHSS Kollam (KLM-1)    -> GHSS Thrissur (TSR-1)  Maths  choice 1
    T02  Biju Thomas    GHSS Thrissur (TSR-1)  -> GHSS Kottayam (KTM-1)  Maths  choice 1
    T03  Fathima Beevi  GHSS Kottayam (KTM-1)  -> GHSS Kollam (KLM-1)    Maths  choice 1

  Group 2: a chain of 3, ending at a vacant post
    T06  Rahim Kutty    GHSS Kannur (KNR-1)    -> GHSS Thrissur (TSR-2)  Physical Science  choice 1
    T05  Anitha Joseph  GHSS Thrissur (TSR-2)  -> GHSS Palakkad (PKD-1)  Physical Science  choice 1
    T04  Suresh Menon   GHSS Palakkad (PKD-1)  -> GHSS Kollam (KLM-2)    Physical Science  choice 1

  Group 3: a swap
    T07  Deepa Varma   GHSS Kottayam (KTM-2)  -> GHSS Kannur (KNR-2)    Malayalam  choice 1
    T08  Manoj Pillai  GHSS Kannur (KNR-2)    -> GHSS Kottayam (KTM-2)  Malayalam  choice 1

  Not granted
    T09  Shiny George  stays at GHS Kalpetta (WYD-1)

  """

test "a list is issued in groups, and outlives changes to the sheets" with scenarios {
  with_sheets(sample, () => {
    expected = sample_comparison + sample_groups
    expect_printed(issue_list, expected)
    write_file("teachers", teachers_header)
    expect_printed(show_list, expected)
  })
}

test "the old list is the one that's issued if it grants more" with scenarios {
  with_sheets(two_swaps, () => {
    printed = run_command(issue_list).stdout
    expect printed.ends_with("""
      Group 1: a swap
        T1  Latha  GHSS Kollam (KLM-1)   -> GHS Kalpetta (WYD-1)  Maths  choice 2
        T4  Ravi   GHS Kalpetta (WYD-1)  -> GHSS Kollam (KLM-1)   Maths  choice 1

      Group 2: a swap
        T2  Biju  GHSS Kottayam (KTM-1)  -> GHSS Thrissur (TSR-1)  Maths  choice 1
        T3  Asha  GHSS Thrissur (TSR-1)  -> GHSS Kottayam (KTM-1)  Maths  choice 2

      """)
    expect_printed(show_list, printed)
  })
}

test "issuing never replaces a file" with scenarios {
  with_sheets(sample, () => {
    expect run_command("issue posts teachers --list posts")
      == refusal(1, "posts: this file exists, so give the new list another name")
    expect read_file("posts") == sample.posts
  })
}

test "a list that was edited to break a rule is refused" with scenarios {
  with_sheets(sample, () => {
    _ = run_command(issue_list)
    saved = saved_list()
    write_file("list", saved.replace(`"wishes":["GHSS Kollam"]`, `"wishes":[]`))
    expect run_command(show_list)
      == refusal(1, "list: not a valid transfer list: its moves break a rule")

    write_file("list", saved.first_bytes(100))
    expect run_command(show_list).stderr.contains("list: not a valid transfer list")
  })
}

test "a file that's cut off inside a letter is a mistake, whichever command reads it"
    with scenarios {
  with_sheets(sample, () => {
    write_file("cut", "ലത".bytes[..4])
    command = each(
      "show --list cut",
      "withdraw T01 --list cut",
      "reinstate T01 --list cut",
      "reoffer --list cut",
      "compare cut teachers",
      "issue posts cut --list list",
    )

    result = run_command(command)
    expect result.exit_code == 1 and result.stderr.contains("UTF-8")
  })
}

test "whatever fails, a list is issued whole or not at all" with scenarios {
  with_sheets(sample, () => check_all_or_nothing(issue_list, reads: [show_list]))
}

test "of two lists that are issued to one file at once, only one is" with scenarios {
  with_sheets(sample, () => {
    write_file("other_posts", two_swaps.posts)
    write_file("others", two_swaps.teachers)
    check_concurrent(issue_list, "issue other_posts others --list list", reads: [show_list])
  })
}

test "withdrawals are announced, and the list then shows what stands" with scenarios {
  with_list(sample, () => {
    expect_printed(withdrawal("t05"), """
      This cancels 2 moves.
        T05  Anitha Joseph  stays at GHSS Thrissur (TSR-2)  CANCELLED: T05 withdrew
        T06  Rahim Kutty    stays at GHSS Kannur (KNR-1)    CANCELLED: T05 withdrew
      After withdrawals: 6 granted, 2 cancelled.

      """)
    expect run_command(withdrawal("T02")).stdout.starts_with("This cancels 3 moves.")

    shown = run_command(show_list).stdout
    expect shown.starts_with("{sample_comparison}After withdrawals: 3 granted, 5 cancelled.\n")
    expect teachers_with(shown, "->") == ["T04", "T07", "T08"]
    expect teachers_with(shown, "CANCELLED: T02 withdrew") == ["T01", "T02", "T03"]
    expect teachers_with(shown, "CANCELLED: T05 withdrew") == ["T06", "T05"]
  })
}

fn teachers_with(printed: Str, words: Str) -> List<Text> {
  printed.lines().filter(line => line.contains(words)).map(line => copy line.trim().cut(' ').0)
}

test "a withdrawal from the old list cancels both halves of a swap" with scenarios {
  with_sheets(two_swaps, () => {
    _ = run_command(issue_list)
    expect teachers_with(run_command(withdrawal("T4")).stdout, "CANCELLED") == ["T4", "T1"]
    expect teachers_with(run_command(show_list).stdout, "->") == ["T2", "T3"]
  })
}

test "a withdrawal with no move behind it is recorded, and changes no move" with scenarios {
  with_list(sample, () => {
    _ = run_command(withdrawal("T05"))
    before = run_command(show_list).stdout
    for id in ["T06", "T09", "T10"] {
      result = run_command(withdrawal(id))
      expect result.exit_code == 0 and result.stdout.starts_with("That teacher has no move")
      expect result.stdout.ends_with(")\nThey won't be offered a move.\n")
    }

    shown = run_command(show_list).stdout
    expect teachers_with(shown, "WITHDRAWN") == ["T06", "T09"]
    expect shown.replace("  WITHDRAWN\n", "\n").words().list() == before.words().list()
  })
}

test "a repeated or mistaken withdrawal changes nothing" with scenarios {
  with_list(sample, () => {
    ids = ["T05", "T06", "T09", "T10"]
    for id in ids { _ = run_command(withdrawal(id)) }
    saved = read_file("list")
    for id in ids {
      result = run_command(withdrawal(id))
      expect result.exit_code == 0 and result.stdout.starts_with("That teacher has no move")
    }

    expect run_command(withdrawal("T99")) == refusal(1, "list: there's no teacher T99")
    expect read_file("list") == saved
    expect run_command("withdraw T05 --list gone") == refusal(2, "gone: no such file or folder")
  })
}

test "a saved withdrawal that can't have happened is refused" with scenarios {
  with_list(sample, () => {
    saved = saved_list()
    for withdrawn in ["[10]", "[0,0]"] {
      write_file("list", saved.replace(`"withdrawn":[]`, "\"withdrawn\":{withdrawn}"))
      expect run_command(show_list).stderr.contains("a withdrawal from a move that isn't there")
    }
  })
}

test "whatever fails, a withdrawal is saved whole or not at all" with scenarios {
  with_list(sample, () => check_all_or_nothing(withdrawal("T05"), reads: [show_list]))
}

table Reading | file: Str  | command: Str {
  posts       | "posts"    | "compare posts teachers"
  teachers    | "teachers" | "compare posts teachers"
  show        | "list"     | "show --list list"
  withdraw    | "list"     | "withdraw T05 --list list"
}

test "a damaged file is used or is refused as a mistake" (reading: Reading, at: u16, byte: u8)
    with scenarios {
  with_list(sample, () => {
    var contents = (read_file(reading.file) else panic("it was just written")).into_bytes()
    contents[Int(at) % contents.size] = byte
    write_file(reading.file, contents)

    result = run_command(reading.command)
    is_refused = not result.stderr.is_empty()
    expect result.exit_code == if is_refused { 1 } else { 0 }
    expect result.stdout.is_empty() == is_refused
    expect is_refused or contents.utf8() is not none
  })
}

test "a vacancy is used however its subject is typed, so the move outlives a withdrawal"
    with scenarios {
  posts = "A1,A,Maths,\nB1,B,Maths,\nB2,B,{each("Maths", "MATHS")},yes\nC1,C,Maths,yes"
  teachers = "T1,Latha,A1,Maths,2005-06-01,B\nT2,Biju,B1,Maths,2001-06-01,C"
  with_list(sheets_of(posts, teachers), () => {
    expect teachers_with(run_command(withdrawal("T2")).stdout, "CANCELLED") == ["T2"]
    expect teachers_with(run_command(show_list).stdout, "-> B (B2)") == ["T1"]
  })
}

test "a group has one move to a school and subject, however that's typed" with scenarios {
  posts = "A1,A,Maths,\nA2,A,Maths,\nB1,B,Maths,yes\nB2,B,{each("Maths", "MATHS")},"
  teachers = """
    T1,Latha,A1,Maths,2001-06-01,B
    T2,Biju,B2,Maths,2002-06-01,A
    T3,Asha,A2,Maths,2003-06-01,B
    """
  with_list(sheets_of(posts, teachers), () => {
    expect teachers_with(run_command(withdrawal("T1")).stdout, "CANCELLED") == ["T1", "T2"]
    expect teachers_with(run_command(show_list).stdout, "-> B (B1)") == ["T3"]
  })
}

test "a school's vacancy goes to the senior, though its name was typed in two ways" with scenarios {
  (usual, other) = each(
    ("GHSS Kollam", "GHSS  Kollam"),
    ("GHSS Kollam", "GHSS\u{a0}Kollam"),
    ("GHSS Kollam", "GHSS Kollam\u{200b}"),
    ("St. Mary's", "St. Mary\u{2019}s"),
    // Kannur, with its last letter as one character or as three
    ("കണ്ണൂ\u{d7c}", "കണ്ണൂ\u{d30}\u{d4d}\u{200d}"),
  )

  posts = "A1,A,Maths,\nA2,A,Maths,\nB1,{usual},Hindi,yes\nB2,{other},Maths,yes"
  teachers = "T1,Latha,A1,Maths,2001-06-01,{usual}\nT2,Biju,A2,Maths,2011-06-01,{other}"
  with_list(sheets_of(posts, teachers), () => {
    expect teachers_with(run_command(show_list).stdout, "-> {usual} (B2)") == ["T1"]
  })
}

test "a school is the same in straight and in curly quotation marks" with scenarios {
  posts = "A1,A,Maths,\nB1,GHSS 'West',English,yes\nB2,GHSS ‘West’,Maths,yes"
  with_sheets(sheets_of(posts, "T1,Anu,A1,Maths,2001-06-01,GHSS 'West'"), () => {
    expect_printed(issue_list, """
      1 request
      Method                    Granted  First choices
      Direct swaps (old)              0              0
      Circles and chains (new)        1              1
      The new list stands.

      Group 1: a move to a vacant post
        T1  Anu  A (A1)  -> GHSS 'West' (B2)  Maths  choice 1

      """)
  })
}

// An earlier version issued this, when those were two schools.
const list_with_both_apostrophes: [u8] = embed "../test/data/list_with_both_apostrophes.json"

test "a list that was saved with both spellings of a school reads as it did" with scenarios {
  with_sheets(sample, () => {
    write_file("list", list_with_both_apostrophes)
    expect_printed(show_list, """
      2 requests
      Method                    Granted  First choices
      Direct swaps (old)              0              0
      Circles and chains (new)        1              1
      The new list stands.

      Group 1: a move to a vacant post
        T2  Biju  C (C1)  -> GHSS ‘West’ (B2)  Maths  choice 1

      Not granted
        T1  Anu  stays at A (A1)

      """)
  })
}

test "a teacher can withdraw though their id was pasted with an invisible mark" with scenarios {
  with_list(
    sheets_of("A1,A,Maths,\nB1,B,Maths,yes", "T1\u{200b},Latha,A1,Maths,2001-06-01,B"),
    () => {
      expect run_command(withdrawal("T1")).stdout.starts_with("This cancels 1 move.")
    },
  )
}

test "a list or a withdrawal is saved even if its output is lost" with scenarios {
  with_sheets(sample, () => {
    expect_output_lost(issue_list)
    expect_output_lost(withdrawal("T05"))
    expect teachers_with(run_command(show_list).stdout, "CANCELLED") == ["T06", "T05"]
  })
}

table Rival   | command: Str {
  same_chain  | "withdraw T04 --list list"
  other_group | "withdraw T01 --list list"
  reader      | "show --list list"
}

test "commands at the same time act as if one came after the other" (rival: Rival) with scenarios {
  with_list(sample, () => check_concurrent(withdrawal("T05"), rival.command, reads: [show_list]))
}

// Returns the words of the list that's issued, in lower case and their usual forms.
fn issued_words(network: Network, typing: Typing, list: Str) -> List<Text> {
  write_file("posts", networks.posts_sheet(network, typing))
  write_file("teachers", networks.teachers_sheet(network, typing))
  result = run_command("issue posts teachers --list {list}")
  expect result.exit_code == 0
  unicode.name_key(networks.without_lookalikes(result.stdout)).words().map(word => copy word)
}

test "how names are typed changes no move" (seed: u64, post_count: PostCount) with scenarios {
  network = random_network(seed, post_count)
  with_sheets(sample, () => {
    expect issued_words(network, :careless(seed), "one") == issued_words(network, :tidy, "other")
  })
}

// An earlier version issued this from sheets that declared no vacancy, and whose joining years were
// 0201 and 2091. Then T02 withdrew.
const list_with_undeclared_vacancy: [u8] = embed "../test/data/list_with_undeclared_vacancy.json"

test "a list that was issued earlier opens, whatever its vacancies and dates" with scenarios {
  with_sheets(sample, () => {
    write_file("list", list_with_undeclared_vacancy)
    expect_printed(show_list, """
      2 requests
      Method                    Granted  First choices
      Direct swaps (old)              0              0
      Circles and chains (new)        2              2
      The new list stands.
      After withdrawals: 1 granted, 1 cancelled.

      Group 1: a chain of 2, ending at a vacant post
        T02  Biju Thomas  stays at GHSS Kottayam (KTM-1)  CANCELLED: T02 withdrew
        T01  Latha Nair   GHSS Kollam (KLM-1)             -> GHSS Thrissur (TSR-1)  Maths  choice 1

      """)
    expect_printed(withdrawal("T01"), """
      This cancels 1 move.
        T01  Latha Nair  stays at GHSS Kollam (KLM-1)  CANCELLED: T01 withdrew
      After withdrawals: 0 granted, 2 cancelled.

      """)
    expect read_file_bytes("list")
      == list_with_undeclared_vacancy.replace(`"withdrawn":[0]`, `"withdrawn":[0,1]`)
  })
}

const latha_and_biju = """
  T01,Latha Nair,KLM-1,Maths,1999-06-01,GHSS Thrissur;GHSS Kottayam
  T02,Biju Thomas,KTM-1,Maths,2004-06-02,GHSS Kollam

  """

const fathima = "T03,Fathima Beevi,TSR-1,Maths,2008-07-14,\n"

fn expect_sheets_refused(message: Str) {
  expect run_command("compare posts teachers") == refusal(1, message)
  expect run_command(issue_list) == refusal(1, message)
  expect read_file("list") is none
}

fn missing_teachers(posts: Str, ids: Str) -> Text {
  "teachers: no teacher holds {posts} not marked vacant: {ids}. "
    + "Add the teacher, or mark the post vacant in the sheet of posts"
}

test "a post isn't given away when its teacher's row is lost" with scenarios {
  with_sheets(sample, () => {
    write_file(
      "posts",
      """
        post,school,subject
        KLM-1,GHSS Kollam,Maths
        TSR-1,GHSS Thrissur,Maths
        KTM-1,GHSS Kottayam,Maths
        """,
    )
    write_file("teachers", "{teachers_header}{latha_and_biju}")
    expect_sheets_refused(missing_teachers("1 post that's", "TSR-1"))

    write_file("teachers", "{teachers_header}{latha_and_biju}{fathima}")
    expect_printed(issue_list, """
      2 requests
      Method                    Granted  First choices
      Direct swaps (old)              2              1
      Circles and chains (new)        2              1
      The new list stands.

      Group 1: a swap
        T01  Latha Nair   GHSS Kollam (KLM-1)    -> GHSS Kottayam (KTM-1)  Maths  choice 2
        T02  Biju Thomas  GHSS Kottayam (KTM-1)  -> GHSS Kollam (KLM-1)    Maths  choice 1

      """)
  })
}

test "sheets are accepted only if no teacher's row is lost" (
  seed: u64,
  post_count: PostCount,
  lost_rows: Set<PostCount>,
) with scenarios {
  network = random_network(seed, post_count)
  kept = network.teachers.filter(teacher => not lost_rows.has(teacher.post))
  lost = network.teachers.map(teacher => teacher.post).filter(post => lost_rows.has(post)).sorted()
  with_sheets(sample, () => {
    write_file("posts", networks.posts_sheet(network, :tidy))
    write_file(
      "teachers",
      networks.teachers_sheet(Network { ..network, teachers: kept }, :careless(seed)),
    )
    if lost.is_empty() {
      expect run_command(issue_list).exit_code == 0
    } else {
      count = if lost.size == 1 { "1 post that's" } else { "{lost.size} posts that are" }
      ids = lost.first_items(10).map(post => network.posts[post].id).join(", ")
      more = if lost.size > 10 { " and {lost.size - 10} more" } else { "" }
      expect_sheets_refused(missing_teachers(count, "{ids}{more}"))
    }
  })
}

const posts_with_a_vacancy = """
  post,school,subject,Vacant
  KLM-1,GHSS Kollam,Maths,No
  TSR-1,GHSS Thrissur,Maths, YES\u{20}
  KTM-1,GHSS Kottayam,Maths,
  PKD-1,GHSS Palakkad,English,
  """

const vinod = "T04,Vinod Kumar,PKD-1,English,1950-01-01,\n"

fn one_vacancy(teachers: Str) -> Sheets {
  Sheets { posts: posts_with_a_vacancy, teachers: "{teachers_header}{teachers}" }
}

test "a post that's declared vacant is given out" with scenarios {
  with_sheets(one_vacancy("{latha_and_biju}{vinod}"), () => {
    expect_printed(issue_list, """
      2 requests
      Method                    Granted  First choices
      Direct swaps (old)              2              1
      Circles and chains (new)        2              2
      The new list stands.

      Group 1: a chain of 2, ending at a vacant post
        T02  Biju Thomas  GHSS Kottayam (KTM-1)  -> GHSS Kollam (KLM-1)    Maths  choice 1
        T01  Latha Nair   GHSS Kollam (KLM-1)    -> GHSS Thrissur (TSR-1)  Maths  choice 1

      """)
  })
}

test "a missing teacher is noticed even if nobody wants their post" with scenarios {
  with_sheets(one_vacancy(latha_and_biju), () => {
    expect_sheets_refused(missing_teachers("1 post that's", "PKD-1"))
  })
}

test "a post can't be both held and declared vacant" with scenarios {
  with_sheets(one_vacancy("{latha_and_biju}{fathima}{vinod}"), () => {
    expect_sheets_refused("teachers: line 4: post TSR-1 is marked vacant, but T03 holds it")
  })
}

test "a doubtful vacancy is refused" with scenarios {
  with_sheets(one_vacancy("{latha_and_biju}{fathima}{vinod}"), () => {
    write_file("posts", posts_with_a_vacancy.replace(" YES ", "maybe"))
    expect_sheets_refused("posts: line 3: vacant has to be yes, no or blank, and not maybe")
  })
}

test "a mistake in a row is reported before a missing teacher" with scenarios {
  (post, mistake) = each(
    ("PKD-7", "line 3: there's no post PKD-7"),
    ("KLM-1", "line 3: post KLM-1 is already held by T01"),
    ("TSR-1", "line 3: post TSR-1 is marked vacant, but T04 holds it"),
    ("KTM-1", "T04 holds post KTM-1, but isn't qualified for Maths"),
  )

  teachers = "T01,Latha Nair,KLM-1,Maths,1999-06-01,\n{vinod.replace("PKD-1", post)}"
  with_sheets(one_vacancy(teachers), () => expect_sheets_refused("teachers: {mistake}"))
}

fn set_clock(utc: Str) {
  moment = time.parse(utc) else panic("that's a time")
  move_clock(Duration.from_ms(moment.ms() - checkpoint().at))
}

// Latha, who joined in 1999, and Biju want the same vacancy.
fn biju_joining(date: Str) -> Sheets {
  posts = "KLM-1,GHSS Kollam,Maths,\nTSR-1,GHSS Thrissur,Maths,yes\nKTM-1,GHSS Kottayam,Maths,"
  teachers = """
    T01,Latha Nair,KLM-1,Maths,1999-06-01,GHSS Thrissur
    T02,Biju Thomas,KTM-1,Maths,{date},GHSS Thrissur
    """
  sheets_of(posts, teachers)
}

fn impossible_date(date: Str, this_year: Int) -> Text {
  "teachers: line 3: the joining date {date} isn't in the years 1950 to {this_year}"
}

test "a mistyped year doesn't decide seniority" with scenarios {
  date = each("0201-06-04", "2091-06-04")
  with_sheets(biju_joining(date), () => {
    set_clock("2027-01-07T12:00:00Z")
    expect_sheets_refused(impossible_date(date, 2027))
  })
}

type ClockYear = Int where 2000 <= it <= 2100
type TypedYear = Int where 1900 <= it <= 2150

test "a joining date is used just if its year is possible" (this_year: ClockYear, year: TypedYear)
    with scenarios {
  date = "{year}-06-04"
  with_sheets(biju_joining(date), () => {
    set_clock("{this_year}-03-01T12:00:00Z")
    if 1950 <= year <= this_year {
      senior = if year < 1999 { "T02" } else { "T01" }
      expect teachers_with(run_command(issue_list).stdout, "->") == [senior]
    } else {
      expect_sheets_refused(impossible_date(date, this_year))
    }
  })
}

test "the allowed years begin with 1950, and end with this one in UTC" with scenarios {
  (now, date, is_allowed) = each(
    ("2027-12-31T23:59:00Z", "1949-12-31", false),
    ("2027-12-31T23:59:00Z", "1950-01-01", true),
    ("2027-12-31T23:59:00Z", "2028-01-01", false),
    ("2028-01-01T00:00:00Z", "2028-01-01", true),
    ("2028-01-01T00:00:00Z", "2028-12-31", true),
  )

  with_sheets(biju_joining(date), () => {
    set_clock(now)
    if is_allowed {
      expect run_command(issue_list).exit_code == 0
    } else {
      expect_sheets_refused(impossible_date(date, 2027))
    }
  })
}

test "the clock changes no list, and doesn't stop one from opening" with scenarios {
  with_list(sample, () => {
    expected = sample_comparison + sample_groups
    set_clock("2090-01-01T00:00:00Z")
    expect_printed("issue posts teachers --list later", expected)
    expect read_file("later") == read_file("list")

    set_clock("1980-01-01T00:00:00Z")  // before any of them joined
    expect_printed(show_list, expected)
    expect run_command(withdrawal("T05")).stdout.starts_with("This cancels 2 moves.")
  })
}

const district_posts = """
  KLM-1,GHSS Kollam,Maths,
  TSR-1,GHSS Thrissur,Maths,
  KTM-1,GHSS Kottayam,Maths,
  PKD-1,GHSS Palakkad,Maths,
  KNR-1,GHSS Kannur,Maths,yes
  ALV-1,GHSS Aluva,Maths,
  WYD-1,GHS Kalpetta,Maths,
  TIR-1,GHSS Tirur,Maths,
  """

const district_teachers = """
  T01,Latha Nair,KLM-1,Maths,1999-06-01,GHSS Thrissur
  T02,Biju Thomas,TSR-1,Maths,2001-06-04,GHSS Kottayam;GHSS Palakkad
  T03,Fathima Beevi,KTM-1,Maths,2004-06-02,GHSS Kollam;GHSS Aluva
  T04,Suresh Menon,PKD-1,Maths,2006-06-05,GHSS Thrissur;GHSS Kannur
  T05,Anitha Joseph,ALV-1,Maths,2008-07-14,GHSS Kottayam
  T06,Rahim Kutty,WYD-1,Maths,2012-06-04,GHSS Thrissur
  T07,Deepa Varma,TIR-1,Maths,2015-06-01,GHSS Thrissur
  """

const district = sheets_of(district_posts, district_teachers)

// In the district this cancels a circle, so an offer would grant more moves.
const freeing_posts: List<Text> = ["withdraw T01"]

test "freed posts are offered again, between withdrawals" with scenarios {
  with_sheets(district, () => {
    expect_printed(issue_list, """
      7 requests
      Method                    Granted  First choices
      Direct swaps (old)              4              2
      Circles and chains (new)        4              3
      The new list stands.

      Group 1: a circle of 3
        T01  Latha Nair     GHSS Kollam (KLM-1)    -> GHSS Thrissur (TSR-1)  Maths  choice 1
        T02  Biju Thomas    GHSS Thrissur (TSR-1)  -> GHSS Kottayam (KTM-1)  Maths  choice 1
        T03  Fathima Beevi  GHSS Kottayam (KTM-1)  -> GHSS Kollam (KLM-1)    Maths  choice 1

      Group 2: a move to a vacant post
        T04  Suresh Menon  GHSS Palakkad (PKD-1)  -> GHSS Kannur (KNR-1)  Maths  choice 2

      Not granted
        T05  Anitha Joseph  stays at GHSS Aluva (ALV-1)
        T06  Rahim Kutty    stays at GHS Kalpetta (WYD-1)
        T07  Deepa Varma    stays at GHSS Tirur (TIR-1)

      """)
    expect_printed(withdrawal("T01"), """
      This cancels 3 moves.
        T01  Latha Nair     stays at GHSS Kollam (KLM-1)    CANCELLED: T01 withdrew
        T03  Fathima Beevi  stays at GHSS Kottayam (KTM-1)  CANCELLED: T01 withdrew
        T02  Biju Thomas    stays at GHSS Thrissur (TSR-1)  CANCELLED: T01 withdrew
      After withdrawals: 1 granted, 3 cancelled.

      """)
    expect_printed(withdrawal("T06"), """
      That teacher has no move to cancel.
        T06  Rahim Kutty  stays at GHS Kalpetta (WYD-1)
      They won't be offered a move.

      """)
    expect_printed(reoffer_list, """
      Offer 2: 4 requests
      Method                    Granted  First choices
      Direct swaps (old)              2              1
      Circles and chains (new)        4              2
      The new list stands.
      In all: 5 granted.

      Group 2: a chain of 3, ending at a vacant post
        T07  Deepa Varma   GHSS Tirur (TIR-1)     -> GHSS Thrissur (TSR-1)  Maths  choice 1  offer 2
        T02  Biju Thomas   GHSS Thrissur (TSR-1)  -> GHSS Palakkad (PKD-1)  Maths  choice 2  offer 2
        T04  Suresh Menon  GHSS Palakkad (PKD-1)  -> GHSS Kannur (KNR-1)    Maths  choice 2

      Group 3: a swap
        T03  Fathima Beevi  GHSS Kottayam (KTM-1)  -> GHSS Aluva (ALV-1)     Maths  choice 2  offer 2
        T05  Anitha Joseph  GHSS Aluva (ALV-1)     -> GHSS Kottayam (KTM-1)  Maths  choice 1  offer 2

      """)
    expect_printed(withdrawal("T04"), """
      This cancels 3 moves.
        T04  Suresh Menon  stays at GHSS Palakkad (PKD-1)  CANCELLED: T04 withdrew
        T02  Biju Thomas   stays at GHSS Thrissur (TSR-1)  CANCELLED: T04 withdrew
        T07  Deepa Varma   stays at GHSS Tirur (TIR-1)     CANCELLED: T04 withdrew
      After withdrawals: 2 granted, 3 cancelled.

      """)
    expect_printed(reoffer_list, "No more moves can be granted.\n")
    expect_printed(show_list, """
      7 requests
      Method                    Granted  First choices
      Direct swaps (old)              4              2
      Circles and chains (new)        4              3
      The new list stands.

      Offer 2: 4 requests
      Method                    Granted  First choices
      Direct swaps (old)              2              1
      Circles and chains (new)        4              2
      The new list stands.
      In all: 5 granted.
      After withdrawals: 2 granted, 3 cancelled.

      Group 2: a chain of 3, ending at a vacant post
        T07  Deepa Varma   stays at GHSS Tirur (TIR-1)     CANCELLED: T04 withdrew
        T02  Biju Thomas   stays at GHSS Thrissur (TSR-1)  CANCELLED: T04 withdrew
        T04  Suresh Menon  stays at GHSS Palakkad (PKD-1)  CANCELLED: T04 withdrew

      Group 3: a swap
        T03  Fathima Beevi  GHSS Kottayam (KTM-1)  -> GHSS Aluva (ALV-1)     Maths  choice 2  offer 2
        T05  Anitha Joseph  GHSS Aluva (ALV-1)     -> GHSS Kottayam (KTM-1)  Maths  choice 1  offer 2

      Not granted
        T01  Latha Nair   stays at GHSS Kollam (KLM-1)   WITHDRAWN
        T06  Rahim Kutty  stays at GHS Kalpetta (WYD-1)  WITHDRAWN

      """)
  })
}

// A version without `reoffer` issued this, and nobody has withdrawn.
const list_before_offers: [u8] = embed "../test/data/list_before_offers.json"

test "an earlier version's list isn't offered again, even after a withdrawal" with scenarios {
  refused = refusal(
    1,
    "list: an earlier version issued this list, so it may lack withdrawals or have vacancies "
      + "that nobody declared, and its posts can't be offered again",
  )

  with_sheets(sample, () => {
    write_file("list", list_before_offers)
    expect run_command(reoffer_list) == refused and read_file_bytes("list") == list_before_offers

    for id in ["T02", "T01"] {
      expect run_command(withdrawal(id)).exit_code == 0
      saved = read_file("list")
      expect run_command(reoffer_list) == refused and read_file("list") == saved
    }

    expect teachers_with(run_command(show_list).stdout, "withdrew") == ["T02", "T01"]
  })
}

test "an offer reads no sheet, and the clock doesn't change it" with scenarios {
  with_list(district, after: freeing_posts, () => {
    write_file("other", saved_list())
    expected = run_command("reoffer --list other")
    expect expected.stdout.starts_with("Offer 2: 5 requests")

    write_file("posts", "")
    write_file("teachers", "")
    set_clock(each("1980-01-01T00:00:00Z", "2090-01-01T00:00:00Z"))
    expect run_command(reoffer_list) == expected and read_file("list") == read_file("other")
  })
}

test "an offer that grants nothing leaves the file as it was typed" with scenarios {
  with_list(sample, () => {
    saved = " " + saved_list()
    write_file("list", saved)
    expect_printed(reoffer_list, "No more moves can be granted.\n")
    expect read_file("list") == saved
  })
}

test "an offer that fails changes nothing" with scenarios {
  with_list(district, after: freeing_posts, () => {
    saved = read_file("list")
    expect run_command("reoffer --list gone") == refusal(2, "gone: no such file or folder")
    expect read_file("gone") is none

    OldModule.pair_ranked.answer_next([Swap { senior: 0, junior: 1 }])  // T01 has withdrawn.
    expect run_command(reoffer_list)
      == refusal(3, "Direct swaps (old) made a list that breaks a rule")

    OldModule.pair_ranked.answer_next([Swap { senior: 1, junior: 7 }])
    expect run_command(reoffer_list) == refusal(3, "the old module gave a wrong answer about swaps")
    expect read_file("list") == saved
  })
}

test "an offer is saved even if its output is lost" with scenarios {
  with_list(district, after: freeing_posts, () => {
    expect_output_lost(reoffer_list)
    expect run_command(show_list).stdout.contains("Offer 2: 5 requests")
  })
}

test "whatever fails, an offer is saved whole or not at all" with scenarios {
  with_list(district, after: freeing_posts, () => check_all_or_nothing(reoffer_list, reads: [
    show_list,
  ]))
}

test "an offer and another command at once act as if one came after the other" with scenarios {
  // T04 has a move that the offer builds on, and T06 has none yet.
  rival = each(reoffer_list, show_list, "withdraw T04 --list list", "withdraw T06 --list list")
  with_list(district, after: freeing_posts, () => check_concurrent(reoffer_list, rival, reads: [
    show_list,
  ]))
}

test "a withdrawal isn't lost to an offer that begins while it's being saved" with scenarios {
  with_list(
    district,
    after: freeing_posts,
    () => check_concurrent(withdrawal("T06"), reoffer_list, reads: [show_list]),
  )
}

test "a damaged list is offered again or is refused as a mistake" (at: u16, byte: u8)
    with scenarios {
  with_list(district, after: freeing_posts, () => {
    for command in [reoffer_list, "withdraw T06 --list list"] { _ = run_command(command) }
    var contents = read_file_bytes("list") else panic("it was just written")
    contents[Int(at) % contents.size] = byte
    write_file("list", contents)

    result = run_command(reoffer_list)
    is_refused = not result.stderr.is_empty()
    expect result.exit_code == if is_refused { 1 } else { 0 }
    expect result.stdout.is_empty() == is_refused
  })
}

test "a mistaken withdrawal is taken back, and its circle is restored" with scenarios {
  with_list(district, () => {
    issued = run_command(show_list).stdout
    _ = run_command(withdrawal("T02"))
    expect_printed(reinstatement("t02"), """
      The withdrawal of T02 (Biju Thomas) is taken back.
      This restores 3 moves.
        T01  Latha Nair     GHSS Kollam (KLM-1)    -> GHSS Thrissur (TSR-1)  Maths  choice 1
        T02  Biju Thomas    GHSS Thrissur (TSR-1)  -> GHSS Kottayam (KTM-1)  Maths  choice 1
        T03  Fathima Beevi  GHSS Kottayam (KTM-1)  -> GHSS Kollam (KLM-1)    Maths  choice 1
      In all: 4 granted.

      """)
    expect_printed(show_list, issued)
    expect run_command(reinstatement("T02")) == refusal(1, "list: T02 hasn't withdrawn")
    expect run_command(withdrawal("T02")).stdout.starts_with("This cancels 3 moves.")
  })
}

// A version without `reinstate` saved this. T01 and T06 withdrew, there was an offer, and then T04
// withdrew.
const list_before_reinstating: [u8] = embed "../test/data/list_before_reinstating.json"

test "a restored move keeps the number of its offer" with scenarios {
  with_sheets(sample, () => {
    write_file("list", list_before_reinstating)
    expect_printed(reinstatement("T04"), """
      The withdrawal of T04 (Suresh Menon) is taken back.
      This restores 3 moves.
        T07  Deepa Varma   GHSS Tirur (TIR-1)     -> GHSS Thrissur (TSR-1)  Maths  choice 1  offer 2
        T02  Biju Thomas   GHSS Thrissur (TSR-1)  -> GHSS Palakkad (PKD-1)  Maths  choice 2  offer 2
        T04  Suresh Menon  GHSS Palakkad (PKD-1)  -> GHSS Kannur (KNR-1)    Maths  choice 2
      In all: 5 granted.

      """)
  })
}

test "a teacher who had no move takes part in offers once they're reinstated" with scenarios {
  with_list(district, after: ["withdraw T01", "withdraw T06"], () => {
    expect_printed(reinstatement("T06"), """
      The withdrawal of T06 (Rahim Kutty) is taken back.
      No move is restored.
      In all: 1 granted.

      """)
    expect_printed(reoffer_list, """
      Offer 2: 5 requests
      Method                    Granted  First choices
      Direct swaps (old)              2              1
      Circles and chains (new)        4              2
      The new list stands.
      In all: 5 granted.

      Group 2: a chain of 3, ending at a vacant post
        T06  Rahim Kutty   GHS Kalpetta (WYD-1)   -> GHSS Thrissur (TSR-1)  Maths  choice 1  offer 2
        T02  Biju Thomas   GHSS Thrissur (TSR-1)  -> GHSS Palakkad (PKD-1)  Maths  choice 2  offer 2
        T04  Suresh Menon  GHSS Palakkad (PKD-1)  -> GHSS Kannur (KNR-1)    Maths  choice 2

      Group 3: a swap
        T03  Fathima Beevi  GHSS Kottayam (KTM-1)  -> GHSS Aluva (ALV-1)     Maths  choice 2  offer 2
        T05  Anitha Joseph  GHSS Aluva (ALV-1)     -> GHSS Kottayam (KTM-1)  Maths  choice 1  offer 2

      """)
  })
}

test "a withdrawal from an earlier version's list is taken back, and it still gets no offer"
    with scenarios {
  with_sheets(sample, () => {
    write_file("list", list_before_offers.replace(`"withdrawn":[]`, `"withdrawn":[1]`))
    expect_printed(reinstatement("T02"), """
      The withdrawal of T02 (Biju Thomas) is taken back.
      This restores 1 move.
        T02  Biju Thomas  GHSS Kottayam (KTM-1)  -> GHSS Kollam (KLM-1)  Maths  choice 1
      In all: 2 granted.

      """)
    result = run_command(reoffer_list)
    expect result.exit_code == 1 and result.stdout.is_empty() and result.stderr.contains("earlier")
    expect read_file_bytes("list") == list_before_offers
  })
}

test "a reinstatement that's refused changes nothing" with scenarios {
  with_list(district, after: freeing_posts, () => {
    saved = read_file("list")
    expect run_command(reinstatement("T99")) == refusal(1, "list: there's no teacher T99")

    // T01's withdrawal cancelled this teacher's move.
    expect run_command(reinstatement("T02")) == refusal(1, "list: T02 hasn't withdrawn")
    expect run_command("reinstate T01 --list gone") == refusal(2, "gone: no such file or folder")
    expect read_file("list") == saved and read_file("gone") is none
  })
}

test "a reinstatement is saved even if its output is lost" with scenarios {
  with_list(district, after: freeing_posts, () => {
    expect_output_lost(reinstatement("T01"))
    expect teachers_with(run_command(show_list).stdout, "->") == ["T01", "T02", "T03", "T04"]
  })
}

test "whatever fails, a reinstatement is saved whole or not at all" with scenarios {
  with_list(
    district,
    after: freeing_posts,
    () => check_all_or_nothing(reinstatement("T01"), reads: [show_list]),
  )
}

test "a reinstatement and another command at once act as if one came after the other"
    with scenarios {
  rival = each(show_list, reoffer_list, "withdraw T02 --list list", "reinstate T01 --list list")
  with_list(
    district,
    after: freeing_posts,
    () => check_concurrent(reinstatement("T01"), rival, reads: [show_list]),
  )
}

test "the help names reinstate" with scenarios {
  with_sheets(sample, () => { expect run_command("--help").stdout.contains("reinstate") })
}

test "a withdrawal that's taken back after an offer takes nothing from that offer" with scenarios {
  with_list(district, after: ["withdraw T01", "reoffer"], () => {
    before = run_command(show_list).stdout
    expect_printed(reinstatement("T01"), """
      The withdrawal of T01 (Latha Nair) is taken back.
      No move is restored.
      In all: 5 granted.

      """)
    expect_printed(show_list, before.replace("  WITHDRAWN", ""))
  })
}

test "a cleared move that was edited to break a rule isn't restored" with scenarios {
  with_list(district, after: ["withdraw T01", "reoffer"], () => {
    saved = saved_list()
    edited = saved.replace(`"who":0,"post":1`, `"who":0,"post":6`)
    write_file("list", edited)
    expect run_command(reinstatement("T01"))
      == refusal(1, "list: not a valid transfer list: its moves break a rule")
    expect read_file("list") == edited
  })
}

// An earlier version saved this. T1 to T4 formed a circle. T1 withdrew, an offer sent T2 to a
// vacancy, and then T3 withdrew with no move to cancel.
const list_with_held_circle: [u8] = embed "../test/data/list_with_held_circle.json"

test "a withdrawal doesn't hold back moves that can be made without it" with scenarios {
  with_sheets(sample, () => {
    write_file("list", list_with_held_circle)
    expect_printed(reinstatement("T1"), """
      The withdrawal of T1 (Anu) is taken back.
      This restores 2 moves.
        T4  Deepa  D (D1)  -> A (A1)  Maths  choice 1
        T1  Anu    A (A1)  -> B (B1)  Maths  choice 1
      In all: 3 granted.

      """)
    expect_printed(reinstatement("T3"), """
      The withdrawal of T3 (Chitra) is taken back.
      This restores 1 move.
        T3  Chitra  C (C1)  -> D (D1)  Maths  choice 1
      In all: 4 granted.

      """)
  })
}

// An earlier version saved this. T5 and T1 withdrew, there was an offer, T2 withdrew, there was
// another offer, and T1 was reinstated.
const list_with_three_offers: [u8] = embed "../test/data/list_with_three_offers.json"

test "a post is free if a restored move from another offer leaves it" with scenarios {
  with_sheets(sample, () => {
    write_file("list", list_with_three_offers)
    expect_printed(reinstatement("T2"), """
      The withdrawal of T2 (Biju) is taken back.
      This restores 2 moves.
        T3  Chitra  C (C1)  -> B (B1)  Maths  choice 2  offer 2
        T2  Biju    B (B1)  -> A (A1)  Maths  choice 1
      In all: 4 granted.

      """)
    expect_printed(show_list, """
      5 requests
      Method                    Granted  First choices
      Direct swaps (old)              0              0
      Circles and chains (new)        5              5
      The new list stands.

      Offer 2: 3 requests
      Method                    Granted  First choices
      Direct swaps (old)              0              0
      Circles and chains (new)        3              1
      The new list stands.
      In all: 3 granted.

      Offer 3: 2 requests
      Method                    Granted  First choices
      Direct swaps (old)              0              0
      Circles and chains (new)        1              0
      The new list stands.
      In all: 1 granted.
      After reinstatements: 4 granted.

      Group 1: a chain of 3, ending at a vacant post
        T3  Chitra  C (C1)  -> B (B1)  Maths  choice 2  offer 2
        T2  Biju    B (B1)  -> A (A1)  Maths  choice 1
        T1  Anu     A (A1)  -> X (X1)  Maths  choice 1

      Group 4: a move to a vacant post
        T4  Deepa  D (D1)  -> Y (Y1)  Maths  choice 2  offer 3

      Not granted
        T5  Elsy  stays at E (E1)  WITHDRAWN

      """)
  })
}

test "after reinstatements, the counts end with how many moves stand" with scenarios {
  commands: List<Text> = [
    "withdraw T02", "withdraw T04", "reoffer", "reinstate T02", "reinstate T04",
  ]
  with_list(sample, after: commands, () => {
    expect_printed(show_list, """
      9 requests
      Method                    Granted  First choices
      Direct swaps (old)              4              3
      Circles and chains (new)        8              8
      The new list stands.

      Offer 2: 5 requests
      Method                    Granted  First choices
      Direct swaps (old)              2              1
      Circles and chains (new)        2              1
      The new list stands.
      In all: 4 granted.
      After reinstatements: 8 granted.

      Group 1: a circle of 3
        T01  Latha Nair     GHSS Kollam (KLM-1)    -> GHSS Thrissur (TSR-1)  Maths  choice 1
        T02  Biju Thomas    GHSS Thrissur (TSR-1)  -> GHSS Kottayam (KTM-1)  Maths  choice 1
        T03  Fathima Beevi  GHSS Kottayam (KTM-1)  -> GHSS Kollam (KLM-1)    Maths  choice 1

      Group 2: a move to a vacant post
        T04  Suresh Menon  GHSS Palakkad (PKD-1)  -> GHSS Kollam (KLM-2)  Physical Science  choice 1

      Group 3: a swap
        T07  Deepa Varma   GHSS Kottayam (KTM-2)  -> GHSS Kannur (KNR-2)    Malayalam  choice 1
        T08  Manoj Pillai  GHSS Kannur (KNR-2)    -> GHSS Kottayam (KTM-2)  Malayalam  choice 1

      Group 4: a swap
        T05  Anitha Joseph  GHSS Thrissur (TSR-2)  -> GHSS Kannur (KNR-1)    Physical Science  choice 2  offer 2
        T06  Rahim Kutty    GHSS Kannur (KNR-1)    -> GHSS Thrissur (TSR-2)  Physical Science  choice 1  offer 2

      Not granted
        T09  Shiny George  stays at GHS Kalpetta (WYD-1)

      """)
  })
}

test "a reinstatement prints no control character from a name" with scenarios {
  teachers = "T1,\"Latha\n\u{1b}[2JNair\",A1,Maths,2001-06-01,X"
  with_list(sheets_of("A1,A,Maths,\nX1,X,Maths,yes", teachers), () => {
    _ = run_command(withdrawal("T1"))
    expect_printed(reinstatement("T1"), """
      The withdrawal of T1 (Latha\u{fffd}\u{fffd}[2JNair) is taken back.
      This restores 1 move.
        T1  Latha\u{fffd}\u{fffd}[2JNair  A (A1)  -> X (X1)  Maths  choice 1
      In all: 1 granted.

      """)
  })
}
