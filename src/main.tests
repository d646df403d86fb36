// What the tests in commands/ share. They run the real main and the real Python, on a simulated
// machine. Each command has a file there, and so does each topic that spans the commands.
import time
import server/scenarios {
  CommandResult, checkpoint, move_clock, read_file, run_command, start_command,
}

const posts_header = "post,school,subject,vacant\n"
pub const teachers_header = "teacher,name,post,subjects,joined,wishes\n"

pub data Sheets { posts: Text, teachers: Text }

// Puts the usual headers above these rows.
pub fn sheets_of(posts: Str, teachers: Str) -> Sheets {
  Sheets { posts: "{posts_header}{posts}", teachers: "{teachers_header}{teachers}" }
}

const sample_posts: Str = embed "../sample/posts.csv"
const sample_teachers: Str = embed "../sample/teachers.csv"
pub const sample = Sheets { posts: sample_posts, teachers: sample_teachers }

pub const sample_comparison = """
  9 requests
  Method                    Granted  First choices
  Direct swaps (old)              4              3
  Circles and chains (new)        8              8
  The new list stands.

  """

pub const sample_groups = """

  Group 1: a circle of 3
    T01  Latha Nair     GHSS Kollam (KLM-1)    -> GHSS Thrissur (TSR-1)  Maths  choice 1
    T02  Biju Thomas    GHSS Thrissur (TSR-1)  -> GHSS Kottayam (KTM-1)  Maths  choice 1
    T03  Fathima Beevi  GHSS Kottayam (KTM-1)  -> GHSS Kollam (KLM-1)    Maths  choice 1

  Group 2: a chain of 3, ending at a vacant post
    T06  Rahim Kutty    GHSS Kannur (KNR-1)    -> GHSS Thrissur (TSR-2)  Physical Science  choice 1
    T05  Anitha Joseph  GHSS Thrissur (TSR-2)  -> GHSS Palakkad (PKD-1)  Physical Science  choice 1
    T04  Suresh Menon   GHSS Palakkad (PKD-1)  -> GHSS Kollam (KLM-2)    Physical Science  choice 1

  Group 3: a swap
    T07  Deepa Varma   GHSS Kottayam (KTM-2)  -> GHSS Kannur (KNR-2)    Malayalam  choice 1
    T08  Manoj Pillai  GHSS Kannur (KNR-2)    -> GHSS Kottayam (KTM-2)  Malayalam  choice 1

  Not granted
    T09  Shiny George  stays at GHS Kalpetta (WYD-1)

  """

// The senior teacher's first choice makes a circle of three, which breaks up two swaps.
const two_swaps_teachers = """
  T1,Latha,KLM-1,Maths,2001-06-01,GHSS Kottayam;GHS Kalpetta
  T2,Biju,KTM-1,Maths,2002-06-01,GHSS Thrissur
  T3,Asha,TSR-1,Maths,2003-06-01,GHSS Kollam;GHSS Kottayam
  T4,Ravi,WYD-1,Maths,2004-06-01,GHSS Kollam
  """

const two_swaps_posts = """
  KLM-1,GHSS Kollam,Maths,
  KTM-1,GHSS Kottayam,Maths,
  TSR-1,GHSS Thrissur,Maths,
  WYD-1,GHS Kalpetta,Maths,
  """

pub const two_swaps = sheets_of(two_swaps_posts, two_swaps_teachers)

const district_posts = """
  KLM-1,GHSS Kollam,Maths,
  TSR-1,GHSS Thrissur,Maths,
  KTM-1,GHSS Kottayam,Maths,
  PKD-1,GHSS Palakkad,Maths,
  KNR-1,GHSS Kannur,Maths,yes
  ALV-1,GHSS Aluva,Maths,
  WYD-1,GHS Kalpetta,Maths,
  TIR-1,GHSS Tirur,Maths,
  """

const district_teachers = """
  T01,Latha Nair,KLM-1,Maths,1999-06-01,GHSS Thrissur
  T02,Biju Thomas,TSR-1,Maths,2001-06-04,GHSS Kottayam;GHSS Palakkad
  T03,Fathima Beevi,KTM-1,Maths,2004-06-02,GHSS Kollam;GHSS Aluva
  T04,Suresh Menon,PKD-1,Maths,2006-06-05,GHSS Thrissur;GHSS Kannur
  T05,Anitha Joseph,ALV-1,Maths,2008-07-14,GHSS Kottayam
  T06,Rahim Kutty,WYD-1,Maths,2012-06-04,GHSS Thrissur
  T07,Deepa Varma,TIR-1,Maths,2015-06-01,GHSS Thrissur
  """

pub const district = sheets_of(district_posts, district_teachers)

// In the district this cancels a circle, so an offer would grant more moves.
pub const freeing_posts: List<Text> = ["withdraw T01"]

pub const compare_methods = "compare posts teachers"
pub const issue_list = "issue posts teachers --list list"
pub const show_list = "show --list list"
pub const reoffer_list = "reoffer --list list"

pub fn withdrawal(id: Str) -> Text { "withdraw {id} --list list" }

pub fn reinstatement(id: Str) -> Text { "reinstate {id} --list list" }

// Plays a scene in a folder that has these sheets, as the files `posts` and `teachers`.
pub fn with_sheets(sheets: Sheets, scene: fn()) {
  files = [("posts", sheets.posts.bytes), ("teachers", sheets.teachers.bytes)]
  scenarios.run(main, autostart: false, files: files, scene)
}

// The same, once the file `list` has been issued from them, and has had these commands run on it.
pub fn with_list(sheets: Sheets, after: [Text] = [], scene: fn()) {
  with_sheets(sheets, () => {
    expect run_command(issue_list).exit_code == 0
    for command in after { expect run_command("{command} --list list").exit_code == 0 }
    scene()
  })
}

pub fn saved_list() -> Text { read_file("list") else panic("there's no list") }

pub fn set_clock(utc: Str) {
  moment = time.parse(utc) else panic("that's a time")
  move_clock(Duration.from_ms(moment.ms() - checkpoint().at))
}

pub fn expect_printed(command: Str, stdout: Str) {
  expect run_command(command) == CommandResult { stdout }
}

// Runs a command whose output nobody reads.
pub fn expect_output_lost(command: Str) {
  process = start_command(command)
  process.close_output()
  expect process.wait_for_exit(1m) == 4
}

pub fn refusal(exit_code: Int, message: Str) -> CommandResult {
  CommandResult { exit_code, stderr: "transfers: {message}\n" }
}

pub fn expect_sheets_refused(message: Str) {
  expect run_command(compare_methods) == refusal(1, message)
  expect run_command(issue_list) == refusal(1, message)
  expect read_file("list") is none
}

// Returns the id that begins each line with these words in it.
pub fn teachers_with(printed: Str, words: Str) -> List<Text> {
  printed.lines().filter(line => line.contains(words)).map(line => copy line.trim().cut(' ').0)
}
