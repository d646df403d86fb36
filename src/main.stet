import cli
import glue
import io
import system
import time
import ./comparison { Comparison, Unsafe }
import ./dependence { stays }
import ./history { History }
import ./offer
import ./old_module { OldModule }
import ./report
import ./roster { Mistake, Teacher }
import ./round { WrongAnswer, has_id, is_of_sheets }
import ./search
import ./staffing { Staffing, fills_only_free_posts }
import ./transfer_list {
  Damaged, IssuedEarlier, TransferList, adds_winner, disturbs_nobody, is_file_of, is_reinstatement,
}

// Arranges teacher transfers in circles and vacancy chains.
type Command =
  | compare(posts: cli.File, teachers: cli.File)  // count the requests that each method grants
  | issue(posts: cli.File, teachers: cli.File, ListFile)  // save a new transfer list, and print it
  | show(ListFile)  // print a list that was issued
  | withdraw(teacher: Text, ListFile)  // cancel a teacher's move, and those that depend on it
  | reinstate(teacher: Text, ListFile)  // take back a withdrawal, and restore what it cancelled
  | reoffer(ListFile)  // offer the freed posts again, keeping every move that stands

data ListFile {
  list: cli.File,  // the file that keeps the issued list
}

Command is cli.Cli
ListFile is cli.Cli { list as "--list FILE" }

table Cause | exit_code: u8 {
  input     | 1  // something in a file or on the command line is wrong
  file      | 2  // a file can't be read or written
  method    | 3  // a method's answer can't be used
  output    | 4
}

// What a command can do to a list that has been issued.
type Change = withdraw(id: Text) | reinstate(id: Text) | reoffer

type Failure { cause: Cause, message: Text }

// A file is only ever written as a new list, which replaces nothing, or to record a withdrawal, a
// reinstatement or an offer.
claim never uses files except [files.read, io.save_new, io.update]
claim never uses io.save_new except [issue]
claim never uses io.update except [change_list]

// `run` claims that this call comes after the save, so there must be no other way to print.
claim never uses Stdout except [io.write_stdout, cli.read, cli.report]

// Nobody is ranked by an impossible joining date. The old module ranks them again to pair them.
claim before OldModule.rank(_, teachers) {
  last Clock.now() returned now and could_have_joined(teachers, now)
}

claim before OldModule.pair_swaps(_, teachers) {
  last Clock.now() returned now and could_have_joined(teachers, now)
}

spec fn could_have_joined(teachers: [Teacher], now: Moment) -> Bool {
  every teacher in teachers { 1950 <= teacher.joined.year <= time.date(now).year }
}

fn file_failure(error: io.Error) -> Failure {
  cause: Cause = if error.reason is :not_utf8 { :input } else { :file }
  Failure { cause, message: "{error.unquoted()}" }
}

fn read_text(file: cli.File) -> Text {
  io.read_text(file.path()) catch e { fail file_failure(e) }
}

fn mistake_in(file: cli.File, message: Str) -> Failure {
  Failure { cause: :input, message: "{file.text()}: {message}" }
}

fn method_failure(message: Str) -> Failure { Failure { cause: :method, message } }

fn compare_sheets(posts_file: cli.File, teachers_file: cli.File) -> Comparison {
  // The round that's checked is the one in these two files.
  claim before roster.read_posts(text) { last read_text(posts_file) returned text }
  claim before roster.read_teachers(text, post_sheet, _) {
    last read_text(teachers_file) returned text and roster.read_posts(_) returned post_sheet
  }

  claim if succeeds {
    any roster.read_teachers(_, post_sheet, _) returned teachers {
      is_of_sheets(result.swaps.round, post_sheet.posts, teachers)
    }
  }

  // No list for this round gives away an occupied post, whichever method made it and whoever
  // withdraws.
  claim if succeeds {
    any roster.read_teachers(_, post_sheet, _) returned _ {
      every list: Staffing {
        if list.round == result.swaps.round { fills_only_free_posts(list, post_sheet.vacant) }
      }
    }
  }

  // Neither method is credited with the other's list.
  claim if succeeds {
    any round.consult_old_module(_, _) returned answer {
      result.swaps.round == answer.0 and result.swaps.places == answer.1
    }
  }

  claim if succeeds {
    any search.follow_wishes(searched, _) returned places {
      result.circles.round == searched and result.circles.places == places
    }
  }

  post_sheet = roster.read_posts(read_text(posts_file)) catch Mistake(e) {
    fail mistake_in(posts_file, e.message)
  }

  {
    this_year = time.date(Clock.now()).year
    teachers = roster.read_teachers(read_text(teachers_file), post_sheet, this_year)
    (this_round, swapped) = round.consult_old_module(post_sheet.posts, teachers)

    // This comes after the old module, which can find a mistake in a row. That may be the cause of
    // a post with no holder, so it's reported first.
    roster.check_complete(post_sheet, teachers)
    prove every list: Staffing {
      if list.round == this_round { fills_only_free_posts(list, post_sheet.vacant) }
    } by {
      staffing.gives_no_post_away(list, post_sheet, teachers)
    }

    Comparison.checked(this_round, swapped, search.follow_wishes(this_round))
  } catch Mistake(e) {
    fail mistake_in(teachers_file, e.message)
  }
}

fn issue(posts: cli.File, teachers: cli.File, file: cli.File) -> TransferList {
  claim if succeeds {
    result.withdrawn.is_empty()
      and result.history == History {}
      and (any compare_sheets(from_posts, from_teachers) returned comparison {
        from_posts == posts and from_teachers == teachers and result.comparison == comparison
      })
      and any io.save_new(path, contents, _) returned _ {
        path == file.path() and is_file_of(contents, result)
      }
  }

  list = TransferList.issue(compare_sheets(posts, teachers))
  io.save_new(file.path(), list.encode()) catch e {
    if e.reason is :exists {
      fail mistake_in(file, "this file exists, so give the new list another name")
    }

    fail file_failure(e)
  }

  list
}

fn decode_list(file: cli.File, contents: [u8]) -> TransferList {
  TransferList.decode(contents) catch e { fail damaged_list(file, e) }
}

fn damaged_list(file: cli.File, damaged: Damaged) -> Failure {
  mistake_in(file, "not a valid transfer list: {damaged.reason}")
}

// It's the same list, with every earlier offer and withdrawal, and now this teacher stays in their
// own post.
spec fn is_withdrawal(was: TransferList, now: TransferList, who: Int) -> Bool {
  now.comparison == was.comparison
    and now.history == was.history
    and now.offered == was.offered
    and stays(now.standing, who)
    and now.withdrawn == if was.withdrawn.has(who) { was.withdrawn } else { was.withdrawn + [who] }
}

// The list is the one before, with just this change.
spec fn is_change(was: TransferList, now: TransferList, change: Change) -> Bool {
  teachers = was.standing.round.teachers
  match change {
    :withdraw(id) => any who in 0..teachers.size {
      has_id(teachers[who], id) and is_withdrawal(was, now, who)
    }
    :reinstate(id) => any who in 0..teachers.size {
      has_id(teachers[who], id) and was.withdrawn.has(who) and is_reinstatement(was, now, who)
    }
    :reoffer => not was.history.predates_offers
      and disturbs_nobody(was, now)
      and any offer.run_both_methods(_, _) returned comparison { adds_winner(was, now, comparison) }
  }
}

spec fn records_change(before: [u8], after: [u8], change: Change) -> Bool {
  any was: TransferList {
    any now: TransferList {
      is_file_of(before, was) and is_file_of(after, now) and is_change(was, now, change)
    }
  }
}

// Makes a change to a saved list, taking turns with any other command. Returns what to print.
fn change_list(file: cli.File, change: Change) -> Text {
  claim if succeeds {
    any io.update(path, _, _, _) returned _ { path == file.path() }
  }

  var notice = ""
  io.update(file.path(), contents => {
    claim if succeeds {
      contents is some(before) and records_change(before, result, change)
    }

    saved = contents else fail io.error(file.path(), :missing)
    var list = decode_list(file, saved)
    announced = make_change(edit list, change, file)
    notice = announced else report.no_offer_text
    if announced is none { copy saved } else { list.encode().into_bytes() }
  }) catch io.Error(e) {
    fail file_failure(e)
  }

  notice
}

// Returns what to print, or none for an offer that grants nothing, which leaves the file as it was.
fn make_change(edit list: TransferList, change: Change, file: cli.File) -> Text? {
  claim if succeeds { is_change(old list, list, change) }
  claim if succeeds and result is none { list == old list }

  match change {
    :withdraw(id) => withdraw(edit list, id, file)
    :reinstate(id) => reinstate(edit list, id, file)
    :reoffer => reoffer(edit list, file)
  }
}

fn teacher_named(list: TransferList, id: Str, file: cli.File) -> Size {
  list.standing.round.find_teacher(id) else fail mistake_in(file, "there's no teacher {id}")
}

fn withdraw(edit list: TransferList, id: Str, file: cli.File) -> Text {
  who = teacher_named(list, id, file)
  cancelled = list.withdraw(who)
  report.withdrawal_text(list, who, cancelled)
}

fn reinstate(edit list: TransferList, id: Str, file: cli.File) -> Text {
  who = teacher_named(list, id, file)
  if not list.withdrawn.has(who) { fail mistake_in(file, "{id} hasn't withdrawn") }

  restored = list.reinstate(who) catch e { fail damaged_list(file, e) }
  report.reinstatement_text(list, who, restored)
}

fn reoffer(edit list: TransferList, file: cli.File) -> Text? {
  is_granted = list.reoffer() catch IssuedEarlier(_) { fail mistake_in(file, issued_earlier) }
  if is_granted { report.latest_offer_text(list) } else { none }
}

const issued_earlier = "an earlier version issued this list, so it may lack withdrawals or have "
  + "vacancies that nobody declared, and its posts can't be offered again"

fn run(command: Command) {
  // Nothing is announced until it has been saved.
  claim before io.write_stdout(_) {
    match command {
      :issue(_, _, file) => issue(file: file.list) returned _
      :withdraw(id, file) => change_list(file.list, :withdraw(id)) returned _
      :reinstate(id, file) => change_list(file.list, :reinstate(id)) returned _
      :reoffer(file) => change_list(file.list, :reoffer) returned _
      else => true
    }
  }

  output = match command {
    :compare(posts, teachers) => report.counts_text(compare_sheets(posts, teachers).counts())
    :issue(posts, teachers, file) => report.list_text(issue(posts, teachers, file.list))
    :show(file) => report.list_text(decode_list(file.list, read_text(file.list)))
    :withdraw(teacher, file) => change_list(file.list, :withdraw(teacher))
    :reinstate(teacher, file) => change_list(file.list, :reinstate(teacher))
    :reoffer(file) => change_list(file.list, :reoffer)
  }

  io.write_stdout(output) catch e {
    fail Failure { cause: :output, message: "the output is incomplete: {e.text()}" }
  }
}

fn main() -> u8 {
  command = cli.read<Command>("transfers") catch e { return cli.report(e) }
  run(command) catch e {
    failure = match e {
      Failure(known) => known
      glue.LibraryError(error) => method_failure("the old module failed: {error.message}")
      WrongAnswer(wrong) => method_failure("the old module gave a wrong answer about {wrong.about}")
      Unsafe(list) => method_failure("{list.method.title} made a list that breaks a rule")
    }

    return io.report(failure.cause.exit_code, "transfers: {system.unquoted_line(failure.message)}")
  }

  0
}
