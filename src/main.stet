import cli
import glue
import io
import system
import time
import ./comparison { Comparison, Unsafe }
import ./dependence { stays }
import ./history { History }
import ./offer
import ./old_module { OldModule }
import ./report
import ./roster { Mistake, Teacher }
import ./round { WrongAnswer, has_id, is_of_sheets }
import ./search
import ./staffing { Staffing, fills_only_free_posts }
import ./transfer_list {
  Damaged, IssuedEarlier, TransferList, adds_winner, disturbs_nobody, is_file_of,
}

// Arranges teacher transfers in circles and vacancy chains.
type Command =
  | compare(posts: cli.File, teachers: cli.File)  // count the requests that each method grants
  | issue(posts: cli.File, teachers: cli.File, ListFile)  // save a new transfer list, and print it
  | show(ListFile)  // print a list that was issued
  | withdraw(teacher: Text, ListFile)  // cancel a teacher's move, and those that depend on it
  | reinstate(teacher: Text, ListFile)  // take back a withdrawal, and restore what it cancelled
  | reoffer(ListFile)  // offer the freed posts again, keeping every move that stands

data ListFile {
  list: cli.File,  // the file that keeps the issued list
}

Command is cli.Cli
ListFile is cli.Cli { list as "--list FILE" }

table Cause | exit_code: u8 {
  input     | 1  // something in a file or on the command line is wrong
  file      | 2  // a file can't be read or written
  method    | 3  // a method's answer can't be used
  output    | 4
}

type Failure { cause: Cause, message: Text }

// A file is only ever written as a new list, which replaces nothing, or to record a withdrawal, a
// reinstatement or an offer.
claim never uses files except [files.read, io.save_new, io.update]
claim never uses io.save_new except [issue]
claim never uses io.update except [withdraw, reinstate, reoffer]

// `run` claims that this call comes after the save, so there must be no other way to print.
claim never uses Stdout except [io.write_stdout, cli.read, cli.report]

// Nobody is ranked by an impossible joining date. The old module ranks them again to pair them.
claim before OldModule.rank(_, teachers) {
  last Clock.now() returned now and could_have_joined(teachers, now)
}

claim before OldModule.pair_swaps(_, teachers) {
  last Clock.now() returned now and could_have_joined(teachers, now)
}

spec fn could_have_joined(teachers: [Teacher], now: Moment) -> Bool {
  every teacher in teachers { 1950 <= teacher.joined.year <= time.date(now).year }
}

fn file_failure(error: io.Error) -> Failure {
  cause: Cause = if error.reason is :not_utf8 { :input } else { :file }
  Failure { cause, message: "{error.unquoted()}" }
}

fn read_text(file: cli.File) -> Text {
  io.read_text(file.path()) catch e { fail file_failure(e) }
}

fn mistake_in(file: cli.File, message: Str) -> Failure {
  Failure { cause: :input, message: "{file.text()}: {message}" }
}

fn compare_sheets(posts_file: cli.File, teachers_file: cli.File) -> Comparison {
  // The round that's checked is the one in these two files.
  claim before roster.read_posts(text) { last read_text(posts_file) returned text }
  claim before roster.read_teachers(text, post_sheet, _) {
    last read_text(teachers_file) returned text and roster.read_posts(_) returned post_sheet
  }

  claim if succeeds {
    any roster.read_teachers(_, post_sheet, _) returned teachers {
      is_of_sheets(result.swaps.round, post_sheet.posts, teachers)
    }
  }

  // No list for this round gives away an occupied post, whichever method made it and whoever
  // withdraws.
  claim if succeeds {
    any roster.read_teachers(_, post_sheet, _) returned _ {
      every list: Staffing {
        if list.round == result.swaps.round { fills_only_free_posts(list, post_sheet.vacant) }
      }
    }
  }

  // Neither method is credited with the other's list.
  claim if succeeds {
    any round.consult_old_module(_, _) returned answer {
      result.swaps.round == answer.0 and result.swaps.places == answer.1
    }
  }

  claim if succeeds {
    any search.follow_wishes(searched, _) returned places {
      result.circles.round == searched and result.circles.places == places
    }
  }

  post_sheet = roster.read_posts(read_text(posts_file)) catch Mistake(e) {
    fail mistake_in(posts_file, e.message)
  }

  {
    this_year = time.date(Clock.now()).year
    teachers = roster.read_teachers(read_text(teachers_file), post_sheet, this_year)
    (this_round, swapped) = round.consult_old_module(post_sheet.posts, teachers)

    // This comes after the old module, which can find a mistake in a row. That may be the cause of
    // a post with no holder, so it's reported first.
    roster.check_complete(post_sheet, teachers)
    prove every list: Staffing {
      if list.round == this_round { fills_only_free_posts(list, post_sheet.vacant) }
    } by {
      staffing.gives_no_post_away(list, post_sheet, teachers)
    }

    Comparison.checked(this_round, swapped, search.follow_wishes(this_round))
  } catch e {
    fail match e {
      Failure(failure) => failure
      Mistake(mistake) => mistake_in(teachers_file, mistake.message)
      glue.LibraryError(error) => old_module_failed(error)
      WrongAnswer(wrong) => wrong_answer(wrong)
      Unsafe(list) => unsafe_list(list)
    }
  }
}

fn old_module_failed(error: glue.LibraryError) -> Failure {
  Failure { cause: :method, message: "the old module failed: {error.message}" }
}

fn wrong_answer(wrong: WrongAnswer) -> Failure {
  Failure { cause: :method, message: "the old module gave a wrong answer about {wrong.about}" }
}

fn unsafe_list(list: Unsafe) -> Failure {
  Failure { cause: :method, message: "{list.method.title} made a list that breaks a rule" }
}

fn issue(posts: cli.File, teachers: cli.File, file: cli.File) -> TransferList {
  claim if succeeds {
    result.withdrawn.is_empty()
      and result.history == History {}
      and (any compare_sheets(from_posts, from_teachers) returned comparison {
        from_posts == posts and from_teachers == teachers and result.comparison == comparison
      })
      and any io.save_new(path, contents, _) returned _ {
        path == file.path() and is_file_of(contents, result)
      }
  }

  list = TransferList.issue(compare_sheets(posts, teachers))
  io.save_new(file.path(), list.encode()) catch e {
    if e.reason is :exists {
      fail mistake_in(file, "this file exists, so give the new list another name")
    }

    fail file_failure(e)
  }

  list
}

fn decode_list(file: cli.File, contents: [u8]) -> TransferList {
  TransferList.decode(contents) catch e { fail damaged_list(file, e) }
}

fn damaged_list(file: cli.File, damaged: Damaged) -> Failure {
  mistake_in(file, "not a valid transfer list: {damaged.reason}")
}

// It's the same list, with every earlier offer and withdrawal, and now this teacher stays in their
// own post.
spec fn is_withdrawal(was: TransferList, now: TransferList, who: Int) -> Bool {
  now.comparison == was.comparison
    and now.history == was.history
    and now.offered == was.offered
    and stays(now.standing, who)
    and now.withdrawn == if was.withdrawn.has(who) { was.withdrawn } else { was.withdrawn + [who] }
}

spec fn records_withdrawal(before: [u8], after: [u8], id: Str) -> Bool {
  any was: TransferList {
    any now: TransferList {
      any who in 0..was.standing.places.size {
        is_file_of(before, was)
          and is_file_of(after, now)
          and has_id(was.standing.round.teachers[who], id)
          and is_withdrawal(was, now, who)
      }
    }
  }
}

fn withdraw(id: Str, file: cli.File) -> Text {
  claim if succeeds {
    any io.update(path, _, _, _) returned _ { path == file.path() }
  }

  var notice = ""
  io.update(file.path(), contents => {
    claim if succeeds {
      contents is some(before) and records_withdrawal(before, result, id)
    }

    var list = decode_list(file, contents else fail io.error(file.path(), :missing))
    who = list.standing.round.find_teacher(id) else fail mistake_in(file, "there's no teacher {id}")
    cancelled = list.withdraw(who)
    notice = report.withdrawal_text(list, who, cancelled)
    list.encode().into_bytes()
  }) catch io.Error(e) {
    fail file_failure(e)
  }

  notice
}

spec fn records_reinstatement(before: [u8], after: [u8], id: Str) -> Bool {
  any was: TransferList {
    any now: TransferList {
      any who in 0..was.standing.places.size {
        is_file_of(before, was)
          and is_file_of(after, now)
          and has_id(was.standing.round.teachers[who], id)
          and was.withdrawn.has(who)
          and transfer_list.is_reinstatement(was, now, who)
      }
    }
  }
}

fn reinstate(id: Str, file: cli.File) -> Text {
  claim if succeeds {
    any io.update(path, _, _, _) returned _ { path == file.path() }
  }

  var notice = ""
  io.update(file.path(), contents => {
    claim if succeeds {
      contents is some(before) and records_reinstatement(before, result, id)
    }

    var list = decode_list(file, contents else fail io.error(file.path(), :missing))
    who = list.standing.round.find_teacher(id) else fail mistake_in(file, "there's no teacher {id}")
    if not list.withdrawn.has(who) { fail mistake_in(file, "{id} hasn't withdrawn") }

    restored = list.reinstate(who) catch e { fail damaged_list(file, e) }
    notice = report.reinstatement_text(list, who, restored)
    list.encode().into_bytes()
  }) catch io.Error(e) {
    fail file_failure(e)
  }

  notice
}

spec fn records_offer(before: [u8], after: [u8], comparison: Comparison) -> Bool {
  any was: TransferList {
    any now: TransferList {
      is_file_of(before, was)
        and is_file_of(after, now)
        and not was.history.predates_offers
        and disturbs_nobody(was, now)
        and adds_winner(was, now, comparison)
    }
  }
}

fn reoffer(file: cli.File) -> Text {
  claim if succeeds {
    any io.update(path, _, _, _) returned _ { path == file.path() }
  }

  var notice = ""
  io.update(file.path(), contents => {
    claim if succeeds {
      contents is some(before) and any offer.run_both_methods(_, _) returned comparison {
        records_offer(before, result, comparison)
      }
    }

    saved = contents else fail io.error(file.path(), :missing)
    var list = decode_list(file, saved)
    is_granted = list.reoffer() catch e {
      fail match e {
        IssuedEarlier(_) => mistake_in(file, issued_earlier)
        glue.LibraryError(error) => old_module_failed(error)
        WrongAnswer(wrong) => wrong_answer(wrong)
        Unsafe(unsafe) => unsafe_list(unsafe)
      }
    }

    notice = if is_granted { report.latest_offer_text(list) } else { report.no_offer_text }
    if is_granted { list.encode().into_bytes() } else { copy saved }
  }) catch io.Error(e) {
    fail file_failure(e)
  }

  notice
}

const issued_earlier = "an earlier version issued this list, so it may lack withdrawals or have "
  + "vacancies that nobody declared, and its posts can't be offered again"

fn run(command: Command) {
  // Nothing is announced until it has been saved.
  claim before io.write_stdout(_) {
    match command {
      :issue(_, _, file) => issue(file: file.list) returned _
      :withdraw(id, file) => withdraw(id, file.list) returned _
      :reinstate(id, file) => reinstate(id, file.list) returned _
      :reoffer(file) => reoffer(file.list) returned _
      else => true
    }
  }

  output = match command {
    :compare(posts, teachers) => report.counts_text(compare_sheets(posts, teachers).counts())
    :issue(posts, teachers, file) => report.list_text(issue(posts, teachers, file.list))
    :show(file) => report.list_text(decode_list(file.list, read_text(file.list)))
    :withdraw(teacher, file) => withdraw(teacher, file.list)
    :reinstate(teacher, file) => reinstate(teacher, file.list)
    :reoffer(file) => reoffer(file.list)
  }

  io.write_stdout(output) catch e {
    fail Failure { cause: :output, message: "the output is incomplete: {e.text()}" }
  }
}

fn main() -> u8 {
  command = cli.read<Command>("transfers") catch e { return cli.report(e) }
  run(command) catch failure {
    return io.report(failure.cause.exit_code, "transfers: {system.unquoted_line(failure.message)}")
  }

  0
}
