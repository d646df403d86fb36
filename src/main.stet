import cli
import glue
import io
import system
import ./comparison { Comparison, Unsafe }
import ./report
import ./roster { Mistake }
import ./round { WrongAnswer }
import ./search
import ./transfer_list { TransferList }

// Arranges teacher transfers in circles and vacancy chains.
type Command =
  | compare(posts: cli.File, teachers: cli.File)  // count the requests that each method grants
  | issue(posts: cli.File, teachers: cli.File, ListFile)  // save a new transfer list, and print it
  | show(ListFile)  // print a list that was issued
  | withdraw(teacher: Text, ListFile)  // cancel a teacher's move, and those that depend on it

data ListFile {
  list: cli.File,  // the file that keeps the issued list
}

Command is cli.Cli
ListFile is cli.Cli { list as "--list FILE" }

table Cause | exit_code: u8 {
  input     | 1  // something in a file or on the command line is wrong
  file      | 2  // a file can't be read or written
  method    | 3  // a method's answer can't be used
  output    | 4
}

type Failure { cause: Cause, message: Text }

fn file_failure(error: io.Error) -> Failure {
  Failure { cause: :file, message: "{error.unquoted()}" }
}

fn read_text(file: cli.File) -> Text {
  io.read_text(file.path()) catch e { fail file_failure(e) }
}

fn mistake_in(file: cli.File, message: Str) -> Failure {
  Failure { cause: :input, message: "{file.text()}: {message}" }
}

fn run_both_methods(posts_file: cli.File, teachers_file: cli.File) -> Comparison {
  posts = roster.read_posts(read_text(posts_file)) catch Mistake(e) {
    fail mistake_in(posts_file, e.message)
  }

  {
    teachers = roster.read_teachers(read_text(teachers_file), posts)
    (this_round, swapped) = round.consult_old_module(posts, teachers)
    Comparison.checked(this_round, swapped, search.follow_wishes(this_round))
  } catch e {
    fail match e {
      Failure(failure) => failure
      Mistake(mistake) => mistake_in(teachers_file, mistake.message)
      glue.LibraryError(error) => bad_method("the old module failed: {error.message}")
      WrongAnswer(wrong) => bad_method("the old module gave a wrong answer about {wrong.about}")
      Unsafe(list) => bad_method("{list.method.title} made a list that breaks a rule")
    }
  }
}

fn bad_method(message: Str) -> Failure { Failure { cause: :method, message } }

fn issue(posts: cli.File, teachers: cli.File, file: cli.File) -> TransferList {
  list = TransferList.issue(run_both_methods(posts, teachers))
  io.save_new(file.path(), list.encode()) catch e {
    if e.reason is :exists {
      fail mistake_in(file, "this file exists, so give the new list another name")
    }

    fail file_failure(e)
  }

  list
}

fn decode_list(file: cli.File, contents: [u8]) -> TransferList {
  TransferList.decode(contents) catch e {
    fail mistake_in(file, "not a valid transfer list: {e.reason}")
  }
}

fn withdraw(id: Str, file: cli.File) -> Text {
  var notice = ""
  io.update(file.path(), contents => {
    var list = decode_list(file, contents else fail io.error(file.path(), :missing))
    who = list.standing.round.find_teacher(id) else fail mistake_in(file, "there's no teacher {id}")
    cancelled = list.withdraw(who)
    notice = report.withdrawal_text(list, who, cancelled)
    list.encode().into_bytes()
  }) catch io.Error(e) {
    fail file_failure(e)
  }

  notice
}

fn run(command: Command) {
  output = match command {
    :compare(posts, teachers) => report.comparison_text(run_both_methods(posts, teachers))
    :issue(posts, teachers, file) => report.list_text(issue(posts, teachers, file.list))
    :show(file) => report.list_text(decode_list(file.list, read_text(file.list)))
    :withdraw(teacher, file) => withdraw(teacher, file.list)
  }

  io.write_stdout(output) catch e {
    fail Failure { cause: :output, message: "the output is incomplete: {e.text()}" }
  }
}

fn main() -> u8 {
  command = cli.read<Command>("transfers") catch e { return cli.report(e) }
  run(command) catch failure {
    return io.report(failure.cause.exit_code, "transfers: {system.unquoted_line(failure.message)}")
  }

  0
}
