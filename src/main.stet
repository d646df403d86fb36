import cli
import glue
import io
import system
import ./comparison { Comparison, Unsafe }
import ./report
import ./roster { Mistake }
import ./round { WrongAnswer }
import ./search

// Arranges teacher transfers in circles and vacancy chains.
type Command =
  | compare(posts: cli.File, teachers: cli.File)  // count the requests that each method grants

Command is cli.Cli

table Cause | exit_code: u8 {
  input     | 1  // something in a file or on the command line is wrong
  file      | 2  // a file can't be read or written
  method    | 3  // a method's answer can't be used
  output    | 4
}

type Failure { cause: Cause, message: Text }

fn read_text(file: cli.File) -> Text {
  io.read_text(file.path()) catch e { fail Failure { cause: :file, message: "{e.unquoted()}" } }
}

fn mistake_in(file: cli.File, message: Str) -> Failure {
  Failure { cause: :input, message: "{file.text()}: {message}" }
}

fn run_both_methods(posts_file: cli.File, teachers_file: cli.File) -> Comparison {
  posts = roster.read_posts(read_text(posts_file)) catch Mistake(e) {
    fail mistake_in(posts_file, e.message)
  }

  {
    teachers = roster.read_teachers(read_text(teachers_file), posts)
    (this_round, swapped) = round.consult_old_module(posts, teachers)
    Comparison.checked(this_round, swapped, search.follow_wishes(this_round))
  } catch e {
    fail match e {
      Failure(failure) => failure
      Mistake(mistake) => mistake_in(teachers_file, mistake.message)
      glue.LibraryError(error) => bad_method("the old module failed: {error.message}")
      WrongAnswer(wrong) => bad_method("the old module gave a wrong answer about {wrong.about}")
      Unsafe(list) => bad_method("{list.method.title} made a list that breaks a rule")
    }
  }
}

fn bad_method(message: Str) -> Failure { Failure { cause: :method, message } }

fn run(command: Command) {
  output = match command {
    :compare(posts, teachers) => report.comparison_text(run_both_methods(posts, teachers))
  }

  io.write_stdout(output) catch e {
    fail Failure { cause: :output, message: "the output is incomplete: {e.text()}" }
  }
}

fn main() -> u8 {
  command = cli.read<Command>("transfers") catch e { return cli.report(e) }
  run(command) catch failure {
    return io.report(failure.cause.exit_code, "transfers: {system.unquoted_line(failure.message)}")
  }

  0
}
