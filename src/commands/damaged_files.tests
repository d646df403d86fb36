// What every command does with a file that has been damaged.
import server/scenarios { read_file, run_command, write_file }
import ../main { sample, with_list, with_sheets }

test "a file that's cut off inside a letter is a mistake, whichever command reads it"
    with scenarios {
  with_sheets(sample, () => {
    write_file("cut", "ലത".bytes[..4])
    command = each(
      "show --list cut",
      "withdraw T01 --list cut",
      "reinstate T01 --list cut",
      "reoffer --list cut",
      "compare cut teachers",
      "issue posts cut --list list",
    )

    result = run_command(command)
    expect result.exit_code == 1 and result.stderr.contains("UTF-8")
  })
}

table Reading | file: Str  | command: Str {
  posts       | "posts"    | "compare posts teachers"
  teachers    | "teachers" | "compare posts teachers"
  show        | "list"     | "show --list list"
  withdraw    | "list"     | "withdraw T05 --list list"
}

test "a damaged file is used or is refused as a mistake" (reading: Reading, at: u16, byte: u8)
    with scenarios {
  with_list(sample, () => {
    var contents = (read_file(reading.file) else panic("it was just written")).into_bytes()
    contents[Int(at) % contents.size] = byte
    write_file(reading.file, contents)

    result = run_command(reading.command)
    is_refused = not result.stderr.is_empty()
    expect result.exit_code == if is_refused { 1 } else { 0 }
    expect result.stdout.is_empty() == is_refused
    expect is_refused or contents.utf8() is not none
  })
}
