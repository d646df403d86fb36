// Which joining dates `compare` and `issue` accept, by the clock.
import server/scenarios { read_file, run_command }
import ../main {
  Sheets, expect_printed, expect_sheets_refused, issue_list, sample, sample_comparison,
  sample_groups, set_clock, sheets_of, show_list, teachers_with, with_list, with_sheets, withdrawal,
}

// Latha, who joined in 1999, and Biju want the same vacancy.
fn biju_joining(date: Str) -> Sheets {
  posts = "KLM-1,GHSS Kollam,Maths,\nTSR-1,GHSS Thrissur,Maths,yes\nKTM-1,GHSS Kottayam,Maths,"
  teachers = """
    T01,Latha Nair,KLM-1,Maths,1999-06-01,GHSS Thrissur
    T02,Biju Thomas,KTM-1,Maths,{date},GHSS Thrissur
    """
  sheets_of(posts, teachers)
}

fn impossible_date(date: Str, this_year: Int) -> Text {
  "teachers: line 3: the joining date {date} isn't in the years 1950 to {this_year}"
}

test "a mistyped year doesn't decide seniority" with scenarios {
  date = each("0201-06-04", "2091-06-04")
  with_sheets(biju_joining(date), () => {
    set_clock("2027-01-07T12:00:00Z")
    expect_sheets_refused(impossible_date(date, 2027))
  })
}

type ClockYear = Int where 2000 <= it <= 2100

type TypedYear = Int where 1900 <= it <= 2150

test "a joining date is used just if its year is possible" (this_year: ClockYear, year: TypedYear)
    with scenarios {
  date = "{year}-06-04"
  with_sheets(biju_joining(date), () => {
    set_clock("{this_year}-03-01T12:00:00Z")
    if 1950 <= year <= this_year {
      senior = if year < 1999 { "T02" } else { "T01" }
      expect teachers_with(run_command(issue_list).stdout, "->") == [senior]
    } else {
      expect_sheets_refused(impossible_date(date, this_year))
    }
  })
}

test "the allowed years begin with 1950, and end with this one in UTC" with scenarios {
  (now, date, is_allowed) = each(
    ("2027-12-31T23:59:00Z", "1949-12-31", false),
    ("2027-12-31T23:59:00Z", "1950-01-01", true),
    ("2027-12-31T23:59:00Z", "2028-01-01", false),
    ("2028-01-01T00:00:00Z", "2028-01-01", true),
    ("2028-01-01T00:00:00Z", "2028-12-31", true),
  )

  with_sheets(biju_joining(date), () => {
    set_clock(now)
    if is_allowed {
      expect run_command(issue_list).exit_code == 0
    } else {
      expect_sheets_refused(impossible_date(date, 2027))
    }
  })
}

test "the clock changes no list, and doesn't stop one from opening" with scenarios {
  with_list(sample, () => {
    expected = sample_comparison + sample_groups
    set_clock("2090-01-01T00:00:00Z")
    expect_printed("issue posts teachers --list later", expected)
    expect read_file("later") == read_file("list")

    set_clock("1980-01-01T00:00:00Z")  // before any of them joined
    expect_printed(show_list, expected)
    expect run_command(withdrawal("T05")).stdout.starts_with("This cancels 2 moves.")
  })
}
