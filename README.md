# Teacher Transfer Circles

`transfers` arranges teacher transfers in circles, and in chains that end at a vacant post. It calls
the old Python module, legacy/teacher_swaps.py, for subject eligibility, for seniority and for its
list of direct swaps. Then it issues whichever list grants more requests, in groups that move together.

In the new method, each teacher in order of seniority gets the best school that's possible without a
senior doing worse.

## Running it
Building needs Python 3.11 or later and a C compiler. Ship the whole of out/, which has its own Python.

    stet release -o out/transfers

    out/transfers compare sample/posts.csv sample/teachers.csv
    out/transfers issue sample/posts.csv sample/teachers.csv --list out/june.json
    out/transfers withdraw T05 --list out/june.json
    out/transfers show --list out/june.json

`compare` only prints the counts. `issue` also saves the list in a new file, and prints its groups:

    9 requests
    Method                    Granted  First choices
    Direct swaps (old)              4              3
    Circles and chains (new)        8              8
    The new list stands.

    Group 1: a circle of 3
      T01  Latha Nair     GHSS Kollam (KLM-1)    -> GHSS Thrissur (TSR-1)  Maths  choice 1
      T02  Biju Thomas    GHSS Thrissur (TSR-1)  -> GHSS Kottayam (KTM-1)  Maths  choice 1
      T03  Fathima Beevi  GHSS Kottayam (KTM-1)  -> GHSS Kollam (KLM-1)    Maths  choice 1
    …

Each teacher takes the post on the next line. So `withdraw` cancels a whole circle, or in a chain
that teacher's move and those above it.

The two sheets are UTF-8 CSV files, and may have other columns too.

| Sheet | Columns |
|-|-|
| Posts | `post` (an id), `school`, `subject` |
| Teachers | `teacher` (an id), `name`, `post` (held today), `subjects` (qualified in), `joined` (as in 2001-06-04), `wishes` (schools, first choice first) |

Separate subjects and wishes with semicolons. List **every** teacher, with blank wishes for those who
aren't asking to move, since a post that nobody holds counts as vacant.

The exit code is 1 for a mistake in a sheet, a list or a teacher's id, and 2 for a wrong command line
or a file that can't be read or written. It's 3 if a method's answer can't be used. It's 4 if the
output was lost, and then the list or the withdrawal has still been saved.

A made-up network of 20,000 teachers takes about a second, and one of 200,000 about 25. One subject
with no vacancies is far slower: 9 seconds for 20,000, and over three minutes for 100,000.

## What's proved, checked and tested
**Checked on every run.** Both methods' lists, and any list that's read from a file, are refused unless
nobody moves to a school that they didn't request, no post has two teachers, and everyone is qualified
for their post. The check is proved to accept exactly those lists, for a roster that obeys the same
rules before anyone moves. "Qualified" means what the Python module said when the list was issued.

**Proved.**
- A withdrawal keeps those three rules, and leaves that teacher in their own post. It cancels every
  move that depended on theirs, and changes no other.
- A new list starts as the old method's if that grants more requests, and otherwise as the new method's.

**Only tested.**
- The old module's rules, and reading the sheets.
- That the search respects seniority and finds each teacher's best school. It's compared with trying
  every arrangement, on 2,000 small networks.
- That every move is in one group, that a group can move alone, and that the printed list is right.
- Finding the teacher who withdraws, and saving lists and withdrawals, including through crashes, disk
  faults and commands that run at once.

NOTES.md has the open questions and the smaller rules.
