# Teacher Transfer Circles

`transfers` arranges teacher transfers in circles, and in chains that end at a vacant post. It calls
the old Python module, legacy/teacher_swaps.py, for subject eligibility, for seniority and for its
list of direct swaps. Then it issues whichever list grants more requests, in groups that move together.

In the new method, each teacher in order of seniority gets the best school that's possible without a
senior doing worse.

## Running it
Building needs Python 3.11 or later and a C compiler. Ship the whole of out/, which has its own Python.

    stet release -o out/transfers

    out/transfers compare sample/posts.csv sample/teachers.csv
    out/transfers issue sample/posts.csv sample/teachers.csv --list out/june.json
    out/transfers withdraw T05 --list out/june.json
    out/transfers reinstate T05 --list out/june.json
    out/transfers reoffer --list out/june.json
    out/transfers show --list out/june.json

`compare` only prints the counts. `issue` also saves the list in a new file, and prints its groups:

    9 requests
    Method                    Granted  First choices
    Direct swaps (old)              4              3
    Circles and chains (new)        8              8
    The new list stands.

    Group 1: a circle of 3
      T01  Latha Nair     GHSS Kollam (KLM-1)    -> GHSS Thrissur (TSR-1)  Maths  choice 1
      T02  Biju Thomas    GHSS Thrissur (TSR-1)  -> GHSS Kottayam (KTM-1)  Maths  choice 1
      T03  Fathima Beevi  GHSS Kottayam (KTM-1)  -> GHSS Kollam (KLM-1)    Maths  choice 1
    …

Each teacher takes the post on the next line. So `withdraw` cancels a whole circle, or in a chain
that teacher's move and those above it. Record a withdrawal even if the teacher has no move, so that
they won't be offered one.

`reinstate` takes back a withdrawal that was entered by mistake, and prints the moves that it restores.
Each has the post and offer number that it had, and its group's number unless it joins another group.
Another withdrawal holds a move back only while it's that teacher's own, or can't be made unless they
move. It's best done before the next `reoffer`, because no standing move is ever undone: a move is lost
if a later offer has given its post to somebody else, or its teacher another move. `show` keeps each
offer's total as it was first printed, and adds a line such as `After reinstatements: 8 granted.` if the
latest is out of date.

`reoffer` runs both methods again, for the teachers who have a wish, have no move and haven't withdrawn.
It offers their own posts and every post that's empty once the standing moves are made, and changes no
move that stands. It reads no sheet, and can be run as often as you like. It saves the new moves in the
same file, clears the cancelled rows out of the groups, and prints the groups that gained a move. A later
offer's rows end with `offer 2`, `offer 3` and so on.

`reoffer` refuses a list from a version that didn't have it, though `show`, `withdraw` and `reinstate`
still open one. Those versions can't open a list that this one issued. No earlier version can open a
list with a later offer once this one has added an offer or changed its withdrawals.

The two sheets are UTF-8 CSV files, and may have other columns too.

| Sheet | Columns |
|-|-|
| Posts | `post` (an id), `school`, `subject`, `vacant` (`yes`, `no`, or blank for no) |
| Teachers | `teacher` (an id), `name`, `post` (held today), `subjects` (qualified in), `joined` (as in 2001-06-04), `wishes` (schools, first choice first) |

Separate subjects and wishes with semicolons. List **every** teacher, with blank wishes for those who
aren't asking to move. Each post has to be either held by a teacher or marked vacant, and the sheets are
refused if it's neither or both. Without a `vacant` column, no post is vacant.

A joining date is refused if its year is before 1950, or after the current year by the computer's clock,
in UTC. A wrong date within those years isn't noticed, and counts for seniority.

The exit code is 1 for a mistake in a sheet, a list or a teacher's id, for reinstating a teacher who
hasn't withdrawn, or for a list that `reoffer` refuses. It's 2 for a wrong command line or a file that
can't be read or written, and 3 if a method's answer can't be used. It's 4 if the output was lost, and
then the list or the change to it has still been saved.

A made-up network of 20,000 teachers takes about a second, and one of 200,000 takes 10 to 30. An
offer after a few withdrawals takes about a third as long, and a reinstatement about a tenth.

## What's proved, checked and tested
**Checked on every run.** Both methods' lists, at the issue and at each offer, any list that's read
from a file, and one that regains moves which an offer had cleared out, are refused unless nobody moves
to a school that they didn't request, no post has two teachers, and everyone is qualified for their
post. The check is proved to accept a list just if those three rules hold, both before and after its
moves. In a later offer, the same check refuses a method's list if it moves anyone who takes no
part. "Qualified" means what the Python module said when the list was issued.

**Proved.**
- **The check is about the real roster.** Each row of the sheets is one post or one teacher, who has
  the post and the wishes that the row names. Ranking neither adds nor drops a teacher, and each keeps
  their own post and wishes. The old module's answers are applied to the teachers that they were about.
- **No occupied post is given away.** Whoever moves goes to a post whose row says that it's vacant, or
  whose holder moves out. That stays so after any offers, withdrawals and reinstatements. No teacher's
  row holds a post that's marked vacant.
- The old module is never asked to rank or pair a teacher from the sheets whose joining year is outside
  those allowed. A later offer gives it no joining dates.
- Spellings that count as the same are one school or one subject among the posts, and no two teachers
  have the same id. A misspelled name counts as a different one.
- A new list starts as the old method's if that grants more requests, and otherwise as the new method's.
- **Withdrawals.** The moves that stand are always those in the groups, less exactly the ones that
  depend on a teacher who has withdrawn. Each cancelled move is put down to the first withdrawal that it
  depends on. Every withdrawal is recorded, and that teacher is in their own post until they're
  reinstated. A withdrawal leaves the list only when `reinstate` names that teacher.
- **Reinstating.** It removes just that withdrawal, changes no standing move and adds no offer.
- **Restoring moves.** Withdrawing and being reinstated straight away leaves the same moves, groups,
  offers and withdrawals. If a list keeps no moves that an offer cleared out, or records the withdrawal
  as recent (NOTES.md), `reinstate` restores just the cancelled rows that depend on no other withdrawal.
  Which moves it restores otherwise is only tested.
- **Offers.** Both methods are given the wishes of just those who take part. What's added is the old
  method's moves if it grants more, and otherwise the new method's. If they pass the check, no standing
  move changes, and nobody who withdrew moves. An offer that grants nothing or fails leaves the list as
  it was, and a list from a version without `reoffer` gets none.
- The three rules of the check hold for the whole list after any run of offers, withdrawals and
  reinstatements.
- **Saving.** A list reads back as it was saved, with its offers and withdrawals. `issue` saves the
  list that it worked out. `withdraw` saves the list that it read, with every earlier offer and
  withdrawal and with the teacher that it names staying. `reoffer` saves the list that it read, with
  every withdrawal and standing move, and with the winning method's moves added. `reinstate` saves the
  list that it read, with every standing move and every withdrawal but the one that it names. None
  prints its answer until the save has succeeded, and nothing else writes a file.
- **Groups.** Every move is in exactly one group, which is a whole circle or a whole chain, and no group
  waits for another. Shortening the groups changes nobody's school or subject.

**Where the proofs stop.**
- They begin at a sheet's rows. Splitting a file into rows and a cell into wishes, reading a teacher's
  subjects, that a missing `vacant` column reads as blank, and which spellings count as the same are
  only tested.
- They take the office's word for a vacancy. If a post is wrongly marked vacant and its teacher's row is
  missing too, it can be given away.
- They don't cover what an earlier version did. One without `reoffer` recorded no withdrawal by a
  teacher who had no move left, and may have given away an occupied post. `reinstate` can bring back
  that teacher's move, or the move into that post, so on such a list check the rows that it prints.
- The rule on being reinstated straight away is proved only if this version recorded the withdrawal.
  A list whose latest offer was made by a version without `reinstate` counts as keeping the issue's
  cancelled moves.
- They end before the text that's printed, and at the standard library's calls that save a file.
- They don't say that a fair roster is accepted, or that a command ends without a crash.
- A saved list is checked against the roster that's in its file. An edit by hand that keeps the rules,
  such as deleting a withdrawal, adding a wish or changing an offer's counts, isn't noticed.

**Only tested.**
- The old module's eligibility, ranking and swaps. They're compared with models on drawn networks,
  through the same calls that the command makes. In a later offer it pairs as it does from the sheets.
- That fair sheets are accepted, that mistakes are refused, and that no move depends on how a post, a
  school or a subject is typed.
- That the search respects seniority and finds each teacher's best school. It's compared with trying
  every arrangement on 2,000 small networks, and with a second model on 360 of up to 138 posts. Its
  time is limited on twelve shapes of network, each with 16,000 posts in one subject. slow/crowded.py
  does the same with 40,000. That isn't among the usual tests, so run it in an empty folder, with
  `PROGRAM` set to the built program.
- That groups are as short as NOTES.md says and in its order, and that the printed lines and counts are
  right.
- That an offer gives the schools and counts that a second list would, from sheets cut down by hand to
  those who take part. That, the groups' numbers and what `show` and `reoffer` print are compared with a
  model on 300 runs of offers and withdrawals.
- Which moves are restored after an offer has cleared them out, the group and offer numbers of any
  restored move, and what `reinstate` prints. They're compared with the model on 300 more runs.
- That no move which a withdrawal cancelled is left out, once that's taken back, if its post is empty and
  its teacher is free to take it. That the last count in `show` is the number of moves that stand. Both
  are watched at each step of 400 runs, with no model.
- That no id or name puts a control character in a printed list or notice.
- That a list from an earlier version reads as it did, and that the clock changes no list.
- That a save survives crashes, disk faults and commands that run at once.

NOTES.md has the smaller rules and limits.
