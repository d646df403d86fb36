# Teacher Transfer Circles

`transfers` arranges teacher transfers for the office of a school network in Kerala. Many teachers ask
to move closer to home, but few want each other's exact posts. The network's old Python module,
legacy/teacher_swaps.py, could only arrange direct swaps. This command also follows wishes around longer
circles, and along chains that end at a vacant post.

It still asks the old module who is qualified for which subject, who is senior and which swaps it would
make. In the new method, each teacher in order of seniority gets the best school that's possible without
a senior doing worse, even if two juniors then miss out. So the old method can grant more requests, and
its list stands when it does. A request is a teacher with at least one wish, and it's granted if they
move to any school that they listed.

## Issuing a list
To build the command you need Stet, Python 3.11 or later and a C compiler. If you ship it, ship the
whole of out/, which has its own Python.

    stet release -o out/transfers

`issue` reads a sheet of posts and a sheet of teachers, saves the list in a new file, and prints it in
groups that have to move together. It never replaces a file, so remove out/june.json before you run
this example a second time.

    $ out/transfers issue sample/posts.csv sample/teachers.csv --list out/june.json
    9 requests
    Method                    Granted  First choices
    Direct swaps (old)              4              3
    Circles and chains (new)        8              8
    The new list stands.

    Group 1: a circle of 3
      T01  Latha Nair     GHSS Kollam (KLM-1)    -> GHSS Thrissur (TSR-1)  Maths  choice 1
      T02  Biju Thomas    GHSS Thrissur (TSR-1)  -> GHSS Kottayam (KTM-1)  Maths  choice 1
      T03  Fathima Beevi  GHSS Kottayam (KTM-1)  -> GHSS Kollam (KLM-1)    Maths  choice 1

    Group 2: a chain of 3, ending at a vacant post
      T06  Rahim Kutty    GHSS Kannur (KNR-1)    -> GHSS Thrissur (TSR-2)  Physical Science  choice 1
      T05  Anitha Joseph  GHSS Thrissur (TSR-2)  -> GHSS Palakkad (PKD-1)  Physical Science  choice 1
      T04  Suresh Menon   GHSS Palakkad (PKD-1)  -> GHSS Kollam (KLM-2)    Physical Science  choice 1

    Group 3: a swap
      T07  Deepa Varma   GHSS Kottayam (KTM-2)  -> GHSS Kannur (KNR-2)    Malayalam  choice 1
      T08  Manoj Pillai  GHSS Kannur (KNR-2)    -> GHSS Kottayam (KTM-2)  Malayalam  choice 1

    Not granted
      T09  Shiny George  stays at GHS Kalpetta (WYD-1)

Each teacher takes the post on the next line. The last one takes the first one's post in a circle, and
a vacant post in a chain. `show --list out/june.json` prints the list as it stands at any later time.
`compare` takes the same two sheets as `issue`, prints only the counts, and saves nothing.

### The sheets
The sheets are UTF-8 CSV files with the columns below, and they may have other columns too.

| Sheet | Columns |
|-|-|
| Posts | `post` (an id), `school`, `subject`, `vacant` (`yes`, `no`, or blank for no) |
| Teachers | `teacher` (an id), `name`, `post` (held today), `subjects` (qualified in), `joined` (as in 2001-06-04), `wishes` (schools, first choice first) |

Separate subjects and wishes with semicolons. List **every** teacher, with blank wishes for those who
aren't asking to move. Each post has to be either held by a teacher or marked vacant, and the sheets are
refused if it's neither or both. Without a `vacant` column, no post is vacant. A joining date is refused
if its year is before 1950, or after the current year by the computer's clock, in UTC.

Some slips aren't noticed, so check the sheets for them yourself.
- A sheet that's cut short in its last row's wishes is accepted, and the wishes after the cut are lost.
- A cell under a blank heading is ignored.
- A comma in a teacher's subjects, or a semicolon in a post's subject, is part of the name.
- A misspelled name counts as a different one, since there's no official list of schools or subjects. A
  post at "GHSS Kolam" is at a school of its own, and a misspelled second subject counts for nothing.
- Nothing notices that a vacant post's row is missing, and that post isn't offered.
- A wrong joining date within the allowed years counts for seniority.

## Changing a list
These examples go on from the one above.

**`withdraw`** keeps a teacher in their post. It cancels their whole circle, however large that is, or
in a chain their own move and those above it. Record a withdrawal even if the teacher has no move, so
that they won't be offered one.

    $ out/transfers withdraw T04 --list out/june.json
    This cancels 3 moves.
      T04  Suresh Menon   stays at GHSS Palakkad (PKD-1)  CANCELLED: T04 withdrew
      T05  Anitha Joseph  stays at GHSS Thrissur (TSR-2)  CANCELLED: T04 withdrew
      T06  Rahim Kutty    stays at GHSS Kannur (KNR-1)    CANCELLED: T04 withdrew
    After withdrawals: 5 granted, 3 cancelled.

**`reoffer`** runs both methods again, for the teachers who have a wish, have no move and haven't
withdrawn. It offers their own posts and every post that's empty once the standing moves are made, and
it changes no move that stands. It reads no sheet, so wishes, seniority and qualifications are as they
were at the issue. It saves the new moves, clears the cancelled rows out of the groups, and prints the
groups that gained a move. The issue counts as offer 1, and a later offer's rows end with its number.

    $ out/transfers reoffer --list out/june.json
    Offer 2: 3 requests
    Method                    Granted  First choices
    Direct swaps (old)              2              1
    Circles and chains (new)        2              1
    The new list stands.
    In all: 7 granted.

    Group 4: a swap
      T05  Anitha Joseph  GHSS Thrissur (TSR-2)  -> GHSS Kannur (KNR-1)    Physical Science  choice 2  offer 2
      T06  Rahim Kutty    GHSS Kannur (KNR-1)    -> GHSS Thrissur (TSR-2)  Physical Science  choice 1  offer 2

You can run it as often as you like. If it grants nothing, that doesn't count as an offer, and the file
stays as it was, with its cancelled rows.

**`reinstate`** takes back a withdrawal that was entered by mistake, and prints the moves that it
restores. Each has the post and the offer number that it had. Another withdrawal holds a move back only
while the move is that teacher's own, or can't be made unless they move. That's so whichever of the two
teachers withdrew first, except that a withdrawal that's taken back straight away just leaves the list
as it was.

    $ out/transfers reinstate T04 --list out/june.json
    The withdrawal of T04 (Suresh Menon) is taken back.
    This restores 1 move.
      T04  Suresh Menon  GHSS Palakkad (PKD-1)  -> GHSS Kollam (KLM-2)  Physical Science  choice 1
    In all: 8 granted.

It's best to reinstate before the next `reoffer`, because no standing move is ever undone. A move is
lost if its post has since gone to somebody else, or its teacher has another move, as T05 and T06 have
here. So the order of two reinstatements can decide who moves. `reinstate` prints the same for a lost
move as for no move. If a lost move's post is freed later, only a further offer can give it out.

## Exit codes and speed
| Code | What it means |
|-|-|
| 1 | A sheet, a list or a teacher's id has a mistake, or the command was refused. That includes reinstating a teacher who hasn't withdrawn. |
| 2 | The command line is wrong, or a file can't be read or written. |
| 3 | A method's answer can't be used. |
| 4 | The output was lost. The list, or the change to it, has still been saved. |
| 101 | The program crashed. That happens if the Python process is killed during `reoffer`, and the list is then unchanged. |

Issuing a list for a made-up network of 20,000 teachers takes a second or two, and for one of 200,000
it takes 10 to 40 seconds. An offer after a few withdrawals takes about a third as long, and a
reinstatement about a tenth.

## Lists from earlier versions
A list that an earlier version saved still opens, and reads as it did. That's only tested, and the
proofs don't cover what an earlier version did.

- **A version without `reoffer`** recorded no withdrawal by a teacher who had no move left, and may have
  given away an occupied post. So `reoffer` refuses a list that it issued, even after further
  withdrawals, and exits with 1. The other commands work, but `reinstate` can bring back that teacher's
  move, or the move into that post, so check the rows that it prints.
- **A version without `reinstate`** kept no record of the moves that an offer cleared out. If it made a
  list's latest offer, the list counts as keeping the issue's cancelled moves, and those can be
  restored. A later offer's move that it cleared out can't be.
- **Some versions didn't record which withdrawals are recent** (NOTES.md says what that means). In their
  lists only the last withdrawal counts as recent. Even that one doesn't if a cleared move depends on it
  alone, or if nothing is cancelled and the latest offer's counts show no change since. So the rule on
  being reinstated straight away is proved only if today's version recorded the withdrawal.
- **Some versions told apart spellings that now match.** A list that was saved with two such spellings
  keeps them as two schools or subjects, even in later offers. An id that's typed exactly as it's
  printed names that teacher.

You can't always go back to an earlier version. One without `reoffer` can't open a list that today's
issued. One that didn't record recent withdrawals can't open a list with a later offer, once today's
has added an offer or changed its withdrawals.

## What's proved, checked and tested
### Checked on every run
A list is refused unless nobody moves to a school that they didn't request, no post has two teachers,
and everyone is qualified for their post. "Qualified" means what the Python module said when the list
was issued. The check runs on both methods' lists at the issue and at each offer, on any list that's
read from a file, and on one that regains moves which had been cleared out. It's proved to accept a list
just if those three rules hold, both before and after its moves. In a later offer, the same check
refuses a method's list if it moves anyone who takes no part.

### Proved
- **The check is about the real roster.** Each row of the sheets is one post or one teacher, who has
  the post and the wishes that the row names. Ranking neither adds nor drops a teacher, and each keeps
  their own post and wishes. The old module's answers are applied to the teachers that they were about.
- **The check's three rules go on holding** for the whole list, after any run of offers, withdrawals and
  reinstatements.
- **No occupied post is given away.** Whoever moves goes to a post whose row says that it's vacant, or
  whose holder moves out. That stays so after any offers, withdrawals and reinstatements. No teacher's
  row holds a post that's marked vacant.
- **Nobody is ranked by an impossible date.** The old module is never asked to rank or pair a teacher
  from the sheets whose joining year is outside those allowed. A later offer gives it no joining dates.
- **Names aren't confused.** Spellings that count as the same are one school or one subject among the
  posts, and no two teachers have the same id.
- **The better method wins.** A new list starts as the old method's if that grants more requests, and
  otherwise as the new method's.
- **A withdrawal cancels just what depends on it.** The moves that stand are always those in the groups,
  less exactly the ones that depend on a teacher who has withdrawn. Each cancelled move is put down to
  the first withdrawal that it depends on. Every withdrawal is recorded, and that teacher is in their
  own post until they're reinstated. A withdrawal leaves the list only when `reinstate` names that
  teacher.
- **A reinstatement disturbs nobody.** It removes just that withdrawal, changes no standing move and
  adds no offer. Withdrawing and being reinstated straight away leaves the same moves, groups, offers
  and withdrawals. If a list keeps no moves that were cleared out, or records the withdrawal as recent,
  `reinstate` restores just the cancelled rows that depend on no other withdrawal.
- **An offer disturbs nobody.** Both methods are given the wishes of just those who take part. What's
  added is the old method's moves if it grants more, and otherwise the new method's. If they pass the
  check, no standing move changes, and nobody who withdrew moves. An offer that grants nothing or fails
  leaves the list as it was, and a list from a version without `reoffer` gets none.
- **Each command saves what it should.** A list reads back as it was saved, with its offers and
  withdrawals. `issue` saves the list that it worked out. `withdraw` saves the list that it read, with
  every earlier offer and withdrawal and with the teacher that it names staying. `reoffer` saves the
  list that it read, with every withdrawal and standing move, and with the winning method's moves added.
  `reinstate` saves the list that it read, with every standing move and every withdrawal but the one
  that it names. None prints its answer until the save has succeeded, and nothing else writes a file.
- **Groups are whole.** Every move is in exactly one group, which is a whole circle or a whole chain,
  and no group waits for another. Shortening the groups changes nobody's school or subject.

### Where the proofs stop
- They begin at a sheet's rows. Splitting a file into rows and a cell into wishes, reading a teacher's
  subjects, that a missing `vacant` column reads as blank, and which spellings count as the same are
  only tested.
- They take the office's word for a vacancy. If a post is wrongly marked vacant and its teacher's row is
  missing too, it can be given away.
- They end before the text that's printed, and at the standard library's calls that save a file.
- They don't say that a fair roster is accepted, or that a command ends without a crash.
- They check a saved list against the roster that's in its file, which has no checksum or signature. So
  whoever can write the file can change it, and an edit that keeps the rules isn't noticed. Such an edit
  could delete a withdrawal, add a wish or change an offer's counts.

### Only tested
- The old module's eligibility, ranking and swaps are compared with models on drawn networks, through
  the same calls that the command makes. A test shows that it pairs teachers in a later offer as it
  does from the sheets.
- Tests show that fair sheets are accepted, that mistakes are refused, and that no move depends on how
  a post, a school or a subject is typed.
- The search should respect seniority and find each teacher's best school. It's compared with trying
  every arrangement on 2,000 small networks, and with a second model on 360 of up to 138 posts. Its time
  is limited on twelve shapes of network, each with 16,000 posts in one subject.
- Tests show that groups are as short as NOTES.md says and in its order, and that the printed lines and
  counts are right.
- An offer should give the schools and counts that a second list would, from sheets cut down by hand to
  those who take part. That, the groups' numbers and what `show` and `reoffer` print are compared with a
  model on 300 runs of offers and withdrawals.
- Which moves are restored once they've been cleared out, the group and offer numbers of any restored
  move, and what `reinstate` prints are compared with the model on 300 more runs.
- Another 400 runs are watched at each step, with no model. Once a withdrawal is taken back, no move
  that it cancelled is left out if its post is empty and its teacher is free to take it. The last count
  in `show` is the number of moves that stand.
- Tests show that no id or name puts a control character in a printed list or notice, and that the clock
  changes no list.
- Simulations show that a save survives crashes, disk faults and commands that run at once.

## Working on it
NOTES.md has the rules that must always hold, and the smaller ones that aren't given here. The command
is src/main.stet, and the tests of each command are in src/commands/. A list and all that's done to it
are in src/transfer_list.stet and src/transfer_list/.

`stet prove --thorough` proves the claims, and `stet test --thorough --scripts` runs the tests, which
include this page's examples. They leave out slow/crowded.py, which times the search on 40,000 posts.
Run that in an empty folder, with `PROGRAM` set to the built program.
