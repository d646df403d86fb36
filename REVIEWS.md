# Reviews

## 2027-01-07, at 81d09ca
Two bugs, neither of which puts two teachers in a post or changes a move that stands.

**Tried, on the built program.**
- About 200 drawn runs of 36 offers, withdrawals and reinstatements, a third of them begun by the
  build before `reinstate`. The schools were compared with a separate model of seniority. Standing
  moves, offer and group numbers, and taking a withdrawal straight back were checked too.
- Lists from three earlier builds. Seven commands at once on one list, 15 times. A list that's cut
  short, reached through a link or piped in, and output to a full disk.
- Sheets that are empty, doubled or cut short, or have a byte-order mark, CR LF, blank rows and
  columns, stray commas and quotes, or other forms of date.
- 200,000 posts: `issue` took 21 to 33 s. With 1,400 withdrawals `reoffer` took 11 s, and the other
  commands under 3 s. 20,000 posts with 60 subjects, 60 wishes or ten huge schools took under 5 s.

### Bug 1: `reinstate` drops a move for good, though it has just freed that move's post
    post,school,subject,vacant
    A1,A,Maths,
    B1,B,Maths,
    C1,C,Maths,
    D1,D,Maths,
    E1,E,Maths,
    F1,F,Maths,
    X1,X,Maths,yes
    Y1,Y,Maths,yes

    teacher,name,post,subjects,joined,wishes
    T1,Anu,A1,Maths,2001-06-01,X
    T2,Biju,B1,Maths,2002-06-01,A;Y
    T3,Chitra,C1,Maths,2003-06-01,B
    T4,Deepa,D1,Maths,2004-06-01,F;C
    T5,Elsy,E1,Maths,2005-06-01,D;Y
    T6,Faisal,F1,Maths,2006-06-01,E

Run `issue`, `withdraw T6`, `withdraw T1`, `reoffer`, `withdraw T2`, `reoffer`, `reinstate T1` and
`reinstate T2`. Offer 2 sends T4 to C1, and T2's withdrawal cancels that.

**Right answer:** `reinstate T2` restores three moves, T4 to C1 (offer 2), T3 to B1 and T2 to A1, and
prints `In all: 5 granted.` The ticket restores the moves that the withdrawal cancelled. NOTES.md
gives one up only if its teacher has a standing move, or its post is neither empty nor "left by
another restored move". T4 has no move and hasn't withdrawn, and T3's restored move leaves C1.

**What it did:** it restored T3 and T2, and printed `In all: 4 granted.` C1 is left empty, and T4 is
under "Not granted". She has to compete for C1 again in a further offer.

### Bug 2 (minor): `reinstate` prints a name's control characters as they are
In sample/teachers.csv, make T01's name a quoted cell of `Latha`, a line break, the escape character
and `[2JNair`. Run `issue`, `withdraw T01` and `reinstate T01`. A spreadsheet's cell can easily
have a line break.

**Right answer:** the ticket's first line is one line, with the name as every row prints it, where
each control character is replaced by U+FFFD.

**What it did:** it broke `The withdrawal of T01 (Latha` across two lines, and wrote the escape
sequence that clears a terminal's screen. The rows below were right.

### For the owner to decide
Each of these was seen, exits with 0 and gives no warning.
1. **A teacher who withdrew can be moved, on a list from before `reoffer`.** With that build
   (f57b102), issue the sample, and withdraw T02 and then T01. It doesn't record T01, whose move was
   already cancelled. Today's `reinstate T02` sends T01 to Thrissur, against rule 11 in NOTES.md, and
   the file can't tell it otherwise. On a list from before vacancies were declared (db9ac29), it likewise
   restores a move into a post whose holder's row was missing. `reoffer` refuses such lists for these
   very reasons. Should `reinstate` warn the clerk?
2. **A lost move looks like no move.** T1 and the junior T2 both ask for one vacancy. After
   `withdraw T1` and `reoffer`, `reinstate T1` prints `No move is restored.`, just as for a teacher who
   never had one. The moves behind it are lost too, and stay lost if the post is freed again. NOTES.md
   asks who should have the post. Should the clerk at least be told which moves were lost?
3. **A move that the build before `reinstate` cleared out may be lost, with its post still empty.**
   With bug 1's sheets and that build (57ca6f4), run `issue`, `withdraw T6`, `reoffer`, `withdraw T4`
   and `reoffer`. Today's `reinstate T4` prints `No move is restored.` If today's build makes the
   list, it restores T4 to C1. NOTES.md states this limit, but the command doesn't.
4. **A sheet of teachers that's cut short in its last row's wishes is accepted.** The wishes after the
   cut are lost. Where `GHSS Kollam West` was cut to `GHSS Kollam`, which was also a school, the teacher
   was moved there. The only sign is a missing final line break, which a whole sheet may lack too.

## 2027-01-07, second review, at 50c2f90
Two more bugs. Neither puts two teachers in a post or changes a move that stands. The code is as it
was at the first review, so that review's bugs are still open.

**Tried, on the built program.**
- 360 drawn runs of 16 commands on 4 to 8 teachers, checked without a model of NOTES.md's rules. They
  looked for a move that's left out though its post is empty, for changed numbers, and for a
  difference when two reinstatements change places.
- Malayalam ids and names with joiners, NUL, emoji, quotation marks, and ids such as `-1`, `007`,
  `help` and `null`. Exchanged sheets, a repeated header, CR line ends and sheets from pipes.
- A `reoffer` that's stopped by four signals at four moments, that loses its Python process, or whose
  list is replaced, overwritten or removed meanwhile. A limit on file size, a list's mode and owner,
  a dangling link, closed streams, and Python files and settings in the caller's environment.
- Seven shapes of 100,000 posts, among them rings, a grid, a one-way drift and teachers with two
  subjects, and one circle of 50,000. `issue` took at most 20 s, and the other commands 3 s.

### Bug 1: a withdrawal that cancels nothing stops `reinstate` from restoring another teacher's move
    post,school,subject,vacant
    A1,A,Maths,
    B1,B,Maths,
    C1,C,Maths,
    D1,D,Maths,
    X1,X,Maths,yes

    teacher,name,post,subjects,joined,wishes
    T1,Anu,A1,Maths,2001-06-01,B
    T2,Biju,B1,Maths,2002-06-01,C;X
    T3,Chitra,C1,Maths,2003-06-01,D
    T4,Deepa,D1,Maths,2004-06-01,A

Run `issue`, `withdraw T1`, `reoffer`, `withdraw T3` and `reinstate T1`. The issue is a circle of four,
which T1's withdrawal cancels. Offer 2 sends T2 to X1, which leaves B1 empty. T3's withdrawal prints
`That teacher has no move to cancel.`

**Right answer:** `reinstate T1` restores T4 to A1 and T1 to B1, and prints `In all: 3 granted.` The
ticket restores the moves that the withdrawal cancelled, and README.md holds one back only "while it
depends on another withdrawal". These two depend on T2's standing move to X1, which needs nothing of
T3. With the last two commands exchanged, the program agrees: T3's withdrawal leaves both standing.

**What it did:** it printed `No move is restored.` and `In all: 1 granted.` B1 stays empty, and T1 and
T4 are under "Not granted". They get their moves only if T3 is reinstated too, or by competing in a
further offer. This takes just one mistaken withdrawal and one offer.

### Bug 2 (minor): an opening curly apostrophe doesn't match a straight one
    post,school,subject,vacant
    A1,A,Maths,
    B1,GHSS 'West',English,yes
    B2,GHSS ‘West’,Maths,yes

    teacher,name,post,subjects,joined,wishes
    T1,Anu,A1,Maths,2001-06-01,GHSS 'West'

Run `issue`. The marks in B2's row are U+2018 and U+2019, the pair that autocorrect makes.

**Right answer:** T1 moves to B2, since NOTES.md says that straight and curly apostrophes match. She
does if both marks are U+2019.

**What it did:** it took them for two schools, put T1 under "Not granted" and exited with 0.

### For the owner to decide
Each of these was seen. The first five exit with 0 and give no warning.
1. **`show` can end its counts with a total that's out of date.** Issue the sample, and run
   `withdraw T02`, `withdraw T04`, `reoffer`, `reinstate T02` and `reinstate T04`. The last total in
   `show` is `In all: 4 granted.`, above eight standing moves. This ticket says that `show` counts
   restored moves as granted. The one before keeps each total as first printed, and leaves out "After
   withdrawals" when nothing is cancelled. Should `show` print how many moves stand now?
2. **The order of two reinstatements decides who moves.** T1 asks for the vacant X, and the junior T2
   for T1's school and then X. Run `issue`, `withdraw T1`, `reoffer` and `withdraw T2`. Reinstating T1
   and then T2 gives both their first choices. Reinstating T2 and then T1 gives X to T2, and T1's move
   is lost for good. Should the clerk be warned, or seniority decide?
3. **A restored move can change its group's number,** as in bug 1 with the last two commands exchanged,
   where moves from group 1 come back in group 2. NOTES.md allows it, but the ticket and README.md say
   that the number is kept. `reinstate` prints no group number, so nobody is told.
4. **A cell under a blank heading is ignored.** If a clerk types a second wish in the cell to the right
   of `wishes`, a spreadsheet saves it in a column with no name. The teacher was "Not granted" while
   that school had a vacancy for her. Should such a cell be refused?
5. **A vacancy can go unoffered, or to a junior, by a slip in a sheet.** Nothing misses a vacant post
   whose row is lost, and nobody qualifies for one in `Physics;Chemistry`. A senior with the subjects
   `Maths;Physics, Chemistry` lost a Physical Science post to a junior. The owner has already accepted
   misspelled names. Should a separator inside a subject be refused?
6. **If the Python process is killed,** as it could be when memory runs out, `reoffer` panics with a
   trace and exits with 101, which README.md doesn't list. The list is left as it was.
