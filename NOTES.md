# Notes

## Rules that must always hold
1. I'm never moved to a school that I didn't request. If I'm not moved, I keep my own post.
2. No post holds two teachers, and whoever holds it is qualified for its subject.
3. If I withdraw, I keep my post, and every move that depended on mine is cancelled, whichever offer made it. No other move changes.
4. The old list stands if it grants more requests, so neither the issue nor a later offer grants fewer than swaps would.
5. In the new method, I miss a school only if there's no way to get me there without a senior teacher doing worse. A later offer applies this to the teachers who take part and the posts on offer.
6. A group can move without waiting for any other group, and every move is in exactly one group.
7. An issued list is never lost, and a withdrawal that was confirmed leaves it only when `reinstate` names that teacher. A list that an earlier version issued reads as it did, with its withdrawals.
8. In a new list, I'm only moved into a post that the office declared vacant, or whose holder moves out in that list.
9. No teacher is ranked by a joining date whose year is before 1950, or after the current year in UTC. The clock decides nothing else.
10. An offer never changes or cancels a move that stands, even if a school that its teacher prefers now goes to a junior.
11. Once I've withdrawn, nothing moves me until I'm reinstated, even if I had no move when I withdrew.
12. If I withdraw and am reinstated straight away, the list shows just as it did before I withdrew.
13. Once a withdrawal is taken back, no move that it cancelled is left out if that move's post is empty, and its teacher has no other move and hasn't withdrawn.
14. A reinstatement never changes or cancels a move that stands. So a mistaken withdrawal never outranks a later offer, or a move that an earlier reinstatement restored.
15. The last count of granted requests that `show` prints for the list as a whole is the number of moves that stand.

## Other rules
These are the ones that neither SPEC.md nor README.md gives.

### The network's rules, from legacy/teacher_swaps.py
- A teacher is eligible for a post in any of their subjects, whichever they teach now. Physics or Chemistry also covers Physical Science, Botany or Zoology covers Natural Science, and History, Geography, Economics or Political Science covers Social Science.
- The earlier joining date is senior. A tie goes to the id that sorts first as text, in the case that it's typed in, so T10 is before T2, and both are before t1.
- The old method takes teachers by seniority, and swaps each with the most senior willing colleague at their best school that has one.

### Sheets
- Ids, schools, subjects, column names and the `vacant` column's yes and no match whatever their case, the spaces around them, how many spaces are between their words, and any invisible marks. So do straight apostrophes and both curly ones, and the old and new encodings of Malayalam's chillus and of ന്റ.
- A school or a subject is printed as it's first typed in the sheet of posts. A subject or a teacher's id loses any extra spaces and invisible marks.
- A sheet is refused for a repeated id or column name (even of a column that isn't used), a post with two holders, an unknown post, a teacher who isn't qualified for the post that they hold, or a wish that's repeated, unknown or for the teacher's own school. So nobody changes posts within their own school. A wish for a school with no suitable post just isn't granted.
- A mistake in a row, even an unqualified holder, is reported before any missing teacher. The message about missing teachers counts their posts, and names the first ten in the sheet's order.

### Groups
- Where a school has several posts in one subject, the new method chooses among them to shorten groups: no group has two moves to the same school and subject, and nobody waits for a colleague while such a post stays vacant throughout. A teacher may still wait while a post in their other subject is vacant there.
- A later offer shortens groups only among its own moves, and a reinstatement shortens none, so a group may have two moves to the same school and subject from different offers. An offer takes a post that nobody held at issue before an equal one that somebody leaves, and has no preference among the latter.
- Groups are numbered by their most senior teachers, and keep their numbers. A new or restored move to a post that somebody leaves joins that teacher's group, at the top. Other new groups are numbered on from the highest number ever used. A group that comes back has the number that its last row had, or a new one if that's in use, as it can be once a circle is made of moves from two offers.
- A cancelled move keeps its row, marked with who withdrew, until it's restored or cleared out. Besides an offer, a reinstatement clears out a group's cancelled rows if a restored move needs the teacher or the post of one of them. A group with no row left disappears, and its number is never used for another group.

### Withdrawing and reinstating
- A second withdrawal by the same teacher succeeds and changes nothing. A teacher who's reinstated counts as not having withdrawn, so they take part in later offers and may withdraw again.
- A withdrawal is recent until there's an offer, or one that isn't recent is taken back. Taking back a recent one restores only moves that still have rows, as if it had never been made, even if a cleared move could now be made too.
- `reinstate` runs no method. It tries the cancelled moves that were waiting for that teacher, and any whose own group has no withdrawal left that they depended on. A move is waiting for a teacher if it depended on them in its group, or if its post would be freed by a move that's waiting for them, from any offer.
- A move is restored only if its teacher has no standing move, and its post is empty or is left by another restored move, from any offer. Otherwise it's kept while it's waiting for a teacher who has withdrawn, and then it's lost.
- If two moves to restore have the same teacher or post, one that depended on no remaining withdrawal comes first. Then comes one that still has a row in a group, and then the one that was cleared out last. The moves that free a post for it share its turn.
- A copy of a list's file, or a hard link to it, doesn't get later withdrawals.

### What `show` prints
- It gives each offer's counts and total as first printed. "After withdrawals" then counts every standing move as granted, and the cancelled rows as cancelled. If there are no such rows it's left out, and "After reinstatements" gives the number of standing moves if that differs from the latest offer's total.
- "Not granted" has everyone with a wish and no row in a group. The row of a teacher who withdrew ends with WITHDRAWN, unless it names them as the cause. A teacher with no wish has no row, even if they withdrew.
