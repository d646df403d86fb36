# Notes

## Rules that must always hold
1. I'm never moved to a school that I didn't request. If I'm not moved, I keep my own post.
2. No post holds two teachers, and whoever holds it is qualified for its subject.
3. If I withdraw, I keep my post, and every move that depended on mine is cancelled, whichever offer made it. No other move changes.
4. The old list stands if it grants more requests, so neither the issue nor a later offer grants fewer than swaps would.
5. In the new method, I miss a school only if there's no way to get me there without a senior teacher doing worse. A later offer applies this to the teachers who take part and the posts on offer.
6. A group can move without waiting for any other group, and every move is in exactly one group.
7. An issued list is never lost, and a withdrawal that was confirmed leaves it only when `reinstate` names that teacher. A list that an earlier version issued reads as it did, with its withdrawals.
8. In a new list, I'm only moved into a post that the office declared vacant, or whose holder moves out in that list.
9. No teacher is ranked by a joining date whose year is before 1950, or after the current year in UTC. The clock decides nothing else.
10. An offer never changes or cancels a move that stands, even if a school that its teacher prefers now goes to a junior.
11. Once I've withdrawn, nothing moves me until I'm reinstated, even if I had no move when I withdrew.
12. If I withdraw and am reinstated straight away, the list shows just as it did before I withdrew.
13. Once a withdrawal is taken back, no move that it cancelled is left out if that move's post is empty, and its teacher has no other move and hasn't withdrawn.
14. A reinstatement never changes or cancels a move that stands. So a mistaken withdrawal never outranks a later offer, or a move that an earlier reinstatement restored.
15. The last count of granted requests that `show` prints for the list as a whole is the number of moves that stand.

## Other rules
- A request is one teacher with at least one wish. It's granted if they move to any school that they listed.
- Seniority comes before the number of requests granted. A senior teacher gets their best possible school even if two juniors then miss out, which is how the old list can grant more.
- The old module's rules, in legacy/teacher_swaps.py, are the network's. The next three lines give them.
- A teacher is eligible for a post in one of their subjects. Physics or Chemistry also covers Physical Science, Botany or Zoology covers Natural Science, and History, Geography, Economics or Political Science covers Social Science.
- The earlier joining date is senior. A tie goes to the id that sorts first as text, in the case that it's typed in, so T10 is before T2, and both are before t1.
- The old module takes teachers by seniority, and swaps each with the most senior willing colleague at their best school that has one.
- Ids, schools, subjects, column names and the `vacant` column's yes and no match whatever their case, the spaces around them, how many spaces are between their words, and any invisible marks. So do straight apostrophes and both curly ones, and the old and new encodings of Malayalam's chillus and of ന്റ. If a list was saved with two such spellings, they stay two schools or subjects in it, even in later offers, and an id that's typed exactly as it's printed names that teacher.
- A school or a subject is printed as it's first typed in the sheet of posts. A subject or a teacher's id loses any extra spaces and invisible marks.
- There's no official list of schools or subjects, so any name in the sheet of posts is one. A post at "GHSS Kolam" is at a school of its own, and a teacher's misspelled second subject counts for nothing.
- A sheet is refused for a repeated id or column name (even of a column that isn't used), a post with two holders, an unknown post, a teacher who isn't qualified for the post that they hold, or a wish that's repeated, unknown or for the teacher's own school. A wish for a school with no suitable post just isn't granted.
- A mistake in a row, even an unqualified holder, is reported before any missing teacher. The message about missing teachers counts their posts, and names the first ten in the sheet's order.
- A teacher may move to a post in another of their subjects. Nobody changes posts within their own school.
- Where a school has several posts in one subject, the new method chooses among them to shorten groups: no group has two moves to the same school and subject, and nobody waits for a colleague while such a post stays vacant throughout.
- A later offer shortens groups only among its own moves, and a reinstatement shortens none, so a group may have two moves to the same school and subject from different offers. It takes a post that nobody held at issue before an equal one that somebody leaves. Among posts that somebody leaves, it has no preference.
- Only posts in the same subject are exchanged to shorten groups. So a teacher may wait for a colleague while a post in their other subject is vacant at that school.
- A circle has no largest size, so in a large network one withdrawal can cancel many moves.
- Groups are numbered by their most senior teachers, and keep their numbers after withdrawals and offers. A cancelled move stays in its group, marked with who withdrew, until it's restored or the next offer clears it out. A group with no move left then disappears, and its number is never used for another group.
- New moves that lead to a post which a standing move leaves join that move's group, at the top. Other new groups are numbered on from the highest number ever used.
- A withdrawal from a chain cancels only that move and those behind it. The moves nearer the vacancy stand.
- The methods are compared at the issue, which is offer 1, and at each later offer. A withdrawal by itself offers nothing to anyone.
- A later offer is for the teachers who have a wish, have no standing move and haven't withdrawn, or have been reinstated. The posts on offer are their own, and those that are empty once the standing moves are made. Wishes, seniority and qualifications are as at issue.
- An offer that grants nothing doesn't count as one, and leaves the file as it was, with its cancelled rows.
- A withdrawal by a teacher who has no move, or no longer has one, is recorded too, even in a list that an earlier version issued. A second one by the same teacher succeeds and changes nothing.
- A teacher who's reinstated counts as not having withdrawn, and may withdraw again. `reinstate` runs no method, isn't an offer, and leaves each offer's counts and total as first printed.
- A cancelled move is restored with the post and offer number that it had. Another withdrawal holds it back only while it's that teacher's own move, or can't be made unless they move, whichever teacher withdrew first. A cancelled row is put down to the first withdrawal that it still depends on.
- `reinstate` tries the cancelled moves that were waiting for that teacher, and any whose own group has no withdrawal left that they depended on. A move is waiting for a teacher if it depended on them in its group, or if its post would be freed by a move that's waiting for them, from any offer.
- A move is restored only if its teacher has no standing move, and its post is empty or is left by another restored move, from any offer. Otherwise it's kept while it's waiting for a teacher who has withdrawn, and then it's lost. If somebody's withdrawal frees a lost move's post later, only a further offer can give it out.
- If two moves to restore have the same teacher or post, one that depended on no remaining withdrawal comes first. Then comes one that still has a row in a group, and then the one that was cleared out last. The moves that free a post for it share its turn.
- Taking back a recent withdrawal restores only rows, as if it had never been made. A withdrawal is recent until there's an offer, or one that isn't recent is taken back.
- An earlier version's list doesn't say which withdrawals are recent. Only its last one counts as recent, and not if a cleared move depends on that one alone, or if nothing is cancelled and the latest offer's counts show no change since.
- A restored move to a post that somebody leaves is in that teacher's group, and takes its number. A group that comes back has the number that its last row had, or a new one if that's in use, as it can be once a circle is made of moves from two offers.
- If a restored move needs the teacher or the post of a cancelled row, that group's cancelled rows are cleared out, as an offer would clear them.
- A version without `reinstate` kept no record of a later offer's move once another offer had cleared it out, so that move can't be restored. The issue's moves can be.
- "After withdrawals" counts every standing move as granted, and as cancelled only those since the latest offer. It's left out if there are none of those. "After reinstatements" then takes its place, if the number of standing moves differs from the latest offer's total.
- `show` gives each offer's counts and total as first printed. "Not granted" has everyone with a wish and no row in a group. The row of a teacher who withdrew ends with WITHDRAWN, unless it names them as the cause. A teacher with no wish has no row, even if they withdrew.
- `reoffer` refuses a list that a version without `reoffer` issued, even after further withdrawals, since it may lack withdrawals or have vacancies that nobody declared.
- `issue` never replaces a file, since that could erase withdrawals.
- A saved list has no checksum or signature, so whoever can write the file can change it. A copy or a hard link doesn't get later withdrawals.
