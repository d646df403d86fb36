# Notes

## Open questions about the spec
1. **Does a withdrawal cancel a whole vacancy chain?** A group "must move together", but a withdrawal cancels the moves that "depended on it". In a chain, the teachers nearer the vacancy don't depend on those behind them. So their moves stand, and only the moves behind the withdrawal are cancelled. In a circle, every move is.
2. **Are the methods compared again after a withdrawal?** No. They're compared once, when the list is issued, since switching lists later would change moves that had nothing to do with the withdrawal. To start over, clear that teacher's wishes and issue a new list.
3. **Does seniority come before the number of requests granted?** Yes, as the command "keeps ranking". A senior teacher gets their best possible school even if two juniors then miss out. That's how the old list can grant more.
4. **What if a teacher isn't qualified for the post that they hold today?** The roster is refused, since no list could promise a qualified teacher in that post.
5. **What are the old module's rules?** The spec names them without giving them, so those in legacy/teacher_swaps.py are our own. Check them against the network's rules before real use.
7. **Is there an official list of schools and subjects?** Today any name in the sheet of posts is one. So a post at "GHSS Kolam" is at a school of its own, and wishes for GHSS Kollam miss it. A teacher's misspelled second subject also counts for nothing. With a list, both could be refused.
9. **Is a seniority tie settled fairly?** Many teachers join on the same day, and the tie goes by id as text, so T10 is before T2. It could go by the id's number, or by a date of birth.
10. **Should circles have a largest size?** Today they have none. In a made-up network of 20,000 in one subject, a typical teacher's circle had about 40, so if 1% withdrew, a third of all moves would be cancelled. A limit would lessen that, but grant fewer requests.
11. **Must a saved list resist editing?** Today whoever can write the file can delete a withdrawal or add a wish unnoticed, and a copy or a hard link doesn't get later withdrawals. A checksum would catch slips, and only a signature would catch fraud.
12. **Should a teacher take a vacancy in their other subject, rather than wait for a colleague?** Today they may wait, and so lose the move if that colleague withdraws. Only posts in the same subject are exchanged to shorten groups.

## Rules that must always hold
1. I'm never moved to a school that I didn't request. If I'm not moved, I keep my own post.
2. No post holds two teachers, and whoever holds it is qualified for its subject.
3. If I withdraw, I keep my post, and every move that depended on mine is cancelled. No other move changes.
4. The old list stands if it grants more requests, so the list that's issued never grants fewer than swaps would.
5. In the new method, I miss a school only if there's no way to get me there without a senior teacher doing worse.
6. A group can move without waiting for any other group, and every move is in exactly one group.
7. An issued list, or a withdrawal that was confirmed, is never lost. A list that an earlier version issued reads as it did, with its withdrawals.
8. In a new list, I'm only moved into a post that the office declared vacant, or whose holder moves out in that list.
9. No teacher is ranked by a joining date whose year is before 1950, or after the current year in UTC. The clock decides nothing else.

## Other rules
- A request is one teacher with at least one wish. It's granted if they move to any school that they listed.
- A teacher is eligible for a post in one of their subjects. Physics or Chemistry also covers Physical Science, Botany or Zoology covers Natural Science, and History, Geography, Economics or Political Science covers Social Science.
- The earlier joining date is senior. A tie goes to the id that sorts first as text, in the case that it's typed in, so T10 is before T2, and both are before t1.
- The old module takes teachers by seniority, and swaps each with the most senior willing colleague at their best school that has one.
- Ids, schools, subjects, column names and the `vacant` column's yes and no match whatever their case, the spaces around them, how many spaces are between their words, and any invisible marks. So do straight and curly apostrophes, and the old and new encodings of Malayalam's chillus and of ന്റ.
- A school or a subject is printed as it's first typed in the sheet of posts. A subject or a teacher's id loses any extra spaces and invisible marks.
- A sheet is refused for a repeated id or column name (even of a column that isn't used), a post with two holders, an unknown post, or a wish that's repeated, unknown or for the teacher's own school. A wish for a school with no suitable post just isn't granted.
- A mistake in a row, even an unqualified holder, is reported before any missing teacher. The message about missing teachers counts their posts, and names the first ten in the sheet's order.
- A teacher may move to a post in another of their subjects. Nobody changes posts within their own school.
- Where a school has several posts in one subject, the new method chooses among them to shorten groups: no group has two moves to the same school and subject, and nobody waits for a colleague while such a post stays vacant throughout.
- Groups are numbered by their most senior teachers, and keep their numbers after withdrawals. A cancelled move stays in its group, marked with who withdrew.
- A withdrawal can't be undone, and a post that it frees isn't offered to anyone else. One by a teacher who has no move, or no longer has one, succeeds and changes nothing.
- `issue` never replaces a file, since that could erase withdrawals.
