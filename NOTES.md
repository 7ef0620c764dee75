# Notes

## Open questions
- If a cascade would carry a taken key into another table that has it too, does that row block as well? Say that person 1's key is changed to 2, and passports 1 and 2 have keys that link to their persons. The ticket names just "the row that has it", so only person 2's key blocks, and a student who also names passport 2's is marked wrong.

## Rules that must always hold
1. A blocked edit leaves every row of my copy exactly as it was.
2. A successful edit leaves no dangling reference.
3. Each deleted row is reported once, even when links form a cycle.
4. No row is deleted without a chain of cascades that leads back to my edit.
5. Nobody else's edits touch my copy, and no other student sees my work.
6. My prediction is marked correct only if it's what happened, and each attempt counts once. If I name every cell that blocks an edit, and nothing else, I'm marked correct.
7. If I expect a link to delete a row that it leaves alone, my assistant sees that against its kind, unless it follows from another of my mistakes.
8. A correct prediction never counts against me.
9. A mistake of mine is only excused by one that began somewhere else, never by mistakes that just lead back to it.
10. The order in which an exercise lists its tables, columns and rows never changes my verdicts.
11. I get one answer to each question, however many I send at once, and none is added once the instructor has been told that the assignment is closed.
12. My answer is marked on just the rows that the assignment showed with my revision, which are the same as every other student's. It leaves my copy exactly as it was.
13. Results count each student's answer exactly once, and no student sees another's answers or results.
14. A correction changes only the cell that I named, and a refused one changes nothing.
15. No correction leaves a starting row pointing at a row that isn't there.
16. A correction never touches a copy that I've edited, or an attempt that I've already made.
17. Once my copy has shown a correction, it never slips back to the uncorrected rows.

## Other rules
- An exercise has 1 to 20 tables, up to 16 columns in each, and up to 200 rows in all. A name has up to 63 bytes. A value is an integer, a text of up to 200 bytes or null, and `1` isn't `"1"`. No text may have a NUL in it. A column that a row leaves out is null.
- An exercise or an attempt may be up to 8 MB of JSON, which is room for any valid one, however its text is escaped. A larger one gets 413.
- An exercise can't be removed, and only a correction changes it. Its title, tables, columns, keys and links' actions never change.
- A table has one key column, and a link points at that. The key may be a link too, so a key change can travel down a chain.
- A link blocks only if it would be left dangling, like SQL's deferred NO ACTION and unlike RESTRICT. So it doesn't stop an edit that also deletes its own row.
- A student's practice edits add up. Each starts from what the last one left, until the student resets the copy.
- A key can't be empty, so a link in a key column can't be `set_null`.
- A key change is also blocked if the new key is taken, and that hides nothing. The blockers are then the key cell of the row that has it, and every `block` link that would stop the change if the key were free. If the key is a link that would point at no row, the blocker is the edited row's own key cell.
- The explanation of a blocked edit also says what would have happened. Its `effects` are only the blockers.
- These get 400, and aren't recorded: an edit of a row that isn't there, a change to the same key, and a prediction that names no real row or column, names one twice, or mixes `blocks` with changes.
- A mistake counts where it began. A student who misses a cascade isn't also marked down for the links behind it.
- If a prediction lists blockers, one that it misses is excused only if every chain of cascades from the edit to the row that it points at passes through, or ends at, a row where the student named a blocker that counts against the cascade into that row. A blocker that's named in the edited row excuses nothing.
- An attempt counts at most once for each kind of link. Expecting a link to act when it doesn't counts against its kind, unless another entry wrongly expects its target to go or to get another key. Naming or missing a taken key as a blocker counts against no kind, even if that key is a link, and the edit doesn't count as touching its row. A key that would point at no row doesn't test its own link. In both cases the other links are judged as usual. A recorded attempt keeps its verdicts.
- A wrong entry for a link that acts counts, even if another mistake could explain it. So a row that should have a link emptied, and is expected to go along with a wrongly deleted row, counts against `set_null`.
- If a cascade deletes a row, or would, an entry that names one of its other links counts against that link's kind. It's excused only if it says `emptied` of a link that would have been emptied had the row stayed. An entry that names a plain column of that row counts against the cascade.
- Naming a `block` link as a blocker, when its own row is deleted too, counts against `block`, and not against the cascade that deletes the row.
- If a prediction says `deleted` of a row that the edit doesn't touch, and wouldn't if it weren't blocked, the first of these that fits applies:
  1. A row that the edit deletes, or would, points at it. The student read that link backward, and it counts against that link's kind.
  2. It points at another row that the student wrongly expects to be deleted. That follows from the other mistake, and adds nothing, unless it's in a cycle that has no cause.
  3. It counts against the kind of each of its link columns, even an empty one, that leads to a table in which the edit deletes a row or changes a key, or would. If it has none, it counts against no kind.
- A cycle is two or more wrongly deleted rows that all lead to each other by their links, taken as large as it goes. It has a cause if one of its rows points at a wrongly deleted row outside it, is touched by the edit or would be, or was read backward. If it has none, each of its rows is judged by the third rule. Rows that point into it from outside are still excused.
- If keys that point at each other in a ring are all wrongly predicted `updated`, whatever the edit, each counts against its own link's kind, unless one of them was read backward. So does a key that points at its own row.
- If a prediction for a key change says `updated` of another row's key, on which no link acts or would, and a row that gets the new key, or would, points at that row by any link, the student read that link backward. The entry counts against the kind of each such link, and no other. This comes before any other rule for the entry.
- A reset keeps the student's attempts. Each student has 1,000 practice attempts at each exercise, and then gets 409. Answers don't count toward those, and that cap never refuses one.
- Staff can practice on copies of their own, and aren't listed among the students. They see students' attempts, but have no route to a student's copy.
- A filter with an empty value, as in `GET /attempts?assignment_id=`, filters nothing. Only that route refuses a query name that it doesn't know.
- A request that's already under way when its token is replaced may still go through.
- `ADMIN_TOKEN` signs in as account 1 until that setting changes, even if the account is also handed a token.

### Assignments
- An assignment has 1 to 50 different questions, each an edit of the exercise's starting rows. A blocked edit is a fair question. The 400 for an invalid or repeated one names it by its place in the JSON, so `questions[0]` is question 1.
- An assignment's questions never change, and it can't be removed or reopened.
- An answer is refused for the first of these that applies: an unknown assignment or question (404), `already_answered`, `closed`, `rows_changed`, and a prediction that doesn't fit the assignment's rows (400). A refusal uses nothing up. A retry under the same `idempotency-key` gets its first reply, even after closing.
- A `revision` that isn't an integer gets 400, even `null`. Any integer but the assignment's gets `rows_changed`, even if later corrections put the rows back as they were.
- Closing waits for the answers that are being marked, and those count.
- A student's practice gets `answer_first` while they have an unanswered question in any open assignment on that exercise. That comes before `too_many_attempts`, and before a 400 for an edit or a prediction that doesn't fit their copy.
- Staff may always practice. They get one answer to each question too, but appear in no results.
- Results cover every student, even one who was added after the assignment closed, and count only that assignment's answers.
- The summary counts the effects that each answer's `mark` lists. So a student who lists a blocked edit itself adds it to `unexpected`.
- In results, kinds of link that tie are in alphabetical order of event and then action. Effects that tie are in the order of their JSON's bytes, so by table and then key, with 10 before 9.

### Corrections
- A correction sets one cell of the starting rows. One that names a key column is refused, even if that's a link too, or already has the value.
- Giving a cell the value that it has changes nothing, so `null` leaves out a column that was left out.
- Corrections to one exercise take turns, so they add up.
- A copy shows a correction at once, unless an edit has succeeded on it since it was last reset, even one that a later edit undid. A correction waits for the practice that's under way at its exercise, and later practice waits for it.
- Once a student has answered an assignment, all of its questions stay on the rows that their answer was marked on. A correction waits for the answers that are being marked, and those count.
- Closing an assignment doesn't stop it from following corrections. Rows that have been kept stay kept, even if no student has answered.
