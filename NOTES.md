# Notes

## Rules that must always hold
1. A blocked edit leaves every row of my copy exactly as it was.
2. No edit and no correction leaves a dangling reference.
3. Each deleted row is reported once, even when links form a cycle.
4. No row is deleted without a chain of cascades that leads back to my edit.
5. Nobody else's edits touch my copy, and no other student sees my work, my answers or my results.
6. My prediction is marked correct just if it's what happened. For a blocked edit, that's every cell that blocks it, and nothing else.
7. Each of my attempts counts exactly once, and so does each of my answers in its assignment's results.
8. A correct prediction never counts against me.
9. If I expect a link to delete a row that it leaves alone, my assistant sees that against its kind, unless it's excused. A mistake of mine is only excused by one that began somewhere else, never by mistakes that just lead back to it.
10. The order in which an exercise lists its tables, columns and rows never changes my verdicts.
11. I get one answer to each question, however many I send at once, and none is added once the instructor has been told that the assignment is closed.
12. My answer is marked on just the rows that the assignment showed with my revision, which are the same as every other student's. It leaves my copy exactly as it was.
13. A correction changes only the cell that it names, and a refused one changes nothing. It never touches a copy that I've edited, or an attempt that I've already made.
14. Once my copy has shown a correction, it never slips back to the uncorrected rows.

## Other rules

### Accounts
- `ADMIN_TOKEN` signs in as account 1 until that setting changes, even if the account is also handed a token.
- A request that's already under way when its token is replaced may still go through.
- Staff aren't listed among the students, and have no route to a student's copy.

### Exercises
- An exercise has 1 to 20 tables, up to 16 columns in each, and up to 200 rows in all. A name has up to 63 bytes. A value is an integer, a text of up to 200 bytes or null, and `1` isn't `"1"`. No text may have a NUL in it. A column that a row leaves out is null.
- An exercise or an attempt may be up to 8 MB of JSON, which is room for any valid one, however its text is escaped. A larger one gets 413.
- An exercise can't be removed, and only a correction changes it.
- A table has one key column, and a link points at that. The key may be a link too, so a key change can travel down a chain.
- A key can't be empty, so a link in a key column can't be `set_null`.

### Edits and practice
- A link blocks only if it would be left dangling, like SQL's deferred NO ACTION and unlike RESTRICT. So it doesn't stop an edit that also deletes its own row.
- If a new key is a link that would point at no row, the blocker is the edited row's own key cell.
- The explanation of a blocked edit also says what would have happened. Its `effects` are only the blockers, so the edit itself is `unexpected` if a prediction lists it.
- These get 400, and aren't recorded: an edit of a row that isn't there, a change to the same key, and a prediction that names no real row or column, names one twice, or mixes `blocks` with changes.
- A student's practice edits add up. Each starts from what the last one left, until the student resets the copy.
- Each student has 1,000 practice attempts at each exercise, and then gets 409 `too_many_attempts`. A reset removes none of them. Answers don't count toward that cap, and it never refuses one.
- `answer_first` comes before `too_many_attempts`, and before a 400 for an edit or a prediction that doesn't fit the copy.
- A filter with an empty value, as in `GET /attempts?assignment_id=`, filters nothing. Only that route refuses a query name that it doesn't know.

### Verdicts
An edit *reaches* the rows that it deletes or gives another key. A link *acts* if it deletes its row, follows the new key, is emptied or blocks. The edit *touches* the rows that it reaches, and those in which a link acts. For a blocked edit, these words also cover what would have happened.

The rules apply in this order, and src/diagnosis.stet cites them by number.

1. **The edit itself and a taken key are set aside.** Naming or missing either counts against no kind, even if that key is a link, and the edit doesn't touch a row just because it has the key. A new key that would point at no row doesn't test its own link.
2. **An entry for a link that acts** is right if it says what happens. Otherwise it counts against that link's kind, even if another mistake could explain it.
   - An entry that says `deleted` is for every link that acts in its row. So if the row should only have a link emptied, it counts against `set_null`.
   - If a cascade deletes a row, an entry that names one of its plain columns, or a cascade that deletes it, is for that cascade. One that names any other of its links is left to the rules below. So naming a `block` link in that row counts against `block`, and not against the cascade.
3. **Any other entry may have read a link backward.** It has if a row that the edit reaches points at its row, by any link, and it says `deleted` for a delete, or `updated` of the key for a key change. It counts against the kind of each such link, and no other.
4. **Any other mistake is excused if it follows from another,** and then adds no verdict. It's either an *overlooked* link, which acts and has no entry, or a *stray* entry, which is for no link that acts.
   - a. In a prediction of changes, an overlooked link is excused unless its target is the edited row, or is expected to go or to get another key. So a student who misses a cascade isn't also marked down for the links behind it.
   - b. In a list of blockers, an overlooked link that doesn't block is excused. One that blocks is excused only if every chain of cascades from the edit to its target passes through, or ends at, a row where the student named a blocker that counts against the cascade into that row. A blocker that's named in the edited row excuses nothing.
   - c. A stray `emptied` is excused if a cascade deletes its row, and that link would have been emptied had the row stayed.
   - d. A stray entry that names a link, even in a row that a cascade deletes, is excused if another entry expects the link's target to go or to get another key, and the edit doesn't reach that target.
   - e. A stray `deleted` is excused if its row points at another that's wrongly expected to be deleted, or is the edited row of a key change.
5. **A cycle of mistakes doesn't excuse itself,** by 4d or 4e, unless it has a cause. Mistakes that point into it from outside are still excused.
   - Wrongly deleted rows form a cycle if they all lead to each other by their links, taken as large as it goes. It has a cause if one of its rows points at a wrongly deleted row outside it, is touched by the edit, or was read backward.
   - Keys that are wrongly `updated` form one if they point at each other in a ring, and so does a key that points at its own row. It has a cause if one of them was read backward.
6. **A mistake that isn't excused counts** against the kind of the link that it overlooks or names. A stray `deleted` counts against the kind of each of its row's link columns, even an empty one, that leads to a table in which the edit reaches a row. If there's no such link, it counts against no kind, and nor does a stray entry that names a plain column.
7. **An attempt gets at most one verdict for each kind.** It's wrong if anything counts against that kind, and otherwise right if an entry was right about a link of that kind.

### Assignments
- An assignment's questions have to differ, and a blocked edit is a fair one. The 400 for an invalid or repeated one names it by its place in the JSON, so `questions[0]` is question 1.
- An assignment's questions never change, and it can't be removed or reopened.
- An answer is refused for the first of these that applies: an unknown assignment or question (404), `already_answered`, `closed`, `rows_changed`, and a prediction that doesn't fit the assignment's rows (400). A refusal uses nothing up. A retry under the same `idempotency-key` gets its first reply, even after closing.
- A `revision` that isn't an integer gets 400, even `null`. An earlier one gets `rows_changed` even if later corrections put the rows back as they were.
- Closing and corrections wait for the answers that are being marked, and those count.
- Results cover every student, even one who was added after the assignment closed, and count only that assignment's answers. The summary's effects are those that each answer's `mark` lists.
- In results, kinds of link that tie are in alphabetical order of event and then action. Effects that tie are in the order of their JSON's bytes, so by table and then key, with 10 before 9.

### Corrections
- One that names a key column is refused, even if that's a link too, or already has the value.
- Giving a cell the value that it has changes nothing, so `null` leaves out a column that was left out.
- Corrections to one exercise take turns, so they add up. Each also waits for the practice that's under way there.
- A copy counts as edited once an edit has succeeded on it since it was last reset, even one that a later edit undid.
- Closing an assignment doesn't stop it from following corrections.
