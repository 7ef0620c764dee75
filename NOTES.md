# Notes

## Open questions
- **Does a blocking link stop an edit that also deletes the row which holds that link?** Here it doesn't. A link blocks only if it would be left dangling, like SQL's deferred NO ACTION and unlike RESTRICT, so an outcome never depends on the order of tables or rows.
- **Are keys of several columns needed?** Here a table has one key column, and a link points at that. A "key change" changes it. It may be a link too, so a key change can travel down a chain.
- **Do a student's edits add up?** Here they do: each starts from what the last one left, until the student resets the copy.
- **What counts as getting a kind of link wrong?** Here it's misjudging that link itself. A student who misses a cascade isn't also marked down for the links behind it.

## Rules that must always hold
1. A blocked edit leaves every row of my copy exactly as it was.
2. A successful edit leaves no dangling reference.
3. Each deleted row is reported once, even when links form a cycle.
4. No row is deleted without a chain of cascades that leads back to my edit.
5. Nobody else's edits touch my copy, and no other student sees my work.
6. My prediction is marked correct only if it's what happened, and each attempt counts once.

## Other rules
- An exercise has 1 to 20 tables, up to 16 columns in each, and up to 200 rows in all. A name has up to 63 bytes. A value is an integer, a text of up to 200 bytes or null, and `1` isn't `"1"`. A column that a row leaves out is null.
- An exercise can't be changed or removed. To correct one, define another.
- A key can't be empty, so a link in a key column can't be `set_null`.
- A key change is also blocked if the new key is taken, and the blocker is then the key cell of the row that has it. If the key is a link that would point at no row, the blocker is the edited row's own key cell.
- The explanation of a blocked edit also says what would have happened. Its `effects` are only the blockers.
- These get 400, and aren't recorded: an edit of a row that isn't there, a change to the same key, and a prediction that names no real row or column, names one twice, or mixes `blocks` with changes.
- An attempt counts at most once for each kind of link. Expecting a link to act when it doesn't, as by deleting the row that it points at, counts against its kind. A taken key tests no link.
- A reset keeps the student's attempts. Each student has 1,000 attempts at each exercise, and then gets 409.
- Staff can practice on copies of their own, and aren't listed among the students. They see students' attempts, but have no route to a student's copy.
- `ADMIN_TOKEN` signs in as account 1 until that setting changes, even if the account is also handed a token.
