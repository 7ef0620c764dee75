# Notes

## Open questions
- **Does a blocking link stop an edit that also deletes the row which holds that link?** Here it doesn't. A link blocks only if it would be left dangling, like SQL's deferred NO ACTION and unlike RESTRICT, so an outcome never depends on the order of tables or rows.
- **Are keys of several columns needed?** Here a table has one key column, and a link points at that. A "key change" changes it. It may be a link too, so a key change can travel down a chain.
- **Do a student's edits add up?** Here they do: each starts from what the last one left, until the student resets the copy.
- **What counts as getting a kind of link wrong?** Here it's misjudging that link itself. A student who misses a cascade isn't also marked down for the links behind it.

## Rules that must always hold
1. A blocked edit leaves every row of my copy exactly as it was.
2. A successful edit leaves no dangling reference.
3. Each deleted row is reported once, even when links form a cycle.
4. No row is deleted without a chain of cascades that leads back to my edit.
5. Nobody else's edits touch my copy, and no other student sees my work.
6. My prediction is marked correct only if it's what happened, and each attempt counts once.
