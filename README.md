# Foreign Key Practice Lab

An HTTP service on Postgres, where students predict what a delete or a key change does to small linked tables, and get a row-by-row explanation.

## Running it
Build it with `stet build`. It needs Postgres 14 or later, and makes its own tables in the database that `DATABASE_URL` names. `ADMIN_TOKEN` is the first instructor's token. It listens on `HOST` and `PORT`, which are 127.0.0.1 and 8080 by default.

    export ADMIN_TOKEN=$(openssl rand -hex 16)
    tmp/main &

The instructor defines an exercise, and adds a student:

    api() { curl -s "127.0.0.1:8080$2" -H "Authorization: Bearer $1" ${3:+--json "$3"}; }
    api "$ADMIN_TOKEN" /exercises '{"title": "Books", "tables": [
      {"name": "author", "key": "id", "columns": ["id", "name"],
       "rows": [{"id": 1, "name": "Austen"}]},
      {"name": "book", "key": "id", "columns": ["id", "author_id"],
       "links": {"author_id": {"table": "author", "on_delete": "set_null", "on_key_change": "cascade"}},
       "rows": [{"id": 10, "author_id": 1}]}]}'
    api "$ADMIN_TOKEN" /accounts '{"name": "Ann", "role": "student"}'
    ANN=$(api "$ADMIN_TOKEN" /accounts/2/token '{}' | jq -r .token)

Ann deletes the author, and wrongly predicts that the book goes too:

    api "$ANN" /exercises/1/attempts '{
      "edit": {"type": "delete", "table": "author", "key": 1},
      "prediction": [{"table": "book", "key": 10, "effect": "deleted"}]}' | jq .report
    api "$ADMIN_TOKEN" /students/2

She's told that "book 10 has author_id emptied, because its author_id points at author 1 with ON DELETE SET NULL", and staff see `{"event":"delete","action":"set_null","tested":1,"wrong":1}`.

## Routes
| Route | Who | What it does |
|-|-|-|
| `POST /accounts` | Instructors | Adds a `student`, an `assistant` or an `instructor` |
| `POST /accounts/:id/token` | Instructors | Hands out a token, which ends the last one |
| `POST /exercises` | Instructors | Defines an exercise. A link's actions are `cascade`, `block` and `set_null` |
| `GET /exercises`, `/exercises/:id` | Everyone | Shows exercises, with their starting rows |
| `POST /exercises/:id/corrections` | Instructors | Sets one cell of the starting rows, and shows the exercise, with the assignments that are `not_reached` |
| `GET /exercises/:id/copy` | Everyone | Shows the caller's own copy. `DELETE` resets it |
| `POST /exercises/:id/attempts` | Everyone | Edits that copy, and marks the prediction. This is practice |
| `GET /attempts`, `/attempts/:id` | Everyone | Shows a student's own attempts, or anyone's to staff. Filter by `student_id`, `exercise_id` and `assignment_id`. A query name that it doesn't know gets 400 |
| `GET /students`, `/students/:id` | Assistants and instructors | Counts the attempts that tested each kind of link, and those that got it wrong |
| `POST /assignments` | Instructors | Sets an assignment, with a `title`, an `exercise_id` and 1 to 50 `questions`. Each is an edit of the starting rows |
| `POST /assignments/:id/close` | Instructors | Closes one. A first answer to a question then gets 409 `closed` |
| `GET /assignments`, `/assignments/:id` | Everyone | Shows assignments, with `is_open`. The second adds the `questions`, each with its `number` and `edit`, and the `attempt_id` and `is_correct` of the caller's answer. It also has the rows that it marks on as `tables`, and their `revision` |
| `POST /assignments/:id/questions/:number/answer` | Everyone | Marks a `prediction` on the assignment's rows, if `revision` is theirs. A second gets 409 `already_answered` |
| `GET /assignments/:id/students` | Assistants and instructors | Lists every student, with how many they `answered` and got `correct`, their `answers`, and the tallies for those in `links` |
| `GET /assignments/:id/summary` | Assistants and instructors | Shows how far the class has got, and what to teach again |

Each needs a bearer token, and `GET /healthz` doesn't. A list has up to 100 `items`, and a `next` to send as `?after=`. To retry an attempt safely, send it with an `idempotency-key` header. For a day, a repeat gets the first reply, or 409 `already_done` if that was over 1 MiB. The attempt is then in `GET /attempts`.

An **edit** has a `table`, a `key` and a `type`, which is `delete`, or `key_change` with a `new_key`.

A **prediction** lists effects. Each has a `table`, the row's `key` from before the edit, and an `effect`. That's `deleted`, or else `updated`, `emptied` or `blocks` with a `column`. The edit itself may be left out, so `[]` means that nothing else changes. To predict a blocked edit, list all the cells that block it, and nothing else. If a new key is taken, those are the key cell of the row that has it, and each `block` link that would stop the change anyway.

The **report** has the `outcome` (`succeeded` or `blocked`), the actual `effects`, an `explanation` whose steps each say which one they were `caused_by`, a `mark` with what was `missed` or `unexpected`, and a verdict on each kind of link in `links`. A wrong prediction may count against no kind, as when it deletes a row from a table that has nothing to do with the edit. NOTES.md says which kind each mistake counts against.

## Assignments
Each question stands alone on the assignment's `tables`, and they can be answered in any order. An **answer** is an attempt that also has an `assignment_id` and a `question`, with the same report, tallies and safe retry. It neither reads nor changes the caller's copy.

A client should show students those `tables`, and send their `revision` with each answer. It starts at 0, and rises by one with each correction that changes them. Leaving it out means 0. An answer with any other revision than the assignment's gets 409 `rows_changed` and uses nothing up, so its sender can read the rows again.

While a student has an unanswered question in an open assignment, their practice at that exercise gets 409 `answer_first`. Staff may always practice. They may answer too, but appear in no results.

The **summary** counts the `students`, and those who have `started` and `finished`. Its `links` say how many students each kind `tested`, and how many got it `wrong` at least once, most wrong first. Each of its `questions` has a `number`, how many `answered` and were `correct`, and the five commonest `missed` and `unexpected` effects, such as `{"table":"book","key":10,"effect":"deleted","students":2}`.

## Corrections
A **correction** has a `table`, a row's `key`, a `column` and the new `value`:

    api "$ADMIN_TOKEN" /exercises/1/corrections '{"table": "author", "key": 1, "column": "name", "value": "Jane Austen"}'

The column can't be the table's key. `null` empties the cell, and `value` can't be left out. A link's value has to be `null`, or the key of a starting row in the table that it points at. A 400 names the `field` that's wrong.

A copy that no edit has changed shows the correction at once, and any other once it's reset. Recorded attempts keep their reports and tallies.

All students' answers to an assignment are marked on the same rows. So one that a student has answered **keeps its rows** as they were before the correction, and its `revision`. Any other assignment follows the correction. An answer by staff keeps its report, and is still their only one.

A correction's reply has `not_reached`: the ids, lowest first, of that exercise's open assignments whose rows have another value in that cell. To put their questions on the corrected rows, close them and set others.

## Limits
- Holding back practice doesn't keep the answers secret. A student's earlier work, a similar exercise or a classmate can still give one away.
- There's no limit on how fast a student may send. Attempts are capped, but resets aren't, and each one that has a new `idempotency-key` stores about 400 bytes for a day. A flood of the largest attempts can hold up classmates for a few seconds.
- Practice and answers at an exercise wait while it's being corrected. To list `not_reached`, a correction reads each open assignment's kept rows, which takes about 12 ms each on the largest exercise.
- A build from before revisions still starts on this database, but its corrections don't raise them. Don't run one beside this build, or after it.
- An instructor can act as a student, by handing out that student's token.
- Attempt ids show how busy the class is. They're in one series, so a gap between a student's own shows how many attempts others made meanwhile, though not who made them or what they were.

## What's proved, and what's tested
src/edit_rules.stet says what an edit has to do, apart from the code that does it. The proofs show that the code follows those rules. That they're the rules of real foreign keys is tested, by comparing about a thousand random edits with Postgres.

All of the proofs share these gaps:
- They stop at the SQL. Where something is "passed on" to be saved, it's only tested that it's stored in the right place, touches nothing else, and is read back the same.
- They take the caller as given. That a token finds the right account and role, and which roles may use each route, is only tested.
- They don't show that a route accepts every valid request, and they don't rule out a panic, which fails the request and saves nothing.

**Proved of an edit** (`apply` in src/edits.stet), for any valid rows and links:
- A delete removes just its own row, and those that a chain of cascades leads to. A key change spreads in the same way, but only through keys that are links too. Both come to an end, even when links form a cycle.
- It's blocked just when a blocking link would be left dangling, the new key is taken, or a key that's also a link would point at no row. It then leaves every row exactly as it was.
- Otherwise each link to one of those rows is emptied or follows the new key, as its action says. No other cell changes, and no reference dangles.

**Proved of the report** that the handler returns (`submit` and `make_edit` in src/attempts.stet), for any valid copy:
- Its `outcome` is right, and its `effects` are just what happened, or for a blocked edit, just the cells that block it. A taken key hides no link that would block it too. Each deleted row is listed once.
- The prediction is marked correct just when it lists those effects, give or take the edit itself. `missed` has just the other effects that it left out, and `unexpected` just the entries that didn't happen.
- Each step of the explanation but the first is `caused_by` an earlier one. For a link, that's the step which deletes the row that it points at, or changes that row's key.
- The rows that the edit leaves are passed on to be saved, unless it's blocked, and the attempt is passed on to be recorded once, under the exercise that was asked for.

**Proved of a copy** (`lock` in src/copies.stet): it's read for an edit or a reset only after asking to hold off its owner's other writes, and corrections to its exercise.

**Proved of an exercise:** if it's accepted, its keys are unique and none of its references dangles. A copy is checked for the same each time it's saved. That the tables which were checked are the ones that are stored is only tested.

**Proved of a correction** (`Dataset.correct` in src/dataset.stet, and src/corrections.stet), for any valid exercise:
- It passes the check just when it names a cell that's there and isn't a key, its value has no NUL, and a link's value is null or the key of a row in the table that it points at. The other limits on a value, and the route's reply, whether that's the exercise or a 400, are only tested.
- That cell then has the value, no other cell changes, and no reference dangles. One that fails the check changes nothing, and isn't passed on to be saved.
- The corrected tables are passed on to be saved under the exercise that was asked for. Before that, the route asks to lock the exercise, and then to have its assignments keep their rows or raise their revisions. It asks for that at most once, and only if the check reported a change.
- The compiler checks that correcting never asks for a copy, or for attempts or verdicts that it could write.

**Proved of assignments,** given what the database returns:
- One is accepted only if it has 1 to 50 different questions, each of which edits a starting row, and none of which changes a key to itself. That those are the questions which are stored, in that order, is only tested.
- An answer is marked by the same proved code as practice, on its question's edit. It starts from the rows that the assignment has kept, if any, or else from the exercise's starting rows. It's marked only if its `revision` is the one that was read with those rows, after asking to hold off corrections.
- An answer is passed on to be recorded once, under that question, and only if the assignment was found open and no earlier answer was found. The compiler checks that answering never asks for a copy.
- A student's practice is marked only if no unanswered question was found for that exercise, and staff are never checked for one. Practice is never passed on as an answer.

**Proved of every route** (src/main.stet): when it asks for one person's copies, attempts or verdicts, they're the signed-in caller's. The compiler also checks that only seven functions in src/access.stet ask for everyone's rows. None of those names the copies, and a student's request for attempts is proved not to ask for everyone's.

The rest is only tested:
- That students' copies and attempts really stay apart. Tests try every route as another student, compare three people's copies with a model, and run a class at once. Others check that a student is sent the very same bytes whatever a classmate did. The exception is an attempt's id, which shows how many attempts the class has made (see Limits).
- Which kinds of link a mistake counts against, and the counts that staff see. On random exercises, tests try a correct prediction, a link that's overlooked or taken for another kind, a link that's read backward, a wrong blocker, and a wrongly expected deletion or change. They check that mistakes which would each count alone never all excuse each other, and that shuffling an exercise's tables, columns and rows changes no verdict. Random mixes and cycles of mistakes are compared with a model of the rules in NOTES.md.
- The explanation's words, which are read back and checked against random exercises, and that a blocked edit's explanation has all that would have happened.
- That a table's values survive being turned into rows and back, writing JSON, and which exercises and predictions are refused.
- That the largest exercise and its predictions fit the server's limits, however their text is escaped.
- That one student's edits take turns, and that a retry counts once, whatever failed the first time.
- Finding a student's answered and unanswered questions, that just one of several answers at once is taken, that none is added after closing, and that answers stay outside the cap on attempts.
- That corrections which come at once all count, that one which repeats a cell's value changes nothing, and that an untouched copy shows them and never loses them. Also that practice doesn't put a correction off, and which assignments are `not_reached`.
- That an assignment follows corrections until a student answers it, and then keeps its rows, and that each revision stands for one set of rows. Random histories are compared with a model, and other tests answer, or set an assignment, in the middle of a correction.
- The filters on attempts, and that an unknown one is refused.
- An assignment's results. One test has 300 students answer 50 questions each, works out the results from their replies, and checks that the server's are the same and quick.
