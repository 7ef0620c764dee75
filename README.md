# Foreign Key Practice Lab

The lab teaches foreign keys, the columns that point at rows in other tables. It calls them *links*. An instructor defines a small exercise, and each student gets a private copy of its tables. A student deletes a row or changes its key, and predicts what else will happen. The lab makes the edit, marks the prediction, and explains the outcome row by row. Staff, who are the instructors and their assistants, see which kinds of link each student gets wrong.

It's an HTTP service that speaks JSON and keeps its data in Postgres. It has no web pages.

## A first lesson
You need Stet and Postgres 14 or later, and this example also uses curl, jq and openssl. Start the server from the project's folder, and wait until it answers:

    export ADMIN_TOKEN=$(openssl rand -hex 16)
    stet run &
    until curl -sf 127.0.0.1:8080/healthz; do sleep 1; done

`ADMIN_TOKEN` is the first instructor's token. As long as `DATABASE_URL` isn't set, `stet run` starts a Postgres database for the server, and says which folder has its data. The example needs that to be new, so remove the folder before you try it again.

The instructor defines an exercise, and adds a student:

    api() { curl -s "127.0.0.1:8080$2" -H "Authorization: Bearer $1" ${3:+--json "$3"}; }
    api "$ADMIN_TOKEN" /exercises '{"title": "Books", "tables": [
      {"name": "author", "key": "id", "columns": ["id", "name"],
       "rows": [{"id": 1, "name": "Austen"}]},
      {"name": "book", "key": "id", "columns": ["id", "author_id"],
       "links": {"author_id": {"table": "author", "on_delete": "set_null", "on_key_change": "cascade"}},
       "rows": [{"id": 10, "author_id": 1}]}]}'
    api "$ADMIN_TOKEN" /accounts '{"name": "Ann", "role": "student"}'
    ANN=$(api "$ADMIN_TOKEN" /accounts/2/token '{}' | jq -r .token)

Ann deletes the author, and wrongly predicts that the book goes too:

    api "$ANN" /exercises/1/attempts '{
      "edit": {"type": "delete", "table": "author", "key": 1},
      "prediction": [{"table": "book", "key": 10, "effect": "deleted"}]}' | jq .report
    api "$ADMIN_TOKEN" /students/2

She's told that "book 10 has author_id emptied, because its author_id points at author 1 with ON DELETE SET NULL". The second call shows staff that she got that kind of link wrong, as `{"event":"delete","action":"set_null","tested":1,"wrong":1}`. When you've finished, `kill $!` stops the server.

For a real class, create an empty database with the encoding UTF8, and set `DATABASE_URL` to its address, which has the form `postgres://user:password@host:5432/database`. Then run `stet build`, and start `tmp/main` with that and `ADMIN_TOKEN` set. The server makes its own tables. It listens on `HOST` and `PORT`, which are 127.0.0.1 and 8080 by default.

## Routes
| Route | Who | What it does |
|-|-|-|
| `POST /accounts` | Instructors | Adds a `student`, an `assistant` or an `instructor` |
| `POST /accounts/:id/token` | Instructors | Hands out a token, which ends the last one |
| `POST /exercises` | Instructors | Defines an exercise. A link's actions are `cascade`, `block` and `set_null` |
| `GET /exercises`, `/exercises/:id` | Everyone | Shows exercises, with their starting rows |
| `POST /exercises/:id/corrections` | Instructors | Sets one cell of the starting rows, and shows the exercise, with the assignments that are `not_reached` |
| `GET /exercises/:id/copy` | Everyone | Shows the caller's own copy. `DELETE` resets it |
| `POST /exercises/:id/attempts` | Everyone | Edits that copy, and marks the prediction. This is practice |
| `GET /attempts`, `/attempts/:id` | Everyone | Shows a student's own attempts, or anyone's to staff. Filter by `student_id`, `exercise_id` and `assignment_id`. A query name that it doesn't know gets 400 |
| `GET /students`, `/students/:id` | Assistants and instructors | Counts the attempts that tested each kind of link, and those that got it wrong |
| `POST /assignments` | Instructors | Sets an assignment, with a `title`, an `exercise_id` and 1 to 50 `questions`. Each is an edit of the starting rows |
| `POST /assignments/:id/close` | Instructors | Closes one. A first answer to a question then gets 409 `closed` |
| `GET /assignments`, `/assignments/:id` | Everyone | Shows assignments, with `is_open`. The second adds the `questions`, each with its `number` and `edit`, and the `attempt_id` and `is_correct` of the caller's answer. It also has the rows that it marks on as `tables`, and their `revision` |
| `POST /assignments/:id/questions/:number/answer` | Everyone | Marks a `prediction` on the assignment's rows, if `revision` is theirs. A second gets 409 `already_answered` |
| `GET /assignments/:id/students` | Assistants and instructors | Lists every student, with how many they `answered` and got `correct`, their `answers`, and the tallies for those in `links` |
| `GET /assignments/:id/summary` | Assistants and instructors | Shows how far the class has got, and what to teach again |

Each of these needs a bearer token, but `GET /healthz` doesn't. A list has up to 100 `items`, and a `next` to send as `?after=`. To retry an attempt safely, send it with an `idempotency-key` header. For a day, a repeat gets the first reply, or 409 `already_done` if that was over 1 MiB. The attempt is then in `GET /attempts`.

## Edits and predictions
Each link has an action for when its target is deleted, and one for when its target gets another key. With `cascade`, the link's row is deleted too, or the link follows the new key. With `set_null`, the link is emptied. With `block`, the whole edit is stopped.

An **edit** has a `table`, a `key` and a `type`, which is `delete`, or `key_change` with a `new_key`.

A **prediction** lists effects. Each has a `table`, the row's `key` from before the edit, and an `effect`. That's `deleted`, or else `updated`, `emptied` or `blocks` with a `column`. The edit itself may be left out, so `[]` means that nothing else changes. To predict a blocked edit, list all the cells that block it, and nothing else.

If a new key is **taken**, name the key cell of the row that has it in the edited table, and each `block` link that would stop the change if the key were free. A taken key adds just that one blocker, even if a cascade would carry the key into another table that has it. Say that persons 1 and 2 have passports 1 and 2, whose keys are `cascade` links to them. Changing person 1's key to 2 is blocked by person 2's key alone, and naming passport 2's as well is wrong.

The **report** has the `outcome` (`succeeded` or `blocked`), the actual `effects`, an `explanation` whose steps each say which one they were `caused_by`, and a `mark` with what was `missed` or `unexpected`. Its `links` have a **verdict** on each kind of link that the prediction tested, where a kind is an event and an action, such as a delete and `cascade`. A wrong prediction may count against no kind, as when it deletes a row from a table that has nothing to do with the edit. NOTES.md says which kind each mistake counts against.

## Assignments
Each question stands alone on the assignment's `tables`, and they can be answered in any order. An **answer** is an attempt that also has an `assignment_id` and a `question`, with the same report, tallies and safe retry. It neither reads nor changes the caller's copy.

A client should show students those `tables`, and send their `revision` with each answer. It starts at 0, and rises by one with each correction that changes them. Leaving it out means 0. An answer with any other revision than the assignment's gets 409 `rows_changed` and uses nothing up, so its sender can read the rows again.

While a student has an unanswered question in an open assignment, their practice at that exercise gets 409 `answer_first`. Staff may always practice. They may answer too, but appear in no results.

The **summary** counts the `students`, and those who have `started` and `finished`. Its `links` say how many students each kind `tested`, and how many got it `wrong` at least once, most wrong first. Each of its `questions` has a `number`, how many `answered` and were `correct`, and the five commonest `missed` and `unexpected` effects, such as `{"table":"book","key":10,"effect":"deleted","students":2}`.

## Corrections
A **correction** has a `table`, a row's `key`, a `column` and the new `value`:

    api "$ADMIN_TOKEN" /exercises/1/corrections '{"table": "author", "key": 1, "column": "name", "value": "Jane Austen"}'

The column can't be the table's key. `null` empties the cell, and `value` can't be left out. A link's value has to be `null`, or the key of a starting row in the table that it points at. A 400 names the `field` that's wrong.

A copy that no edit has changed shows the correction at once, and any other once it's reset. Recorded attempts keep their reports and tallies.

All students' answers to an assignment are marked on the same rows. So one that a student has answered **keeps its rows** as they were before the correction, and its `revision`. Any other assignment follows the correction. An answer by staff keeps its report, and is still their only one.

A correction's reply has `not_reached`: the ids, lowest first, of that exercise's open assignments whose rows have another value in that cell. To put their questions on the corrected rows, close them and set others.

## Limits
- A verdict is a guess at the student's reasoning. A student who takes `set_null` for a cascade, and so names a blocker behind it, is counted against `block`. And a mistake that counts against no kind can excuse another, so a worse prediction can get better verdicts.
- No older build may run on the same database, whether beside this one or after it, though nothing stops one from starting. One from before corrections ignores an assignment's kept rows, and one from before revisions corrects rows without raising them. An older build's data does open in this one. Its attempts keep their verdicts, and its kept rows stay kept, even if no student has answered.
- Holding back practice doesn't keep the answers secret. A student's earlier work, a similar exercise or a classmate can still give one away.
- There's no limit on how fast a student may send. Attempts are capped, but resets aren't, and each one that has a new `idempotency-key` stores about 400 bytes for a day. A flood of the largest attempts can hold up classmates for a few seconds.
- Practice and answers at an exercise wait while it's being corrected. To list `not_reached`, a correction reads each open assignment's kept rows, which takes about 12 ms each on the largest exercise.
- An instructor can act as anyone, by handing out that account's token. An account can't be removed, so a student who has left still counts in every summary.
- Attempt ids show how busy the class is. They're in one series, so a gap between a student's own shows how many attempts others made meanwhile, though not who made them or what they were.

## What's proved, and what's only tested
`stet prove` checks the proofs, which hold for every valid exercise. They stop at the database, so it's only tested that data is stored in the right place and read back the same. They also don't show that every valid request is accepted, or that none fails unexpectedly and saves nothing.

These rules are **proved**:
- An edit deletes or changes just what its links call for, and leaves no dangling reference. It comes to an end even when links form a cycle, and each deleted row is reported once.
- An edit is blocked just when a `block` link would be left dangling, the new key is taken, or a key that's also a link would point at no row. It then leaves every row as it was.
- A report's `effects` are just what happened, or just the cells that blocked the edit. A prediction is marked correct just when it lists those, give or take the edit itself, and `missed` and `unexpected` are just the differences. Each step of the explanation after the first names an earlier one that directly caused it.
- An exercise is accepted only if its keys are unique and no reference dangles. A correction keeps that true, and changes only the cell that it names.
- An assignment is accepted only if it has 1 to 50 different edits of its exercise's starting rows.
- An answer is taken only if the assignment was found open, no earlier answer was found, and its `revision` is the one that was read with the rows that it's marked on. A student may practice only if no unanswered question was found. Finding those things is only tested.
- When a request asks the database for one person's copy, attempts or verdicts, they're its caller's. An answer never asks for the caller's copy.

These are **only tested**, by `stet test --scripts`:
- The lab's links behave like real foreign keys. About a thousand random edits are compared with Postgres.
- Verdicts follow the rules in NOTES.md, so a correct prediction never counts against a student. The tallies, results and summaries that staff see add up, and the filters on attempts list just those that fit.
- The explanation's words are right, and a blocked edit's say what would have happened.
- A token finds the right account, each route admits just its roles, and no student can see or change another's work.
- Requests that come at once take turns, and a retry counts once. So just one answer to a question is taken, none is added after closing, and a copy never loses a correction that it has shown.
- An assignment follows corrections until a student answers it, all students are marked on the same rows, and `not_reached` is right. Edited copies and recorded attempts outlast a correction.
- Malformed requests are refused, and the largest valid ones fit the server's limits.

## Finding your way in the code
NOTES.md has the rules that must always hold, and the finer ones that this page leaves out. src/main.stet lists the modules that have routes. Practice and answers are both marked by src/marking.stet, which uses src/edits.stet to make the edit and src/diagnosis.stet for the verdicts. src/access.stet says who may reach which rows, and src/locks.stet says how writes take turns.

The tests in src/scenes/ run the whole server, with a file for each subject, and the scripts in test/ run the built program. src/edit_rules.stet and src/verdict_model.tests restate the rules for the proofs and the tests, so keep them apart from the code that they check.
