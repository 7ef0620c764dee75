# Foreign Key Practice Lab

An HTTP service on Postgres, where students predict what a delete or a key change does to small linked tables, and get a row-by-row explanation.

## Running it
Build it with `stet build`. It needs Postgres 14 or later, and makes its own tables in the database that `DATABASE_URL` names. `ADMIN_TOKEN` is the first instructor's token. It listens on `HOST` and `PORT`, which are 127.0.0.1 and 8080 by default.

    export ADMIN_TOKEN=$(openssl rand -hex 16)
    tmp/main &

The instructor defines an exercise, and adds a student:

    api() { curl -s "127.0.0.1:8080$2" -H "Authorization: Bearer $1" ${3:+--json "$3"}; }
    api "$ADMIN_TOKEN" /exercises '{"title": "Books", "tables": [
      {"name": "author", "key": "id", "columns": ["id", "name"],
       "rows": [{"id": 1, "name": "Austen"}]},
      {"name": "book", "key": "id", "columns": ["id", "author_id"],
       "links": {"author_id": {"table": "author", "on_delete": "set_null", "on_key_change": "cascade"}},
       "rows": [{"id": 10, "author_id": 1}]}]}'
    api "$ADMIN_TOKEN" /accounts '{"name": "Ann", "role": "student"}'
    ANN=$(api "$ADMIN_TOKEN" /accounts/2/token '{}' | jq -r .token)

Ann deletes the author, and wrongly predicts that the book goes too:

    api "$ANN" /exercises/1/attempts '{
      "edit": {"type": "delete", "table": "author", "key": 1},
      "prediction": [{"table": "book", "key": 10, "effect": "deleted"}]}' | jq .report
    api "$ADMIN_TOKEN" /students/2

She's told that "book 10 has author_id emptied, because its author_id points at author 1 with ON DELETE SET NULL", and staff see `{"event":"delete","action":"set_null","tested":1,"wrong":1}`.

## Routes
| Route | Who | What it does |
|-|-|-|
| `POST /accounts` | Instructors | Adds a `student`, an `assistant` or an `instructor` |
| `POST /accounts/:id/token` | Instructors | Hands out a token, which ends the last one |
| `POST /exercises` | Instructors | Defines an exercise. A link's actions are `cascade`, `block` and `set_null` |
| `GET /exercises`, `/exercises/:id` | Everyone | Shows exercises, with their starting rows |
| `GET /exercises/:id/copy` | Everyone | Shows the caller's own copy. `DELETE` resets it |
| `POST /exercises/:id/attempts` | Everyone | Edits that copy, and marks the prediction |
| `GET /attempts`, `/attempts/:id` | Everyone | Shows a student's own attempts, or anyone's to staff. Filter by `student_id` or `exercise_id` |
| `GET /students`, `/students/:id` | Assistants and instructors | Counts the attempts that tested each kind of link, and those that got it wrong |

Each needs a bearer token, and `GET /healthz` doesn't. A list has up to 100 `items`, and a `next` to send as `?after=`. To retry an attempt safely, send it with an `idempotency-key` header.

An **edit** has a `table`, a `key` and a `type`, which is `delete`, or `key_change` with a `new_key`.

A **prediction** lists effects. Each has a `table`, the row's `key` from before the edit, and an `effect`. That's `deleted`, or else `updated`, `emptied` or `blocks` with a `column`. The edit itself may be left out, so `[]` means that nothing else changes. To predict a blocked edit, list only the cells that block it.

The **report** has the `outcome` (`succeeded` or `blocked`), the actual `effects`, an `explanation` whose steps each say which one they were `caused_by`, a `mark` with what was `missed` or `unexpected`, and a verdict on each kind of link in `links`. A wrong prediction may count against no kind, as when it deletes a row from a table that has nothing to do with the edit. NOTES.md says which kind each mistake counts against.

## What's proved, and what's tested
These are proved of the function that makes an edit (`apply` in src/edits.stet), for any rows and links:
- A blocked edit leaves every row exactly as it was.
- If the rows were valid, no reference dangles after an edit.
- A successful delete removes the row that it names, reports exactly the rows that have gone, and reports none twice. Every edit comes to an end, even when links form a cycle.
- No other row is deleted unless it cascades from one that was, and a key change deletes none.
- A delete is only blocked by a blocking link from a row that would stay to one that would go.

It's also proved that a prediction is marked correct just when it lists the same effects as the report, give or take the edit itself.

An exercise is checked for valid keys and references when it's defined, and a copy is checked again each time it's saved.

The rest is only tested:
- Which cells an edit changes, and when a key change is blocked. About a thousand random edits are compared with real foreign keys in Postgres.
- Turning tables into rows and back, and an edit's steps into its report.
- Which kinds of link a mistake counts against, and the counts that staff see. Tests on random exercises check that a correct prediction never counts against a student, and that expecting a link to delete a row which it leaves alone does, unless that follows from another mistake.
- That students can't touch each other's copies or see each other's attempts. Each statement on a copy is limited to the caller's rows by src/access.stet, and tests try every route, and many students at once.
- That a retry counts once, whatever failed the first time.
