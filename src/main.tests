// Starts the real server beside a database of its own, on a simulated network and clock. The tests
// that use this are in scenes/, with a file for each subject.
import json
import random
import sql
import tasks
import server/access_test { Customer }
import server/db { Schema }
import server/scenarios { Reply, anonymous }
import server/test_db
import server/two_worlds
import ./edits { Edit, KeyChange }
import ./predictions { RowEffect }
import ./rows { RowId }
import ./samples { delete_of, effects, key_change_of, lent_books, library_tables }
import ./students { Tally }
import ./scenes/lab {
  Class, Person, Version, add_account, admin, answer, assign, close, copy_of, correct, correction,
  define, is_correct, is_marked_on_moved_book, make_attempts, move_book_11, new_answer, not_reached,
  old_answer, practice, read_version, revision_of, set_one_question, set_three_questions, solutions,
  spares_book_11, starting_tables, status_of, submit, three_questions, with_book_11_moved,
  with_class, with_exercise,
}

with main

pub fn with_server(scene: fn()) { test_db.run(main, database.Migrations.steps, scene) }

// The builds whose databases this one has to open, by how many migrations each had run. The second
// took answers, but had neither summaries nor corrections.
pub table OldBuild   | migrations: Size {
  before_assignments | 7
  before_summaries   | 9
  before_revisions   | 11
}

// Runs a scene on a database in which that build had stored these rows.
pub fn with_data_from(build: OldBuild, stored: Sql, scene: fn()) {
  test_db.run(main, database.Migrations.steps[..build.migrations], inserts: [stored], scene)
}

// ## Assignments

test "everyone who's signed in reads an assignment, and only an instructor sets one" {
  with_class(class => {
    expect assign(admin(), three_questions()).int_at("id") == 1
    for client in [class.ann, class.tam] {
      expect assign(client, three_questions()).status() == 403
      expect client.get("/assignments").json_at("items")
        == `[{"id":1,"title":"Week 1","exercise_id":1,"is_open":true}]`

      shown = client.get("/assignments/1")
      expect shown.text_at("title") == "Week 1" and shown.int_at("questions.size") == 3
      expect shown.json_at("questions.2")
        == `{"number":3,"edit":{"type":"key_change","table":"author","key":1,"new_key":7}}`
      expect client.get("/assignments/2").status() == 404
    }

    expect anonymous().get("/assignments").status() == 401
  })
}

test "an assignment with a flaw isn't stored, and the reply names the question" {
  with_class(_ => {
    first = delete_of("author", 1)
    with_nul: Edit =
      :key_change(KeyChange { table: "author", key: :number(1), new_key: :text("\0") })
    many = List.filled_by(51, at => key_change_of("author", 1, 3 + at))
    for (reply, field) in [
      (assign(admin(), []), "questions"),
      (assign(admin(), many), "questions"),
      (assign(admin(), [first, delete_of("author", 3)]), "questions[1]"),
      (assign(admin(), [key_change_of("author", 1, 1)]), "questions[0].new_key"),
      (assign(admin(), [first, delete_of("author", 2), first]), "questions[2]"),
      (assign(admin(), [key_change_of("author", 1, 7), delete_of("author", 7)]), "questions[1]"),
      (assign(admin(), [first, with_nul]), "questions[1].new_key"),
    ] {
      expect reply.status() == 400 and reply.text_at("field") == field
    }

    expect assign(admin(), [first], exercise: 2).status() == 404
    expect admin().get("/assignments").int_at("items.size") == 0

    // A blocked edit is a fair question.
    expect assign(admin(), [key_change_of("author", 1, 2)]).status() == 201
    expect assign(admin(), many[..50]).status() == 201
  })
}

test "an answer is marked on the starting rows, and leaves the copy as it was" {
  with_class(class => {
    Class { ann, bo, tam, .. } = class
    _ = submit(ann, delete_of("book", 11))

    // A copy that has been saved spells out the name that the exercise leaves out.
    edited = copy_of(ann)
    expect edited == starting_tables()
      .replace(`{"id":11,"author":1},`, "")
      .replace(`{"id":2}`, `{"id":2,"name":null}`)

    set_three_questions()
    for question in [1, 3] {
      reply = answer(ann, question, solutions[question - 1])
      expect reply.status() == 201 and is_correct(reply)
      expect reply.int_at("assignment_id") == 1 and reply.int_at("question") == question
      expect copy_of(ann) == edited

      path = "/attempts/{reply.int_at("id")}"
      expect ann.get(path).body == reply.body and tam.get(path).body == reply.body
      expect bo.get(path).status() == 404

      shown = ann.get("/assignments/1")
      expect shown.int_at("questions.{question - 1}.attempt_id") == reply.int_at("id")
      expect shown.json_at("questions.{question - 1}.is_correct") == "true"
    }

    listed = ann.get("/attempts")
    expect listed.int_at("items.size") == 3
    expect not ["assignment_id", "question"].any(name => listed.json_at("items.0").contains(name))
    expect listed.json_at("items.1").contains(`"assignment_id":1,"question":1`)
    expect listed.json_at("items.2").contains(`"assignment_id":1,"question":3`)
    expect tam.get("/students/2").int_at("links.size") == 3

    expect not ann.get("/assignments/1").json_at("questions.1").contains("attempt_id")
    for other in [bo, tam] {
      expect not other.get("/assignments/1").contains("attempt_id")
    }
  })
}

test "an answer belongs to its own assignment, and to that one's exercise" {
  with_class(class => {
    _ = define(admin(), library_tables)
    for exercise in [1, 1, 2] { _ = assign(admin(), three_questions(), exercise) }

    reply = answer(class.ann, 2, "blocks loan L1 book_id", assignment: 3)
    expect reply.int_at("exercise_id") == 2 and is_correct(reply)
    expect answer(class.ann, 2, assignment: 2).int_at("assignment_id") == 2
    expect not class.ann.get("/assignments/1").contains("attempt_id")

    for (assignment, question) in [(1, 0), (1, 4), (4, 1), (Int.max_value(), Int.max_value())] {
      expect answer(class.ann, question, "", assignment).status() == 404
    }
  })
}

test "a question takes one answer, which a refusal or a retry doesn't use up" {
  with_class(class => {
    set_three_questions()
    refused = answer(class.bo, 1, "deleted book 99")
    expect refused.status() == 400 and refused.text_at("field") == "prediction[0]"
    expect refused.contains("starting rows")

    keyed = class.bo.with_header("idempotency-key", "k")
    first = answer(keyed, 1)
    expect first.status() == 201 and not is_correct(first)
    again = answer(keyed, 1)
    expect again.status() == 201 and again.body == first.body

    rekeyed = class.bo.with_header("idempotency-key", "new")
    expect status_of(answer(rekeyed, 1, solutions[0])) == "409 already_answered"
    expect class.bo.delete("/exercises/1/copy").status() == 204
    expect status_of(answer(rekeyed, 1, solutions[0])) == "409 already_answered"
  })
}

test "one of eight answers that come at once is taken" {
  with_class(class => {
    set_three_questions()
    statuses = tasks.map_index(8, _ => status_of(answer(class.cy, 1)))
    expect statuses.count(status => status == "201") == 1
    expect statuses.count(status => status == "409 already_answered") == 7
    expect class.cy.get("/attempts").int_at("items.size") == 1
  })
}

test "a retry records an answer once, whatever failed the first time" {
  set_time_limit(5m)
  with_exercise(library_tables, () => {
    set_three_questions()
    ann = add_account("ann").with_header("idempotency-key", "k")
    _ = simulate(() => answer(ann, 1))
    expect answer(ann, 1).status() == 201
    expect test_db.rows("select id from attempt").size == 1
    expect admin().get("/students/2").int_at("links.0.tested") == 1
  })
}

test "answers don't count toward the thousand attempts, and that cap refuses none" {
  with_class(class => {
    make_attempts(class.di, 999)
    make_attempts(class.cy, 1000)
    set_three_questions()
    for student in [class.di, class.cy] {
      expect practice(student) == "409 answer_first"
      for question in 1..=3 { expect answer(student, question).status() == 201 }
    }

    expect submit(class.di, delete_of("author", 2)).status() == 201
    expect status_of(submit(class.di, delete_of("author", 2))) == "409 too_many_attempts"
  })
}

test "only an instructor closes an assignment, and it then takes no more answers" {
  with_class(class => {
    for _ in 0..2 { set_three_questions() }
    for client in [class.ann, class.tam] { expect close(client).status() == 403 }
    expect close(admin(), 3).status() == 404

    keyed = class.bo.with_header("idempotency-key", "k")
    first = answer(keyed, 1)
    for _ in 0..2 {
      expect close(admin()).json_at("is_open") == "false"
      expect class.bo.get("/assignments/1").json_at("is_open") == "false"
      expect class.bo.get("/assignments").json_at("items.0.is_open") == "false"
    }

    for prediction in ["", "deleted book 99"] {
      expect status_of(answer(class.bo, 2, prediction)) == "409 closed"
      expect status_of(answer(class.tam, 2, prediction)) == "409 closed"
      expect status_of(answer(class.bo, 1, prediction)) == "409 already_answered"
      expect answer(class.bo, 4, prediction).status() == 404
    }

    expect first.status() == 201 and answer(keyed, 1).body == first.body
    expect answer(class.bo, 2, assignment: 2).status() == 201
    expect practice(class.bo) == "409 answer_first"
    expect close(admin(), 2).status() == 200 and practice(class.bo) == "201"
    expect class.tam.get("/assignments/1/students").int_at("items.1.answered") == 1
  })
}

test "no answer is added once the instructor has been told that the assignment is closed" {
  delay = each(0..8)
  with_class(class => {
    set_three_questions()
    students = [class.ann, class.bo, class.cy, class.di]

    // Each student counts the answers that were taken, and the instructor those there on closing.
    counts = tasks.map_index(students.size + 1, who => {
      if students.get(who) is some(student) {
        statuses = [1, 2, 3].map(question => status_of(answer(student, question)))
        expect statuses.all(status => status == "201" or status == "409 closed")
        return statuses.count(status => status == "201")
      }

      for _ in 0..delay { _ = admin().get("/assignments") }
      expect close(admin()).status() == 200
      admin().get("/attempts").int_at("items.size")
    })

    expect counts[..students.size].sum() == counts[students.size]
    expect admin().get("/attempts").int_at("items.size") == counts[students.size]
  })
}

// Runs a scene in which Ann has finished assignment 1, Bo and Cy have started, and Di hasn't.
fn with_answers(scene: fn(Class)) {
  with_class(class => {
    set_three_questions()
    for question in [3, 1, 2] { _ = answer(class.ann, question, solutions[question - 1]) }
    _ = answer(class.bo, 1, "deleted book 10, deleted book 11, deleted review 100")
    _ = answer(class.bo, 2, "deleted loan 200, deleted book 20")
    _ = answer(class.cy, 1)

    // None of these shows in its results.
    expect answer(class.tam, 1).status() == 201 and practice(class.ann) == "201"
    set_three_questions()
    expect answer(class.di, 1, assignment: 2).status() == 201

    if each(false, true) { _ = close(admin()) }
    scene(class)
  })
}

// Reads a list of tallies as "delete/cascade 0 of 2, delete/block 1 of 1".
fn tallies_at(reply: Reply, path: Str) -> Text {
  tallies = json.decode<List<Tally>>(reply.json_at(path))
  tallies
    .map(kind => "{kind.event.name}/{kind.action.name} {kind.wrong} of {kind.tested}")
    .join(", ")
}

test "staff see each student's answers to an assignment, and the kinds of link that they got wrong" {
  with_answers(class => {
    results = class.tam.get("/assignments/1/students")
    expect results.int_at("items.size") == 4
    for at, (name, answered, correct, links) in [
      (
        "ann",
        3,
        3,
        "delete/block 0 of 1, delete/cascade 0 of 1, delete/set_null 0 of 1, key_change/cascade 0 of 1",
      ),
      ("bo", 2, 0, "delete/block 1 of 1, delete/set_null 1 of 1, delete/cascade 0 of 2"),
      ("cy", 1, 0, "delete/cascade 1 of 1"),
    ] {
      expect results.text_at("items.{at}.name") == name
      expect results.int_at("items.{at}.answered") == answered
      expect results.int_at("items.{at}.correct") == correct
      expect tallies_at(results, "items.{at}.links") == links
    }

    expect results.json_at("items.3")
      == `{"id":5,"name":"di","answered":0,"correct":0,"answers":[],"links":[]}`
    expect results.json_at("items.0.answers")
      == `[{"question":1,"attempt_id":2,"is_correct":true},`
        + `{"question":2,"attempt_id":3,"is_correct":true},`
        + `{"question":3,"attempt_id":1,"is_correct":true}]`

    next = admin().get("/assignments/1/students?limit=1").text_at("next")
    expect admin().get("/assignments/1/students?limit=1&after={next}").json_at("items")
      == "[{results.json_at("items.1")}]"
    expect class.ann.get("/assignments/1/students").status() == 403
    expect class.tam.get("/assignments/3/students").status() == 404
  })
}

// Reads a list of a summary's effects as "deleted book 10 by 2, blocks loan 200 book by 1".
fn mistakes_at(reply: Reply, path: Str) -> Text {
  listed = json.parse(reply.json_at(path))
  entries = listed.root().items().map(entry => {
    found = entry.decode<RowEffect>()
    column = found.column.map(name => " {name}") else ""
    "{found.effect.name} {found.table} {json.encode(found.key)}{column} by {entry.at("students").int()}"
  })

  entries.join(", ")
}

test "the summary counts students, and lists each question's commonest mistakes" {
  with_answers(class => {
    summary = class.tam.get("/assignments/1/summary")
    expect ["students", "started", "finished"].map(name => summary.int_at(name)) == [4, 3, 1]
    expect tallies_at(summary, "links")
      == "delete/block 1 of 2, delete/cascade 1 of 3, delete/set_null 1 of 2, key_change/cascade 0 of 1"

    expect summary.int_at("questions.size") == 3
    expect summary.json_at("questions.0").starts_with(`{"number":1,"answered":3,"correct":1,`)
    expect mistakes_at(summary, "questions.0.missed")
      == "emptied review 100 book by 2, deleted book 10 by 1, deleted book 11 by 1"
    expect summary.json_at("questions.0.unexpected")
      == `[{"table":"review","key":100,"effect":"deleted","students":1}]`

    expect summary.json_at("questions.1").starts_with(`{"number":2,"answered":2,"correct":1,`)
    expect mistakes_at(summary, "questions.1.missed") == "blocks loan 200 book by 1"
    expect mistakes_at(summary, "questions.1.unexpected")
      == "deleted book 20 by 1, deleted loan 200 by 1"
    expect summary.json_at("questions.2")
      == `{"number":3,"answered":1,"correct":1,"missed":[],"unexpected":[]}`

    expect class.ann.get("/assignments/1/summary").status() == 403
    expect class.tam.get("/assignments/3/summary").status() == 404
  })
}

test "an assignment has results before there are any students" {
  with_exercise(library_tables, () => {
    set_one_question()
    expect answer(admin(), 1).status() == 201
    expect admin().get("/assignments/1/students").body == `{"items":[]}`
    expect admin().get("/assignments/1/summary").body
      == `{"students":0,"started":0,"finished":0,"links":[],`
        + `"questions":[{"number":1,"answered":0,"correct":0,"missed":[],"unexpected":[]}]}`
  })
}

test "the summary keeps the same five mistakes, whoever answered first" {
  with_class(class => {
    set_three_questions()
    var turns = [
      (class.ann, "deleted review 100, deleted loan 200, deleted book 20"),
      (class.bo, "deleted book 11, deleted book 10, deleted author 2, deleted review 100"),
    ]
    if each(false, true) { turns.reverse() }
    for (student, prediction) in turns { _ = answer(student, 3, prediction) }

    expect mistakes_at(admin().get("/assignments/1/summary"), "questions.2.unexpected")
      == "deleted review 100 by 2, deleted author 2 by 1, deleted book 10 by 1, "
        + "deleted book 11 by 1, deleted book 20 by 1"
  })
}

test "an attempt from before there were assignments is still practice" {
  earlier: Sql = `
    insert into exercise (title, dataset) values
      ('Old', '{"tables":[{"name":"author","key":"id","columns":["id"],"rows":[{"id":1}]}]}');
    insert into attempt (student_id, exercise_id, outcome, is_correct, report) values
      (1, 1, 'succeeded', true, '{"edit":{"type":"delete","table":"author","key":1},
        "prediction":[],"outcome":"succeeded",
        "effects":[{"table":"author","key":1,"effect":"deleted"}],
        "explanation":[{"step":1,"text":"author 1 is deleted, because you asked for that."}],
        "mark":{"is_correct":true,"missed":[],"unexpected":[]},"links":[]}')
    `
  with_data_from(:before_assignments, earlier, () => {
    attempt = admin().get("/attempts/1")
    expect attempt.text_at("report.outcome") == "succeeded" and not attempt.contains("assignment")

    set_one_question()
    expect answer(admin(), 1).json_at("report") == attempt.json_at("report")
  })
}

// ## Corrections

// Returns the reply to a correction that leaves this exercise, and reaches all of its assignments.
fn with_all_reached(exercise: Str) -> Text { exercise.trim_suffix("}") + `,"not_reached":[]}` }

test "corrections add up, and change just their own cells of their own exercise" {
  with_exercise(lent_books, () => {
    _ = define(admin(), lent_books)
    (defined, other) = (admin().get("/exercises/1").body, admin().get("/exercises/2").body)
    expect correct("author", "1", "name", `"Austen"`).status() == 200

    corrected = defined.replace("Austin", "Austen").replace(`{"id":2}`, `{"id":2,"name":"Eliot"}`)
    for _ in 0..2 {
      reply = correct("author", "2", "name", `"Eliot"`)
      expect reply.status() == 200 and reply.body == with_all_reached(corrected)
      expect admin().get("/exercises/1").body == corrected
    }

    expect admin().get("/exercises/2").body == other and other.contains("Austin")
  })
}

test "a copy that no edit has changed shows a correction at once" {
  with_exercise(lent_books, () => {
    (ann, defined) = (add_account("ann"), starting_tables())
    move_book_11()
    expect copy_of(ann) == with_book_11_moved(defined) and copy_of(ann) != defined

    reply = submit(ann, delete_of("author", 1), "deleted book 10, emptied review 100 book")
    expect is_correct(reply)
    expect ann.get("/exercises/1/copy").json_at("tables.1.rows")
      == `[{"id":11,"author":2},{"id":20,"author":2}]`
  })
}

test "an edited copy stays as it is until it's reset" {
  with_exercise(lent_books, () => {
    (bo, defined) = (add_account("bo"), starting_tables())
    expect submit(bo, delete_of("review", 100)).status() == 201
    edited = copy_of(bo)
    move_book_11()
    expect copy_of(bo) == edited
    expect submit(bo, delete_of("author", 1)).json_at("report.effects")
      == json.encode(effects("deleted author 1, deleted book 10, deleted book 11"))

    expect bo.delete("/exercises/1/copy").status() == 204
    expect copy_of(bo) == with_book_11_moved(defined)
    expect correct("author", "1", "name", `"Austen"`).json_at("tables") == copy_of(bo)
  })
}

test "an attempt keeps its report and its tallies after a correction" {
  with_exercise(lent_books, () => {
    cy = add_account("cy")
    first = submit(cy, delete_of("author", 2), "blocks loan 200 book")
    expect is_correct(first)
    tallies = admin().get("/students/2").body

    expect correct("loan", "200", "book", "null").status() == 200
    expect cy.get("/attempts/{first.int_at("id")}").body == first.body
    expect admin().get("/students/2").body == tallies

    again = submit(cy, delete_of("author", 2), "blocks loan 200 book")
    expect again.text_at("report.outcome") == "succeeded"
    expect again.json_at("report.effects")
      == json.encode(effects("deleted author 2, deleted book 20"))
    expect not is_correct(again)
  })
}

test "a refused correction changes nothing, and the reply says what's wrong" {
  with_exercise(lent_books, () => {
    defined = starting_tables()
    for (body, field) in [
      (correction("shelf", "1", "name", "1"), "table"),
      (correction("book", "99", "author", "1"), "key"),
      (correction("book", `"10"`, "author", "1"), "key"),
      (correction("book", "10", "isbn", "1"), "column"),
      (correction("book", "10", "isbn", "null"), "column"),
      (correction("book", "11", "id", "12"), "column"),
      (correction("book", "11", "id", "11"), "column"),
      (correction("book", "10", "author", "3"), "value"),
      (correction("book", "10", "author", `"1"`), "value"),
      (correction("book", "10", "author", "20"), "value"),
      (correction("author", "1", "name", "1.5"), "value"),
      (correction("author", "1", "name", "9223372036854775808"), "value"),
      (correction("author", "1", "name", json.quote("é".repeat(100) + "x")), "value"),
      (correction("author", "1", "name", `"a\u0000"`), "value"),
      (`{"table":"author","key":1,"column":"name"}`, "value"),
    ] {
      reply = admin().post("/exercises/1/corrections", body)
      expect reply.status() == 400 and reply.text_at("field") == field
      expect starting_tables() == defined
    }

    valid = correction("author", "1", "name", json.quote("é".repeat(100)))
    for client in [add_account("ann"), add_account("tam", "assistant")] {
      expect client.post("/exercises/1/corrections", valid).status() == 403
    }

    expect admin().post("/exercises/2/corrections", valid).status() == 404
    expect starting_tables() == defined
    expect admin().post("/exercises/1/corrections", valid).text_at("tables.0.rows.0.name")
      == "é".repeat(100)
  })
}

test "corrections that come at once all count" {
  with_exercise(lent_books, () => {
    defined = starting_tables()
    bodies = [
      correction("author", "1", "name", `"Austen"`),
      correction("book", "11", "author", "2"),
      correction("review", "100", "book", "20"),
      correction("loan", "200", "book", "10"),
    ]
    statuses =
      tasks.map_index(4, at => admin().post("/exercises/1/corrections", bodies[at]).status())
    expect statuses == [200, 200, 200, 200]
    expect starting_tables()
      == with_book_11_moved(defined)
        .replace("Austin", "Austen")
        .replace(`{"id":100,"book":10}`, `{"id":100,"book":20}`)
        .replace(`{"id":200,"book":20}`, `{"id":200,"book":10}`)
    expect submit(add_account("di"), delete_of("author", 1)).json_at("report.effects")
      == json.encode(effects("blocks loan 200 book"))
  })
}

test "a retry of a correction doesn't undo a later one" {
  with_exercise(lent_books, () => {
    keyed = admin().with_header("idempotency-key", "k")
    body = correction("author", "1", "name", `"Austen"`)
    first = keyed.post("/exercises/1/corrections", body)
    later = correct("author", "1", "name", `"Jane Austen"`)
    expect first.status() == 200 and keyed.post("/exercises/1/corrections", body).body == first.body
    expect with_all_reached(admin().get("/exercises/1").body) == later.body
  })
}

test "an assignment that a student has answered keeps its rows, and shows them" {
  with_class(class => {
    defined = starting_tables()
    set_three_questions()
    expect answer(class.ann, each(1, 2)).status() == 201
    summary = admin().get("/assignments/1/summary").body

    move_book_11()
    expect correct("review", "100", "book", "null").status() == 200
    expect admin().get("/assignments/1/summary").body == summary
    expect class.bo.get("/assignments/1").json_at("tables") == defined
    expect not is_marked_on_moved_book(class.bo)
    expect copy_of(class.bo) == starting_tables() and starting_tables() != defined

    expect close(admin()).status() == 200
    expect class.bo.get("/assignments/1").json_at("tables") == defined
  })
}

test "each assignment follows corrections until a student answers that one" {
  with_class(class => {
    Class { ann, bo, tam, .. } = class
    _ = define(admin(), lent_books)
    for exercise in [1, 1, 2] { _ = assign(admin(), three_questions(), exercise) }
    for assignment in [1, 3] { expect not is_marked_on_moved_book(ann, assignment) }
    expect practice(tam) == "201"

    move_book_11()
    moved = starting_tables()
    expect bo.get("/assignments/2").json_at("tables") == moved
    expect bo.get("/assignments/3").json_at("tables") == bo.get("/exercises/2").json_at("tables")
    expect is_marked_on_moved_book(ann, 2)

    expect correct("book", "11", "author", "1").status() == 200
    expect bo.get("/assignments/2").json_at("tables") == moved
    expect [1, 2, 3].map(id => is_marked_on_moved_book(bo, id)) == [false, true, false]
  })
}

test "a correction that's refused, or changes nothing, leaves an assignment as it was" {
  with_class(class => {
    set_three_questions()
    _ = answer(class.ann, 1)
    shown = class.ann.get("/assignments/1").body
    expect correct("book", "11", "author", "1").status() == 200
    expect correct("book", "11", "author", "3").status() == 400
    expect class.ann.get("/assignments/1").body == shown
  })
}

test "everyone's answer is marked on the same rows, even if a correction comes at the same time" {
  delay = each(-4..8)
  with_class(class => {
    set_three_questions()
    students = [class.ann, class.bo, class.cy]
    marked = tasks.map_index(students.size + 1, who => {
      is_student = who < students.size
      for _ in 0..(if is_student { -delay } else { delay }) { _ = admin().get("/assignments") }
      if is_student { return some(is_marked_on_moved_book(students[who])) }
      move_book_11()
      none
    })

    last = is_marked_on_moved_book(class.di)
    expect marked == [some(last), some(last), some(last), none]
  })
}

test "a correction and the rows that it leaves to an assignment are saved together, whatever fails" {
  set_time_limit(5m)
  with_exercise(lent_books, () => {
    (ann, bo, defined) = (add_account("ann"), add_account("bo"), starting_tables())
    for _ in 0..2 { set_three_questions() }
    expect not is_marked_on_moved_book(ann)
    _ = simulate(() => correct("book", "11", "author", "2"))
    is_moved = starting_tables() != defined
    made = if is_moved { 1 } else { 0 }
    expect test_db.rows("select assignment_id from kept_dataset").size == made
    expect read_version(bo, 1) == Version {}
    expect read_version(bo, 2) == Version { revision: made, is_moved }

    move_book_11()
    expect starting_tables() == with_book_11_moved(defined) and not is_marked_on_moved_book(bo)
  })
}

test "an exercise that was stored and answered before there were corrections can be corrected" {
  earlier: Sql = `
    insert into exercise (title, dataset) values ('Old', '{"tables":[
      {"name":"author","key":"id","columns":["id","name"],"rows":[{"id":1,"name":"Austin"}]}]}');
    insert into account (name, role) values ('ann', 'student');
    insert into assignment (title, exercise_id) values ('Old', 1);
    insert into question values (1, 1, '{"type":"delete","table":"author","key":1}');
    insert into attempt (student_id, exercise_id, assignment_id, question, outcome, is_correct, report)
    values (2, 1, 1, 1, 'succeeded', true, '{"edit":{"type":"delete","table":"author","key":1},
      "prediction":[],"outcome":"succeeded",
      "effects":[{"table":"author","key":1,"effect":"deleted"}],
      "explanation":[{"step":1,"text":"author 1 is deleted, because you asked for that."}],
      "mark":{"is_correct":true,"missed":[],"unexpected":[]},"links":[]}')
    `
  with_data_from(:before_summaries, earlier, () => {
    defined = starting_tables()
    expect correct("author", "1", "name", `"Austen"`).status() == 200
    expect starting_tables() == defined.replace("Austin", "Austen") and defined.contains("Austin")
    expect admin().get("/assignments/1").json_at("tables") == defined
  })
}

// ## The rows that an assignment is marked on

test "an assignment that only staff have answered follows a correction" {
  with_class(class => {
    set_one_question()
    trial = answer(admin(), 1, old_answer)
    expect is_correct(trial) and is_correct(answer(class.tam, 1, old_answer))

    expect not_reached("book", "11", "author", "2") == "[]"
    expect read_version(class.ann, 1) == Version { revision: 1, is_moved: true }
    reply = answer(class.ann, 1, new_answer, revision: 1)
    expect is_correct(reply)
    expect reply.json_at("report.links")
      == `[{"event":"delete","action":"cascade","is_right":true},`
        + `{"event":"delete","action":"set_null","is_right":true}]`

    expect admin().get("/attempts/{trial.int_at("id")}").body == trial.body
    expect status_of(answer(admin(), 1, new_answer)) == "409 already_answered"
  })
}

test "a correction names the open assignments that have another value in its cell" {
  with_class(class => {
    for _ in 0..3 { set_one_question() }
    for id in [1, 2] { _ = answer(class.ann, 1, old_answer, id) }
    _ = close(admin(), 2)

    for _ in 0..2 { expect not_reached("book", "11", "author", "2") == "[1]" }
    for id in [1, 2] {
      expect read_version(class.bo, id) == Version { revision: 0, is_moved: false }
    }

    expect revision_of(3) == 1
    expect is_correct(answer(class.bo, 1, old_answer))
    expect not_reached("book", "10", "author", "1") == "[]"
    expect not_reached("book", "11", "author", "1") == "[]"
    expect [1, 3].map(id => revision_of(id)) == [0, 2]
  })
}

test "a correction names only its own exercise's assignments, and a cell that's left out is null" {
  with_exercise(lent_books, () => {
    ann = add_account("ann")
    _ = define(admin(), lent_books)
    for exercise in [1, 2, 1] { _ = assign(admin(), three_questions(), exercise) }
    for id in [3, 2] { _ = answer(ann, 1, "", id) }

    other = correct("author", "2", "name", "7", exercise: 2)
    expect other.json_at("not_reached") == "[2]"
    expect not_reached("author", "2", "name", "7") == "[3]"

    expect answer(ann, 1, revision: 1).status() == 201
    expect not_reached("author", "2", "name", `"7"`) == "[1,3]"
    expect not_reached("author", "2", "name", "null") == "[1]"
  })
}

test "stored assignments start at revision 0, and kept rows stay kept without a student's answer" {
  earlier: Sql = `
    insert into exercise (title, dataset) values ('Old', '{"tables":[
      {"name":"author","key":"id","columns":["id","name"],"rows":[{"id":1,"name":"Austen"}]}]}');
    insert into assignment (title, exercise_id) values ('Kept', 1), ('Following', 1);
    insert into kept_dataset select 1, replace(dataset, 'Austen', 'Austin') from exercise
    `
  with_data_from(:before_revisions, earlier, () => {
    expect [1, 2].map(id => revision_of(id)) == [0, 0]
    expect not_reached("author", "1", "name", `"Eliot"`) == "[1]"
    expect admin().get("/assignments/1").text_at("tables.0.rows.0.name") == "Austin"
    expect admin().get("/assignments/2").text_at("tables.0.rows.0.name") == "Eliot"
    expect [1, 2].map(id => revision_of(id)) == [0, 1]
  })
}

test "an answer to rows that have since been corrected is refused, and uses nothing up" {
  with_class(class => {
    Class { ann, bo, tam, .. } = class
    set_one_question()
    (defined, shown) = (starting_tables(), ann.get("/assignments/1"))
    move_book_11()
    for client in [ann, tam, admin()] {
      expect status_of(answer(client, 1, old_answer)) == "409 rows_changed"
      for other in [0, 2, -1] {
        expect status_of(answer(client, 1, old_answer, revision: other)) == "409 rows_changed"
      }
    }

    expect shown.int_at("revision") == 0 and shown.json_at("tables") == defined
    keyed = ann.with_header("idempotency-key", "k")
    expect status_of(answer(keyed, 1, "deleted book 99", revision: 0)) == "409 rows_changed"
    expect ann.get("/attempts").int_at("items.size") == 0
    expect tam.get("/assignments/1/summary").int_at("started") == 0

    expect is_correct(answer(keyed, 1, new_answer, revision: 1))
    expect status_of(answer(ann, 1, revision: 0)) == "409 already_answered"
    _ = close(admin())
    expect status_of(answer(bo, 1, revision: 0)) == "409 closed"
  })
}

test "an assignment starts at revision 0, and stays there while its rows do" {
  with_class(class => {
    _ = define(admin(), lent_books)
    move_book_11()
    set_one_question()
    shown = class.ann.get("/assignments/1")
    expect shown.int_at("revision") == 0 and shown.json_at("tables") == starting_tables()

    move_book_11()
    expect correct("book", "11", "author", "3").status() == 400
    elsewhere = correct("book", "10", "author", "2", exercise: 2)
    expect elsewhere.status() == 200 and class.ann.get("/assignments/1").body == shown.body

    for revision in [`"x"`, `"0"`, "0.5", "null"] {
      body = `{"prediction":[],"revision":` + revision + "}"
      refused = class.ann.post("/assignments/1/questions/1/answer", body)
      expect refused.status() == 400 and refused.text_at("field") == "revision"
    }

    expect is_correct(answer(class.ann, 1, new_answer))
  })
}

type Act = reads(Person) | answers(Person) | corrects | closes

// A student's answer or closing settles an assignment, so those are drawn less often.
fn draw_act(edit rng: random.Rng) -> Act {
  if rng.chance(0.03) { return :closes }
  if rng.chance(0.15) { return :corrects }
  who: Person = if rng.chance(0.4) { :tam } else { Person.all[rng.below(3)] }
  if rng.chance(0.5) { :reads(who) } else { :answers(who) }
}

// A model of an assignment.
data Modeled {
  version: Version = Version {},
  is_open: Bool = true,
  answered_by: List<Person> = [],
  last_read: Map<Person, Version> = Map(),
}

fn Modeled.follows_corrections(self) -> Bool { @answered_by.all(who => who is :tam) }

test "whatever happens, I'm marked on the rows that I read, which follow corrections until a student answers" (
  seed: Int,
) {
  set_time_limit(5m)
  with_exercise(lent_books, () => {
    people = [add_account("ann"), add_account("bo"), add_account("tam", "assistant")]
    for _ in 0..3 { set_one_question() }

    var rng = random.new(seed), is_moved = false, models = List.filled(3, Modeled {})
    for _ in 0..50 {
      id = 1 + rng.below(3)
      model = models[id - 1]
      match draw_act(edit rng) {
        :corrects => {
          is_moved = not is_moved
          for edit other in models {
            if not other.follows_corrections() { continue }
            other.version = Version { revision: other.version.revision + 1, is_moved }
          }

          behind = [1, 2, 3].filter(
            at => models[at - 1].is_open and models[at - 1].version.is_moved != is_moved
          )
          author = if is_moved { "2" } else { "1" }
          expect not_reached("book", "11", "author", author) == json.encode(behind)
        }
        :closes => {
          expect close(admin(), id).status() == 200
          models[id - 1].is_open = false
        }
        :reads(who) => {
          expect read_version(people[Int(who)], id) == model.version
          models[id - 1].last_read[who] = model.version
        }
        :answers(who) => {
          seen = model.last_read.get(who) else Version {}
          reply = answer(people[Int(who)], 1, "", id, seen.revision)
          if model.answered_by.has(who) {
            expect status_of(reply) == "409 already_answered"
          } else if not model.is_open {
            expect status_of(reply) == "409 closed"
          } else if seen != model.version {
            expect status_of(reply) == "409 rows_changed"
          } else {
            expect spares_book_11(reply) == seen.is_moved
            models[id - 1].answered_by.push(who)
          }
        }
      }
    }

    // Everyone who's still to answer would be marked on those rows too.
    cy = add_account("cy")
    for at, model in models {
      if model.is_open {
        expect is_marked_on_moved_book(cy, at + 1) == model.version.is_moved
      }
    }
  })
}

// Starts these calls a second apart. Any that writes to that SQL table waits there until all of
// them have started, so the later ones come in the middle of it.
fn overlap<T>(table: sql.Fragment<Stalled>, count: Int, call: concurrent fn(Int) -> T) -> List<T> {
  (_, results) = tasks.all(
    () => with db.Pool = db.new_pool(), db.Db = test_db.of_scene() {
      db.transaction_no_retry(tx => {
        tx.execute("lock table {table} in share mode")
        _ = tx.one<Text>("select set_config('idle_in_transaction_session_timeout', '0', true)")
        _ = tasks.sleep(1s * (count + 1))
      })
    },
    () => tasks.map_index(count, at => {
      _ = tasks.sleep(1s * (at + 1))
      call(at)
    }),
  )
  results
}

type Stalled {}

test "a revision stands for one set of rows, even if the assignment is set during a correction" {
  with_class(class => {
    early = overlap("exercise", 3, turn => {
      if turn == 0 { move_book_11() }
      if turn == 1 { set_one_question() }
      if turn == 2 and class.ann.get("/assignments/1").status() == 200 {
        return some(read_version(class.ann, 1))
      }

      none
    })

    last = read_version(class.ann, 1)
    readings = early.filter_map(seen => seen)
    expect last.is_moved and readings.all(seen => (seen.revision == last.revision) == seen.is_moved)
  })
}

test "an answer that comes during a correction is refused, since it can't have seen that" {
  with_class(class => {
    set_one_question()
    statuses = overlap(
      "exercise",
      2,
      turn => status_of(
        if turn == 0 {
          correct("book", "11", "author", "2")
        } else {
          answer(class.ann, 1, old_answer)
        }
      ),
    )
    expect statuses == ["200", "409 rows_changed"]
  })
}

test "a copy doesn't lose a correction that came during its first edit" {
  with_exercise(lent_books, () => {
    ann = add_account("ann")
    shown = overlap("exercise_copy", 2, turn => {
      if turn == 0 {
        expect submit(ann, delete_of("review", 100)).status() == 201
      } else {
        expect correct("author", "1", "name", `"Austen"`).status() == 200
      }

      copy_of(ann).contains("Austen")
    })

    // The edit was under way first, so it comes wholly before the correction.
    expect shown == [false, false]
    expect ann.delete("/exercises/1/copy").status() == 204 and copy_of(ann).contains("Austen")
  })
}

test "an edit comes wholly before a correction or wholly after, and later ones don't put it off" {
  // Ann's edit stalls before it saves her copy or her attempt, or else the correction stalls.
  table: sql.Fragment<Stalled> = match each(0..3) {
    0 => "exercise_copy"
    1 => "attempt"
    else => "exercise"
  }

  with_exercise(lent_books, () => {
    (ann, bo) = (add_account("ann"), add_account("bo"))
    is_moved = overlap(table, 3, turn => {
      if turn == 1 {
        move_book_11()
        return copy_of(ann).contains(`{"id":11,"author":2}`)
      }

      spares_book_11(submit(if turn == 0 { ann } else { bo }, delete_of("author", 1)))
    })

    expect is_moved == [false, false, true]
    expect copy_of(bo).contains(`{"id":11,"author":2}`)
  })
}

// ## Keeping students apart

// The student's name goes into their copy, so that a leak of it is recognized.
fn set_up_student(name: Str) -> Customer {
  student = add_account(name)
  _ = submit(student, :key_change(KeyChange {
    table: "author",
    key: :number(2),
    new_key: :text(name),
  }))

  // These are blocked, so the test can send them again.
  _ = submit(student, key_change_of("book", 10, 20), "updated book 20 id, emptied loan L1 book_id")
  _ = submit(student, :key_change(KeyChange {
    table: "author",
    key: :text(name),
    new_key: :number(1),
  }))

  _ = submit(student, :delete(RowId { table: "author", key: :text(name) }), "deleted book 20")
  _ = submit(student, delete_of("book", 20), "blocks loan L1 book_id")
  _ = student.get("/exercises/1/copy")
  _ = student.get("/attempts?after={student.get("/attempts?limit=1").text_at("next")}")

  // This is on another exercise, so that the test can still practice at the first.
  assignment = assign(admin(), three_questions(), exercise: 2).int_at("id")
  _ = answer(student, 1, "emptied loan L1 book_id", assignment)
  _ = answer(student, 3, "updated book 10 author_id", assignment)
  Customer {
    people: [student],
    staff: [admin()],
    staff_only: [
      "/accounts/*",
      "POST /exercises",
      "POST /exercises/:id/corrections",
      "POST /assignments",
      "POST /assignments/:id/close",
      "GET /assignments/:id/students",
      "GET /assignments/:id/summary",
      "/students/*",
    ],
  }
}

fn with_library(scene: fn()) { with_exercise(library_tables, scene) }

fn with_two_libraries(scene: fn()) {
  with_library(() => {
    _ = define(admin(), library_tables)
    scene()
  })
}

// This finds each route by itself, including any that are added later.
test "each route keeps students apart" {
  set_time_limit(5m)
  access_test.run(with_two_libraries, set_up_student, [
    :shared("GET /exercises"),
    :shared("GET /exercises/:id"),
    :shared("GET /assignments"),
    :shared_input("/assignments/:id/*", "id"),
    :shared_input("POST /assignments/:id/questions/:number/answer", "number"),
    :shared_input("/exercises/:exercise_id/*", "exercise_id"),
  ])
}

// Attempts are numbered in one series, so the id of Bo's next one shows how many were made since
// his last. README.md gives that as a limit. The next test has him make one.
test "Bo can't tell that Ann has done any work, until he makes an attempt himself" {
  set_time_limit(5m)
  two_worlds.run(
    with_library,
    worlds => {
      (ann, bo) = (add_account("ann"), add_account("bo"))
      _ = submit(bo, delete_of("author", 2))
      _ = worlds.secretly(
        owner: ann,
        outsiders: [bo, anonymous()],
        () => submit(ann, delete_of("author", 1)),
      )
      worlds.also_get(["/attempts?limit=1", "/attempts?student_id=2", "/attempts?exercise_id=1"])
    },
    except: ["POST /exercises/:exercise_id/attempts"],
  )
}

test "Bo can't tell what Ann did, even if he sends the same edit under her idempotency key" {
  set_time_limit(5m)
  two_worlds.run(with_library, worlds => {
    (ann, bo) = (add_account("ann"), add_account("bo"))
    _ = worlds.secretly_either(
      owner: ann,
      outsiders: [bo, anonymous()],
      () => submit(ann.with_header("idempotency-key", "k"), delete_of("author", 1)),
      () => submit(ann, delete_of("author", 2), "blocks loan L1 book_id"),
    )

    expect submit(bo.with_header("idempotency-key", "k"), delete_of("author", 1)).status() == 201
    worlds.also_get(["/attempts?limit=1", "/attempts?student_id=2", "/attempts?exercise_id=1"])
  })
}

test "Bo can't tell what Ann answered, or which question" {
  set_time_limit(5m)
  two_worlds.run(with_library, worlds => {
    (ann, bo) = (add_account("ann"), add_account("bo"))
    set_three_questions()
    _ = worlds.secretly_either(
      owner: ann,
      outsiders: [bo, anonymous()],
      () => answer(ann.with_header("idempotency-key", "k"), 1),
      () => answer(ann, 2, "blocks loan L1 book_id"),
    )

    expect answer(bo.with_header("idempotency-key", "k"), 1).status() == 201
    expect answer(bo, 3).status() == 201 and practice(bo) == "409 answer_first"
    expect answer(bo, 2).status() == 201 and practice(bo) == "201"
    worlds.also_get(["/attempts?assignment_id=1", "/attempts?assignment_id=1&student_id=2"])
  })
}
