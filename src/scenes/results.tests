// An assignment's results, and its summary.
import json
import server/scenarios { Reply }
import /src/main
import /src/predictions { RowEffect }
import /src/samples { delete_of, lent_books, library_tables }
import /src/students { Tally }
import ./lab {
  Class, add_account, admin, answer, assign, close, practice, set_one_question, set_three_questions,
  solutions, with_class, with_exercise,
}

with main

// Runs a scene in which Ann has finished assignment 1, Bo and Cy have started, and Di hasn't.
fn with_answers(scene: fn(Class)) {
  with_class(class => {
    set_three_questions()
    for question in [3, 1, 2] { _ = answer(class.ann, question, solutions[question - 1]) }
    _ = answer(class.bo, 1, "deleted book 10, deleted book 11, deleted review 100")
    _ = answer(class.bo, 2, "deleted loan 200, deleted book 20")
    _ = answer(class.cy, 1)

    // None of these shows in its results.
    expect answer(class.tam, 1).status() == 201 and practice(class.ann) == "201"
    set_three_questions()
    expect answer(class.di, 1, assignment: 2).status() == 201

    if each(false, true) { _ = close(admin()) }
    scene(class)
  })
}

// Reads a list of tallies as "delete/cascade 0 of 2, delete/block 1 of 1".
fn tallies_at(reply: Reply, path: Str) -> Text {
  tallies = json.decode<List<Tally>>(reply.json_at(path))
  tallies
    .map(kind => "{kind.event.name}/{kind.action.name} {kind.wrong} of {kind.tested}")
    .join(", ")
}

test "staff see each student's answers to an assignment, and the kinds of link that they got wrong" {
  with_answers(class => {
    results = class.tam.get("/assignments/1/students")
    expect results.int_at("items.size") == 4
    for at, (name, answered, correct, links) in [
      (
        "ann",
        3,
        3,
        "delete/block 0 of 1, delete/cascade 0 of 1, delete/set_null 0 of 1, key_change/cascade 0 of 1",
      ),
      ("bo", 2, 0, "delete/block 1 of 1, delete/set_null 1 of 1, delete/cascade 0 of 2"),
      ("cy", 1, 0, "delete/cascade 1 of 1"),
    ] {
      expect results.text_at("items.{at}.name") == name
      expect results.int_at("items.{at}.answered") == answered
      expect results.int_at("items.{at}.correct") == correct
      expect tallies_at(results, "items.{at}.links") == links
    }

    expect results.json_at("items.3")
      == `{"id":5,"name":"di","answered":0,"correct":0,"answers":[],"links":[]}`
    expect results.json_at("items.0.answers")
      == `[{"question":1,"attempt_id":2,"is_correct":true},`
        + `{"question":2,"attempt_id":3,"is_correct":true},`
        + `{"question":3,"attempt_id":1,"is_correct":true}]`

    next = admin().get("/assignments/1/students?limit=1").text_at("next")
    expect admin().get("/assignments/1/students?limit=1&after={next}").json_at("items")
      == "[{results.json_at("items.1")}]"
    expect class.ann.get("/assignments/1/students").status() == 403
    expect class.tam.get("/assignments/3/students").status() == 404
  })
}

// Reads a list of a summary's effects as "deleted book 10 by 2, blocks loan 200 book by 1".
fn mistakes_at(reply: Reply, path: Str) -> Text {
  listed = json.parse(reply.json_at(path))
  entries = listed.root().items().map(entry => {
    found = entry.decode<RowEffect>()
    column = found.column.map(name => " {name}") else ""
    "{found.effect.name} {found.table} {json.encode(found.key)}{column} by {entry.at("students").int()}"
  })

  entries.join(", ")
}

test "the summary counts students, and lists each question's commonest mistakes" {
  with_answers(class => {
    summary = class.tam.get("/assignments/1/summary")
    expect ["students", "started", "finished"].map(name => summary.int_at(name)) == [4, 3, 1]
    expect tallies_at(summary, "links")
      == "delete/block 1 of 2, delete/cascade 1 of 3, delete/set_null 1 of 2, key_change/cascade 0 of 1"

    expect summary.int_at("questions.size") == 3
    expect summary.json_at("questions.0").starts_with(`{"number":1,"answered":3,"correct":1,`)
    expect mistakes_at(summary, "questions.0.missed")
      == "emptied review 100 book by 2, deleted book 10 by 1, deleted book 11 by 1"
    expect summary.json_at("questions.0.unexpected")
      == `[{"table":"review","key":100,"effect":"deleted","students":1}]`

    expect summary.json_at("questions.1").starts_with(`{"number":2,"answered":2,"correct":1,`)
    expect mistakes_at(summary, "questions.1.missed") == "blocks loan 200 book by 1"
    expect mistakes_at(summary, "questions.1.unexpected")
      == "deleted book 20 by 1, deleted loan 200 by 1"
    expect summary.json_at("questions.2")
      == `{"number":3,"answered":1,"correct":1,"missed":[],"unexpected":[]}`

    expect class.ann.get("/assignments/1/summary").status() == 403
    expect class.tam.get("/assignments/3/summary").status() == 404
  })
}

test "an assignment has results before there are any students" {
  with_exercise(library_tables, () => {
    set_one_question()
    expect answer(admin(), 1).status() == 201
    expect admin().get("/assignments/1/students").body == `{"items":[]}`
    expect admin().get("/assignments/1/summary").body
      == `{"students":0,"started":0,"finished":0,"links":[],`
        + `"questions":[{"number":1,"answered":0,"correct":0,"missed":[],"unexpected":[]}]}`
  })
}

test "results cover a student who came after closing, and a blocked edit itself is unexpected" {
  with_exercise(lent_books, () => {
    _ = assign(admin(), [delete_of("author", 2)])
    expect answer(add_account("ann"), 1, "deleted author 2, deleted book 20").status() == 201
    expect close(admin()).status() == 200
    _ = add_account("bo")

    results = admin().get("/assignments/1/students")
    expect results.text_at("items.1.name") == "bo" and results.int_at("items.1.answered") == 0

    summary = admin().get("/assignments/1/summary")
    expect ["students", "started", "finished"].map(name => summary.int_at(name)) == [2, 1, 1]
    expect mistakes_at(summary, "questions.0.missed") == "blocks loan 200 book by 1"
    expect mistakes_at(summary, "questions.0.unexpected")
      == "deleted author 2 by 1, deleted book 20 by 1"
  })
}

test "the summary keeps the same five mistakes, whoever answered first" {
  with_class(class => {
    set_three_questions()
    var turns = [
      (class.ann, "deleted review 100, deleted loan 200, deleted book 20"),
      (class.bo, "deleted book 11, deleted book 10, deleted author 2, deleted review 100"),
    ]
    if each(false, true) { turns.reverse() }
    for (student, prediction) in turns { _ = answer(student, 3, prediction) }

    expect mistakes_at(admin().get("/assignments/1/summary"), "questions.2.unexpected")
      == "deleted review 100 by 2, deleted author 2 by 1, deleted book 10 by 1, "
        + "deleted book 11 by 1, deleted book 20 by 1"
  })
}
