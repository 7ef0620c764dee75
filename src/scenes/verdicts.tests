// The verdicts in a report, and the tallies of them that staff see.
import json
import /src/diagnosis { Verdict }
import /src/edits { Edit }
import /src/main
import /src/predictions { Mark }
import /src/samples { delete_of, effects, key_change_of, library_tables }
import ../marking
import ./lab {
  add_account, admin, copy_of, is_correct, starting_tables, submit, with_class, with_exercise,
}

with main

test "an assistant sees which kinds of link each student gets wrong" {
  with_exercise(library_tables, () => {
    (ann, bo, tam) = (add_account("ann"), add_account("bo"), add_account("tam", "assistant"))
    _ = add_account("cy")
    for prediction in ["deleted book 20", "deleted book 20", "blocks loan L1 book_id"] {
      _ = submit(ann, delete_of("author", 2), prediction)
    }

    expect submit(ann, key_change_of("book", 20, 21)).json_at("report.links")
      == `[{"event":"key_change","action":"set_null","is_right":false}]`
    _ = submit(bo, delete_of("author", 1))
    _ = submit(tam, delete_of("author", 1))

    class = tam.get("/students")
    expect class.int_at("items.size") == 3 and class.text_at("items.0.name") == "ann"
    expect class.json_at("items.0.links")
      == `[{"event":"delete","action":"block","tested":3,"wrong":2},`
        + `{"event":"key_change","action":"set_null","tested":1,"wrong":1},`
        + `{"event":"delete","action":"cascade","tested":2,"wrong":0}]`
    expect class.json_at("items.2.links") == "[]"
    expect tam.get("/students/3").json_at("links")
      == `[{"event":"delete","action":"cascade","tested":1,"wrong":1}]`
    expect tam.get("/students/4").status() == 404
    expect ann.get("/students").status() == 403 and ann.get("/students/3").status() == 403
  })
}

// Has a new student make an edit that succeeds, and returns its mark and its verdicts, once staff
// are seen to have a tally for just those.
fn first_attempt(change: Edit, prediction: Str) -> Text {
  reply = submit(add_account("ann"), change, prediction)
  expect reply.text_at("report.outcome") == "succeeded"
  verdicts = json.decode<List<Verdict>>(reply.json_at("report.links"))

  progress = admin().get("/students/{reply.int_at("student_id")}")
  expect progress.int_at("links.size") == verdicts.size
  for verdict in verdicts {
    tally = json.object().put("event", verdict.event).put("action", verdict.action)
    wrong = if verdict.is_right { 0 } else { 1 }
    expect progress.contains(tally.put("tested", 1).put("wrong", wrong).finish())
  }

  mark = if is_correct(reply) { "correct" } else { "incorrect" }
  kinds = verdicts.map(verdict => {
    "{verdict.event.name}/{verdict.action.name} {if verdict.is_right { "right" } else { "wrong" }}"
  })

  "{mark}: {kinds.join(", ")}"
}

test "an assistant sees when a student expects a link to delete too much" {
  both_reviewed = library_tables.replace(`{"id":101,"book_id":null}`, `{"id":200,"book_id":20}`)
  with_exercise(both_reviewed, () => {
    (author, right) = (delete_of("author", 1), "deleted book 10, emptied review 100 book_id")
    for follow_on in ["", ", emptied review 200 book_id", ", deleted review 200"] {
      expect first_attempt(author, "{right}, deleted book 20{follow_on}")
        == "incorrect: delete/cascade wrong, delete/set_null right"
    }

    expect first_attempt(author, "{right}, deleted review 200")
      == "incorrect: delete/cascade right, delete/set_null wrong"
    expect first_attempt(
      key_change_of("author", 1, 3),
      "updated book 10 author_id, deleted book 20",
    ) == "incorrect: key_change/cascade wrong"
    expect first_attempt(delete_of("book", 10), "emptied review 100 book_id, deleted book 20")
      == "incorrect: delete/set_null right"
    expect first_attempt(delete_of("review", 100), "deleted book 10")
      == "incorrect: delete/set_null wrong"
    expect first_attempt(author, right) == "correct: delete/cascade right, delete/set_null right"
  })
}

const mentored_staff: Str = `
  [
    {"name":"staff","key":"id","columns":["id","boss","mentor"],
     "links":{"boss":{"table":"staff","on_delete":"cascade","on_key_change":"cascade"},
              "mentor":{"table":"staff","on_delete":"set_null","on_key_change":"set_null"}},
     "rows":[{"id":1},{"id":2,"boss":1,"mentor":3},{"id":3}]}
  ]
  `

test "another link of a row that a cascade deletes is excused if its target is expected to change" {
  with_exercise(mentored_staff, () => {
    expect first_attempt(delete_of("staff", 1), "emptied staff 2 mentor")
      == "incorrect: delete/cascade wrong, delete/set_null wrong"
    expect first_attempt(delete_of("staff", 1), "emptied staff 2 mentor, updated staff 3 id")
      == "incorrect: delete/cascade wrong"
  })
}

// ## A key that's taken

test "a key that's taken doesn't hide a link that would block the change too" {
  with_class(class => {
    (key, loan) = ("blocks book 10 id", "blocks loan 200 book")
    for (prediction, missed, is_right) in [
      ("{key}, {loan}", "", true),
      (key, loan, false),
      (loan, key, true),
    ] {
      reply = submit(class.ann, key_change_of("book", 20, 10), prediction)
      report = json.decode<marking.Report>(reply.json_at("report"))
      expect report.outcome is :blocked and report.effects == effects("{key}, {loan}")
      expect report.mark
        == Mark { is_correct: missed.is_empty(), missed: effects(missed), unexpected: [] }
      expect report.links == [Verdict { event: :key_change, action: :block, is_right }]
      expect report.explanation.map(line => line.caused_by) == [none, 1, 1]
      expect copy_of(class.ann) == starting_tables()
    }
  })
}

test "a key that's taken counts against no kind, and the links are judged as in any blocked edit" {
  with_class(class => {
    change = key_change_of("author", 1, 2)
    named = submit(class.ann, change, "blocks author 2 id")
    expect is_correct(named) and named.json_at("report.links") == "[]"
    for book in [10, 11] {
      expect named.contains("book {book} would have author changed to 2")
    }

    overlooked = submit(class.ann, change)
    expect not is_correct(overlooked)
    expect overlooked.json_at("report.links")
      == `[{"event":"key_change","action":"cascade","is_right":false}]`

    unlinked = submit(class.ann, key_change_of("book", 11, 10))
    expect not is_correct(unlinked) and unlinked.json_at("report.links") == "[]"
  })
}

const two_passports: Str = `
  [
    {"name":"person","key":"id","columns":["id"],"rows":[{"id":1},{"id":2}]},
    {"name":"passport","key":"id","columns":["id"],"rows":[{"id":1},{"id":2}],
     "links":{"id":{"table":"person","on_delete":"cascade","on_key_change":"cascade"}}}
  ]
  `

test "a key that's taken blocks only in the edited table, even if a cascade would carry it on" {
  with_exercise(two_passports, () => {
    (ann, change) = (add_account("ann"), key_change_of("person", 1, 2))
    one = submit(ann, change, "blocks person 2 id")
    expect is_correct(one) and one.json_at("report.links") == "[]"

    both = submit(ann, change, "blocks person 2 id, blocks passport 2 id")
    expect json.decode<Mark>(both.json_at("report.mark"))
      == Mark { is_correct: false, missed: [], unexpected: effects("blocks passport 2 id") }
    expect both.json_at("report.links")
      == `[{"event":"key_change","action":"cascade","is_right":false}]`
  })
}
