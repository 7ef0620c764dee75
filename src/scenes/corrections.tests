// What a correction does to its exercise, and to students' copies and attempts.
import json
import tasks
import /src/main
import /src/samples { delete_of, effects, key_change_of, lent_books }
import ./lab {
  add_account, admin, copy_of, correct, correction, define, is_correct, move_book_11,
  starting_tables, submit, with_book_11_moved, with_exercise,
}

with main

// Returns the reply to a correction that leaves this exercise, and reaches all of its assignments.
fn with_all_reached(exercise: Str) -> Text { exercise.trim_suffix("}") + `,"not_reached":[]}` }

test "corrections add up, and change just their own cells of their own exercise" {
  with_exercise(lent_books, () => {
    _ = define(admin(), lent_books)
    (defined, other) = (admin().get("/exercises/1").body, admin().get("/exercises/2").body)
    expect correct("author", "1", "name", `"Austen"`).status() == 200

    corrected = defined.replace("Austin", "Austen").replace(`{"id":2}`, `{"id":2,"name":"Eliot"}`)
    for _ in 0..2 {
      reply = correct("author", "2", "name", `"Eliot"`)
      expect reply.status() == 200 and reply.body == with_all_reached(corrected)
      expect admin().get("/exercises/1").body == corrected
    }

    expect admin().get("/exercises/2").body == other and other.contains("Austin")
  })
}

test "a refused correction changes nothing, and the reply says what's wrong" {
  with_exercise(lent_books, () => {
    defined = starting_tables()
    for (body, field) in [
      (correction("shelf", "1", "name", "1"), "table"),
      (correction("book", "99", "author", "1"), "key"),
      (correction("book", `"10"`, "author", "1"), "key"),
      (correction("book", "10", "isbn", "1"), "column"),
      (correction("book", "10", "isbn", "null"), "column"),
      (correction("book", "11", "id", "12"), "column"),
      (correction("book", "11", "id", "11"), "column"),
      (correction("book", "10", "author", "3"), "value"),
      (correction("book", "10", "author", `"1"`), "value"),
      (correction("book", "10", "author", "20"), "value"),
      (correction("author", "1", "name", "1.5"), "value"),
      (correction("author", "1", "name", "9223372036854775808"), "value"),
      (correction("author", "1", "name", json.quote("é".repeat(100) + "x")), "value"),
      (correction("author", "1", "name", `"a\u0000"`), "value"),
      (`{"table":"author","key":1,"column":"name"}`, "value"),
    ] {
      reply = admin().post("/exercises/1/corrections", body)
      expect reply.status() == 400 and reply.text_at("field") == field
      expect starting_tables() == defined
    }

    valid = correction("author", "1", "name", json.quote("é".repeat(100)))
    for client in [add_account("ann"), add_account("tam", "assistant")] {
      expect client.post("/exercises/1/corrections", valid).status() == 403
    }

    expect admin().post("/exercises/2/corrections", valid).status() == 404
    expect starting_tables() == defined
    expect admin().post("/exercises/1/corrections", valid).text_at("tables.0.rows.0.name")
      == "é".repeat(100)
  })
}

test "corrections that come at once all count" {
  with_exercise(lent_books, () => {
    defined = starting_tables()
    bodies = [
      correction("author", "1", "name", `"Austen"`),
      correction("book", "11", "author", "2"),
      correction("review", "100", "book", "20"),
      correction("loan", "200", "book", "10"),
    ]
    statuses =
      tasks.map_index(4, at => admin().post("/exercises/1/corrections", bodies[at]).status())
    expect statuses == [200, 200, 200, 200]
    expect starting_tables()
      == with_book_11_moved(defined)
        .replace("Austin", "Austen")
        .replace(`{"id":100,"book":10}`, `{"id":100,"book":20}`)
        .replace(`{"id":200,"book":20}`, `{"id":200,"book":10}`)
    expect submit(add_account("di"), delete_of("author", 1)).json_at("report.effects")
      == json.encode(effects("blocks loan 200 book"))
  })
}

test "a retry of a correction doesn't undo a later one" {
  with_exercise(lent_books, () => {
    keyed = admin().with_header("idempotency-key", "k")
    body = correction("author", "1", "name", `"Austen"`)
    first = keyed.post("/exercises/1/corrections", body)
    later = correct("author", "1", "name", `"Jane Austen"`)
    expect first.status() == 200 and keyed.post("/exercises/1/corrections", body).body == first.body
    expect with_all_reached(admin().get("/exercises/1").body) == later.body
  })
}

// ## Copies and attempts

test "a copy that no edit has changed shows a correction at once" {
  with_exercise(lent_books, () => {
    (ann, defined) = (add_account("ann"), starting_tables())
    move_book_11()
    expect copy_of(ann) == with_book_11_moved(defined) and copy_of(ann) != defined

    reply = submit(ann, delete_of("author", 1), "deleted book 10, emptied review 100 book")
    expect is_correct(reply)
    expect ann.get("/exercises/1/copy").json_at("tables.1.rows")
      == `[{"id":11,"author":2},{"id":20,"author":2}]`
  })
}

test "an edited copy stays as it is until it's reset" {
  with_exercise(lent_books, () => {
    (bo, defined) = (add_account("bo"), starting_tables())
    expect submit(bo, delete_of("review", 100)).status() == 201
    edited = copy_of(bo)
    move_book_11()
    expect copy_of(bo) == edited
    expect submit(bo, delete_of("author", 1)).json_at("report.effects")
      == json.encode(effects("deleted author 1, deleted book 10, deleted book 11"))

    expect bo.delete("/exercises/1/copy").status() == 204
    expect copy_of(bo) == with_book_11_moved(defined)
    expect correct("author", "1", "name", `"Austen"`).json_at("tables") == copy_of(bo)
  })
}

test "a copy counts as edited after an edit that was undone, but not after one that was blocked" {
  with_exercise(lent_books, () => {
    (ann, bo, defined) = (add_account("ann"), add_account("bo"), starting_tables())
    expect submit(ann, delete_of("author", 2)).text_at("report.outcome") == "blocked"
    for change in [key_change_of("author", 1, 5), key_change_of("author", 5, 1)] {
      expect submit(bo, change).text_at("report.outcome") == "succeeded"
    }

    move_book_11()
    expect copy_of(ann) == with_book_11_moved(defined)
    expect copy_of(bo).contains(`{"id":11,"author":1}`)
    expect bo.delete("/exercises/1/copy").status() == 204
    expect copy_of(bo) == with_book_11_moved(defined)
  })
}

test "an attempt keeps its report and its tallies after a correction" {
  with_exercise(lent_books, () => {
    cy = add_account("cy")
    first = submit(cy, delete_of("author", 2), "blocks loan 200 book")
    expect is_correct(first)
    tallies = admin().get("/students/2").body

    expect correct("loan", "200", "book", "null").status() == 200
    expect cy.get("/attempts/{first.int_at("id")}").body == first.body
    expect admin().get("/students/2").body == tallies

    again = submit(cy, delete_of("author", 2), "blocks loan 200 book")
    expect again.text_at("report.outcome") == "succeeded"
    expect again.json_at("report.effects")
      == json.encode(effects("deleted author 2, deleted book 20"))
    expect not is_correct(again)
  })
}
