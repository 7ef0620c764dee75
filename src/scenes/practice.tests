// Practice on a student's own copy.
import json
import tasks
import server/test_db
import /src/edits { Edit }
import /src/main
import /src/samples { delete_of, effects, key_change_of, lent_books, library_tables }
import ./lab {
  Class, Person, add_account, admin, answer, close, copy_of, define, is_correct, make_attempts,
  practice, set_one_question, set_three_questions, solutions, starting_tables, status_of, submit,
  with_class, with_exercise,
}

with main

test "a successful edit changes the copy, and is explained and marked" {
  with_exercise(library_tables, () => {
    ann = add_account("ann")
    reply = submit(ann, delete_of("author", 1), "deleted book 10")
    expect reply.status() == 201 and reply.text_at("report.outcome") == "succeeded"
    expect reply.json_at("report.effects")
      == json.encode(effects("deleted author 1, deleted book 10, emptied review 100 book_id"))
    expect reply.int_at("report.explanation.2.caused_by") == 2
    expect not is_correct(reply)
    expect reply.json_at("report.mark.missed")
      == `[{"table":"review","key":100,"column":"book_id","effect":"emptied"}]`

    after = ann.get("/exercises/1/copy")
    expect after.json_at("tables.0.rows") == `[{"id":2,"name":"Borges"}]`
    expect after.json_at("tables.1.rows") == `[{"id":20,"author_id":2}]`
    expect after.json_at("tables.2.rows.0") == `{"id":100,"book_id":null}`
  })
}

test "a blocked edit changes nothing, and succeeds once another edit has cleared the way" {
  with_exercise(library_tables, () => {
    ann = add_account("ann")
    blocked = submit(ann, delete_of("author", 2), "blocks loan L1 book_id")
    expect blocked.text_at("report.outcome") == "blocked"
    expect is_correct(blocked)
    expect copy_of(ann) == starting_tables()

    expect submit(ann, key_change_of("book", 20, 21)).text_at("report.effects.1.effect")
      == "emptied"
    expect submit(ann, delete_of("author", 2)).json_at("report.effects")
      == json.encode(effects("deleted author 2, deleted book 21"))
  })
}

test "a refused submission changes nothing, and isn't recorded" {
  with_exercise(library_tables, () => {
    ann = add_account("ann")
    for (reply, field) in [
      (submit(ann, delete_of("author", 3)), "edit"),
      (submit(ann, key_change_of("author", 1, 1)), "edit.new_key"),
      (submit(ann, delete_of("author", 1), "deleted book 11"), "prediction[0]"),
    ] {
      expect reply.status() == 400 and reply.text_at("field") == field
    }

    expect copy_of(ann) == starting_tables() and test_db.rows("select id from attempt").is_empty()
    expect ann.get("/exercises/2/copy").status() == 404
      and ann.delete("/exercises/2/copy").status() == 404
  })
}

test "a retry makes and records an edit once, whatever failed the first time" {
  set_time_limit(5m)
  with_exercise(library_tables, () => {
    ann = add_account("ann").with_header("idempotency-key", "k")
    _ = simulate(() => submit(ann, delete_of("author", 1)))
    expect submit(ann, delete_of("author", 1)).int_at("report.effects.size") == 3
    expect ann.get("/exercises/1/copy").int_at("tables.0.rows.size") == 1
    expect test_db.rows("select id from attempt").size == 1
    expect admin().get("/students/2").int_at("links.0.tested") == 1
  })
}

test "a student's thousandth attempt at an exercise is their last" {
  with_exercise(library_tables, () => {
    (ann, bo) = (add_account("ann"), add_account("bo"))
    make_attempts(ann, 999)
    expect submit(ann, delete_of("author", 2)).status() == 201
    expect submit(ann, delete_of("author", 1)).text_at("code") == "too_many_attempts"
    expect copy_of(ann) == starting_tables()
    expect submit(bo, delete_of("author", 1)).status() == 201
  })
}

// ## Copies

test "edits and resets only touch the caller's copy of that exercise, even when they come at once" {
  with_exercise(library_tables, () => {
    start = starting_tables()
    _ = define(admin(), library_tables)
    students = [add_account("ann"), add_account("bo"), add_account("cy")]
    _ = tasks.map_index(2, at => submit(students[at], key_change_of("author", 1, 7 + at)))
    expect students[1].delete("/exercises/2/copy").status() == 204
    for at in 0..2 {
      expect students[at].get("/exercises/1/copy").int_at("tables.1.rows.0.author_id") == 7 + at
      expect copy_of(students[at], exercise: 2) == start
    }

    expect copy_of(students[2]) == start and starting_tables() == start

    kept = copy_of(students[1])
    expect students[0].delete("/exercises/1/copy").status() == 204
    expect copy_of(students[0]) == start and copy_of(students[1]) == kept
  })
}

type Move = delete_author | rename_author | blocked_rename | reset
data Turn { who: Person, is_second_exercise: Bool, move: Move }
type Turns = List<Turn> where it.size <= 8

test "whatever anyone else does, each copy has just its owner's edits of that exercise" (
  turns: Turns,
) {
  set_time_limit(5m)
  with_exercise(library_tables, () => {
    _ = define(admin(), library_tables)
    people = [add_account("ann"), add_account("bo"), add_account("tam", "assistant")]

    // Austen's key in each person's copy of each exercise, or none once she's been deleted.
    var austen = List.filled(3, List.filled(2, some(1)))
    for at, turn in turns {
      (client, exercise) = (people[Int(turn.who)], if turn.is_second_exercise { 2 } else { 1 })
      key = austen[Int(turn.who)][exercise - 1]
      (change, after): (Edit?, Int?) = match turn.move {
        :delete_author => (delete_of("author", key else 1), none)
        :rename_author => (key_change_of("author", key else 1, 30 + at), key.map(_ => 30 + at))
        :blocked_rename => (key_change_of("author", key else 1, 2), key)
        :reset => (none, 1)
      }

      if change is some(sent) {
        status = submit(client, sent, "", exercise).status()
        expect status == if key is none { 400 } else { 201 }
      } else {
        expect client.delete("/exercises/{exercise}/copy").status() == 204
      }

      austen[Int(turn.who)][exercise - 1] = after
    }

    for who, client in people {
      for at, key in austen[who] {
        first = if key is some(id) { `{"id":` + "{id}" + `,"name":"Austen"},` } else { "" }
        expect client.get("/exercises/{at + 1}/copy").json_at("tables.0.rows")
          == "[{first}" + `{"id":2,"name":"Borges"}]`
      }
    }
  })
}

test "one student's edits take turns when they come at once" {
  with_exercise(library_tables, () => {
    ann = add_account("ann")
    changes = [delete_of("author", 1), delete_of("author", 1), key_change_of("author", 2, 5)]
    statuses = tasks.map_index(3, at => submit(ann, changes[at]).status())
    expect statuses.sorted() == [201, 201, 400]
    expect ann.get("/exercises/1/copy").json_at("tables.1.rows") == `[{"id":20,"author_id":5}]`
  })
}

// ## While an answer is owed

test "a student can't practice while an open assignment on that exercise awaits their answer" {
  with_class(class => {
    Class { ann, bo, tam, .. } = class
    _ = define(admin(), lent_books)
    set_three_questions()
    for question in [1, 3] { _ = answer(ann, question) }

    expect status_of(submit(ann, delete_of("author", 1))) == "409 answer_first"
    expect status_of(submit(ann, delete_of("author", 3))) == "409 answer_first"
    expect ann.get("/attempts").int_at("items.size") == 2 and copy_of(ann) == starting_tables()

    expect submit(ann, delete_of("author", 1), exercise: 2).status() == 201
    expect practice(tam) == "201" and practice(admin()) == "201"

    _ = answer(ann, 2, each("", solutions[1]))
    expect practice(ann) == "201" and practice(bo) == "409 answer_first"

    set_one_question()
    expect practice(ann) == "409 answer_first"
    _ = if each(true, false) { answer(ann, 1, assignment: 2) } else { close(admin(), 2) }
    expect practice(ann) == "201" and practice(bo) == "409 answer_first"
  })
}

test "a student who owes an answer still reads their earlier work, and resets their copy" {
  with_class(class => {
    earlier = submit(class.ann, delete_of("book", 11))
    edited = copy_of(class.ann)
    set_three_questions()

    expect copy_of(class.ann) == edited
    expect class.ann.get("/attempts/{earlier.int_at("id")}").body == earlier.body
    expect class.ann.delete("/exercises/1/copy").status() == 204
    expect copy_of(class.ann) == starting_tables() and practice(class.ann) == "409 answer_first"
  })
}
