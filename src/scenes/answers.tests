// Answering an assignment's questions.
import tasks
import server/test_db
import /src/main
import /src/samples { delete_of, library_tables }
import ./lab {
  Class, add_account, admin, answer, assign, copy_of, define, is_correct, make_attempts, practice,
  set_three_questions, solutions, starting_tables, status_of, submit, three_questions, with_class,
  with_exercise,
}

with main

test "an answer is marked on the starting rows, and leaves the copy as it was" {
  with_class(class => {
    Class { ann, bo, tam, .. } = class
    _ = submit(ann, delete_of("book", 11))

    // A copy that has been saved spells out the name that the exercise leaves out.
    edited = copy_of(ann)
    expect edited == starting_tables()
      .replace(`{"id":11,"author":1},`, "")
      .replace(`{"id":2}`, `{"id":2,"name":null}`)

    set_three_questions()
    for question in [1, 3] {
      reply = answer(ann, question, solutions[question - 1])
      expect reply.status() == 201 and is_correct(reply)
      expect reply.int_at("assignment_id") == 1 and reply.int_at("question") == question
      expect copy_of(ann) == edited

      path = "/attempts/{reply.int_at("id")}"
      expect ann.get(path).body == reply.body and tam.get(path).body == reply.body
      expect bo.get(path).status() == 404

      shown = ann.get("/assignments/1")
      expect shown.int_at("questions.{question - 1}.attempt_id") == reply.int_at("id")
      expect shown.json_at("questions.{question - 1}.is_correct") == "true"
    }

    listed = ann.get("/attempts")
    expect listed.int_at("items.size") == 3
    expect not ["assignment_id", "question"].any(name => listed.json_at("items.0").contains(name))
    expect listed.json_at("items.1").contains(`"assignment_id":1,"question":1`)
    expect listed.json_at("items.2").contains(`"assignment_id":1,"question":3`)
    expect tam.get("/students/2").int_at("links.size") == 3

    expect not ann.get("/assignments/1").json_at("questions.1").contains("attempt_id")
    for other in [bo, tam] {
      expect not other.get("/assignments/1").contains("attempt_id")
    }
  })
}

test "an answer belongs to its own assignment, and to that one's exercise" {
  with_class(class => {
    _ = define(admin(), library_tables)
    for exercise in [1, 1, 2] { _ = assign(admin(), three_questions(), exercise) }

    reply = answer(class.ann, 2, "blocks loan L1 book_id", assignment: 3)
    expect reply.int_at("exercise_id") == 2 and is_correct(reply)
    expect answer(class.ann, 2, assignment: 2).int_at("assignment_id") == 2
    expect not class.ann.get("/assignments/1").contains("attempt_id")

    for (assignment, question) in [(1, 0), (1, 4), (4, 1), (Int.max_value(), Int.max_value())] {
      expect answer(class.ann, question, "", assignment).status() == 404
    }
  })
}

test "a question takes one answer, which a refusal or a retry doesn't use up" {
  with_class(class => {
    set_three_questions()
    refused = answer(class.bo, 1, "deleted book 99")
    expect refused.status() == 400 and refused.text_at("field") == "prediction[0]"
    expect refused.contains("starting rows")

    keyed = class.bo.with_header("idempotency-key", "k")
    first = answer(keyed, 1)
    expect first.status() == 201 and not is_correct(first)
    again = answer(keyed, 1)
    expect again.status() == 201 and again.body == first.body

    rekeyed = class.bo.with_header("idempotency-key", "new")
    expect status_of(answer(rekeyed, 1, solutions[0])) == "409 already_answered"
    expect class.bo.delete("/exercises/1/copy").status() == 204
    expect status_of(answer(rekeyed, 1, solutions[0])) == "409 already_answered"
  })
}

test "one of eight answers that come at once is taken" {
  with_class(class => {
    set_three_questions()
    statuses = tasks.map_index(8, _ => status_of(answer(class.cy, 1)))
    expect statuses.count(status => status == "201") == 1
    expect statuses.count(status => status == "409 already_answered") == 7
    expect class.cy.get("/attempts").int_at("items.size") == 1
  })
}

test "a retry records an answer once, whatever failed the first time" {
  set_time_limit(5m)
  with_exercise(library_tables, () => {
    set_three_questions()
    ann = add_account("ann").with_header("idempotency-key", "k")
    _ = simulate(() => answer(ann, 1))
    expect answer(ann, 1).status() == 201
    expect test_db.rows("select id from attempt").size == 1
    expect admin().get("/students/2").int_at("links.0.tested") == 1
  })
}

test "answers don't count toward the thousand attempts, and that cap refuses none" {
  with_class(class => {
    make_attempts(class.di, 999)
    make_attempts(class.cy, 1000)
    set_three_questions()
    for student in [class.di, class.cy] {
      expect practice(student) == "409 answer_first"
      for question in 1..=3 { expect answer(student, question).status() == 201 }
    }

    expect submit(class.di, delete_of("author", 2)).status() == 201
    expect status_of(submit(class.di, delete_of("author", 2))) == "409 too_many_attempts"
  })
}
