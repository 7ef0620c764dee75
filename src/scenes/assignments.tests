// Setting assignments, and closing them.
import tasks
import server/scenarios { anonymous }
import /src/edits { Edit, KeyChange }
import /src/main
import /src/samples { delete_of, key_change_of }
import ./lab {
  admin, answer, assign, close, practice, set_three_questions, status_of, three_questions,
  with_class,
}

with main

test "everyone who's signed in reads an assignment, and only an instructor sets one" {
  with_class(class => {
    expect assign(admin(), three_questions()).int_at("id") == 1
    for client in [class.ann, class.tam] {
      expect assign(client, three_questions()).status() == 403
      expect client.get("/assignments").json_at("items")
        == `[{"id":1,"title":"Week 1","exercise_id":1,"is_open":true}]`

      shown = client.get("/assignments/1")
      expect shown.text_at("title") == "Week 1" and shown.int_at("questions.size") == 3
      expect shown.json_at("questions.2")
        == `{"number":3,"edit":{"type":"key_change","table":"author","key":1,"new_key":7}}`
      expect client.get("/assignments/2").status() == 404
    }

    expect anonymous().get("/assignments").status() == 401
  })
}

test "an assignment with a flaw isn't stored, and the reply names the question" {
  with_class(_ => {
    first = delete_of("author", 1)
    with_nul: Edit =
      :key_change(KeyChange { table: "author", key: :number(1), new_key: :text("\0") })
    many = List.filled_by(51, at => key_change_of("author", 1, 3 + at))
    for (reply, field) in [
      (assign(admin(), []), "questions"),
      (assign(admin(), many), "questions"),
      (assign(admin(), [first, delete_of("author", 3)]), "questions[1]"),
      (assign(admin(), [key_change_of("author", 1, 1)]), "questions[0].new_key"),
      (assign(admin(), [first, delete_of("author", 2), first]), "questions[2]"),
      (assign(admin(), [key_change_of("author", 1, 7), delete_of("author", 7)]), "questions[1]"),
      (assign(admin(), [first, with_nul]), "questions[1].new_key"),
    ] {
      expect reply.status() == 400 and reply.text_at("field") == field
    }

    expect assign(admin(), [first], exercise: 2).status() == 404
    expect admin().get("/assignments").int_at("items.size") == 0

    // A blocked edit is a fair question.
    expect assign(admin(), [key_change_of("author", 1, 2)]).status() == 201
    expect assign(admin(), many[..50]).status() == 201
  })
}

test "only an instructor closes an assignment, and it then takes no more answers" {
  with_class(class => {
    for _ in 0..2 { set_three_questions() }
    for client in [class.ann, class.tam] { expect close(client).status() == 403 }
    expect close(admin(), 3).status() == 404

    keyed = class.bo.with_header("idempotency-key", "k")
    first = answer(keyed, 1)
    for _ in 0..2 {
      expect close(admin()).json_at("is_open") == "false"
      expect class.bo.get("/assignments/1").json_at("is_open") == "false"
      expect class.bo.get("/assignments").json_at("items.0.is_open") == "false"
    }

    for prediction in ["", "deleted book 99"] {
      expect status_of(answer(class.bo, 2, prediction)) == "409 closed"
      expect status_of(answer(class.tam, 2, prediction)) == "409 closed"
      expect status_of(answer(class.bo, 1, prediction)) == "409 already_answered"
      expect answer(class.bo, 4, prediction).status() == 404
    }

    expect first.status() == 201 and answer(keyed, 1).body == first.body
    expect answer(class.bo, 2, assignment: 2).status() == 201
    expect practice(class.bo) == "409 answer_first"
    expect close(admin(), 2).status() == 200 and practice(class.bo) == "201"
    expect class.tam.get("/assignments/1/students").int_at("items.1.answered") == 1
  })
}

test "no answer is added once the instructor has been told that the assignment is closed" {
  delay = each(0..8)
  with_class(class => {
    set_three_questions()
    students = [class.ann, class.bo, class.cy, class.di]

    // Each student counts the answers that were taken, and the instructor those there on closing.
    counts = tasks.map_index(students.size + 1, who => {
      if students.get(who) is some(student) {
        statuses = [1, 2, 3].map(question => status_of(answer(student, question)))
        expect statuses.all(status => status == "201" or status == "409 closed")
        return statuses.count(status => status == "201")
      }

      for _ in 0..delay { _ = admin().get("/assignments") }
      expect close(admin()).status() == 200
      admin().get("/attempts").int_at("items.size")
    })

    expect counts[..students.size].sum() == counts[students.size]
    expect admin().get("/attempts").int_at("items.size") == counts[students.size]
  })
}
