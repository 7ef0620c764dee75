// Reading and filtering past attempts.
import json
import server/scenarios { TestClient }
import /src/main { with_server }
import /src/samples { delete_of, library_tables }
import ./lab {
  Class, add_account, admin, answer, define, practice, set_one_question, submit, with_class,
  with_exercise,
}

with main

test "staff see every attempt, and a student only their own, even after a reset" {
  with_exercise(library_tables, () => {
    (ann, bo, tam) = (add_account("ann"), add_account("bo"), add_account("tam", "assistant"))
    first = submit(ann, delete_of("author", 1))
    _ = submit(bo, delete_of("author", 2))
    _ = ann.delete("/exercises/1/copy")

    path = "/attempts/{first.int_at("id")}"
    expect ann.get(path).body == first.body and tam.get(path).body == first.body
    expect bo.get(path).status() == 404
    expect bo.get("/attempts").int_at("items.size") == 1
    expect bo.get("/attempts?student_id=2").int_at("items.size") == 0
    expect tam.get("/attempts?exercise_id=1").int_at("items.size") == 2
    expect tam.get("/attempts?exercise_id=2").int_at("items.size") == 0
    expect tam.get("/attempts?student_id=3").text_at("items.0.outcome") == "blocked"
  })
}

test "an attempt is listed under its own exercise" {
  with_exercise(library_tables, () => {
    _ = define(admin(), library_tables)
    ann = add_account("ann")
    made = submit(ann, delete_of("author", 1), exercise: 2)
    expect made.int_at("exercise_id") == 2
    expect ann.get("/attempts?exercise_id=2").int_at("items.0.id") == made.int_at("id")
    expect ann.get("/attempts?exercise_id=1").int_at("items.size") == 0
  })
}

// Attempts 1 and 2 are Ann's and Bo's practice, 3 and 4 are her answers to assignments 1 and 2, and
// 5 is his answer to assignment 1.
fn with_five_attempts(scene: fn(Class)) {
  with_class(class => {
    for student in [class.ann, class.bo] { expect practice(student) == "201" }
    for _ in 0..2 { set_one_question() }
    for (student, assignment) in [(class.ann, 1), (class.ann, 2), (class.bo, 1)] {
      expect answer(student, 1, "", assignment).status() == 201
    }

    scene(class)
  })
}

// Returns the ids on each page of a list of attempts.
fn pages_of(client: TestClient, query: Str) -> List<List<Int>> {
  var pages = List<List<Int>>(), after = ""
  loop {
    page = client.get("/attempts?{query}{after}")
    pages.push(List.filled_by(page.int_at("items.size"), at => page.int_at("items.{at}.id")))
    if not page.contains(`"next"`) { return pages }
    after = "&after={page.text_at("next")}"
  }
}

test "attempts are filtered by assignment, among those that the caller may see" {
  with_five_attempts(class => {
    Class { ann, tam, .. } = class
    expect pages_of(tam, "assignment_id=1") == [[3, 5]]
    expect pages_of(tam, "&assignment%5Fid=1&") == [[3, 5]]
    expect pages_of(tam, "assignment_id=1&limit=1") == [[3], [5]]
    expect pages_of(tam, "assignment_id=1&student_id=3") == [[5]]
    expect pages_of(ann, "assignment_id=1") == [[3]]
    expect ann.get("/attempts?assignment_id=1&student_id=3").body == `{"items":[]}`
    expect tam.get("/attempts?assignment_id=7").body == `{"items":[]}`
    for (query, field) in [("assignment_id=x", "assignment_id"), ("student=5", "student")] {
      refused = tam.get("/attempts?{query}")
      expect refused.status() == 400 and refused.text_at("field") == field
    }
  })
}

data ListedAttempt is json.Json { id: Int, student_id: Int, exercise_id: Int, assignment_id: Int? }

test "any mix of filters lists just the attempts that fit them all" {
  with_five_attempts(class => {
    all = json.decode<List<ListedAttempt>>(class.tam.get("/attempts").json_at("items"))
    ids: [Int?] = [none, 1, 2]
    (student, exercise, assignment) = (each(ids).map(id => id + 1), each(ids), each(ids))
    filters = [("student_id", student), ("exercise_id", exercise), ("assignment_id", assignment)]
    query = "limit=2" + filters.filter_map(((name, id)) => some("&{name}={try id}")).join("")

    fitting = all.filter(found => {
      (student is none or student == found.student_id)
        and (exercise is none or exercise == found.exercise_id)
        and (assignment is none or assignment == found.assignment_id)
    })

    for (client, visible) in [
      (class.tam, fitting),
      (class.ann, fitting.filter(found => found.student_id == 2)),
    ] {
      expect pages_of(client, query).flat_map(page => page) == visible.map(found => found.id)
    }
  })
}

test "a filter with an empty value filters nothing" {
  with_class(class => {
    expect practice(class.ann) == "201"
    set_one_question()
    expect answer(class.ann, 1).status() == 201
    expect pages_of(class.ann, "assignment_id=") == [[1, 2]]
  })
}

test "a name in the query is never ignored" (drawn: Text) {
  with_server(() => {
    near_misses = ["student_id", "exercise_id", "assignment_id", "after", "limit"].flat_map(
      name => ["{name}{drawn}s", "{name}[]", name.upper_ascii(), "{name[1..]}"]
    )
    for name in near_misses + ["id", "question", "outcome", "is_correct", "x{drawn}"] {
      for rest in ["", "=", "=1&exercise_id=1"] {
        refused = admin().get("/attempts?limit=1&{name.percent_encode()}{rest}")
        expect refused.status() == 400 and refused.text_at("field") == name
      }
    }
  })
}

test "the other lists do ignore a name that they don't know" {
  with_class(_ => {
    set_one_question()
    for path in ["/exercises", "/assignments", "/students"] {
      reply = admin().get("{path}?x=1")
      expect reply.status() == 200 and reply.body == admin().get(path).body
    }
  })
}
