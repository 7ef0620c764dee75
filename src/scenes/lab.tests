// The people, requests and readings that this folder's scenes share. Exercise 1 and assignment 1
// are meant, unless a call names another.
import json
import server/db
import server/scenarios { Reply, TestClient, as_user }
import server/test_db
import /src/edits { Edit }
import /src/main { admin_token, with_server }
import /src/samples { delete_of, effects, key_change_of, lent_books }

// ## People

pub fn with_token(name: Str, token: Str) -> TestClient {
  as_user(name).with_header("authorization", "Bearer {token}")
}

pub fn admin() -> TestClient { with_token("admin", admin_token) }

pub fn add_account(name: Str, role: Str = "student") -> TestClient {
  body = json.object().text("name", name).text("role", role).finish()
  id = admin().post("/accounts", body).int_at("id")
  with_token(name, admin().post("/accounts/{id}/token", "").text_at("token"))
}

pub type Person = ann | bo | tam

// ## Scenes

pub fn define(client: TestClient, tables: Str) -> Reply {
  client.post("/exercises", `{"title":"Library","tables":` + tables + "}")
}

// Runs a scene in which exercise 1 has these tables.
pub fn with_exercise(tables: Str, scene: fn()) {
  with_server(() => {
    expect define(admin(), tables).int_at("id") == 1
    scene()
  })
}

// Their ids are 2 to 6. Tam is an assistant, and the others are students.
pub data Class { ann: TestClient, bo: TestClient, cy: TestClient, di: TestClient, tam: TestClient }

// Runs a scene in which exercise 1 is the lent books.
pub fn with_class(scene: fn(Class)) {
  with_exercise(lent_books, () => {
    scene(Class {
      ann: add_account("ann"),
      bo: add_account("bo"),
      cy: add_account("cy"),
      di: add_account("di"),
      tam: add_account("tam", "assistant"),
    })
  })
}

// ## Replies

// Returns the status, and a conflict's code too.
pub fn status_of(reply: Reply) -> Text {
  if reply.status() == 409 { "409 {reply.text_at("code")}" } else { "{reply.status()}" }
}

pub fn is_correct(attempt: Reply) -> Bool {
  json.decode<Bool>(attempt.json_at("report.mark.is_correct"))
}

// ## Practice

pub fn submit(client: TestClient, change: Edit, prediction: Str = "", exercise: Int = 1) -> Reply {
  body = json.object().put("edit", change).put("prediction", effects(prediction)).finish()
  client.post("/exercises/{exercise}/attempts", body)
}

// This edit is blocked, so it can be sent again and again.
pub fn practice(client: TestClient) -> Text { status_of(submit(client, delete_of("author", 2))) }

// Sends one blocked edit, and copies its record for the rest.
pub fn make_attempts(client: TestClient, count: Int) {
  id = submit(client, delete_of("author", 2)).int_at("id")
  with db.Pool = db.new_pool(), db.Db = test_db.of_scene() {
    _ = db.execute("""
      insert into attempt (student_id, exercise_id, outcome, is_correct, report)
      select student_id, exercise_id, outcome, is_correct, report
      from attempt, generate_series(2, {count}) where id = {id}
      """)
  }
}

pub fn copy_of(client: TestClient, exercise: Int = 1) -> Text {
  client.get("/exercises/{exercise}/copy").json_at("tables")
}

pub fn starting_tables() -> Text { admin().get("/exercises/1").json_at("tables") }

// ## Assignments

pub fn assign(client: TestClient, questions: List<Edit>, exercise: Int = 1) -> Reply {
  body = json.object().text("title", "Week 1").put("exercise_id", exercise)
  client.post("/assignments", body.put("questions", questions).finish())
}

pub fn three_questions() -> List<Edit> {
  [delete_of("author", 1), delete_of("author", 2), key_change_of("author", 1, 7)]
}

pub fn set_three_questions() { expect assign(admin(), three_questions()).status() == 201 }

// These are the correct answers to the three questions.
pub const solutions: [Str] = [
  "deleted book 10, deleted book 11, emptied review 100 book",
  "blocks loan 200 book",
  "updated book 10 author, updated book 11 author",
]

pub fn set_one_question() {
  expect assign(admin(), [delete_of("author", 1)]).status() == 201
}

// A `revision` that's none is left out of the request.
pub fn answer(
  client: TestClient,
  question: Int,
  prediction: Str = "",
  assignment: Int = 1,
  revision: Int? = none,
) -> Reply {
  var body = json.object().put("prediction", effects(prediction))
  if revision is some(number) { body = body.put("revision", number) }
  client.post("/assignments/{assignment}/questions/{question}/answer", body.finish())
}

pub fn close(client: TestClient, assignment: Int = 1) -> Reply {
  client.post("/assignments/{assignment}/close", "")
}

// ## Corrections

// The key and the value are JSON.
pub fn correction(table: Str, key: Str, column: Str, value: Str) -> Text {
  "\{\"table\":\"{table}\",\"key\":{key},\"column\":\"{column}\",\"value\":{value}}"
}

pub fn correct(table: Str, key: Str, column: Str, value: Str, exercise: Int = 1) -> Reply {
  admin().post("/exercises/{exercise}/corrections", correction(table, key, column, value))
}

pub fn not_reached(table: Str, key: Str, column: Str, value: Str) -> Text {
  correct(table, key, column, value).json_at("not_reached")
}

pub fn revision_of(assignment: Int) -> Int {
  admin().get("/assignments/{assignment}").int_at("revision")
}

// ## Moving book 11

pub fn move_book_11() { expect correct("book", "11", "author", "2").status() == 200 }

pub fn with_book_11_moved(tables: Str) -> Text {
  tables.replace(`{"id":11,"author":1}`, `{"id":11,"author":2}`)
}

// These are the correct answers to question 1, before book 11 is moved and after.
pub const old_answer: Str = solutions[0]
pub const new_answer: Str = "deleted book 10, emptied review 100 book"

pub fn spares_book_11(attempt: Reply) -> Bool {
  found = attempt.json_at("report.effects")
  if found == json.encode(effects("deleted author 1, {solutions[0]}")) { return false }
  expect found == json.encode(effects("deleted author 1, deleted book 10, emptied review 100 book"))
  true
}

// An assignment's rows, which differ only in whether book 11 has been moved.
pub data Version { revision: Int = 0, is_moved: Bool = false }

pub fn read_version(client: TestClient, assignment: Int) -> Version {
  shown = client.get("/assignments/{assignment}")
  Version {
    revision: shown.int_at("revision"),
    is_moved: shown.int_at("tables.1.rows.1.author") == 2,
  }
}

// Answers question 1, and returns whether that was marked on rows in which book 11 had been moved.
// If a correction comes between reading and answering, it reads them again.
pub fn is_marked_on_moved_book(client: TestClient, assignment: Int = 1) -> Bool {
  seen = read_version(client, assignment)
  reply = answer(client, 1, "", assignment, seen.revision)
  if status_of(reply) == "409 rows_changed" {
    expect read_version(client, assignment) != seen
    return is_marked_on_moved_book(client, assignment)
  }

  expect spares_book_11(reply) == seen.is_moved
  seen.is_moved
}
