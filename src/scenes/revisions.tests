// Which rows an assignment shows and marks on, as its exercise is corrected.
import json
import random
import server/test_db
import /src/main
import /src/samples { lent_books }
import ./lab {
  Class, Person, Version, add_account, admin, answer, assign, close, copy_of, correct, define,
  is_correct, is_marked_on_moved_book, move_book_11, new_answer, not_reached, old_answer, practice,
  read_version, revision_of, set_one_question, set_three_questions, spares_book_11, starting_tables,
  status_of, three_questions, with_book_11_moved, with_class, with_exercise,
}

with main

// ## Keeping rows, or following a correction

test "an assignment that a student has answered keeps its rows, and shows them" {
  with_class(class => {
    defined = starting_tables()
    set_three_questions()
    expect answer(class.ann, each(1, 2)).status() == 201
    summary = admin().get("/assignments/1/summary").body

    move_book_11()
    expect correct("review", "100", "book", "null").status() == 200
    expect admin().get("/assignments/1/summary").body == summary
    expect class.bo.get("/assignments/1").json_at("tables") == defined
    expect not is_marked_on_moved_book(class.bo)
    expect copy_of(class.bo) == starting_tables() and starting_tables() != defined

    expect close(admin()).status() == 200
    expect class.bo.get("/assignments/1").json_at("tables") == defined
  })
}

test "each assignment follows corrections until a student answers that one" {
  with_class(class => {
    Class { ann, bo, tam, .. } = class
    _ = define(admin(), lent_books)
    for exercise in [1, 1, 2] { _ = assign(admin(), three_questions(), exercise) }
    for assignment in [1, 3] { expect not is_marked_on_moved_book(ann, assignment) }
    expect practice(tam) == "201"

    move_book_11()
    moved = starting_tables()
    expect bo.get("/assignments/2").json_at("tables") == moved
    expect bo.get("/assignments/3").json_at("tables") == bo.get("/exercises/2").json_at("tables")
    expect is_marked_on_moved_book(ann, 2)

    expect correct("book", "11", "author", "1").status() == 200
    expect bo.get("/assignments/2").json_at("tables") == moved
    expect [1, 2, 3].map(id => is_marked_on_moved_book(bo, id)) == [false, true, false]
  })
}

test "an assignment that only staff have answered follows a correction" {
  with_class(class => {
    set_one_question()
    trial = answer(admin(), 1, old_answer)
    expect is_correct(trial) and is_correct(answer(class.tam, 1, old_answer))

    expect not_reached("book", "11", "author", "2") == "[]"
    expect read_version(class.ann, 1) == Version { revision: 1, is_moved: true }
    reply = answer(class.ann, 1, new_answer, revision: 1)
    expect is_correct(reply)
    expect reply.json_at("report.links")
      == `[{"event":"delete","action":"cascade","is_right":true},`
        + `{"event":"delete","action":"set_null","is_right":true}]`

    expect admin().get("/attempts/{trial.int_at("id")}").body == trial.body
    expect status_of(answer(admin(), 1, new_answer)) == "409 already_answered"
  })
}

test "a correction that's refused, or changes nothing, leaves an assignment as it was" {
  with_class(class => {
    set_three_questions()
    _ = answer(class.ann, 1)
    shown = class.ann.get("/assignments/1").body
    expect correct("book", "11", "author", "1").status() == 200
    expect correct("book", "11", "author", "3").status() == 400
    expect class.ann.get("/assignments/1").body == shown
  })
}

test "a correction and the rows that it leaves to an assignment are saved together, whatever fails" {
  set_time_limit(5m)
  with_exercise(lent_books, () => {
    (ann, bo, defined) = (add_account("ann"), add_account("bo"), starting_tables())
    for _ in 0..2 { set_three_questions() }
    expect not is_marked_on_moved_book(ann)
    _ = simulate(() => correct("book", "11", "author", "2"))
    is_moved = starting_tables() != defined
    made = if is_moved { 1 } else { 0 }
    expect test_db.rows("select assignment_id from kept_dataset").size == made
    expect read_version(bo, 1) == Version {}
    expect read_version(bo, 2) == Version { revision: made, is_moved }

    move_book_11()
    expect starting_tables() == with_book_11_moved(defined) and not is_marked_on_moved_book(bo)
  })
}

// ## The assignments that a correction doesn't reach

test "a correction names the open assignments that have another value in its cell" {
  with_class(class => {
    for _ in 0..3 { set_one_question() }
    for id in [1, 2] { _ = answer(class.ann, 1, old_answer, id) }
    _ = close(admin(), 2)

    for _ in 0..2 { expect not_reached("book", "11", "author", "2") == "[1]" }
    for id in [1, 2] {
      expect read_version(class.bo, id) == Version { revision: 0, is_moved: false }
    }

    expect revision_of(3) == 1
    expect is_correct(answer(class.bo, 1, old_answer))
    expect not_reached("book", "10", "author", "1") == "[]"
    expect not_reached("book", "11", "author", "1") == "[]"
    expect [1, 3].map(id => revision_of(id)) == [0, 2]
  })
}

test "a correction names only its own exercise's assignments, and a cell that's left out is null" {
  with_exercise(lent_books, () => {
    ann = add_account("ann")
    _ = define(admin(), lent_books)
    for exercise in [1, 2, 1] { _ = assign(admin(), three_questions(), exercise) }
    for id in [3, 2] { _ = answer(ann, 1, "", id) }

    other = correct("author", "2", "name", "7", exercise: 2)
    expect other.json_at("not_reached") == "[2]"
    expect not_reached("author", "2", "name", "7") == "[3]"

    expect answer(ann, 1, revision: 1).status() == 201
    expect not_reached("author", "2", "name", `"7"`) == "[1,3]"
    expect not_reached("author", "2", "name", "null") == "[1]"
  })
}

// ## Revisions

test "an assignment starts at revision 0, and stays there while its rows do" {
  with_class(class => {
    _ = define(admin(), lent_books)
    move_book_11()
    set_one_question()
    shown = class.ann.get("/assignments/1")
    expect shown.int_at("revision") == 0 and shown.json_at("tables") == starting_tables()

    move_book_11()
    expect correct("book", "11", "author", "3").status() == 400
    elsewhere = correct("book", "10", "author", "2", exercise: 2)
    expect elsewhere.status() == 200 and class.ann.get("/assignments/1").body == shown.body

    for revision in [`"x"`, `"0"`, "0.5", "null"] {
      body = `{"prediction":[],"revision":` + revision + "}"
      refused = class.ann.post("/assignments/1/questions/1/answer", body)
      expect refused.status() == 400 and refused.text_at("field") == "revision"
    }

    expect is_correct(answer(class.ann, 1, new_answer))
  })
}

test "an answer to rows that have since been corrected is refused, and uses nothing up" {
  with_class(class => {
    Class { ann, bo, tam, .. } = class
    set_one_question()
    (defined, shown) = (starting_tables(), ann.get("/assignments/1"))
    move_book_11()
    for client in [ann, tam, admin()] {
      expect status_of(answer(client, 1, old_answer)) == "409 rows_changed"
      for other in [0, 2, -1] {
        expect status_of(answer(client, 1, old_answer, revision: other)) == "409 rows_changed"
      }
    }

    expect shown.int_at("revision") == 0 and shown.json_at("tables") == defined
    keyed = ann.with_header("idempotency-key", "k")
    expect status_of(answer(keyed, 1, "deleted book 99", revision: 0)) == "409 rows_changed"
    expect ann.get("/attempts").int_at("items.size") == 0
    expect tam.get("/assignments/1/summary").int_at("started") == 0

    expect is_correct(answer(keyed, 1, new_answer, revision: 1))
    expect status_of(answer(ann, 1, revision: 0)) == "409 already_answered"
    _ = close(admin())
    expect status_of(answer(bo, 1, revision: 0)) == "409 closed"
  })
}

test "a closed assignment follows corrections too, and rows that are put back get a new revision" {
  with_class(class => {
    for _ in 0..2 { set_one_question() }
    expect close(admin(), 2).status() == 200
    expect not_reached("book", "11", "author", "2") == "[]"
    expect read_version(class.ann, 2) == Version { revision: 1, is_moved: true }

    expect not_reached("book", "11", "author", "1") == "[]"
    for id in [1, 2] {
      expect read_version(class.ann, id) == Version { revision: 2, is_moved: false }
    }

    expect status_of(answer(class.ann, 1, revision: 0)) == "409 rows_changed"
    expect status_of(answer(class.ann, 1, revision: 2)) == "201"
  })
}

// ## Any history, against a model

type Act = reads(Person) | answers(Person) | corrects | closes

// A student's answer or closing settles an assignment, so those are drawn less often.
fn draw_act(edit rng: random.Rng) -> Act {
  if rng.chance(0.03) { return :closes }
  if rng.chance(0.15) { return :corrects }
  who: Person = if rng.chance(0.4) { :tam } else { Person.all[rng.below(3)] }
  if rng.chance(0.5) { :reads(who) } else { :answers(who) }
}

// A model of an assignment.
data Modeled {
  version: Version = Version {},
  is_open: Bool = true,
  answered_by: List<Person> = [],
  last_read: Map<Person, Version> = Map(),
}

fn Modeled.follows_corrections(self) -> Bool { @answered_by.all(who => who is :tam) }

test "whatever happens, I'm marked on the rows that I read, which follow corrections until a student answers" (
  seed: Int,
) {
  set_time_limit(5m)
  with_exercise(lent_books, () => {
    people = [add_account("ann"), add_account("bo"), add_account("tam", "assistant")]
    for _ in 0..3 { set_one_question() }

    var rng = random.new(seed), is_moved = false, models = List.filled(3, Modeled {})
    for _ in 0..50 {
      id = 1 + rng.below(3)
      model = models[id - 1]
      match draw_act(edit rng) {
        :corrects => {
          is_moved = not is_moved
          for edit other in models {
            if not other.follows_corrections() { continue }
            other.version = Version { revision: other.version.revision + 1, is_moved }
          }

          behind = [1, 2, 3].filter(
            at => models[at - 1].is_open and models[at - 1].version.is_moved != is_moved
          )
          author = if is_moved { "2" } else { "1" }
          expect not_reached("book", "11", "author", author) == json.encode(behind)
        }
        :closes => {
          expect close(admin(), id).status() == 200
          models[id - 1].is_open = false
        }
        :reads(who) => {
          expect read_version(people[Int(who)], id) == model.version
          models[id - 1].last_read[who] = model.version
        }
        :answers(who) => {
          seen = model.last_read.get(who) else Version {}
          reply = answer(people[Int(who)], 1, "", id, seen.revision)
          if model.answered_by.has(who) {
            expect status_of(reply) == "409 already_answered"
          } else if not model.is_open {
            expect status_of(reply) == "409 closed"
          } else if seen != model.version {
            expect status_of(reply) == "409 rows_changed"
          } else {
            expect spares_book_11(reply) == seen.is_moved
            models[id - 1].answered_by.push(who)
          }
        }
      }
    }

    // Everyone who's still to answer would be marked on those rows too.
    cy = add_account("cy")
    for at, model in models {
      if model.is_open {
        expect is_marked_on_moved_book(cy, at + 1) == model.version.is_moved
      }
    }
  })
}
