// Starts the real server beside a database of its own, on a simulated network and clock. The tests
// that use this are in scenes/, with a file for each subject.
import json
import random
import sql
import tasks
import server/access_test { Customer }
import server/db { Schema }
import server/scenarios { anonymous }
import server/test_db
import server/two_worlds
import ./edits { KeyChange }
import ./rows { RowId }
import ./samples { delete_of, key_change_of, lent_books, library_tables }
import ./scenes/lab {
  Class, Person, Version, add_account, admin, answer, assign, close, copy_of, correct, define,
  is_correct, is_marked_on_moved_book, move_book_11, new_answer, not_reached, old_answer, practice,
  read_version, revision_of, set_one_question, set_three_questions, spares_book_11, starting_tables,
  status_of, submit, three_questions, with_book_11_moved, with_class, with_exercise,
}

with main

pub fn with_server(scene: fn()) { test_db.run(main, database.Migrations.steps, scene) }

// The builds whose databases this one has to open, by how many migrations each had run. The second
// took answers, but had neither summaries nor corrections.
pub table OldBuild   | migrations: Size {
  before_assignments | 7
  before_summaries   | 9
  before_revisions   | 11
}

// Runs a scene on a database in which that build had stored these rows.
pub fn with_data_from(build: OldBuild, stored: Sql, scene: fn()) {
  test_db.run(main, database.Migrations.steps[..build.migrations], inserts: [stored], scene)
}

// ## Corrections

test "an assignment that a student has answered keeps its rows, and shows them" {
  with_class(class => {
    defined = starting_tables()
    set_three_questions()
    expect answer(class.ann, each(1, 2)).status() == 201
    summary = admin().get("/assignments/1/summary").body

    move_book_11()
    expect correct("review", "100", "book", "null").status() == 200
    expect admin().get("/assignments/1/summary").body == summary
    expect class.bo.get("/assignments/1").json_at("tables") == defined
    expect not is_marked_on_moved_book(class.bo)
    expect copy_of(class.bo) == starting_tables() and starting_tables() != defined

    expect close(admin()).status() == 200
    expect class.bo.get("/assignments/1").json_at("tables") == defined
  })
}

test "each assignment follows corrections until a student answers that one" {
  with_class(class => {
    Class { ann, bo, tam, .. } = class
    _ = define(admin(), lent_books)
    for exercise in [1, 1, 2] { _ = assign(admin(), three_questions(), exercise) }
    for assignment in [1, 3] { expect not is_marked_on_moved_book(ann, assignment) }
    expect practice(tam) == "201"

    move_book_11()
    moved = starting_tables()
    expect bo.get("/assignments/2").json_at("tables") == moved
    expect bo.get("/assignments/3").json_at("tables") == bo.get("/exercises/2").json_at("tables")
    expect is_marked_on_moved_book(ann, 2)

    expect correct("book", "11", "author", "1").status() == 200
    expect bo.get("/assignments/2").json_at("tables") == moved
    expect [1, 2, 3].map(id => is_marked_on_moved_book(bo, id)) == [false, true, false]
  })
}

test "a correction that's refused, or changes nothing, leaves an assignment as it was" {
  with_class(class => {
    set_three_questions()
    _ = answer(class.ann, 1)
    shown = class.ann.get("/assignments/1").body
    expect correct("book", "11", "author", "1").status() == 200
    expect correct("book", "11", "author", "3").status() == 400
    expect class.ann.get("/assignments/1").body == shown
  })
}

test "everyone's answer is marked on the same rows, even if a correction comes at the same time" {
  delay = each(-4..8)
  with_class(class => {
    set_three_questions()
    students = [class.ann, class.bo, class.cy]
    marked = tasks.map_index(students.size + 1, who => {
      is_student = who < students.size
      for _ in 0..(if is_student { -delay } else { delay }) { _ = admin().get("/assignments") }
      if is_student { return some(is_marked_on_moved_book(students[who])) }
      move_book_11()
      none
    })

    last = is_marked_on_moved_book(class.di)
    expect marked == [some(last), some(last), some(last), none]
  })
}

test "a correction and the rows that it leaves to an assignment are saved together, whatever fails" {
  set_time_limit(5m)
  with_exercise(lent_books, () => {
    (ann, bo, defined) = (add_account("ann"), add_account("bo"), starting_tables())
    for _ in 0..2 { set_three_questions() }
    expect not is_marked_on_moved_book(ann)
    _ = simulate(() => correct("book", "11", "author", "2"))
    is_moved = starting_tables() != defined
    made = if is_moved { 1 } else { 0 }
    expect test_db.rows("select assignment_id from kept_dataset").size == made
    expect read_version(bo, 1) == Version {}
    expect read_version(bo, 2) == Version { revision: made, is_moved }

    move_book_11()
    expect starting_tables() == with_book_11_moved(defined) and not is_marked_on_moved_book(bo)
  })
}

// ## The rows that an assignment is marked on

test "an assignment that only staff have answered follows a correction" {
  with_class(class => {
    set_one_question()
    trial = answer(admin(), 1, old_answer)
    expect is_correct(trial) and is_correct(answer(class.tam, 1, old_answer))

    expect not_reached("book", "11", "author", "2") == "[]"
    expect read_version(class.ann, 1) == Version { revision: 1, is_moved: true }
    reply = answer(class.ann, 1, new_answer, revision: 1)
    expect is_correct(reply)
    expect reply.json_at("report.links")
      == `[{"event":"delete","action":"cascade","is_right":true},`
        + `{"event":"delete","action":"set_null","is_right":true}]`

    expect admin().get("/attempts/{trial.int_at("id")}").body == trial.body
    expect status_of(answer(admin(), 1, new_answer)) == "409 already_answered"
  })
}

test "a correction names the open assignments that have another value in its cell" {
  with_class(class => {
    for _ in 0..3 { set_one_question() }
    for id in [1, 2] { _ = answer(class.ann, 1, old_answer, id) }
    _ = close(admin(), 2)

    for _ in 0..2 { expect not_reached("book", "11", "author", "2") == "[1]" }
    for id in [1, 2] {
      expect read_version(class.bo, id) == Version { revision: 0, is_moved: false }
    }

    expect revision_of(3) == 1
    expect is_correct(answer(class.bo, 1, old_answer))
    expect not_reached("book", "10", "author", "1") == "[]"
    expect not_reached("book", "11", "author", "1") == "[]"
    expect [1, 3].map(id => revision_of(id)) == [0, 2]
  })
}

test "a correction names only its own exercise's assignments, and a cell that's left out is null" {
  with_exercise(lent_books, () => {
    ann = add_account("ann")
    _ = define(admin(), lent_books)
    for exercise in [1, 2, 1] { _ = assign(admin(), three_questions(), exercise) }
    for id in [3, 2] { _ = answer(ann, 1, "", id) }

    other = correct("author", "2", "name", "7", exercise: 2)
    expect other.json_at("not_reached") == "[2]"
    expect not_reached("author", "2", "name", "7") == "[3]"

    expect answer(ann, 1, revision: 1).status() == 201
    expect not_reached("author", "2", "name", `"7"`) == "[1,3]"
    expect not_reached("author", "2", "name", "null") == "[1]"
  })
}

test "an answer to rows that have since been corrected is refused, and uses nothing up" {
  with_class(class => {
    Class { ann, bo, tam, .. } = class
    set_one_question()
    (defined, shown) = (starting_tables(), ann.get("/assignments/1"))
    move_book_11()
    for client in [ann, tam, admin()] {
      expect status_of(answer(client, 1, old_answer)) == "409 rows_changed"
      for other in [0, 2, -1] {
        expect status_of(answer(client, 1, old_answer, revision: other)) == "409 rows_changed"
      }
    }

    expect shown.int_at("revision") == 0 and shown.json_at("tables") == defined
    keyed = ann.with_header("idempotency-key", "k")
    expect status_of(answer(keyed, 1, "deleted book 99", revision: 0)) == "409 rows_changed"
    expect ann.get("/attempts").int_at("items.size") == 0
    expect tam.get("/assignments/1/summary").int_at("started") == 0

    expect is_correct(answer(keyed, 1, new_answer, revision: 1))
    expect status_of(answer(ann, 1, revision: 0)) == "409 already_answered"
    _ = close(admin())
    expect status_of(answer(bo, 1, revision: 0)) == "409 closed"
  })
}

test "an assignment starts at revision 0, and stays there while its rows do" {
  with_class(class => {
    _ = define(admin(), lent_books)
    move_book_11()
    set_one_question()
    shown = class.ann.get("/assignments/1")
    expect shown.int_at("revision") == 0 and shown.json_at("tables") == starting_tables()

    move_book_11()
    expect correct("book", "11", "author", "3").status() == 400
    elsewhere = correct("book", "10", "author", "2", exercise: 2)
    expect elsewhere.status() == 200 and class.ann.get("/assignments/1").body == shown.body

    for revision in [`"x"`, `"0"`, "0.5", "null"] {
      body = `{"prediction":[],"revision":` + revision + "}"
      refused = class.ann.post("/assignments/1/questions/1/answer", body)
      expect refused.status() == 400 and refused.text_at("field") == "revision"
    }

    expect is_correct(answer(class.ann, 1, new_answer))
  })
}

type Act = reads(Person) | answers(Person) | corrects | closes

// A student's answer or closing settles an assignment, so those are drawn less often.
fn draw_act(edit rng: random.Rng) -> Act {
  if rng.chance(0.03) { return :closes }
  if rng.chance(0.15) { return :corrects }
  who: Person = if rng.chance(0.4) { :tam } else { Person.all[rng.below(3)] }
  if rng.chance(0.5) { :reads(who) } else { :answers(who) }
}

// A model of an assignment.
data Modeled {
  version: Version = Version {},
  is_open: Bool = true,
  answered_by: List<Person> = [],
  last_read: Map<Person, Version> = Map(),
}

fn Modeled.follows_corrections(self) -> Bool { @answered_by.all(who => who is :tam) }

test "whatever happens, I'm marked on the rows that I read, which follow corrections until a student answers" (
  seed: Int,
) {
  set_time_limit(5m)
  with_exercise(lent_books, () => {
    people = [add_account("ann"), add_account("bo"), add_account("tam", "assistant")]
    for _ in 0..3 { set_one_question() }

    var rng = random.new(seed), is_moved = false, models = List.filled(3, Modeled {})
    for _ in 0..50 {
      id = 1 + rng.below(3)
      model = models[id - 1]
      match draw_act(edit rng) {
        :corrects => {
          is_moved = not is_moved
          for edit other in models {
            if not other.follows_corrections() { continue }
            other.version = Version { revision: other.version.revision + 1, is_moved }
          }

          behind = [1, 2, 3].filter(
            at => models[at - 1].is_open and models[at - 1].version.is_moved != is_moved
          )
          author = if is_moved { "2" } else { "1" }
          expect not_reached("book", "11", "author", author) == json.encode(behind)
        }
        :closes => {
          expect close(admin(), id).status() == 200
          models[id - 1].is_open = false
        }
        :reads(who) => {
          expect read_version(people[Int(who)], id) == model.version
          models[id - 1].last_read[who] = model.version
        }
        :answers(who) => {
          seen = model.last_read.get(who) else Version {}
          reply = answer(people[Int(who)], 1, "", id, seen.revision)
          if model.answered_by.has(who) {
            expect status_of(reply) == "409 already_answered"
          } else if not model.is_open {
            expect status_of(reply) == "409 closed"
          } else if seen != model.version {
            expect status_of(reply) == "409 rows_changed"
          } else {
            expect spares_book_11(reply) == seen.is_moved
            models[id - 1].answered_by.push(who)
          }
        }
      }
    }

    // Everyone who's still to answer would be marked on those rows too.
    cy = add_account("cy")
    for at, model in models {
      if model.is_open {
        expect is_marked_on_moved_book(cy, at + 1) == model.version.is_moved
      }
    }
  })
}

// Starts these calls a second apart. Any that writes to that SQL table waits there until all of
// them have started, so the later ones come in the middle of it.
fn overlap<T>(table: sql.Fragment<Stalled>, count: Int, call: concurrent fn(Int) -> T) -> List<T> {
  (_, results) = tasks.all(
    () => with db.Pool = db.new_pool(), db.Db = test_db.of_scene() {
      db.transaction_no_retry(tx => {
        tx.execute("lock table {table} in share mode")
        _ = tx.one<Text>("select set_config('idle_in_transaction_session_timeout', '0', true)")
        _ = tasks.sleep(1s * (count + 1))
      })
    },
    () => tasks.map_index(count, at => {
      _ = tasks.sleep(1s * (at + 1))
      call(at)
    }),
  )
  results
}

type Stalled {}

test "a revision stands for one set of rows, even if the assignment is set during a correction" {
  with_class(class => {
    early = overlap("exercise", 3, turn => {
      if turn == 0 { move_book_11() }
      if turn == 1 { set_one_question() }
      if turn == 2 and class.ann.get("/assignments/1").status() == 200 {
        return some(read_version(class.ann, 1))
      }

      none
    })

    last = read_version(class.ann, 1)
    readings = early.filter_map(seen => seen)
    expect last.is_moved and readings.all(seen => (seen.revision == last.revision) == seen.is_moved)
  })
}

test "an answer that comes during a correction is refused, since it can't have seen that" {
  with_class(class => {
    set_one_question()
    statuses = overlap(
      "exercise",
      2,
      turn => status_of(
        if turn == 0 {
          correct("book", "11", "author", "2")
        } else {
          answer(class.ann, 1, old_answer)
        }
      ),
    )
    expect statuses == ["200", "409 rows_changed"]
  })
}

test "a copy doesn't lose a correction that came during its first edit" {
  with_exercise(lent_books, () => {
    ann = add_account("ann")
    shown = overlap("exercise_copy", 2, turn => {
      if turn == 0 {
        expect submit(ann, delete_of("review", 100)).status() == 201
      } else {
        expect correct("author", "1", "name", `"Austen"`).status() == 200
      }

      copy_of(ann).contains("Austen")
    })

    // The edit was under way first, so it comes wholly before the correction.
    expect shown == [false, false]
    expect ann.delete("/exercises/1/copy").status() == 204 and copy_of(ann).contains("Austen")
  })
}

test "an edit comes wholly before a correction or wholly after, and later ones don't put it off" {
  // Ann's edit stalls before it saves her copy or her attempt, or else the correction stalls.
  table: sql.Fragment<Stalled> = match each(0..3) {
    0 => "exercise_copy"
    1 => "attempt"
    else => "exercise"
  }

  with_exercise(lent_books, () => {
    (ann, bo) = (add_account("ann"), add_account("bo"))
    is_moved = overlap(table, 3, turn => {
      if turn == 1 {
        move_book_11()
        return copy_of(ann).contains(`{"id":11,"author":2}`)
      }

      spares_book_11(submit(if turn == 0 { ann } else { bo }, delete_of("author", 1)))
    })

    expect is_moved == [false, false, true]
    expect copy_of(bo).contains(`{"id":11,"author":2}`)
  })
}

// ## Keeping students apart

// The student's name goes into their copy, so that a leak of it is recognized.
fn set_up_student(name: Str) -> Customer {
  student = add_account(name)
  _ = submit(student, :key_change(KeyChange {
    table: "author",
    key: :number(2),
    new_key: :text(name),
  }))

  // These are blocked, so the test can send them again.
  _ = submit(student, key_change_of("book", 10, 20), "updated book 20 id, emptied loan L1 book_id")
  _ = submit(student, :key_change(KeyChange {
    table: "author",
    key: :text(name),
    new_key: :number(1),
  }))

  _ = submit(student, :delete(RowId { table: "author", key: :text(name) }), "deleted book 20")
  _ = submit(student, delete_of("book", 20), "blocks loan L1 book_id")
  _ = student.get("/exercises/1/copy")
  _ = student.get("/attempts?after={student.get("/attempts?limit=1").text_at("next")}")

  // This is on another exercise, so that the test can still practice at the first.
  assignment = assign(admin(), three_questions(), exercise: 2).int_at("id")
  _ = answer(student, 1, "emptied loan L1 book_id", assignment)
  _ = answer(student, 3, "updated book 10 author_id", assignment)
  Customer {
    people: [student],
    staff: [admin()],
    staff_only: [
      "/accounts/*",
      "POST /exercises",
      "POST /exercises/:id/corrections",
      "POST /assignments",
      "POST /assignments/:id/close",
      "GET /assignments/:id/students",
      "GET /assignments/:id/summary",
      "/students/*",
    ],
  }
}

fn with_library(scene: fn()) { with_exercise(library_tables, scene) }

fn with_two_libraries(scene: fn()) {
  with_library(() => {
    _ = define(admin(), library_tables)
    scene()
  })
}

// This finds each route by itself, including any that are added later.
test "each route keeps students apart" {
  set_time_limit(5m)
  access_test.run(with_two_libraries, set_up_student, [
    :shared("GET /exercises"),
    :shared("GET /exercises/:id"),
    :shared("GET /assignments"),
    :shared_input("/assignments/:id/*", "id"),
    :shared_input("POST /assignments/:id/questions/:number/answer", "number"),
    :shared_input("/exercises/:exercise_id/*", "exercise_id"),
  ])
}

// Attempts are numbered in one series, so the id of Bo's next one shows how many were made since
// his last. README.md gives that as a limit. The next test has him make one.
test "Bo can't tell that Ann has done any work, until he makes an attempt himself" {
  set_time_limit(5m)
  two_worlds.run(
    with_library,
    worlds => {
      (ann, bo) = (add_account("ann"), add_account("bo"))
      _ = submit(bo, delete_of("author", 2))
      _ = worlds.secretly(
        owner: ann,
        outsiders: [bo, anonymous()],
        () => submit(ann, delete_of("author", 1)),
      )
      worlds.also_get(["/attempts?limit=1", "/attempts?student_id=2", "/attempts?exercise_id=1"])
    },
    except: ["POST /exercises/:exercise_id/attempts"],
  )
}

test "Bo can't tell what Ann did, even if he sends the same edit under her idempotency key" {
  set_time_limit(5m)
  two_worlds.run(with_library, worlds => {
    (ann, bo) = (add_account("ann"), add_account("bo"))
    _ = worlds.secretly_either(
      owner: ann,
      outsiders: [bo, anonymous()],
      () => submit(ann.with_header("idempotency-key", "k"), delete_of("author", 1)),
      () => submit(ann, delete_of("author", 2), "blocks loan L1 book_id"),
    )

    expect submit(bo.with_header("idempotency-key", "k"), delete_of("author", 1)).status() == 201
    worlds.also_get(["/attempts?limit=1", "/attempts?student_id=2", "/attempts?exercise_id=1"])
  })
}

test "Bo can't tell what Ann answered, or which question" {
  set_time_limit(5m)
  two_worlds.run(with_library, worlds => {
    (ann, bo) = (add_account("ann"), add_account("bo"))
    set_three_questions()
    _ = worlds.secretly_either(
      owner: ann,
      outsiders: [bo, anonymous()],
      () => answer(ann.with_header("idempotency-key", "k"), 1),
      () => answer(ann, 2, "blocks loan L1 book_id"),
    )

    expect answer(bo.with_header("idempotency-key", "k"), 1).status() == 201
    expect answer(bo, 3).status() == 201 and practice(bo) == "409 answer_first"
    expect answer(bo, 2).status() == 201 and practice(bo) == "201"
    worlds.also_get(["/attempts?assignment_id=1", "/attempts?assignment_id=1&student_id=2"])
  })
}
