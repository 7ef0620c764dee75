// Starts the real server beside a database of its own, on a simulated network and clock. The tests
// that use this are in scenes/, with a file for each subject.
import sql
import tasks
import server/access_test { Customer }
import server/db { Schema }
import server/scenarios { anonymous }
import server/test_db
import server/two_worlds
import ./edits { KeyChange }
import ./rows { RowId }
import ./samples { delete_of, key_change_of, lent_books, library_tables }
import ./scenes/lab {
  add_account, admin, answer, assign, copy_of, correct, define, is_marked_on_moved_book,
  move_book_11, old_answer, practice, read_version, set_one_question, set_three_questions,
  spares_book_11, status_of, submit, three_questions, with_class, with_exercise,
}

with main

pub fn with_server(scene: fn()) { test_db.run(main, database.Migrations.steps, scene) }

// The builds whose databases this one has to open, by how many migrations each had run. The second
// took answers, but had neither summaries nor corrections.
pub table OldBuild   | migrations: Size {
  before_assignments | 7
  before_summaries   | 9
  before_revisions   | 11
}

// Runs a scene on a database in which that build had stored these rows.
pub fn with_data_from(build: OldBuild, stored: Sql, scene: fn()) {
  test_db.run(main, database.Migrations.steps[..build.migrations], inserts: [stored], scene)
}

// ## Corrections

test "everyone's answer is marked on the same rows, even if a correction comes at the same time" {
  delay = each(-4..8)
  with_class(class => {
    set_three_questions()
    students = [class.ann, class.bo, class.cy]
    marked = tasks.map_index(students.size + 1, who => {
      is_student = who < students.size
      for _ in 0..(if is_student { -delay } else { delay }) { _ = admin().get("/assignments") }
      if is_student { return some(is_marked_on_moved_book(students[who])) }
      move_book_11()
      none
    })

    last = is_marked_on_moved_book(class.di)
    expect marked == [some(last), some(last), some(last), none]
  })
}

// ## The rows that an assignment is marked on

// Starts these calls a second apart. Any that writes to that SQL table waits there until all of
// them have started, so the later ones come in the middle of it.
fn overlap<T>(table: sql.Fragment<Stalled>, count: Int, call: concurrent fn(Int) -> T) -> List<T> {
  (_, results) = tasks.all(
    () => with db.Pool = db.new_pool(), db.Db = test_db.of_scene() {
      db.transaction_no_retry(tx => {
        tx.execute("lock table {table} in share mode")
        _ = tx.one<Text>("select set_config('idle_in_transaction_session_timeout', '0', true)")
        _ = tasks.sleep(1s * (count + 1))
      })
    },
    () => tasks.map_index(count, at => {
      _ = tasks.sleep(1s * (at + 1))
      call(at)
    }),
  )
  results
}

type Stalled {}

test "a revision stands for one set of rows, even if the assignment is set during a correction" {
  with_class(class => {
    early = overlap("exercise", 3, turn => {
      if turn == 0 { move_book_11() }
      if turn == 1 { set_one_question() }
      if turn == 2 and class.ann.get("/assignments/1").status() == 200 {
        return some(read_version(class.ann, 1))
      }

      none
    })

    last = read_version(class.ann, 1)
    readings = early.filter_map(seen => seen)
    expect last.is_moved and readings.all(seen => (seen.revision == last.revision) == seen.is_moved)
  })
}

test "an answer that comes during a correction is refused, since it can't have seen that" {
  with_class(class => {
    set_one_question()
    statuses = overlap(
      "exercise",
      2,
      turn => status_of(
        if turn == 0 {
          correct("book", "11", "author", "2")
        } else {
          answer(class.ann, 1, old_answer)
        }
      ),
    )
    expect statuses == ["200", "409 rows_changed"]
  })
}

test "a copy doesn't lose a correction that came during its first edit" {
  with_exercise(lent_books, () => {
    ann = add_account("ann")
    shown = overlap("exercise_copy", 2, turn => {
      if turn == 0 {
        expect submit(ann, delete_of("review", 100)).status() == 201
      } else {
        expect correct("author", "1", "name", `"Austen"`).status() == 200
      }

      copy_of(ann).contains("Austen")
    })

    // The edit was under way first, so it comes wholly before the correction.
    expect shown == [false, false]
    expect ann.delete("/exercises/1/copy").status() == 204 and copy_of(ann).contains("Austen")
  })
}

test "an edit comes wholly before a correction or wholly after, and later ones don't put it off" {
  // Ann's edit stalls before it saves her copy or her attempt, or else the correction stalls.
  table: sql.Fragment<Stalled> = match each(0..3) {
    0 => "exercise_copy"
    1 => "attempt"
    else => "exercise"
  }

  with_exercise(lent_books, () => {
    (ann, bo) = (add_account("ann"), add_account("bo"))
    is_moved = overlap(table, 3, turn => {
      if turn == 1 {
        move_book_11()
        return copy_of(ann).contains(`{"id":11,"author":2}`)
      }

      spares_book_11(submit(if turn == 0 { ann } else { bo }, delete_of("author", 1)))
    })

    expect is_moved == [false, false, true]
    expect copy_of(bo).contains(`{"id":11,"author":2}`)
  })
}

// ## Keeping students apart

// The student's name goes into their copy, so that a leak of it is recognized.
fn set_up_student(name: Str) -> Customer {
  student = add_account(name)
  _ = submit(student, :key_change(KeyChange {
    table: "author",
    key: :number(2),
    new_key: :text(name),
  }))

  // These are blocked, so the test can send them again.
  _ = submit(student, key_change_of("book", 10, 20), "updated book 20 id, emptied loan L1 book_id")
  _ = submit(student, :key_change(KeyChange {
    table: "author",
    key: :text(name),
    new_key: :number(1),
  }))

  _ = submit(student, :delete(RowId { table: "author", key: :text(name) }), "deleted book 20")
  _ = submit(student, delete_of("book", 20), "blocks loan L1 book_id")
  _ = student.get("/exercises/1/copy")
  _ = student.get("/attempts?after={student.get("/attempts?limit=1").text_at("next")}")

  // This is on another exercise, so that the test can still practice at the first.
  assignment = assign(admin(), three_questions(), exercise: 2).int_at("id")
  _ = answer(student, 1, "emptied loan L1 book_id", assignment)
  _ = answer(student, 3, "updated book 10 author_id", assignment)
  Customer {
    people: [student],
    staff: [admin()],
    staff_only: [
      "/accounts/*",
      "POST /exercises",
      "POST /exercises/:id/corrections",
      "POST /assignments",
      "POST /assignments/:id/close",
      "GET /assignments/:id/students",
      "GET /assignments/:id/summary",
      "/students/*",
    ],
  }
}

fn with_library(scene: fn()) { with_exercise(library_tables, scene) }

fn with_two_libraries(scene: fn()) {
  with_library(() => {
    _ = define(admin(), library_tables)
    scene()
  })
}

// This finds each route by itself, including any that are added later.
test "each route keeps students apart" {
  set_time_limit(5m)
  access_test.run(with_two_libraries, set_up_student, [
    :shared("GET /exercises"),
    :shared("GET /exercises/:id"),
    :shared("GET /assignments"),
    :shared_input("/assignments/:id/*", "id"),
    :shared_input("POST /assignments/:id/questions/:number/answer", "number"),
    :shared_input("/exercises/:exercise_id/*", "exercise_id"),
  ])
}

// Attempts are numbered in one series, so the id of Bo's next one shows how many were made since
// his last. README.md gives that as a limit. The next test has him make one.
test "Bo can't tell that Ann has done any work, until he makes an attempt himself" {
  set_time_limit(5m)
  two_worlds.run(
    with_library,
    worlds => {
      (ann, bo) = (add_account("ann"), add_account("bo"))
      _ = submit(bo, delete_of("author", 2))
      _ = worlds.secretly(
        owner: ann,
        outsiders: [bo, anonymous()],
        () => submit(ann, delete_of("author", 1)),
      )
      worlds.also_get(["/attempts?limit=1", "/attempts?student_id=2", "/attempts?exercise_id=1"])
    },
    except: ["POST /exercises/:exercise_id/attempts"],
  )
}

test "Bo can't tell what Ann did, even if he sends the same edit under her idempotency key" {
  set_time_limit(5m)
  two_worlds.run(with_library, worlds => {
    (ann, bo) = (add_account("ann"), add_account("bo"))
    _ = worlds.secretly_either(
      owner: ann,
      outsiders: [bo, anonymous()],
      () => submit(ann.with_header("idempotency-key", "k"), delete_of("author", 1)),
      () => submit(ann, delete_of("author", 2), "blocks loan L1 book_id"),
    )

    expect submit(bo.with_header("idempotency-key", "k"), delete_of("author", 1)).status() == 201
    worlds.also_get(["/attempts?limit=1", "/attempts?student_id=2", "/attempts?exercise_id=1"])
  })
}

test "Bo can't tell what Ann answered, or which question" {
  set_time_limit(5m)
  two_worlds.run(with_library, worlds => {
    (ann, bo) = (add_account("ann"), add_account("bo"))
    set_three_questions()
    _ = worlds.secretly_either(
      owner: ann,
      outsiders: [bo, anonymous()],
      () => answer(ann.with_header("idempotency-key", "k"), 1),
      () => answer(ann, 2, "blocks loan L1 book_id"),
    )

    expect answer(bo.with_header("idempotency-key", "k"), 1).status() == 201
    expect answer(bo, 3).status() == 201 and practice(bo) == "409 answer_first"
    expect answer(bo, 2).status() == 201 and practice(bo) == "201"
    worlds.also_get(["/attempts?assignment_id=1", "/attempts?assignment_id=1&student_id=2"])
  })
}
