// No student reaches another's work, or can tell what it was.
import server/access_test { Customer }
import server/scenarios { anonymous }
import server/two_worlds
import /src/edits { KeyChange }
import /src/main
import /src/rows { RowId }
import /src/samples { delete_of, key_change_of, library_tables }
import ./lab {
  add_account, admin, answer, assign, define, practice, set_three_questions, submit,
  three_questions, with_exercise,
}

with main

fn with_library(scene: fn()) { with_exercise(library_tables, scene) }

fn with_two_libraries(scene: fn()) {
  with_library(() => {
    _ = define(admin(), library_tables)
    scene()
  })
}

// The student's name goes into their copy, so that a leak of it is recognized.
fn set_up_student(name: Str) -> Customer {
  student = add_account(name)
  _ = submit(student, :key_change(KeyChange {
    table: "author",
    key: :number(2),
    new_key: :text(name),
  }))

  // These are blocked, so the test can send them again.
  _ = submit(student, key_change_of("book", 10, 20), "updated book 20 id, emptied loan L1 book_id")
  _ = submit(student, :key_change(KeyChange {
    table: "author",
    key: :text(name),
    new_key: :number(1),
  }))

  _ = submit(student, :delete(RowId { table: "author", key: :text(name) }), "deleted book 20")
  _ = submit(student, delete_of("book", 20), "blocks loan L1 book_id")
  _ = student.get("/exercises/1/copy")
  _ = student.get("/attempts?after={student.get("/attempts?limit=1").text_at("next")}")

  // This is on another exercise, so that the test can still practice at the first.
  assignment = assign(admin(), three_questions(), exercise: 2).int_at("id")
  _ = answer(student, 1, "emptied loan L1 book_id", assignment)
  _ = answer(student, 3, "updated book 10 author_id", assignment)
  Customer {
    people: [student],
    staff: [admin()],
    staff_only: [
      "/accounts/*",
      "POST /exercises",
      "POST /exercises/:id/corrections",
      "POST /assignments",
      "POST /assignments/:id/close",
      "GET /assignments/:id/students",
      "GET /assignments/:id/summary",
      "/students/*",
    ],
  }
}

// This finds each route by itself, including any that are added later.
test "each route keeps students apart" {
  set_time_limit(5m)
  access_test.run(with_two_libraries, set_up_student, [
    :shared("GET /exercises"),
    :shared("GET /exercises/:id"),
    :shared("GET /assignments"),
    :shared_input("/assignments/:id/*", "id"),
    :shared_input("POST /assignments/:id/questions/:number/answer", "number"),
    :shared_input("/exercises/:exercise_id/*", "exercise_id"),
  ])
}

// Attempts are numbered in one series, so the id of Bo's next one shows how many were made since
// his last. README.md gives that as a limit. The next test has him make one.
test "Bo can't tell that Ann has done any work, until he makes an attempt himself" {
  set_time_limit(5m)
  two_worlds.run(
    with_library,
    worlds => {
      (ann, bo) = (add_account("ann"), add_account("bo"))
      _ = submit(bo, delete_of("author", 2))
      _ = worlds.secretly(
        owner: ann,
        outsiders: [bo, anonymous()],
        () => submit(ann, delete_of("author", 1)),
      )
      worlds.also_get(["/attempts?limit=1", "/attempts?student_id=2", "/attempts?exercise_id=1"])
    },
    except: ["POST /exercises/:exercise_id/attempts"],
  )
}

test "Bo can't tell what Ann did, even if he sends the same edit under her idempotency key" {
  set_time_limit(5m)
  two_worlds.run(with_library, worlds => {
    (ann, bo) = (add_account("ann"), add_account("bo"))
    _ = worlds.secretly_either(
      owner: ann,
      outsiders: [bo, anonymous()],
      () => submit(ann.with_header("idempotency-key", "k"), delete_of("author", 1)),
      () => submit(ann, delete_of("author", 2), "blocks loan L1 book_id"),
    )

    expect submit(bo.with_header("idempotency-key", "k"), delete_of("author", 1)).status() == 201
    worlds.also_get(["/attempts?limit=1", "/attempts?student_id=2", "/attempts?exercise_id=1"])
  })
}

test "Bo can't tell what Ann answered, or which question" {
  set_time_limit(5m)
  two_worlds.run(with_library, worlds => {
    (ann, bo) = (add_account("ann"), add_account("bo"))
    set_three_questions()
    _ = worlds.secretly_either(
      owner: ann,
      outsiders: [bo, anonymous()],
      () => answer(ann.with_header("idempotency-key", "k"), 1),
      () => answer(ann, 2, "blocks loan L1 book_id"),
    )

    expect answer(bo.with_header("idempotency-key", "k"), 1).status() == 201
    expect answer(bo, 3).status() == 201 and practice(bo) == "409 answer_first"
    expect answer(bo, 2).status() == 201 and practice(bo) == "201"
    worlds.also_get(["/attempts?assignment_id=1", "/attempts?assignment_id=1&student_id=2"])
  })
}
