// Requests that come in the middle of a correction.
import sql
import tasks
import server/db
import server/test_db
import /src/main
import /src/samples { delete_of, lent_books }
import ./lab {
  add_account, admin, answer, copy_of, correct, is_marked_on_moved_book, move_book_11, old_answer,
  read_version, set_one_question, set_three_questions, spares_book_11, status_of, submit,
  with_class, with_exercise,
}

with main

type Stalled {}

// Starts these calls a second apart. Any that writes to that SQL table waits there until all of
// them have started, so the later ones come in the middle of it.
fn overlap<T>(table: sql.Fragment<Stalled>, count: Int, call: concurrent fn(Int) -> T) -> List<T> {
  (_, results) = tasks.all(
    () => with db.Pool = db.new_pool(), db.Db = test_db.of_scene() {
      db.transaction_no_retry(tx => {
        tx.execute("lock table {table} in share mode")
        _ = tx.one<Text>("select set_config('idle_in_transaction_session_timeout', '0', true)")
        _ = tasks.sleep(1s * (count + 1))
      })
    },
    () => tasks.map_index(count, at => {
      _ = tasks.sleep(1s * (at + 1))
      call(at)
    }),
  )
  results
}

// ## Assignments

test "a revision stands for one set of rows, even if the assignment is set during a correction" {
  with_class(class => {
    early = overlap("exercise", 3, turn => {
      if turn == 0 { move_book_11() }
      if turn == 1 { set_one_question() }
      if turn == 2 and class.ann.get("/assignments/1").status() == 200 {
        return some(read_version(class.ann, 1))
      }

      none
    })

    last = read_version(class.ann, 1)
    readings = early.filter_map(seen => seen)
    expect last.is_moved and readings.all(seen => (seen.revision == last.revision) == seen.is_moved)
  })
}

test "an answer that comes during a correction is refused, since it can't have seen that" {
  with_class(class => {
    set_one_question()
    statuses = overlap(
      "exercise",
      2,
      turn => status_of(
        if turn == 0 {
          correct("book", "11", "author", "2")
        } else {
          answer(class.ann, 1, old_answer)
        }
      ),
    )
    expect statuses == ["200", "409 rows_changed"]
  })
}

test "everyone's answer is marked on the same rows, even if a correction comes at the same time" {
  delay = each(-4..8)
  with_class(class => {
    set_three_questions()
    students = [class.ann, class.bo, class.cy]
    marked = tasks.map_index(students.size + 1, who => {
      is_student = who < students.size
      for _ in 0..(if is_student { -delay } else { delay }) { _ = admin().get("/assignments") }
      if is_student { return some(is_marked_on_moved_book(students[who])) }
      move_book_11()
      none
    })

    last = is_marked_on_moved_book(class.di)
    expect marked == [some(last), some(last), some(last), none]
  })
}

// ## Practice

test "a copy doesn't lose a correction that came during its first edit" {
  with_exercise(lent_books, () => {
    ann = add_account("ann")
    shown = overlap("exercise_copy", 2, turn => {
      if turn == 0 {
        expect submit(ann, delete_of("review", 100)).status() == 201
      } else {
        expect correct("author", "1", "name", `"Austen"`).status() == 200
      }

      copy_of(ann).contains("Austen")
    })

    // The edit was under way first, so it comes wholly before the correction.
    expect shown == [false, false]
    expect ann.delete("/exercises/1/copy").status() == 204 and copy_of(ann).contains("Austen")
  })
}

test "an edit comes wholly before a correction or wholly after, and later ones don't put it off" {
  // Ann's edit stalls before it saves her copy or her attempt, or else the correction stalls.
  table: sql.Fragment<Stalled> = match each(0..3) {
    0 => "exercise_copy"
    1 => "attempt"
    else => "exercise"
  }

  with_exercise(lent_books, () => {
    (ann, bo) = (add_account("ann"), add_account("bo"))
    is_moved = overlap(table, 3, turn => {
      if turn == 1 {
        move_book_11()
        return copy_of(ann).contains(`{"id":11,"author":2}`)
      }

      spares_book_11(submit(if turn == 0 { ann } else { bo }, delete_of("author", 1)))
    })

    expect is_moved == [false, false, true]
    expect copy_of(bo).contains(`{"id":11,"author":2}`)
  })
}
