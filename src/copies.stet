// Each student's private copy of an exercise. One is only stored once an edit has succeeded, and
// until then it reads as the exercise's own tables.
import json
import server/db { Tx }
import server/http { SignedIn }
import server/verbs { Verbs }
import ./access
import ./dataset { Dataset }
import ./exercises
import ./locks
import ./rows { Row }

pub fn add_routes(edit router: http.Router<Text>) {
  router.query("GET /exercises/:exercise_id/copy", load)
  router.change("DELETE /exercises/:exercise_id/copy", reset)
}

fn load(student: SignedIn<Text>, edit tx: Tx, exercise_id: Int) -> Dataset {
  edited = tx.one<json.AsText<Dataset>>(
    "select dataset from {access.own_copies(student)} where exercise_id = {exercise_id}"
  )
  (edited else exercises.find(edit tx, exercise_id).dataset).value
}

// A copy that nothing else can change until the transaction ends. Every write needs one.
pub check LockedCopy { student: read SignedIn<Text>, exercise_id: Int, pub tables: Dataset }

// This locks the student's account, since the copy may not have a row of its own yet.
pub fn lock(student: SignedIn<Text>, edit tx: Tx, exercise_id: Int) -> LockedCopy {
  // An edit, a reset or a correction can change what a copy shows, so it's read once all are shut
  // out.
  claim before load(_, _, id) {
    id == exercise_id
      and locks.lock_account returned _
      and locks.hold_exercise(id: exercise_id) returned _
  }

  claim before locks.hold_exercise(_, _) { locks.lock_account returned _ }
  claim if succeeds {
    last load returned loaded and identical(result.tables, loaded)
  }

  locks.lock_account(student, edit tx)
  locks.hold_exercise(edit tx, exercise_id)
  LockedCopy { student, exercise_id, tables: load(student, edit tx, exercise_id) }
}

pub fn LockedCopy.save(self, edit tx: Tx, rows: [Row]) {
  claim if succeeds { @tables.with_rows(rows).is_sound() }

  edited = @tables.with_rows(rows)
  edited.validate() catch _ { panic("an edit keeps a copy valid") }
  tx.execute("""
    insert into {access.own_copies(@student)} (exercise_id, dataset)
    values ({@exercise_id}, {json.AsText(edited)})
    on conflict (student_id, exercise_id) do update set dataset = excluded.dataset
    """)
}

fn reset(student: SignedIn<Text>, edit tx: Tx, exercise_id: Int) {
  locked = lock(student, edit tx, exercise_id)
  tx.execute("delete from {access.own_copies(student)} where exercise_id = {locked.exercise_id}")
}
