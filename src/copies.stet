// Each student's private copy of an exercise. One is only stored once an edit has succeeded, and
// until then it reads as the exercise's own tables.
import json
import server/db { Tx }
import server/http { SignedIn }
import server/verbs { Verbs }
import ./access
import ./dataset { Dataset }
import ./exercises

pub fn add_routes(edit router: http.Router<Text>) {
  router.query("GET /exercises/:exercise_id/copy", load)
  router.change("DELETE /exercises/:exercise_id/copy", reset)
}

pub fn load(student: SignedIn<Text>, edit tx: Tx, exercise_id: Int) -> Dataset {
  edited = tx.one<json.AsText<Dataset>>(
    "select dataset from {access.own_copies(student)} where exercise_id = {exercise_id}"
  )
  (edited else exercises.find(edit tx, exercise_id).dataset).value
}

pub fn save(student: SignedIn<Text>, edit tx: Tx, exercise_id: Int, edited: Dataset) {
  edited.validate() catch _ { panic("an edit keeps a copy valid") }
  tx.execute("""
    insert into {access.own_copies(student)} (exercise_id, dataset)
    values ({exercise_id}, {json.AsText(edited)})
    on conflict (student_id, exercise_id) do update set dataset = excluded.dataset
    """)
}

fn reset(student: SignedIn<Text>, edit tx: Tx, exercise_id: Int) {
  exercise = exercises.find(edit tx, exercise_id)
  tx.execute("delete from {access.own_copies(student)} where exercise_id = {exercise.id}")
}
