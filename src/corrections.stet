// An instructor corrects one cell of an exercise's starting rows.
import error
import json { Json }
import server/db { Tx }
import server/http
import server/verbs { Verbs }
import ./access { Instructor }
import ./assignments
import ./exercises { ExerciseView }
import ./rows { Name, RowId, Value }

pub fn add_routes(edit router: http.Router<Text>) {
  router.change("POST /exercises/:id/corrections", correct)
}

// A `value` that's left out is none, and one that's null is `some(none)`.
data Correction is Json { table: Name, key: Value, column: Name, value: Value?? }

fn correct(instructor: Instructor, edit tx: Tx, id: Int, sent: Correction) -> ExerciseView {
  exercise = exercises.lock(edit tx, id)
  value = error.check_field("value", sent.value, "is needed, and may be null")

  var start = copy exercise.dataset.value
  row = RowId { table: sent.table, key: sent.key }
  has_changed = start.correct(row, sent.column, value) catch flaw { fail flaw.refusal() }
  if has_changed {
    assignments.keep_rows(instructor, edit tx, id)
    exercises.save(instructor, edit tx, id, start)
  }

  exercises.view(id, exercise.title, start)
}
