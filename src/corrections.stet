// An instructor corrects one cell of an exercise's starting rows.
import error
import format
import json { Json }
import server/db { Tx }
import server/http
import server/verbs { Verbs }
import ./access { Instructor }
import ./dataset { Dataset }
import ./exercises { ExerciseView }
import ./locks
import ./revisions
import ./rows { Name, RowId, Value }

pub fn add_routes(edit router: http.Router<Text>) {
  router.change("POST /exercises/:id/corrections", correct)
}

// A `value` that's left out is none, and one that's null is `some(none)`.
data Correction is Json { table: Name, key: Value, column: Name, value: Value?? }

data Corrected is Json { exercise: format.Flat<ExerciseView>, not_reached: List<Int> }

fn correct(instructor: Instructor, edit tx: Tx, id: Int, sent: Correction) -> Corrected {
  claim never uses access.own_copies
  claim never uses access.own_attempts
  claim never uses access.own_verdicts

  // What's corrected is the cell that was asked for, in the exercise that was locked.
  claim before exercises.find(_, found) { found == id and locks.lock_exercise(_, id) returned _ }
  claim before Dataset.correct(tables, row, column, value) {
    last exercises.find returned exercise
      and identical(tables, exercise.dataset.value)
      and row == RowId { table: sent.table, key: sent.key }
      and column == sent.column
      and sent.value == some(value)
  }

  // It's saved just if that changed it, and is as sound as it was.
  claim after Dataset.correct(_, _, _, _) returned true { exercises.save called }
  claim before exercises.save(_, _, saved_id, saved) {
    saved_id == id
      and last Dataset.correct returned true
      and last exercises.find returned exercise
      and if exercise.dataset.value.is_sound() {
        saved.is_sound()
          and saved.is_corrected(
            exercise.dataset.value,
            RowId { table: sent.table, key: sent.key },
            sent.column,
            sent.value else none,
          )
      }
  }

  // Assignments keep their rows once the answers under way are in, and before those rows change.
  claim before revisions.keep_or_revise(_, _, _) { locks.lock_exercise(_, id) returned _ }
  claim before exercises.save(_, _, _, _) { revisions.keep_or_revise(exercise_id: id) returned _ }

  // Revisions rise once, and only if the rows change.
  claim revisions.keep_or_revise.calls.size <= 1
  claim before revisions.keep_or_revise(_, _, _) { last Dataset.correct returned true }

  locks.lock_exercise(edit tx, id)
  exercise = exercises.find(edit tx, id)
  value = error.check_field("value", sent.value, "is needed, and may be null")

  var start = copy exercise.dataset.value
  row = RowId { table: sent.table, key: sent.key }
  has_changed = start.correct(row, sent.column, value) catch flaw { fail flaw.refusal() }
  if has_changed {
    revisions.keep_or_revise(instructor, edit tx, id)
    exercises.save(instructor, edit tx, id, start)
  }

  Corrected {
    exercise: format.Flat(exercises.view(id, exercise.title, start)),
    not_reached: revisions.not_reached(edit tx, id, row, sent.column, value),
  }
}
