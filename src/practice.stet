// A student edits their own copy, with a prediction, and is told what happened and why.
import error
import server/db { Tx }
import server/http { Created, MaybeStaff, SignedIn }
import server/row
import server/verbs { Verbs }
import ./access
import ./assignments
import ./attempts { Attempt }
import ./copies
import ./marking { Marked, Submission, mark_prediction }

pub fn add_routes(edit router: http.Router<Text>) {
  router.change("POST /exercises/:exercise_id/attempts", submit)
}

// This limits how much one student can store. Answers don't count, since their questions limit
// them.
const max_attempts_per_exercise = 1000

fn submit(
  user: MaybeStaff<Text>,
  edit tx: Tx,
  exercise_id: Int,
  sent: Submission,
) -> Created<Attempt> {
  // The student is sent the report on their own edit of the copy that was locked.
  claim before mark_prediction(start, asked, _) {
    asked == sent and last copies.lock returned locked and start == locked.tables.rows()
  }

  claim if succeeds {
    last mark_prediction returned marked and marked.report == result.value.report.value
  }

  // The rows that the edit leaves are saved, unless it was blocked. It's recorded once either way.
  claim before copies.LockedCopy.save(_, _, saved) {
    last mark_prediction returned marked
      and marked.report.outcome is :succeeded
      and saved == marked.after
  }

  claim if succeeds and result.value.report.value.outcome is :succeeded {
    copies.LockedCopy.save returned _
  }

  claim if succeeds { attempts.record.calls.size == 1 }

  // Both the copy and the record are those of the exercise that was asked for.
  claim before copies.lock(_, _, id) { id == exercise_id }
  claim before attempts.record(_, _, id, _, _) { id == exercise_id }

  // Practice is never recorded as an answer, and a student who owes one isn't shown any outcome.
  claim before attempts.record(_, _, _, _, answered) { answered is none }
  claim before assignments.owes_answer(_, _, id) { id == exercise_id and user.staff is none }
  claim before mark_prediction(_, _, _) {
    user.staff is not none or last assignments.owes_answer returned false
  }

  student = user.caller
  locked = copies.lock(student, edit tx, exercise_id)
  if not access.may_always_practice(user)
      and assignments.owes_answer(student, edit tx, exercise_id) {
    fail error.conflict("answer this exercise's open assignments first", code: "answer_first")
  }

  check_quota(student, edit tx, exercise_id)

  Marked { report, after } = mark_prediction(locked.tables.rows(), sent, :own_copy) catch found {
    fail found.refusal()
  }

  if report.outcome is :succeeded { locked.save(edit tx, after) }

  Created(attempts.record(student, edit tx, exercise_id, report, answered: none))
}

fn check_quota(student: SignedIn<Text>, edit tx: Tx, exercise_id: Int) {
  made = row.required(tx.one<Int>("""
    select count(*) from {access.own_attempts(student)}
    where exercise_id = {exercise_id} and assignment_id is null
    """))
  if made >= max_attempts_per_exercise {
    fail error.conflict(
      "you've used all {max_attempts_per_exercise} attempts at this exercise",
      code: "too_many_attempts",
    )
  }
}
