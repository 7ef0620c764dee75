// An answer to an assignment's question is an attempt on the exercise's starting rows, as they were
// when a student first answered that assignment.
import error
import json { Json }
import server/db { Tx }
import server/http { Created, SignedIn }
import server/verbs { Verbs }
import ./access { Question }
import ./assignments
import ./attempts { Attempt }
import ./locks
import ./marking { Submission, mark_prediction }
import ./predictions { RowEffect }
import ./revisions

pub fn add_routes(edit router: http.Router<Text>) {
  router.change("POST /assignments/:id/questions/:number/answer", answer)
}

data NewAnswer is Json { prediction: List<RowEffect>, revision: Int = 0 }

fn answer(
  student: SignedIn<Text>,
  edit tx: Tx,
  id: Int,
  number: Int,
  sent: NewAnswer,
) -> Created<Attempt> {
  // It neither reads nor changes a copy.
  claim never uses access.own_copies

  // Whoever answers, it's marked on the question's edit, and on its assignment's rows at the
  // revision that was sent.
  claim before assignments.find(_, found) { found == id }
  claim before assignments.find_question(_, found, at) { found == id and at == number }
  claim before revisions.hold_rows(_, held) {
    last assignments.find returned assignment and held == assignment
  }

  claim before mark_prediction(start, asked, _) {
    last revisions.hold_rows returned revision
      and revision.number == sent.revision
      and start == revision.start.rows()
      and last assignments.find_question returned question
      and asked.change == question.change.value
      and asked.prediction == sent.prediction
  }

  // That report is the reply, and is recorded once, under the same question.
  claim if succeeds {
    last mark_prediction returned marked and marked.report == result.value.report.value
  }

  claim if succeeds { attempts.record.calls.size == 1 }
  claim before attempts.record(_, _, _, _, answered) {
    last assignments.find_question returned question and answered == question
  }

  // The look for an earlier answer comes after the lock, so another can't slip in behind it.
  claim before has_answered(_, _, _) { locks.lock_account returned _ }
  claim before attempts.record(_, _, _, _, _) { last has_answered returned false }

  // Nothing is recorded unless the assignment is being held open.
  claim before assignments.find(_, _) { locks.hold_assignment(_, id) returned _ }
  claim before attempts.record(_, _, _, _, _) {
    last assignments.find returned assignment and assignment.is_open
  }

  // The locks are taken in their order.
  claim before locks.hold_assignment(_, _) { locks.lock_account returned _ }
  claim before revisions.hold_rows(_, _) { locks.hold_assignment returned _ }

  locks.lock_account(student, edit tx)
  locks.hold_assignment(edit tx, id)
  assignment = assignments.find(edit tx, id)
  question = assignments.find_question(edit tx, id, number)
  if has_answered(student, edit tx, question) {
    fail error.conflict("you've already answered this question", code: "already_answered")
  }

  if not assignment.is_open {
    fail error.conflict("this assignment is closed", code: "closed")
  }

  revision = revisions.hold_rows(edit tx, assignment)
  if sent.revision != revision.number {
    fail error.conflict(
      "that isn't this assignment's revision, so read its rows again",
      code: "rows_changed",
    )
  }

  start = revision.start.rows()
  asked = Submission { change: question.change.value, prediction: sent.prediction }
  marked = mark_prediction(start, asked, :exercise) catch found { fail found.refusal() }
  Created(attempts.record(student, edit tx, assignment.exercise_id, marked.report, question))
}

fn has_answered(student: SignedIn<Text>, edit tx: Tx, question: Question) -> Bool {
  tx.one<Int>("""
    select id from {access.own_attempts(student)}
    where assignment_id = {question.assignment_id} and question = {question.number}
    """)
    is not none
}
