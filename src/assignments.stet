// Instructors set the whole class the same questions, each of which is an edit of an exercise's
// starting rows.
import error
import format
import json { Json }
import sql { Row }
import server/db { Page, Tx }
import server/http { Created, SignedIn }
import server/owned
import server/row
import server/verbs { Verbs }
import ./access { Assignment, Instructor, Question }
import ./dataset { Table }
import ./edits { Edit }
import ./exercises { Title }
import ./flaws { flaw, flaw_in_edit }
import ./locks
import ./replies { Added }
import ./revisions { Revision }
import ./rows { has_row }

pub fn add_routes(edit router: http.Router<Text>) {
  router.change("POST /assignments", add_assignment)
  router.change("POST /assignments/:id/close", close)
  router.read("GET /assignments", list_assignments)
  router.query("GET /assignments/:id", show_assignment)
}

const max_questions = 50

data NewAssignment is Json { title: Title, exercise_id: Int, questions: List<Edit> }

fn add_assignment(instructor: Instructor, edit tx: Tx, new: NewAssignment) -> Created<Added> {
  // Its questions have been checked against the starting rows of its own exercise.
  claim if succeeds { validate returned _ }
  claim before exercises.find(_, id) { id == new.exercise_id }
  claim before validate(questions, checked) {
    questions == new.questions
      and last exercises.find returned exercise
      and checked == exercise.dataset.value.rows()
  }

  // A correction that's under way wouldn't see this one, and would change its rows at revision 0.
  locks.hold_exercise(edit tx, new.exercise_id)
  start = exercises.find(edit tx, new.exercise_id).dataset.value.rows()
  validate(new.questions, start) catch found { fail found.refusal() }

  added = row.required(tx.execute_one<Added>("""
    insert into {access.assignments_to_manage(instructor)} (title, exercise_id)
    values ({new.title}, {new.exercise_id}) returning id
    """))
  for at, change in new.questions {
    question = Question { assignment_id: added.id, number: at + 1, change: json.AsText(change) }
    tx.insert(access.questions_to_manage(instructor), question)
  }

  Created(added)
}

// Fails with the first Flaw that makes these questions unfit for an assignment.
fn validate(questions: [Edit], start: [rows.Row]) {
  claim succeeds
    == (1 <= questions.size <= 50 and every at, change in questions {
      has_row(start, change.row())
        and change.new_key() != change.row().key
        and not questions[..at].has(change)
        and not has_nul(change)
    })

  if not (1 <= questions.size <= max_questions) {
    fail flaw("questions", "must have 1 to 50 questions")
  }

  for at, change in questions {
    field = "questions[{at}]"
    if questions[..at].has(change) { fail flaw(field, "repeats an earlier question") }
    if has_nul(change) { fail flaw("{field}.new_key", "has a NUL in it") }

    var scratch = copy start
    _ = edits.apply(edit scratch, change) catch reason {
      fail flaw_in_edit(field, reason, :exercise)
    }
  }
}

// The database would refuse this too, but without naming the question.
fn has_nul(change: Edit) -> Bool { change.new_key() is some(:text(key)) and key.has('\0') }

data Closed is Json { id: Int, is_open: Bool }

// This waits for the answers that are under way, and later ones wait for it.
fn close(instructor: Instructor, edit tx: Tx, id: Int) -> Closed {
  locks.lock_assignment(edit tx, id)
  tx.must_change(
    "update {access.assignments_to_manage(instructor)} set is_open = false where id = {id}"
  )
  Closed { id, is_open: false }
}

fn list_assignments(_: SignedIn<Text>, paging: owned.Wanted<100>) -> Page<Assignment> {
  db.page<Assignment>(access.assignments(), "id", paging.page())
}

// It has an `attempt_id` and `is_correct` once the caller has answered it.
data QuestionView { number: Int, change: json.AsText<Edit>, attempt_id: Int?, is_correct: Bool? }
QuestionView is Json { change as "edit" }
QuestionView is Row

data AssignmentView is Json {
  assignment: format.Flat<Assignment>,
  questions: List<QuestionView>,
  revision: Int,
  tables: List<Table>,
}

fn show_assignment(user: SignedIn<Text>, edit tx: Tx, id: Int) -> AssignmentView {
  assignment = find(edit tx, id)
  questions = tx.all<QuestionView>("""
    select number, change, attempt.id as attempt_id, is_correct
    from {access.questions()} left join {access.own_attempts(user)}
      on attempt.assignment_id = question.assignment_id and attempt.question = number
    where question.assignment_id = {id} order by number
    """)
  Revision { number, start } = revisions.find_rows(edit tx, assignment)
  AssignmentView {
    assignment: format.Flat(assignment),
    questions,
    revision: number,
    tables: start.tables,
  }
}

// Fails with 404 if there's no such assignment.
pub fn find(edit tx: Tx, id: Int) -> Assignment {
  error.found(tx.find<Assignment>(access.assignments(), id))
}

// Fails with 404 if there's no such question.
pub fn find_question(edit tx: Tx, id: Int, number: Int) -> Question {
  error.found(
    tx.one<Question>(
      "select * from {access.questions()} where assignment_id = {id} and number = {number}"
    )
  )
}

// Whether an open assignment on this exercise has a question that the student hasn't answered.
pub fn owes_answer(student: SignedIn<Text>, edit tx: Tx, exercise_id: Int) -> Bool {
  row.required(tx.one<Bool>("""
    select exists (
      select 1 from {access.assignments()}
        join {access.questions()} on question.assignment_id = assignment.id
      where assignment.exercise_id = {exercise_id} and assignment.is_open and not exists (
        select 1 from {access.own_attempts(student)}
        where attempt.assignment_id = assignment.id and attempt.question = question.number))
    """))
}
