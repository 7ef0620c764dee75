// A student submits an edit with a prediction, and is told what happened and why.
import error
import json { Json }
import sql { Row }
import server/db { Page, Tx }
import server/http { Created, MaybeStaff, SignedIn }
import server/owned
import server/row
import server/row_ids { Id }
import server/verbs { Verbs }
import ./access { Attempts }
import ./copies
import ./diagnosis { Verdict }
import ./edits { Edit }
import ./explanation { Line }
import ./flaws { flaw }
import ./predictions { Mark, RowEffect }
import ./rows

pub fn add_routes(edit router: http.Router<Text>) {
  router.change("POST /exercises/:exercise_id/attempts", submit)
  router.read("GET /attempts", list_attempts)
  router.query("GET /attempts/:id", show_attempt)
}

// This limits how much one student can store.
const max_attempts_per_exercise = 1000

data Submission { change: Edit, prediction: List<RowEffect> }
Submission is Json { change as "edit" }

type Outcome = succeeded | blocked
Outcome is Json
Outcome is Row

data Report {
  change: Edit,
  prediction: List<RowEffect>,
  outcome: Outcome,
  effects: List<RowEffect>,
  explanation: List<Line>,
  mark: Mark,
  links: List<Verdict>,
}

Report is Json {
  change as "edit"
  is_saved = true
}

data Attempt is Json, Row {
  id: Id<Attempts>,
  student_id: Int,
  exercise_id: Int,
  created_at: Moment,
  report: json.AsText<Report>,
}

// The report is part of the attempt's own row.
Attempt is row_ids.Searchable { skip report }

fn submit(
  student: SignedIn<Text>,
  edit tx: Tx,
  exercise_id: Int,
  sent: Submission,
) -> Created<Attempt> {
  locked = copies.lock(student, edit tx, exercise_id)
  check_quota(student, edit tx, exercise_id)

  before = locked.tables.rows()
  predictions.validate(sent.prediction, before) catch found { fail found.refusal() }

  var after = copy before
  steps = edits.apply(edit after, sent.change) catch reason { fail flaw_in_edit(reason).refusal() }
  if not edits.is_blocked(steps) { locked.save(edit tx, after) }

  Created(record(student, edit tx, exercise_id, report_on(sent, steps, before)))
}

fn record(student: SignedIn<Text>, edit tx: Tx, exercise_id: Int, report: Report) -> Attempt {
  attempt = row.required(tx.execute_one<Attempt>("""
    insert into {access.own_attempts(student)} (exercise_id, outcome, is_correct, report)
    values ({exercise_id}, {report.outcome}, {report.mark.is_correct}, {json.AsText(report)})
    returning *
    """))
  for verdict in report.links {
    tx.execute("""
      insert into {access.own_verdicts(student)} (attempt_id, event, action, is_right)
      values ({attempt.id}, {verdict.event}, {verdict.action}, {verdict.is_right})
      """)
  }

  attempt
}

fn check_quota(student: SignedIn<Text>, edit tx: Tx, exercise_id: Int) {
  made = row.required(
    tx.one<Int>(
      "select count(*) from {access.own_attempts(student)} where exercise_id = {exercise_id}"
    )
  )
  if made >= max_attempts_per_exercise {
    fail error.conflict(
      "you've used all {max_attempts_per_exercise} attempts at this exercise",
      code: "too_many_attempts",
    )
  }
}

fn flaw_in_edit(reason: edits.InvalidEdit) -> flaws.Flaw {
  match reason {
    :no_such_row => flaw("edit", "names no row of your copy")
    :same_key => flaw("edit.new_key", "is the key that the row already has")
  }
}

fn report_on(sent: Submission, steps: [edits.Step], before: [rows.Row]) -> Report {
  effects = predictions.actual_effects(steps)
  Report {
    change: sent.change,
    prediction: sent.prediction,
    outcome: if edits.is_blocked(steps) { :blocked } else { :succeeded },
    effects,
    explanation: explanation.explain(sent.change, steps),
    mark: predictions.mark(sent.prediction, effects, predictions.effect_of(steps[0])),
    links: diagnosis.diagnose(sent.change, sent.prediction, steps, before),
  }
}

data Filter is http.Query { student_id: Int? = none, exercise_id: Int? = none }

data Summary is Json, Row {
  id: Int,
  student_id: Int,
  exercise_id: Int,
  created_at: Moment,
  outcome: Outcome,
  is_correct: Bool,
}

fn list_attempts(
  user: MaybeStaff<Text>,
  filter: Filter,
  paging: owned.Wanted<100>,
) -> Page<Summary> {
  var rows = access.visible_attempts(user)
  if filter.student_id is some(id) { rows = rows.where("student_id = {id}") }
  if filter.exercise_id is some(id) { rows = rows.where("exercise_id = {id}") }
  db.page<Summary>(rows, "id", paging.page())
}

// Another student's attempt gets 404, as if it didn't exist.
fn show_attempt(user: MaybeStaff<Text>, edit tx: Tx, id: Id<Attempts>) -> Attempt {
  error.found(tx.find<Attempt>(access.visible_attempts(user), id))
}
