// The record of each attempt, whether it was practice or an answer.
import error
import json { Json }
import sql { Row }
import url
import server/db { Page, Tx }
import server/http { MaybeStaff, SignedIn }
import server/owned
import server/row
import server/row_ids { Id }
import server/verbs { Verbs }
import ./access { Attempts, Question }
import ./marking { Outcome, Report }

pub fn add_routes(edit router: http.Router<Text>) {
  router.read("GET /attempts", list_attempts)
  router.query("GET /attempts/:id", show_attempt)
}

// Only an answer has an `assignment_id` and a `question`. Any other attempt is practice.
pub data Attempt is Json, Row {
  id: Id<Attempts>,
  student_id: Int,
  exercise_id: Int,
  assignment_id: Int?,
  question: Int?,
  created_at: Moment,
  report: json.AsText<Report>,
}

// The report is part of the attempt's own row.
Attempt is row_ids.Searchable { skip report }

data Recorded is Row { id: Id<Attempts>, student_id: Int, created_at: Moment }

pub fn record(
  student: SignedIn<Text>,
  edit tx: Tx,
  exercise_id: Int,
  take report: Report,
  answered: Question?,
) -> Attempt {
  (assignment_id, question) = (answered?.assignment_id, answered?.number)

  // An answer's mistakes have columns too, so that a summary needn't read the class's reports.
  var missed = List<Text>(), unexpected = List<Text>()
  if answered is not none {
    missed = report.mark.missed.map(found => json.encode(found))
    unexpected = report.mark.unexpected.map(guess => json.encode(guess))
  }

  Recorded { id, student_id, created_at } = row.required(tx.execute_one<Recorded>("""
    insert into {access.own_attempts(student)}
      (exercise_id, assignment_id, question, missed, unexpected, outcome, is_correct, report)
    values ({exercise_id}, {assignment_id}, {question}, {missed}::text[], {unexpected}::text[],
      {report.outcome}, {report.mark.is_correct}, {json.AsText(report)})
    returning id, student_id, created_at
    """))
  for verdict in report.links {
    tx.execute("""
      insert into {access.own_verdicts(student)} (attempt_id, event, action, is_right)
      values ({id}, {verdict.event}, {verdict.action}, {verdict.is_right})
      """)
  }

  Attempt {
    id,
    student_id,
    exercise_id,
    assignment_id,
    question,
    created_at,
    report: json.AsText(report),
  }
}

data Filter is http.Query {
  student_id: Int? = none,
  exercise_id: Int? = none,
  assignment_id: Int? = none,
}

// These are the filter's fields, and paging's.
const query_names: [Str] = ["student_id", "exercise_id", "assignment_id", "after", "limit"]

// The library would ignore any other, and a mistyped filter would then list everything.
fn check_query_names(request: http.Request) {
  (_, query) = request.target().cut('?')
  for param in url.parse_query(query else "") {
    if not query_names.has(param.name) {
      fail error.with_field(
        error.bad_request("isn't a known filter", code: "unknown_name"),
        param.name,
      )
    }
  }
}

data ListedAttempt is Json, Row {
  id: Int,
  student_id: Int,
  exercise_id: Int,
  assignment_id: Int?,
  question: Int?,
  created_at: Moment,
  outcome: Outcome,
  is_correct: Bool,
}

fn list_attempts(
  user: MaybeStaff<Text>,
  request: http.Request,
  filter: Filter,
  paging: owned.Wanted<100>,
) -> Page<ListedAttempt> {
  check_query_names(request)

  var rows = access.visible_attempts(user)
  if filter.student_id is some(id) { rows = rows.where("student_id = {id}") }
  if filter.exercise_id is some(id) { rows = rows.where("exercise_id = {id}") }
  if filter.assignment_id is some(id) { rows = rows.where("assignment_id = {id}") }
  db.page<ListedAttempt>(rows, "id", paging.page())
}

// Another student's attempt gets 404, as if it didn't exist.
fn show_attempt(user: MaybeStaff<Text>, edit tx: Tx, id: Id<Attempts>) -> Attempt {
  error.found(tx.find<Attempt>(access.visible_attempts(user), id))
}
