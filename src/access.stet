// Who is calling, and which rows they may reach. A statement takes each table from one of these
// functions, and the library adds the owner's condition, so a handler can't forget it.

import json { Json }
import keys
import sql { Row }
import server/auth
import server/http { MaybeStaff, SignedIn, Staff }
import server/row_ids
import server/tables
import server/verbs
import ./dataset { Dataset }
import ./edits { Edit }

// ## Callers

// In order of rank, since the library knows a role by its number.
pub type Role = student | assistant | instructor
pub Role is Json
pub Role is Row

// Assistants and instructors are both `Staff`. This caller leaves out the assistants.
pub check Instructor { staff: Staff<Text> }

pub Instructor is verbs.Caller<Text> {
  checks = ["instructor"]
  role = Int(Role.instructor)
  fn admit(take by: Staff<Text>, _given: (), edit _tx: verbs.NoDatabase) -> Instructor {
    Instructor { staff: by }
  }
}

pub fn may_always_practice(user: MaybeStaff<Text>) -> Bool { user.staff is not none }

// The first migration adds this account, which is an instructor's.
const admin_id: Str = "1"

data TokenOwner is Row { id: Int, role: Role }

// The admin's token is a setting. Every other is stored, as its hash.
pub fn sign_in(request: http.SignInRequest, admin_token: keys.Key) -> auth.SignIn<Text> {
  proof = auth.verify_key("ADMIN_TOKEN", request.bearer(), admin_token) catch e {
    return auth.key_unavailable(e)
  }

  if proof is not none {
    return auth.by_proof_lookup(proof, _ => :found(copy admin_id, Int(Role.instructor)))
  }

  auth.by_hash(request.bearer(), hash => {
    owner = Accounts.whole().find_by_token<TokenOwner>("token_hash", hash) else return :unknown
    :found("{owner.id}", Int(owner.role))
  })
}

// ## Tables

pub type Accounts {}

Accounts is tables.OfMember {
  name = "account"
  member_column = "id"
}

pub fn accounts_to_manage(instructor: Instructor) -> sql.Writable<Accounts, sql.Everyone> {
  Accounts.whole().for_staff(instructor.staff)
}

pub fn own_account(user: SignedIn<Text>) -> sql.Writable<Accounts> {
  Accounts.writable(user.owner())
}

pub fn students(staff: Staff<Text>) -> sql.Rows<Accounts> {
  Accounts.whole().for_staff(staff).read_only().where("role = 'student'")
}

pub type Exercises {}
pub data Exercise is Row { id: Int, title: Text, dataset: json.AsText<Dataset> }

Exercises is tables.Unowned {
  name = "exercise"
  Public = Exercise
  fixed = ["title"]
}

pub Exercises is row_ids.Table {
  Key = Int
  fn column() -> row_ids.Column { Exercises.whole().ids_in("id") }
}

pub fn exercises() -> sql.Rows<Exercise> { Exercises.readable() }

pub fn exercises_to_manage(instructor: Instructor) -> sql.Writable<Exercises, sql.Everyone> {
  Exercises.whole().for_staff(instructor.staff)
}

pub type Assignments {}
pub data Assignment is Json, Row { id: Int, title: Text, exercise_id: Int, is_open: Bool }

// The revision is apart from the rest, since it's only of use if it's read along with its rows.
pub data AssignmentRow is Row { assignment: Assignment, revision: Int }

Assignments is tables.Unowned {
  name = "assignment"
  Public = AssignmentRow
  fixed = ["exercise_id"]
}

pub fn assignments() -> sql.Rows<AssignmentRow> { Assignments.readable() }

pub fn assignments_to_manage(instructor: Instructor) -> sql.Writable<Assignments, sql.Everyone> {
  Assignments.whole().for_staff(instructor.staff)
}

pub type Questions {}
pub data Question is Row { assignment_id: Int, number: Int, change: json.AsText<Edit> }

Questions is tables.Unowned {
  name = "question"
  Public = Question
  fixed = ["assignment_id", "number", "change"]
}

pub fn questions() -> sql.Rows<Question> { Questions.readable() }

pub fn questions_to_manage(instructor: Instructor) -> sql.Writable<Questions, sql.Everyone> {
  Questions.whole().for_staff(instructor.staff)
}

// The rows that a student first answered an assignment on, if its exercise has been corrected
// since.
pub type KeptDatasets {}
pub data KeptDataset is Row { assignment_id: Int, dataset: json.AsText<Dataset> }

KeptDatasets is tables.Unowned {
  name = "kept_dataset"
  Public = KeptDataset
  fixed = ["assignment_id", "dataset"]
}

pub fn kept_datasets() -> sql.Rows<KeptDataset> { KeptDatasets.readable() }

pub fn kept_datasets_to_manage(instructor: Instructor) -> sql.Writable<KeptDatasets, sql.Everyone> {
  KeptDatasets.whole().for_staff(instructor.staff)
}

pub type Copies {}

Copies is tables.OfMember {
  name = "exercise_copy"
  member_column = "student_id"
}

// This is the only way to a copy, so not even staff can reach someone else's.
pub fn own_copies(student: SignedIn<Text>) -> sql.Writable<Copies> {
  Copies.writable(student.owner())
}

pub type Attempts {}

Attempts is tables.OfMember {
  name = "attempt"
  member_column = "student_id"
}

pub Attempts is row_ids.Table {
  Key = Int
  fn column() -> row_ids.Column { Attempts.whole().ids_in("id") }
}

pub fn own_attempts(student: SignedIn<Text>) -> sql.Writable<Attempts> {
  Attempts.writable(student.owner())
}

// Staff see everyone's attempts, and a student only their own.
pub fn visible_attempts(user: MaybeStaff<Text>) -> sql.Rows<Attempts> {
  claim if user.staff is none { tables.OfMember.whole never called }

  if user.staff is some(staff) { return Attempts.whole().for_staff(staff).read_only() }
  Attempts.readable(user.caller.owner())
}

fn all_answers(staff: Staff<Text>) -> sql.Rows<Attempts> {
  Attempts.whole().for_staff(staff).read_only().where("assignment_id is not null")
}

// Here and in `class_verdicts`, `is true` has Postgres run the subquery once, and not as a join.
// Its statistics lag behind a new assignment's answers, and a join that's planned on them takes
// seconds.
fn student_answers(staff: Staff<Text>) -> sql.Rows<Attempts> {
  all_answers(staff).where("(student_id in (select account.id from {students(staff)})) is true")
}

// Those that a student has answered.
pub fn started_assignments(instructor: Instructor) -> sql.Rows<AssignmentRow> {
  assignments().where("""
    exists (
      select 1 from {student_answers(instructor.staff)} where attempt.assignment_id = assignment.id)
    """)
}

// These are all that an assignment's results count, so they leave out the answers of staff.
pub fn class_answers(staff: Staff<Text>, assignment_id: Int) -> sql.Rows<Attempts> {
  student_answers(staff).where("assignment_id = {assignment_id}")
}

pub type Verdicts {}

Verdicts is tables.OfMember {
  name = "verdict"
  member_column = "student_id"
}

pub fn own_verdicts(student: SignedIn<Text>) -> sql.Writable<Verdicts> {
  Verdicts.writable(student.owner())
}

pub fn all_verdicts(staff: Staff<Text>) -> sql.Rows<Verdicts> {
  Verdicts.whole().for_staff(staff).read_only()
}

pub fn class_verdicts(staff: Staff<Text>, assignment_id: Int) -> sql.Rows<Verdicts> {
  all_verdicts(staff).where("""
    (attempt_id in (select attempt.id from {class_answers(staff, assignment_id)})) is true
    """)
}
