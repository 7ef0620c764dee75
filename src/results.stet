// Staff see who has done an assignment, and what to teach again.
import json { Json }
import sql { Row }
import server/db { Page, Tx }
import server/http { Staff }
import server/owned
import server/verbs { Verbs }
import ./access
import ./assignments
import ./students { Student, Tally }

pub fn add_routes(edit router: http.Router<Text>) {
  router.query("GET /assignments/:id/students", list_results)
}

data Answer is Json, Row { question: Int, attempt_id: Int, is_correct: Bool }
data StudentAnswer is Row { student_id: Int, answer: Answer }

data StudentResult is Json {
  id: Int,
  name: Text,
  answered: Int,
  correct: Int,
  answers: List<Answer>,
  links: List<Tally>,
}

fn list_results(
  staff: Staff<Text>,
  edit tx: Tx,
  id: Int,
  paging: owned.Wanted<100>,
) -> Page<StudentResult> {
  _ = assignments.find(edit tx, id)
  page = tx.page<Student>(access.students(staff), "id", paging.page())
  ids = page.items.map(student => student.id)
  listed = tx.all<StudentAnswer>("""
    select student_id, question, id as attempt_id, is_correct from {access.class_answers(staff, id)}
    where student_id = any({ids}) and question is not null order by question
    """)
  by_student = listed.group_by(found => found.student_id)

  progress = students.progress_of(page.items, access.class_verdicts(staff, id), edit tx)
  items = progress.map(student => {
    answers = (by_student.get(student.id) else []).map(found => found.answer)
    StudentResult {
      id: student.id,
      name: student.name,
      answered: answers.size,
      correct: answers.count(answer => answer.is_correct),
      answers,
      links: student.links,
    }
  })

  Page { items, next: page.next }
}
