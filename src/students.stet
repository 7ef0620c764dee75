// Staff see which kinds of link each student gets wrong.
import error
import json { Json }
import sql { Row }
import server/db { Page, Tx }
import server/http { Staff }
import server/owned
import server/verbs { Verbs }
import ./access { Verdicts }
import ./diagnosis { Event }
import ./rows { Action }

pub fn add_routes(edit router: http.Router<Text>) {
  router.query("GET /students", list_students)
  router.query("GET /students/:id", show_student)
}

pub data Student is Row { id: Int, name: Text }

// Of the attempts that `tested` this kind of link, this many got it `wrong`.
pub data Tally is Json, Row { event: Event, action: Action, tested: Int, wrong: Int }

pub data Progress is Json { id: Int, name: Text, links: List<Tally> }

fn list_students(staff: Staff<Text>, edit tx: Tx, paging: owned.Wanted<100>) -> Page<Progress> {
  page = tx.page<Student>(access.students(staff), "id", paging.page())
  Page { items: progress_of(page.items, access.all_verdicts(staff), edit tx), next: page.next }
}

fn show_student(staff: Staff<Text>, edit tx: Tx, id: Int) -> Progress {
  student = error.found(tx.find<Student>(access.students(staff), id))
  progress_of([student], access.all_verdicts(staff), edit tx)[0]
}

data StudentTally is Row { student_id: Int, tally: Tally }

// Tallies these verdicts. Each student's commonest mistake comes first.
pub fn progress_of(
  students: [Student],
  verdicts: sql.Rows<Verdicts>,
  edit tx: Tx,
) -> List<Progress> {
  ids = students.map(student => student.id)
  tallies = tx.all<StudentTally>("""
    select student_id, event, action,
      count(*) as tested, count(*) filter (where not is_right) as wrong
    from {verdicts} where student_id = any({ids})
    group by student_id, event, action order by wrong desc, event, action
    """)
  students.map(student => Progress {
    id: student.id,
    name: student.name,
    links: tallies.filter(found => found.student_id == student.id).map(found => found.tally),
  })
}
