// Staff see who has done an assignment, and what to teach again.
import format
import json { Json }
import sql { Row }
import server/db { Page, Tx }
import server/http { Staff }
import server/owned
import server/row
import server/verbs { Verbs }
import ./access { Attempts }
import ./assignments
import ./predictions { RowEffect }
import ./students { Student, Tally }

pub fn add_routes(edit router: http.Router<Text>) {
  router.query("GET /assignments/:id/students", list_results)
  router.query("GET /assignments/:id/summary", summarize)
}

data Answer is Json, Row { question: Int, attempt_id: Int, is_correct: Bool }
data StudentAnswer is Row { student_id: Int, answer: Answer }

data StudentResult is Json {
  id: Int,
  name: Text,
  answered: Int,
  correct: Int,
  answers: List<Answer>,
  links: List<Tally>,
}

fn list_results(
  staff: Staff<Text>,
  edit tx: Tx,
  id: Int,
  paging: owned.Wanted<100>,
) -> Page<StudentResult> {
  _ = assignments.find(edit tx, id)
  page = tx.page<Student>(access.students(staff), "id", paging.page())
  ids = page.items.map(student => student.id)
  listed = tx.all<StudentAnswer>("""
    select student_id, question, id as attempt_id, is_correct from {access.class_answers(staff, id)}
    where student_id = any({ids}) and question is not null order by question
    """)
  by_student = listed.group_by(found => found.student_id)

  progress = students.progress_of(page.items, access.class_verdicts(staff, id), edit tx)
  items = progress.map(student => {
    answers = (by_student.get(student.id) else []).map(found => found.answer)
    StudentResult {
      id: student.id,
      name: student.name,
      answered: answers.size,
      correct: answers.count(answer => answer.is_correct),
      answers,
      links: student.links,
    }
  })

  Page { items, next: page.next }
}

data Summary is Json {
  students: Int,
  started: Int,
  finished: Int,
  links: List<Tally>,  // These count students, and not answers.
  questions: List<QuestionSummary>,
}

fn summarize(staff: Staff<Text>, edit tx: Tx, id: Int) -> Summary {
  _ = assignments.find(edit tx, id)
  answers = access.class_answers(staff, id)
  questions = summarize_questions(edit tx, id, answers)
  answer_counts = tx.all<Int>("select count(*) from {answers} group by student_id")
  links = tx.all<Tally>("""
    select event, action, count(distinct student_id) as tested,
      count(distinct student_id) filter (where not is_right) as wrong
    from {access.class_verdicts(staff, id)}
    group by event, action order by wrong desc, event, action
    """)
  Summary {
    students: row.required(tx.one<Int>("select count(*) from {access.students(staff)}")),
    started: answer_counts.size,
    finished: answer_counts.count(answered => answered == questions.size),
    links,
    questions,
  }
}

data Score is Row { number: Int, answered: Int, correct: Int }

data QuestionSummary is Json {
  score: format.Flat<Score>,
  missed: List<Mistake>,
  unexpected: List<Mistake>,
}

fn summarize_questions(edit tx: Tx, id: Int, answers: sql.Rows<Attempts>) -> List<QuestionSummary> {
  numbers = tx.all<Int>(
    "select number from {access.questions()} where assignment_id = {id} order by number"
  )
  scores = tx.all<Score>("""
    select question as number, count(*) as answered, count(*) filter (where is_correct) as correct
    from {answers} where question is not null group by question
    """)
  commonest = commonest_mistakes(edit tx, answers)
  numbers.map(number => {
    score = scores.first_where(found => found.number == number)
      else Score { number, answered: 0, correct: 0 }
    own = commonest.filter(found => found.question == number)
    QuestionSummary {
      score: format.Flat(score),
      missed: own.filter(found => found.is_missed).map(mistake_of),
      unexpected: own.filter(found => not found.is_missed).map(mistake_of),
    }
  })
}

const mistakes_shown = 5

data MistakeCount is Row {
  question: Int,
  is_missed: Bool,
  effect: json.AsText<RowEffect>,
  students: Int,
}

// Returns each question's commonest missed and unexpected effects, commonest first. A student has
// one answer, whose mark lists no effect twice, so counting rows counts students.
fn commonest_mistakes(edit tx: Tx, answers: sql.Rows<Attempts>) -> List<MistakeCount> {
  tx.all<MistakeCount>("""
    select question, is_missed, effect, students from (
      select question, is_missed, effect, count(*) as students, row_number() over (
        partition by question, is_missed order by count(*) desc, effect collate "C") as place
      from {answers}, lateral (
        select true as is_missed, unnest(attempt.missed) as effect
        union all select false, unnest(attempt.unexpected)) mistake
      group by question, is_missed, effect) ranked
    where place <= {mistakes_shown} and question is not null and effect is not null order by place
    """)
}

data Mistake { effect: format.Flat<RowEffect>, students: Int }

fn mistake_of(found: MistakeCount) -> Mistake {
  Mistake { effect: format.Flat(found.effect.value), students: found.students }
}
