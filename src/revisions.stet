// The rows that an assignment shows and marks on. They're its exercise's starting rows, and each
// correction to those raises its revision, until a student has answered it. The next correction
// then leaves it a copy of the rows as they were, which it keeps for good.
import json
import server/db { Tx }
import server/row
import ./access { Assignment, Instructor }
import ./dataset { Dataset }
import ./exercises
import ./locks
import ./rows { Name, RowId, Value }

// The rows that an assignment shows and marks on, and how many corrections have changed them.
pub data Revision { number: Int, start: Dataset }

// The transaction has to be a snapshot, or hold the exercise, so that no correction comes between
// the number and the rows.
pub fn find_rows(edit tx: Tx, assignment: Assignment) -> Revision {
  // They're the rows that it has kept, if any, and otherwise its exercise's.
  claim before find_kept(_, id) { id == assignment.id }
  claim before exercises.find(_, id) { id == assignment.exercise_id }
  claim if succeeds {
    last find_kept returned kept
      and if kept is some(tables) {
        identical(result.start, tables)
      } else {
        last exercises.find returned exercise and identical(result.start, exercise.dataset.value)
      }
  }

  number = row.required(
    tx.one<Int>("select revision from {access.assignments()} where id = {assignment.id}")
  )
  start = find_kept(edit tx, assignment.id)
    else exercises.find(edit tx, assignment.exercise_id).dataset.value
  Revision { number, start }
}

// Like `find_rows`, but no correction is made until the transaction ends, so the next one sees an
// answer that's recorded in it.
pub fn hold_rows(edit tx: Tx, assignment: Assignment) -> Revision {
  claim before locks.hold_exercise(_, id) { id == assignment.exercise_id }
  claim before find_rows(_, asked) {
    asked == assignment and locks.hold_exercise(id: assignment.exercise_id) returned _
  }

  claim if succeeds { last find_rows returned found and identical(result, found) }

  locks.hold_exercise(edit tx, assignment.exercise_id)
  find_rows(edit tx, assignment)
}

fn find_kept(edit tx: Tx, id: Int) -> Dataset? {
  tx.one<json.AsText<Dataset>>(
    "select dataset from {access.kept_datasets()} where assignment_id = {id}"
  )?.value
}

// Readies a locked exercise's assignments for a correction that changes it. Each that a student has
// answered keeps the rows that it has now, and each that will follow it gets its next revision.
pub fn keep_or_revise(instructor: Instructor, edit tx: Tx, exercise_id: Int) {
  tx.execute("""
    insert into {access.kept_datasets_to_manage(instructor)} (assignment_id, dataset)
    select assignment.id, exercise.dataset
    from {access.started_assignments(instructor)}
      join {access.exercises()} on exercise.id = assignment.exercise_id
    where exercise.id = {exercise_id}
    on conflict (assignment_id) do nothing
    """)
  tx.execute("""
    update {access.assignments_to_manage(instructor)} set revision = revision + 1
    where exercise_id = {exercise_id}
      and id not in (select kept_dataset.assignment_id from {access.kept_datasets()})
    """)
}

// Returns this exercise's open assignments that have kept rows in which that cell has another
// value, lowest id first. Their rows can be megabytes each, so they're read one at a time.
pub fn not_reached(
  edit tx: Tx,
  exercise_id: Int,
  row_id: RowId,
  column: Name,
  value: Value?,
) -> List<Int> {
  ids = tx.all<Int>("""
    select id from {access.assignments()} join {access.kept_datasets()} on assignment_id = id
    where exercise_id = {exercise_id} and is_open order by id
    """)
  ids.filter(id => {
    kept = find_kept(edit tx, id) else panic("kept rows stay kept")
    kept.value_at(row_id, column) != value
  })
}
