// Makes an edit to an exercise's rows, and says what it did to each row and why.
import json { Json }
import ./rows { Action, Cell, Link, Name, Row, RowId }

pub type Edit = delete(RowId)
pub Edit is Json { tag = :member("type") }

pub type Effect = deleted | emptied | blocks
pub Effect is Json

// The link in `column` took its `action`, because the edit reached its `target`.
pub data Reference { column: Name, action: Action, target: RowId }

pub type Cause = asked | link(Reference)

// What happens to one cell, or to a whole row if it's deleted, in which case there's no column.
pub data Step { row: RowId, column: Name?, effect: Effect, cause: Cause }

pub type InvalidEdit = no_such_row

pub fn Edit.row(self) -> RowId {
  match self {
    :delete(id) => id
  }
}

fn Edit.action_of(self, link: Link) -> Action {
  match self {
    :delete(_) => link.on_delete
  }
}

pub fn is_blocked(steps: [Step]) -> Bool { steps.any(step => step.effect is :blocks) }

// Returns the edit's steps, each after the one that caused it. If any of them blocks, nothing is
// changed, and the others are what would have happened.
pub fn apply(edit rows: List<Row>, change: Edit) -> List<Step> {
  edited = rows.first_where(row => row.id == change.row()) else fail InvalidEdit.no_such_row
  spread = spread_from(edited, rows, change)
  reached = spread.map(step => step.row)
  steps = spread + reactions(rows, reached, change)
  if not is_blocked(steps) { rows = without(rows, reached) }
  steps
}

// Returns the cell's reference, if it points at one of the `reached` rows.
fn reference_into(reached: [RowId], cell: Cell, change: Edit) -> Reference? {
  target = try cell.target()
  if not reached.has(target) { return none }
  Reference { column: cell.column, action: change.action_of(try cell.link), target }
}

// Returns a step for each row that shares the edited row's fate, nearest first. A row that already
// has a step doesn't get another, which is what ends a cycle.
fn spread_from(edited: Row, rows: [Row], change: Edit) -> List<Step> {
  var steps: List<Step> = [Step { row: edited.id, column: none, effect: :deleted, cause: :asked }]
  var done = 0
  while done < steps.size {
    target = steps[done].row
    for row in rows {
      reference = cascade_to(target, row, change) else continue
      if steps.any(step => step.row == row.id) { continue }
      steps.push(Step { row: row.id, column: none, effect: :deleted, cause: :link(reference) })
    }

    done += 1
  }

  steps
}

// Returns the row's first link that makes it share `target`'s fate.
fn cascade_to(target: RowId, row: Row, change: Edit) -> Reference? {
  for cell in row.cells {
    link = cell.link else continue
    if link.table == target.table
        and cell.value == target.key
        and change.action_of(link) is :cascade {
      return Reference { column: cell.column, action: :cascade, target }
    }
  }

  none
}

// Returns a step for each other link that points at a reached row. These wait until the cascades
// have ended, so that a link in a row that's deleted too has no effect, whatever the rows' order.
fn reactions(rows: [Row], reached: [RowId], change: Edit) -> List<Step> {
  var steps = List<Step>()
  for row in rows {
    if reached.has(row.id) { continue }
    for cell in row.cells {
      reference = reference_into(reached, cell, change) else continue
      effect: Effect = if reference.action is :block { :blocks } else { :emptied }
      steps.push(Step { row: row.id, column: cell.column, effect, cause: :link(reference) })
    }
  }

  steps
}

// Removes the `deleted` rows, and empties the links that point at them.
fn without(rows: [Row], deleted: [RowId]) -> List<Row> {
  rows
    .filter(row => not deleted.has(row.id))
    .map(row => Row { id: row.id, cells: row.cells.map(cell => emptied_if_deleted(cell, deleted)) })
}

fn emptied_if_deleted(cell: Cell, deleted: [RowId]) -> Cell {
  if cell.target() is some(target) and deleted.has(target) {
    Cell { ..cell, value: none }
  } else {
    cell
  }
}
