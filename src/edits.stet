// Makes an edit to an exercise's rows, and says what it did to each row and why.
import json { Json }
import ./rows { Action, Cell, Link, Name, Row, RowId, Value }

pub data KeyChange { table: Name, key: Value, new_key: Value }

pub type Edit = delete(RowId) | key_change(KeyChange)
pub Edit is Json { tag = :member("type") }

pub type Effect = deleted | updated | emptied | blocks
pub Effect is Json

// The link in `column` took its `action`, because the edit reached its `target`.
pub data Reference { column: Name, action: Action, target: RowId }

pub type Cause =
  | asked
  | link(Reference)
  | key_taken         // This row already has the new key.
  | no_target(RowId)  // The key is a link too, and the new key would point at this missing row.

// What happens to one cell, or to a whole row if it's deleted, in which case there's no column.
pub data Step { row: RowId, column: Name?, effect: Effect, cause: Cause }

pub type InvalidEdit = no_such_row | same_key

pub fn Edit.row(self) -> RowId {
  match self {
    :delete(id) => id
    :key_change(change) => RowId { table: change.table, key: change.key }
  }
}

pub fn Edit.action_of(self, link: Link) -> Action {
  match self {
    :delete(_) => link.on_delete
    :key_change(_) => link.on_key_change
  }
}

pub fn Edit.new_key(self) -> Value? {
  match self {
    :delete(_) => none
    :key_change(change) => change.new_key
  }
}

// An edit *reaches* the rows that it deletes, or whose keys it changes. This says whether that
// takes this cell with it, and so also whether a cascade in the cell reaches the cell's row.
fn Edit.carries(self, cell: Cell) -> Bool { self is :delete(_) or cell.is_key }

fn Edit.step_reaching(self, row: Row, cause: Cause) -> Step {
  match self {
    :delete(_) => Step { row: row.id, column: none, effect: :deleted, cause }
    :key_change(_) => Step { row: row.id, column: row.key_column(), effect: :updated, cause }
  }
}

pub fn is_blocked(steps: [Step]) -> Bool { steps.any(step => step.effect is :blocks) }

// Returns the edit's steps, each after the one that caused it. If any of them blocks, nothing is
// changed, and the others are what would have happened.
pub fn apply(edit rows: List<Row>, change: Edit) -> List<Step> {
  edited = rows.first_where(row => row.id == change.row()) else fail InvalidEdit.no_such_row
  if change.new_key() == edited.id.key { fail InvalidEdit.same_key }
  if key_holder(rows, change) is some(blocker) {
    return [change.step_reaching(edited, :asked), blocker]
  }

  spread = spread_from(edited, rows, change)
  reached = spread.map(step => step.row)
  steps = spread + reactions(rows, reached, change)
  if not is_blocked(steps) { rows = rewritten(rows, reached, change) }
  steps
}

fn key_holder(rows: [Row], change: Edit) -> Step? {
  wanted = RowId { table: change.row().table, key: try change.new_key() }
  holder = try rows.first_where(row => row.id == wanted)
  Step { row: wanted, column: holder.key_column(), effect: :blocks, cause: :key_taken }
}

// Returns the cell's reference, if it points at one of the `reached` rows.
fn reference_into(reached: [RowId], cell: Cell, change: Edit) -> Reference? {
  target = try cell.target()
  if not reached.has(target) { return none }
  Reference { column: cell.column, action: change.action_of(try cell.link), target }
}

// Returns a step for each row that the edit reaches, nearest first. A row that already
// has a step doesn't get another, which is what ends a cycle.
fn spread_from(edited: Row, rows: [Row], change: Edit) -> List<Step> {
  var steps: List<Step> = [change.step_reaching(edited, :asked)]
  var done = 0
  while done < steps.size {
    target = steps[done].row
    for row in rows {
      reference = cascade_to(target, row, change) else continue
      if steps.any(step => step.row == row.id) { continue }
      steps.push(change.step_reaching(row, :link(reference)))
    }

    done += 1
  }

  steps
}

// Returns the row's first link by which the edit goes on to it from `target`.
fn cascade_to(target: RowId, row: Row, change: Edit) -> Reference? {
  for cell in row.cells {
    if not change.carries(cell) { continue }
    if cell.link_to(target) is some(link) and change.action_of(link) is :cascade {
      return Reference { column: cell.column, action: :cascade, target }
    }
  }

  none
}

// Returns a step for each other link that points at a reached row. These wait until the cascades
// have ended, so that a link in a row that's deleted too has no effect, whatever the rows' order.
fn reactions(rows: [Row], reached: [RowId], change: Edit) -> List<Step> {
  var steps = List<Step>()
  for row in rows {
    for cell in row.cells {
      if reaction(row.id, cell, rows, reached, change) is some(step) { steps.push(step) }
    }
  }

  steps
}

fn reaction(row: RowId, cell: Cell, rows: [Row], reached: [RowId], change: Edit) -> Step? {
  if change.carries(cell) and reached.has(row) {
    missing = try missing_target(cell, rows, reached, change)
    return Step { row, column: cell.column, effect: :blocks, cause: :no_target(missing) }
  }

  reference = try reference_into(reached, cell, change)
  Step {
    row,
    column: cell.column,
    effect: effect_on_cell(reference.action),
    cause: :link(reference),
  }
}

table effect_on_cell(action: Action) -> Effect {
  :cascade  => :updated
  :block    => :blocks
  :set_null => :emptied
}

// Returns the row that a key which is also a link would point at once it has changed, if there
// won't be such a row. There will if the links form a cycle, so that its target changes with it.
fn missing_target(key: Cell, rows: [Row], reached: [RowId], change: Edit) -> RowId? {
  target = try key.target()
  wanted = RowId { table: target.table, key: try change.new_key() }
  if reached.has(target) or rows.any(row => row.id == wanted) { none } else { wanted }
}

// Returns the rows as they are after an edit that nothing blocks.
fn rewritten(rows: [Row], reached: [RowId], change: Edit) -> List<Row> {
  rows.filter_map(row => row_after(row, reached, change))
}

fn row_after(row: Row, reached: [RowId], change: Edit) -> Row? {
  key = if reached.has(row.id) { try change.new_key() } else { row.id.key }
  cells = row.cells.map(cell => cell_after(cell, key, reached, change))
  Row { id: RowId { table: row.id.table, key }, cells }
}

fn cell_after(cell: Cell, row_key: Value, reached: [RowId], change: Edit) -> Cell {
  if cell.is_key { return Cell { ..cell, value: row_key } }
  reference = reference_into(reached, cell, change) else return cell
  Cell { ..cell, value: if reference.action is :cascade { change.new_key() } else { none } }
}
