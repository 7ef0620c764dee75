// Makes an edit to an exercise's rows, and says what it did to each row and why.
part edits_proofs

import json { Json }
import ./edit_rules {
  Hops, cascades_to, effect_on, follows, happens, happens_in, is_key_taken, is_reached, is_within,
  has_new_key, has_reference, is_reference, leads_to, moves_row, must_block, ruled_cell, ruled_row,
  ruled_rows,
}
import ./rows {
  Action, Cell, Link, Name, Row, RowId, Value, dangles, has_row, keys_identify_rows,
  keys_match_cells, nothing_dangles, points_at,
}

pub data KeyChange { table: Name, key: Value, new_key: Value }

pub type Edit = delete(RowId) | key_change(KeyChange)
pub Edit is Json { tag = :member("type") }

pub type Effect = deleted | updated | emptied | blocks
pub Effect is Json

// The link in `column` took its `action`, because the edit reached its `target`.
pub data Reference { column: Name, action: Action, target: RowId }

pub type Cause =
  | asked
  | link(Reference)
  | key_taken         // This row already has the new key.
  | no_target(RowId)  // The key is a link too, and the new key would point at this missing row.

// What happens to one cell, or to a whole row if it's deleted, in which case there's no column.
pub data Step { row: RowId, column: Name?, effect: Effect, cause: Cause }

pub type InvalidEdit = no_such_row | same_key

pub fn Edit.row(self) -> RowId {
  match self {
    :delete(id) => id
    :key_change(change) => RowId { table: change.table, key: change.key }
  }
}

pub fn Edit.action_of(self, link: Link) -> Action {
  match self {
    :delete(_) => link.on_delete
    :key_change(_) => link.on_key_change
  }
}

pub fn Edit.new_key(self) -> Value? {
  match self {
    :delete(_) => none
    :key_change(change) => change.new_key
  }
}

// An edit *reaches* the rows that it deletes, or whose keys it changes. This says whether that
// takes this cell with it, and so also whether a cascade in the cell reaches the cell's row.
fn Edit.carries(self, cell: Cell) -> Bool { self is :delete(_) or cell.is_key }

fn Edit.step_reaching(self, row: Row, cause: Cause) -> Step {
  match self {
    :delete(_) => Step { row: row.id, column: none, effect: :deleted, cause }
    :key_change(_) => Step { row: row.id, column: row.key_column(), effect: :updated, cause }
  }
}

pub fn is_blocked(steps: [Step]) -> Bool { steps.any(step => step.effect is :blocks) }

// Returns the edit's steps, each after the one that caused it. If any of them blocks, nothing is
// changed, and the others are what would have happened.
pub fn apply(edit rows: List<Row>, change: Edit) -> List<Step> {
  claim terminates
  claim fails == (not has_row(old rows, change.row()) or change.new_key() == change.row().key)

  // A blocked edit leaves every row exactly as it was.
  claim if fails or is_blocked(result) { rows == old rows }

  // An edit is blocked just when the rules say so, whether it's a delete or a key change.
  claim if succeeds { is_blocked(result) == must_block(old rows, change) }

  // Any other changes just the rows and cells that the rules say, and keeps their order.
  claim if succeeds and not is_blocked(result) and keys_match_cells(old rows) {
    rows == ruled_rows(old rows, change)
  }

  // Whatever those rules say, no edit alters a plain column, or empties a link that isn't set_null.
  claim every row in rows {
    any before in old rows { keeps_data(before, row, change) }
  }

  // Each step of an edit that succeeds really happens, and each blocker really blocks. A blocked
  // edit's other steps are what would have happened, and this says nothing of those.
  claim if succeeds and keys_identify_rows(old rows) {
    every step in result {
      if step.effect is :blocks or not is_blocked(result) {
        happens(step.effect, step.row, step.column, old rows, change)
      }
    }
  }

  // They leave out nothing that happens, or that would have if the edit weren't blocked.
  claim if succeeds and keys_identify_rows(old rows) { omits_nothing(result, old rows, change) }

  // The first step is the edit itself.
  claim if succeeds {
    result.size > 0 and result[0].row == change.row() and is_move(result[0], old rows, change)
  }

  // Each of the others follows directly from the first step of some row, which comes before it.
  claim if succeeds { have_causes(result, old rows, change) }

  // No edit leaves a dangling reference.
  claim if nothing_dangles(old rows) and keys_match_cells(old rows) { nothing_dangles(rows) }

  // The rows that a delete reports are just those that have gone, and none is reported twice.
  claim if succeeds and not is_blocked(result) and change is :delete(asked) {
    not has_row(rows, asked)
      and every row in old rows { deletes(result, row.id) == not has_row(rows, row.id) }
  }

  claim if succeeds {
    every at, step in result {
      if step.effect is :deleted { not deletes(result[..at], step.row) }
    }
  }

  // No other row is deleted unless it cascades from one that was deleted before it.
  claim if succeeds { deletions_have_causes(result, old rows, change) }
  claim if change is :key_change(_) { rows.size == (old rows).size }

  // A delete is only blocked by a blocking link, from a row that would stay to one that would go.
  claim if succeeds and change is :delete(_) and is_blocked(result) {
    any row in old rows {
      not deletes(result, row.id) and any cell in row.cells {
        cell.link?.on_delete == Action.block
          and cell.target() is some(target)
          and deletes(result, target)
      }
    }
  }

  edited = rows.first_where(row => row.id == change.row()) else fail InvalidEdit.no_such_row
  if change.new_key() == edited.id.key { fail InvalidEdit.same_key }

  spread = spread_from(edited, rows, change)
  reached = spread.map(step => step.row)
  proof closed_tree_is_exact(spread, reached, rows, change)
  proof blocks_as_ruled(reached, rows, change)
  taken = taken_key(rows, change)
  others = reactions(rows, reached, change)
  proof if keys_identify_rows(rows) {
    steps_are_exact(spread, taken, others, reached, rows, change)
  }

  proof steps_have_causes(spread, taken + others, reached, rows, change)
  steps = spread + (taken + others)

  // The spread never blocks, so that's left to a taken key and the other links.
  prove is_blocked(steps) == must_block(rows, change)
  if is_blocked(steps) { return steps }

  rows = rewritten(rows, reached, change)
  steps
}

// Returns a step for the row that already has the new key, if there is one.
fn taken_key(rows: [Row], change: Edit) -> List<Step> {
  claim is_blocked(result) == is_key_taken(rows, change)
  claim names_key_holder(result, rows, change)

  wanted = RowId { table: change.row().table, key: change.new_key() else return [] }
  holder = rows.first_where(row => row.id == wanted) else return []
  [Step { row: wanted, column: holder.key_column(), effect: :blocks, cause: :key_taken }]
}

// Returns the cell's reference, if it points at one of the `reached` rows.
fn reference_into(reached: [RowId], cell: Cell, change: Edit) -> Reference? {
  target = try cell.target()
  if not reached.has(target) { return none }
  Reference { column: cell.column, action: change.action_of(try cell.link), target }
}

// Returns a step for each row that the edit reaches, nearest first. A row that already
// has a step doesn't get another, which is what ends a cycle.
fn spread_from(edited: Row, rows: [Row], change: Edit) -> List<Step> {
  proved require rows.has(edited)
  claim every step in result { has_followed(result, step.row, rows, change) }
  claim result.size > 0 and result[0].row == edited.id
  claim is_tree(result, rows, change)
  claim result[0].cause is :asked and cites_causes(result, rows, change)
  claim every step in result { is_move(step, rows, change) }

  var steps: List<Step> = [change.step_reaching(edited, :asked)]
  var done = 0
  while done < steps.size {
    // The steps are also the queue, and every cascade from those that are done has been followed.
    invariant every at in 0..done { has_followed(steps, steps[at].row, rows, change) }
    decreases rows.size + 1 - done

    // Each step is for a different row, so the queue can't grow forever.
    proof pigeonhole(steps[1..], step => step.row, rows.map(row => row.id))

    target = steps[done].row
    for position, row in rows {
      invariant has_followed(steps, target, rows[..position], change)

      invariant steps[0].row == edited.id and is_tree(steps, rows, change)
      invariant steps[0].cause is :asked and cites_causes(steps, rows, change)
      invariant every step in steps { is_move(step, rows, change) }

      reference = cascade_to(target, row, change) else continue
      if steps.any(step => step.row == row.id) { continue }
      steps.push(change.step_reaching(row, :link(reference)))
    }

    done += 1
  }

  steps
}

// Returns the row's first link by which the edit goes on to it from `target`.
pub fn cascade_to(target: RowId, row: Row, change: Edit) -> Reference? {
  claim (result is not none) == cascades_to(target, row, change)
  claim if result is some(found) {
    found.target == target and any cell in row.cells { is_reference(cell, found, change) }
  }

  for cell in row.cells {
    if not change.carries(cell) { continue }
    if cell.link_to(target) is some(link) and change.action_of(link) is :cascade {
      return Reference { column: cell.column, action: :cascade, target }
    }
  }

  none
}

// Returns a step for each other link that points at a reached row. These wait until the cascades
// have ended, so that a link in a row that's deleted too has no effect, whatever the rows' order.
fn reactions(rows: [Row], reached: [RowId], change: Edit) -> List<Step> {
  proved require lists_reached(reached, rows, change), is_closed(reached, rows, change)
  claim every step in result { cites_reached(step, reached, rows, change) }
  claim are_reactions(result, rows, change)
  claim is_blocked(result) == not nothing_blocks(rows, reached, change)
  claim every step in result { step.effect is not :deleted }

  prove every row in rows {
    every cell in row.cells {
      reaction(row.id, cell, rows, reached, change)?.effect
        == ruled_reaction(cell, row.id, rows, change)
    }
  } by {
    reaction_is_as_ruled(row, cell, reached, rows, change)
  }

  rows.flat_map(row => row.cells.filter_map(cell => reaction(row.id, cell, rows, reached, change)))
}

fn reaction(row: RowId, cell: Cell, rows: [Row], reached: [RowId], change: Edit) -> Step? {
  claim if result is some(step) { step.row == row and step.column == cell.column }
  claim (result?.effect == Effect.blocks) == blocks(row, cell, rows, reached, change)

  if change.carries(cell) and reached.has(row) {
    missing = try missing_target(cell, rows, reached, change)
    return Step { row, column: cell.column, effect: :blocks, cause: :no_target(missing) }
  }

  reference = try reference_into(reached, cell, change)
  Step {
    row,
    column: cell.column,
    effect: effect_on_cell(reference.action),
    cause: :link(reference),
  }
}

table effect_on_cell(action: Action) -> Effect {
  :cascade  => :updated
  :block    => :blocks
  :set_null => :emptied
}

// Returns the row that a key which is also a link would point at once it has changed, if there
// won't be such a row. There will if the links form a cycle, so that its target changes with it.
fn missing_target(key: Cell, rows: [Row], reached: [RowId], change: Edit) -> RowId? {
  target = try key.target()
  wanted = RowId { table: target.table, key: try change.new_key() }
  if reached.has(target) or rows.any(row => row.id == wanted) { none } else { wanted }
}

// Returns the rows as they are after an edit that nothing blocks.
fn rewritten(rows: [Row], reached: [RowId], change: Edit) -> List<Row> {
  proved require is_closed(reached, rows, change), nothing_blocks(rows, reached, change)
  proved require lists_reached(reached, rows, change)
  claim if keys_match_cells(rows) { result == ruled_rows(rows, change) }
  claim every row in result {
    any before in rows { keeps_data(before, row, change) }
  }

  claim if nothing_dangles(rows) and keys_match_cells(rows) { nothing_dangles(result) }
  claim if change is :delete(_) {
    every row in rows { has_row(result, row.id) == not reached.has(row.id) }
  }

  claim if change is :key_change(_) { result.size == rows.size }

  after = rows.filter_map(row => row_after(row, reached, change))

  prove every row in rows {
    if keys_match_cells(rows) {
      row_after(row, reached, change) == ruled_row(row, rows, change)
    }
  }

  prove every row in rows {
    if row_after(row, reached, change) is some(kept) { keeps_data(row, kept, change) }
  }

  // Each link that's left has followed its target, or points at a row that hasn't changed.
  prove every row in rows {
    if nothing_dangles(rows)
        and keys_match_cells(rows)
        and row_after(row, reached, change) is some(kept) {
      every cell in kept.cells { not dangles(cell, after) }
    }
  } by {
    row_keeps_its_targets(row, rows, after, reached, change)
  }

  after
}

fn row_after(row: Row, reached: [RowId], change: Edit) -> Row? {
  key = if reached.has(row.id) { try change.new_key() } else { row.id.key }
  cells = row.cells.map(cell => cell_after(cell, key, reached, change))
  Row { id: RowId { table: row.id.table, key }, cells }
}

fn cell_after(cell: Cell, row_key: Value, reached: [RowId], change: Edit) -> Cell {
  if cell.is_key { return Cell { ..cell, value: row_key } }
  reference = reference_into(reached, cell, change) else return cell
  Cell { ..cell, value: if reference.action is :cascade { change.new_key() } else { none } }
}
