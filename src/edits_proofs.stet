// The terms and the lemmas that the claims in edits.stet use.
part of edits

spec fn deletes(steps: [Step], row: RowId) -> Bool {
  any step in steps { step.effect is :deleted and step.row == row }
}

spec fn deletions_have_causes(steps: [Step], rows: [Row], change: Edit) -> Bool {
  every at, step in steps {
    if step.effect is :deleted and step.row != change.row() {
      any before in 0..at {
        steps[before].effect is :deleted and follows(step.row, steps[before].row, rows, change)
      }
    }
  }
}

spec fn keeps_data(before: Row, after: Row, change: Edit) -> Bool {
  before.id.table == after.id.table
    and (after.id.key == before.id.key or after.id.key == change.new_key())
    and before.cells.size == after.cells.size
    and every at, cell in before.cells { keeps_value(cell, after.cells[at], change) }
}

spec fn keeps_value(before: Cell, after: Cell, change: Edit) -> Bool {
  if after == before { return true }
  if after.value is not none { return before.is_key or before.link is not none }
  before.link is some(link) and change.action_of(link) is :set_null
}

// No row has two steps, and each step but the first follows from an earlier one.
spec fn is_tree(steps: [Step], rows: [Row], change: Edit) -> Bool {
  every at, step in steps {
    step.effect == (if change is :delete(_) { Effect.deleted } else { Effect.updated })
      and every before in 0..at { steps[before].row != step.row }
      and (at == 0 or any before in 0..at { follows(step.row, steps[before].row, rows, change) })
  }
}

// Each row that cascades to `target` has a step.
spec fn has_followed(steps: [Step], target: RowId, rows: [Row], change: Edit) -> Bool {
  every row in rows {
    if cascades_to(target, row, change) {
      any step in steps { step.row == row.id }
    }
  }
}

spec fn is_closed(reached: [RowId], rows: [Row], change: Edit) -> Bool {
  every target in reached {
    every row in rows {
      if cascades_to(target, row, change) { reached.has(row.id) }
    }
  }
}

spec fn nothing_blocks(rows: [Row], reached: [RowId], change: Edit) -> Bool {
  every row in rows {
    every cell in row.cells { not blocks(row.id, cell, rows, reached, change) }
  }
}

spec fn blocks(row: RowId, cell: Cell, rows: [Row], reached: [RowId], change: Edit) -> Bool {
  link = cell.link else return false
  key = cell.value else return false
  is_target_reached = reached.has(RowId { table: link.table, key })
  if not (change.carries(cell) and reached.has(row)) {
    return is_target_reached and change.action_of(link) is :block
  }

  new_key = change.new_key() else return false
  not is_target_reached and not has_row(rows, RowId { table: link.table, key: new_key })
}

spec fn id_after(id: RowId, reached: [RowId], change: Edit) -> RowId? {
  if reached.has(id) { RowId { table: id.table, key: try change.new_key() } } else { id }
}

proof fn row_keeps_its_targets(
  row: Row,
  rows: [Row],
  after: [Row],
  reached: [RowId],
  change: Edit,
) {
  require rows.has(row), nothing_dangles(rows), keys_match_cells(rows)
  require is_closed(reached, rows, change), nothing_blocks(rows, reached, change)
  require every other in rows {
    if id_after(other.id, reached, change) is some(id) { has_row(after, id) }
  }

  claim if row_after(row, reached, change) is some(kept) {
    every cell in kept.cells { not dangles(cell, after) }
  }

  id = id_after(row.id, reached, change) else return
  prove every cell in row.cells {
    not dangles(cell_after(cell, id.key, reached, change), after)
  }
}

// ## The search finds just the rows that the rules reach

spec fn lists_reached(reached: [RowId], rows: [Row], change: Edit) -> Bool {
  every id: RowId { reached.has(id) == is_reached(id, rows, change) }
}

// A list that has the edited row, and that no cascade leads out of, has the end of every chain.
proof fn chains_stay_inside(hops: Int, id: RowId, reached: [RowId], rows: [Row], change: Edit) {
  require reached.has(change.row()), is_closed(reached, rows, change)
  claim if is_within(hops, id, rows, change) { reached.has(id) }
  decreases hops

  if hops <= 0 { return }
  prove every target in rows {
    if is_within(hops - 1, target.id, rows, change) { reached.has(target.id) }
  } by {
    chains_stay_inside(hops - 1, target.id, reached, rows, change)
  }
}

proof fn chain_reaches(hops: Hops, id: RowId, rows: [Row], change: Edit) {
  require is_within(hops.count, id, rows, change)
  claim is_reached(id, rows, change)
}

proof fn chain_grows(id: RowId, target: RowId, rows: [Row], change: Edit) {
  require has_row(rows, target), is_reached(target, rows, change), follows(id, target, rows, change)
  claim is_reached(id, rows, change)

  prove every hops: Hops {
    if is_within(hops.count, target, rows, change) { is_reached(id, rows, change) }
  } by {
    chain_reaches(Hops { count: max(hops.count, 0) + 1 }, id, rows, change)
  }
}

// Each step's causes, followed back to the first step, are a chain to its row.
proof fn tree_is_reached(at: Int, steps: [Step], rows: [Row], change: Edit) {
  require 0 <= at < steps.size, is_tree(steps, rows, change)
  require steps[0].row == change.row(), has_row(rows, change.row())
  claim is_reached(steps[at].row, rows, change) and has_row(rows, steps[at].row)
  decreases at

  prove every before in 0..at {
    if follows(steps[at].row, steps[before].row, rows, change) {
      is_reached(steps[at].row, rows, change)
    }
  } by {
    tree_is_reached(before, steps, rows, change)
    chain_grows(steps[at].row, steps[before].row, rows, change)
  }
}

proof fn closed_tree_is_exact(steps: [Step], reached: [RowId], rows: [Row], change: Edit) {
  require reached == steps.map(step => step.row), is_closed(reached, rows, change)
  require is_tree(steps, rows, change), steps.size > 0 and steps[0].row == change.row()
  require has_row(rows, change.row())
  claim lists_reached(reached, rows, change)

  prove every at in 0..steps.size { is_reached(reached[at], rows, change) } by {
    tree_is_reached(at, steps, rows, change)
  }

  prove every id: RowId {
    if is_reached(id, rows, change) { reached.has(id) }
  } by {
    prove every hops: Hops {
      if is_within(hops.count, id, rows, change) { reached.has(id) }
    } by {
      chains_stay_inside(hops.count, id, reached, rows, change)
    }
  }
}

// ## The edit is blocked, or leaves its rows, as the rules say

proof fn blocks_as_ruled(reached: [RowId], rows: [Row], change: Edit) {
  require lists_reached(reached, rows, change)
  claim must_block(rows, change)
    == (is_key_taken(rows, change) or not nothing_blocks(rows, reached, change))
}

// ## The steps have all that happens, and nothing else

pub spec fn has_step(steps: [Step], effect: Effect, row: RowId, column: Name?) -> Bool {
  any step in steps {
    step.effect == effect and step.row == row and step.column == column
  }
}

spec fn omits_nothing(steps: [Step], rows: [Row], change: Edit) -> Bool {
  every row in rows {
    every effect: Effect {
      every column: Name? {
        if happens_in(row, effect, column, rows, change) { has_step(steps, effect, row.id, column) }
      }
    }
  }
}

spec fn is_move(step: Step, rows: [Row], change: Edit) -> Bool {
  moves_row(step.effect, step.row, step.column, rows, change)
}

// What happens to a cell, unless it's a key that changes, which is for `spread_from` to report.
spec fn ruled_reaction(cell: Cell, row: RowId, rows: [Row], change: Edit) -> Effect? {
  effect = try effect_on(cell, row, rows, change)
  if cell.is_key and effect is :updated and is_reached(row, rows, change) { none } else { effect }
}

spec fn is_reaction(step: Step, rows: [Row], change: Edit) -> Bool {
  any row in rows {
    row.id == step.row and any cell in row.cells {
      step.column == cell.column and ruled_reaction(cell, row.id, rows, change) == step.effect
    }
  }
}

spec fn are_reactions(steps: [Step], rows: [Row], change: Edit) -> Bool {
  every step in steps { is_reaction(step, rows, change) } and every row in rows {
    every cell in row.cells {
      if ruled_reaction(cell, row.id, rows, change) is some(effect) {
        has_step(steps, effect, row.id, cell.column)
      }
    }
  }
}

// These steps say just that the row which has the new key blocks the edit, if there is one.
spec fn names_key_holder(steps: [Step], rows: [Row], change: Edit) -> Bool {
  every step in steps {
    step.cause is :key_taken
      and step.effect is :blocks
      and is_key_taken(rows, change)
      and if keys_identify_rows(rows) {
        any row in rows { row.id == step.row and has_new_key(row, step.column, change) }
      }
  }
    and if keys_identify_rows(rows) {
      every row in rows {
        every column: Name? {
          if has_new_key(row, column, change) { has_step(steps, :blocks, row.id, column) }
        }
      }
    }
}

proof fn reaction_is_as_ruled(row: Row, cell: Cell, reached: [RowId], rows: [Row], change: Edit) {
  require rows.has(row), row.cells.has(cell)
  require lists_reached(reached, rows, change), is_closed(reached, rows, change)
  claim reaction(row.id, cell, rows, reached, change)?.effect
    == ruled_reaction(cell, row.id, rows, change)
}

proof fn steps_are_exact(
  spread: [Step],
  taken: [Step],
  others: [Step],
  reached: [RowId],
  rows: [Row],
  change: Edit,
) {
  require keys_identify_rows(rows), names_key_holder(taken, rows, change)
  require reached == spread.map(step => step.row), lists_reached(reached, rows, change)
  require every step in spread { is_move(step, rows, change) }
  require are_reactions(others, rows, change)
  claim omits_nothing(spread + (taken + others), rows, change)
  claim every step in spread + (taken + others) {
    if step.effect is :blocks or not must_block(rows, change) {
      happens(step.effect, step.row, step.column, rows, change)
    }
  }
}

// ## Each step has a true cause

// An explanation looks a cause up by its row, and finds that row's first step.
spec fn is_first_of_its_row(at: Int, steps: [Step]) -> Bool {
  0 <= at < steps.size and every before in 0..at { steps[before].row != steps[at].row }
}

spec fn has_cause(at: Int, steps: [Step], rows: [Row], change: Edit) -> Bool {
  at < steps.size and any before in 0..at {
    is_first_of_its_row(before, steps) and leads_to(steps[before], steps[at], rows, change)
  }
}

pub spec fn have_causes(steps: [Step], rows: [Row], change: Edit) -> Bool {
  steps.size > 0
    and steps[0].cause is :asked
    and steps[0].row == change.row()
    and every at in 1..steps.size { has_cause(at, steps, rows, change) }
}

spec fn cites_causes(steps: [Step], rows: [Row], change: Edit) -> Bool {
  every at in 1..steps.size {
    steps[at].cause is :link(reference)
      and has_reference(steps[at].row, reference, rows, change)
      and any before in 0..at { steps[before].row == reference.target }
  }
}

spec fn cites_reached(step: Step, reached: [RowId], rows: [Row], change: Edit) -> Bool {
  match step.cause {
    :link(reference) =>
      reached.has(reference.target) and has_reference(step.row, reference, rows, change)
    :no_target(missing) => reached.has(step.row) and not has_row(rows, missing)
    :key_taken => reached.has(change.row()) and is_key_taken(rows, change)
    :asked => false
  }
}

proof fn steps_have_causes(
  spread: [Step],
  others: [Step],
  reached: [RowId],
  rows: [Row],
  change: Edit,
) {
  require reached == spread.map(step => step.row), is_tree(spread, rows, change)
  require every step in spread { is_move(step, rows, change) }, cites_causes(spread, rows, change)
  require every step in others { cites_reached(step, reached, rows, change) }
  claim every at in 1..spread.size + others.size { has_cause(at, spread + others, rows, change) }

  prove every step in others {
    any cause in spread { leads_to(cause, step, rows, change) }
  }
}
