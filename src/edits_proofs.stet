// The terms and the lemma that the claims in edits.stet use.
part of edits

spec fn cascades_to(target: RowId, row: Row, change: Edit) -> Bool {
  any cell in row.cells {
    points_at(cell, target) and cell.link is some(link) and match change {
      :delete(_) => link.on_delete is :cascade
      :key_change(_) => link.on_key_change is :cascade and cell.is_key
    }
  }
}

spec fn deletes(steps: [Step], row: RowId) -> Bool {
  any step in steps { step.effect is :deleted and step.row == row }
}

spec fn follows(id: RowId, target: RowId, rows: [Row], change: Edit) -> Bool {
  any row in rows { row.id == id and cascades_to(target, row, change) }
}

spec fn deletions_have_causes(steps: [Step], rows: [Row], change: Edit) -> Bool {
  every at, step in steps {
    if step.effect is :deleted and step.row != change.row() {
      any before in 0..at {
        steps[before].effect is :deleted and follows(step.row, steps[before].row, rows, change)
      }
    }
  }
}

// No row has two steps, and each step but the first follows from an earlier one.
spec fn is_tree(steps: [Step], rows: [Row], change: Edit) -> Bool {
  every at, step in steps {
    (step.effect is :deleted) == (change is :delete(_))
      and every before in 0..at { steps[before].row != step.row }
      and (at == 0 or any before in 0..at { follows(step.row, steps[before].row, rows, change) })
  }
}

// Each row that cascades to `target` has a step.
spec fn has_followed(steps: [Step], target: RowId, rows: [Row], change: Edit) -> Bool {
  every row in rows {
    if cascades_to(target, row, change) {
      any step in steps { step.row == row.id }
    }
  }
}

spec fn is_closed(reached: [RowId], rows: [Row], change: Edit) -> Bool {
  every target in reached {
    every row in rows {
      if cascades_to(target, row, change) { reached.has(row.id) }
    }
  }
}

spec fn nothing_blocks(rows: [Row], reached: [RowId], change: Edit) -> Bool {
  every row in rows {
    every cell in row.cells { not blocks(row.id, cell, rows, reached, change) }
  }
}

spec fn blocks(row: RowId, cell: Cell, rows: [Row], reached: [RowId], change: Edit) -> Bool {
  link = cell.link else return false
  key = cell.value else return false
  is_target_reached = reached.has(RowId { table: link.table, key })
  if not (change.carries(cell) and reached.has(row)) {
    return is_target_reached and change.action_of(link) is :block
  }

  new_key = change.new_key() else return false
  not is_target_reached and not has_row(rows, RowId { table: link.table, key: new_key })
}

spec fn id_after(id: RowId, reached: [RowId], change: Edit) -> RowId? {
  if reached.has(id) { RowId { table: id.table, key: try change.new_key() } } else { id }
}

proof fn row_keeps_its_targets(
  row: Row,
  rows: [Row],
  after: [Row],
  reached: [RowId],
  change: Edit,
) {
  require rows.has(row), nothing_dangles(rows), keys_match_cells(rows)
  require is_closed(reached, rows, change), nothing_blocks(rows, reached, change)
  require every other in rows {
    if id_after(other.id, reached, change) is some(id) { has_row(after, id) }
  }

  claim if row_after(row, reached, change) is some(kept) {
    every cell in kept.cells { not dangles(cell, after) }
  }

  id = id_after(row.id, reached, change) else return
  prove every cell in row.cells {
    not dangles(cell_after(cell, id.key, reached, change), after)
  }
}
