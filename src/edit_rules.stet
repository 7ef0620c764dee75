// What an edit has to do, in terms of the exercise alone. Only claims use this. It's written apart
// from edits.stet, so that the two can't share a mistake. `rows` are as they were before the edit.
import ./edits { Edit, Effect, Reference, Step }
import ./rows { Cell, Name, Row, RowId, has_row, points_at }

pub spec fn cascades_to(target: RowId, row: Row, change: Edit) -> Bool {
  any cell in row.cells {
    points_at(cell, target) and cell.link is some(link) and match change {
      :delete(_) => link.on_delete is :cascade
      :key_change(_) => link.on_key_change is :cascade and cell.is_key
    }
  }
}

pub spec fn follows(id: RowId, target: RowId, rows: [Row], change: Edit) -> Bool {
  any row in rows { row.id == id and cascades_to(target, row, change) }
}

pub spec fn is_edited(id: RowId, change: Edit) -> Bool {
  match change {
    :delete(asked) => id == asked
    :key_change(asked) => id.table == asked.table and id.key == asked.key
  }
}

pub spec fn is_within(hops: Int, id: RowId, rows: [Row], change: Edit) -> Bool {
  decreases hops

  if hops <= 0 { return is_edited(id, change) }
  any target in rows {
    is_within(hops - 1, target.id, rows, change) and follows(id, target.id, rows, change)
  }
}

pub spec data Hops { count: Int }

// A row is deleted, or gets the new key, just if a chain of cascades leads to it from the edit.
pub spec fn is_reached(id: RowId, rows: [Row], change: Edit) -> Bool {
  opaque
  any hops: Hops { is_within(hops.count, id, rows, change) }
}

spec fn loses_target(cell: Cell, rows: [Row], change: Edit) -> Bool {
  cell.link is some(link)
    and cell.value is some(key)
    and is_reached(RowId { table: link.table, key }, rows, change)
}

// Returns what happens to a cell of that row, or would if nothing else blocked the edit.
pub spec fn effect_on(cell: Cell, row: RowId, rows: [Row], change: Edit) -> Effect? {
  match change {
    :delete(_) => {
      if is_reached(row, rows, change) or not loses_target(cell, rows, change) { return none }
      match (try cell.link).on_delete {
        :cascade => none
        :block => :blocks
        :set_null => :emptied
      }
    }
    :key_change(asked) => {
      if cell.is_key and is_reached(row, rows, change) {
        // A key that's a link too needs a row to point at. Its target may change along with it.
        would_dangle = cell.link is some(link)
          and cell.value is not none
          and not loses_target(cell, rows, change)
          and not has_row(rows, RowId { table: link.table, key: asked.new_key })
        return if would_dangle { :blocks } else { :updated }
      }

      if not loses_target(cell, rows, change) { return none }
      match (try cell.link).on_key_change {
        :cascade => :updated
        :block => :blocks
        :set_null => :emptied
      }
    }
  }
}

pub spec fn is_key_taken(rows: [Row], change: Edit) -> Bool {
  change is :key_change(asked) and has_row(rows, RowId { table: asked.table, key: asked.new_key })
}

// Returns whether this is the key cell of a row that already has the new key.
pub spec fn has_new_key(row: Row, column: Name?, change: Edit) -> Bool {
  change is :key_change(asked)
    and row.id == RowId { table: asked.table, key: asked.new_key }
    and any cell in row.cells { cell.is_key and column == cell.column }
}

pub spec fn must_block(rows: [Row], change: Edit) -> Bool {
  is_key_taken(rows, change) or any row in rows {
    any cell in row.cells { effect_on(cell, row.id, rows, change) == Effect.blocks }
  }
}

pub spec fn ruled_cell(cell: Cell, row: RowId, rows: [Row], change: Edit) -> Cell {
  match (effect_on(cell, row, rows, change), change) {
    (some(:updated), :key_change(asked)) => Cell { ..cell, value: asked.new_key }
    (some(:emptied), _) => Cell { ..cell, value: none }
    else => cell
  }
}

// Returns none if the row is deleted.
pub spec fn ruled_row(row: Row, rows: [Row], change: Edit) -> Row? {
  cells = row.cells.map(cell => ruled_cell(cell, row.id, rows, change))
  if not is_reached(row.id, rows, change) { return Row { id: row.id, cells } }
  :key_change(asked) = change else return none
  Row { id: RowId { table: row.id.table, key: asked.new_key }, cells }
}

// Returns the rows that an edit has to leave, if nothing blocks it.
pub spec fn ruled_rows(rows: [Row], change: Edit) -> [Row] {
  rows.filter_map(row => ruled_row(row, rows, change))
}

// Returns whether the edit has this effect, or would if nothing else blocked it.
pub spec fn happens(effect: Effect, id: RowId, column: Name?, rows: [Row], change: Edit) -> Bool {
  any row in rows {
    row.id == id and happens_in(row, effect, column, rows, change)
  }
}

pub spec fn happens_in(row: Row, effect: Effect, column: Name?, rows: [Row], change: Edit) -> Bool {
  if effect is :blocks and has_new_key(row, column, change) { return true }
  if effect is :deleted {
    return change is :delete(_) and column is none and is_reached(row.id, rows, change)
  }

  any cell in row.cells {
    column == cell.column and effect_on(cell, row.id, rows, change) == effect
  }
}

// Returns whether this is the effect of the edit reaching that row: its deletion, or its new key.
pub spec fn moves_row(effect: Effect, id: RowId, column: Name?, rows: [Row], change: Edit) -> Bool {
  any row in rows {
    row.id == id and match change {
      :delete(_) => effect is :deleted and column is none
      :key_change(_) => effect is :updated and column == row.key_column()
    }
  }
}

// Returns whether that row really has this link, to this target, with this action.
pub spec fn has_reference(id: RowId, reference: Reference, rows: [Row], change: Edit) -> Bool {
  any row in rows {
    row.id == id and any cell in row.cells { is_reference(cell, reference, change) }
  }
}

pub spec fn is_reference(cell: Cell, reference: Reference, change: Edit) -> Bool {
  cell.column == reference.column
    and points_at(cell, reference.target)
    and cell.link is some(link)
    and reference.action == (if change is :delete(_) { link.on_delete } else { link.on_key_change })
}

// Returns whether `cause` deletes a row or changes its key, and `step` follows directly from that.
pub spec fn leads_to(cause: Step, step: Step, rows: [Row], change: Edit) -> Bool {
  moves_row(cause.effect, cause.row, cause.column, rows, change) and match step.cause {
    :asked => false
    :link(reference) =>
      reference.target == cause.row and has_reference(step.row, reference, rows, change)
    :key_taken => is_edited(cause.row, change) and is_key_taken(rows, change)
    :no_target(missing) => cause.row == step.row and not has_row(rows, missing)
  }
}
