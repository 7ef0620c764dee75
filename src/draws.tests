// Random exercises, with every kind of edit to each row, that several modules' tests share.
import random
import ./edits { Edit, Step }
import ./predictions { RowEffect, effect_of }
import ./rows { Action, Cell, Link, Name, Row, RowId, Value }
import ./samples { delete_of, key_change_of }

// An edit that was made to a drawn exercise. `rows` are as they were before it.
pub data Drawn { rows: List<Row>, change: Edit, steps: List<Step> }

// Leaves out the row that has the new key, which is only in the way.
pub fn Drawn.own_steps(self) -> List<Step> { @steps.filter(step => step.cause is not :key_taken) }

pub fn Drawn.touches(self, row: Row) -> Bool { @own_steps().any(step => step.row == row.id) }

// Returns what the edit changes, or would if it weren't blocked.
pub fn Drawn.changes(self) -> List<RowEffect> {
  @steps.filter(step => step.effect is not :blocks).map(effect_of)
}

pub fn Drawn.kind_of(self, link: Link) -> Action {
  if @change is :delete(_) { link.on_delete } else { link.on_key_change }
}

const table_names: List<Name> = ["a", "b", "c"]

fn draw_link(edit rng: random.Rng, actions: [Action]) -> Link {
  Link {
    table: table_names[rng.below(table_names.size)],
    on_delete: actions[rng.below(actions.size)],
    on_key_change: actions[rng.below(actions.size)],
  }
}

// Every table has the keys 0 to 2. Links may be empty, be keys, or lead back to their own row.
fn draw_rows(edit rng: random.Rng, linked_keys: F64) -> List<Row> {
  var drawn = List<Row>()
  for table in table_names {
    key_link: Link? = if rng.chance(linked_keys) {
      draw_link(edit rng, [:cascade, :block])
    } else {
      none
    }

    links = ["x", "y"].map(column => (column, draw_link(edit rng, Action.all)))
    for key in 0..3 {
      var cells = List<Cell>()
      cells.push(Cell { column: "id", value: :number(key), link: key_link, is_key: true })
      for (column, link) in links {
        value: Value? = if rng.chance(0.4) { none } else { :number(rng.below(3)) }
        cells.push(Cell { column, value, link, is_key: false })
      }

      drawn.push(Row { id: RowId { table, key: :number(key) }, cells })
    }
  }

  drawn
}

// `linked_keys` is the chance that a table's key is a link.
pub fn draw_edits(edit rng: random.Rng, linked_keys: F64 = 0.3) -> List<Drawn> {
  make_edits(draw_rows(edit rng, linked_keys))
}

// Tables a and b cascade into each other, and c blocks them, so several chains of cascades often
// lead to one blocker. That's very rare in `draw_edits`.
pub fn draw_tangled_edits(edit rng: random.Rng) -> List<Drawn> {
  var before = draw_rows(edit rng, linked_keys: 0.5)
  for edit row in before {
    action: Action = if row.id.table == "c" { :block } else { :cascade }
    for edit cell in row.cells {
      link = cell.link else continue
      table: Name = if link.table == "c" { "a" } else { link.table }
      cell.link = Link { table, on_delete: action, on_key_change: action }
    }
  }

  make_edits(before)
}

// Deletes each row, and changes its key to one that's free and one that's taken.
fn make_edits(before: [Row]) -> List<Drawn> {
  var drawn = List<Drawn>()
  for table in table_names {
    for key in 0..3 {
      free = key_change_of(table, key, 9)
      for change in [delete_of(table, key), free, key_change_of(table, key, (key + 1) % 3)] {
        var lab = copy before
        drawn.push(Drawn { rows: before, change, steps: edits.apply(edit lab, change) })
      }
    }
  }

  drawn
}
