// An exercise's rows, in the form that edits work on. The rows of all its tables are in one list,
// and each cell knows its own link.
import json { Json }
import sql

// The name of a table or a column, which may be as long as it may in Postgres.
pub type Name = Text where 1 <= it.size <= 63

pub type ShortText = Text where it.size <= 200

pub type Value = number(Int) | text(ShortText)
pub Value is Json { tag = :untagged }

// What a link does when the row that it points at is deleted, or gets another key.
pub type Action = cascade | block | set_null
pub Action is Json
pub Action is sql.Row

// A foreign key, which points at the key of `table`.
pub data Link is Json { table: Name, on_delete: Action, on_key_change: Action }

pub data RowId is Json { table: Name, key: Value }

pub fn Link.may_empty(self) -> Bool { @on_delete is :set_null or @on_key_change is :set_null }

// A key can be a link too, but not one that would leave its row without a key.
pub data Cell { column: Name, value: Value?, link: Link?, is_key: Bool }
  where not (is_key and link is some(own) and own.may_empty())

// The key's cell has the same value as `id.key`.
pub data Row { id: RowId, cells: List<Cell> }

pub fn Row.cell(self, column: Str) -> read Cell? {
  @cells.first_where(cell => cell.column == column)
}

pub fn Row.key_column(self) -> Name? { @cells.first_where(cell => cell.is_key)?.column }

// Returns the row that this cell points at, or none if the cell is empty or isn't a link.
pub fn Cell.target(self) -> RowId? { RowId { table: (try @link).table, key: try @value } }

// Returns this cell's link, if it points at that row.
pub fn Cell.link_to(self, row: RowId) -> read Link? {
  if @value == row.key and @link is some(link) and link.table == row.table { link } else { none }
}

pub spec fn has_row(rows: [Row], id: RowId) -> Bool {
  any row in rows { row.id == id }
}

// This is written apart from `Cell.target`, so that it can't share a mistake with the code.
pub spec fn points_at(cell: Cell, id: RowId) -> Bool {
  cell.link is some(link) and link.table == id.table and cell.value == id.key
}

pub spec fn dangles(cell: Cell, rows: [Row]) -> Bool {
  cell.link is not none
    and cell.value is not none
    and every row in rows { not points_at(cell, row.id) }
}

pub spec fn nothing_dangles(rows: [Row]) -> Bool {
  every row in rows {
    every cell in row.cells { not dangles(cell, rows) }
  }
}

pub spec fn keys_match_cells(rows: [Row]) -> Bool {
  every row in rows {
    every cell in row.cells {
      if cell.is_key { cell.value == row.id.key }
    }
  }
}

// Each row has one key column, and no two rows have the same id.
pub spec fn keys_identify_rows(rows: [Row]) -> Bool {
  every row in rows {
    any cell in row.cells { cell.is_key }
      and every cell in row.cells {
        if cell.is_key { row.key_column() == cell.column }
      }
      and every other in rows {
        if other.id == row.id { other == row }
      }
  }
}
