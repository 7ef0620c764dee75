// An exercise's tables, in the form that an instructor writes, a student reads and the database
// keeps.
import json { Json }
import ./flaws { Source, flaw }
import ./rows {
  Cell, Link, Name, Row, RowId, Value, has_row, keys_identify_rows, keys_match_cells,
  nothing_dangles,
}

// Exercises are small enough to work out by hand, so these are generous.
const max_tables = 20
const max_columns = 16
const max_rows = 200

type Record = Map<Name, Value?>

pub data Table is Json {
  name: Name,
  key: Name,
  columns: List<Name>,
  links: Map<Name, Link> = Map(),  // By the name of the column.
  rows: List<Record>,
}

pub data Dataset { tables: List<Table> }
pub Dataset is Json { is_saved = true }

spec fn Table.has_row(self, id: RowId) -> Bool {
  any record in @rows { @id_of(record) == id }
}

spec fn Table.has_unique_keys(self) -> Bool {
  every at, record in @rows {
    every before in 0..at { @id_of(@rows[before]) != @id_of(record) }
  }
}

spec fn Dataset.has_valid_keys(self) -> Bool {
  every at, table in @tables {
    table.columns.has(table.key)
      and table.has_unique_keys()
      and every before in 0..at { @tables[before].name != table.name }
  }
}

spec fn Dataset.has_valid_links(self) -> Bool {
  every table in @tables {
    every record in table.rows {
      every column in table.columns {
        if table.target_of(record, column) is some(target) {
          any other in @tables { other.has_row(target) }
        }
      }
    }
  }
}

// Its keys are unique, and none of its references dangles.
pub spec fn Dataset.is_sound(self) -> Bool { @has_valid_keys() and @has_valid_links() }

spec fn Table.target_of(self, record: Record, column: Name) -> RowId? {
  RowId { table: (try @links.get(column)).table, key: try value_in(record, column) }
}

// Fails with the first Flaw that makes these tables unfit for an exercise.
pub fn Dataset.validate(self) {
  claim if succeeds { @is_sound() }

  if not (1 <= @tables.size <= max_tables) { fail flaw("tables", "must have 1 to 20 tables") }
  if @tables.sum(table => table.rows.size) > max_rows {
    fail flaw("tables", "must have at most 200 rows in all")
  }

  var ids = Set<RowId>()
  for at, table in @tables {
    invariant every id in ids {
      any other in @tables { other.has_row(id) }
    }

    if @tables[..at].any(earlier => earlier.name == table.name) {
      fail flaw("tables[{at}].name", "is another table's name")
    }

    table.validate_columns("tables[{at}]", @tables)
    table.validate_rows("tables[{at}]", edit ids)
  }

  for at, table in @tables { table.validate_references("tables[{at}]", ids) }
}

fn Table.validate_columns(self, path: Str, tables: [Table]) {
  claim if succeeds { @columns.has(@key) }

  if @columns.size > max_columns { fail flaw("{path}.columns", "must have at most 16 columns") }
  if Set.of(@columns).size < @columns.size { fail flaw("{path}.columns", "has a name twice") }
  if not @columns.has(@key) { fail flaw("{path}.key", "isn't one of the columns") }

  for column, link in @links {
    field = "{path}.links.{column}"
    if not @columns.has(column) { fail flaw(field, "isn't one of the columns") }
    if not tables.any(table => table.name == link.table) { fail flaw(field, "points at no table") }
    if column == @key and link.may_empty() { fail flaw(field, "is the key, so it can't set_null") }
  }
}

// Adds each row's id to `ids`.
fn Table.validate_rows(self, path: Str, edit ids: Set<RowId>) {
  claim if succeeds { @has_unique_keys() }
  claim every id in ids { (old ids).has(id) or @has_row(id) }

  for at, record in @rows {
    invariant every done in 0..at {
      @id_of(@rows[done]) is some(id)
        and ids.has(id)
        and every before in 0..done { @id_of(@rows[before]) != id }
    }

    for column, _ in record {
      if not @columns.has(column) {
        fail flaw("{path}.rows[{at}].{column}", "isn't one of the columns")
      }
    }

    field = "{path}.rows[{at}].{@key}"
    id = @id_of(record) else fail flaw(field, "is the key, so it can't be empty")
    if ids.has(id) { fail flaw(field, "is another row's key") }
    ids.add(id)
  }
}

fn Table.validate_references(self, path: Str, ids: Set<RowId>) {
  claim if succeeds {
    every record in @rows {
      every column in @columns {
        if @target_of(record, column) is some(target) { ids.has(target) }
      }
    }
  }

  for at, record in @rows {
    for cell in @cells_of(record) {
      if cell.target() is some(target) and not ids.has(target) {
        fail flaw("{path}.rows[{at}].{cell.column}", "points at no row")
      }
    }
  }
}

// A column that a record leaves out is empty.
fn value_in(record: Record, column: Name) -> Value? { try record.get(column) }

fn Table.id_of(self, record: Record) -> RowId? {
  RowId { table: @name, key: try value_in(record, @key) }
}

spec fn Table.has_cells(self, record: Record, cells: [Cell]) -> Bool {
  cells.size == @columns.size and every at, cell in cells {
    cell.column == @columns[at]
      and cell.value == value_in(record, cell.column)
      and cell.link == @links.get(cell.column)
      and cell.is_key == (cell.column == @key)
  }
}

fn Table.cells_of(self, record: Record) -> List<Cell> {
  claim @has_cells(record, result)

  @columns.map(column => Cell {
    column,
    value: value_in(record, column),
    link: @links.get(column),
    is_key: column == @key,
  })
}

// Returns the rows of every table. The dataset has to be valid.
pub fn Dataset.rows(self) -> List<Row> {
  // These are what the claims about edits take for granted.
  claim keys_match_cells(result)
  claim if @has_valid_keys() { keys_identify_rows(result) }
  claim if @has_valid_links() { nothing_dangles(result) }

  all = @tables.flat_map(table => table.rows.map(record => Row {
    id: table.id_of(record) else panic("a valid row has a key"),
    cells: table.cells_of(record),
  }))

  // Every record is among them, so each link's target is.
  prove every table in @tables {
    every record in table.rows { table.id_of(record) is some(id) and has_row(all, id) }
  }

  prove if @has_valid_links() {
    every row in all {
      every cell in row.cells {
        if cell.target() is some(target) { has_row(all, target) }
      }
    }
  }

  all
}

// Returns the same tables, with these rows in place of their own.
pub fn Dataset.with_rows(self, rows: [Row]) -> Dataset {
  tables = @tables.map(table => Table {
    ..copy table,
    rows: rows.filter(row => row.id.table == table.name).map(record_of),
  })

  Dataset { tables }
}

fn record_of(row: Row) -> Record { Map.of(row.cells, cell => (cell.column, cell.value)) }

spec fn Dataset.allows(self, id: RowId, column: Name, value: Value?) -> Bool {
  not (value is some(:text(text)) and text.has('\0')) and any table in @tables {
    table.has_row(id)
      and table.columns.has(column)
      and column != table.key
      and if table.links.get(column) is some(link) and value is some(key) {
        any other in @tables { other.has_row(RowId { table: link.table, key }) }
      }
  }
}

// That cell has the value, and all else is as it was.
spec fn Table.is_corrected(self, before: Table, id: RowId, column: Name, value: Value?) -> Bool {
  identical(self, Table { ..before, rows: @rows })
    and @rows.size == before.rows.size
    and every at, record in before.rows {
      if before.id_of(record) == id {
        value_in(@rows[at], column) == value
          and every other: Name { other == column or @rows[at].get(other) == record.get(other) }
      } else {
        identical(@rows[at], record)
      }
    }
}

pub spec fn Dataset.is_corrected(
  self,
  before: Dataset,
  id: RowId,
  column: Name,
  value: Value?,
) -> Bool {
  @tables.size == before.tables.size
    and every at, table in @tables { table.is_corrected(before.tables[at], id, column, value) }
}

// Sets one cell, and returns whether that changed it. Fails with a Flaw if there's no such cell, or
// it can't have that value.
pub fn Dataset.correct(edit self, id: RowId, column: Name, value: Value?) -> Bool {
  claim if (old self).is_sound() { succeeds == (old self).allows(id, column, value) }
  claim if fails or not result { identical(self, old self) }
  claim if succeeds and (old self).is_sound() { @is_corrected(old self, id, column, value) }

  // It leaves no row pointing at one that isn't there, and no two with the same key.
  claim if (old self).is_sound() { @is_sound() }

  table_at = @tables.find_where(table => table.name == id.table)
    else fail flaw("table", "isn't one of the exercise's tables")
  table = @tables[table_at]
  row_at = table.find_row(id) else fail flaw("key", Source.exercise.no_such_row)
  if not table.columns.has(column) { fail flaw("column", "isn't one of the columns") }
  if column == table.key { fail flaw("column", "is the key, so it can't be corrected") }

  // The database would refuse this too, but without naming the field.
  if value is some(:text(text)) and text.has('\0') { fail flaw("value", "has a NUL in it") }

  if table.links.get(column) is some(link) and value is some(key) {
    target = RowId { table: link.table, key }
    if @tables.all(other => other.find_row(target) is none) {
      fail flaw("value", "points at no row")
    }
  }

  if value_in(table.rows[row_at], column) == value { return false }
  @tables[table_at].rows[row_at][column] = value

  // Every row keeps its key, so a link still has whatever row it had to point at.
  prove every at, before in (old self).tables {
    every place, record in before.rows {
      @tables[at].id_of(@tables[at].rows[place]) == before.id_of(record)
    }
  }

  prove every target: RowId {
    if any other in (old self).tables { other.has_row(target) } {
      any other in @tables { other.has_row(target) }
    }
  }

  true
}

fn Table.find_row(self, id: RowId) -> Size? { @rows.find_where(record => @id_of(record) == id) }

// Returns a cell's value. Its row has to be there.
pub fn Dataset.value_at(self, id: RowId, column: Name) -> Value? {
  for table in @tables {
    if table.find_row(id) is some(at) { return value_in(table.rows[at], column) }
  }

  panic("the row is in one of the tables")
}
