import ./flaws { Flaw }
import ./samples { library_tables }

fn parse(tables: Str) -> Dataset { Dataset { tables: json.decode<List<Table>>(tables) } }

// Returns what's wrong with the library after one replacement in its JSON.
fn flaw_after(old_text: Str, new_text: Str) -> Text {
  library = parse(library_tables.replace(old_text, new_text))
  library.validate() catch e { return "{e.field} {e.problem}" }
  "nothing"
}

test "tables survive being turned into rows and back" {
  library = parse(library_tables)
  library.validate()
  expect library.rows().size == 7
  expect library.with_rows(library.rows()) == library
}

test "a column that's left out is empty" {
  expect parse(library_tables.replace(`,"book_id":null`, "")).rows() == parse(library_tables).rows()
}

test "a flaw in a table's definition is named" {
  expect parse("[]").validate() fails Flaw { field: "tables", .. }
  expect flaw_after(`"name":"loan"`, `"name":"book"`) == "tables[3].name is another table's name"
  expect flaw_after(`["id","name"]`, `["id","id"]`) == "tables[0].columns has a name twice"
  expect flaw_after(`"key":"code"`, `"key":"id"`) == "tables[3].key isn't one of the columns"
  expect flaw_after(`{"author_id":{`, `{"by":{`) == "tables[1].links.by isn't one of the columns"
  expect flaw_after(`"table":"author"`, `"table":"x"`)
    == "tables[1].links.author_id points at no table"
  expect flaw_after(`{"book_id":{`, `{"id":{`)
    == "tables[2].links.id is the key, so it can't set_null"
}

test "a flaw in a row is named" {
  expect flaw_after(`"name":"Borges"`, `"age":86`)
    == "tables[0].rows[1].age isn't one of the columns"
  expect flaw_after(`"L1"`, "null") == "tables[3].rows[0].code is the key, so it can't be empty"
  expect flaw_after("101", "100") == "tables[2].rows[1].id is another row's key"
  expect flaw_after(`"author_id":2`, each(`"author_id":3`, `"author_id":"2"`, `"author_id":10`))
    == "tables[1].rows[1].author_id points at no row"
}

fn grid(tables: Size, columns: Size, rows_each: Size) -> Dataset {
  Dataset {
    tables: List.filled_by(tables, at => Table {
      name: "t{at}",
      key: "c0",
      columns: List.filled_by(columns, column => Name("c{column}")),
      rows: List.filled_by(rows_each, key => json.decode<Record>("\{\"c0\":{key}}")),
    }),
  }
}

test "an exercise may be as large as the limits, and no larger" {
  grid(20, 16, 10).validate()
  expect grid(21, 1, 1).validate() fails Flaw { field: "tables", .. }
  expect grid(1, 17, 1).validate() fails Flaw { field: "tables[0].columns", .. }
  expect grid(3, 1, 67).validate() fails Flaw { field: "tables", .. }
}

fn row_id(table: Name, key: Int) -> RowId { RowId { table, key: :number(key) } }

test "a correction sets just its own cell, whether that's plain or a link" {
  (id, column, value, old_text, new_text): (RowId, Name, Value?, Str, Str) = each(
    (row_id("author", 2), "name", :number(7), `"Borges"`, "7"),
    (row_id("author", 1), "name", none, `"Austen"`, "null"),
    (row_id("book", 20), "author_id", :number(1), `"author_id":2`, `"author_id":1`),
    (row_id("review", 101), "book_id", :number(20), `"book_id":null`, `"book_id":20`),
    (RowId { table: "loan", key: :text("L1") }, "book_id", none, `"book_id":20`, `"book_id":null`),
  )

  var library = parse(library_tables)
  expect library.correct(id, column, value)
  expect not library.correct(id, column, value)
  expect json.encode(library) == json.encode(parse(library_tables.replace(old_text, new_text)))
}

test "emptying a column that's left out changes nothing" {
  start = parse(library_tables.replace(`,"book_id":null`, ""))
  var library = copy start
  expect not library.correct(row_id("review", 101), "book_id", none)
  expect library == start
}

// Book 10's key is a link to author 10, and a book may be the sequel to another.
const linked_keys: Str = `
  [
    {"name":"author","key":"id","columns":["id"],"rows":[{"id":10},{"id":20}]},
    {"name":"book","key":"id","columns":["id","sequel_to"],
     "links":{"id":{"table":"author","on_delete":"cascade","on_key_change":"cascade"},
              "sequel_to":{"table":"book","on_delete":"block","on_key_change":"block"}},
     "rows":[{"id":10}]}
  ]
  `

test "a link may be corrected to its own row, but not to another table's, and a key not at all" {
  var books = parse(linked_keys)
  book = row_id("book", 10)
  expect books.correct(book, "id", each(some(:number(10)), some(:number(20)), none)) fails Flaw {
    field: "column",
    ..,
  }

  expect books.correct(book, "sequel_to", :number(20)) fails Flaw { field: "value", .. }
  expect books == parse(linked_keys)

  expect books.correct(book, "sequel_to", :number(10))
  books.validate()
}
