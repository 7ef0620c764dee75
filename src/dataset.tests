import ./flaws { Flaw }
import ./samples { library_tables }

fn parse(tables: Str) -> Dataset { Dataset { tables: json.decode<List<Table>>(tables) } }

// Returns what's wrong with the library after one replacement in its JSON.
fn flaw_after(old_text: Str, new_text: Str) -> Text {
  library = parse(library_tables.replace(old_text, new_text))
  library.validate() catch e { return "{e.field} {e.problem}" }
  "nothing"
}

test "tables survive being turned into rows and back" {
  library = parse(library_tables)
  library.validate()
  expect library.rows().size == 7
  expect library.with_rows(library.rows()) == library
}

test "a column that's left out is empty" {
  expect parse(library_tables.replace(`,"book_id":null`, "")).rows() == parse(library_tables).rows()
}

test "a flaw in a table's definition is named" {
  expect parse("[]").validate() fails Flaw { field: "tables", .. }
  expect flaw_after(`"name":"loan"`, `"name":"book"`) == "tables[3].name is another table's name"
  expect flaw_after(`["id","name"]`, `["id","id"]`) == "tables[0].columns has a name twice"
  expect flaw_after(`"key":"code"`, `"key":"id"`) == "tables[3].key isn't one of the columns"
  expect flaw_after(`{"author_id":{`, `{"by":{`) == "tables[1].links.by isn't one of the columns"
  expect flaw_after(`"table":"author"`, `"table":"x"`)
    == "tables[1].links.author_id points at no table"
  expect flaw_after(`{"book_id":{`, `{"id":{`)
    == "tables[2].links.id is the key, so it can't set_null"
}

test "a flaw in a row is named" {
  expect flaw_after(`"name":"Borges"`, `"age":86`)
    == "tables[0].rows[1].age isn't one of the columns"
  expect flaw_after(`"L1"`, "null") == "tables[3].rows[0].code is the key, so it can't be empty"
  expect flaw_after("101", "100") == "tables[2].rows[1].id is another row's key"
  expect flaw_after(`"author_id":2`, each(`"author_id":3`, `"author_id":"2"`, `"author_id":10`))
    == "tables[1].rows[1].author_id points at no row"
}

fn grid(tables: Size, columns: Size, rows_each: Size) -> Dataset {
  Dataset {
    tables: List.filled_by(tables, at => Table {
      name: "t{at}",
      key: "c0",
      columns: List.filled_by(columns, column => Name("c{column}")),
      rows: List.filled_by(rows_each, key => json.decode<Record>("\{\"c0\":{key}}")),
    }),
  }
}

test "an exercise may be as large as the limits, and no larger" {
  grid(20, 16, 10).validate()
  expect grid(21, 1, 1).validate() fails Flaw { field: "tables", .. }
  expect grid(1, 17, 1).validate() fails Flaw { field: "tables[0].columns", .. }
  expect grid(3, 1, 67).validate() fails Flaw { field: "tables", .. }
}
