import random
import ./draws { Drawn, draw_edits }
import ./rows { Link, Row }
import ./samples { library_rows }

// Each line is given as "step<cause text", with 0 for no cause.
fn story(edit_json: Str, take lab: List<Row> = library_rows()) -> List<Text> {
  change = json.decode<Edit>(edit_json)
  explain(change, edits.apply(edit lab, change))
    .map(line => "{line.step}<{line.caused_by else 0} {line.text}")
}

test "each line names the step that caused it" {
  expect story(`{"type":"delete","table":"author","key":1}`) == [
    "1<0 author 1 is deleted, because you asked for that.",
    "2<1 book 10 is deleted, because its author_id points at author 1 with ON DELETE CASCADE.",
    "3<2 review 100 has book_id emptied, because its book_id points at book 10 with ON DELETE SET NULL.",
  ]
  expect story(`{"type":"key_change","table":"author","key":1,"new_key":"A"}`) == [
    `1<0 author 1 has id changed to "A", because you asked for that.`,
    `2<1 book 10 has author_id changed to "A", because its author_id points at author 1 with ON UPDATE CASCADE.`,
  ]
}

test "a blocked edit says what would have happened, and what stopped it" {
  expect story(`{"type":"delete","table":"author","key":2}`) == [
    "1<0 author 2 would be deleted, because you asked for that.",
    "2<1 book 20 would be deleted, because its author_id points at author 2 with ON DELETE CASCADE.",
    `3<2 loan "L1" blocks the edit, because its book_id points at book 20 with ON DELETE NO ACTION.`,
  ]
  expect story(`{"type":"key_change","table":"author","key":1,"new_key":2}`) == [
    "1<0 author 1 would have id changed to 2, because you asked for that.",
    "2<1 author 2 blocks the edit, because it already has that key.",
    "3<1 book 10 would have author_id changed to 2, because its author_id points at author 1 with ON UPDATE CASCADE.",
  ]
}

test "a key that would point at nothing says which row is missing" {
  var lab = library_rows()
  lab[2].cells[0].link = Link { table: "shelf", on_delete: :block, on_key_change: :block }
  lab.push(Row { id: RowId { table: "shelf", key: :number(10) }, cells: [] })
  expect story(`{"type":"key_change","table":"book","key":10,"new_key":7}`, lab)[1]
    == "2<1 book 10 blocks the edit, because its key is also a link, and there is no shelf 7."
}

// A line as a student reads it, as in "b 1" "is deleted", because "its x points at a 0 with …".
type Reading { row: Row, what: Text, why: Text }

fn Drawn.read_line(self, line: Line) -> Reading {
  (said, why) =
    line.text.replace("would be", "is").replace("would have", "has").cut_text(", because ")
  for row in @rows {
    what = said.strip_prefix("{label(row)} ") else continue
    return Reading { row, what, why: why else panic("each line gives a reason") }
  }

  panic("each line names a row")
}

fn label(row: Row) -> Text { "{row.id.table} {json.encode(row.id.key)}" }

// Returns all that could truly be said of `row` as a direct result of the edit reaching `source`.
// This goes by the exercise alone, and not by the edit's steps.
fn Drawn.consequences(self, source: Row, row: Row) -> List<Reading> {
  new_key = json.encode(@change.new_key())
  var found = List<Reading>()
  for cell in row.cells {
    link = cell.link else continue
    if cell.is_key and row == source and new_key == "9" {
      why = "its key is also a link, and there is no {link.table} 9."
      found.push(Reading { row, what: "blocks the edit", why })
    }

    if link.table != source.id.table or cell.value != source.id.key { continue }
    (what, rule): (Text, Str) = match (@change, link.on_delete, link.on_key_change) {
      (:delete(_), :cascade, _) => ("is deleted", "DELETE CASCADE")
      (:delete(_), :block, _) => ("blocks the edit", "DELETE NO ACTION")
      (:delete(_), :set_null, _) => ("has {cell.column} emptied", "DELETE SET NULL")
      (_, _, :cascade) => ("has {cell.column} changed to {new_key}", "UPDATE CASCADE")
      (_, _, :block) => ("blocks the edit", "UPDATE NO ACTION")
      (_, _, :set_null) => ("has {cell.column} emptied", "UPDATE SET NULL")
    }

    found.push(Reading {
      row,
      what,
      why: "its {cell.column} points at {label(source)} with ON {rule}.",
    })
  }

  if source.id == @change.row() and label(row) == "{source.id.table} {new_key}" {
    found.push(Reading { row, what: "blocks the edit", why: "it already has that key." })
  }

  found
}

test "each line follows directly from the line that it's `caused_by`" (seed: Int) {
  var rng = random.new(seed)
  for drawn in draw_edits(edit rng) {
    lines = explain(drawn.change, drawn.steps)
    first = drawn.read_line(lines[0])
    expect lines[0].step == 1 and lines[0].caused_by is none
    expect first.row.id == drawn.change.row() and first.why == "you asked for that."

    for at in 1..lines.size {
      number = lines[at].caused_by else panic("only the first line has no cause")
      expect lines[at].step == at + 1 and 1 <= number <= at
      (cause, line) = (drawn.read_line(lines[number - 1]), drawn.read_line(lines[at]))

      // The cause is its row's deletion or new key, and not some other line about that row.
      expect cause.what == first.what
      expect drawn.consequences(cause.row, line.row).has(line)
    }
  }
}
