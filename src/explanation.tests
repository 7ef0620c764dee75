import ./rows { Link, Row }
import ./samples { library_rows }

// Each line is given as "step<cause text", with 0 for no cause.
fn story(edit_json: Str, take lab: List<Row> = library_rows()) -> List<Text> {
  change = json.decode<Edit>(edit_json)
  explain(change, edits.apply(edit lab, change))
    .map(line => "{line.step}<{line.caused_by else 0} {line.text}")
}

test "each line names the step that caused it" {
  expect story(`{"type":"delete","table":"author","key":1}`) == [
    "1<0 author 1 is deleted, because you asked for that.",
    "2<1 book 10 is deleted, because its author_id points at author 1 with ON DELETE CASCADE.",
    "3<2 review 100 has book_id emptied, because its book_id points at book 10 with ON DELETE SET NULL.",
  ]
  expect story(`{"type":"key_change","table":"author","key":1,"new_key":"A"}`) == [
    `1<0 author 1 has id changed to "A", because you asked for that.`,
    `2<1 book 10 has author_id changed to "A", because its author_id points at author 1 with ON UPDATE CASCADE.`,
  ]
}

test "a blocked edit says what would have happened, and what stopped it" {
  expect story(`{"type":"delete","table":"author","key":2}`) == [
    "1<0 author 2 would be deleted, because you asked for that.",
    "2<1 book 20 would be deleted, because its author_id points at author 2 with ON DELETE CASCADE.",
    `3<2 loan "L1" blocks the edit, because its book_id points at book 20 with ON DELETE NO ACTION.`,
  ]
  expect story(`{"type":"key_change","table":"author","key":1,"new_key":2}`) == [
    "1<0 author 1 would have id changed to 2, because you asked for that.",
    "2<1 author 2 blocks the edit, because it already has that key.",
  ]
}

test "a key that would point at nothing says which row is missing" {
  var lab = library_rows()
  lab[2].cells[0].link = Link { table: "shelf", on_delete: :block, on_key_change: :block }
  lab.push(Row { id: RowId { table: "shelf", key: :number(10) }, cells: [] })
  expect story(`{"type":"key_change","table":"book","key":10,"new_key":7}`, lab)[1]
    == "2<1 book 10 blocks the edit, because its key is also a link, and there is no shelf 7."
}
