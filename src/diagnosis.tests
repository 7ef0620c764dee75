import ./samples { delete_of, effects, key_change_of, library_rows }

fn verdicts(change: Edit, prediction: Str) -> Text {
  var lab = library_rows()
  steps = edits.apply(edit lab, change)
  diagnose(change, effects(prediction), steps, library_rows())
    .map(verdict => "{verdict.action.name} {if verdict.is_right { "right" } else { "wrong" }}")
    .join(", ")
}

test "a correct prediction is right about each kind that acted" {
  expect verdicts(delete_of("author", 1), "deleted book 10, emptied review 100 book_id")
    == "cascade right, set_null right"
  expect verdicts(delete_of("author", 2), "blocks loan L1 book_id") == "block right"
  expect verdicts(key_change_of("book", 20, 21), "updated book 20 id, emptied loan L1 book_id")
    == "set_null right"
  expect verdicts(delete_of("review", 100), "deleted review 100") == ""
}

test "a link that's taken for another kind counts against its real kind" {
  expect verdicts(delete_of("author", 1), "deleted book 10, deleted review 100")
    == "cascade right, set_null wrong"
  expect verdicts(delete_of("author", 2), "deleted book 20, emptied loan L1 book_id")
    == "cascade right, block wrong"
  expect verdicts(delete_of("author", 1), "blocks book 10 author_id") == "cascade wrong"
}

test "a link that's overlooked is wrong, but those behind it aren't judged" {
  expect verdicts(delete_of("author", each(1, 2)), "") == "cascade wrong"
  expect verdicts(delete_of("author", 2), "deleted book 20") == "cascade right, block wrong"
  expect verdicts(delete_of("author", 2), "blocks book 20 author_id") == "cascade wrong"
}

test "a link that's read backward is wrong" {
  expect verdicts(delete_of("review", 100), each("deleted book 10", "blocks review 100 book_id"))
    == "set_null wrong"
}

test "a link that's expected to act for no reason is wrong, unless that follows from another mistake" {
  change = key_change_of("author", 2, 3)
  expect verdicts(change, "updated book 20 author_id, emptied loan L1 book_id")
    == "cascade right, set_null wrong"
  expect verdicts(change, "updated book 20 id, emptied loan L1 book_id") == "cascade wrong"
}

test "a key that's taken tests no link" {
  expect verdicts(
    key_change_of("author", 1, 2),
    each("", "blocks author 2 id", "updated book 10 author_id"),
  ) == ""
}
