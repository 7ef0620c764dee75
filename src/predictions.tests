import ./samples { effects, library_rows }

fn mark_for_deleting_author(key: Int, prediction: Str) -> Mark {
  var lab = library_rows()
  steps = edits.apply(edit lab, :delete(RowId { table: "author", key: :number(key) }))
  mark(effects(prediction), actual_effects(steps), effect_of(steps[0]))
}

test "a prediction is correct in any order, with or without the edited row" {
  prediction = "emptied review 100 book_id, deleted book 10" + each("", ", deleted author 1")
  expect mark_for_deleting_author(1, prediction)
    == Mark { is_correct: true, missed: [], unexpected: [] }
}

test "a wrong prediction is told what it missed and what didn't happen" {
  expect mark_for_deleting_author(1, "deleted book 10, deleted review 100") == Mark {
    is_correct: false,
    missed: effects("emptied review 100 book_id"),
    unexpected: effects("deleted review 100"),
  }
}

test "a blocked edit is predicted by naming what blocks it" {
  expect mark_for_deleting_author(2, "blocks loan L1 book_id").is_correct
  wrong = each("", "deleted author 2", "deleted book 20", "blocks book 20 author_id")
  expect not mark_for_deleting_author(2, wrong).is_correct
}

fn flawed_field(prediction: Str) -> Text? {
  validate(effects(prediction), library_rows()) catch flaws.Flaw(e) { return e.field }
  none
}

test "a prediction that names nothing or contradicts itself is refused" {
  expect flawed_field("") is none
  expect flawed_field("updated book 10 id, emptied book 10 author_id") is none
  expect flawed_field("deleted book 11") == "prediction[0]"
  expect flawed_field("deleted book 10 id") == "prediction[0].column"
  expect flawed_field("emptied book 10") == "prediction[0].column"
  expect flawed_field("emptied book 10 title") == "prediction[0].column"
  expect flawed_field("deleted book 20, blocks loan L1 book_id") == "prediction[1]"
  expect flawed_field("deleted book 10, deleted book 10") == "prediction[1]"
  expect flawed_field("emptied book 10 author_id, deleted book 10") == "prediction[1]"
}
