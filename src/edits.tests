import random
import ./draws { draw_edits, draw_tangled_edits }
import ./rows { Action, Cell, Link, Name, Row, RowId, Value }
import ./samples { key_change_of }

fn id(table: Name, key: Int) -> RowId { RowId { table, key: :number(key) } }

// A cell that's named after the table which it points at.
fn to(table: Name, key: Int?, action: Action) -> Cell {
  link = Link { table, on_delete: action, on_key_change: action }
  Cell { column: table, value: key.map(number => Value.number(number)), link, is_key: false }
}

fn row_of(table: Name, key: Int, links: [Cell] = []) -> Row {
  var cells: List<Cell> = [Cell { column: "id", value: :number(key), link: none, is_key: true }]
  cells.extend(links)
  Row { id: id(table, key), cells }
}

fn summary(steps: [Step]) -> Text {
  steps.map(step => "{step.row.table}{json.encode(step.row.key)} {step.effect.name}").join(", ")
}

test "a delete cascades down a chain, empties the links to it, and leaves other rows alone" {
  var lab: List<Row> = [
    row_of("d", 1, [to("c", 1, :set_null), to("a", 2, :set_null)]),
    row_of("c", 1, [to("b", 1, :cascade)]),
    row_of("b", 1, [to("a", 1, :cascade)]),
    row_of("b", 2, [to("a", none, :cascade)]),
    row_of("a", 1),
    row_of("a", 2),
  ]
  steps = apply(edit lab, :delete(id("a", 1)))
  expect summary(steps) == "a1 deleted, b1 deleted, c1 deleted, d1 emptied"
  expect steps[2].cause == :link(Reference { column: "b", action: :cascade, target: id("b", 1) })
  expect lab == [
    row_of("d", 1, [to("c", none, :set_null), to("a", 2, :set_null)]),
    row_of("b", 2, [to("a", none, :cascade)]),
    row_of("a", 2),
  ]
}

test "a block at the end of a chain stops the whole delete" {
  before: List<Row> = [
    row_of("a", 1),
    row_of("b", 1, [to("a", 1, :cascade)]),
    row_of("c", 1, [to("a", 1, :set_null)]),
    row_of("d", 1, [to("b", 1, :block)]),
  ]
  var lab = copy before
  steps = apply(edit lab, :delete(id("a", 1)))
  expect summary(steps) == "a1 deleted, b1 deleted, c1 emptied, d1 blocks"
  expect lab == before
}

test "a row is deleted once, though a cycle, a diamond and its own link all lead to it" {
  var lab: List<Row> = [
    row_of("a", 1, [to("c", 1, :cascade), to("a", 1, :cascade)]),
    row_of("b", 1, [to("a", 1, :cascade)]),
    row_of("c", 1, [to("a", 1, :cascade), to("b", 1, :cascade)]),
  ]
  expect summary(apply(edit lab, :delete(id("a", 1)))) == "a1 deleted, b1 deleted, c1 deleted"
  expect lab.is_empty()
}

test "a link has no effect if its own row is deleted too" {
  var lab: List<Row> = [
    row_of("a", 1),
    row_of("c", 1, [to("a", 1, each(Action.all)), to("b", 1, :cascade)]),
    row_of("b", 1, [to("a", 1, :cascade)]),
  ]
  steps = apply(edit lab, :delete(id("a", 1)))
  expect steps.size == 3 and steps.all(step => step.effect is :deleted) and lab.is_empty()
}

test "a row that isn't there can't be edited" {
  var lab: List<Row> = [row_of("a", 1)]
  missing = each(id("a", 2), id("b", 1), RowId { table: "a", key: :text("1") })
  expect apply(edit lab, :delete(missing)) fails :no_such_row
}

// A row whose key is a link to `parent`.
fn extension(table: Name, key: Int, parent: Name, action: Action) -> Row {
  Row { id: id(table, key), cells: [Cell { ..to(parent, key, action), is_key: true }] }
}

test "a key change updates or empties the links to it, and travels on through keys" {
  var lab: List<Row> = [
    row_of("a", 1, [to("a", 1, :cascade)]),
    extension("b", 1, "a", :cascade),
    row_of("c", 1, [to("b", 1, :cascade), to("a", 1, :set_null)]),
    row_of("d", 1, [to("c", 1, :block)]),
  ]
  expect summary(apply(edit lab, key_change_of("a", 1, 9)))
    == "a1 updated, b1 updated, a1 updated, c1 updated, c1 emptied"
  expect lab == [
    row_of("a", 9, [to("a", 9, :cascade)]),
    extension("b", 9, "a", :cascade),
    row_of("c", 1, [to("b", 9, :cascade), to("a", none, :set_null)]),
    row_of("d", 1, [to("c", 1, :block)]),
  ]
}

test "a key change is blocked by a link, by a key that's taken, or by having nothing to point at" {
  before: List<Row> = [row_of("a", 1), row_of("a", 2), extension("b", 1, "a", :block)]
  var lab = copy before
  expect summary(apply(edit lab, key_change_of("a", 1, 9))) == "a1 updated, b1 blocks"
  expect apply(edit lab, key_change_of("a", 2, 1))[1]
    == Step { row: id("a", 1), column: "id", effect: :blocks, cause: :key_taken }
  expect apply(edit lab, key_change_of("b", 1, 9))[1].cause == :no_target(id("a", 9))
  expect apply(edit lab, key_change_of("a", 2, 2)) fails :same_key
  expect lab == before
  expect summary(apply(edit lab, key_change_of("b", 1, 2))) == "b1 updated"
}

test "keys that point at each other change together" {
  var lab: List<Row> = [extension("a", 1, "b", :cascade), extension("b", 1, "a", :cascade)]
  expect summary(apply(edit lab, key_change_of("a", 1, 2))) == "a1 updated, b1 updated"
  expect lab == [extension("a", 2, "b", :cascade), extension("b", 2, "a", :cascade)]
}

test "a key that's taken adds one blocker, and hides nothing that a free key would do" (seed: Int) {
  var rng = random.new(seed)
  for drawn in draw_edits(edit rng) + draw_tangled_edits(edit rng) {
    :key_change(asked) = drawn.change else continue
    holder = RowId { table: asked.table, key: asked.new_key }
    if not drawn.rows.any(row => row.id == holder) { continue }

    // Unlike the free key, one that's taken has a row to point at, if it's a link.
    var lab = copy drawn.rows
    if_free = apply(edit lab, :key_change(KeyChange { ..copy asked, new_key: :number(9) }))
      .filter(step => step.cause is not :no_target(_))

    blocker = Step { row: holder, column: "id", effect: :blocks, cause: :key_taken }
    expect drawn.steps.filter(step => step != blocker) == if_free
    expect drawn.steps.count(step => step == blocker) == 1
  }
}
