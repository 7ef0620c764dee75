import json
import random
import ./dataset { Dataset, Table }
import ./draws { Drawn, draw_edits, draw_tangled_edits }
import ./rows { Cell, Link, Name, Value }
import ./samples { delete_of, effects, key_change_of, library_rows }
import ./verdict_model {
  cascade_into, chains_to, deletion_of, idle_links, is_same_place, kinds_read_backward,
  kinds_to_blame, links_between, loses_target, modeled_verdicts, moves, rekeying_of,
}

fn verdicts(change: Edit, prediction: Str, before: [Row] = library_rows()) -> Text {
  predictions.validate(effects(prediction), before)
  var lab = copy before
  steps = edits.apply(edit lab, change)
  diagnose(change, effects(prediction), steps, before)
    .map(verdict => "{verdict.action.name} {if verdict.is_right { "right" } else { "wrong" }}")
    .join(", ")
}

// Returns the verdicts in an exercise, which have to be the same with its tables in reverse order.
fn verdicts_in(exercise: Str, change: Edit, prediction: Str) -> Text {
  tables = json.decode<List<Table>>(exercise)
  Dataset { tables }.validate()
  found = verdicts(change, prediction, Dataset { tables }.rows())
  expect verdicts(change, prediction, Dataset { tables: tables.reversed() }.rows()) == found
  found
}

// Each row's key is its position in `bosses`.
fn staff_rows(bosses: [Int?]) -> List<Row> {
  link = Link { table: "staff", on_delete: :cascade, on_key_change: :cascade }
  List.filled_by(bosses.size, key => Row {
    id: RowId { table: "staff", key: :number(key) },
    cells: [
      Cell { column: "id", value: :number(key), link: none, is_key: true },
      Cell {
        column: "boss",
        value: bosses[key].map(boss => Value.number(boss)),
        link,
        is_key: false,
      },
    ],
  })
}

// ## Links that act, and a key that's taken

test "a correct prediction is right about each kind that acted" {
  expect verdicts(delete_of("author", 1), "deleted book 10, emptied review 100 book_id")
    == "cascade right, set_null right"
  expect verdicts(delete_of("author", 2), "blocks loan L1 book_id") == "block right"
  expect verdicts(key_change_of("book", 20, 21), "updated book 20 id, emptied loan L1 book_id")
    == "set_null right"
  expect verdicts(delete_of("review", 100), "deleted review 100") == ""
}

test "a link that's taken for another kind counts against its real kind" {
  expect verdicts(delete_of("author", 1), "deleted book 10, deleted review 100")
    == "cascade right, set_null wrong"
  expect verdicts(delete_of("author", 2), "deleted book 20, emptied loan L1 book_id")
    == "cascade right, block wrong"
  expect verdicts(delete_of("author", 1), "blocks book 10 author_id") == "cascade wrong"
}

test "a wrong entry for a link that acts counts, even if another mistake could explain it" {
  var lab = staff_rows([none, none, 1])
  link = Link { table: "staff", on_delete: :set_null, on_key_change: :set_null }
  lab[2].cells.push(Cell { column: "mentor", value: :number(0), link, is_key: false })
  expect verdicts(delete_of("staff", 0), "deleted staff 1, deleted staff 2", lab)
    == "cascade wrong, set_null wrong"
}

test "a link that's expected to block, though its own row goes too, counts against `block`" {
  // The loan of book 20 now goes with that book's author, so it no longer blocks.
  var lab = library_rows()
  link = Link { table: "author", on_delete: :cascade, on_key_change: :cascade }
  lab[6].cells.push(Cell { column: "lender", value: :number(2), link, is_key: false })
  expect verdicts(delete_of("author", 2), "blocks loan L1 book_id", lab) == "block wrong"
}

test "a key that's taken counts against no kind, but the links are still judged" {
  change = key_change_of("author", 1, 2)
  expect verdicts(change, "blocks author 2 id") == ""
  expect verdicts(change, "updated book 10 author_id") == "cascade right"
  expect verdicts(change, each("", "deleted book 20")) == "cascade wrong"
}

// ## Links that are read backward

test "a link that's read backward is wrong" {
  expect verdicts(delete_of("review", 100), each("deleted book 10", "blocks review 100 book_id"))
    == "set_null wrong"
}

const passports: Str = `
  [
    {"name":"person","key":"id","columns":["id"],"rows":[{"id":1}]},
    {"name":"passport","key":"id","columns":["id"],"rows":[{"id":1}],
     "links":{"id":{"table":"person","on_delete":"cascade","on_key_change":"cascade"}}}
  ]
  `

test "a new key that's expected to travel up a link counts against that link" {
  expect verdicts_in(passports, key_change_of("passport", 1, 7), "updated person 1 id")
    == "cascade wrong"
}

const visas: Str = `
  [
    {"name":"person","key":"id","columns":["id"],"rows":[{"id":1}]},
    {"name":"passport","key":"id","columns":["id"],"rows":[{"id":1}],
     "links":{"id":{"table":"person","on_delete":"block","on_key_change":"block"}}},
    {"name":"visa","key":"id","columns":["id"],"rows":[{"id":1}],
     "links":{"id":{"table":"passport","on_delete":"cascade","on_key_change":"cascade"}}}
  ]
  `

test "a key that's read backward doesn't count against its own link, however far it's taken" {
  prediction = "updated passport 1 id" + each("", ", updated person 1 id")
  expect verdicts_in(visas, key_change_of("visa", 1, 7), prediction) == "cascade wrong"
}

// ## Links that are overlooked

test "a link that's overlooked is wrong, but those behind it aren't judged" {
  expect verdicts(delete_of("author", each(1, 2)), "") == "cascade wrong"
  expect verdicts(delete_of("author", 2), "deleted book 20") == "cascade right, block wrong"
  expect verdicts(delete_of("author", 2), "blocks book 20 author_id") == "cascade wrong"
}

// Two cascades lead to the sale, which the refund blocks.
const shops: Str = `
  [
    {"name":"shop","key":"id","columns":["id"],"rows":[{"id":1}]},
    {"name":"customer","key":"id","columns":["id","shop"],"rows":[{"id":1,"shop":1}],
     "links":{"shop":{"table":"shop","on_delete":"cascade","on_key_change":"cascade"}}},
    {"name":"product","key":"id","columns":["id","shop"],"rows":[{"id":1,"shop":1}],
     "links":{"shop":{"table":"shop","on_delete":"cascade","on_key_change":"cascade"}}},
    {"name":"sale","key":"id","columns":["id","customer","product"],
     "rows":[{"id":1,"customer":1,"product":1}],
     "links":{"customer":{"table":"customer","on_delete":"cascade","on_key_change":"cascade"},
              "product":{"table":"product","on_delete":"cascade","on_key_change":"cascade"}}},
    {"name":"refund","key":"id","columns":["id","sale"],"rows":[{"id":1,"sale":1}],
     "links":{"sale":{"table":"sale","on_delete":"block","on_key_change":"block"}}}
  ]
  `

test "a missed blocker counts if a cascade that I didn't stop would still reach it" {
  prediction = each("blocks customer 1 shop", "blocks product 1 shop")
  expect verdicts_in(shops, delete_of("shop", 1), prediction) == "cascade wrong, block wrong"
}

test "a missed blocker is excused if I stop every chain of cascades to it" {
  prediction = each(
    "blocks customer 1 shop, blocks product 1 shop",
    "blocks sale 1 customer",
    "blocks sale 1 product",
  )
  expect verdicts_in(shops, delete_of("shop", 1), prediction) == "cascade wrong"
}

test "a blocker is behind each cascade that leads to it, whichever its explanation goes through" {
  var lab = staff_rows([none, 0, 0, 1, 3])
  lab[3].cells.push(Cell { ..lab[3].cells[1], column: "mentor", value: :number(2) })
  lab[4].cells[1].link = Link { table: "staff", on_delete: :block, on_key_change: :block }
  prediction = each("blocks staff 1 boss", "blocks staff 2 boss")
  expect verdicts(delete_of("staff", 0), prediction, lab) == "cascade wrong, block wrong"
}

// ## Stray entries

test "a link that's expected to act for no reason is wrong, unless that follows from another mistake" {
  change = key_change_of("author", 2, 3)
  expect verdicts(change, "updated book 20 author_id, emptied loan L1 book_id")
    == "cascade right, set_null wrong"
  expect verdicts(change, "updated book 20 id, emptied loan L1 book_id") == "cascade wrong"
}

test "a row that's wrongly expected to go counts even if its link is empty, or the edit is blocked" {
  expect verdicts(
    delete_of("author", 1),
    "deleted book 10, emptied review 100 book_id, deleted review 101",
  ) == "cascade right, set_null wrong"
  expect verdicts(delete_of("author", 2), "deleted book 20, deleted book 10")
    == "cascade wrong, block wrong"
}

test "expecting a row's target to get another key is no reason to expect the row to go" {
  expect verdicts(
    key_change_of("book", 10, 11),
    "updated review 100 book_id, updated book 20 id, deleted loan L1",
  ) == "cascade right, set_null wrong"
}

test "a mistake doesn't follow from a deletion that I was right to expect" {
  expect verdicts(delete_of("staff", 0), "deleted staff 1, emptied staff 0 boss", staff_rows([
    1, 0,
  ])) == "cascade wrong"
}

test "expecting a key change to delete its own row counts against no kind" {
  expect verdicts(key_change_of("staff", 1, 9), "deleted staff 1", staff_rows([none, 0])) == ""
}

// ## Cycles of mistakes

test "a wrong deletion doesn't follow from itself, even by way of another" {
  (change, both) = (delete_of("staff", 0), "deleted staff 1, deleted staff 2")
  expect verdicts(change, both, staff_rows([none, 1, 1])) == "cascade wrong"
  expect verdicts(change, both, staff_rows([none, 2, 1])) == "cascade wrong"
}

const departments: Str = `
  [
    {"name":"dept","key":"id","columns":["id","head"],
     "links":{"head":{"table":"staff","on_delete":"cascade","on_key_change":"cascade"}},
     "rows":[{"id":1,"head":10},{"id":2,"head":20}]},
    {"name":"staff","key":"id","columns":["id","dept"],
     "links":{"dept":{"table":"dept","on_delete":"cascade","on_key_change":"cascade"}},
     "rows":[{"id":10,"dept":1},{"id":20,"dept":2},{"id":21,"dept":2}]}
  ]
  `

const everyone_goes: Str = "deleted staff 10, deleted staff 20, deleted staff 21, deleted dept 2"

test "a cycle of wrong deletions that has no cause counts" {
  expect verdicts_in(departments, delete_of("dept", 1), everyone_goes) == "cascade wrong"
}

const departments_with_mentors: Str = `
  [
    {"name":"dept","key":"id","columns":["id","head"],
     "links":{"head":{"table":"staff","on_delete":"cascade","on_key_change":"cascade"}},
     "rows":[{"id":1,"head":10},{"id":2,"head":20}]},
    {"name":"staff","key":"id","columns":["id","dept","mentor"],
     "links":{"dept":{"table":"dept","on_delete":"cascade","on_key_change":"cascade"},
              "mentor":{"table":"staff","on_delete":"set_null","on_key_change":"set_null"}},
     "rows":[{"id":10,"dept":1},{"id":20,"dept":2,"mentor":10},{"id":21,"dept":2}]}
  ]
  `

test "a cycle of wrong deletions that has a cause only counts where it began" {
  expect verdicts_in(departments_with_mentors, delete_of("dept", 1), everyone_goes)
    == "cascade right, set_null wrong"
}

test "a wrong key doesn't follow from itself, but the row's other links follow from it" {
  var lab = staff_rows([none, 1])
  for edit row in lab {
    row.cells[0].link = Link { table: "staff", on_delete: :block, on_key_change: :block }
  }

  prediction = "updated staff 1 id" + each("", ", updated staff 1 boss")
  expect verdicts(key_change_of("staff", 0, 9), prediction, lab) == "block wrong"
}

const paired_keys: Str = `
  [
    {"name":"a","key":"id","columns":["id"],"rows":[{"id":1},{"id":2}],
     "links":{"id":{"table":"b","on_delete":"cascade","on_key_change":"cascade"}}},
    {"name":"b","key":"id","columns":["id"],"rows":[{"id":1},{"id":2}],
     "links":{"id":{"table":"a","on_delete":"cascade","on_key_change":"cascade"}}}
  ]
  `

test "a ring of keys that are wrongly expected to change counts" {
  prediction = "updated b 1 id, updated a 2 id, updated b 2 id"
  expect verdicts_in(paired_keys, key_change_of("a", 1, 7), prediction) == "cascade wrong"
}

// ## One mistake, in drawn exercises

fn Drawn.verdicts(self, prediction: [RowEffect]) -> List<Verdict> {
  predictions.validate(prediction, @rows)
  diagnose(@change, prediction, @steps, @rows)
}

fn Drawn.wrong_kinds(self, prediction: [RowEffect]) -> Set<Action> {
  Set.of(
    @verdicts(prediction).filter(verdict => not verdict.is_right).map(verdict => verdict.action)
  )
}

fn kinds_of(steps: [Step]) -> Set<Action> {
  Set.of(steps.filter_map(step => if step.cause is :link(link) { some(link.action) } else { none }))
}

// Returns the links that acted on the way from the edit to this step, as its explanation has them.
fn Drawn.chain_to(self, step: Step) -> List<Step> {
  :link(reference) = step.cause else return []
  cause = @steps.first_where(other => other.row == reference.target and moves(effect_of(other)))
    else panic("a link only acts if its target goes or gets another key")
  if cause.cause is :asked { [] } else { @chain_to(cause) + [cause] }
}

// Returns what's left of the edit for a student who doesn't expect this step, or those behind it.
fn Drawn.without(self, missed: Step) -> List<Step> {
  @steps.filter(step => step != missed and not @chain_to(step).has(missed))
}

test "a correct prediction never counts against me" (seed: Int) {
  var rng = random.new(seed)
  for drawn in draw_edits(edit rng) {
    actual = predictions.actual_effects(drawn.steps)
    var prediction = actual.filter(effect => effect != effect_of(drawn.steps[0]) or rng.chance(0.5))
    rng.shuffle(edit prediction)
    expect drawn.verdicts(prediction).all(verdict => verdict.is_right)
  }
}

test "if my one mistake is to expect a link to delete a row that it leaves alone, it shows" (
  seed: Int,
) {
  var rng = random.new(seed)
  for drawn in draw_edits(edit rng) {
    if edits.is_blocked(drawn.steps) { continue }
    for row in drawn.rows {
      has_link_that_acted =
        drawn.steps.any(step => step.cause is :link(_) and step.row.table == row.id.table)
      if drawn.touches(row) or not has_link_that_acted { continue }
      expect drawn.verdicts(drawn.changes() + [deletion_of(row)])
        .any(verdict => not verdict.is_right)
    }
  }
}

test "if my one mistake is to overlook a link, it counts against that kind and no other" (
  seed: Int,
) {
  var rng = random.new(seed)
  for drawn in draw_edits(edit rng) {
    for missed in drawn.steps.filter(step => step.cause is :link(_)) {
      believed = drawn.without(missed)
      prediction = predictions.actual_effects(believed)
      if not edits.is_blocked(believed) {
        expect drawn.wrong_kinds(prediction) == kinds_of([missed])
        judged = Set.of(drawn.verdicts(prediction).map(verdict => verdict.action))
        expect judged == kinds_of(believed + [missed])
      } else if prediction != predictions.actual_effects(drawn.steps) {
        // A list of blockers doesn't show why one is missing.
        expect drawn.wrong_kinds(prediction) == Set.of([Action.block])
      }
    }
  }
}

test "if my one mistake is to take a link for another kind, it counts against its real kind" (
  seed: Int,
) {
  var rng = random.new(seed)
  for drawn in draw_edits(edit rng) {
    for real in drawn.steps {
      :link(reference) = real.cause else continue
      for effect in edits.Effect.all.filter(effect => effect != real.effect) {
        column: Name? = if effect is :deleted { none } else { reference.column }
        mistaken = Step { ..real, column, effect }

        // The links behind it still act if I expect its row to go, or to get another key.
        others = if moves(effect_of(mistaken)) {
          drawn.steps.filter(step => step != real)
        } else {
          drawn.without(real)
        }

        // To expect a row to go is also to be wrong about the other links that act on it.
        lost = others.filter(step => effect is :deleted and step.row == real.row)
        believed = others.filter(step => not lost.has(step)) + [mistaken]

        // If it's still blocked by something else, the prediction doesn't show this mistake.
        if edits.is_blocked(believed) and effect is not :blocks { continue }

        // To leave out a blocker that another chain of cascades still leads to is a second mistake.
        missed = drawn.steps.filter(step => {
          effect is :blocks
            and step.effect is :blocks
            and not believed.has(step)
            and step.cause is :link(link)
            and chains_to(drawn, link.target).any(chain => not chain.has(real.row))
        })

        blamed = kinds_of(lost + missed + [real])
        expect drawn.wrong_kinds(predictions.actual_effects(believed)) == blamed
      }
    }
  }
}

test "a wrong blocker counts against its kind, and against `block` if I miss a real one" (
  seed: Int,
) {
  var rng = random.new(seed)
  for drawn in draw_edits(edit rng) {
    blockers = drawn.steps.filter(step => step.effect is :blocks)
    for (guess, kind) in idle_links(drawn, :blocks) {
      expect drawn.wrong_kinds(blockers.map(effect_of) + [guess]) == Set.of([kind])
      expect drawn.wrong_kinds([guess]) == kinds_of(blockers).union(Set.of([kind]))
    }
  }
}

test "if my one mistake is to expect an edit to travel up a link, it counts against each such link" (
  seed: Int,
) {
  var rng = random.new(seed)
  for drawn in draw_edits(edit rng) {
    moved =
      drawn.rows.filter(row => drawn.changes().any(real => moves(real) and real.row() == row.id))
    without = drawn.wrong_kinds(drawn.changes())
    for above in drawn.rows {
      guess = if drawn.change is :delete(_) { deletion_of(above) } else { rekeying_of(above) }
      kinds = moved.flat_map(row => links_between(row, above)).map(link => drawn.kind_of(link))
      if kinds.is_empty() or drawn.own_steps().any(step => is_same_place(guess, effect_of(step))) {
        continue
      }

      expect (guess, drawn.wrong_kinds(drawn.changes() + [guess]))
        == (guess, Set.of(kinds).union(without))
    }
  }
}

test "if my one mistake is to expect a link to change when it doesn't, it counts against its kind" (
  seed: Int,
) {
  var rng = random.new(seed)
  for drawn in draw_edits(edit rng) {
    if edits.is_blocked(drawn.steps) { continue }
    for (guess, kind) in idle_links(drawn, :emptied) + idle_links(drawn, :updated) {
      if cascade_into(drawn, guess) is not none { continue }  // That's two mistakes, as below.
      backward = kinds_read_backward(drawn, guess)
      blamed = Set.of(if backward.is_empty() { [kind] } else { backward })
      expect (guess, drawn.wrong_kinds(drawn.changes()[1..] + [guess])) == (guess, blamed)
    }
  }
}

test "missing a cascade only excuses what its row's other links would have done without it" (
  seed: Int,
) {
  var rng = random.new(seed)
  for drawn in draw_edits(edit rng) {
    if edits.is_blocked(drawn.steps) { continue }
    for (guess, kind) in idle_links(drawn, :emptied) + idle_links(drawn, :updated) {
      missed = cascade_into(drawn, guess) else continue
      would_happen = loses_target(drawn, guess) and kind is :set_null and guess.effect is :emptied
      blamed: List<Action> = if would_happen { [:cascade] } else { [:cascade, kind] }

      // The links behind it still act if I expect its row to get another key.
      others = if moves(guess) {
        drawn.steps.filter(step => step != missed)
      } else {
        drawn.without(missed)
      }

      prediction = others.map(effect_of) + [guess]
      expect (guess, drawn.wrong_kinds(prediction)) == (guess, Set.of(blamed))
    }
  }
}

// ## Many mistakes, in drawn exercises

// Starts from what the edit does, and drops, alters and makes up some of its effects.
fn Drawn.draw_prediction(self, edit rng: random.Rng) -> List<RowEffect> {
  expects_block = rng.chance(0.3)
  choices = edits.Effect.all.filter(effect => (effect is :blocks) == expects_block)
  var guesses = @steps.map(effect_of).filter(real => choices.has(real.effect) and rng.chance(0.8))
  for _ in 0..rng.below(4) {
    row = if rng.chance(0.5) {
      @steps[rng.below(@steps.size)].row
    } else {
      @rows[rng.below(@rows.size)].id
    }

    effect = choices[rng.below(choices.size)]
    column: Name? = if effect is :deleted { none } else { @rows[0].cells[rng.below(3)].column }
    guess = RowEffect { table: row.table, key: row.key, column, effect }
    guesses.retain(other => not is_same_place(other, guess))
    guesses.push(guess)
  }

  rng.shuffle(edit guesses)
  guesses
}

// Expects so many rows to go, or to get another key, that they often form cycles.
fn Drawn.draw_runaway(self, edit rng: random.Rng) -> List<RowEffect> {
  deletions = [0.0, 0.5, 1.0][rng.below(3)]
  @rows
    .filter(_ => rng.chance(0.7))
    .map(row => if rng.chance(deletions) { deletion_of(row) } else { rekeying_of(row) })
}

// Names a blocker in some of the rows that the edit touches, rightly or not.
fn Drawn.draw_blockers(self, edit rng: random.Rng) -> List<RowEffect> {
  @rows.filter(row => @touches(row) and rng.chance(0.3)).map(row => RowEffect {
    table: row.id.table,
    key: row.id.key,
    column: row.cells[rng.below(row.cells.size)].column,
    effect: :blocks,
  })
}

test "mistakes that would each count alone never all excuse each other" (seed: Int) {
  var rng = random.new(seed)
  for drawn in draw_edits(edit rng, linked_keys: 0.7) {
    right = drawn.changes()
    if not drawn.wrong_kinds(right).is_empty() { continue }

    mistakes = drawn.draw_runaway(edit rng).filter(guess => {
      not right.any(real => is_same_place(real, guess))
        and not drawn.wrong_kinds(right + [guess]).is_empty()
    })

    if mistakes.is_empty() { continue }

    // They began somewhere, and that one counts in full.
    together = drawn.wrong_kinds(right + mistakes)
    expect mistakes.any(guess => together.has_all(drawn.wrong_kinds(right + [guess])))
  }
}

test "among other blockers, naming a key that's taken never changes my verdicts" (seed: Int) {
  var rng = random.new(seed)
  for drawn in draw_edits(edit rng, linked_keys: 0.7) {
    taken = effect_of(drawn.steps.first_where(step => step.cause is :key_taken) else continue)
    others = drawn.draw_blockers(edit rng).filter(guess => guess != taken)
    if others.is_empty() { continue }
    expect drawn.verdicts(others + [taken]) == drawn.verdicts(others)
  }
}

// Makes the same edit with the rows in another order, even across tables, and their cells too.
fn Drawn.shuffled(self, edit rng: random.Rng) -> Drawn {
  var before = copy @rows
  rng.shuffle(edit before)
  for edit row in before { rng.shuffle(edit row.cells) }

  var lab = copy before
  Drawn { rows: before, change: @change, steps: edits.apply(edit lab, @change) }
}

test "the order of an exercise's tables, columns and rows never changes my verdicts" (seed: Int) {
  var rng = random.new(seed)
  for drawn in draw_edits(edit rng) + draw_tangled_edits(edit rng) {
    shuffled = drawn.shuffled(edit rng)
    mixed = drawn.draw_prediction(edit rng)
    for prediction in [mixed, drawn.draw_runaway(edit rng), drawn.draw_blockers(edit rng)] {
      expect shuffled.verdicts(prediction) == drawn.verdicts(prediction)
    }
  }
}

// ## Against the model

fn verdict_on(action: Action, found: [Verdict]) -> Bool? {
  found.first_where(verdict => verdict.action == action)?.is_right
}

test "rows that I expect to go, and that are left alone, count against just the kinds to blame" (
  seed: Int,
) {
  var rng = random.new(seed)
  for drawn in draw_edits(edit rng) {
    // Each other row is predicted to go, or to change as it does, or is overlooked.
    expected = drawn.rows.filter(_ => rng.chance(0.3))
    survivors = expected.filter(row => not drawn.touches(row))
    rest = expected.filter(row => drawn.touches(row)).map(deletion_of) + drawn.changes()
      .filter(effect => not expected.any(row => row.id == effect.row()) and rng.chance(0.9))

    blamed = survivors.flat_map(row => kinds_to_blame(drawn, row, expected))
    without = drawn.verdicts(rest)
    found = drawn.verdicts(rest + survivors.map(deletion_of))
    for action in Action.all {
      is_right: Bool? = if blamed.has(action) { false } else { verdict_on(action, without) }
      expect verdict_on(action, found) == is_right
    }
  }
}

test "any mix of mistakes gets the verdicts that a model of the rules gives" (seed: Int) {
  var rng = random.new(seed)
  for drawn in draw_edits(edit rng) {
    prediction = drawn.draw_prediction(edit rng)
    expect drawn.verdicts(prediction) == modeled_verdicts(drawn, prediction)
  }
}

test "cycles of mistakes, with a cause or without, get the verdicts that the model gives" (
  seed: Int,
) {
  var rng = random.new(seed)
  for drawn in draw_edits(edit rng, linked_keys: 0.7) {
    guesses = drawn.draw_runaway(edit rng)
    prediction =
      guesses + drawn.changes().filter(real => not guesses.any(guess => is_same_place(real, guess)))
    expect drawn.verdicts(prediction) == modeled_verdicts(drawn, prediction)
  }
}

test "blockers that I name among the cascades get the verdicts that the model gives" (seed: Int) {
  var rng = random.new(seed)
  for drawn in draw_tangled_edits(edit rng) {
    prediction = drawn.draw_blockers(edit rng)
    expect drawn.verdicts(prediction) == modeled_verdicts(drawn, prediction)
  }
}
