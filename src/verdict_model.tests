// A slow model of the rules for verdicts in NOTES.md, for drawn exercises. It shares no helper with
// diagnosis.stet, so that the two can't share a mistake.
import ./diagnosis { Event, Verdict }
import ./draws { Drawn }
import ./edits { Step }
import ./predictions { RowEffect, effect_of }
import ./rows { Action, Link, Row, RowId }

pub fn modeled_verdicts(drawn: Drawn, prediction: [RowEffect]) -> List<Verdict> {
  idle = idle_links_named(drawn, prediction)
  rest = prediction.filter(guess => not idle.any(((other, _)) => other == guess))
  blamed = prediction.flat_map(guess => kinds_read_backward(drawn, guess))
    + idle
      .filter(((guess, kind)) => idle_link_counts(drawn, guess, kind, prediction))
      .map(((_, kind)) => kind)
    + kinds_behind_deletions(drawn, prediction)
  judged = judge_acting_links(drawn, prediction, rest) + blamed.map(kind => (kind, false))

  event: Event = if drawn.change is :delete(_) { :delete } else { :key_change }
  Action.all
    .filter(action => judged.has((action, true)) or judged.has((action, false)))
    .map(action => Verdict { event, action, is_right: not judged.has((action, false)) })
}

fn expected_to_move(drawn: Drawn, prediction: [RowEffect]) -> List<RowId> {
  prediction.filter(moves).map(guess => guess.row()) + [drawn.change.row()]
}

// ## Links that act (rules 2, 4a and 4b)

// Returns a kind, and whether it was right, for each link that can be judged. `rest` is the
// prediction without its entries for idle links.
fn judge_acting_links(
  drawn: Drawn,
  prediction: [RowEffect],
  rest: [RowEffect],
) -> List<(Action, Bool)> {
  var judged = List<(Action, Bool)>()
  for step in drawn.steps {
    :link(link) = step.cause else continue
    if rest.any(guess => is_same_place(guess, effect_of(step))) {
      judged.push((link.action, prediction.has(effect_of(step))))
    } else if prediction.any(guess => guess.effect is :blocks) {
      if step.effect is :blocks and not stops_every_chain(drawn, link.target, rest) {
        judged.push((:block, false))
      }
    } else if expected_to_move(drawn, prediction).has(link.target) {
      judged.push((link.action, false))
    }
  }

  judged
}

fn stops_every_chain(drawn: Drawn, target: RowId, blockers: [RowEffect]) -> Bool {
  stops = drawn.steps[1..]
    .filter(cause => moves(effect_of(cause)))
    .filter(cause => blockers.any(guess => is_same_place(guess, effect_of(cause))))
  chains_to(drawn, target).all(chain => stops.any(stop => chain.has(stop.row)))
}

// ## Keys that are read backward (rule 3)

// Returns the kinds of the links that point at the guess's row from those that get the new key, if
// it expects that key to change, and nothing acts on it.
pub fn kinds_read_backward(drawn: Drawn, guess: RowEffect) -> List<Action> {
  if drawn.change is :delete(_)
      or drawn.own_steps().any(step => is_same_place(guess, effect_of(step))) {
    return []
  }

  above = drawn.rows.first_where(row => rekeying_of(row) == guess) else return []
  drawn.rows
    .filter(row => drawn.changes().has(rekeying_of(row)))
    .flat_map(row => links_between(row, above))
    .map(link => link.on_key_change)
}

// ## Links that do nothing (rules 4c, 4d, 5 and 6)

fn idle_links_named(drawn: Drawn, prediction: [RowEffect]) -> List<(RowEffect, Action)> {
  [edits.Effect.updated, :emptied, :blocks]
    .flat_map(effect => idle_links(drawn, effect))
    .filter(((guess, _)) => prediction.has(guess))
}

// Returns a guess that each link has this effect, with the link's kind, for those that do nothing.
pub fn idle_links(drawn: Drawn, effect: edits.Effect) -> List<(RowEffect, Action)> {
  (real, acted) = (drawn.steps.map(effect_of), drawn.own_steps())
  var found = List<(RowEffect, Action)>()
  for row in drawn.rows {
    for cell in row.cells {
      guess = RowEffect { table: row.id.table, key: row.id.key, column: cell.column, effect }
      if real.has(guess) { continue }
      if acted[1..].any(step => step.row == row.id and step.column == cell.column) { continue }
      kind = drawn.kind_of(cell.link else continue)
      deletes_its_row =
        kind is :cascade and row.id != drawn.change.row() and loses_target(drawn, guess)
      if not deletes_its_row { found.push((guess, kind)) }
    }
  }

  found
}

// Returns whether the guess names a link to a row that the edit deletes, or would.
pub fn loses_target(drawn: Drawn, guess: RowEffect) -> Bool {
  row = drawn.rows.first_where(row => row.id == guess.row()) else panic("it's one of the rows")
  row.cells.any(
    cell => cell.column == guess.column and drawn.steps.any(step => {
      step.effect is :deleted and cell.link?.table == step.row.table and cell.value == step.row.key
    })
  )
}

// Returns the step in which a cascade deletes the guess's row.
pub fn cascade_into(drawn: Drawn, guess: RowEffect) -> Step? {
  drawn.steps[1..].first_where(step => step.effect is :deleted and step.row == guess.row())
}

fn idle_link_counts(drawn: Drawn, guess: RowEffect, kind: Action, prediction: [RowEffect]) -> Bool {
  if not kinds_read_backward(drawn, guess).is_empty() { return false }
  if would_have_been_emptied(drawn, guess, kind) { return false }

  row = drawn.rows.first_where(row => row.id == guess.row()) else panic("it's one of the rows")
  cell = Row { id: row.id, cells: row.cells.filter(cell => cell.column == guess.column) }
  others = wrongly_moved(drawn, prediction).filter(other => other != row or guess.column != "id")
  is_in_ring_without_cause(drawn, cell, prediction)
    or not others.any(other => is_linked(cell, other))
}

fn would_have_been_emptied(drawn: Drawn, guess: RowEffect, kind: Action) -> Bool {
  is_behind_missed_cascade = cascade_into(drawn, guess) is not none and loses_target(drawn, guess)
  is_behind_missed_cascade and kind is :set_null and guess.effect is :emptied
}

fn wrongly_moved(drawn: Drawn, prediction: [RowEffect]) -> List<Row> {
  expected = expected_to_move(drawn, prediction)
  drawn.rows.filter(row => {
    expected.has(row.id) and not drawn.changes().any(real => moves(real) and real.row() == row.id)
  })
}

// `cell` is a row with just the one cell that a guess names.
fn is_in_ring_without_cause(drawn: Drawn, cell: Row, prediction: [RowEffect]) -> Bool {
  wrong_keys = drawn.rows
    .filter(row => prediction.has(rekeying_of(row)) and not drawn.changes().has(rekeying_of(row)))
    .map(row => Row { id: row.id, cells: row.cells.filter(other => other.is_key) })
  ring = cycle_through(cell, wrong_keys)
  ring.size >= 2 and ring.all(key => kinds_read_backward(drawn, rekeying_of(key)).is_empty())
}

// ## Rows that are wrongly expected to go (rules 3, 4e, 5 and 6)

fn kinds_behind_deletions(drawn: Drawn, prediction: [RowEffect]) -> List<Action> {
  expected = drawn.rows.filter(row => prediction.has(deletion_of(row)))
  expected
    .filter(row => not drawn.touches(row))
    .flat_map(survivor => kinds_to_blame(drawn, survivor, expected))
}

// `survivor` is one of the rows that are `expected` to be deleted, and the edit doesn't touch it.
pub fn kinds_to_blame(drawn: Drawn, survivor: Row, expected: [Row]) -> List<Action> {
  deleted = drawn.rows.filter(row => drawn.changes().has(deletion_of(row)))
  backward = deleted.flat_map(row => links_between(row, survivor))
  if not backward.is_empty() { return backward.map(link => link.on_delete) }

  mistaken = expected.filter(row => not deleted.has(row))
  cycle = cycle_through(survivor, mistaken)
  has_cause = cycle.any(member => {
    mistaken.any(row => not cycle.has(row) and is_linked(member, row))
      or drawn.touches(member)
      or deleted.any(row => is_linked(row, member))
  })

  may_be_excused = cycle.size < 2 or has_cause
  if may_be_excused and mistaken.any(row => row != survivor and is_linked(survivor, row)) {
    return []
  }

  survivor.cells
    .filter_map(cell => cell.link)
    .filter(link => drawn.changes().any(effect => {
      effect.table == link.table and (effect.effect is :deleted or effect.column == "id")
    }))
    .map(link => if drawn.change is :delete(_) { link.on_delete } else { link.on_key_change })
}

// ## Effects and links

pub fn deletion_of(row: Row) -> RowEffect {
  RowEffect { table: row.id.table, key: row.id.key, column: none, effect: :deleted }
}

pub fn rekeying_of(row: Row) -> RowEffect {
  RowEffect { table: row.id.table, key: row.id.key, column: "id", effect: :updated }
}

pub fn moves(effect: RowEffect) -> Bool {
  effect.effect is :deleted or (effect.effect is :updated and effect.column == "id")
}

pub fn is_same_place(a: RowEffect, b: RowEffect) -> Bool {
  a.key == b.key
    and a.table == b.table
    and (a.effect is :deleted or b.effect is :deleted or a.column == b.column)
}

pub fn links_between(from: Row, to: Row) -> List<Link> {
  from.cells
    .filter(cell => cell.value == to.id.key)
    .filter_map(cell => cell.link)
    .filter(link => link.table == to.id.table)
}

fn is_linked(from: Row, to: Row) -> Bool { not links_between(from, to).is_empty() }

// Returns the rows that `start` leads to, by one link or more, without leaving `among`.
fn rows_ahead(start: Row, among: [Row]) -> List<Row> {
  var ahead = among.filter(row => is_linked(start, row))
  loop {
    next = among.first_where(row => not ahead.has(row) and ahead.any(from => is_linked(from, row)))
      else return ahead
    ahead.push(next)
  }
}

fn cycle_through(start: Row, among: [Row]) -> List<Row> {
  rows_ahead(start, among).filter(row => rows_ahead(row, among).has(start))
}

// Returns every chain of cascades from the edit to `end` that passes no row twice.
pub fn chains_to(drawn: Drawn, end: RowId, after: [RowId] = []) -> List<List<RowId>> {
  if after.has(end) { return [] }
  chain = [end] + after
  if end == drawn.change.row() { return [chain] }

  row = drawn.rows.first_where(row => row.id == end) else panic("no link dangles")
  carried = Row {
    id: end,
    cells: row.cells.filter(cell => drawn.change is :delete(_) or cell.is_key),
  }

  drawn.rows
    .filter(above => links_between(carried, above).any(link => drawn.kind_of(link) is :cascade))
    .flat_map(above => chains_to(drawn, above.id, chain))
}
