// Works out which kinds of link a prediction got right or wrong. A mistake counts against the link
// where it began, and not against the links behind that one.
import graph
import json { Json }
import sql
import ./edits { Edit, Step }
import ./predictions { EffectIndex, RowEffect, effect_of }
import ./rows { Action, Name, Row, RowId }

pub type Event = delete | key_change
pub Event is Json
pub Event is sql.Row

// A kind of link is an event and an action, such as a delete and `cascade`.
pub data Verdict is Json { event: Event, action: Action, is_right: Bool }

// Returns a verdict for each kind that the edit tested, which is right only if every link of that
// kind was. `rows` are as they were before the edit, and the prediction has to be valid for them.
pub fn diagnose(
  change: Edit,
  prediction: [RowEffect],
  all_steps: [Step],
  rows: [Row],
) -> List<Verdict> {
  // A key that's taken is no link's doing, even if its cell is a link, and doesn't touch its row.
  taken_key = all_steps.first_where(step => step.cause is :key_taken).map(step => effect_of(step))
  steps = all_steps.filter(step => step.cause is not :key_taken)

  reached = rows_reached(change, steps.map(effect_of), rows)
  acted = EffectIndex(steps.filter(step => step.cause is not :asked).map(effect_of))

  // A guess is unfounded if it's about a place where no link acted.
  var founded = List<RowEffect>(), unfounded = List<RowEffect>()
  for guess in prediction {
    if guess == effect_of(steps[0]) or guess == taken_key { continue }
    if acted.overlapping(guess) is some(real)
        and not (real.effect is :deleted and names_idle_link(guess, reached, rows)) {
      founded.push(guess)
    } else {
      unfounded.push(guess)
    }
  }

  guesses = EffectIndex(founded)
  expects_block = prediction.any(guess => guess.effect is :blocks)
  foreseen = if expects_block {
    rows_reached_despite(guesses, change, steps, rows)
  } else {
    rows_reached(change, prediction, rows)
  }

  trial = Trial {
    change,
    guesses,
    expects_block,
    steps,
    rows,
    foreseen,
    reached_tables: Set.of(reached.map(row => row.table)),
    reached,
  }

  var right = Set<Action>(), wrong = Set<Action>()
  for step in steps {
    :link(reference) = step.cause else continue
    is_right = trial.judge(step, reference.target) else continue
    if is_right { right.add(reference.action) } else { wrong.add(reference.action) }
  }

  uncaused = trial.uncaused_mistakes(prediction)
  for guess in unfounded { wrong.extend(trial.actions_behind(guess, uncaused)) }

  Action.all
    .filter(action => right.has(action) or wrong.has(action))
    .map(action => Verdict { event: event_of(change), action, is_right: not wrong.has(action) })
}

table event_of(change: Edit) -> Event {
  :delete(_)     => :delete
  :key_change(_) => :key_change
}

// A prediction, beside the edit that put it to the test.
type Trial {
  change: Edit,
  guesses: EffectIndex,  // Those about a place where a link acted.
  expects_block: Bool,
  steps: [Step],
  rows: [Row],
  foreseen: Set<RowId>,  // The rows that the student expected the edit to reach.
  reached: Set<RowId>,   // The rows that the edit deletes or gives another key, or would.
  reached_tables: Set<Name>,
}

// Returns the rows that are deleted, or get another key, if the edit has these effects.
fn rows_reached(change: Edit, effects: [RowEffect], rows: [Row]) -> Set<RowId> {
  var reached = Set.of([change.row()])
  for effect in effects {
    if reaches_row(effect, rows) { reached.add(effect.row()) }
  }

  reached
}

// Returns the rows that the edit would still reach, if each cascade that's named as a blocker kept
// it out of that row. The steps only have one chain to each row, so this follows the links again.
fn rows_reached_despite(
  blockers: EffectIndex,
  change: Edit,
  steps: [Step],
  rows: [Row],
) -> Set<RowId> {
  stopped = Set.of(
    steps.map(effect_of)
      .filter(effect => blockers.overlapping(effect) is not none and reaches_row(effect, rows))
      .map(effect => effect.row())
  )

  graph.reachable([change.row()], target => {
    rows
      .filter(row => edits.cascade_to(target, row, change) is not none and not stopped.has(row.id))
      .map(row => row.id)
  })
}

fn reaches_row(effect: RowEffect, rows: [Row]) -> Bool {
  effect.effect is :deleted or changes_key(effect, rows)
}

fn changes_key(effect: RowEffect, rows: [Row]) -> Bool {
  effect.effect is :updated and effect.column == row_of(effect, rows).key_column()
}

fn row_of(effect: RowEffect, rows: [Row]) -> read Row {
  id = effect.row()
  rows.first_where(row => row.id == id) else panic("steps and valid predictions name real rows")
}

// Returns whether a guess about a deleted row names a link that plays no part in deleting it.
fn names_idle_link(guess: RowEffect, deleted: Set<RowId>, rows: [Row]) -> Bool {
  guess.column is some(column)
    and row_of(guess, rows).cell(column) is some(cell)
    and cell.link is some(link)
    and not (link.on_delete is :cascade and cell.target() is some(target) and deleted.has(target))
}

// Returns whether the student was right about a link that acted, or none if that can't be told.
fn Trial.judge(self, step: Step, target: RowId) -> Bool? {
  effect = effect_of(step)
  if @guesses.overlapping(effect) is some(guess) { return guess == effect }

  // A student who expects a block only lists what blocks.
  should_be_listed = @foreseen.has(target) and (step.effect is :blocks or not @expects_block)
  if should_be_listed { false } else { none }
}

// Returns the wrong deletions and wrong keys that nothing else accounts for. Those that all lead to
// each other are taken together, so that a cycle can't excuse itself.
fn Trial.uncaused_mistakes(self, prediction: [RowEffect]) -> Set<RowEffect> {
  real = Set.of(@steps.map(effect_of))
  touched = Set.of(@steps.map(step => step.row))
  mistakes = prediction.filter(guess => not real.has(guess) and reaches_row(guess, @rows))

  excuses = possible_excuses(mistakes, @rows)
  edges = mistakes.flat_map(mistake => excuses[mistake].map(excuse => (mistake, excuse)))

  var uncaused = Set<RowEffect>()
  for group in graph.strongly_connected_components(mistakes, edges) {
    members = Set.of(group)

    // To delete a touched row is to misread a link that acts on it, or else the edit itself.
    has_cause = group.any(mistake => {
      not excuses[mistake].all(excuse => members.has(excuse))
        or (mistake.effect is :deleted and touched.has(mistake.row()))
        or not @actions_read_backward(mistake).is_empty()
    })

    if not has_cause { uncaused.add_all(members) }
  }

  uncaused
}

// Returns the mistakes that each one could follow from. A deletion can follow from that of any row
// that it points at, and a new key from either mistake about the row that the key points at.
fn possible_excuses(mistakes: [RowEffect], rows: [Row]) -> Map<RowEffect, List<RowEffect>> {
  by_row = Map.of(mistakes, mistake => (mistake.row(), mistake))
  Map.of(mistakes, mistake => {
    excuses = row_of(mistake, rows).cells.filter_map(cell => {
      other = try by_row.get(try cell.target())
      can_follow = if mistake.effect is :deleted { other.effect is :deleted } else { cell.is_key }
      if can_follow { some(other) } else { none }
    })

    (mistake, excuses)
  })
}

// Returns the actions of the links that the student must have expected to act, to guess this about
// a place where none did.
fn Trial.actions_behind(self, guess: RowEffect, uncaused: Set<RowEffect>) -> List<Action> {
  backward = @actions_read_backward(guess)
  if not backward.is_empty() { return backward }

  row = row_of(guess, @rows)
  column = guess.column else {
    return if uncaused.has(guess) { @actions_behind_deletion(row) } else { [] }
  }

  cell = row.cell(column) else panic("a valid prediction names real columns")
  link = cell.link else return []

  // This link would have been emptied, but for a cascade into its own row that the student missed.
  follows_from_missed_cascade = guess.effect is :emptied
    and link.on_delete is :set_null
    and row.id != @change.row()
    and cell.target() is some(target)
    and @reached.has(target)
  if follows_from_missed_cascade { return [] }

  follows_from_mistake = cell.target() is some(target)
    and @foreseen.has(target)
    and not @reached.has(target)
    and not uncaused.has(guess)
  if follows_from_mistake { [] } else { [@change.action_of(link)] }
}

// Does the same for a row that was expected to be deleted, with no cause.
fn Trial.actions_behind_deletion(self, survivor: Row) -> List<Action> {
  survivor.cells
    .filter_map(cell => cell.link)
    .filter(link => @reached_tables.has(link.table))
    .map(link => @change.action_of(link))
}

// It's a common mistake to think that an edit travels up a link, and so also deletes the row that
// it points at, or changes that row's key.
fn Trial.actions_read_backward(self, guess: RowEffect) -> List<Action> {
  mirrors_edit = match @change {
    :delete(_) => guess.effect is :deleted
    :key_change(_) => changes_key(guess, @rows)
  }

  if not mirrors_edit { return [] }

  above = guess.row()
  var actions = List<Action>()
  for row in @rows {
    if not @reached.has(row.id) { continue }
    for cell in row.cells {
      if cell.link_to(above) is some(link) { actions.push(@change.action_of(link)) }
    }
  }

  actions
}
