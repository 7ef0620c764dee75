// Works out which kinds of link a prediction got right or wrong. A mistake counts against the link
// where it began, and not against the links behind that one.
import json { Json }
import sql
import ./edits { Edit, Step }
import ./predictions { EffectIndex, RowEffect, effect_of }
import ./rows { Action, Row, RowId }

pub type Event = delete | key_change
pub Event is Json
pub Event is sql.Row

// A kind of link is an event and an action, such as a delete and `cascade`.
pub data Verdict is Json { event: Event, action: Action, is_right: Bool }

// Returns a verdict for each kind that the edit tested, which is right only if every link of that
// kind was. `rows` are as they were before the edit, and the prediction has to be valid for them.
pub fn diagnose(
  change: Edit,
  prediction: [RowEffect],
  steps: [Step],
  rows: [Row],
) -> List<Verdict> {
  // A key that's taken stops the edit before any link can act.
  if steps.any(step => step.cause is :key_taken) { return [] }

  trial = Trial {
    change,
    guesses: EffectIndex(prediction),
    expects_block: prediction.any(guess => guess.effect is :blocks),
    steps,
    rows,
    foreseen: foreseen_rows(change, prediction, rows),
  }

  var right = Set<Action>(), wrong = Set<Action>()
  for step in steps {
    :link(reference) = step.cause else continue
    is_right = trial.judge(step, reference.target) else continue
    if is_right { right.add(reference.action) } else { wrong.add(reference.action) }
  }

  explained = EffectIndex(steps.filter(step => step.cause is not :asked).map(effect_of))
  for guess in prediction {
    if guess == effect_of(steps[0]) or explained.overlapping(guess) is not none { continue }
    wrong.extend(trial.actions_behind(guess))
  }

  Action.all
    .filter(action => right.has(action) or wrong.has(action))
    .map(action => Verdict { event: event_of(change), action, is_right: not wrong.has(action) })
}

table event_of(change: Edit) -> Event {
  :delete(_)     => :delete
  :key_change(_) => :key_change
}

// A prediction, beside the edit that put it to the test.
type Trial {
  change: Edit,
  guesses: EffectIndex,
  expects_block: Bool,
  steps: [Step],
  rows: [Row],
  foreseen: Set<RowId>,
}

// Returns the rows that the student expected to be deleted, or to get another key.
fn foreseen_rows(change: Edit, prediction: [RowEffect], rows: [Row]) -> Set<RowId> {
  var foreseen = Set.of([change.row()])
  for guess in prediction {
    is_rekeyed = guess.effect is :updated and guess.column == row_of(guess, rows).key_column()
    if guess.effect is :deleted or is_rekeyed { foreseen.add(guess.row()) }
  }

  foreseen
}

fn row_of(guess: RowEffect, rows: [Row]) -> read Row {
  id = guess.row()
  rows.first_where(row => row.id == id) else panic("a valid prediction names real rows")
}

// Returns whether the student was right about a link that acted, or none if that can't be told.
fn Trial.judge(self, step: Step, target: RowId) -> Bool? {
  effect = effect_of(step)
  if @guesses.overlapping(effect) is some(guess) { return guess == effect }

  // A student who expects a block only lists what blocks.
  should_be_listed = if @expects_block {
    step.effect is :blocks and not @expects_stop_before(target)
  } else {
    @foreseen.has(target)
  }

  if should_be_listed { false } else { none }
}

// Returns whether the student named a blocker in one of the cascades that lead to this row.
fn Trial.expects_stop_before(self, reached: RowId) -> Bool {
  var row = reached
  loop {
    step = @steps.first_where(step => step.row == row) else panic("each cause has a step")
    :link(reference) = step.cause else return false
    if @guesses.overlapping(effect_of(step)) is not none { return true }
    row = reference.target
  }
}

// Returns the actions of the links that the student must have expected to act, to guess this about
// a place where none did.
fn Trial.actions_behind(self, guess: RowEffect) -> List<Action> {
  column = guess.column else return @actions_read_backward(guess.row())
  cell = row_of(guess, @rows).cell(column) else panic("a valid prediction names real columns")
  link = cell.link else return []
  follows_from_mistake =
    cell.target() is some(target) and @foreseen.has(target) and target != @change.row()
  if follows_from_mistake { [] } else { [@change.action_of(link)] }
}

// It's a common mistake to think that deleting a row also deletes the one that it points at.
fn Trial.actions_read_backward(self, survivor: RowId) -> List<Action> {
  deleted = Set.of(@steps.filter(step => step.effect is :deleted).map(step => step.row))
  var actions = List<Action>()
  for row in @rows {
    if not deleted.has(row.id) { continue }
    for cell in row.cells {
      if cell.link_to(survivor) is some(link) { actions.push(@change.action_of(link)) }
    }
  }

  actions
}
