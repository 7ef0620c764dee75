// Works out which kinds of link a prediction got right or wrong. A mistake counts against the link
// where it began, and not against the links behind that one. The numbered rules, and the words that
// they use, are those under "Verdicts" in NOTES.md.
import graph
import json { Json }
import sql
import ./edits { Edit, Step }
import ./predictions { EffectIndex, RowEffect, effect_of }
import ./rows { Action, Cell, Name, Row, RowId }

pub type Event = delete | key_change
pub Event is Json
pub Event is sql.Row

// A kind of link is an event and an action, such as a delete and `cascade`.
pub data Verdict is Json { event: Event, action: Action, is_right: Bool }

// Returns a verdict for each kind that the edit tested. `rows` are as they were before the edit,
// and the prediction has to be valid for them.
pub fn diagnose(
  change: Edit,
  prediction: [RowEffect],
  steps: [Step],
  rows: [Row],
) -> List<Verdict> {
  trial = Trial(change, steps, rows)
  entries = trial.sort_entries(prediction)
  excuses = Excuses(trial, prediction, entries)

  var findings = Findings {}
  for step in trial.steps {
    :link(reference) = step.cause else continue
    is_right = judge_link(step, reference.target, entries, excuses) else continue
    findings.add(reference.action, is_right)
  }

  for stray in entries.strays {
    for action in trial.blame_stray(stray, excuses) { findings.add(action, is_right: false) }
  }

  findings.verdicts(event_of(change))
}

// Returns whether the student was right about a link that acts, or none if that can't be told. Its
// entry decides (rule 2). Without one, it's either excused (rule 4) or wrong (rule 6).
fn judge_link(step: Step, target: RowId, entries: Entries, excuses: Excuses) -> Bool? {
  effect = effect_of(step)
  if entries.for_acting_links.overlapping(effect) is some(entry) { return entry == effect }
  if excuses.cover_overlooked(step, target) { none } else { false }
}

// Returns the actions that a stray entry counts against, by rules 3, 4 and 6.
fn Trial.blame_stray(self, stray: RowEffect, excuses: Excuses) -> List<Action> {
  backward = @actions_read_backward(stray)
  if not backward.is_empty() { return backward }

  row = row_of(stray, @rows)
  if excuses.cover_stray(stray, row) { [] } else { @actions_expected_to_act(stray, row) }
}

// ## Rules 1 and 2: what's set aside, and which entries are for a link that acts

// What the edit does, or would if it weren't blocked.
type Trial {
  change: Edit,
  rows: [Row],
  taken_key: RowEffect?,
  steps: List<Step>,  // All but the taken key's, since that's no link's doing.
  reached: Set<RowId>,
  reached_tables: Set<Name>,
}

fn Trial.new(change: Edit, all_steps: [Step], rows: [Row]) -> Trial {
  steps = all_steps.filter(step => step.cause is not :key_taken)
  reached = rows_reached(change, steps.map(effect_of), rows)
  Trial {
    change,
    rows,
    taken_key: all_steps.first_where(step => step.cause is :key_taken).map(step => effect_of(step)),
    steps,
    reached_tables: Set.of(reached.map(row => row.table)),
    reached,
  }
}

// A prediction's entries, without any for the edit itself or for a taken key.
type Entries { for_acting_links: EffectIndex, strays: List<RowEffect> }

fn Trial.sort_entries(self, prediction: [RowEffect]) -> Entries {
  the_edit = effect_of(@steps[0])
  acted = EffectIndex(@steps.filter(step => step.cause is not :asked).map(effect_of))

  var for_acting_links = List<RowEffect>(), strays = List<RowEffect>()
  for entry in prediction {
    if entry == the_edit or entry == @taken_key { continue }
    if acted.overlapping(entry) is some(real)
        and not (real.effect is :deleted and @names_idle_link(entry)) {
      for_acting_links.push(entry)
    } else {
      strays.push(entry)
    }
  }

  Entries { for_acting_links: EffectIndex(for_acting_links), strays }
}

// Returns whether an entry about a deleted row names a link that plays no part in deleting it.
fn Trial.names_idle_link(self, entry: RowEffect) -> Bool {
  entry.column is some(column)
    and row_of(entry, @rows).cell(column) is some(cell)
    and cell.link is some(link)
    and not (link.on_delete is :cascade and cell.target() is some(target) and @reached.has(target))
}

// ## Rule 3: links that are read backward

// It's a common mistake to think that an edit travels up a link, and so also deletes the row that
// it points at, or changes that row's key.
fn Trial.actions_read_backward(self, entry: RowEffect) -> List<Action> {
  mirrors_edit = match @change {
    :delete(_) => entry.effect is :deleted
    :key_change(_) => changes_key(entry, @rows)
  }

  if not mirrors_edit { return [] }

  above = entry.row()
  var actions = List<Action>()
  for row in @rows {
    if not @reached.has(row.id) { continue }
    for cell in row.cells {
      if cell.link_to(above) is some(link) { actions.push(@change.action_of(link)) }
    }
  }

  actions
}

// ## Rule 4: mistakes that follow from another

type Excuses {
  trial: read Trial,
  expected: Set<RowId>,      // The rows that the edit would reach, if the prediction were right.
  unstopped: Set<RowId>?,    // For a list of blockers, the reached rows that they don't shield.
  uncaused: Set<RowEffect>,  // The wrong deletions and wrong keys that follow from nothing else.
}

fn Excuses.new(trial: Trial, prediction: [RowEffect], entries: Entries) -> Excuses {
  lists_blockers = prediction.any(entry => entry.effect is :blocks)
  Excuses {
    trial,
    expected: rows_reached(trial.change, prediction, trial.rows),
    unstopped: if lists_blockers {
      trial.rows_reached_despite(entries.for_acting_links)
    } else {
      none
    },
    uncaused: trial.uncaused_mistakes(prediction),
  }
}

fn Excuses.cover_overlooked(self, step: Step, target: RowId) -> Bool {
  match @unstopped {
    none => not @expected.has(target)                                           // Rule 4a.
    some(unstopped) => step.effect is not :blocks or not unstopped.has(target)  // Rule 4b.
  }
}

fn Excuses.cover_stray(self, stray: RowEffect, row: Row) -> Bool {
  cell = cell_of(stray, row) else return not @uncaused.has(stray)  // Rule 4e.
  @follows_from_missed_cascade(stray, cell) or @follows_from_wrong_target(stray, cell)
}

// Rule 4c: the link would have been emptied, but for a cascade into its own row.
fn Excuses.follows_from_missed_cascade(self, stray: RowEffect, cell: Cell) -> Bool {
  stray.effect is :emptied
    and cell.link?.on_delete == Action.set_null
    and stray.row() != @trial.change.row()
    and cell.target() is some(target)
    and @trial.reached.has(target)
}

// Rule 4d: the link's target is wrongly expected to go, or to get another key. In a ring of keys
// that's true of them all, so the ring needs a cause.
fn Excuses.follows_from_wrong_target(self, stray: RowEffect, cell: Cell) -> Bool {
  cell.target() is some(target)
    and @expected.has(target)
    and not @trial.reached.has(target)
    and not @uncaused.has(stray)
}

// Returns the rows that the edit would still reach, if each cascade that's named as a blocker kept
// it out of that row. The steps only have one chain to each row, so this follows the links again.
fn Trial.rows_reached_despite(self, blockers: EffectIndex) -> Set<RowId> {
  stopped = Set.of(
    @steps.map(effect_of)
      .filter(effect => blockers.overlapping(effect) is not none and reaches_row(effect, @rows))
      .map(effect => effect.row())
  )

  graph.reachable([@change.row()], target => {
    @rows
      .filter(row => edits.cascade_to(target, row, @change) is not none and not stopped.has(row.id))
      .map(row => row.id)
  })
}

// ## Rule 5: cycles of mistakes

// Returns the wrong deletions and wrong keys that nothing else accounts for. Those that all lead to
// each other are taken together, so that a cycle can't excuse itself. Any other is a group of one.
fn Trial.uncaused_mistakes(self, prediction: [RowEffect]) -> Set<RowEffect> {
  real = Set.of(@steps.map(effect_of))
  touched = Set.of(@steps.map(step => step.row))
  mistakes = prediction.filter(entry => not real.has(entry) and reaches_row(entry, @rows))

  causes = possible_causes(mistakes, @rows)
  edges = mistakes.flat_map(mistake => causes[mistake].map(cause => (mistake, cause)))

  var uncaused = Set<RowEffect>()
  for group in graph.strongly_connected_components(mistakes, edges) {
    members = Set.of(group)

    // To delete a touched row is to misread a link that acts on it, or else the edit itself.
    has_cause = group.any(mistake => {
      not causes[mistake].all(cause => members.has(cause))
        or (mistake.effect is :deleted and touched.has(mistake.row()))
        or not @actions_read_backward(mistake).is_empty()
    })

    if not has_cause { uncaused.add_all(members) }
  }

  uncaused
}

// Returns the mistakes that each one could follow from. A deletion can follow from that of any row
// that it points at, and a new key from either mistake about the row that the key points at.
fn possible_causes(mistakes: [RowEffect], rows: [Row]) -> Map<RowEffect, List<RowEffect>> {
  by_row = Map.of(mistakes, mistake => (mistake.row(), mistake))
  Map.of(mistakes, mistake => {
    causes = row_of(mistake, rows).cells.filter_map(cell => {
      other = try by_row.get(try cell.target())
      can_follow = if mistake.effect is :deleted { other.effect is :deleted } else { cell.is_key }
      if can_follow { some(other) } else { none }
    })

    (mistake, causes)
  })
}

// ## Rule 6: what a stray entry counts against

// Returns the actions of the links that the student must have expected to act.
fn Trial.actions_expected_to_act(self, stray: RowEffect, row: Row) -> List<Action> {
  if cell_of(stray, row) is some(cell) { return [@change.action_of(cell.link else return [])] }

  row.cells
    .filter_map(cell => cell.link)
    .filter(link => @reached_tables.has(link.table))
    .map(link => @change.action_of(link))
}

// ## Rule 7: one verdict for each kind

type Findings { right: Set<Action> = Set(), wrong: Set<Action> = Set() }

fn Findings.add(edit self, action: Action, is_right: Bool) {
  if is_right { @right.add(action) } else { @wrong.add(action) }
}

fn Findings.verdicts(self, event: Event) -> List<Verdict> {
  Action.all
    .filter(action => @right.has(action) or @wrong.has(action))
    .map(action => Verdict { event, action, is_right: not @wrong.has(action) })
}

table event_of(change: Edit) -> Event {
  :delete(_)     => :delete
  :key_change(_) => :key_change
}

// ## Effects and their rows

// Returns the rows that are deleted, or get another key, if the edit has these effects.
fn rows_reached(change: Edit, effects: [RowEffect], rows: [Row]) -> Set<RowId> {
  var reached = Set.of([change.row()])
  for effect in effects {
    if reaches_row(effect, rows) { reached.add(effect.row()) }
  }

  reached
}

fn reaches_row(effect: RowEffect, rows: [Row]) -> Bool {
  effect.effect is :deleted or changes_key(effect, rows)
}

fn changes_key(effect: RowEffect, rows: [Row]) -> Bool {
  effect.effect is :updated and effect.column == row_of(effect, rows).key_column()
}

fn row_of(effect: RowEffect, rows: [Row]) -> read Row {
  id = effect.row()
  rows.first_where(row => row.id == id) else panic("steps and valid predictions name real rows")
}

// Returns none for a deletion, which names no column.
fn cell_of(entry: RowEffect, row: Row) -> read Cell? {
  row.cell(try entry.column) else panic("a valid prediction names real columns")
}
