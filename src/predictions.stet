// Compares what a student predicted with what happened.
import json { Json }
import ./edits { Effect, Step }
import ./flaws { Source, flaw }
import ./rows { Name, Row, RowId, Value }

// One thing that happens to a row, which is named by the key that it had before the edit. A
// prediction is a list of these, and so is an outcome.
pub data RowEffect is Json { table: Name, key: Value, column: Name?, effect: Effect }

pub fn RowEffect.row(self) -> RowId { RowId { table: @table, key: @key } }

// Finds effects by the place that they're about.
pub type EffectIndex { by_row: Map<RowId, List<RowEffect>> }

pub fn EffectIndex.new(effects: [RowEffect]) -> EffectIndex {
  EffectIndex { by_row: effects.group_by(effect => effect.row()) }
}

fn EffectIndex.add(edit self, effect: RowEffect) {
  @by_row.get_or_insert(effect.row(), []).push(effect)
}

// Returns an effect on the same cell. A deletion has no column, and covers its whole row.
pub fn EffectIndex.overlapping(self, effect: RowEffect) -> RowEffect? {
  (try @by_row.get(effect.row())).first_where(
    other => effect.column is none or other.column is none or effect.column == other.column
  )
}

pub fn effect_of(step: Step) -> RowEffect {
  RowEffect { table: step.row.table, key: step.row.key, column: step.column, effect: step.effect }
}

pub spec fn reports_deleted(effects: [RowEffect], row: RowId) -> Bool {
  any found in effects {
    found.effect is :deleted and found.table == row.table and found.key == row.key
  }
}

pub spec fn deletes_none_twice(effects: [RowEffect]) -> Bool {
  every at, found in effects {
    if found.effect is :deleted {
      not reports_deleted(effects[..at], RowId { table: found.table, key: found.key })
    }
  }
}

// Returns what really happened, which for a blocked edit is only that some rows blocked it.
pub fn actual_effects(steps: [Step]) -> List<RowEffect> {
  claim every found: RowEffect {
    result.has(found)
      == (edits.has_step(steps, found.effect, found.row(), found.column)
        and (found.effect is :blocks or not edits.is_blocked(steps)))
  }

  if not edits.is_blocked(steps) { return steps.map(effect_of) }
  steps.filter(step => step.effect is :blocks).map(effect_of)
}

// Fails with a Flaw if the prediction contradicts itself or names something that isn't there, so
// that a slip in typing isn't held against the student. It doesn't know the edit, so a refusal
// can't give away the answer.
pub fn validate(prediction: [RowEffect], rows: [Row], source: Source = :own_copy) {
  var earlier = EffectIndex([])
  for at, guess in prediction {
    field = "prediction[{at}]"
    id = guess.row()
    row = rows.first_where(row => row.id == id) else fail flaw(field, source.no_such_row)
    if (guess.effect is :deleted) != (guess.column is none) {
      fail flaw("{field}.column", "must be left out for a deleted row, and given otherwise")
    }

    if guess.column is some(column) and row.cell(column) is none {
      fail flaw("{field}.column", "isn't one of the columns")
    }

    if (guess.effect is :blocks) != (prediction[0].effect is :blocks) {
      fail flaw(field, "mixes blocks with changes, but a blocked edit changes nothing")
    }

    if earlier.overlapping(guess) is not none {
      fail flaw(field, "repeats or contradicts an earlier entry")
    }

    earlier.add(guess)
  }
}

pub data Mark is Json { is_correct: Bool, missed: List<RowEffect>, unexpected: List<RowEffect> }

// `asked` is the effect that the edit itself asks for, which a prediction may leave out.
pub fn mark(prediction: [RowEffect], actual: [RowEffect], asked: RowEffect) -> Mark {
  claim result.is_correct
    == (every guess in prediction { actual.has(guess) }
      and every effect in actual { effect == asked or prediction.has(effect) })

  (predicted, happened) = (Set.of(prediction), Set.of(actual))
  missed = actual.filter(effect => effect != asked and not predicted.has(effect))
  unexpected = prediction.filter(guess => not happened.has(guess))
  Mark { is_correct: missed.is_empty() and unexpected.is_empty(), missed, unexpected }
}
