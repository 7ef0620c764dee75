// Compares what a student predicted with what happened.
import json { Json }
import ./edits { Effect, Step }
import ./flaws { flaw }
import ./rows { Name, Row, RowId, Value }

// One thing that happens to a row, which is named by the key that it had before the edit. A
// prediction is a list of these, and so is an outcome.
pub data RowEffect is Json { table: Name, key: Value, column: Name?, effect: Effect }

pub fn RowEffect.row(self) -> RowId { RowId { table: @table, key: @key } }

// A deletion has no column, and covers its whole row.
pub fn RowEffect.overlaps(self, other: RowEffect) -> Bool {
  @key == other.key
    and @table == other.table
    and (@column is none or other.column is none or @column == other.column)
}

pub fn effect_of(step: Step) -> RowEffect {
  RowEffect { table: step.row.table, key: step.row.key, column: step.column, effect: step.effect }
}

// Returns what really happened, which for a blocked edit is only that some rows blocked it.
pub fn actual_effects(steps: [Step]) -> List<RowEffect> {
  if not edits.is_blocked(steps) { return steps.map(effect_of) }
  steps.filter(step => step.effect is :blocks).map(effect_of)
}

// Fails with a Flaw if the prediction contradicts itself or names something that isn't there, so
// that a slip in typing isn't held against the student. It doesn't know the edit, so a refusal
// can't give away the answer.
pub fn validate(prediction: [RowEffect], rows: [Row]) {
  for at, guess in prediction {
    field = "prediction[{at}]"
    id = guess.row()
    row = rows.first_where(row => row.id == id) else fail flaw(field, "names no row of your copy")
    if (guess.effect is :deleted) != (guess.column is none) {
      fail flaw("{field}.column", "must be left out for a deleted row, and given otherwise")
    }

    if guess.column is some(column) and row.cell(column) is none {
      fail flaw("{field}.column", "isn't one of the columns")
    }

    if (guess.effect is :blocks) != (prediction[0].effect is :blocks) {
      fail flaw(field, "mixes blocks with changes, but a blocked edit changes nothing")
    }

    if prediction[..at].any(earlier => earlier.overlaps(guess)) {
      fail flaw(field, "repeats or contradicts an earlier entry")
    }
  }
}

pub data Mark is Json { is_correct: Bool, missed: List<RowEffect>, unexpected: List<RowEffect> }

// `asked` is the effect that the edit itself asks for, which a prediction may leave out.
pub fn mark(prediction: [RowEffect], actual: [RowEffect], asked: RowEffect) -> Mark {
  (predicted, happened) = (Set.of(prediction), Set.of(actual))
  missed = actual.filter(effect => effect != asked and not predicted.has(effect))
  unexpected = prediction.filter(guess => not happened.has(guess))
  Mark { is_correct: missed.is_empty() and unexpected.is_empty(), missed, unexpected }
}
