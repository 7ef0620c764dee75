// Makes an edit, and marks a prediction against what it did. Practice and answers both use this.
import json { Json }
import sql { Row }
import ./diagnosis { Verdict }
import ./edit_rules { happens, is_edited, moves_row, must_block, ruled_rows }
import ./edits { Edit }
import ./explanation { Line }
import ./flaws { Source, flaw_in_edit }
import ./predictions { Mark, RowEffect, deletes_none_twice, reports_deleted }
import ./rows { has_row, keys_identify_rows, keys_match_cells }

pub data Submission { change: Edit, prediction: List<RowEffect> }
Submission is Json { change as "edit" }

pub type Outcome = succeeded | blocked
Outcome is Json
Outcome is Row

pub data Report {
  change: Edit,
  prediction: List<RowEffect>,
  outcome: Outcome,
  effects: List<RowEffect>,
  explanation: List<Line>,
  mark: Mark,
  links: List<Verdict>,
}

Report is Json {
  change as "edit"
  is_saved = true
}

// `after` is the rows that the edit leaves.
pub data Marked { report: Report, after: List<rows.Row> }

// Fails with a Flaw if the edit or the prediction doesn't fit these rows.
pub fn mark_prediction(before: [rows.Row], sent: Submission, source: Source) -> Marked {
  claim if fails {
    predictions.validate failed
      or not has_row(before, sent.change.row())
      or sent.change.new_key() == sent.change.row().key
  }

  // The report says that the edit was blocked just when it has to be, and then nothing has changed.
  claim if succeeds {
    (result.report.outcome is :blocked) == must_block(before, sent.change)
  }

  claim if succeeds and result.report.outcome is :blocked { result.after == before }
  claim if succeeds and result.report.outcome is :succeeded and keys_match_cells(before) {
    result.after == ruled_rows(before, sent.change)
  }

  // Each deleted row is reported once.
  claim if succeeds and sent.change is :delete(_) {
    every row in before {
      reports_deleted(result.report.effects, row.id) == not has_row(result.after, row.id)
    }
  }

  claim if succeeds { deletes_none_twice(result.report.effects) }

  // Its effects are all that happened and nothing else, or for a blocked edit, all that blocked it.
  claim if succeeds and keys_identify_rows(before) {
    every found: RowEffect {
      result.report.effects.has(found)
        == (happens(found.effect, found.row(), found.column, before, sent.change)
          and (found.effect is :blocks or not must_block(before, sent.change)))
    }
  }

  // A prediction is correct just when it lists those effects, give or take the edit itself.
  claim if succeeds and keys_identify_rows(before) {
    result.report.mark.is_correct
      == (every guess in sent.prediction { result.report.effects.has(guess) }
        and every found in result.report.effects {
          is_the_edit(found, before, sent.change) or sent.prediction.has(found)
        })
  }

  // The student is told just what they missed, and just what didn't happen.
  claim if succeeds and keys_identify_rows(before) {
    every found: RowEffect {
      result.report.mark.missed.has(found)
        == (result.report.effects.has(found)
          and not sent.prediction.has(found)
          and not is_the_edit(found, before, sent.change))
    }
  }

  claim if succeeds {
    every guess: RowEffect {
      result.report.mark.unexpected.has(guess)
        == (sent.prediction.has(guess) and not result.report.effects.has(guess))
    }
  }

  // Each line of the explanation is `caused_by` the right one.
  claim if succeeds {
    last edits.apply returned taken
      and explanation.gives_true_causes(result.report.explanation, taken, before, sent.change)
  }

  predictions.validate(sent.prediction, before, source)

  var after = copy before
  steps = edits.apply(edit after, sent.change) catch reason {
    fail flaw_in_edit("edit", reason, source)
  }

  // The one effect that a prediction may leave out is the first step's.
  prove if keys_identify_rows(before) {
    every found: RowEffect {
      is_the_edit(found, before, sent.change) == (found == predictions.effect_of(steps[0]))
    }
  }

  effects = predictions.actual_effects(steps)
  report = Report {
    change: sent.change,
    prediction: sent.prediction,
    outcome: if edits.is_blocked(steps) { :blocked } else { :succeeded },
    effects,
    explanation: explanation.explain(sent.change, steps),
    mark: predictions.mark(sent.prediction, effects, predictions.effect_of(steps[0])),
    links: diagnosis.diagnose(sent.change, sent.prediction, steps, before),
  }

  Marked { report, after }
}

spec fn is_the_edit(found: RowEffect, before: [rows.Row], change: Edit) -> Bool {
  is_edited(found.row(), change)
    and moves_row(found.effect, found.row(), found.column, before, change)
}
