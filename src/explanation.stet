// Puts an edit's steps into words.
import json { Json }
import ./edit_rules { leads_to }
import ./edits { Edit, Step }
import ./rows { Action, Row, RowId }

// Steps are numbered from 1. Only the first, which is the edit itself, has no `caused_by`.
pub data Line is Json { step: Int, caused_by: Int?, text: Text }

// There's a line for each step, and its `caused_by` is an earlier one that it follows directly
// from.
pub spec fn gives_true_causes(lines: [Line], steps: [Step], rows: [Row], change: Edit) -> Bool {
  lines.size == steps.size and every at, line in lines {
    line.step == at + 1 and match line.caused_by {
      none => at == 0
      some(number) => 1 <= number <= at and leads_to(steps[number - 1], steps[at], rows, change)
    }
  }
}

pub fn explain(change: Edit, steps: [Step]) -> List<Line> {
  claim every rows: List<Row> {
    if edits.have_causes(steps, rows, change) { gives_true_causes(result, steps, rows, change) }
  }

  is_blocked = edits.is_blocked(steps)
  List.filled_by(steps.size, at => Line {
    step: at + 1,
    caused_by: number_of_cause(steps[at], steps),
    text: "{name_of(steps[at].row)} {what(steps[at], change, is_blocked)}, because {why(steps[at], change)}.",
  })
}

fn number_of_cause(step: Step, steps: [Step]) -> Int? {
  source = match step.cause {
    :asked => return none
    :link(reference) => reference.target
    :key_taken => steps[0].row
    :no_target(_) => step.row
  }

  // A row's first step is the one that deletes it or changes its key.
  (steps.find_where(earlier => earlier.row == source) else panic("each cause has a step")) + 1
}

fn what(step: Step, change: Edit, is_blocked: Bool) -> Text {
  (is_or_would_be, has_or_would_have) = if is_blocked {
    ("would be", "would have")
  } else {
    ("is", "has")
  }

  match (step.effect, step.column, change.new_key()) {
    (:deleted, _, _) => "{is_or_would_be} deleted"
    (:updated, some(column), some(key)) =>
      "{has_or_would_have} {column} changed to {json.encode(key)}"
    (:emptied, some(column), _) => "{has_or_would_have} {column} emptied"
    (:blocks, _, _) => "blocks the edit"
    else => panic("a cell's step has a column, and only a key change updates one")
  }
}

fn why(step: Step, change: Edit) -> Text {
  match step.cause {
    :asked => "you asked for that"
    :link(reference) => {
      rule = "{event_in_sql(change)} {action_in_sql(reference.action)}"
      "its {reference.column} points at {name_of(reference.target)} with {rule}"
    }
    :key_taken => "it already has that key"
    :no_target(missing) => "its key is also a link, and there is no {name_of(missing)}"
  }
}

fn name_of(row: RowId) -> Text { "{row.table} {json.encode(row.key)}" }

table event_in_sql(change: Edit) -> Str {
  :delete(_)     => "ON DELETE"
  :key_change(_) => "ON UPDATE"
}

table action_in_sql(action: Action) -> Str {
  :cascade  => "CASCADE"
  :block    => "NO ACTION"
  :set_null => "SET NULL"
}
