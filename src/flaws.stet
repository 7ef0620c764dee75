// Says what's wrong with a request whose JSON has the right shape.
import error
import ./edits { InvalidEdit }

// `field` is a path into the JSON, such as "tables[0].key".
pub data Flaw { field: Text, problem: Literal }

pub fn flaw(field: Str, problem: Literal) -> Flaw { Flaw { field, problem } }

pub fn Flaw.refusal(self) -> error.Error {
  error.with_field(error.bad_request("{@problem}"), @field)
}

// Where the rows came from that an edit or a prediction has to fit.
pub table Source | no_such_row: Literal {
  own_copy       | "names no row of your copy"
  exercise       | "names none of the exercise's starting rows"
}

pub fn flaw_in_edit(field: Str, reason: InvalidEdit, source: Source) -> Flaw {
  match reason {
    :no_such_row => flaw(field, source.no_such_row)
    :same_key => flaw("{field}.new_key", "is the key that the row already has")
  }
}
