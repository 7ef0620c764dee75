// Says what's wrong with a request whose JSON has the right shape.
import error

// `field` is a path into the JSON, such as "tables[0].key".
pub data Flaw { field: Text, problem: Literal }

pub fn flaw(field: Str, problem: Literal) -> Flaw { Flaw { field, problem } }

pub fn Flaw.refusal(self) -> error.Error {
  error.with_field(error.bad_request("{@problem}"), @field)
}
