// Reads calendar, week and day-of-year timestamps, and intervals between them.

pub module

import ./src/fraction
import ./src/problem
import ./src/syntax
import ./src/timestamp

pub type Digit = fraction.Digit

pub type Second = timestamp.Second

pub type Timestamp = timestamp.Timestamp
pub type Precision = timestamp.Precision
pub type TimeOfDay = timestamp.TimeOfDay
pub type Fraction = fraction.Fraction
pub type Problem = problem.Problem
pub type Field = problem.Field

// Reads a timestamp such as 2024-03-05, 20240305, 2024-W10-2 or 2024-065, which may go on with
// a time, a fraction and an offset, as in 2024-03-05T09:30:15.25+01:00.
pub fn parse(text: Str) -> Timestamp fails Problem {
  claim never panics
  claim terminates
  claim if succeeds { timestamp.means(syntax.read_timestamp(text), result) }
  claim if succeeds { (result.offset is not none) == gives_offset(text) }

  timestamp.resolve(syntax.read_timestamp(text))
}

// Whether a Z or a sign comes anywhere after the mark that starts the time.
spec fn gives_offset(text: [u8]) -> Bool {
  any i in 0..text.size {
    text[i] is 'T' | 't' | ' ' and any j in i + 1..text.size { text[j] is 'Z' | 'z' | '+' | '-' }
  }
}
