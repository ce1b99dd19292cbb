// Reads calendar, week and day-of-year timestamps, and intervals between them.

pub module

import ./src/problem
import ./src/syntax
import ./src/timestamp

pub type Timestamp = timestamp.Timestamp
pub type Precision = timestamp.Precision
pub type Problem = problem.Problem
pub type Field = problem.Field

// Reads a timestamp such as 2024-03-05, 20240305, 2024-W10-2 or 2024-065.
pub fn parse(text: Str) -> Timestamp fails Problem {
  claim never panics
  claim terminates

  timestamp.resolve(syntax.read_date(text) else fail :malformed_date)
}
