// Reads calendar, week and day-of-year timestamps, and intervals between them.

pub module

import ./src/problem

pub type Problem = problem.Problem
pub type Field = problem.Field
