// What several modules' tests share.

import ./report { Failure, Report }

// A limit that's small enough to get in the way of a generated exercise.
pub type Tight = Int where 1 <= it <= 15

pub fn failure_of(report: Report) -> Failure {
  :failure(failure) = report.verdict else panic("expected a failure, and not {report.verdict}")
  failure
}
