// What a search is asked to do, and what it says.

import ./exercise { BadLimit }
import ./timeline { Timeline }

pub data Options {
  // The most schedules to try. It has to be at least 1.
  max_runs: Int = 100_000,
  // The most steps in one schedule. It has to be at least 1.
  max_steps: Int = 100,
  // Turns sleep sets off. That's slower, but doesn't depend on what the steps say that they touch.
  tries_every_order: Bool = false,
  // The most schedules to try, with none skipped, after a search that skips orders has found no
  // failure. 0 turns that off, and it can't be negative.
  max_extra_runs: Int = 10_000,
  // The most states to visit, if the exercise gives their size. 0 turns the visit off, and it can't
  // be negative.
  max_states: Int = 100_000,
}

// Returns which kind of limit is out of range, if any is.
pub fn Options.bad_limit(self) -> BadLimit? {
  if @max_runs < 1 or @max_steps < 1 or @max_extra_runs < 0 { return :runs }
  if @max_states < 0 { :visit } else { none }
}

pub type Limit = max_runs | max_steps

// What a verdict of correct rests on.
pub type Basis =
  // Every order was tried, by the extra runs or by `tries_every_order`.
  | every_order
  // The steps' reads and writes have to be complete, or an order that was skipped may fail.
  | reads_and_writes
  // Every state was visited. Their bytes have to hold everything that affects a run.
  | every_state

// How the visit of the exercise's states went.
pub type Visit =
  | not_made
  | complete
  | stopped_by_max_states
  | stopped_by_max_steps
  // It was complete, and all it found were livelocks or stuck states that can reach over 1,000
  // states.
  | livelock_too_large

pub data Failure {
  // It ends in a failed check, a deadlock, a livelock or a stuck state.
  timeline: Timeline,
  // No failing schedule has fewer interruptions. It's false if a limit kept that from being shown.
  has_fewest_interruptions: Bool,
  // An extra run or the visit found it, after a search that had ended as correct. So some step
  // probably leaves a shared variable out of its reads and writes.
  was_missed_by_skipping: Bool = false,
  // The bystanders whose steps were left out of the timeline, in ascending order.
  threads_left_out: List<Int> = [],
  // How many steps went with them.
  steps_left_out: Size = 0,
}

pub type Verdict =
  // No order fails a check or deadlocks.
  | correct(Basis)
  | failure(Failure)
  // This limit was reached, so the exercise may or may not be correct.
  | cut_short(Limit)

pub data Report {
  verdict: Verdict,
  // The schedules that were tried, including those that were dropped partway as equivalent to
  // another, and those that looked for a failure with fewer interruptions.
  runs: Size,
  // The orders that ran to the end and passed, before any failure was found.
  orders_passed: Size,
  // The schedules that were tried under `max_extra_runs`. They're in neither of the other counts.
  extra_runs: Size = 0,
  // There were extra runs, and they tried every order to its end. None failed.
  extra_runs_tried_every_order: Bool = false,
  // The distinct states that were visited.
  states: Size = 0,
  visit: Visit = :not_made,
  // It's correct, but no livelocks were looked for, since it's meant to run for ever.
  ignores_livelocks: Bool = false,
  // It gives a size and is meant to run for ever, so it has stuck states in place of livelocks.
  runs_forever: Bool = false,
}
