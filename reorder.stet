// Tries the orders in which an exercise's simulated threads could run, to find one that fails.

import ./display
import ./exercise { Exercise, Problem }
import ./run { Run }
import ./timeline { Timeline }

// A thread is only stepped if the latest answer from `describe` says that it can move, and nothing
// has happened to the exercise since.
claim before Exercise.step(thread) {
  last Exercise.describe(described) returned next
    and described == thread
    and not next.is_blocked
    and not next.is_finished
}

claim before Exercise.step(_) {
  after Exercise.step(_) returned _ { Exercise.describe called }
}

claim before Exercise.step(_) {
  after Exercise.reset() returned _ { Exercise.describe called }
}

// Resets the exercise, and steps the threads that the schedule names. It stops early if a check
// fails. The exercise is left as the last step left it.
export fn replay(schedule: [Int]) -> Timeline fails Problem { Timeline.of(Run.replay(schedule)) }

// Returns how a run ended, its schedule, and a table with a row for each step and a column for each
// thread. An access that conflicts with another thread's is marked with `!`.
export fn timeline_text(timeline: Timeline) -> Text { display.timeline_text(timeline) }

// Returns a sentence that says what's wrong.
export fn problem_text(problem: Problem) -> Text { display.problem_text(problem) }
