// Exercises with mistakes of their own, which a search has to tell apart from races.

import ./exercise { Description, Exercise }
import ./machine { Program, Machine, lost_update }
import ./reorder { explore }
import ./report { Options }

const unchecked = Program { ..lost_update, final_x: none }

test "state that a reset forgets isn't reported as a race" {
  later = Program { ..lost_update, final_x: 0 }
  with Exercise = Machine.changing(lost_update, later, runs: 1) {
    expect explore(Options {}) fails :not_repeatable
  }
}

test "an exercise that changes during a search isn't called correct" {
  later = each(
    Program { threads: [[:load(:x), :store(:y)], [:load(:y), :store(:x)]] },
    Program { threads: [[:load(:x)], []] },
    Program { threads: [[], []] },
  )

  with Exercise = Machine.changing(unchecked, later, runs: each(1..5)) {
    expect explore(Options {}) fails :not_repeatable
  }
}

test "a failure that doesn't happen again isn't reported" {
  var resets = 0
  with Exercise = Machine(lost_update) {
    _ = explore(Options {})
    resets = Exercise.reset.calls.size
  }

  // Only the last replay differs: it passes, fails another way, or can't be completed.
  later = each(
    unchecked,
    Program { ..lost_update, forbidden: [1, 0, 0] },
    Program { threads: [[:load(:x)], []] },
  )

  with Exercise = Machine.changing(lost_update, later, runs: resets - 1) {
    expect explore(Options {}) fails :not_repeatable
  }
}

test "a thread that's blocked when it's asked again isn't stepped"
    with Exercise = Machine(unchecked) {
  for is_blocked in [false, false, true] {
    Exercise.describe.answer_next(Description { is_blocked })
  }

  expect explore(Options {}) fails :not_repeatable
  expect Exercise.step never called
}
