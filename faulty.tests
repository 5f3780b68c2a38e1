// Exercises with mistakes of their own, which a search has to tell apart from races.

import ./exercise { Description, Exercise, Interference }
import ./machine { Program, Machine, lost_update }
import ./reorder { explore }
import ./report { Options }

const unchecked = Program { ..lost_update, final_x: none }

test "state that a reset forgets isn't reported as a race" {
  later = Program { ..lost_update, final_x: 0 }
  with Exercise = Machine.changing(lost_update, later, runs: 1) {
    expect explore(Options {}) fails :not_repeatable
  }
}

// Thread 1 sets x if it catches thread 0 with z raised. From then on, every order fails.
const stuck_alarm = Program {
  threads: [[:store(:z), :clear(:z)], [:store(:y), :skip_if(:z), :skip_if(:y), :store(:x)]],
  final_x: 0,
  forgotten: :x,
}

test "an alarm that a reset leaves on isn't blamed on a harmless order"
    with Exercise = Machine(stuck_alarm) {
  expect explore(Options {}) fails :not_repeatable
}

test "an exercise that changes during a search isn't called correct" {
  later = each(
    Program { threads: [[:load(:x), :store(:y)], [:load(:y), :store(:x)]] },
    Program { threads: [[:load(:x)], []] },
    Program { threads: [[], []] },
  )

  with Exercise = Machine.changing(unchecked, later, runs: each(1..5)) {
    expect explore(Options {}) fails :not_repeatable
  }
}

test "a failure that doesn't happen again isn't reported" {
  var resets = 0
  with Exercise = Machine(lost_update) {
    _ = explore(Options {})
    resets = Exercise.reset.calls.size
  }

  // Only the last replay differs: it passes, fails another way, or can't be completed.
  later = each(
    unchecked,
    Program { ..lost_update, forbidden: [1, 0, 0] },
    Program { threads: [[:load(:x)], []] },
  )

  with Exercise = Machine.changing(lost_update, later, runs: resets - 1) {
    expect explore(Options {}) fails :not_repeatable
  }
}

test "a thread that's blocked when it's asked again isn't stepped"
    with Exercise = Machine(unchecked) {
  for is_blocked in [false, false, true] {
    Exercise.describe.answer_next(Description { is_blocked })
  }

  expect explore(Options {}) fails :not_repeatable
  expect Exercise.step never called
}

const hidden_lock = Program { threads: List.filled(2, [:lock(:y), :clear(:y)]), hidden: :y }

test "a lock that's left out of the descriptions is noticed" with Exercise = Machine(hidden_lock) {
  found = Interference { thread: 0, label: "lock(y)", other_thread: 1, other_label: "lock(y)" }
  expect explore(Options {}) fails :hidden_access(found)
}

test "trying every order doesn't rely on the descriptions" with Exercise = Machine(hidden_lock) {
  report = explore(Options { tries_every_order: true })
  expect report.verdict == :correct and report.orders_passed == 2
}

test "a thread may wait for another without naming a variable, as in a join"
    with Exercise = Machine(Program { threads: [[:wait(:y)], [:store(:y)]], hidden: :y }) {
  expect explore(Options {}).verdict == :correct
}
