import ./exercise { Exercise }
import ./machine { Machine, Program, crossed_locks, lost_update, two_flags }

const roomy = Plan { max_runs: 1000, max_steps: 100 }

const two_by_two = Program { ..lost_update, final_x: none }

test "a lost update is found" with Exercise = Machine(lost_update) {
  expect search(roomy).failure?.schedule() == [0, 1, 1, 0]
}

test "a deadlock is found" with Exercise = Machine(crossed_locks) {
  expect search(roomy).failure?.ending == :deadlock
}

test "a bad state is found, though every order ends well" with Exercise = Machine(two_flags) {
  expect search(roomy).failure?.schedule() == [0, 1]
}

test "two threads of two steps have six orders" with Exercise = Machine(two_by_two) {
  outcome = search(roomy)
  expect outcome.failure is none and outcome.limit is none
  expect outcome.runs == 6 and outcome.passed == 6
}

test "limits that are just enough don't cut a search short" with Exercise = Machine(two_by_two) {
  runs = search(roomy).runs
  expect search(Plan { ..roomy, max_runs: runs, max_steps: 4 }).limit is none
  expect search(Plan { ..roomy, max_steps: 3 }).limit == :max_steps
  for max_runs in 0..runs {
    outcome = search(Plan { ..roomy, max_runs })
    expect outcome.limit == :max_runs and outcome.runs == max_runs
  }
}

const spinning = Program { threads: [[:spin(:y), :store(:x)], [:store(:y)]] }

test "a thread that spins cuts the search short" with Exercise = Machine(spinning) {
  outcome = search(Plan { ..roomy, max_runs: each(1, 1000), max_steps: 10 })
  expect outcome.failure is none and outcome.limit == :max_steps
}

test "a run that's too long doesn't hide another that fails"
    with Exercise = Machine(Program { ..spinning, final_x: 0 }) {
  expect search(Plan { ..roomy, max_steps: 10 }).failure?.schedule() == [1, 0, 0]
}
