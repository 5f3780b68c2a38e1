import ./exercise { Exercise }
import ./machine {
  Instruction, Machine, Program, crossed_locks, lost_update, two_flags, unchecked_update,
}
import ./model { Shape, Sketch, survey, without_blocking }

const roomy = Plan { max_runs: 1000, max_steps: 100, skips_equivalent: true }

test "a lost update is found" with Exercise = Machine(lost_update) {
  expect search(roomy).failure?.schedule() == [0, 1, 1, 0]
}

test "a deadlock is found" with Exercise = Machine(crossed_locks) {
  expect search(roomy).failure?.ending == :deadlock
}

test "a bad state is found, though every order ends well" with Exercise = Machine(two_flags) {
  expect search(roomy).failure?.schedule() == [0, 1]
}

test "two threads of two steps have six orders" with Exercise = Machine(unchecked_update) {
  outcome = search(Plan { ..roomy, skips_equivalent: false })
  expect outcome.failure is none and outcome.limit is none
  expect outcome.runs == 6 and outcome.passed == 6
}

test "orders that only swap two reads are tried once" with Exercise = Machine(unchecked_update) {
  expect search(roomy).passed == 4
}

test "threads that share nothing have one order"
    with Exercise = Machine(Program { ..two_flags, forbidden: none }) {
  expect search(roomy).passed == 1
}

fn orders_of(first: Instruction, second: Instruction) -> Int {
  with Exercise = Machine(Program { threads: [[first], [second]] }) { search(roomy).passed }
}

// Any one conflict makes both orders matter, wherever it is in the steps' lists of accesses.
test orders_of {
  :increment(:x), :increment(:x)       => 2
  :increment(:x), :load(:x)            => 2
  :load(:x), :increment(:x)            => 2
  :increment(:x), :increment(:y)       => 1
  :assign(:x, :z), :assign(:y, :z)     => 1
  :assign(:x, :y), :assign(:y, :z)     => 2
  :load_sum(:x, :y), :load_sum(:y, :x) => 1
  :load_sum(:x, :y), :store(:y)        => 2
  :exchange(:x, :z), :exchange(:y, :z) => 2
  :think, :exchange(:x, :y)            => 1
  :think, :think                       => 1
}

test "limits that are just enough don't cut a search short"
    with Exercise = Machine(unchecked_update) {
  runs = search(roomy).runs
  expect search(Plan { ..roomy, max_runs: runs, max_steps: 4 }).limit is none
  expect search(Plan { ..roomy, max_steps: 3 }).limit == :max_steps
  for max_runs in 0..runs {
    outcome = search(Plan { ..roomy, max_runs })
    expect outcome.limit == :max_runs and outcome.runs == max_runs
  }
}

const spinning = Program { threads: [[:spin(:y), :store(:x)], [:store(:y)]] }

test "a thread that spins cuts the search short" with Exercise = Machine(spinning) {
  outcome = search(Plan { ..roomy, max_runs: each(1, 1000), max_steps: 10 })
  expect outcome.failure is none and outcome.limit == :max_steps
}

test "a run that's too long doesn't hide another that fails"
    with Exercise = Machine(Program { ..spinning, final_x: 0 }) {
  expect search(Plan { ..roomy, max_steps: 10 }).failure?.schedule() == [1, 0, 0]
}

test "the search agrees with a plain walk of every schedule" (
  sketch: Sketch,
  skips_equivalent: Bool,
) {
  set_time_limit(120s)
  sketched = sketch.program(each(Shape.all))
  program = each(sketched, without_blocking(sketched.threads))
  truth = survey(program)
  with Exercise = Machine(program) {
    outcome = search(Plan { max_runs: 10_000, max_steps: truth.max_steps, skips_equivalent })
    if truth.fewest_unfinished is none {
      expect outcome.limit is none
    } else if outcome.failure is none {
      expect outcome.limit == :max_steps
    }

    expect (outcome.failure is none) == (truth.fewest_interruptions is none)
    if outcome.failure is none {
      expect outcome.passed == if skips_equivalent { truth.classes.size } else { truth.schedules }
    }
  }
}

test "skipping equivalent orders misses no state" (sketch: Sketch) {
  set_time_limit(120s)
  threads = sketch.program(each(Shape.all)).threads
  program = each(Program { threads }, without_blocking(threads))
  truth = survey(program)
  for memory in truth.memories {
    with Exercise = Machine(Program { ..program, forbidden: memory }) {
      expect search(Plan { ..roomy, max_runs: 10_000, max_steps: truth.max_steps }).failure
        is not none
    }
  }
}
