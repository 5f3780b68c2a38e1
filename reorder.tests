import ./machine { Machine, Program, crossed_locks, lost_update }
import ./model { Sketch, survey }

fn failure_of(report: Report) -> Failure {
  :failure(failure) = report.verdict else panic("expected a failure, and not {report.verdict}")
  failure
}

test "a lost update needs one interruption" with Exercise = Machine(lost_update) {
  failure = failure_of(explore(default_options()))
  expect failure.timeline.schedule == [0, 1, 1, 0] and failure.has_fewest_interruptions
  expect failure.timeline.ending == :failed_check("x is 1")
}

test "a deadlock is a failure" with Exercise = Machine(crossed_locks) {
  timeline = failure_of(explore(default_options())).timeline
  expect timeline.ending == :deadlock and timeline.schedule == [0, 1]
}

const locked = Program {
  threads: List.filled(3, [:lock(:y), :load(:x), :store(:x), :clear(:y)]),
  final_x: 3,
}

test "a lock makes the update correct" with Exercise = Machine(locked) {
  report = explore(Options { tries_every_order: each(false, true) })
  expect report.verdict == :correct and report.orders_passed == 6
}

test "a search that's cut short says which limit did it" with Exercise = Machine(locked) {
  expect explore(Options { max_runs: 5 }).verdict == :cut_short(:max_runs)
  expect explore(Options { max_steps: 11 }).verdict == :cut_short(:max_steps)
  expect explore(Options { max_runs: 6, max_steps: 12 }).verdict == :correct
}

test "a limit can be any number from 1 up" with Exercise = Machine(locked) {
  bad = each(0, -1, Int.min_value())
  expect explore(Options { max_runs: bad }) fails :bad_limit
  expect explore(Options { max_steps: bad }) fails :bad_limit
  expect explore(Options { max_runs: Int.max_value(), max_steps: Int.max_value() }).verdict
    == :correct
}

// It fails if thread 1 stores first. Of those orders, sleep sets keep one in which thread 0 is
// interrupted after its load, though thread 1 could simply have started.
const late_start = Program { threads: [[:load(:z), :store(:x)], [:clear(:x)]], final_x: 0 }

test "a needless interruption is taken out" with Exercise = Machine(late_start) {
  failure = failure_of(explore(default_options()))
  expect failure.timeline.schedule == [1, 0, 0] and failure.has_fewest_interruptions
}

test "a failure is still reported if no runs are left to simplify it"
    with Exercise = Machine(late_start) {
  report = explore(Options { max_runs: 3 })
  failure = failure_of(report)
  expect failure.timeline.schedule == [0, 1, 0] and not failure.has_fewest_interruptions
  expect report.runs == 3
}

test "a failure has the fewest interruptions, and replays" (
  sketch: Sketch,
  tries_every_order: Bool,
) {
  program = sketch.program()
  fewest = survey(program).fewest_interruptions
  with Exercise = Machine(program) {
    report = explore(Options { tries_every_order })
    if fewest is none {
      expect report.verdict == :correct
    } else {
      failure = failure_of(report)
      expect failure.timeline.interruptions == fewest and failure.has_fewest_interruptions
      expect replay(failure.timeline.schedule) == failure.timeline
    }
  }
}

type Tight = Int where 1 <= it <= 12

fn expect_true_report(options: Options, fewest: Int?) {
  report = explore(options)
  expect report.runs <= options.max_runs
  match report.verdict {
    :correct => expect fewest is none
    :cut_short(limit) => expect limit is :max_steps or report.runs == options.max_runs
    :failure(failure) => {
      expect fewest is not none and failure.timeline.schedule.size <= options.max_steps
      expect not failure.has_fewest_interruptions or failure.timeline.interruptions == fewest
    }
  }
}

test "tight limits never make a report untrue" (sketch: Sketch, runs: Tight, steps: Tight) {
  program = sketch.program()
  fewest = survey(program).fewest_interruptions
  with Exercise = Machine(program) {
    needed = explore(Options {}).runs
    for max_runs in [runs, max(needed - 1, 1), needed] {
      for max_steps in [steps, 9] { expect_true_report(Options { max_runs, max_steps }, fewest) }
    }
  }
}
