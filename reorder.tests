import ./helpers { Tight, failure_of }
import ./machine { Instruction, Machine, Program, Variable, crossed_locks, lost_update }
import ./model { Shape, Sketch, Truth, survey }
import ./report { Failure, Verdict }
import ./search { Plan }

// Returns the report as it is before any bystanders are left out.
pub fn explore_whole(options: Options) -> Report { investigate(options).report }

test "a lost update needs one interruption" with Exercise = Machine(lost_update) {
  failure = failure_of(explore(default_options()))
  expect failure.timeline.schedule == [0, 1, 1, 0] and failure.has_fewest_interruptions
  expect failure.timeline.ending == :failed_check("x is 1")
}

test "a search ends in its failure's state, and does the same again"
    with Exercise = Machine(lost_update) {
  report = explore(default_options())
  expect Exercise.check_end() is not none

  // Each search replays its first run. Then come the failure, the control and the failure again.
  expect Exercise.reset.calls.size == report.runs + 5
  expect explore(default_options()) == report
}

test "a deadlock is a failure" with Exercise = Machine(crossed_locks) {
  timeline = failure_of(explore(default_options())).timeline
  expect timeline.ending == :deadlock and timeline.schedule == [0, 1]
}

const locked = Program {
  threads: List.filled(3, [:lock(:y), :load(:x), :store(:x), :clear(:y)]),
  final_x: 3,
}

test "a lock makes the update correct" with Exercise = Machine(locked) {
  report = explore(Options { tries_every_order: each(false, true) })
  expect report.verdict == :correct(:every_order) and report.orders_passed == 6
}

test "every order was tried if the extra runs are just enough" with Exercise = Machine(locked) {
  max_extra_runs = each(0..=7)
  expect explore(Options { max_extra_runs }) == Report {
    verdict: :correct(if max_extra_runs >= 6 { :every_order } else { :reads_and_writes }),
    runs: 6,
    orders_passed: 6,
    extra_runs: min(max_extra_runs, 6),
    extra_runs_tried_every_order: max_extra_runs >= 6,
  }
}

test "trying every order needs no extra runs" with Exercise = Machine(locked) {
  report = explore(Options { tries_every_order: true, max_extra_runs: each(0, 10) })
  expect report.verdict == :correct(:every_order) and report.extra_runs == 0
}

test "a search that's cut short says which limit did it" with Exercise = Machine(locked) {
  expect explore(Options { max_runs: 5 }).verdict == :cut_short(:max_runs)
  expect explore(Options { max_steps: 11 }).verdict == :cut_short(:max_steps)
  expect explore(Options { max_runs: 6, max_steps: 12 }).verdict == :correct(:every_order)
}

test "a search stays cut short, though the extra runs try every order"
    with Exercise = Machine(locked) {
  expect explore(Options { max_runs: 1 }) == Report {
    verdict: :cut_short(:max_runs),
    runs: 1,
    orders_passed: 1,
    extra_runs: 6,
    extra_runs_tried_every_order: true,
  }
}

test "a limit can be any number from 1 up" with Exercise = Machine(locked) {
  bad = each(0, -1, Int.min_value())
  expect explore(Options { max_runs: bad }) fails :bad_limit(:runs)
  expect explore(Options { max_steps: bad }) fails :bad_limit(:runs)
  expect explore(Options { max_runs: Int.max_value(), max_steps: Int.max_value() }).verdict
    == :correct(:every_order)
}

test "the limit on extra runs can be any number from 0 up" with Exercise = Machine(locked) {
  options = Options { tries_every_order: each(false, true) }
  expect explore(Options { ..options, max_extra_runs: each(-1, Int.min_value()) }) fails :bad_limit(
    :runs
  )
  expect explore(Options { ..options, max_extra_runs: Int.max_value() }) == explore(options)
  expect explore(Options { ..options, max_extra_runs: 0 }).extra_runs == 0
}

// It fails if thread 1 stores first. Of those orders, sleep sets keep one in which thread 0 is
// interrupted after its load, though thread 1 could simply have started.
const late_start = Program { threads: [[:load(:z), :store(:x)], [:clear(:x)]], final_x: 0 }

test "a needless interruption is taken out" with Exercise = Machine(late_start) {
  failure = failure_of(explore(default_options()))
  expect failure.timeline.schedule == [1, 0, 0] and failure.has_fewest_interruptions
}

test "a failure is still reported if no runs are left to simplify it"
    with Exercise = Machine(late_start) {
  report = explore(Options { max_runs: 3 })
  failure = failure_of(report)
  expect failure.timeline.schedule == [0, 1, 0] and not failure.has_fewest_interruptions
  expect report.runs == 3
}

// With no interruption, both flags are only up after four steps.
const slow_flags = Program {
  threads: [[:store(:x), :think, :think], [:store(:y), :think, :think]],
  forbidden: [1, 1, 0],
}

test "a failure isn't called simplest if a longer schedule may be simpler"
    with Exercise = Machine(slow_flags) {
  short = failure_of(explore(Options { max_steps: 3 }))
  expect short.timeline.schedule == [0, 1] and not short.has_fewest_interruptions

  long = failure_of(explore(Options { max_steps: 4 }))
  expect long.timeline.schedule == [0, 0, 0, 1] and long.has_fewest_interruptions
}

// If thread 2 is interrupted, thread 0 can spin, or thread 1 can fail. Sleep sets only reach that
// failure with a second, needless interruption.
const spin_or_fail = Program {
  threads: [
    [:skip_if(:x), :store(:y), :spin(:y)],
    [:think, :assign(:z, :x)],
    [:store(:x), :clear(:x)],
  ],
  forbidden: [1, 0, 1],
}

test "a longer schedule casts no doubt on a failure with as few interruptions"
    with Exercise = Machine(spin_or_fail) {
  failure = failure_of(explore(Options { max_steps: 10 }))
  expect failure.timeline.interruptions == 1 and failure.has_fewest_interruptions
}

test "trying every order needs no more runs to show that a failure is simplest"
    with Exercise = Machine(lost_update) {
  failure = failure_of(explore(Options { tries_every_order: true, max_runs: 3 }))
  expect failure.timeline.schedule == [0, 1, 1, 0] and failure.has_fewest_interruptions
}

// Each thread passes a value down to the one before it, in its last step.
const relay = Program {
  threads: [
    List.filled(9, Instruction.think) + [:assign(:x, :y)],
    List.filled(9, Instruction.think) + [:assign(:y, :z)],
    List.filled(9, Instruction.think) + [:store(:z)],
  ],
  forbidden: [10, 10, 10],
}

test "a simple failure is found though the search runs out of runs" with Exercise = Machine(relay) {
  report = explore(Options { max_runs: 10 })
  failure = failure_of(report)
  expect failure.timeline.schedule == [2, 1, 0].flat_map(thread => List.filled(10, thread))
  expect failure.has_fewest_interruptions and not failure.was_missed_by_skipping
  expect report.runs == 10 and report.extra_runs == 6
}

test "a failure has the fewest interruptions, and replays" (
  sketch: Sketch,
  tries_every_order: Bool,
) {
  set_time_limit(120s)
  program = sketch.program(each(Shape.all))
  truth = survey(program)
  with Exercise = Machine(program) {
    report = explore(Options { tries_every_order, max_steps: truth.max_steps })
    if truth.fewest_interruptions is some(fewest) {
      failure = failure_of(report)
      expect failure.timeline.interruptions == fewest
      expect failure.has_fewest_interruptions != may_have_fewer(truth, fewest)
      expect replay(failure.timeline.schedule) == failure.timeline
    } else if truth.fewest_unfinished is none {
      expect report.verdict == :correct(:every_order)
    } else {
      expect report.verdict == :cut_short(:max_steps)
    }
  }
}

// Returns whether a schedule with fewer interruptions than this was too long to walk to its end.
fn may_have_fewer(truth: Truth, interruptions: Int) -> Bool {
  truth.fewest_unfinished is some(fewest) and fewest < interruptions
}

test "trying every order gives the same report with no runs to spare" (sketch: Sketch) {
  set_time_limit(120s)
  program = sketch.program(each(Shape.all))
  max_steps = survey(program).max_steps
  with Exercise = Machine(program) {
    roomy = Options { tries_every_order: true, max_steps }
    needed = search(Plan { max_runs: roomy.max_runs, max_steps, skips_equivalent: false }).runs
    expect explore(Options { ..roomy, max_runs: needed }) == explore(roomy)
  }
}

fn expect_true_report(options: Options, truth: Truth) {
  report = explore(options)
  expect report.runs <= options.max_runs
  match report.verdict {
    :correct(_) => expect truth.fewest_interruptions is none and truth.fewest_unfinished is none
    :cut_short(limit) => expect limit is :max_steps or report.runs == options.max_runs
    :failure(Failure { timeline, has_fewest_interruptions, was_missed_by_skipping, .. }) => {
      expect not was_missed_by_skipping
      expect truth.fewest_interruptions is not none and timeline.schedule.size <= options.max_steps
      if has_fewest_interruptions {
        expect timeline.interruptions == truth.fewest_interruptions
        expect not may_have_fewer(truth, timeline.interruptions)
      }
    }
  }
}

test "tight limits never make a report untrue" (sketch: Sketch, runs: Tight, steps: Tight) {
  set_time_limit(120s)
  program = sketch.program(each(Shape.all))
  truth = survey(program)
  with Exercise = Machine(program) {
    needed = explore(Options { max_steps: truth.max_steps }).runs
    for max_runs in [runs, max(needed - 1, 1), needed] {
      for max_steps in [min(steps, truth.max_steps), truth.max_steps] {
        expect_true_report(Options { max_runs, max_steps }, truth)
      }
    }
  }
}

// Returns the verdict that's due, from those of a search with no failure and of trying every order.
fn combined(skipping: Verdict, unskipped: Verdict) -> Verdict {
  match unskipped {
    :failure(it) => :failure(Failure { ..it, was_missed_by_skipping: skipping is :correct(_) })
    :cut_short(:max_steps) => unskipped
    :cut_short(:max_runs) => skipping
    :correct(_) => if skipping is :correct(_) { unskipped } else { skipping }
  }
}

test "extra runs find what trying every order does, and change nothing else" (
  sketch: Sketch,
  hidden: Variable?,
  runs: Tight,
  extra_runs: Tight,
) {
  set_time_limit(120s)
  program = Program { ..sketch.program(each(Shape.all)), hidden }
  max_steps = survey(program).max_steps
  with Exercise = Machine(program) {
    for max_runs in [Int(runs), 10_000] {
      options = Options { max_runs, max_steps, max_extra_runs: 0 }
      without = explore(options) catch :hidden_access(_) { return }
      expect without.extra_runs == 0
      for max_extra_runs in [Int(extra_runs), 10_000] {
        report = explore(Options { ..options, max_extra_runs })
        if without.verdict is :failure(_) {
          expect report == without
        } else {
          plain = explore(Options { max_runs: max_extra_runs, max_steps, tries_every_order: true })
          verdict = combined(without.verdict, plain.verdict)
          expect report == Report {
            ..without,
            verdict,
            extra_runs: plain.runs,
            extra_runs_tried_every_order: plain.verdict is :correct(_),
          }
        }
      }
    }
  }
}
