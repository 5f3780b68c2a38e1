// Exercises with mistakes of their own, which a search has to tell apart from races.

import ./exercise { Description, Exercise, Interference }
import ./helpers { failure_of }
import ./machine { Instruction, Program, Machine, Variable, lost_update, unchecked_update }
import ./model { Shape, Sketch, survey }
import ./reorder { explore, replay }
import ./report { Options, Report, Verdict }

const unnamed_update = Program { ..lost_update, hidden: :x }

test "state that a reset forgets isn't reported as a race" {
  later = Program { ..lost_update, final_x: 0 }
  with Exercise = Machine.changing(lost_update, later, runs: 1) {
    expect explore(Options {}) fails :not_repeatable
  }
}

// Thread 1 sets x if it catches thread 0 with z raised. From then on, every order fails.
const forgotten_alarm = Program {
  threads: [[:store(:z), :clear(:z)], [:store(:y), :skip_if(:z), :skip_if(:y), :store(:x)]],
  final_x: 0,
  forgotten: :x,
}

test "an alarm that a reset leaves on isn't blamed on a harmless order"
    with Exercise = Machine(forgotten_alarm) {
  expect explore(Options {}) fails :not_repeatable
}

// x is only set if the run before left y raised, which a run that sets x doesn't.
const leftover = Program {
  threads: [[:clear(:y)], [:assign(:x, :y), :store(:y)]],
  final_x: 0,
  forgotten: :y,
}

test "a failure that needs the first run just before it isn't reported"
    with Exercise = Machine(leftover) {
  expect explore(Options {}) fails :not_repeatable
}

// The ways in which state that's left over can make every order fail.
type Damage = bad_start | bad_end | deadlock

fn damaged(program: Program, damage: Damage) -> Program {
  match damage {
    :bad_start => Program { ..program, forbidden: [0, 0, 0] }
    :bad_end => Program { ..program, final_x: -1 }
    :deadlock => Program {
      ..program,
      threads: program.threads.map(code => code + [:lock(:z), :lock(:z), :lock(:z)]),
    }
  }
}

fn resets_needed(program: Program, options: Options = Options {}) -> Int {
  with Exercise = Machine(program) {
    _ = explore(options)
    Exercise.reset.calls.size
  }
}

// Whatever is reported has to happen again when a learner replays it in a new process.
fn expect_no_false_failure(
  program: Program,
  damage: Damage,
  runs: Int,
  options: Options = Options {},
) {
  var verdict = Verdict.correct(:every_order)
  with Exercise = Machine.changing(program, damaged(program, damage), runs) {
    report = explore(options) catch :not_repeatable { return }
    verdict = report.verdict
  }

  with Exercise = Machine(program) {
    if verdict is :failure(failure) {
      expect replay(failure.timeline.schedule) == failure.timeline
    } else {
      expect explore(options).verdict == verdict
    }
  }
}

test "an exercise that breaks at any reset gets no false failure" {
  program = each(lost_update, unchecked_update, unnamed_update)
  expect_no_false_failure(program, each(Damage.all), each(1..resets_needed(program)))
}

test "an exercise that breaks while its bystander is being left out gets no false failure" {
  program = Program { threads: [[:think], [:increment(:x), :increment(:x)]], forbidden_x: 2 }
  expect_no_false_failure(program, each(Damage.all), each(1..resets_needed(program)))
}

// If no run has ended when an exercise breaks, there may be no sign of it. So these don't loop.
test "a generated exercise that breaks at a reset gets no false failure" (
  sketch: Sketch,
  damage: Damage,
  moment: u16,
) {
  set_time_limit(120s)
  program = sketch.program(each(Shape.small, :long, :wide))
  expect_no_false_failure(program, damage, 1 + moment % (resets_needed(program) - 1))
}

// Its first run is too long, so the first that ends follows the third reset.
const spins_first = Program {
  threads: [[:spin(:y), :load(:x), :store(:x)], [:store(:y), :load(:x), :store(:x)]],
  final_x: 2,
}

test "an exercise that spins, and breaks once some run has passed, gets no false failure" {
  expect_no_false_failure(spins_first, each(Damage.all), each(3..resets_needed(spins_first)))
}

// The only run is too long, and so is the first extra one. Each is replayed, so the first run that
// ends follows the fifth reset.
test "an exercise that breaks when only an extra run has passed gets no false failure" {
  options = Options { max_runs: 1, max_steps: 10 }
  runs = each(5..resets_needed(spins_first, options))
  expect_no_false_failure(spins_first, each(Damage.all), runs, options)
}

test "an exercise that changes during a search isn't called correct" {
  later = each(
    Program { threads: [[:load(:x), :store(:y)], [:load(:y), :store(:x)]] },
    Program { threads: [[:load(:x)], []] },
    Program { threads: [[], []] },
  )

  with Exercise = Machine.changing(unchecked_update, later, runs: each(1..5)) {
    expect explore(Options {}) fails :not_repeatable
  }
}

test "a failure that doesn't happen again isn't reported" {
  // Only the last replay differs: it passes, fails another way, or can't be completed.
  later = each(
    unchecked_update,
    Program { ..lost_update, forbidden: [1, 0, 0] },
    Program { threads: [[:load(:x)], []] },
  )

  with Exercise = Machine.changing(lost_update, later, runs: resets_needed(lost_update) - 1) {
    expect explore(Options {}) fails :not_repeatable
  }
}

test "a thread that's blocked when it's asked again isn't stepped"
    with Exercise = Machine(unchecked_update) {
  for is_blocked in [false, false, true] {
    Exercise.describe.answer_next(Description { is_blocked })
  }

  expect explore(Options {}) fails :not_repeatable
  expect Exercise.step never called
}

const hidden_lock = Program { threads: List.filled(2, [:lock(:y), :clear(:y)]), hidden: :y }

test "a lock that's left out of the descriptions is noticed" with Exercise = Machine(hidden_lock) {
  found = Interference { thread: 0, label: "lock(y)", other_thread: 1, other_label: "lock(y)" }
  expect explore(Options {}) fails :hidden_access(found)
}

test "a label that an independent step changes counts as a hidden access"
    with Exercise = Machine(Program { threads: [[:store(:x)], [:think]] }) {
  Exercise.describe.answer_next(Exercise.describe(0))
  Exercise.describe.answer_next(Description { label: copy "x is 0".bytes })
  found = Interference { thread: 0, label: "store(x)", other_thread: 1, other_label: "x is 0" }
  expect explore(Options {}) fails :hidden_access(found)
}

test "trying every order doesn't rely on the descriptions" with Exercise = Machine(hidden_lock) {
  report = explore(Options { tries_every_order: true })
  expect report.verdict == :correct(:every_order) and report.orders_passed == 2
}

test "a thread may wait for another without naming a variable, as in a join"
    with Exercise = Machine(Program { threads: [[:wait(:y)], [:store(:y)]], hidden: :y }) {
  expect explore(Options {}).verdict == :correct(:every_order)
}

test "a race on a variable that's left out is found" with Exercise = Machine(unnamed_update) {
  report = explore(Options {})
  failure = failure_of(report)
  expect failure.timeline.schedule == [0, 1, 1, 0] and failure.has_fewest_interruptions
  expect failure.timeline.ending == :failed_check("x is 1")
  expect failure.timeline.events.all(event => event.conflicts.is_empty())
  expect report.runs == 3 and report.orders_passed == 1 and report.extra_runs == 3
  expect failure.was_missed_by_skipping

  // Each search replays its first run. Then come the failure, the control and the failure again.
  // Nothing is marked, so it's tried without thread 1, and then replayed whole and confirmed.
  expect Exercise.reset.calls.size == report.runs + report.extra_runs + 5 + 5
  expect Exercise.check_end() is not none
}

test "a race on a variable that's left out is missed if it lies beyond the extra runs"
    with Exercise = Machine(unnamed_update) {
  max_extra_runs = each(0, 2)
  expect explore(Options { max_extra_runs }) == Report {
    verdict: :correct(:reads_and_writes),
    runs: 3,
    orders_passed: 1,
    extra_runs: max_extra_runs,
  }
}

const busy_flag = Program { threads: [[:spin_while(:x)], [:store(:x), :clear(:x)]], hidden: :x }

test "a spin that only an extra run reaches cuts the search short"
    with Exercise = Machine(busy_flag) {
  expect explore(Options { max_extra_runs: 0 }).verdict == :correct(:reads_and_writes)
  expect explore(Options {}).verdict == :cut_short(:max_steps)
}

test "a small program is refused or judged rightly, whichever variable it leaves out" (
  sketch: Sketch,
  hidden: Variable,
) {
  set_time_limit(120s)
  program = Program { ..sketch.program(each(Shape.all)), hidden }
  truth = survey(program)
  with Exercise = Machine(program) {
    report = explore(Options { max_steps: truth.max_steps }) catch :hidden_access(_) { return }
    match report.verdict {
      :correct(basis) => {
        expect truth.fewest_interruptions is none and truth.fewest_unfinished is none
        expect basis is :every_order and report.extra_runs == truth.schedules
      }

      :cut_short(limit) => expect limit is :max_steps and truth.fewest_unfinished is not none
      :failure(failure) => {
        expect failure.timeline.interruptions == truth.fewest_interruptions
        expect replay(failure.timeline.schedule) == failure.timeline
      }
    }
  }
}

test "given a size, a variable that a reset forgets is refused with its offset" {
  program = Program { threads: [[:store(:z), :store(:y)]], forgotten: :y, gives_size: true }
  with Exercise = Machine(program) { expect explore(Options {}) fails :reset_differs(4) }
}

test "every reset is compared with the call's first" {
  program = Program { ..each(lost_update, unchecked_update, unnamed_update), gives_size: true }
  later = Program { ..program, forgotten: :x }
  with Exercise = Machine.changing(program, later, runs: each(1..resets_needed(program))) {
    expect explore(Options {}) fails :reset_differs(0)
  }
}

test "each reset that's made to leave bystanders out is compared with the call's first" {
  threads: List<List<Instruction>> = [[:think], [:think], [:increment(:y)], [:increment(:x)]]
  program = Program { threads, forbidden: [1, 1, 0], gives_size: true }
  later = Program { ..program, forgotten: :x }
  with Exercise = Machine.changing(program, later, runs: each(1..resets_needed(program))) {
    expect explore(Options {}) fails :reset_differs(0)
  }
}

test "an exercise that breaks during a visit gets no false failure" {
  program = Program { ..each(lost_update, unchecked_update), gives_size: true }
  options = Options { max_runs: 1, max_extra_runs: 0 }
  runs = each(1..resets_needed(program, options))
  expect_no_false_failure(program, each(Damage.all), runs, options) catch :hidden_state {}
}
