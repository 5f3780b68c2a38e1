import random
import ./exercise { Exercise }
import ./helpers { Tight, failure_of }
import ./machine {
  Instruction, Machine, Program, Variable, crossed_locks, lost_update, spin_under_lock,
}
import ./maze { Maze, Walker }
import ./reorder { explore, explore_whole, replay }
import ./report { Options, Report }

// x counts the seats that were sold, and there's only one.
const clerk: List<Instruction> = [:skip_if(:x), :increment(:x)]
const sweeper: List<Instruction> = List.filled(3, Instruction.increment(:y))
const thinker: List<Instruction> = [:think, :think]

fn matatu(threads: [List<Instruction>]) -> Program { Program { threads, forbidden_x: 2 } }

// Returns a program's failure, having checked that the exercise was left at its end, and that it
// replays.
fn checked_failure(program: Program, options: Options = Options {}) -> Failure {
  with Exercise = Machine(Program { ..program, gives_size: true }) {
    failure = failure_of(explore(options))
    state = Exercise.state()
    expect replay(failure.timeline.schedule) == failure.timeline and Exercise.state() == state
    failure
  }
}

fn Failure.summary(self) -> (List<Int>, List<Int>, Int) {
  (@timeline.schedule, @threads_left_out, @steps_left_out)
}

test "a bystander is left out, however the failure was found" {
  options = each(
    Options {},
    Options { tries_every_order: true },
    Options { max_runs: 3 },   // An extra run finds it.
    Options { max_runs: 14 },  // It takes a visit to show that it has the fewest interruptions.
  )

  failure = checked_failure(matatu([sweeper, clerk, clerk]), options)
  expect failure.summary() == ([1, 2, 2, 1], [0], 3)
  expect failure.timeline.interruptions == 1 and failure.has_fewest_interruptions
}

test "a visit's own failure is a shortest, so it has no bystander to leave out" {
  failure =
    checked_failure(matatu([sweeper, clerk, clerk]), Options { max_runs: 1, max_extra_runs: 0 })
  expect failure.summary() == ([1, 2, 2, 1], [], 0)
}

test "an interruption by a bystander passes to the thread after it" {
  failure = checked_failure(matatu([clerk, sweeper, clerk]))
  expect failure.summary() == ([0, 2, 2, 0], [1], 3)
  expect failure.timeline.events.map(it => it.is_interruption) == [false, true, false, false]
}

expect checked_failure(matatu([sweeper, thinker, clerk, clerk])).summary()
  == ([2, 3, 3, 2], [0, 1], 5)

test "a thread with one marked access keeps all of its steps" {
  expect checked_failure(matatu([sweeper + [:load(:x)], clerk, clerk])).summary()
    == ([0, 0, 0, 0, 1, 2, 2, 1], [], 0)
}

test "the thread that takes the last step stays" {
  expect checked_failure(matatu([sweeper, [:increment(:x), :increment(:x)]])).summary()
    == ([1, 1], [0], 3)
}

test "a bystander stays if the step check depends on it" {
  program = Program { threads: [sweeper, clerk, clerk], forbidden: [2, 3, 0] }
  expect checked_failure(program).summary() == ([0, 0, 0, 1, 2, 2, 1], [], 0)
}

test "a bystander stays if the failure only comes once it has finished" {
  program = each(lost_update, crossed_locks, spin_under_lock)
  failure = checked_failure(
    Program { ..program, threads: [thinker] + program.threads },
    Options { max_steps: 10 },
  )
  expect failure.timeline.schedule.count(it => it == 0) == 2
  expect failure.threads_left_out.is_empty() and failure.steps_left_out == 0
}

test "a bystander stays if another thread waits for it without naming a variable" {
  program = Program { ..matatu([sweeper, [:wait(:y)] + clerk, clerk]), hidden: :y }
  expect checked_failure(program).summary() == ([0, 0, 0, 1, 1, 2, 2, 1], [], 0)
}

// Thread 1 stops at the lock that thread 0 has taken. Without thread 0, it would be interrupted.
const held_lock = matatu([[:lock(:y)], [:increment(:x), :lock(:y), :clear(:x)], [:increment(:x)]])

test "a bystander stays if the fewest interruptions take its help" {
  failure = checked_failure(held_lock)
  expect failure.summary() == ([0, 1, 2], [], 0)
  expect failure.timeline.interruptions == 0 and failure.has_fewest_interruptions
}

// Returns what becomes of the failure that a schedule leads to.
fn shortened(schedule: [Int], has_fewest_interruptions: Bool = false) -> Failure {
  without_bystanders(Failure { timeline: replay(schedule), has_fewest_interruptions }, Baseline {})
}

test "a bystander that saves an interruption goes if the report doesn't say fewest"
    with Exercise = Machine(held_lock) {
  failure = shortened([0, 1, 2])
  expect failure.summary() == ([1, 2], [0], 1) and failure.timeline.interruptions == 1
}

test "interruptions are counted over what remains"
    with Exercise = Machine(matatu([sweeper, clerk, clerk])) {
  failure = shortened([1, 0, 2, 0, 2, 1])
  expect failure.summary() == ([1, 2, 2, 1], [0], 2)
  expect failure.timeline.interruptions == 1 and not failure.has_fewest_interruptions
}

test "a bystander stays if the message depends on it"
    with Exercise = Machine(matatu([sweeper, clerk, clerk])) {
  found = Failure { timeline: replay([0, 1, 2, 2, 1]), has_fewest_interruptions: false }
  for _ in 0..4 { Exercise.check_step.answer_next(none) }
  Exercise.check_step.answer_next(copy "nothing was swept".bytes)
  expect without_bystanders(found, Baseline {}) == found
}

test "the bystanders that a failure can do without go, though another has to stay" {
  program = Program { threads: [thinker, sweeper, thinker, clerk, clerk], forbidden: [2, 3, 0] }
  expect checked_failure(program).summary() == ([1, 1, 1, 3, 4, 4, 3], [0, 2], 4)
}

test "a bystander goes once the one that needed it has gone" {
  // Thread 0 can only take its first step after thread 1's, and yet it's tried second.
  threads: List<List<Instruction>> = [
    [:wait(:y)],
    [:store(:y), :clear(:y)],
    [:store(:z)],
    [:store(:x)],
  ]
  with Exercise = Machine(Program { threads, forbidden: [1, 0, 1], hidden: :y }) {
    expect shortened([1, 0, 1, 2, 3]).summary() == ([2, 3], [0, 1], 3)
  }
}

test "bystanders aren't tried one at a time for a failure that needs them finished" {
  threads = List.filled(20, thinker) + lost_update.threads
  with Exercise = Machine(Program { ..lost_update, threads }) {
    schedule = List.filled_by(40, step => step / 2) + [20, 21, 21, 20]
    expect shortened(schedule).summary() == (schedule, [], 0)

    // It's found, tried without them all, replayed whole twice and confirmed.
    expect Exercise.reset.calls.size == 5
  }
}

// The rest compares whole reports with a plain model, which only uses `replay`.

fn is_a_bystander(thread: Int, timeline: Timeline) -> Bool {
  steps = timeline.events.filter(it => it.thread == thread)
  not steps.is_empty()
    and steps.all(it => it.conflicts.is_empty())
    and timeline.events.last()?.thread != thread
    and timeline.waiting.all(it => it.thread != thread)
}

// Returns the timeline without these threads, unless that would break a rule.
fn due_timeline(found: Failure, threads: [Int]) -> Timeline? {
  whole = found.timeline
  shorter = replay(whole.schedule.filter(it => not threads.has(it))) catch :cannot_step(_) {
    return none
  }

  rows = whole.events.filter(it => not threads.has(it.thread))
  if shorter.events.map(it => (it.thread, it.step, it.conflicts))
      != rows.map(it => (it.thread, it.step, it.conflicts)) {
    return none
  }

  if shorter.ending != whole.ending or shorter.waiting != whole.waiting { return none }
  if found.has_fewest_interruptions and shorter.interruptions > whole.interruptions { return none }
  shorter
}

type Fate = no_bystanders | all_go | some_go | all_stay

// Checks the report, and returns what became of its bystanders.
fn expect_due_bystanders(options: Options) -> Fate {
  whole = explore_whole(options) catch :hidden_access(_) { return :no_bystanders }
  report = explore(options)
  last_state = Exercise.state()
  (:failure(found), :failure(shown)) = (whole.verdict, report.verdict) else {
    expect report == whole
    return :no_bystanders
  }

  all = List
    .filled_by(Exercise.thread_count(), thread => Int(thread))
    .filter(it => is_a_bystander(it, found.timeline))
  gone = all.filter(it => not shown.timeline.schedule.has(it))
  failure = Failure {
    ..found,
    timeline: due_timeline(found, gone) else panic("leaving out {gone} breaks a rule"),
    threads_left_out: gone,
    steps_left_out: found.timeline.schedule.count(it => gone.has(it)),
  }

  expect report == Report { ..whole, verdict: :failure(failure) } and Exercise.state() == last_state
  if all.is_empty() { return :no_bystanders }
  if gone == all { return :all_go }

  expect due_timeline(found, all) is none
  if found.timeline.ending is :failed_check(_) {
    for other in all {
      expect gone.has(other) or due_timeline(found, gone + [other]) is none
    }
  }

  if gone.is_empty() { :all_stay } else { :some_go }
}

// Makes a program whose threads mostly keep to one variable, or to none.
fn crowd(seed: u64) -> Program {
  var rng = random.new(seed)
  threads = List.filled_by(3 + rng.below(3), _ => {
    own = Variable.all[rng.below(3)]
    choices: List<List<Instruction>> = [
      [:think],
      [:think],
      [:increment(own)],
      [:increment(own)],
      [:load(own)],
      [:lock(own)],
      [:wait(own), :think],
      [:spin(own)],
      [:increment(:x), :lock(own)],
      clerk,
    ]

    choices[rng.below(choices.size)]
  })

  hidden: Variable? = if rng.below(3) == 0 { Variable.all[rng.below(3)] } else { none }
  program = Program { threads, hidden, gives_size: rng.below(2) == 0 }
  match rng.below(4) {
    0 => Program { ..program, final_x: 1 }
    1 => Program { ..program, forbidden_x: 1 + rng.below(2) }
    else => Program { ..program, forbidden: [1, rng.below(2), rng.below(2)] }
  }
}

test "a program loses just the bystanders that can go" (
  seed: u64,
  max_runs: Tight,
  tries_every_order: Bool,
) {
  set_time_limit(120s)
  options = Options { max_runs, tries_every_order, max_steps: 10, max_extra_runs: 50 }
  with Exercise = Machine(crowd(seed)) {
    _ = expect_due_bystanders(options)
    _ = expect_due_bystanders(Options { ..options, max_runs: 200 })
  }
}

test "a maze whose steps name nothing loses just the bystanders that can go" (
  seed: u64,
  max_runs: Tight,
  max_steps: Tight,
) {
  set_time_limit(120s)
  maze = Maze { ..Maze.generate(seed), names_a_variable: false, gives_size: each(false, true) }
  with Exercise = Walker(maze) {
    _ = expect_due_bystanders(Options { max_runs, max_steps, max_extra_runs: 3 })
    _ = expect_due_bystanders(Options { max_runs, max_steps, tries_every_order: true })
  }
}

test "a maze that may get stuck loses just the bystanders that can go" (seed: u64) {
  set_time_limit(120s)
  with Exercise = Walker(Maze { ..Maze.generate_endless(seed), names_a_variable: false }) {
    _ = expect_due_bystanders(Options { max_runs: 1, max_steps: 15, tries_every_order: true })
  }
}

// Without this, a change to the generator could leave that test with nothing to leave out.
test "the generated programs' bystanders meet every fate" {
  var fates = List<Fate>()
  for seed in 0..200 {
    with Exercise = Machine(crowd(u64(seed))) {
      fates.push(expect_due_bystanders(Options { max_runs: 50, max_steps: 10, max_extra_runs: 50 }))
    }
  }

  for fate in Fate.all { expect fates.count(it => it == fate) >= 3 }
}
