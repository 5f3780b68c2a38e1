// One run of an exercise, from a reset. Nothing else resets or steps it.

import crc
import ./behavior { Behavior, behaves_as }
import ./exercise { BadChoice, Description, Exercise, Interference, Problem, Thread }
import ./step { Step, are_independent, only_share_reads }

// What a thread would do next.
pub type Next = ready(Step) | blocked(Step) | finished

pub spec fn can_move(threads: [Next], thread: Int) -> Bool {
  threads.get(thread) is some(:ready(_))
}

// Says that two threads can both move, and that their steps are independent.
pub spec fn are_swappable(threads: [Next], first: Int, second: Int) -> Bool {
  threads.get(first) is some(:ready(a))
    and threads.get(second) is some(:ready(b))
    and only_share_reads(a, b)
}

// How a run stands after its last step.
pub type Ending =
  | unfinished
  | passed
  | failed_check(Text)
  // Some thread is blocked, and none can move.
  | deadlock
  // Some thread can move, but whatever steps follow, the exercise can return to the same state.
  | livelock
  // The same, in an exercise that's meant to run for ever, with these threads blocked throughout.
  // There's at least one, and they're in ascending order.
  | stuck(List<Int>)

// There are two kinds of failure. An outright one ends the run.
pub spec fn fails_outright(ending: Ending) -> Bool { ending is :failed_check(_) | :deadlock }

pub fn Ending.is_outright_failure(self) -> Bool {
  claim result == fails_outright(self)

  self is :failed_check(_) | :deadlock
}

// The other kind is a trap, in which some thread can always move.
pub fn Ending.is_trap(self) -> Bool { self is :livelock | :stuck(_) }

// A step that was taken. It's an interruption if another thread took the step before, and could
// have gone on. A timeline adds one for each waiting thread, and only those can be spinning.
pub data Move { thread: Thread, step: Step, is_interruption: Bool, is_spinning: Bool = false }

// What a call's first reset left, which each later one has to leave too.
pub type FirstState =
  // The call has yet to reset the exercise.
  | unseen
  // The exercise gives no size, so there's nothing to compare.
  | no_size
  | bytes(List<u8>)

pub type Run {
  thread_count: Size,
  // What this run's reset left, so it's never `unseen`.
  pub readonly first_state: FirstState,
  pub readonly moves: List<Move> = [],
  // Each thread's next step. It's empty if `check_step` has failed.
  pub readonly threads: List<Next> = [],
  // The same, as it was before the last move.
  earlier_threads: List<Next> = [],
  // It's never a trap, since one run can't tell that from being unfinished.
  pub readonly ending: Ending = :unfinished,
  // A checksum of how the exercise describes its threads now.
  pub readonly checksum: u32 = 0,
  // The same, of every state so far.
  pub readonly fingerprint: u32 = 0,
}

// Returns the thread that took each step. It's what claims use for `schedule`.
pub spec fn Run.threads_moved(self) -> [Int] { @moves.map(move => Int(move.thread)) }

// Says that the exercise was reset once, and has since taken just the steps that the run records.
pub spec fn Run.is_up_to_date(self) -> Bool {
  Exercise.reset.calls.size == 1
    and Exercise.step.calls.map(call => Int(call.args.thread)) == @threads_moved()
}

// Says that the ending follows from what the threads would do next, unless a check has failed.
pub spec fn Run.has_fitting_ending(self) -> Bool {
  can_go_on = @threads.any(next => next is :ready(_))
  match @ending {
    :unfinished => can_go_on
    :passed => @threads.all(next => next is :finished)
    :deadlock => not can_go_on and @threads.any(next => next is :blocked(_))
    :failed_check(_) => true
    :livelock | :stuck(_) => false
  }
}

pub spec fn gives_a_size() -> Bool {
  any Exercise.state() returned bytes { not bytes.is_empty() }
}

pub fn Run.start(expected: FirstState = :unseen) -> Run fails Problem {
  // It resets the exercise, and then returns what an inspection of all its threads found.
  claim before Run.inspect(_) { Exercise.reset called }
  claim if succeeds {
    result.moves.is_empty()
      and result.has_fitting_ending()
      and last Exercise.thread_count() returned count
      and count == result.thread_count
      and any Run.inspect(inspected) returned _ { inspected == result }
  }

  thread_count = Size.of(Exercise.thread_count()) else fail :no_threads
  if thread_count == 0 { fail :no_threads }

  Exercise.reset()
  bytes = Exercise.state()
  if expected is :bytes(earlier) {
    for offset, byte in earlier {
      if bytes.get(offset) != byte { fail :reset_differs(offset) }
    }
  }

  first_state: FirstState = if bytes.is_empty() { :no_size } else { :bytes(bytes) }
  var run = Run { thread_count, first_state }
  run.inspect()
  run
}

// Says that the run's steps were taken by the first threads of the schedule, in order.
spec fn Run.follows(self, schedule: [Int]) -> Bool {
  @moves.size <= schedule.size and every at, move in @moves { move.thread == schedule[at] }
}

// Says that the run is just as an inspection left it.
spec fn Run.was_inspected(self) -> Bool {
  @has_fitting_ending() and any Run.inspect(inspected) returned _ { inspected == self }
}

// Runs a schedule from the start, until it's used up or a check fails.
pub fn Run.replay(schedule: [Int], first_state: FirstState = :unseen) -> Run fails Problem {
  claim before Exercise.reset() { Exercise.step never called }
  claim before Run.inspect(inspected) { inspected.is_up_to_date() }
  claim if succeeds { result.follows(schedule) and result.was_inspected() }
  claim if succeeds {
    result.moves.size == schedule.size or result.ending is :failed_check(_)
  }

  claim if succeeds { result.is_up_to_date() }
  claim every behavior: Behavior {
    if succeeds and behaves_as(behavior) { behavior.explains(result) }
  }

  var run = Run.start(first_state)
  for position, thread in schedule {
    invariant run.moves.size == position and run.follows(schedule) and run.is_up_to_date()
    invariant run.was_inspected()
    invariant every behavior: Behavior {
      if behaves_as(behavior) { behavior.explains(run) }
    }

    if run.ending is :failed_check(_) { break }
    is_ready = run.threads.get(thread) is some(:ready(_))
    if not is_ready or not run.advance(thread) { fail :cannot_step(BadChoice { position, thread }) }
  }

  run
}

// Runs the same schedule again, and fails unless it takes the same steps to the same end.
pub fn Run.confirm(self) fails Problem {
  again = Run.replay(@schedule(), @first_state) catch problem {
    fail if problem is :reset_differs(_) { problem } else { :not_repeatable }
  }

  if again != self { fail :not_repeatable }
}

// Takes a thread's next step. Returns false, and does nothing, if the thread can't take one.
pub fn Run.advance(edit self, thread: Int) -> Bool {
  // The moves are a true record of the steps that the exercise was told to take.
  claim before Exercise.step(stepped) { stepped == thread }
  claim Exercise.step.calls.size == if result { 1 } else { 0 }
  claim if result {
    @threads_moved() == (old self).threads_moved() + [thread]
  } else {
    self == old self
  }

  claim if result {
    @moves.last() is some(move)
      and @moves == old @moves + [move]
      and any Exercise.describe(described) returned next {
        described == thread and is_described_by(:ready(move.step), next)
      }
  }

  claim if result {
    @interruptions()
      == (old self).interruptions()
        + if (old self).running() is some(running) and running != thread { 1 } else { 0 }
  }

  // Every step is followed by an inspection, so no state goes unchecked.
  claim before Run.inspect(it) {
    Exercise.step called and it.threads_moved() == (old self).threads_moved() + [thread]
  }

  claim if result {
    any Run.inspect(inspected) returned _ { inspected == self }
  }

  claim if result { @has_fitting_ending() }
  claim @thread_count == old @thread_count

  // A thread that can move is never refused.
  claim if not result and 0 <= thread < old @threads.size {
    last Exercise.describe(described) returned next
      and described == thread
      and (next.is_blocked or next.is_finished)
  }

  if not 0 <= thread < @threads.size { return false }
  :ready(step) = next_of(Exercise.describe(thread)) else return false

  Exercise.step(thread)
  is_interruption = @running() is some(running) and running != thread
  @moves.push(Move { thread, step, is_interruption })
  @inspect()
  true
}

// Returns the thread that took the last step, if it can take another.
pub fn Run.running(self) -> Thread? {
  claim every thread: Thread {
    (result == thread) == (@moves.last()?.thread == thread and can_move(@threads, thread))
  }

  thread = (try @moves.last()).thread
  if @threads.get(thread) is some(:ready(_)) { thread } else { none }
}

// Looks for a thread that was ready, and whose step the last move changed or blocked, though the
// two were described as independent. Sleep sets would then skip orders that matter. Waking a thread
// is harmless, since it wasn't asleep.
pub fn Run.hidden_access(self) -> Interference? {
  move = try @moves.last()
  for thread, next in @threads {
    :ready(step) = @earlier_threads[thread] else continue
    is_unchanged = next is :ready(now) and now == step
    if thread != move.thread and not is_unchanged and are_independent(step, move.step) {
      return Interference {
        thread: move.thread,
        label: move.step.label,
        other_thread: thread,
        other_label: step.label,
      }
    }
  }

  none
}

// Returns the exercise's bytes, which claims take to be those of the state that this run is in.
pub fn Run.state(self) -> List<u8> { Exercise.state() }

pub fn Run.schedule(self) -> List<Int> { @moves.map(move => move.thread) }

pub fn Run.has_failed_the_step_check(self) -> Bool { @threads.is_empty() }

pub fn Run.interruptions(self) -> Size { @moves.count(move => move.is_interruption) }

// Says that the exercise was asked about each of its threads, and that `threads` has its answers.
spec fn were_described(threads: [Next], thread_count: Int) -> Bool {
  threads.size == thread_count
    and every thread in 0..thread_count { Exercise.describe(thread) called }
    and every Exercise.describe(thread) returned description {
      thread < threads.size and is_described_by(threads[thread], description)
    }
}

// Finds out how things stand. The check comes first, since an exercise that's in a bad state may
// not be able to describe its steps.
fn Run.inspect(edit self) {
  claim @moves == old @moves and @has_fitting_ending()

  // A check's complaint is always the ending, and no other ending is called a failed check.
  claim Exercise.check_step called
  claim (@ending is :failed_check(_))
    == (Exercise.check_step returned some(_) or Exercise.check_end returned some(_))

  claim Exercise.check_step returned some(_) or were_described(@threads, @thread_count)

  // It has passed only if every thread has finished, and both checks held.
  claim if @ending is :passed {
    Exercise.check_step returned none
      and Exercise.check_end returned none
      and every Exercise.describe(_) returned next { next.is_finished }
  }

  // It's a deadlock only if no thread can move, and some thread hasn't finished.
  claim if @ending is :deadlock {
    every Exercise.describe(_) returned next { next.is_finished or next.is_blocked }
      and any Exercise.describe(_) returned next { not next.is_finished }
  }

  claim if @ending is :unfinished {
    any Exercise.describe(_) returned next { not next.is_finished and not next.is_blocked }
  }

  // The check at the end can't complain about a run that hasn't ended.
  claim before Exercise.check_end() {
    every thread in 0..old @thread_count { Exercise.describe(thread) called }
      and every Exercise.describe(_) returned next { next.is_finished }
  }

  swap(edit @threads, edit @earlier_threads)
  @threads.clear()
  @checksum = 0
  if Exercise.check_step() is some(message) {
    @ending = :failed_check(message.utf8_lossy())
    return
  }

  for thread in 0..@thread_count {
    description = Exercise.describe(thread)
    @checksum = add_to_checksum(@checksum, description)
    @threads.push(next_of(description))
  }

  @fingerprint = crc.crc32c(@fingerprint, @checksum.le_bytes())
  @ending = if @threads.any(next => next is :ready(_)) {
    :unfinished
  } else if @threads.any(next => next is :blocked(_)) {
    :deadlock
  } else if Exercise.check_end() is some(message) {
    :failed_check(message.utf8_lossy())
  } else {
    :passed
  }
}

spec fn is_described_by(next: Next, description: Description) -> Bool {
  match next {
    :finished => description.is_finished
    :ready(step) | :blocked(step) => not description.is_finished
      and (next is :blocked(_)) == description.is_blocked
      and is_parsed_from(step, description)
  }
}

spec fn is_parsed_from(step: Step, it: Description) -> Bool {
  if Step.parse(it.label, it.reads, it.writes) returns parsed { step == parsed }
}

fn next_of(description: Description) -> Next {
  claim is_described_by(result, description)

  if description.is_finished { return :finished }

  step = Step.parse(description.label, description.reads, description.writes)
  if description.is_blocked { :blocked(step) } else { :ready(step) }
}

fn add_to_checksum(checksum: u32, description: Description) -> u32 {
  if description.is_finished { return crc.crc32c(checksum, "finished") }

  var sum = crc.crc32c(checksum, description.label)
  sum = crc.crc32c(sum, if description.is_blocked { "blocked" } else { "ready" })
  sum = crc.crc32c(sum, description.reads)
  sum = crc.crc32c(sum, "|")
  crc.crc32c(sum, description.writes)
}
