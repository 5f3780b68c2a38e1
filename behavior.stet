// What an exercise would do under every schedule, including those that were never run. Claims use
// this to say what a verdict means. It knows nothing of the search, and none of it is built.

import ./run { Ending, Next, Run, are_swappable, can_move, fails_outright }
import ./timeline { Timeline }

pub spec data State {
  // `check_step` complains, or every thread has finished and `check_end` does.
  fails_a_check: Bool = false,
  threads: List<Next> = [],
  // For each thread that can move, the number of the state that its step leads to.
  successors: List<Int> = [],
  // It's empty if the exercise gives no size.
  bytes: List<u8> = [],
}

// Any exercise whose runs repeat is one of these. A reset leads to state 0.
pub spec data Behavior { states: List<State> }

// Says that each state that the library looked at was the one that this behavior gives for the
// steps taken since the reset.
pub spec fn behaves_as(behavior: Behavior) -> Bool {
  every Run.inspect(run) returned _ { behavior.agrees_with(run) }
}

// Says that the exercise kept the promise of its size: whenever a visit read its bytes, they told
// which state it was in. That's so of any exercise that had no visit.
pub spec fn shows_its_state(behavior: Behavior) -> Bool {
  every Run.state(run) returned bytes {
    behavior.state_with(bytes) == behavior.state_after(run.threads_moved())
  }
}

pub spec fn Behavior.state_with(self, bytes: [u8]) -> State {
  opaque

  @states.first_where(state => state.bytes == bytes) else State {}
}

pub spec fn Behavior.agrees_with(self, run: Run) -> Bool {
  state = @state_after(run.threads_moved())
  (run.ending is :failed_check(_)) == state.fails_a_check
    and (state.fails_a_check or run.threads == state.threads)
}

// Says that a check fails, or that there's a deadlock. In this file, to fail is always to fail
// outright. Traps have terms of their own, and `goes_wrong_in` covers both.
pub spec fn State.is_failure(self) -> Bool {
  @fails_a_check
    or (@threads.any(next => next is :blocked(_)) and not @threads.any(next => next is :ready(_)))
}

pub spec fn State.can_go_on(self) -> Bool {
  not @fails_a_check and @threads.any(next => next is :ready(_))
}

// Says that a thread is blocked, while another can move.
pub spec fn State.holds_up(self, thread: Int) -> Bool {
  @can_go_on() and @threads.get(thread) is some(:blocked(_))
}

pub spec fn State.has_passed(self) -> Bool {
  not @fails_a_check and @threads.all(next => next is :finished)
}

pub spec fn Behavior.step(self, state: State, thread: Int) -> State {
  @states.get(state.successors.get(thread) else 0) else State {}
}

pub spec fn Behavior.state_after(self, schedule: [Int]) -> State {
  thread = schedule.last() else return @states.first() else State {}
  @step(@state_after(schedule[..schedule.size - 1]), thread)
}

// Returns the thread that took the last step, if it could take another.
pub spec fn Behavior.running(self, schedule: [Int]) -> Int? {
  thread = schedule.last() else return none
  if can_move(@state_after(schedule).threads, thread) { thread } else { none }
}

pub spec fn Behavior.interruptions(self, schedule: [Int]) -> Int {
  claim result >= 0

  thread = schedule.last() else return 0
  before = schedule[..schedule.size - 1]
  @interruptions(before) + if @running(before) is some(other) and other != thread { 1 } else { 0 }
}

// Says that each thread can move when its turn comes, and that nothing fails before the last step.
pub spec fn Behavior.can_run(self, schedule: [Int]) -> Bool {
  thread = schedule.last() else return true
  before = schedule[..schedule.size - 1]
  state = @state_after(before)
  @can_run(before) and not state.is_failure() and can_move(state.threads, thread)
}

pub spec fn Behavior.fails_on(self, schedule: [Int]) -> Bool {
  @can_run(schedule) and @state_after(schedule).is_failure()
}

pub spec fn Behavior.never_fails(self) -> Bool {
  every schedule: List<Int> { not @fails_on(schedule) }
}

pub spec fn Behavior.never_fails_with_fewer(self, interruptions: Int) -> Bool {
  every schedule: List<Int> {
    if @fails_on(schedule) { @interruptions(schedule) >= interruptions }
  }
}

// Says that at most this many steps can lead from a state to one in which the exercise has passed.
pub spec fn Behavior.can_finish(self, state: State, steps: Int) -> Bool {
  opaque

  decreases steps

  state.has_passed()
    or (steps > 0 and state.can_go_on() and any thread in 0..state.threads.size {
      can_move(state.threads, thread) and @can_finish(@step(state, thread), steps - 1)
    })
}

pub spec fn Behavior.can_always_finish(self) -> Bool {
  opaque

  every schedule: List<Int> {
    if @can_run(schedule) {
      any steps: Int { @can_finish(@state_after(schedule), steps) }
    }
  }
}

// Says that after this schedule, and whatever follows it, some thread can move and nothing fails.
pub spec fn Behavior.never_ends_after(self, schedule: [Int]) -> Bool {
  opaque

  every longer: List<Int> {
    if schedule.is_prefix_of(longer) and @can_run(longer) { @state_after(longer).can_go_on() }
  }
}

// Says that a thread is blocked after this schedule, and whatever follows it, while others go on.
pub spec fn Behavior.is_blocked_for_good(self, thread: Int, schedule: [Int]) -> Bool {
  opaque

  every longer: List<Int> {
    if schedule.is_prefix_of(longer) and @can_run(longer) { @state_after(longer).holds_up(thread) }
  }
}

pub spec data Wait { thread: Size, states: List<State> }

// Says that the thread is blocked in each of the states, and that no step leads out of them.
pub spec fn Behavior.is_endless(self, wait: Wait) -> Bool {
  every state in wait.states {
    state.holds_up(wait.thread) and every mover: Int {
      if can_move(state.threads, mover) { wait.states.has(@step(state, mover)) }
    }
  }
}

pub spec fn Behavior.never_blocks_for_good(self) -> Bool {
  opaque

  every schedule: List<Int> {
    every wait: Wait {
      if @can_run(schedule) and @is_endless(wait) { not wait.states.has(@state_after(schedule)) }
    }
  }
}

// Says that no schedule leads to a livelock, or if it's meant to run for ever, to a stuck state.
pub spec fn Behavior.has_no_trap(self, runs_forever: Bool) -> Bool {
  if runs_forever { @never_blocks_for_good() } else { @can_always_finish() }
}

// Says that nothing ends after this schedule, and that no thread which the trap lists moves again.
pub spec fn Behavior.is_trapped_after(self, schedule: [Int], trap: Ending) -> Bool {
  @never_ends_after(schedule)
    and if trap is :stuck(threads) {
      every thread in threads { @is_blocked_for_good(thread, schedule) }
    }
}

// Says that a timeline's schedule fails, or else that it can run and then is in its trap.
pub spec fn Behavior.goes_wrong_in(self, timeline: Timeline) -> Bool {
  if not timeline.ending.is_trap() { return @fails_on(timeline.schedule) }
  @can_run(timeline.schedule) and @is_trapped_after(timeline.schedule, timeline.ending)
}

// Says that a timeline has the kind of failure that its schedule leads to, if any. That's claimed
// of both `explore` and `replay`, so they can't disagree.
pub spec fn ends_rightly(timeline: Timeline, behavior: Behavior) -> Bool {
  state = behavior.state_after(timeline.schedule)
  (timeline.ending is :failed_check(_)) == state.fails_a_check
    and fails_outright(timeline.ending) == state.is_failure()
}

// Says that this behavior could have made the run, with that many interruptions.
pub spec fn Behavior.explains(self, run: Run) -> Bool {
  @agrees_with(run)
    and @can_run(run.threads_moved())
    and run.interruptions() == @interruptions(run.threads_moved())
}

// Says that steps which are described as independent really are. Unless it fails a check, neither
// blocks the other, and both orders lead to the same state. That's so of an exercise that names
// every shared variable that it touches.
pub spec fn Behavior.is_described_truly(self) -> Bool {
  every state in @states {
    every first in 0..state.threads.size {
      every second in 0..state.threads.size { @commute_if_independent(state, first, second) }
    }
  }
}

pub spec fn Behavior.commute_if_independent(self, state: State, first: Int, second: Int) -> Bool {
  opaque

  if first == second or not are_swappable(state.threads, first, second) { return true }
  after_first = @step(state, first)
  after_second = @step(state, second)
  if state.fails_a_check or after_first.fails_a_check or after_second.fails_a_check { return true }
  can_move(after_first.threads, second) and @step(after_first, second) == @step(after_second, first)
}
