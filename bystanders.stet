// Leaves out of a failure the threads that had no part in it.
//
// The marks only suggest which those are. A check may look at any variable, and a deadlock needs
// the other threads to have finished. So steps are only left out if the rest still fail when
// they're replayed.

import ./exercise { Problem }
import ./livelock { ends_in_a_livelock }
import ./report { Failure }
import ./run { Run }
import ./timeline { Event, Timeline }

// Returns the failure without the bystanders that it can do without, and leaves the exercise at its
// end. `control` is an early run to confirm it against.
pub fn without_bystanders(take found: Failure, first_state: [u8], control: Run?) -> Failure
    fails Problem {
  bystanders = bystanders_in(found.timeline)
  if bystanders.is_empty() { return found }

  left_out = needless(bystanders, found, first_state).sorted()
  run = replay_without(left_out, found, first_state) else fail :not_repeatable
  run.confirm_against(control)
  Failure {
    ..found,
    timeline: Timeline.of(run, is_livelock: found.timeline.ending is :livelock),
    threads_left_out: left_out,
    steps_left_out: found.timeline.schedule.size - run.moves.size,
  }
}

// The last to move comes first, since it may have waited for the others.
fn bystanders_in(timeline: Timeline) -> List<Int> {
  var involved = Set.of(timeline.waiting.map(event => Int(event.thread)))
  for event in timeline.events {
    if not event.conflicts.is_empty() { involved.add(event.thread) }
  }

  Set.of(timeline.schedule.reversed()).keys().filter(thread => {
    not involved.has(thread) and timeline.schedule.last() != thread
  })
}

// Returns the bystanders that the failure can do without.
fn needless(bystanders: [Int], found: Failure, first_state: [u8]) -> List<Int> fails Problem {
  if replay_without(bystanders, found, first_state) is not none { return bystanders }
  if bystanders.size == 1 { return [] }

  // Only the step check can fail while a bystander has yet to run, so a replay for each one would
  // be wasted on any other failure.
  whole = replay_without([], found, first_state) else fail :not_repeatable
  if not whole.has_failed_the_step_check() { return [] }

  // One that was needed may no longer be, once another has gone.
  var left_out = List<Int>()
  loop {
    earlier_count = left_out.size
    for thread in bystanders {
      if left_out.has(thread) { continue }
      left_out.push(thread)
      if replay_without(left_out, found, first_state) is none { _ = left_out.pop() }
    }

    if left_out.size == earlier_count { return left_out }
  }
}

// Replays a failure without some threads. Returns none unless it takes all of the other steps, with
// the same marks, to the same end.
fn replay_without(threads: [Int], found: Failure, first_state: [u8]) -> Run? fails Problem {
  whole = found.timeline
  left_out = Set.of(threads)
  remaining = whole.events.filter(event => not left_out.has(event.thread))
  run = Run.replay(remaining.map(event => Int(event.thread)), first_state) catch :cannot_step(_) {
    return none
  }

  // A thread that a bystander had blocked may now be interrupted instead.
  if found.has_fewest_interruptions and run.interruptions() > whole.interruptions { return none }

  is_livelock = whole.ending is :livelock
  shorter = Timeline.of(run, is_livelock)
  is_same = shorter.ending == whole.ending
    and shorter.waiting == whole.waiting
    and are_alike(shorter.events, remaining)
    and (not is_livelock or ends_in_a_livelock(run))
  if is_same { run } else { none }
}

// Returns whether two lists of steps differ only in which are interruptions.
fn are_alike(first: [Event], second: [Event]) -> Bool {
  first.size == second.size and every at, event in first {
    other = second[at]
    event.thread == other.thread and event.step == other.step and event.conflicts == other.conflicts
  }
}
