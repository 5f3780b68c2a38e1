// Leaves out of a failure the threads that had no part in it.
//
// The marks only suggest which those are. A check may look at any variable, and a deadlock needs
// the other threads to have finished. So steps are only left out if the rest still fail when
// they're replayed.

import ./baseline { Baseline }
import ./behavior { Behavior, behaves_as, shows_its_state }
import ./exercise { Problem }
import ./report { Failure }
import ./run { Ending, Run, fails_outright, gives_a_size }
import ./timeline { Event, Timeline }
import ./traps { trap_after }
import ./visit { is_true_of, was_replayed }

// Says that a thread takes a step but not the last, has no marked access and isn't shown waiting.
spec fn is_bystander(thread: Int, timeline: Timeline) -> Bool {
  timeline.schedule.has(thread)
    and timeline.schedule.last() != thread
    and timeline.events.all(event => event.thread != thread or event.conflicts.is_empty())
    and timeline.waiting.all(event => event.thread != thread)
}

// Says that two lists have the same steps, in the same order and with the same marks.
spec fn have_same_rows(first: [Event], second: [Event]) -> Bool {
  first.size == second.size and every at, event in first {
    event.thread == second[at].thread
      and event.step == second[at].step
      and event.conflicts == second[at].conflicts
  }
}

// Says that one timeline has just the other's steps that these threads didn't take, and its ending.
spec fn lacks_just(threads: [Int], shorter: Timeline, whole: Timeline) -> Bool {
  have_same_rows(shorter.events, whole.events.filter(event => not threads.has(event.thread)))
    and shorter.schedule == shorter.events.map(event => Int(event.thread))
    and shorter.ending == whole.ending
    and shorter.waiting == whole.waiting
}

// Says that a failure is the one that was found, but for the bystanders that it names.
pub spec fn is_shortened_from(failure: Failure, found: Failure) -> Bool {
  if not found.timeline.schedule.any(it => is_bystander(it, found.timeline)) {
    return failure == found
  }

  threads = failure.threads_left_out
  threads.all(it => is_bystander(it, found.timeline))
    and threads.is_sorted()
    and lacks_just(threads, failure.timeline, found.timeline)
    and failure.steps_left_out == found.timeline.schedule.size - failure.timeline.schedule.size
    and failure.has_fewest_interruptions == found.has_fewest_interruptions
    and failure.was_missed_by_skipping == found.was_missed_by_skipping
}

// Returns the failure without the bystanders that it can do without, and leaves the exercise at its
// end.
pub fn without_bystanders(take found: Failure, baseline: Baseline) -> Failure fails Problem {
  claim if succeeds { is_shortened_from(result, old found) }
  claim if succeeds and (old found).timeline.is_marked_rightly() {
    result.timeline.is_marked_rightly()
  }

  claim every behavior: Behavior {
    if succeeds
        and behaves_as(behavior)
        and shows_its_state(behavior)
        and is_true_of(old found, behavior) {
      is_true_of(result, behavior)
    }
  }

  claim if succeeds
      and (fails_outright((old found).timeline.ending) or (old found).timeline.ending.is_trap()) {
    was_replayed(result.timeline) or (result == old found and Run.replay never called)
  }

  claim gives_a_size() or Run.state never called

  bystanders = bystanders_in(found.timeline)
  if bystanders.is_empty() { return found }

  left_out = needless(bystanders, found, baseline).sorted()
  (run, timeline) = replay_without(left_out, found, baseline) else fail :not_repeatable
  baseline.confirm(run)
  steps_left_out = found.timeline.schedule.size - timeline.schedule.size
  Failure { ..found, timeline, threads_left_out: left_out, steps_left_out }
}

// The last to move comes first, since it may have waited for the others.
fn bystanders_in(timeline: Timeline) -> List<Int> {
  claim every thread: Int { result.has(thread) == is_bystander(thread, timeline) }

  var involved = Set.of(timeline.waiting.map(event => Int(event.thread)))
  for at, event in timeline.events {
    invariant every thread: Int {
      involved.has(thread)
        == (timeline.waiting.any(it => it.thread == thread)
          or timeline.events[..at].any(it => it.thread == thread and not it.conflicts.is_empty()))
    }

    if not event.conflicts.is_empty() { involved.add(event.thread) }
  }

  Set.of(timeline.schedule.reversed()).keys().filter(thread => {
    not involved.has(thread) and timeline.schedule.last() != thread
  })
}

// Returns the bystanders that the failure can do without.
fn needless(bystanders: [Int], found: Failure, baseline: Baseline) -> List<Int> fails Problem {
  claim if succeeds { result.all(thread => bystanders.has(thread)) }
  claim gives_a_size() or Run.state never called

  if replay_without(bystanders, found, baseline) is not none { return bystanders }
  if bystanders.size == 1 { return [] }

  // Only the step check can fail while a bystander has yet to run, so a replay for each one would
  // be wasted on any other failure.
  (whole, _) = replay_without([], found, baseline) else fail :not_repeatable
  if not whole.has_failed_the_step_check() { return [] }

  // One that was needed may no longer be, once another has gone.
  var left_out = List<Int>()
  loop {
    earlier_count = left_out.size
    for thread in bystanders {
      if left_out.has(thread) { continue }
      left_out.push(thread)
      if replay_without(left_out, found, baseline) is none { _ = left_out.pop() }
    }

    if left_out.size == earlier_count { return left_out }
  }
}

// Replays a failure without some threads. Returns none unless it takes all of the other steps, with
// the same marks, to the same end.
fn replay_without(threads: [Int], found: Failure, baseline: Baseline) -> (Run, Timeline)?
    fails Problem {
  claim if succeeds and result is some((run, timeline)) {
    lacks_just(threads, timeline, found.timeline)
      and timeline.is_marked_rightly()
      and timeline.schedule == run.schedule()
      and if timeline.ending.is_trap() {
        any trap_after(tested) returned trap { tested == run and trap == timeline.ending }
      } else {
        timeline.ending == run.ending
      }
  }

  claim every behavior: Behavior {
    if succeeds
        and result is some((_, timeline))
        and behaves_as(behavior)
        and shows_its_state(behavior)
        and is_true_of(found, behavior) {
      is_true_of(Failure { ..found, timeline }, behavior)
    }
  }

  claim gives_a_size() or Run.state never called

  whole = found.timeline
  left_out = Set.of(threads)
  remaining = whole.events.filter(event => not left_out.has(event.thread))
  schedule = remaining.map(event => Int(event.thread))
  run = Run.replay(schedule, baseline.first_state) catch :cannot_step(_) { return none }

  // A thread that a bystander had blocked may now be interrupted instead.
  if found.has_fewest_interruptions and run.interruptions() > whole.interruptions { return none }

  trap: Ending? = if whole.ending.is_trap() { whole.ending } else { none }
  shorter = Timeline.of(run, trap)
  is_same = shorter.ending == whole.ending
    and shorter.waiting == whole.waiting
    and are_alike(shorter.events, remaining)
    and (trap is none or trap_after(run) == trap)
  if is_same { (run, shorter) } else { none }
}

// Returns whether two lists of steps differ only in which are interruptions.
fn are_alike(first: [Event], second: [Event]) -> Bool {
  claim result == have_same_rows(first, second)

  first.size == second.size and every at, event in first {
    other = second[at]
    event.thread == other.thread and event.step == other.step and event.conflicts == other.conflicts
  }
}
