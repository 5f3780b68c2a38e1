// What a visit of an exercise's states adds to the report on its runs.

part proofs/visit

import ./baseline { Baseline }
import ./behavior { Behavior, behaves_as, ends_rightly, shows_its_state }
import ./exercise { Exercise, Problem }
import ./finding { Finding }
import ./report { Failure, Options, Report, Verdict, Visit }
import ./routes { Routes, no_schedule_is_missed }
import ./run { Run, fails_outright }
import ./states {
  Node, Scope, States, a_complete_visit_misses_nothing, are_complete, maps, retrace,
}
import ./timeline { Timeline }
import ./traps { is_small_trap, trap_after, traps_in }

// Says that a timeline is a failure's, and that the latest replay was of its schedule, to the same
// end. A trap is the one that `replay` would give.
pub spec fn was_replayed(timeline: Timeline) -> Bool {
  last Run.replay(schedule) returned again
    and schedule == timeline.schedule
    and if timeline.ending.is_trap() {
      any trap_after(run) returned trap { run == again and trap == timeline.ending }
    } else {
      fails_outright(timeline.ending) and again.ending == timeline.ending
    }
}

spec fn is_from_runs(verdict: Verdict) -> Bool {
  verdict is not :correct(:every_state)
    and if verdict is :failure(it) { fails_outright(it.timeline.ending) }
}

// Says that a failure is as the report gives it.
pub spec fn is_true_of(failure: Failure, behavior: Behavior) -> Bool {
  timeline = failure.timeline
  behavior.goes_wrong_in(timeline)
    and ends_rightly(timeline, behavior)
    and behavior.interruptions(timeline.schedule) == timeline.interruptions
    and if failure.has_fewest_interruptions {
      behavior.never_fails_with_fewer(timeline.interruptions)
    }
}

// Says the same of either verdict that a visit can give.
spec fn holds_of(verdict: Verdict, behavior: Behavior, runs_forever: Bool) -> Bool {
  match verdict {
    :failure(failure) => is_true_of(failure, behavior)
    :correct(:every_state) => behavior.never_fails() and behavior.has_no_trap(runs_forever)
    else => true
  }
}

// Says that a failure is the earlier one, or else one that a visit may report.
spec fn may_follow(failure: Failure, earlier: Finding, max_steps: Int) -> Bool {
  timeline = failure.timeline
  is_earlier = earlier.report.verdict is :failure(it)
    and it.timeline == timeline
    and it.was_missed_by_skipping == failure.was_missed_by_skipping
  is_earlier
    or (timeline.is_marked_rightly()
      and timeline.schedule.size <= max_steps
      and if failure.was_missed_by_skipping {
        earlier.was_search_correct and not timeline.ending.is_trap()
      })
}

// Returns whether a visit would have nothing to add.
fn is_settled(verdict: Verdict) -> Bool {
  verdict is :correct(:every_order) or (verdict is :failure(it) and it.has_fewest_interruptions)
}

// Returns the final report, given what the runs found.
pub fn conclude(earlier: Finding, options: Options) -> Report fails Problem {
  proved require is_from_runs(earlier.report.verdict)
  claim if succeeds and result.verdict is :failure(it) {
    may_follow(it, earlier, options.max_steps)
  }

  claim every behavior: Behavior {
    if succeeds
        and behaves_as(behavior)
        and shows_its_state(behavior)
        and holds_of(earlier.report.verdict, behavior, false) {
      holds_of(result.verdict, behavior, result.ignores_livelocks)
    }
  }

  first_state = earlier.baseline.first_state
  if first_state is not :bytes(_) { return earlier.report }

  runs_forever = Exercise.runs_forever()
  var report = earlier.report
  if options.max_states > 0 and not is_settled(report.verdict) {
    Options { max_states, max_steps, .. } = options
    states = States.visit(Scope { first_state, max_states, max_steps })
    (verdict, visit) = judge(states, earlier, max_steps, runs_forever)
    report = Report { ..report, verdict, visit, states: states.nodes.size }
  }

  Report {
    ..report,
    runs_forever,
    ignores_livelocks: runs_forever and report.verdict is :correct(_),
  }
}

fn extent_of(states: States) -> Visit {
  if states.is_complete() { return :complete }
  if states.has_overflowed { :stopped_by_max_states } else { :stopped_by_max_steps }
}

// Returns the verdict after a visit, and how that visit went.
fn judge(states: States, earlier: Finding, max_steps: Int, runs_forever: Bool) -> (Verdict, Visit)
    fails Problem {
  proved require is_from_runs(earlier.report.verdict)
  claim if succeeds {
    match result.0 {
      :failure(it) => may_follow(it, earlier, max_steps)
      else => earlier.report.verdict is not :failure(_) and match result.1 {
        :complete => result.0 is :correct(:every_state)
        :livelock_too_large if earlier.report.verdict is :correct(_) =>
          result.0 is :cut_short(:max_steps)
        else => result.0 == earlier.report.verdict
      }
    }
  }

  claim if succeeds and result.0 is :failure(it) { was_replayed(it.timeline) }
  claim every behavior: Behavior {
    if succeeds
        and behaves_as(behavior)
        and shows_its_state(behavior)
        and maps(states.nodes, behavior)
        and holds_of(earlier.report.verdict, behavior, runs_forever) {
      holds_of(result.0, behavior, runs_forever)
    }
  }

  proof a_complete_visit_sees_any_failure(states.nodes)
  extent = extent_of(states)
  if states.nodes.any(node => node.ending.is_outright_failure()) {
    return (:failure(simplest_outright_failure(states, earlier, max_steps)), extent)
  }

  // An earlier failure really happened, even if state that's kept elsewhere hid it from the visit.
  if earlier.report.verdict is :failure(failure) {
    return_to(failure.timeline, earlier.baseline)
    return (earlier.report.verdict, extent)
  }

  if extent is not :complete { return (earlier.report.verdict, extent) }

  match traps_in(states.nodes, runs_forever) {
    :absent => (:correct(:every_state), :complete)
    :all_too_large => (short_of_correct(earlier.report.verdict), :livelock_too_large)
    :found(sizes) =>
      (:failure(simplest_trap(sizes, states.nodes, earlier.baseline, max_steps)), :complete)
  }
}

// A trap that's too large to show still keeps an exercise from being correct.
fn short_of_correct(verdict: Verdict) -> Verdict {
  if verdict is :correct(_) { :cut_short(:max_steps) } else { verdict }
}

// Returns the visit's simplest failed check or deadlock, unless the earlier one is as simple.
fn simplest_outright_failure(states: States, earlier: Finding, max_steps: Int) -> Failure
    fails Problem {
  proved require is_from_runs(earlier.report.verdict)
  claim if succeeds { was_replayed(result.timeline) }
  claim if succeeds { may_follow(result, earlier, max_steps) }

  claim every behavior: Behavior {
    if succeeds
        and behaves_as(behavior)
        and maps(states.nodes, behavior)
        and (if earlier.report.verdict is :failure(it) { is_true_of(it, behavior) }) {
      is_true_of(result, behavior)
    }
  }

  is_goal = states.nodes.map(node => node.ending.is_outright_failure())
  routes = Routes.to(is_goal, states.nodes, max_steps)
  run = run_simplest(routes, earlier.baseline)
  if not run.ending.is_outright_failure() { fail :hidden_state }

  // A state that wasn't visited might fail with no interruption at all.
  fewest = if states.is_complete() { routes.fewest_interruptions(is_goal) } else { 0 }
  proof none_has_fewer(routes, fewest else 0)
  if earlier.report.verdict is :failure(failure)
      and failure.timeline.interruptions <= run.interruptions() {
    return_to(failure.timeline, earlier.baseline)
    return Failure { ..failure, has_fewest_interruptions: fewest == failure.timeline.interruptions }
  }

  earlier.baseline.confirm(run)
  Failure {
    timeline: Timeline.of(run),
    has_fewest_interruptions: fewest == run.interruptions(),
    was_missed_by_skipping: earlier.was_search_correct,
  }
}

// Returns the simplest of the traps that are small enough to give.
fn simplest_trap(sizes: [Size?], nodes: [Node], baseline: Baseline, max_steps: Int) -> Failure
    fails Problem {
  claim if succeeds { was_replayed(result.timeline) }
  claim if succeeds {
    result.timeline.is_marked_rightly()
      and result.timeline.schedule.size <= max_steps
      and not result.was_missed_by_skipping
  }

  claim every behavior: Behavior {
    if succeeds
        and behaves_as(behavior)
        and shows_its_state(behavior)
        and maps(nodes, behavior)
        and behavior.never_fails() {
      is_true_of(result, behavior)
    }
  }

  routes = Routes.to(sizes.map(is_small_trap), nodes, max_steps)
  run = run_simplest(routes, baseline)
  trap = trap_after(run) else fail :hidden_state
  baseline.confirm(run)

  // A trap that's too large to show is still a way to fail.
  fewest = routes.fewest_interruptions(sizes.map(it => it is not none))
  Failure {
    timeline: Timeline.of(run, trap),
    has_fewest_interruptions: fewest == run.interruptions(),
  }
}

fn run_simplest(routes: Routes, baseline: Baseline) -> Run fails Problem {
  schedule =
    routes.simplest else panic("some state is a goal, and each was reached within max_steps")

  retrace(schedule, baseline.first_state)
}

// Leaves the exercise at the end of an earlier failure, as it was before the visit.
fn return_to(timeline: Timeline, baseline: Baseline) fails Problem {
  run = Run.replay(timeline.schedule, baseline.first_state) catch :cannot_step(_) {
    fail :not_repeatable
  }

  if Timeline.of(run) != timeline { fail :not_repeatable }
}
