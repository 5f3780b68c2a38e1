// Tries the orders in which an exercise's simulated threads could run, to find one that fails.

import ./behavior { Behavior, behaves_as, ends_rightly, shows_its_state }
import ./bystanders { is_shortened_from, without_bystanders }
import ./display
import ./exercise { Exercise, Problem }
import ./finding { Finding, make_runs }
import ./report { Options, Report }
import ./run { Run, gives_a_size }
import ./search { has_left_a_run_at, runs_made, search }
import ./states { States }
import ./timeline { Timeline }
import ./traps { trap_after }
import ./visit { conclude, was_replayed }

// No export has another way to step or reset the exercise.
claim never uses Exercise.step except [Run.advance]
claim never uses Exercise.reset except [Run.start]

// These three prove that a run's record matches the steps that the exercise took since its reset.
claim never uses Run.inspect except [Run.replay, search.follow, States.walk_from]
claim never uses Run.state except [States.walk_from]

// A thread is only stepped if the latest answer from `describe` says that it can move, and nothing
// has happened to the exercise since. By the first claim, this covers every step that's taken.
claim before Exercise.step(thread) inside Run.advance {
  last Exercise.describe(described) returned next
    and described == thread
    and not next.is_blocked
    and not next.is_finished
    and Exercise.step never called
    and Exercise.reset never called
}

export fn default_options() -> Options { Options {} }

// Tries the exercise's orders until one fails, all have passed or a limit is reached. If it skipped
// orders and found no failure, extra runs then try the simplest orders with none skipped. If that
// leaves a doubt, and the exercise gives its state's size, its states are then visited. A failure's
// bystanders are left out, if it replays without them.
export fn explore(options: Options) -> Report fails Problem {
  // A failure is only reported once its schedule has been replayed, to the same end.
  claim if succeeds and result.verdict is :failure(failure) { was_replayed(failure.timeline) }

  claim if succeeds and result.verdict is :failure(failure) { failure.timeline.is_marked_rightly() }

  // It's never correct once a run has failed.
  claim if succeeds and result.verdict is :correct(_) {
    every search(_) returned found { found.failure is none }
  }

  // Unless it rests on a visit, it's correct only if the whole search was made, with no limit in
  // the way. Extra runs may run out, but none of them fails or is too long.
  claim if succeeds and result.verdict is :correct(:every_order | :reads_and_writes) {
    every search(made) returned found {
      made.max_interruptions is none
        and found.failure is none
        and found.limit is not some(:max_steps)
    }
      and any search(made) returned found {
        made.skips_equivalent != options.tries_every_order and found.limit is none
      }
  }

  // If it rests on the steps' reads and writes, and those are complete, no schedule fails, even one
  // that was skipped.
  claim every behavior: Behavior {
    if succeeds and behaves_as(behavior) and result.verdict is :correct(:reads_and_writes) {
      if behavior.is_described_truly() { behavior.never_fails() }
    }
  }

  // If it says that every order was tried, that holds whatever the steps say that they touch.
  claim every behavior: Behavior {
    if succeeds and behaves_as(behavior) and result.verdict is :correct(:every_order) {
      behavior.never_fails()
    }
  }

  // It only rests on what they say if the extra runs were used up.
  claim if succeeds and result.verdict is :correct(:reads_and_writes) {
    not options.tries_every_order and result.extra_runs == options.max_extra_runs
  }

  // If it says that every state was visited, no schedule fails, and it can finish from every
  // state. If it's meant to run for ever, then instead no thread is ever blocked for good.
  claim every behavior: Behavior {
    if succeeds
        and behaves_as(behavior)
        and shows_its_state(behavior)
        and result.verdict is :correct(:every_state) {
      behavior.never_fails() and behavior.has_no_trap(result.ignores_livelocks)
    }
  }

  // After a complete visit, that's the only way to be correct.
  claim if succeeds and result.visit is :complete | :livelock_too_large {
    if result.verdict is :correct(basis) { basis is :every_state }
  }

  claim if succeeds and result.ignores_livelocks { Exercise.runs_forever returned true }

  // With no size there's no visit. So `shows_its_state` holds, and the claims below don't need it.
  claim if succeeds {
    gives_a_size() or (Run.state never called and result.visit is :not_made)
  }

  // An exercise that names every shared variable is never told that it left one out.
  claim every behavior: Behavior {
    if succeeds
        and behaves_as(behavior)
        and shows_its_state(behavior)
        and result.verdict is :failure(failure)
        and failure.was_missed_by_skipping {
      not behavior.is_described_truly()
    }
  }

  // A reported schedule fails in the way that the report says, with that many interruptions.
  claim every behavior: Behavior {
    if succeeds
        and behaves_as(behavior)
        and shows_its_state(behavior)
        and result.verdict is :failure(failure) {
      behavior.goes_wrong_in(failure.timeline)
        and ends_rightly(failure.timeline, behavior)
        and behavior.interruptions(failure.timeline.schedule) == failure.timeline.interruptions
    }
  }

  // If it says that no failing schedule has fewer interruptions, none has, however long it is.
  claim every behavior: Behavior {
    if succeeds
        and behaves_as(behavior)
        and shows_its_state(behavior)
        and result.verdict is :failure(failure)
        and failure.has_fewest_interruptions {
      behavior.never_fails_with_fewer(failure.timeline.interruptions)
    }
  }

  // It's what the runs and the visit found, but for a failure's bystanders.
  claim if succeeds {
    any investigate(_) returned finding {
      if finding.report.verdict is :failure(found) {
        result.verdict is :failure(failure)
          and is_shortened_from(failure, found)
          and result == Report { ..finding.report, verdict: result.verdict }
      } else {
        result == finding.report
      }
    }
  }

  // It keeps to its limits, and is only cut short by one that it reached or by a large trap.
  claim if succeeds {
    result.runs <= options.max_runs
      and result.extra_runs <= options.max_extra_runs
      and result.states <= options.max_states
      and match result.verdict {
        :correct(_) => true
        :failure(failure) => failure.timeline.schedule.size <= options.max_steps
        :cut_short(:max_runs) => result.runs == options.max_runs
        :cut_short(:max_steps) =>
          has_left_a_run_at(options.max_steps) or result.visit is :livelock_too_large
      }
  }

  // The two counts add up to the runs that were really made.
  claim if succeeds { runs_made() == result.runs + result.extra_runs }

  Finding { report, baseline, .. } = investigate(options)
  :failure(found) = report.verdict else return report
  Report { ..report, verdict: :failure(without_bystanders(found, baseline)) }
}

// Returns what the runs and any visit find, with a failure's bystanders still in.
fn investigate(options: Options) -> Finding fails Problem {
  if options.bad_limit() is some(limit) { fail :bad_limit(limit) }

  earlier = make_runs(options)
  report = conclude(earlier, options)
  Finding { ..earlier, report }
}

// Resets the exercise, and steps the threads that the schedule names. It stops early if a check
// fails. Given the state's size, it also says whether they end in a livelock or a stuck state. The
// exercise is left as the last step left it.
export fn replay(schedule: [Int]) -> Timeline fails Problem {
  claim if succeeds { result.is_marked_rightly() }

  // It takes just the steps that it's given, and all of them unless a check fails.
  claim if succeeds {
    result.schedule.is_prefix_of(schedule)
      and (result.schedule.size == schedule.size or result.ending is :failed_check(_))
  }

  claim every behavior: Behavior {
    if succeeds and behaves_as(behavior) { ends_rightly(result, behavior) }
  }

  // After a livelock or a stuck state, some thread can always move, so nothing that follows can
  // finish. No thread that's said to be stuck can ever move again.
  claim every behavior: Behavior {
    if succeeds and behaves_as(behavior) and shows_its_state(behavior) and result.ending.is_trap() {
      behavior.is_trapped_after(result.schedule, result.ending)
    }
  }

  run = Run.replay(schedule)
  Timeline.of(run, trap_after(run))
}

// Returns the verdict in words, with a failure's timeline.
export fn report_text(report: Report) -> Text { display.report_text(report) }

// Returns how a run ended, its schedule, and a table with a row for each step and a column for each
// thread. An access that conflicts with another thread's is marked with `!`.
export fn timeline_text(timeline: Timeline) -> Text { display.timeline_text(timeline) }

// Returns a line that says what's wrong.
export fn problem_text(problem: Problem) -> Text { display.problem_text(problem) }
