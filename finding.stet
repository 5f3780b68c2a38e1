// Makes all of a call's runs, and says what they found.
//
// A search that skips orders is followed by one that doesn't. After a failure, that looks for one
// with fewer interruptions. Otherwise it makes the extra runs.

import ./baseline { Baseline }
import ./exercise { Problem }
import ./report { Failure, Options, Report, Verdict }
import ./run { Run }
import ./search { Outcome, Plan, search }
import ./timeline { Timeline }

// A report so far, with what it takes to go on from there.
pub data Finding {
  report: Report,
  baseline: Baseline,
  // The first search ended as correct, whatever was found after it.
  was_search_correct: Bool,
}

pub fn make_runs(options: Options) -> Finding fails Problem {
  var first = search(Plan {
    max_runs: options.max_runs,
    max_steps: options.max_steps,
    skips_equivalent: not options.tries_every_order,
  })

  // At most one of these two makes any runs.
  simpler = search_for_simpler(first, options)
  extra = make_extra_runs(first, options)

  // The control is the first run that passed, which may have been an extra one.
  if first.passed == 0 and extra.passed > 0 { first.baseline.control = extra.baseline.control }

  verdict: Verdict = if first.failure is some(run) {
    :failure(confirm_failure(simpler.failure else run, first.baseline, simpler))
  } else {
    verdict_after(first, extra)
  }

  report = Report {
    verdict,
    runs: first.runs + simpler.runs,
    orders_passed: first.passed,
    extra_runs: extra.runs,
    extra_runs_tried_every_order: extra.runs > 0 and extra.is_correct(),
  }

  Finding { report, was_search_correct: first.is_correct(), baseline: first.baseline }
}

// Plans a search that follows the first, and skips nothing.
fn unskipped_plan(first: Outcome, max_runs: Int, max_steps: Int) -> Plan {
  Plan { max_runs, max_steps, skips_equivalent: false, first_state: first.baseline.first_state }
}

// Looks for a failure with fewer interruptions than the first search's. This can't skip anything,
// because the order that sleep sets keep may have more interruptions than those that it stands for.
fn search_for_simpler(first: Outcome, options: Options) -> Outcome fails Problem {
  run = first.failure else return Outcome {}

  // A search that skipped nothing has already tried the orders with fewer interruptions.
  if options.tries_every_order {
    return Outcome { limit: first.limit, min_interruptions: first.min_interruptions }
  }

  interruptions = run.interruptions()
  if interruptions == 0 { return Outcome {} }

  plan = unskipped_plan(first, options.max_runs - first.runs, options.max_steps)
  search(Plan { ..plan, max_interruptions: interruptions - 1 })
}

fn make_extra_runs(first: Outcome, options: Options) -> Outcome fails Problem {
  if first.failure is not none or options.tries_every_order { return Outcome {} }

  search(unskipped_plan(first, options.max_extra_runs, options.max_steps))
}

// Returns the verdict on a search that found no failure, given what the extra runs then found.
fn verdict_after(first: Outcome, extra: Outcome) -> Verdict fails Problem {
  if extra.failure is some(run) {
    failure = confirm_failure(run, first.baseline, extra)
    return :failure(Failure { ..failure, was_missed_by_skipping: first.is_correct() })
  }

  if extra.limit is some(:max_steps) { return :cut_short(:max_steps) }
  if first.limit is some(limit) { return :cut_short(limit) }
  :correct(if extra.limit is none { :every_order } else { :reads_and_writes })
}

// Replays a run that failed, and returns it as it's reported. `unskipped` is the outcome of a
// search that skipped nothing, which may have shown that no failure has fewer interruptions.
fn confirm_failure(run: Run, baseline: Baseline, unskipped: Outcome) -> Failure fails Problem {
  baseline.confirm(run)
  has_fewest_interruptions =
    unskipped.limit is none or run.interruptions() == unskipped.min_interruptions
  Failure { timeline: Timeline.of(run), has_fewest_interruptions }
}
