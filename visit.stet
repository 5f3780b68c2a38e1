// What a visit of an exercise's states adds to the report on its runs.

import ./exercise { Exercise, Problem }
import ./livelock { can_always_finish }
import ./report { Options, Report, Verdict, Visit }
import ./search { Outcome }
import ./states { Scope, States }

// Returns whether a visit would have nothing to add.
fn is_settled(verdict: Verdict) -> Bool {
  verdict is :correct(:every_order) or (verdict is :failure(it) and it.has_fewest_interruptions)
}

// Returns the final report, given the one on the runs, and the outcome of the first search.
pub fn conclude(earlier: Report, outcome: Outcome, options: Options) -> Report fails Problem {
  if outcome.first_state.is_empty() { return earlier }

  runs_forever = Exercise.runs_forever()
  var report = earlier
  if options.max_states > 0 and not is_settled(earlier.verdict) {
    report = visit(earlier, outcome, options, runs_forever)
  }

  Report { ..report, ignores_livelocks: runs_forever and report.verdict is :correct(_) }
}

fn visit(earlier: Report, outcome: Outcome, options: Options, runs_forever: Bool) -> Report
    fails Problem {
  states = States.visit(Scope {
    first_state: outcome.first_state,
    max_states: options.max_states,
    max_steps: options.max_steps,
  })

  nodes = states.nodes
  report = Report { ..earlier, states: nodes.size, visit: extent_of(states) }
  if nodes.any(node => node.is_failure()) { return report }

  // An earlier failure really happened, even if state that's kept elsewhere hid it from the visit.
  if report.visit is not :complete or earlier.verdict is :failure(_) { return report }
  if runs_forever or can_always_finish(nodes) {
    return Report { ..report, verdict: :correct(:every_state) }
  }

  report
}

fn extent_of(states: States) -> Visit {
  if states.is_complete() { return :complete }
  if states.has_overflowed { :stopped_by_max_states } else { :stopped_by_max_steps }
}
