// Tries an exercise's orders, one run at a time, until one fails.

import ./agenda { Agenda, Branch, Choice }
import ./exercise { Problem, Thread }
import ./run { Run }

pub data Plan { max_runs: Size, max_steps: Size }

pub type Limit = max_runs | max_steps

pub data Outcome {
  failure: Run? = none,
  // A limit that kept some order from being tried to its end.
  limit: Limit? = none,
  runs: Size = 0,
  // The runs in which every thread finished, and no check failed.
  passed: Size = 0,
}

type End = passed | failed | too_long

// A run, and the branches that leave it after its own last choice.
type Walk { run: Run, end: End, branches: List<Branch> }

pub fn search(plan: Plan) -> Outcome fails Problem {
  var outcome = Outcome {}, agenda = Agenda(plan.max_runs)
  agenda.add(Branch {})

  while not agenda.is_done() {
    // If both limits are reached, more runs wouldn't be enough, so the other one is reported.
    if outcome.runs == plan.max_runs {
      return Outcome { ..outcome, limit: outcome.limit else :max_runs }
    }

    Walk { run, end, branches } = follow(agenda.next(), plan)
    outcome.runs += 1
    match end {
      :passed => outcome.passed += 1
      :failed => return Outcome { ..outcome, failure: run }
      :too_long => outcome.limit = :max_steps
    }

    for branch in take branches { agenda.add(branch) }
  }

  outcome
}

fn follow(branch: Branch, plan: Plan) -> Walk fails Problem {
  var run = Run.start(), branches = List<Branch>(), made = 0
  while run.ending is :unfinished {
    if run.moves.size == plan.max_steps { return Walk { run, end: :too_long, branches } }

    candidates = candidates_of(run)
    var rank = 0
    match branch.choices.get(made) {
      some(choice) => if choice.step == run.moves.size { (rank, made) = (choice.rank, made + 1) }
      none => add_branches(edit branches, branch, run, candidates.size)
    }

    thread = candidates.get(rank) else fail :not_repeatable
    if not run.advance(thread) { fail :not_repeatable }
  }

  end: End = if run.ending is :passed { :passed } else { :failed }
  Walk { run, end, branches }
}

// Returns the threads that could take the next step. The one that's running comes first.
fn candidates_of(run: Run) -> List<Thread> {
  var candidates = List<Thread>()
  running = run.running()
  if running is some(thread) { candidates.push(thread) }
  for thread, next in run.threads {
    if next is :ready(_) and running != thread { candidates.push(thread) }
  }

  candidates
}

// Adds a branch for each candidate but the first, which the run itself takes.
fn add_branches(edit branches: List<Branch>, parent: Branch, run: Run, candidate_count: Size) {
  interruptions = parent.interruptions + if run.running() is none { 0 } else { 1 }
  for rank in 1..candidate_count {
    choices = parent.choices + [Choice { step: run.moves.size, rank }]
    branches.push(Branch { choices, interruptions })
  }
}
