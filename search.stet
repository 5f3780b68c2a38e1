// Tries an exercise's orders, one run at a time, until one fails.
//
// Equivalent orders are skipped by sleep sets. Where a run passes over a thread for a later
// candidate, some other branch takes that thread's step first. So the thread goes to sleep, and
// isn't a candidate again until a step conflicts with its own. Every state that the exercise can
// reach is still visited, which is why a check after each step misses nothing. Who's asleep follows
// from a run's own choices, so the branches can be run in any order.

part proofs/follow, proofs/search

import ./agenda { Agenda, Branch, Choice }
import ./baseline { Baseline }
import ./behavior { Behavior, behaves_as }
import ./exercise { Exercise, Problem, Thread }
import ./report { Limit }
import ./run { FirstState, Next, Run, can_move, fails_outright, gives_a_size }
import ./step { are_independent, only_share_reads }
import ./tree {
  Point, Tree, a_clear_tree_has_no_failure, no_simpler_failure_is_missed, ranked, sleepers_after,
}

pub data Plan {
  max_runs: Int,
  max_steps: Int,
  skips_equivalent: Bool,
  // Orders with more interruptions than this are of no interest.
  max_interruptions: Size? = none,
  // What each reset has to leave, if an earlier search has seen it.
  first_state: FirstState = :unseen,
}

pub spec fn Plan.is_complete_for(self, behavior: Behavior) -> Bool {
  @max_interruptions is none and (not @skips_equivalent or behavior.is_described_truly())
}

pub data Outcome {
  failure: Run? = none,
  // A limit that kept some order from being tried to its end.
  limit: Limit? = none,
  runs: Size = 0,
  // The runs in which every thread finished, and no check failed.
  passed: Size = 0,
  // No schedule fails with fewer interruptions than this. It stays 0 if orders are skipped.
  min_interruptions: Size = 0,
  baseline: Baseline = Baseline {},
}

// Returns whether it tried all that it had to, and nothing failed.
pub fn Outcome.is_correct(self) -> Bool { @failure is none and @limit is none }

// A run is redundant if every thread that could move is asleep.
type End = passed | failed | redundant | too_long

// A run, and the branches that leave it after its own last choice.
type Walk { run: Run, end: End, branches: List<Branch> }

// Says that some run was given up after this many steps, though it could have gone on.
pub spec fn has_left_a_run_at(steps: Int) -> Bool {
  any follow(_, _) returned walk {
    walk.run.ending is :unfinished and walk.run.moves.size == steps
  }
}

// Returns how many runs have been made. A replay isn't one.
pub spec fn runs_made() -> Int { follow.calls.size }

spec fn Outcome.keeps_to(self, plan: Plan) -> Bool {
  max_runs = max(plan.max_runs, 0)
  max_steps = max(plan.max_steps, 0)
  @runs <= max_runs
    and if @failure is some(run) { run.moves.size <= max_steps }
    and if @limit is some(:max_runs) { @runs == max_runs }
    and if @limit is some(:max_steps) { has_left_a_run_at(max_steps) }
}

pub fn search(plan: Plan) -> Outcome fails Problem {
  claim if succeeds and result.failure is some(run) { fails_outright(run.ending) }
  claim every behavior: Behavior {
    if succeeds and behaves_as(behavior) and result.failure is some(run) {
      behavior.fails_on(run.threads_moved())
        and behavior.interruptions(run.threads_moved()) == run.interruptions()
    }
  }

  // If it reports no failure and no limit, then no run failed or was too long, and it followed the
  // first order and every branch that it found.
  claim if succeeds and result.failure is none and result.limit is none {
    follow(Branch {}) called
      and every follow(_, _) returned walk { walk.end is :passed | :redundant }
  }

  claim if succeeds and result.failure is none and result.limit is none {
    after follow(_, _) returned walk {
      every branch in walk.branches { follow(branch) called }
    }
  }

  // With no failure, no limit and any number of interruptions allowed, no schedule fails.
  claim every behavior: Behavior {
    if succeeds
        and behaves_as(behavior)
        and plan.is_complete_for(behavior)
        and result.failure is none
        and result.limit is none {
      behavior.never_fails()
    }
  }

  // If it skips nothing and reports no limit, then no schedule fails with fewer interruptions than
  // its failure has. If it has no failure, none fails within the plan's `max_interruptions`.
  claim every behavior: Behavior {
    if succeeds and behaves_as(behavior) and not plan.skips_equivalent and result.limit is none {
      if result.failure is some(run) {
        behavior.never_fails_with_fewer(run.interruptions())
      } else {
        if plan.max_interruptions is some(most) { behavior.never_fails_with_fewer(most + 1) }
      }
    }
  }

  claim every behavior: Behavior {
    if succeeds and behaves_as(behavior) {
      behavior.never_fails_with_fewer(result.min_interruptions)
    }
  }

  claim if succeeds { result.keeps_to(plan) and result.runs == runs_made() }

  claim if succeeds and result.baseline.first_state is :bytes(_) {
    gives_a_size() or plan.first_state is :bytes(_)
  }

  var outcome = Outcome { baseline: Baseline { first_state: plan.first_state } }
  var agenda = Agenda(plan.max_runs)
  agenda.add(Branch {})
  proof the_first_branch_holds_all(plan, agenda)

  while not agenda.is_done() {
    invariant agenda.taken == outcome.runs and agenda.max_runs == plan.max_runs
    invariant every branch: Branch {
      if agenda.owes(branch) { plan.allows(branch.interruptions) }
    }

    invariant if outcome.baseline.first_state is :bytes(_) {
      gives_a_size() or plan.first_state is :bytes(_)
    }

    // The prover can do without these two, but takes much longer.
    invariant follow(Branch {}) called or agenda.owes(Branch {})
    invariant if outcome.limit is none {
      every follow(_, _) returned walk { walk.end is :passed | :redundant }
    }

    invariant after follow(_, _) returned walk {
      every branch in walk.branches { follow(branch) called or agenda.owes(branch) }
    }

    invariant every behavior: Behavior {
      if behaves_as(behavior) { is_sound(plan, agenda, behavior, outcome.limit is none) }
    }

    invariant every behavior: Behavior {
      if behaves_as(behavior) { behavior.never_fails_with_fewer(outcome.min_interruptions) }
    }

    // If both limits are reached, more runs wouldn't be enough, so the other one is reported.
    if outcome.runs >= plan.max_runs {
      return Outcome { ..outcome, limit: outcome.limit else :max_runs }
    }

    spec before = agenda
    next = agenda.next()
    walk = follow(next, plan, outcome.baseline.first_state)
    spec walked = walk
    Walk { run, end, branches } = take walk
    outcome.runs += 1

    // A reset that forgets a variable would otherwise look like a race in the second run.
    if outcome.runs == 1 {
      run.confirm()
      outcome.baseline.first_state = run.first_state
    }

    proof nothing_cheaper_is_left(plan, before, next, walked)
    if not plan.skips_equivalent and outcome.limit is none {
      outcome.min_interruptions = run.interruptions()
    }

    match end {
      :passed => outcome.passed += 1
      :failed => return Outcome { ..outcome, failure: run }
      :redundant => {}
      :too_long => outcome.limit = :max_steps
    }

    if outcome.runs == 1 or (end is :passed and outcome.passed == 1) {
      outcome.baseline.control = run
    }

    agenda.add_all(branches)
    proof branches_replace_their_parent(plan, before, next, walked, agenda)
  }

  proof nothing_is_left(plan, agenda)
  outcome
}

// Says that a search with this plan takes in all of the tree.
spec fn Plan.covers(self, tree: Tree) -> Bool {
  tree.skips_equivalent == @skips_equivalent
    and tree.max_steps == @max_steps
    and if @max_interruptions is some(most) { not tree.allows(most + 1) }
}

spec fn are_clear(tree: Tree, branches: [Branch]) -> Bool {
  every branch in branches { tree.is_clear(tree.top_of(branch)) }
}

// Says that a branch's run, and the branches that leave it, have their interruptions counted
// rightly. If the run was harmless, then anything wrong below the branch is below one of those.
spec fn accounts_for(
  tree: Tree,
  branch: Branch,
  run: Run,
  branches: [Branch],
  is_harmless: Bool,
) -> Bool {
  run.interruptions() == branch.interruptions
    and tree.behavior.explains(run)
    and every it in branches { tree.is_counted_rightly(it) }
    and if is_harmless and are_clear(tree, branches) { tree.is_clear(tree.top_of(branch)) }
}

// Says that a walk accounts for its branch, in every tree that the plan covers.
spec fn is_followed(plan: Plan, behavior: Behavior, branch: Branch, walk: Walk) -> Bool {
  opaque

  every tree: Tree {
    if tree.behavior == behavior and plan.covers(tree) and tree.is_counted_rightly(branch) {
      accounts_for(tree, branch, walk.run, walk.branches, walk.end is :passed | :redundant)
    }
  }
}

fn follow(branch: Branch, plan: Plan, first_state: FirstState) -> Walk fails Problem {
  // The run's record always matches what the exercise has done since its reset.
  claim before Exercise.reset() { Exercise.step never called }
  claim before Run.inspect(inspected) { inspected.is_up_to_date() }

  claim if succeeds { (result.end is :passed) == (result.run.ending is :passed) }
  claim if succeeds { result.run.has_fitting_ending() }
  claim if succeeds and result.run.first_state is :bytes(_) { gives_a_size() }
  claim if succeeds { result.run.moves.size <= max(plan.max_steps, 0) }
  claim if succeeds and result.end is :too_long { result.run.moves.size >= plan.max_steps }
  claim if succeeds { (result.end is :failed) == fails_outright(result.run.ending) }

  claim if succeeds {
    every it in result.branches {
      branch.interruptions <= it.interruptions <= branch.interruptions + 1
        and plan.allows(it.interruptions)
    }
  }

  claim every behavior: Behavior {
    if succeeds and behaves_as(behavior) { is_followed(plan, behavior, branch, result) }
  }

  var run = Run.start(first_state)
  var branches = List<Branch>()
  var asleep = List<Thread>()
  var choices_made = 0
  proof starts_on_track(branch, Progress { run, asleep, choices_made, branches })
  loop {
    invariant run.is_up_to_date()
    invariant run.has_fitting_ending() and 0 <= choices_made <= branch.choices.size
    invariant every tree: Tree {
      if behaves_as(tree.behavior) and plan.covers(tree) and tree.is_counted_rightly(branch) {
        is_on_track(tree, branch, Progress { run, asleep, choices_made, branches })
      }
    }

    spec before = Progress { run, asleep, choices_made, branches }
    candidates = candidates_of(run, asleep)
    if end_of(run, candidates, plan) is some(end) {
      if choices_made < branch.choices.size { fail :not_repeatable }
      proof ends_on_track(branch, before)
      return Walk { run, end, branches }
    }

    var rank = 0
    if choices_made == branch.choices.size {
      add_branches(edit branches, branch, run, candidates.size, plan)
    } else if branch.choices[choices_made].step == run.moves.size {
      rank = branch.choices[choices_made].rank
      choices_made += 1

      // If the same choices led somewhere else this time, orders could be missed.
      if choices_made == branch.choices.size and run.fingerprint != branch.fingerprint {
        fail :not_repeatable
      }
    }

    thread = candidates.get(rank) else fail :not_repeatable
    if plan.skips_equivalent {
      asleep = still_asleep(asleep + candidates[..rank], thread, run.threads)
    }

    if not run.advance(thread) { fail :not_repeatable }
    if plan.skips_equivalent and run.hidden_access() is some(found) { fail :hidden_access(found) }

    spec now = Progress { run, asleep, choices_made, branches }
    proof stays_on_track(plan, branch, before, rank, now)
  }
}

// Returns why a run goes no further, or none if it goes on.
fn end_of(run: Run, candidates: [Thread], plan: Plan) -> End? {
  match run.ending {
    :passed => :passed
    :failed_check(_) | :deadlock | :livelock | :stuck(_) => :failed
    :unfinished if candidates.is_empty() => :redundant
    :unfinished if run.moves.size >= plan.max_steps => :too_long
    :unfinished => none
  }
}

// Returns the threads that can move and are awake. The one that's running, which is never asleep,
// comes first.
fn candidates_of(run: Run, asleep: [Thread]) -> List<Thread> {
  claim every thread: Thread {
    result.has(thread)
      == (can_move(run.threads, thread) and (run.running() == thread or not asleep.has(thread)))
  }

  // So taking any other candidate is an interruption, and taking the first never is.
  claim if run.running() is some(running) {
    every rank, thread in result { (thread == running) == (rank == 0) }
  }

  claim result == ranked(run.threads, run.running(), asleep)

  var candidates = List<Thread>()
  running = run.running()
  if running is some(thread) { candidates.push(thread) }
  for thread, next in run.threads {
    if next is :ready(_) and running != thread and not asleep.has(thread) {
      candidates.push(thread)
    }
  }

  candidates
}

spec fn Plan.allows(self, interruptions: Int) -> Bool {
  if @max_interruptions is some(most) { interruptions <= most }
}

// Says that there's a new branch for each rank from 1 up, unless that's too many interruptions.
spec fn are_added(
  before: [Branch],
  branches: [Branch],
  parent: Branch,
  run: Run,
  candidate_count: Int,
  plan: Plan,
) -> Bool {
  cost = parent.interruptions + if run.running() is none { 0 } else { 1 }
  kept = before.size
  branches.size == kept + if plan.allows(cost) { max(candidate_count - 1, 0) } else { 0 }
    and before.is_prefix_of(branches)
    and every at in kept..branches.size {
      branches[at].extends(parent, run.moves.size, at - kept + 1)
        and branches[at].interruptions == cost
    }
}

// Adds a branch for each candidate but the first, which the run itself takes.
fn add_branches(
  edit branches: List<Branch>,
  parent: Branch,
  run: Run,
  candidate_count: Size,
  plan: Plan,
) {
  claim are_added(old branches, branches, parent, run, candidate_count, plan)

  interruptions = parent.interruptions + if run.running() is none { 0 } else { 1 }
  if plan.max_interruptions is some(most) and interruptions > most { return }

  for rank in 1..candidate_count {
    choices = parent.choices + [Choice { step: run.moves.size, rank }]
    branches.push(Branch { choices, interruptions, fingerprint: run.fingerprint })
  }
}

// Returns the sleepers that don't wake when `mover` takes its next step.
fn still_asleep(sleepers: [Thread], mover: Thread, threads: [Next]) -> List<Thread> {
  claim every thread in result {
    threads[thread] is :ready(waiting)
      and threads[mover] is :ready(taken)
      and only_share_reads(waiting, taken)
  }

  claim result == sleepers_after(sleepers, mover, threads)

  sleepers.filter(thread => {
    threads[thread] is :ready(waiting)
      and threads[mover] is :ready(taken)
      and are_independent(waiting, taken)
  })
}
