// Why a run, with the branches that leave it, covers all of the tree below its own branch.

part of search

// The variables of the loop in `follow`.
spec data Progress { run: Run, asleep: List<Int>, choices_made: Int, branches: List<Branch> }

spec fn point_of(tree: Tree, branch: Branch, now: Progress) -> Point {
  require 0 <= now.choices_made <= branch.choices.size

  tree.point_at(branch.choices[..now.choices_made], now.run.moves.size)
}

spec fn is_at(tree: Tree, point: Point, now: Progress) -> Bool {
  point == Point { schedule: now.run.threads_moved(), asleep: now.asleep }
    and tree.behavior.explains(now.run)
}

// Says that the run is where its choices lead. Once it has made them all, whatever is below the
// branch is either below the run or below a branch that it has found.
spec fn is_on_track(tree: Tree, branch: Branch, now: Progress) -> Bool {
  opaque

  made = now.choices_made
  if not 0 <= made <= branch.choices.size { return false }
  if made > 0 and branch.choices[made - 1].step >= now.run.moves.size { return false }

  point = point_of(tree, branch, now)
  if not is_at(tree, point, now) { return false }
  if made < branch.choices.size { return now.branches.size == 0 }

  now.run.interruptions() == branch.interruptions
    and every it in now.branches { tree.is_counted_rightly(it) }
    and if tree.is_clear(point) and are_clear(tree, now.branches) {
      tree.is_clear(tree.top_of(branch))
    }
}

spec fn candidates_in(now: Progress) -> [Int] {
  ranked(now.run.threads, now.run.running(), now.asleep)
}

// Says that the run took the step of the candidate with this rank.
spec fn has_stepped(plan: Plan, before: Progress, rank: Int, now: Progress) -> Bool {
  candidates = candidates_in(before)
  thread = candidates.get(rank) else return false
  sleepers = sleepers_after(before.asleep + candidates[..rank], thread, before.run.threads)
  before.run.ending is :unfinished
    and before.run.has_fitting_ending()
    and before.run.moves.size < plan.max_steps
    and now.run.threads_moved() == before.run.threads_moved() + [thread]
    and now.run.interruptions()
      == before.run.interruptions() + if before.run.running() is none or rank == 0 { 0 } else { 1 }
    and now.asleep == if plan.skips_equivalent { sleepers } else { before.asleep }
}

// Says that the rank is the branch's, or else that it's 0 and the others have become branches.
spec fn has_chosen(plan: Plan, branch: Branch, before: Progress, rank: Int, now: Progress) -> Bool {
  choice = branch.choices.get(before.choices_made)
    else return rank == 0
      and now.choices_made == before.choices_made
      and are_added(
        before.branches,
        now.branches,
        branch,
        before.run,
        candidates_in(before).size,
        plan,
      )

  now.branches == before.branches
    and if choice.step == before.run.moves.size {
      rank == choice.rank and now.choices_made == before.choices_made + 1
    } else {
      rank == 0 and now.choices_made == before.choices_made
    }
}

proof fn starts_on_track(branch: Branch, now: Progress) {
  require now.run.moves.size == 0,
    now.asleep.size == 0,
    now.choices_made == 0,
    now.branches.size == 0
  claim every tree: Tree {
    if tree.behavior.agrees_with(now.run) and tree.is_counted_rightly(branch) {
      is_on_track(tree, branch, now)
    }
  }
}

proof fn stays_on_track(plan: Plan, branch: Branch, before: Progress, rank: Int, now: Progress) {
  require has_stepped(plan, before, rank, now), has_chosen(plan, branch, before, rank, now)
  claim every tree: Tree {
    if plan.covers(tree)
        and tree.is_counted_rightly(branch)
        and tree.behavior.agrees_with(now.run)
        and is_on_track(tree, branch, before) {
      is_on_track(tree, branch, now)
    }
  } by {
    stays_on_track_in(tree, plan, branch, before, rank, now)
  }
}

proof fn stays_on_track_in(
  tree: Tree,
  plan: Plan,
  branch: Branch,
  before: Progress,
  rank: Int,
  now: Progress,
) {
  require has_stepped(plan, before, rank, now), has_chosen(plan, branch, before, rank, now)
  require plan.covers(tree), tree.is_counted_rightly(branch), tree.behavior.agrees_with(now.run)
  require is_on_track(tree, branch, before)
  claim is_on_track(tree, branch, now)

  point = point_of(tree, branch, before)
  a_step_leads_to_a_child(tree, plan, point, before, rank, now)
  if before.choices_made == branch.choices.size {
    branches_are_the_other_children(tree, plan, branch, before, now)
  }
}

proof fn a_step_leads_to_a_child(
  tree: Tree,
  plan: Plan,
  point: Point,
  before: Progress,
  rank: Int,
  now: Progress,
) {
  require has_stepped(plan, before, rank, now), plan.covers(tree)
  require is_at(tree, point, before), tree.behavior.agrees_with(now.run)
  claim is_at(tree, tree.child(point, rank), now)
}

proof fn top_of_a_branch(tree: Tree, parent: Branch, steps: Int, rank: Int, branch: Branch) {
  require branch.extends(parent, steps, rank)
  claim tree.top_of(branch) == tree.child(tree.point_at(parent.choices, steps), rank)
}

proof fn branches_are_the_other_children(
  tree: Tree,
  plan: Plan,
  branch: Branch,
  before: Progress,
  now: Progress,
) {
  spec steps = before.run.moves.size
  spec point = tree.point_at(branch.choices, steps)

  require plan.covers(tree), is_at(tree, point, before), steps < plan.max_steps
  require before.run.ending is :unfinished, before.run.has_fitting_ending()
  require before.run.interruptions() == branch.interruptions
  require are_added(
    before.branches,
    now.branches,
    branch,
    before.run,
    candidates_in(before).size,
    plan,
  )
  require every it in before.branches { tree.is_counted_rightly(it) }

  claim every it in now.branches { tree.is_counted_rightly(it) }
  claim if tree.is_clear(tree.child(point, 0)) and are_clear(tree, now.branches) {
    tree.is_clear(point) and are_clear(tree, before.branches)
  }

  kept = before.branches.size
  prove every at in kept..now.branches.size {
    tree.top_of(now.branches[at]) == tree.child(point, at - kept + 1)
      and tree.is_counted_rightly(now.branches[at])
  } by {
    top_of_a_branch(tree, branch, steps, at - kept + 1, now.branches[at])
  }

  if tree.is_clear(tree.child(point, 0)) and are_clear(tree, now.branches) {
    // A child that got no branch has too many interruptions to matter.
    prove every rank in 1..tree.candidates(point).size { tree.is_clear(tree.child(point, rank)) }
  }
}

proof fn ends_on_track(branch: Branch, now: Progress) {
  require now.choices_made >= branch.choices.size, now.run.has_fitting_ending()
  claim every tree: Tree {
    if is_on_track(tree, branch, now) {
      accounts_for(
        tree,
        branch,
        now.run,
        now.branches,
        now.run.ending is :unfinished | :passed and candidates_in(now).size == 0,
      )
    }
  }
}
