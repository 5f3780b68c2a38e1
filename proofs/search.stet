// Why the agenda always holds whatever part of the tree a search has yet to try.

part of search

spec fn is_counted_rightly(agenda: Agenda, tree: Tree) -> Bool {
  opaque

  every branch: Branch {
    if agenda.owes(branch) { tree.is_counted_rightly(branch) }
  }
}

// Says that if anything in the tree is wrong, it's below a branch that the agenda owes.
spec fn holds_the_rest(agenda: Agenda, tree: Tree) -> Bool {
  opaque

  is_clear = every branch: Branch {
    if agenda.owes(branch) { tree.is_clear(tree.top_of(branch)) }
  }

  if is_clear { tree.is_clear(Point {}) }
}

// Says both of those, of every tree that the plan covers. `is_whole` is false once a run has been
// too long, since no branch stands for the orders that it gave up on.
spec fn is_sound(plan: Plan, agenda: Agenda, behavior: Behavior, is_whole: Bool) -> Bool {
  opaque

  every tree: Tree {
    if tree.behavior == behavior and plan.covers(tree) {
      is_counted_rightly(agenda, tree) and if is_whole { holds_the_rest(agenda, tree) }
    }
  }
}

spec fn Plan.tree(self, behavior: Behavior) -> Tree {
  Tree {
    behavior,
    skips_equivalent: @skips_equivalent,
    max_steps: @max_steps,
    max_interruptions: @max_interruptions,
  }
}

proof fn the_first_branch_holds_all(plan: Plan, agenda: Agenda) {
  require every branch: Branch { agenda.owes(branch) == (branch == Branch {}) }
  claim every behavior: Behavior { is_sound(plan, agenda, behavior, true) }

  prove every tree: Tree {
    holds_the_rest(agenda, tree) and is_counted_rightly(agenda, tree)
  } by {
    prove agenda.owes(Branch {}) and tree.top_of(Branch {}) == Point {}
  }
}

proof fn branches_replace_their_parent(
  plan: Plan,
  before: Agenda,
  parent: Branch,
  walk: Walk,
  agenda: Agenda,
) {
  require before.owes(parent), every it in walk.branches { agenda.owes(it) }
  require every it: Branch {
    if before.owes(it) { it == parent or agenda.owes(it) }
  }

  require every it: Branch {
    if agenda.owes(it) { before.owes(it) or walk.branches.has(it) }
  }

  claim every behavior: Behavior {
    every was_whole: Bool {
      if is_sound(plan, before, behavior, was_whole) and is_followed(plan, behavior, parent, walk) {
        is_sound(plan, agenda, behavior, was_whole and walk.end is :passed | :redundant)
      }
    }
  }
}

// Every branch that's owed has at least as many interruptions as the next one, so all the orders
// with fewer have been tried.
proof fn nothing_cheaper_is_left(plan: Plan, agenda: Agenda, next: Branch, walk: Walk) {
  require agenda.owes(next), plan.allows(next.interruptions)
  require every it: Branch {
    if agenda.owes(it) { it.interruptions >= next.interruptions }
  }

  claim every behavior: Behavior {
    every is_whole: Bool {
      if is_sound(plan, agenda, behavior, is_whole) and is_followed(plan, behavior, next, walk) {
        behavior.explains(walk.run)
          and if is_whole and not plan.skips_equivalent {
            behavior.never_fails_with_fewer(walk.run.interruptions())
          }
      }
    }
  } by {
    cheaper = Tree.with_fewer(behavior, next.interruptions, plan.max_steps)
    prove plan.covers(plan.tree(behavior)) and (plan.skips_equivalent or plan.covers(cheaper))

    no_simpler_failure_is_missed(behavior, next.interruptions, plan.max_steps)
  }
}

proof fn nothing_is_left(plan: Plan, agenda: Agenda) {
  require every branch: Branch { not agenda.owes(branch) }
  claim every behavior: Behavior {
    if is_sound(plan, agenda, behavior, true)
        and not plan.skips_equivalent
        and plan.max_interruptions is some(most) {
      behavior.never_fails_with_fewer(most + 1)
    }
  } by {
    no_simpler_failure_is_missed(behavior, (plan.max_interruptions else 0) + 1, plan.max_steps)
  }

  claim every behavior: Behavior {
    if is_sound(plan, agenda, behavior, true) and plan.is_complete_for(behavior) {
      behavior.never_fails()
    }
  } by {
    a_clear_tree_has_no_failure(plan.tree(behavior))
  }
}
