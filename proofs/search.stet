// Why the agenda always holds whatever part of the tree a search has yet to try.

part of search

spec fn holds_the_rest(agenda: Agenda, tree: Tree) -> Bool {
  opaque

  is_counted = every branch: Branch {
    if agenda.owes(branch) { tree.is_counted_rightly(branch) }
  }

  is_clear = every branch: Branch {
    if agenda.owes(branch) { tree.is_clear(tree.top_of(branch)) }
  }

  is_counted and if is_clear { tree.is_clear(Point {}) }
}

proof fn the_first_branch_holds_all(agenda: Agenda) {
  require every branch: Branch { agenda.owes(branch) == (branch == Branch {}) }
  claim every tree: Tree { holds_the_rest(agenda, tree) } by {
    prove agenda.owes(Branch {}) and tree.top_of(Branch {}) == Point {}
    unfold holds_the_rest(agenda, tree)
  }
}

proof fn branches_replace_their_parent(
  before: Agenda,
  parent: Branch,
  run: Run,
  branches: [Branch],
  agenda: Agenda,
) {
  require before.owes(parent), every it in branches { agenda.owes(it) }
  require every it: Branch {
    if before.owes(it) { it == parent or agenda.owes(it) }
  }

  require every it: Branch {
    if agenda.owes(it) { before.owes(it) or branches.has(it) }
  }

  claim every tree: Tree {
    if holds_the_rest(before, tree) and accounts_for(tree, parent, run, branches, true) {
      holds_the_rest(agenda, tree)
    }
  } by {
    unfold holds_the_rest(before, tree)
    unfold holds_the_rest(agenda, tree)
  }
}

proof fn nothing_cheaper_is_left(agenda: Agenda, next: Branch) {
  require agenda.owes(next)
  require every it: Branch {
    if agenda.owes(it) { it.interruptions >= next.interruptions }
  }

  claim every tree: Tree {
    if holds_the_rest(agenda, tree) {
      tree.is_counted_rightly(next) and (tree.allows(next.interruptions) or tree.is_clear(Point {}))
    }
  } by {
    unfold holds_the_rest(agenda, tree)
    prove every it: Branch {
      if agenda.owes(it) and not tree.allows(next.interruptions) { tree.is_clear(tree.top_of(it)) }
    } by {
      unfold tree.is_clear(tree.top_of(it))
    }
  }
}

proof fn nothing_is_left(agenda: Agenda) {
  require every branch: Branch { not agenda.owes(branch) }
  claim every tree: Tree {
    if holds_the_rest(agenda, tree) { tree.is_clear(Point {}) }
  }
}
