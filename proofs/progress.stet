// Why a visit's states show that the exercise can always finish, or that no wait is endless.

part of progress

// Says that each state in the list has passed, or has a step to one that's earlier in the list.
spec fn leads_back(nodes: [Node], order: [Int]) -> Bool {
  every at, state in order {
    (nodes.get(state) is some(node) and node.ending is :passed)
      or any earlier in 0..at { has_step(nodes, state, order[earlier]) }
  }
}

proof fn one_can_finish(nodes: [Node], behavior: Behavior, order: [Int], at: Int, steps: Int) {
  require mirrors(nodes, behavior), leads_back(nodes, order), 0 <= at < order.size, at <= steps
  decreases at
  claim nodes.get(order[at]) is some(node) and behavior.can_finish(node.state_in(behavior), steps)

  if order[..at].find_where(it => has_step(nodes, order[at], it)) is some(earlier) {
    one_can_finish(nodes, behavior, order, earlier, steps - 1)
    source = nodes[order[at]]
    if source.targets.find_where(it => it == order[earlier]) is some(rank) {
      prove source.ready.has(source.ready[rank])
    }
  }
}

proof fn all_can_finish(nodes: [Node], order: [Int]) {
  require leads_back(nodes, order), order.size <= Int.max_value()
  claim every behavior: Behavior {
    if range_list(0, nodes.size).all(state => order.has(state))
        and are_complete(nodes)
        and maps(nodes, behavior) {
      behavior.can_always_finish()
    }
  } by {
    prove every at, state in order {
      nodes.get(state) is some(node) and behavior.can_finish(node.state_in(behavior), order.size)
    } by {
      one_can_finish(nodes, behavior, order, at, order.size)
    }

    prove every schedule: List<Int> {
      if behavior.can_run(schedule) {
        behavior.can_finish(behavior.state_after(schedule), order.size)
      }
    } by {
      a_complete_visit_misses_nothing(nodes, behavior, [], schedule)
    }
  }
}

// Says that the state with this number is part of a wait that never ends.
spec fn is_part_of(wait: Wait, number: Int, nodes: [Node], behavior: Behavior) -> Bool {
  are_complete(nodes)
    and mirrors(nodes, behavior)
    and behavior.is_endless(wait)
    and nodes.get(number) is some(node)
    and wait.states.has(node.state_in(behavior))
}

// Says that a thread which is blocked for good in a state is one of that state's suspects.
spec fn cover_every_wait(suspects: [BitSet], nodes: [Node]) -> Bool {
  suspects.size == nodes.size and every behavior: Behavior {
    every wait: Wait {
      every number, threads in suspects {
        if is_part_of(wait, number, nodes, behavior) { threads.has(wait.thread) }
      }
    }
  }
}

proof fn a_waiter_is_blocked(nodes: [Node]) {
  claim every behavior: Behavior {
    every wait: Wait {
      every number, node in nodes {
        if is_part_of(wait, number, nodes, behavior) { node.blocked.has(wait.thread) }
      }
    }
  }
}

proof fn a_wait_goes_on(nodes: [Node], source: Int, target: Int) {
  require has_step(nodes, source, target)
  claim every behavior: Behavior {
    every wait: Wait {
      if is_part_of(wait, source, nodes, behavior) { is_part_of(wait, target, nodes, behavior) }
    }
  }
}

proof fn no_suspect_is_missed(suspects: [BitSet], nodes: [Node]) {
  require cover_every_wait(suspects, nodes)
  claim every behavior: Behavior {
    if suspects.all(threads => threads.is_empty())
        and are_complete(nodes)
        and maps(nodes, behavior) {
      behavior.never_blocks_for_good()
    }
  } by {
    prove every schedule: List<Int> {
      if behavior.can_run(schedule) {
        every wait: Wait {
          if behavior.is_endless(wait) { not wait.states.has(behavior.state_after(schedule)) }
        }
      }
    } by {
      a_complete_visit_misses_nothing(nodes, behavior, [], schedule)
    }
  }
}
