// Why a visit's states say whether the exercise can finish.

part of livelock

proof fn nothing_ends(nodes: [Node], start: [Int]) {
  claim every behavior: Behavior {
    if are_complete(nodes)
        and nodes.all(node => node.ending is :unfinished)
        and mirrors(nodes, behavior)
        and leads_to(start, 0, nodes, behavior) {
      behavior.never_ends_after(start)
    }
  } by {
    prove every longer: List<Int> {
      if start.is_prefix_of(longer) and behavior.can_run(longer) {
        behavior.state_after(longer).can_go_on()
      }
    } by {
      a_complete_visit_misses_nothing(nodes, behavior, start, longer)
    }
  }
}

// Says that each state in the list has passed, or has a step to one that's earlier in the list.
spec fn leads_back(nodes: [Node], order: [Int]) -> Bool {
  every at, state in order {
    (nodes.get(state) is some(node) and node.ending is :passed)
      or any earlier in 0..at { has_step(nodes, state, order[earlier]) }
  }
}

proof fn one_can_finish(nodes: [Node], behavior: Behavior, order: [Int], at: Int, steps: Int) {
  require mirrors(nodes, behavior), leads_back(nodes, order), 0 <= at < order.size, at <= steps
  decreases at
  claim nodes.get(order[at]) is some(node) and behavior.can_finish(node.state_in(behavior), steps)

  if order[..at].find_where(it => has_step(nodes, order[at], it)) is some(earlier) {
    one_can_finish(nodes, behavior, order, earlier, steps - 1)
    source = nodes[order[at]]
    if source.targets.find_where(it => it == order[earlier]) is some(rank) {
      prove source.movers.has(source.movers[rank])
    }
  }
}

proof fn all_can_finish(nodes: [Node], order: [Int]) {
  require leads_back(nodes, order), order.size <= Int.max_value()
  claim every behavior: Behavior {
    if range_list(0, nodes.size).all(state => order.has(state))
        and are_complete(nodes)
        and mirrors(nodes, behavior)
        and leads_to([], 0, nodes, behavior) {
      behavior.can_always_finish()
    }
  } by {
    prove every at, state in order {
      nodes.get(state) is some(node) and behavior.can_finish(node.state_in(behavior), order.size)
    } by {
      one_can_finish(nodes, behavior, order, at, order.size)
    }

    prove every schedule: List<Int> {
      if behavior.can_run(schedule) {
        behavior.can_finish(behavior.state_after(schedule), order.size)
      }
    } by {
      a_complete_visit_misses_nothing(nodes, behavior, [], schedule)
    }
  }
}
