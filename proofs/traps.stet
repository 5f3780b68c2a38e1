// Why nothing ends after a trap, and why its stuck threads never move.

part of traps

proof fn nothing_ends(nodes: [Node], start: [Int]) {
  claim every behavior: Behavior {
    if are_complete(nodes)
        and nodes.all(node => node.ending is :unfinished)
        and mirrors(nodes, behavior)
        and leads_to(start, 0, nodes, behavior) {
      behavior.never_ends_after(start)
    }
  } by {
    prove every longer: List<Int> {
      if start.is_prefix_of(longer) and behavior.can_run(longer) {
        behavior.state_after(longer).can_go_on()
      }
    } by {
      a_complete_visit_misses_nothing(nodes, behavior, start, longer)
    }
  }
}

proof fn they_stay_blocked(nodes: [Node], start: [Int], trap: Ending) {
  spec threads = if trap is :stuck(listed) { listed } else { [] }

  require every thread in threads {
    every node in nodes { node.blocked.has(thread) }
  }

  claim every behavior: Behavior {
    if are_complete(nodes) and mirrors(nodes, behavior) and leads_to(start, 0, nodes, behavior) {
      every thread in threads { behavior.is_blocked_for_good(thread, start) }
    }
  } by {
    prove every longer: List<Int> {
      if start.is_prefix_of(longer) and behavior.can_run(longer) {
        every thread in threads { behavior.state_after(longer).holds_up(thread) }
      }
    } by {
      a_complete_visit_misses_nothing(nodes, behavior, start, longer)
    }
  }
}
