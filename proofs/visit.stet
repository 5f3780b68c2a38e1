// Why a complete visit's failures stand for every schedule that fails.

part of visit

proof fn a_complete_visit_sees_any_failure(nodes: [Node]) {
  claim every behavior: Behavior {
    if maps(nodes, behavior)
        and are_complete(nodes)
        and not nodes.any(node => fails_outright(node.ending)) {
      behavior.never_fails()
    }
  } by {
    prove every schedule: List<Int> {
      if behavior.can_run(schedule) { not behavior.state_after(schedule).is_failure() }
    } by {
      a_complete_visit_misses_nothing(nodes, behavior, [], schedule)
    }
  }
}

proof fn none_has_fewer(routes: Routes, fewest: Int) {
  require fewest == 0
    or (are_complete(routes.nodes) and every number, node in routes.nodes {
      if fails_outright(node.ending) { not routes.has(number, fewest - 1) }
    })

  claim every behavior: Behavior {
    if maps(routes.nodes, behavior) { behavior.never_fails_with_fewer(fewest) }
  } by {
    prove every schedule: List<Int> {
      if fewest != 0 and behavior.fails_on(schedule) { behavior.interruptions(schedule) >= fewest }
    } by {
      no_schedule_is_missed(routes, behavior, schedule)
    }
  }
}
