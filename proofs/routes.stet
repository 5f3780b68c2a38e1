// Why each schedule has a route that's as good.

part of routes

// Returns the fewest interruptions that are known for a schedule with this last step.
spec fn known_for(last: Edge?, fewest: [List<Size>]) -> Int? {
  edge = last else return 0
  row = fewest.get(edge.source) else return none
  if edge.rank < row.size { row[edge.rank] } else { none }
}

spec fn is_within(last: Edge?, max_interruptions: Int, fewest: [List<Size>]) -> Bool {
  known_for(last, fewest) is some(known) and known <= max_interruptions
}

spec fn ends_in(last: Edge?, state: Int, nodes: [Node]) -> Bool {
  edge = last else return state == 0
  nodes.get(edge.source) is some(node)
    and edge.rank < node.targets.size
    and node.targets[edge.rank] == state
}

pub proof fn no_schedule_is_missed(routes: Routes, behavior: Behavior, schedule: [Int]) {
  require maps(routes.nodes, behavior), are_complete(routes.nodes), behavior.can_run(schedule)
  claim any number in 0..routes.nodes.size {
    leads_to(schedule, number, routes.nodes, behavior)
      and routes.has(number, behavior.interruptions(schedule))
  }
}
