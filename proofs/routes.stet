// Why the simplest route is a real schedule, and why each schedule has a route that's as good.

part of routes

// Returns the fewest interruptions that are known for a schedule with this last step.
spec fn known_for(last: Edge?, fewest_by_edge: [List<Size>]) -> Int? {
  edge = last else return 0
  row = fewest_by_edge.get(edge.source) else return none
  if edge.rank < row.size { row[edge.rank] } else { none }
}

spec fn is_within(last: Edge?, max_interruptions: Int, fewest_by_edge: [List<Size>]) -> Bool {
  known_for(last, fewest_by_edge) is some(known) and known <= max_interruptions
}

spec fn ends_in(last: Edge?, state: Int, nodes: [Node]) -> Bool {
  edge = last else return state == 0
  nodes.get(edge.source) is some(node)
    and edge.rank < node.targets.size
    and node.targets[edge.rank] == state
}

spec fn mover_of(last: Edge?, nodes: [Node]) -> Int? {
  edge = last else return none
  node = nodes.get(edge.source) else return none
  if edge.rank < node.ready.size { node.ready[edge.rank] } else { none }
}

// Returns 1 if it's an interruption to take this edge next.
spec fn cost_of(edge: Edge, last: Edge?, nodes: [Node]) -> Int {
  thread = mover_of(last, nodes) else return 0
  node = nodes.get(edge.source) else return 0
  if node.ready.has(thread) and mover_of(edge, nodes) != thread { 1 } else { 0 }
}

// Says that each step from the end of a route is matched by some route that's as good.
spec fn is_extended(
  last: Edge?,
  interruptions: Int,
  fewest_by_edge: [List<Size>],
  nodes: [Node],
) -> Bool {
  every edge: Edge {
    if ends_in(last, edge.source, nodes)
        and nodes.get(edge.source) is some(node)
        and edge.rank < node.targets.size {
      is_within(edge, interruptions + cost_of(edge, last, nodes), fewest_by_edge)
    }
  }
}

spec fn is_among(last: Edge?, interruptions: Int, routes: [Route]) -> Bool {
  any route in routes { route.last == last and route.interruptions == interruptions }
}

// Says that the best route for each last step has been extended, or is waiting to be.
spec fn misses_nothing(fewest_by_edge: [List<Size>], waiting: [Route], nodes: [Node]) -> Bool {
  every last: Edge? {
    if known_for(last, fewest_by_edge) is some(known) {
      is_extended(last, known, fewest_by_edge, nodes) or is_among(last, known, waiting)
    }
  }
}

// Says that each number that has changed is lower, and has its route among the latest.
spec fn Sweep.improves_on(self, before: Sweep) -> Bool {
  before.latest.is_prefix_of(@latest) and every last: Edge? {
    known_for(last, @fewest_by_edge) == known_for(last, before.fewest_by_edge)
      or (known_for(last, @fewest_by_edge) is some(known)
        and not is_within(last, known, before.fewest_by_edge)
        and is_among(last, known, @latest))
  }
}

spec fn fits(route: Route, is_goal: [Bool], nodes: [Node], max_steps: Int) -> Bool {
  route.steps <= max_steps and any state, it in is_goal { it and ends_in(route.last, state, nodes) }
}

// Says that no route which ends in this edge reaches a goal with fewer interruptions than these.
spec fn Routes.is_counted(self, edge: Edge, is_goal: [Bool], fewest: Size?) -> Bool {
  every state, it in is_goal {
    if it and ends_in(edge, state, @nodes) and known_for(edge, @fewest_by_edge) is some(known) {
      fewest is some(least) and least <= known
    }
  }
}

// Says that a schedule can run, and has a route's length and its last state.
spec fn ends_as(schedule: [Int], route: Route, nodes: [Node]) -> Bool {
  schedule.size == route.steps and every behavior: Behavior {
    every state: Int {
      if maps(nodes, behavior) and ends_in(route.last, state, nodes) {
        behavior.can_run(schedule) and leads_to(schedule, state, nodes, behavior)
      }
    }
  }
}

// Returns the edge of a schedule's last step, and the state that it leads to.
spec fn trace_of(schedule: [Int], nodes: [Node]) -> (Edge?, Size) {
  thread = schedule.last() else return (none, 0)
  source = trace_of(schedule[..schedule.size - 1], nodes).1
  node = nodes.get(source) else return (none, 0)
  rank = node.ready.find(thread) else return (none, 0)
  (Edge { source, rank }, node.targets.get(rank) else 0)
}

proof fn a_schedule_has_a_route(routes: Routes, behavior: Behavior, schedule: [Int]) {
  spec last = trace_of(schedule, routes.nodes).0
  spec state = trace_of(schedule, routes.nodes).1

  require maps(routes.nodes, behavior), are_complete(routes.nodes), behavior.can_run(schedule)
  decreases schedule.size

  claim ends_in(last, state, routes.nodes) and leads_to(schedule, state, routes.nodes, behavior)
  claim mover_of(last, routes.nodes) == schedule.last()
  claim is_within(last, behavior.interruptions(schedule), routes.fewest_by_edge)

  if schedule.last() is some(thread) {
    before = schedule[..schedule.size - 1]
    a_schedule_has_a_route(routes, behavior, before)
    prove routes.nodes[trace_of(before, routes.nodes).1].ready.has(thread)
  }
}

pub proof fn no_schedule_is_missed(routes: Routes, behavior: Behavior, schedule: [Int]) {
  require maps(routes.nodes, behavior), are_complete(routes.nodes), behavior.can_run(schedule)
  claim any number in 0..routes.nodes.size {
    leads_to(schedule, number, routes.nodes, behavior)
      and routes.has(number, behavior.interruptions(schedule))
  }

  a_schedule_has_a_route(routes, behavior, schedule)
}
