// Why each route is a real schedule, and why each schedule has a route that's as good.

part of routes

spec fn Routes.steps_of(self, route: Route) -> [Int] {
  decreases route.steps

  thread = route.thread else return []
  previous = @all.get(route.previous) else return []
  if previous.steps < route.steps { @steps_of(previous) + [thread] } else { [] }
}

proof fn a_route_can_run(routes: Routes, route: Route) {
  spec schedule = routes.steps_of(route)

  require is_linked(route, routes.all, routes.nodes)
  decreases route.steps

  claim schedule.size == route.steps
  claim every behavior: Behavior {
    if maps(routes.nodes, behavior) {
      behavior.can_run(schedule) and leads_to(schedule, route.state, routes.nodes, behavior)
    }
  }

  if route.thread is not none { a_route_can_run(routes, routes.all[route.previous]) }
}

spec fn stands_for(route: Route, schedule: [Int], nodes: [Node], behavior: Behavior) -> Bool {
  leads_to(schedule, route.state, nodes, behavior)
    and route.thread == schedule.last()
    and route.interruptions <= behavior.interruptions(schedule)
}

proof fn a_schedule_has_a_route(routes: Routes, behavior: Behavior, schedule: [Int]) {
  require maps(routes.nodes, behavior), are_complete(routes.nodes), behavior.can_run(schedule)
  decreases schedule.size
  claim any route in routes.all { stands_for(route, schedule, routes.nodes, behavior) }

  if schedule.last() is some(thread) {
    before = schedule[..schedule.size - 1]
    a_schedule_has_a_route(routes, behavior, before)
    if routes.all.first_where(it => stands_for(it, before, routes.nodes, behavior)) is some(route) {
      node = routes.nodes[route.state]
      prove node.movers.has(thread)
      if node.movers.find(thread) is some(rank) { prove is_matched(route, node, rank, routes.all) }
    }
  }
}

pub proof fn no_schedule_is_missed(routes: Routes, behavior: Behavior, schedule: [Int]) {
  require maps(routes.nodes, behavior), are_complete(routes.nodes), behavior.can_run(schedule)
  claim any number in 0..routes.nodes.size {
    leads_to(schedule, number, routes.nodes, behavior)
      and routes.has(number, behavior.interruptions(schedule))
  }

  a_schedule_has_a_route(routes, behavior, schedule)
}
