// Finds the schedules that reach a visit's states with the fewest interruptions.

part proofs/routes

import ./behavior { Behavior }
import ./states { Node, are_complete, leads_to, mirrors }

// A schedule that leads to a state. It's an earlier route and one more step, unless it's empty.
data Route {
  state: Size = 0,
  // The thread that takes its last step.
  thread: Int? = none,
  previous: Size = 0,
  steps: Size = 0,
  interruptions: Size = 0,
}

// For each state and last thread, this has a shortest route, and any longer one that has fewer
// interruptions. Both kinds matter, since the one with the fewest may be too long to report.
pub type Routes { all: List<Route>, pub readonly nodes: ProofOnly<List<Node>> }
  claim @all.first() == Route {}
  claim every route in @all { is_linked(route, @all, @nodes) }
  claim every route in @all { is_extended(route, @all, @nodes) }

// Says that a route is empty, or that a visit took its last step from where the earlier one ends.
spec fn is_linked(route: Route, all: [Route], nodes: [Node]) -> Bool {
  thread = route.thread else return route == Route {}
  previous = all.get(route.previous) else return false
  node = nodes.get(previous.state) else return false
  route.steps == previous.steps + 1
    and any rank, state in node.targets { state == route.state and node.movers.get(rank) == thread }
}

// Says that each step from the end of a route is matched by some route that's as good.
spec fn is_extended(route: Route, all: [Route], nodes: [Node]) -> Bool {
  node = nodes.get(route.state) else return false
  every rank in 0..node.targets.size { is_matched(route, node, rank, all) }
}

spec fn is_matched(route: Route, node: Node, rank: Int, all: [Route]) -> Bool {
  state = node.targets.get(rank) else return false
  thread = node.movers.get(rank) else return false
  interrupts = route.thread is some(last) and last != thread and node.movers.has(last)
  has_route(all, state, thread, route.interruptions + if interrupts { 1 } else { 0 })
}

spec fn has_route(all: [Route], state: Int, thread: Int, max_interruptions: Int) -> Bool {
  any it in all {
    it.state == state and it.thread == thread and it.interruptions <= max_interruptions
  }
}

// Says that the nodes are from a visit that began at a reset.
pub spec fn maps(nodes: [Node], behavior: Behavior) -> Bool {
  mirrors(nodes, behavior) and leads_to([], 0, nodes, behavior)
}

// Says that a schedule can run, and that it ends in one of the goals.
pub spec fn reaches(schedule: [Int], is_goal: [Bool], nodes: [Node], behavior: Behavior) -> Bool {
  behavior.can_run(schedule)
    and any number, it in is_goal { it and leads_to(schedule, number, nodes, behavior) }
}

// Says that some route to this state has no more interruptions than this.
pub spec fn Routes.has(self, state: Int, max_interruptions: Int) -> Bool {
  any route in @all {
    route.state == state and route.interruptions <= max_interruptions
  }
}

pub fn Routes.through(nodes: [Node]) -> Routes {
  claim identical(result.nodes, nodes)

  var all: List<Route> = [Route {}], fewest = Map<(Size, Int), Size>(), done = 0
  while done < all.size {
    invariant 0 <= done <= all.size and all.first() == Route {}
    invariant every it in all { is_linked(it, all, nodes) }
    invariant every it in all[..done] { is_extended(it, all, nodes) }
    invariant every key, known in fewest { has_route(all, key.0, key.1, known) }

    route = all[done]
    node = nodes[route.state]
    for rank, state in node.targets {
      invariant all.get(done) == route and all.first() == Route {}
      invariant every it in all { is_linked(it, all, nodes) }
      invariant every it in all[..done] { is_extended(it, all, nodes) }
      invariant every key, known in fewest { has_route(all, key.0, key.1, known) }
      invariant every earlier in 0..rank { is_matched(route, node, earlier, all) }

      thread = node.movers[rank]
      is_interruption = route.thread is some(last) and last != thread and node.movers.has(last)
      interruptions = route.interruptions + if is_interruption { 1 } else { 0 }
      if fewest.get((state, thread)) is some(known) and known <= interruptions { continue }

      fewest[(state, thread)] = interruptions
      all.push(Route { state, thread, previous: done, steps: route.steps + 1, interruptions })
    }

    done += 1
  }

  Routes { all, nodes: proof_only(nodes) }
}

// Returns the fewest interruptions that reach any of the goals, in however many steps.
pub fn Routes.fewest_interruptions(self, is_goal: [Bool]) -> Size? {
  claim every state, it in is_goal {
    every most: Int {
      if it and @has(state, most) { result is some(fewest) and fewest <= most }
    }
  }

  @all.filter(route => is_goal[route.state]).min_by(route => route.interruptions)?.interruptions
}

// Of the schedules that reach a goal within `max_steps`, returns one with the fewest interruptions,
// and then the fewest steps.
pub fn Routes.simplest(self, is_goal: [Bool], max_steps: Int) -> List<Int>? {
  claim if result is some(schedule) { schedule.size <= max_steps }
  claim every behavior: Behavior {
    if result is some(schedule) and maps(@nodes, behavior) {
      reaches(schedule, is_goal, @nodes, behavior)
    }
  }

  fitting = @all.filter(route => is_goal[route.state] and route.steps <= max_steps)
  best = try fitting.min_by(route => (route.interruptions, route.steps))
  proof a_route_can_run(self, best)
  @schedule_of(best)
}

fn Routes.schedule_of(self, last: Route) -> List<Int> {
  proved require is_linked(last, @all, @nodes)
  claim result == @steps_of(last)

  var backward = List<Int>(), route = last
  while route.thread is some(thread) {
    invariant is_linked(route, @all, @nodes)
    invariant @steps_of(last) == @steps_of(route) + backward.reversed()

    backward.push(thread)
    route = @all[route.previous]
  }

  backward.reversed()
}
