// Finds the schedules that reach a visit's states with the fewest interruptions.

import ./states { Node }

// A schedule that leads to a state. It's an earlier route and one more step, unless it's empty.
data Route {
  state: Size = 0,
  // The thread that takes its last step.
  thread: Int? = none,
  previous: Size = 0,
  steps: Size = 0,
  interruptions: Size = 0,
}

// For each state and last thread, this has a shortest route, and any longer one that has fewer
// interruptions. Both kinds matter, since the one with the fewest may be too long to report.
pub type Routes { all: List<Route> }

pub fn Routes.through(nodes: [Node]) -> Routes {
  var all: List<Route> = [Route {}], fewest = Map<(Size, Int), Size>(), done = 0
  while done < all.size {
    route = all[done]
    node = nodes[route.state]
    for rank, state in node.targets {
      thread = node.movers[rank]
      is_interruption = route.thread is some(last) and last != thread and node.movers.has(last)
      interruptions = route.interruptions + if is_interruption { 1 } else { 0 }
      if fewest.get((state, thread)) is some(known) and known <= interruptions { continue }

      fewest[(state, thread)] = interruptions
      all.push(Route { state, thread, previous: done, steps: route.steps + 1, interruptions })
    }

    done += 1
  }

  Routes { all }
}

// Returns the fewest interruptions that reach any of the goals, in however many steps.
pub fn Routes.fewest_interruptions(self, is_goal: [Bool]) -> Size? {
  @all.filter(route => is_goal[route.state]).min_by(route => route.interruptions)?.interruptions
}

// Of the schedules that reach a goal within `max_steps`, returns one with the fewest interruptions,
// and then the fewest steps.
pub fn Routes.simplest(self, is_goal: [Bool], max_steps: Int) -> List<Int>? {
  fitting = @all.filter(route => is_goal[route.state] and route.steps <= max_steps)
  @schedule_of(try fitting.min_by(route => (route.interruptions, route.steps)))
}

fn Routes.schedule_of(self, last: Route) -> List<Int> {
  var backward = List<Int>(), route = last
  while route.thread is some(thread) {
    backward.push(thread)
    route = @all[route.previous]
  }

  backward.reversed()
}
