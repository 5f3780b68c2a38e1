// Finds the schedules that reach a visit's states with the fewest interruptions.
//
// The one with the fewest may be too long to report, so shorter ones matter too, and a state can
// have one for each number of interruptions. That's too many to keep. So a sweep only holds the
// ends of those of one length, and the steps of the best are worked out afterwards. That's done
// by sweeping again to find where the best one is halfway, and then doing the same for each half.

part proofs/routes

import ./behavior { Behavior }
import ./states { Node, are_complete, leads_to, maps }

// A step that a visit took: the state that it left, and its place among that state's ready threads.
data Edge { source: Size, rank: Size }

// The end of a schedule.
data Route {
  // It's none if the schedule is empty.
  last: Edge? = none,
  steps: Size = 0,
  interruptions: Size = 0,
  // Which of the routes at the middle of `Sweep.halfway` this one extends. Nothing else uses it.
  middle: Size = 0,
}

fn state_after(last: Edge?, nodes: [Node]) -> Size {
  edge = last else return 0
  nodes[edge.source].targets[edge.rank]
}

fn thread_of(last: Edge?, nodes: [Node]) -> Int? {
  edge = try last
  nodes[edge.source].ready[edge.rank]
}

// Extends routes a step at a time. It drops one if another that's no longer has ended in the same
// edge with no more interruptions. So it holds at most one number and one route for each edge.
type Sweep {
  // For each edge, the fewest interruptions of a route that has ended in it. A state's row is empty
  // until some route leaves it.
  fewest_by_edge: List<List<Size>>,
  // The states whose rows aren't empty, so that a short sweep is cheap to undo.
  sources: List<Size> = [],
  latest: List<Route> = [Route {}],
}

fn Sweep.new(nodes: [Node]) -> Sweep { Sweep { fewest_by_edge: List.filled(nodes.size, []) } }

fn Sweep.restart_at(edit self, start: Route) {
  while @sources.pop() is some(source) { @fewest_by_edge[source].clear() }
  @latest = [start]
}

fn Sweep.advance(edit self, nodes: [Node]) {
  spec was_thorough = misses_nothing(old @fewest_by_edge, old @latest, nodes)

  claim if was_thorough { misses_nothing(@fewest_by_edge, @latest, nodes) }

  earlier = replace(edit @latest, [])
  for at, route in earlier {
    // A route that has yet to be extended is either still to come, or among the new ones.
    invariant if was_thorough {
      misses_nothing(@fewest_by_edge, earlier[at..] + @latest, nodes)
    }

    @extend(route, nodes)
  }

  @latest.retain(route => {
    route.last is some(edge) and route.interruptions == @fewest_by_edge[edge.source][edge.rank]
  })
}

fn Sweep.extend(edit self, route: Route, nodes: [Node]) {
  claim is_extended(route.last, route.interruptions, @fewest_by_edge, nodes)
  claim @improves_on(old self)

  source = state_after(route.last, nodes)
  node = nodes[source]
  running = thread_of(route.last, nodes)
  could_go_on = running is some(thread) and node.ready.has(thread)
  for rank in 0..node.targets.size {
    invariant every it: Edge {
      if it.source == source and it.rank < rank {
        is_within(it, route.interruptions + cost_of(it, route.last, nodes), @fewest_by_edge)
      }
    }

    is_interruption = could_go_on and running != node.ready[rank]
    interruptions = route.interruptions + if is_interruption { 1 } else { 0 }
    edge = Edge { source, rank }
    if @lower(edge, interruptions) {
      @latest.push(Route { ..route, last: edge, steps: route.steps + 1, interruptions })
    }
  }
}

// Returns false if the edge already has as few. A state's edges first come in order of rank.
fn Sweep.lower(edit self, edge: Edge, interruptions: Size) -> Bool {
  proved require if @fewest_by_edge.get(edge.source) is some(row) { edge.rank <= row.size }
  claim result != is_within(edge, interruptions, old @fewest_by_edge)
  claim every last: Edge? {
    if result and last == edge {
      known_for(last, @fewest_by_edge) == interruptions
    } else {
      known_for(last, @fewest_by_edge) == known_for(last, old @fewest_by_edge)
    }
  }

  edit row = @fewest_by_edge[edge.source]
  if edge.rank < row.size {
    if row[edge.rank] <= interruptions { return false }
    row[edge.rank] = interruptions
  } else {
    if row.is_empty() { @sources.push(edge.source) }
    row.push(interruptions)
  }

  true
}

// Returns a route that extends `start`, and has taken half of the steps from there to `end`.
//
// A route doesn't keep its steps. So this sweeps from `start` to the middle, and numbers the routes
// there. `extend` hands a route's number on to each that extends it, so the one that arrives at
// `end` says which of them it came through.
//
// Some route does arrive, because `end` is unbeaten: any other schedule with its last edge that has
// fewer steps has more interruptions, and one with fewer interruptions has more steps. So whatever
// the sweep keeps in place of a part of it goes on to just the same numbers. The middle is then
// unbeaten too, or `end` could be bettered, so it can be the `end` of a later call.
fn Sweep.halfway(edit self, start: Route, end: Route, nodes: [Node]) -> Route {
  @restart_at(start)
  @advance_to((start.steps + end.steps) / 2, end.interruptions, nodes)
  for at, edit route in @latest { route.middle = at }
  middles = copy @latest
  @advance_to(end.steps, end.interruptions, nodes)
  arrival = @latest.first_where(route => route.last == end.last)
    else panic("the end extends the start, and no route beats it")

  middles[arrival.middle]
}

// Drops the routes that have too many interruptions, since they can't lose any by going on.
fn Sweep.advance_to(edit self, steps: Size, max_interruptions: Size, nodes: [Node]) {
  while @latest[0].steps < steps {
    @advance(nodes)
    @latest.retain(route => route.interruptions <= max_interruptions)
  }
}

pub type Routes {
  // For each edge, the fewest interruptions of any schedule that ends in it.
  fewest_by_edge: List<List<Size>>,
  // Of the schedules that reach a goal within `max_steps`, this has the fewest interruptions, and
  // then the fewest steps.
  pub readonly simplest: List<Int>?,
  pub readonly nodes: [Node],
}
  claim misses_nothing(@fewest_by_edge, [], @nodes)

// Says that a schedule can run, and that it ends in one of the goals.
pub spec fn reaches(schedule: [Int], is_goal: [Bool], nodes: [Node], behavior: Behavior) -> Bool {
  behavior.can_run(schedule)
    and any number, it in is_goal { it and leads_to(schedule, number, nodes, behavior) }
}

// Says that some route to this state has no more interruptions than this.
pub spec fn Routes.has(self, state: Int, max_interruptions: Int) -> Bool {
  any last: Edge? {
    ends_in(last, state, @nodes) and is_within(last, max_interruptions, @fewest_by_edge)
  }
}

pub fn Routes.to(is_goal: [Bool], nodes: [Node], max_steps: Int) -> Routes {
  claim identical(result.nodes, nodes)
  claim if result.simplest is some(schedule) { schedule.size <= max_steps }
  claim every behavior: Behavior {
    if result.simplest is some(schedule) and maps(nodes, behavior) {
      reaches(schedule, is_goal, nodes, behavior)
    }
  }

  var sweep = Sweep(nodes), best: Route? = none
  while not sweep.latest.is_empty() {
    invariant misses_nothing(sweep.fewest_by_edge, sweep.latest, nodes)
    invariant if best is some(it) { fits(it, is_goal, nodes, max_steps) }

    for route in sweep.latest {
      invariant if best is some(it) { fits(it, is_goal, nodes, max_steps) }

      if route.steps > max_steps or not is_goal[state_after(route.last, nodes)] { continue }
      if best is some(it) and it.interruptions <= route.interruptions { continue }
      best = route
    }

    sweep.advance(nodes)
  }

  Routes {
    fewest_by_edge: sweep.fewest_by_edge,
    simplest: best.map(end => schedule_of(end, nodes)),
    nodes,
  }
}

// Returns the fewest interruptions that reach any of these states, in however many steps.
pub fn Routes.fewest_interruptions(self, is_goal: [Bool]) -> Size? {
  claim every state, it in is_goal {
    every most: Int {
      if it and @has(state, most) { result is some(fewest) and fewest <= most }
    }
  }

  if is_goal[0] { return 0 }

  var fewest: Size? = none
  for source, row in @fewest_by_edge {
    invariant every edge: Edge {
      if edge.source < source { @is_counted(edge, is_goal, fewest) }
    }

    for rank, interruptions in row {
      invariant every edge: Edge {
        if edge.source < source or (edge.source == source and edge.rank < rank) {
          @is_counted(edge, is_goal, fewest)
        }
      }

      if is_goal[@nodes[source].targets[rank]] {
        fewest = min(fewest else interruptions, interruptions)
      }
    }
  }

  fewest
}

// Works out a route's steps, by halving the way to its end until the next one is known.
fn schedule_of(end: Route, nodes: [Node]) -> List<Int> {
  claim ends_as(result, end, nodes)

  var sweep = Sweep(nodes), schedule = List<Int>(), here = Route {}, ahead = List<Route>()
  while here != end {
    invariant ends_as(schedule, here, nodes)

    next = ahead.last() else end
    if next.steps != here.steps + 1 {
      ahead.push(sweep.halfway(here, next, nodes))
      continue
    }

    edge = next.last else panic("only the empty route has no last step")
    if edge.source != state_after(here.last, nodes) { panic("each route ahead extends this one") }
    schedule.push(nodes[edge.source].ready[edge.rank])
    here = next
    _ = ahead.pop()
  }

  schedule
}
