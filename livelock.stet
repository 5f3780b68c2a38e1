// Finds an exercise's traps. Those are its livelocks, or if it's meant to run for ever, its stuck
// states.

part proofs/livelock

import bitset { BitSet }
import graph
import ./behavior { Behavior, Wait, behaves_as, shows_its_state }
import ./exercise { Exercise, Problem }
import ./run { Ending, Run }
import ./states {
  Node, Scope, States, a_complete_visit_misses_nothing, are_complete, leads_to, mirrors,
}

// A trap that can reach more states than this isn't given, so that a replay's work is bounded.
pub const max_trap_states = 1000

// Returns the trap that a run has ended in, if any, by visiting what can follow it. It leaves the
// exercise at the end of the run.
pub fn trap_after(run: Run) -> Ending? fails Problem {
  claim if succeeds and result is some(trap) { trap.is_trap() and run.ending is :unfinished }
  claim every behavior: Behavior {
    if succeeds and result is some(trap) and behaves_as(behavior) and shows_its_state(behavior) {
      behavior.is_trapped_after(run.movers(), trap)
    }
  }

  if run.ending is not :unfinished or run.first_state is not :bytes(_) { return none }

  runs_forever = Exercise.runs_forever()
  if runs_forever and not run.threads.any(next => next is :blocked(_)) { return none }

  states = States.visit(Scope {
    first_state: run.first_state,
    schedule: run.schedule(),
    max_states: max_trap_states,
    max_steps: Int.max_value(),
  })

  proof nothing_ends(states.nodes, run.movers())
  run.confirm()
  is_endless = states.is_complete()
    and states.nodes.all(node => node.ending is :unfinished)
    and graph_of(states.nodes).strongly_connected_components().count == 1
  if not is_endless { return none }
  if not runs_forever { return :livelock }

  threads = List.filled_by(run.threads.size, thread => Int(thread))
  stuck = threads.filter(thread => states.nodes.all(node => node.blocked.has(thread)))
  proof they_stay_blocked(states.nodes, run.movers(), stuck)
  if stuck.is_empty() { none } else { :stuck(stuck) }
}

// Returns whether every state leads to one in which the exercise has passed.
pub fn can_always_finish(nodes: [Node]) -> Bool {
  claim every behavior: Behavior {
    if result
        and are_complete(nodes)
        and mirrors(nodes, behavior)
        and leads_to([], 0, nodes, behavior) {
      behavior.can_always_finish()
    }
  }

  all_states = List.filled_by(nodes.size, state => Int(state))
  sources = sources_of(nodes)
  ends = all_states.filter(state => nodes[state].ending is :passed)
  finishing = graph.reachable(ends, state => sources[state])
  proof all_can_finish(nodes, finishing.keys())
  all_states.all(state => finishing.has(state))
}

// Returns whether each thread that's blocked can always get to a state in which it isn't.
pub fn can_always_unblock(nodes: [Node]) -> Bool {
  claim every behavior: Behavior {
    if result
        and are_complete(nodes)
        and mirrors(nodes, behavior)
        and leads_to([], 0, nodes, behavior) {
      behavior.never_blocks_for_good()
    }
  }

  // A thread stays a suspect in a state for as long as it's one in all those that come next.
  var suspects = nodes.map(node => node.blocked)
  proof a_waiter_is_blocked(nodes)
  proof no_suspect_is_missed(suspects, nodes)
  if suspects.all(threads => threads.is_empty()) { return true }

  var changed = List.filled_by(nodes.size, state => Int(state))
  sources = sources_of(nodes)
  while changed.pop() is some(state) {
    invariant cover_every_wait(suspects, nodes)

    remaining = copy suspects[state]
    for source in sources[state] {
      invariant cover_every_wait(suspects, nodes)

      if remaining.has_all(suspects[source]) { continue }
      proof a_wait_goes_on(nodes, source, state)
      suspects[source].retain_all(remaining)
      changed.push(source)
    }
  }

  proof no_suspect_is_missed(suspects, nodes)
  suspects.all(threads => threads.is_empty())
}

spec fn has_step(nodes: [Node], source: Int, target: Int) -> Bool {
  nodes.get(source) is some(node) and any it in node.targets { it == target }
}

spec fn are_sources(sources: [List<Int>], nodes: [Node]) -> Bool {
  sources.size == nodes.size and every target, list in sources {
    every source in list { has_step(nodes, source, target) }
  }
}

// For each state, returns those that have a step to it.
fn sources_of(nodes: [Node]) -> List<List<Int>> {
  claim are_sources(result, nodes)

  var sources = List.filled(nodes.size, List<Int>())
  for source, node in nodes {
    for target in node.targets { sources[target].push(source) }
  }

  sources
}

// For each state of a complete visit that's a trap, returns how many states it can reach.
pub fn trap_sizes(nodes: [Node], runs_forever: Bool) -> List<Size?> {
  var sizes = List<Size?>.filled(nodes.size, none)
  components = graph_of(nodes).strongly_connected_components()
  for label in 0..components.count {
    members = components.members(label)
    has_no_way_out = members.all(state => {
      nodes[state].ending is :unfinished
        and nodes[state].targets.all(target => components.labels[target] == label)
    })

    if has_no_way_out and (not runs_forever or share_a_blocked_thread(members, nodes)) {
      for state in members { sizes[state] = members.size }
    }
  }

  sizes
}

fn share_a_blocked_thread(states: [u32], nodes: [Node]) -> Bool {
  nodes[states[0]].blocked.list()
    .any(thread => states.all(state => nodes[state].blocked.has(thread)))
}

fn graph_of(nodes: [Node]) -> graph.Graph {
  graph.Graph.of(nodes, (edges, node) => edges.add_all(node.targets))
}
