// Finds an exercise's traps. Those are its livelocks, or if it's meant to run for ever, its stuck
// states.

part proofs/traps

import graph
import ./behavior { Behavior, behaves_as, shows_its_state }
import ./exercise { Exercise, Problem }
import ./run { Ending, Run }
import ./states {
  Node, Scope, States, a_complete_visit_misses_nothing, are_complete, leads_to, mirrors,
}

// A trap that can reach more states than this isn't given, so that a replay's work is bounded.
pub const max_trap_states = 1000

// Returns the trap that a run has ended in, if any, by visiting what can follow it. It leaves the
// exercise at the end of the run.
pub fn trap_after(run: Run) -> Ending? fails Problem {
  claim if succeeds and result is some(trap) { trap.is_trap() and run.ending is :unfinished }
  claim every behavior: Behavior {
    if succeeds and result is some(trap) and behaves_as(behavior) and shows_its_state(behavior) {
      behavior.is_trapped_after(run.movers(), trap)
    }
  }

  if run.ending is not :unfinished or run.first_state is not :bytes(_) { return none }

  runs_forever = Exercise.runs_forever()
  if runs_forever and not run.threads.any(next => next is :blocked(_)) { return none }

  states = States.visit(Scope {
    first_state: run.first_state,
    schedule: run.schedule(),
    max_states: max_trap_states,
    max_steps: Int.max_value(),
  })

  proof nothing_ends(states.nodes, run.movers())
  run.confirm()
  is_endless = states.is_complete()
    and states.nodes.all(node => node.ending is :unfinished)
    and graph_of(states.nodes).strongly_connected_components().count == 1
  if not is_endless { return none }
  if not runs_forever { return :livelock }

  threads = List.filled_by(run.threads.size, thread => Int(thread))
  stuck = threads.filter(thread => states.nodes.all(node => node.blocked.has(thread)))
  proof they_stay_blocked(states.nodes, run.movers(), stuck)
  if stuck.is_empty() { none } else { :stuck(stuck) }
}

// For each state of a complete visit that's a trap, returns how many states it can reach.
pub fn trap_sizes(nodes: [Node], runs_forever: Bool) -> List<Size?> {
  var sizes = List<Size?>.filled(nodes.size, none)
  components = graph_of(nodes).strongly_connected_components()
  for label in 0..components.count {
    members = components.members(label)
    has_no_way_out = members.all(state => {
      nodes[state].ending is :unfinished
        and nodes[state].targets.all(target => components.labels[target] == label)
    })

    if has_no_way_out and (not runs_forever or share_a_blocked_thread(members, nodes)) {
      for state in members { sizes[state] = members.size }
    }
  }

  sizes
}

fn share_a_blocked_thread(states: [u32], nodes: [Node]) -> Bool {
  nodes[states[0]].blocked.list()
    .any(thread => states.all(state => nodes[state].blocked.has(thread)))
}

fn graph_of(nodes: [Node]) -> graph.Graph {
  graph.Graph.of(nodes, (edges, node) => edges.add_all(node.targets))
}
