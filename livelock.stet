// Finds the states from which an exercise can never finish.

import graph
import ./exercise { Exercise, Problem }
import ./run { Run }
import ./states { Node, Scope, States }

// A livelock that can reach more states than this isn't given, so that a replay's work is bounded.
pub const max_livelock_states = 1000

// Returns whether a run has ended in a livelock, by visiting what can follow it. It leaves the
// exercise at the end of the run.
pub fn ends_in_a_livelock(run: Run) -> Bool fails Problem {
  if run.ending is not :unfinished or run.first_state.is_empty() or Exercise.runs_forever() {
    return false
  }

  states = States.visit(Scope {
    first_state: run.first_state,
    schedule: run.schedule(),
    max_states: max_livelock_states,
    max_steps: Int.max_value(),
  })

  run.confirm()
  states.is_complete()
    and states.nodes.all(node => node.ending is :unfinished)
    and graph_of(states.nodes).strongly_connected_components().count == 1
}

// Returns whether every state leads to one in which the exercise has passed.
pub fn can_always_finish(nodes: [Node]) -> Bool {
  graph_of(nodes).ancestors(nodes.map(node => node.ending is :passed)).all(it => it)
}

// For each state of a complete visit that's a livelock, returns how many states it can reach.
pub fn livelock_sizes(nodes: [Node]) -> List<Size?> {
  var sizes = List<Size?>.filled(nodes.size, none)
  components = graph_of(nodes).strongly_connected_components()
  for label in 0..components.count {
    members = components.members(label)
    has_no_way_out = members.all(state => {
      nodes[state].ending is :unfinished
        and nodes[state].targets.all(target => components.labels[target] == label)
    })

    if has_no_way_out {
      for state in members { sizes[state] = members.size }
    }
  }

  sizes
}

fn graph_of(nodes: [Node]) -> graph.Graph {
  graph.Graph.of(nodes, (edges, node) => edges.add_all(node.targets))
}
