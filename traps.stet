// Finds an exercise's traps. Those are its livelocks, or if it's meant to run for ever, its stuck
// states.
//
// `trap_of` says what a trap is. `trap_after` asks it about the end of one run, and `traps_in`
// about every state of a visit. That there's none at all is left to progress.stet, which can prove
// it.

part proofs/traps

import graph
import ./behavior { Behavior, behaves_as, shows_its_state }
import ./exercise { Exercise, Problem }
import ./progress { can_always_progress }
import ./run { Ending, Run }
import ./states {
  Node, Scope, States, a_complete_visit_misses_nothing, are_complete, leads_to, mirrors,
}

// A trap that can reach more states than this isn't given, so that a replay's work is bounded.
pub const max_trap_states = 1000

// Returns the trap that a group of states is, if any. The group has to be one of the components, so
// that each of its states leads to all the others.
fn trap_of(
  group: [u32],
  components: graph.Components,
  nodes: [Node],
  runs_forever: Bool,
) -> Ending? {
  label = components.labels[group[0]]
  has_no_way_out = group.all(state => {
    nodes[state].ending is :unfinished
      and nodes[state].targets.all(target => components.labels[target] == label)
  })

  if not has_no_way_out { return none }
  if not runs_forever { return :livelock }

  blocked = nodes[group[0]].blocked.list().map(thread => Int(thread))
  stuck = blocked.filter(thread => group.all(state => nodes[state].blocked.has(thread)))
  if stuck.is_empty() { none } else { :stuck(stuck) }
}

fn components_of(nodes: [Node]) -> graph.Components {
  graph.Graph
    .of(nodes, (edges, node) => edges.add_all(node.targets))
    .strongly_connected_components()
}

// Returns the trap that a run has ended in, if any, by visiting what can follow it. It leaves the
// exercise at the end of the run.
pub fn trap_after(run: Run) -> Ending? fails Problem {
  claim if succeeds and result is some(trap) { trap.is_trap() and run.ending is :unfinished }
  claim every behavior: Behavior {
    if succeeds and result is some(trap) and behaves_as(behavior) and shows_its_state(behavior) {
      behavior.is_trapped_after(run.threads_moved(), trap)
    }
  }

  if run.ending is not :unfinished or run.first_state is not :bytes(_) { return none }

  // A state with no blocked thread can't be stuck, so it needs no visit.
  runs_forever = Exercise.runs_forever()
  if runs_forever and not run.threads.any(next => next is :blocked(_)) { return none }

  states = States.visit(Scope {
    first_state: run.first_state,
    schedule: run.schedule(),
    max_states: max_trap_states,
    max_steps: Int.max_value(),
  })

  proof nothing_ends(states.nodes, run.threads_moved())
  run.confirm()
  if not states.is_complete() { return none }

  // The run is only in a trap if all that follows leads back to it.
  components = components_of(states.nodes)
  if components.count != 1 { return none }

  all_states = List.filled_by(states.nodes.size, state => u32(state))
  trap = try trap_of(all_states, components, states.nodes, runs_forever)
  prove every number, _ in states.nodes { all_states[number] == number }
  proof they_stay_blocked(states.nodes, run.threads_moved(), trap)
  trap
}

// The traps of a complete visit.
pub type Traps =
  | absent
  | all_too_large
  // At least one is small enough to give. For each state that's in a trap, this has the trap's
  // size.
  | found(List<Size?>)

pub fn is_small_trap(size: Size?) -> Bool { size is some(states) and states <= max_trap_states }

// The visit has to be complete, with no failed check or deadlock.
pub fn traps_in(nodes: [Node], runs_forever: Bool) -> Traps {
  if can_always_progress(nodes, runs_forever) { return :absent }

  sizes = trap_sizes(nodes, runs_forever)
  if sizes.any(is_small_trap) { return :found(sizes) }
  if sizes.any(size => size is not none) { return :all_too_large }
  panic("a state that can't make progress leads to a component with no way out")
}

// For each state that's in a trap, returns how many states it can reach.
fn trap_sizes(nodes: [Node], runs_forever: Bool) -> List<Size?> {
  var sizes = List<Size?>.filled(nodes.size, none)
  components = components_of(nodes)
  for label in 0..components.count {
    group = components.members(label)
    if trap_of(group, components, nodes, runs_forever) is not none {
      for state in group { sizes[state] = group.size }
    }
  }

  sizes
}
