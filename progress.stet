// Shows that a complete visit has no trap, so that its exercise can be called correct.
//
// traps.stet could say that too, but nothing is proved of the components that it uses, so a proof
// can't tell that it missed none. This works backward from the states that are plainly fine, and
// never says where a trap is.

part proofs/progress

import bitset { BitSet }
import graph
import ./behavior { Behavior, Wait }
import ./states { Node, a_complete_visit_misses_nothing, are_complete, maps, mirrors }

// Returns whether there's no livelock, or if the exercise is meant to run for ever, no stuck state.
pub fn can_always_progress(nodes: [Node], runs_forever: Bool) -> Bool {
  if runs_forever { can_always_unblock(nodes) } else { can_always_finish(nodes) }
}

// Returns whether every state leads to one in which the exercise has passed.
fn can_always_finish(nodes: [Node]) -> Bool {
  claim every behavior: Behavior {
    if result and are_complete(nodes) and maps(nodes, behavior) { behavior.can_always_finish() }
  }

  all_states = List.filled_by(nodes.size, state => Int(state))
  sources = sources_of(nodes)
  ends = all_states.filter(state => nodes[state].ending is :passed)
  finishing = graph.reachable(ends, state => sources[state])
  proof all_can_finish(nodes, finishing.keys())
  all_states.all(state => finishing.has(state))
}

// Returns whether each thread that's blocked can always get to a state in which it isn't.
fn can_always_unblock(nodes: [Node]) -> Bool {
  claim every behavior: Behavior {
    if result and are_complete(nodes) and maps(nodes, behavior) { behavior.never_blocks_for_good() }
  }

  // A thread stays a suspect in a state for as long as it's one in all those that come next.
  var suspects = nodes.map(node => node.blocked)

  // A thread that is blocked for good is blocked now, so it starts as a suspect.
  proof a_waiter_is_blocked(nodes)
  proof no_suspect_is_missed(suspects, nodes)
  if suspects.all(threads => threads.is_empty()) { return true }

  var changed = List.filled_by(nodes.size, state => Int(state))
  sources = sources_of(nodes)
  while changed.pop() is some(state) {
    invariant cover_every_wait(suspects, nodes)

    remaining = copy suspects[state]
    for source in sources[state] {
      if remaining.has_all(suspects[source]) { continue }
      proof a_wait_goes_on(nodes, source, state)
      suspects[source].retain_all(remaining)
      changed.push(source)
    }
  }

  proof no_suspect_is_missed(suspects, nodes)
  suspects.all(threads => threads.is_empty())
}

spec fn has_step(nodes: [Node], source: Int, target: Int) -> Bool {
  nodes.get(source) is some(node) and any it in node.targets { it == target }
}

spec fn are_sources(sources: [List<Int>], nodes: [Node]) -> Bool {
  sources.size == nodes.size and every target, list in sources {
    every source in list { has_step(nodes, source, target) }
  }
}

// For each state, returns those that have a step to it.
fn sources_of(nodes: [Node]) -> List<List<Int>> {
  claim are_sources(result, nodes)

  var sources = List.filled(nodes.size, List<Int>())
  for source, node in nodes {
    for target in node.targets { sources[target].push(source) }
  }

  sources
}
