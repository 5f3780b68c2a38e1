// Finds the states from which an exercise can never finish.

import graph
import ./states { Node }

// Returns whether every state leads to one in which the exercise has passed.
pub fn can_always_finish(nodes: [Node]) -> Bool {
  graph_of(nodes).ancestors(nodes.map(node => node.ending is :passed)).all(it => it)
}

fn graph_of(nodes: [Node]) -> graph.Graph {
  graph.Graph.of(nodes, (edges, node) => edges.add_all(node.targets))
}
