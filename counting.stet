// Counts a diagram's sets.

import ./diagram { Diagram }
import ./natural { Natural }

pub fn count(diagram: Diagram) -> Natural {
  // A count can have a bit for each item, so each is dropped once its last parent has used it.
  var last_parents = List.filled(diagram.nodes.size, 0)
  for id in 2..diagram.nodes.size {
    node = diagram.nodes[id]
    last_parents[node.low] = id
    last_parents[node.high] = id
  }

  var counts: List<Natural> = [Natural(0), Natural(1)]
  for id in 2..diagram.nodes.size {
    node = diagram.nodes[id]
    counts.push(counts[node.low].plus(counts[node.high]))
    if last_parents[node.low] == id { counts[node.low] = Natural(0) }
    if last_parents[node.high] == id { counts[node.high] = Natural(0) }
  }

  counts[diagram.root]
}
