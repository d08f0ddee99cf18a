// Counts a diagram's sets, and numbers them.

import ./diagram { Diagram }
import ./forest { ItemId, is_terminal }
import ./natural { Natural }

pub fn count(diagram: Diagram) -> Natural {
  // A count can have a bit for each item, so each is dropped once its last parent has used it.
  var last_parents = List.filled(diagram.nodes.size, 0)
  for id in 2..diagram.nodes.size {
    node = diagram.nodes[id]
    last_parents[node.low] = id
    last_parents[node.high] = id
  }

  var counts: List<Natural> = [Natural(0), Natural(1)]
  for id in 2..diagram.nodes.size {
    node = diagram.nodes[id]
    counts.push(counts[node.low].plus(counts[node.high]))
    if last_parents[node.low] == id { counts[node.low] = Natural(0) }
    if last_parents[node.high] == id { counts[node.high] = Natural(0) }
  }

  counts[diagram.root]
}

// Numbers a diagram's sets from 0. At each node, the sets that lack its item come first.
pub type Numbering { diagram: Diagram, counts: List<Natural> }

pub fn Numbering.new(take diagram: Diagram) -> Numbering {
  var counts: List<Natural> = [Natural(0), Natural(1)]
  for id in 2..diagram.nodes.size {
    node = diagram.nodes[id]
    counts.push(counts[node.low].plus(counts[node.high]))
  }

  Numbering { diagram, counts }
}

pub fn Numbering.count(self) -> Natural { @counts[@diagram.root] }

// Returns none unless the index is less than the count.
pub fn Numbering.member(self, take index: Natural) -> List<ItemId>? {
  if not index.is_less_than(@counts[@diagram.root]) { return none }

  var items = List<ItemId>(), id = @diagram.root
  while not is_terminal(id) {
    node = @diagram.nodes[id]
    if index.minus(@counts[node.low]) is some(rest) {
      items.push(node.item)
      index = rest
      id = node.high
    } else {
      id = node.low
    }
  }

  items
}
