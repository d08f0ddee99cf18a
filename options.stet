// Finds how many sets have each item, and their least total, for all the items at once.
//
// A set has an item if its path takes the high branch of one of that item's nodes. Any path down to
// that node goes with any set of its high child. So one sweep up the diagram counts the sets below
// each node, and one sweep down counts the paths to it.

import ./nodes { empty_set, no_sets }
import ./packed { Count, Sum }
import ./priced { Priced }

// The sets that have one item.
pub data Row { count: Sum, least: i128 }

// The paths from the root to one node, and the least that the items on any of them cost.
data Paths { count: Count, least: i128 }

// The least total of no sets or paths, which is more than any real one.
const no_total = i128.max_value()

// Returns a row for each position in the costs.
pub fn rows(priced: Priced) -> List<Row> {
  var limbs = List<u64>()
  below = counts_below(priced, edit limbs)
  var table = List.filled(priced.costs.size, Row { count: Sum(), least: no_total })
  var above = List.filled(priced.size(), Paths { count: 0, least: no_total })
  above[priced.diagram.root] = Paths { count: 1, least: 0 }
  for id in reverse 2..priced.size() {
    (node, without) = (priced.node(id), above[id])
    with_item = Paths { count: without.count, least: without.least + priced.cost(id) }
    edit row = table[priced.positions[id]]
    row.count.add_product(limbs, with_item.count, below[node.high])
    row.least = min(row.least, with_item.least + priced.least[node.high])
    above[node.high].add(edit limbs, with_item)
    if node.low != no_sets { above[node.low].add(edit limbs, without) }
  }

  table
}

inline fn Paths.add(edit self, edit limbs: List<u64>, more: Paths) {
  @count = plus(edit limbs, @count, more.count)
  @least = min(@least, more.least)
}

// Returns the number of each node's sets.
fn counts_below(priced: Priced, edit limbs: List<u64>) -> List<Count> {
  var counts = List.filled(priced.size(), Count(0))
  counts[empty_set] = 1
  for id in 2..priced.size() {
    node = priced.node(id)
    counts[id] = plus(edit limbs, counts[node.low], counts[node.high])
  }

  counts
}

// Most sums need no call. The first count is often 0, and then the second's limbs aren't copied.
inline fn plus(edit limbs: List<u64>, a: Count, b: Count) -> Count {
  if max(a, b) < packed.large / 2 { return a + b }
  if a == 0 { b } else { packed.add(edit limbs, a, b) }
}
