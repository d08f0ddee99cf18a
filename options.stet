// Finds how many sets have each item, and their least total, for all the items at once.
//
// A set has an item if its path takes the high branch of one of that item's nodes. Any path down to
// that node goes with any set of its high child. So one sweep up the diagram counts the sets below
// each node, and one sweep down counts the paths to it.

import ./cheapest { total }
import ./counting { set_at, size_of }
import ./meaning { Items, Tree, begins_with, has, is_unambiguous }
import ./nodes { ItemId, empty_set, no_sets }
import ./packed { Accumulator, Count, count_value, is_count }
import ./priced { Priced, no_total }

part proofs/options

// The sets that have one item. The example is a cheapest one.
pub data Row { count: Accumulator, least: i128, example: ProofOnly<List<ItemId>> }

// The paths from the root to one node, and the least that the items on any of them cost.
data Paths { count: Count, least: i128, example: ProofOnly<List<ItemId>> }

// Returns a row for each position in the costs.
pub fn rows(priced: Priced) -> List<Row> {
  spec was_ready = priced.is_valid()

  claim result.size == priced.costs.size
  claim if was_ready {
    every position, row in result {
      is_row(
        priced.diagram.tree(),
        priced.costs,
        priced.costs.key_at(position),
        row.count.value(),
        row.least,
      )
    }
  }

  var limbs = List<u64>()
  below = counts_below(priced, edit limbs)
  example: ProofOnly<List<ItemId>> = proof_only([])
  var table = List.filled(priced.costs.size, Row { count: Accumulator(), least: no_total, example })
  var above = List.filled(priced.size(), Paths { count: 0, least: no_total, example })
  above[priced.diagram.root] = Paths { count: 1, least: 0, example }
  proof if was_ready { Sweep { priced, limbs, above, table }.starts() }
  for id in reverse 2..priced.size() {
    invariant if was_ready { are_counts(priced, limbs, below, priced.size()) }
    invariant if was_ready { Sweep { priced, limbs, above, table }.is_done_from(id) }

    spec before = Sweep { priced, limbs, above, table }
    proof if was_ready { priced.has_node(id) }
    (node, without) = (priced.node(id), above[id])
    if without.count == 0 { panic("a diagram has only nodes that its root leads to") }
    with_item = Paths {
      count: without.count,
      least: without.least + priced.cost(id),
      example: proof_only(without.example + [node.item]),
    }

    edit row = table[priced.positions[id]]
    row.count.add_product(limbs, with_item.count, below[node.high])
    least = with_item.least + priced.least[node.high]
    row.example = proof_only(
      if least <= row.least {
        with_item.example + cheapest.best_set(priced.tree(node.high), priced.costs)
      } else {
        row.example
      }
    )
    row.least = min(row.least, least)

    above[node.high].add(edit limbs, with_item)
    proof if was_ready { packed.count_stays(before.limbs, limbs, without.count) }
    proof if was_ready {
      if node.low != node.high {
        packed.count_stays(before.limbs, limbs, above[node.low].count)
      }
    }

    spec between = limbs
    if node.low != no_sets { above[node.low].add(edit limbs, without) }
    proof if was_ready {
      if node.low != node.high { packed.count_stays(between, limbs, above[node.high].count) }
      counts_stay(priced, before.limbs, limbs, below, priced.size())
      before.passes(Sweep { priced, limbs, above, table }, id, with_item, least)
    }
  }

  proof if was_ready { Sweep { priced, limbs, above, table }.ends() }
  table
}

inline fn Paths.add(edit self, edit limbs: List<u64>, more: Paths) {
  spec was_ready = old (is_count(limbs, @count) and is_count(limbs, more.count))

  claim if was_ready { (old limbs).is_prefix_of(limbs) and is_count(limbs, @count) }
  claim if was_ready {
    count_value(limbs, @count) == old (count_value(limbs, @count) + count_value(limbs, more.count))
  }

  claim @is_like(if more.least <= old @least { more } else { old self })

  @count = packed.add(edit limbs, @count, more.count)
  @example = proof_only(if more.least <= @least { more.example } else { @example })
  @least = min(@least, more.least)
}

// Returns the number of each node's sets.
fn counts_below(priced: Priced, edit limbs: List<u64>) -> List<Count> {
  spec was_ready = priced.is_valid()

  claim if was_ready { are_counts(priced, limbs, result, priced.size()) }

  var counts = List.filled(priced.size(), Count(0))
  counts[empty_set] = 1
  proof packed.has_value(limbs, 1)
  for id in 2..priced.size() {
    // Limbs are only appended, so the earlier nodes' counts stay right.
    invariant if was_ready { are_counts(priced, limbs, counts, id) }

    spec (earlier_limbs, earlier) = (limbs, counts)
    node = priced.node(id)
    counts[id] = packed.add(edit limbs, counts[node.low], counts[node.high])
    proof if was_ready { counts_stay(priced, earlier_limbs, limbs, earlier, id) }
  }

  counts
}

// The claims above are written in these terms.

// This many of the listed sets have the item. If any do, `least` is the least of their totals.
pub spec fn is_row(
  tree: Tree,
  costs: Map<ItemId, Int>,
  item: ItemId,
  count: Int,
  least: Int,
) -> Bool {
  opaque

  count == range_list(0, size_of(tree)).count(index => set_at(tree, index).has(item))
    and (every set: Items {
      if has(tree, set.ids) and set.ids.has(item) { total(set.ids, costs) >= least }
    })
    and if count > 0 {
      any set: Items {
        has(tree, set.ids) and set.ids.has(item) and total(set.ids, costs) == least
      }
    }
}
