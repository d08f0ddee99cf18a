// A family's diagram with its items' costs and its nodes' least totals. Each way to shop by price
// starts from this.

import ./cheapest { least_total, prices_all }
import ./diagram { Diagram }
import ./forest { tree_of }
import ./meaning { Items, Tree, begins_with, has }
import ./nodes { ItemId, Node, no_sets }

part proofs/priced

// The least total of no sets or paths, which is more than any real one.
pub const no_total = i128.max_value()

pub type Priced {
  pub readonly diagram: Diagram,
  // These are just the diagram's own items.
  pub readonly costs: Map<ItemId, Int>,
  // For each node but the terminals, the position of its item in `costs`.
  pub readonly positions: List<u32>,
  // For each node but `no_sets`, the least total of its sets.
  pub readonly least: List<i128>,
}

// `cost_of` is called once for each item of the diagram, apart from any that `costs` has already.
pub fn Priced.new<E>(
  take diagram: Diagram,
  cost_of: fn(ItemId) -> Int fails E,
  take costs: Map<ItemId, Int> = Map(),
) -> Priced fails E {
  spec was_ready = old (diagram.is_valid())

  claim if succeeds { identical(result.diagram, old diagram) }
  claim if was_ready {
    if succeeds {
      result.is_valid() and prices_all(result.diagram.tree(), result.costs)
    }
  }

  claim if succeeds { are_old_or_from(old costs, result.costs, cost_of) }

  size = diagram.nodes.size
  var positions = List.filled(size, u32(0)), least = List.filled(size, i128(0))
  for id in 2..size {
    invariant are_old_or_from(old costs, costs, cost_of)
    invariant if was_ready { Priced { diagram, costs, positions, least }.is_done_to(id) }

    node = diagram.nodes[id]
    position =
      costs.position(node.item) else costs.position_or_insert(node.item, cost_of(node.item))
    positions[id] = u32(position)
    with_item = least[node.high] + costs.value_at(position)
    least[id] = if node.low == no_sets { with_item } else { min(least[node.low], with_item) }
  }

  priced = Priced { diagram, costs, positions, least }
  proof if was_ready { priced.is_finished() }
  priced
}

// Returns the number of nodes, including the terminals.
pub fn Priced.size(self) -> Size { @diagram.nodes.size }

pub fn Priced.node(self, id: Int) -> Node { @diagram.nodes[id] }

// Returns the cost of a node's item.
pub fn Priced.cost(self, id: Int) -> Int { @costs.value_at(@positions[id]) }

// Claims are written in these terms.

// Each cost was known already, or is the one that `cost_of` gives.
pub spec fn are_old_or_from<E>(
  known: Map<ItemId, Int>,
  costs: Map<ItemId, Int>,
  cost_of: fn(ItemId) -> Int fails E,
) -> Bool {
  every item, cost in costs {
    known.get(item) == cost or (cost_of(item) returns given and given == cost)
  }
}

pub spec fn Priced.tree(self, id: Int) -> Tree { tree_of(@diagram.nodes, id) }

pub spec fn Priced.is_valid(self) -> Bool {
  opaque

  claim if result {
    @diagram.is_valid() and @positions.size == @size() and @least.size == @size() and @least[1] == 0
  }

  @diagram.is_valid() and @is_done_to(@size())
}

// All that's known of a node other than `no_sets`.
pub proof fn Priced.has_node(self, id: Int) {
  spec node = @diagram.nodes[id]

  require @is_valid(), 1 <= id < @size()

  claim @least[id] == least_total(@tree(id), @costs)
  claim if id >= 2 {
    node.can_be_at(id)
      and @tree(id) == :fork(node.item, @tree(node.low), @tree(node.high))
      and @positions[id] < @costs.size
      and @costs.key_at(@positions[id]) == node.item
      and @costs.get(node.item) == @costs.value_at(@positions[id])
  }

  decreases id

  if id >= 2 {
    @has_node(node.high)
    if node.low != no_sets { @has_node(node.low) }
  }
}
