// Goes down a node's low children, past all those whose items come before a given one.
//
// Each of many sparse sets has to get past most of a rule's nodes, and walking all the way for each
// would take the product of their sizes. So a long walk leaves shortcuts to where it ended. They
// stay useful as long as the items are asked for in order.

import ./forest { Forest }
import ./meaning { has }
import ./nodes { ItemId, Node, NodeId, is_well_linked }
import ./order { Order, goes_before }

part proofs/skipping

// A walk past the items before this one ended at this node.
data Landing { item: ItemId, id: NodeId }

// Every call on one of these has to be given the same nodes and order.
pub type Skips { landings: Map<NodeId, Landing> }

pub fn Skips.new() -> Skips {
  claim result.landings.size == 0

  Skips { landings: Map() }
}

// Most walks are no longer than this, and never touch the Map.
const longest_plain_walk = 8

// Returns the family's sets that have no item before this one.
pub inline fn Skips.skip_to<Rank: Key + Ordered + Owned>(
  edit self,
  order: Order<Rank>,
  list: [Node],
  root: NodeId,
  item: ItemId,
) -> NodeId {
  spec was_ready = old (order.is_valid() and is_well_linked(list) and @are_for(order.ranks, list))

  claim if was_ready {
    @are_for(order.ranks, list) and result == skipped(order.ranks, list, root, item)
  }

  var id = root
  for _ in 0..longest_plain_walk {
    invariant if was_ready {
      skipped(order.ranks, list, id, item) == skipped(order.ranks, list, root, item)
    }

    if not order.is_before(list[id].item, item) { return id }
    id = list[id].low
  }

  @skip_far(order, list, id, item)
}

fn Skips.skip_far<Rank: Key + Ordered + Owned>(
  edit self,
  order: Order<Rank>,
  list: [Node],
  root: NodeId,
  item: ItemId,
) -> NodeId {
  spec was_ready = old (order.is_valid() and is_well_linked(list) and @are_for(order.ranks, list))

  claim if was_ready {
    @are_for(order.ranks, list) and result == skipped(order.ranks, list, root, item)
  }

  var id = root, passed = List<NodeId>()
  while order.is_before(list[id].item, item) {
    invariant if was_ready {
      skipped(order.ranks, list, id, item) == skipped(order.ranks, list, root, item)
    }

    invariant if was_ready {
      every start in passed {
        skipped(order.ranks, list, start, item) == skipped(order.ranks, list, root, item)
      }
    }

    proof if was_ready and @landings.get(id) is some(landing) {
      skips_further(order.ranks, list, id, landing.item, item)
    }

    passed.push(id)
    id = if @landings.get(id) is some(landing)
        and (landing.item == item or order.is_before(landing.item, item)) {
      landing.id
    } else {
      list[id].low
    }
  }

  for start in passed { @landings[start] = Landing { item, id } }
  id
}

// The claims above are written in these terms.

pub spec fn skipped<Rank: Exact + Ordered>(
  ranks: [Rank],
  list: [Node],
  id: NodeId,
  item: ItemId,
) -> NodeId {
  claim result <= id
  decreases id

  if list.get(id) is some(node) and node.low < id and goes_before(ranks, node.item, item) {
    skipped(ranks, list, node.low, item)
  } else {
    id
  }
}

pub spec fn Skips.are_for<Rank: Exact + Ordered>(self, ranks: [Rank], list: [Node]) -> Bool {
  every start, landing in @landings { landing.id == skipped(ranks, list, start, landing.item) }
}
