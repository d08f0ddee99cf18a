// Goes down a node's low children, past all those whose items come before a given one.
//
// Each of many sparse sets has to get past most of a rule's nodes, and walking all the way for each
// would take the product of their sizes. So a long walk leaves shortcuts to where it ended. They
// stay useful as long as the items are asked for in order.

import ./nodes { ItemId, Node, NodeId }
import ./order { Order }

// A walk past the items before this one ended at this node.
data Landing { item: ItemId, id: NodeId }

// Every call on one of these has to be given the same nodes and order.
pub type Skips { landings: Map<NodeId, Landing> }

pub fn Skips.new() -> Skips { Skips { landings: Map() } }

// Most walks are no longer than this, and never touch the Map.
const longest_plain_walk = 8

// Returns the family's sets that have no item before this one.
pub inline fn Skips.skip_to<Rank: Key + Ordered + Owned>(
  edit self,
  order: Order<Rank>,
  list: [Node],
  root: NodeId,
  item: ItemId,
) -> NodeId {
  var id = root
  for _ in 0..longest_plain_walk {
    if not order.is_before(list[id].item, item) { return id }
    id = list[id].low
  }

  @skip_far(order, list, id, item)
}

fn Skips.skip_far<Rank: Key + Ordered + Owned>(
  edit self,
  order: Order<Rank>,
  list: [Node],
  root: NodeId,
  item: ItemId,
) -> NodeId {
  var id = root, passed = List<NodeId>()
  while order.is_before(list[id].item, item) {
    passed.push(id)
    id = if @landings.get(id) is some(landing)
        and (landing.item == item or order.is_before(landing.item, item)) {
      landing.id
    } else {
      list[id].low
    }
  }

  for start in passed { @landings[start] = Landing { item, id } }
  id
}
