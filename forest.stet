// The nodes of all of one store's diagrams, and the order of their items.

pub type ItemId = u32
pub type NodeId = u32

// A node stands for the sets of `low`, and those of `high` with `item` added to each. The item
// comes before every item of those sets.
pub data Node { item: ItemId, low: NodeId, high: NodeId }

// Every diagram ends at these two, which are the family with no sets, and the one with just the
// empty set.
pub const no_sets: NodeId = 0
pub const empty_set: NodeId = 1

pub fn is_terminal(id: NodeId) -> Bool { id <= empty_set }

// A node's id is its position in the Map, which therefore never holds a node twice. Its children
// have smaller ids.
pub type Forest<Rank: Key + Ordered + Owned> { ranks: List<Rank>, nodes: Map<Node, ()> }

pub fn Forest.new() -> Forest<Rank> { Forest { ranks: [], nodes: terminals() } }

// These only take up the terminals' ids. No real node equals one, since its `high` has sets.
fn terminals() -> Map<Node, ()> {
  var nodes = Map<Node, ()>()
  nodes[Node { item: 0, low: no_sets, high: no_sets }] = ()
  nodes[Node { item: 0, low: empty_set, high: no_sets }] = ()
  nodes
}

// Returns the number of nodes, including the terminals.
pub fn Forest.size(self) -> Size { @nodes.size }

pub fn Forest.node(self, id: NodeId) -> Node { @nodes.key_at(id) }

pub fn Forest.add_item(edit self, take rank: Rank) -> ItemId {
  @ranks.push(rank)
  ItemId(@ranks.size - 1)
}

// Items of equal rank go in the order that they were added, so that no two ever tie.
pub fn Forest.is_before(self, a: ItemId, b: ItemId) -> Bool {
  if @ranks[a] == @ranks[b] { a < b } else { @ranks[a] < @ranks[b] }
}

// Puts items in the order that a diagram has them, and drops any repeats.
pub fn Forest.in_order(self, take items: List<ItemId>) -> List<ItemId> {
  items.sort_with((a, b) => @is_before(a, b))
  items.dedup()
  items
}

// Returns the one id for the sets of `low`, and those of `high` with `item` added. The item has to
// come before all of theirs.
pub fn Forest.branch(edit self, item: ItemId, low: NodeId, high: NodeId) -> NodeId {
  if high == no_sets { return low }
  NodeId(@nodes.position_or_insert(Node { item, low, high }, ()))
}

// Returns the family whose only set is these items, which have to be in order.
pub fn Forest.single(edit self, items: [ItemId]) -> NodeId {
  var id = empty_set
  for item in reverse items { id = @branch(item, no_sets, id) }
  id
}

// Returns every subset of these items, which have to be in order.
pub fn Forest.subsets(edit self, items: [ItemId]) -> NodeId {
  var id = empty_set
  for item in reverse items { id = @branch(item, id, id) }
  id
}

// Returns the subsets that have `size` of these items, which have to be in order.
pub fn Forest.subsets_of_size(edit self, items: [ItemId], size: Size) -> NodeId {
  if size > items.size { return no_sets }

  // by_size[n] has the subsets of n of the items from `at` on.
  var by_size = List.filled(size + 1, no_sets)
  by_size[0] = empty_set
  for at, item in reverse items {
    // Other sizes would be too small for the earlier items to make up, or too large to reach.
    for n in reverse max(size - at, 1)..min(size, items.size - at) + 1 {
      by_size[n] = @branch(item, by_size[n], by_size[n - 1])
    }
  }

  by_size[size]
}

// Says whether a family has the set of these items, which have to be in order.
pub fn Forest.has(self, root: NodeId, items: [ItemId]) -> Bool {
  var id = root, found: Size = 0
  while not is_terminal(id) {
    node = @node(id)
    if items.get(found) == node.item {
      found += 1
      id = node.high
    } else {
      id = node.low
    }
  }

  id == empty_set and found == items.size
}

// Drops every node that the roots don't lead to. The rest stay in order, and this returns the id
// that each of them had.
pub fn Forest.keep_only(edit self, roots: [NodeId]) -> List<NodeId> {
  var is_needed = List.filled(@nodes.size, false)
  for root in roots { is_needed[root] = true }
  for id in reverse 2..@nodes.size {
    if is_needed[id] {
      node = @nodes.key_at(id)
      is_needed[node.low] = true
      is_needed[node.high] = true
    }
  }

  var nodes = terminals(), kept: List<NodeId> = [no_sets, empty_set]
  var new_ids = List.filled(@nodes.size, no_sets)
  new_ids[empty_set] = empty_set
  for id in 2..@nodes.size {
    if is_needed[id] {
      node = @nodes.key_at(id)
      new_ids[id] = NodeId(nodes.size)
      nodes[Node { item: node.item, low: new_ids[node.low], high: new_ids[node.high] }] = ()
      kept.push(NodeId(id))
    }
  }

  @nodes = nodes
  kept
}
