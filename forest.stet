// The nodes of all of one store's diagrams, and the order of their items.
//
// Here and in the other modules, a claim that needs something of its caller holds `if was_ready`,
// and validity is a claim of each function and not of a type. A program that imports the package
// has to prove each `proved require` and type's claim again for its own Rank, which would take
// minutes and might not succeed. test/importing.sh checks for that.

import ./meaning {
  Items, Tree, begins_with, branched, has, have_same_sets, is_reduced, is_subset, precedes,
  starts_after,
}
import ./nodes {
  ItemId, Node, NodeId, Nodes, empty_set, is_terminal, is_well_linked, no_item, no_sets, terminal,
}
import ./order { Order }
import ./reach { Reach, is_renumbering }
import ./search

part proofs/forest

pub data Forest<Rank: Key + Ordered + Owned> {
  order: Order<Rank>,
  nodes: Nodes,
  // The large ones, in order. A sweep needn't look for their nodes.
  wholes: List<Whole> = [],
}

// Every node from `from` to `root` is in the root's diagram, as when one operation made them all.
pub data Whole { from: NodeId, root: NodeId }

const smallest_whole = 64

pub fn Forest.new() -> Forest<Rank> {
  claim result.size() == 2 and result.order.ranks.size == 0 and result.is_valid()

  Forest { order: Order(), nodes: Nodes() }
}

// Returns the number of nodes, including the terminals.
pub fn Forest.size(self) -> Size { @nodes.list.size }

pub fn Forest.node(self, id: NodeId) -> Node {
  claim result == @node_at(id)
  claim id < @size()
  claim if @is_valid() {
    if is_terminal(id) {
      result == terminal(id)
    } else {
      result.low < id
        and no_sets < result.high < id
        and result.item < @order.ranks.size
        and @tree(id) == :fork(result.item, @tree(result.low), @tree(result.high))
    }
  }

  @nodes.list[id]
}

pub inline fn Forest.is_before(self, a: ItemId, b: ItemId) -> Bool { @order.is_before(a, b) }

// Puts items in the order that a diagram has them, and drops any repeats.
pub fn Forest.in_order(self, take items: List<ItemId>) -> List<ItemId> {
  claim if @order.is_valid() and every item in old items { item < @order.ranks.size } {
    @is_sorted(result)
  }

  claim every item: ItemId { result.has(item) == (old items).has(item) }

  items.sort_with((a, b) => @is_before(a, b))
  items.dedup()
  items
}

fn Forest.can_lead(self, item: ItemId, id: NodeId) -> Bool {
  claim if @is_valid() {
    result == (id < @size() and starts_after(@order.ranks, item, @tree(id)))
  }

  id < @size()
    and item < @order.ranks.size
    and (is_terminal(id) or @is_before(item, @node(id).item))
}

// Returns the one id for the sets of `low`, and those of `high` with `item` added. The item has to
// come before all of theirs.
pub fn Forest.branch(edit self, item: ItemId, low: NodeId, high: NodeId) -> NodeId {
  spec was_ready = old (@is_valid())

  require @can_lead(item, low), @can_lead(item, high)
  claim if was_ready { @extends(old self) and result < @size() }
  claim if was_ready {
    @tree(result) == branched(item, (old self).tree(low), (old self).tree(high))
  }

  @branch_unchecked(item, low, high)
}

// Does the same for a sweep, where looking up the children's items would take too long.
pub inline fn Forest.branch_unchecked(
  edit self,
  item: ItemId,
  low: NodeId,
  high: NodeId,
) -> NodeId {
  spec was_ready = old (@is_valid()
    and low < @size()
    and high < @size()
    and starts_after(@order.ranks, item, @tree(low))
    and starts_after(@order.ranks, item, @tree(high)))

  claim if was_ready { @extends(old self) and result < @size() }
  claim if was_ready {
    @tree(result) == branched(item, (old self).tree(low), (old self).tree(high))
  }

  id = @nodes.branch(item, low, high)

  // Adding a node leaves what each older one means.
  proof if was_ready { trees_stay(old @nodes.list, @nodes.list) }
  id
}

// Returns the family whose only set is these items, which have to be in order.
pub fn Forest.single(edit self, items: [ItemId]) -> NodeId {
  spec was_ready = old (@is_valid())

  claim if was_ready { @extends(old self) and result < @size() }
  claim if was_ready {
    every set: Items { has(@tree(result), set.ids) == (set.ids == items) }
  }

  var id = empty_set
  for at, item in reverse items {
    invariant if was_ready {
      @extends(old self) and id < @size() and @tree(id) == chain(items[at..])
    }

    id = @branch(item, no_sets, id)
  }

  prove every set: Items {
    if was_ready { has(chain(items), set.ids) == (set.ids == items) }
  } by {
    chain_has(items, set.ids)
  }

  id
}

// Returns every subset of these items, which have to be in order.
pub fn Forest.subsets(edit self, items: [ItemId]) -> NodeId {
  spec was_ready = old (@is_valid() and @is_sorted(items))

  claim if was_ready { @extends(old self) and result < @size() }
  claim every set: Items {
    if was_ready {
      has(@tree(result), set.ids) == is_subset(@order.ranks, set.ids, items)
    }
  } by {
    all_subsets_has(@order.ranks, items, set.ids)
  }

  var id = empty_set
  for at, item in reverse items {
    invariant if was_ready {
      @extends(old self) and id < @size() and @tree(id) == all_subsets(items[at..])
    }

    id = @branch(item, id, id)
  }

  id
}

// Returns the subsets that have `size` of these items, which have to be in order.
pub fn Forest.subsets_of_size(edit self, items: [ItemId], size: Size) -> NodeId {
  spec was_ready = old (@is_valid() and @is_sorted(items))

  claim if was_ready { @extends(old self) and result < @size() }
  claim every set: Items {
    if was_ready {
      has(@tree(result), set.ids)
        == (is_subset(@order.ranks, set.ids, items) and set.ids.size == size)
    }
  } by {
    sized_subsets_has(@order.ranks, items, size, set.ids)
  }

  if size > items.size { return no_sets }

  // by_size[n] has the subsets of n of the items from `at` on.
  var by_size = List.filled(size + 1, no_sets)
  by_size[0] = empty_set
  for at, item in reverse items {
    invariant if was_ready {
      @extends(old self) and by_size.size == size + 1 and every id in by_size { id < @size() }
    }

    invariant if was_ready {
      every n in max(size - at, 0)..size + 1 { @tree(by_size[n]) == sized_subsets(items[at..], n) }
    }

    // Other sizes would be too small for the earlier items to make up, or too large to reach.
    for n in reverse max(size - at, 1)..min(size, items.size - at) + 1 {
      invariant if was_ready {
        every done in n..size + 1 { @tree(by_size[done]) == sized_subsets(items[at..], done) }
      }

      by_size[n] = @branch(item, by_size[n], by_size[n - 1])
    }
  }

  by_size[size]
}

// Says whether a family has the set of these items, which have to be in order.
pub fn Forest.has(self, root: NodeId, items: [ItemId]) -> Bool {
  spec was_ready = @is_valid()

  claim if was_ready { result == has(@tree(root), items) }

  var id = root, found: Size = 0
  while not is_terminal(id) {
    invariant if was_ready { has(@tree(root), items) == has(@tree(id), items[found..]) }

    node = @node(id)
    if items.get(found) == node.item {
      found += 1
      id = node.high
    } else {
      id = node.low
    }
  }

  id == empty_set and found == items.size
}

pub fn Forest.reach(self, root: NodeId) -> Reach {
  spec was_ready = @is_valid() and root < @size()

  claim if was_ready { result.is_closed(@nodes.list) and result.has(root) }

  search.find_all(@nodes.list, [root], @whole_from(root))
}

// Records that the newest node leads to all those from this id on.
pub fn Forest.note_whole(edit self, from: Size) {
  if @size() - from >= smallest_whole {
    @wholes.push(Whole { from: NodeId(from), root: NodeId(@size() - 1) })
  }
}

pub fn Forest.whole_from(self, root: NodeId) -> NodeId? {
  whole = try @wholes.get(@wholes.partition_point(whole => whole.root < root))
  if whole.root == root { whole.from } else { none }
}

// Drops every node that the roots don't lead to. The rest stay in order, and this returns the id
// that each of them had.
pub simd fn Forest.keep_only(edit self, roots: [NodeId]) -> List<NodeId> {
  spec was_ready = old (@is_valid() and every root in roots { root < @size() })

  claim if was_ready { @is_valid() and identical(@order.ranks, old @order.ranks) }
  claim if was_ready { is_renumbering(old @nodes.list, @nodes.list, result) }
  claim if was_ready {
    every id, old_id in result { @tree(id) == (old self).tree(old_id) }
  }

  claim if was_ready {
    every root in roots { result.has(root) }
  }

  // Sorting the items is worth it if going through the nodes takes as long anyway.
  if @order.ranks.size <= @size() { @order.place_all() }
  highest = roots.max() else no_sets
  reach = search.find_all(@nodes.list, roots, @whole_from(highest))
  kept = reach.ids()
  @nodes.keep_only(reach, kept)
  proof if was_ready { renumbering_keeps_trees(old @nodes.list, @nodes.list, kept) }
  @wholes.clear()
  if roots.all(root => root == highest) { @note_whole(2) }
  kept
}

// Drops the nodes from `end` on, which nothing may refer to any longer. The rest keep their ids.
pub fn Forest.truncate(edit self, end: Size) {
  spec was_ready = old (@is_valid())

  claim if was_ready { (old self).extends(self) and @is_valid() and @size() == end }

  @nodes.truncate(end)
  @wholes.truncate(@wholes.partition_point(whole => whole.root < end))
}

// The claims above are written in these terms.

pub spec fn Forest.tree(self, id: Int) -> Tree { tree_of(@nodes.list, id) }

pub spec fn Forest.node_at(self, id: Int) -> Node { @nodes.list.get(id) else terminal(no_sets) }

// Nodes may have been added, and every older one means what it did.
pub spec fn Forest.extends(self, earlier: Forest<Rank>) -> Bool {
  identical(@order, earlier.order)
    and @is_valid()
    and earlier.nodes.list.is_prefix_of(@nodes.list)
    and every id in 0..earlier.size() { @tree(id) == earlier.tree(id) }
}

pub spec fn Forest.is_sorted(self, items: [ItemId]) -> Bool {
  meaning.is_sorted(@order.ranks, items)
}

pub spec fn tree_of(nodes: [Node], id: Int) -> Tree {
  claim (result is :empty_set) == (id == empty_set)
  claim if is_well_linked(nodes) and 0 <= id < nodes.size {
    (result is :no_sets) == (id == no_sets)
  }

  decreases max(id, 0)

  if id == empty_set { return :empty_set }
  if id > empty_set and nodes.get(id) is some(node) and node.low < id and node.high < id {
    :fork(node.item, tree_of(nodes, node.low), tree_of(nodes, node.high))
  } else {
    :no_sets
  }
}

// The nodes are properly linked, in order and all different, and the index finds each of them.
pub spec fn Forest.is_valid(self) -> Bool {
  @order.is_valid() and @nodes.is_sound() and is_in_order(@order.ranks, @nodes.list)
}

// No answer depends on these, but time, memory and `node_count` do.
pub spec fn Forest.is_tidy(self) -> Bool {
  @nodes.has_right_sizes()
    and @wholes.is_sorted_by(whole => whole.root)
    and every whole in @wholes { @is_whole(whole) }
}

spec fn Forest.is_whole(self, whole: Whole) -> Bool {
  2 <= whole.from <= whole.root and whole.root < @size() and {
    children = Set.of(@nodes.list[whole.from..=whole.root].flat_map(node => [node.low, node.high]))
    every id in whole.from..whole.root { children.has(id) }
  }
}

spec fn is_in_order<Rank: Exact + Ordered>(ranks: [Rank], nodes: [Node]) -> Bool {
  every id in 2..nodes.size {
    leads(ranks, nodes, nodes[id].item, nodes[id].low)
      and leads(ranks, nodes, nodes[id].item, nodes[id].high)
  }
}

spec fn leads<Rank: Exact + Ordered>(
  ranks: [Rank],
  nodes: [Node],
  item: ItemId,
  child: Int,
) -> Bool {
  item < ranks.size and if 2 <= child < nodes.size { precedes(ranks, item, nodes[child].item) }
}

// Within a forest, the ids of two families are equal exactly when they have the same sets.
pub proof fn Forest.is_canonical(self, a: NodeId, b: NodeId) {
  require @is_valid(), a < @size(), b < @size()
  claim have_same_sets(@tree(a), @tree(b)) == (a == b)

  // The same sets have only one reduced tree, and a tree has only one id.
  @reduces(a)
  @reduces(b)
  meaning.same_sets_same_tree(@order.ranks, @tree(a), @tree(b))
}
