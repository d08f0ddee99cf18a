// Turns a node into the Family that a caller holds, and back. names.stet gives the nodes' names.

part of zdd

fn Store.family(self, root: NodeId) -> Family<Item> {
  claim @is_handle(result, root) and @owns(result) and @tree(result) == @forest.tree(root)

  node = @forest.node(root)
  (low, high) = (u64.wrap(@names.name(node.low)), u64.wrap(@names.name(node.high)))
  Family { name: @names.name(root), fingerprint: fingerprint_of(node.item, low, high) }
}

// Hashes a family's top node, which another store is unlikely to have by the same name.
fn fingerprint_of(item: ItemId, low: u64, high: u64) -> u64 {
  multiplier: u64 = 0x9e37_79b9_7f4a_7c15
  (u64(item) *% multiplier +% low) *% multiplier +% high
}

fn Store.find(self, family: Family<Item>) -> NodeId? {
  claim (result is not none) == @owns(family)
  claim if result is some(root) { root == @names.id_of(family.name) }

  root = try @names.find(family.name, @forest.size())
  if @family(root) == family { root } else { none }
}

fn Store.root(self, family: Family<Item>) -> NodeId {
  claim @owns(family) and result == @names.id_of(family.name)

  @find(family) else panic("this family was reclaimed, or belongs to another store")
}
