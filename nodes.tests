import random
import ./tests/helpers { any_spacings, extra_probes, most_extra_probes, table_sizes }
import ./search

// Asks for nodes whose children are near, far or terminals, and often for one that's there already.
fn expect_same_ids(edit nodes: Nodes, edit rng: random.Rng, requests: Size) {
  var model = Set.of(nodes.list)
  expect model.size == nodes.list.size
  for _ in 0..requests {
    size = model.size
    span = min(size, [3, 40, 1500, size][rng.below(4)])
    var node = model.key_at(size - 1 - rng.below(span))
    if node.high == no_sets or rng.below(3) > 0 {
      low = NodeId(rng.below(size) * rng.below(2))
      high = NodeId(max(size - 1 - rng.below(span), 1))
      node = Node { item: ItemId(rng.below(3)), low, high }
    }

    model.add(node)
    expect Int(nodes.branch(node.item, node.low, node.high)) == model.position(node)
  }

  expect nodes.list == model.keys()
}

test "a node is found again however far back its children are" (seed: Int) {
  var rng = random.new(seed)
  var nodes = Nodes(widest_window: [1, 16, 128, 2048][rng.below(4)])
  for _ in 0..3 {
    expect_same_ids(edit nodes, edit rng, [10, 300, 3000][rng.below(3)])
    kept = nodes.list.size - rng.below(nodes.list.size / 2)
    ids = List.filled_by(kept, id => NodeId(id))
    nodes.keep_only(search.find_all(nodes.list, ids, none), ids)
  }
}

test "truncating forgets the dropped nodes, and no others" (seed: Int) {
  var rng = random.new(seed)
  var nodes = Nodes(widest_window: [1, 16, 128, 2048][rng.below(4)])
  for _ in 0..3 {
    expect_same_ids(edit nodes, edit rng, [0, 10, 300, 3000][rng.below(4)])
    before = nodes.list
    expect_same_ids(edit nodes, edit rng, [0, 10, 300, 3000][rng.below(4)])
    grown = nodes.list
    nodes.truncate(before.size)
    expect nodes.list == before
    claim nodes.has_right_sizes()

    // The older nodes are all found, and the dropped ones are made again.
    var again = copy nodes
    for id in 2..grown.size {
      Node { item, low, high } = grown[id]
      expect again.branch(item, low, high) == id
    }

    expect again.list == grown
  }
}

test "copies are found like any other nodes" (seed: Int) {
  var rng = random.new(seed)
  var nodes = Nodes(widest_window: [1, 16, 128, 2048][rng.below(4)])

  // Each of these has the one before it for a child, apart from a few that reach further back.
  size = 64 * (1 + rng.below(40))
  floor = 200
  for id in 2..floor + size {
    low = NodeId(if id <= floor { 0 } else { [0, floor + rng.below(id - floor)][rng.below(2)] })
    high =
      NodeId(if id <= floor or rng.below(20) > 0 { id - 1 } else { floor + rng.below(id - floor) })
    expect nodes.branch(ItemId(id), low, high) == id
  }

  // A new node takes the floor's place.
  image = nodes.branch(0, no_sets, empty_set)
  end = nodes.copy_shifted(NodeId(floor + 1), floor + size, NodeId(floor))
  expect end == floor + 1 + size - 64 and nodes.list.size == image + 1 + size - 64
  for id in image..nodes.list.size {
    Node { item, low, high } = nodes.list[id]
    expect nodes.branch(item, low, high) == id
  }

  expect_same_ids(edit nodes, edit rng, 1000)
}

test "evenly spaced nodes don't crowd a table of any size" {
  set_time_limit(120s)
  var rng = random.new(1)
  size = each(table_sizes)
  for _ in 0..100 {
    [item, low, high] = any_spacings(edit rng, 3) else panic("there are three")
    probes = extra_probes(size, n => {
      Node { item: item.at(n), low: low.at(n), high: high.at(n) }.home(size)
    })

    expect probes <= most_extra_probes
  }
}
