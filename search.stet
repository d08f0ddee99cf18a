// Finds the nodes that some roots lead to.
//
// Children have smaller ids than their parents, so one sweep down the ids finds them all. It needs
// no stack or hash table, and reads the nodes in the order that they're stored.

import ./nodes { Node, NodeId, empty_set, is_terminal, is_well_linked, lowest_child, no_sets }
import ./reach { Group, Reach, are_alike, are_apart, group_of, is_set }

part proofs/search

// Which of a node's children a search goes on to, and whether it lists the node as on its edge.
pub data Follows { low: Bool, high: Bool, is_edge: Bool = false }

// The nodes from `from` up to some id, which follow each child that's `no_sets` or isn't below
// `lowest_child`.
pub data Stretch { from: NodeId, lowest_child: NodeId }

// Steers a search.
pub trait Guide {
  // What `follows` returns for each node.
  spec plan(self, list: [Node]) -> Plan

  // This may be called more than once for a node, and isn't needed within a stretch.
  follows(edit self, list: [Node], id: NodeId) -> Follows

  // Returns a stretch that ends at `end`, and goes back no further than `limit` if that takes time.
  stretch_in(self, list: [Node], limit: NodeId, end: Size) -> Stretch
}

data Everything {}

const both_children = Follows { low: true, high: true }

Everything is Guide {
  spec fn plan(self, list: [Node]) -> Plan { Plan { list, steps: [] } }

  inline fn follows(edit self, _list: [Node], _id: NodeId) -> Follows { both_children }

  inline fn stretch_in(self, _list: [Node], _limit: NodeId, _end: Size) -> Stretch {
    Stretch { from: 0, lowest_child: 0 }
  }
}

pub data Found { reach: Reach, edge: List<NodeId> }

// Clearing and scanning a bit for each of this many ids takes about as long as putting one node
// through a heap. So a small family in a large store uses a heap, and takes time by its own size.
const ids_per_heap_step = 4096

// `whole_from` may say that the highest root leads to every node from that id up to its own.
pub simd fn find_all(list: [Node], roots: [NodeId], whole_from: NodeId?) -> Reach {
  spec was_ready = is_well_linked(list) and every root in roots { root < list.size }

  claim if was_ready {
    result.is_closed(list) and every root in roots { result.has(root) }
  }

  var guide = Everything {}
  found = find(list, roots, whole_from, edit guide)
  found.reach
}

pub inline fn find<G: Guide>(
  list: [Node],
  roots: [NodeId],
  whole_from: NodeId?,
  edit guide: G,
) -> Found {
  spec was_ready = (old guide).plan(list).is_sure
    and is_well_linked(list)
    and every root in roots { root < list.size }

  claim if was_ready {
    result.obeys((old guide).plan(list)) and every root in roots { result.reach.has(root) }
  }

  highest = max(roots.max() else empty_set, empty_set)
  var limit = highest / ids_per_heap_step
  if whole_from is some(from) and highest - from >= limit { limit = 0 }
  by_heap(list, roots, limit, edit guide)
    else by_sweep(list, roots, highest, whole_from, edit guide)
}

// Returns none if there are more than `limit` nodes.
inline fn by_heap<G: Guide>(list: [Node], roots: [NodeId], limit: Size, edit guide: G) -> Found? {
  spec plan = (old guide).plan(list)
  spec was_ready = plan.is_sure
    and is_well_linked(list)
    and every root in roots { root < list.size }

  claim if was_ready { identical(guide.plan(list), plan) }
  claim if was_ready {
    if result is some(found) {
      found.obeys(plan) and every root in roots { found.reach.has(root) }
    }
  }

  if limit < roots.size { return none }

  var waiting = Waiting(roots), groups = List<Group>(), edge = List<NodeId>()
  while waiting.pop() is some(id) {
    invariant if was_ready {
      are_apart(groups, 1) and every group in groups { group.is_node() }
    }

    invariant if was_ready {
      every other: NodeId {
        if waiting.has(other) and groups.size > 0 { other <= groups[groups.size - 1].start }
      }
    }

    invariant if was_ready {
      every root in roots { is_found(groups, root) or waiting.has(root) }
    }

    invariant if was_ready {
      every group in groups {
        kept = plan.kept(group.start)
        (is_found(groups, kept.low) or waiting.has(kept.low))
          and (is_found(groups, kept.high) or waiting.has(kept.high))
      }
    }

    if groups.last()?.start == id { continue }

    if groups.size == limit { return none }
    Node { low, high, .. } = list[id]
    followed = guide.follows(list, id)
    (cut_lows, cut_highs) = (u64(not followed.low), u64(not followed.high))
    group = Group { start: id, bits: 1, cut_lows, cut_highs }
    if followed.is_edge { edge.push(id) }
    groups.push(group)
    if followed.low { waiting.push(low) }
    if followed.high { waiting.push(high) }
  }

  spec unplaced = groups
  found = Found { reach: Reach.of_nodes(groups), edge }
  proof if was_ready { plan.is_obeyed(unplaced, found) }
  found
}

// The nodes that are still to be looked at, which come out highest first.
type Waiting { heap: Heap<NodeId> }
  claim is_heap(@heap.items(), is_higher)

spec fn Waiting.has(self, id: NodeId) -> Bool {
  opaque

  id >= 2 and @heap.items().has(id)
}

fn is_higher(a: NodeId, b: NodeId) -> Bool { a > b }

inline fn Waiting.new(roots: [NodeId]) -> Waiting {
  claim every root in roots { root < 2 or result.has(root) }

  Waiting { heap: Heap.of(roots.list(), is_higher) }
}

inline fn Waiting.push(edit self, id: NodeId) {
  claim every other: NodeId {
    @has(other) == ((old self).has(other) or (other == id and id >= 2))
  }

  if not is_terminal(id) { @heap.push(id, is_higher) }
}

inline fn Waiting.pop(edit self) -> NodeId? {
  claim if result is some(id) { id >= 2 and (old self).has(id) }
  claim every other: NodeId {
    if @has(other) { (old self).has(other) }
  }

  claim every other: NodeId {
    if (old self).has(other) {
      result is some(id) and other <= id and (other == id or @has(other))
    }
  }

  id = try @heap.pop(is_higher)
  if is_terminal(id) { none } else { id }
}

inline fn by_sweep<G: Guide>(
  list: [Node],
  roots: [NodeId],
  highest: NodeId,
  whole_from: NodeId?,
  edit guide: G,
) -> Found {
  spec plan = (old guide).plan(list)
  spec was_ready = plan.is_sure
    and is_well_linked(list)
    and every root in roots { root <= highest }
    and (empty_set <= highest < list.size and (highest == empty_set or roots.has(highest)))

  claim if was_ready {
    result.obeys(plan) and every root in roots { result.reach.has(root) }
  }

  end = Int(highest) + 1
  var words = first_marks(roots, end), groups = List<Group>(), edge = List<NodeId>()

  // The nodes from `known_from` on are sure to be found, since no edge on the way to them is cut.
  var stretch = Stretch { from: NodeId.max_value(), lowest_child: 0 }, known_from = end
  if whole_from is some(from) {
    stretch = guide.stretch_in(list, from, end)
    known_from = max(max(stretch.from, from), 2)
    mark_all(edit words, known_from, end)
  }

  var words_in_a_row = 0, everything = Everything {}
  for at in reverse 0..words.size {
    invariant if was_ready {
      identical(guide.plan(list), plan) and words.size == highest / 64 + 1
    }

    invariant if was_ready {
      stretch.from == NodeId.max_value()
        or plan.is_plain(stretch.from, min(at * 64, end), stretch.lowest_child)
    }

    invariant if was_ready {
      every root in roots { is_marked(words, root) }
    }

    invariant if was_ready {
      every id: NodeId {
        if id < 2 or known_from <= id < end { is_marked(words, id) }
      }
    }

    invariant if was_ready { plan.is_swept(words, groups, edge, at * 64) }

    if words[at] == 0 {
      proof if was_ready { plan.skips_word(words, groups, edge, at) }
      words_in_a_row = 0
      continue
    }

    words_in_a_row += 1
    start = NodeId(at * 64)
    nodes = list[start..end].first_items(64)
    for n in 0..64 by 5 { list.prefetch(Int(start) - prefetch_distance + n) }

    // How far this looks ahead goes by the work that's been done, since it may be looking at
    // garbage.
    if start < stretch.from {
      stretch =
        guide.stretch_in(list, NodeId(max(start - 256 * words_in_a_row, 0)), start + nodes.size)
    }

    spec before = Marks { words, edge }
    var group = Group { start, bits: words[at], cut_lows: 0, cut_highs: 0 }
    if start >= known_from and lowest_child(nodes) >= known_from {
      proof if was_ready { plan.needs_no_visit(before, group, nodes, known_from, end) }
    } else if start >= stretch.from
        and (stretch.lowest_child == 0 or lowest_child(nodes) >= stretch.lowest_child) {
      group = visit(edit words, edit edge, list, start, edit everything)
      proof if was_ready {
        plan.needs_no_guide(before, Marks { words, edge }, group, nodes, stretch, end)
      }
    } else {
      group = visit(edit words, edit edge, list, start, edit guide)
    }

    groups.push(group)
  }

  spec unplaced = groups
  found = Found { reach: Reach.of_words(groups, highest), edge }
  proof if was_ready { plan.is_obeyed(unplaced, found) }
  found
}

const terminal_bits: u64 = 0b11

// The processor doesn't foresee reads that go down by words, and up within each.
const prefetch_distance = 2048

// Marks the children of the marked nodes in one word, which has the ids from `start` on.
inline fn visit<G: Guide>(
  edit words: [u64],
  edit edge: List<NodeId>,
  list: [Node],
  start: NodeId,
  edit guide: G,
) -> Group {
  spec plan = (old guide).plan(list)
  spec before = Marks { words: old words, edge: old edge }
  spec was_ready = plan.is_sure and is_well_linked(list) and start % 64 == 0

  claim if was_ready { identical(guide.plan(list), plan) and result.start == start }
  claim if was_ready {
    plan.is_visit(before, Marks { words, edge }, result) and has_all_marked(result, words)
  }

  skipped = if start == 0 { terminal_bits } else { 0 }
  var done = skipped, cut_lows: u64 = 0, cut_highs: u64 = 0

  // A node's children may be in its own word, so this goes on until that word gains no more.
  while words[start / 64] != done {
    invariant if was_ready {
      plan.is_visit(
        before,
        Marks { words, edge },
        Group { start, bits: done & ~skipped, cut_lows, cut_highs },
      )
    }

    var bits = words[start / 64] & ~done
    proof if was_ready { begins_pass(words, start, done, skipped) }
    done |= bits
    while bits != 0 {
      spec group = Group { start, bits: done & ~skipped & ~bits, cut_lows, cut_highs }

      invariant if was_ready {
        plan.is_visit(before, Marks { words, edge }, group) and are_marked(words, start, bits)
      }

      n = bits.trailing_zeros()
      id = start | NodeId(n)
      spec earlier = Marks { words, edge }
      spec visited = Group { start, bits: done & ~skipped & ~bits, cut_lows, cut_highs }
      proof if was_ready { takes_bit(words, start, done, skipped, bits) }
      node = list[id]
      followed = guide.follows(list, id)
      if followed.is_edge { edge.push(id) }
      if followed.low { mark(edit words, node.low) } else { cut_lows |= u64(1) << n }
      if followed.high { mark(edit words, node.high) } else { cut_highs |= u64(1) << n }
      bits &= bits - 1
      proof if was_ready {
        plan.visits_node(
          before,
          earlier,
          Marks { words, edge },
          visited,
          Group { start, bits: done & ~skipped & ~bits, cut_lows, cut_highs },
          id,
          n,
          bits,
        )
      }
    }
  }

  group = Group { start, bits: done & ~skipped, cut_lows, cut_highs }
  proof if was_ready { ends_visit(words, group) }
  group
}

// Returns a bit for each id below `end`, with those of the roots and the terminals set.
inline fn first_marks(roots: [NodeId], end: Size) -> List<u64> {
  claim result.size == (end + 63) / 64
  claim every id: NodeId { is_marked(result, id) == (id < 2 or roots.has(id)) }

  var words = List.filled(end.ceil_div(64), u64(0))
  mark(edit words, no_sets)
  mark(edit words, empty_set)
  for root in roots { mark(edit words, root) }

  words
}

inline fn mark(edit words: [u64], id: NodeId) {
  claim every other: NodeId {
    is_marked(words, other) == (is_marked(old words, other) or other == id)
  }

  word = words[id / 64]
  words[id / 64] = word | u64(1) << (id % 64)
}

fn mark_all(edit words: [u64], from: Size, end: Size) {
  claim every id: NodeId {
    is_marked(words, id) == (is_marked(old words, id) or from <= id < end)
  }

  for at in from / 64..end.ceil_div(64) {
    invariant every id: NodeId {
      is_marked(words, id) == (is_marked(old words, id) or from <= id < min(at * 64, end))
    }

    (below, above) = (max(from - at * 64, 0), max(at * 64 + 64 - end, 0))
    word = words[at]
    proof sets_bits(word, below, above)
    words[at] = word | (u64.max_value() >> above) & (u64.max_value() <<% below)
  }
}

// The claims above are written in these terms.

// What a search should do at each node of a list. It follows both children of any that has no step.
// A guide that was set up wrongly isn't sure to keep to it.
pub spec data Plan { list: List<Node>, steps: List<Follows>, is_sure: Bool = true }

pub spec fn Plan.at(self, id: NodeId) -> Follows { @steps.get(id) else both_children }

// The node, with `no_sets` in place of each child that isn't followed.
pub spec fn Plan.kept(self, id: NodeId) -> Node {
  node = @list.get(id) else Node { item: 0, low: no_sets, high: no_sets }
  Node {
    item: node.item,
    low: if @at(id).low { node.low } else { no_sets },
    high: if @at(id).high { node.high } else { no_sets },
  }
}

pub spec fn Plan.is_plain(self, from: Int, end: Int, floor: Int) -> Bool {
  every id: NodeId {
    if max(from, 2) <= id < min(end, @list.size) and @list[id].is_above(floor) {
      @kept(id) == @list[id] and not @at(id).is_edge
    }
  }
}

// Each node that was found was cut as the plan says, and what's left of its children was found too.
pub spec fn Found.obeys(self, plan: Plan) -> Bool {
  (every id: NodeId {
    @edge.has(id) == (@reach.has_node(id) and plan.at(id).is_edge)
  })
    and every id: NodeId {
      if @reach.has_node(id) {
        id < plan.list.size
          and @reach.groups[group_of(@reach.groups, id)].kept(id, plan.list[id]) == plan.kept(id)
          and @reach.has(plan.kept(id).low)
          and @reach.has(plan.kept(id).high)
      }
    }
}
