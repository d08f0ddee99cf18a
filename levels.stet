// Union, intersection and difference, an item at a time.
//
// On the way down, each item's *level* gathers the pairs of nodes that start with it, drops the
// repeats, and splits each into two more. On the way back up, each level makes its nodes. So the
// only cache is a small table for one level, and the loops seldom take a branch that depends on the
// data.

import ./combine { Operation, Pair }
import ./forest { Forest }
import ./nodes { ItemId, Node, NodeId, no_sets }

// A pair whose answer is wanted. Step n splits into two that are side by side.
//
// While it waits for its level, `left` and `right` are the pair, and `next` is another request at
// that level. After that, its answer is `left | answers[right]`, one of which is `no_sets`.
data Request { left: NodeId, right: u32, next: u32 }

data Queue { first: u32 = 0, size: u32 = 0 }
data Level { item: ItemId, steps: u32 }

// A request whose answer isn't obvious.
data Open { pair: Pair, request: u32 }

// Working space, which is kept so that a small operation allocates nothing. Between operations, all
// the queues are empty.
pub type Levels {
  // One for each item.
  queues: List<Queue> = [],
  waiting: Heap<ItemId> = Heap(),
  done: List<Level> = [],
  requests: List<Request> = [],
  // One for each step, which is a pair that isn't a repeat. They count from 1.
  answers: List<NodeId> = [],
  // The rest are for the current level. `steps` is a hash table, in which an earlier level's steps
  // count as free slots.
  pairs: List<Pair> = [],
  steps: List<u32> = [],
  open: List<Open> = [],
}

pub fn Levels.new() -> Levels { Levels {} }

pub spec fn Levels.is_idle(self) -> Bool {
  @queues.all(queue => queue.size == 0)
    and @waiting.size + @done.size + @steps.size == 0
    and (@answers.first() else no_sets) == no_sets
}

// Replaces each of `lefts` with the answer for it and the one of `rights` at the same position.
pub simd fn Levels.apply<Rank: Key + Ordered + Owned>(
  edit self,
  edit forest: Forest<Rank>,
  operation: Operation,
  edit lefts: [NodeId],
  rights: [NodeId],
) {
  require lefts.size == rights.size

  @queues.grow_to(forest.order.ranks.size, Queue {})
  @requests.clear()
  @requests.grow_to(lefts.size, Request { left: no_sets, right: 0, next: 0 })
  @open.grow_to(lefts.size, Open { pair: Pair { left: no_sets, right: no_sets }, request: 0 })

  var opened: Size = 0, step_count: Size = 1
  for at, left in lefts {
    ask(edit @requests, edit @open, edit opened, operation, Pair { left, right: rights[at] }, at)
  }

  @enqueue(forest, opened)
  while @waiting.pop((a, b) => forest.is_before(a, b)) is some(item) {
    steps = @drop_repeats(item, step_count)
    step_count += steps
    @done.push(Level { item, steps: u32(steps) })
    opened = @split(forest.nodes.list, operation, item, steps)
    @enqueue(forest, opened)
  }

  @steps.clear()
  @make_nodes(edit forest, step_count)
  for at, edit left in lefts { left = answer_to(@requests[at], @answers) }
  if @requests.size > most_requests_kept { self = Levels { queues: @queues.take() } }
}

// Allocating is nothing beside the work of a larger operation.
const most_requests_kept = 1 << 16

// Answers a request as if it's obvious, and adds it to `open` if it isn't.
inline fn ask(
  edit requests: [Request],
  edit open: [Open],
  edit opened: Size,
  operation: Operation,
  pair: Pair,
  request: Size,
) {
  // If two ids are equal, or one is `no_sets`, then combining their bits gives the answer's id.
  Pair { left, right } = pair
  keeps_left = u32(operation is not :intersection)
  keeps_right = u32(operation is :union)
  obvious = (left & right) ^ (left * keeps_left) ^ (right * keeps_right)
  requests[request] = Request { left: obvious, right: 0, next: 0 }
  open[opened] = Open { pair, request: u32(request) }
  opened += Int((left != right) & (min(left, right) != no_sets))
}

// Puts each open request in the queue of the first item that its pair has.
fn Levels.enqueue<Rank: Key + Ordered + Owned>(edit self, forest: Forest<Rank>, opened: Size) {
  list = forest.nodes.list[..]
  for Open { pair, request } in @open[..opened] {
    (a, b) = (list[pair.left].item, list[pair.right].item)
    item = b ^ ((a ^ b) * u32(forest.is_before(a, b)))
    queue = @queues[item]
    if queue.size == 0 { @waiting.push(item, (x, y) => forest.is_before(x, y)) }
    @requests[request] = Request { left: pair.left, right: pair.right, next: queue.first }
    @queues[item] = Queue { first: request, size: queue.size + 1 }
  }
}

// Empties an item's queue into `pairs`, gives each request its step, and returns how many steps
// there are.
fn Levels.drop_repeats(edit self, item: ItemId, first_step: Size) -> Size {
  queue = replace(edit @queues[item], Queue {})

  // A table that's mostly free seldom needs a second look.
  bits = u64(queue.size).bit_width() + if queue.size < 1 << 13 { 3 } else { 1 }
  @steps.grow_to(1 << bits, 0)
  @pairs.grow_to(queue.size, Pair { left: no_sets, right: no_sets })

  first = u32(first_step)
  var request = queue.first, count: u32 = 0
  for _ in 0..queue.size {
    Request { left, right, next } = @requests[request]
    pair = Pair { left, right }

    // A free slot leads to the next position, where this pair is put in case it's new.
    @pairs[count] = pair
    var slot = Size(((u64(left) | u64(right) << 32) *% 0x9e37_79b9_7f4a_7c15) >> (64 - bits))
    var position = min(@steps[slot] -% first, count)
    while @pairs[position] != pair {
      slot = (slot + 1) & ((1 << bits) - 1)
      position = min(@steps[slot] -% first, count)
    }

    @steps[slot] = first + position
    @requests[request] = Request { left: no_sets, right: first + position, next }
    count += u32(position == count)
    request = next
  }

  count
}

// Makes two requests for each of the level's pairs, and returns how many of them are open.
fn Levels.split(edit self, list: [Node], operation: Operation, item: ItemId, steps: Size) -> Size {
  first = @requests.size
  @requests.grow_by(2 * steps, Request { left: no_sets, right: 0, next: 0 })
  @open.grow_to(2 * steps, Open { pair: Pair { left: no_sets, right: no_sets }, request: 0 })

  var opened: Size = 0
  for at, pair in @pairs[..steps] {
    (a_low, a_high) = halves(list, pair.left, item)
    (b_low, b_high) = halves(list, pair.right, item)
    low = Pair { left: a_low, right: b_low }
    high = Pair { left: a_high, right: b_high }
    ask(edit @requests, edit @open, edit opened, operation, low, first + 2 * at)
    ask(edit @requests, edit @open, edit opened, operation, high, first + 2 * at + 1)
  }

  opened
}

// Returns a family's sets that lack the item, and the others with the item taken out.
inline fn halves(list: [Node], id: NodeId, item: ItemId) -> (NodeId, NodeId) {
  node = list[id]
  has_item = u32(0) -% u32(node.item == item)
  (id ^ ((id ^ node.low) & has_item), node.high & has_item)
}

simd fn Levels.make_nodes<Rank: Key + Ordered + Owned>(
  edit self,
  edit forest: Forest<Rank>,
  step_count: Size,
) {
  @answers.grow_to(step_count, no_sets)
  var end = step_count, request = @requests.size
  while @done.pop() is some(level) {
    for step in reverse end - level.steps..end {
      request -= 2
      low = answer_to(@requests[request], @answers)
      high = answer_to(@requests[request + 1], @answers)
      @answers[step] = forest.nodes.branch(level.item, low, high)
    }

    end -= level.steps
  }
}

inline fn answer_to(request: Request, answers: [NodeId]) -> NodeId {
  request.left | answers[request.right]
}
