// Union, intersection and difference, an item at a time.
//
// On the way down, each item's *level* gathers the pairs of nodes that wait for it, drops the
// repeats, and splits each into two more. On the way back up, each level makes its nodes. So the
// only cache is a small table for one level, and the loops seldom take a branch that depends on the
// data.
//
// A pair goes straight to the level of the first item that its answer may have, and skips its nodes
// for earlier items there. Stopping at each of those would take a list of sparse sets through all
// of a rule's levels, once for each set.

import ./forest { Forest }
import ./hashing { scramble }
import ./meaning { Items, Tree, branched, starts_after }
import ./nodes { ItemId, Node, NodeId, is_well_linked, no_item, no_sets }
import ./operations { Operation, Pair, Split, divides, is_answer }
import ./order { Order, goes_before }
import ./skipping { Skips, skipped }

part proofs/levels

// A pair whose answer is wanted. Step n splits into two that are side by side.
//
// While it waits for its level, `left` and `right` are the pair, and `next` is another request at
// that level. After that, its answer is `left | answers[right]`, one of which is `no_sets`.
data Request { left: NodeId, right: u32, next: u32 }

data Queue { first: u32 = 0, size: u32 = 0 }
data Level { item: ItemId, steps: u32 }

// A request whose answer isn't obvious.
data Open { pair: Pair, request: u32 }

// Working space, which is kept so that a small operation allocates nothing. Between operations, all
// the queues are empty.
pub type Levels {
  // One for each item.
  queues: List<Queue> = [],
  waiting: Heap<ItemId> = Heap(),
  done: List<Level> = [],
  requests: List<Request> = [],
  // One for each step, which is a pair that isn't a repeat. They count from 1.
  answers: List<NodeId> = [],
  // The rest are for the current level. `steps` is a hash table, in which an earlier level's steps
  // count as free slots.
  pairs: List<Pair> = [],
  steps: List<u32> = [],
  open: List<Open> = [],
}

pub fn Levels.new() -> Levels {
  claim result.is_idle()

  Levels {}
}

pub spec fn Levels.is_idle(self) -> Bool {
  (every queue in @queues { queue.size == 0 })
    and @queues.size <= no_item
    and @waiting.size + @done.size + @steps.size == 0
    and (@answers.first() else no_sets) == no_sets
}

// Replaces each of `lefts` with the answer for it and the one of `rights` at the same position.
pub simd fn Levels.apply<Rank: Key + Ordered + Owned>(
  edit self,
  edit forest: Forest<Rank>,
  operation: Operation,
  edit lefts: [NodeId],
  rights: [NodeId],
) {
  spec was_ready = old (@is_idle()
    and forest.is_valid()
    and every at, left in lefts { left < forest.size() and rights[at] < forest.size() })

  require lefts.size == rights.size
  claim if was_ready { @is_idle() and forest.extends(old forest) }
  claim if was_ready {
    every at, left in old lefts {
      is_answer(forest, operation, Pair { left, right: rights[at] }, lefts[at])
    }
  }

  @queues.grow_to(forest.order.ranks.size, Queue {})
  var ledger: ProofOnly<Ledger<Rank>> =
    proof_only(new_ledger(forest, operation, lefts.size, @queues))
  var opened = @ask_first(operation, lefts, rights, edit ledger), step_count: Size = 1
  var skips = Skips()
  spec first_asked = ledger.asked
  @enqueue(forest, operation, opened, edit ledger)
  spec var waiting = @waiting.items()
  while @waiting.pop((a, b) => forest.is_before(a, b)) is some(item) {
    invariant if was_ready {
      waiting == @waiting.items() and are_waiting(@queues, waiting)
    }

    invariant if was_ready {
      @is_between_levels(ledger) and ledger.is_for(forest, operation, lefts.size)
    }

    invariant if was_ready { skips.are_for(ledger.ranks, ledger.list) }

    invariant if was_ready {
      ledger.steps.size == step_count and first_asked.is_prefix_of(ledger.asked)
    }

    // Each step has its two requests, and is in its pair's level.
    invariant if was_ready {
      ledger.has_splits(step_count) and ledger.has_levels(@done, step_count)
    }

    spec (before, queues) = (ledger, @queues)
    steps = @drop_repeats(item, step_count, edit ledger)
    opened =
      @split(forest.order, forest.nodes.list, edit skips, operation, item, steps, edit ledger)
    @enqueue(forest, operation, opened, edit ledger)
    proof if was_ready {
      before.adds_level(ledger, @done, Level { item, steps: u32(steps) })
    }

    step_count += steps
    @done.push(Level { item, steps: u32(steps) })
    spec waiting = @waiting.items()
  }

  proof if was_ready { ledger.ends(@requests) }
  @steps.clear()
  @make_nodes(edit forest, step_count, ledger)
  for at in 0..lefts.size {
    invariant if was_ready {
      every done in 0..at {
        is_answer(forest, operation, ledger.asked[done], lefts[done])
      }
    }

    proof if was_ready { ledger.finds_answer(forest, @requests, @answers, 1, at) }
    lefts[at] = answer_to(@requests[at], @answers)
  }

  if @requests.size > most_requests_kept { self = Levels { queues: @queues.take() } }
}

// Makes a request for each pair, and returns how many of them are open.
inline fn Levels.ask_first<Rank: Key + Ordered + Owned>(
  edit self,
  operation: Operation,
  lefts: [NodeId],
  rights: [NodeId],
  edit ledger: ProofOnly<Ledger<Rank>>,
) -> Size {
  spec was_ready = old (ledger.operation == operation
    and ledger.asked.size == 0
    and ledger.opens.size == 0
    and ledger.is_blank()
    and lefts.size == rights.size
    and every at, left in lefts { ledger.has(Pair { left, right: rights[at] }) })

  claim if was_ready {
    ledger.agrees(@requests) and ledger.has_only_asked(old ledger, @open, result)
  }

  claim if was_ready { ledger.asked.size == @requests.size == lefts.size }
  claim if was_ready {
    every at, left in lefts { ledger.asked[at] == Pair { left, right: rights[at] } }
  }

  @requests.clear()
  @requests.grow_to(lefts.size, Request { left: no_sets, right: 0, next: 0 })
  @open.grow_to(lefts.size, Open { pair: Pair { left: no_sets, right: no_sets }, request: 0 })

  var opened: Size = 0
  for at, left in lefts {
    pair = Pair { left, right: rights[at] }
    ask(edit @requests, edit @open, edit opened, operation, pair, at, edit ledger)
  }

  opened
}

// Allocating is nothing beside the work of a larger operation.
const most_requests_kept = 1 << 16

// Answers a request as if it's obvious, and adds it to `open` if it isn't.
inline fn ask<Rank: Key + Ordered + Owned>(
  edit requests: [Request],
  edit open: [Open],
  edit opened: Size,
  operation: Operation,
  pair: Pair,
  request: Size,
  edit ledger: ProofOnly<Ledger<Rank>>,
) {
  spec was_ready = old (ledger.agrees(requests)
    and ledger.operation == operation
    and ledger.has(pair)
    and request == ledger.asked.size
    and opened <= open.size
    and ledger.opens == open[..opened])

  claim if was_ready {
    ledger.agrees(requests) and ledger.has_only_asked(old ledger, open, opened)
  }

  claim if was_ready { ledger.asked == old ledger.asked + [pair] }

  requests[request] = Request { left: obvious_answer(operation, pair), right: 0, next: 0 }
  open[opened] = Open { pair, request: u32(request) }
  opened += Int((pair.left != pair.right) & (min(pair.left, pair.right) != no_sets))
  ledger = proof_only(ledger.after_ask(pair, u32(request)))
}

// If two ids are equal, or one is `no_sets`, then combining their bits gives the answer's id.
inline fn obvious_answer(operation: Operation, pair: Pair) -> NodeId {
  claim if is_obvious(pair) { result == plain_answer(operation, pair) }

  Pair { left, right } = pair
  keeps_left = u32(operation is not :intersection)
  keeps_right = u32(operation is :union)
  (left & right) ^ (left * keeps_left) ^ (right * keeps_right)
}

// Puts each open request in the queue of its pair's level.
fn Levels.enqueue<Rank: Key + Ordered + Owned>(
  edit self,
  forest: Forest<Rank>,
  operation: Operation,
  opened: Size,
  edit ledger: ProofOnly<Ledger<Rank>>,
) {
  spec was_ready = old (forest.order.is_valid()
    and ledger.agrees(@requests)
    and ledger.queues == @queues
    and ledger.operation == operation
    and ledger.enqueued == 0
    and opened <= @open.size
    and ledger.opens == @open[..opened]
    and ledger.list == forest.nodes.list
    and identical(ledger.ranks, forest.order.ranks)
    and are_waiting(@queues, @waiting.items()))

  claim if was_ready {
    ledger.agrees(@requests) and ledger.queues == @queues and are_waiting(@queues, @waiting.items())
  }

  claim if was_ready {
    ledger.opens.size == 0 and ledger.enqueued == 0 and ledger.has_same_work(old ledger)
  }

  claim if was_ready {
    @requests.size == old @requests.size and @queues.size == old @queues.size
  }

  list = forest.nodes.list[..]
  for at, Open { pair, request } in @open[..opened] {
    invariant if was_ready {
      ledger.agrees(@requests) and ledger.queues == @queues and ledger.has_same_work(old ledger)
    }

    invariant if was_ready { ledger.opens == old ledger.opens and ledger.enqueued == at }

    spec (requests, queues, waiting) = (@requests, @queues, @waiting.items())
    (a, b) = (list[pair.left].item, list[pair.right].item)
    item = level_of(forest.order, operation, a, b)
    queue = @queues[item]
    if queue.size == 0 { @waiting.push(item, (x, y) => forest.is_before(x, y)) }
    @requests[request] = Request { left: pair.left, right: pair.right, next: queue.first }
    @queues[item] = Queue { first: request, size: queue.size + 1 }
    proof if was_ready { ledger.enqueues(requests, @requests, item, @queues[item]) }

    ledger = proof_only(ledger.after_enqueue(request, item, @queues[item]))
  }

  ledger = proof_only(Ledger { ..ledger, opens: [], enqueued: 0 })
}

// Returns the first item that the answer may have, given the first item of each family. A terminal
// has no level to wait for, so the other family goes by its own.
inline fn level_of<Rank: Key + Ordered + Owned>(
  order: Order<Rank>,
  operation: Operation,
  a: ItemId,
  b: ItemId,
) -> ItemId {
  claim if order.is_valid() { result == level_for(order.ranks, operation, a, b) }

  if operation is :union { return either(order.is_before(a, b), a, b) }

  is_left = operation is :difference or order.is_before(b, a)
  either(max(a, b) == no_item, min(a, b), either(is_left, a, b))
}

// Chooses without a branch.
inline fn either(is_first: Bool, a: u32, b: u32) -> u32 {
  claim result == if is_first { a } else { b }

  b ^ ((a ^ b) * u32(is_first))
}

// Empties an item's queue into `pairs`, gives each request its step, and returns how many steps
// there are.
fn Levels.drop_repeats<Rank: Key + Ordered + Owned>(
  edit self,
  item: ItemId,
  first_step: Size,
  edit ledger: ProofOnly<Ledger<Rank>>,
) -> Size {
  spec was_ready = old (ledger.agrees(@requests)
    and ledger.queues == @queues
    and ledger.steps.size == first_step
    and first_step >= 1
    and ledger.asked.size == ledger.low_request(first_step))

  claim if was_ready {
    item < old @queues.size and @queues == (old @queues).with_item_at(item, Queue {})
  }

  claim if was_ready {
    ledger.agrees(@requests) and ledger.queues == @queues and @requests.size == old @requests.size
  }

  claim if was_ready {
    ledger.has_only_stepped(old ledger, item, @pairs, result) and result <= u32.max_value()
  }

  queue = replace(edit @queues[item], Queue {})

  // A table that's mostly free seldom needs a second look.
  bits = u64(queue.size).bit_width() + if queue.size < 1 << 13 { 3 } else { 1 }
  table_size = 1 << bits
  @steps.grow_to(table_size, 0)
  @pairs.grow_to(queue.size, Pair { left: no_sets, right: no_sets })

  first = u32(first_step)
  var request = queue.first, count: u32 = 0
  for done in 0..queue.size {
    invariant if was_ready { ledger.has_only_stepped(old ledger, item, @pairs, count) }
    invariant if was_ready {
      ledger.queues
        == @queues.with_item_at(item, Queue { first: request, size: u32(queue.size - done) })
    }

    spec (requests, pairs) = (@requests, @pairs[..count])
    Request { left, right, next } = @requests[request]
    pair = Pair { left, right }

    // A free slot leads to the next position, where this pair is put in case it's new.
    @pairs[count] = pair
    var slot = home(pair, table_size)
    var position = min(@steps[slot] -% first, count)
    while @pairs[position] != pair {
      slot = (slot + 1) & (table_size - 1)
      position = min(@steps[slot] -% first, count)
    }

    @steps[slot] = first + position
    @requests[request] = Request { left: no_sets, right: first + position, next }
    proof if was_ready { ledger.dequeues(requests, @requests, item, first + position) }
    ledger = proof_only(ledger.after_dequeue(item, first + position, next))
    count += u32(position == count)
    request = next
  }

  proof if was_ready { ledger.empties(@requests, item) }
  ledger = proof_only(ledger.after_emptying(item))
  count
}

// Returns where a hash table of this size has the pair, or starts to look for it.
inline fn home(pair: Pair, size: Size) -> Int {
  scramble(u64(pair.left) | u64(pair.right) << 32) & (size - 1)
}

// Makes two requests for each of the level's pairs, and returns how many of them are open.
fn Levels.split<Rank: Key + Ordered + Owned>(
  edit self,
  order: Order<Rank>,
  list: [Node],
  edit skips: Skips,
  operation: Operation,
  item: ItemId,
  steps: Size,
  edit ledger: ProofOnly<Ledger<Rank>>,
) -> Size {
  spec was_ready = old (ledger.agrees(@requests)
    and ledger.asked.size == @requests.size
    and ledger.opens.size == 0
    and ledger.operation == operation
    and ledger.list == list
    and is_well_linked(list)
    and order.is_valid()
    and identical(ledger.ranks, order.ranks)
    and skips.are_for(order.ranks, list))

  claim if was_ready { skips.are_for(order.ranks, list) }
  claim if was_ready {
    ledger.agrees(@requests) and ledger.has_only_asked(old ledger, @open, result)
  }

  claim if was_ready {
    ledger.asked.size == @requests.size == old @requests.size + 2 * steps and steps <= @pairs.size
  }

  claim if was_ready {
    every at in 0..steps {
      ledger.has_halves(old @requests.size + 2 * at, @pairs[at], item)
    }
  }

  first = @requests.size
  @requests.grow_by(2 * steps, Request { left: no_sets, right: 0, next: 0 })
  @open.grow_to(2 * steps, Open { pair: Pair { left: no_sets, right: no_sets }, request: 0 })

  var opened: Size = 0
  for at, pair in @pairs[..steps] {
    invariant if was_ready { skips.are_for(order.ranks, list) }
    invariant if was_ready {
      ledger.agrees(@requests) and ledger.has_only_asked(old ledger, @open, opened)
    }

    invariant if was_ready {
      ledger.asked.size == first + 2 * at and @requests.size == first + 2 * steps
    }

    invariant if was_ready {
      every done in 0..at { ledger.has_halves(first + 2 * done, @pairs[done], item) }
    }

    // A set with an item before the level's is in just one family, and can't be in the answer.
    var left = pair.left, right = pair.right
    if operation is :intersection { left = skips.skip_to(order, list, left, item) }
    if operation is not :union { right = skips.skip_to(order, list, right, item) }
    (a_low, a_high) = halves(list, left, item)
    (b_low, b_high) = halves(list, right, item)
    low = Pair { left: a_low, right: b_low }
    high = Pair { left: a_high, right: b_high }
    ask(edit @requests, edit @open, edit opened, operation, low, first + 2 * at, edit ledger)
    ask(edit @requests, edit @open, edit opened, operation, high, first + 2 * at + 1, edit ledger)
  }

  opened
}

// Returns a family's sets that lack the item, and the others with the item taken out.
inline fn halves(list: [Node], id: NodeId, item: ItemId) -> (NodeId, NodeId) {
  claim id < list.size
  claim result == if list[id].item == item { (list[id].low, list[id].high) } else { (id, no_sets) }

  node = list[id]
  has_item = u32(0) -% u32(node.item == item)
  (id ^ ((id ^ node.low) & has_item), node.high & has_item)
}

simd fn Levels.make_nodes<Rank: Key + Ordered + Owned>(
  edit self,
  edit forest: Forest<Rank>,
  step_count: Size,
  ledger: ProofOnly<Ledger<Rank>>,
) {
  spec was_ready = old (ledger.is_under(forest)
    and ledger.is_settled(@requests)
    and ledger.steps.size == step_count
    and ledger.has_splits(step_count)
    and ledger.has_levels(@done, step_count)
    and step_count >= 1
    and @requests.size == ledger.low_request(step_count)
    and (@answers.first() else no_sets) == no_sets)

  claim if was_ready {
    forest.extends(old forest) and @done.size == 0 and ledger.has_answers(forest, @answers, 1)
  }

  @answers.grow_to(step_count, no_sets)
  var end = step_count, request = @requests.size
  spec var done = @done
  while @done.pop() is some(level) {
    invariant if was_ready {
      forest.extends(old forest) and ledger.has_answers(forest, @answers, end)
    }

    invariant if was_ready {
      done == @done and ledger.has_levels(done, end) and request == ledger.low_request(end)
    }

    for step in reverse end - level.steps..end {
      invariant if was_ready {
        forest.extends(old forest) and ledger.has_answers(forest, @answers, step)
      }

      request -= 2
      proof if was_ready { ledger.answers_step(forest, @requests, @answers, step) }
      low = answer_to(@requests[request], @answers)
      high = answer_to(@requests[request + 1], @answers)
      @answers[step] = forest.branch_unchecked(level.item, low, high)
    }

    end -= level.steps
    spec done = @done
  }
}

inline fn answer_to(request: Request, answers: [NodeId]) -> NodeId {
  request.left | answers[request.right]
}
