part of levels

// An open request has a position in `open`, and a queued one counts from the far end of its queue.
spec type Status = settled | open(Int) | queued(Int)

// What the requests and the steps stand for, which the code overwrites or never stores.
spec data Ledger<Rank: Exact + Ordered> {
  ranks: List<Rank>,
  list: List<Node>,
  operation: Operation,
  // How many requests the caller made.
  first_count: Int,
  // One for each request.
  asked: List<Pair>,
  statuses: List<Status>,
  // The pair of each step.
  steps: List<Pair>,
  queues: List<Queue>,
  opens: List<Open>,
  // How many of `opens` are in queues already.
  enqueued: Int,
}

spec fn new_ledger<Rank: Key + Ordered + Owned>(
  forest: Forest<Rank>,
  operation: Operation,
  first_count: Int,
  queues: [Queue],
) -> Ledger<Rank> {
  Ledger {
    ranks: forest.order.ranks,
    list: forest.nodes.list,
    operation,
    first_count,
    asked: [],
    statuses: [],
    steps: [Pair { left: no_sets, right: no_sets }],
    queues,
    opens: [],
    enqueued: 0,
  }
}

spec fn Ledger.is_blank(self) -> Bool {
  @statuses.size == 0
    and @enqueued == 0
    and @steps.size == 1
    and every queue in @queues { queue.size == 0 }
}

spec fn Ledger.is_for<Rank: Key + Ordered + Owned>(
  self,
  forest: Forest<Rank>,
  operation: Operation,
  first_count: Int,
) -> Bool {
  identical(@ranks, forest.order.ranks)
    and @list == forest.nodes.list
    and @operation == operation
    and @first_count == first_count
}

// The forest has the nodes that it began with, and perhaps more.
spec fn Ledger.is_under<Rank: Key + Ordered + Owned>(self, forest: Forest<Rank>) -> Bool {
  forest.is_valid()
    and identical(@ranks, forest.order.ranks)
    and @list.is_prefix_of(forest.nodes.list)
}

spec fn Levels.is_between_levels<Rank: Exact + Ordered>(self, ledger: Ledger<Rank>) -> Bool {
  ledger.agrees(@requests)
    and ledger.queues == @queues
    and @queues.size <= no_item
    and ledger.opens.size == 0
    and ledger.enqueued == 0
    and ledger.steps.size >= 1
    and ledger.asked.size == @requests.size == ledger.low_request(ledger.steps.size)
}

spec fn Ledger.has_same_work(self, earlier: Ledger<Rank>) -> Bool {
  identical(self, Ledger {
    ..earlier,
    statuses: @statuses,
    queues: @queues,
    opens: @opens,
    enqueued: @enqueued,
  })
}

spec fn Ledger.has_only_asked(self, earlier: Ledger<Rank>, open: [Open], opened: Int) -> Bool {
  identical(self, Ledger { ..earlier, asked: @asked, statuses: @statuses, opens: @opens })
    and earlier.asked.is_prefix_of(@asked)
    and 0 <= opened <= open.size
    and @opens == open[..opened]
}

spec fn Ledger.has_only_stepped(
  self,
  earlier: Ledger<Rank>,
  item: ItemId,
  pairs: [Pair],
  count: Int,
) -> Bool {
  identical(self, Ledger { ..earlier, statuses: @statuses, steps: @steps, queues: @queues })
    and 0 <= count <= pairs.size
    and @steps == earlier.steps + pairs[..count]
    and every pair in pairs[..count] { @level(pair) == item }
}

spec fn Ledger.has(self, pair: Pair) -> Bool { pair.left < @list.size and pair.right < @list.size }

spec fn is_obvious(pair: Pair) -> Bool {
  pair.left == pair.right or pair.left == no_sets or pair.right == no_sets
}

spec fn plain_answer(operation: Operation, pair: Pair) -> NodeId {
  Pair { left, right } = pair
  match operation {
    :union => if left == no_sets { right } else { left }
    :intersection => if left == right { left } else { no_sets }
    :difference => if left == right { no_sets } else { left }
  }
}

spec fn level_for<Rank: Exact + Ordered>(
  ranks: [Rank],
  operation: Operation,
  a: ItemId,
  b: ItemId,
) -> ItemId {
  match operation {
    :union => if goes_before(ranks, a, b) { a } else { b }
    _ if a == no_item or b == no_item => min(a, b)
    :intersection => if goes_before(ranks, b, a) { a } else { b }
    :difference => a
  }
}

spec fn level_in<Rank: Exact + Ordered>(
  ranks: [Rank],
  list: [Node],
  operation: Operation,
  pair: Pair,
) -> ItemId {
  opaque

  (a, b) = (list.get(pair.left)?.item else no_item, list.get(pair.right)?.item else no_item)
  level_for(ranks, operation, a, b)
}

spec fn Ledger.level(self, pair: Pair) -> ItemId { level_in(@ranks, @list, @operation, pair) }

// What's left of a pair when it's split at an item.
spec fn Ledger.skipped(self, pair: Pair, item: ItemId) -> Pair {
  Pair { left, right } = pair
  Pair {
    left: if @operation is :intersection { skipped(@ranks, @list, left, item) } else { left },
    right: if @operation is :union { right } else { skipped(@ranks, @list, right, item) },
  }
}

spec fn halves_at(list: [Node], id: NodeId, item: ItemId) -> (NodeId, NodeId) {
  if list.get(id) is some(node) and node.item == item {
    (node.low, node.high)
  } else {
    (id, no_sets)
  }
}

spec fn split_at(list: [Node], pair: Pair, item: ItemId) -> Split {
  opaque

  (a_low, a_high) = halves_at(list, pair.left, item)
  (b_low, b_high) = halves_at(list, pair.right, item)
  Split {
    item,
    low: Pair { left: a_low, right: b_low },
    high: Pair { left: a_high, right: b_high },
  }
}

// The first of the two requests that a step splits into.
spec fn Ledger.low_request(self, step: Int) -> Int { @first_count + 2 * (step - 1) }

spec fn Ledger.has_halves(self, request: Int, pair: Pair, item: ItemId) -> Bool {
  parts = split_at(@list, @skipped(pair, item), item)
  0 <= request < @asked.size - 1
    and @asked[request] == parts.low
    and @asked[request + 1] == parts.high
}

// The request has its answer, or leads to a step that comes after the one that made it.
spec fn Ledger.is_answered(self, request: Request, at: Int, pair: Pair) -> Bool {
  if request.right == 0 {
    is_obvious(pair) and request.left == plain_answer(@operation, pair)
  } else {
    request.left == no_sets
      and @steps.get(request.right) == pair
      and at < @low_request(request.right)
  }
}

spec fn Ledger.is_queued(self, at: Int, item: Int, depth: Int) -> Bool {
  0 <= at < @asked.size and @statuses.get(at) == Status.queued(depth) and @level(@asked[at]) == item
}

spec fn Ledger.agrees_at(self, request: Request, at: Int, pair: Pair, status: Status) -> Bool {
  item = @level(pair)
  @has(pair) and match status {
    :settled => @is_answered(request, at, pair)
    :open(position) => not is_obvious(pair)
      and @enqueued <= position < @opens.size
      and position >= 0
      and @opens[position].request == at
    :queued(depth) => not is_obvious(pair)
      and request.left == pair.left
      and request.right == pair.right
      and item < @queues.size
      and 1 <= depth <= @queues[item].size
      and (depth == 1 or @is_queued(request.next, item, depth - 1))
  }
}

spec fn Ledger.has_requests(self, requests: [Request]) -> Bool {
  @asked.size == @statuses.size <= requests.size
    and every at in 0..@asked.size { @agrees_at(requests[at], at, @asked[at], @statuses[at]) }
}

spec fn Ledger.has_opens(self) -> Bool {
  0 <= @enqueued <= @opens.size and every position in @enqueued..@opens.size {
    @statuses.get(@opens[position].request) == Status.open(position)
      and @asked.get(@opens[position].request) == @opens[position].pair
  }
}

spec fn Ledger.has_queues(self) -> Bool {
  every item, queue in @queues { queue.size == 0 or @is_queued(queue.first, item, queue.size) }
}

spec fn Ledger.has_one_at_each_depth(self) -> Bool {
  @asked.size == @statuses.size and every a in 0..@asked.size {
    every b in 0..@asked.size {
      if @statuses[a] is :queued(_)
          and @statuses[a] == @statuses[b]
          and @level(@asked[a]) == @level(@asked[b]) {
        a == b
      }
    }
  }
}

spec fn Ledger.has_steps(self) -> Bool {
  every step in 1..@steps.size { @has(@steps[step]) and not is_obvious(@steps[step]) }
}

// No request is lost. Each is open, in its level's queue, or settled.
spec fn Ledger.agrees(self, requests: [Request]) -> Bool {
  opaque

  claim if result { @asked.size == @statuses.size <= requests.size }

  @has_requests(requests)
    and @has_opens()
    and @has_queues()
    and @has_one_at_each_depth()
    and @has_steps()
}

spec fn Ledger.after_ask(self, pair: Pair, request: u32) -> Ledger<Rank> {
  Ledger {
    ..self,
    asked: @asked + [pair],
    statuses: @statuses
      + [if is_obvious(pair) { Status.settled } else { Status.open(@opens.size) }],
    opens: if is_obvious(pair) { @opens } else { @opens + [Open { pair, request }] },
  }
}

spec fn Ledger.after_enqueue(self, request: u32, item: ItemId, queue: Queue) -> Ledger<Rank> {
  if request >= @statuses.size or item >= @queues.size { return self }
  Ledger {
    ..self,
    statuses: @statuses.with_item_at(request, :queued(queue.size)),
    queues: @queues.with_item_at(item, queue),
    enqueued: @enqueued + 1,
  }
}

proof fn Ledger.enqueues(self, requests: [Request], after: [Request], item: ItemId, queue: Queue) {
  spec open = @opens[@enqueued]
  spec next = @after_enqueue(open.request, item, queue)

  require @agrees(requests),
    0 <= @enqueued < @opens.size,
    item == @level(open.pair),
    item < @queues.size
  require queue.first == open.request,
    queue.size == @queues[item].size + 1,
    open.request < requests.size
  require after == requests.with_item_at(open.request, Request {
    left: open.pair.left,
    right: open.pair.right,
    next: @queues[item].first,
  })

  claim open.request < @statuses.size and next.agrees(after)
}

spec fn Ledger.after_dequeue(self, item: ItemId, step: Int, next: u32) -> Ledger<Rank> {
  queue = @queues.get(item) else return self
  if queue.size == 0 or queue.first >= min(@statuses.size, @asked.size) { return self }
  Ledger {
    ..self,
    statuses: @statuses.with_item_at(queue.first, :settled),
    steps: if step == @steps.size { @steps + [@asked[queue.first]] } else { @steps },
    queues: @queues.with_item_at(item, Queue { first: next, size: u32(queue.size - 1) }),
  }
}

proof fn Ledger.dequeues(self, requests: [Request], after: [Request], item: ItemId, step: u32) {
  spec at = @queues[item].first
  spec next = @after_dequeue(item, step, requests[at].next)

  require @agrees(requests), item < @queues.size, @queues[item].size > 0, at < @asked.size
  require step >= 1, step == @steps.size or @steps.get(step) == @asked[at], at < @low_request(step)
  require after
    == requests.with_item_at(at, Request { left: no_sets, right: step, next: requests[at].next })

  claim next.agrees(after)
}

spec fn Ledger.after_emptying(self, item: ItemId) -> Ledger<Rank> {
  if item < @queues.size {
    Ledger { ..self, queues: @queues.with_item_at(item, Queue {}) }
  } else {
    self
  }
}

proof fn Ledger.empties(self, requests: [Request], item: ItemId) {
  spec next = @after_emptying(item)

  require @agrees(requests), item < @queues.size, @queues[item].size == 0

  claim next.agrees(requests)
}

// The heap has the item of each queue that isn't empty. Its order only matters to the time taken.
spec fn are_waiting(queues: [Queue], items: [ItemId]) -> Bool {
  every item: ItemId {
    if item < queues.size and queues[item].size > 0 { items.has(item) }
  }
}

spec fn Ledger.has_splits(self, end: Int) -> Bool {
  opaque

  end <= @steps.size and every step in 1..end {
    @has_halves(@low_request(step), @steps[step], @level(@steps[step]))
  }
}

// The levels have the steps below `end`, in order, and each has just those of its own item.
spec fn Ledger.has_levels(self, levels: [Level], end: Int) -> Bool {
  opaque

  claim if result { 1 <= end <= @steps.size }
  decreases levels.size

  level = levels.last() else return end == 1 and @steps.size >= 1
  end <= @steps.size
    and @has_levels(levels[..levels.size - 1], end - level.steps)
    and every step in end - level.steps..end { @level(@steps[step]) == level.item }
}

proof fn Ledger.keeps_levels(self, next: Ledger<Rank>, levels: [Level], end: Int) {
  require identical(next.ranks, @ranks), next.list == @list, next.operation == @operation
  require @steps.is_prefix_of(next.steps), @has_levels(levels, end)
  claim next.has_levels(levels, end)
  decreases levels.size

  if levels.last() is some(level) {
    @keeps_levels(next, levels[..levels.size - 1], end - level.steps)
  }
}

proof fn Ledger.adds_level(self, next: Ledger<Rank>, levels: [Level], level: Level) {
  spec first = @steps.size

  require @has_splits(first), @has_levels(levels, first)
  require identical(next.ranks, @ranks), next.list == @list, next.first_count == @first_count
  require next.operation == @operation
  require @asked.is_prefix_of(next.asked),
    @steps.is_prefix_of(next.steps),
    next.steps.size == first + level.steps
  require every at in 0..level.steps {
    next.level(next.steps[first + at]) == level.item
      and next.has_halves(@low_request(first) + 2 * at, next.steps[first + at], level.item)
  }

  claim next.has_splits(next.steps.size) and next.has_levels(levels + [level], next.steps.size)

  @keeps_levels(next, levels, first)
}

spec fn Ledger.is_settled(self, requests: [Request]) -> Bool {
  opaque

  @asked.size == requests.size
    and @has_steps()
    and every at, pair in @asked { @has(pair) and @is_answered(requests[at], at, pair) }
}

proof fn Ledger.ends(self, requests: [Request]) {
  require @agrees(requests), @asked.size == requests.size, @opens.size == 0
  require @queues.size <= no_item, are_waiting(@queues, [])
  claim @is_settled(requests) and every queue in @queues { queue.size == 0 }
}

// The steps from this one on have their answers.
spec fn Ledger.has_answers<Rank: Key + Ordered + Owned>(
  self,
  forest: Forest<Rank>,
  answers: [NodeId],
  from: Int,
) -> Bool {
  1 <= from <= @steps.size <= answers.size
    and answers[0] == no_sets
    and every step in from..@steps.size {
      is_answer(forest, @operation, @steps[step], answers[step])
    }
}

proof fn Ledger.finds_answer<Rank: Key + Ordered + Owned>(
  self,
  forest: Forest<Rank>,
  requests: [Request],
  answers: [NodeId],
  from: Int,
  at: Int,
) {
  spec request = requests[at]

  require @is_under(forest), @is_settled(requests), @has_answers(forest, answers, from)
  require 0 <= at < requests.size, from == 1 or at >= @low_request(from - 1)

  claim at < @asked.size and request.right < answers.size
  claim is_answer(forest, @operation, @asked[at], request.left | answers[request.right])
}

proof fn Ledger.divides_at_level<Rank: Key + Ordered + Owned>(
  self,
  forest: Forest<Rank>,
  pair: Pair,
) {
  spec item = @level(pair)
  spec rest = @skipped(pair, item)
  spec parts = split_at(@list, rest, item)

  require @is_under(forest), @has(pair), not is_obvious(pair)

  claim parts.item == item
  claim divides(forest, item, rest.left, parts.low.left, parts.high.left)
  claim divides(forest, item, rest.right, parts.low.right, parts.high.right)

  skipping.skips_far_enough(@ranks, @list, pair.left, item)
}

// One of the two has no set that begins before the level, and so nor does the answer.
proof fn Ledger.skips_nothing_needed<Rank: Key + Ordered + Owned>(
  self,
  forest: Forest<Rank>,
  pair: Pair,
  answer: Tree,
) {
  spec item = @level(pair)
  spec rest = @skipped(pair, item)
  spec a = forest.tree(pair.left)
  spec b = forest.tree(pair.right)

  require @is_under(forest), @has(pair)
  require operations.combines(@operation, forest.tree(rest.left), forest.tree(rest.right), answer)

  claim operations.combines(@operation, a, b, answer)

  if @operation is not :union {
    // A family that the answer is part of has nothing to skip.
    prove skipped(@ranks, @list, pair.left, item) == pair.left
      or (@operation is :intersection and skipped(@ranks, @list, pair.right, item) == pair.right)
    prove every set: Items { operations.agrees(@operation, a, b, answer, set.ids) } by {
      skipping.drops_early_sets(forest, @list, pair.left, item, set.ids)
      skipping.drops_early_sets(forest, @list, pair.right, item, set.ids)
    }
  }
}

proof fn Ledger.answers_step<Rank: Key + Ordered + Owned>(
  self,
  forest: Forest<Rank>,
  requests: [Request],
  answers: [NodeId],
  step: Int,
) {
  spec at = @low_request(step)
  spec (pair, item) = (@steps[step], @level(@steps[step]))
  spec low = requests[at].left | answers[requests[at].right]
  spec high = requests[at + 1].left | answers[requests[at + 1].right]

  require @is_under(forest), @is_settled(requests), @has_splits(@steps.size)
  require step >= 1, @has_answers(forest, answers, step + 1)

  claim 0 <= at < requests.size - 1
    and requests[at].right < answers.size
    and requests[at + 1].right < answers.size
  claim low < forest.size() and high < forest.size() and pair.is_in(forest)
  claim starts_after(@ranks, item, forest.tree(low))
    and starts_after(@ranks, item, forest.tree(high))
  claim operations.combines(
    @operation,
    forest.tree(pair.left),
    forest.tree(pair.right),
    branched(item, forest.tree(low), forest.tree(high)),
  )

  prove @has_halves(at, pair, item)

  @finds_answer(forest, requests, answers, step + 1, at)
  @finds_answer(forest, requests, answers, step + 1, at + 1)
  @divides_at_level(forest, pair)
  rest = @skipped(pair, item)
  operations.combine_branches(forest, @operation, rest, split_at(@list, rest, item), low, high)
  @skips_nothing_needed(forest, pair, branched(item, forest.tree(low), forest.tree(high)))
}
