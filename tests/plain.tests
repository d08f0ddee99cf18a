// The textbook diagrams that the package had before it was tuned: a Map of nodes, and a Map of
// answers for each operation. It shares no code with the package but Natural. An item's rank is the
// item itself, and a family is the id of its top node.

import zdd { Natural }

pub const no_sets = 0
pub const empty_set = 1

data Node { item: Int, low: Int, high: Int }

pub type Operation = union | intersection | difference | join

pub type Plain { nodes: Map<Node, ()>, answers: Map<(Operation, Int, Int), Int> }

pub fn Plain.new() -> Plain {
  // The terminals' item comes after every real one.
  terminals = [no_sets, empty_set].map(id => Node { item: Int.max_value(), low: id, high: no_sets })
  Plain { nodes: Map.of(terminals, node => (node, ())), answers: Map() }
}

fn Plain.branch(edit self, item: Int, low: Int, high: Int) -> Int {
  if high == no_sets { low } else { @nodes.position_or_insert(Node { item, low, high }, ()) }
}

// Returns the family's sets that lack the item, and the others with the item taken out.
fn Plain.split(self, family: Int, item: Int) -> (Int, Int) {
  node = @nodes.key_at(family)
  if node.item == item { (node.low, node.high) } else { (family, no_sets) }
}

fn obvious(operation: Operation, a: Int, b: Int) -> Int? {
  match operation {
    :union if a == b or min(a, b) == no_sets => max(a, b)
    :intersection if a == b or min(a, b) == no_sets => min(a, b)
    :difference if a == b or a == no_sets => no_sets
    :difference if b == no_sets => a
    :join if min(a, b) == no_sets => no_sets
    :join if min(a, b) == empty_set => max(a, b)
    else => none
  }
}

pub fn Plain.apply(edit self, operation: Operation, a: Int, b: Int) -> Int {
  if (obvious(operation, a, b) else @answers.get((operation, a, b))) is some(answer) {
    return answer
  }

  item = min(@nodes.key_at(a).item, @nodes.key_at(b).item)
  (a_low, a_high) = @split(a, item)
  (b_low, b_high) = @split(b, item)
  low = @apply(operation, a_low, b_low)
  var high = @apply(operation, a_high, b_high)
  if operation is :join {
    for (x, y) in [(a_low, b_high), (a_high, b_low)] {
      in_one = @apply(:join, x, y)
      high = @apply(:union, high, in_one)
    }
  }

  answer = @branch(item, low, high)
  @answers[(operation, a, b)] = answer
  answer
}

fn in_order(items: [Int]) -> List<Int> { Set.of(items).keys().sorted() }

pub fn Plain.single(edit self, items: [Int]) -> Int {
  var family = empty_set
  for item in reverse in_order(items) { family = @branch(item, no_sets, family) }
  family
}

pub fn Plain.subsets(edit self, items: [Int]) -> Int {
  var family = empty_set
  for item in reverse in_order(items) { family = @branch(item, family, family) }
  family
}

pub fn Plain.subsets_of_size(edit self, items: [Int], size: Size) -> Int {
  var by_size = List.filled_by(size + 1, n => if n == 0 { empty_set } else { no_sets })
  for item in reverse in_order(items) {
    for n in reverse 1..size + 1 { by_size[n] = @branch(item, by_size[n], by_size[n - 1]) }
  }

  by_size[size]
}

pub fn Plain.containing(edit self, family: Int, items: [Int]) -> Int {
  wanted = @single(items)
  extended = @apply(:join, family, wanted)
  @apply(:intersection, family, extended)
}

pub fn Plain.lacking(edit self, family: Int, items: [Int]) -> Int {
  unwanted = @subsets_of_size(items, 1)
  extended = @apply(:join, family, unwanted)
  @apply(:difference, family, extended)
}

// What's known of the sets below a node. `cost` and `cheapest` mean nothing if there are none.
pub data Summary { count: Natural, cost: i128, cheapest: List<Int> }

// Has a Summary for each of a family's nodes, and for both terminals.
pub fn Plain.summaries(self, family: Int, costs: [Int]) -> Map<Int, Summary> {
  var summaries = Map.of([no_sets, empty_set], id => {
    (id, Summary { count: Natural(u64(id)), cost: 0, cheapest: [] })
  })

  @summarize(family, costs, edit summaries)
  summaries
}

fn Plain.summarize(self, id: Int, costs: [Int], edit summaries: Map<Int, Summary>) {
  if summaries.has(id) { return }
  node = @nodes.key_at(id)
  @summarize(node.low, costs, edit summaries)
  @summarize(node.high, costs, edit summaries)

  (low, high) = (summaries[node.low], summaries[node.high])
  count = low.count.plus(high.count)
  cost = high.cost + costs[node.item]
  summaries[id] = if node.low != no_sets and low.cost <= cost {
    Summary { ..low, count }
  } else {
    Summary { count, cost, cheapest: [node.item] + high.cheapest }
  }
}

// Returns the set with this number, which has to be less than the family's count.
pub fn Plain.member(
  self,
  family: Int,
  summaries: Map<Int, Summary>,
  take index: Natural,
) -> List<Int> {
  var items = List<Int>(), id = family
  while id != empty_set {
    node = @nodes.key_at(id)
    if index.minus(summaries[node.low].count) is some(rest) {
      items.push(node.item)
      (index, id) = (rest, node.high)
    } else {
      id = node.low
    }
  }

  items
}
