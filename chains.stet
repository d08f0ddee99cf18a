// Finds the cheapest way to begin one of a node's sets, out of any run of those that it has.
//
// A node's *chain* is itself, its low child, that one's low child and so on, short of `no_sets`.
// Each of those *leads* some of the node's sets: those that begin with its item, or for the
// terminal, the empty set. A chain can have a node for every item, so this doesn't walk along it.

import ./cheapest { least_total }
import ./nodes { NodeId, empty_set, no_sets }
import ./priced { Priced }

part proofs/chains

// The nodes of a chain from `from` on, short of `end`. Ids fall along a chain.
pub data Segment { from: NodeId, end: NodeId }

// The best lead of a segment that starts at some node and has `length` nodes.
data Leap { end: NodeId, length: u32, best: NodeId }

// Each node has one leap. It covers the next two leaps as well if they're equally long, so that any
// segment takes a logarithmic number of leaps and single steps.
pub type Chains { leaps: List<Leap> }

pub fn Chains.new(priced: Priced) -> Chains {
  spec was_ready = priced.is_valid()

  claim if was_ready { result.are_for(priced) }

  var leaps = List.filled(priced.size(), Leap { end: no_sets, length: 0, best: no_sets })
  leaps[empty_set] = Leap { end: no_sets, length: 1, best: empty_set }
  for at in 2..priced.size() {
    invariant if was_ready {
      every done in 1..at { leaps[done].is_for(priced, done) }
    }

    (id, low) = (NodeId(at), priced.node(at).low)
    near = leaps[low]
    far = leaps[near.end]
    proof if was_ready { leads_alone(priced, id) }
    leaps[id] = if near.end != no_sets and near.length == far.length {
      later = better(priced, near.best, far.best)
      best = better(priced, id, later)

      // The two leaps make one segment, and this node makes another with that.
      proof if was_ready {
        joins_segments(priced, low, near.end, far.end, near.best, far.best)
        joins_segments(priced, id, low, far.end, id, later)
      }

      Leap { end: far.end, length: 2 * near.length + 1, best }
    } else {
      Leap { end: low, length: 1, best: id }
    }
  }

  Chains { leaps }
}

// Returns the node that leads the cheapest set of a segment, which mustn't be empty.
pub fn Chains.best(self, priced: Priced, segment: Segment) -> NodeId {
  spec was_ready = priced.is_valid()
    and @are_for(priced)
    and segment.end < segment.from < priced.size()
    and reaches(priced, segment.from, segment.end)

  claim if was_ready { is_best(priced, segment.from, segment.end, result) }

  var best = segment.from, id = after(priced, segment.from)
  while id > segment.end {
    invariant if was_ready {
      is_best(priced, segment.from, id, best) and reaches(priced, id, segment.end)
    }

    leap = @leaps[id]
    if leap.end >= segment.end {
      proof if was_ready {
        joins_segments(priced, segment.from, id, leap.end, best, leap.best)
        has_one_chain(priced, id, leap.end, segment.end)
      }

      best = better(priced, best, leap.best)
      id = leap.end
    } else {
      proof if was_ready {
        joins_segments(priced, segment.from, id, next_of(priced, id), best, id)
      }

      best = better(priced, best, id)
      id = after(priced, id)
    }
  }

  best
}

// Returns the next node of a chain, or `no_sets` at its end.
pub fn after(priced: Priced, lead: NodeId) -> NodeId {
  claim if lead != no_sets { result == next_of(priced, lead) }

  if lead == empty_set { no_sets } else { priced.node(lead).low }
}

// Returns the least total of the sets that a node leads.
pub fn least_led(priced: Priced, lead: NodeId) -> i128 {
  spec was_ready = priced.is_valid() and no_sets < lead < priced.size()

  claim if was_ready { result == led_total(priced, lead) }

  proof if was_ready and lead != empty_set { priced.has_node(priced.diagram.nodes[lead].high) }

  if lead == empty_set { 0 } else { priced.least[priced.node(lead).high] + priced.cost(lead) }
}

// A tie goes to the later node of the chain, whose sets are listed first.
fn better(priced: Priced, a: NodeId, b: NodeId) -> NodeId {
  claim if priced.is_valid() and no_sets < a < priced.size() and no_sets < b < priced.size() {
    result == if beats(priced, a, b) { a } else { b }
  }

  if (least_led(priced, a), a) < (least_led(priced, b), b) { a } else { b }
}

// The claims above are written in these terms.

pub spec fn next_of(priced: Priced, lead: Int) -> Int {
  claim 0 <= result < max(lead, 1) or not priced.is_valid()

  if lead >= 2 and priced.diagram.nodes.get(lead) is some(node) { node.low } else { no_sets }
}

// The second node is on the first one's chain, or is its end.
pub spec fn reaches(priced: Priced, from: Int, to: Int) -> Bool {
  claim if result { from >= to }
  decreases max(from, 0)

  from == to or (0 <= next_of(priced, from) < from and reaches(priced, next_of(priced, from), to))
}

pub spec fn led_total(priced: Priced, lead: Int) -> Int {
  :fork(item, _, high) = priced.tree(lead) else return 0
  least_total(high, priced.costs) + (priced.costs.get(item) else 0)
}

pub spec fn beats(priced: Priced, a: Int, b: Int) -> Bool {
  led_total(priced, a) < led_total(priced, b)
    or (led_total(priced, a) == led_total(priced, b) and a < b)
}

// It's in the segment, and no other node there beats it.
pub spec fn is_best(priced: Priced, from: Int, end: Int, best: Int) -> Bool {
  best > end
    and reaches(priced, from, best)
    and reaches(priced, from, end)
    and every other in end + 1..from + 1 {
      not (reaches(priced, from, other) and beats(priced, other, best))
    }
}

pub spec fn Chains.are_for(self, priced: Priced) -> Bool {
  opaque

  @leaps.size == priced.size() and every id in 1..@leaps.size { @leaps[id].is_for(priced, id) }
}

spec fn Leap.is_for(self, priced: Priced, id: Int) -> Bool { is_best(priced, id, @end, @best) }
