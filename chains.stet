// Finds the cheapest way to begin one of a node's sets, out of any run of those that it has.
//
// A node's *chain* is itself, its low child, that one's low child and so on, short of `no_sets`.
// Each of those *leads* some of the node's sets: those that begin with its item, or for the
// terminal, the empty set. A chain can have a node for every item, so this doesn't walk along it.

import ./nodes { NodeId, empty_set, no_sets }
import ./priced { Priced }

// The nodes of a chain from `from` on, short of `end`. Ids fall along a chain.
pub data Stretch { from: NodeId, end: NodeId }

// The best lead of a stretch that starts at some node and has `length` nodes.
data Leap { end: NodeId, length: u32, best: NodeId }

// Each node has one leap. It covers the next two leaps as well if they're equally long, so that any
// stretch takes a logarithmic number of leaps and single steps.
pub type Chains { leaps: List<Leap> }

pub fn Chains.new(priced: Priced) -> Chains {
  var leaps = List.filled(priced.size(), Leap { end: no_sets, length: 0, best: no_sets })
  leaps[empty_set] = Leap { end: no_sets, length: 1, best: empty_set }
  for at in 2..priced.size() {
    (id, low) = (NodeId(at), priced.node(at).low)
    near = leaps[low]
    far = leaps[near.end]
    leaps[id] = if near.end != no_sets and near.length == far.length {
      best = better(priced, id, better(priced, near.best, far.best))
      Leap { end: far.end, length: 2 * near.length + 1, best }
    } else {
      Leap { end: low, length: 1, best: id }
    }
  }

  Chains { leaps }
}

// Returns the node that leads the cheapest set of a stretch, which mustn't be empty.
pub fn Chains.best(self, priced: Priced, stretch: Stretch) -> NodeId {
  var best = stretch.from, id = stretch.from
  while id > stretch.end {
    leap = @leaps[id]
    if leap.end >= stretch.end {
      best = better(priced, best, leap.best)
      id = leap.end
    } else {
      best = better(priced, best, id)
      id = after(priced, id)
    }
  }

  best
}

// Returns the next node of a chain, or `no_sets` at its end.
pub fn after(priced: Priced, lead: NodeId) -> NodeId {
  if lead == empty_set { no_sets } else { priced.node(lead).low }
}

// Returns the least total of the sets that a node leads.
pub fn least_led(priced: Priced, lead: NodeId) -> i128 {
  if lead == empty_set { 0 } else { priced.least[priced.node(lead).high] + priced.cost(lead) }
}

// A tie goes to the later node of the chain, whose sets are listed first.
fn better(priced: Priced, a: NodeId, b: NodeId) -> NodeId {
  if (least_led(priced, a), a) < (least_led(priced, b), b) { a } else { b }
}
