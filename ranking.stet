// Goes through a diagram's sets from the cheapest up.
//
// A node's sets, in that order, are a merge of those that each node of its chain leads (see
// chains.stet), and those come in the order of that node's high child. Each merge is only taken as
// far as it's needed, so giving a set advances at most one for each of its items, and one more.

import ./chains { Chains, Segment, after, is_best, least_led, led_total, next_of, reaches }
import ./cheapest { least_total }
import ./counting { set_at, size_of }
import ./meaning { Tree, is_unambiguous }
import ./nodes { ItemId, NodeId, empty_set, no_sets }
import ./numbering { are_positions }
import ./priced { Priced }

part proofs/ranking

// A set has its lead's item, and then the high child's set that's at the place `rest` in order.
data Member { total: i128, lead: NodeId, rest: Size }

// The first set that's still to come from a segment. Once a lead has given a set, it has a segment
// to itself.
data Candidate { member: Member, segment: Segment }

// Two candidates never have the same lead, and a lower one's sets are listed first.
fn is_before(a: Candidate, b: Candidate) -> Bool {
  (a.member.total, a.member.lead) < (b.member.total, b.member.lead)
}

// One node's first few sets. The gap is a segment that has no candidate, as the last set's lead
// doesn't until the merge is advanced.
type Merge {
  found: List<Member> = [],
  candidates: Heap<Candidate> = Heap(),
  id: ProofOnly<NodeId>,
  gap: ProofOnly<Segment>,
}

fn Merge.new(priced: Priced, chains: Chains, id: NodeId) -> Merge {
  spec was_ready = priced.is_valid() and chains.are_for(priced) and id < priced.size()

  claim if was_ready {
    result.id == id and result.is_at_rest(priced) and result.knows(priced, 0)
  }

  chain = Segment { from: id, end: no_sets }
  var merge = Merge { id: proof_only(id), gap: proof_only(chain) }
  proof if was_ready { merge.starts(priced) }
  merge.offer(priced, chains, chain)
  merge.take_best(priced, chains)
  merge
}

fn Merge.offer(edit self, priced: Priced, chains: Chains, segment: Segment) {
  spec was_ready = old (chains.are_for(priced)
    and @is_sound(priced)
    and @can_fill(priced, segment)
    and @is_untouched(priced, segment))

  claim @id == old @id and @found == old @found
  claim if was_ready { @is_sound(priced) and @gap == filled(old @gap, segment) }

  if segment.from == segment.end { return }
  lead = chains.best(priced, segment)
  member = Member { total: least_led(priced, lead), lead, rest: 0 }
  proof if was_ready { @can_offer(priced, Candidate { member, segment }) }
  @add(Candidate { member, segment }, proof_only(priced))
}

fn Merge.add(edit self, candidate: Candidate, priced: ProofOnly<Priced>) {
  spec was_ready = old (@is_sound(priced)
    and @can_fill(priced, candidate.segment)
    and candidate.is_for(priced, @id, @last(priced)))

  claim @id == old @id and @found == old @found and @gap == filled(old @gap, candidate.segment)
  claim if was_ready { @is_sound(priced) }

  @candidates.push(candidate, is_before)
  @gap = proof_only(filled(@gap, candidate.segment))
  proof if was_ready { (old self).gains(self, priced, candidate) }
}

fn Merge.take_best(edit self, priced: Priced, chains: Chains) {
  spec was_ready = old (chains.are_for(priced) and @is_sound(priced) and @is_used_up(priced, @gap))

  claim @id == old @id and (old @found).is_prefix_of(@found)
  claim if was_ready { @is_at_rest(priced) and @knows(priced, old @found.size) }

  Candidate { member, segment } = @candidates.pop(is_before) else {
    proof if was_ready { @ends(priced) }
    return
  }

  @found.push(member)
  @gap = proof_only(segment)
  proof if was_ready {
    (old self).takes(self, priced, Candidate { member, segment })
  }

  @offer(priced, chains, Segment { from: segment.from, end: member.lead })
  @offer(priced, chains, Segment { from: after(priced, member.lead), end: segment.end })
}

pub type Ranking {
  pub readonly priced: Priced,
  chains: Chains,
  merges: Map<NodeId, Merge> = Map(),
  given: Size = 0,
}

// A set's total, and the position of each of its items in the costs.
pub data Ranked { positions: List<u32>, total: i128 }

pub fn Ranking.new(take priced: Priced) -> Ranking {
  claim identical(result.priced, old priced) and result.last() == -1
  claim if (old priced).is_valid() { result.is_valid() }

  chains = Chains(priced)
  Ranking { priced, chains }
}

pub fn Ranking.next(edit self) -> Ranked? {
  spec was_ready = (old self).is_valid()
  spec listing = (old self).listing()

  claim identical(@priced, old @priced) and if was_ready { @is_valid() }
  claim if was_ready and result is none {
    listing.is_last((old self).last()) and @last() == (old self).last()
  }

  claim if was_ready and result is some(ranked) {
    listing.is_next((old self).last(), @last())
      and ranked.total == listing.total(@last())
      and are_positions(@priced.costs.keys(), ranked.positions, set_at(listing.tree, @last()))
  }

  root = @priced.diagram.root
  @open(root)
  proof if was_ready { @merges[root].has_member(@priced, @given) }
  total = (try @merges[root].found.get(@given)).total
  (positions, used_up) = @spell_out(root, @given)
  for at, id in reverse used_up {
    invariant if was_ready {
      @is_sound() and @can_advance(used_up[..at], Place { id: root, place: @given })
    }

    spec before = self
    proof if was_ready {
      @can_advance_last(used_up[..at + 1], Place { id: root, place: @given })
    }

    @advance(id)
    proof if was_ready {
      before.advances(self, used_up[..at + 1], Place { id: root, place: @given })
    }
  }

  @given += 1
  Ranked { positions, total }
}

// Returns the positions of the items of a set that a node has found. It also returns the nodes that
// have found nothing past their part of it.
fn Ranking.spell_out(edit self, top: NodeId, top_place: Size) -> (List<u32>, List<NodeId>) {
  spec was_ready = old (@is_sound() and @merges.has(top))
  spec start = Place { id: top, place: top_place }
  spec whole = start.set(old @priced)

  claim identical(@priced, old @priced) and @given == old @given
  claim if was_ready { @is_sound() and @can_advance(result.1, start) }
  claim if was_ready { are_positions(@priced.costs.keys(), result.0, whole) }

  var positions = List<u32>(), used_up = List<NodeId>(), id = top, place = top_place
  spec var taken: List<ItemId> = []
  loop {
    invariant identical(@priced, old @priced) and @given == old @given
    invariant if was_ready { @is_sound() and @merges.has(id) }
    invariant if was_ready { @wait_for(used_up, start, Place { id, place }) }
    invariant if was_ready {
      are_positions(@priced.costs.keys(), positions, taken)
        and taken + Place { id, place }.set(@priced) == whole
    }

    spec (before, earlier, here) = (self, used_up, Place { id, place })
    found = @merges[id].found[..]
    if place == found.size - 1 { used_up.push(id) }
    Member { lead, rest, .. } = found[place]
    proof if was_ready { @merges[id].has_member(@priced, place) }
    if lead == empty_set {
      proof if was_ready { @stops_waiting(earlier, used_up, start, here) }
      return (positions, used_up)
    }

    positions.push(@priced.positions[lead])
    node = @priced.node(lead)
    spec taken = taken + [node.item]
    (id, place) = (node.high, rest)
    proof if was_ready { @priced.has_node(lead) }
    @open(id)
    proof if was_ready {
      before.waits_on(self, earlier, used_up, start, here, Place { id, place })
    }
  }
}

fn Ranking.open(edit self, id: NodeId) {
  spec was_ready = old (@is_sound() and id < @priced.size())

  claim @differs_only_at(old self, id) and @merges.has(id)
  claim if (old @merges).has(id) { identical(self, old self) }
  claim if was_ready { @is_sound() }

  if not @merges.has(id) { @merges[id] = Merge(@priced, @chains, id) }
}

// Finds a node's next set, if it has one. The merge that gave the rest of its last set has to have
// been advanced past that.
fn Ranking.advance(edit self, id: NodeId) {
  spec was_ready = old (@is_sound() and @is_ready(id))

  claim @differs_only_at(old self, id) and @merges.has(id) and (old @merges).has(id)
  claim (old @merges)[id].found.is_prefix_of(@merges[id].found)
  claim if was_ready {
    @is_sound() and @merges[id].knows(@priced, (old @merges)[id].found.size)
  }

  last = @merges[id].found.last() else panic("a merge that was used has a set")
  follower = @follower(last)
  proof if was_ready { @merges[id].has_follower(@priced, follower) }
  edit merge = @merges[id]
  if follower is some(candidate) { merge.add(candidate, proof_only(@priced)) }
  merge.take_best(@priced, @chains)
}

// Returns the next set that has the same lead.
fn Ranking.follower(self, member: Member) -> Candidate? {
  spec tail = listing_of(@priced, tail_of(@priced, member.lead))
  spec next = tail.nth(member.rest + 1)
  spec was_ready =
    @is_sound() and 2 <= member.lead < @priced.size() and @knows_past(member.tail(@priced))

  claim if was_ready {
    if result is some(follower) {
      next >= 0 and follower.member.total == tail.total(next) + lead_cost(@priced, member.lead)
    } else {
      next < 0
    }
  }

  if member.lead == empty_set { return none }
  (lead, rest) = (member.lead, member.rest + 1)
  node = @priced.node(lead)
  proof if was_ready {
    @priced.has_node(lead)
    @merges[node.high].has_member(@priced, rest)
  }

  total = (try @merges[node.high].found.get(rest)).total + @priced.cost(lead)
  Candidate { member: Member { total, lead, rest }, segment: Segment { from: lead, end: node.low } }
}

// The claims above are written in these terms.

// A tree's sets, each known by its number in the order that they're listed.
pub spec data Listing { tree: Tree, costs: Map<ItemId, Int> }

pub spec fn Listing.total(self, index: Int) -> Int {
  opaque

  cheapest.total(set_at(@tree, index), @costs)
}

// The cheaper comes first, or else the one that's listed first. -1 comes before them all.
pub spec fn Listing.precedes(self, a: Int, b: Int) -> Bool {
  a < 0 or @total(a) < @total(b) or (@total(a) == @total(b) and a < b)
}

pub spec fn Listing.is_next(self, last: Int, next: Int) -> Bool {
  0 <= next < size_of(@tree)
    and @precedes(last, next)
    and every other in 0..size_of(@tree) { not (@precedes(last, other) and @precedes(other, next)) }
}

pub spec fn Listing.is_last(self, last: Int) -> Bool {
  every other in 0..size_of(@tree) { not @precedes(last, other) }
}

pub spec fn Ranking.listing(self) -> Listing { listing_of(@priced, @priced.diagram.root) }

// The number of the set that was given last, or -1 before the first.
pub spec fn Ranking.last(self) -> Int { @listing().nth(@given - 1) }

pub spec fn Ranking.is_valid(self) -> Bool {
  @is_sound()
    and (@given == 0 or @knows_past(Place { id: @priced.diagram.root, place: @given - 1 }))
}
