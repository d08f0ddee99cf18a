// Goes through a diagram's sets from the cheapest up.
//
// A node's sets, in that order, are a merge of those that each node of its chain leads (see
// chains.stet), and those come in the order of that node's high child. Each merge is only taken as
// far as it's needed, so giving a set advances at most one for each of its items, and one more.

import ./chains { Chains, Stretch, after, least_led }
import ./nodes { NodeId, empty_set, no_sets }
import ./priced { Priced }

// A set has its lead's item, and then the high child's set that's at the place `rest` in order.
data Member { total: i128, lead: NodeId, rest: Size }

// The first set that's still to come from a stretch. Once a lead has given a set, it has a stretch
// to itself.
data Candidate { member: Member, stretch: Stretch }

// Two candidates never have the same lead, and a lower one's sets are listed first.
fn is_before(a: Candidate, b: Candidate) -> Bool {
  (a.member.total, a.member.lead) < (b.member.total, b.member.lead)
}

// One node's first few sets. The last one's lead has no candidate until the merge is advanced.
type Merge { found: List<Member> = [], candidates: Heap<Candidate> = Heap() }

fn Merge.new(priced: Priced, chains: Chains, id: NodeId) -> Merge {
  var merge = Merge {}
  merge.offer(priced, chains, Stretch { from: id, end: no_sets })
  merge.take_best(priced, chains)
  merge
}

fn Merge.offer(edit self, priced: Priced, chains: Chains, stretch: Stretch) {
  if stretch.from == stretch.end { return }
  lead = chains.best(priced, stretch)
  member = Member { total: least_led(priced, lead), lead, rest: 0 }
  @candidates.push(Candidate { member, stretch }, is_before)
}

fn Merge.take_best(edit self, priced: Priced, chains: Chains) {
  Candidate { member, stretch } = @candidates.pop(is_before) else return
  @found.push(member)
  @offer(priced, chains, Stretch { from: stretch.from, end: member.lead })
  @offer(priced, chains, Stretch { from: after(priced, member.lead), end: stretch.end })
}

pub type Ranking {
  pub readonly priced: Priced,
  chains: Chains,
  merges: Map<NodeId, Merge> = Map(),
  given: Size = 0,
}

// A set's total, and the position of each of its items in the costs.
pub data Ranked { positions: List<u32>, total: i128 }

pub fn Ranking.new(take priced: Priced) -> Ranking {
  chains = Chains(priced)
  Ranking { priced, chains }
}

pub fn Ranking.next(edit self) -> Ranked? {
  var id = @priced.diagram.root, place = @given
  @open(id)
  total = (try @merges[id].found.get(place)).total

  // `used_up` has the merges that have found nothing past their part of this set.
  var positions = List<u32>(), used_up = List<NodeId>()
  loop {
    found = @merges[id].found[..]
    if place == found.size - 1 { used_up.push(id) }
    Member { lead, rest, .. } = found[place]
    if lead == empty_set { break }
    positions.push(@priced.positions[lead])
    (id, place) = (@priced.node(lead).high, rest)
    @open(id)
  }

  for used in reverse used_up { @advance(used) }
  @given += 1
  Ranked { positions, total }
}

fn Ranking.open(edit self, id: NodeId) {
  if not @merges.has(id) { @merges[id] = Merge(@priced, @chains, id) }
}

// Finds a node's next set, if it has one. The merge that gave the rest of its last set has to have
// been advanced past that.
fn Ranking.advance(edit self, id: NodeId) {
  last = @merges[id].found.last() else panic("a merge that was used has a set")
  follower = @follower(last)
  edit merge = @merges[id]
  if follower is some(candidate) { merge.candidates.push(candidate, is_before) }
  merge.take_best(@priced, @chains)
}

// Returns the next set that has the same lead.
fn Ranking.follower(self, member: Member) -> Candidate? {
  if member.lead == empty_set { return none }
  (lead, rest) = (member.lead, member.rest + 1)
  node = @priced.node(lead)
  total = (try @merges[node.high].found.get(rest)).total + @priced.cost(lead)
  Candidate { member: Member { total, lead, rest }, stretch: Stretch { from: lead, end: node.low } }
}
