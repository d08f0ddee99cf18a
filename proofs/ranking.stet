part of ranking

// A listing's order.

// The first of the sets below `end` that comes after `last`, or -1.
spec fn Listing.first_after(self, last: Int, end: Int) -> Int {
  opaque

  claim -1 <= result < max(end, 0) and if result >= 0 { @precedes(last, result) }
  claim every other in 0..end {
    if @precedes(last, other) { result >= 0 and not @precedes(other, result) }
  }

  decreases max(end, 0)

  if end <= 0 { return -1 }
  best = @first_after(last, end - 1)
  if @precedes(last, end - 1) and (best < 0 or @precedes(end - 1, best)) { end - 1 } else { best }
}

// The number of the set at a place in the order, or -1 just past either end.
spec fn Listing.nth(self, place: Int) -> Int {
  opaque

  claim -1 <= result < size_of(@tree) and if place < 0 { result == -1 }
  decreases max(place + 1, 0)

  if place < 0 { -1 } else { @first_after(@nth(place - 1), size_of(@tree)) }
}

proof fn Listing.has_nth(self, place: Int) {
  require place >= 0
  claim if @nth(place) < 0 {
    @is_last(@nth(place - 1))
  } else {
    @is_next(@nth(place - 1), @nth(place))
  }
}

proof fn Listing.starts_cheapest(self) {
  require is_unambiguous(@tree), @tree is not :no_sets
  claim @nth(0) >= 0 and @total(@nth(0)) == least_total(@tree, @costs)
  claim every index in 0..size_of(@tree) { not @precedes(index, @nth(0)) }

  best = cheapest.best_set(@tree, @costs)
  cheapest.best_set_is_cheapest(@tree, @costs)
  counting.each_member_has_a_number(@tree, best)
  prove @total(counting.index_of(@tree, best)) == least_total(@tree, @costs)
  counting.each_number_has_its_own_member(@tree, @nth(0))
}

// The sets that a node leads have the same numbers in the listing of any node whose chain it's on.

spec fn listing_of(priced: Priced, id: Int) -> Listing {
  Listing { tree: priced.tree(id), costs: priced.costs }
}

spec fn size_at(priced: Priced, id: Int) -> Int { size_of(priced.tree(id)) }

spec fn first_led(priced: Priced, lead: Int) -> Int { size_at(priced, next_of(priced, lead)) }

spec fn covers(priced: Priced, segment: Segment, index: Int) -> Bool {
  size_at(priced, segment.end) <= index < size_at(priced, segment.from)
}

// The node that has the rest of each set, and what the lead adds to its total.
spec fn tail_of(priced: Priced, lead: Int) -> Int {
  if lead >= 2 and priced.diagram.nodes.get(lead) is some(node) { node.high } else { empty_set }
}

spec fn lead_cost(priced: Priced, lead: Int) -> Int {
  if priced.tree(lead) is :fork(item, _, _) { priced.costs.get(item) else 0 } else { 0 }
}

proof fn shares_sets(priced: Priced, id: Int, lead: Int, index: Int) {
  require priced.is_valid(), 0 <= lead, id < priced.size(), reaches(priced, id, lead)
  claim size_at(priced, lead) <= size_at(priced, id)
  claim if index < size_at(priced, lead) {
    set_at(priced.tree(id), index) == set_at(priced.tree(lead), index)
  }

  decreases max(id, 0)

  if id != lead { shares_sets(priced, next_of(priced, id), lead, index) }
}

proof fn leads_sets(priced: Priced, id: Int, lead: Int) {
  spec tail = listing_of(priced, tail_of(priced, lead))
  spec first = first_led(priced, lead)

  require priced.is_valid(), 1 <= lead, id < priced.size(), reaches(priced, id, lead)

  claim first + size_of(tail.tree) == size_at(priced, lead) <= size_at(priced, id)
  claim tail.nth(0) >= 0
    and led_total(priced, lead) == lead_cost(priced, lead) + tail.total(tail.nth(0))

  tail.starts_cheapest()
}

proof fn leads_set(priced: Priced, id: Int, lead: Int, index: Int) {
  spec tail = listing_of(priced, tail_of(priced, lead))
  spec rest = index - first_led(priced, lead)

  require priced.is_valid(), 1 <= lead, id < priced.size(), reaches(priced, id, lead)
  require first_led(priced, lead) <= index < size_at(priced, lead)

  claim listing_of(priced, id).total(index) == lead_cost(priced, lead) + tail.total(rest)
  claim not tail.precedes(rest, tail.nth(0))

  shares_sets(priced, id, lead, index)
}

proof fn lower_leads_earlier(priced: Priced, id: Int, a: Int, b: Int) {
  require priced.is_valid(),
    id < priced.size(),
    reaches(priced, id, a),
    reaches(priced, id, b),
    a >= 0
  claim if a < b {
    size_at(priced, a) <= first_led(priced, b) and reaches(priced, next_of(priced, b), a)
  }

  if a < b {
    chains.has_one_chain(priced, id, b, a)
    shares_sets(priced, next_of(priced, b), a, 0)
  }
}

// Returns the node of a chain that leads a set.
spec fn lead_of(priced: Priced, id: Int, index: Int) -> Int {
  decreases max(id, 0)

  next = next_of(priced, id)
  if 0 <= next < id and index < size_at(priced, next) { lead_of(priced, next, index) } else { id }
}

proof fn has_lead(priced: Priced, from: Int, end: Int, index: Int) {
  spec lead = lead_of(priced, from, index)

  require priced.is_valid(),
    reaches(priced, from, end),
    size_at(priced, end) <= index < size_at(priced, from)

  claim lead > end
    and reaches(priced, from, lead)
    and first_led(priced, lead) <= index < size_at(priced, lead)

  decreases max(from, 0)

  if index < first_led(priced, from) { has_lead(priced, next_of(priced, from), end, index) }
}

proof fn chain_ends(priced: Priced, id: Int) {
  require priced.is_valid(), id >= 0
  claim reaches(priced, id, no_sets)
  decreases id

  if id > 0 { chain_ends(priced, next_of(priced, id)) }
}

// One merge.

spec fn Member.tail_index(self, priced: Priced) -> Int {
  listing_of(priced, tail_of(priced, @lead)).nth(@rest)
}

spec fn Member.index(self, priced: Priced) -> Int { first_led(priced, @lead) + @tail_index(priced) }

spec fn Member.shares_lead(self, priced: Priced, index: Int) -> Bool {
  first_led(priced, @lead) <= index < size_at(priced, @lead)
}

spec fn Member.is_for(self, priced: Priced, id: Int) -> Bool {
  @lead >= 1
    and reaches(priced, id, @lead)
    and @shares_lead(priced, @index(priced))
    and @total == listing_of(priced, id).total(@index(priced))
}

// It's the first set of its segment to come after `last`.
spec fn Candidate.is_for(self, priced: Priced, id: Int, last: Int) -> Bool {
  opaque

  @is_placed(priced, id)
    and listing_of(priced, id).precedes(last, @member.index(priced))
    and every other in size_at(priced, @segment.end)..size_at(priced, @segment.from) {
      @allows(priced, id, last, other)
    }
}

spec fn Candidate.is_placed(self, priced: Priced, id: Int) -> Bool {
  @member.is_for(priced, id)
    and reaches(priced, id, @segment.from)
    and reaches(priced, @segment.from, @member.lead)
    and reaches(priced, next_of(priced, @member.lead), @segment.end)
}

// A set comes before the candidate only if it has the same lead, and has been found.
spec fn Candidate.allows(self, priced: Priced, id: Int, last: Int, other: Int) -> Bool {
  listing = listing_of(priced, id)
  if listing.precedes(other, @member.index(priced)) {
    @member.shares_lead(priced, other) and not listing.precedes(last, other)
  }
}

proof fn Candidate.stands(self, priced: Priced, id: Int, last: Int, other: Int) {
  require priced.is_valid(), id < priced.size(), @is_for(priced, id, last)
  claim @is_placed(priced, id) and listing_of(priced, id).precedes(last, @member.index(priced))
  claim size_at(priced, @segment.end) <= first_led(priced, @member.lead)
  claim size_at(priced, @member.lead) <= size_at(priced, @segment.from) <= size_at(priced, id)
  claim if covers(priced, @segment, other) { @allows(priced, id, last, other) }

  shares_sets(priced, id, @segment.from, 0)
  shares_sets(priced, @segment.from, @member.lead, 0)
  shares_sets(priced, next_of(priced, @member.lead), @segment.end, 0)
}

spec fn Merge.listing(self, priced: Priced) -> Listing { listing_of(priced, @id) }

spec fn Merge.last(self, priced: Priced) -> Int { @listing(priced).nth(@found.size - 1) }

spec fn Merge.is_to_come(self, priced: Priced, index: Int) -> Bool {
  @listing(priced).precedes(@last(priced), index)
}

spec fn cover_count(priced: Priced, candidates: [Candidate], index: Int) -> Int {
  opaque

  claim result >= 0

  candidates.count(candidate => covers(priced, candidate.segment, index))
}

proof fn counts_one_more(
  priced: Priced,
  fewer: [Candidate],
  more: [Candidate],
  extra: Candidate,
  index: Int,
) {
  require is_permutation(more, fewer + [extra]) or is_permutation(fewer + [extra], more)
  claim cover_count(priced, more, index)
    == cover_count(priced, fewer, index) + Int(covers(priced, extra.segment, index))
}

proof fn counts_covers(priced: Priced, candidates: [Candidate], index: Int) {
  claim (cover_count(priced, candidates, index) > 0)
    == any candidate in candidates { covers(priced, candidate.segment, index) }
}

// Outside the gap, a set that's still to come is in just one candidate's segment.
spec fn Merge.accounts_for(self, priced: Priced, index: Int) -> Bool {
  count = cover_count(priced, @candidates.items(), index)
  if covers(priced, @gap, index) {
    count == 0
  } else {
    count == 1 or (count == 0 and not @is_to_come(priced, index))
  }
}

spec fn Merge.is_sound(self, priced: Priced) -> Bool {
  opaque

  claim if result {
    priced.is_valid() and @id < priced.size() and is_heap(@candidates.items(), is_before)
  }

  claim if result { size_at(priced, @gap.from) <= size_at(priced, @id) }

  priced.is_valid()
    and @id < priced.size()
    and size_at(priced, @gap.from) <= size_at(priced, @id)
    and is_heap(@candidates.items(), is_before)
    and (every place, member in @found {
      member.is_for(priced, @id) and member.index(priced) == @listing(priced).nth(place)
    })
    and (every candidate in @candidates.items() { candidate.is_for(priced, @id, @last(priced)) })
    and every index in 0..size_at(priced, @id) { @accounts_for(priced, index) }
}

// Unless it has found every set, its gap is just the last one's lead.
spec fn Merge.is_at_rest(self, priced: Priced) -> Bool {
  @is_sound(priced)
    and (@listing(priced).nth(@found.size) < 0
      or (@found.last() is some(last)
        and @gap.from == last.lead
        and @gap.end == next_of(priced, last.lead)))
}

// It has the set at this place, or has found that there's none.
spec fn Merge.knows(self, priced: Priced, place: Int) -> Bool {
  place < @found.size or (place == @found.size and @listing(priced).nth(place) < 0)
}

// The segment is at one end of the gap.
spec fn Merge.can_fill(self, priced: Priced, segment: Segment) -> Bool {
  reaches(priced, @id, segment.from)
    and reaches(priced, segment.from, segment.end)
    and (segment.from == @gap.from or segment.end == @gap.end)
    and size_at(priced, @gap.end)
      <= size_at(priced, segment.end)
      <= size_at(priced, segment.from)
      <= size_at(priced, @gap.from)
}

spec fn filled(gap: Segment, segment: Segment) -> Segment {
  if segment.from == gap.from {
    Segment { ..gap, from: segment.end }
  } else {
    Segment { ..gap, end: segment.from }
  }
}

spec fn Merge.is_untouched(self, priced: Priced, segment: Segment) -> Bool {
  every index in size_at(priced, segment.end)..size_at(priced, segment.from) {
    @is_to_come(priced, index)
  }
}

spec fn Merge.is_used_up(self, priced: Priced, segment: Segment) -> Bool {
  every index in size_at(priced, segment.end)..size_at(priced, segment.from) {
    not @is_to_come(priced, index)
  }
}

proof fn Merge.starts(self, priced: Priced) {
  require priced.is_valid(), @id < priced.size(), @found.size == 0, @candidates.items().size == 0
  require @gap.from == @id, @gap.end == no_sets
  claim @is_sound(priced) and @can_fill(priced, @gap) and @is_untouched(priced, @gap)

  chain_ends(priced, @id)
}

proof fn Merge.can_offer(self, priced: Priced, candidate: Candidate) {
  spec member = candidate.member
  spec segment = candidate.segment

  require @is_sound(priced), @can_fill(priced, segment), @is_untouched(priced, segment)
  require is_best(priced, segment.from, segment.end, member.lead)
  require member.rest == 0, member.total == led_total(priced, member.lead)

  claim candidate.is_for(priced, @id, @last(priced))

  chains.has_one_chain(priced, @id, segment.from, member.lead)
  lower_leads_earlier(priced, segment.from, segment.end, member.lead)
  shares_sets(priced, segment.from, member.lead, 0)
  leads_sets(priced, @id, member.lead)
  leads_set(priced, @id, member.lead, member.index(priced))
  prove every other in size_at(priced, segment.end)..size_at(priced, segment.from) {
    candidate.allows(priced, @id, @last(priced), other)
  } by {
    lead = lead_of(priced, segment.from, other)
    has_lead(priced, segment.from, segment.end, other)
    leads_sets(priced, @id, lead)
    leads_set(priced, @id, lead, other)
    prove not chains.beats(priced, lead, member.lead)
  }
}

proof fn Merge.gains(self, next: Merge, priced: Priced, candidate: Candidate) {
  require @is_sound(priced),
    @can_fill(priced, candidate.segment),
    candidate.is_for(priced, @id, @last(priced))
  require next.id == @id, next.found == @found, next.gap == filled(@gap, candidate.segment)
  require is_permutation(next.candidates.items(), @candidates.items() + [candidate])
  require is_heap(next.candidates.items(), is_before)
  claim next.is_sound(priced)

  unfold @is_sound(priced)

  // The sets that leave the gap are just those that the new candidate covers.
  prove every index in 0..size_at(priced, @id) { next.accounts_for(priced, index) }
}

proof fn Merge.ends(self, priced: Priced) {
  spec next = @listing(priced).nth(@found.size)

  require @is_sound(priced), @is_used_up(priced, @gap), @candidates.items().size == 0

  claim next < 0

  counts_covers(priced, @candidates.items(), next)
}

// The first of the heap comes before each other candidate, and so before every set that's to come.
proof fn Merge.takes(self, next: Merge, priced: Priced, best: Candidate) {
  spec index = best.member.index(priced)
  spec lead = best.member.lead
  spec rest = next.candidates.items()

  require @is_sound(priced), @is_used_up(priced, @gap)
  require next.id == @id, next.found == @found + [best.member], next.gap == best.segment
  require is_permutation(rest + [best], @candidates.items()), is_heap(rest, is_before)
  require is_minimum(best, @candidates.items(), is_before)

  claim next.is_sound(priced)
    and best.is_placed(priced, @id)
    and reaches(priced, @id, next_of(priced, lead))
  claim size_at(priced, best.segment.end) <= first_led(priced, lead)
    and size_at(priced, lead) <= size_at(priced, best.segment.from)
  claim every other in size_at(priced, best.segment.end)..size_at(priced, best.segment.from) {
    best.member.shares_lead(priced, other) or next.is_to_come(priced, other)
  }

  (listing, last) = (@listing(priced), @last(priced))
  prove best.is_for(priced, @id, last) and every other in rest {
    other.is_for(priced, @id, last) and not is_before(other, best)
  }

  best.stands(priced, @id, last, index)
  prove every other in rest { not covers(priced, other.segment, index) } by {
    @has_account(priced, index)
    counts_covers(priced, rest, index)
  }

  prove every other in rest { other.is_for(priced, @id, index) } by {
    other.comes_after(best, priced, @id, last)
  }

  listing.has_nth(@found.size)
  expected = listing.nth(@found.size)
  prove expected == index by {
    @has_account(priced, expected)
    counts_one_more(priced, rest, @candidates.items(), best, expected)
    counts_covers(priced, rest, expected)
    prove every other in rest {
      if covers(priced, other.segment, expected) { listing.precedes(index, expected) }
    }
  }

  chains.has_one_chain(priced, @id, lead, next_of(priced, lead))
  prove every other in 0..size_at(priced, @id) { next.accounts_for(priced, other) } by {
    counts_one_more(priced, rest, @candidates.items(), best, other)
  }
}

proof fn Merge.has_account(self, priced: Priced, index: Int) {
  require @is_sound(priced), 0 <= index < size_at(priced, @id)
  claim @accounts_for(priced, index)
}

proof fn Candidate.comes_after(self, best: Candidate, priced: Priced, id: Int, last: Int) {
  spec index = best.member.index(priced)

  require priced.is_valid(),
    id < priced.size(),
    @is_for(priced, id, last),
    best.is_for(priced, id, last)
  require not is_before(self, best), not covers(priced, @segment, index)

  claim @is_for(priced, id, index)

  @stands(priced, id, last, index)
  best.stands(priced, id, last, index)
  lower_leads_earlier(priced, id, best.member.lead, @member.lead)
}

proof fn Merge.has_member(self, priced: Priced, place: Int) {
  spec listing = @listing(priced)

  require @is_sound(priced), place >= 0

  claim if listing.nth(place) < 0 {
    listing.is_last(listing.nth(place - 1))
  } else {
    listing.is_next(listing.nth(place - 1), listing.nth(place))
  }

  claim if @found.get(place) is some(member) {
    member.is_for(priced, @id) and member.index(priced) == listing.nth(place)
  }

  claim if @found.get(place) is some(member) {
    set = Place { id: @id, place }.set(priced)
    if member.lead == empty_set {
      set.size == 0
    } else {
      set == [priced.diagram.nodes[member.lead].item] + member.tail(priced).set(priced)
    }
  }

  if @found.get(place) is some(member) {
    shares_sets(priced, @id, member.lead, member.index(priced))
  }
}

// A lead's sets come in the order of their tails.
proof fn Merge.has_follower(self, priced: Priced, candidate: Candidate?) {
  spec last = @found[@found.size - 1]
  spec tail = listing_of(priced, tail_of(priced, last.lead))
  spec next = tail.nth(last.rest + 1)

  require @is_at_rest(priced), @found.size > 0
  require if candidate is some(follower) {
    next >= 0
      and follower.member.lead == last.lead
      and follower.member.rest == last.rest + 1
      and follower.member.total == tail.total(next) + lead_cost(priced, last.lead)
      and follower.segment.from == last.lead
      and follower.segment.end == next_of(priced, last.lead)
  } else {
    next < 0 or last.lead == empty_set
  }

  claim if candidate is some(follower) {
    follower.segment == @gap
      and @can_fill(priced, @gap)
      and follower.is_for(priced, @id, @last(priced))
  } else {
    @is_used_up(priced, @gap)
  }

  first = first_led(priced, last.lead)
  @has_member(priced, @found.size - 1)
  @listing(priced).has_nth(@found.size)
  tail.has_nth(last.rest + 1)
  leads_sets(priced, @id, last.lead)
  leads_set(priced, @id, last.lead, last.index(priced))
  if candidate is some(follower) {
    leads_set(priced, @id, last.lead, first + next)
    prove follower.is_placed(priced, @id) and @is_to_come(priced, first + next)
    prove every other in first..size_at(priced, last.lead) {
      follower.allows(priced, @id, @last(priced), other)
    } by {
      leads_set(priced, @id, last.lead, other)
    }
  } else {
    prove every other in first..size_at(priced, last.lead) { not @is_to_come(priced, other) } by {
      leads_set(priced, @id, last.lead, other)
    }
  }
}

// All the merges.

// A place in the order of one node's sets.
spec data Place { id: NodeId, place: Int }

spec fn Place.set(self, priced: Priced) -> [ItemId] {
  set_at(priced.tree(@id), listing_of(priced, @id).nth(@place))
}

spec fn Member.tail(self, priced: Priced) -> Place {
  Place { id: priced.diagram.nodes.get(@lead)?.high else no_sets, place: @rest }
}

spec fn Ranking.is_sound(self) -> Bool {
  @priced.is_valid()
    and @chains.are_for(@priced)
    and every id, merge in @merges { merge.is_for(@priced, id) }
}

spec fn Merge.is_for(self, priced: Priced, id: NodeId) -> Bool {
  @id == id and @is_at_rest(priced) and @knows(priced, 0)
}

spec fn Ranking.differs_only_at(self, earlier: Ranking, id: NodeId) -> Bool {
  identical(@priced, earlier.priced) and @given == earlier.given and every other: NodeId {
    other == id or identical(@merges.get(other), earlier.merges.get(other))
  }
}

spec fn Ranking.knows_past(self, at: Place) -> Bool {
  @merges.get(at.id) is some(merge) and merge.knows(@priced, at.place + 1)
}

spec fn Ranking.end_of(self, id: NodeId) -> Place {
  Place { id, place: (@merges.get(id)?.found.size else 0) - 1 }
}

// The place that has to be passed before a node can be advanced, if there is one.
spec fn Ranking.needed_by(self, id: NodeId) -> Place? {
  merge = try @merges.get(id)
  last = try merge.found.last()
  if last.lead == empty_set { none } else { last.tail(@priced) }
}

spec fn Ranking.is_ready(self, id: NodeId) -> Bool {
  if @needed_by(id) is some(needed) { @knows_past(needed) }
}

// The place that's needed below the first `count` of these nodes has been passed, or is `next`.
spec fn Ranking.is_linked(self, ids: [NodeId], start: Place, count: Int, next: Place?) -> Bool {
  needed: Place? = if ids.get(count - 1) is some(id) { @needed_by(id) } else { start }
  if needed is some(place) { @knows_past(place) or next == place }
}

spec fn Ranking.are_linked(self, ids: [NodeId], start: Place) -> Bool {
  every at, id in ids {
    @merges.has(id)
      and @is_linked(ids, start, at, @end_of(id))
      and every earlier in 0..at { ids[earlier] > id }
  }
}

// Advancing these nodes, from the last to the first, would get past the start.
spec fn Ranking.can_advance(self, ids: [NodeId], start: Place) -> Bool {
  opaque

  @are_linked(ids, start) and @is_linked(ids, start, ids.size, none)
}

// It would once `next` has been passed.
spec fn Ranking.wait_for(self, ids: [NodeId], start: Place, next: Place) -> Bool {
  opaque

  claim if ids.size == 0 and next == start { result }

  @are_linked(ids, start)
    and @is_linked(ids, start, ids.size, next)
    and every id in ids { id > next.id }
}

spec fn Ranking.notes(self, ids: [NodeId], more: [NodeId], here: Place) -> Bool {
  @merges.has(here.id)
    and 0 <= here.place <= @end_of(here.id).place
    and more == if here == @end_of(here.id) { ids + [here.id] } else { ids }
}

proof fn Ranking.stops_waiting(self, ids: [NodeId], more: [NodeId], start: Place, here: Place) {
  require @wait_for(ids, start, here),
    @notes(ids, more, here),
    @merges[here.id].found[here.place].lead == empty_set
  claim @can_advance(more, start)
}

proof fn Ranking.waits_on(
  self,
  next: Ranking,
  ids: [NodeId],
  more: [NodeId],
  start: Place,
  here: Place,
  there: Place,
) {
  spec member = @merges[here.id].found[here.place]

  require @wait_for(ids, start, here), @notes(ids, more, here)
  require member.lead != empty_set, there == member.tail(@priced), there.id < here.id
  require next.differs_only_at(self, there.id), if @merges.has(there.id) { identical(next, self) }

  claim next.wait_for(more, start, there)

  prove @are_linked(more, start) and @is_linked(more, start, more.size, there)
}

proof fn Ranking.can_advance_last(self, ids: [NodeId], start: Place) {
  require @can_advance(ids, start)
  claim if ids.last() is some(id) { @is_ready(id) } else { @knows_past(start) }
}

proof fn Ranking.advances(self, next: Ranking, ids: [NodeId], start: Place) {
  spec id = ids[ids.size - 1]
  spec rest = ids[..ids.size - 1]

  require ids.size > 0,
    @can_advance(ids, start),
    next.differs_only_at(self, id),
    next.knows_past(@end_of(id))

  claim next.can_advance(rest, start)
}
