part of rebuild

// Why the sweep makes the nodes that a plan asks for, whether it searches for them or copies them.

spec fn is_cut_by(reach: Reach, plan: Plan) -> Bool {
  every id: NodeId {
    if reach.has_node(id) {
      id < plan.list.size
        and reach.groups[group_of(reach.groups, id)].kept(id, plan.list[id]) == plan.kept(id)
        and reach.has(plan.kept(id).low)
        and reach.has(plan.kept(id).high)
    }
  }
}

// `list` and `swaps` are the nodes and the answers that the sweep starts with.
spec data Job { plan: Plan, reach: Reach, list: List<Node>, swaps: List<NodeId> }

spec fn Job.answer(self, answers: [NodeId], id: NodeId) -> NodeId {
  answers.get(@reach.slot_of(id)) else no_sets
}

spec fn Job.is_ready(self) -> Bool {
  opaque

  claim if result {
    @plan.list.is_prefix_of(@list) and is_well_linked(@plan.list)
  }

  is_well_linked(@plan.list)
    and @plan.list.is_prefix_of(@list)
    and is_cut_by(@reach, @plan)
    and @swaps.size == @reach.slot_count
    and @swaps[no_sets] == no_sets
    and (every swap in @swaps { swap < @list.size })
    and every id: NodeId {
      if @reach.has_node(id) {
        if @plan.at(id).is_edge {
          not @plan.at(id).low and not @plan.at(id).high
        } else {
          @answer(@swaps, id) == no_sets
        }
      }
    }
}

proof fn Job.has_node(self, id: NodeId) {
  spec kept = @plan.kept(id)

  require @is_ready(), @reach.has_node(id)

  claim id < @plan.list.size and @reach.has(kept.low) and @reach.has(kept.high)
  claim kept.low < id and kept.high < id and @plan.list[id].can_be_at(id)
  claim @reach.groups[group_of(@reach.groups, id)].kept(id, @plan.list[id]) == kept
  claim if @plan.at(id).is_edge {
    kept.low == no_sets and kept.high == no_sets
  } else {
    @answer(@swaps, id) == no_sets
  }

  claim if @reach.is_uncut(id) { kept == @plan.list[id] and not @plan.at(id).is_edge }
}

spec fn Job.is_built(self, list: [Node], answers: [NodeId], id: NodeId) -> Bool {
  kept = @plan.kept(id)
  (low, high) = (@answer(answers, kept.low), @answer(answers, kept.high))
  if @plan.at(id).is_edge {
    @answer(answers, id) == @answer(@swaps, id)
  } else if high == no_sets {
    @answer(answers, id) == low
  } else {
    list.get(@answer(answers, id)) == Node { item: kept.item, low, high }
  }
}

spec fn Job.is_an_answer(self, answers: [NodeId], end: Int, answer: Int) -> Bool {
  any id: NodeId {
    @reach.has_node(id) and id < end and @answer(answers, id) == answer
  }
}

spec fn Job.is_as_due(self, list: [Node], answers: [NodeId], end: Int, id: NodeId) -> Bool {
  if 2 <= id < end {
    @is_built(list, answers, id)
  } else {
    @answer(answers, id) == @answer(@swaps, id)
  }
}

// The nodes below `end` have their answers, and no other node has been made.
spec fn Job.is_done_to(self, list: [Node], answers: [NodeId], end: Int) -> Bool {
  opaque

  claim if result {
    @list.is_prefix_of(list) and answers.size == @reach.slot_count and answers[no_sets] == no_sets
  }

  @list.is_prefix_of(list)
    and answers.size == @reach.slot_count
    and answers[no_sets] == no_sets
    and (every answer in answers { answer < list.size })
    and (every id: NodeId {
      if @reach.has(id) { @is_as_due(list, answers, end, id) }
    })
    and every new in @list.size..list.size { @is_an_answer(answers, end, new) }
}

proof fn Job.skips(self, list: [Node], answers: [NodeId], from: Int, to: Int) {
  require @is_done_to(list, answers, from), from <= to
  require every id: NodeId { not (from <= id < to and @reach.has_node(id)) }
  claim @is_done_to(list, answers, to)
}

proof fn Job.comes_to(self, list: [Node], answers: [NodeId], id: NodeId) {
  spec kept = @plan.kept(id)

  require @is_ready(), @reach.has_node(id), @is_done_to(list, answers, id)

  claim id < list.size
    and @reach.has(kept.low)
    and @reach.has(kept.high)
    and kept.item == list[id].item
  claim @reach.groups[group_of(@reach.groups, id)].kept(id, list[id]) == kept
  claim @answer(answers, kept.low) < list.size and @answer(answers, kept.high) < list.size
  claim if @plan.at(id).is_edge {
    @answer(answers, kept.low) == no_sets and @answer(answers, kept.high) == no_sets
  } else {
    @answer(answers, id) == no_sets
  }
}

// Only this node's answer has changed, and any new node is that answer.
spec fn Job.is_step(
  self,
  list: [Node],
  answers: [NodeId],
  next_list: [Node],
  next: [NodeId],
  id: NodeId,
) -> Bool {
  answer = @answer(next, id)
  @reach.has_node(id)
    and answers.size == @reach.slot_count
    and next == answers.with_item_at(@reach.slot_of(id), answer)
    and list.is_prefix_of(next_list)
    and (next_list.size == list.size or (next_list.size == list.size + 1 and answer == list.size))
}

proof fn Job.leaves_others(
  self,
  list: [Node],
  answers: [NodeId],
  next_list: [Node],
  next: [NodeId],
  id: NodeId,
) {
  require @is_step(list, answers, next_list, next, id)
  claim every other: NodeId {
    if @reach.has(other) and other != id { @answer(next, other) == @answer(answers, other) }
  }
}

// What was done stays done while the answers from `from` up to `to` are filled in.
proof fn Job.advances(
  self,
  list: [Node],
  answers: [NodeId],
  next_list: [Node],
  next: [NodeId],
  from: Int,
  to: Int,
) {
  require @is_ready(), @is_done_to(list, answers, from), 2 <= from <= to
  require list.is_prefix_of(next_list), next.size == answers.size
  require every answer in next { answer < next_list.size }
  require every id: NodeId {
    if @reach.has(id) {
      if from <= id < to {
        @is_built(next_list, next, id)
      } else {
        @answer(next, id) == @answer(answers, id)
      }
    }
  }

  require every new in list.size..next_list.size { @is_an_answer(next, to, new) }
  claim @is_done_to(next_list, next, to)
}

proof fn Job.builds(
  self,
  list: [Node],
  answers: [NodeId],
  next_list: [Node],
  next: [NodeId],
  id: NodeId,
) {
  spec kept = @plan.kept(id)
  spec (low, high) = (@answer(answers, kept.low), @answer(answers, kept.high))

  require @is_ready(), @is_done_to(list, answers, id), @is_step(list, answers, next_list, next, id)
  require if high == no_sets {
    @answer(next, id) == @answer(answers, id) | low
  } else {
    next_list.get(@answer(next, id)) == Node { item: kept.item, low, high }
  }

  claim @is_done_to(next_list, next, id + 1)

  @has_node(id)
  @comes_to(list, answers, id)
  @leaves_others(list, answers, next_list, next, id)
  prove @is_built(next_list, next, id) and every answer in next { answer < next_list.size }

  @advances(list, answers, next_list, next, id, id + 1)
}

// The ids from `start` up to `end` have made a node each at most. If each has, that's its answer.
spec fn Job.has_grown(
  self,
  earlier: [Node],
  before: [NodeId],
  list: [Node],
  answers: [NodeId],
  start: Int,
  end: Int,
) -> Bool {
  opaque

  earlier.is_prefix_of(list)
    and list.size - earlier.size <= end - start
    and (every id: NodeId {
      if id < start and @reach.has(id) { @answer(answers, id) == @answer(before, id) }
    })
    and if list.size - earlier.size == end - start {
      every id: NodeId {
        if start <= id < end {
          @reach.has_node(id) and @answer(answers, id) == earlier.size + id - start
        }
      }
    }
}

// The ids from `floor` up to `end` have the newest nodes for answers, in order, and no lower id
// does.
spec fn Job.is_shifted(self, list: [Node], answers: [NodeId], floor: Int, end: Int) -> Bool {
  opaque

  claim if result { is_shifted(list, floor, end) }

  shift = list.size - end
  is_shifted(list, floor, end) and every id: NodeId {
    if id < floor {
      not @reach.has(id) or @answer(answers, id) < floor + shift
    } else if id < end {
      @reach.has_node(id) and @answer(answers, id) == id + shift
    }
  }
}

spec fn are_same_shape(before: [Node], after: [Node]) -> Bool {
  before.size == after.size
    and every n in 0..before.size { (before[n].low == no_sets) == (after[n].low == no_sets) }
}

proof fn Job.shifts_group(
  self,
  earlier: [Node],
  before: [NodeId],
  list: [Node],
  answers: [NodeId],
  at: Int,
  floor: Int,
) {
  spec start = @reach.start_of(at + 1)

  require @is_ready(), 0 <= at < @reach.groups.size, @reach.groups[at].is_full()
  require @is_done_to(earlier, before, start), @is_done_to(list, answers, @reach.start_of(at))
  require @has_grown(earlier, before, list, answers, start, start + 64)
  require start + 64 <= list.size,
    earlier.size <= list.size,
    are_same_shape(list[start..][..64], list[earlier.size..])
  require floor == start or @is_shifted(earlier, before, floor, start)

  claim @is_shifted(list, answers, floor, start + 64)

  shift = earlier.size - start

  prove every id: NodeId {
    if id < floor {
      not @reach.has(id) or @answer(answers, id) < floor + shift
    } else if id < start + 64 {
      @reach.has_node(id) and @answer(answers, id) == id + shift
    }
  }

  prove every id in floor..start + 64 { is_like(list[id], list[id + shift], floor, shift) }
}

proof fn Job.copies(
  self,
  earlier: [Node],
  before: [NodeId],
  list: [Node],
  answers: [NodeId],
  floor: Int,
  start: NodeId,
  end: Int,
) {
  spec (shift, slot) = (earlier.size - start, @reach.slot_of(start))

  require @is_ready(),
    @is_done_to(earlier, before, start),
    @is_shifted(earlier, before, floor, start)
  require has_copies(earlier, list, floor, start, end),
    is_shifted(list, floor, end),
    start <= end <= 1 << 32
  require @reach.has_run(start, end), answers.size == before.size
  require every at in 0..answers.size {
    answers[at]
      == if slot <= at < slot + end - start { earlier.size + at - slot } else { before[at] }
  }

  claim @is_done_to(list, answers, end) and @is_shifted(list, answers, floor, end)

  prove every id: NodeId {
    if @reach.has(id) {
      @answer(answers, id) == if start <= id < end { id + shift } else { @answer(before, id) }
    }
  } by {
    if end > start { @reach.slots_rise(NodeId(end - 1), id) }
  }

  prove every new in earlier.size..list.size { @is_an_answer(answers, end, new) } by {
    prove @reach.has_node(NodeId(new - shift)) and @answer(answers, NodeId(new - shift)) == new
  }

  @advances(earlier, before, list, answers, start, end)
}

// The job is to meet this goal, and its swaps do.
spec fn Job.is_for<Rank: Key + Ordered + Owned>(
  self,
  forest: Forest<Rank>,
  goal: Goal<Rank>,
) -> Bool {
  forest.is_valid()
    and goal.is_valid()
    and identical(goal.ranks, forest.order.ranks)
    and @list == forest.nodes.list
    and @plan == plan_for(goal.ranks, goal.change, goal.landmarks, @plan.list)
    and every id: NodeId {
      if id == empty_set or (@reach.has_node(id) and @plan.at(id).is_edge) {
        goal.is_met_in(forest, id, @answer(@swaps, id))
      }
    }
}

proof fn Job.meets<Rank: Key + Ordered + Owned>(
  self,
  forest: Forest<Rank>,
  goal: Goal<Rank>,
  list: [Node],
  answers: [NodeId],
  id: NodeId,
) {
  spec image = tree_of(list, @answer(answers, id))

  require @is_ready(), @is_for(forest, goal), @is_done_to(list, answers, 1 << 32)
  require is_well_linked(list), @reach.has(id)

  claim id < forest.size() and @answer(answers, id) < list.size
  claim is_reduced(goal.ranks, image) and goal.is_met(forest.tree(id), image)

  decreases id

  if id == no_sets {} else if id == empty_set or @plan.at(id).is_edge {
    forest.reduces(@answer(@swaps, id))
    trees_stay(@list, list)
  } else {
    kept = @plan.kept(id)
    @meets(forest, goal, list, answers, kept.low)
    @meets(forest, goal, list, answers, kept.high)
    @meets_above(forest, goal, list, answers, id)
  }
}

proof fn Job.meets_above<Rank: Key + Ordered + Owned>(
  self,
  forest: Forest<Rank>,
  goal: Goal<Rank>,
  list: [Node],
  answers: [NodeId],
  id: NodeId,
) {
  spec kept = @plan.kept(id)
  spec (low, high) =
    (tree_of(list, @answer(answers, kept.low)), tree_of(list, @answer(answers, kept.high)))
  spec image = tree_of(list, @answer(answers, id))

  require forest.is_valid(), goal.is_valid(), identical(goal.ranks, forest.order.ranks)
  require @plan == plan_for(goal.ranks, goal.change, goal.landmarks, @plan.list),
    @plan.list.is_prefix_of(forest.nodes.list)
  require is_well_linked(list), 2 <= id < @plan.list.size, not @plan.at(id).is_edge
  require @is_built(list, answers, id),
    @answer(answers, no_sets) == no_sets,
    @answer(answers, kept.high) < list.size
  require is_reduced(goal.ranks, low), goal.is_met(forest.tree(kept.low), low)
  require is_reduced(goal.ranks, high), goal.is_met(forest.tree(kept.high), high)

  claim is_reduced(goal.ranks, image) and goal.is_met(forest.tree(id), image)

  node = forest.nodes.list[id]
  forest.has_node(id)
  forest.reduces(id)
  goal.is_met_above(node.item, forest.tree(node.low), forest.tree(node.high), low, high)
}

proof fn Job.is_right<Rank: Key + Ordered + Owned>(
  self,
  earlier: Forest<Rank>,
  forest: Forest<Rank>,
  goal: Goal<Rank>,
  answers: [NodeId],
  root: NodeId,
) {
  spec list = forest.nodes.list

  require @is_ready(), @is_for(earlier, goal), @is_done_to(list, answers, 1 << 32), @reach.has(root)
  require forest.nodes.is_sound(), identical(forest.order, earlier.order)

  claim forest.extends(earlier) and goal.is_met_in(forest, root, @answer(answers, root))

  prove every id: NodeId {
    if @reach.has(id) { is_reduced(goal.ranks, forest.tree(@answer(answers, id))) }
  } by {
    @meets(earlier, goal, list, answers, id)
  }

  forest.has_reduced_additions(earlier)
  @meets(earlier, goal, list, answers, root)
}
