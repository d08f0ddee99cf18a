// Gives each node a name that's never changed or reused, though reclaiming moves nodes to new ids.
// A family holds a name, so one that was kept goes on working, and one that wasn't is noticed.

import ./nodes { NodeId }

// Names rise with ids. Only the nodes that survived the last reclaiming need theirs written down,
// and a newer node's name is its id plus the number of nodes that were ever reclaimed.
pub type Names { pub readonly survivors: List<Int> = [], reclaimed: Size = 0 }
  claim every name in @survivors { 0 <= name < @survivors.size + @reclaimed }
  claim every j in 0..@survivors.size {
    every i in 0..j { @survivors[i] < @survivors[j] }
  }

pub fn Names.new() -> Names { Names {} }

pub fn Names.name(self, id: NodeId) -> Int {
  claim result == @name_of(id)

  if id < @survivors.size { @survivors[id] } else { id + @reclaimed }
}

// Returns the id that has this name, among the first `node_count`.
pub fn Names.find(self, name: Int, node_count: Size) -> NodeId? {
  claim (result is not none) == (0 <= @id_of(name) < node_count)
  claim if result is some(id) { id == @id_of(name) }

  id = if name >= @survivors.size + @reclaimed {
    name - @reclaimed
  } else {
    @survivors.partition_point(other => other < name)
  }

  if id < node_count and @name(NodeId(id)) == name { NodeId(id) } else { none }
}

// Records that of `node_count` nodes, only those in `kept` remain, at their positions in it.
pub fn Names.keep_only(edit self, kept: [NodeId], node_count: Size) {
  require @survivors.size <= node_count and every id in kept { id < node_count }
  require every at in 1..kept.size { kept[at - 1] < kept[at] }

  claim @survivors.size == kept.size
  claim every id, old_id in kept { @name_of(id) == (old self).name_of(old_id) }

  // No name is given out a second time.
  claim every id: NodeId {
    id < kept.size or @name_of(id) >= (old self).name_of(node_count)
  }

  claim every name: Int {
    if (old self).id_of(name) < node_count and name >= 0 { @id_of(name) < kept.size }
  }

  claim every name: Int {
    if (old self).is_retired(name) { @is_retired(name) }
  }

  @survivors = kept.map(id => @name(id))
  @reclaimed += node_count - kept.size
}

pub spec fn Names.name_of(self, id: Int) -> Int {
  if 0 <= id < @survivors.size { @survivors[id] } else { id + @reclaimed }
}

// Returns -1 for a name that no id has.
pub spec fn Names.id_of(self, name: Int) -> Int {
  claim result < 0 or @name_of(result) == name

  if name >= @survivors.size + @reclaimed {
    name - @reclaimed
  } else {
    @survivors.find(name) else -1
  }
}

// It was given out, and its node has been reclaimed.
pub spec fn Names.is_retired(self, name: Int) -> Bool { name >= 0 and @id_of(name) < 0 }

pub proof fn Names.finds_each_name(self, id: Int) {
  require id >= 0
  claim @id_of(@name_of(id)) == id
}
