// Gives each node a name that's never changed or reused, though reclaiming moves nodes to new ids.
// A family holds a name, so one that was kept goes on working, and one that wasn't is noticed.

import ./forest { NodeId }

// Names rise with ids. Only the nodes that survived the last reclaiming need theirs written down,
// and a newer node's name is its id plus the number of nodes that were ever reclaimed.
pub type Names { survivors: List<Int> = [], reclaimed: Size = 0 }

pub fn Names.new() -> Names { Names {} }

pub fn Names.name(self, id: NodeId) -> Int {
  if id < @survivors.size { @survivors[id] } else { id + @reclaimed }
}

// Returns the id that has this name, among the first `node_count`.
pub fn Names.find(self, name: Int, node_count: Size) -> NodeId? {
  id = if name >= @survivors.size + @reclaimed {
    name - @reclaimed
  } else {
    @survivors.partition_point(other => other < name)
  }

  if id < node_count and @name(NodeId(id)) == name { NodeId(id) } else { none }
}

// Records that of `node_count` nodes, only those in `kept` remain, at their positions in it.
pub fn Names.keep_only(edit self, kept: [NodeId], node_count: Size) {
  @survivors = kept.map(id => @name(id))
  @reclaimed += node_count - kept.size
}
