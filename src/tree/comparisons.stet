// The words that claims use for what a change left alone.
part of tree

pub spec fn Tree.has_same_nodes(self, earlier: Tree) -> Bool { identical(@nodes, earlier.nodes) }

// A release changes no node. At most it frees one that was removed, and that nobody has open now.
pub spec fn Tree.is_after_release(self, earlier: Tree) -> Bool {
  every id: NodeId {
    identical(@nodes.get(id), earlier.nodes.get(id))
      or (not earlier.is_live(id) and not @nodes.has(id) and not @opens.has(id))
  }
}

spec fn Tree.differs_only_at(self, earlier: Tree, id: NodeId) -> Bool {
  @is_live(id) == earlier.is_live(id) and every other: NodeId {
    other == id or identical(@nodes.get(other), earlier.nodes.get(other))
  }
}

// Only this node and its directory have changed.
spec fn Tree.differs_only_at_and_parent(self, earlier: Tree, id: NodeId) -> Bool {
  every other: NodeId {
    other == id
      or other == earlier.nodes.get(id)?.parent
      or identical(@nodes.get(other), earlier.nodes.get(other))
  }
}

spec fn Tree.differs_in_two_nodes_at_most(self, earlier: Tree) -> Bool {
  every a: NodeId, b: NodeId, c: NodeId {
    not (a < b < c)
      or identical(@nodes.get(a), earlier.nodes.get(a))
      or identical(@nodes.get(b), earlier.nodes.get(b))
      or identical(@nodes.get(c), earlier.nodes.get(c))
  }
}

spec fn Tree.has_no_new_nodes(self, earlier: Tree) -> Bool {
  every id: NodeId { earlier.nodes.has(id) or not @nodes.has(id) }
}

// These two are about the nodes that are in both trees.
spec fn Tree.has_same_pipes(self, earlier: Tree) -> Bool {
  every id: NodeId {
    not (earlier.nodes.has(id) and @nodes.has(id)) or @pipe(id) == earlier.pipe(id)
  }
}

spec fn Tree.has_same_files(self, earlier: Tree, but: NodeId?) -> Bool {
  every id: NodeId {
    id == but
      or not (earlier.nodes.has(id) and @nodes.has(id))
      or identical(@file(id), earlier.file(id))
  }
}

spec fn Tree.keeps_writers(self, earlier: Tree, but: Opener?) -> Bool {
  every id: NodeId, opener: Opener {
    opener == but
      or not @nodes.has(id)
      or not earlier.traffic.has_writer(id, opener)
      or @traffic.has_writer(id, opener)
  }
}

spec fn Tree.keeps_seals(self, earlier: Tree) -> Bool {
  every id: NodeId {
    not @nodes.has(id)
      or ((not earlier.traffic.is_sealed(id) or @traffic.is_sealed(id))
        and (not earlier.traffic.writers_are_gone(id) or @traffic.writers_are_gone(id)))
  }
}

spec fn Tree.keeps_places(self, earlier: Tree) -> Bool {
  every line: LineId, place: Place {
    not earlier.traffic.places_in(line).has(place)
      or @traffic.places_in(line).has(place)
      or not @opens.is_open_by(line.pipe, place.client)
  }
}
