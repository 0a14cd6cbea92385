// The file tree that all connections share. A change runs on a draft, so one that fails partway
// leaves the tree as it was.
import shared_state { SharedState, Table, Visitor }
import ./protocol { Qid, directory_bit }

pub shared port Shared = SharedState<Tree>

// An id is never used twice, so it's also the path in a file's qid.
pub type NodeId = u64

pub const root: NodeId = 0

data Node { mode: u32, version: u32 = 0 }

pub type Tree { nodes: Table<NodeId, Node> = Table() }

fn Tree.visit_tables(edit self, edit visitor: Visitor) { @nodes.visit(edit visitor) }

pub fn new() -> SharedState<Tree> {
  var tree = Tree {}
  tree.nodes.put(root, Node { mode: directory_bit | 0o777 })
  shared_state.new(tree, Tree.visit_tables)
}

pub fn Tree.qid(self, id: NodeId) -> Qid {
  node = @nodes.at(id)
  Qid { kind: u8(node.mode >> 24), version: node.version, path: id }
}
