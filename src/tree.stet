// The file tree that all connections share. A change runs on a draft, so one that fails partway
// leaves the tree as it was. This file has the state and the rules of every change, and tree/ has a
// part for each job.
part tree/comparisons, tree/directories, tree/files, tree/lines, tree/opening, tree/pipes
part tree/wstat

import shared_state { SharedState, Table, Tx, Visitor }
import tasks
import ./children { Children }
import ./file_data { FileData }
import ./line { LineId, Place, Ticket }
import ./listing { Page, fill_page }
import ./node { Kind, Node, NodeId, asks_for_ending_bit, file_name, nobody, now, root }
import ./opens { ClientId, OpenFile, Opener, Opens }
import ./pipe { Pipe }
import ./protocol {
  Fid, Name, OpenMode, Qid, Refusal, Stat, StatChange, directory_bit, empty_stat_size, may_execute,
  may_write,
}
import ./traffic { Traffic }
import ./turns { Turn }

pub shared port Shared = SharedState<Tree>

pub data Quota { max_files: Size, max_bytes: Size }

pub type Tree {
  quota: Quota,
  nodes: Table<NodeId, Node> = Table(),
  names: Table<(NodeId, Text), NodeId> = Table(),  // Finds a node by its directory and its name.
  opens: Opens = Opens(),
  traffic: Traffic = Traffic(),
  next_id: NodeId = root + 1,
  next_client: ClientId = 0,
  used_bytes: Size = 0,  // The total of the nodes' lengths.
}
  // A new node never takes the place of another.
  claim every id: NodeId { id < @next_id or not @nodes.has(id) }
  claim every id: NodeId { id < @next_id or not @traffic.has_pipe(id) }
  // Only a pipe's reads and writes change what it holds.
  claim every pub method except [read_pipe, write_pipe] { @has_same_pipes(old self) }
  // A file's bytes are only changed by a write, an open or a wstat, each of which says how.
  claim every pub method except [write_file, open, write_stat] {
    @has_same_files(old self, but: none)
  }
  // Only a create adds a node, and only a remove or a close takes one away.
  claim every pub method except [create] { @has_no_new_nodes(old self) }
  claim every pub method except [remove, close, release] { (old self).has_no_new_nodes(self) }
  // A pipe keeps each writer until that handle is closed, and only ends then or by a wstat.
  claim every pub method except [close, release] { @keeps_writers(old self, but: none) }
  claim every pub method except [close, release, write_stat] {
    every id: NodeId {
      not @traffic.writers_are_gone(id) or (old @traffic).writers_are_gone(id)
    }
  }
  // The end is final, and so is the refusal of new writers.
  claim every pub method { @keeps_seals(old self) }
  // A client keeps its place in a line until it sets another, or no longer has the pipe open.
  claim every pub method except [set_place] { @keeps_places(old self) }
  // No client misses a turn that has come.
  claim every pub method { @keeps_turns(old self, but: none) }
  // A draft holds a copy of each node that's edited, and has to fit in its connection's memory.
  claim every pub method { @differs_in_two_nodes_at_most(old self) }

fn Tree.visit_tables(edit self, edit visitor: Visitor) {
  @nodes.visit_with_rows(edit visitor, Node.visit_tables)
  @names.visit(edit visitor)
  @opens.visit_tables(edit visitor)
  @traffic.visit_tables(edit visitor)
}

pub fn new(quota: Quota) -> SharedState<Tree> {
  shared_state.new(empty_tree(quota), Tree.visit_tables)
}

fn empty_tree(quota: Quota) -> Tree {
  claim every line: LineId { result.lists_turn_in(line) }

  var tree = Tree { quota }
  tree.nodes.put(root, Node {
    id: root,
    parent: root,
    name: "/",
    mode: directory_bit | 0o777,
    owner: nobody,
    group: nobody,
    modified_at: now(),
    modified_by: nobody,
    content: :directory(Children()),
  })

  tree
}

pub fn Tree.new_client(edit self) -> ClientId { replace(edit @next_client, @next_client + 1) }

// A handle that isn't open may outlast its node.
fn Tree.node(self, id: NodeId) -> read Node { @nodes.get(id) else fail Refusal.removed }

// Finds a node that's still in its directory.
fn Tree.linked_node(self, id: NodeId) -> read Node {
  node = @node(id)
  if node.is_removed { fail Refusal.removed }
  node
}

spec fn Tree.is_live(self, id: NodeId) -> Bool { @nodes.get(id)?.is_removed == false }

pub fn Tree.stat(self, id: NodeId) -> Stat { @node(id).stat() }

pub fn Tree.kind(self, id: NodeId) -> Kind { @nodes.at(id).kind() }

// Counts a change in a node's length against the quota.
fn Tree.charge(edit self, growth: Int) {
  if growth > @quota.max_bytes - @used_bytes { fail Refusal.no_space }
  @used_bytes += growth
}
