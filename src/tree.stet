// The file tree that all connections share. A change runs on a draft, so one that fails partway
// leaves the tree as it was.
part tree/files, tree/lines, tree/pipes

import shared_state { SharedState, Table, Tx, Visitor }
import tasks
import ./children { Children }
import ./file_data { FileData }
import ./line { LineId, Place, Ticket }
import ./listing { Page, fill_page }
import ./node { Kind, Node, NodeId, asks_for_ending_bit, file_name, nobody, now, root }
import ./opens { ClientId, OpenFile, Opener, Opens }
import ./pipe { Pipe }
import ./protocol {
  Fid, Name, OpenMode, Qid, Refusal, Stat, StatChange, directory_bit, empty_stat_size, may_execute,
  may_write,
}
import ./traffic { Traffic }
import ./turns { Turn }

pub shared port Shared = SharedState<Tree>

pub data Quota { max_files: Size, max_bytes: Size }

pub type Tree {
  quota: Quota,
  nodes: Table<NodeId, Node> = Table(),
  names: Table<(NodeId, Text), NodeId> = Table(),  // Finds a node by its directory and its name.
  opens: Opens = Opens(),
  traffic: Traffic = Traffic(),
  next_id: NodeId = root + 1,
  next_client: ClientId = 0,
  used_bytes: Size = 0,  // The total of the nodes' lengths.
}
  // A new node never takes the place of another.
  claim every id: NodeId { id < @next_id or not @nodes.has(id) }
  claim every id: NodeId { id < @next_id or not @traffic.has_pipe(id) }
  // Only a pipe's reads and writes change what it holds.
  claim every pub method except [read_pipe, write_pipe] { @has_same_pipes(old self) }
  // A file's bytes are only changed by a write, an open or a wstat, each of which says how.
  claim every pub method except [write_file, open, write_stat] {
    @has_same_files(old self, but: none)
  }
  // Only a create adds a node, and only a remove or a close takes one away.
  claim every pub method except [create] { @has_no_new_nodes(old self) }
  claim every pub method except [remove, close, release] { (old self).has_no_new_nodes(self) }
  // A pipe keeps each writer until that handle is closed, and only ends then or by a wstat.
  claim every pub method except [close, release] { @keeps_writers(old self, but: none) }
  claim every pub method except [close, release, write_stat] {
    every id: NodeId { not @traffic.has_ended(id) or (old @traffic).has_ended(id) }
  }
  // The end is final.
  claim every pub method {
    every id: NodeId {
      not (old @traffic).has_ended(id) or @traffic.has_ended(id) or not @nodes.has(id)
    }
  }
  // So is the refusal of new writers.
  claim every pub method {
    every id: NodeId {
      not (old @traffic).is_sealed(id) or @traffic.is_sealed(id) or not @nodes.has(id)
    }
  }
  // No client misses a turn that has come.
  claim every pub method { @keeps_turns(old self, but: none) }
  // A draft holds a copy of each node that's edited, and has to fit in its connection's memory.
  claim every pub method { @differs_in_two_nodes_at_most(old self) }

spec fn Tree.differs_in_two_nodes_at_most(self, earlier: Tree) -> Bool {
  every a: NodeId, b: NodeId, c: NodeId {
    not (a < b < c)
      or identical(@nodes.get(a), earlier.nodes.get(a))
      or identical(@nodes.get(b), earlier.nodes.get(b))
      or identical(@nodes.get(c), earlier.nodes.get(c))
  }
}

// Only this node and its directory have changed.
spec fn Tree.differs_only_at_and_parent(self, earlier: Tree, id: NodeId) -> Bool {
  every other: NodeId {
    other == id
      or other == earlier.nodes.get(id)?.parent
      or identical(@nodes.get(other), earlier.nodes.get(other))
  }
}

spec fn Tree.has_no_new_nodes(self, earlier: Tree) -> Bool {
  every id: NodeId { earlier.nodes.has(id) or not @nodes.has(id) }
}

// These two are about the nodes that are in both trees.
spec fn Tree.has_same_pipes(self, earlier: Tree) -> Bool {
  every id: NodeId {
    not (earlier.nodes.has(id) and @nodes.has(id)) or @pipe(id) == earlier.pipe(id)
  }
}

spec fn Tree.has_same_files(self, earlier: Tree, but: NodeId?) -> Bool {
  every id: NodeId {
    id == but
      or not (earlier.nodes.has(id) and @nodes.has(id))
      or identical(@file(id), earlier.file(id))
  }
}

spec fn Tree.keeps_writers(self, earlier: Tree, but: Opener?) -> Bool {
  every id: NodeId, opener: Opener {
    opener == but
      or not @nodes.has(id)
      or not earlier.traffic.has_writer(id, opener)
      or @traffic.has_writer(id, opener)
  }
}

fn Tree.visit_tables(edit self, edit visitor: Visitor) {
  @nodes.visit_with_rows(edit visitor, Node.visit_tables)
  @names.visit(edit visitor)
  @opens.visit_tables(edit visitor)
  @traffic.visit_tables(edit visitor)
}

pub fn new(quota: Quota) -> SharedState<Tree> {
  shared_state.new(empty_tree(quota), Tree.visit_tables)
}

fn empty_tree(quota: Quota) -> Tree {
  claim every line: LineId { result.lists_turn_in(line) }

  var tree = Tree { quota }
  tree.nodes.put(root, Node {
    id: root,
    parent: root,
    name: "/",
    mode: directory_bit | 0o777,
    owner: nobody,
    group: nobody,
    modified_at: now(),
    modified_by: nobody,
    content: :directory(Children()),
  })

  tree
}

pub fn Tree.new_client(edit self) -> ClientId { replace(edit @next_client, @next_client + 1) }

// A handle that isn't open may outlast its node.
fn Tree.node(self, id: NodeId) -> read Node { @nodes.get(id) else fail Refusal.removed }

// Finds a node that's still in its directory.
fn Tree.linked_node(self, id: NodeId) -> read Node {
  node = @node(id)
  if node.is_removed { fail Refusal.removed }
  node
}

pub fn Tree.stat(self, id: NodeId) -> Stat { @node(id).stat() }

pub fn Tree.kind(self, id: NodeId) -> Kind { @nodes.at(id).kind() }

// Returns a qid for each name, as far as the walk gets. It fails only if the first name does.
pub fn Tree.walk(self, start: NodeId, names: [Text], user: Str) -> List<Qid> {
  // A walk is reported as whole just when no step fails, and each qid is from a step of its own.
  claim if succeeds { result.size <= names.size }
  claim (succeeds and result.size == names.size) == (Tree.step never failed)
  claim if succeeds { Tree.step.calls.size == min(result.size + 1, names.size) }

  var qids = List<Qid>(), at = start
  for name in names {
    qid = @step(at, name, user) catch refusal {
      if qids.is_empty() { fail refusal }
      break
    }

    qids.push(qid)
    at = qid.path
  }

  qids
}

fn Tree.step(self, from: NodeId, name: Text, user: Str) -> Qid {
  directory = @linked_node(from)
  directory.check_directory(user, may_execute)
  id = if name == ".." {
    directory.parent
  } else {
    @names.get((from, name)) else fail Refusal.not_found
  }

  @node(id).qid()
}

// Creates a file and opens it. Its own permissions don't limit how it's opened this time.
pub fn Tree.create(
  edit self,
  parent_id: NodeId,
  name: Text,
  mode: u32,
  how: OpenMode,
  opener: Opener,
  user: Name,
) -> Qid {
  // A new file or pipe is empty.
  claim if succeeds {
    not (old @nodes).has(result.path) and @nodes.get(result.path)?.length() == 0
  }

  claim if succeeds { @counts_writer(result.path, how, opener) }

  parent = @linked_node(parent_id)
  parent.check_directory(user, may_write)
  child = parent.new_child(@next_id, file_name(name), mode, user)
  child.check_open_mode(how)
  if @names.has((parent_id, name)) { fail Refusal.exists }
  if @nodes.size() > @quota.max_files { fail Refusal.no_space }  // The root isn't counted.

  @next_id += 1
  @nodes.put(child.id, child)
  @names.put((parent_id, name), child.id)
  @nodes.at_to_edit(parent_id).add_child(child.id, user)
  if child.kind() is :pipe { @traffic.add_pipe(child.id) }
  @add_open(child.id, how, opener, user)
  child.qid()
}

pub fn Tree.open(edit self, id: NodeId, how: OpenMode, opener: Opener, user: Name) -> Qid {
  // It empties a file just when it's asked to, and the file isn't append-only.
  spec empties = how.truncates and (old @nodes).get(id)?.is_append_only() == false
  claim if succeeds {
    @is_after_resize(old self, id, if empties { 0 } else { none })
  }

  claim if succeeds { @counts_writer(id, how, opener) }

  // A sealed pipe gets no new writer.
  claim if (old self).pipe(id) is not none and (old @traffic).is_sealed(id) {
    fails or how.access is :read_only | :execute
  }

  node = @linked_node(id)
  node.check_open_mode(how)
  node.check_permission(user, how.access.permissions)
  if node.is_exclusive() and @opens.has(id) { fail Refusal.in_use }
  if how.removes_on_close { @check_may_unlink(node, user) }
  if how.truncates {
    node.check_permission(user, may_write)
    if node.kind() is :file and not node.is_append_only() { @resize(id, 0, user) }
  }

  @add_open(id, how, opener, user)
  @node(id).qid()
}

fn Tree.add_open(edit self, id: NodeId, how: OpenMode, opener: Opener, user: Name) {
  if @kind(id) is :pipe {
    if how.access.can_write { @traffic.add_writer(id, opener) }
    @traffic.add_client(opener.client)
  }

  @opens.add(opener, OpenFile { node: id, user, removes_on_close: how.removes_on_close })
}

// Does nothing if the handle isn't open.
pub fn Tree.close(edit self, edit tx: Tx, opener: Opener) {
  claim @keeps_writers(old self, but: opener)

  file = @opens.get(opener) else return
  if file.removes_on_close and not @nodes.at(file.node).is_removed {
    @unlink(edit tx, file.node, file.user)
  }

  @release(edit tx, opener)
}

// A release changes no node. At most it frees one that was removed, and that nobody has open now.
pub spec fn Tree.is_after_release(self, earlier: Tree) -> Bool {
  every id: NodeId {
    identical(@nodes.get(id), earlier.nodes.get(id))
      or (not earlier.is_live(id) and not @nodes.has(id) and not @opens.has(id))
  }
}

// Closes a handle without removing its file, however it was opened.
pub fn Tree.release(edit self, edit tx: Tx, opener: Opener) {
  claim @is_after_release(old self)
  claim every id: NodeId {
    id == (old @opens).get(opener)?.node or identical(@nodes.get(id), (old @nodes).get(id))
  }

  claim @keeps_writers(old self, but: opener)

  file = @opens.remove(opener) else return
  prove (old @opens).get(opener)?.node == file.node
  if @kind(file.node) is :pipe { @leave_pipe(edit tx, file.node, opener) }
  if @nodes.at(file.node).is_removed { @free_if_closed(file.node) }
  if not @opens.has_client(opener.client) { @traffic.forget_client(opener.client) }
}

pub fn Tree.open_fids(self, client: ClientId) -> List<Fid> { @opens.fids_of(client) }

pub fn Tree.remove(edit self, edit tx: Tx, id: NodeId, opener: Opener, user: Name) {
  node = @linked_node(id)

  // A handle that removes its file on close was given the right to do so when it was opened.
  if @opens.get(opener)?.removes_on_close != true { @check_may_unlink(node, user) }
  if node.content is :directory(children) and not children.is_empty() { fail Refusal.not_empty }
  @unlink(edit tx, id, user)
}

fn Tree.check_may_unlink(self, node: Node, user: Str) {
  if node.id == root { fail Refusal.denied }
  @nodes.at(node.parent).check_permission(user, may_write)
}

fn Tree.unlink(edit self, edit tx: Tx, id: NodeId, user: Name) {
  claim @has_no_new_nodes(old self)
    and @has_same_pipes(old self)
    and @has_same_files(old self, but: none)
  claim @differs_only_at_and_parent(old self, id)
  claim @keeps_turns(old self, but: none)
  claim @keeps_writers(old self, but: none)
  claim every pipe: NodeId {
    not @nodes.has(pipe)
      or (@traffic.has_ended(pipe) == (old @traffic).has_ended(pipe)
        and @traffic.is_sealed(pipe) == (old @traffic).is_sealed(pipe))
  }

  edit node = @nodes.at_to_edit(id)
  node.is_removed = true
  parent = node.parent
  @names.remove((parent, node.name))
  @nodes.at_to_edit(parent).remove_child(id, user)
  if @kind(id) is :pipe { @update_turns(edit tx, id) }
  @free_if_closed(id)
}

fn Tree.free_if_closed(edit self, id: NodeId) {
  claim @keeps_turns(old self, but: none)

  if @opens.has(id) { return }
  @used_bytes -= @nodes.at(id).length()
  if @kind(id) is :pipe { @traffic.forget_pipe(id) }
  @nodes.remove(id)
}

// If any part is refused, the draft is dropped, and so none of them happens.
pub fn Tree.write_stat(edit self, edit tx: Tx, id: NodeId, change: StatChange, user: Name) {
  claim if succeeds { @is_after_resize(old self, id, change.length) }
  claim @differs_only_at_and_parent(old self, id)

  // It seals a pipe just when it adds the ending bit to it. So one that's refused seals none.
  spec adds_ending_bit =
    asks_for_ending_bit(change) and (old @nodes).get(id)?.ends_with_writers() == false
  claim if succeeds and adds_ending_bit {
    @pipe(id) is not none and @traffic.is_after_seal(old @traffic, id)
  } else {
    identical(@traffic, old @traffic)
  }

  seen = @stat(id)
  ends_pipe = @nodes.at(id).is_asked_to_end(change)
  if change.name is some(name) and name != seen.name { @rename(id, file_name(name), user) }
  if change.length is some(length) and length != seen.length {
    @node(id).check_may_resize(user)
    @resize(id, Size.of(length) else fail Refusal.no_space, user)
  }

  @nodes.at_to_edit(id).set_attributes(change, seen, user)
  if ends_pipe {
    @traffic.seal(id)
    @update_turns(edit tx, id)
  }
}

fn Tree.rename(edit self, id: NodeId, name: Name, user: Name) {
  claim @has_no_new_nodes(old self)
    and @has_same_pipes(old self)
    and @has_same_files(old self, but: none)
  claim (old self).has_no_new_nodes(self)
  claim @differs_only_at_and_parent(old self, id)
  claim @nodes.get(id)?.mode == (old @nodes).get(id)?.mode

  node = @linked_node(id)
  parent = node.parent
  @check_may_unlink(node, user)
  if @names.has((parent, name)) { fail Refusal.exists }
  @names.remove((parent, node.name))
  @names.put((parent, name), id)
  @nodes.at_to_edit(id).name = name
  @nodes.at_to_edit(parent).mark_modified(user)
}

// Returns the entries that come after `last_id`, as far as they fit in `count` bytes.
pub fn Tree.read_directory(self, id: NodeId, last_id: NodeId, count: Size) -> Page {
  :directory(children) = @nodes.at(id).content else panic("only a directory is listed")
  ids = children.after(last_id, count / empty_stat_size + 1)  // That many are too many to fit.
  fill_page(ids.map(child => @nodes.at(child).stat()), count)
}

spec fn Tree.is_live(self, id: NodeId) -> Bool { @nodes.get(id)?.is_removed == false }

spec fn Tree.differs_only_at(self, earlier: Tree, id: NodeId) -> Bool {
  @is_live(id) == earlier.is_live(id) and every other: NodeId {
    other == id or identical(@nodes.get(other), earlier.nodes.get(other))
  }
}

pub spec fn Tree.has_same_nodes(self, earlier: Tree) -> Bool { identical(@nodes, earlier.nodes) }

// Counts a change in a node's length against the quota.
fn Tree.charge(edit self, growth: Int) {
  if growth > @quota.max_bytes - @used_bytes { fail Refusal.no_space }
  @used_bytes += growth
}
