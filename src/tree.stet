// The file tree that all connections share. A change runs on a draft, so one that fails partway
// leaves the tree as it was.
import shared_state { SharedState, Table, Tx, Visitor }
import tasks
import ./children { Children }
import ./file_data { FileData }
import ./line { LineId, Place, Ticket }
import ./listing { Page, fill_page }
import ./node { Kind, Node, NodeId, asks_for_ending_bit, file_name, nobody, now, root }
import ./opens { ClientId, OpenFile, Opener, Opens }
import ./pipe { Pipe }
import ./protocol {
  Fid, Name, OpenMode, Qid, Refusal, Stat, StatChange, directory_bit, empty_stat_size, may_execute,
  may_write,
}
import ./traffic { Traffic }
import ./turns { Turn }

pub shared port Shared = SharedState<Tree>

const turn_came = tasks.Notify.new()

// This wakes a client when it's first in a line whose pipe is ready.
pub fn turn_came_for(client: ClientId) -> tasks.Notify { turn_came.derive(client) }

pub data Quota { max_files: Size, max_bytes: Size }

pub type Tree {
  quota: Quota,
  nodes: Table<NodeId, Node> = Table(),
  names: Table<(NodeId, Text), NodeId> = Table(),  // Finds a node by its directory and its name.
  opens: Opens = Opens(),
  traffic: Traffic = Traffic(),
  next_id: NodeId = root + 1,
  next_client: ClientId = 0,
  used_bytes: Size = 0,  // The total of the nodes' lengths.
}
  // A new node never takes the place of another.
  claim every id: NodeId { id < @next_id or not @nodes.has(id) }
  claim every id: NodeId { id < @next_id or not @traffic.has_pipe(id) }
  // Only a pipe's reads and writes change what it holds.
  claim every pub method except [read_pipe, write_pipe] { @has_same_pipes(old self) }
  // A file's bytes are only changed by a write, an open or a wstat, each of which says how.
  claim every pub method except [write_file, open, write_stat] {
    @has_same_files(old self, but: none)
  }
  // Only a create adds a node, and only a remove or a close takes one away.
  claim every pub method except [create] { @has_no_new_nodes(old self) }
  claim every pub method except [remove, close, release] { (old self).has_no_new_nodes(self) }
  // A pipe keeps each writer until that handle is closed, and only ends then or by a wstat.
  claim every pub method except [close, release] { @keeps_writers(old self, but: none) }
  claim every pub method except [close, release, write_stat] {
    every id: NodeId { not @traffic.has_ended(id) or (old @traffic).has_ended(id) }
  }
  // The end is final.
  claim every pub method {
    every id: NodeId {
      not (old @traffic).has_ended(id) or @traffic.has_ended(id) or not @nodes.has(id)
    }
  }
  // So is the refusal of new writers.
  claim every pub method {
    every id: NodeId {
      not (old @traffic).is_sealed(id) or @traffic.is_sealed(id) or not @nodes.has(id)
    }
  }
  // No client misses a turn that has come.
  claim every pub method { @keeps_turns(old self, but: none) }
  // A draft holds a copy of each node that's edited, and has to fit in its connection's memory.
  claim every pub method { @differs_in_two_nodes_at_most(old self) }

spec fn Tree.differs_in_two_nodes_at_most(self, earlier: Tree) -> Bool {
  every a: NodeId, b: NodeId, c: NodeId {
    not (a < b < c)
      or identical(@nodes.get(a), earlier.nodes.get(a))
      or identical(@nodes.get(b), earlier.nodes.get(b))
      or identical(@nodes.get(c), earlier.nodes.get(c))
  }
}

// Only this node and its directory have changed.
spec fn Tree.differs_only_at_and_parent(self, earlier: Tree, id: NodeId) -> Bool {
  every other: NodeId {
    other == id
      or other == earlier.nodes.get(id)?.parent
      or identical(@nodes.get(other), earlier.nodes.get(other))
  }
}

spec fn Tree.has_no_new_nodes(self, earlier: Tree) -> Bool {
  every id: NodeId { earlier.nodes.has(id) or not @nodes.has(id) }
}

// These two are about the nodes that are in both trees.
spec fn Tree.has_same_pipes(self, earlier: Tree) -> Bool {
  every id: NodeId {
    not (earlier.nodes.has(id) and @nodes.has(id)) or @pipe(id) == earlier.pipe(id)
  }
}

spec fn Tree.has_same_files(self, earlier: Tree, but: NodeId?) -> Bool {
  every id: NodeId {
    id == but
      or not (earlier.nodes.has(id) and @nodes.has(id))
      or identical(@file(id), earlier.file(id))
  }
}

spec fn Tree.keeps_writers(self, earlier: Tree, but: Opener?) -> Bool {
  every id: NodeId, opener: Opener {
    opener == but
      or not @nodes.has(id)
      or not earlier.traffic.has_writer(id, opener)
      or @traffic.has_writer(id, opener)
  }
}

// A handle that's opened to write a pipe counts as one of its writers.
spec fn Tree.counts_writer(self, id: NodeId, how: OpenMode, opener: Opener) -> Bool {
  how.access is :read_only | :execute or @pipe(id) is none or @traffic.has_writer(id, opener)
}

fn Tree.visit_tables(edit self, edit visitor: Visitor) {
  @nodes.visit_with_rows(edit visitor, Node.visit_tables)
  @names.visit(edit visitor)
  @opens.visit_tables(edit visitor)
  @traffic.visit_tables(edit visitor)
}

pub fn new(quota: Quota) -> SharedState<Tree> {
  shared_state.new(empty_tree(quota), Tree.visit_tables)
}

fn empty_tree(quota: Quota) -> Tree {
  claim every line: LineId { result.lists_turn_in(line) }

  var tree = Tree { quota }
  tree.nodes.put(root, Node {
    id: root,
    parent: root,
    name: "/",
    mode: directory_bit | 0o777,
    owner: nobody,
    group: nobody,
    modified_at: now(),
    modified_by: nobody,
    content: :directory(Children()),
  })

  tree
}

pub fn Tree.new_client(edit self) -> ClientId { replace(edit @next_client, @next_client + 1) }

// A handle that isn't open may outlast its node.
fn Tree.node(self, id: NodeId) -> read Node { @nodes.get(id) else fail Refusal.removed }

// Finds a node that's still in its directory.
fn Tree.linked_node(self, id: NodeId) -> read Node {
  node = @node(id)
  if node.is_removed { fail Refusal.removed }
  node
}

pub fn Tree.stat(self, id: NodeId) -> Stat { @node(id).stat() }

pub fn Tree.kind(self, id: NodeId) -> Kind { @nodes.at(id).kind() }

// Returns a qid for each name, as far as the walk gets. It fails only if the first name does.
pub fn Tree.walk(self, start: NodeId, names: [Text], user: Str) -> List<Qid> {
  // A walk is reported as whole just when no step fails, and each qid is from a step of its own.
  claim if succeeds { result.size <= names.size }
  claim (succeeds and result.size == names.size) == (Tree.step never failed)
  claim if succeeds { Tree.step.calls.size == min(result.size + 1, names.size) }

  var qids = List<Qid>(), at = start
  for name in names {
    qid = @step(at, name, user) catch refusal {
      if qids.is_empty() { fail refusal }
      break
    }

    qids.push(qid)
    at = qid.path
  }

  qids
}

fn Tree.step(self, from: NodeId, name: Text, user: Str) -> Qid {
  directory = @linked_node(from)
  directory.check_directory(user, may_execute)
  id = if name == ".." {
    directory.parent
  } else {
    @names.get((from, name)) else fail Refusal.not_found
  }

  @node(id).qid()
}

// Creates a file and opens it. Its own permissions don't limit how it's opened this time.
pub fn Tree.create(
  edit self,
  parent_id: NodeId,
  name: Text,
  mode: u32,
  how: OpenMode,
  opener: Opener,
  user: Name,
) -> Qid {
  // A new file or pipe is empty.
  claim if succeeds {
    not (old @nodes).has(result.path) and @nodes.get(result.path)?.length() == 0
  }

  claim if succeeds { @counts_writer(result.path, how, opener) }

  parent = @linked_node(parent_id)
  parent.check_directory(user, may_write)
  child = parent.new_child(@next_id, file_name(name), mode, user)
  child.check_open_mode(how)
  if @names.has((parent_id, name)) { fail Refusal.exists }
  if @nodes.size() > @quota.max_files { fail Refusal.no_space }  // The root isn't counted.

  @next_id += 1
  @nodes.put(child.id, child)
  @names.put((parent_id, name), child.id)
  @nodes.at_to_edit(parent_id).add_child(child.id, user)
  if child.kind() is :pipe { @traffic.add_pipe(child.id) }
  @add_open(child.id, how, opener, user)
  child.qid()
}

pub fn Tree.open(edit self, id: NodeId, how: OpenMode, opener: Opener, user: Name) -> Qid {
  // It empties a file just when it's asked to, and the file isn't append-only.
  spec empties = how.truncates and (old @nodes).get(id)?.is_append_only() == false
  claim if succeeds {
    @is_after_resize(old self, id, if empties { 0 } else { none })
  }

  claim if succeeds { @counts_writer(id, how, opener) }

  // A sealed pipe gets no new writer.
  claim if (old self).pipe(id) is not none and (old @traffic).is_sealed(id) {
    fails or how.access is :read_only | :execute
  }

  node = @linked_node(id)
  node.check_open_mode(how)
  node.check_permission(user, how.access.permissions)
  if node.is_exclusive() and @opens.has(id) { fail Refusal.in_use }
  if how.removes_on_close { @check_may_unlink(node, user) }
  if how.truncates {
    node.check_permission(user, may_write)
    if node.kind() is :file and not node.is_append_only() { @resize(id, 0, user) }
  }

  @add_open(id, how, opener, user)
  @node(id).qid()
}

fn Tree.add_open(edit self, id: NodeId, how: OpenMode, opener: Opener, user: Name) {
  if @kind(id) is :pipe {
    if how.access.can_write { @traffic.add_writer(id, opener) }
    @traffic.add_client(opener.client)
  }

  @opens.add(opener, OpenFile { node: id, user, removes_on_close: how.removes_on_close })
}

// Does nothing if the handle isn't open.
pub fn Tree.close(edit self, edit tx: Tx, opener: Opener) {
  claim @keeps_writers(old self, but: opener)

  file = @opens.get(opener) else return
  if file.removes_on_close and not @nodes.at(file.node).is_removed {
    @unlink(edit tx, file.node, file.user)
  }

  @release(edit tx, opener)
}

// A release changes no node. At most it frees one that was removed, and that nobody has open now.
pub spec fn Tree.is_after_release(self, earlier: Tree) -> Bool {
  every id: NodeId {
    identical(@nodes.get(id), earlier.nodes.get(id))
      or (not earlier.is_live(id) and not @nodes.has(id) and not @opens.has(id))
  }
}

// Closes a handle without removing its file, however it was opened.
pub fn Tree.release(edit self, edit tx: Tx, opener: Opener) {
  claim @is_after_release(old self)
  claim every id: NodeId {
    id == (old @opens).get(opener)?.node or identical(@nodes.get(id), (old @nodes).get(id))
  }

  claim @keeps_writers(old self, but: opener)

  file = @opens.remove(opener) else return
  prove (old @opens).get(opener)?.node == file.node
  if @kind(file.node) is :pipe { @leave_pipe(edit tx, file.node, opener) }
  if @nodes.at(file.node).is_removed { @free_if_closed(file.node) }
  if not @opens.has_client(opener.client) { @traffic.forget_client(opener.client) }
}

// A client's places go with its last handle, so none is left behind however its connection ends.
fn Tree.leave_pipe(edit self, edit tx: Tx, id: NodeId, opener: Opener) {
  claim @updates_turns_at(old self, id)

  @traffic.remove_writer(id, opener, seals_if_last: @nodes.at(id).ends_with_writers())
  if @opens.is_open_by(id, opener.client) {
    @update_turns(edit tx, id)
  } else {
    @set_places(edit tx, id, opener.client, none, none)
  }
}

pub fn Tree.open_fids(self, client: ClientId) -> List<Fid> { @opens.fids_of(client) }

pub fn Tree.remove(edit self, edit tx: Tx, id: NodeId, opener: Opener, user: Name) {
  node = @linked_node(id)

  // A handle that removes its file on close was given the right to do so when it was opened.
  if @opens.get(opener)?.removes_on_close != true { @check_may_unlink(node, user) }
  if node.content is :directory(children) and not children.is_empty() { fail Refusal.not_empty }
  @unlink(edit tx, id, user)
}

fn Tree.check_may_unlink(self, node: Node, user: Str) {
  if node.id == root { fail Refusal.denied }
  @nodes.at(node.parent).check_permission(user, may_write)
}

fn Tree.unlink(edit self, edit tx: Tx, id: NodeId, user: Name) {
  claim @has_no_new_nodes(old self)
    and @has_same_pipes(old self)
    and @has_same_files(old self, but: none)
  claim @differs_only_at_and_parent(old self, id)
  claim @keeps_turns(old self, but: none)
  claim @keeps_writers(old self, but: none)
  claim every pipe: NodeId {
    not @nodes.has(pipe)
      or (@traffic.has_ended(pipe) == (old @traffic).has_ended(pipe)
        and @traffic.is_sealed(pipe) == (old @traffic).is_sealed(pipe))
  }

  edit node = @nodes.at_to_edit(id)
  node.is_removed = true
  parent = node.parent
  @names.remove((parent, node.name))
  @nodes.at_to_edit(parent).remove_child(id, user)
  if @kind(id) is :pipe { @update_turns(edit tx, id) }
  @free_if_closed(id)
}

fn Tree.free_if_closed(edit self, id: NodeId) {
  claim @keeps_turns(old self, but: none)

  if @opens.has(id) { return }
  @used_bytes -= @nodes.at(id).length()
  if @kind(id) is :pipe { @traffic.forget_pipe(id) }
  @nodes.remove(id)
}

// If any part is refused, the draft is dropped, and so none of them happens.
pub fn Tree.write_stat(edit self, edit tx: Tx, id: NodeId, change: StatChange, user: Name) {
  claim if succeeds { @is_after_resize(old self, id, change.length) }
  claim @differs_only_at_and_parent(old self, id)

  // It seals a pipe just when it adds the ending bit to it. So one that's refused seals none.
  spec adds_ending_bit =
    asks_for_ending_bit(change) and (old @nodes).get(id)?.ends_with_writers() == false
  claim if succeeds and adds_ending_bit {
    @pipe(id) is not none and @traffic.is_after_seal(old @traffic, id)
  } else {
    identical(@traffic, old @traffic)
  }

  seen = @stat(id)
  ends_pipe = @nodes.at(id).is_asked_to_end(change)
  if change.name is some(name) and name != seen.name { @rename(id, file_name(name), user) }
  if change.length is some(length) and length != seen.length {
    @node(id).check_may_resize(user)
    @resize(id, Size.of(length) else fail Refusal.no_space, user)
  }

  @nodes.at_to_edit(id).set_attributes(change, seen, user)
  if ends_pipe {
    @traffic.seal(id)
    @update_turns(edit tx, id)
  }
}

fn Tree.rename(edit self, id: NodeId, name: Name, user: Name) {
  claim @has_no_new_nodes(old self)
    and @has_same_pipes(old self)
    and @has_same_files(old self, but: none)
  claim (old self).has_no_new_nodes(self)
  claim @differs_only_at_and_parent(old self, id)
  claim @nodes.get(id)?.mode == (old @nodes).get(id)?.mode

  node = @linked_node(id)
  parent = node.parent
  @check_may_unlink(node, user)
  if @names.has((parent, name)) { fail Refusal.exists }
  @names.remove((parent, node.name))
  @names.put((parent, name), id)
  @nodes.at_to_edit(id).name = name
  @nodes.at_to_edit(parent).mark_modified(user)
}

// Returns the entries that come after `last_id`, as far as they fit in `count` bytes.
pub fn Tree.read_directory(self, id: NodeId, last_id: NodeId, count: Size) -> Page {
  :directory(children) = @nodes.at(id).content else panic("only a directory is listed")
  ids = children.after(last_id, count / empty_stat_size + 1)  // That many are too many to fit.
  fill_page(ids.map(child => @nodes.at(child).stat()), count)
}

// A plain file's bytes, or none if there's no such file.
spec fn Tree.file(self, id: NodeId) -> FileData? {
  if @nodes.get(id)?.content is some(:file(file)) { file } else { none }
}

pub spec fn Tree.reads_as(self, id: NodeId, offset: u64, count: Size, bytes: [u8]) -> Bool {
  @file(id) is some(file) and file.reads_as(offset, count, bytes)
}

// A write goes at its offset, or at the end of an append-only file.
spec fn Tree.write_start(self, id: NodeId, offset: u64) -> Int {
  if @nodes.get(id)?.is_append_only() == true and @file(id) is some(file) {
    file.size
  } else {
    offset
  }
}

pub spec fn Tree.is_after_file_write(
  self,
  earlier: Tree,
  id: NodeId,
  offset: u64,
  bytes: [u8],
) -> Bool {
  earlier.file(id) is some(was)
    and @file(id) is some(file)
    and file.is_after_write(was, earlier.write_start(id, offset), bytes)
    and @differs_only_at(earlier, id)
}

// No file's bytes have changed, except that this one has been cut or padded to `length`, if given.
spec fn Tree.is_after_resize(self, earlier: Tree, id: NodeId, length: u64?) -> Bool {
  if length is some(size) and earlier.file(id) is some(was) {
    @file(id) is some(file)
      and file.is_after_resize(was, size)
      and @has_same_files(earlier, but: id)
  } else {
    @has_same_files(earlier, but: none)
  }
}

pub fn Tree.read_file(self, id: NodeId, offset: u64, count: Size) -> List<u8> {
  claim @reads_as(id, offset, count, result)

  :file(file) = @nodes.at(id).content else panic("only a plain file is read at an offset")
  file.read(offset, count)
}

pub fn Tree.write_file(edit self, id: NodeId, offset: u64, bytes: [u8], user: Name) {
  claim if succeeds { @is_after_file_write(old self, id, offset, bytes) }

  // It's only refused for lack of room.
  spec end = (old self).write_start(id, offset) + bytes.size
  claim if fails and (old self).file(id) is some(was) {
    max(end, old @used_bytes + max(end - was.size, 0)) > old @quota.max_bytes
  }

  edit node = @nodes.at_to_edit(id)
  length_before = node.length()
  start = if node.is_append_only() { u64(length_before) } else { offset }
  if start > @quota.max_bytes - bytes.size { fail Refusal.no_space }
  :file(file) = edit node.content else panic("only a plain file is written at an offset")
  file.write(Size(start), bytes)
  node.mark_modified(user)
  @charge(node.length() - length_before)
}

spec fn Tree.is_live(self, id: NodeId) -> Bool { @nodes.get(id)?.is_removed == false }

// What a pipe holds, or none if there's no such pipe.
spec fn Tree.pipe(self, id: NodeId) -> Pipe? {
  if @nodes.get(id)?.content is some(:pipe(pipe)) { pipe } else { none }
}

spec fn Tree.differs_only_at(self, earlier: Tree, id: NodeId) -> Bool {
  @is_live(id) == earlier.is_live(id) and every other: NodeId {
    other == id or identical(@nodes.get(other), earlier.nodes.get(other))
  }
}

// A read returns the oldest bytes, and the pipe keeps the rest. It waits just when the pipe is
// empty and hasn't ended, and so it's only empty at the pipe's end.
pub spec fn Tree.is_after_pipe_read(
  self,
  earlier: Tree,
  id: NodeId,
  count: Size,
  taken: [u8]?,
) -> Bool {
  earlier.pipe(id) is some(was)
    and @pipe(id) is some(pipe)
    and (if taken is some(bytes) { pipe.is_after_read(was, count, bytes) } else { pipe == was })
    and (taken is none) == (was.unread.is_empty() and not earlier.has_ended(id))
    and @differs_only_at(earlier, id)
}

// A write puts all of its bytes behind those that the pipe held.
pub spec fn Tree.is_after_pipe_write(self, earlier: Tree, id: NodeId, bytes: [u8]) -> Bool {
  earlier.pipe(id) is some(was)
    and @pipe(id) is some(pipe)
    and pipe.is_after_write(was, bytes)
    and @differs_only_at(earlier, id)
}

spec fn Tree.has_ended(self, id: NodeId) -> Bool { not @is_live(id) or @traffic.has_ended(id) }

pub spec fn Tree.is_drained(self, id: NodeId) -> Bool {
  @has_ended(id) and @pipe(id) is some(pipe) and pipe.unread.is_empty()
}

// A pipe that has ended is ready for any call.
spec fn Tree.is_ready(self, line: LineId) -> Bool {
  @pipe(line.pipe)?.unread is some(held)
    and (@has_ended(line.pipe)
      or if line.direction is :reading { held.size > 0 } else { held.size < 65_536 })
}

pub fn Tree.is_pipe_ready(self, line: LineId) -> Bool {
  claim @pipe(line.pipe) is not none and result == @is_ready(line)

  node = @nodes.at(line.pipe)
  :pipe(pipe) = node.content else panic("only a call on a pipe waits")
  node.is_removed or pipe.is_ready(line.direction) or @traffic.has_ended(line.pipe)
}

pub spec fn Tree.has_same_nodes(self, earlier: Tree) -> Bool { identical(@nodes, earlier.nodes) }

// Records the tickets of a client's oldest waiting read and write of a pipe.
pub fn Tree.set_places(
  edit self,
  edit tx: Tx,
  id: NodeId,
  client: ClientId,
  to_read: Ticket?,
  to_write: Ticket?,
) {
  claim @updates_turns_at(old self, id)

  @traffic.set_place(LineId { pipe: id, direction: :reading }, client, to_read)
  @traffic.set_place(LineId { pipe: id, direction: :writing }, client, to_write)
  @update_turns(edit tx, id)
}

pub fn Tree.pipes_awaited_by(self, client: ClientId) -> Set<NodeId> {
  open_nodes = @open_fids(client).filter_map(fid => @opens.get(Opener { client, fid })?.node)
  Set.of(open_nodes.filter(id => @traffic.is_awaited_by(id, client)))
}

// Returns whether the pipe is ready, and no other client is ahead in line.
pub fn Tree.is_turn_of(self, client: ClientId, line: LineId) -> Bool {
  claim if result {
    @is_pipe_ready(line) and @traffic.line(line).has_nobody_ahead_of(client)
  }

  claim result
    or not @is_pipe_ready(line)
    or @traffic.line(line).places.any(place => place.client != client)

  @is_pipe_ready(line) and (@traffic.line(line).first()?.client else client) == client
}

// This has to follow every change in a pipe's lines, or in whether it's ready.
fn Tree.update_turns(edit self, edit tx: Tx, id: NodeId) {
  claim @updates_turns_at(old self, id)

  @update_turn(edit tx, LineId { pipe: id, direction: :reading })
  @update_turn(edit tx, LineId { pipe: id, direction: :writing })
}

fn Tree.update_turn(edit self, edit tx: Tx, line: LineId) {
  claim @lists_turn_in(line) and @keeps_turns(old self, but: none)

  first = @traffic.line(line).first() else return
  has_come = @is_pipe_ready(line)
  @traffic.set_turn(line, first, has_come)
  if has_come { tx.wake_all(turn_came_for(first.client)) }
}

// The place that's first in a line, if its pipe is ready for it.
spec fn Tree.next_served(self, line: LineId) -> Place? {
  if @is_ready(line) { @traffic.places_in(line).first() } else { none }
}

spec fn Tree.lists_turn_in(self, line: LineId) -> Bool {
  opaque
  @next_served(line) is not some(place)
    or @traffic.turns_of(place.client).has(Turn { ticket: place.ticket, line })
}

spec fn Tree.keeps_turns(self, earlier: Tree, but: NodeId?) -> Bool {
  every line: LineId {
    line.pipe == but or not earlier.lists_turn_in(line) or @lists_turn_in(line)
  }
}

spec fn Tree.updates_turns_at(self, earlier: Tree, id: NodeId) -> Bool {
  @keeps_turns(earlier, but: id) and every line: LineId { line.pipe != id or @lists_turn_in(line) }
}

pub fn Tree.find_turn(self, client: ClientId) -> Turn? {
  claim if result is some(turn) { @is_turn_of(client, turn.line) }

  // It finds the oldest of the client's turns, so the calls that have to wait hold up no other.
  claim every line: LineId {
    if @lists_turn_in(line) and @next_served(line) is some(place) and place.client == client {
      result is some(turn) and turn.ticket <= place.ticket
    }
  }

  turns = @traffic.turns_of(client)
  turns.first_where(turn => @is_turn_of(client, turn.line))
}

// Returns none if the read has to wait.
pub fn Tree.read_pipe(edit self, edit tx: Tx, id: NodeId, count: Size) -> List<u8>? {
  claim if succeeds { @is_after_pipe_read(old self, id, count, result) }
  claim fails == ((old self).pipe(id) is some(was) and was.has_message_longer_than(count))

  if not @is_pipe_ready(LineId { pipe: id, direction: :reading }) { return none }
  :pipe(pipe) = edit @nodes.at_to_edit(id).content else panic("the node is a pipe")
  bytes = pipe.read(count)
  @used_bytes -= bytes.size
  @update_turns(edit tx, id)
  bytes
}

pub spec fn Tree.keeps_messages(self, id: NodeId) -> Bool { @pipe(id)?.keeps_messages == true }

pub fn Tree.check_write_size(self, id: NodeId, size: Size, longest_message: Size) {
  claim fails == (@keeps_messages(id) and size > longest_message)

  if size > longest_message and @nodes.at(id).content is :pipe(pipe) and pipe.keeps_messages {
    fail Refusal.message_too_long
  }
}

pub fn Tree.write_pipe(edit self, edit tx: Tx, id: NodeId, bytes: [u8], user: Name) {
  claim if succeeds { @is_after_pipe_write(old self, id, bytes) }
  claim fails == (not (old self).is_live(id) or bytes.size > old @quota.max_bytes - old @used_bytes)

  if @nodes.at(id).is_removed { fail Refusal.removed }
  @charge(bytes.size)
  edit node = @nodes.at_to_edit(id)
  :pipe(pipe) = edit node.content else panic("the node is a pipe")
  pipe.write(bytes)
  node.mark_modified(user)
  @update_turns(edit tx, id)
}

fn Tree.resize(edit self, id: NodeId, length: Size, user: Name) {
  claim @has_no_new_nodes(old self)
    and (old self).has_no_new_nodes(self)
    and @has_same_pipes(old self)
  claim if succeeds { @is_after_resize(old self, id, u64(length)) }
  claim @differs_only_at(old self, id)
  claim @nodes.get(id)?.mode == (old @nodes).get(id)?.mode

  @charge(length - @nodes.at(id).length())
  edit node = @nodes.at_to_edit(id)
  :file(file) = edit node.content else panic("only a plain file is resized")
  file.resize(length)
  node.mark_modified(user)
}

// Counts a change in a node's length against the quota.
fn Tree.charge(edit self, growth: Int) {
  if growth > @quota.max_bytes - @used_bytes { fail Refusal.no_space }
  @used_bytes += growth
}
