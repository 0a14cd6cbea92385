// Opening and closing handles, and freeing a removed node once nobody has it open.
part of tree

pub fn Tree.open(edit self, id: NodeId, how: OpenMode, opener: Opener, user: Name) -> Qid {
  // It empties a file just when it's asked to, and the file isn't append-only.
  spec empties = how.truncates and (old @nodes).get(id)?.is_append_only() == false
  claim if succeeds {
    @is_after_resize(old self, id, if empties { 0 } else { none })
  }

  claim if succeeds { @counts_writer(id, how, opener) }

  // A sealed pipe gets no new writer.
  claim if (old self).pipe(id) is not none and (old @traffic).is_sealed(id) {
    fails or how.access is :read_only | :execute
  }

  node = @linked_node(id)
  node.check_open_mode(how)
  node.check_permission(user, how.access.permissions)
  if node.is_exclusive() and @opens.has(id) { fail Refusal.in_use }
  if how.removes_on_close { @check_may_unlink(node, user) }
  if how.truncates {
    node.check_permission(user, may_write)
    if node.kind() is :file and not node.is_append_only() { @resize(id, 0, user) }
  }

  @add_open(id, how, opener, user)
  @node(id).qid()
}

fn Tree.add_open(edit self, id: NodeId, how: OpenMode, opener: Opener, user: Name) {
  if @kind(id) is :pipe {
    if how.access.can_write { @traffic.add_writer(id, opener) }
    @traffic.add_client(opener.client)
  }

  @opens.add(opener, OpenFile { node: id, user, removes_on_close: how.removes_on_close })
}

pub fn Tree.open_fids(self, client: ClientId) -> List<Fid> { @opens.fids_of(client) }

// Does nothing if the handle isn't open.
pub fn Tree.close(edit self, edit tx: Tx, opener: Opener) {
  claim @keeps_writers(old self, but: opener)

  file = @opens.get(opener) else return
  if file.removes_on_close and not @nodes.at(file.node).is_removed {
    @unlink(edit tx, file.node, file.user)
  }

  @release(edit tx, opener)
}

// Closes a handle without removing its file, however it was opened.
pub fn Tree.release(edit self, edit tx: Tx, opener: Opener) {
  claim @is_after_release(old self)
  claim every id: NodeId {
    id == (old @opens).get(opener)?.node or identical(@nodes.get(id), (old @nodes).get(id))
  }

  claim @keeps_writers(old self, but: opener)

  file = @opens.remove(opener) else return
  prove (old @opens).get(opener)?.node == file.node
  if @kind(file.node) is :pipe { @leave_pipe(edit tx, file.node, opener) }
  if @nodes.at(file.node).is_removed { @free_if_closed(file.node) }
  if not @opens.has_client(opener.client) { @traffic.forget_client(opener.client) }
}

fn Tree.free_if_closed(edit self, id: NodeId) {
  claim @keeps_turns(old self, but: none) and @keeps_places(old self)

  if @opens.has(id) { return }
  @used_bytes -= @nodes.at(id).length()
  if @kind(id) is :pipe { @traffic.forget_pipe(id) }
  @nodes.remove(id)
}
