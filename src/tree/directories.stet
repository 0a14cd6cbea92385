// Walking and listing directories, and creating and removing their entries.
part of tree

// Returns a qid for each name, as far as the walk gets. It fails only if the first name does.
pub fn Tree.walk(self, start: NodeId, names: [Text], user: Str) -> List<Qid> {
  // A walk is reported as whole just when no step fails, and each qid is from a step of its own.
  claim if succeeds { result.size <= names.size }
  claim (succeeds and result.size == names.size) == (Tree.step never failed)
  claim if succeeds { Tree.step.calls.size == min(result.size + 1, names.size) }

  var qids = List<Qid>(), at = start
  for name in names {
    qid = @step(at, name, user) catch refusal {
      if qids.is_empty() { fail refusal }
      break
    }

    qids.push(qid)
    at = qid.path
  }

  qids
}

fn Tree.step(self, from: NodeId, name: Text, user: Str) -> Qid {
  directory = @linked_node(from)
  directory.check_directory(user, may_execute)
  id = if name == ".." {
    directory.parent
  } else {
    @names.get((from, name)) else fail Refusal.not_found
  }

  @node(id).qid()
}

// Returns the entries that come after `last_id`, as far as they fit in `count` bytes.
pub fn Tree.read_directory(self, id: NodeId, last_id: NodeId, count: Size) -> Page {
  :directory(children) = @nodes.at(id).content else panic("only a directory is listed")
  ids = children.after(last_id, count / empty_stat_size + 1)  // That many are too many to fit.
  fill_page(ids.map(child => @nodes.at(child).stat()), count)
}

// Creates a file and opens it. Its own permissions don't limit how it's opened this time.
pub fn Tree.create(
  edit self,
  parent_id: NodeId,
  name: Text,
  mode: u32,
  how: OpenMode,
  opener: Opener,
  user: Name,
) -> Qid {
  // A new file or pipe is empty.
  claim if succeeds {
    not (old @nodes).has(result.path) and @nodes.get(result.path)?.length() == 0
  }

  claim if succeeds { @counts_writer(result.path, how, opener) }

  parent = @linked_node(parent_id)
  parent.check_directory(user, may_write)
  child = parent.new_child(@next_id, file_name(name), mode, user)
  child.check_open_mode(how)
  if @names.has((parent_id, name)) { fail Refusal.exists }
  if @nodes.size() > @quota.max_files { fail Refusal.no_space }  // The root isn't counted.

  @next_id += 1
  @nodes.put(child.id, child)
  @names.put((parent_id, name), child.id)
  @nodes.at_to_edit(parent_id).add_child(child.id, user)
  if child.kind() is :pipe { @traffic.add_pipe(child.id) }
  @add_open(child.id, how, opener, user)
  child.qid()
}

pub fn Tree.remove(edit self, edit tx: Tx, id: NodeId, opener: Opener, user: Name) {
  node = @linked_node(id)

  // A handle that removes its file on close was given the right to do so when it was opened.
  if @opens.get(opener)?.removes_on_close != true { @check_may_unlink(node, user) }
  if node.content is :directory(children) and not children.is_empty() { fail Refusal.not_empty }
  @unlink(edit tx, id, user)
}

fn Tree.check_may_unlink(self, node: Node, user: Str) {
  if node.id == root { fail Refusal.denied }
  @nodes.at(node.parent).check_permission(user, may_write)
}

fn Tree.unlink(edit self, edit tx: Tx, id: NodeId, user: Name) {
  claim @has_no_new_nodes(old self)
    and @has_same_pipes(old self)
    and @has_same_files(old self, but: none)
  claim @differs_only_at_and_parent(old self, id)
  claim @keeps_turns(old self, but: none) and @keeps_places(old self)
  claim @keeps_writers(old self, but: none)
  claim every pipe: NodeId {
    not @nodes.has(pipe)
      or (@traffic.writers_are_gone(pipe) == (old @traffic).writers_are_gone(pipe)
        and @traffic.is_sealed(pipe) == (old @traffic).is_sealed(pipe))
  }

  edit node = @nodes.at_to_edit(id)
  node.is_removed = true
  parent = node.parent
  @names.remove((parent, node.name))
  @nodes.at_to_edit(parent).remove_child(id, user)
  if @kind(id) is :pipe { @update_turns(edit tx, id) }
  @free_if_closed(id)
}
