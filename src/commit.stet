// Every change that a connection makes to the shared tree. Each function commits its change, or
// else fails and commits nothing. main.stet claims that there's no other way to make one.
import shared_state
import server/config
import ./line { LineId, Place, Ticket }
import ./node { NodeId }
import ./opens { ClientId, Opener }
import ./protocol { Name, OpenMode, Qid, Refusal, StatChange }
import ./tree { Shared, Tree }
import ./waiting { ReadCount }

// Creates and writes are refused this much sooner, so that a full tree can still be read.
const memory_kept_for_opens = 2 << 20

// Nothing below has gone through, apart from `new_client` and `set_place`, which change no node.
pub spec fn has_changed_no_file() -> Bool {
  not open returned _
    and not create returned _
    and not write_stat returned _
    and not remove returned _
    and not close called
    and not write_file returned _
    and not write_pipe returned _
    and not read_pipe returned some(_)           // One that returns none has found its pipe empty.
    and (not release called or remove failed _)  // A refused Tremove still releases its fid.
}

pub fn new_client() -> ClientId {
  shared_state.change(Shared, (tree, _) => {
    claim tree.has_same_nodes(old tree)

    tree.new_client()
  })
}

pub fn open(node: NodeId, how: OpenMode, opener: Opener, user: Name) -> Qid {
  claim succeeds == (shared_state.change returned _)

  check_memory(reserve: 0)
  shared_state.change(Shared, (tree, _) => tree.open(node, how, opener, user))
}

pub fn create(
  parent: NodeId,
  name: Text,
  mode: u32,
  how: OpenMode,
  opener: Opener,
  user: Name,
) -> Qid {
  claim succeeds == (shared_state.change returned _)

  check_memory(reserve: memory_kept_for_opens)
  shared_state.change(Shared, (tree, _) => tree.create(parent, name, mode, how, opener, user))
}

pub fn write_stat(node: NodeId, change: StatChange, user: Name) {
  claim succeeds == (shared_state.change returned _)

  if change.name is not none or change.group is not none { check_memory(reserve: 0) }
  shared_state.change(Shared, (tree, tx) => tree.write_stat(edit tx, node, change, user))
}

pub fn remove(node: NodeId, opener: Opener, user: Name) {
  claim succeeds == (shared_state.change returned _)

  shared_state.change(Shared, (tree, tx) => tree.remove(edit tx, node, opener, user))
}

pub fn release(opener: Opener) {
  claim shared_state.change.calls.size == 1

  shared_state.change(Shared, (tree, tx) => {
    claim tree.is_after_release(old tree)

    tree.release(edit tx, opener)
  })
}

pub fn close(opener: Opener) {
  shared_state.change(Shared, (tree, tx) => tree.close(edit tx, opener))
}

// Each fid has a change of its own, since one draft for them all might not fit in memory.
pub fn close_all(client: ClientId) {
  for fid in shared_state.read(Shared, tree => tree.open_fids(client)) {
    close(Opener { client, fid })
  }
}

pub fn write_file(file: NodeId, offset: u64, bytes: [u8], user: Name) {
  claim shared_state.change.calls.size <= 1
  claim succeeds == (shared_state.change returned _)
  claim if succeeds {
    Tree.write_file returned _
  } else {
    check_memory failed _ or Tree.write_file failed _
  }

  check_memory(reserve: memory_kept_for_opens)
  shared_state.change(Shared, (tree, _) => {
    claim if succeeds { tree.is_after_file_write(old tree, file, offset, bytes) }

    tree.write_file(file, offset, bytes, user)
  })
}

pub fn read_pipe(pipe: NodeId, count: ReadCount) -> List<u8>? {
  // A change may be run again on a new draft, and then only its last run is committed.
  claim shared_state.change.calls.size == 1
  claim succeeds == (shared_state.change returned _)
  claim if succeeds {
    last Tree.read_pipe returned taken and taken == result
  } else {
    Tree.read_pipe failed _
  }

  // A read is only empty if its pipe has ended, and has nothing left.
  claim if succeeds and result is some([]) {
    any Tree.read_pipe(tree) returned some([]) { tree.is_drained(pipe) }
  }

  shared_state.change(Shared, (tree, tx) => {
    claim if succeeds { tree.is_after_pipe_read(old tree, pipe, count, result) }
    claim Tree.read_pipe.calls.size == 1

    tree.read_pipe(edit tx, pipe, count)
  })
}

pub fn write_pipe(pipe: NodeId, bytes: [u8], user: Name) {
  // A write that has waited checks for memory when its turn comes.
  claim before shared_state.change(_, _) { check_memory returned _ }

  // A write commits one change, or else it fails and commits none.
  claim shared_state.change.calls.size <= 1
  claim succeeds == (shared_state.change returned _)
  claim if succeeds {
    Tree.write_pipe returned _
  } else {
    check_memory failed _ or Tree.write_pipe failed _
  }

  check_memory(reserve: memory_kept_for_opens)
  shared_state.change(Shared, (tree, tx) => {
    claim if succeeds { tree.is_after_pipe_write(old tree, pipe, bytes) }

    tree.write_pipe(edit tx, pipe, bytes, user)
  })
}

pub fn set_place(line: LineId, client: ClientId, ticket: Ticket?) {
  claim shared_state.change.calls.size == 1 and shared_state.change never failed

  shared_state.change(Shared, (tree, tx) => {
    claim tree.has_same_nodes(old tree)
    claim if ticket is some(own) { tree.tracks(line, Place { client, ticket: own }) }

    tree.set_place(edit tx, line, client, ticket)
  })
}

// The process may have less memory than the tree's quota allows for.
fn check_memory(reserve: Size) {
  claim fails == (config.has_memory_for_growth returned false)

  if not config.has_memory_for_growth(reserve) { fail Refusal.no_space }
}
