// Who writes to each pipe that ends with its writers.
import shared_state { Table, Visitor }
import ./node { NodeId }
import ./opens { Opener }
import ./protocol { Refusal }

data Writer {}

// A pipe gets its row with its first writer, and has ended when that row is empty.
pub type Writers { by_pipe: Table<NodeId, Table<Opener, Writer>> = Table() }

pub fn Writers.new() -> Writers { Writers {} }

pub fn Writers.visit_tables(edit self, edit visitor: Visitor) {
  @by_pipe.visit_with_rows(edit visitor, (writers, inner) => writers.visit(edit inner))
}

pub fn Writers.are_gone(self, pipe: NodeId) -> Bool { @by_pipe.get(pipe)?.is_empty() == true }

pub fn Writers.add(edit self, pipe: NodeId, opener: Opener) {
  if @are_gone(pipe) { fail Refusal.pipe_ended }
  @by_pipe.get_or_insert(pipe, Table()).put(opener, Writer {})
}

// Does nothing if the handle isn't one of the pipe's writers.
pub fn Writers.remove(edit self, pipe: NodeId, opener: Opener) {
  if edit @by_pipe.get_to_edit(pipe) is some(writers) { writers.remove(opener) }
}

pub fn Writers.forget(edit self, pipe: NodeId) { @by_pipe.remove(pipe) }
