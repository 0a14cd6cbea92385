// Who writes to each pipe that ends with its writers.
import shared_state { Table, Visitor }
import ./node { NodeId }
import ./opens { Opener }
import ./protocol { Refusal }

data Writer {}

data Row { writers: Table<Opener, Writer> = Table(), are_gone: Bool = false }

// A pipe gets its row with its first writer.
pub type Writers { by_pipe: Table<NodeId, Row> = Table() }

pub fn Writers.new() -> Writers { Writers {} }

pub fn Writers.visit_tables(edit self, edit visitor: Visitor) {
  @by_pipe.visit_with_rows(edit visitor, (row, inner) => row.writers.visit(edit inner))
}

pub spec fn Writers.has(self, pipe: NodeId, opener: Opener) -> Bool {
  @by_pipe.get(pipe) is some(row) and row.writers.has(opener)
}

pub fn Writers.are_gone(self, pipe: NodeId) -> Bool { @by_pipe.get(pipe)?.are_gone == true }

pub fn Writers.add(edit self, pipe: NodeId, opener: Opener) {
  claim fails == (old self).are_gone(pipe)

  if @are_gone(pipe) { fail Refusal.pipe_ended }
  @by_pipe.get_or_insert(pipe, Row {}).writers.put(opener, Writer {})
}

// The handle needn't be one of the pipe's writers.
pub fn Writers.remove(edit self, pipe: NodeId, opener: Opener) {
  edit row = @by_pipe.get_to_edit(pipe) else return
  row.writers.remove(opener)
  if row.writers.is_empty() { row.are_gone = true }
}

pub fn Writers.forget(edit self, pipe: NodeId) { @by_pipe.remove(pipe) }
