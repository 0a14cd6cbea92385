// Who has each pipe open for writing. A sealed pipe takes no new writers, and has ended once it has
// none.
import shared_state { Table, Visitor }
import ./node { NodeId }
import ./opens { Opener }
import ./protocol { Refusal }

data Writer {}

data Row { writers: Table<Opener, Writer> = Table(), is_sealed: Bool = false }

// A pipe has its row from the start, so that it can be sealed when memory is short.
pub type Writers { by_pipe: Table<NodeId, Row> = Table() }

pub fn Writers.new() -> Writers { Writers {} }

pub fn Writers.visit_tables(edit self, edit visitor: Visitor) {
  @by_pipe.visit_with_rows(edit visitor, (row, inner) => row.writers.visit(edit inner))
}

pub spec fn Writers.has_pipe(self, pipe: NodeId) -> Bool { @by_pipe.has(pipe) }

pub spec fn Writers.has(self, pipe: NodeId, opener: Opener) -> Bool {
  @by_pipe.get(pipe) is some(row) and row.writers.has(opener)
}

pub fn Writers.is_sealed(self, pipe: NodeId) -> Bool { @by_pipe.get(pipe)?.is_sealed == true }

pub fn Writers.are_gone(self, pipe: NodeId) -> Bool {
  // However it was sealed, a pipe doesn't end on a handle that has it open for writing.
  claim if result { @by_pipe.get(pipe)?.writers.size() == 0 }

  @by_pipe.get(pipe) is some(row) and row.is_sealed and row.writers.is_empty()
}

pub fn Writers.add_pipe(edit self, pipe: NodeId) { @by_pipe.put(pipe, Row {}) }

pub fn Writers.add(edit self, pipe: NodeId, opener: Opener) {
  claim fails == (old self).is_sealed(pipe)

  if @is_sealed(pipe) { fail Refusal.pipe_ended }
  @by_pipe.at_to_edit(pipe).writers.put(opener, Writer {})
}

// The handle needn't be one of the pipe's writers.
pub fn Writers.remove(edit self, pipe: NodeId, opener: Opener, seals_if_last: Bool) {
  if not @by_pipe.at(pipe).writers.has(opener) { return }
  edit row = @by_pipe.at_to_edit(pipe)
  row.writers.remove(opener)
  if seals_if_last and row.writers.is_empty() { row.is_sealed = true }
}

pub fn Writers.seal(edit self, pipe: NodeId) { @by_pipe.at_to_edit(pipe).is_sealed = true }

// This pipe is sealed, and has ended unless it had a writer. No other has changed.
pub spec fn Writers.is_after_seal(self, earlier: Writers, pipe: NodeId) -> Bool {
  @is_sealed(pipe)
    and earlier.by_pipe.get(pipe)?.writers.is_empty() == @are_gone(pipe)
    and every other: NodeId {
      other == pipe or identical(@by_pipe.get(other), earlier.by_pipe.get(other))
    }
}

pub fn Writers.forget(edit self, pipe: NodeId) { @by_pipe.remove(pipe) }
