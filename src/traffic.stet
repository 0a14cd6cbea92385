// Who writes each pipe, who waits at it, and whose turn has come. That's all of a pipe's state but
// its bytes and its mode, which stay in its node so that a change here doesn't copy them.
//
// A call that has to wait takes a ticket, and then shows in up to three places:
//
// - Its connection keeps the call and the ticket, as a `Waiter` (waiting.stet).
// - A pipe has a line of readers and a line of writers. Each client that has calls in a line has
//   one `Place` there, with the ticket of its oldest (line.stet). The lowest ticket is first.
// - While a pipe is ready for a line, the client that's first has a `Turn` in it (turns.stet).
//
// So Places are made from Waiters, and Turns from Places. To answer a call, a connection goes the
// other way: its oldest Turn names a line, and it serves its oldest Waiter in that line.
import shared_state { Table, Visitor }
import ./line { Line, LineId, Lines, Place, Ticket }
import ./node { NodeId }
import ./opens { ClientId, Opener }
import ./pipe { Direction }
import ./protocol { Refusal }
import ./turns { Turn, Turns }

data Writer {}

// A sealed pipe takes no new writers, and has ended once it has none.
data Writers { handles: Table<Opener, Writer> = Table(), is_sealed: Bool = false }

// A change can't add a row when memory is short, but calls still have to wait and pipes to end. So
// a pipe has its rows from the start, and a client from when it opens a pipe. Each further table
// would slow every change to the tree. But a change copies each row that it edits, so the lines,
// which may be long, have rows of their own.
pub type Traffic {
  writers: Table<NodeId, Writers> = Table(),
  lines: Table<NodeId, Lines> = Table(),
  turns: Table<ClientId, Turns> = Table(),
}

pub fn Traffic.new() -> Traffic { Traffic {} }

pub fn Traffic.visit_tables(edit self, edit visitor: Visitor) {
  @writers.visit_with_rows(edit visitor, (row, inner) => row.handles.visit(edit inner))
  @lines.visit(edit visitor)
  @turns.visit(edit visitor)
}

pub spec fn Traffic.has_pipe(self, pipe: NodeId) -> Bool { @writers.has(pipe) or @lines.has(pipe) }

pub fn Traffic.add_pipe(edit self, pipe: NodeId) {
  @writers.put(pipe, Writers {})
  @lines.put(pipe, Lines())
}

pub fn Traffic.forget_pipe(edit self, pipe: NodeId) {
  @writers.remove(pipe)
  @lines.remove(pipe)
}

pub fn Traffic.add_client(edit self, client: ClientId) {
  if not @turns.has(client) { @turns.put(client, Turns()) }
}

pub fn Traffic.forget_client(edit self, client: ClientId) {
  if not @turns_of(client).is_empty() { panic("a client with no open file has no turn") }
  @turns.remove(client)
}

// Writers

pub spec fn Traffic.has_writer(self, pipe: NodeId, opener: Opener) -> Bool {
  @writers.get(pipe) is some(row) and row.handles.has(opener)
}

pub fn Traffic.is_sealed(self, pipe: NodeId) -> Bool { @writers.get(pipe)?.is_sealed == true }

pub fn Traffic.writers_are_gone(self, pipe: NodeId) -> Bool {
  // However it was sealed, a pipe doesn't end on a handle that has it open for writing.
  claim if result { @writers.get(pipe)?.handles.size() == 0 }

  @writers.get(pipe) is some(row) and row.is_sealed and row.handles.is_empty()
}

pub fn Traffic.add_writer(edit self, pipe: NodeId, opener: Opener) {
  claim fails == (old self).is_sealed(pipe)

  if @is_sealed(pipe) { fail Refusal.pipe_ended }
  @writers.at_to_edit(pipe).handles.put(opener, Writer {})
}

// The handle needn't be one of the pipe's writers.
pub fn Traffic.remove_writer(edit self, pipe: NodeId, opener: Opener, seals_if_last: Bool) {
  if not @writers.at(pipe).handles.has(opener) { return }
  edit row = @writers.at_to_edit(pipe)
  row.handles.remove(opener)
  if seals_if_last and row.handles.is_empty() { row.is_sealed = true }
}

pub fn Traffic.seal(edit self, pipe: NodeId) { @writers.at_to_edit(pipe).is_sealed = true }

// This pipe is sealed, and has ended unless it had a writer. No other has changed.
pub spec fn Traffic.is_after_seal(self, earlier: Traffic, pipe: NodeId) -> Bool {
  @is_sealed(pipe)
    and earlier.writers.get(pipe)?.handles.is_empty() == @writers_are_gone(pipe)
    and identical(@lines, earlier.lines)
    and every other: NodeId {
      other == pipe or identical(@writers.get(other), earlier.writers.get(other))
    }
}

pub spec fn Traffic.has_same_writers(self, earlier: Traffic) -> Bool {
  every pipe: NodeId {
    identical(@writers.get(pipe)?.handles, earlier.writers.get(pipe)?.handles)
      and @is_sealed(pipe) == earlier.is_sealed(pipe)
  }
}

// Places

pub fn Traffic.line(self, line: LineId) -> read Line { @lines.at(line.pipe).of(line.direction) }

// The same line's places, for claims about an id that may not be a pipe's.
pub spec fn Traffic.places_in(self, line: LineId) -> [Place] {
  if @lines.get(line.pipe) is some(lines) { lines.of(line.direction).places } else { [] }
}

pub spec fn Traffic.first_in(self, line: LineId) -> Place? {
  @lines.get(line.pipe)?.of(line.direction).first()
}

// Returns the lines at this node in which the client has a place. It needn't be a pipe.
pub fn Traffic.lines_with(self, client: ClientId, node: NodeId) -> List<LineId> {
  lines = @lines.get(node) else return []
  Direction.all.filter_map(direction => {
    if lines.of(direction).has(client) { LineId { pipe: node, direction } } else { none }
  })
}

// Whoever is first may not stay so, and so the line is left with nobody's turn in it.
pub fn Traffic.set_place(edit self, line: LineId, client: ClientId, ticket: Ticket?) {
  claim @is_after_set_place(old self, line, client, ticket)

  if @line(line).first() is some(first) { @set_turn(line, first, has_come: false) }
  @lines.at_to_edit(line.pipe).of(line.direction).set_place(client, ticket)
}

// The client has just the place that it asked for in this line, and no other place has changed.
pub spec fn Traffic.is_after_set_place(
  self,
  earlier: Traffic,
  line: LineId,
  client: ClientId,
  ticket: Ticket?,
) -> Bool {
  every other: LineId, place: Place {
    @places_in(other).has(place)
      == if other == line and place.client == client {
        ticket == place.ticket
      } else {
        earlier.places_in(other).has(place)
      }
  }
}

// Turns

pub fn Traffic.turns_of(self, client: ClientId) -> [Turn] {
  if @turns.get(client) is some(turns) { turns.oldest_first } else { [] }
}

pub fn Traffic.set_turn(edit self, line: LineId, place: Place, has_come: Bool) {
  spec own = Turn { ticket: place.ticket, line }
  claim if has_come { @turns_of(place.client).has(own) }
  claim every other: ClientId, kept: Turn {
    if (old self).turns_of(other).has(kept) and (other != place.client or kept != own) {
      @turns_of(other).has(kept)
    }
  }

  turn = Turn { ticket: place.ticket, line }
  if @turns.at(place.client).has(turn) == has_come { return }
  edit turns = @turns.at_to_edit(place.client)
  if has_come { turns.add(turn) } else { turns.remove(turn) }
}
