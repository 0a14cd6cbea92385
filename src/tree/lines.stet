// Whose turn it is at each pipe. traffic.stet says how places and turns fit together.
part of tree

const turn_came = tasks.Notify.new()

// This wakes a client when it's first in a line whose pipe is ready.
pub fn turn_came_for(client: ClientId) -> tasks.Notify { turn_came.derive(client) }

// The place that's first in a line, if its pipe is ready for it.
spec fn Tree.next_served(self, line: LineId) -> Place? {
  if @is_ready(line) { @traffic.first_in(line) } else { none }
}

spec fn Tree.lists_turn_in(self, line: LineId) -> Bool {
  opaque
  @next_served(line) is not some(place)
    or @traffic.turns_of(place.client).has(Turn { ticket: place.ticket, line })
}

spec fn Tree.keeps_turns(self, earlier: Tree, but: NodeId?) -> Bool {
  every line: LineId {
    line.pipe == but or not earlier.lists_turn_in(line) or @lists_turn_in(line)
  }
}

spec fn Tree.updates_turns_at(self, earlier: Tree, id: NodeId) -> Bool {
  @keeps_turns(earlier, but: id) and every line: LineId { line.pipe != id or @lists_turn_in(line) }
}

// The line has this place, and lists the turn of whoever is first in it.
pub spec fn Tree.tracks(self, line: LineId, place: Place) -> Bool {
  @traffic.places_in(line).has(place) and @lists_turn_in(line)
}

// The pipe is ready, and no other client in the line has as old a ticket.
pub spec fn Tree.is_due(self, line: LineId, place: Place) -> Bool {
  @is_ready(line) and every other in @traffic.places_in(line) {
    other.client == place.client or place.ticket < other.ticket
  }
}

// Records the ticket of a client's oldest call in a line. With none, the client leaves the line.
pub fn Tree.set_place(edit self, edit tx: Tx, line: LineId, client: ClientId, ticket: Ticket?) {
  claim @lists_turn_in(line)
  claim if ticket is some(own) { @tracks(line, Place { client, ticket: own }) }
  claim @traffic.is_after_set_place(old @traffic, line, client, ticket)
  claim @traffic.has_same_writers(old @traffic)

  @traffic.set_place(line, client, ticket)
  @update_turn(edit tx, line)
}

fn Tree.leave_line(edit self, edit tx: Tx, line: LineId, client: ClientId) {
  claim @keeps_turns(old self, but: none) and @traffic.has_same_writers(old @traffic)
  claim @traffic.is_after_set_place(old @traffic, line, client, none)

  if @traffic.line(line).has(client) { @set_place(edit tx, line, client, none) }
}

// Returns the lines in which a client has a place.
pub fn Tree.lines_of(self, client: ClientId) -> Set<LineId> {
  open_nodes = @open_fids(client).filter_map(fid => @opens.get(Opener { client, fid })?.node)
  Set.of(open_nodes.flat_map(id => @traffic.lines_with(client, id)))
}

// Returns whether the pipe is ready, and no other client is ahead in line.
pub fn Tree.is_turn_of(self, client: ClientId, line: LineId) -> Bool {
  claim if result {
    @is_pipe_ready(line) and @traffic.line(line).has_nobody_ahead_of(client)
  }

  claim result
    or not @is_pipe_ready(line)
    or @traffic.line(line).places.any(place => place.client != client)

  @is_pipe_ready(line) and (@traffic.line(line).first()?.client else client) == client
}

pub fn Tree.find_turn(self, client: ClientId) -> Turn? {
  claim if result is some(turn) { @is_turn_of(client, turn.line) }

  // It finds the oldest of the client's turns, so the calls that have to wait hold up no other.
  claim every line: LineId {
    if @lists_turn_in(line) and @next_served(line) is some(place) and place.client == client {
      result is some(turn) and turn.ticket <= place.ticket
    }
  }

  claim every line: LineId, place: Place {
    if place.client == client and @tracks(line, place) and @is_due(line, place) {
      result is not none
    }
  }

  turns = @traffic.turns_of(client)
  turns.first_where(turn => @is_turn_of(client, turn.line))
}

// This has to follow every change in a pipe's lines, or in whether it's ready.
fn Tree.update_turns(edit self, edit tx: Tx, id: NodeId) {
  claim @updates_turns_at(old self, id)

  @update_turn(edit tx, LineId { pipe: id, direction: :reading })
  @update_turn(edit tx, LineId { pipe: id, direction: :writing })
}

fn Tree.update_turn(edit self, edit tx: Tx, line: LineId) {
  claim @lists_turn_in(line) and @keeps_turns(old self, but: none)

  first = @traffic.line(line).first() else return
  has_come = @is_pipe_ready(line)
  @traffic.set_turn(line, first, has_come)
  if has_come { tx.wake_all(turn_came_for(first.client)) }
}
