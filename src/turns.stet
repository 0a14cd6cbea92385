// The lines in which each client's turn has come, so that it can find a call to answer without
// going through those that have to wait.
import shared_state { Table, Visitor }
import ./line { LineId, Ticket }
import ./opens { ClientId }

// `ticket` is that of the client's oldest call in the line.
pub data Turn { ticket: Ticket, line: LineId }

// A change can't add a row when memory is short, so a client's turns are all in one, which it gets
// when it opens a pipe. The oldest ticket is first.
pub type Turns { by_client: Table<ClientId, List<Turn>> = Table() }

pub fn Turns.new() -> Turns { Turns {} }

pub fn Turns.visit_tables(edit self, edit visitor: Visitor) { @by_client.visit(edit visitor) }

pub fn Turns.add_client(edit self, client: ClientId) {
  if not @by_client.has(client) { @by_client.put(client, []) }
}

pub fn Turns.forget(edit self, client: ClientId) {
  require @of(client).is_empty()

  @by_client.remove(client)
}

pub fn Turns.of(self, client: ClientId) -> [Turn] {
  if @by_client.get(client) is some(turns) { turns } else { [] }
}

pub fn Turns.set(edit self, client: ClientId, turn: Turn, has_come: Bool) {
  turns = @by_client.at(client)
  at = turns.partition_point(other => other.ticket < turn.ticket)
  if (turns.get(at) == turn) == has_come { return }
  if has_come {
    @by_client.at_to_edit(client).insert(at, turn)
  } else {
    @by_client.at_to_edit(client).remove(at)
  }
}
