// Which files are open, and by whom. This is shared so that a file can outlast its removal while
// it's open, and so that a connection's files can be closed however it ends. It also has each
// client's turns at the pipes that it has open.
import shared_state { Table, Visitor }
import ./node { NodeId }
import ./protocol { Fid, Name }
import ./turns { Turn, Turns }

pub type ClientId = Int

// One client's handle.
pub data Opener { client: ClientId, fid: Fid }

pub data OpenFile { node: NodeId, user: Name, removes_on_close: Bool }

// The turns share this row because each further table would slow every change to the tree.
data Client { files: Table<Fid, OpenFile> = Table(), turns: Turns = Turns() }

// The two tables have the same opens, and neither keeps an empty row.
pub type Opens {
  by_client: Table<ClientId, Client> = Table(),
  by_node: Table<NodeId, Table<ClientId, Int>> = Table(),  // Counts each client's handles.
}

pub fn Opens.new() -> Opens { Opens {} }

pub fn Opens.visit_tables(edit self, edit visitor: Visitor) {
  @by_client.visit_with_rows(edit visitor, (client, inner) => client.files.visit(edit inner))
  @by_node.visit_with_rows(edit visitor, (counts, inner) => counts.visit(edit inner))
}

pub fn Opens.add(edit self, opener: Opener, file: OpenFile) {
  @by_client.get_or_insert(opener.client, Client {}).files.put(opener.fid, file)
  @by_node.get_or_insert(file.node, Table()).get_or_insert(opener.client, 0) += 1
}

pub fn Opens.get(self, opener: Opener) -> read OpenFile? {
  @by_client.get(opener.client)?.files.get(opener.fid)
}

// Returns none if the handle wasn't open.
pub fn Opens.remove(edit self, opener: Opener) -> OpenFile? {
  claim @has_same_turns(old self)

  edit client = @by_client.get_to_edit(opener.client) else return none
  file = copy try client.files.get(opener.fid)
  client.files.remove(opener.fid)

  edit counts = @by_node.at_to_edit(file.node)
  counts.at_to_edit(opener.client) -= 1
  if counts.at(opener.client) == 0 { counts.remove(opener.client) }
  if counts.is_empty() { @by_node.remove(file.node) }
  file
}

// This follows `remove`, once the client has left the lines of the pipe that it closed.
pub fn Opens.forget_if_idle(edit self, client: ClientId) {
  claim @has_same_turns(old self)

  if not @by_client.at(client).files.is_empty() { return }
  if not @turns_of(client).is_empty() { panic("a client with no open file has no turn") }
  @by_client.remove(client)
}

pub fn Opens.has(self, node: NodeId) -> Bool { @by_node.has(node) }

pub fn Opens.fids_of(self, client: ClientId) -> List<Fid> {
  @by_client.get(client)?.files.keys() else []
}

pub fn Opens.is_open_by(self, node: NodeId, client: ClientId) -> Bool {
  @by_node.get(node)?.has(client) == true
}

pub fn Opens.turns_of(self, client: ClientId) -> [Turn] {
  if @by_client.get(client) is some(row) { row.turns.oldest_first } else { [] }
}

spec fn Opens.has_same_turns(self, earlier: Opens) -> Bool {
  every client: ClientId { @turns_of(client) == earlier.turns_of(client) }
}

pub spec fn Opens.has_same_opens(self, earlier: Opens) -> Bool {
  every opener: Opener { @get(opener) == earlier.get(opener) }
}

pub fn Opens.set_turn(edit self, client: ClientId, turn: Turn, has_come: Bool) {
  claim @has_same_opens(old self)
  claim if has_come { @turns_of(client).has(turn) }
  claim every other: ClientId, kept: Turn {
    if (old self).turns_of(other).has(kept) and (other != client or kept != turn) {
      @turns_of(other).has(kept)
    }
  }

  if @by_client.at(client).turns.has(turn) == has_come { return }
  edit turns = @by_client.at_to_edit(client).turns
  if has_come { turns.add(turn) } else { turns.remove(turn) }
}
