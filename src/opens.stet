// Which files are open, and by whom. This is shared so that a file can outlast its removal while
// it's open, and so that a connection's files can be closed however it ends.
import shared_state { Table, Visitor }
import ./node { NodeId }
import ./protocol { Fid, Name }

pub type ClientId = Int

// One client's handle.
pub data Opener { client: ClientId, fid: Fid }

pub data OpenFile { node: NodeId, user: Name, removes_on_close: Bool }

// The two tables have the same opens, and neither keeps an empty row.
pub type Opens {
  by_client: Table<ClientId, Table<Fid, OpenFile>> = Table(),
  by_node: Table<NodeId, Table<ClientId, Int>> = Table(),  // Counts each client's handles.
}

pub fn Opens.new() -> Opens { Opens {} }

pub fn Opens.visit_tables(edit self, edit visitor: Visitor) {
  @by_client.visit_with_rows(edit visitor, (files, inner) => files.visit(edit inner))
  @by_node.visit_with_rows(edit visitor, (counts, inner) => counts.visit(edit inner))
}

pub fn Opens.add(edit self, opener: Opener, file: OpenFile) {
  @by_client.get_or_insert(opener.client, Table()).put(opener.fid, file)
  @by_node.get_or_insert(file.node, Table()).get_or_insert(opener.client, 0) += 1
}

pub fn Opens.get(self, opener: Opener) -> read OpenFile? {
  @by_client.get(opener.client)?.get(opener.fid)
}

// Returns none if the handle wasn't open.
pub fn Opens.remove(edit self, opener: Opener) -> OpenFile? {
  claim result == (old self).get(opener)
  claim every node: NodeId, client: ClientId {
    (old self).is_open_by(node, client) or not @is_open_by(node, client)
  }

  edit files = @by_client.get_to_edit(opener.client) else return none
  file = copy try files.get(opener.fid)
  files.remove(opener.fid)
  if files.is_empty() { @by_client.remove(opener.client) }

  edit counts = @by_node.at_to_edit(file.node)
  counts.at_to_edit(opener.client) -= 1
  if counts.at(opener.client) == 0 { counts.remove(opener.client) }
  if counts.is_empty() { @by_node.remove(file.node) }
  file
}

pub fn Opens.has(self, node: NodeId) -> Bool { @by_node.has(node) }

pub fn Opens.has_client(self, client: ClientId) -> Bool { @by_client.has(client) }

pub fn Opens.fids_of(self, client: ClientId) -> List<Fid> { @by_client.get(client)?.keys() else [] }

pub fn Opens.is_open_by(self, node: NodeId, client: ClientId) -> Bool {
  @by_node.get(node)?.has(client) == true
}
