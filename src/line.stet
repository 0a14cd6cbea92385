// Whose turn it is to read a pipe, or to write it.
//
// A call that has to wait takes a ticket, and stays with its connection. A line has only each
// client's oldest ticket, so its length doesn't depend on how many calls a client has waiting.
import ./opens { ClientId }
import ./pipe { Direction }

pub type Ticket = Int  // A later call has a higher one.

pub data Place { client: ClientId, ticket: Ticket }

pub type Line { pub readonly places: List<Place> = [] }

pub fn Line.first(self) -> ClientId? { @places.first()?.client }

// With no ticket, the client leaves the line.
pub fn Line.set_place(edit self, client: ClientId, ticket: Ticket?) {
  @places.retain(place => place.client != client)
  if ticket is some(own) {
    at = @places.find_where(place => place.ticket > own) else @places.size
    @places.insert(at, Place { client, ticket: own })
  }
}

// One pipe's two lines.
pub data Lines { reads: Line, writes: Line }

pub fn Lines.new() -> Lines { Lines { reads: Line {}, writes: Line {} } }

pub fn Lines.of(self, direction: Direction) -> read Line {
  if direction is :reading { @reads } else { @writes }
}

pub fn Lines.has(self, client: ClientId) -> Bool {
  Direction.all.any(direction => @of(direction).places.any(place => place.client == client))
}
