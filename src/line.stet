// The clients that wait to read a pipe, or to write it. traffic.stet says how lines fit in.
//
// A line has only each client's oldest ticket, so its length doesn't depend on how many calls a
// client has waiting.
import ./node { NodeId }
import ./opens { ClientId }
import ./pipe { Direction }

pub type Ticket = Int  // A later call has a higher one.

// This is kept out of the tree, where taking a ticket would cost a whole change.
pub shared port Tickets = TicketCounter { take_ticket }

default Tickets = TicketCounter {}

pub type TicketCounter { next: Ticket = 0 }

pub fn TicketCounter.take_ticket(edit self) -> Ticket {
  claim result == old @next and result < @next

  replace(edit @next, @next + 1)
}

pub data LineId { pipe: NodeId, direction: Direction }

pub data Place { client: ClientId, ticket: Ticket }

pub type Line { pub readonly places: List<Place> = [] }
  // The oldest ticket is first.
  claim every i in 0..@places.size {
    every j in i..@places.size { @places[i].ticket <= @places[j].ticket }
  }

pub fn Line.first(self) -> Place? {
  claim (result is none) == @places.is_empty()
  claim if result is some(place) { @has_nobody_ahead_of(place.client) }

  @places.first()
}

pub fn Line.has(self, client: ClientId) -> Bool { @places.any(place => place.client == client) }

// Nobody is waiting, or else no ticket is older than this client's.
pub spec fn Line.has_nobody_ahead_of(self, client: ClientId) -> Bool {
  @places.is_empty() or any own in @places {
    own.client == client and every other in @places { own.ticket <= other.ticket }
  }
}

// With no ticket, the client leaves the line.
pub fn Line.set_place(edit self, client: ClientId, ticket: Ticket?) {
  // Nobody else loses a place or gains one, and the client has just the one that it's given.
  claim every place: Place {
    @places.has(place)
      == if place.client == client { ticket == place.ticket } else { (old @places).has(place) }
  }

  @places.retain(place => place.client != client)
  if ticket is some(own) {
    at = @places.find_where(place => place.ticket > own) else @places.size
    @places.insert(at, Place { client, ticket: own })
  }
}

// One pipe's two lines.
pub data Lines { reads: Line, writes: Line }

pub fn Lines.new() -> Lines { Lines { reads: Line {}, writes: Line {} } }

pub fn Lines.of(self, direction: Direction) -> edit Line {
  if direction is :reading { @reads } else { @writes }
}
