// The clients that wait to read a pipe, or to write it. traffic.stet says how lines fit in.
//
// A line has only each client's oldest ticket, so its length doesn't depend on how many calls a
// client has waiting.
import ./node { NodeId }
import ./opens { ClientId }
import ./pipe { Direction }

pub type Ticket = Int  // A later call has a higher one.

// This is kept out of the tree, where taking a ticket would cost a whole change.
pub shared port Tickets = TicketCounter { take_ticket }

default Tickets = TicketCounter {}

pub type TicketCounter { next: Ticket = 0 }

pub fn TicketCounter.take_ticket(edit self) -> Ticket {
  claim result == old @next and result < @next

  replace(edit @next, @next + 1)
}

pub data LineId { pipe: NodeId, direction: Direction }

pub data Place { client: ClientId, ticket: Ticket }

pub type Line { pub readonly places: List<Place> = [], oldest: Place? = none }
  // The places are in order of client, so that a close can look for one without going through all.
  claim every i in 0..@places.size {
    every j in i + 1..@places.size { @places[i].client < @places[j].client }
  }
  // The oldest ticket is first.
  claim if @oldest is some(own) {
    @places.has(own) and every other in @places { own.ticket <= other.ticket }
  } else {
    @places.is_empty()
  }

pub fn Line.first(self) -> Place? {
  claim (result is none) == @places.is_empty()
  claim if result is some(place) { @has_nobody_ahead_of(place.client) }

  @oldest
}

fn Line.position_of(self, client: ClientId) -> Size {
  @places.partition_point(place => place.client < client)
}

pub fn Line.has(self, client: ClientId) -> Bool {
  claim result == @places.any(place => place.client == client)

  @places.get(@position_of(client))?.client == client
}

// Nobody is waiting, or else no ticket is older than this client's.
pub spec fn Line.has_nobody_ahead_of(self, client: ClientId) -> Bool {
  @places.is_empty() or any own in @places {
    own.client == client and every other in @places { own.ticket <= other.ticket }
  }
}

// With no ticket, the client leaves the line.
pub fn Line.set_place(edit self, client: ClientId, ticket: Ticket?) {
  // Nobody else loses a place or gains one, and the client has just the one that it's given.
  claim every place: Place {
    @places.has(place)
      == if place.client == client { ticket == place.ticket } else { (old @places).has(place) }
  }

  at = @position_of(client)
  if @has(client) { @places.remove(at) }
  if ticket is some(own) { @places.insert(at, Place { client, ticket: own }) }
  @oldest = @places.min_by(place => place.ticket)
}

// One pipe's two lines.
pub data Lines { reads: Line, writes: Line }

pub fn Lines.new() -> Lines { Lines { reads: Line {}, writes: Line {} } }

pub fn Lines.of(self, direction: Direction) -> edit Line {
  if direction is :reading { @reads } else { @writes }
}
