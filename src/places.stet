// Keeps one connection's places in the tree's lines, and gives them up while it's passed over.
// traffic.stet says how places fit in.
import shared_state
import ./commit { set_place }
import ./line { LineId, Place, Ticket }
import ./opens { ClientId }
import ./tree { Shared, Tree }
import ./waiting { Waiting }

pub type Places {
  pub readonly client: ClientId,
  pub readonly has_left: Bool = false,  // The client has closed its side of the connection.

  // While the client is stalled, this is how many bytes it had accepted when it stopped.
  pub readonly stalled_at: Int? = none,

  // The tickets that the tree has been given for this client. A proof can't see the tree between
  // two changes, so the claims about a connection go by this.
  pub readonly given: ProofOnly<SpecMap<LineId, Ticket>> = proof_only(SpecMap<LineId, Ticket>()),
}
  claim every line: LineId { not @is_passed_over() or @given.get(line) is none }
  claim every method except [mark_left] { @has_left == old @has_left }
  // No place is made up.
  claim every method {
    every line: LineId {
      if @given.get(line) is some(ticket) and (old @given).get(line) != ticket {
        set_place(line, @client, ticket) called
      }
    }
  }

pub fn Places.new(client: ClientId) -> Places { Places { client } }

pub fn Places.is_passed_over(self) -> Bool { @has_left or @stalled_at is not none }

// The client has a place in this line just when it has a call there, with its oldest call's ticket.
pub spec fn Places.agree_with(self, waiting: Waiting, line: LineId) -> Bool {
  opaque
  @is_passed_over() or @given.get(line) == waiting.oldest_in(line)?.ticket
}

// The tree still has what it was given.
pub spec fn Places.are_in(self, tree: Tree) -> Bool {
  every line: LineId {
    @given.get(line) is not some(ticket) or tree.tracks(line, Place { client: @client, ticket })
  }
}

// This has to follow every change in the calls that wait in `line`, as Lineup's claim makes sure.
pub fn Places.update(edit self, waiting: Waiting, line: LineId) {
  claim @agree_with(waiting, line)
  claim every other: LineId {
    other == line or @given.get(other) == (old @given).get(other)
  }

  claim set_place.calls.size == if @is_passed_over() { 0 } else { 1 }
  claim before set_place(changed, client, ticket) {
    changed == line and client == old @client and ticket == waiting.oldest_in(line)?.ticket
  }

  if @is_passed_over() { return }
  ticket = waiting.oldest_in(line)?.ticket
  set_place(line, @client, ticket)
  @given = proof_only(
    if ticket is some(own) { @given.with_entry(line, own) } else { @given.without(line) }
  )
}

// This is for when the client has left its lines in some other way.
pub fn Places.forget(edit self) { @given = proof_only(SpecMap<LineId, Ticket>()) }

pub fn Places.mark_left(edit self) {
  @forget()
  @has_left = true
  leave_lines(@client)
}

// A stall takes two steps, since it's noticed by another task while the connection's own is held up
// in a write, and has the session. This first one needs only the client's id, so the others can go
// ahead at once. The calls keep their tickets, so `rejoin_lines` puts them back where they were.
pub fn leave_lines(client: ClientId) {
  for line in shared_state.read(Shared, tree => tree.lines_of(client)) {
    set_place(line, client, none)
  }
}

// This second step comes once that write has finished. It keeps later requests from putting the
// client back in line before it has caught up.
pub fn Places.mark_stalled(edit self, accepted_bytes: Int) {
  @forget()
  @stalled_at = accepted_bytes
}

pub fn Places.rejoin_lines(edit self, waiting: Waiting) {
  proved require every line: LineId { @agree_with(waiting, line) }
  claim every line: LineId { @agree_with(waiting, line) }

  @stalled_at = none
  lines = waiting.lines()
  for line in lines {
    invariant every other: LineId { _rest.has(other) or @agree_with(waiting, other) }

    @update(waiting, line)
  }
}
