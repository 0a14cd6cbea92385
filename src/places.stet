// Keeps one connection's places in the tree's lines, and gives them up while it's passed over.
// traffic.stet says how places fit in.
import shared_state
import ./commit { set_place }
import ./line { LineId }
import ./opens { ClientId }
import ./tree { Shared }
import ./waiting { Waiting }

pub type Places {
  pub readonly client: ClientId,
  pub readonly has_left: Bool = false,  // The client has closed its side of the connection.

  // While the client is stalled, this is how many bytes it had accepted when it stopped.
  pub readonly stalled_at: Int? = none,
}

pub fn Places.new(client: ClientId) -> Places { Places { client } }

pub fn Places.is_passed_over(self) -> Bool { @has_left or @stalled_at is not none }

// This has to follow every change in the calls that wait in `line`.
pub fn Places.update(self, waiting: Waiting, line: LineId) {
  claim set_place.calls.size == if @is_passed_over() { 0 } else { 1 }

  if @is_passed_over() { return }
  set_place(line, @client, waiting.oldest_in(line)?.ticket)
}

pub fn Places.mark_left(edit self) {
  @has_left = true
  leave_lines(@client)
}

// A stall takes two steps, since it's noticed by another task while the connection's own is held up
// in a write, and has the session. This first one needs only the client's id, so the others can go
// ahead at once. The calls keep their tickets, so `rejoin_lines` puts them back where they were.
pub fn leave_lines(client: ClientId) {
  for line in shared_state.read(Shared, tree => tree.lines_of(client)) {
    set_place(line, client, none)
  }
}

// This second step comes once that write has finished. It keeps later requests from putting the
// client back in line before it has caught up.
pub fn Places.mark_stalled(edit self, accepted_bytes: Int) { @stalled_at = accepted_bytes }

pub fn Places.rejoin_lines(edit self, waiting: Waiting) {
  @stalled_at = none
  for line in waiting.lines() { @update(waiting, line) }
}
