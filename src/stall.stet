// Keeps a client that has stopped taking its replies from holding up the others.
import net
import tasks
import server/listener
import ./lineup { Lineup }
import ./places { leave_lines }
import ./session { Session }

// A stall is noticed after this and a look or two, and others may only be delayed by a second.
const patience = 750ms
const look_interval = 50ms

// After a client stops, its system still accepts a last short segment, and that can let a write
// finish. So it takes this many bytes to show that the client itself is reading.
const min_progress = 64 << 10

// Runs `work`, and sends any replies that are held back, since a later wait would send them
// unwatched. If the client stops taking its replies, its calls are passed over. So `work` mustn't
// go on to another request once it has been held up.
pub fn watch<E>(
  edit connection: listener.Connection,
  edit session: Session,
  work: fn(edit listener.Connection, edit Session) fails E,
) fails E | listener.EndReason {
  // A client that was taken out of its lines doesn't go on as if it had its places.
  claim if succeeds { not leave_lines called or Lineup.mark_stalled called } except [work]

  if not session.lineup.is_in_line() { return work(edit connection, edit session) }

  (socket, client) = (connection.socket, session.lineup.places.client)
  var stalled_at: Int? = none
  tasks.cancel_when_with(
    edit stalled_at,
    () => {
      work(edit connection, edit session)
      connection.flush()
    },
    (edit found) => {
      found = wait_for_stall(socket)
      if found is not none {
        leave_lines(client)       // The work has the session, so that's marked below.
        _ = tasks.sleep(forever)  // Returning would cancel the work.
      }
    },
  )

  if stalled_at is some(accepted) {
    session.lineup.mark_stalled(accepted)
    check_caught_up(socket, edit session.lineup)
  }
}

// Gives a stalled client its places back if it's taking its replies again.
pub fn check_caught_up(socket: net.ConnId, edit lineup: Lineup) {
  accepted = lineup.places.stalled_at else return
  if Net.unacked_bytes(socket) == 0 or accepted_bytes(socket) >= accepted + min_progress {
    lineup.rejoin_lines()
  }
}

// Returns how much the client had accepted when it stopped, or none if this is canceled first.
fn wait_for_stall(socket: net.ConnId) -> Int? {
  var progress_at = Clock.monotonic(), seen: Int? = none
  while tasks.sleep(look_interval) is :woke {
    accepted = accepted_bytes(socket)
    if seen is not some(earlier) or accepted >= earlier + min_progress {
      progress_at = Clock.monotonic()
      seen = accepted
    }

    if Clock.monotonic() - progress_at >= patience { return accepted }
  }

  none
}

// During a write, this includes the part of it that the system has no room for yet.
fn accepted_bytes(socket: net.ConnId) -> Int {
  Net.bytes_written(socket) - Net.unacked_bytes(socket)
}
