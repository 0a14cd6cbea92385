// Keeps a client that has stopped taking its replies from holding up the others.
import net
import tasks
import ./session { Session }

// Together these have to be under the one second that others may be delayed.
const patience = 800ms
const look_interval = 50ms

// Runs `write`. If the client stops taking its replies, its calls are passed over until that ends.
pub fn watch<E>(socket: net.ConnId, session: Session, write: fn() fails E) fails E {
  if not session.is_in_line() { return write() }

  var has_stalled = false
  tasks.cancel_when_with(edit has_stalled, write, (edit stalled) => {
    stalled = wait_for_stall(socket)
    if stalled {
      session.leave_lines()
      _ = tasks.sleep(forever)  // Returning would cancel the write.
    }
  })

  if has_stalled { session.rejoin_lines() }
}

// Returns false if it's canceled first. One write can wait for seconds on a client that's reading
// steadily, so this goes by the bytes that the client's system has accepted.
fn wait_for_stall(socket: net.ConnId) -> Bool {
  var progress_at = Clock.monotonic(), seen = Net.unacked_bytes(socket)
  while tasks.sleep(look_interval) is :woke {
    unacked = Net.unacked_bytes(socket)
    if unacked != seen { progress_at = Clock.monotonic() }
    if Clock.monotonic() - progress_at >= patience { return true }
    seen = unacked
  }

  false
}
