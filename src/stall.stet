// Keeps a client that has stopped taking its replies from holding up the others.
import net
import tasks
import server/listener
import ./session { Session, leave_lines }

// Together these have to be under the one second that others may be delayed.
const patience = 800ms
const look_interval = 50ms

// Runs `work`, and sends any replies that are held back, since a later wait would send them
// unwatched. If the client stops taking its replies, its calls are passed over until that's done.
// So `work` mustn't go on to another request once it has been held up.
pub fn watch<E>(
  edit connection: listener.Connection,
  edit session: Session,
  work: fn(edit listener.Connection, edit Session) fails E,
) fails E | listener.EndReason {
  if not session.is_in_line() { return work(edit connection, edit session) }

  (socket, client) = (connection.socket, session.client_id())
  var has_stalled = false
  tasks.cancel_when_with(
    edit has_stalled,
    () => {
      work(edit connection, edit session)
      connection.flush()
    },
    (edit stalled) => {
      stalled = wait_for_stall(socket)
      if stalled {
        leave_lines(client)
        _ = tasks.sleep(forever)  // Returning would cancel the work.
      }
    },
  )

  if has_stalled { session.rejoin_lines() }
}

// Returns false if it's canceled first. One write can wait for seconds on a client that's reading
// steadily, so this also looks at what the client's system has yet to accept.
fn wait_for_stall(socket: net.ConnId) -> Bool {
  var progress_at = Clock.monotonic(), seen: (Int, Int)? = none
  while tasks.sleep(look_interval) is :woke {
    counts = (Net.bytes_written(socket), Net.unacked_bytes(socket))
    if counts != seen { progress_at = Clock.monotonic() }
    if Clock.monotonic() - progress_at >= patience { return true }
    seen = counts
  }

  false
}
