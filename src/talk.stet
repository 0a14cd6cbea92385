// Handles one connection: it splits the input into messages, and sends the session's replies.
import tasks
import server/listener
import ./protocol { Response }
import ./session { Session }
import ./wire

pub const options: listener.Options = listener.Options {
  files_per_connection: 0,
  memory_per_connection: 256 << 10,
  shutdown_timeout: 4s,
  limits: tasks.Limits { cpu: :per_slice(10s), memory: 128 << 20 },
}

pub fn handle_connection(edit connection: listener.Connection) fails listener.EndReason {
  var session = Session()
  loop {
    connection.mark_idle()
    size = connection.peek(4).le32(0) else panic("peek returns four bytes")

    // After a bad size, there's no telling where the next message begins.
    if not wire.header_size <= size <= session.message_size { return }
    (tag, request) = wire.decode(connection.read_exact(size))

    // A client that begins with nonsense may be speaking some other protocol.
    if request is :invalid(_) and not session.has_version { return }
    connection.send(wire.encode(Response { tag, reply: session.answer(request) }))
  }
}
