// Handles one connection: it splits the input into messages, and sends the session's replies.
// One task does all of that, so replies leave in the order that the session gives them.
import tasks
import server/listener
import ./file_data
import ./lineup { Lineup }
import ./protocol { Request, Response, Tag }
import ./session { Session }
import ./stall
import ./wire

const idle_timeout = 60s

// How long a client's backlog of requests may keep it from taking its turn at a pipe.
const max_batch_time = 10ms

// Nothing wakes the server when a stalled client takes the last of its replies.
const catch_up_interval = 10ms

pub fn options(max_file_size: Size) -> listener.Options {
  listener.Options {
    files_per_connection: 0,
    memory_per_connection: 256 << 10,
    idle_timeout,
    shutdown_timeout: 4s,
    limits: tasks.Limits {
      cpu: :per_slice(10s),
      memory: (128 << 20) + file_data.memory_to_truncate(max_file_size),
    },
  }
}

pub fn handle_connection(edit connection: listener.Connection) fails listener.EndReason {
  // A close abandons the waiting calls, so each is only resumed after a fresh look for one.
  claim before resume_call(_, _) {
    not listener.Connection.wait_for returned :peer_closed
      and after listener.Connection.wait_for_more_input_or(_) returned _ {
        listener.Connection.wait_for called
      }
      and after send(_, _) returned _ { listener.Connection.wait_for called }
  }

  var session = Session()
  loop {
    invariant session.has_left() == (listener.Connection.wait_for returned :peer_closed)

    connection.mark_idle()

    // A mounted tree may be quiet for days. TCP keepalive drops a client that's dead.
    is_behind = session.lineup.places.stalled_at is not none and session.lineup.has_calls()
    timeout = if is_behind {
      catch_up_interval
    } else if session.has_version {
      forever
    } else {
      idle_timeout
    }

    event = connection.wait_for_more_input_or(
      session.lineup.wakeup(),
      timeout,
      () => session.lineup.is_in_line() and session.lineup.can_resume(),
    )
    if event is :timed_out and not is_behind { fail :idle }

    stall.check_caught_up(connection.socket, edit session.lineup)
    answer_batch(edit connection, edit session) catch BrokenProtocol(_) { return }
    while session.lineup.is_in_line() and session.lineup.can_resume() {
      // The close may be queued behind requests that haven't been read yet.
      if connection.wait_for(session.lineup.wakeup(), 0s, () => false) is :peer_closed {
        session.lineup.mark_left()
      } else {
        resume_call(edit connection, edit session)
      }
    }
  }
}

// The client sent something that can't be answered, even with an error.
data BrokenProtocol {}

// Answers the whole messages that have arrived, and leaves the rest of the input buffered.
fn answer_batch(edit connection: listener.Connection, edit session: Session) {
  claim session.has_left() == (old session).has_left()

  // Watching for a stall takes a task, and a client with no waiting call can't hold anybody up.
  while not session.lineup.has_calls() {
    if not answer_next(edit connection, edit session) { return }
  }

  // From here on its turn may come, so the batch ends at a deadline. That also ends it after a
  // reply that was held up, as `stall.watch` needs.
  deadline = Clock.monotonic() + max_batch_time
  stall.watch(edit connection, edit session, (edit watched, edit asker) => {
    while answer_next(edit watched, edit asker) {
      if Clock.monotonic() > deadline { break }
    }
  })
}

// Answers one message, or returns false if the next hasn't all arrived.
fn answer_next(edit connection: listener.Connection, edit session: Session) -> Bool {
  claim before answer_request(_, _, tag, request) {
    last wire.decode returned decoded and decoded == (tag, request)
  }

  claim if succeeds { answer_request.calls.size == wire.decode.calls.size }
  claim session.has_left() == (old session).has_left()

  size = connection.buffered().le32(0) else return false

  // After a bad size, there's no telling where the next message begins.
  if not wire.header_size <= size <= session.message_size { fail BrokenProtocol {} }
  if connection.buffered_size() < size { return false }
  (tag, request) = wire.decode(connection.buffered()[..size])
  connection.skip(size)

  // A client that begins with nonsense may be speaking some other protocol.
  if request is :invalid(_) and not session.has_version { fail BrokenProtocol {} }

  // Any reply with this tag would be taken for the reply to the call that's waiting.
  if session.lineup.waiting.has(tag) { fail BrokenProtocol {} }
  answer_request(edit connection, edit session, tag, request)
  true
}

fn answer_request(
  edit connection: listener.Connection,
  edit session: Session,
  tag: Tag,
  request: Request,
) {
  proved require not session.lineup.waiting.has(tag)

  // Each of the session's replies is sent once and in order, unless the connection ends.
  claim Session.answer.calls.size == 1
  claim before send(_, response) {
    last Session.answer returned responses and responses.get(send.calls.size) == response
  }

  claim if succeeds {
    last Session.answer returned responses and send.calls.size == responses.size
  }

  for response in session.answer(tag, request) { send(edit connection, response) }
}

// Answers one waiting call, unless its turn has passed.
fn resume_call(edit connection: listener.Connection, edit session: Session) {
  claim session.has_left() == (old session).has_left()

  // A reply is sent as soon as it's made, so no flush can come between.
  claim Lineup.resume.calls.size == 1
  claim before send(_, response) { Lineup.resume returned some(response) }
  claim if succeeds {
    send.calls.size == if Lineup.resume returned none { 0 } else { 1 }
  }

  if session.lineup.resume() is some(response) {
    stall.watch(edit connection, edit session, (edit watched, _) => send(edit watched, response))
  }
}

fn send(edit connection: listener.Connection, response: Response) {
  claim before listener.Connection.send(_, bytes) { bytes == wire.encode(response) }
  claim listener.Connection.send.calls.size == 1

  connection.send(wire.encode(response))

  // One client's long batch of requests mustn't hold up the others.
  if not tasks.yield_now() { fail listener.EndReason.aborted }
}
