// These tests run the real main on a simulated network and clock, and look at the bytes it sends.
import tasks
import server/scenarios { checkpoint, close, send_sigterm, wait, write_bytes }
import ./messages {
  counted, ending_bit, is_success, le, messages_bit, o_read, o_read_write, o_remove_on_close,
  o_write, pipe_bit, qid, r_attach, r_clunk, r_create, r_error, r_flush, r_open, r_read, r_remove,
  r_version, r_walk, r_write, r_wstat, t_attach, t_auth, t_clunk, t_create, t_flush, t_open, t_read,
  t_remove, t_unknown, t_version, t_walk, t_write, t_wstat, with_fields,
}

with scenarios

fn with_server(scenario: fn()) {
  scenarios.run(main, settings: ["--listen", "127.0.0.1:8090"], scenario)
}

// Sends bytes on the named connection, which stays open, and returns what arrives within a second.
fn send(client: Str, bytes: [u8]) -> List<u8> { write_bytes(client, bytes, 1s).bytes() }

// Sends bytes, and takes no reply.
fn post(client: Str, bytes: [u8]) { expect write_bytes(client, bytes, 0s).bytes().is_empty() }

// Sends a request that has to succeed.
fn ask(client: Str, request: [u8]) { expect is_success(send(client, request), request) }

// Connects as the user of the same name, with the root as fid 0.
fn attach(client: Str, size: Int = 8192) {
  expect send(client, t_version(size, "9P2000")) == r_version(size, "9P2000")
  ask(client, t_attach(1, 0, client))
}

// These three put `fid` on a file in the root.
fn reach(client: Str, fid: Int, name: Str) { ask(client, t_walk(1, 0, fid, [name])) }

fn open(client: Str, fid: Int, name: Str, how: Int) {
  reach(client, fid, name)
  ask(client, t_open(1, fid, how))
}

fn create(client: Str, fid: Int, name: Str, mode: Int, how: Int) {
  ask(client, t_walk(1, 0, fid, []))
  ask(client, t_create(1, fid, name, mode, how))
}

// Connects each client, with the same pipe open as fid 1.
fn share_pipe(clients: [Str], bits: Int = 0, size: Int = 8192) {
  pipe = qid(0, 0, 1)
  for index, client in clients {
    attach(client, size)
    if index == 0 {
      expect send(client, t_walk(1, 0, 1, [])) == r_walk(1, [])
      expect send(client, t_create(1, 1, "pipe", pipe_bit | bits | 0o666, o_read_write))
        == r_create(1, pipe, size - 24)
    } else {
      expect send(client, t_walk(1, 0, 1, ["pipe"])) == r_walk(1, [pipe])
      expect send(client, t_open(1, 1, o_read_write)) == r_open(1, pipe, size - 24)
    }
  }
}

// Has ann create a stream with no writer, on which bob and cy each have a read waiting as tag 7.
// All three also have fid 2 on it, which isn't open.
fn wait_on_a_new_stream() {
  attach("ann")
  create("ann", 1, "pipe", pipe_bit | 0o666, o_read)
  for client in ["bob", "cy"] {
    attach(client)
    open(client, 1, "pipe", o_read)
    expect send(client, t_read(7, 1, 100)).is_empty()
  }

  for client in ["ann", "bob", "cy"] { reach(client, 2, "pipe") }
}

// Makes a file of 8,000 bytes as fid 2, and returns reads of it whose replies fill the connection.
fn backlog(client: Str, reads: Size) -> List<u8> {
  create(client, 2, client, 0o666, o_read_write)
  expect send(client, t_write(1, 2, "x".repeat(8000))) == r_write(1, 8000)
  List.filled_by(reads, i => t_read(1000 + i, 2, 8000)).join([])
}

test "a client agrees on a version, and attaches without signing in" {
  with_server(() => {
    expect send("ann", t_attach(1, 0, "ann")) == r_error(1, "version not negotiated")
    expect send("ann", t_version(8192, "9P1")) == r_version(8192, "unknown")
    expect send("ann", t_version(255, "9P2000")) == r_error(0xFFFF, "message size too small")
    expect send("ann", t_attach(1, 0, "ann")) == r_error(1, "version not negotiated")
    expect send("ann", t_version(1 << 20, "9P2000.L")) == r_version(65_560, "9P2000")

    expect send("ann", t_auth(2, 9, "ann")) == r_error(2, "authentication not required")
    expect send("ann", t_attach(3, 0, "ann")) == r_attach(3, qid(0x80, 0, 0))
    expect send("ann", t_attach(4, 0, "ann")) == r_error(4, "fid already in use")
  })
}

test "the options limit the files and the bytes, and pipes count toward both" {
  settings = ["--listen", "127.0.0.1:8090", "--max-files", "2", "--max-bytes", "10"]
  scenarios.run(main, settings: settings, () => {
    no_space = r_error(1, "No space left on device")
    attach("ann", size: 65_560)
    create("ann", 1, "file", 0o666, o_read_write)
    create("ann", 2, "pipe", pipe_bit | 0o666, o_read_write)
    expect send("ann", t_create(1, 0, "third", 0o666, o_read_write)) == no_space
    expect send("ann", t_write(1, 1, "123456")) == r_write(1, 6)
    expect send("ann", t_write(1, 2, "12345")) == no_space
    expect send("ann", t_write(1, 2, "1234")) == r_write(1, 4)
  })
}

test "a message that arrives in pieces is answered once it's whole" {
  with_server(() => {
    bytes = t_version(8192, "9P2000")
    expect send("ann", bytes[..2]).is_empty()
    expect send("ann", bytes[2..9]).is_empty()
    expect send("ann", bytes[9..]) == r_version(8192, "9P2000")
  })
}

test "the replies are the same wherever the requests are cut" (cuts: [u8; 3]) {
  with_server(() => {
    share_pipe(["ann"])
    bytes = t_write(1, 1, "abc") + t_read(2, 1, 2) + t_flush(3, 2) + t_read(4, 1, 9)
    var replies = List<u8>(), sent = 0
    for end in cuts.map(cut => Int(cut) % bytes.size).sorted() + [bytes.size] {
      replies.extend(send("ann", bytes[sent..end]))
      sent = end
    }

    expect replies == r_write(1, 3) + r_read(2, "ab") + r_flush(3) + r_read(4, "c")
  })
}

test "a message that can't be understood gets an error, and the session carries on" {
  with_server(() => {
    attach("ann")
    expect send("ann", t_unknown(1)) == r_error(1, "Operation not supported")
    expect send("ann", with_fields(t_attach(2, 1, ""), le(4, 1))) == r_error(2, "protocol botch")
    expect send("ann", t_attach(3, 1, [0xFF])) == r_error(3, "protocol botch")
    expect send("ann", t_attach(4, 1, "a\0b")) == r_error(4, "protocol botch")

    too_long = with_fields(t_auth(5, 9, ""), le(4, 9) + counted("") + counted("") + le(1, 0))
    expect send("ann", too_long) == r_error(5, "protocol botch")
  })
}

test "a bad size closes the connection, once the requests before it are answered" {
  size = each(0, 6, 8193, 0xFFFF_FFFF)
  with_server(() => {
    reply = write_bytes("ann", t_version(8192, "9P2000") + le(4, size), 1s)
    expect reply.bytes() == r_version(8192, "9P2000")
    expect reply.is_closed()
  })
}

test "a client that doesn't begin with 9P is disconnected" {
  with_server(() => { expect write_bytes("ann", t_unknown(1), 1s).is_closed() })
}

test "a shutdown doesn't wait for an idle client, or for a waiting read" {
  with_server(() => {
    share_pipe(["ann", "bob"])
    expect send("bob", t_read(1, 1, 9)).is_empty()
    since = checkpoint()
    send_sigterm()
    expect since.exit_codes() == [0]
    expect checkpoint().at - since.at < 1000
  })
}

test "a read waits as long as it takes, even behind half of another message" {
  with_server(() => {
    share_pipe(["ann", "bob"])
    expect send("ann", t_read(7, 1, 2) + t_walk(8, 0, 2, [])) == r_walk(8, [])
    wait(2h)
    next = t_read(9, 1, 2)
    expect send("ann", next[..10]).is_empty()
    expect send("bob", t_write(1, 1, "abc")) == r_write(1, 3)
    expect send("ann", []) == r_read(7, "ab")
    expect send("ann", next[10..]) == r_read(9, "c")
  })
}

test "a dropped connection's read takes nothing, and its scratch file is removed" {
  with_server(() => {
    share_pipe(["ann", "bob"])
    ask("ann", t_create(1, 0, "scratch", 0o666, o_read_write | o_remove_on_close))
    expect send("ann", t_read(7, 1, 9)).is_empty()
    close("ann")
    wait(1s)
    expect send("bob", t_write(1, 1, "abc")) == r_write(1, 3)
    expect send("bob", t_read(1, 1, 9)) == r_read(1, "abc")
    expect send("bob", t_walk(1, 0, 2, ["scratch"])) == r_error(1, "file does not exist")
  })
}

test "reusing the tag of a waiting call closes the connection" {
  with_server(() => {
    share_pipe(["ann"])
    reply = write_bytes("ann", t_read(7, 1, 9) + t_write(7, 1, "x"), 1s)
    expect reply.bytes().is_empty() and reply.is_closed()
  })
}

test "a client that never agrees on a version is disconnected" {
  with_server(() => {
    expect send("ann", t_version(8192, "9P1")) == r_version(8192, "unknown")
    expect write_bytes("ann", [], 2m).is_closed()
  })
}

test "of clients that create one name at once, just one succeeds" {
  with_server(() => {
    clients = ["ann", "bob", "cy"]
    for client in clients { attach(client) }
    request = t_create(1, 0, "x", 0o666, o_read_write)
    replies = simulate(only: [], () => tasks.map(clients, client => send(client, request)))
    expect replies.count(reply => is_success(reply, request)) == 1
    expect replies.count(reply => reply == r_error(1, "file already exists")) == 2
  })
}

test "clients that read and write a pipe at once get each byte once" {
  with_server(() => {
    clients = ["ann", "bob", "cy", "dee"]
    share_pipe(["ann", "bob", "cy", "dee"])
    requests = [t_read(1, 1, 1), t_read(1, 1, 1), t_write(1, 1, "x"), t_write(1, 1, "y")]
    replies = simulate(only: [], () => tasks.map_index(4, i => send(clients[i], requests[i])))
    expect replies[..2].sorted() == [r_read(1, "x"), r_read(1, "y")]
  })
}

test "a flushed read gets no reply and takes nothing, and its tag can be used again" {
  with_server(() => {
    share_pipe(["ann", "bob"])
    expect send("ann", t_read(7, 1, 9)).is_empty()
    flushes = t_flush(8, 7) + t_flush(9, 7) + t_flush(10, 8) + t_flush(11, 11)
    expect send("ann", flushes) == r_flush(8) + r_flush(9) + r_flush(10) + r_flush(11)
    expect send("bob", t_write(1, 1, "abc")) == r_write(1, 3)
    expect send("ann", []).is_empty()
    expect send("ann", t_read(7, 1, 9)) == r_read(7, "abc")
  })
}

test "when a flush races a write, the data comes before the flush's reply or stays in the pipe" {
  with_server(() => {
    clients = ["ann", "bob"]
    share_pipe(["ann", "bob"])
    expect send("ann", t_read(7, 1, 9)).is_empty()
    requests = [t_flush(8, 7), t_write(1, 1, "abc")]
    replies = simulate(only: [], () => tasks.map_index(2, i => send(clients[i], requests[i])))

    was_abandoned = replies[0] == r_flush(8)
    if not was_abandoned { expect replies[0] == r_read(7, "abc") + r_flush(8) }
    expect send("bob", t_write(1, 1, "!")) == r_write(1, 1)
    expect send("ann", t_read(9, 1, 9)) == r_read(9, if was_abandoned { "abc!" } else { "!" })
  })
}

test "a client that stops reading its replies doesn't keep a pipe's data from others" {
  with_server(() => {
    share_pipe(["stalled", "bob"])
    for tag in 1..=30 { expect send("stalled", t_read(tag, 1, 8000)).is_empty() }

    // The stalled client takes these until its connection is full, and the rest stay in the pipe.
    block = "x".repeat(8000)
    for _ in 0..14 { expect send("bob", t_write(1, 1, block)) == r_write(1, 8000) }
    expect send("bob", t_read(1, 1, 3)) == r_read(1, "xxx")
  })
}

test "a request that arrives while waiting calls are being answered is answered too" {
  with_server(() => {
    share_pipe(["slow", "bob"])
    for tag in 1..=12 { expect send("slow", t_read(tag, 1, 8000)).is_empty() }

    // The slow client's connection fills up before its last reads are answered.
    block = "x".repeat(8000)
    for _ in 1..=12 { expect send("bob", t_write(1, 1, block)) == r_write(1, 8000) }
    replies = List.filled_by(12, i => r_read(i + 1, block)).join([])
    expect send("slow", t_flush(20, 99)) == replies + r_flush(20)
  })
}

test "a write that waits is woken by another client's read, and a flushed one adds nothing" {
  with_server(() => {
    share_pipe(["ann", "bob"])
    block = "x".repeat(4096)
    for _ in 0..16 { expect send("ann", t_write(1, 1, block)) == r_write(1, 4096) }
    expect send("ann", t_write(7, 1, "lost") + t_write(8, 1, "kept") + t_flush(9, 7)) == r_flush(9)

    expect send("bob", t_read(1, 1, 4096)) == r_read(1, block)
    expect send("ann", []) == r_write(8, 4)
    for _ in 0..15 { expect send("bob", t_read(1, 1, 4096)) == r_read(1, block) }
    expect send("bob", t_read(1, 1, 4096)) == r_read(1, "kept")
  })
}

test "when a flush races a read, a waiting write is either answered or left out of the pipe" {
  with_server(() => {
    clients = ["ann", "bob"]
    share_pipe(["ann", "bob"])
    block = "x".repeat(4096)
    for _ in 0..16 { expect send("ann", t_write(1, 1, block)) == r_write(1, 4096) }
    expect send("ann", t_write(7, 1, "abc")).is_empty()
    requests = [t_flush(8, 7), t_read(1, 1, 4096)]
    replies = simulate(only: [], () => tasks.map_index(2, i => send(clients[i], requests[i])))

    was_abandoned = replies[0] == r_flush(8)
    if not was_abandoned { expect replies[0] == r_write(7, 3) + r_flush(8) }
    for _ in 0..15 { expect send("bob", t_read(1, 1, 4096)) == r_read(1, block) }
    expect send("bob", t_write(1, 1, "!")) == r_write(1, 1)
    expect send("bob", t_read(1, 1, 9)) == r_read(1, if was_abandoned { "!" } else { "abc!" })
  })
}

test "a waiting read is woken when its pipe is removed, even by a dropped connection" {
  is_dropped = each(false, true)
  with_server(() => {
    share_pipe(["ann", "bob"])
    expect send("ann", t_read(7, 1, 9)).is_empty()
    if is_dropped {
      open("bob", 2, "pipe", o_read | o_remove_on_close)
      close("bob")
    } else {
      expect send("bob", t_remove(1, 1)) == r_remove(1)
    }

    expect send("ann", []) == r_read(7, "")
  })
}

test "a client that closes one of its two fids on a pipe is still woken" {
  with_server(() => {
    share_pipe(["ann", "bob"])
    open("ann", 2, "pipe", o_read)
    expect send("ann", t_read(7, 1, 9) + t_clunk(8, 2)) == r_clunk(8)
    expect send("bob", t_write(1, 1, "abc")) == r_write(1, 3)
    expect send("ann", []) == r_read(7, "abc")
  })
}

test "a waiting read is answered empty once its pipe's last writer has gone" {
  with_server(() => {
    for client in ["ann", "bob", "producer"] { attach(client) }
    ask("ann", t_create(1, 0, "pipe", pipe_bit | ending_bit | 0o666, o_read))
    expect send("ann", t_read(7, 0, 100)).is_empty()
    for client in ["producer", "bob"] { open(client, 1, "pipe", o_write) }

    expect send("producer", t_write(1, 1, "one") + t_clunk(2, 1)) == r_write(1, 3) + r_clunk(2)
    expect send("ann", []) == r_read(7, "one")
    expect send("ann", t_read(8, 0, 100)).is_empty()
    close("bob")
    expect send("ann", []) == r_read(8, "")

    reach("producer", 1, "pipe")
    expect send("producer", t_open(1, 1, o_write)) == r_error(1, "pipe has ended")
    ask("producer", t_open(1, 0, o_read))
    expect send("producer", t_read(1, 0, 100)).contains(counted("pipe"))
  })
}

test "a wstat through a fid that isn't open ends a pipe, and wakes all of its readers" {
  with_server(() => {
    wait_on_a_new_stream()
    expect send("ann", t_read(7, 1, 100)).is_empty()
    expect send("ann", t_wstat(1, 2, pipe_bit | ending_bit | 0o666)) == r_wstat(1) + r_read(7, "")
    for client in ["bob", "cy"] { expect send(client, []) == r_read(7, "") }
    for how in [o_write, o_read_write] {
      expect send("bob", t_open(1, 2, how)) == r_error(1, "pipe has ended")
    }
  })
}

test "when a wstat races a producer, the job is either refused or read before the end" {
  with_server(() => {
    wait_on_a_new_stream()
    attach("producer")
    reach("producer", 1, "pipe")
    clients = ["ann", "producer"]
    produce = t_open(1, 1, o_write) + t_write(2, 1, "job") + t_clunk(3, 1)
    requests = [t_wstat(1, 2, pipe_bit | ending_bit | 0o666), produce]
    replies = simulate(only: [], () => tasks.map_index(2, i => send(clients[i], requests[i])))

    was_refused = replies[1].starts_with(r_error(1, "pipe has ended"))
    expect replies[0] == r_wstat(1)
    expect replies[1].contains(r_write(2, 3)) == not was_refused
    expect send("bob", []) == r_read(7, if was_refused { "" } else { "job" })
    expect send("cy", []) == r_read(7, "")
  })
}

test "reads are served in the order that they arrived, across connections" {
  with_server(() => {
    share_pipe(["ann", "bob", "cy", "producer"])
    for tag, client in ["ann", "bob", "cy", "ann"] {
      expect send(client, t_read(tag, 1, 1)).is_empty()
    }

    expect send("bob", t_flush(9, 1)) == r_flush(9)
    expect send("producer", t_write(1, 1, "xyz")) == r_write(1, 3)
    expect send("ann", []) == r_read(0, "x") + r_read(3, "z")
    expect send("cy", []) == r_read(2, "y")
    expect send("bob", []).is_empty()
  })
}

test "writes are served in the order that they arrived, less a dropped connection's" {
  with_server(() => {
    share_pipe(["ann", "bob", "cy", "producer"], size: 65_560)
    block = "x".repeat(65_536)
    expect send("producer", t_write(1, 1, block)) == r_write(1, 65_536)
    for client in ["ann", "bob", "cy"] {
      expect send(client, t_write(1, 1, client[..1])).is_empty()
    }

    close("bob")
    wait(1s)
    expect send("producer", t_read(1, 1, 65_536)) == r_read(1, block)
    for client in ["ann", "cy"] { expect send(client, []) == r_write(1, 1) }
    expect send("producer", t_read(1, 1, 100)) == r_read(1, "ac")
  })
}

test "a new read doesn't overtake a waiting one, even right behind the write that feeds it" {
  with_server(() => {
    share_pipe(["ann", "bob"])
    expect send("ann", t_read(7, 1, 1)).is_empty()
    expect send("bob", t_write(1, 1, "xy") + t_read(2, 1, 1)) == r_write(1, 2) + r_read(2, "y")
    expect send("ann", []) == r_read(7, "x")
  })
}

test "when the first in line is abandoned, the next is served with no further request" {
  abandon = each(t_flush(3, 7), t_clunk(3, 1), t_remove(3, 1), t_version(8192, "9P2000"), le(4, 0))
  with_server(() => {
    share_pipe(["ann", "bob"])
    open("ann", 2, "pipe", o_write)
    for client in ["ann", "bob"] { expect send(client, t_read(7, 1, 9)).is_empty() }
    expect send("ann", t_write(1, 2, "job") + abandon).starts_with(r_write(1, 3))
    expect send("bob", []) == r_read(7, "job")
  })
}

test "a read that's too small for a message wakes the next in line" {
  with_server(() => {
    share_pipe(["ann", "bob", "producer"], messages_bit)
    expect send("ann", t_read(7, 1, 2)).is_empty()
    expect send("bob", t_read(7, 1, 100)).is_empty()
    expect send("producer", t_write(1, 1, "hello")) == r_write(1, 5)
    expect send("ann", []) == r_error(7, "message too long")
    expect send("bob", []) == r_read(7, "hello")
  })
}

test "stalled clients delay another by a second at most, and get their places back" {
  reads = each(9..=20)  // The server is held up at a different point for each.
  with_server(() => {
    share_pipe(["ann", "bob", "cy", "producer"], messages_bit)
    backlogs = [backlog("ann", reads), backlog("cy", reads)]
    for client in ["ann", "cy"] {
      expect send(client, List.filled_by(50, i => t_read(i, 1, 100)).join([])).is_empty()
    }

    expect send("bob", t_read(7, 1, 100) + t_read(8, 1, 100)).is_empty()
    post("ann", backlogs[0])
    post("cy", backlogs[1])
    post("producer", t_write(1, 1, "x"))
    expect send("bob", []) == r_read(7, "x")

    expect send("ann", []).size == reads * 8011
    expect send("producer", t_write(2, 1, "y")) == r_write(1, 1) + r_write(2, 1)
    expect send("ann", []) == r_read(0, "y")
  })
}

test "a client that pauses for a moment keeps its turn" {
  with_server(() => {
    share_pipe(["ann", "bob", "producer"])
    requests = backlog("ann", 20)
    for client in ["ann", "bob"] { expect send(client, t_read(7, 1, 100)).is_empty() }
    post("ann", requests)
    post("producer", t_write(1, 1, "x"))
    wait(600ms)
    expect send("ann", []).contains(r_read(7, "x"))
    expect send("bob", []).is_empty()
  })
}

test "a stalled client's waiting write is passed over, and is written once it catches up" {
  with_server(() => {
    share_pipe(["ann", "bob", "producer"], size: 65_560)
    block = "x".repeat(65_536)
    expect send("producer", t_write(1, 1, block)) == r_write(1, 65_536)
    requests = backlog("ann", 30)
    for client in ["ann", "bob"] { expect send(client, t_write(7, 1, client[..1])).is_empty() }
    post("ann", requests)
    expect send("producer", t_read(1, 1, 65_536)) == r_read(1, block)
    expect send("bob", []) == r_write(7, 1)
    expect send("ann", []).contains(r_write(7, 1))
    expect send("producer", t_read(1, 1, 100)) == r_read(1, "ba")
  })
}

test "a client with a backlog takes its turn between two of its other replies" {
  with_server(() => {
    share_pipe(["ann", "bob", "producer"])
    requests = backlog("ann", 60)
    for client in ["ann", "bob"] { expect send(client, t_read(7, 1, 1)).is_empty() }
    post("ann", requests)
    expect send("producer", t_write(1, 1, "yz")) == r_write(1, 2)

    replies = send("ann", [])
    expect replies.size == 60 * 8011 + r_read(7, "y").size
    expect replies.find_bytes(r_read(7, "y")) is some(at) and at < 30 * 8011
    expect send("bob", []) == r_read(7, "z")
  })
}

test "a client that stalls in the same batch as its first waiting call is passed over too" {
  (reads, ahead) = (each(9, 10, 17, 30), each(0, 4, 8))
  with_server(() => {
    share_pipe(["ann", "bob", "producer"])
    requests = backlog("ann", reads)
    post("ann", requests[..23 * ahead] + t_read(7, 1, 100) + requests[23 * ahead..])
    wait(100ms)
    post("bob", t_read(7, 1, 100))
    post("producer", t_write(1, 1, "x"))
    expect send("bob", []) == r_read(7, "x")
  })
}

test "when a flush races a producer, the jobs still go out in the line's order" {
  with_server(() => {
    share_pipe(["ann", "bob", "cy", "producer"], messages_bit)
    for client in ["ann", "bob", "cy"] { expect send(client, t_read(7, 1, 9)).is_empty() }
    clients = ["ann", "producer"]
    requests = [t_flush(8, 7), t_write(1, 1, "one") + t_write(2, 1, "two")]
    replies = simulate(only: [], () => tasks.map_index(2, i => send(clients[i], requests[i])))

    was_abandoned = replies[0] == r_flush(8)
    if not was_abandoned { expect replies[0] == r_read(7, "one") + r_flush(8) }
    expect send("bob", []) == r_read(7, if was_abandoned { "one" } else { "two" })
    expect send("cy", []) == if was_abandoned { r_read(7, "two") } else { [] }
  })
}

test "a writer that stays stalled is dropped after a minute, which ends its pipe" {
  with_server(() => {
    share_pipe(["ann"], ending_bit)
    attach("bob")
    open("bob", 1, "pipe", o_read)
    post("ann", t_read(7, 1, 9) + backlog("ann", 20))
    wait(50s)
    expect send("bob", t_read(7, 1, 9)).is_empty()
    wait(20s)
    expect send("bob", []) == r_read(7, "")
  })
}

test "a shutdown ends on time with a stalled client in line" {
  with_server(() => {
    share_pipe(["ann"])
    post("ann", t_read(7, 1, 9) + backlog("ann", 20))
    wait(each(100ms, 2s))
    since = checkpoint()
    send_sigterm()
    expect since.exit_codes() == [0]
    expect checkpoint().at - since.at <= 4000
  })
}
