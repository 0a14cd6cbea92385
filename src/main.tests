// These tests run the real main on a simulated network and clock, and look at the bytes it sends.
import server/scenarios { checkpoint, send_sigterm, write_bytes }
import ./messages { counted, le, message, qid, r_error, r_version, t_attach, t_version }

with scenarios

fn with_server(scenario: fn()) {
  scenarios.run(main, settings: ["--listen", "127.0.0.1:8090"], scenario)
}

// Sends bytes on the named connection, which stays open, and returns what arrives within a second.
fn send(client: Str, bytes: [u8]) -> List<u8> { write_bytes(client, bytes, 1s).bytes() }

// Connects, with the root as fid 0.
fn attach(client: Str) {
  expect send(client, t_version(8192, "9P2000")) == r_version(8192, "9P2000")
  expect send(client, t_attach(1, 0, "ann")).get(4) == 105
}

test "a client agrees on a version, and attaches without signing in" {
  with_server(() => {
    expect send("a", t_attach(1, 0, "ann")) == r_error(1, "version not negotiated")
    expect send("a", t_version(8192, "9P1")) == r_version(8192, "unknown")
    expect send("a", t_version(255, "9P2000")) == r_error(0xFFFF, "message size too small")
    expect send("a", t_attach(1, 0, "ann")) == r_error(1, "version not negotiated")
    expect send("a", t_version(1 << 20, "9P2000.L")) == r_version(65_560, "9P2000")

    auth = message(102, 2, le(4, 9) + counted("ann") + counted(""))
    expect send("a", auth) == r_error(2, "authentication not required")
    expect send("a", t_attach(3, 0, "ann")) == message(105, 3, qid(0x80, 0, 0))
    expect send("a", t_attach(4, 0, "ann")) == r_error(4, "fid already in use")
  })
}

test "a message that arrives in pieces is answered once it's whole" {
  with_server(() => {
    bytes = t_version(8192, "9P2000")
    expect send("a", bytes[..2]).is_empty()
    expect send("a", bytes[2..9]).is_empty()
    expect send("a", bytes[9..]) == r_version(8192, "9P2000")
  })
}

test "a message that can't be understood gets an error, and the session carries on" {
  with_server(() => {
    attach("a")
    expect send("a", message(12, 1)) == r_error(1, "Operation not supported")
    expect send("a", message(104, 2, le(4, 1))) == r_error(2, "protocol botch")
    expect send("a", t_attach(3, 1, [0xFF])) == r_error(3, "protocol botch")
    expect send("a", t_attach(4, 1, "a\0b")) == r_error(4, "protocol botch")

    too_long = message(102, 5, le(4, 9) + counted("") + counted("") + le(1, 0))
    expect send("a", too_long) == r_error(5, "protocol botch")
  })
}

test "a bad size closes the connection, once the requests before it are answered" {
  size = each(0, 6, 8193, 0xFFFF_FFFF)
  with_server(() => {
    reply = write_bytes("a", t_version(8192, "9P2000") + le(4, size), 1s)
    expect reply.bytes() == r_version(8192, "9P2000")
    expect reply.is_closed()
  })
}

test "a client that doesn't begin with 9P is disconnected" {
  with_server(() => { expect write_bytes("a", message(12, 1), 1s).is_closed() })
}

test "a shutdown doesn't wait for an idle client" {
  with_server(() => {
    attach("a")
    since = checkpoint()
    send_sigterm()
    expect since.exit_codes() == [0]
    expect checkpoint().at - since.at < 1000
  })
}
