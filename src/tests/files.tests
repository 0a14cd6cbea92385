// Reading and writing plain files.
import ../protocol { Fid, OpenMode, StatChange, append_only_bit }
import ../tree { Shared }
import ./helpers { Few, attached, max_bytes, reading, small_tree, updating }

with Shared = small_tree()

test "one client reads what another wrote, until the file is truncated" {
  var ann = attached(), bob = attached("bob")
  ann.make(1, "/a")
  ann.put(1, "hello")
  ann.put(1, "!", offset: 7)
  bob.reach(1, "/a")
  expect bob.ask(:open(1, reading)) is :open(qid, _) and qid.version == 2
  expect bob.get(1) == "hello\0\0!"
  expect bob.get(1, offset: 1, count: 3) == "ell"
  expect bob.get(1, offset: u64.max_value()) == ""

  bob.reach(2, "/a")
  expect bob.ask(:open(2, OpenMode { ..updating, truncates: true })) is :open(_, _)
  expect ann.get(1) == ""
  expect ann.entry(1).modified_by == "bob"
}

test "a write past the quota changes nothing" {
  var ann = attached()
  ann.make(1, "/a")
  ann.make(2, "/b")
  ann.put(1, "x", offset: max_bytes - 3)
  ann.put(2, "ab")
  expect ann.ask(:write(2, each(u64(1), u64.max_value()), [1, 2])) == :error(:no_space)
  expect ann.get(2) == "ab"
  ann.put(2, "cd")
}

test "an append-only file ignores offsets and truncation" {
  var ann = attached()
  ann.make(1, "/log", append_only_bit | 0o666)
  ann.put(1, "one", offset: u64.max_value())
  ann.open_path(2, "/log", OpenMode { ..updating, truncates: true })
  ann.put(2, "two")
  expect ann.get(1) == "onetwo"
}

type Short = u8 where it <= 12
type FileStep = write(offset: Short, size: Short) | truncate | resize(Short) | reopen

test "two clients' files agree with plain lists, when they run out of room" (
  steps: [(Bool, Few, FileStep); 30],
) {
  room = 24
  var peers = [attached(), attached("bob")], model = List.filled(3, List<u8>())
  peers[0].make(9, "/filler")
  peers[0].put(9, "x", offset: u64(max_bytes - room - 1))
  for fid in 1..=3 {
    peers[0].make(Fid(fid), "/{fid}", if fid == 3 { append_only_bit | 0o666 } else { 0o666 })
    peers[1].open_path(Fid(fid), "/{fid}")
  }

  for number, (is_bob, fid, step) in steps {
    edit peer = peers[Int(is_bob)]
    is_log = fid == 3
    others = model.sum(file => file.size) - model[fid - 1].size
    var wanted = copy model[fid - 1]
    match step {
      :write(offset, size) => {
        bytes = List.filled_by(size, i => u8(1 + number + 16 * i))
        start = if is_log { wanted.size } else { Int(offset) }
        for index, byte in bytes {
          wanted.grow_to(start + index + 1, 0)
          wanted[start + index] = byte
        }

        expect peer.ask(:write(fid, offset, bytes))
          == if others + wanted.size <= room { :write(size) } else { :error(:no_space) }
      }
      :resize(length) if is_log and length != wanted.size => {
        expect peer.ask(:write_stat(fid, StatChange { length })) == :error(:denied)
      }
      :resize(length) => {
        wanted.truncate(length)
        wanted.grow_to(length, 0)
        expect peer.ask(:write_stat(fid, StatChange { length }))
          == if others + wanted.size <= room { :write_stat } else { :error(:no_space) }
      }
      :truncate | :reopen => {
        expect peer.ask(:clunk(fid)) == :clunk
        peer.open_path(fid, "/{fid}", OpenMode { ..updating, truncates: step is :truncate })
        if step is :truncate and not is_log { wanted.clear() }
      }
    }

    if others + wanted.size <= room { model[fid - 1] = wanted }
    for index, file in model { expect peers[Int(not is_bob)].get(Fid(index + 1)) == file }
  }
}
