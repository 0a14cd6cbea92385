// What a wstat may change, and who may send it. ending.tests has the wstats that end a pipe.
import ../protocol {
  Refusal, Response, Stat, StatChange, directory_bit, ending_bit, exclusive_bit, messages_bit,
  pipe_bit,
}
import ../tree { Shared }
import ../wire
import ./helpers {
  attached, max_bytes, queue_bits, reading, reading_jobs, sharing_a_pipe, small_tree,
}

with Shared = small_tree()

// The access time and the modification time, as an Rstat has them on the wire.
fn times_in(entry: Stat) -> (u32?, u32?) {
  message = wire.encode(Response { tag: 0, reply: :stat(entry) })
  (message.le32(34), message.le32(38))
}

test "a wstat makes all of its changes or none" {
  var ann = attached()
  ann.make(1, "/a")
  ann.make(2, "/taken")
  ann.put(1, "hello")
  change = StatChange { name: "b", length: 2, mode: 0o600, modified_at: 7, group: "bob" }
  before = ann.entry(1)
  (bad_change, refusal) = each(
    (StatChange { ..change, name: "taken" }, Refusal.exists),
    (StatChange { ..change, name: ".." }, Refusal.bad_name),
    (StatChange { ..change, length: 1 << 63 }, Refusal.no_space),
    (StatChange { ..change, length: max_bytes + 1 }, Refusal.no_space),
    (StatChange { ..change, mode: directory_bit }, Refusal.bad_mode),
    (StatChange { ..change, mode: pipe_bit }, Refusal.bad_mode),
    (StatChange { ..change, owner: "bob" }, Refusal.denied),
  )
  expect ann.ask(:write_stat(1, bad_change)) == :error(refusal)
  expect ann.entry(1) == before and ann.get(1) == "hello"
  expect ann.ask(:walk(0, 3, ["b"])) == :error(:not_found)

  expect ann.ask(:write_stat(1, change)) == :write_stat
  expect ann.ask(:walk(0, 3, ["a"])) == :error(:not_found)
  ann.open_path(3, "/b")
  expect ann.get(3) == "he"
  expect ann.entry(3) is Stat { name: "b", mode: 0o600, modified_at: 7, group: "bob", .. }
}

test "a wstat by another user may repeat an entry, but not change it" {
  var ann = attached(), bob = attached("bob")
  ann.make(1, "/d", directory_bit | 0o755)
  ann.make(2, "/d/a")
  bob.reach(1, "/d/a")
  same = StatChange { name: "a", length: 0, mode: 0o644, owner: "ann", group: "none" }
  expect bob.ask(:write_stat(1, same)) == :write_stat
  change = each(
    StatChange { name: "b" },
    StatChange { length: 1 },
    StatChange { mode: 0o666 },
    StatChange { modified_at: 7 },
    StatChange { group: "bob" },
  )
  expect bob.ask(:write_stat(1, change)) == :error(:denied)
}

test "a new length updates both of a file's times, even if the wstat repeats the old one" {
  var ann = attached()
  ann.make(1, "/a")
  ann.put(1, "hello")
  expect ann.ask(:write_stat(1, StatChange { modified_at: 7 })) == :write_stat
  expect times_in(ann.entry(1)) == (7, 7)

  expect ann.ask(:write_stat(1, StatChange { length: 2, modified_at: 7 })) == :write_stat
  expect ann.get(1) == "he"
  present = u32(Clock.now().seconds())
  expect present != 7 and times_in(ann.entry(1)) == (present, present)
}

test "a file takes its directory's group, whose user can make it append-only while it's open" {
  var ann = attached(), bob = attached("bob")
  ann.make(1, "/d", directory_bit | 0o777)
  expect ann.ask(:write_stat(1, StatChange { group: "bob" })) == :write_stat
  ann.make(2, "/d/a", 0x0400_0000 | 0o660)  // DMTMP
  ann.put(2, "one")
  expect ann.entry(2) is Stat { qid, owner: "ann", group: "bob", .. } and qid.kind == 0x04

  bob.open_path(1, "/d/a")
  expect bob.set_mode(1, 0x4000_0000 | 0o660) == :write_stat  // DMAPPEND
  ann.put(2, "two", offset: 0)
  expect bob.get(1) == "onetwo"
  expect bob.entry(1).qid.kind == 0x40
}

test "nobody can rename the root or shut others out of it" {
  var client = attached(each("ann", "none"))
  change = each(StatChange { name: "b" }, StatChange { mode: directory_bit })
  expect client.ask(:write_stat(0, change)) == :error(:denied)
}

test "a pipe stays a pipe when its permissions change" {
  bits = each(0, messages_bit, ending_bit, messages_bit | ending_bit)
  var (ann, _) = sharing_a_pipe(bits)
  mode = each(0, pipe_bit, bits, pipe_bit | bits) | 0o600
  expect ann.ask(:write_stat(1, StatChange { mode })) == :write_stat
  expect ann.entry(1).mode == (pipe_bit | bits | 0o600)
}

test "only a pipe can have a pipe's other bits, and a wstat can only add the ending bit" {
  var (ann, _) = sharing_a_pipe()
  bits: u32 = each(messages_bit, ending_bit, messages_bit | ending_bit)
  kind = each(0, directory_bit, directory_bit | pipe_bit)
  expect ann.ask(:create(0, "a", kind | bits | 0o666, reading)) == :error(:bad_mode)
  expect ann.ask(:write_stat(1, StatChange { mode: pipe_bit | bits | 0o666 }))
    == if bits == ending_bit { :write_stat } else { :error(:bad_mode) }
}

test "a wstat can't give a plain file or a directory any of a pipe's bits" {
  bits = each(0, pipe_bit) | each(0, messages_bit) | each(0, ending_bit)
  if bits == 0 { return }
  var ann = attached()
  mode = each(0o666, directory_bit | 0o777)
  ann.make(1, "/a", mode)
  expect ann.set_mode(1, mode | bits) == :error(:bad_mode)
  expect ann.entry(1).mode == mode
}

test "a mode that leaves a pipe's mode as it is needs no permission" {
  var ann = reading_jobs(pipe_bit | ending_bit), bob = attached("bob")
  ann.start(1, :read(1, 0, 100))
  bob.reach(1, "/jobs")
  expect bob.ask(:write_stat(1, StatChange { name: "q", mode: 0o666 })) == :write_stat
  expect bob.set_mode(1, ending_bit | 0o666) == :write_stat
  expect bob.set_mode(1, pipe_bit | 0o666) == :write_stat
  expect ann.entry(1).name == "q" and ann.entry(1).mode == (pipe_bit | ending_bit | 0o666)
  expect ann.resume() is none
}

test "adding the ending bit, or changing a pipe's permissions, does need permission" {
  var ann = reading_jobs(queue_bits), bob = attached("bob")
  ann.start(1, :read(1, 0, 100))
  bob.reach(1, "/jobs")
  expect bob.set_mode(1, 0o666) == :write_stat
  ending = StatChange { name: "s", mode: ending_bit | 0o666 }
  expect bob.ask(:write_stat(1, ending)) == :error(:denied)
  expect bob.set_mode(1, 0o644) == :error(:denied)
  expect ann.entry(1).name == "jobs" and ann.entry(1).mode == (queue_bits | 0o666)
  expect ann.resume() is none
}

test "anyone may send just the wstats that would change nothing if the owner sent them" {
  kind = each(0, directory_bit, pipe_bit | each(0, messages_bit) | each(0, ending_bit))
  var ann = attached(), bob = attached("bob")
  ann.make(1, "/a", kind | 0o644)
  bob.reach(1, "/a")
  before = ann.entry(1)
  bits = each(0, pipe_bit) | each(0, messages_bit) | each(0, ending_bit)
  mode = (kind & directory_bit) | bits | each(0o644, 0o600, exclusive_bit | 0o644)
  change = each(
    StatChange { mode },
    StatChange { mode, modified_at: before.modified_at, length: 0, owner: "ann", group: "none" },
  )

  reply = bob.ask(:write_stat(1, change))
  expect ann.entry(1) == before
  changes_nothing = ann.ask(:write_stat(1, change)) == :write_stat and ann.entry(1) == before
  expect reply == if changes_nothing { :write_stat } else { :error(:denied) }
}
