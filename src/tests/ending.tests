// A pipe's end: when it's removed, when its last writer goes, and when a wstat asks for it.
import ../protocol {
  Access, OpenMode, Refusal, Response, StatChange, Tag, directory_bit, ending_bit, messages_bit,
  no_fid, pipe_bit,
}
import ../tree { Shared }
import ./helpers {
  Few, attached, pattern, queue_bits, read_reply, reading, reading_jobs, sharing_a_pipe, small_tree,
  updating, writing,
}

with Shared = small_tree()

test "a removed pipe gives up what it holds, and then ends" {
  var (ann, bob) = sharing_a_pipe()
  ann.start(1, :read(1, 0, 9))
  ann.start(2, :read(1, 0, 9))
  bob.put(1, "last")
  expect bob.ask(:remove(1)) == :remove
  expect ann.resume() == read_reply(1, "last")
  expect ann.resume() == read_reply(2, "")
  expect ann.ask(:write(1, 0, [1])) == :error(:removed)
}

test "a removed pipe can be given the ending bit until it's closed" {
  var (ann, bob) = sharing_a_pipe()
  ann.reach(2, "/pipe")
  bob.put(1, "last")
  expect bob.ask(:remove(1)) == :remove
  expect ann.set_mode(2, ending_bit | 0o666) == :write_stat
  for wanted in ["last", ""] { expect ann.get(1) == wanted }
  expect ann.ask(:clunk(1)) == :clunk
  expect ann.set_mode(2, ending_bit | 0o666) == :error(:removed)
}

test "a late reader gets what's left in a pipe that has ended, and then empty reads" {
  var producer = attached(), worker = attached()
  expect producer.ask(:create(0, "jobs", queue_bits | ending_bit | 0o666, writing)) is :create(_, _)
  for job in ["a", "b"] { producer.put(0, job) }
  expect producer.ask(:version(8192, "9P2000")) is :version(_, _)
  worker.open_path(1, "/jobs", reading)
  for wanted in ["a", "b", "", ""] { expect worker.get(1) == wanted }
}

test "a producer that clunks loses its waiting write, and the worker sees a normal end" {
  var ann = attached(), bob = attached("bob")
  expect ann.ask(:create(0, "jobs", queue_bits | ending_bit | 0o666, writing)) is :create(_, _)
  bob.open_path(1, "/jobs", reading)
  ann.put(0, pattern[..65_536])
  ann.start(1, :write(0, 0, "late".bytes))
  expect ann.answer(2, :clunk(0))
    == [Response { tag: 1, reply: :error(:clunked) }, Response { tag: 2, reply: :clunk }]
  expect bob.get(1, count: 65_536) == pattern[..65_536]
  expect bob.get(1) == ""
}

test "a refused remove ends a pipe, and removing one ends it while it still has a writer" {
  var ann = attached(), bob = attached("bob")
  ann.make(1, "/d", directory_bit | 0o777)
  ann.reach(2, "/d")
  expect ann.ask(:create(2, "p", pipe_bit | ending_bit | 0o666, reading)) is :create(_, _)
  expect ann.ask(:write_stat(1, StatChange { mode: directory_bit | 0o755 })) == :write_stat
  bob.open_path(1, "/d/p", writing)
  ann.start(1, :read(2, 0, 9))
  if each(false, true) {
    expect bob.ask(:remove(1)) == :error(:denied)
  } else {
    ann.reach(3, "/d/p")
    expect ann.ask(:remove(3)) == :remove
    expect bob.ask(:write(1, 0, [1])) == :error(:removed)
  }

  expect ann.resume() == read_reply(1, "")
}

test "repeating the ending bit doesn't end a pipe that's waiting for its first writer" {
  var ann = reading_jobs(pipe_bit | ending_bit), bob = attached("bob")
  ann.start(1, :read(1, 0, 100))
  expect ann.set_mode(1, pipe_bit | ending_bit | 0o662) == :write_stat
  expect ann.resume() is none
  bob.open_path(1, "/jobs", writing)
  bob.put(1, "x")
  expect bob.ask(:clunk(1)) == :clunk
  expect ann.resume() == read_reply(1, "x")
  expect ann.get(1) == ""
}

test "a queue that a wstat ends keeps its jobs for a worker that comes later" {
  var ann = reading_jobs(queue_bits), bobs = [attached("bob"), attached("bob")]
  for index, job in ["job1", "job2"] {
    bobs[index].open_path(1, "/jobs", writing)
    bobs[index].put(1, job)
    expect bobs[index].ask(:clunk(1)) == :clunk
  }

  expect ann.set_mode(1, queue_bits | ending_bit | 0o666) == :write_stat
  expect ann.entry(1).mode == (queue_bits | ending_bit | 0o666) and ann.entry(1).length == 8
  expect ann.ask(:clunk(1)) == :clunk
  ann.open_path(1, "/", reading)
  expect ann.list(1) == "jobs"
  bobs[0].open_path(1, "/jobs", reading)
  for wanted in ["job1", "job2", "", ""] { expect bobs[0].get(1) == wanted }
}

test "one wstat can end a pipe, rename it and change its permissions" {
  var ann = reading_jobs(queue_bits)
  change = StatChange { name: "done", mode: ending_bit | 0o644 }
  expect ann.ask(:write_stat(1, change)) == :write_stat
  expect ann.entry(1).name == "done" and ann.entry(1).mode == (queue_bits | ending_bit | 0o644)
  expect ann.get(1) == ""
}

test "a wstat that's refused ends no pipe" {
  var ann = reading_jobs(pipe_bit), bob = attached("bob")
  ann.start(1, :read(1, 0, 100))
  bob.reach(1, "/jobs")
  ending = StatChange { mode: pipe_bit | ending_bit | 0o666 }
  expect bob.ask(:write_stat(1, ending)) == :error(:denied)
  for (change, refusal) in [
    (StatChange { ..ending, owner: "bob" }, Refusal.denied),
    (StatChange { mode: queue_bits | ending_bit | 0o666 }, Refusal.bad_mode),
    (StatChange { ..ending, name: ".." }, Refusal.bad_name),
    (StatChange { ..ending, length: 1 }, Refusal.denied),
    (StatChange { ..ending, group: "x".repeat(256) }, Refusal.bad_user),
  ] {
    expect ann.ask(:write_stat(1, change)) == :error(refusal)
  }

  expect ann.entry(1).mode == (pipe_bit | 0o666)
  expect ann.resume() is none
  bob.open_path(2, "/jobs", writing)
  bob.put(2, "x")
  expect ann.resume() == read_reply(1, "x")
}

test "a wstat that sends back a queue's entry only ends it if the length is up to date" {
  var ann = reading_jobs(queue_bits), bob = attached("bob")
  bob.open_path(1, "/jobs", writing)
  for job in ["job1", "job2"] { bob.put(1, job) }
  expect bob.ask(:clunk(1)) == :clunk
  entry = ann.entry(1)
  expect entry.length == 8
  expect ann.get(1) == "job1"

  change = StatChange {
    mode: entry.mode | ending_bit,
    modified_at: entry.modified_at,
    length: u64(entry.length),
    name: entry.name,
    owner: entry.owner,
    group: entry.group,
  }

  expect ann.ask(:write_stat(1, change)) == :error(:denied)
  expect ann.entry(1).mode == entry.mode
  expect ann.ask(:write_stat(1, StatChange { ..change, length: 4 })) == :write_stat
  for wanted in ["job2", ""] { expect ann.get(1) == wanted }
}

test "a pipe's group may end it too, and leaving the bit out later doesn't undo that" {
  var ann = reading_jobs(pipe_bit), bob = attached("bob")
  expect ann.ask(:write_stat(1, StatChange { group: "bob" })) == :write_stat
  bob.reach(1, "/jobs")
  expect bob.set_mode(1, ending_bit | 0o666) == :write_stat
  expect ann.set_mode(1, pipe_bit | 0o666) == :write_stat
  expect ann.entry(1).mode == (pipe_bit | ending_bit | 0o666)
  expect ann.get(1) == ""
  expect bob.ask(:open(1, writing)) == :error(:pipe_ended)
}

test "a wstat shuts new writers out at once, but the end waits for those that the pipe has" {
  var ann = reading_jobs(pipe_bit | each(0, messages_bit)), bob = attached("bob")
  bob.open_path(1, "/jobs", each(writing, updating))
  bob.put(1, pattern[..65_536])
  bob.start(1, :write(1, 0, ['y']))
  expect ann.set_mode(1, ending_bit | 0o666) == :write_stat
  bob.reach(2, "/jobs")
  expect bob.ask(:open(2, writing)) == :error(:pipe_ended)

  expect bob.resume() is none
  expect ann.get(1, count: 65_536) == pattern[..65_536]
  expect bob.resume() == Response { tag: 1, reply: :write(1) }
  expect ann.get(1) == "y"
  for tag in 1..=2 { ann.start(Tag(tag), :read(1, 0, 100)) }
  bob.put(1, "z")
  expect ann.resume() == read_reply(1, "z")
  expect ann.resume() is none
  expect bob.ask(:clunk(1)) == :clunk
  expect ann.resume() == read_reply(2, "")
}

type Visit =
  | open(Access, truncates: Bool)
  | clunk
  | new_version
  | reconnect
  | set_mode(with_bit: Bool)

test "a pipe with the ending bit ends just when it has no writer, after a first one or a wstat" (
  has_bit: Bool,
  steps: [(Bool, Few, Visit); 16],
) {
  var watcher = attached(), peers = [attached(), attached("bob")]
  mode = pipe_bit | 0o777 | if has_bit { ending_bit } else { 0 }
  expect watcher.ask(:create(0, "pipe", mode, reading)) is :create(_, _)
  watcher.start(1, :read(0, 0, 1))

  var opens = Map<(Bool, Few), Bool>(), had_writer = false, has_ended = false, was_added = false
  for (is_bob, fid, step) in steps {
    edit peer = peers[Int(is_bob)]
    match (step, opens.has((is_bob, fid))) {
      (:open(access, truncates), false) => {
        is_writer = access is :write_only | :read_write
        peer.reach(fid, "/pipe")
        reply = peer.ask(:open(fid, OpenMode { access, truncates }))
        if is_writer and (has_ended or was_added) {
          expect reply == :error(:pipe_ended)
          expect peer.ask(:clunk(fid)) == :clunk
        } else {
          expect reply is :open(_, _)
          opens[(is_bob, fid)] = is_writer
          had_writer = had_writer or is_writer
        }
      }
      (:clunk, true) => {
        expect peer.ask(:clunk(fid)) == :clunk
        opens.swap_remove((is_bob, fid))
      }
      (:new_version, _) => {
        expect peer.ask(:version(8192, "9P2000")) is :version(_, _)
        expect peer.ask(:attach(0, no_fid, "cy", "")) is :attach(_)
        opens.retain((key, _) => key.0 != is_bob)
      }
      (:reconnect, _) => {
        peer = attached()
        opens.retain((key, _) => key.0 != is_bob)
      }
      (:set_mode(with_bit), _) => {
        expect watcher.set_mode(0, 0o777 | if with_bit { ending_bit } else { 0 }) == :write_stat
        was_added = was_added or (with_bit and not has_bit)
      }
      else => continue
    }

    has_ended = (was_added or (has_bit and had_writer)) and not opens.values().has(true)
    expect watcher.can_resume() == has_ended
  }
}
