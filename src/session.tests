import ./protocol {
  Stat, append_only_bit, directory_bit, ending_bit, exclusive_bit, messages_bit, pipe_bit,
}
import ./wire
import ./tests/helpers {
  Few, all_entries, attached, max_bytes, pattern, queue_bits, read_reply, reading, reading_jobs,
  sharing_a_pipe, small_tree, updating, writing,
}

with Shared = small_tree()

test "an attach needs no auth fid, the one tree's name and a user name that fits" {
  var ann = attached()
  expect ann.ask(:attach(1, 7, "ann", "")) == :error(:no_auth)
  expect ann.ask(:attach(1, no_fid, "ann", "other")) == :error(:unknown_tree)
  expect ann.ask(:attach(1, no_fid, "x".repeat(256), "")) == :error(:bad_user)
  expect ann.ask(:attach(1, no_fid, "x".repeat(255), "/")) is :attach(_)
}

test "a stat that doesn't fit in a message is refused" {
  var ann = attached(message_size: 256)
  ann.make(1, "/{"x".repeat(188)}")
  ann.make(2, "/{"x".repeat(189)}")
  expect ann.ask(:stat(1)) is :stat(_)
  expect ann.ask(:stat(2)) == :error(:entry_too_large)
}

test "a read is cut to fit in a message" {
  var ann = attached(message_size: 256)
  ann.make(1, "/a")
  ann.put(1, "x", offset: 999)
  expect ann.get(1, count: u32.max_value()).size == 232

  ann.make(2, "/p", pipe_bit | 0o666)
  ann.start(1, :read(2, 0, 999))
  for _ in 0..3 { ann.put(2, "x".repeat(200)) }
  expect ann.resume() == read_reply(1, "x".repeat(232))
  expect ann.get(2, count: 999).size == 232
}

test "a removed pipe gives up what it holds, and then ends" {
  var (ann, bob) = sharing_a_pipe()
  ann.start(1, :read(1, 0, 9))
  ann.start(2, :read(1, 0, 9))
  bob.put(1, "last")
  expect bob.ask(:remove(1)) == :remove
  expect ann.resume() == read_reply(1, "last")
  expect ann.resume() == read_reply(2, "")
  expect ann.ask(:write(1, 0, [1])) == :error(:removed)
}

test "a new version abandons the waiting calls, and truncating a pipe drops nothing" {
  var (ann, bob) = sharing_a_pipe()
  ann.start(1, :read(1, 0, 9))
  bob.put(1, "kept")
  expect ann.ask(:version(8192, "9P2000")) is :version(_, _)
  expect ann.resume() is none
  bob.open_path(2, "/pipe", OpenMode { ..updating, truncates: true })
  expect bob.get(2) == "kept"
}

test "a version that's refused removes no file, and abandons no call" {
  var (ann, bob) = sharing_a_pipe()
  expect ann.ask(:create(0, "a", 0o666, OpenMode { ..updating, removes_on_close: true }))
    is :create(_, _)
  ann.start(1, :read(1, 0, 9))
  expect ann.ask(:version(255, "9P2000")) == :error(:message_size_too_small)
  bob.reach(2, "/a")
  bob.put(1, "kept")
  expect ann.resume() == read_reply(1, "kept")
}

test "a late reader gets what's left in a pipe that has ended, and then empty reads" {
  var producer = attached(), worker = attached()
  expect producer.ask(:create(0, "jobs", queue_bits | ending_bit | 0o666, writing)) is :create(_, _)
  for job in ["a", "b"] { producer.put(0, job) }
  expect producer.ask(:version(8192, "9P2000")) is :version(_, _)
  worker.open_path(1, "/jobs", reading)
  for wanted in ["a", "b", "", ""] { expect worker.get(1) == wanted }
}

test "a refused remove ends a pipe, and removing one ends it while it still has a writer" {
  var ann = attached(), bob = attached("bob")
  ann.make(1, "/d", directory_bit | 0o777)
  ann.reach(2, "/d")
  expect ann.ask(:create(2, "p", pipe_bit | ending_bit | 0o666, reading)) is :create(_, _)
  expect ann.ask(:write_stat(1, StatChange { mode: directory_bit | 0o755 })) == :write_stat
  bob.open_path(1, "/d/p", writing)
  ann.start(1, :read(2, 0, 9))
  if each(false, true) {
    expect bob.ask(:remove(1)) == :error(:denied)
  } else {
    ann.reach(3, "/d/p")
    expect ann.ask(:remove(3)) == :remove
    expect bob.ask(:write(1, 0, [1])) == :error(:removed)
  }

  expect ann.resume() == read_reply(1, "")
}

type Visit =
  | open(Access, truncates: Bool)
  | clunk
  | new_version
  | reconnect
  | set_mode(with_bit: Bool)

test "a pipe with the ending bit ends just when it has no writer, after a first one or a wstat" (
  has_bit: Bool,
  steps: [(Bool, Few, Visit); 16],
) {
  var watcher = attached(), peers = [attached(), attached("bob")]
  mode = pipe_bit | 0o777 | if has_bit { ending_bit } else { 0 }
  expect watcher.ask(:create(0, "pipe", mode, reading)) is :create(_, _)
  watcher.start(1, :read(0, 0, 1))

  var opens = Map<(Bool, Few), Bool>(), had_writer = false, has_ended = false, was_added = false
  for (is_bob, fid, step) in steps {
    edit peer = peers[Int(is_bob)]
    match (step, opens.has((is_bob, fid))) {
      (:open(access, truncates), false) => {
        is_writer = access is :write_only | :read_write
        peer.reach(fid, "/pipe")
        reply = peer.ask(:open(fid, OpenMode { access, truncates }))
        if is_writer and (has_ended or was_added) {
          expect reply == :error(:pipe_ended)
          expect peer.ask(:clunk(fid)) == :clunk
        } else {
          expect reply is :open(_, _)
          opens[(is_bob, fid)] = is_writer
          had_writer = had_writer or is_writer
        }
      }
      (:clunk, true) => {
        expect peer.ask(:clunk(fid)) == :clunk
        opens.swap_remove((is_bob, fid))
      }
      (:new_version, _) => {
        expect peer.ask(:version(8192, "9P2000")) is :version(_, _)
        expect peer.ask(:attach(0, no_fid, "cy", "")) is :attach(_)
        opens.retain((key, _) => key.0 != is_bob)
      }
      (:reconnect, _) => {
        peer = attached()
        opens.retain((key, _) => key.0 != is_bob)
      }
      (:set_mode(with_bit), _) => {
        expect watcher.set_mode(0, 0o777 | if with_bit { ending_bit } else { 0 }) == :write_stat
        was_added = was_added or (with_bit and not has_bit)
      }
      else => continue
    }

    has_ended = (was_added or (has_bit and had_writer)) and not opens.values().has(true)
    expect watcher.can_resume() == has_ended
  }
}

test "a wstat makes all of its changes or none" {
  var ann = attached()
  ann.make(1, "/a")
  ann.make(2, "/taken")
  ann.put(1, "hello")
  change = StatChange { name: "b", length: 2, mode: 0o600, modified_at: 7, group: "bob" }
  before = ann.entry(1)
  (bad_change, refusal) = each(
    (StatChange { ..change, name: "taken" }, Refusal.exists),
    (StatChange { ..change, name: ".." }, Refusal.bad_name),
    (StatChange { ..change, length: 1 << 63 }, Refusal.no_space),
    (StatChange { ..change, length: max_bytes + 1 }, Refusal.no_space),
    (StatChange { ..change, mode: directory_bit }, Refusal.bad_mode),
    (StatChange { ..change, mode: pipe_bit }, Refusal.bad_mode),
    (StatChange { ..change, owner: "bob" }, Refusal.denied),
  )
  expect ann.ask(:write_stat(1, bad_change)) == :error(refusal)
  expect ann.entry(1) == before and ann.get(1) == "hello"
  expect ann.ask(:walk(0, 3, ["b"])) == :error(:not_found)

  expect ann.ask(:write_stat(1, change)) == :write_stat
  expect ann.ask(:walk(0, 3, ["a"])) == :error(:not_found)
  ann.open_path(3, "/b")
  expect ann.get(3) == "he"
  expect ann.entry(3) is Stat { name: "b", mode: 0o600, modified_at: 7, group: "bob", .. }
}

test "a wstat by another user may repeat an entry, but not change it" {
  var ann = attached(), bob = attached("bob")
  ann.make(1, "/d", directory_bit | 0o755)
  ann.make(2, "/d/a")
  bob.reach(1, "/d/a")
  same = StatChange { name: "a", length: 0, mode: 0o644, owner: "ann", group: "none" }
  expect bob.ask(:write_stat(1, same)) == :write_stat
  change = each(
    StatChange { name: "b" },
    StatChange { length: 1 },
    StatChange { mode: 0o666 },
    StatChange { modified_at: 7 },
    StatChange { group: "bob" },
  )
  expect bob.ask(:write_stat(1, change)) == :error(:denied)
}

test "nobody can rename the root or shut others out of it" {
  var client = attached(each("ann", "none"))
  change = each(StatChange { name: "b" }, StatChange { mode: directory_bit })
  expect client.ask(:write_stat(0, change)) == :error(:denied)
}

test "a pipe stays a pipe when its permissions change" {
  bits = each(0, messages_bit, ending_bit, messages_bit | ending_bit)
  var (ann, _) = sharing_a_pipe(bits)
  mode = each(0, pipe_bit, bits, pipe_bit | bits) | 0o600
  expect ann.ask(:write_stat(1, StatChange { mode })) == :write_stat
  expect ann.entry(1).mode == (pipe_bit | bits | 0o600)
}

test "only a pipe can have a pipe's other bits, and a wstat can only add the ending bit" {
  var (ann, _) = sharing_a_pipe()
  bits: u32 = each(messages_bit, ending_bit, messages_bit | ending_bit)
  kind = each(0, directory_bit, directory_bit | pipe_bit)
  expect ann.ask(:create(0, "a", kind | bits | 0o666, reading)) == :error(:bad_mode)
  expect ann.ask(:write_stat(1, StatChange { mode: pipe_bit | bits | 0o666 }))
    == if bits == ending_bit { :write_stat } else { :error(:bad_mode) }
}

test "a queue that a wstat ends keeps its jobs for a worker that comes later" {
  var ann = reading_jobs(queue_bits), bobs = [attached("bob"), attached("bob")]
  for index, job in ["job1", "job2"] {
    bobs[index].open_path(1, "/jobs", writing)
    bobs[index].put(1, job)
    expect bobs[index].ask(:clunk(1)) == :clunk
  }

  expect ann.set_mode(1, queue_bits | ending_bit | 0o666) == :write_stat
  expect ann.entry(1).mode == (queue_bits | ending_bit | 0o666) and ann.entry(1).length == 8
  expect ann.ask(:clunk(1)) == :clunk
  ann.open_path(1, "/", reading)
  expect ann.list(1) == "jobs"
  bobs[0].open_path(1, "/jobs", reading)
  for wanted in ["job1", "job2", "", ""] { expect bobs[0].get(1) == wanted }
}

test "one wstat can end a pipe, rename it and change its permissions" {
  var ann = reading_jobs(queue_bits)
  change = StatChange { name: "done", mode: ending_bit | 0o644 }
  expect ann.ask(:write_stat(1, change)) == :write_stat
  expect ann.entry(1).name == "done" and ann.entry(1).mode == (queue_bits | ending_bit | 0o644)
  expect ann.get(1) == ""
}

test "a wstat that's refused ends no pipe" {
  var ann = reading_jobs(pipe_bit), bob = attached("bob")
  ann.start(1, :read(1, 0, 100))
  bob.reach(1, "/jobs")
  ending = StatChange { mode: pipe_bit | ending_bit | 0o666 }
  expect bob.ask(:write_stat(1, ending)) == :error(:denied)
  for (change, refusal) in [
    (StatChange { ..ending, owner: "bob" }, Refusal.denied),
    (StatChange { mode: queue_bits | ending_bit | 0o666 }, Refusal.bad_mode),
    (StatChange { ..ending, name: ".." }, Refusal.bad_name),
    (StatChange { ..ending, length: 1 }, Refusal.denied),
    (StatChange { ..ending, group: "x".repeat(256) }, Refusal.bad_user),
  ] {
    expect ann.ask(:write_stat(1, change)) == :error(refusal)
  }

  expect ann.entry(1).mode == (pipe_bit | 0o666)
  expect ann.resume() is none
  bob.open_path(2, "/jobs", writing)
  bob.put(2, "x")
  expect ann.resume() == read_reply(1, "x")
}

test "repeating the ending bit doesn't end a pipe that's waiting for its first writer" {
  var ann = reading_jobs(pipe_bit | ending_bit), bob = attached("bob")
  ann.start(1, :read(1, 0, 100))
  expect ann.set_mode(1, pipe_bit | ending_bit | 0o662) == :write_stat
  expect ann.resume() is none
  bob.open_path(1, "/jobs", writing)
  bob.put(1, "x")
  expect bob.ask(:clunk(1)) == :clunk
  expect ann.resume() == read_reply(1, "x")
  expect ann.get(1) == ""
}

test "a mode that leaves a pipe's mode as it is needs no permission" {
  var ann = reading_jobs(pipe_bit | ending_bit), bob = attached("bob")
  ann.start(1, :read(1, 0, 100))
  bob.reach(1, "/jobs")
  expect bob.ask(:write_stat(1, StatChange { name: "q", mode: 0o666 })) == :write_stat
  expect bob.set_mode(1, ending_bit | 0o666) == :write_stat
  expect bob.set_mode(1, pipe_bit | 0o666) == :write_stat
  expect ann.entry(1).name == "q" and ann.entry(1).mode == (pipe_bit | ending_bit | 0o666)
  expect ann.resume() is none
}

test "adding the ending bit, or changing a pipe's permissions, does need permission" {
  var ann = reading_jobs(queue_bits), bob = attached("bob")
  ann.start(1, :read(1, 0, 100))
  bob.reach(1, "/jobs")
  expect bob.set_mode(1, 0o666) == :write_stat
  ending = StatChange { name: "s", mode: ending_bit | 0o666 }
  expect bob.ask(:write_stat(1, ending)) == :error(:denied)
  expect bob.set_mode(1, 0o644) == :error(:denied)
  expect ann.entry(1).name == "jobs" and ann.entry(1).mode == (queue_bits | 0o666)
  expect ann.resume() is none
}

test "anyone may send just the wstats that would change nothing if the owner sent them" {
  kind = each(0, directory_bit, pipe_bit | each(0, messages_bit) | each(0, ending_bit))
  var ann = attached(), bob = attached("bob")
  ann.make(1, "/a", kind | 0o644)
  bob.reach(1, "/a")
  before = ann.entry(1)
  bits = each(0, pipe_bit) | each(0, messages_bit) | each(0, ending_bit)
  mode = (kind & directory_bit) | bits | each(0o644, 0o600, exclusive_bit | 0o644)
  change = each(
    StatChange { mode },
    StatChange { mode, modified_at: before.modified_at, length: 0, owner: "ann", group: "none" },
  )

  reply = bob.ask(:write_stat(1, change))
  expect ann.entry(1) == before
  changes_nothing = ann.ask(:write_stat(1, change)) == :write_stat and ann.entry(1) == before
  expect reply == if changes_nothing { :write_stat } else { :error(:denied) }
}

test "a wstat can't give a plain file or a directory any of a pipe's bits" {
  bits = each(0, pipe_bit) | each(0, messages_bit) | each(0, ending_bit)
  if bits == 0 { return }
  var ann = attached()
  mode = each(0o666, directory_bit | 0o777)
  ann.make(1, "/a", mode)
  expect ann.set_mode(1, mode | bits) == :error(:bad_mode)
  expect ann.entry(1).mode == mode
}

test "a pipe's group may end it too, and leaving the bit out later doesn't undo that" {
  var ann = reading_jobs(pipe_bit), bob = attached("bob")
  expect ann.ask(:write_stat(1, StatChange { group: "bob" })) == :write_stat
  bob.reach(1, "/jobs")
  expect bob.set_mode(1, ending_bit | 0o666) == :write_stat
  expect ann.set_mode(1, pipe_bit | 0o666) == :write_stat
  expect ann.entry(1).mode == (pipe_bit | ending_bit | 0o666)
  expect ann.get(1) == ""
  expect bob.ask(:open(1, writing)) == :error(:pipe_ended)
}

test "a wstat shuts new writers out at once, but the end waits for those that the pipe has" {
  var ann = reading_jobs(pipe_bit | each(0, messages_bit)), bob = attached("bob")
  bob.open_path(1, "/jobs", each(writing, updating))
  bob.put(1, pattern[..65_536])
  bob.start(1, :write(1, 0, ['y']))
  expect ann.set_mode(1, ending_bit | 0o666) == :write_stat
  bob.reach(2, "/jobs")
  expect bob.ask(:open(2, writing)) == :error(:pipe_ended)

  expect bob.resume() is none
  expect ann.get(1, count: 65_536) == pattern[..65_536]
  expect bob.resume() == Response { tag: 1, reply: :write(1) }
  expect ann.get(1) == "y"
  for tag in 1..=2 { ann.start(Tag(tag), :read(1, 0, 100)) }
  bob.put(1, "z")
  expect ann.resume() == read_reply(1, "z")
  expect ann.resume() is none
  expect bob.ask(:clunk(1)) == :clunk
  expect ann.resume() == read_reply(2, "")
}

test "a removed pipe can be given the ending bit until it's closed" {
  var (ann, bob) = sharing_a_pipe()
  ann.reach(2, "/pipe")
  bob.put(1, "last")
  expect bob.ask(:remove(1)) == :remove
  expect ann.set_mode(2, ending_bit | 0o666) == :write_stat
  for wanted in ["last", ""] { expect ann.get(1) == wanted }
  expect ann.ask(:clunk(1)) == :clunk
  expect ann.set_mode(2, ending_bit | 0o666) == :error(:removed)
}

type ShortName = a | b | up

fn ShortName.text(self) -> Text {
  if self is :up { ".." } else { @name }
}

table NewFile | mode: u32 {
  file        | 0o666
  log         | append_only_bit + 0o666
  lock        | exclusive_bit + 0o644
  pipe        | pipe_bit + 0o666
  messages    | pipe_bit + messages_bit + 0o666
  ending      | pipe_bit + ending_bit + 0o666
  directory   | directory_bit + 0o777
}

type Action =
  | open(path: [ShortName; 2], depth: Few, how: OpenMode)
  | create(path: [ShortName; 2], is_nested: Bool, kind: NewFile, how: OpenMode)
  | read(offset: u64, count: u32)
  | write(offset: u64, size: Few)
  | change(name: ShortName?, length: u64?, kind: NewFile?)
  | clunk
  | remove

fn Action.requests(self, fid: Fid) -> List<Request> {
  match self {
    :open(path, depth, how) => [
      :walk(0, fid, path[..depth - 1].map(name => name.text())),
      :open(fid, how),
    ]
    :create(path, is_nested, kind, how) => [
      :walk(0, fid, if is_nested { [path[1].text()] } else { [] }),
      :create(fid, path[0].text(), kind.mode, how),
    ]
    :read(offset, count) => [:read(fid, offset, count)]
    :write(offset, size) => [:write(fid, offset, List.filled(size, size))]
    :change(name, length, kind) => [
      :write_stat(fid, StatChange { name: name?.text(), length, mode: kind?.mode }),
    ]
    :clunk => [:clunk(fid)]
    :remove => [:remove(fid)]
  }
}

test "whatever is asked, replies fit, refusals change nothing and no quota leaks" (
  steps: [(Bool, Few, Action); 40],
) {
  var peers = [attached("ann", 256), attached("bob", 256)], filler = attached()
  filler.make(1, "/filler")
  for tag, (is_bob, fid, action) in steps {
    edit peer = peers[if is_bob { 1 } else { 0 }]
    for request in action.requests(fid) {
      before = all_entries()
      responses = peer.answer(Tag(tag), request)
      expect responses.all(response => wire.encode(response).size <= 256)

      // A remove still closes its fid if the file was already removed, and that may free the file.
      if responses.last()?.reply is some(:error(refusal))
          and not (action is :remove and refusal is :removed) {
        expect all_entries() == before
      }

      while peer.resume() is some(response) { expect wire.encode(response).size <= 256 }
    }
  }

  room = u64(max_bytes - all_entries().sum(entry => entry.length))
  expect filler.ask(:write_stat(1, StatChange { length: room + 1 })) == :error(:no_space)
  expect filler.ask(:write_stat(1, StatChange { length: room })) == :write_stat
}
