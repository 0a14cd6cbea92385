import ./protocol {
  Stat, append_only_bit, directory_bit, ending_bit, exclusive_bit, messages_bit, pipe_bit,
}
import ./wire
import ./tests/helpers {
  Few, all_entries, attached, max_bytes, pattern, queue_bits, read_reply, reading, reading_jobs,
  sharing_a_pipe, small_tree, updating, writing,
}

with Shared = small_tree()

test "an attach needs no auth fid, the one tree's name and a user name that fits" {
  var ann = attached()
  expect ann.ask(:attach(1, 7, "ann", "")) == :error(:no_auth)
  expect ann.ask(:attach(1, no_fid, "ann", "other")) == :error(:unknown_tree)
  expect ann.ask(:attach(1, no_fid, "x".repeat(256), "")) == :error(:bad_user)
  expect ann.ask(:attach(1, no_fid, "x".repeat(255), "/")) is :attach(_)
}

test "a stat that doesn't fit in a message is refused" {
  var ann = attached(message_size: 256)
  ann.make(1, "/{"x".repeat(188)}")
  ann.make(2, "/{"x".repeat(189)}")
  expect ann.ask(:stat(1)) is :stat(_)
  expect ann.ask(:stat(2)) == :error(:entry_too_large)
}

test "a read is cut to fit in a message" {
  var ann = attached(message_size: 256)
  ann.make(1, "/a")
  ann.put(1, "x", offset: 999)
  expect ann.get(1, count: u32.max_value()).size == 232

  ann.make(2, "/p", pipe_bit | 0o666)
  ann.start(1, :read(2, 0, 999))
  for _ in 0..3 { ann.put(2, "x".repeat(200)) }
  expect ann.resume() == read_reply(1, "x".repeat(232))
  expect ann.get(2, count: 999).size == 232
}

test "pipe reads wait while other requests carry on, and are answered in order" {
  var (ann, bob) = sharing_a_pipe()
  ann.start(1, :read(1, 0, 2))
  expect ann.get(1, count: 0) == ""
  expect ann.resume() is none

  bob.put(1, "abcde")
  ann.start(2, :read(1, 0, 2))
  expect ann.resume() == read_reply(1, "ab")
  expect ann.resume() == read_reply(2, "cd")
  expect ann.resume() is none
  expect ann.entry(1).length == 1
  expect bob.get(1, offset: 99) == "e"
}

test "a write to a full pipe waits for room" {
  var (ann, bob) = sharing_a_pipe()
  ann.put(1, "x".repeat(65_536))
  ann.start(1, :write(1, 0, ['y', 'z']))
  expect not ann.can_resume()
  ann.put(1, "")
  expect bob.get(1, count: 1) == "x"
  expect ann.resume() == Response { tag: 1, reply: :write(2) }
  expect bob.get(1, count: 65_534).size == 65_534
  expect bob.get(1) == "xyz"
}

test "a pipe's bytes count against the quota until they're read" {
  var (ann, bob) = sharing_a_pipe()
  ann.make(2, "/large")
  ann.put(2, "x", offset: max_bytes - 2)
  ann.put(1, "a")
  expect ann.ask(:write(1, 0, ['b'])) == :error(:no_space)
  expect bob.get(1) == "a"
  ann.put(1, "c")
}

test "a removed pipe gives up what it holds, and then ends" {
  var (ann, bob) = sharing_a_pipe()
  ann.start(1, :read(1, 0, 9))
  ann.start(2, :read(1, 0, 9))
  bob.put(1, "last")
  expect bob.ask(:remove(1)) == :remove
  expect ann.resume() == read_reply(1, "last")
  expect ann.resume() == read_reply(2, "")
  expect ann.ask(:write(1, 0, [1])) == :error(:removed)
}

test "a clunk first refuses the calls that wait on its fid" {
  var (ann, bob) = sharing_a_pipe()
  ann.open_path(2, "/pipe")
  ann.start(1, :read(1, 0, 9))
  ann.start(2, :read(2, 0, 9))
  bob.put(1, "kept")
  expect ann.answer(3, :clunk(1))
    == [Response { tag: 1, reply: :error(:clunked) }, Response { tag: 3, reply: :clunk }]
  expect ann.resume() == read_reply(2, "kept")
}

test "a new version abandons the waiting calls, and truncating a pipe drops nothing" {
  var (ann, bob) = sharing_a_pipe()
  ann.start(1, :read(1, 0, 9))
  bob.put(1, "kept")
  expect ann.ask(:version(8192, "9P2000")) is :version(_, _)
  expect ann.resume() is none
  bob.open_path(2, "/pipe", OpenMode { ..updating, truncates: true })
  expect bob.get(2) == "kept"
}

test "a version that's refused removes no file, and abandons no call" {
  var (ann, bob) = sharing_a_pipe()
  expect ann.ask(:create(0, "a", 0o666, OpenMode { ..updating, removes_on_close: true }))
    is :create(_, _)
  ann.start(1, :read(1, 0, 9))
  expect ann.ask(:version(255, "9P2000")) == :error(:message_size_too_small)
  bob.reach(2, "/a")
  bob.put(1, "kept")
  expect ann.resume() == read_reply(1, "kept")
}

test "a flushed write adds nothing to the pipe" {
  var (ann, bob) = sharing_a_pipe()
  ann.put(1, "x".repeat(65_536))
  ann.start(1, :write(1, 0, ['y']))
  ann.start(2, :write(1, 0, ['z']))
  expect bob.get(1, count: 65_536).size == 65_536
  expect ann.ask(:flush(1)) == :flush
  expect ann.resume() == Response { tag: 2, reply: :write(1) }
  expect bob.get(1) == "z"
}

test "a client with too many waiting calls can still flush one" {
  set_time_limit(120s)
  var (ann, _) = sharing_a_pipe()
  for tag in 1..=4096 { ann.start(Tag(tag), :read(1, 0, 1)) }
  expect ann.ask(:read(1, 0, 1)) == :error(:too_many_waiting)
  expect ann.ask(:flush(9)) == :flush
  ann.start(9, :read(1, 0, 1))
}

type PipeStep = read(tag: Few, count: Few) | write(count: Few) | flush(tag: Few) | resume

test "two clients' reads, writes and flushes agree with a plain queue" (
  steps: [(Bool, PipeStep); 30],
) {
  (ann, bob) = sharing_a_pipe()
  var peers = [ann, bob], written = List<u8>(), read_so_far = 0
  var line = List<(Int, Tag, Int)>()  // The waiting reads, as a client, a tag and a count.
  for (is_bob, step) in steps {
    client = if is_bob { 1 } else { 0 }
    edit peer = peers[client]
    unread = written[read_so_far..]
    match step {
      :read(tag, count) => {
        if line.any(waiter => waiter.0 == client and waiter.1 == tag) { continue }
        responses = peer.answer(tag, :read(1, 0, count))
        if unread.is_empty() or not line.is_empty() {
          expect responses == []
          line.push((client, tag, count))
        } else {
          expect responses == [read_reply(tag, unread.first_items(count))]
          read_so_far += unread.first_items(count).size
        }
      }
      :write(count) => {
        bytes = List.filled_by(count, i => u8(written.size + i))
        peer.put(1, bytes)
        written.extend(bytes)
      }
      :flush(tag) => {
        expect peer.ask(:flush(tag)) == :flush
        line.retain(waiter => waiter.0 != client or waiter.1 != tag)
      }
      :resume if unread.is_empty() or line.first()?.0 != client => expect peer.resume() is none
      :resume => {
        (_, tag, count) = line.remove(0)
        expect peer.resume() == read_reply(tag, unread.first_items(count))
        read_so_far += unread.first_items(count).size
      }
    }

    expect peer.entry(1).length == written.size - read_so_far
  }
}

// Sizes that fill a pipe exactly, fall just short of that, or pass it.
table Amount | size: Size {
  one        | 1
  half       | 32_768
  almost_all | 65_535
  all_of_it  | 65_536
}

type Traffic = read(on_second: Bool, Amount) | write(on_second: Bool, Amount) | flush(Few) | resume

data ModelCall { is_bob: Bool, tag: Tag, pipe: Size, is_write: Bool, bytes: List<u8> }

// What README.md says of two pipes. A read's `bytes` only give its count.
data Model {
  held: [List<u8>; 2] = [[], []],
  is_first_removed: Bool = false,
  waiting: List<ModelCall> = [],
}

fn Model.has_ended(self, pipe: Size) -> Bool { pipe == 0 and @is_first_removed }

fn Model.is_ready(self, call: ModelCall) -> Bool {
  first = @waiting.first_where(other => other.pipe == call.pipe and other.is_write == call.is_write)
  if (first?.tag else call.tag) != call.tag { return false }
  size = @held[call.pipe].size
  @has_ended(call.pipe) or if call.is_write { size < 65_536 } else { size > 0 }
}

fn Model.respond(edit self, call: ModelCall) -> Response {
  if not call.is_write {
    taken = copy @held[call.pipe].first_items(call.bytes.size)
    @held[call.pipe].remove_range(0, taken.size)
    return read_reply(call.tag, taken)
  }

  if @has_ended(call.pipe) { return Response { tag: call.tag, reply: :error(:removed) } }
  @held[call.pipe].extend(call.bytes)
  Response { tag: call.tag, reply: :write(u32(call.bytes.size)) }
}

test "two pipes that fill up, and one that's removed, agree with plain queues" (
  steps: [(Bool, Traffic); 40],
  removed_at: u8,
) {
  var (ann, bob) = sharing_a_pipe()
  ann.make(2, "/second", pipe_bit | 0o666)
  bob.open_path(2, "/second")
  bob.reach(3, "/pipe")

  var peers = [ann, bob], model = Model {}
  for number, (is_bob, step) in steps {
    if number == 40 - removed_at % 20 {
      expect peers[1].ask(:remove(3)) == :remove
      model.is_first_removed = true
    }

    edit peer = peers[Int(is_bob)]
    match step {
      :read(on_second, amount) | :write(on_second, amount) => {
        call = ModelCall {
          is_bob,
          tag: Tag(number + 1),
          pipe: Int(on_second),
          is_write: step is :write(_, _),
          bytes: pattern[number..number + amount.size],
        }

        fid = Fid(call.pipe + 1)
        responses = peer.answer(
          call.tag,
          if call.is_write { :write(fid, 0, call.bytes) } else { :read(fid, 0, u32(amount.size)) },
        )
        if not model.is_ready(call) {
          expect responses == []
          model.waiting.push(call)
        } else {
          expect responses == [model.respond(call)]
        }
      }
      :flush(place) => {
        tag = model.waiting.filter(call => call.is_bob == is_bob).get(place - 1)?.tag else continue
        expect peer.ask(:flush(tag)) == :flush
        model.waiting.retain(call => call.tag != tag)
      }
      :resume => {
        at = model.waiting.find_where(call => call.is_bob == is_bob and model.is_ready(call))
        expect peer.can_resume() == (at is not none)
        expect peer.resume()
          == if at is some(i) { model.respond(model.waiting.remove(i)) } else { none }
      }
    }

    for pipe, held in model.held { expect peer.entry(Fid(pipe + 1)).length == held.size }
  }
}

type Watch = read(Few) | write(Few) | flush(Few) | reopen(Few) | stall_or_catch_up | resume

data Watcher { client: Size, tag: Tag, fid: Fid }

test "watchers of several pipes get their oldest turn first, around clunks and stalls" (
  steps: [(Bool, Watch); 60],
) {
  // Fids 1 and 3 are on one pipe, and fid 2 is on another.
  var peers = [attached(), attached("bob")], producer = attached()
  for pipe in 0..2 { producer.make(Fid(pipe + 1), "/{pipe}", pipe_bit | 0o666) }
  for edit peer in peers {
    for fid in 1..=3 { peer.open_path(Fid(fid), "/{fid % 2}") }
  }

  var line = List<Watcher>(), held = [0, 0], is_stalled = [false, false]
  for number, (is_bob, step) in steps {
    client = Int(is_bob)
    edit peer = peers[client]
    match step {
      :read(fid) => {
        watcher = Watcher { client, tag: Tag(number + 1), fid }
        is_behind = line.any(
          other => other.fid % 2 == fid % 2
            and (other.client == client or not is_stalled[other.client])
        )
        if is_behind or held[fid % 2] == 0 {
          peer.start(watcher.tag, :read(fid, 0, 1))
          line.push(watcher)
        } else {
          expect peer.get(fid, count: 1) == "x"
          held[fid % 2] -= 1
        }
      }
      :write(fid) => {
        producer.put(fid % 2 + 1, "x")
        held[fid % 2] += 1
      }
      :flush(place) => {
        tag = line.filter(watcher => watcher.client == client).get(place - 1)?.tag else continue
        expect peer.ask(:flush(tag)) == :flush
        line.retain(watcher => watcher.tag != tag)
      }
      :reopen(fid) => {
        ended = line.filter(watcher => watcher.client == client and watcher.fid == fid)
        expect peer.answer(0, :clunk(fid))
          == ended.map(watcher => Response { tag: watcher.tag, reply: :error(:clunked) })
            + [Response { tag: 0, reply: :clunk }]
        line.retain(watcher => not ended.has(watcher))
        peer.open_path(fid, "/{fid % 2}")
      }
      :stall_or_catch_up => {
        is_stalled[client] = not is_stalled[client]
        if is_stalled[client] {
          leave_lines(peer.session.client_id())
          peer.session.mark_stalled(0)
        } else {
          peer.session.rejoin_lines()
        }
      }
      :resume => {
        active = line.filter(watcher => not is_stalled[watcher.client])
        next = active.first_where(
          watcher => watcher.client == client
            and held[watcher.fid % 2] > 0
            and active.first_where(other => other.fid % 2 == watcher.fid % 2) == watcher
        )
        expect peer.resume() == next.map(watcher => read_reply(watcher.tag, "x"))
        if next is some(served) {
          held[served.fid % 2] -= 1
          line.retain(watcher => watcher != served)
        }
      }
    }
  }
}

test "a waiting write that's refused when its turn comes adds nothing" {
  var (ann, bob) = sharing_a_pipe()
  ann.put(1, "x".repeat(65_536))
  ann.start(1, :write(1, 0, ['y', 'y']))
  ann.start(2, :write(1, 0, ['z']))
  bob.make(2, "/large")
  bob.put(2, "x", offset: max_bytes - 65_537)
  expect bob.get(1, count: 1) == "x"
  expect ann.resume() == Response { tag: 1, reply: :error(:no_space) }
  expect ann.resume() == Response { tag: 2, reply: :write(1) }
  expect bob.get(1, count: 65_535).size == 65_535
  expect bob.get(1) == "z"
}

test "each read of a message pipe gives one whole message, or is refused and takes nothing" {
  var ann = attached()
  ann.make(1, "/jobs", queue_bits | 0o666)
  for job in ["job1", "", "job-two"] { ann.put(1, job) }
  expect ann.entry(1).length == 11
  expect ann.ask(:read(1, 0, 3)) == :error(:message_too_long)
  expect ann.get(1, count: 0) == ""
  expect ann.entry(1).length == 11
  expect ann.get(1) == "job1"
  expect ann.get(1) == "job-two"
  ann.start(1, :read(1, 0, 100))
}

test "a read that's too small for a message is refused in its turn, and the next gets it" {
  var (ann, bob) = sharing_a_pipe(messages_bit)
  var producer = attached(), small_worker = attached(message_size: 8192)
  producer.open_path(1, "/pipe")
  small_worker.open_path(1, "/pipe")
  ann.start(1, :read(1, 0, 2))
  bob.start(1, :read(1, 0, 100))
  producer.put(1, "hello")
  expect ann.resume() == Response { tag: 1, reply: :error(:message_too_long) }
  expect bob.resume() == read_reply(1, "hello")

  expect producer.ask(:write(1, 0, pattern[..65_537])) == :error(:message_too_long)
  producer.put(1, pattern[..65_536])
  expect producer.ask(:write(1, 0, pattern[..65_537])) == :error(:message_too_long)
  expect small_worker.ask(:read(1, 0, 65_536)) == :error(:message_too_long)
  expect bob.get(1, count: 65_536) == pattern[..65_536]
}

test "a stream takes a write that's too long to be a message" {
  var (ann, _) = sharing_a_pipe()
  ann.put(1, pattern[..65_537])
}

test "a message that's longer than its writer's iounit is refused, and doesn't jam the queue" {
  var ann = attached(message_size: 8192), bob = attached("bob", 8192)
  expect ann.ask(:create(0, "jobs", queue_bits | ending_bit | 0o666, writing)) is :create(_, 8168)
  bob.open_path(1, "/jobs", reading)
  expect ann.ask(:write(0, 0, pattern[..8169])) == :error(:message_too_long)
  expect ann.entry(0).length == 0

  ann.put(0, pattern[..8168])
  ann.put(0, "next")
  expect ann.ask(:clunk(0)) == :clunk
  expect bob.get(1, count: 8168) == pattern[..8168]
  for wanted in ["next", ""] { expect bob.get(1, count: 8168) == wanted }
}

test "a write over the iounit is refused at once by a full queue, and taken by a stream or a file" {
  var ann = attached(message_size: 8192)
  ann.make(1, "/jobs", queue_bits | 0o666)
  for _ in 0..9 { ann.put(1, pattern[..8168]) }
  expect ann.entry(1).length == 73_512
  expect ann.ask(:write(1, 0, pattern[..8169])) == :error(:message_too_long)
  expect ann.entry(1).length == 73_512

  ann.make(2, "/other", each(0, pipe_bit) | 0o666)
  ann.put(2, pattern[..8169])
}

type Excess = Int where -2 <= it <= 2

test "a message is accepted just when a worker with its writer's message size can read it" (
  message_size: MessageSize,
  excess: Excess,
  worker_has_more: u8,
  is_full: Bool,
) {
  var (filler, _) = sharing_a_pipe(messages_bit)
  var producer = attached(message_size: u32(message_size))
  var worker = attached("bob", u32(message_size + worker_has_more))
  producer.reach(1, "/pipe")
  :open(_, io_unit) = producer.ask(:open(1, writing)) else panic("the open was refused")
  worker.open_path(1, "/pipe", reading)
  if is_full { filler.put(1, pattern[..65_536]) }

  job = pattern[..io_unit + excess]
  var responses = producer.answer(1, :write(1, 0, job))
  if excess > 0 {
    expect responses == [Response { tag: 1, reply: :error(:message_too_long) }]
    return
  }

  if is_full {
    expect filler.get(1, count: 65_536).size == 65_536
    responses.push(producer.resume() else panic("the write still waits"))
  }

  expect responses == [Response { tag: 1, reply: :write(u32(job.size)) }]
  expect worker.get(1, count: u32.max_value()) == job
}

test "a message pipe's threshold and quota count only the messages' bytes" {
  var (ann, bob) = sharing_a_pipe(messages_bit)
  ann.make(2, "/large")
  ann.put(2, "x", offset: max_bytes - 65_537)
  for size in [1, 65_534, 1] { ann.put(1, pattern[..size]) }
  ann.start(1, :write(1, 0, ['y']))
  expect bob.get(1).size == 1
  expect ann.resume() == Response { tag: 1, reply: :write(1) }
}

test "a late reader gets what's left in a pipe that has ended, and then empty reads" {
  var producer = attached(), worker = attached()
  expect producer.ask(:create(0, "jobs", queue_bits | ending_bit | 0o666, writing)) is :create(_, _)
  for job in ["a", "b"] { producer.put(0, job) }
  expect producer.ask(:version(8192, "9P2000")) is :version(_, _)
  worker.open_path(1, "/jobs", reading)
  for wanted in ["a", "b", "", ""] { expect worker.get(1) == wanted }
}

test "a refused remove ends a pipe, and removing one ends it while it still has a writer" {
  var ann = attached(), bob = attached("bob")
  ann.make(1, "/d", directory_bit | 0o777)
  ann.reach(2, "/d")
  expect ann.ask(:create(2, "p", pipe_bit | ending_bit | 0o666, reading)) is :create(_, _)
  expect ann.ask(:write_stat(1, StatChange { mode: directory_bit | 0o755 })) == :write_stat
  bob.open_path(1, "/d/p", writing)
  ann.start(1, :read(2, 0, 9))
  if each(false, true) {
    expect bob.ask(:remove(1)) == :error(:denied)
  } else {
    ann.reach(3, "/d/p")
    expect ann.ask(:remove(3)) == :remove
    expect bob.ask(:write(1, 0, [1])) == :error(:removed)
  }

  expect ann.resume() == read_reply(1, "")
}

type Visit =
  | open(Access, truncates: Bool)
  | clunk
  | new_version
  | reconnect
  | set_mode(with_bit: Bool)

test "a pipe with the ending bit ends just when it has no writer, after a first one or a wstat" (
  has_bit: Bool,
  steps: [(Bool, Few, Visit); 16],
) {
  var watcher = attached(), peers = [attached(), attached("bob")]
  mode = pipe_bit | 0o777 | if has_bit { ending_bit } else { 0 }
  expect watcher.ask(:create(0, "pipe", mode, reading)) is :create(_, _)
  watcher.start(1, :read(0, 0, 1))

  var opens = Map<(Bool, Few), Bool>(), had_writer = false, has_ended = false, was_added = false
  for (is_bob, fid, step) in steps {
    edit peer = peers[Int(is_bob)]
    match (step, opens.has((is_bob, fid))) {
      (:open(access, truncates), false) => {
        is_writer = access is :write_only | :read_write
        peer.reach(fid, "/pipe")
        reply = peer.ask(:open(fid, OpenMode { access, truncates }))
        if is_writer and (has_ended or was_added) {
          expect reply == :error(:pipe_ended)
          expect peer.ask(:clunk(fid)) == :clunk
        } else {
          expect reply is :open(_, _)
          opens[(is_bob, fid)] = is_writer
          had_writer = had_writer or is_writer
        }
      }
      (:clunk, true) => {
        expect peer.ask(:clunk(fid)) == :clunk
        opens.swap_remove((is_bob, fid))
      }
      (:new_version, _) => {
        expect peer.ask(:version(8192, "9P2000")) is :version(_, _)
        expect peer.ask(:attach(0, no_fid, "cy", "")) is :attach(_)
        opens.retain((key, _) => key.0 != is_bob)
      }
      (:reconnect, _) => {
        peer = attached()
        opens.retain((key, _) => key.0 != is_bob)
      }
      (:set_mode(with_bit), _) => {
        expect watcher.set_mode(0, 0o777 | if with_bit { ending_bit } else { 0 }) == :write_stat
        was_added = was_added or (with_bit and not has_bit)
      }
      else => continue
    }

    has_ended = (was_added or (has_bit and had_writer)) and not opens.values().has(true)
    expect watcher.can_resume() == has_ended
  }
}

test "a wstat makes all of its changes or none" {
  var ann = attached()
  ann.make(1, "/a")
  ann.make(2, "/taken")
  ann.put(1, "hello")
  change = StatChange { name: "b", length: 2, mode: 0o600, modified_at: 7, group: "bob" }
  before = ann.entry(1)
  (bad_change, refusal) = each(
    (StatChange { ..change, name: "taken" }, Refusal.exists),
    (StatChange { ..change, name: ".." }, Refusal.bad_name),
    (StatChange { ..change, length: 1 << 63 }, Refusal.no_space),
    (StatChange { ..change, length: max_bytes + 1 }, Refusal.no_space),
    (StatChange { ..change, mode: directory_bit }, Refusal.bad_mode),
    (StatChange { ..change, mode: pipe_bit }, Refusal.bad_mode),
    (StatChange { ..change, owner: "bob" }, Refusal.denied),
  )
  expect ann.ask(:write_stat(1, bad_change)) == :error(refusal)
  expect ann.entry(1) == before and ann.get(1) == "hello"
  expect ann.ask(:walk(0, 3, ["b"])) == :error(:not_found)

  expect ann.ask(:write_stat(1, change)) == :write_stat
  expect ann.ask(:walk(0, 3, ["a"])) == :error(:not_found)
  ann.open_path(3, "/b")
  expect ann.get(3) == "he"
  expect ann.entry(3) is Stat { name: "b", mode: 0o600, modified_at: 7, group: "bob", .. }
}

test "a wstat by another user may repeat an entry, but not change it" {
  var ann = attached(), bob = attached("bob")
  ann.make(1, "/d", directory_bit | 0o755)
  ann.make(2, "/d/a")
  bob.reach(1, "/d/a")
  same = StatChange { name: "a", length: 0, mode: 0o644, owner: "ann", group: "none" }
  expect bob.ask(:write_stat(1, same)) == :write_stat
  change = each(
    StatChange { name: "b" },
    StatChange { length: 1 },
    StatChange { mode: 0o666 },
    StatChange { modified_at: 7 },
    StatChange { group: "bob" },
  )
  expect bob.ask(:write_stat(1, change)) == :error(:denied)
}

test "nobody can rename the root or shut others out of it" {
  var client = attached(each("ann", "none"))
  change = each(StatChange { name: "b" }, StatChange { mode: directory_bit })
  expect client.ask(:write_stat(0, change)) == :error(:denied)
}

// The other tests use the bits' names.
test "a pipe's three bits have the values that README.md gives" {
  expect [pipe_bit, messages_bit, ending_bit] == [0x0020_0000, 0x0010_0000, 0x0008_0000]
}

test "a pipe stays a pipe when its permissions change" {
  bits = each(0, messages_bit, ending_bit, messages_bit | ending_bit)
  var (ann, _) = sharing_a_pipe(bits)
  mode = each(0, pipe_bit, bits, pipe_bit | bits) | 0o600
  expect ann.ask(:write_stat(1, StatChange { mode })) == :write_stat
  expect ann.entry(1).mode == (pipe_bit | bits | 0o600)
}

test "only a pipe can have a pipe's other bits, and a wstat can only add the ending bit" {
  var (ann, _) = sharing_a_pipe()
  bits: u32 = each(messages_bit, ending_bit, messages_bit | ending_bit)
  kind = each(0, directory_bit, directory_bit | pipe_bit)
  expect ann.ask(:create(0, "a", kind | bits | 0o666, reading)) == :error(:bad_mode)
  expect ann.ask(:write_stat(1, StatChange { mode: pipe_bit | bits | 0o666 }))
    == if bits == ending_bit { :write_stat } else { :error(:bad_mode) }
}

test "a queue that a wstat ends keeps its jobs for a worker that comes later" {
  var ann = reading_jobs(queue_bits), bobs = [attached("bob"), attached("bob")]
  for index, job in ["job1", "job2"] {
    bobs[index].open_path(1, "/jobs", writing)
    bobs[index].put(1, job)
    expect bobs[index].ask(:clunk(1)) == :clunk
  }

  expect ann.set_mode(1, queue_bits | ending_bit | 0o666) == :write_stat
  expect ann.entry(1).mode == (queue_bits | ending_bit | 0o666) and ann.entry(1).length == 8
  expect ann.ask(:clunk(1)) == :clunk
  ann.open_path(1, "/", reading)
  expect ann.list(1) == "jobs"
  bobs[0].open_path(1, "/jobs", reading)
  for wanted in ["job1", "job2", "", ""] { expect bobs[0].get(1) == wanted }
}

test "one wstat can end a pipe, rename it and change its permissions" {
  var ann = reading_jobs(queue_bits)
  change = StatChange { name: "done", mode: ending_bit | 0o644 }
  expect ann.ask(:write_stat(1, change)) == :write_stat
  expect ann.entry(1).name == "done" and ann.entry(1).mode == (queue_bits | ending_bit | 0o644)
  expect ann.get(1) == ""
}

test "a wstat that's refused ends no pipe" {
  var ann = reading_jobs(pipe_bit), bob = attached("bob")
  ann.start(1, :read(1, 0, 100))
  bob.reach(1, "/jobs")
  ending = StatChange { mode: pipe_bit | ending_bit | 0o666 }
  expect bob.ask(:write_stat(1, ending)) == :error(:denied)
  for (change, refusal) in [
    (StatChange { ..ending, owner: "bob" }, Refusal.denied),
    (StatChange { mode: queue_bits | ending_bit | 0o666 }, Refusal.bad_mode),
    (StatChange { ..ending, name: ".." }, Refusal.bad_name),
    (StatChange { ..ending, length: 1 }, Refusal.denied),
    (StatChange { ..ending, group: "x".repeat(256) }, Refusal.bad_user),
  ] {
    expect ann.ask(:write_stat(1, change)) == :error(refusal)
  }

  expect ann.entry(1).mode == (pipe_bit | 0o666)
  expect ann.resume() is none
  bob.open_path(2, "/jobs", writing)
  bob.put(2, "x")
  expect ann.resume() == read_reply(1, "x")
}

test "repeating the ending bit doesn't end a pipe that's waiting for its first writer" {
  var ann = reading_jobs(pipe_bit | ending_bit), bob = attached("bob")
  ann.start(1, :read(1, 0, 100))
  expect ann.set_mode(1, pipe_bit | ending_bit | 0o662) == :write_stat
  expect ann.resume() is none
  bob.open_path(1, "/jobs", writing)
  bob.put(1, "x")
  expect bob.ask(:clunk(1)) == :clunk
  expect ann.resume() == read_reply(1, "x")
  expect ann.get(1) == ""
}

test "a mode that leaves a pipe's mode as it is needs no permission" {
  var ann = reading_jobs(pipe_bit | ending_bit), bob = attached("bob")
  ann.start(1, :read(1, 0, 100))
  bob.reach(1, "/jobs")
  expect bob.ask(:write_stat(1, StatChange { name: "q", mode: 0o666 })) == :write_stat
  expect bob.set_mode(1, ending_bit | 0o666) == :write_stat
  expect bob.set_mode(1, pipe_bit | 0o666) == :write_stat
  expect ann.entry(1).name == "q" and ann.entry(1).mode == (pipe_bit | ending_bit | 0o666)
  expect ann.resume() is none
}

test "adding the ending bit, or changing a pipe's permissions, does need permission" {
  var ann = reading_jobs(queue_bits), bob = attached("bob")
  ann.start(1, :read(1, 0, 100))
  bob.reach(1, "/jobs")
  expect bob.set_mode(1, 0o666) == :write_stat
  ending = StatChange { name: "s", mode: ending_bit | 0o666 }
  expect bob.ask(:write_stat(1, ending)) == :error(:denied)
  expect bob.set_mode(1, 0o644) == :error(:denied)
  expect ann.entry(1).name == "jobs" and ann.entry(1).mode == (queue_bits | 0o666)
  expect ann.resume() is none
}

test "anyone may send just the wstats that would change nothing if the owner sent them" {
  kind = each(0, directory_bit, pipe_bit | each(0, messages_bit) | each(0, ending_bit))
  var ann = attached(), bob = attached("bob")
  ann.make(1, "/a", kind | 0o644)
  bob.reach(1, "/a")
  before = ann.entry(1)
  bits = each(0, pipe_bit) | each(0, messages_bit) | each(0, ending_bit)
  mode = (kind & directory_bit) | bits | each(0o644, 0o600, exclusive_bit | 0o644)
  change = each(
    StatChange { mode },
    StatChange { mode, modified_at: before.modified_at, length: 0, owner: "ann", group: "none" },
  )

  reply = bob.ask(:write_stat(1, change))
  expect ann.entry(1) == before
  changes_nothing = ann.ask(:write_stat(1, change)) == :write_stat and ann.entry(1) == before
  expect reply == if changes_nothing { :write_stat } else { :error(:denied) }
}

test "a wstat can't give a plain file or a directory any of a pipe's bits" {
  bits = each(0, pipe_bit) | each(0, messages_bit) | each(0, ending_bit)
  if bits == 0 { return }
  var ann = attached()
  mode = each(0o666, directory_bit | 0o777)
  ann.make(1, "/a", mode)
  expect ann.set_mode(1, mode | bits) == :error(:bad_mode)
  expect ann.entry(1).mode == mode
}

test "a pipe's group may end it too, and leaving the bit out later doesn't undo that" {
  var ann = reading_jobs(pipe_bit), bob = attached("bob")
  expect ann.ask(:write_stat(1, StatChange { group: "bob" })) == :write_stat
  bob.reach(1, "/jobs")
  expect bob.set_mode(1, ending_bit | 0o666) == :write_stat
  expect ann.set_mode(1, pipe_bit | 0o666) == :write_stat
  expect ann.entry(1).mode == (pipe_bit | ending_bit | 0o666)
  expect ann.get(1) == ""
  expect bob.ask(:open(1, writing)) == :error(:pipe_ended)
}

test "a wstat shuts new writers out at once, but the end waits for those that the pipe has" {
  var ann = reading_jobs(pipe_bit | each(0, messages_bit)), bob = attached("bob")
  bob.open_path(1, "/jobs", each(writing, updating))
  bob.put(1, pattern[..65_536])
  bob.start(1, :write(1, 0, ['y']))
  expect ann.set_mode(1, ending_bit | 0o666) == :write_stat
  bob.reach(2, "/jobs")
  expect bob.ask(:open(2, writing)) == :error(:pipe_ended)

  expect bob.resume() is none
  expect ann.get(1, count: 65_536) == pattern[..65_536]
  expect bob.resume() == Response { tag: 1, reply: :write(1) }
  expect ann.get(1) == "y"
  for tag in 1..=2 { ann.start(Tag(tag), :read(1, 0, 100)) }
  bob.put(1, "z")
  expect ann.resume() == read_reply(1, "z")
  expect ann.resume() is none
  expect bob.ask(:clunk(1)) == :clunk
  expect ann.resume() == read_reply(2, "")
}

test "a removed pipe can be given the ending bit until it's closed" {
  var (ann, bob) = sharing_a_pipe()
  ann.reach(2, "/pipe")
  bob.put(1, "last")
  expect bob.ask(:remove(1)) == :remove
  expect ann.set_mode(2, ending_bit | 0o666) == :write_stat
  for wanted in ["last", ""] { expect ann.get(1) == wanted }
  expect ann.ask(:clunk(1)) == :clunk
  expect ann.set_mode(2, ending_bit | 0o666) == :error(:removed)
}

type ShortName = a | b | up

fn ShortName.text(self) -> Text {
  if self is :up { ".." } else { @name }
}

table NewFile | mode: u32 {
  file        | 0o666
  log         | append_only_bit + 0o666
  lock        | exclusive_bit + 0o644
  pipe        | pipe_bit + 0o666
  messages    | pipe_bit + messages_bit + 0o666
  ending      | pipe_bit + ending_bit + 0o666
  directory   | directory_bit + 0o777
}

type Action =
  | open(path: [ShortName; 2], depth: Few, how: OpenMode)
  | create(path: [ShortName; 2], is_nested: Bool, kind: NewFile, how: OpenMode)
  | read(offset: u64, count: u32)
  | write(offset: u64, size: Few)
  | change(name: ShortName?, length: u64?, kind: NewFile?)
  | clunk
  | remove

fn Action.requests(self, fid: Fid) -> List<Request> {
  match self {
    :open(path, depth, how) => [
      :walk(0, fid, path[..depth - 1].map(name => name.text())),
      :open(fid, how),
    ]
    :create(path, is_nested, kind, how) => [
      :walk(0, fid, if is_nested { [path[1].text()] } else { [] }),
      :create(fid, path[0].text(), kind.mode, how),
    ]
    :read(offset, count) => [:read(fid, offset, count)]
    :write(offset, size) => [:write(fid, offset, List.filled(size, size))]
    :change(name, length, kind) => [
      :write_stat(fid, StatChange { name: name?.text(), length, mode: kind?.mode }),
    ]
    :clunk => [:clunk(fid)]
    :remove => [:remove(fid)]
  }
}

test "whatever is asked, replies fit, refusals change nothing and no quota leaks" (
  steps: [(Bool, Few, Action); 40],
) {
  var peers = [attached("ann", 256), attached("bob", 256)], filler = attached()
  filler.make(1, "/filler")
  for tag, (is_bob, fid, action) in steps {
    edit peer = peers[if is_bob { 1 } else { 0 }]
    for request in action.requests(fid) {
      before = all_entries()
      responses = peer.answer(Tag(tag), request)
      expect responses.all(response => wire.encode(response).size <= 256)

      // A remove still closes its fid if the file was already removed, and that may free the file.
      if responses.last()?.reply is some(:error(refusal))
          and not (action is :remove and refusal is :removed) {
        expect all_entries() == before
      }

      while peer.resume() is some(response) { expect wire.encode(response).size <= 256 }
    }
  }

  room = u64(max_bytes - all_entries().sum(entry => entry.length))
  expect filler.ask(:write_stat(1, StatChange { length: room + 1 })) == :error(:no_space)
  expect filler.ask(:write_stat(1, StatChange { length: room })) == :write_stat
}
