// The order in which waiting calls are served, compared with plain models.
import ../protocol { Fid, Response, Tag, pipe_bit }
import ../tree { Shared }
import ./helpers { Few, attached, pattern, read_reply, sharing_a_pipe, small_tree }

with Shared = small_tree()

type PipeStep = read(tag: Few, count: Few) | write(count: Few) | flush(tag: Few) | resume

test "two clients' reads, writes and flushes agree with a plain queue" (
  steps: [(Bool, PipeStep); 30],
) {
  (ann, bob) = sharing_a_pipe()
  var peers = [ann, bob], written = List<u8>(), read_so_far = 0
  var line = List<(Int, Tag, Int)>()  // The waiting reads, as a client, a tag and a count.
  for (is_bob, step) in steps {
    client = if is_bob { 1 } else { 0 }
    edit peer = peers[client]
    unread = written[read_so_far..]
    match step {
      :read(tag, count) => {
        if line.any(waiter => waiter.0 == client and waiter.1 == tag) { continue }
        responses = peer.answer(tag, :read(1, 0, count))
        if unread.is_empty() or not line.is_empty() {
          expect responses == []
          line.push((client, tag, count))
        } else {
          expect responses == [read_reply(tag, unread.first_items(count))]
          read_so_far += unread.first_items(count).size
        }
      }
      :write(count) => {
        bytes = List.filled_by(count, i => u8(written.size + i))
        peer.put(1, bytes)
        written.extend(bytes)
      }
      :flush(tag) => {
        expect peer.ask(:flush(tag)) == :flush
        line.retain(waiter => waiter.0 != client or waiter.1 != tag)
      }
      :resume if unread.is_empty() or line.first()?.0 != client => expect peer.resume() is none
      :resume => {
        (_, tag, count) = line.remove(0)
        expect peer.resume() == read_reply(tag, unread.first_items(count))
        read_so_far += unread.first_items(count).size
      }
    }

    expect peer.entry(1).length == written.size - read_so_far
  }
}

// Sizes that fill a pipe exactly, fall just short of that, or pass it.
table Amount | size: Size {
  one        | 1
  half       | 32_768
  almost_all | 65_535
  all_of_it  | 65_536
}

type Traffic = read(on_second: Bool, Amount) | write(on_second: Bool, Amount) | flush(Few) | resume

data ModelCall { is_bob: Bool, tag: Tag, pipe: Size, is_write: Bool, bytes: List<u8> }

// What README.md says of two pipes. A read's `bytes` only give its count.
data Model {
  held: [List<u8>; 2] = [[], []],
  is_first_removed: Bool = false,
  waiting: List<ModelCall> = [],
}

fn Model.has_ended(self, pipe: Size) -> Bool { pipe == 0 and @is_first_removed }

fn Model.is_ready(self, call: ModelCall) -> Bool {
  first = @waiting.first_where(other => other.pipe == call.pipe and other.is_write == call.is_write)
  if (first?.tag else call.tag) != call.tag { return false }
  size = @held[call.pipe].size
  @has_ended(call.pipe) or if call.is_write { size < 65_536 } else { size > 0 }
}

fn Model.respond(edit self, call: ModelCall) -> Response {
  if not call.is_write {
    taken = copy @held[call.pipe].first_items(call.bytes.size)
    @held[call.pipe].remove_range(0, taken.size)
    return read_reply(call.tag, taken)
  }

  if @has_ended(call.pipe) { return Response { tag: call.tag, reply: :error(:removed) } }
  @held[call.pipe].extend(call.bytes)
  Response { tag: call.tag, reply: :write(u32(call.bytes.size)) }
}

test "two pipes that fill up, and one that's removed, agree with plain queues" (
  steps: [(Bool, Traffic); 40],
  removed_at: u8,
) {
  var (ann, bob) = sharing_a_pipe()
  ann.make(2, "/second", pipe_bit | 0o666)
  bob.open_path(2, "/second")
  bob.reach(3, "/pipe")

  var peers = [ann, bob], model = Model {}
  for number, (is_bob, step) in steps {
    if number == 40 - removed_at % 20 {
      expect peers[1].ask(:remove(3)) == :remove
      model.is_first_removed = true
    }

    edit peer = peers[Int(is_bob)]
    match step {
      :read(on_second, amount) | :write(on_second, amount) => {
        call = ModelCall {
          is_bob,
          tag: Tag(number + 1),
          pipe: Int(on_second),
          is_write: step is :write(_, _),
          bytes: pattern[number..number + amount.size],
        }

        fid = Fid(call.pipe + 1)
        responses = peer.answer(
          call.tag,
          if call.is_write { :write(fid, 0, call.bytes) } else { :read(fid, 0, u32(amount.size)) },
        )
        if not model.is_ready(call) {
          expect responses == []
          model.waiting.push(call)
        } else {
          expect responses == [model.respond(call)]
        }
      }
      :flush(place) => {
        tag = model.waiting.filter(call => call.is_bob == is_bob).get(place - 1)?.tag else continue
        expect peer.ask(:flush(tag)) == :flush
        model.waiting.retain(call => call.tag != tag)
      }
      :resume => {
        at = model.waiting.find_where(call => call.is_bob == is_bob and model.is_ready(call))
        expect peer.can_resume() == (at is not none)
        expect peer.resume()
          == if at is some(i) { model.respond(model.waiting.remove(i)) } else { none }
      }
    }

    for pipe, held in model.held { expect peer.entry(Fid(pipe + 1)).length == held.size }
  }
}

type Watch = read(Few) | write(Few) | flush(Few) | reopen(Few) | stall_or_catch_up | resume

data Watcher { client: Size, tag: Tag, fid: Fid }

test "watchers of several pipes get their oldest turn first, around clunks and stalls" (
  steps: [(Bool, Watch); 60],
) {
  // Fids 1 and 3 are on one pipe, and fid 2 is on another.
  var peers = [attached(), attached("bob")], producer = attached()
  for pipe in 0..2 { producer.make(Fid(pipe + 1), "/{pipe}", pipe_bit | 0o666) }
  for edit peer in peers {
    for fid in 1..=3 { peer.open_path(Fid(fid), "/{fid % 2}") }
  }

  var line = List<Watcher>(), held = [0, 0], is_stalled = [false, false]
  for number, (is_bob, step) in steps {
    client = Int(is_bob)
    edit peer = peers[client]
    match step {
      :read(fid) => {
        watcher = Watcher { client, tag: Tag(number + 1), fid }
        is_behind = line.any(
          other => other.fid % 2 == fid % 2
            and (other.client == client or not is_stalled[other.client])
        )
        if is_behind or held[fid % 2] == 0 {
          peer.start(watcher.tag, :read(fid, 0, 1))
          line.push(watcher)
        } else {
          expect peer.get(fid, count: 1) == "x"
          held[fid % 2] -= 1
        }
      }
      :write(fid) => {
        producer.put(fid % 2 + 1, "x")
        held[fid % 2] += 1
      }
      :flush(place) => {
        tag = line.filter(watcher => watcher.client == client).get(place - 1)?.tag else continue
        expect peer.ask(:flush(tag)) == :flush
        line.retain(watcher => watcher.tag != tag)
      }
      :reopen(fid) => {
        ended = line.filter(watcher => watcher.client == client and watcher.fid == fid)
        expect peer.answer(0, :clunk(fid))
          == ended.map(watcher => Response { tag: watcher.tag, reply: :error(:clunked) })
            + [Response { tag: 0, reply: :clunk }]
        line.retain(watcher => not ended.has(watcher))
        peer.open_path(fid, "/{fid % 2}")
      }
      :stall_or_catch_up => {
        is_stalled[client] = not is_stalled[client]
        if is_stalled[client] { peer.stall() } else { peer.catch_up() }
      }
      :resume => {
        active = line.filter(watcher => not is_stalled[watcher.client])
        next = active.first_where(
          watcher => watcher.client == client
            and held[watcher.fid % 2] > 0
            and active.first_where(other => other.fid % 2 == watcher.fid % 2) == watcher
        )
        expect peer.resume() == next.map(watcher => read_reply(watcher.tag, "x"))
        if next is some(served) {
          held[served.fid % 2] -= 1
          line.retain(watcher => watcher != served)
        }
      }
    }
  }
}
