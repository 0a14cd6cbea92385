// One connection's pipe calls: which have to wait, and when each is served. Every change in the
// calls that wait is made here, along with the change in their places in line.
import shared_state
import tasks
import ./commit { has_changed_no_file, read_pipe, write_pipe }
import ./line { LineId, Place, Tickets }
import ./opens { ClientId }
import ./places { Places }
import ./protocol { Fid, Reply, Response, Tag }
import ./tree { Shared, Tree, turn_came_for }
import ./turns { Turn }
import ./waiting { Call, Waiting }

pub type Lineup { pub readonly waiting: Waiting = Waiting(), pub readonly places: Places }
  // The tree has been told of the oldest call in each line, and of no call that has gone.
  claim every line: LineId { @places.agree_with(@waiting, line) }
  // A client that's passed over loses no call.
  claim every method except [begin, resume, remove, end_calls_on, abandon_all] {
    identical(@waiting, old @waiting)
  }
  // talk.stet's claim about a client that has closed relies on this.
  claim every method except [mark_left] { @places.has_left == old @places.has_left }

pub fn Lineup.new(client: ClientId) -> Lineup { Lineup { places: Places(client) } }

pub fn Lineup.has_calls(self) -> Bool { not @waiting.by_tag.is_empty() }

pub fn Lineup.is_in_line(self) -> Bool { @has_calls() and not @places.is_passed_over() }

// Completes a pipe call if it can go ahead now, and otherwise leaves it waiting.
pub fn Lineup.begin(edit self, take call: Call) -> Reply? {
  proved require not @waiting.has(call.tag)

  // It's answered or refused, or else it waits, behind the others.
  claim every tag: Tag {
    tag == call.tag or @waiting.by_tag.get(tag) == (old @waiting.by_tag).get(tag)
  }

  claim @waiting.has(call.tag) == (succeeds and result is none)
  claim if @waiting.by_tag.get(call.tag) is some(waiter) {
    waiter.call == call
      and every _, earlier in old @waiting.by_tag { earlier.arrival < waiter.arrival }
  }

  // It reads or writes its pipe once at most, and then says so in its reply.
  claim read_pipe.calls.size <= 1 and write_pipe.calls.size <= 1
  claim after read_pipe(_, _) returned some(bytes) { succeeds and result == :read(bytes) }
  claim after write_pipe(pipe, bytes, _) returned _ {
    pipe == call.pipe
      and call.transfer is :write(given, _)
      and bytes == given
      and succeeds
      and result is some(:write(count))
      and count == bytes.size
  }

  // It's only refused for one of these reasons, and then it changes no file.
  claim if fails or result is some(:error(_)) { has_changed_no_file() }
  claim if fails or result is some(:error(_)) {
    Waiting.add failed _
      or if call.transfer is :read(_) { Tree.read_pipe failed _ } else { write_pipe failed _ }
  }

  claim if @waiting.has(call.tag) { has_reason_to_wait(call, old @waiting) }

  // A call that waits has a new ticket, so it's behind those that other connections have waiting.
  claim if @waiting.by_tag.get(call.tag)?.ticket is some(ticket) {
    Tickets.take_ticket returned ticket
  }

  // And one that goes ahead has no other connection ahead of it.
  claim before complete(tried) {
    last Tree.is_turn_of(client: old @places.client, line: tried.line()) returned true
  }

  (client, line) = (@places.client, call.line())
  is_turn = shared_state.read(Shared, tree => tree.is_turn_of(client, line))
  if is_turn and @waiting.oldest_in(line) is none and complete(call) is some(reply) { return reply }

  @waiting.add(call, Tickets.take_ticket())
  @places.update(@waiting, line)
  none
}

// A call only waits for its own pipe, or behind a call of the same kind on that pipe.
pub spec fn has_reason_to_wait(call: Call, waiting: Waiting) -> Bool {
  Tree.is_turn_of(line: call.line()) returned false
    or read_pipe returned none
    or any _, earlier in waiting.by_tag { earlier.call.line() == call.line() }
}

// Some call's turn has come: its pipe is ready, and no call of this connection's or of another's is
// ahead of it in line.
spec fn Lineup.has_call_due(self, tree: Tree) -> Bool {
  not @places.has_left and @places.stalled_at is none and any _, waiter in @waiting.by_tag {
    @waiting.oldest_in(waiter.call.line()) == waiter
      and tree.is_due(waiter.call.line(), Place { client: @places.client, ticket: waiter.ticket })
  }
}

// Completes the oldest waiting call whose turn has come, if there is one.
pub fn Lineup.resume(edit self) -> Response? {
  // Only a call that's waiting is answered, and that ends its wait.
  claim if result is some(response) {
    (old @waiting).has(response.tag) and not @waiting.has(response.tag)
  }

  // Every other call waits on, unchanged and in its place.
  claim every tag: Tag {
    result?.tag == tag or @waiting.by_tag.get(tag) == (old @waiting.by_tag).get(tag)
  }

  // No call overtakes an earlier one of the same kind on its pipe.
  claim if result is some(response) and (old @waiting.by_tag).get(response.tag) is some(served) {
    every _, other in old @waiting.by_tag {
      other.call.line() != served.call.line() or served.arrival <= other.arrival
    }
  }

  // The call that's tried is one whose turn has come, so a write never goes into a full pipe.
  claim before complete(call) {
    any Tree.find_turn(tree, _) returned _ { tree.is_turn_of(old @places.client, call.line()) }
  }

  // If any call's turn has come, one is answered.
  claim if result is none {
    read_pipe returned none
      or any Tree.find_turn(tree, client) returned none {
        client == @places.client and not (@places.are_in(tree) and @has_call_due(tree))
      }
  }

  // Whatever is taken from a pipe is in the reply to a call that asked that pipe for it.
  claim after read_pipe(pipe, count) returned some(bytes) {
    result is some(Response { tag, reply })
      and reply == :read(bytes)
      and (old @waiting.by_tag).get(tag)?.call is some(asked)
      and asked.pipe == pipe
      and asked.transfer == :read(count)
  }

  claim read_pipe.calls.size <= 1

  // A waiting read is only answered with what its pipe gave, or with its pipe's refusal.
  claim if result is some(response)
      and (old @waiting.by_tag).get(response.tag)?.call.transfer is some(:read(_)) {
    (response.reply is :read(bytes) and read_pipe returned some(bytes))
      or (response.reply is :error(_) and Tree.read_pipe failed _)
  }

  // A waiting write adds its bytes to its pipe just when it's answered as written.
  claim after write_pipe(pipe, bytes, _) returned _ {
    result is some(Response { tag, reply: :write(count) })
      and count == bytes.size
      and (old @waiting.by_tag).get(tag)?.call is some(asked)
      and asked.pipe == pipe
      and asked.transfer is :write(held, _)
      and held == bytes
  }

  claim write_pipe.calls.size <= 1
  claim if result?.reply is some(:write(_)) { write_pipe returned _ }

  // A call is only refused if its read or write was, and then it changes no file.
  claim if result?.reply is some(:error(_)) {
    (read_pipe failed _ or write_pipe failed _) and has_changed_no_file()
  }

  call = @waiting.oldest_in(try @find_turn()?.line)?.call
    else panic("a client only has a place in a line where it has a call")
  response = Response { tag: call.tag, reply: try complete(call) }
  @remove(response.tag)
  response
}

pub fn Lineup.can_resume(self) -> Bool {
  claim any Tree.find_turn(tree, client) returned found {
    client == @places.client
      and result == (found is not none)
      and (result or not (@places.are_in(tree) and @has_call_due(tree)))
  }

  @find_turn() is not none
}

// This is woken whenever `can_resume` may have become true.
pub fn Lineup.wakeup(self) -> tasks.Notify { turn_came_for(@places.client) }

fn Lineup.find_turn(self) -> Turn? {
  client = @places.client
  shared_state.read(Shared, tree => tree.find_turn(client))
}

// Returns none if the call has to go on waiting.
fn complete(call: Call) -> Reply? {
  match call.transfer {
    :read(count) => {
      taken = read_pipe(call.pipe, count) catch refusal { return :error(refusal) }
      :read(try taken)
    }
    :write(bytes, user) => {
      write_pipe(call.pipe, bytes, user) catch refusal { return :error(refusal) }
      :write(u32(bytes.size))
    }
  }
}

// Does nothing if no call with this tag is waiting.
pub fn Lineup.remove(edit self, old_tag: Tag) {
  // It removes no other call.
  claim every tag: Tag {
    @waiting.by_tag.get(tag) == if tag == old_tag { none } else { (old @waiting.by_tag).get(tag) }
  }

  line = @waiting.by_tag.get(old_tag)?.call.line() else return
  @waiting.remove(old_tag)
  @places.update(@waiting, line)
}

// Removes the calls that were made through `fid`, and returns their tags, oldest first.
pub fn Lineup.end_calls_on(edit self, fid: Fid) -> List<Tag> {
  claim @waiting.is_after_removal(old @waiting, fid, result)

  (tags, lines) = @waiting.remove_calls_on(fid)
  for done, line in lines {
    invariant every other: LineId {
      lines[done..].has(other) or @places.agree_with(@waiting, other)
    }

    @places.update(@waiting, line)
  }

  tags
}

// This is for a client that's about to close all of its files, which takes it out of their lines.
pub fn Lineup.abandon_all(edit self) {
  @waiting = Waiting()
  @places.forget()
}

// The abandoned calls hold up no other client. They're kept so that this one's last requests can't
// overtake them.
pub fn Lineup.mark_left(edit self) { @places.mark_left() }

pub fn Lineup.mark_stalled(edit self, accepted_bytes: Int) { @places.mark_stalled(accepted_bytes) }

pub fn Lineup.rejoin_lines(edit self) { @places.rejoin_lines(@waiting) }
