// What the server knows about one connection, and how it answers each request. Nothing here waits.
import shared_state
import server/config
import ./commit { has_changed_no_file, read_pipe, write_file, write_pipe }
import ./lineup { Lineup, has_reason_to_wait }
import ./listing { Listing }
import ./node { Kind, NodeId, root }
import ./opens { ClientId, Opener }
import ./protocol {
  Access, Fid, MessageSize, Name, OpenMode, Refusal, Reply, Request, Response, StatChange, Tag,
  io_header_size, max_message_size, max_walk_names, no_fid,
}
import ./tree { Shared, Tree }
import ./waiting { Call, Waiter, Waiting }

const max_handles = 65_536
const stat_header_size = 9  // The bytes of an Rstat that come before its entry.

// `access` is none until the handle is opened.
data Handle { node: NodeId, user: Name, access: Access? = none, listing: Listing = Listing() }

// However a connection ends, even in a panic, its Client is dropped, and that closes its files.
unique type Client { id: ClientId } cleanup commit.close_all(id)

pub type Session {
  client: Client,
  pub readonly has_version: Bool = false,
  pub readonly message_size: MessageSize = max_message_size,
  handles: Map<Fid, Handle> = Map(),
  pub lineup: Lineup,  // The calls that wait, which are answered from there.
}

pub spec fn Session.has_left(self) -> Bool { @lineup.places.has_left }

pub fn Session.new() -> Session {
  id = commit.new_client()
  Session { client: Client { id }, lineup: Lineup(id) }
}

// Returns what to send now. If the request has to wait, its reply comes from `Lineup.resume`.
pub fn Session.answer(edit self, tag: Tag, request: Request) -> List<Response> {
  proved require not @lineup.waiting.has(tag)
  claim @has_left() == (old self).has_left()

  // A flush is answered at once and by nothing else, and its call no longer waits.
  claim if request is :flush(old_tag) {
    result == [Response { tag, reply: :flush }] and not @lineup.waiting.has(old_tag)
  }

  // A reply goes only to this request or to one that was waiting, and that ends the wait.
  claim every response in result {
    (response.tag == tag or (old @lineup.waiting).has(response.tag))
      and not @lineup.waiting.has(response.tag)
  }

  // Only a clunk or a remove answers other calls, with one reply for each that waits on its fid.
  claim if request is :clunk(fid) | :remove(fid) {
    result.size == (old @lineup.waiting).count_on(fid) + 1
  } else {
    result.size <= 1
  }

  // No other request begins to wait, so one that has been flushed never comes back.
  claim every other: Tag {
    other == tag or (old @lineup.waiting).has(other) or not @lineup.waiting.has(other)
  }

  // No call is forgotten. It waits on unchanged, or is answered, flushed or ended by a new version.
  claim every other, waiter in old @lineup.waiting.by_tag {
    @lineup.waiting.by_tag.get(other) == waiter
      or result.any(response => response.tag == other)
      or request == :flush(other)
      or (request is :version(_, _) and result is [Response { reply: :version(_, _), .. }])
  }

  // The calls that aren't ended keep their order, and a new one goes behind them.
  claim every other, waiter in old @lineup.waiting.by_tag {
    @lineup.waiting.by_tag.get(other) == if ends_wait(request, waiter.call) { none } else { waiter }
  }

  claim if @lineup.waiting.by_tag.get(tag) is some(Waiter { call, arrival, .. }) {
    asks_for(request, call, @message_size)
      and @handles.get(call.fid)?.node == call.pipe
      and every _, earlier in old @lineup.waiting.by_tag { earlier.arrival < arrival }
  }

  // This request is answered once, or else it waits.
  claim result.count(response => response.tag == tag)
    == if @lineup.waiting.has(tag) { 0 } else { 1 }

  // It only waits for its own pipe, or behind a call of the same kind on that pipe.
  claim if @lineup.waiting.by_tag.get(tag) is some(Waiter { call, .. }) {
    has_reason_to_wait(call, old @lineup.waiting)
  }

  // Nor does it overtake such a call.
  claim before lineup.complete(call) {
    every _, earlier in old @lineup.waiting.by_tag { earlier.call.line() != call.line() }
  }

  // Unless a walk's reply has a qid for every name, the handles are as they were.
  claim if request is :walk(_, _, names) {
    result.any(response => is_whole_walk(response.reply, names))
      or identical(@handles, old @handles)
  }

  // A directory's entries fit in the count that the client gave, and in a message.
  claim every response in result {
    if request is :read(_, _, count) and response.reply is :entries(entries) {
      entries.sum(entry => entry.encoded_size()) <= read_limit(count, @message_size)
    }
  }

  // Whatever is taken from a pipe is in this request's reply. So one that waits has taken nothing.
  claim after read_pipe(_, _) returned some(bytes) {
    result == [Response { tag, reply: :read(bytes) }]
  }

  claim read_pipe.calls.size <= 1
  claim before read_pipe(pipe, limit) {
    request is :read(fid, _, count)
      and (old @handles).get(fid)?.node == pipe
      and limit == read_limit(count, old @message_size)
  }

  // No read's reply is made up. It's what a pipe or a plain file gave, unless it asked for nothing.
  claim every response in result {
    if response.reply is :read(bytes) {
      read_pipe returned some(bytes)
        or read_file returned bytes
        or (request is :read(_, _, 0) and bytes.is_empty())
    }
  }

  // A write adds its bytes to its pipe just when it's answered as written. So one that waits or is
  // refused has added nothing.
  claim after write_pipe(pipe, bytes, _) returned _ {
    asks_to_write(request, old @handles, pipe, none, bytes)
      and result is [Response { reply: :write(count), .. }]
      and count == bytes.size
  }

  claim write_pipe.calls.size <= 1
  claim every response in result {
    if response.reply is :write(count) {
      write_pipe returned _ or write_file returned _ or (request is :write(_, _, []) and count == 0)
    }
  }

  // A plain file is read and written just as the request says.
  claim after read_file(file, at, limit) returned bytes {
    asks_to_read(request, old @handles, file, at, limit, @message_size)
      and result == [Response { tag, reply: :read(bytes) }]
  }

  claim after write_file(file, at, bytes, _) returned _ {
    asks_to_write(request, old @handles, file, at, bytes)
      and result is [Response { reply: :write(count), .. }]
      and count == bytes.size
  }

  claim write_file.calls.size <= 1

  // A file is only truncated or resized as the request says.
  claim before Tree.open(_, id, how, _, _) {
    request is :open(fid, asked) and (old @handles).get(fid)?.node == id and how == asked
  }

  claim before Tree.write_stat(_, _, id, change, _) {
    request is :write_stat(fid, asked) and (old @handles).get(fid)?.node == id and change == asked
  }

  // A read or a write through a fid that's open for it is only refused for one of these reasons.
  claim if old @has_version and result is [Response { reply: :error(_), .. }] {
    match request {
      :read(fid, _, _) if (old @handles).get(fid)?.access?.can_read == true =>
        Waiting.add failed _ or Session.read_directory failed _ or Tree.read_pipe failed _
      :write(fid, _, _) if (old @handles).get(fid)?.access?.can_write == true =>
        Waiting.add failed _
          or Tree.check_write_size failed _
          or write_pipe failed _
          or write_file failed _
      else => true
    }
  }

  // A refused request changes no file.
  claim if result.any(response => response.tag == tag and response.reply is :error(_)) {
    has_changed_no_file()
  }

  var responses = List<Response>()
  if request is :clunk(fid) | :remove(fid) {
    responses =
      @lineup.end_calls_on(fid).map(ended => Response { tag: ended, reply: :error(:clunked) })
  }

  outcome: Reply? = @perform(tag, request) catch refusal { :error(refusal) }
  if outcome is some(reply) { responses.push(Response { tag, reply }) }
  responses
}

spec fn ends_wait(request: Request, call: Call) -> Bool {
  match request {
    :flush(old_tag) => old_tag == call.tag
    :clunk(fid) | :remove(fid) => fid == call.fid
    :version(message_size, _) => message_size >= protocol.min_message_size
    else => false
  }
}

// A read's count is cut short to fit in a message, and for no other reason.
spec fn read_limit(count: u32, message_size: Int) -> Int { min(Int(count), message_size - 24) }

spec fn asks_to_read(
  request: Request,
  handles: Map<Fid, Handle>,
  file: NodeId,
  at: u64,
  limit: Int,
  message_size: Int,
) -> Bool {
  request is :read(fid, offset, count)
    and handles.get(fid)?.node == file
    and at == offset
    and limit == read_limit(count, message_size)
}

// A pipe ignores the offset, so for one `at` is none.
spec fn asks_to_write(
  request: Request,
  handles: Map<Fid, Handle>,
  node: NodeId,
  at: u64?,
  bytes: [u8],
) -> Bool {
  request is :write(fid, offset, given)
    and handles.get(fid)?.node == node
    and (at is none or at == offset)
    and bytes == given
}

// Only a read or a write can wait.
spec fn asks_for(request: Request, call: Call, message_size: Int) -> Bool {
  match (request, call.transfer) {
    (:read(fid, _, count), :read(limit)) =>
      fid == call.fid and limit == read_limit(count, message_size)
    (:write(fid, _, bytes), :write(held, _)) => fid == call.fid and held == bytes
    else => false
  }
}

// Returns none if the request has to wait.
fn Session.perform(edit self, tag: Tag, request: Request) -> Reply? fails Refusal {
  proved require not @lineup.waiting.has(tag)

  // `answer` says the same of its responses, and its proof is too slow without these.
  claim if request is :walk(_, _, names) {
    (succeeds and result is some(reply) and is_whole_walk(reply, names))
      or identical(@handles, old @handles)
  }

  claim read_pipe.calls.size <= 1 and write_pipe.calls.size <= 1 and write_file.calls.size <= 1
  claim after read_pipe(_, _) returned some(bytes) {
    request is :read(_, _, _) and succeeds and result == :read(bytes)
  }

  claim after read_file(file, at, limit) returned bytes {
    asks_to_read(request, old @handles, file, at, limit, @message_size)
      and succeeds
      and result == :read(bytes)
  }

  claim after write_file(file, at, bytes, _) returned _ {
    asks_to_write(request, old @handles, file, at, bytes)
      and succeeds
      and result is some(:write(count))
      and count == bytes.size
  }

  claim after write_pipe(pipe, bytes, _) returned _ {
    asks_to_write(request, old @handles, pipe, none, bytes)
      and succeeds
      and result is some(:write(count))
      and count == bytes.size
  }

  claim if @lineup.waiting.by_tag.get(tag) is some(Waiter { call, .. }) {
    has_reason_to_wait(call, old @lineup.waiting)
  }

  claim if succeeds and result is some(:read(bytes)) {
    read_pipe returned some(bytes)
      or read_file returned bytes
      or (request is :read(_, _, 0) and bytes.is_empty())
  }

  claim if succeeds and result is some(:write(count)) {
    write_pipe returned _ or write_file returned _ or (request is :write(_, _, []) and count == 0)
  }

  claim if fails or result is some(:error(_)) { has_changed_no_file() }

  // A message only goes ahead, or waits to, if a read with this message size can take it whole.
  claim before Lineup.begin(_, call) {
    if call.transfer is :write(bytes, _) {
      any Tree.check_write_size(tree) returned _ {
        not tree.keeps_messages(call.pipe)
          or bytes.size <= read_limit(u32.max_value(), old @message_size)
      }
    }
  }

  // No shorter message is refused for its length.
  claim before Tree.check_write_size(_, _, size, longest_message) {
    request is :write(_, _, bytes)
      and size == bytes.size
      and longest_message == read_limit(u32.max_value(), old @message_size)
  }

  // A change that grows the tree when memory is short would end the connection. A pipe call only
  // does that in `write_pipe`, which checks for itself.
  claim before shared_state.change(_, _) {
    stores_nothing_new(request)
      or last config.has_memory_for_growth returned true
      or Tree.is_turn_of called
  }

  if not @has_version and request is not :version(_, _) | :flush(_) { fail Refusal.no_version }
  match request {
    :version(message_size, version) => @negotiate(message_size, version)
    :auth => fail Refusal.no_auth
    :attach(fid, auth_fid, user, tree_name) => @attach(fid, auth_fid, user, tree_name)
    :flush(old_tag) => @flush(old_tag)
    :walk(fid, new_fid, names) => @walk(fid, new_fid, names)
    :open(fid, how) => @open(fid, how)
    :create(fid, name, mode, how) => @create(fid, name, mode, how)
    :read(fid, offset, count) => @read(tag, fid, offset, min(Int(count), @io_size()))
    :write(fid, offset, bytes) => @write(tag, fid, offset, bytes)
    :clunk(fid) => @clunk(fid)
    :remove(fid) => @remove(fid)
    :stat(fid) => @stat(fid)
    :write_stat(fid, change) => @write_stat(fid, change)
    :invalid(refusal) => fail refusal
  }
}

// These are how a client gives memory back, so they have to go ahead regardless.
spec fn stores_nothing_new(request: Request) -> Bool {
  request is :version(_, _) | :flush(_) | :read(_, _, _) | :clunk(_) | :remove(_)
    or request is :write_stat(_, StatChange { name: none, group: none, .. })
}

// Unless it's refused, this starts the session afresh, even if no version is then agreed.
fn Session.negotiate(edit self, offered_size: u32, version: Str) -> Reply {
  @message_size = MessageSize.of(min(Int(offered_size), max_message_size))
    else fail Refusal.message_size_too_small
  @handles.clear()
  @lineup.abandon_all()
  commit.close_all(@client.id)

  // A client that offers a dialect, such as 9P2000.L, is offered the plain protocol in return.
  @has_version = version.cut('.').0 == "9P2000"
  :version(u32(@message_size), if @has_version { "9P2000" } else { "unknown" })
}

fn Session.attach(edit self, fid: Fid, auth_fid: Fid, user_name: Str, tree_name: Str) -> Reply {
  claim if succeeds { result is :attach(_) }

  if auth_fid != no_fid { fail Refusal.no_auth }
  if tree_name != "" and tree_name != "/" { fail Refusal.unknown_tree }
  user = Name.of(user_name) else fail Refusal.bad_user
  @check_unused(fid)
  @handles[fid] = Handle { node: root, user }
  :attach(shared_state.read(Shared, tree => tree.stat(root).qid))
}

// A flush is never refused. If its call isn't waiting, then that call's reply has gone ahead.
fn Session.flush(edit self, old_tag: Tag) -> Reply {
  @lineup.remove(old_tag)
  :flush
}

spec fn is_whole_walk(reply: Reply, names: [Text]) -> Bool {
  reply is :walk(qids) and qids.size == names.size
}

fn Session.walk(edit self, fid: Fid, new_fid: Fid, names: [Text]) -> Reply {
  // The reply is what the tree found, from this fid and along these names.
  claim if succeeds {
    result is :walk(qids)
      and any Tree.walk(_, start, path, _) returned found {
        (old @handles).get(fid)?.node == start and path == names and found == qids
      }
  }

  // A whole walk leaves the new handle at the last file that it reports.
  claim if succeeds and is_whole_walk(result, names) and result is :walk([.., last]) {
    @handles.get(new_fid)?.node == last.path
  }

  Handle { node, user, .. } = @unopened_handle(fid)
  if new_fid != fid { @check_unused(new_fid) }
  if names.size > max_walk_names { fail Refusal.too_many_names }

  qids = shared_state.read(Shared, tree => tree.walk(node, names, user))
  if qids.size == names.size {
    @handles[new_fid] = Handle { node: qids.last()?.path else node, user }
  }

  :walk(qids)
}

fn Session.open(edit self, fid: Fid, how: OpenMode) -> Reply {
  Handle { node, user, .. } = @unopened_handle(fid)
  qid = commit.open(node, how, @opener(fid), user)
  @handles[fid] = Handle { node, user, access: how.access }
  :open(qid, u32(@io_size()))
}

fn Session.create(edit self, fid: Fid, name: Text, mode: u32, how: OpenMode) -> Reply {
  Handle { node, user, .. } = @unopened_handle(fid)
  qid = commit.create(node, name, mode, how, @opener(fid), user)
  @handles[fid] = Handle { node: qid.path, user, access: how.access }
  :create(qid, u32(@io_size()))
}

fn Session.read(edit self, tag: Tag, fid: Fid, offset: u64, count: Size) -> Reply? {
  proved require not @lineup.waiting.has(tag)
  claim before Session.read_directory(_, _, _, _) { kind_of returned :directory }

  Handle { node, access, .. } = @handle(fid)
  if access?.can_read != true { fail Refusal.wrong_access }
  match kind_of(node) {
    :directory => @read_directory(fid, offset, count)
    :file => :read(read_file(node, offset, count))
    :pipe if count == 0 => :read([])
    :pipe => @lineup.begin(Call { tag, fid, pipe: node, transfer: :read(count) })
  }
}

fn Session.read_directory(edit self, fid: Fid, offset: u64, count: Size) -> Reply {
  claim if succeeds {
    result is :entries(entries) and entries.sum(entry => entry.encoded_size()) <= count
  }

  edit handle = @handles.get(fid) else fail Refusal.unknown_fid
  var listing = handle.listing.seek(offset)
  page = shared_state.read(Shared, tree => tree.read_directory(handle.node, listing.last_id, count))
  listing.advance(page, count)
  handle.listing = listing
  :entries(page.entries)
}

fn Session.write(edit self, tag: Tag, fid: Fid, offset: u64, bytes: [u8]) -> Reply? {
  proved require not @lineup.waiting.has(tag)

  Handle { node, user, access, .. } = @handle(fid)
  if access?.can_write != true { fail Refusal.wrong_access }
  if bytes.is_empty() { return :write(0) }
  if kind_of(node) is :pipe {
    longest_message = @io_size()
    shared_state.read(Shared, tree => tree.check_write_size(node, bytes.size, longest_message))
    return @lineup.begin(Call { tag, fid, pipe: node, transfer: :write(bytes, user) })
  }

  write_file(node, offset, bytes, user)
  :write(u32(bytes.size))
}

fn read_file(file: NodeId, offset: u64, count: Size) -> List<u8> {
  claim any Tree.read_file(tree) returned _ { tree.reads_as(file, offset, count, result) }

  shared_state.read(Shared, tree => tree.read_file(file, offset, count))
}

fn Session.clunk(edit self, fid: Fid) -> Reply {
  if @handles.swap_remove(fid) is none { fail Refusal.unknown_fid }
  commit.close(@opener(fid))
  :clunk
}

// The handle is released even if its file can't be removed.
fn Session.remove(edit self, fid: Fid) -> Reply {
  Handle { node, user, .. } = @handles.swap_remove(fid) else fail Refusal.unknown_fid
  opener = @opener(fid)
  commit.remove(node, opener, user) catch refusal {
    commit.release(opener)
    fail refusal
  }

  commit.release(opener)
  :remove
}

fn Session.stat(self, fid: Fid) -> Reply {
  claim if succeeds { result is :stat(_) }

  node = @handle(fid).node
  stat = shared_state.read(Shared, tree => tree.stat(node))
  if stat_header_size + stat.encoded_size() > @message_size { fail Refusal.entry_too_large }
  :stat(stat)
}

fn Session.write_stat(self, fid: Fid, change: StatChange) -> Reply {
  Handle { node, user, .. } = @handle(fid)
  commit.write_stat(node, change, user)
  :write_stat
}

// The most data that one read returns.
fn Session.io_size(self) -> Size { @message_size - io_header_size }

fn Session.opener(self, fid: Fid) -> Opener { Opener { client: @client.id, fid } }

fn Session.handle(self, fid: Fid) -> read Handle { @handles.get(fid) else fail Refusal.unknown_fid }

fn Session.unopened_handle(self, fid: Fid) -> Handle {
  handle = @handle(fid)
  if handle.access is not none { fail Refusal.already_open }
  handle
}

fn Session.check_unused(self, fid: Fid) {
  if fid == no_fid or @handles.has(fid) { fail Refusal.fid_in_use }
  if @handles.size >= max_handles { fail Refusal.too_many_fids }
}

fn kind_of(node: NodeId) -> Kind { shared_state.read(Shared, tree => tree.kind(node)) }
