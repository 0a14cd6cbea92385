// What the tests in this folder share. They give requests straight to sessions that share a small
// tree. A session is named for its user, ann or bob, or else for its role.
import shared_state { SharedState }
import ../node { NodeId }
import ../places { leave_lines }
import ../protocol {
  Fid, OpenMode, Reply, Request, Response, Stat, StatChange, Tag, directory_bit, max_message_size,
  messages_bit, no_fid, pipe_bit,
}
import ../session { Session }
import ../tree { Shared, Tree }

pub const max_bytes = 1 << 20

pub fn small_tree() -> SharedState<Tree> { tree.new(tree.Quota { max_files: 20, max_bytes }) }

pub const reading = OpenMode { access: :read_only }
pub const writing = OpenMode { access: :write_only }
pub const updating = OpenMode { access: :read_write }

pub const queue_bits = pipe_bit | messages_bit  // A queue is a pipe of whole messages.

// Bytes to take slices of, so that one that's lost or out of place shows.
pub const pattern = List.filled_by(65_536 + 40, i => u8(i % 251))

pub type Few = u8 where 1 <= it <= 3  // With so few, generated steps often choose the same one.

// One connection's session, with short ways to make the requests that have to succeed.
pub data Peer { session: Session }

pub fn Peer.answer(edit self, tag: Tag, request: Request) -> List<Response> {
  @session.answer(tag, request)
}

pub fn Peer.resume(edit self) -> Response? { @session.lineup.resume() }

pub fn Peer.can_resume(self) -> Bool { @session.lineup.can_resume() }

// Does what stall.stet does when a client stops taking its replies, and when it catches up.
pub fn Peer.stall(edit self) {
  leave_lines(@session.lineup.places.client)
  @session.lineup.mark_stalled(0)
}

pub fn Peer.catch_up(edit self) { @session.lineup.rejoin_lines() }

// Sends a request that has to be answered at once.
pub fn Peer.ask(edit self, request: Request) -> Reply {
  [Response { tag: 0, reply }] = @answer(0, request) else panic("there wasn't just one reply")
  reply
}

// Sends a request that has to wait.
pub fn Peer.start(edit self, tag: Tag, request: Request) { expect @answer(tag, request) == [] }

// Returns a session whose fid 0 is the root.
pub fn attached(user: Str = "ann", message_size: u32 = max_message_size) -> Peer {
  var peer = Peer { session: Session() }
  expect peer.ask(:version(message_size, "9P2000")) is :version(_, _)
  expect peer.ask(:attach(0, no_fid, user, "")) is :attach(_)
  peer
}

pub fn names_in(path: Str) -> List<Text> {
  path.split('/').filter(name => name != "").map(name => "{name}")
}

pub fn Peer.reach(edit self, fid: Fid, path: Str) {
  names = names_in(path)
  expect @ask(:walk(0, fid, names)) is :walk(qids) and qids.size == names.size
}

// Creates `path`, and leaves it open as `fid`.
pub fn Peer.make(edit self, fid: Fid, path: Str, mode: u32 = 0o666) {
  (directory, name) = path.cut_last('/')
  @reach(fid, directory)
  how = if (mode & directory_bit) == 0 { updating } else { reading }
  expect @ask(:create(fid, name else panic("a path begins with /"), mode, how)) is :create(_, _)
}

pub fn Peer.open_path(edit self, fid: Fid, path: Str, how: OpenMode = updating) {
  @reach(fid, path)
  expect @ask(:open(fid, how)) is :open(_, _)
}

pub fn Peer.list(edit self, fid: Fid, offset: u64 = 0, count: u32 = 8192) -> Text {
  :entries(entries) = @ask(:read(fid, offset, count)) else panic("the read was refused")
  entries.map(entry => "{entry.name}").join(" ")
}

pub fn Peer.entry(edit self, fid: Fid) -> Stat {
  :stat(stat) = @ask(:stat(fid)) else panic("the stat was refused")
  stat
}

pub fn Peer.put(edit self, fid: Fid, bytes: [u8], offset: u64 = 0) {
  expect @ask(:write(fid, offset, bytes)) == :write(u32(bytes.size))
}

pub fn Peer.get(edit self, fid: Fid, offset: u64 = 0, count: u32 = 100) -> List<u8> {
  :read(bytes) = @ask(:read(fid, offset, count)) else panic("the read was refused")
  bytes
}

pub fn Peer.set_mode(edit self, fid: Fid, mode: u32) -> Reply {
  @ask(:write_stat(fid, StatChange { mode }))
}

// Returns two sessions that have the same pipe open as fid 1.
pub fn sharing_a_pipe(bits: u32 = 0) -> (Peer, Peer) {
  var ann = attached(), bob = attached("bob")
  ann.make(1, "/pipe", pipe_bit | bits | 0o666)
  bob.open_path(1, "/pipe")
  (ann, bob)
}

pub fn read_reply(tag: Tag, bytes: [u8]) -> Response { Response { tag, reply: :read(bytes) } }

// Returns ann's session, with a pipe that has never had a writer open to read as fid 1.
pub fn reading_jobs(bits: u32) -> Peer {
  var ann = attached()
  ann.reach(1, "/")
  expect ann.ask(:create(1, "jobs", bits | 0o666, reading)) is :create(_, _)
  ann
}

// Returns the entry of each node that a test of 40 steps can have made, even a removed one that's
// open.
pub fn all_entries() -> List<Stat> {
  var entries = List<Stat>()
  for id in 0..=41 {
    entry = shared_state.read(Shared, tree => tree.stat(NodeId(id))) catch :removed { continue }
    entries.push(entry)
  }

  entries
}
