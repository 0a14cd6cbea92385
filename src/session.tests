// Starting a session, and what holds for every request. tests/ has a file for each other topic.
import ./protocol {
  append_only_bit, directory_bit, ending_bit, exclusive_bit, messages_bit, pipe_bit,
}
import ./wire
import ./tests/helpers {
  Few, all_entries, attached, max_bytes, read_reply, sharing_a_pipe, small_tree, updating,
}

with Shared = small_tree()

test "an attach needs no auth fid, the one tree's name and a user name that fits" {
  var ann = attached()
  expect ann.ask(:attach(1, 7, "ann", "")) == :error(:no_auth)
  expect ann.ask(:attach(1, no_fid, "ann", "other")) == :error(:unknown_tree)
  expect ann.ask(:attach(1, no_fid, "x".repeat(256), "")) == :error(:bad_user)
  expect ann.ask(:attach(1, no_fid, "x".repeat(255), "/")) is :attach(_)
}

test "a stat that doesn't fit in a message is refused" {
  var ann = attached(message_size: 256)
  ann.make(1, "/{"x".repeat(188)}")
  ann.make(2, "/{"x".repeat(189)}")
  expect ann.ask(:stat(1)) is :stat(_)
  expect ann.ask(:stat(2)) == :error(:entry_too_large)
}

test "a read is cut to fit in a message" {
  var ann = attached(message_size: 256)
  ann.make(1, "/a")
  ann.put(1, "x", offset: 999)
  expect ann.get(1, count: u32.max_value()).size == 232

  ann.make(2, "/p", pipe_bit | 0o666)
  ann.start(1, :read(2, 0, 999))
  for _ in 0..3 { ann.put(2, "x".repeat(200)) }
  expect ann.resume() == read_reply(1, "x".repeat(232))
  expect ann.get(2, count: 999).size == 232
}

test "a new version abandons the waiting calls, and truncating a pipe drops nothing" {
  var (ann, bob) = sharing_a_pipe()
  ann.start(1, :read(1, 0, 9))
  bob.put(1, "kept")
  expect ann.ask(:version(8192, "9P2000")) is :version(_, _)
  expect ann.resume() is none
  bob.open_path(2, "/pipe", OpenMode { ..updating, truncates: true })
  expect bob.get(2) == "kept"
}

test "a version that's refused removes no file, and abandons no call" {
  var (ann, bob) = sharing_a_pipe()
  expect ann.ask(:create(0, "a", 0o666, OpenMode { ..updating, removes_on_close: true }))
    is :create(_, _)
  ann.start(1, :read(1, 0, 9))
  expect ann.ask(:version(255, "9P2000")) == :error(:message_size_too_small)
  bob.reach(2, "/a")
  bob.put(1, "kept")
  expect ann.resume() == read_reply(1, "kept")
}

type ShortName = a | b | up

fn ShortName.text(self) -> Text {
  if self is :up { ".." } else { @name }
}

table NewFile | mode: u32 {
  file        | 0o666
  log         | append_only_bit + 0o666
  lock        | exclusive_bit + 0o644
  pipe        | pipe_bit + 0o666
  messages    | pipe_bit + messages_bit + 0o666
  ending      | pipe_bit + ending_bit + 0o666
  directory   | directory_bit + 0o777
}

type Action =
  | open(path: [ShortName; 2], depth: Few, how: OpenMode)
  | create(path: [ShortName; 2], is_nested: Bool, kind: NewFile, how: OpenMode)
  | read(offset: u64, count: u32)
  | write(offset: u64, size: Few)
  | change(name: ShortName?, length: u64?, kind: NewFile?)
  | clunk
  | remove

fn Action.requests(self, fid: Fid) -> List<Request> {
  match self {
    :open(path, depth, how) => [
      :walk(0, fid, path[..depth - 1].map(name => name.text())),
      :open(fid, how),
    ]
    :create(path, is_nested, kind, how) => [
      :walk(0, fid, if is_nested { [path[1].text()] } else { [] }),
      :create(fid, path[0].text(), kind.mode, how),
    ]
    :read(offset, count) => [:read(fid, offset, count)]
    :write(offset, size) => [:write(fid, offset, List.filled(size, size))]
    :change(name, length, kind) => [
      :write_stat(fid, StatChange { name: name?.text(), length, mode: kind?.mode }),
    ]
    :clunk => [:clunk(fid)]
    :remove => [:remove(fid)]
  }
}

test "whatever is asked, replies fit, refusals change nothing and no quota leaks" (
  steps: [(Bool, Few, Action); 40],
) {
  var peers = [attached("ann", 256), attached("bob", 256)], filler = attached()
  filler.make(1, "/filler")
  for tag, (is_bob, fid, action) in steps {
    edit peer = peers[if is_bob { 1 } else { 0 }]
    for request in action.requests(fid) {
      before = all_entries()
      responses = peer.answer(Tag(tag), request)
      expect responses.all(response => wire.encode(response).size <= 256)

      // A remove still closes its fid if the file was already removed, and that may free the file.
      if responses.last()?.reply is some(:error(refusal))
          and not (action is :remove and refusal is :removed) {
        expect all_entries() == before
      }

      while peer.resume() is some(response) { expect wire.encode(response).size <= 256 }
    }
  }

  room = u64(max_bytes - all_entries().sum(entry => entry.length))
  expect filler.ask(:write_stat(1, StatChange { length: room + 1 })) == :error(:no_space)
  expect filler.ask(:write_stat(1, StatChange { length: room })) == :write_stat
}
