// Who may open a file, and what an open fid may do.
import ../protocol { Access, Fid, OpenMode, StatChange, directory_bit, exclusive_bit, pipe_bit }
import ../tree { Shared }
import ./helpers { attached, reading, small_tree, updating }

with Shared = small_tree()

test "a directory limits its files' permissions, and they limit other users" {
  var ann = attached(), bob = attached("bob")
  ann.make(1, "/open", directory_bit | 0o755)
  ann.make(2, "/open/a", 0o666)
  ann.make(3, "/shut", directory_bit | 0o700)
  ann.make(4, "/shut/a")
  expect ann.entry(2).mode == 0o644

  expect bob.ask(:walk(0, 1, ["shut", "a"])) is :walk([_])
  bob.reach(1, "/open")
  expect bob.ask(:create(1, "b", 0o666, reading)) == :error(:denied)
  bob.reach(2, "/open/a")
  expect bob.ask(:open(2, updating)) == :error(:denied)
  expect bob.ask(:open(2, reading)) is :open(_, 65_536)
  expect bob.ask(:open(2, reading)) == :error(:already_open)
}

test "a user who may only search a directory can't list it by opening it to execute" {
  var ann = attached(), bob = attached("bob")
  ann.make(1, "/d", directory_bit | 0o711)
  ann.make(2, "/d/secret")
  bob.reach(1, "/d")
  _ = bob.ask(:open(1, OpenMode { access: :execute }))
  expect bob.ask(:read(1, 0, 999)) == :error(:wrong_access)
}

// These come from 9P's manual, where a user has the rights of every class that they're in.
test "an open succeeds just when the permissions allow all that it can do" {
  kind = each(0, directory_bit, pipe_bit)
  rights = u32(each(0..8))
  (user, mode) = each(
    ("ann", rights << 6),
    ("ann", rights),
    ("bob", (rights << 3) | 0o700),
    ("bob", rights | 0o700),
    ("cy", rights | 0o770),
  )
  may_unlink = each(false, true)

  var ann = attached(), client = attached(user)
  ann.make(1, "/d", directory_bit | 0o777)
  ann.make(2, "/d/x", kind)
  expect ann.ask(:write_stat(2, StatChange { mode: kind | mode, group: "bob" })) == :write_stat
  parent_mode = directory_bit | if may_unlink { 0o777 } else { 0o555 }
  expect ann.ask(:write_stat(1, StatChange { mode: parent_mode })) == :write_stat

  (may_read, may_write, may_execute) = ((rights & 4) != 0, (rights & 2) != 0, (rights & 1) != 0)
  for number in 0..16 {
    how = OpenMode {
      access: Access.all[number % 4],
      truncates: (number & 4) != 0,
      removes_on_close: (number & 8) != 0,
    }

    has_access = match how.access {
      :read_only => may_read
      :write_only => may_write
      :read_write => may_read and may_write
      :execute => may_execute
    }

    is_allowed = has_access
      and (may_write or not how.truncates)
      and (may_unlink or not how.removes_on_close)
      and (kind != directory_bit or how == reading)
    client.reach(Fid(number + 1), "/d/x")
    expect (client.ask(:open(Fid(number + 1), how)) is :open(_, _)) == is_allowed
  }
}

test "a file's group gives its permissions to the user of that name, but `none` gives none" {
  var ann = attached()
  ann.make(1, "/a", 0o640)
  (group, user) = each(("bob", "bob"), ("bob", "cy"), ("none", "none"))
  expect ann.ask(:write_stat(1, StatChange { group })) == :write_stat
  var other = attached(user)
  other.reach(1, "/a")
  expect other.ask(:open(1, updating)) == :error(:denied)
  expect (other.ask(:open(1, reading)) is :open(_, _)) == (user == "bob")
}

test "a fid reads and writes only as it was opened" {
  var ann = attached()
  ann.make(1, "/a")
  ann.reach(2, "/a")
  ann.reach(3, "/a")
  expect ann.ask(:read(2, 0, 1)) == :error(:wrong_access)
  expect ann.ask(:open(2, OpenMode { access: :write_only })) is :open(_, _)
  expect ann.ask(:read(2, 0, 1)) == :error(:wrong_access)
  expect ann.ask(:open(3, reading)) is :open(_, _)
  expect ann.ask(:write(3, 0, [1])) == :error(:wrong_access)
}

test "an exclusive file is open through one fid at a time" {
  var ann = attached(), bob = attached("bob")
  ann.make(1, "/lock", exclusive_bit | 0o666)
  bob.reach(1, "/lock")
  expect bob.ask(:open(1, reading)) == :error(:in_use)
  expect ann.ask(:clunk(1)) == :clunk
  expect bob.ask(:open(1, reading)) is :open(qid, _) and qid.kind == 0x20
}
