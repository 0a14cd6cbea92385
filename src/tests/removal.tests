// Removing a file, and how long it lasts afterward.
import ../node { NodeId, root }
import ../protocol { OpenMode, Request, StatChange, directory_bit, no_fid }
import ../tree { Shared }
import ./helpers { Few, all_entries, attached, max_bytes, reading, small_tree, updating }

with Shared = small_tree()

test "a remove releases its fid, even if it's refused" {
  var ann = attached(), bob = attached("bob")
  ann.make(1, "/d", directory_bit | 0o755)
  ann.make(2, "/d/a")
  bob.reach(1, "/d/a")
  expect bob.ask(:remove(1)) == :error(:denied)
  expect bob.ask(:remove(0)) == :error(:denied)
  expect ann.ask(:remove(1)) == :error(:not_empty)
  expect ann.ask(:clunk(1)) == :error(:unknown_fid)
  expect ann.ask(:remove(2)) == :remove

  ann.reach(1, "/d")
  ann.reach(2, "/d")
  ann.open_path(3, "/d", reading)
  expect ann.ask(:remove(1)) == :remove
  expect ann.ask(:create(2, "a", 0o666, reading)) == :error(:removed)
  expect ann.ask(:walk(2, 4, [".."])) == :error(:removed)
}

test "a removed file keeps its bytes, and its share of the quota, until it's closed" {
  var ann = attached(), bob = attached("bob")
  ann.make(1, "/a")
  ann.put(1, "x", offset: max_bytes - 1)
  bob.open_path(1, "/a")
  bob.reach(2, "/a")
  expect ann.ask(:remove(1)) == :remove

  ann.make(1, "/a")
  expect bob.ask(:open(2, reading)) == :error(:removed)
  expect bob.get(1, offset: max_bytes - 1) == "x"
  expect ann.ask(:write(1, 0, [1])) == :error(:no_space)
  expect bob.ask(:remove(1)) == :error(:removed)
  ann.put(1, "y")
  bob.reach(1, "/a")
}

test "a fid that isn't open can truncate a removed file until it's closed, but not rename it" {
  var ann = attached(), bob = attached("bob")
  ann.make(1, "/a")
  ann.put(1, "hello")
  bob.reach(1, "/a")
  ann.reach(2, "/a")
  expect ann.ask(:remove(2)) == :remove

  expect bob.ask(:write_stat(1, StatChange { name: "g" })) == :error(:removed)
  expect bob.ask(:write_stat(1, StatChange { length: 2 })) == :write_stat
  expect ann.get(1) == "he"
  expect ann.ask(:clunk(1)) == :clunk
  expect bob.ask(:stat(1)) == :error(:removed)
}

test "a file that's opened to be removed on close goes with a clunk, a remove or a new version" {
  var ann = attached(), bob = attached("bob")
  expect ann.ask(:create(0, "a", 0o666, OpenMode { ..updating, removes_on_close: true }))
    is :create(_, _)
  bob.open_path(1, "/", reading)
  expect bob.list(1) == "a"
  request: Request = each(:clunk(0), :remove(0), :version(8192, "9P2000"))
  expect ann.ask(request) is not :error(_)
  expect bob.list(1) == ""
}

test "a remove that would delete its file anyway, by closing it, isn't refused" {
  var ann = attached(), bob = attached("bob")
  ann.make(1, "/d", directory_bit | 0o777)
  bob.reach(1, "/d")
  expect bob.ask(:create(1, "a", 0o666, OpenMode { ..updating, removes_on_close: true }))
    is :create(_, _)
  bob.open_path(2, "/d/a")
  expect ann.ask(:write_stat(1, StatChange { mode: directory_bit | 0o755 })) == :write_stat

  expect bob.ask(:remove(2)) == :error(:denied)
  expect ann.list(1) == "a"
  expect bob.ask(:remove(1)) == :remove
  expect ann.list(1) == ""
}

type Use =
  | create(name: Few, removes_on_close: Bool)
  | open(name: Few, removes_on_close: Bool)
  | rename(name: Few)
  | clunk
  | remove
  | new_version
  | reconnect

data ModelOpen { is_bob: Bool, fid: Few, file: NodeId, removes_on_close: Bool }

// `listed` has the root's files and their names, oldest first.
data Lifetimes { listed: List<(NodeId, Few)> = [], opens: List<ModelOpen> = [] }

fn Lifetimes.find(self, name: Few) -> NodeId? { @listed.first_where(entry => entry.1 == name)?.0 }

fn Lifetimes.unlink(edit self, file: NodeId) { @listed.retain(entry => entry.0 != file) }

fn Lifetimes.close(edit self, open: ModelOpen) {
  @opens.retain(other => other != open)
  if open.removes_on_close { @unlink(open.file) }
}

test "a file is listed until it's removed, and kept until it's also closed" (
  steps: [(Bool, Few, Use); 40],
) {
  var peers = [attached(), attached("bob")], model = Lifetimes {}, watcher = attached()
  watcher.open_path(1, "/", reading)
  for (is_bob, fid, step) in steps {
    edit peer = peers[Int(is_bob)]
    own_opens = model.opens.filter(open => open.is_bob == is_bob)
    match (step, own_opens.first_where(open => open.fid == fid)) {
      (:create(name, removes_on_close), none) if model.find(name) is none => {
        peer.reach(fid, "/")
        how = OpenMode { ..updating, removes_on_close }
        reply = peer.ask(:create(fid, "{name}", 0o666, how))
        :create(qid, _) = reply else panic("the create was refused")
        model.listed.push((qid.path, name))
        model.opens.push(ModelOpen { is_bob, fid, file: qid.path, removes_on_close })
      }
      (:open(name, removes_on_close), none) if model.find(name) is some(file) => {
        peer.open_path(fid, "/{name}", OpenMode { ..updating, removes_on_close })
        model.opens.push(ModelOpen { is_bob, fid, file, removes_on_close })
      }
      (:rename(name), some(open)) if model.find(name) is none => {
        reply = peer.ask(:write_stat(fid, StatChange { name: "{name}" }))
        if model.listed.find_where(entry => entry.0 == open.file) is some(at) {
          expect reply == :write_stat
          model.listed[at].1 = name
        }
      }
      (:clunk, some(open)) => {
        expect peer.ask(:clunk(fid)) == :clunk
        model.close(open)
      }
      (:remove, some(open)) => {
        is_listed = model.listed.any(entry => entry.0 == open.file)
        expect peer.ask(:remove(fid)) == if is_listed { :remove } else { :error(:removed) }
        model.unlink(open.file)
        model.close(open)
      }
      (:new_version, _) => {
        expect peer.ask(:version(8192, "9P2000")) is :version(_, _)
        expect peer.ask(:attach(0, no_fid, "cy", "")) is :attach(_)
        for open in own_opens { model.close(open) }
      }
      (:reconnect, _) => {
        peer = attached()
        for open in own_opens { model.close(open) }
      }
      else => continue
    }

    expect watcher.list(1) == model.listed.map(entry => "{entry.1}").join(" ")
    kept = [root] + model.listed.map(entry => entry.0) + model.opens.map(open => open.file)
    expect Set.of(all_entries().map(entry => entry.qid.path)) == Set.of(kept)
    for open in model.opens {
      expect peers[Int(open.is_bob)].entry(open.fid).qid.path == open.file
    }
  }
}
