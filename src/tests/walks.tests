// Walking to a file.
import ../protocol { Fid, directory_bit }
import ../tree { Shared }
import ./helpers { attached, names_in, small_tree }

with Shared = small_tree()

test "a walk goes down and up, and stays at the root" {
  var ann = attached()
  ann.make(1, "/a", directory_bit | 0o777)
  ann.make(2, "/a/b")
  expect ann.ask(:walk(0, 3, names_in("../a/../a/b"))) is :walk(qids)
    and qids.map(qid => qid.path) == [0, 1, 0, 1, 2]
  expect ann.entry(3).name == "b"
  expect ann.ask(:walk(0, 0, ["a"])) is :walk([_])
  expect ann.entry(0).name == "a"
}

test "a walk that fails partway creates no handle, and moves none" {
  var ann = attached()
  ann.make(1, "/a", directory_bit | 0o777)
  ann.make(2, "/a/b")
  new_fid = each(Fid(0), Fid(3))
  expect ann.ask(:walk(0, new_fid, ["x", "a"])) == :error(:not_found)
  expect ann.ask(:walk(0, new_fid, ["a", "x", "b"])) is :walk([_])
  expect ann.ask(:walk(0, new_fid, ["a", "b", ".."])) is :walk([_, _])
  expect ann.ask(:stat(3)) == :error(:unknown_fid)
  expect ann.entry(0).name == "/"
}

test "a walk needs an unopened fid, a free new fid and at most 16 names" {
  var ann = attached()
  ann.make(1, "/a")
  expect ann.ask(:walk(9, 2, [])) == :error(:unknown_fid)
  expect ann.ask(:walk(1, 2, [])) == :error(:already_open)
  expect ann.ask(:walk(0, 1, [])) == :error(:fid_in_use)
  expect ann.ask(:walk(0, 2, names_in("../".repeat(17)))) == :error(:too_many_names)
  expect ann.ask(:clunk(1)) == :clunk
  ann.reach(1, "../".repeat(16))
}
