// Creating files in a directory, and listing them.
import ../protocol { Fid, directory_bit }
import ../tree { Shared }
import ./helpers { Peer, attached, names_in, reading, small_tree, updating }

with Shared = small_tree()

test "a create needs a new, legal name, a known mode and room in the tree" {
  var ann = attached()
  ann.make(1, "/a")
  expect ann.ask(:create(0, "a", 0o666, reading)) == :error(:exists)
  expect ann.ask(:create(0, each("", ".", "..", "a/b"), 0o666, reading)) == :error(:bad_name)
  expect ann.ask(:create(0, "x".repeat(256), 0o666, reading)) == :error(:bad_name)
  expect ann.ask(:create(0, "link", 0x0200_0000, reading)) == :error(:bad_mode)
  expect ann.ask(:create(0, "d", directory_bit, updating)) == :error(:is_a_directory)
  for number in 2..=20 { ann.make(Fid(number), "/{number}") }
  expect ann.ask(:create(0, "21", 0o666, reading)) == :error(:no_space)
}

const entry_size = 60  // For a file of ann's that has a one-letter name.

// Makes five files, as fids 1 to 5, and opens the root as fid 9.
fn listing_five_files() -> Peer {
  var ann = attached()
  for index, name in names_in("a/b/c/d/e") { ann.make(Fid(index + 1), "/{name}") }
  ann.open_path(9, "/", reading)
  ann
}

test "a directory read returns the whole entries that fit, and the next goes on from there" {
  var ann = listing_five_files()
  expect ann.list(9, 0, 3 * entry_size - 1) == "a b"
  expect ann.list(9, 2 * entry_size, entry_size) == "c"
  expect ann.ask(:read(9, entry_size, 999)) == :error(:bad_offset)
  expect ann.list(9, 3 * entry_size) == "d e"
  expect ann.list(9, 5 * entry_size) == ""
  expect ann.list(9, 0) == "a b c d e"
}

test "a read that's too small for an entry is refused, unless it only tops up the last read" {
  var ann = listing_five_files()
  expect ann.ask(:read(9, 0, entry_size - 1)) == :error(:entry_too_large)
  expect ann.list(9, 0, entry_size + 10) == "a"
  expect ann.list(9, entry_size, 10) == ""
  expect ann.ask(:read(9, entry_size, 11)) == :error(:entry_too_large)
  expect ann.list(9, entry_size) == "b c d e"
}

test "a listing neither skips nor repeats an entry when others come and go" {
  var ann = listing_five_files()
  expect ann.list(9, 0, 2 * entry_size) == "a b"
  for fid in [1, 2, 4] { expect ann.ask(:remove(Fid(fid))) == :remove }
  ann.make(6, "/f")
  expect ann.list(9, 2 * entry_size) == "c e f"
}
