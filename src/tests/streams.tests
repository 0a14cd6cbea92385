// Reading and writing a pipe of bytes, and the calls that wait on it.
import ../protocol { Response, Tag, ending_bit, messages_bit, pipe_bit }
import ../tree { Shared }
import ./helpers {
  attached, max_bytes, pattern, read_reply, reading, sharing_a_pipe, small_tree, writing,
}

with Shared = small_tree()

// The other tests use the bits' names.
test "a pipe's three bits have the values that README.md gives" {
  expect [pipe_bit, messages_bit, ending_bit] == [0x0020_0000, 0x0010_0000, 0x0008_0000]
}

test "pipe reads wait while other requests carry on, and are answered in order" {
  var (ann, bob) = sharing_a_pipe()
  ann.start(1, :read(1, 0, 2))
  expect ann.get(1, count: 0) == ""
  expect ann.resume() is none

  bob.put(1, "abcde")
  ann.start(2, :read(1, 0, 2))
  expect ann.resume() == read_reply(1, "ab")
  expect ann.resume() == read_reply(2, "cd")
  expect ann.resume() is none
  expect ann.entry(1).length == 1
  expect bob.get(1, offset: 99) == "e"
}

test "a write to a full pipe waits for room" {
  var (ann, bob) = sharing_a_pipe()
  ann.put(1, "x".repeat(65_536))
  ann.start(1, :write(1, 0, ['y', 'z']))
  expect not ann.can_resume()
  ann.put(1, "")
  expect bob.get(1, count: 1) == "x"
  expect ann.resume() == Response { tag: 1, reply: :write(2) }
  expect bob.get(1, count: 65_534).size == 65_534
  expect bob.get(1) == "xyz"
}

test "a pipe's bytes count against the quota until they're read" {
  var (ann, bob) = sharing_a_pipe()
  ann.make(2, "/large")
  ann.put(2, "x", offset: max_bytes - 2)
  ann.put(1, "a")
  expect ann.ask(:write(1, 0, ['b'])) == :error(:no_space)
  expect bob.get(1) == "a"
  ann.put(1, "c")
}

test "a waiting write that's refused when its turn comes adds nothing" {
  var (ann, bob) = sharing_a_pipe()
  ann.put(1, "x".repeat(65_536))
  ann.start(1, :write(1, 0, ['y', 'y']))
  ann.start(2, :write(1, 0, ['z']))
  bob.make(2, "/large")
  bob.put(2, "x", offset: max_bytes - 65_537)
  expect bob.get(1, count: 1) == "x"
  expect ann.resume() == Response { tag: 1, reply: :error(:no_space) }
  expect ann.resume() == Response { tag: 2, reply: :write(1) }
  expect bob.get(1, count: 65_535).size == 65_535
  expect bob.get(1) == "z"
}

test "a flushed write adds nothing to the pipe" {
  var (ann, bob) = sharing_a_pipe()
  ann.put(1, "x".repeat(65_536))
  ann.start(1, :write(1, 0, ['y']))
  ann.start(2, :write(1, 0, ['z']))
  expect bob.get(1, count: 65_536).size == 65_536
  expect ann.ask(:flush(1)) == :flush
  expect ann.resume() == Response { tag: 2, reply: :write(1) }
  expect bob.get(1) == "z"
}

test "a client with too many waiting calls can still flush one" {
  set_time_limit(120s)
  var (ann, _) = sharing_a_pipe()
  for tag in 1..=4096 { ann.start(Tag(tag), :read(1, 0, 1)) }
  expect ann.ask(:read(1, 0, 1)) == :error(:too_many_waiting)
  expect ann.ask(:flush(9)) == :flush
  ann.start(9, :read(1, 0, 1))
}

test "a write past the limit on waiting calls leaves a hole in a stream" {
  set_time_limit(120s)
  var ann = attached(), bob = attached("bob")
  expect ann.ask(:create(0, "pipe", pipe_bit | 0o666, writing)) is :create(_, _)
  bob.open_path(1, "/pipe", reading)
  ann.put(0, pattern[..65_536])
  for tag in 1..=4096 { ann.start(Tag(tag), :write(0, 0, ['a'])) }
  expect ann.ask(:write(0, 0, ['b'])) == :error(:too_many_waiting)

  expect bob.get(1, count: 65_536) == pattern[..65_536]
  for tag in 1..=4096 {
    expect ann.resume() == Response { tag: Tag(tag), reply: :write(1) }
  }

  ann.put(0, "c")
  expect bob.get(1, count: 65_536) == "a".repeat(4096) + "c"
}

test "a clunk first refuses the calls that wait on its fid" {
  var (ann, bob) = sharing_a_pipe()
  ann.open_path(2, "/pipe")
  ann.start(1, :read(1, 0, 9))
  ann.start(2, :read(2, 0, 9))
  bob.put(1, "kept")
  expect ann.answer(3, :clunk(1))
    == [Response { tag: 1, reply: :error(:clunked) }, Response { tag: 3, reply: :clunk }]
  expect ann.resume() == read_reply(2, "kept")
}
