// Pipes of whole messages.
import ../protocol { MessageSize, Response, ending_bit, messages_bit, pipe_bit }
import ../tree { Shared }
import ./helpers {
  Peer, attached, max_bytes, pattern, queue_bits, read_reply, reading, reading_jobs, sharing_a_pipe,
  small_tree, writing,
}

with Shared = small_tree()

test "each read of a message pipe gives one whole message, or is refused and takes nothing" {
  var ann = attached()
  ann.make(1, "/jobs", queue_bits | 0o666)
  for job in ["job1", "", "job-two"] { ann.put(1, job) }
  expect ann.entry(1).length == 11
  expect ann.ask(:read(1, 0, 3)) == :error(:message_too_long)
  expect ann.get(1, count: 0) == ""
  expect ann.entry(1).length == 11
  expect ann.get(1) == "job1"
  expect ann.get(1) == "job-two"
  ann.start(1, :read(1, 0, 100))
}

test "a read that's too small for a message is refused in its turn, and the next gets it" {
  var (ann, bob) = sharing_a_pipe(messages_bit)
  var producer = attached(), small_worker = attached(message_size: 8192)
  producer.open_path(1, "/pipe")
  small_worker.open_path(1, "/pipe")
  ann.start(1, :read(1, 0, 2))
  bob.start(1, :read(1, 0, 100))
  producer.put(1, "hello")
  expect ann.resume() == Response { tag: 1, reply: :error(:message_too_long) }
  expect bob.resume() == read_reply(1, "hello")

  expect producer.ask(:write(1, 0, pattern[..65_537])) == :error(:message_too_long)
  producer.put(1, pattern[..65_536])
  expect producer.ask(:write(1, 0, pattern[..65_537])) == :error(:message_too_long)
  expect small_worker.ask(:read(1, 0, 65_536)) == :error(:message_too_long)
  expect bob.get(1, count: 65_536) == pattern[..65_536]
}

test "a message pipe's threshold and quota count only the messages' bytes" {
  var (ann, bob) = sharing_a_pipe(messages_bit)
  ann.make(2, "/large")
  ann.put(2, "x", offset: max_bytes - 65_537)
  for size in [1, 65_534, 1] { ann.put(1, pattern[..size]) }
  ann.start(1, :write(1, 0, ['y']))
  expect bob.get(1).size == 1
  expect ann.resume() == Response { tag: 1, reply: :write(1) }
}

test "a stream takes a write that's too long to be a message" {
  var (ann, _) = sharing_a_pipe()
  ann.put(1, pattern[..65_537])
}

test "a message that's longer than its writer's iounit is refused, and doesn't jam the queue" {
  var ann = attached(message_size: 8192), bob = attached("bob", 8192)
  expect ann.ask(:create(0, "jobs", queue_bits | ending_bit | 0o666, writing)) is :create(_, 8168)
  bob.open_path(1, "/jobs", reading)
  expect ann.ask(:write(0, 0, pattern[..8169])) == :error(:message_too_long)
  expect ann.entry(0).length == 0

  ann.put(0, pattern[..8168])
  ann.put(0, "next")
  expect ann.ask(:clunk(0)) == :clunk
  expect bob.get(1, count: 8168) == pattern[..8168]
  for wanted in ["next", ""] { expect bob.get(1, count: 8168) == wanted }
}

test "a write over the iounit is refused at once by a full queue, and taken by a stream or a file" {
  var ann = attached(message_size: 8192)
  ann.make(1, "/jobs", queue_bits | 0o666)
  for _ in 0..9 { ann.put(1, pattern[..8168]) }
  expect ann.entry(1).length == 73_512
  expect ann.ask(:write(1, 0, pattern[..8169])) == :error(:message_too_long)
  expect ann.entry(1).length == 73_512

  ann.make(2, "/other", each(0, pipe_bit) | 0o666)
  ann.put(2, pattern[..8169])
}

// Returns three of bob's sessions, which have each sent a read of /jobs with tag 1, in this order.
fn waiting_workers() -> List<Peer> {
  List.filled_by(3, _ => {
    var worker = attached("bob")
    worker.open_path(1, "/jobs", reading)
    worker.start(1, :read(1, 0, 100))
    worker
  })
}

test "producers that come and go leave the workers waiting in their order" {
  var ann = reading_jobs(queue_bits), workers = waiting_workers()
  ann.open_path(2, "/jobs", writing)
  expect ann.ask(:clunk(2)) == :clunk
  for edit worker in workers { expect worker.resume() is none }

  jobs = ["job1", "job2", "job3"]
  for job in jobs {
    ann.open_path(2, "/jobs", writing)
    ann.put(2, job)
    expect ann.ask(:clunk(2)) == :clunk
  }

  for index, job in jobs {
    for later in index + 1..3 { expect workers[later].resume() is none }
    expect workers[index].resume() == read_reply(1, job)
  }
}

test "workers wait on when a producer's second fid goes, and get the end when its first does" {
  var ann = attached()
  ann.reach(1, "/")
  expect ann.ask(:create(1, "jobs", queue_bits | ending_bit | 0o666, writing)) is :create(_, _)
  var workers = waiting_workers()
  ann.open_path(2, "/jobs", writing)
  expect ann.ask(:clunk(2)) == :clunk
  for edit worker in workers { expect worker.resume() is none }

  expect ann.ask(:clunk(1)) == :clunk
  for edit worker in workers { expect worker.resume() == read_reply(1, "") }
  ann.reach(1, "/jobs")
  expect ann.ask(:open(1, writing)) == :error(:pipe_ended)
}

type Excess = Int where -2 <= it <= 2

test "a message is accepted just when a worker with its writer's message size can read it" (
  message_size: MessageSize,
  excess: Excess,
  worker_has_more: u8,
  is_full: Bool,
) {
  var (filler, _) = sharing_a_pipe(messages_bit)
  var producer = attached(message_size: u32(message_size))
  var worker = attached("bob", u32(message_size + worker_has_more))
  producer.reach(1, "/pipe")
  :open(_, io_unit) = producer.ask(:open(1, writing)) else panic("the open was refused")
  worker.open_path(1, "/pipe", reading)
  if is_full { filler.put(1, pattern[..65_536]) }

  job = pattern[..io_unit + excess]
  var responses = producer.answer(1, :write(1, 0, job))
  if excess > 0 {
    expect responses == [Response { tag: 1, reply: :error(:message_too_long) }]
    return
  }

  if is_full {
    expect filler.get(1, count: 65_536).size == 65_536
    responses.push(producer.resume() else panic("the write still waits"))
  }

  expect responses == [Response { tag: 1, reply: :write(u32(job.size)) }]
  expect worker.get(1, count: u32.max_value()) == job
}
