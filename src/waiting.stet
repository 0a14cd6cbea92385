// One connection's pipe calls that haven't been answered yet.
//
// A pipe sets no bytes aside for these calls. A call touches them only at the moment that it's
// answered, so abandoning it only means forgetting it, and giving up its place in line.
import ./line { LineId, Ticket }
import ./node { NodeId }
import ./pipe { Direction }
import ./protocol { Fid, Name, Refusal, Tag }

const max_calls = 4096
const max_unwritten_bytes = 16 << 20

pub type ReadCount = Size where it > 0  // A read of no bytes never waits.
pub type Transfer = read(count: ReadCount) | write(bytes: List<u8>, user: Name)

// `ticket` is none until the call has to wait.
pub data Call { tag: Tag, fid: Fid, pipe: NodeId, transfer: Transfer, ticket: Ticket? = none }

pub fn Call.direction(self) -> Direction {
  claim (result is :reading) == (@transfer is :read(_))

  if @transfer is :read(_) { :reading } else { :writing }
}

// The reads of a pipe are served in order, and so are its writes.
pub spec fn Call.shares_line_with(self, other: Call) -> Bool {
  @pipe == other.pipe and (@transfer is :read(_)) == (other.transfer is :read(_))
}

fn Call.unwritten_bytes(self) -> Size {
  if @transfer is :write(bytes, _) { bytes.size } else { 0 }
}

// The oldest call is first.
pub type Waiting { pub readonly calls: List<Call> = [] }
  // No two calls have the same tag.
  claim every call in @calls { @calls.count(other => other.tag == call.tag) == 1 }

pub fn Waiting.new() -> Waiting { Waiting {} }

pub fn Waiting.has(self, tag: Tag) -> Bool { @calls.any(call => call.tag == tag) }

// Returns whether a new call has to queue behind an earlier one.
pub fn Waiting.has_call_ahead_of(self, new_call: Call) -> Bool {
  @calls.any(call => call.pipe == new_call.pipe and call.direction() == new_call.direction())
}

pub fn Waiting.pipes(self) -> Set<NodeId> { Set.of(@calls.map(call => call.pipe)) }

pub fn Waiting.oldest_in(self, line: LineId) -> read Call? {
  @calls.first_where(call => call.pipe == line.pipe and call.direction() == line.direction)
}

pub fn Waiting.add(edit self, take new_call: Call) {
  proved require not @has(new_call.tag)

  // A call is only turned away at the limits that README.md gives.
  claim fails
    == (old @calls.size >= 4096
      or (old @calls + [new_call]).sum(call => call.unwritten_bytes()) > 16 << 20)

  unwritten_bytes = @calls.sum(call => call.unwritten_bytes()) + new_call.unwritten_bytes()
  if @calls.size >= max_calls or unwritten_bytes > max_unwritten_bytes {
    fail Refusal.too_many_waiting
  }

  @calls.push(new_call)
}

pub fn Waiting.remove(edit self, tag: Tag) { @calls.retain(call => call.tag != tag) }

// Removes the calls that were made through `fid`, and returns their tags.
pub fn Waiting.remove_calls_on(edit self, fid: Fid) -> List<Tag> {
  claim every tag in result { (old self).has(tag) and not @has(tag) }

  tags = @calls.filter(call => call.fid == fid).map(call => call.tag)
  @calls.retain(call => call.fid != fid)
  tags
}
