// One connection's pipe calls that haven't been answered yet.
//
// A pipe sets no bytes aside for these calls. A call touches them only at the moment that it's
// answered, so abandoning it only means forgetting it, and giving up its place in line.
// traffic.stet says how waiters fit in.
import ./groups { Groups }
import ./line { LineId, Ticket }
import ./node { NodeId }
import ./protocol { Fid, Name, Refusal, Tag }

const max_calls = 4096
const max_unwritten_bytes = 16 << 20

pub type ReadCount = Size where it > 0  // A read of no bytes never waits.
pub type Transfer = read(count: ReadCount) | write(bytes: List<u8>, user: Name)

pub data Call { tag: Tag, fid: Fid, pipe: NodeId, transfer: Transfer }

// The reads of a pipe are served in order, and so are its writes.
pub fn Call.line(self) -> LineId {
  claim result.pipe == @pipe and (result.direction is :reading) == (@transfer is :read(_))

  LineId { pipe: @pipe, direction: if @transfer is :read(_) { :reading } else { :writing } }
}

fn Call.unwritten_bytes(self) -> Size {
  if @transfer is :write(bytes, _) { bytes.size } else { 0 }
}

// A connection numbers its own calls, so that their order doesn't rest on the shared tickets.
pub type Arrival = Int

// The ticket decides how the call stands against other connections' calls.
pub data Waiter { call: Call, arrival: Arrival, ticket: Ticket }

// Nothing that a request does may go through all of the calls, or those that wait would slow it.
pub type Waiting {
  pub readonly by_tag: Map<Tag, Waiter> = Map(),
  by_line: Groups<LineId> = Groups.new(),
  by_fid: Groups<Fid> = Groups.new(),
  next_arrival: Arrival = 0,
  unwritten_bytes: Size = 0,
}
  // Each call is in the group of its line and that of its fid, and the groups have nothing else.
  claim every tag, waiter in @by_tag {
    waiter.call.tag == tag
      and waiter.arrival < @next_arrival
      and @by_line.get(waiter.call.line(), waiter.arrival) == tag
      and @by_fid.get(waiter.call.fid, waiter.arrival) == tag
  }
  claim every line: LineId, arrival: Arrival {
    if @by_line.get(line, arrival) is some(tag) {
      @by_tag.get(tag) is some(waiter) and waiter.call.line() == line and waiter.arrival == arrival
    }
  }
  claim every fid: Fid, arrival: Arrival {
    if @by_fid.get(fid, arrival) is some(tag) {
      @by_tag.get(tag) is some(waiter) and waiter.call.fid == fid and waiter.arrival == arrival
    }
  }
  claim @unwritten_bytes == @by_tag.values().sum(waiter => waiter.call.unwritten_bytes())

pub fn Waiting.new() -> Waiting { Waiting {} }

pub fn Waiting.has(self, tag: Tag) -> Bool { @by_tag.has(tag) }

pub fn Waiting.lines(self) -> Set<LineId> { Set.of(@by_tag.map((_, waiter) => waiter.call.line())) }

pub fn Waiting.oldest_in(self, line: LineId) -> read Waiter? {
  claim if result is some(oldest) {
    oldest.call.line() == line and @by_tag.get(oldest.call.tag) == oldest
  }

  claim every _, waiter in @by_tag {
    waiter.call.line() != line or (result is some(oldest) and oldest.arrival <= waiter.arrival)
  }

  (_, tag) = try @by_line.oldest(line)
  @by_tag[tag]
}

spec fn Waiting.keeps_oldest(self, earlier: Waiting, but: [LineId]) -> Bool {
  every line: LineId { but.has(line) or @oldest_in(line) == earlier.oldest_in(line) }
}

pub fn Waiting.add(edit self, take call: Call, ticket: Ticket) {
  proved require not @has(call.tag)

  // A call is only turned away at the limits that README.md gives.
  spec held = (old @by_tag).values().sum(waiter => waiter.call.unwritten_bytes())
  claim fails == (old @by_tag.size >= 4096 or held + (old call).unwritten_bytes() > 16 << 20)

  claim @keeps_oldest(old self, but: [(old call).line()])
  claim if fails { identical(self, old self) }

  unwritten_bytes = @unwritten_bytes + call.unwritten_bytes()
  if @by_tag.size >= max_calls or unwritten_bytes > max_unwritten_bytes {
    fail Refusal.too_many_waiting
  }

  @unwritten_bytes = unwritten_bytes
  arrival = replace(edit @next_arrival, @next_arrival + 1)
  tag = call.tag
  @by_line.add(call.line(), arrival, tag)
  @by_fid.add(call.fid, arrival, tag)
  @by_tag[tag] = Waiter { call, arrival, ticket }
}

pub fn Waiting.remove(edit self, tag: Tag) {
  claim every line: LineId {
    (old @by_tag).get(tag)?.call.line() == line or @oldest_in(line) == (old self).oldest_in(line)
  }

  Waiter { call, arrival, .. } = @by_tag.swap_remove(tag) else return
  @by_line.remove(call.line(), arrival)
  @by_fid.remove(call.fid, arrival)
  @unwritten_bytes -= call.unwritten_bytes()
}

spec fn Waiting.is_on(self, tag: Tag, fid: Fid) -> Bool { @by_tag.get(tag)?.call.fid == fid }

pub spec fn Waiting.count_on(self, fid: Fid) -> Int {
  @by_tag.values().count(waiter => waiter.call.fid == fid)
}

// Just the calls on this fid have gone, and `tags` has each of them once.
pub spec fn Waiting.is_after_removal(self, earlier: Waiting, fid: Fid, tags: [Tag]) -> Bool {
  tags.size == earlier.count_on(fid) and every tag: Tag {
    tags.has(tag) == earlier.is_on(tag, fid)
      and @by_tag.get(tag) == if tags.has(tag) { none } else { earlier.by_tag.get(tag) }
  }
}

// Removes the calls that were made through `fid`, and returns their tags, oldest first, and the
// lines that they were in.
pub fn Waiting.remove_calls_on(edit self, fid: Fid) -> (List<Tag>, List<LineId>) {
  claim @is_after_removal(old self, fid, result.0)
  claim @keeps_oldest(old self, but: result.1)

  var tags = List<Tag>(), lines = List<LineId>()
  while @by_fid.oldest(fid) is some((_, tag)) {
    invariant tags.size + @count_on(fid) == (old self).count_on(fid)
    invariant @keeps_oldest(old self, but: lines)
    invariant every other: Tag {
      (not tags.has(other) or (old self).is_on(other, fid))
        and @by_tag.get(other) == if tags.has(other) { none } else { (old @by_tag).get(other) }
    }

    lines.push_unique(@by_tag[tag].call.line())
    @remove(tag)
    tags.push(tag)
  }

  (tags, lines)
}
