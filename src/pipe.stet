// The bytes in a pipe.
import ./protocol { Refusal }

// A write is never split, so a pipe may hold up to one write more than this.
pub const capacity = 64 << 10

pub type Direction = reading | writing

pub type Pipe {
  pub readonly keeps_messages: Bool,
  pub readonly unread: List<u8> = [],
  message_sizes: List<u32> = [],  // The oldest is first.
}
  // Each byte is in just one message, and no message is empty. A stream has none.
  claim if @keeps_messages {
    @message_sizes.sum() == @unread.size
  } else {
    @message_sizes.is_empty()
  }
  claim every size in @message_sizes { size > 0 }

pub fn Pipe.new(keeps_messages: Bool) -> Pipe { Pipe { keeps_messages } }

// This doesn't depend on a call's size, so a small call can't overtake a large one.
pub fn Pipe.is_ready(self, direction: Direction) -> Bool {
  match direction {
    :reading => not @unread.is_empty()
    :writing => @unread.size < capacity
  }
}

pub fn Pipe.write(edit self, bytes: [u8]) {
  require not bytes.is_empty()
  claim @is_after_write(old self, bytes)

  @unread.extend(bytes)
  if @keeps_messages { @message_sizes.push(u32(bytes.size)) }
}

// A write goes behind all that the pipe held, and is one message if the pipe keeps them.
pub spec fn Pipe.is_after_write(self, earlier: Pipe, bytes: [u8]) -> Bool {
  @unread == earlier.unread + bytes
    and @keeps_messages == earlier.keeps_messages
    and (not @keeps_messages
      or (@message_sizes.last() is some(size)
        and size == bytes.size
        and @message_sizes == earlier.message_sizes + [size]))
}

pub fn Pipe.read(edit self, count: Size) -> List<u8> {
  claim if succeeds { @is_after_read(old self, count, result) } else { self == old self }
  claim fails == (old self).has_message_longer_than(count)

  var size = min(count, @unread.size)
  if @message_sizes.first() is some(oldest) {
    if oldest > count { fail Refusal.message_too_long }
    size = @message_sizes.remove(0)
  }

  rest = @unread.split_off(size)
  replace(edit @unread, rest)
}

// A read takes the oldest bytes, and loses none. It takes just one whole message, or else as much
// of a stream as it can.
pub spec fn Pipe.is_after_read(self, earlier: Pipe, count: Size, taken: [u8]) -> Bool {
  taken + @unread == earlier.unread
    and @keeps_messages == earlier.keeps_messages
    and if @keeps_messages and not earlier.unread.is_empty() {
      earlier.message_sizes.first() is some(oldest)
        and taken.size == oldest
        and 0 < oldest <= count
        and @message_sizes == earlier.message_sizes[1..]
    } else {
      taken.size == min(count, earlier.unread.size)
    }
}

pub spec fn Pipe.has_message_longer_than(self, count: Size) -> Bool {
  @message_sizes.first() is some(oldest) and oldest > count
}
