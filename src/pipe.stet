// The bytes in a pipe.

// A write is never split, so a pipe may hold up to one write more than this.
pub const capacity = 64 << 10

pub type Direction = reading | writing

pub type Pipe { pub readonly unread: List<u8> = [] }

pub fn Pipe.new() -> Pipe { Pipe {} }

// This doesn't depend on a call's size, so a small call can't overtake a large one.
pub fn Pipe.is_ready(self, direction: Direction) -> Bool {
  match direction {
    :reading => not @unread.is_empty()
    :writing => @unread.size < capacity
  }
}

pub fn Pipe.write(edit self, bytes: [u8]) {
  claim @unread == old @unread + bytes

  @unread.extend(bytes)
}

pub fn Pipe.read(edit self, count: Size) -> List<u8> {
  // A read takes the oldest bytes, and loses none.
  claim result + @unread == old @unread
  claim result.size == min(count, old @unread.size)

  rest = @unread.split_off(min(count, @unread.size))
  replace(edit @unread, rest)
}
