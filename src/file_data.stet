// The bytes of a plain file. A change copies whatever it edits, so they're kept in blocks.
import shared_state { Table, Visitor }

const block_size = 8 << 10

// Going through this many of a file's blocks takes longer than looking one up by its index.
const blocks_per_lookup = 32

type Blocks = Table<Int, List<u8>>

pub type FileData { pub readonly size: Size = 0, blocks: Blocks = Table() }
  // Nothing is kept past the end, so bytes that were cut off can't come back when the file grows.
  claim every at: Size { at < @size or stored_byte(@blocks, at) == 0 }

// Whatever a short or missing block leaves out reads as zeros.
spec fn stored_byte(blocks: Blocks, at: Int) -> u8 {
  blocks.get(at / block_size)?.get(at % block_size) else 0
}

// The file's byte at a position, or 0 past its end.
pub spec fn FileData.byte(self, at: Int) -> u8 { stored_byte(@blocks, at) }

// `bytes` is all that the file has from `offset` on, up to `count`.
pub spec fn FileData.reads_as(self, offset: Int, count: Int, bytes: [u8]) -> Bool {
  bytes.size == max(min(count, @size - offset), 0)
    and every index, byte in bytes { byte == @byte(offset + index) }
}

// A write changes just its own bytes, and any gap that it leaves is zeros.
pub spec fn FileData.is_after_write(self, earlier: FileData, offset: Int, bytes: [u8]) -> Bool {
  @size == (if bytes.is_empty() { earlier.size } else { max(earlier.size, offset + bytes.size) })
    and every at: Size { @byte(at) == (bytes.get(at - offset) else earlier.byte(at)) }
}

pub spec fn FileData.is_after_resize(self, earlier: FileData, size: Int) -> Bool {
  @size == size and every at: Size {
    @byte(at) == if at < size { earlier.byte(at) } else { 0 }
  }
}

pub fn FileData.new() -> FileData {
  claim result.size == 0

  FileData {}
}

pub fn FileData.visit_tables(edit self, edit visitor: Visitor) {
  claim @size == old @size and every at: Size { @byte(at) == (old self).byte(at) }

  @blocks.visit(edit visitor)
}

// Returns `count` bytes, or fewer at the end of the file.
pub fn FileData.read(self, offset: u64, count: Size) -> List<u8> {
  claim @reads_as(offset, count, result)

  var bytes = List<u8>()
  if offset >= @size { return bytes }
  start = Size(offset)
  wanted = min(count, @size - start)
  while bytes.size < wanted {
    at = start + bytes.size
    from = at % block_size
    part_size = min(block_size - from, wanted - bytes.size)
    filled = bytes.size + part_size
    if @blocks.get(at / block_size) is some(block) and from < block.size {
      bytes.extend(block[from..].first_items(part_size))
    }

    bytes.grow_to(filled, 0)
  }

  bytes
}

pub fn FileData.write(edit self, offset: Size, bytes: [u8]) {
  claim @is_after_write(old self, offset, bytes)

  var at = offset, rest = bytes
  while not rest.is_empty() {
    invariant offset <= at <= offset + bytes.size and rest == bytes[at - offset..]

    // The bytes before `at` have been written, and no others have changed.
    invariant every place: Size {
      stored_byte(@blocks, place)
        == (bytes[..at - offset].get(place - offset) else stored_byte(old @blocks, place))
    }

    part = rest.first_items(block_size - at % block_size)
    write_part(edit @blocks, at, part)
    rest = rest[part.size..]
    at += part.size
    @size = max(@size, at)
  }
}

fn write_part(edit blocks: Blocks, at: Size, part: [u8]) {
  proved require at % block_size + part.size <= block_size
  claim every place: Size {
    stored_byte(blocks, place) == (part.get(place - at) else stored_byte(old blocks, place))
  }

  overwrite(edit blocks.get_or_insert(at / block_size, []), at % block_size, part)
}

fn overwrite(edit block: List<u8>, from: Size, part: [u8]) {
  claim every at: Size {
    (block.get(at) else 0) == (part.get(at - from) else (old block).get(at) else 0)
  }

  block.grow_to(from + part.size, 0)
  for index, byte in part { block[from + index] = byte }
}

pub fn FileData.resize(edit self, size: Size) {
  claim @is_after_resize(old self, size)

  if size < @size { cut_off(edit @blocks, size, @size) }
  @size = size
}

// A draft records each block that's cut off. slow/large_quota.py checks that this is enough.
pub fn memory_to_truncate(size: Size) -> Size { size.ceil_div(block_size) * 128 }

fn cut_off(edit blocks: Blocks, size: Size, end: Size) {
  proved require every at: Size { at < end or stored_byte(blocks, at) == 0 }
  claim every at: Size {
    stored_byte(blocks, at) == if at < size { stored_byte(old blocks, at) } else { 0 }
  }

  remove_between(edit blocks, size.ceil_div(block_size), end.ceil_div(block_size))
  if edit blocks.get_to_edit(size / block_size) is some(last) { last.truncate(size % block_size) }
}

// This would be a `retain`, but proofs can't see what a Table's does.
fn remove_between(edit blocks: Blocks, first: Size, end: Size) {
  claim every index: Int {
    blocks.get(index) == if first <= index < end { none } else { (old blocks).get(index) }
  }

  dropped = indexes_between(blocks, first, end)
  for done, index in dropped {
    invariant every other: Int {
      blocks.get(other) == if dropped[..done].has(other) { none } else { (old blocks).get(other) }
    }

    blocks.remove(index)
  }
}

// A short cut mustn't go through all of a large file's blocks, nor a long one through its holes.
fn indexes_between(blocks: Blocks, first: Size, end: Size) -> List<Int> {
  claim every index in result { first <= index < end }
  claim every index in first..end {
    if blocks.has(index) { result.has(index) }
  }

  if end - first > blocks.size() / blocks_per_lookup {
    return blocks.keys_where((index, _) => first <= index < end)
  }

  var found = List<Int>()
  for index in first..end {
    if blocks.has(index) { found.push(index) }
  }

  found
}
