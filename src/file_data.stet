// The bytes of a plain file. A change copies whatever it edits, so they're kept in blocks.
import shared_state { Table, Visitor }

const block_size = 8 << 10

// Whatever a short or missing block leaves out reads as zeros. No block reaches past `size`.
pub type FileData { pub readonly size: Size = 0, blocks: Table<Int, List<u8>> = Table() }

pub fn FileData.new() -> FileData { FileData {} }

pub fn FileData.visit_tables(edit self, edit visitor: Visitor) { @blocks.visit(edit visitor) }

// Returns `count` bytes, or fewer at the end of the file.
pub fn FileData.read(self, offset: u64, count: Size) -> List<u8> {
  var bytes = List<u8>()
  if offset >= @size { return bytes }
  start = Size(offset)
  wanted = min(count, @size - start)
  while bytes.size < wanted {
    at = start + bytes.size
    from = at % block_size
    part_size = min(block_size - from, wanted - bytes.size)
    filled = bytes.size + part_size
    if @blocks.get(at / block_size) is some(block) and from < block.size {
      bytes.extend(block[from..].first_items(part_size))
    }

    bytes.grow_to(filled, 0)
  }

  bytes
}

pub fn FileData.write(edit self, offset: Size, bytes: [u8]) {
  var at = offset, rest = bytes
  while not rest.is_empty() {
    from = at % block_size
    part = rest.first_items(block_size - from)
    edit block = @blocks.get_or_insert(at / block_size, [])
    block.grow_to(from + part.size, 0)
    for index, byte in part { block[from + index] = byte }
    rest = rest[part.size..]
    at += part.size
    @size = max(@size, at)
  }
}

pub fn FileData.resize(edit self, size: Size) {
  if size < @size {
    @blocks.retain((index, _) => index * block_size < size)
    if edit @blocks.get_to_edit(size / block_size) is some(last) {
      last.truncate(size % block_size)
    }
  }

  @size = size
}
