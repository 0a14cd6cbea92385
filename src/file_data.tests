type Few = Int where 0 <= it <= 3

// A position at, or just beside, the edge of a block.
data Place { blocks: Few, bytes: Few }

fn Place.offset(self) -> Size { max(@blocks * block_size + @bytes - 1, 0) }

type Step = write(Place, Place) | read(Place, Place) | resize(Place)

test "a file agrees with a plain list of bytes" (steps: [Step; 8]) {
  var file = FileData(), model = List<u8>()
  for number, step in steps {
    match step {
      :write(at, size) => {
        bytes = List.filled_by(size.offset(), i => u8((i + number) % 251 + 1))
        file.write(at.offset(), bytes)
        if not bytes.is_empty() { model.grow_to(at.offset() + bytes.size, 0) }
        for index, byte in bytes { model[at.offset() + index] = byte }
      }
      :read(at, size) => {
        expected = model[min(at.offset(), model.size)..].first_items(size.offset())
        expect file.read(u64(at.offset()), size.offset()) == expected
      }
      :resize(size) => {
        file.resize(size.offset())
        model.truncate(size.offset())
        model.grow_to(size.offset(), 0)
      }
    }

    expect file.size == model.size
    expect file.read(0, model.size + 1) == model
  }
}

type Block = Int where 0 <= it < 256

test "no cut leaves bytes behind, however few of the file's blocks it takes" (holes: [Block; 8]) {
  var file = FileData()
  for block in 0..256 {
    if not holes.has(block) { file.write(block * block_size, [1, 2]) }
  }

  size = (256 - each(1..=12)) * block_size + each(0, 1)
  file.resize(size)
  file.resize(256 * block_size)
  for block in 0..256 {
    for index, byte in file.read(u64(block * block_size), 2) {
      is_kept = block * block_size + index < size and not holes.has(block)
      expect byte == if is_kept { index + 1 } else { 0 }
    }
  }
}
