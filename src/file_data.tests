type Few = Int where 0 <= it <= 3

// A position at, or just beside, the edge of a block.
data Place { blocks: Few, bytes: Few }

fn Place.offset(self) -> Size { max(@blocks * block_size + @bytes - 1, 0) }

type Step = write(Place, Place) | read(Place, Place) | resize(Place)

test "a file agrees with a plain list of bytes" (steps: [Step; 8]) {
  var file = FileData(), model = List<u8>()
  for number, step in steps {
    match step {
      :write(at, size) => {
        bytes = List.filled_by(size.offset(), i => u8((i + number) % 251 + 1))
        file.write(at.offset(), bytes)
        if not bytes.is_empty() { model.grow_to(at.offset() + bytes.size, 0) }
        for index, byte in bytes { model[at.offset() + index] = byte }
      }
      :read(at, size) => {
        expected = model[min(at.offset(), model.size)..].first_items(size.offset())
        expect file.read(u64(at.offset()), size.offset()) == expected
      }
      :resize(size) => {
        file.resize(size.offset())
        model.truncate(size.offset())
        model.grow_to(size.offset(), 0)
      }
    }

    expect file.size == model.size
    expect file.read(0, model.size + 1) == model
  }
}
