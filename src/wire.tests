import ./messages {
  counted, le, message, t_attach, t_create, t_flush, t_open, t_read, t_version, t_walk, t_write,
  t_clunk, t_remove, t_stat,
}

fn t_rename(name: Str) -> List<u8> {
  entry = List.filled(39, u8(0xFF)) + counted(name) + counted("") + counted("") + counted("")
  message(126, 1, le(4, 2) + counted(counted(entry)))
}

test "each request is understood, but not if it's cut short or has a byte to spare" {
  how = OpenMode { access: :write_only, truncates: true, removes_on_close: true }
  samples: List<(List<u8>, Request)> = [
    (t_version(300, "9P"), :version(300, "9P")),
    (t_attach(1, 2, "ann"), :attach(2, protocol.no_fid, "ann", "")),
    (t_flush(1, 2), :flush(2)),
    (t_walk(1, 2, 3, ["a", "é"]), :walk(2, 3, ["a", "é"])),
    (t_open(1, 2, 0x23), :open(2, OpenMode { access: :execute })),
    (t_create(1, 2, "a", 0o644, 0x51), :create(2, "a", 0o644, how)),
    (t_read(1, 2, 3), :read(2, 0, 3)),
    (t_write(1, 2, "a"), :write(2, 0, ['a'])),
    (t_clunk(1, 2), :clunk(2)),
    (t_remove(1, 2), :remove(2)),
    (t_stat(1, 2), :stat(2)),
    (t_rename("b"), :write_stat(2, StatChange { name: "b" })),
  ]
  for (bytes, request) in samples {
    expect decode(bytes).1 == request
    expect decode(bytes + le(1, 0)).1 == :invalid(:malformed)
    for size in header_size..bytes.size { expect decode(bytes[..size]).1 == :invalid(:malformed) }
  }
}

test "any message can be answered under its own tag" (
  message_type: u8,
  tag: Tag,
  fields: List<u8>,
) {
  expect decode(message(message_type, tag, fields)).0 == tag
}
