// Builds messages for tests from the layouts in 9P's manual, with no help from wire.stet.

// The bits of a mode that README.md gives, and the ways to open a file.
pub const pipe_bit = 0x0020_0000
pub const messages_bit = 0x0010_0000
pub const ending_bit = 0x0008_0000
pub const o_read = 0
pub const o_write = 1
pub const o_read_write = 2
pub const o_remove_on_close = 0x40

pub fn le(size: Size, number: Int) -> List<u8> {
  List.filled_by(size, i => u8.wrap(number >> (8 * i)))
}

pub fn counted(bytes: [u8]) -> List<u8> { concat([le(2, bytes.size), bytes]) }

pub fn message(message_type: Int, tag: Int, fields: [u8] = []) -> List<u8> {
  concat([le(4, 7 + fields.size), le(1, message_type), le(2, tag), fields])
}

// The same message with other fields, which needn't be the right ones.
pub fn with_fields(original: [u8], fields: [u8]) -> List<u8> {
  concat([le(4, 7 + fields.size), original[4..7], fields])
}

pub fn qid(kind: Int, version: Int, path: Int) -> List<u8> {
  le(1, kind) + le(4, version) + le(8, path)
}

// A reply that isn't an error has the type that follows its request's.
pub fn is_success(reply: [u8], request: [u8]) -> Bool { reply.get(4) == request[4] + 1 }

pub fn t_unknown(tag: Int) -> List<u8> { message(12, tag) }

pub fn t_version(size: Int, name: Str) -> List<u8> {
  message(100, 0xFFFF, le(4, size) + counted(name))
}

pub fn r_version(size: Int, name: Str) -> List<u8> {
  message(101, 0xFFFF, le(4, size) + counted(name))
}

pub fn t_auth(tag: Int, fid: Int, user: Str) -> List<u8> {
  message(102, tag, le(4, fid) + counted(user) + counted(""))
}

pub fn t_attach(tag: Int, fid: Int, user: [u8]) -> List<u8> {
  message(104, tag, le(4, fid) + le(4, -1) + counted(user) + counted(""))
}

pub fn r_attach(tag: Int, root: [u8]) -> List<u8> { message(105, tag, root) }

pub fn r_error(tag: Int, text: Str) -> List<u8> { message(107, tag, counted(text)) }

pub fn t_flush(tag: Int, old_tag: Int) -> List<u8> { message(108, tag, le(2, old_tag)) }

pub fn r_flush(tag: Int) -> List<u8> { message(109, tag) }

pub fn t_walk(tag: Int, fid: Int, new_fid: Int, names: [Str]) -> List<u8> {
  message(
    110,
    tag,
    le(4, fid) + le(4, new_fid) + le(2, names.size) + names.flat_map(name => counted(name)),
  )
}

pub fn r_walk(tag: Int, qids: [List<u8>]) -> List<u8> {
  message(111, tag, le(2, qids.size) + qids.join([]))
}

pub fn t_open(tag: Int, fid: Int, how: Int) -> List<u8> {
  message(112, tag, le(4, fid) + le(1, how))
}

pub fn r_open(tag: Int, file: [u8], io_unit: Int) -> List<u8> {
  message(113, tag, concat([file, le(4, io_unit)]))
}

pub fn t_create(tag: Int, fid: Int, name: Str, mode: Int, how: Int) -> List<u8> {
  message(114, tag, le(4, fid) + counted(name) + le(4, mode) + le(1, how))
}

pub fn r_create(tag: Int, file: [u8], io_unit: Int) -> List<u8> {
  message(115, tag, concat([file, le(4, io_unit)]))
}

pub fn t_read(tag: Int, fid: Int, count: Int) -> List<u8> {
  message(116, tag, le(4, fid) + le(8, 0) + le(4, count))
}

pub fn r_read(tag: Int, bytes: [u8]) -> List<u8> {
  message(117, tag, concat([le(4, bytes.size), bytes]))
}

pub fn t_write(tag: Int, fid: Int, bytes: [u8]) -> List<u8> {
  message(118, tag, concat([le(4, fid), le(8, 0), le(4, bytes.size), bytes]))
}

pub fn r_write(tag: Int, count: Int) -> List<u8> { message(119, tag, le(4, count)) }

pub fn t_clunk(tag: Int, fid: Int) -> List<u8> { message(120, tag, le(4, fid)) }

pub fn r_clunk(tag: Int) -> List<u8> { message(121, tag) }

pub fn t_remove(tag: Int, fid: Int) -> List<u8> { message(122, tag, le(4, fid)) }

pub fn r_remove(tag: Int) -> List<u8> { message(123, tag) }

pub fn t_stat(tag: Int, fid: Int) -> List<u8> { message(124, tag, le(4, fid)) }

// A wstat that changes just the mode.
pub fn t_wstat(tag: Int, fid: Int, mode: Int) -> List<u8> {
  numbers = List.filled(19, u8(0xFF)) + le(4, mode) + List.filled(16, u8(0xFF))
  empty_names = le(8, 0)
  message(126, tag, le(4, fid) + counted(counted(numbers + empty_names)))
}

pub fn r_wstat(tag: Int) -> List<u8> { message(127, tag) }
