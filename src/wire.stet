// 9P2000 as bytes. A message is size[4] type[1] tag[2] and then its fields, with numbers in
// little-endian order. The size counts the whole message.
import cursor { Cursor }
import ./protocol {
  Access, OpenMode, Qid, Refusal, Reply, Request, Response, Stat, StatChange, Tag,
}

pub const header_size = 7

// Reads one whole message.
pub fn decode(message: [u8]) -> (Tag, Request) {
  require message.size >= header_size
  claim message.le16(5) == result.0

  // A flush, a read and a write have the fields that 9P puts in their messages.
  claim if result.1 is :flush(old_tag) { message[4] == 108 and message.le16(7) == old_tag }
  claim if result.1 is :read(fid, offset, count) {
    message[4] == 116
      and message.le32(7) == fid
      and message.le64(11) == offset
      and message.le32(19) == count
  }

  claim if result.1 is :write(fid, offset, bytes) {
    message[4] == 118
      and message.le32(7) == fid
      and message.le64(11) == offset
      and message.size >= 23
      and message[23..] == bytes
  }

  // And one that's well formed is never turned away.
  claim if message[4] == 116 and message.size == 23 { result.1 is :read(_, _, _) }
  claim if message[4] == 118 and message.le32(19) is some(count) and message.size == 23 + count {
    result.1 is :write(_, _, _)
  }

  claim if message[4] == 108 and message.size == 9 { result.1 is :flush(_) }

  tag = message.le16(5) else panic("the header has a tag")
  var fields = cursor.new(message[header_size..])
  request = read_request(message[4], edit fields) catch e {
    return match e {
      Refusal(refusal) => (tag, :invalid(refusal))
      cursor.Error(_) => (tag, :invalid(:malformed))
    }
  }

  (tag, if fields.is_at_end() { request } else { :invalid(:malformed) })
}

fn read_request(message_type: u8, edit fields: Cursor) -> Request {
  match message_type {
    100 => :version(fields.le32(), read_text(edit fields))
    102 => {
      _ = (fields.le32(), read_text(edit fields), read_text(edit fields))
      :auth
    }
    104 => :attach(fields.le32(), fields.le32(), read_text(edit fields), read_text(edit fields))
    108 => :flush(fields.le16())
    110 => :walk(fields.le32(), fields.le32(), read_names(edit fields))
    112 => :open(fields.le32(), open_mode(fields.u8()))
    114 => :create(fields.le32(), read_text(edit fields), fields.le32(), open_mode(fields.u8()))
    116 => :read(fields.le32(), fields.le64(), fields.le32())
    118 => :write(fields.le32(), fields.le64(), read_data(edit fields))
    120 => :clunk(fields.le32())
    122 => :remove(fields.le32())
    124 => :stat(fields.le32())
    126 => :write_stat(fields.le32(), read_stat_change(edit fields))
    else => fail Refusal.unknown_type
  }
}

fn read_text(edit fields: Cursor) -> Text {
  size = fields.le16()
  text = fields.bytes(size).utf8() else fail Refusal.malformed
  if text.bytes.has(0) { fail Refusal.malformed }
  text
}

fn read_data(edit fields: Cursor) -> List<u8> {
  size = fields.le32()
  fields.bytes(size)
}

fn read_names(edit fields: Cursor) -> List<Text> {
  var names = List<Text>()
  for _ in 0..fields.le16() { names.push(read_text(edit fields)) }
  names
}

// A number that's all ones, or an empty text, means that the field is to be left alone.
fn read_stat_change(edit fields: Cursor) -> StatChange {
  for _ in 0..2 {  // The entry has a size in front of it, and then its own.
    size = fields.le16()
    if size != fields.remaining() { fail Refusal.malformed }
  }

  _ = fields.bytes(2 + 4 + 13)  // the type, the device and the qid
  mode = fields.le32()
  _ = fields.le32()  // the access time
  modified_at = fields.le32()
  length = fields.le64()
  (name, owner, group) = (read_text(edit fields), read_text(edit fields), read_text(edit fields))
  _ = read_text(edit fields)  // who last modified it
  StatChange {
    mode: unless_blank(mode, u32.max_value()),
    modified_at: unless_blank(modified_at, u32.max_value()),
    length: unless_blank(length, u64.max_value()),
    name: unless_blank(name, ""),
    owner: unless_blank(owner, ""),
    group: unless_blank(group, ""),
  }
}

fn unless_blank<T: Equal>(take value: T, blank: T) -> T? {
  if value == blank { none } else { value }
}

// Other bits are ignored, since clients pass on flags of their own, such as close-on-exec.
fn open_mode(bits: u8) -> OpenMode {
  OpenMode {
    access: Access.all[bits & 3],
    truncates: (bits & 0x10) != 0,
    removes_on_close: (bits & 0x40) != 0,
  }
}

pub fn encode(response: Response) -> List<u8> {
  claim result.le32(0) is some(size) and size == result.size and result.le16(5) == response.tag

  // These replies have the fields that 9P puts in their messages.
  claim if response.reply is :flush { result.size == 7 and result[4] == 109 }
  claim if response.reply is :read(bytes) {
    result.le32(7) is some(count)
      and count == bytes.size
      and result[4] == 117
      and result[11..] == bytes
  }

  claim if response.reply is :write(count) {
    result.size == 11 and result[4] == 119 and result.le32(7) == count
  }

  claim if response.reply is :entries(entries) {
    result.size == 11 + entries.sum(entry => entry.encoded_size())
  }

  var fields = List<u8>()
  put_reply(edit fields, response.reply)

  var message = List<u8>()
  message.put_le32(u32(header_size + fields.size))
  message.push(reply_type(response.reply))
  message.put_le16(response.tag)
  message.extend(fields)
  message
}

table reply_type(reply: Reply) -> u8 {
  :version(_, _) => 101
  :attach(_)     => 105
  :error(_)      => 107
  :flush         => 109
  :walk(_)       => 111
  :open(_, _)    => 113
  :create(_, _)  => 115
  :read(_)       => 117
  :entries(_)    => 117
  :write(_)      => 119
  :clunk         => 121
  :remove        => 123
  :stat(_)       => 125
  :write_stat    => 127
}

fn put_reply(edit out: List<u8>, reply: Reply) {
  match reply {
    :version(message_size, version) => {
      out.put_le32(message_size)
      put_text(edit out, version)
    }
    :error(refusal) => put_text(edit out, refusal.message)
    :attach(qid) => put_qid(edit out, qid)
    :walk(qids) => {
      out.put_le16(u16(qids.size))
      for qid in qids { put_qid(edit out, qid) }
    }
    :open(qid, io_size) | :create(qid, io_size) => {
      put_qid(edit out, qid)
      out.put_le32(io_size)
    }
    :read(bytes) => put_data(edit out, bytes)
    :entries(entries) => put_data(edit out, encode_entries(entries))
    :write(count) => out.put_le32(count)
    :stat(stat) => {
      out.put_le16(u16(stat.encoded_size()))
      put_stat(edit out, stat)
    }
    :flush | :clunk | :remove | :write_stat => {}
  }
}

fn put_data(edit out: List<u8>, bytes: [u8]) {
  out.put_le32(u32(bytes.size))
  out.extend(bytes)
}

fn put_text(edit out: List<u8>, text: Str) {
  out.put_le16(u16(text.size))
  out.extend(text)
}

fn put_qid(edit out: List<u8>, qid: Qid) {
  out.push(qid.kind)
  out.put_le32(qid.version)
  out.put_le64(qid.path)
}

fn encode_entries(entries: [Stat]) -> List<u8> {
  claim result.size == entries.sum(entry => entry.encoded_size())

  var bytes = List<u8>()
  for stat in entries { put_stat(edit bytes, stat) }

  bytes
}

fn put_stat(edit out: List<u8>, stat: Stat) {
  // An entry takes just the room that a directory read allows for it, and begins by saying so.
  claim out.size == old out.size + stat.encoded_size()
  claim out.le16(old out.size) == u16(stat.encoded_size() - 2)

  out.put_le16(u16(stat.encoded_size() - 2))  // This size doesn't count itself.
  out.put_le16(0)  // The type and the device are for the client's kernel to fill in.
  out.put_le32(0)
  put_qid(edit out, stat.qid)
  out.put_le32(stat.mode)
  out.put_le32(stat.modified_at)  // Reads aren't recorded, so this is the access time too.
  out.put_le32(stat.modified_at)
  out.put_le64(u64(stat.length))
  put_text(edit out, stat.name)
  put_text(edit out, stat.owner)
  put_text(edit out, stat.group)
  put_text(edit out, stat.modified_by)
}
