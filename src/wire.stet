// 9P2000 as bytes. A message is size[4] type[1] tag[2] and then its fields, with numbers in
// little-endian order. The size counts the whole message.
import cursor { Cursor }
import ./protocol { Qid, Refusal, Reply, Request, Response, Tag }

pub const header_size = 7

// Reads one whole message.
pub fn decode(message: [u8]) -> (Tag, Request) {
  require message.size >= header_size

  tag = message.le16(5) else panic("the header has a tag")
  var fields = cursor.new(message[header_size..])
  request = read_request(message[4], edit fields) catch e {
    return match e {
      Refusal(refusal) => (tag, :invalid(refusal))
      cursor.Error(_) => (tag, :invalid(:malformed))
    }
  }

  (tag, if fields.is_at_end() { request } else { :invalid(:malformed) })
}

fn read_request(message_type: u8, edit fields: Cursor) -> Request {
  match message_type {
    100 => :version(fields.le32(), read_text(edit fields))
    102 => {
      _ = (fields.le32(), read_text(edit fields), read_text(edit fields))
      :auth
    }
    104 => :attach(fields.le32(), fields.le32(), read_text(edit fields), read_text(edit fields))
    else => fail Refusal.unknown_type
  }
}

fn read_text(edit fields: Cursor) -> Text {
  size = fields.le16()
  text = fields.bytes(size).utf8() else fail Refusal.malformed
  if text.bytes.has(0) { fail Refusal.malformed }
  text
}

pub fn encode(response: Response) -> List<u8> {
  var fields = List<u8>()
  put_reply(edit fields, response.reply)

  var message = List<u8>()
  message.put_le32(u32(header_size + fields.size))
  message.push(reply_type(response.reply))
  message.put_le16(response.tag)
  message.extend(fields)
  message
}

table reply_type(reply: Reply) -> u8 {
  :version(_, _) => 101
  :attach(_)     => 105
  :error(_)      => 107
}

fn put_reply(edit out: List<u8>, reply: Reply) {
  match reply {
    :version(message_size, version) => {
      out.put_le32(message_size)
      put_text(edit out, version)
    }
    :error(refusal) => put_text(edit out, refusal.message)
    :attach(qid) => put_qid(edit out, qid)
  }
}

fn put_text(edit out: List<u8>, text: Str) {
  out.put_le16(u16(text.size))
  out.extend(text)
}

fn put_qid(edit out: List<u8>, qid: Qid) {
  out.push(qid.kind)
  out.put_le32(qid.version)
  out.put_le64(qid.path)
}
