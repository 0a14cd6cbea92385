// The messages of 9P2000, as values. wire.stet turns them into bytes and back.

pub type Tag = u16  // The client's number for a request, which the reply repeats.
pub type Fid = u32  // The client's number for a handle.

pub const no_fid: Fid = 0xFFFF_FFFF

// What 9P sets aside in a message for all but a read's or write's data.
pub const io_header_size = 24
pub const max_io_size = 64 << 10
pub const max_message_size = max_io_size + io_header_size
pub const min_message_size = 256  // Any error fits in this, and so does the longest walk's reply.

pub type MessageSize = Int where min_message_size <= it <= max_message_size

// The name of a file, a user or a group.
pub type Name = Text where it.size <= 255

// A file's mode has these bits above its nine permission bits.
pub const directory_bit: u32 = 0x8000_0000

// The server's identity for a file. `kind` is the top byte of its mode.
pub data Qid { kind: u8, version: u32, path: u64 }

pub type Request =
  | version(message_size: u32, version: Text)
  | auth
  | attach(fid: Fid, auth_fid: Fid, user: Text, tree_name: Text)
  | invalid(Refusal)  // A message that has a tag, but can't be understood.

pub type Reply = version(message_size: u32, version: Name) | error(Refusal) | attach(Qid)

pub data Response { tag: Tag, reply: Reply }

// Some clients map an error's text to an errno, so these use the customary words where there are
// any.
pub table Refusal        | message: Str {
  malformed              | "protocol botch"
  unknown_type           | "Operation not supported"
  no_version             | "version not negotiated"
  message_size_too_small | "message size too small"
  no_auth                | "authentication not required"
  unknown_tree           | "unknown attach name"
  bad_user               | "illegal user name"
  fid_in_use             | "fid already in use"
  too_many_fids          | "Too many open files"
}
