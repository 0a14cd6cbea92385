// The messages of 9P2000, as values. wire.stet turns them into bytes and back.

pub type Tag = u16  // The client's number for a request, which the reply repeats.
pub type Fid = u32  // The client's number for a handle.

pub const no_fid: Fid = 0xFFFF_FFFF
pub const max_walk_names = 16

// What 9P sets aside in a message for all but a read's or write's data.
pub const io_header_size = 24
pub const max_io_size = 64 << 10
pub const max_message_size = max_io_size + io_header_size
pub const min_message_size = 256  // Any error fits in this, and so does the longest walk's reply.

pub type MessageSize = Int where min_message_size <= it <= max_message_size

// The name of a file, a user or a group.
pub type Name = Text where it.size <= 255

pub const may_read: u32 = 4
pub const may_write: u32 = 2
pub const may_execute: u32 = 1

// A file's mode has these bits above its nine permission bits.
pub const directory_bit: u32 = 0x8000_0000
pub const append_only_bit: u32 = 0x4000_0000
pub const exclusive_bit: u32 = 0x2000_0000
pub const temporary_bit: u32 = 0x0400_0000  // This is only a hint to backup programs.
pub const pipe_bit: u32 = 0x0020_0000       // This one is borrowed from 9P2000.u.
pub const messages_bit: u32 = 0x0010_0000   // A pipe that keeps each write whole.
pub const ending_bit: u32 = 0x0008_0000     // A pipe that ends when its last writer goes.

// The server's identity for a file. `kind` is the top byte of its mode.
pub data Qid { kind: u8, version: u32, path: u64 }

// A directory entry.
pub data Stat {
  qid: Qid,
  mode: u32,
  modified_at: u32,
  length: Size,
  name: Name,
  owner: Name,
  group: Name,
  modified_by: Name,
}

pub const empty_stat_size = 49  // The size of an entry whose four names are empty.

pub fn Stat.encoded_size(self) -> Size {
  empty_stat_size + @name.size + @owner.size + @group.size + @modified_by.size
}

// What a Twstat asks for. A field that's none is left alone.
pub data StatChange {
  mode: u32? = none,
  modified_at: u32? = none,
  length: u64? = none,
  name: Text? = none,
  owner: Text? = none,
  group: Text? = none,
}

// What a file is opened for, and the permissions that this takes.
pub table Access | can_read: Bool | can_write: Bool | permissions: u32 {
  read_only      | true           | false           | may_read
  write_only     | false          | true            | may_write
  read_write     | true           | true            | may_read + may_write
  execute        | true           | false           | may_execute
}

pub data OpenMode { access: Access, truncates: Bool = false, removes_on_close: Bool = false }

pub type Request =
  | version(message_size: u32, version: Text)
  | auth
  | attach(fid: Fid, auth_fid: Fid, user: Text, tree_name: Text)
  | flush(old_tag: Tag)
  | walk(fid: Fid, new_fid: Fid, names: List<Text>)
  | open(fid: Fid, how: OpenMode)
  | create(fid: Fid, name: Text, mode: u32, how: OpenMode)
  | read(fid: Fid, offset: u64, count: u32)
  | write(fid: Fid, offset: u64, bytes: List<u8>)
  | clunk(Fid)
  | remove(Fid)
  | stat(Fid)
  | write_stat(fid: Fid, change: StatChange)
  | invalid(Refusal)  // A message that has a tag, but can't be understood.

pub type Reply =
  | version(message_size: u32, version: Name)
  | error(Refusal)
  | attach(Qid)
  | flush
  | walk(List<Qid>)
  | open(qid: Qid, io_size: u32)
  | create(qid: Qid, io_size: u32)
  | read(List<u8>)
  | entries(List<Stat>)  // The Rread for a directory, which can't hold part of an entry.
  | write(count: u32)
  | clunk
  | remove
  | stat(Stat)
  | write_stat

pub data Response { tag: Tag, reply: Reply }

// Some clients map an error's text to an errno, so these use the customary words where there are
// any.
pub table Refusal        | message: Str {
  malformed              | "protocol botch"
  unknown_type           | "Operation not supported"
  no_version             | "version not negotiated"
  message_size_too_small | "message size too small"
  no_auth                | "authentication not required"
  unknown_tree           | "unknown attach name"
  bad_user               | "illegal user name"
  fid_in_use             | "fid already in use"
  too_many_fids          | "Too many open files"
  too_many_waiting       | "too many waiting requests"
  unknown_fid            | "fid unknown or out of range"
  clunked                | "fid was clunked"
  already_open           | "file already open for I/O"
  wrong_access           | "bad use of fid"
  too_many_names         | "too many names in walk"
  not_found              | "file does not exist"
  exists                 | "file already exists"
  not_a_directory        | "not a directory"
  is_a_directory         | "Is a directory"
  not_empty              | "directory is not empty"
  removed                | "file has been removed"
  bad_name               | "illegal name"
  bad_mode               | "illegal mode"
  denied                 | "permission denied"
  in_use                 | "exclusive use file already open"
  no_space               | "No space left on device"
  bad_offset             | "bad offset in directory read"
  entry_too_large        | "no room for a whole directory entry"
  message_too_long       | "message too long"
  pipe_ended             | "pipe has ended"
}
