// One file or directory, and the rules that don't involve any other.
import shared_state { Visitor }
import ./children { Children }
import ./file_data { FileData }
import ./pipe { Pipe }
import ./protocol {
  Name, OpenMode, Qid, Refusal, Stat, StatChange, append_only_bit, directory_bit, ending_bit,
  exclusive_bit, may_write, messages_bit, pipe_bit, temporary_bit,
}

// An id is never used twice, so it's also the path in a file's qid.
pub type NodeId = u64

pub const root: NodeId = 0

// The root's owner and group. Files inherit that group, so the name grants nothing as a group.
pub const nobody = "none"

// Any kind of node may have these, and a wstat may set or clear them.
const attribute_bits: u32 = append_only_bit | exclusive_bit | temporary_bit | 0o777

// Only a pipe has these. A plain 9P2000 client doesn't know them, so a wstat that leaves one out
// keeps it. The only one that a wstat can add is the ending bit.
const pipe_bits: u32 = pipe_bit | messages_bit | ending_bit

pub type Kind = directory | file | pipe

pub type Content = directory(Children) | file(FileData) | pipe(Pipe)

pub data Node {
  id: NodeId,
  parent: NodeId,
  name: Name,
  mode: u32,
  owner: Name,
  group: Name,
  version: u32 = 0,
  modified_at: u32,
  modified_by: Name,
  content: Content,
  is_removed: Bool = false,  // A removed node is kept until nobody has it open.
}

pub fn Node.visit_tables(edit self, edit visitor: Visitor) {
  if edit @content is :file(file) { file.visit_tables(edit visitor) }
}

// 9P's times are 32-bit seconds, which wrap in 2106.
pub fn now() -> u32 { u32.wrap(Clock.now().seconds()) }

pub fn file_name(text: Str) -> Name {
  if text is "" | "." | ".." or text.has('/') { fail Refusal.bad_name }
  Name.of(text) else fail Refusal.bad_name
}

// Returns an empty node to put in this directory. As 9P requires, it gets no permission that the
// directory lacks, except that a file may always be made executable.
pub fn Node.new_child(self, id: NodeId, name: Name, mode: u32, user: Name) -> Node {
  (content, inherited): (Content, u32) = match mode & ~attribute_bits {
    0 => (:file(FileData()), 0o666)
    protocol.directory_bit => (:directory(Children()), 0o777)
    kind if (kind & pipe_bit) != 0 and (kind & ~pipe_bits) == 0 =>
      (:pipe(Pipe(keeps_messages: (kind & messages_bit) != 0)), 0o666)
    else => fail Refusal.bad_mode
  }

  Node {
    id,
    parent: @id,
    name,
    mode: mode & (~inherited | @mode),
    owner: user,
    group: @group,
    modified_at: now(),
    modified_by: user,
    content,
  }
}

pub fn Node.add_child(edit self, id: NodeId, user: Name) {
  :directory(children) = edit @content else panic("a parent is a directory")
  children.add(id)
  @mark_modified(user)
}

pub fn Node.remove_child(edit self, id: NodeId, user: Name) {
  :directory(children) = edit @content else panic("a parent is a directory")
  children.remove(id)
  @mark_modified(user)
}

pub fn Node.qid(self) -> Qid { Qid { kind: u8(@mode >> 24), version: @version, path: @id } }

pub fn Node.kind(self) -> Kind {
  match @content {
    :directory(_) => :directory
    :file(_) => :file
    :pipe(_) => :pipe
  }
}

pub fn Node.is_append_only(self) -> Bool {
  // The claims about writes rely on this, so it's tied to DMAPPEND's value in 9P's manual.
  claim result == ((@mode & 0x4000_0000) != 0)

  (@mode & append_only_bit) != 0
}

pub fn Node.is_exclusive(self) -> Bool { (@mode & exclusive_bit) != 0 }

pub fn Node.ends_with_writers(self) -> Bool {
  claim result == ((@mode & 0x0008_0000) != 0)

  (@mode & ending_bit) != 0
}

pub fn Node.length(self) -> Size {
  match @content {
    :directory(_) => 0
    :file(file) => file.size
    :pipe(pipe) => pipe.unread.size
  }
}

pub fn Node.stat(self) -> Stat {
  Stat {
    qid: @qid(),
    mode: @mode,
    modified_at: @modified_at,
    length: @length(),
    name: @name,
    owner: @owner,
    group: @group,
    modified_by: @modified_by,
  }
}

pub fn Node.mark_modified(edit self, user: Name) {
  @version = @version +% 1
  @modified_at = now()
  @modified_by = user
}

// Makes the parts of a change that are up to the owner. A field that repeats what `seen` has isn't
// a change, since some clients send back a whole entry.
pub fn Node.set_attributes(edit self, change: StatChange, seen: Stat, user: Str) {
  claim identical(self, Node { ..old self, mode: @mode, modified_at: @modified_at, group: @group })
  claim if fails { identical(self, old self) }

  // The ending bit is added just when it's asked for, and only to a pipe. It's never taken away.
  claim if succeeds and seen.mode == old @mode {
    @ends_with_writers() == ((old self).ends_with_writers() or asks_for_ending_bit(change))
      and (@kind() is :pipe or @ends_with_writers() == (old self).ends_with_writers())
  }

  // Anyone may ask for what a node has already, and only its owner or its group may get more.
  claim if asks_for_nothing_new(change, seen) { succeeds }
  claim if succeeds and user != seen.owner and user != seen.group {
    asks_for_nothing_new(change, seen) and identical(self, old self)
  }

  is_owner = user == seen.owner and @id != root
  may_change = is_owner or is_in_group(user, seen.group)
  new_mode = unless_same((change.mode else seen.mode) | (seen.mode & pipe_bits), seen.mode)
  new_time = unless_same(change.modified_at, seen.modified_at)

  // The order of these checks decides which refusal a wstat gets.
  if change.owner is some(owner) and owner != seen.owner { fail Refusal.denied }
  if (new_mode is not none or new_time is not none) and not may_change { fail Refusal.denied }
  if new_mode is some(mode) and ((mode ^ seen.mode) & ~@changeable_bits()) != 0 {
    fail Refusal.bad_mode
  }

  var new_group: Name? = none
  if change.group is some(group) and group != seen.group {
    if not is_owner { fail Refusal.denied }
    new_group = Name.of(group) else fail Refusal.bad_user
  }

  if new_mode is some(mode) { @mode = mode }
  if new_time is some(time) { @modified_at = time }
  if new_group is some(group) { @group = group }
}

fn unless_same(asked: u32?, current: u32) -> u32? {
  if asked == current { none } else { asked }
}

// The rest of a mode is fixed when the node is created.
fn Node.changeable_bits(self) -> u32 {
  if @kind() is :pipe { attribute_bits | ending_bit } else { attribute_bits }
}

// A wstat asks to end a pipe by adding the ending bit. Repeating that bit asks for nothing.
pub fn Node.is_asked_to_end(self, change: StatChange) -> Bool {
  change.mode is some(mode) and (mode & ending_bit) != 0 and not @ends_with_writers()
}

pub spec fn asks_for_ending_bit(change: StatChange) -> Bool {
  change.mode is some(mode) and (mode & 0x0008_0000) != 0
}

// A mode may leave out a pipe's three bits, and no others.
spec fn asks_for_nothing_new(change: StatChange, seen: Stat) -> Bool {
  mode = change.mode else seen.mode
  (mode & ~seen.mode) == 0
    and (seen.mode & ~mode & ~0x0038_0000) == 0
    and (change.modified_at is none or change.modified_at == seen.modified_at)
    and (change.owner is none or change.owner == seen.owner)
    and (change.group is none or change.group == seen.group)
}

// There's no list of users, so a group's one member is the user of the same name.
fn is_in_group(user: Str, group: Str) -> Bool { user == group and group != nobody }

pub fn Node.check_permission(self, user: Str, needed: u32) {
  var granted = @mode
  if is_in_group(user, @group) { granted |= @mode >> 3 }
  if user == @owner { granted |= @mode >> 6 }
  if (granted & needed) != needed { fail Refusal.denied }
}

pub fn Node.check_may_resize(self, user: Str) {
  @check_permission(user, may_write)
  if @kind() is not :file or @is_append_only() { fail Refusal.denied }
}

pub fn Node.check_directory(self, user: Str, needed: u32) {
  if @content is not :directory(_) { fail Refusal.not_a_directory }
  @check_permission(user, needed)
}

// A directory can only be opened to read. Its execute permission is for searching, not listing.
pub fn Node.check_open_mode(self, how: OpenMode) {
  if @content is :directory(_) and how != OpenMode { access: :read_only } {
    fail Refusal.is_a_directory
  }
}
