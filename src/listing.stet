// Reading a directory, a few whole entries at a time.
import ./node { NodeId }
import ./protocol { Refusal, Stat }

// How far a handle has read. It goes by id and not by position, so that no entry is skipped or
// repeated when others are created or removed between two reads.
pub type Listing {
  pub readonly last_id: NodeId = 0,
  offset: u64 = 0,       // The offset that the next read has to give, unless it starts again.
  spare_room: Size = 0,  // How much of the last read's count went unused.
}

pub fn Listing.new() -> Listing { Listing {} }

pub fn Listing.seek(self, offset: u64) -> Listing {
  if offset == 0 { return Listing() }
  if offset != @offset { fail Refusal.bad_offset }
  self
}

// Moves past the entries that a read of `count` bytes returned.
pub fn Listing.advance(edit self, page: Page, count: Size) {
  // An empty reply means that the directory has ended, so a read that's too small is an error. But
  // some clients follow a short read with one for the rest of their buffer, and expect nothing.
  if page.entries.is_empty() and page.has_more and (@offset == 0 or count > @spare_room) {
    fail Refusal.entry_too_large
  }

  size = page.entries.sum(entry => entry.encoded_size())
  @offset += u64(size)
  @spare_room = count - size
  if page.entries.last() is some(entry) { @last_id = entry.qid.path }
}

pub data Page { entries: List<Stat>, has_more: Bool }

// Returns the entries of as many of the first `ids` as fit in `count` bytes.
pub fn fill_page(ids: [NodeId], count: Size, entry_of: fn(NodeId) -> Stat) -> Page {
  var entries = List<Stat>(), room = count
  for id in ids {
    entry = entry_of(id)
    if entry.encoded_size() > room { return Page { entries, has_more: true } }
    room -= entry.encoded_size()
    entries.push(entry)
  }

  Page { entries, has_more: false }
}
