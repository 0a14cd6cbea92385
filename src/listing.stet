// Reading a directory, a few whole entries at a time.
import ./node { NodeId }
import ./protocol { Refusal, Stat }

// How far a handle has read. It goes by id and not by position, so that no entry is skipped or
// repeated when others are created or removed between two reads.
pub type Listing {
  pub readonly last_id: NodeId = 0,
  offset: u64 = 0,       // The offset that the next read has to give, unless it starts again.
  spare_room: Size = 0,  // How much of the last read's count went unused.
}

pub fn Listing.new() -> Listing { Listing {} }

pub fn Listing.seek(self, offset: u64) -> Listing {
  if offset == 0 { return Listing() }
  if offset != @offset { fail Refusal.bad_offset }
  self
}

// Moves past the entries that a read of `count` bytes returned.
pub fn Listing.advance(edit self, page: Page, count: Size) {
  // An empty reply means that the directory has ended, so a read that's too small is an error. But
  // some clients follow a short read with one for the rest of their buffer, and expect nothing.
  if page.entries.is_empty() and page.has_more and (@offset == 0 or count > @spare_room) {
    fail Refusal.entry_too_large
  }

  size = page.entries.sum(entry => entry.encoded_size())
  @offset += u64(size)
  @spare_room = count - size
  if page.entries.last() is some(entry) { @last_id = entry.qid.path }
}

pub data Page { entries: List<Stat>, has_more: Bool }

// Returns as many of the first candidates as fit in `count` bytes.
pub fn fill_page(candidates: [Stat], count: Size) -> Page {
  claim result.entries == candidates.first_items(result.entries.size)
  claim result.entries.sum(entry => entry.encoded_size()) <= count
  claim result.has_more == (result.entries.size < candidates.size)
  claim if result.has_more {
    candidates[..result.entries.size + 1].sum(entry => entry.encoded_size()) > count
  }

  var room = count
  for at, candidate in candidates {
    if candidate.encoded_size() > room { return Page { entries: candidates[..at], has_more: true } }
    room -= candidate.encoded_size()
  }

  Page { entries: candidates, has_more: false }
}
