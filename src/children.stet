// The ids in a directory, in ascending order, which is the order that they were created in.
import ./node { NodeId }

const max_chunk_size = 512

// A change copies the directory that it edits, so the ids are in chunks that the copies share. No
// chunk is empty.
pub type Children { chunks: List<Frozen<List<NodeId>>> = [] }

pub fn Children.new() -> Children { Children {} }

pub fn Children.is_empty(self) -> Bool { @chunks.is_empty() }

// `id` has to be the largest so far.
pub fn Children.add(edit self, id: NodeId) {
  if @chunks.last() is some(last) and last.value.size < max_chunk_size {
    @chunks[@chunks.size - 1].edit_value(ids => ids.push(id))
  } else {
    @chunks.push(Frozen.of(List.filled(1, id)))
  }
}

pub fn Children.remove(edit self, id: NodeId) {
  at = @chunks.partition_point(chunk => chunk.value[0] <= id) - 1
  position = @chunks[at].value.find(id) else panic("a node is among its parent's children")
  _ = @chunks[at].edit_value(ids => ids.remove(position))
  if @chunks[at].value.is_empty() { @chunks.remove(at) }
}

// Returns the first `limit` ids that are greater than `last_id`.
pub fn Children.after(self, last_id: NodeId, limit: Size) -> List<NodeId> {
  var found = List<NodeId>()
  start = @chunks.partition_point(chunk => chunk.value[chunk.value.size - 1] <= last_id)
  for chunk in @chunks[start..] {
    for id in chunk.value {
      if found.size == limit { return found }
      if id > last_id { found.push(id) }
    }
  }

  found
}
