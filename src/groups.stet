// The tags of waiting calls, grouped by a key. Each group is in the order of its tickets.
import sorted { SortedMap }
import ./line { Ticket }
import ./protocol { Tag }

pub type Groups<K: Key + Copy + Owned> { by_key: Map<K, SortedMap<Ticket, Tag>> }
  claim every _, group in @by_key { group.is_valid() }

pub fn Groups.new<K: Key + Copy + Owned>() -> Groups<K> {
  claim every key: K, ticket: Ticket { result.get(key, ticket) is none }

  Groups { by_key: Map() }
}

pub spec fn Groups.get(self, key: K, ticket: Ticket) -> Tag? { @by_key.get(key)?.get(ticket) }

pub fn Groups.add(edit self, key: K, ticket: Ticket, tag: Tag) {
  claim every other: K, at: Ticket {
    @get(other, at) == if other == key and at == ticket { tag } else { (old self).get(other, at) }
  }

  _ = @by_key.get_or_insert(key, SortedMap.new()).put(ticket, tag)
}

pub fn Groups.remove(edit self, key: K, ticket: Ticket) {
  claim every other: K, at: Ticket {
    @get(other, at) == if other == key and at == ticket { none } else { (old self).get(other, at) }
  }

  edit group = @by_key.get(key) else return
  _ = group.remove(ticket)
  if group.is_empty() { @by_key.swap_remove(key) }
}

pub fn Groups.oldest(self, key: K) -> (Ticket, Tag)? {
  claim if result is some((ticket, tag)) { @get(key, ticket) == tag }
  claim every at: Ticket {
    @get(key, at) is none or (result is some((ticket, _)) and ticket <= at)
  }

  entry = try @by_key.get(key)?.first()
  (entry.key, entry.value)
}
