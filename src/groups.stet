// The tags of waiting calls, grouped by a key. Each group is in the order that its calls arrived.
import sorted { SortedMap }
import ./protocol { Tag }
import ./waiting { Arrival }

pub type Groups<K: Key + Copy + Owned> { by_key: Map<K, SortedMap<Arrival, Tag>> }
  claim every _, group in @by_key { group.is_valid() }

pub fn Groups.new<K: Key + Copy + Owned>() -> Groups<K> {
  claim every key: K, arrival: Arrival { result.get(key, arrival) is none }

  Groups { by_key: Map() }
}

pub spec fn Groups.get(self, key: K, arrival: Arrival) -> Tag? { @by_key.get(key)?.get(arrival) }

pub fn Groups.add(edit self, key: K, arrival: Arrival, tag: Tag) {
  claim every other: K, at: Arrival {
    @get(other, at) == if other == key and at == arrival { tag } else { (old self).get(other, at) }
  }

  _ = @by_key.get_or_insert(key, SortedMap.new()).put(arrival, tag)
}

pub fn Groups.remove(edit self, key: K, arrival: Arrival) {
  claim every other: K, at: Arrival {
    @get(other, at) == if other == key and at == arrival { none } else { (old self).get(other, at) }
  }

  edit group = @by_key.get(key) else return
  _ = group.remove(arrival)
  if group.is_empty() { @by_key.swap_remove(key) }
}

pub fn Groups.oldest(self, key: K) -> (Arrival, Tag)? {
  claim if result is some((arrival, tag)) { @get(key, arrival) == tag }
  claim every at: Arrival {
    @get(key, at) is none or (result is some((arrival, _)) and arrival <= at)
  }

  entry = try @by_key.get(key)?.first()
  (entry.key, entry.value)
}
