// How far each key is from home, why a sweep takes none further, and why `drift` is their sum.
part of overflow_map

proof fn finding_a_distance<K: Key + Hashed + Owned, V: Owned>(
  slots: [Slot<K, V>],
  key: K,
  seed: u64,
) {
  about distance_in(slots, key, seed)
  claim if value_in(slots, key) is none { distance_in(slots, key, seed) == 0 }
  claim every at, slot in slots {
    if has_no_key_twice(slots) and slot.holds(key) {
      distance_in(slots, key, seed) == distance_of(hash_of<K>(key, seed), at / 15, slots.size / 15)
    }
  }
}

proof fn moving_nearer<K: Key + Hashed + Owned, V: Owned>(
  slots: [Slot<K, V>],
  from: Int,
  to: Int,
  seed: u64,
) {
  spec after = slots.with_item_at(from, slots[to]).with_item_at(to, slots[from])

  require has_no_key_twice(slots), 0 <= from < slots.size, 0 <= to < slots.size
  require slots[to].entry is none
  require slots[from].entry is some(entry)
    and distance_of(hash_of<K>(entry.key, seed), to / 15, slots.size / 15)
      <= distance_of(hash_of<K>(entry.key, seed), from / 15, slots.size / 15)

  claim every key: K {
    distance_in(after, key, seed) <= distance_in(slots, key, seed)
  }
}

proof fn drift_adds_up<K: Key + Hashed + Owned, V: Owned>(map: OverflowMap<K, V>) {
  require map.is_valid()
  claim map.directory.drift == range_list(0, map.slots.size).sum(at => map.distance_at(at))

  prove every at, resident in map.directory.residents {
    map.distance_at(at) == (resident?.distance else 0)
  }
}
