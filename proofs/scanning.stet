// Why the slots that a scan has marked are always those of the keys that wait.
part of overflow_map

// The count only gets to 0 when the last key stops waiting, so ending the scan then loses no mark.
proof fn losing_a_mark<K: Key + Owned, V: Owned>(
  slots: [Slot<K, V>],
  before: Scan,
  after: Scan,
  keys: SpecSet<K>,
  at: Int,
  key: K,
) {
  require has_no_key_twice(slots), are_marked(slots, before, keys), 0 <= at < slots.size
  require slots[at].holds(key), after.lost(before, at)
  claim are_marked(slots, after, keys.without(key))
}

proof fn some_slot_is_marked<K: Key + Hashed + Owned, V: Owned>(map: OverflowMap<K, V>) {
  require map.is_valid(), map.scan.size > 0
  claim any slot in 0..map.slots.size { map.scan.includes(slot) }

  key = map.waiting.keys()[0]
  prove map.is_waiting(key) and map.value_of(key) is not none
}

proof fn counting_the_waiting<K: Key + Hashed + Owned, V: Owned>(map: OverflowMap<K, V>) {
  spec found = keys_in(map.slots).filter(key => map.is_waiting(key))

  require map.is_valid()

  claim map.waiting.size() == found.size()

  prove found == map.waiting
}
