// Why a scan's count is that of the keys that wait, and a step can always find one of them.
part of overflow_map

proof fn some_slot_is_marked<K: Key + Hashed + Owned, V: Owned>(map: OverflowMap<K, V>) {
  require map.is_valid(), map.scan.size > 0
  claim any slot in 0..map.slots.size { map.scan.includes(slot) }

  key = map.waiting.keys()[0]
  prove map.is_waiting(key) and map.value_of(key) is not none
}

proof fn counting_the_waiting<K: Key + Hashed + Owned, V: Owned>(map: OverflowMap<K, V>) {
  spec found = keys_in(map.slots).filter(key => map.is_waiting(key))

  require map.is_valid()

  claim map.waiting.size() == found.size()

  prove found == map.waiting
}
