// Why `rebuild` loses nothing: it ends with the table that copying each entry would have made.
part of overflow_map

spec fn empty_slots<K: Owned, V: Owned>(count: Int) -> List<Slot<K, V>> {
  claim result.size == max(count, 0) and every slot in result { identical(slot, Slot<K, V> {}) }

  if count <= 0 { [] } else { empty_slots<K, V>(count - 1) + [Slot<K, V> {}] }
}

proof fn one_more_slot<K: Key + Owned, V: Owned>(slots: [Slot<K, V>], at: Int) {
  require has_no_key_twice(slots), 0 <= at < slots.size
  claim every key: K {
    if slots[at].holds(key) {
      value_in(slots[..at], key) is none
        and identical(value_in(slots[..at + 1], key), slots[at].entry?.value)
    } else {
      identical(value_in(slots[..at + 1], key), value_in(slots[..at], key))
    }
  }
}

// Whether a table has the entries of these slots, in any order.
spec fn is_copy_of<K: Key + Owned, V: Owned>(table: [Slot<K, V>], slots: [Slot<K, V>]) -> Bool {
  has_no_key_twice(table)
    and key_count(table) == key_count(slots)
    and every key: K { identical(value_in(table, key), value_in(slots, key)) }
}

// Whether each entry of the table is in its slot or is deferred, while the slots from `start`
// up to `end` still have their old entries.
spec fn will_match<K: Owned, V: Owned>(
  slots: [Slot<K, V>],
  deferred: [(Int, Entry<K, V>)],
  table: [Slot<K, V>],
  start: Int,
  end: Int,
) -> Bool {
  table.size <= slots.size
    and (every (at, entry) in deferred {
      0 <= at < table.size and identical(table[at].entry, some(entry))
    })
    and every at in 0..table.size {
      deferred.any(pair => pair.0 == at)
        or if start <= at < end { table[at].entry is none } else { identical(slots[at], table[at]) }
    }
}

// The same, once the old entries are gone and the first `done` that were deferred are in their
// slots.
spec fn will_match_after<K: Owned, V: Owned>(
  slots: [Slot<K, V>],
  deferred: [(Int, Entry<K, V>)],
  done: Int,
  table: [Slot<K, V>],
) -> Bool {
  done >= 0 and table.size <= slots.size and every at in 0..table.size {
    identical(slots[at], table[at]) or any later in done..deferred.size { deferred[later].0 == at }
  }
}
