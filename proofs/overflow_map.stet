part of overflow_map

proof fn finding_a_value<K: Key + Owned, V: Owned>(slots: [Slot<K, V>], key: K) {
  about value_in(slots, key)
  claim (value_in(slots, key) is none) == every slot in slots { not slot.holds(key) }
  claim every slot in slots {
    if has_no_key_twice(slots) and slot.holds(key) {
      identical(value_in(slots, key), slot.entry?.value)
    }
  }
}

// Writing to a slot changes the values of the key that was there and the key that comes, and no
// other.
proof fn writing_a_slot<K: Key + Owned, V: Owned>(slots: [Slot<K, V>], at: Int, slot: Slot<K, V>) {
  spec after = slots.with_item_at(at, slot)

  require has_no_key_twice(slots), 0 <= at < slots.size
  require if slot.entry is some(entry) {
    slots[at].holds(entry.key) or value_in(slots, entry.key) is none
  }

  claim has_no_key_twice(after)
  claim every key: K {
    identical(
      value_in(after, key),
      if slot.holds(key) {
        slot.entry?.value
      } else if slots[at].holds(key) {
        none
      } else {
        value_in(slots, key)
      },
    )
  }
}

proof fn adding_an_entry<K: Key + Owned, V: Owned>(
  slots: [Slot<K, V>],
  at: Int,
  entry: Entry<K, V>,
) {
  spec after = slots.with_item_at(at, Slot { entry })

  require has_no_key_twice(slots), 0 <= at < slots.size
  require slots[at].entry is none, value_in(slots, entry.key) is none

  claim has_no_key_twice(after)
  claim every key: K {
    identical(
      value_in(after, key),
      if key == entry.key { some(entry.value) } else { value_in(slots, key) },
    )
  }
}

proof fn moving_an_entry<K: Key + Owned, V: Owned>(slots: [Slot<K, V>], from: Int, to: Int) {
  spec after = slots.with_item_at(from, slots[to]).with_item_at(to, slots[from])

  require has_no_key_twice(slots), 0 <= from < slots.size, 0 <= to < slots.size
  require slots[to].entry is none

  claim has_no_key_twice(after)
  claim every key: K { identical(value_in(after, key), value_in(slots, key)) }
}

spec fn has_no_new_key<K: Key + Owned, V: Owned>(
  slots: [Slot<K, V>],
  before: [Slot<K, V>],
) -> Bool {
  slots.size == before.size and every at, slot in slots {
    if slot.entry is some(entry) { before[at].holds(entry.key) }
  }
}

proof fn finding_a_distance<K: Key + Hashed + Owned, V: Owned>(
  slots: [Slot<K, V>],
  key: K,
  seed: u64,
) {
  about distance_in(slots, key, seed)
  claim if value_in(slots, key) is none { distance_in(slots, key, seed) == 0 }
  claim every at, slot in slots {
    if has_no_key_twice(slots) and slot.holds(key) {
      distance_in(slots, key, seed) == distance_of(hash_of<K>(key, seed), at / 15, slots.size / 15)
    }
  }
}

proof fn moving_nearer<K: Key + Hashed + Owned, V: Owned>(
  slots: [Slot<K, V>],
  from: Int,
  to: Int,
  seed: u64,
) {
  spec after = slots.with_item_at(from, slots[to]).with_item_at(to, slots[from])

  require has_no_key_twice(slots), 0 <= from < slots.size, 0 <= to < slots.size
  require slots[to].entry is none
  require slots[from].entry is some(entry)
    and distance_of(hash_of<K>(entry.key, seed), to / 15, slots.size / 15)
      <= distance_of(hash_of<K>(entry.key, seed), from / 15, slots.size / 15)

  claim every key: K {
    distance_in(after, key, seed) <= distance_in(slots, key, seed)
  }
}

proof fn drift_adds_up<K: Key + Hashed + Owned, V: Owned>(map: OverflowMap<K, V>) {
  require map.is_valid()
  claim map.directory.drift == range_list(0, map.slots.size).sum(at => map.distance_at(at))

  prove every at, resident in map.directory.residents {
    map.distance_at(at) == (resident?.distance else 0)
  }
}

// Whether `keep` has been asked about just the keys below `end`, and its answers have been obeyed.
spec fn are_sifted<K: Key + Owned, V: Owned>(
  slots: [Slot<K, V>],
  before: [Slot<K, V>],
  questions: [Question<K, V>],
  end: Int,
) -> Bool {
  0 <= end <= slots.size
    and slots.size == before.size
    and questions.size == key_count(before[..end])
    and (every at in end..slots.size { identical(slots[at], before[at]) })
    and (every at in 0..end {
      if before[at].entry is some(entry) { questions.any(question => question.key == entry.key) }
    })
    and every question in questions {
      (every at in end..slots.size { not before[at].holds(question.key) })
        and identical(value_in(before, question.key), some(question.shown))
        and identical(value_in(slots, question.key), question.outcome())
    }
}

spec fn is_at(resident: Resident?, distance: Int) -> Bool {
  resident is some(key) and key.distance == distance
}

// Whether the guests in the slots below `end` are tallied by their distances, and the rest of the
// `size` keys are taken to be at home.
spec fn is_tally_of(tally: [Size], residents: [Resident?], end: Int, size: Int) -> Bool {
  0 <= end <= residents.size
    and tally.is_empty() == (size == 0)
    and (tally.is_empty() or tally[0] == size - residents[..end].count(is_guest))
    and (tally.size <= 1 or tally[tally.size - 1] > 0)
    and (every distance in 1..tally.size {
      tally[distance] == residents[..end].count(resident => is_at(resident, distance))
    })
    and every slot in 0..end {
      if residents[slot] is some(key) and key.distance > 0 { key.distance < tally.size }
    }
}

proof fn only_guests_are_tallied(
  tally: [Size],
  residents: [Resident?],
  start: Int,
  end: Int,
  size: Int,
) {
  require is_tally_of(tally, residents, start, size), start <= end <= residents.size
  require every slot in start..end { not is_guest(residents[slot]) }
  decreases end - start
  claim is_tally_of(tally, residents, end, size)

  if start < end {
    only_guests_are_tallied(tally, residents, start, end - 1, size)
  }
}

proof fn one_more_is_tallied(
  tally: [Size],
  before: [Size],
  residents: [Resident?],
  slot: Int,
  distance: Int,
  size: Int,
) {
  require is_tally_of(before, residents, slot, size), slot < residents.size, size > 0
  require is_at(residents[slot], distance), distance > 0
  require tally.size == max(before.size, distance + 1)
  require every at, count in tally {
    count == (before.get(at) else 0) + Int(at == distance) - Int(at == 0)
  }

  claim is_tally_of(tally, residents, slot + 1, size)
}

proof fn tally_is_complete<K: Key + Hashed + Owned, V: Owned>(
  map: OverflowMap<K, V>,
  tally: [Size],
) {
  spec residents = map.directory.residents

  require map.is_valid(), is_tally_of(tally, residents, residents.size, map.size)

  claim every distance: Size { map.keys_at(distance) == (tally.get(distance) else 0) }
  claim tally.is_empty() or tally[tally.size - 1] > 0

  prove every at, resident in residents { map.distance_at(at) == (resident?.distance else 0) }
  prove every distance: Size {
    map.keys_at(distance) == residents.count(resident => is_at(resident, distance))
  }

  prove map.size == residents.count(resident => resident is not none)
  prove map.size == residents.count(is_guest) + residents.count(resident => is_at(resident, 0))
}
