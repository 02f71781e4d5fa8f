// What writing to a slot, or moving an entry, does to each key's value.
part of overflow_map

proof fn finding_a_value<K: Key + Owned, V: Owned>(slots: [Slot<K, V>], key: K) {
  about value_in(slots, key)
  claim (value_in(slots, key) is none) == every slot in slots { not slot.holds(key) }
  claim every slot in slots {
    if has_no_key_twice(slots) and slot.holds(key) {
      identical(value_in(slots, key), slot.entry?.value)
    }
  }
}

// Writing to a slot changes the values of the key that was there and the key that comes, and no
// other.
proof fn writing_a_slot<K: Key + Owned, V: Owned>(slots: [Slot<K, V>], at: Int, slot: Slot<K, V>) {
  spec after = slots.with_item_at(at, slot)

  require has_no_key_twice(slots), 0 <= at < slots.size
  require if slot.entry is some(entry) {
    slots[at].holds(entry.key) or value_in(slots, entry.key) is none
  }

  claim has_no_key_twice(after)
  claim every key: K {
    identical(
      value_in(after, key),
      if slot.holds(key) {
        slot.entry?.value
      } else if slots[at].holds(key) {
        none
      } else {
        value_in(slots, key)
      },
    )
  }
}

proof fn adding_an_entry<K: Key + Owned, V: Owned>(
  slots: [Slot<K, V>],
  at: Int,
  entry: Entry<K, V>,
) {
  spec after = slots.with_item_at(at, Slot { entry })

  require has_no_key_twice(slots), 0 <= at < slots.size
  require slots[at].entry is none, value_in(slots, entry.key) is none

  claim has_no_key_twice(after)
  claim every key: K {
    identical(
      value_in(after, key),
      if key == entry.key { some(entry.value) } else { value_in(slots, key) },
    )
  }
}

proof fn moving_an_entry<K: Key + Owned, V: Owned>(slots: [Slot<K, V>], from: Int, to: Int) {
  spec after = slots.with_item_at(from, slots[to]).with_item_at(to, slots[from])

  require has_no_key_twice(slots), 0 <= from < slots.size, 0 <= to < slots.size
  require slots[to].entry is none

  claim has_no_key_twice(after)
  claim every key: K { identical(value_in(after, key), value_in(slots, key)) }
}
