// Why a listing visits each key once: its passes find just what a walk through the table would.
part of overflow_map

proof fn listing_the_entries<K: Key + Owned, V: Owned>(slots: [Slot<K, V>]) {
  claim entries_in(slots).size == key_count(slots)
  claim every (key, value) in entries_in(slots) {
    any slot in slots {
      slot.holds(key) and identical(slot.entry?.value, some(value))
    }
  }

  claim every slot in slots {
    if slot.entry is some(entry) { entries_in(slots).any(listed => listed.0 == entry.key) }
  }

  if not slots.is_empty() { listing_the_entries(slots[1..]) }
}

proof fn splitting_the_entries<K: Owned, V: Owned>(slots: [Slot<K, V>], at: Int) {
  require 0 <= at <= slots.size
  claim identical(entries_in(slots), entries_in(slots[..at]) + entries_in(slots[at..]))

  if at > 0 { splitting_the_entries(slots[1..], at - 1) }
}

// Each lane is in just one pass, so together they find what a walk through the table would.
proof fn passes_cover_the_slots<K: Owned, V: Owned>(slots: [Slot<K, V>]) {
  require slots.size % 15 == 0
  claim is_permutation(entries_from_pass(slots, 0), entries_in(slots))

  prove every entry: (K, V) {
    entries_from_pass(slots, 0).count_of(entry) == entries_in(slots).count_of(entry)
  } by {
    counting_in_passes(slots, entry)
    unfold entries_from_pass(slots, 0) 6
  }
}

proof fn counting_in_passes<K: Owned, V: Owned>(slots: [Slot<K, V>], entry: (K, V)) {
  require slots.size % 15 == 0
  claim count_in_passes(slots, entry) == entries_in(slots).count_of(entry)

  if slots.is_empty() { return }
  counting_in_passes(slots[15..], entry)
  splitting_the_entries(slots, 15)

  // In the first chunk, each pass finds the entries between two lanes, and those ranges meet.
  counting_in_one_pass(slots, passes[0], entry)
  counting_in_one_pass(slots, passes[1], entry)
  counting_in_one_pass(slots, passes[2], entry)
  counting_in_one_pass(slots, passes[3], entry)

  // The prover can do without this last one, which starts at lane 0.
  counting_in_one_pass(slots, passes[4], entry)
}

proof fn counting_in_one_pass<K: Owned, V: Owned>(slots: [Slot<K, V>], pass: Pass, entry: (K, V)) {
  require slots.size >= 15
  claim entries_in_pass(slots, pass).count_of(entry)
    == entries_in(slots[..pass.end]).count_of(entry)
      - entries_in(slots[..pass.first]).count_of(entry)
      + entries_in_pass(slots[15..], pass).count_of(entry)

  splitting_the_entries(slots[..pass.end], pass.first)
}

spec fn count_in_passes<K: Owned, V: Owned>(slots: [Slot<K, V>], entry: (K, V)) -> Int {
  entries_in_pass(slots, passes[0]).count_of(entry)
    + entries_in_pass(slots, passes[1]).count_of(entry)
    + entries_in_pass(slots, passes[2]).count_of(entry)
    + entries_in_pass(slots, passes[3]).count_of(entry)
    + entries_in_pass(slots, passes[4]).count_of(entry)
}
