// What holds partway through the pass that `retain` makes over the table.
part of overflow_map

spec fn has_no_new_key<K: Key + Owned, V: Owned>(
  slots: [Slot<K, V>],
  before: [Slot<K, V>],
) -> Bool {
  slots.size == before.size and every at, slot in slots {
    if slot.entry is some(entry) { before[at].holds(entry.key) }
  }
}

// Whether `keep` has been asked about just the keys below `end`, and its answers have been obeyed.
spec fn are_sifted<K: Key + Owned, V: Owned>(
  slots: [Slot<K, V>],
  before: [Slot<K, V>],
  questions: [Question<K, V>],
  end: Int,
) -> Bool {
  0 <= end <= slots.size
    and slots.size == before.size
    and questions.size == key_count(before[..end])
    and (every at in end..slots.size { identical(slots[at], before[at]) })
    and (every at in 0..end {
      if before[at].entry is some(entry) { questions.any(question => question.key == entry.key) }
    })
    and every question in questions {
      (every at in end..slots.size { not before[at].holds(question.key) })
        and identical(value_in(before, question.key), some(question.shown))
        and identical(value_in(slots, question.key), question.outcome())
    }
}
