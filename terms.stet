// The terms that the map's claims are written in. They're never compiled.
//
// Claims all over the package spell out the table's numbers on purpose, so that a slip in one of
// the code's constants fails a proof, and doesn't change the claims along with it. A chunk has 15
// slots and adds 12 keys to the capacity, a counter stops at 255, and a vacant slot's tag is 128.
part of overflow_map

// `new` makes a valid map, and every call keeps it so. This isn't a claim on the type, and no
// helper has a `proved require`, since each importer would have to prove those all over again.
pub spec fn OverflowMap.is_valid(self) -> Bool {
  @directory.is_valid()
    and match_residents(@slots, @directory.residents, @seed)
    and has_no_key_twice(@slots)
    and @size == key_count(@slots)
    and @size <= @directory.chunks.size * keys_per_chunk
    and are_marked(@slots, @scan, @waiting)
    and every key: K { not @is_waiting(key) or @value_of(key) is not none }
}

// The value that's stored under a key. This looks in every slot, and knows nothing about hashes.
pub spec fn OverflowMap.value_of(self, key: K) -> V? { value_in(@slots, key) }

pub spec fn OverflowMap.has_entries_of(self, other: OverflowMap<K, V>) -> Bool {
  @size == other.size and every key: K { identical(@value_of(key), other.value_of(key)) }
}

// Whether `key` now has this value, or none, and every other key has what it had before.
pub spec fn OverflowMap.differs_only_at(
  self,
  before: OverflowMap<K, V>,
  key: K,
  value: V?,
) -> Bool {
  every other: K {
    identical(@value_of(other), if other == key { value } else { before.value_of(other) })
  }
}

// Whether the scan has yet to show this key.
pub spec fn OverflowMap.is_waiting(self, key: K) -> Bool { @waiting.has(key) }

// Whether the keys that wait are those that did before and are still in the map.
pub spec fn OverflowMap.keeps_scan_of(self, before: OverflowMap<K, V>) -> Bool {
  every key: K {
    @is_waiting(key) == (before.is_waiting(key) and @value_of(key) is not none)
  }
}

// Whether `new_key` has the value that `old_key` had, `old_key` has gone, and every other key has
// what it had before.
pub spec fn OverflowMap.differs_only_by_name(
  self,
  before: OverflowMap<K, V>,
  old_key: K,
  new_key: K,
) -> Bool {
  every key: K {
    if key == old_key {
      @value_of(key) is none
    } else {
      identical(@value_of(key), before.value_of(if key == new_key { old_key } else { key }))
    }
  }
}

// Whether nothing differs but the scan, and what's kept for the claims.
spec fn OverflowMap.has_table_of(self, other: OverflowMap<K, V>) -> Bool {
  identical(self, OverflowMap { ..other, scan: @scan, waiting: @waiting, questions: @questions })
}

// Whether the table is the size that it was, unless the keys outgrew it and it has doubled.
pub spec fn OverflowMap.grew_only_if_full(self, before: OverflowMap<K, V>) -> Bool {
  if @size <= before.capacity() {
    @capacity() == before.capacity()
  } else {
    @capacity() == max(2 * before.capacity(), 12)
  }
}

// How many chunks come before a key's own on its path, or 0 if it isn't in the map.
spec fn OverflowMap.distance_from_home(self, key: K) -> Int { distance_in(@slots, key, @seed) }

spec fn distance_in<K: Key + Hashed + Owned, V: Owned>(
  slots: [Slot<K, V>],
  key: K,
  seed: u64,
) -> Int {
  opaque

  claim result >= 0

  at = slots.find_where(slot => slot.holds(key)) else return 0
  distance_of(hash_of<K>(key, seed), at / 15, slots.size / 15)
}

spec fn OverflowMap.has_no_key_further_than(self, before: OverflowMap<K, V>) -> Bool {
  every key: K { @distance_from_home(key) <= before.distance_from_home(key) }
}

// The same, apart from one key.
spec fn OverflowMap.has_no_other_key_further(self, before: OverflowMap<K, V>, key: K) -> Bool {
  every other: K {
    other == key or @distance_from_home(other) <= before.distance_from_home(other)
  }
}

// Whether the only change is that some keys may be nearer to home.
spec fn OverflowMap.only_moved_keys_home(self, before: OverflowMap<K, V>) -> Bool {
  @has_entries_of(before) and @capacity() == before.capacity() and @has_no_key_further_than(before)
}

// Whether every counter that was at its maximum still is.
internal spec fn OverflowMap.keeps_maxima_of(self, before: OverflowMap<K, V>) -> Bool {
  @directory.keeps_maxima_of(before.directory)
}

// Whether no counter is too high, which is how a recount, a resize and `clear` leave them.
spec fn OverflowMap.is_freshly_counted(self) -> Bool {
  every at, chunk in @directory.chunks {
    chunk.overflow() == min(spilled_past(@directory.residents, at, @directory.chunks.size), 255)
  }
}

// Whether this key had this value and has gone, and nothing else was done but a removal's upkeep.
// That's what `remove`, `remove_any` and a scan's step do to each key that they take.
spec fn OverflowMap.removed(self, before: OverflowMap<K, V>, key: K, value: V) -> Bool {
  identical(before.value_of(key), some(value))
    and @differs_only_at(before, key, none)
    and @size == before.size - 1
    and @capacity() == before.capacity()
    and @has_no_key_further_than(before)
    and @counted_a_removal(before)
}

// Whether this many removals since the last recount are enough to share the cost of another.
spec fn OverflowMap.is_recount_due(self, removals: Int) -> Bool {
  removals >= @size + @directory.chunks.size
}

// Whether a removal was counted and recounted nothing, or else made a recount that was due and
// started the count again. Either way, no counter is too high if a recount was due.
spec fn OverflowMap.counted_a_removal(self, before: OverflowMap<K, V>) -> Bool {
  removals = before.removals_since_recount + 1
  is_due = @is_recount_due(removals)
  is_stale = @directory.has_stale_counter
  did_recount = is_due and @removals_since_recount == 0 and not is_stale
  did_only_count = @removals_since_recount == removals
    and @keeps_maxima_of(before)
    and if is_stale { not is_due } else { not before.directory.has_stale_counter }

  (did_recount or did_only_count) and (not is_due or @is_freshly_counted())
}

// Whether each key that has gone was counted and nothing was recounted, or else a recount fell due
// among those removals and started the count again. None is left overdue.
spec fn OverflowMap.counted_removals(self, before: OverflowMap<K, V>) -> Bool {
  gone = before.size - @size
  removals = before.removals_since_recount + gone
  did_recount = @is_recount_due(removals) and 0 <= @removals_since_recount < gone
  did_only_count = @removals_since_recount == removals and @keeps_maxima_of(before)
  is_overdue =
    gone > 0 and @directory.has_stale_counter and @is_recount_due(@removals_since_recount)
  gone >= 0 and (did_recount or did_only_count) and not is_overdue
}

// Whether the count of removals is what it was, unless it started again with true counters.
internal spec fn OverflowMap.counted_no_removal(self, before: OverflowMap<K, V>) -> Bool {
  @removals_since_recount == before.removals_since_recount
    or (@removals_since_recount == 0 and not @directory.has_stale_counter)
}

spec fn value_in<K: Key + Owned, V: Owned>(slots: [Slot<K, V>], key: K) -> V? {
  opaque

  at = try slots.find_where(slot => slot.holds(key))
  slots[at].entry?.value
}

spec fn Slot.holds<K: Key + Owned, V: Owned>(self, key: K) -> Bool {
  @entry is some(entry) and entry.key == key
}

spec fn has_no_key_twice<K: Key + Owned, V: Owned>(slots: [Slot<K, V>]) -> Bool {
  every at, slot in slots {
    every other in 0..slots.size {
      if slot.entry is some(entry) and slots[other].holds(entry.key) { other == at }
    }
  }
}

spec fn key_count<K: Owned, V: Owned>(slots: [Slot<K, V>]) -> Int {
  slots.count(slot => slot.entry is not none)
}

// The directory has each entry's hash for its slot, and nothing for an empty slot.
spec fn match_residents<K: Hashed + Owned, V: Owned>(
  slots: [Slot<K, V>],
  residents: [Resident?],
  seed: u64,
) -> Bool {
  slots.size == residents.size and every at, slot in slots {
    if slot.entry is some(entry) {
      residents[at] is some(resident) and resident.hash == hash_of<K>(entry.key, seed)
    } else {
      residents[at] is none
    }
  }
}

// The scan marks just the slots of these keys, and its count is theirs.
spec fn are_marked<K: Key + Owned, V: Owned>(
  slots: [Slot<K, V>],
  marks: Scan,
  keys: SpecSet<K>,
) -> Bool {
  marks.is_valid(slots.size / 15) and marks.size == keys.size() and every at, slot in slots {
    marks.includes(at) == (slot.entry is some(entry) and keys.has(entry.key))
  }
}

spec fn keys_in<K: Key + Owned, V: Owned>(slots: [Slot<K, V>]) -> SpecSet<K> {
  claim every key: K { result.has(key) == slots.any(slot => slot.holds(key)) }
  claim if has_no_key_twice(slots) { result.size() == key_count(slots) }

  last = slots.last() else return SpecSet<K>()
  others = keys_in(slots[..slots.size - 1])
  if last.entry is some(entry) { others.with_key(entry.key) } else { others }
}

// How far the key in a slot is from its home, or 0 if the slot is empty.
spec fn OverflowMap.distance_at(self, at: Int) -> Int {
  if @slots.get(at) is some(slot) and slot.entry is some(entry) {
    @distance_from_home(entry.key)
  } else {
    0
  }
}

// How many keys are this far from their homes.
spec fn OverflowMap.keys_at(self, distance: Int) -> Int {
  range_list(0, @slots.size).count(at => {
    @slots.get(at)?.entry is not none and @distance_at(at) == distance
  })
}

// Whether a list has each key once, with its value.
pub spec fn OverflowMap.is_listed_in(self, entries: [(K, V)]) -> Bool {
  entries.size == @size
    and (every (key, value) in entries { identical(@value_of(key), some(value)) })
    and every key: K {
      @value_of(key) is none or entries.any(entry => entry.0 == key)
    }
}

// The keys and values that a loop has yet to visit.
pub spec fn Entries.remaining(self) -> List<(K, V)> {
  entries_in(@run) + entries_in_pass(@chunks_left, @pass) + entries_from_pass(@slots, @next_pass)
}

// The entries that one pass finds in these chunks.
spec fn entries_in_pass<K: Owned, V: Owned>(slots: [Slot<K, V>], pass: Pass) -> List<(K, V)> {
  if slots.size < 15 { return [] }
  entries_in(slots[pass.first..pass.end]) + entries_in_pass(slots[15..], pass)
}

// The entries that this pass and the later ones find.
spec fn entries_from_pass<K: Owned, V: Owned>(slots: [Slot<K, V>], number: Int) -> List<(K, V)> {
  decreases passes.size - number

  pass = passes.get(number) else return []
  entries_in_pass(slots, pass) + entries_from_pass(slots, number + 1)
}

spec fn entries_in<K: Owned, V: Owned>(slots: [Slot<K, V>]) -> List<(K, V)> {
  first = slots.first() else return []
  if first.entry is some(entry) {
    [(entry.key, entry.value)] + entries_in(slots[1..])
  } else {
    entries_in(slots[1..])
  }
}

// One call of a test such as `keep`: the value that it was shown, the one that it left, and its
// answer.
spec data Question<K: Owned, V: Owned> { key: K, shown: V, left: V, is_kept: Bool }

spec fn Question.outcome(self) -> V? {
  if @is_kept { @left } else { none }
}

spec fn Question.changes_nothing(self) -> Bool { @is_kept and identical(@left, @shown) }

// Whether each question showed a different waiting key with its value, that key now waits no more
// and has what `keep` chose, and every other key is as it was.
spec fn OverflowMap.obeyed(self, before: OverflowMap<K, V>, questions: [Question<K, V>]) -> Bool {
  @keys_waiting() == before.keys_waiting() - questions.size
    and (every at, question in questions {
      before.is_waiting(question.key)
        and identical(before.value_of(question.key), some(question.shown))
        and not @is_waiting(question.key)
        and identical(@value_of(question.key), question.outcome())
        and every earlier in 0..at { questions[earlier].key != question.key }
    })
    and every key: K {
      questions.any(question => question.key == key)
        or (@is_waiting(key) == before.is_waiting(key)
          and identical(@value_of(key), before.value_of(key)))
    }
}

// The same, for just one question.
spec fn OverflowMap.obeyed_one(self, before: OverflowMap<K, V>, question: Question<K, V>) -> Bool {
  before.is_waiting(question.key)
    and identical(before.value_of(question.key), some(question.shown))
    and @differs_only_at(before, question.key, question.outcome())
    and @size == before.size - Int(not question.is_kept)
    and every key: K {
      @is_waiting(key) == (before.is_waiting(key) and key != question.key)
    }
}

// Whether there's one question for each key, and it showed that key's value.
spec fn OverflowMap.is_covered_by(self, questions: [Question<K, V>]) -> Bool {
  questions.size == @size
    and (every question in questions { identical(@value_of(question.key), some(question.shown)) })
    and every key: K {
      @value_of(key) is none or questions.any(question => question.key == key)
    }
}
