// How an entry leaves the table. Its caller then does the upkeep, by `maintain` or `tidy`.
part of overflow_map

// Takes out the entry that a lookup of this hash found.
inline fn OverflowMap.take_entry(edit self, hash: u64, spot: Spot) -> Entry<K, V> {
  spec is_there = (old self).is_valid() and (old @directory).has_key_at(spot, hash)

  claim if is_there { @is_valid() and @emptied_slot(old self, spot.slot(), result) }
  claim if old @directory.has_stale_counter { @directory.has_stale_counter }

  @directory.vacate(hash, spot)
  @end_wait(spot.slot())
  @size -= 1
  @slots[spot.slot()].entry.take() else panic("a slot with a tag has an entry")
}

// Like `take_entry`, for a caller that came to the entry by its slot and not by a lookup.
inline fn OverflowMap.take_entry_at(edit self, chunk: Size, lane: Lane) -> Entry<K, V> {
  claim if (old self).is_valid() {
    @is_valid() and @emptied_slot(old self, slot_of(chunk, lane), result)
  }

  claim if old @directory.has_stale_counter { @directory.has_stale_counter }

  hash = hash_in(@slots, slot_of(chunk, lane), @seed)
  distance = distance_to(chunk, hash, @directory.chunks.size)
  @take_entry(hash, Spot { chunk, lane, distance })
}

// Whether this entry was in this slot, and has now left both the table and the scan.
spec fn OverflowMap.emptied_slot(
  self,
  before: OverflowMap<K, V>,
  slot: Int,
  entry: Entry<K, V>,
) -> Bool {
  0 <= slot < before.slots.size
    and identical(some(entry), before.slots[slot].entry)
    and identical(@slots, before.slots.with_item_at(slot, Slot {}))
    and @differs_only_at(before, entry.key, none)
    and @size == before.size - 1
    and @keeps_maxima_of(before)
    and @has_no_key_further_than(before)
    and identical(@waiting, before.waiting.without(entry.key))
    and @scan.size == before.scan.size - Int(before.is_waiting(entry.key))
}
