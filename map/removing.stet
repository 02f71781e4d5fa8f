// How an entry leaves the table. Its caller then does the upkeep, by `maintain` or `tidy`.
part of overflow_map

inline fn OverflowMap.take_entry(edit self, hash: u64, spot: Spot) -> Entry<K, V> {
  spec is_there = (old self).is_valid() and (old @directory).has_key_at(spot, hash)

  claim if is_there {
    @is_valid()
      and identical(some(result), (old @slots)[spot.slot()].entry)
      and identical(@slots, (old @slots).with_item_at(spot.slot(), Slot {}))
      and @differs_only_at(old self, result.key, none)
      and @size == old @size - 1
  }

  claim if is_there {
    @keeps_maxima_of(old self) and @has_no_key_further_than(old self)
  }

  claim if is_there {
    identical(@waiting, (old @waiting).without(result.key)) and @scan.size <= old @scan.size
  }

  claim if old @directory.has_stale_counter { @directory.has_stale_counter }

  @directory.vacate(hash, spot)
  @end_wait(spot.slot())
  @size -= 1
  @slots[spot.slot()].entry.take() else panic("a slot with a tag has an entry")
}

// Like `take_entry`, for a caller that came to the entry by its slot and not by a lookup.
inline fn OverflowMap.take_entry_at(edit self, chunk: Size, lane: Lane) -> Entry<K, V> {
  hash = hash_in(@slots, slot_of(chunk, lane), @seed)
  distance = distance_to(chunk, hash, @directory.chunks.size)
  @take_entry(hash, Spot { chunk, lane, distance })
}
