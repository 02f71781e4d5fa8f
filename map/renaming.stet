// How an entry moves to the path of a new key, without its value being copied.
part of overflow_map

// Gives the entry at a spot a key that isn't in the map, and leaves the upkeep to the caller.
inline fn OverflowMap.change_key(
  edit self,
  old_hash: u64,
  spot: Spot,
  new_hash: u64,
  take new_key: K,
) {
  // The old slot is freed first, so the entry may stay in it.
  @directory.vacate(old_hash, spot)
  (from, to) = (spot.slot(), @directory.occupy(new_hash).slot())
  @end_wait(from)
  @entry_at(from).key = new_key
  @slots.swap(from, to)
}
