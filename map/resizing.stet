// How the table grows and shrinks.
part of overflow_map

// Returns the fewest chunks that can hold this many keys, which is 0 or a power of two.
fn chunks_for(size: Size) -> Size {
  claim result * keys_per_chunk >= size
  claim if size == 0 {
    result == 0
  } else {
    result.is_power_of_two() and result / 2 * keys_per_chunk < size
  }

  if size == 0 { 0 } else { 1 << u64((size - 1) / keys_per_chunk).bit_width() }
}

// Rearranges the entries where they are, so that growing never holds two tables. Shrinking does at
// its end, since a List can only give memory back by moving.
fn OverflowMap.rebuild(edit self, chunk_count: Size) {
  spec has_room = (old self).is_valid() and chunk_count * keys_per_chunk >= old @size

  claim if has_room {
    @is_valid()
      and @has_entries_of(old self)
      and @directory.chunks.size == chunk_count
      and not @directory.has_stale_counter
  }

  claim @removals_since_recount == 0

  (old_count, new_count) = (@slots.size, chunk_count * slots_per_chunk)
  @directory = Directory.new(chunk_count)
  old_scan = @scan.resize(chunk_count)
  @next_to_sweep = 0
  @removals_since_recount = 0
  add_empty_slots(edit @slots, new_count)

  // What a resize that copied the entries to a second table would have in that table so far.
  spec var table = empty_slots<K, V>(new_count)

  // Most keys go to a new slot, or to one that this loop has already passed. The others are
  // deferred until it ends. Each half of that test is a coin toss, so `&` makes one branch of them.
  var deferred = List<(Int, Entry<K, V>)>()
  for slot in 0..old_count {
    invariant @slots.size == max(old_count, new_count) and table.size == new_count
    invariant every at in slot..old_count { identical(@slots[at], (old @slots)[at]) }
    invariant if has_room {
      @directory.is_valid()
        and not @directory.has_stale_counter
        and match_residents(table, @directory.residents, @seed)
        and is_copy_of(table, (old @slots)[..slot])
    }

    invariant if has_room { are_marked(table, @scan, @waiting) }
    invariant if has_room { will_match(@slots, deferred, table, slot, old_count) }

    @prefetch_key_after(slot)
    proof if has_room { one_more_slot(old @slots, slot) }
    entry = @slots[slot].entry.take() else continue

    target = @directory.occupy(hash_of<K>(entry.key, @seed)).slot()
    proof if has_room { adding_an_entry(table, target, entry) }
    spec table = if has_room { table.with_item_at(target, Slot { entry }) } else { table }
    if old_scan.is_marked(slot) { @scan.mark(target) }
    if (slot < target) & (target < old_count) {
      deferred.push((target, entry))
    } else {
      @slots[target].fill(entry)
    }
  }

  spec all_deferred = deferred
  for done, (target, entry) in take deferred {
    invariant if has_room { will_match_after(@slots, all_deferred, done, table) }

    @slots[target].fill(entry)
  }

  if new_count < old_count {
    @slots.truncate(new_count)
    @slots.shrink_to_fit()
  }

  prove if has_room { identical(@slots, table) }
}

// Lengthens the list to `new_count` if it's shorter, and allocates no more than that.
inline fn add_empty_slots<K: Owned, V: Owned>(edit slots: List<Slot<K, V>>, new_count: Int) {
  old_count = slots.size
  slots.reserve_exact(max(new_count - old_count, 0))
  for count in old_count..new_count {
    invariant identical(slots, old slots + empty_slots<K, V>(count - old_count))

    slots.push(Slot {})
  }
}
