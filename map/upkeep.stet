// The work that keeps lookups short while keys come and go. A sweep brings one chunk's guests
// nearer to home, and a recount corrects the saturated counters that may be too high.
part of overflow_map

// One removal in this many brings the next chunk's guests nearer to home. In a full table under
// turnover, a miss then reads about 1.5 chunks. It reads 1.3 at 1, 1.7 at 8, and 3.5 with no
// sweeps.
const removals_per_sweep = 4

// Only a removal makes room or leaves a counter stale, so each one does a share of the upkeep. A
// rename counts as one, since it takes a key off its path.
inline fn OverflowMap.maintain(edit self) {
  spec is_due = (old self).is_recount_due(old @removals_since_recount + 1)

  claim if (old self).is_valid() { @is_valid() and @only_moved_keys_home(old self) }
  claim if (old self).is_valid() {
    if is_due { @is_freshly_counted() } else { @keeps_maxima_of(old self) }
  }

  claim if (old self).is_valid() { @counted_a_removal(old self) }

  @removals_since_recount += 1
  if @removals_since_recount % removals_per_sweep == 0 and @drift() > 0 {
    @send_guests_home(@next_to_sweep)
    @next_to_sweep = (@next_to_sweep + 1) & (@directory.chunks.size - 1)
  }

  // A recount reads the whole table, so it waits for enough removals to share the cost.
  if @directory.has_stale_counter and @removals_since_recount >= @size + @directory.chunks.size {
    @recount()
  }
}

fn OverflowMap.send_guests_home(edit self, chunk: Size) {
  spec was_valid = (old self).is_valid()

  claim if was_valid {
    @is_valid() and @only_moved_keys_home(old self) and @keeps_maxima_of(old self)
  }

  claim if old @directory.has_stale_counter { @directory.has_stale_counter }

  @prefetch_guests_after(chunk)
  for lane in @directory.chunks[chunk].guests() {
    invariant if old @directory.has_stale_counter { @directory.has_stale_counter }
    invariant if was_valid {
      @is_valid() and @only_moved_keys_home(old self) and @keeps_maxima_of(old self)
    }

    decreases _rest.mask()

    slot = slot_of(chunk, lane)
    spot = @directory.move_homeward(chunk, lane, hash_in(@slots, slot, @seed)) else continue
    proof if was_valid { moving_an_entry(@slots, slot, spot.slot()) }

    // The prover can find this by itself, but only just within its limit.
    proof if was_valid { moving_nearer(@slots, slot, spot.slot(), @seed) }
    @slots.swap(slot, spot.slot())
    @scan.move(slot, spot.slot())
  }
}

fn OverflowMap.recount(edit self) {
  claim if (old self).is_valid() {
    @is_valid() and @only_moved_keys_home(old self) and @is_freshly_counted()
  }

  claim @removals_since_recount == 0 and not @directory.has_stale_counter

  @directory.recount(slot => hash_in(@slots, slot, @seed))
  @removals_since_recount = 0
}
