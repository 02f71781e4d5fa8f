// How `retain` shows each key to `keep`. A scan's steps call `keep` by way of `ask` too.
part of overflow_map

// Takes out the keys that `keep` turns down, and leaves the upkeep to the caller.
inline fn OverflowMap.sift(edit self, keep: fn(K, edit V) -> Bool) {
  @questions = proof_only([])

  // No key may move during this loop, or `keep` could miss it or see it twice.
  for chunk in 0..@directory.chunks.size {
    invariant if (old self).is_valid() {
      @is_valid() and has_no_new_key(@slots, old @slots) and @seed == old @seed
    }

    invariant if (old self).is_valid() { @keeps_scan_of(old self) and @scan.size <= old @scan.size }
    invariant if (old self).is_valid() { are_sifted(@slots, old @slots, @questions, chunk * 15) }

    for lane in 0..slots_per_chunk {
      invariant if (old self).is_valid() {
        @is_valid() and has_no_new_key(@slots, old @slots) and @seed == old @seed
      }

      invariant if (old self).is_valid() {
        @keeps_scan_of(old self) and @scan.size <= old @scan.size
      }

      invariant if (old self).is_valid() {
        are_sifted(@slots, old @slots, @questions, chunk * 15 + lane)
      }

      edit entry = @slots[slot_of(chunk, lane)].entry else continue
      if ask(keep, entry.key, edit entry.value, edit @questions) { continue }
      _ = @take_entry_at(chunk, lane)
    }
  }
}

// Calls `keep`, and tells the proofs about the call.
inline fn ask<K: Owned, V: Owned>(
  keep: fn(K, edit V) -> Bool,
  key: K,
  edit value: V,
  edit questions: ProofOnly<List<Question<K, V>>>,
) -> Bool {
  spec shown = value
  is_kept = keep(key, edit value)
  questions = proof_only(questions + [Question { key, shown, left: value, is_kept }])
  is_kept
}
