// How `retain` shows each key to `keep`. A scan's steps call `keep` by way of `ask` too.
part of overflow_map

// Takes out the keys that `keep` turns down, and leaves the upkeep to the caller.
inline fn OverflowMap.sift(edit self, keep: fn(K, edit V) -> Bool) {
  spec was_valid = (old self).is_valid()

  claim if was_valid {
    @is_valid() and has_no_new_key(@slots, old @slots) and @seed == old @seed
  }

  claim if was_valid { @keeps_scan_of(old self) and @scan.size <= old @scan.size }
  claim if was_valid { are_sifted(@slots, old @slots, @questions, @slots.size) }

  @questions = proof_only([])

  // No key may move during this loop, or `keep` could miss it or see it twice.
  for chunk in 0..@directory.chunks.size {
    invariant if was_valid {
      @is_valid() and has_no_new_key(@slots, old @slots) and @seed == old @seed
    }

    invariant if was_valid { @keeps_scan_of(old self) and @scan.size <= old @scan.size }
    invariant if was_valid { are_sifted(@slots, old @slots, @questions, chunk * 15) }

    for lane in 0..slots_per_chunk {
      invariant if was_valid {
        @is_valid() and has_no_new_key(@slots, old @slots) and @seed == old @seed
      }

      invariant if was_valid { @keeps_scan_of(old self) and @scan.size <= old @scan.size }

      invariant if was_valid {
        are_sifted(@slots, old @slots, @questions, chunk * 15 + lane)
      }

      spec before = @slots
      edit entry = @slots[slot_of(chunk, lane)].entry else continue
      is_kept = ask(keep, entry.key, edit entry.value, edit @questions)

      // Without this step and the next, the prover needs its longest search.
      proof if was_valid { writing_a_slot(before, slot_of(chunk, lane), Slot { entry }) }

      // Whatever `keep` did to the value, the map is still valid.
      prove if was_valid { @is_valid() }
      if is_kept { continue }
      _ = @take_entry_at(chunk, lane)
    }
  }
}

// Calls `keep`, and tells the proofs about the call.
inline fn ask<K: Owned, V: Owned>(
  keep: fn(K, edit V) -> Bool,
  key: K,
  edit value: V,
  edit questions: ProofOnly<List<Question<K, V>>>,
) -> Bool {
  spec shown = value
  is_kept = keep(key, edit value)
  questions = proof_only(questions + [Question { key, shown, left: value, is_kept }])
  is_kept
}
