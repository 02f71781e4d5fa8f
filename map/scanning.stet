// How a step shows a key, and how a key stops waiting. scan.stet marks and picks the slots, and
// knows nothing of their entries.
part of overflow_map

// Gives one waiting key its turn.
inline fn OverflowMap.show_next(edit self, keep: fn(K, edit V) -> Bool) {
  spec can_show = (old self).is_valid() and (old self).keys_waiting() > 0

  claim if can_show {
    @is_valid() and @keys_waiting() == (old self).keys_waiting() - 1
  }

  claim if can_show {
    @questions.last() is some(question)
      and identical(@questions, old @questions + [question])
      and @obeyed_one(old self, question)
  }

  claim if can_show and @questions.last() is some(question) and question.changes_nothing() {
    @has_table_of(old self)
  }

  claim if can_show {
    @capacity() == (old self).capacity() and @has_no_key_further_than(old self)
  }

  claim if can_show { @keeps_maxima_of(old self) or @is_freshly_counted() }
  claim if can_show and @questions.last() is some(question) {
    if question.is_kept {
      identical(@directory, old @directory)
        and @removals_since_recount == old @removals_since_recount
    } else {
      @removed(old self, question.key, question.shown)
    }
  }

  proof if can_show { some_slot_is_marked(self) }
  (chunk, lane) = @scan.pick() else return
  @record_end_of_wait(slot_of(chunk, lane), proof_only(old @scan))
  edit entry = @entry_at(slot_of(chunk, lane))
  is_kept = ask(keep, entry.key, edit entry.value, edit @questions)
  proof if can_show {
    writing_a_slot(old @slots, slot_of(chunk, lane), Slot { entry })
  }

  prove if can_show { @is_valid() }
  if is_kept { return }
  _ = @take_entry_at(chunk, lane)

  // This makes the proof several times as quick.
  prove if can_show and @questions.last() is some(question) { @obeyed_one(old self, question) }
  @maintain()
}

// Stops the key in a slot from waiting, if it does. The key has to be still in the slot.
inline fn OverflowMap.end_wait(edit self, slot: Int) {
  @scan.remove(slot)
  @record_end_of_wait(slot, proof_only(old @scan))
}

// Tells the proofs that a slot has lost any mark that it had `before`. It compiles to nothing.
inline fn OverflowMap.record_end_of_wait(edit self, slot: Int, before: ProofOnly<Scan>) {
  spec leaving = (old @slots).get(slot)?.entry?.key
  spec was_in_step = has_no_key_twice(old @slots) and are_marked(old @slots, before, old @waiting)

  claim if leaving is some(key) { identical(@waiting, (old @waiting).without(key)) }

  // The count only gets to 0 when the last key stops waiting, so ending the scan loses no mark.
  claim if was_in_step and @scan.lost(before, slot) and leaving is not none {
    are_marked(@slots, @scan, @waiting)
  }

  @waiting = proof_only(if leaving is some(key) { @waiting.without(key) } else { @waiting })
}
