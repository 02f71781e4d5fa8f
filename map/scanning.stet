// How a scan's step shows a key. scan.stet chooses the slot, and knows nothing of entries.
part of overflow_map

// Gives one waiting key its turn. If that removes it, the claims are those of `remove`.
inline fn OverflowMap.show_next(edit self, keep: fn(K, edit V) -> Bool) {
  spec is_due = (old self).is_valid() and (old self).keys_waiting() > 0

  claim if is_due {
    @is_valid() and @keys_waiting() == (old self).keys_waiting() - 1
  }

  claim if is_due {
    @questions.last() is some(question)
      and identical(@questions, old @questions + [question])
      and @obeyed_one(old self, question)
  }

  claim if is_due and @questions.last() is some(question) and question.changes_nothing() {
    @has_table_of(old self)
  }

  claim if is_due {
    @capacity() == (old self).capacity() and @has_no_key_further_than(old self)
  }

  claim if is_due { @keeps_maxima_of(old self) or @is_freshly_counted() }
  claim if is_due {
    if @size == old @size {
      identical(@directory, old @directory)
        and @removals_since_recount == old @removals_since_recount
    } else {
      @counted_a_removal(old self)
    }
  }

  claim if is_due and @size < old @size {
    old @removals_since_recount + 1 < @size + @directory.chunks.size or @is_freshly_counted()
  }

  proof if is_due { some_slot_is_marked(self) }
  (chunk, lane) = @scan.pick() else return
  edit entry = @entry_at(slot_of(chunk, lane))
  proof if is_due {
    losing_a_mark(old @slots, old @scan, @scan, @unshown, slot_of(chunk, lane), entry.key)
  }

  @unshown = proof_only(@unshown.without(entry.key))
  is_kept = ask(keep, entry.key, edit entry.value, edit @questions)
  proof if is_due {
    writing_a_slot(old @slots, slot_of(chunk, lane), Slot { entry })
  }

  prove if is_due { @is_valid() }
  if is_kept { return }
  _ = @take_entry_at(chunk, lane)
  @maintain()
}
