// The iterator that `entries` returns, and the order in which it reads the table.
part of overflow_map

// A pass prefetches the slots at its two ends, and this many more inward from each.
const prefetch_reach = 2

// One pass of a listing reads these lanes of every chunk. It's at least as wide as its prefetches
// reach, so they stay between its ends and need no bounds checks.
type Pass { first: Lane, end: Size } where first + prefetch_reach <= end <= slots_per_chunk

// A listing gives a few of each chunk's keys at a time. In the table's order, a caller who added or
// removed keys as they're listed would crowd one end of a table that has the same seed. The last
// lanes go first, since only crowded chunks use them, and the rest are in the order that measured
// best. With more passes, a listing would take over twice as long as it does in one.
const passes: [Pass; 5] = [
  Pass { first: 10, end: 15 },
  Pass { first: 2, end: 4 },
  Pass { first: 4, end: 7 },
  Pass { first: 7, end: 10 },
  Pass { first: 0, end: 2 },
]

// A pass skips too much for the processor to prefetch by itself, so it asks for the chunk this many
// slots on.
const slots_ahead = 64 * slots_per_chunk

// A fixed reach from each end covers any of the passes, which is quicker than counting their lanes.
inline fn Pass.prefetch_ahead<K: Owned, V: Owned>(self, slots: [Slot<K, V>]) {
  if slots.size <= slots_ahead + slots_per_chunk { return }
  for offset in 0..prefetch_reach + 1 {
    slots[slots_ahead + @first + offset].start.prefetch(0)
    slots[slots_ahead + @end - offset].start.prefetch(0)
  }
}

pub type Entries<K: Owned, V: Owned> {
  slots: [Slot<K, V>],
  next_pass: Size,
  pass: Pass,
  // The slots of the chunks that this pass hasn't come to, and what it has left of the one before.
  chunks_left: [Slot<K, V>],
  run: [Slot<K, V>],
}

pub Entries<K, V> is Iterator {
  inline fn next(edit self) -> (read K, read V)? {
    claim if result is some((key, value)) {
      identical((old self).remaining(), [(key, value)] + @remaining())
    } else {
      (old self).remaining().is_empty()
    }

    loop {
      invariant identical(@remaining(), (old self).remaining())

      while not @run.is_empty() {
        run = @run
        @run = run[1..]
        if run[0].entry is some(entry) { return (entry.key, entry.value) }
      }

      slots = @chunks_left
      if slots.size >= slots_per_chunk {
        @pass.prefetch_ahead(slots)
        @run = slots[@pass.first..@pass.end]
        @chunks_left = slots[slots_per_chunk..]
      } else {
        @pass = try passes.get(@next_pass)
        @next_pass += 1
        @chunks_left = @slots
      }
    }
  }
}
