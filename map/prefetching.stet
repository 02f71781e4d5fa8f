// Hints that have the processor load a large table's entries early. None of them changes an answer.
part of overflow_map

// A smaller table's tags are in the nearest caches, so a prefetch would gain no time on them.
const min_chunks_to_prefetch = 4096

// Starts loading the slots that most likely hold a key, so that they arrive along with their tags.
// A chunk fills from its first slot, so its last few are usually vacant.
inline fn OverflowMap.prefetch_home(self, hash: u64) {
  if @directory.chunks.size < min_chunks_to_prefetch { return }
  first = slot_of(@directory.home(hash), 0)
  slots = @slots[first..first + keys_per_chunk]
  for lane in 0..keys_per_chunk { slots[lane].start.prefetch(0) }
}

// For code that hashes the guests of one chunk after another. A guest's slot has to arrive before
// its key can be asked for, so that's done a step earlier.
inline fn OverflowMap.prefetch_guests_after(self, chunk: Size) {
  count = @directory.chunks.size
  if count < min_chunks_to_prefetch or chunk + 4 >= count { return }
  for lane in @directory.chunks[chunk + 4].guests() {
    decreases _rest.mask()

    @slots[slot_of(chunk + 4, lane)].start.prefetch(0)
  }

  for lane in @directory.chunks[chunk + 2].guests() {
    decreases _rest.mask()

    prefetch_key<K>(@entry_at(slot_of(chunk + 2, lane)).key)
  }
}
