// Hints that have the processor load a large table's entries early. None of them changes an answer.
part of overflow_map

// A smaller table's tags are in the nearest caches, so a prefetch would gain no time on them.
const min_chunks_to_prefetch = 4096

// Starts loading the slots that most likely hold a key, so that they arrive along with their tags.
// A chunk fills from its first slot, so its last few are usually vacant.
inline fn OverflowMap.prefetch_home(self, hash: u64) {
  if @directory.chunks.size < min_chunks_to_prefetch { return }
  first = slot_of(@directory.home(hash), 0)
  slots = @slots[first..first + keys_per_chunk]
  for lane in 0..keys_per_chunk { slots[lane].start.prefetch(0) }
}

// How many chunks ahead a guest's slot and its key are asked for. The slot has to arrive first.
const slot_lead = 4
const key_lead = 2

// For code that hashes the guests of one chunk after another.
inline fn OverflowMap.prefetch_guests_after(self, chunk: Size) {
  count = @directory.chunks.size
  if count < min_chunks_to_prefetch or chunk + slot_lead >= count { return }
  for lane in @directory.chunks[chunk + slot_lead].guests() {
    decreases _rest.mask()

    @slots[slot_of(chunk + slot_lead, lane)].start.prefetch(0)
  }

  for lane in @directory.chunks[chunk + key_lead].guests() {
    decreases _rest.mask()

    prefetch_key<K>(@entry_at(slot_of(chunk + key_lead, lane)).key)
  }
}

// For code that hashes the key of one slot after another.
inline fn OverflowMap.prefetch_key_after(self, slot: Int) {
  if @slots.get(slot + key_lead * slots_per_chunk) is some(ahead) and ahead.entry is some(coming) {
    prefetch_key<K>(coming.key)
  }
}
