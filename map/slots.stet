// The slots that hold the entries, and how a key is found in them or added. The directory says
// which slot each key is in.
part of overflow_map

type Entry<K: Owned, V: Owned> { key: K, value: V }

// `start` takes no room. Prefetching it loads just one cache line, however large the entry is.
type Slot<K: Owned, V: Owned> { start: [u8; 0] = [], entry: Entry<K, V>? = none }

// An assignment would call a function to drop the old entry, which is slower than this test.
inline fn Slot.fill(edit self, take entry: Entry<K, V>) {
  if replace(edit @entry, entry) is not none { panic("a slot with no tag has no entry") }
}

inline fn OverflowMap.entry_at(self, slot: Int) -> edit Entry<K, V> {
  @slots[slot].entry else panic("a slot with a tag has an entry")
}

inline fn hash_in<K: Key + Hashed + Owned, V: Owned>(
  slots: [Slot<K, V>],
  slot: Int,
  seed: u64,
) -> u64 {
  entry = slots[slot].entry else panic("a slot with a tag has an entry")
  hash_of<K>(entry.key, seed)
}

inline fn OverflowMap.find(self, key: K, hash: u64) -> Spot? {
  claim if @is_valid() and result is some(spot) {
    @directory.is_on_path(hash, spot)
      and @slots[spot.slot()].entry is some(entry)
      and entry.key == key
  }

  claim if @is_valid() and result is none and hash == hash_of<K>(key, @seed) {
    @value_of(key) is none
  }

  proof finding_a_value(@slots, key)
  @directory.find(hash, slot => same_key<K>(@entry_at(slot).key, key))
}

// Stores the entry of a key that isn't in the map, and returns its spot.
inline fn OverflowMap.add(edit self, hash: u64, take entry: Entry<K, V>) -> Spot {
  spec is_new = (old self).is_valid()
    and (old self).value_of((old entry).key) is none
    and hash == hash_of<K>((old entry).key, old @seed)

  claim if is_new {
    @is_valid()
      and @differs_only_at(old self, entry.key, entry.value)
      and @size == old @size + 1
      and result.slot() < @slots.size
      and identical(@slots[result.slot()].entry, some(entry))
  }

  claim if is_new {
    @grew_only_if_full(old self)
      and if @capacity() == (old self).capacity() {
        @keeps_maxima_of(old self)
      } else {
        @is_freshly_counted()
      }
  }

  if @size == @capacity() { @rebuild(chunks_for(@size + 1)) }
  spot = @directory.occupy(hash)
  proof if is_new { adding_an_entry(@slots, spot.slot(), entry) }
  @slots[spot.slot()].fill(entry)
  @size += 1
  spot
}
