// Decides which slot each key is in. It sees only hashes, and the map keeps the entries themselves.
//
// A hash gives a path that visits every chunk once, starting at the key's home. A key goes in the
// first chunk on its path that has room, and is counted by each chunk that it passes.
import splitmix
import ./chunk { Chunk, Lane, Tag, guest_bit, slots_per_chunk }

pub type Directory {
  pub readonly chunks: List<Chunk>,
  // The sum of the keys' distances from home.
  pub readonly drift: Size = 0,
  // Whether a key has left from beyond a saturated counter, which may now be too high.
  pub readonly has_stale_counter: Bool = false,
}

// Where a key is. `distance` is the number of chunks before this one on its path.
pub data Spot { chunk: Size, lane: Lane, distance: Size }

pub fn Spot.slot(self) -> Int { slot_of(@chunk, @lane) }

pub fn slot_of(chunk: Size, lane: Lane) -> Int { chunk * slots_per_chunk + lane }

pub fn Directory.new(chunk_count: Size) -> Directory {
  require chunk_count == 0 or chunk_count.is_power_of_two()

  Directory { chunks: List.filled(chunk_count, Chunk.new()) }
}

// Returns the first spot on the path of `hash` whose tag fits and whose slot passes `holds_key`.
pub inline fn Directory.find(self, hash: u64, holds_key: fn(Int) -> Bool) -> Spot? {
  // Every counter can be above 0 at once, so the end of the path has to stop a search too.
  for distance in 0..@chunks.size {
    chunk = chunk_on_path(hash, distance, @chunks.size)
    for lane in @chunks[chunk].tagged(tag_of(hash, distance)) {
      spot = Spot { chunk, lane, distance }
      if holds_key(spot.slot()) { return spot }
    }

    if @chunks[chunk].overflow() == 0 { break }
  }

  none
}

// Gives a new key the nearest vacant slot on its path. There has to be one.
pub inline fn Directory.occupy(edit self, hash: u64) -> Spot {
  for distance in 0..@chunks.size {
    chunk = chunk_on_path(hash, distance, @chunks.size)
    if @chunks[chunk].vacancies().lowest() is some(lane) {
      @chunks[chunk].occupy(lane, tag_of(hash, distance))
      @drift += distance
      return Spot { chunk, lane, distance }
    }

    @chunks[chunk].raise_overflow()
  }

  panic("the table grows before all of its slots are in use")
}

// Frees a key's slot, and retraces its path to lower the counters that it raised.
pub inline fn Directory.vacate(edit self, hash: u64, spot: Spot) {
  @chunks[spot.chunk].vacate(spot.lane)
  @retrace(hash, 0, spot.distance)
}

// Moves a guest to the nearest vacant slot on its path, if that's nearer to home. Returns the new
// spot, to which the caller has to move the entry.
pub inline fn Directory.move_homeward(edit self, chunk: Size, lane: Lane, hash: u64) -> Spot? {
  old_distance = @distance_to(chunk, hash)
  for distance in 0..old_distance {
    nearer = chunk_on_path(hash, distance, @chunks.size)
    vacancy = @chunks[nearer].vacancies().lowest() else continue
    @chunks[nearer].occupy(vacancy, tag_of(hash, distance))
    @chunks[chunk].vacate(lane)
    @retrace(hash, distance, old_distance)
    return Spot { chunk: nearer, lane: vacancy, distance }
  }

  none
}

// Stops counting a key in the part of its path from `start` up to `end`.
inline fn Directory.retrace(edit self, hash: u64, start: Size, end: Size) {
  for distance in start..end {
    edit passed = @chunks[chunk_on_path(hash, distance, @chunks.size)]
    if passed.is_saturated() { @has_stale_counter = true }
    passed.lower_overflow()
  }

  @drift -= end - start
}

// Works out every counter afresh. `hash_at` returns the hash of the key in a slot.
pub fn Directory.recount(edit self, hash_at: fn(Int) -> u64) {
  for edit chunk in @chunks { chunk.reset_overflow() }

  // A key that's at home passed no chunk, so only the guests have to be hashed.
  for chunk in 0..@chunks.size {
    for lane in @chunks[chunk].guests() {
      hash = hash_at(slot_of(chunk, lane))
      for distance in 0..@distance_to(chunk, hash) {
        @chunks[chunk_on_path(hash, distance, @chunks.size)].raise_overflow()
      }
    }
  }

  @has_stale_counter = false
}

// Returns how many chunks `find` reads for a key that isn't there.
pub fn Directory.miss_length(self, hash: u64) -> Size {
  for distance in 0..@chunks.size {
    if @chunks[chunk_on_path(hash, distance, @chunks.size)].overflow() == 0 { return distance + 1 }
  }

  @chunks.size
}

// Returns the mean `miss_length` of a sample of paths, which has one that starts at each chunk.
pub fn Directory.mean_miss_length(self) -> F64 {
  if @chunks.is_empty() { return 0.0 }
  home_bits = u64(@chunks.size - 1)
  var total = 0
  for home in 0..@chunks.size {
    total += @miss_length((splitmix.mix(u64(home)) & ~home_bits) | u64(home))
  }

  F64(total) / F64(@chunks.size)
}

pub inline fn Directory.distance_to(self, chunk: Size, hash: u64) -> Size {
  for distance in 0..@chunks.size {
    if chunk_on_path(hash, distance, @chunks.size) == chunk { return distance }
  }

  panic("a path visits every chunk")
}

// An odd stride reaches all of a power of two of chunks before it repeats one. It comes from other
// bits than the home does, so keys that spill from one chunk don't crowd into the same next one.
inline fn chunk_on_path(hash: u64, distance: Size, chunk_count: Size) -> Size {
  require chunk_count > 0

  stride = (hash >> 25) | 1
  Int((hash +% u64(distance) *% stride) & u64(chunk_count - 1))
}

inline fn tag_of(hash: u64, distance: Size) -> Tag {
  tag = max(u8(hash >> 57), 1)
  if distance == 0 { tag } else { tag | guest_bit }
}
