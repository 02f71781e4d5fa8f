// Decides which slot each key is in. It sees only hashes, and the map keeps the entries themselves.
//
// A hash gives a path that visits every chunk once, starting at the key's home. A key goes in the
// first chunk on its path that has room, and is counted by each chunk that it passes.
part proofs/directory

import splitmix
import ./chunk { Chunk, Lane, Lanes, Tag, guest_bit, slots_per_chunk, vacant }
import ./path { chunk_at, chunk_on_path, distance_of, distance_to, home_of, next_on_path }

// `pick` tries this many slots before it goes by chunks. In a table that has just doubled, they're
// all vacant once in 3,500 calls.
const slots_to_try = 16

pub type Directory {
  pub readonly chunks: List<Chunk>,
  // The sum of the keys' distances from home.
  pub readonly drift: Size = 0,
  // Whether a key has left from beyond a saturated counter, which may now be too high.
  pub readonly has_stale_counter: Bool = false,
  // The key in each slot, if there is one. The map's claims tie this to its entries.
  pub readonly residents: ProofOnly<List<Resident?>>,
}

// Where a key is. `distance` is the number of chunks before this one on its path.
pub data Spot { chunk: Size, lane: Lane, distance: Size }

pub fn Spot.slot(self) -> Int { slot_of(@chunk, @lane) }

pub fn slot_of(chunk: Size, lane: Lane) -> Int { chunk * slots_per_chunk + lane }

pub fn Directory.new(chunk_count: Size) -> Directory {
  require chunk_count == 0 or chunk_count.is_power_of_two()
  claim result.is_valid() and result.chunks.size == chunk_count and not result.has_stale_counter
  claim every resident in result.residents { resident is none }

  Directory {
    chunks: List.filled(chunk_count, Chunk.new()),
    residents: proof_only(vacancies(chunk_count * slots_per_chunk)),
  }
}

pub inline fn Directory.home(self, hash: u64) -> Size {
  require not @chunks.is_empty()

  home_of(hash, @chunks.size)
}

// Returns the first spot on the path of `hash` whose tag fits and whose slot passes `holds_key`.
pub inline fn Directory.find(self, hash: u64, holds_key: fn(Int) -> Bool) -> Spot? {
  claim if @is_valid() and result is some(spot) {
    @is_on_path(hash, spot) and @residents[spot.slot()] is not none and holds_key(spot.slot())
  }

  // It never stops before a chunk that holds the key.
  claim every slot in 0..@residents.size {
    if @is_valid() and @has_hash_at(slot, hash) and holds_key(slot) returns true {
      result is not none
    }
  }

  claim terminates

  if @chunks.is_empty() { return none }

  // Most searches end at the first slot that they try, or at a home where no tag fits. Settling
  // those before the loop takes fewer instructions, so more lookups can wait for memory at once.
  var chunk = home_of(hash, @chunks.size)
  var lanes = @chunks[chunk].tagged(home_tag(hash))
  if lanes.next() is some(lane) and holds_key(slot_of(chunk, lane)) {
    return Spot { chunk, lane, distance: 0 }
  }

  if lanes.is_empty() and @chunks[chunk].overflow() == 0 { return none }

  var distance: Size = 0
  loop {
    invariant distance < @chunks.size and chunk < @chunks.size and are_in_use(@chunks[chunk], lanes)
    invariant if @is_valid() { chunk == chunk_at(hash, distance, @chunks.size) }

    decreases @chunks.size - distance

    while lanes.next() is some(lane) {
      invariant are_in_use(@chunks[chunk], lanes)
      invariant every slot in 0..@residents.size {
        if @is_valid() and @has_hash_at(slot, hash) and holds_key(slot) returns true {
          @is_still_ahead(slot, distance, lanes)
        }
      }

      prove if @is_valid() { @residents[slot_of(chunk, lane)] is not none }
      if holds_key(slot_of(chunk, lane)) { return Spot { chunk, lane, distance } }
    }

    // A key that's further on would have been counted here.
    proof nothing_is_beyond_zero(self, hash, distance)

    // Every counter can be above 0 at once, so the end of the path has to stop a search too.
    if @chunks[chunk].overflow() == 0 or distance + 1 >= @chunks.size { return none }
    distance += 1
    chunk = next_on_path(hash, chunk, @chunks.size)
    lanes = @chunks[chunk].tagged(guest_tag(hash))
  }
}

// Gives a new key the nearest vacant slot on its path. There has to be one.
pub inline fn Directory.occupy(edit self, hash: u64) -> Spot {
  spec was_valid = (old self).is_valid()

  claim if was_valid {
    @is_valid()
      and @keeps_maxima_of(old self)
      and @has_stale_counter == old @has_stale_counter
      and @is_on_path(hash, result)
      and (old @residents)[result.slot()] is none
      and @residents == (old @residents).with_item_at(result.slot(), Resident {
        hash,
        distance: result.distance,
      })
  }

  var chunk = home_of(hash, @chunks.size)
  if @chunks[chunk].vacancies().lowest() is some(lane) {
    @chunks[chunk].occupy(lane, home_tag(hash))
    @record(chunk, lane, proof_only(Resident { hash, distance: 0 }))
    return Spot { chunk, lane, distance: 0 }
  }

  for distance in 1..@chunks.size {
    invariant have_same_tags(@chunks, old @chunks) and @residents == old @residents
    invariant if was_valid {
      chunk == chunk_at(hash, distance - 1, @chunks.size)
        and are_raised(@chunks, old @chunks, hash, distance - 1)
    }

    @chunks[chunk].raise_overflow()
    chunk = next_on_path(hash, chunk, @chunks.size)
    lane = @chunks[chunk].vacancies().lowest() else continue
    @chunks[chunk].occupy(lane, guest_tag(hash))
    @drift += distance
    @record(chunk, lane, proof_only(Resident { hash, distance }))
    return Spot { chunk, lane, distance }
  }

  panic("the table grows before all of its slots are in use")
}

// Frees a key's slot, and retraces its path to lower the counters that it raised.
pub inline fn Directory.vacate(edit self, hash: u64, spot: Spot) {
  claim if (old self).is_valid() and (old self).has_key_at(spot, hash) {
    @is_valid()
      and @keeps_maxima_of(old self)
      and @residents == (old @residents).with_item_at(spot.slot(), none)
  }

  claim if old @has_stale_counter { @has_stale_counter }

  @chunks[spot.chunk].vacate(spot.lane)
  @record(spot.chunk, spot.lane, proof_only(none))
  if spot.distance > 0 {
    retrace(edit @chunks, edit @has_stale_counter, hash, 0, spot.distance)
    @drift -= spot.distance
  }
}

// Moves a guest to the nearest vacant slot on its path, if that's nearer to home. Returns the new
// spot, to which the caller has to move the entry.
pub inline fn Directory.move_homeward(edit self, chunk: Size, lane: Lane, hash: u64) -> Spot? {
  spec slot = slot_of(chunk, lane)

  claim if result is none { identical(self, old self) }
  claim if old @has_stale_counter { @has_stale_counter }
  claim if (old self).is_valid() and (old self).has_hash_at(slot, hash) and result is some(spot) {
    @is_valid()
      and @keeps_maxima_of(old self)
      and @is_on_path(hash, spot)
      and spot.distance < distance_of(hash, chunk, @chunks.size)
      and (old @residents)[spot.slot()] is none
      and @residents
        == (old @residents)
          .with_item_at(spot.slot(), Resident { hash, distance: spot.distance })
          .with_item_at(slot, none)
  }

  old_distance = distance_to(chunk, hash, @chunks.size)
  for distance in 0..old_distance {
    nearer = chunk_on_path(hash, distance, @chunks.size)
    vacancy = @chunks[nearer].vacancies().lowest() else continue
    @chunks[nearer].occupy(vacancy, if distance == 0 { home_tag(hash) } else { guest_tag(hash) })
    @record(nearer, vacancy, proof_only(Resident { hash, distance }))
    @chunks[chunk].vacate(lane)
    @record(chunk, lane, proof_only(none))
    retrace(edit @chunks, edit @has_stale_counter, hash, distance, old_distance)
    @drift -= old_distance - distance
    return Spot { chunk: nearer, lane: vacancy, distance }
  }

  none
}

// Stops counting a key in the part of its path from `start` up to `end`.
inline fn retrace(edit chunks: [Chunk], edit is_stale: Bool, hash: u64, start: Size, end: Size) {
  spec is_on_path = (old chunks).size.is_power_of_two() and start <= end < (old chunks).size

  claim have_same_tags(chunks, old chunks) and (is_stale or not old is_stale)
  claim if is_on_path { are_lowered(chunks, old chunks, hash, start, end, is_stale) }

  for distance in start..end {
    edit passed = chunks[chunk_on_path(hash, distance, chunks.size)]
    if passed.is_saturated() { is_stale = true }
    passed.lower_overflow()
  }
}

// Tells the proofs which key is in a slot. It compiles to nothing.
inline fn Directory.record(edit self, chunk: Size, lane: Lane, resident: ProofOnly<Resident?>) {
  spec slot = slot_of(chunk, lane)
  @residents = proof_only(
    if slot < @residents.size { @residents.with_item_at(slot, resident) } else { @residents }
  )
}

// Works out every counter afresh. `hash_at` returns the hash of the key in a slot.
pub fn Directory.recount(edit self, hash_at: fn(Int) -> u64) {
  spec is_in_step = (old self).is_valid() and every slot, resident in old @residents {
    if resident is some(key) { hash_at(slot) == key.hash }
  }

  claim @chunks.size == old @chunks.size and @residents == old @residents and not @has_stale_counter
  claim if is_in_step { @is_valid() }

  for done, edit chunk in @chunks {
    invariant have_same_tags(@chunks, old @chunks)
    invariant every at in 0..done { @chunks[at].overflow() == 0 }

    chunk.reset_overflow()
  }

  // A key that's at home passed no chunk, so only the guests have to be hashed.
  for chunk in 0..@chunks.size {
    invariant have_same_tags(@chunks, old @chunks)
    invariant if is_in_step { are_counted(@chunks, @residents, chunk * 15) }

    spec var counted = chunk * 15
    for lane in @chunks[chunk].guests() {
      invariant have_same_tags(@chunks, old @chunks)
      invariant if is_in_step {
        are_counted(@chunks, @residents, counted)
          and are_guests_from(_rest, @residents, chunk, counted)
      }

      decreases _rest.mask()

      proof if is_in_step {
        only_guests_count(@chunks, @residents, counted, slot_of(chunk, lane))
      }

      spec before = @chunks
      hash = hash_at(slot_of(chunk, lane))
      for distance in 0..distance_to(chunk, hash, @chunks.size) {
        invariant have_same_tags(@chunks, old @chunks)
        invariant if is_in_step { are_raised(@chunks, before, hash, distance) }

        @chunks[chunk_on_path(hash, distance, @chunks.size)].raise_overflow()
      }

      proof if is_in_step {
        one_more_counts(@chunks, before, @residents, slot_of(chunk, lane), hash)
      }

      spec counted = slot_of(chunk, lane) + 1
    }

    proof if is_in_step {
      only_guests_count(@chunks, @residents, counted, chunk * 15 + 15)
    }
  }

  @has_stale_counter = false
}

// Returns the chunk and the lane of a random key, or none if there are no keys. It advances
// `state`.
pub fn Directory.pick(self, edit state: u64) -> (Size, Lane)? {
  claim if @is_valid() {
    if result is some((chunk, lane)) {
      chunk < @chunks.size and @residents[slot_of(chunk, lane)] is not none
    } else {
      every resident in @residents { resident is none }
    }
  }

  if @chunks.is_empty() { return none }

  // Drawing slots gives each key the same chance, so a crowded chunk loses keys sooner. Drawing
  // chunks wouldn't, and some would fill up while others stood empty.
  for _ in 0..slots_to_try {
    bits = splitmix.next(edit state)
    (chunk, lane) = (@home(bits), Int(bits.mul_high(slots_per_chunk)))
    if @chunks[chunk].is_occupied(lane) { return (chunk, lane) }
  }

  // The keys are sparse, so read whole chunks. This follows a random path, since going in the
  // table's order would favor the keys after the longest gaps, and make those gaps longer.
  hash = splitmix.next(edit state)
  for distance in 0..@chunks.size {
    invariant if @is_valid() { has_no_key_before(@residents, hash, distance) }

    chunk = chunk_on_path(hash, distance, @chunks.size)
    var lanes = @chunks[chunk].occupied()
    var picked = lanes.next() else continue

    // A new key gets the lowest vacant lane, so taking that one could spare the rest for good.
    for passed, lane in copy lanes {
      invariant @chunks[chunk].is_occupied(picked) and are_in_use(@chunks[chunk], _rest)
      decreases _rest.mask()

      if splitmix.next(edit state) % u64(passed + 2) == 0 { picked = lane }
    }

    return (chunk, picked)
  }

  none
}

// Returns how many chunks `find` reads for a key that isn't there.
pub fn Directory.miss_length(self, hash: u64) -> Size {
  for distance in 0..@chunks.size {
    if @chunks[chunk_on_path(hash, distance, @chunks.size)].overflow() == 0 { return distance + 1 }
  }

  @chunks.size
}

// Returns the mean `miss_length` of a sample of paths, which has one that starts at each chunk.
pub fn Directory.mean_miss_length(self) -> F64 {
  if @chunks.is_empty() { return 0.0 }
  home_bits = u64(@chunks.size - 1)
  var total = 0
  for home in 0..@chunks.size {
    total += @miss_length((splitmix.mix(u64(home)) & ~home_bits) | u64(home))
  }

  F64(total) / F64(@chunks.size)
}

// A tag has the top seven bits of a hash. The home comes from the lowest, so keys that share a home
// seldom share a tag.
const tag_shift = 64 - 7

inline fn home_tag(hash: u64) -> Tag { u8(hash >> tag_shift) }

// Seven bits of 0 would make this `vacant`, so they're taken as 1.
inline fn guest_tag(hash: u64) -> Tag { max(u8(hash >> tag_shift), 1) | guest_bit }

// The claims above are written in these terms, which are never compiled.

pub spec data Resident { hash: u64, distance: Int }

pub spec fn Directory.is_valid(self) -> Bool {
  (@chunks.is_empty() or @chunks.size.is_power_of_two())
    and are_tagged(@chunks, @residents)
    and @has_true_counters()
    and @drift == @residents.sum(resident => resident?.distance else 0)
}

// A counter is the number of keys that spilled past its chunk, up to its maximum. Only one that's
// at the maximum can be too high, and then it's known to be stale.
spec fn Directory.has_true_counters(self) -> Bool {
  every at, chunk in @chunks {
    chunk.overflow() == min(spilled_past(@residents, at, @chunks.size), 255)
      or (chunk.overflow() == 255 and @has_stale_counter)
  }
}

// Each key is on its path and has the tag that a search looks for. The other slots are vacant.
spec fn are_tagged(chunks: [Chunk], residents: [Resident?]) -> Bool {
  residents.size == chunks.size * 15 and every slot, resident in residents {
    tag = chunks[slot / 15].tag(slot % 15)
    if resident is some(key) {
      0 <= key.distance < chunks.size
        and chunk_at(key.hash, key.distance, chunks.size) == slot / 15
        and tag == if key.distance == 0 { home_tag(key.hash) } else { guest_tag(key.hash) }
    } else {
      tag == vacant
    }
  }
}

// How many keys are further along their paths than this chunk.
pub spec fn spilled_past(residents: [Resident?], chunk: Int, chunk_count: Int) -> Int {
  claim result >= 0

  residents.count(resident => is_beyond(resident, chunk, chunk_count))
}

spec fn is_beyond(resident: Resident?, chunk: Int, chunk_count: Int) -> Bool {
  resident is some(key) and distance_of(key.hash, chunk, chunk_count) < key.distance
}

// Whether every counter that was at its maximum still is.
pub spec fn Directory.keeps_maxima_of(self, before: Directory) -> Bool {
  @chunks.size == before.chunks.size and every at, chunk in before.chunks {
    if chunk.overflow() == 255 { @chunks[at].overflow() == 255 }
  }
}

// Whether this is a spot of the table, on the path of `hash`.
pub spec fn Directory.is_on_path(self, hash: u64, spot: Spot) -> Bool {
  spot.distance < @chunks.size and spot.chunk == chunk_at(hash, spot.distance, @chunks.size)
}

// Whether the key in this slot has this hash.
pub spec fn Directory.has_hash_at(self, slot: Int, hash: u64) -> Bool {
  0 <= slot < @residents.size and @residents[slot] is some(key) and key.hash == hash
}

pub spec fn Directory.has_key_at(self, spot: Spot, hash: u64) -> Bool {
  @is_on_path(hash, spot) and @has_hash_at(spot.slot(), hash)
}
