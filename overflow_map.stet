// A hash map that stays fast while keys come and go.
//
// Entries are stored in chunks of 15. Each chunk counts the keys that spilled past it, so a failed
// lookup stops at the first chunk whose counter is 0, and a removal needs no marker.
//
// This file has the calls and their claims. The work behind them is in map/, the words that the
// claims use are in terms.stet, and the lemmas are in proofs/.

pub module

part terms
part map/listing, map/prefetching, map/removing, map/renaming, map/resizing, map/retaining
part map/scanning, map/slots, map/tallying, map/upkeep
part proofs/distances, proofs/listing, proofs/resizing, proofs/retaining, proofs/scanning
part proofs/tallying, proofs/values

import ./chunk { Chunk, Lane, slots_per_chunk }
import ./directory { Directory, Resident, Spot, are_guests_from, is_guest, slot_of, spilled_past }
import ./hashing { hash_of, prefetch_key, same_bytes, same_key }
import ./path { distance_of, distance_to }
import ./scan { Scan }

claim never uses Chunk.reset_overflow except [Directory.recount]
claim never uses Directory.recount except [OverflowMap.recount]

pub trait Hashed = hashing.Hashed

// The table grows when its chunks average this many keys. The spare slots keep paths short.
const keys_per_chunk = 12

pub type OverflowMap<K: Key + Hashed + Owned, V: Owned> {
  directory: Directory,
  slots: List<Slot<K, V>>,
  seed: u64,
  pub readonly size: Size,
  removals_since_recount: Int = 0,
  next_to_sweep: Size = 0,
  // The state of the random numbers by which `remove_any` picks keys.
  pick_state: u64,
  scan: Scan,
  // The keys that wait, whose slots the scan has marked, for the claims. This takes no memory.
  waiting: ProofOnly<SpecSet<K>> = proof_only(SpecSet<K>()),
  // Nor do the calls of `keep` that the latest `retain` or `step_scan` made.
  questions: ProofOnly<List<Question<K, V>>> = proof_only([]),
}
  // The methods that lend a value can't have claims, so proved.stet has the same ones for those.
  claim every pub method except [get, get_or_insert, get_or_insert_by] {
    if (old self).is_valid() { @is_valid() }
  }
  // Only a recount lowers a counter that's at its maximum. A step may go on removing keys after
  // one, so `show_next` claims this for each of its removals.
  claim every pub method except [step_scan, get, get_or_insert, get_or_insert_by] {
    if (old self).is_valid() { @keeps_maxima_of(old self) or @is_freshly_counted() }
  }
  claim every pub method except [reserve, shrink_to_fit, get, get_or_insert, get_or_insert_by] {
    if (old self).is_valid() { @grew_only_if_full(old self) }
  }
  claim every pub method except [
    remove,
    remove_any,
    rename,
    step_scan,
    get,
    get_or_insert,
    get_or_insert_by,
  ] {
    if (old self).is_valid() { @counted_no_removal(old self) }
  }
  // Between steps, a key stops waiting just when it leaves the map, and no key starts to.
  claim every pub method except [
    start_scan,
    step_scan,
    cancel_scan,
    get,
    get_or_insert,
    get_or_insert_by,
  ] {
    if (old self).is_valid() { @keeps_scan_of(old self) }
  }
  claim every pub method except [start_scan, get, get_or_insert, get_or_insert_by] {
    if (old self).is_valid() { @keys_waiting() <= (old self).keys_waiting() }
  }

// A probe length is the number of chunks that a lookup reads. A mean over no lookups is 0.
pub data ProbeLengths {
  // How many keys are at home, how many are one chunk further along their paths, and so on.
  keys_by_distance: List<Size>,
  longest_hit: Size,
  mean_hit: F64,
  // An estimate for keys that aren't in the map, from one trial lookup that starts at each chunk.
  mean_miss: F64,
}

// What `rename` did. `missing` means that the old key isn't in the map, whether or not the new one
// is, and `taken` that both are.
pub type RenameOutcome = renamed | missing | taken

// Returns an empty map, which allocates nothing until it gets a key. The seed decides where keys
// go, which ones `remove_any` takes, and the order in which a scan shows them.
pub fn OverflowMap.new(seed: u64 = 0) -> OverflowMap<K, V> {
  claim result.is_valid() and result.size == 0 and result.capacity() == 0
  claim every key: K { result.value_of(key) is none }
  claim result.keys_waiting() == 0

  OverflowMap {
    directory: Directory.new(0),
    slots: [],
    seed,
    size: 0,
    pick_state: seed,
    // From the seed itself, a scan would draw the same random numbers as `remove_any`.
    scan: Scan.new(~seed),
  }
}

pub fn OverflowMap.is_empty(self) -> Bool { @size == 0 }

// Returns how many keys the map can hold before it has to grow.
pub fn OverflowMap.capacity(self) -> Int {
  claim if @is_valid() { result == @slots.size / 15 * 12 and result >= @size }

  @directory.chunks.size * keys_per_chunk
}

// Returns the value itself, so "if edit map.get(key) is some(value)" can change it in place.
pub inline fn OverflowMap.get(self, key: K) -> edit V? {
  hash = hash_of<K>(key, @seed)
  @prefetch_home(hash)
  spot = try @find(key, hash)
  @entry_at(spot.slot()).value
}

// Like `get`, for a Str. The methods accept one too, but they copy it into a Text.
pub fn get_str<V: Owned>(map: OverflowMap<Text, V>, key: Str) -> edit V? {
  hash = hash_of<Str>(key, map.seed)
  map.prefetch_home(hash)
  spot = try map.directory.find(hash, slot => {
    held = map.entry_at(slot).key
    same_bytes(held.bytes, key.bytes) else (held == key)
  })

  map.entry_at(spot.slot()).value
}

pub inline fn OverflowMap.has(self, key: K) -> Bool {
  claim if @is_valid() { result == (@value_of(key) is not none) }

  @find(key, hash_of<K>(key, @seed)) is not none
}

// Stores a value, and returns the one that the key had before, if any.
pub inline fn OverflowMap.put(edit self, take key: K, take value: V) -> ignorable V? {
  claim if (old self).is_valid() {
    identical(result, (old self).value_of(key))
      and @differs_only_at(old self, key, value)
      and @size == old @size + if result is none { 1 } else { 0 }
  }

  claim if (old self).is_valid() {
    @keeps_maxima_of(old self) or @capacity() > (old self).capacity()
  }

  hash = hash_of<K>(key, @seed)
  @prefetch_home(hash)
  if @find(key, hash) is some(spot) { return replace(edit @entry_at(spot.slot()).value, value) }

  _ = @add(hash, Entry { key, value })
  none
}

// Returns the key's value in place, after storing `value` if the key is new. So
// "counts.get_or_insert(word, 0) += 1" counts a word.
pub fn OverflowMap.get_or_insert<K: Key + Hashed + Owned + Copy, V: Owned>(
  edit self,
  key: K,
  take value: V,
) -> edit V {
  hash = hash_of<K>(key, @seed)
  @prefetch_home(hash)
  spot = @find(key, hash) else @add(hash, Entry { key, value })
  @entry_at(spot.slot()).value
}

// Like `get_or_insert`, but makes the value only if the key is new. If that fails, nothing is
// added.
pub fn OverflowMap.get_or_insert_by<K: Key + Hashed + Owned + Copy, V: Owned, E>(
  edit self,
  key: K,
  make: fn() -> V fails E,
) -> edit V fails E {
  hash = hash_of<K>(key, @seed)
  @prefetch_home(hash)
  spot = @find(key, hash) else @add(hash, Entry { key, value: make() })
  @entry_at(spot.slot()).value
}

// Removes a key and returns its value, or returns none if the key isn't there.
pub inline fn OverflowMap.remove(edit self, key: K) -> ignorable V? {
  claim if (old self).is_valid() { identical(result, (old self).value_of(key)) }
  claim if (old self).is_valid() {
    if result is some(value) { @removed(old self, key, value) } else { identical(self, old self) }
  }

  hash = hash_of<K>(key, @seed)
  @prefetch_home(hash)
  spot = try @find(key, hash)
  entry = @take_entry(hash, spot)
  @maintain()
  entry.value
}

// Removes a key and returns it with its value, or returns none if the map is empty. The key is as
// good as random, though the same seed and calls give the same one. In a nearly empty table,
// finding it may take a pass over the chunks.
pub fn OverflowMap.remove_any(edit self) -> ignorable (K, V)? {
  claim if (old self).is_valid() { (result is none) == (old @size == 0) }
  claim if (old self).is_valid() {
    if result is some((key, value)) {
      @removed(old self, key, value)
    } else {
      identical(self, old self)
    }
  }

  if @is_empty() { return none }
  (chunk, lane) = try @directory.pick(edit @pick_state)
  entry = @take_entry_at(chunk, lane)
  @maintain()
  (entry.key, entry.value)
}

// Gives an entry a new key, unless that key is in use, even by this entry. It keeps its value, and
// the table never grows. A scan that's under way then shows neither the old key nor the new one.
pub fn OverflowMap.rename(edit self, old_key: K, take new_key: K) -> RenameOutcome {
  spec was_valid = (old self).is_valid()

  claim if was_valid {
    (result == :missing) == ((old self).value_of(old_key) is none)
      and (result == :taken) == (result != :missing and (old self).value_of(new_key) is not none)
  }

  claim if result != :renamed { identical(self, old self) }
  claim if was_valid and result == :renamed { @differs_only_by_name(old self, old_key, new_key) }
  claim @size == old @size and @capacity() == (old self).capacity()
  claim if was_valid and result == :renamed {
    @keys_waiting() == (old self).keys_waiting() - Int((old self).is_waiting(old_key))
  }

  // The upkeep is that of `remove`.
  claim if was_valid { @has_no_other_key_further(old self, new_key) }
  claim if was_valid and result == :renamed { @counted_a_removal(old self) }

  (old_hash, new_hash) = (hash_of<K>(old_key, @seed), hash_of<K>(new_key, @seed))
  @prefetch_home(old_hash)
  @prefetch_home(new_hash)
  spot = @find(old_key, old_hash) else return :missing
  if @find(new_key, new_hash) is not none { return :taken }

  @change_key(old_hash, spot, new_hash, new_key)
  prove if was_valid { @is_valid() }
  prove if was_valid { @has_no_other_key_further(old self, old new_key) }
  @maintain()
  :renamed
}

// Lets `keep` change each value, and removes the keys for which it returns false. It ends by
// tidying.
pub fn OverflowMap.retain(edit self, keep: fn(K, edit V) -> Bool) {
  claim if (old self).is_valid() {
    @capacity() == (old self).capacity()
      and @is_freshly_counted()
      and @has_no_key_further_than(old self)
      and every key: K {
        @value_of(key) is none or (old self).value_of(key) is not none
      }
  }

  // `keep` sees each key once, with its value. A key that it accepts has the value that it left.
  claim if (old self).is_valid() {
    (old self).is_covered_by(@questions)
      and every question in @questions { identical(@value_of(question.key), question.outcome()) }
  }

  @sift(keep)

  // This makes the proof several times as quick.
  prove if (old self).is_valid() {
    @has_no_key_further_than(old self) and (old self).is_covered_by(@questions)
  }

  @tidy()
}

// Starts a scan, in place of any other. Every key that's now in the map waits until `step_scan`
// shows it or it's removed or renamed, whatever else comes in between. No other key waits.
pub fn OverflowMap.start_scan(edit self) {
  claim @has_table_of(old self) and @keys_waiting() == @size
  claim if (old self).is_valid() {
    every key: K { @is_waiting(key) == (@value_of(key) is not none) }
  }

  @scan.start(@directory.chunks, @size)
  @waiting = proof_only(keys_in(@slots))
}

// Shows `keep` this many waiting keys, or all of them if there are fewer, in a random order. As in
// `retain`, it may change each value, and the keys for which it returns false are removed.
pub fn OverflowMap.step_scan(edit self, limit: Size, keep: fn(K, edit V) -> Bool) {
  spec was_valid = (old self).is_valid()

  claim if was_valid {
    @questions.size == min(limit, (old self).keys_waiting()) and @obeyed(old self, @questions)
  }

  claim if was_valid { @counted_removals(old self) }
  claim if was_valid {
    @capacity() == (old self).capacity() and @has_no_key_further_than(old self)
  }

  claim if was_valid and @questions.all(question => question.changes_nothing()) {
    @has_table_of(old self)
  }

  claim if limit == 0 or (old self).keys_waiting() == 0 {
    identical(self, OverflowMap { ..old self, questions: @questions })
  }

  @questions = proof_only([])
  for done in 0..min(limit, @keys_waiting()) {
    invariant if was_valid { @is_valid() and @questions.size == done }
    invariant if was_valid { @obeyed(old self, @questions) }
    invariant if was_valid { @counted_removals(old self) }
    invariant if was_valid {
      @capacity() == (old self).capacity() and @has_no_key_further_than(old self)
    }

    invariant if was_valid and @questions.all(question => question.changes_nothing()) {
      @has_table_of(old self)
    }

    invariant if done == 0 {
      identical(self, OverflowMap { ..old self, questions: @questions })
    }

    @show_next(keep)
  }
}

// Returns how many keys the scan has yet to show, in constant time. At 0 the scan is over.
pub fn OverflowMap.keys_waiting(self) -> Size {
  claim if @is_valid() {
    result == keys_in(@slots).filter(key => @is_waiting(key)).size()
  } by {
    counting_the_waiting(self)
  }

  @scan.size
}

// Ends the scan, and leaves every entry as it is.
pub fn OverflowMap.cancel_scan(edit self) {
  claim @has_table_of(old self) and @keys_waiting() == 0 and every key: K { not @is_waiting(key) }

  @scan.cancel()
  @waiting = proof_only(SpecSet<K>())
}

// Removes every key, and keeps the table's memory.
pub fn OverflowMap.clear(edit self) {
  claim @size == 0 and @is_freshly_counted() and every key: K { @value_of(key) is none }

  for edit slot in @slots { slot.entry = none }
  @directory = Directory.new(@directory.chunks.size)
  @size = 0
  @cancel_scan()
}

// Makes room for `more` keys, so that adding them doesn't grow the table.
pub fn OverflowMap.reserve(edit self, more: Size) {
  claim if (old self).is_valid() { @has_entries_of(old self) and @capacity() >= @size + more }
  claim if old @size + more <= (old self).capacity() { identical(self, old self) }

  if @size + more > @capacity() { @rebuild(chunks_for(@size + more)) }
}

// Moves to the smallest table that holds the keys. Nothing else makes a table smaller. It needs the
// new table's memory before it gives back the old one's.
pub fn OverflowMap.shrink_to_fit(edit self) {
  claim if (old self).is_valid() {
    @has_entries_of(old self) and @capacity() <= (old self).capacity()
  }

  claim if (old self).is_valid() {
    if @size == 0 { @capacity() == 0 } else { @capacity() == 12 or @capacity() < 2 * @size }
  }

  chunk_count = chunks_for(@size)
  if chunk_count < @directory.chunks.size { @rebuild(chunk_count) }
}

// Does at once the upkeep that removals do bit by bit. Afterward no key has a vacant slot nearer to
// its home, and no counter is too high. It suits a map that's about to be only read.
pub fn OverflowMap.tidy(edit self) {
  claim if (old self).is_valid() { @only_moved_keys_home(old self) and @is_freshly_counted() }

  // A key that moves may leave room for one that this pass has already tried.
  loop {
    invariant if (old self).is_valid() { @is_valid() and @only_moved_keys_home(old self) }
    decreases @drift()

    drift_before = @drift()
    for chunk in 0..@directory.chunks.size {
      invariant if (old self).is_valid() { @is_valid() and @only_moved_keys_home(old self) }

      @send_guests_home(chunk)
    }

    if @drift() >= drift_before { break }
  }

  if @directory.has_stale_counter { @recount() }
}

// Lists the entries in no particular order, as in "for (key, value) in map.entries()".
pub fn OverflowMap.entries(self) -> Entries<K, V> {
  claim if @is_valid() { @is_listed_in(result.remaining()) }

  proof if @is_valid() { listing_the_entries(@slots) }
  proof if @is_valid() { passes_cover_the_slots(@slots) }
  Entries { slots: @slots, next_pass: 1, pass: passes[0], chunks_left: @slots, run: @slots[..0] }
}

// Returns the sum of the keys' distances from home, in chunks. It takes constant time.
pub fn OverflowMap.drift(self) -> Size {
  claim if @is_valid() {
    result == range_list(0, @slots.size).sum(at => @distance_at(at))
  } by {
    drift_adds_up(self)
  }

  @directory.drift
}

// Returns how many chunks a lookup of this key reads, whether or not it's in the map.
pub fn OverflowMap.probe_length(self, key: K) -> Size {
  claim if @is_valid() and @value_of(key) is not none { result == @distance_from_home(key) + 1 }

  hash = hash_of<K>(key, @seed)
  if @find(key, hash) is some(spot) { spot.distance + 1 } else { @directory.miss_length(hash) }
}

// Measures the whole table. It reads every chunk, and hashes the keys that have drifted.
pub fn OverflowMap.probe_lengths(self) -> ProbeLengths {
  claim if @is_valid() {
    (every distance, count in result.keys_by_distance { count == @keys_at(distance) })
      and result.longest_hit == result.keys_by_distance.size
  }

  // Some key is as far out as the longest hit, and none is further.
  claim if @is_valid() {
    (result.longest_hit == 0 or @keys_at(result.longest_hit - 1) > 0)
      and every distance: Size { distance < result.longest_hit or @keys_at(distance) == 0 }
  }

  keys_by_distance = @tally_distances()
  proof if @is_valid() { tally_is_complete(self, keys_by_distance) }

  ProbeLengths {
    longest_hit: keys_by_distance.size,
    keys_by_distance,
    mean_hit: if @is_empty() { 0.0 } else { 1.0 + F64(@drift()) / F64(@size) },
    mean_miss: @directory.mean_miss_length(),
  }
}
