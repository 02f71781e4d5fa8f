// The map with no tags, vectors or prefetching, and a fresh table for each resize. Tests check that
// the real one puts every key in the same slot. The two share only the hash.
import ./hashing { Hashed, hash_of }

pub type PlainMap<K: Key + Hashed + Owned + Copy, V: Owned + Copy> {
  seed: u64,
  slots: List<(K, V)?> = [],
  pub readonly counters: List<Int> = [],
  size: Int = 0,
  has_stale_counter: Bool = false,
  removals_since_recount: Int = 0,
  next_to_sweep: Int = 0,
  // The keys that a scan has yet to show.
  pub readonly waiting: Set<K> = Set(),
}

pub fn PlainMap.new(seed: u64) -> PlainMap<K, V> { PlainMap { seed } }

pub fn PlainMap.entries(self) -> List<(K, V)> { @slots.filter_map(held => held) }

// Returns the entries in the order of a listing.
pub fn PlainMap.listing(self) -> List<(K, V)> {
  var listed = List<(K, V)>()
  for (first, end) in [(10, 15), (2, 4), (4, 7), (7, 10), (0, 2)] {
    for slot, held in @slots {
      if first <= slot % 15 < end and held is some(entry) { listed.push(entry) }
    }
  }

  listed
}

pub fn PlainMap.get(self, key: K) -> V? { @slots[try @slot_of(key)]?.1 }

pub fn PlainMap.put(edit self, key: K, value: V) -> ignorable V? {
  before = @get(key)
  if @slot_of(key) is some(slot) {
    @slots[slot] = (key, value)
  } else {
    @reserve(1)
    @place(key, value)
    @size += 1
  }

  before
}

pub fn PlainMap.remove(edit self, key: K) -> ignorable V? {
  value = try @get(key)
  @vacate(key, try @slot_of(key))
  @count_removal()
  value
}

// Returns the name of the answer.
pub fn PlainMap.rename(edit self, old_key: K, new_key: K) -> Text {
  value = copy (@get(old_key) else return "missing")
  if @get(new_key) is not none { return "taken" }
  @vacate(old_key, @slot_of(old_key) else panic("the key was found"))
  @put(new_key, value)
  @count_removal()
  "renamed"
}

fn PlainMap.count_removal(edit self) {
  @removals_since_recount += 1
  if @removals_since_recount % 4 == 0 and @has_drift() {
    @sweep(@next_to_sweep)
    @next_to_sweep = (@next_to_sweep + 1) % @counters.size
  }

  if @has_stale_counter and @removals_since_recount >= @size + @counters.size { @recount() }
}

pub fn PlainMap.retain(edit self, keep: fn(K, edit V) -> Bool) {
  for slot in 0..@slots.size {
    var (key, value) = @slots[slot] else continue
    if keep(key, edit value) { @slots[slot] = (key, value) } else { @vacate(key, slot) }
  }

  @tidy()
}

pub fn PlainMap.start_scan(edit self) { @waiting = Set.of(@entries().map(entry => entry.0)) }

pub fn PlainMap.cancel_scan(edit self) { @waiting = Set() }

// Does what a step does for one key, and returns the value that it shows. Returns none if that key
// isn't waiting.
pub fn PlainMap.show(edit self, key: K, left: V, is_kept: Bool) -> V? {
  if not @waiting.has(key) { return none }
  @waiting.swap_remove(key)
  if is_kept { @put(key, left) } else { @remove(key) }
}

pub fn PlainMap.tidy(edit self) {
  loop {
    before = @keys_by_slot()
    for chunk in 0..@counters.size { @sweep(chunk) }
    if @keys_by_slot() == before { break }
  }

  if @has_stale_counter { @recount() }
}

pub fn PlainMap.clear(edit self) {
  @empty_table(@counters.size)
  @size = 0
  @waiting = Set()
}

pub fn PlainMap.reserve(edit self, more: Int) {
  if @size + more > 12 * @counters.size { @resize(@size + more) }
}

pub fn PlainMap.shrink_to_fit(edit self) {
  if chunks_for(@size) < @counters.size { @resize(@size) }
}

pub fn PlainMap.probe_length(self, key: K) -> Int {
  if @slot_of(key) is some(slot) { return @distance(key, slot / 15) + 1 }
  for distance in 0..@counters.size {
    if @counters[@chunk_at(key, distance)] == 0 { return distance + 1 }
  }

  @counters.size
}

fn chunks_for(size: Int) -> Int {
  var count = min(size, 1)
  while count * 12 < size { count *= 2 }
  count
}

fn PlainMap.chunk_at(self, key: K, distance: Int) -> Int {
  hash = hash_of<K>(key, @seed)
  count = u64(@counters.size)
  Int((hash % count + u64(distance) * (((hash >> 25) | 1) % count)) % count)
}

fn PlainMap.distance(self, key: K, chunk: Int) -> Int {
  var distance = 0
  while @chunk_at(key, distance) != chunk { distance += 1 }
  distance
}

fn PlainMap.slot_of(self, key: K) -> Int? {
  for distance in 0..@counters.size {
    chunk = @chunk_at(key, distance)
    for slot in chunk * 15..chunk * 15 + 15 {
      if @slots[slot] is some(entry) and entry.0 == key { return slot }
    }

    if @counters[chunk] == 0 { break }
  }

  none
}

fn PlainMap.vacancy(self, chunk: Int) -> Int? {
  lane = try @slots[chunk * 15..chunk * 15 + 15].find_where(held => held is none)
  chunk * 15 + lane
}

// A counter that's saturated can stay above 0 after the last key beyond it has gone.
fn PlainMap.has_drift(self) -> Bool {
  if not @has_stale_counter { return @counters.any(count => count > 0) }
  for slot, held in @slots {
    if held is some(entry) and @chunk_at(entry.0, 0) != slot / 15 { return true }
  }

  false
}

fn PlainMap.keys_by_slot(self) -> List<K?> { @slots.map(held => held?.0) }

fn PlainMap.place(edit self, key: K, value: V) {
  for distance in 0..@counters.size {
    slot = @vacancy(@chunk_at(key, distance)) else continue
    @slots[slot] = (key, value)
    @count(key, distance)
    return
  }
}

fn PlainMap.vacate(edit self, key: K, slot: Int) {
  @uncount(key, 0, @distance(key, slot / 15))
  @slots[slot] = none
  @waiting.swap_remove(key)
  @size -= 1
}

fn PlainMap.count(edit self, key: K, end: Int) {
  for distance in 0..end {
    chunk = @chunk_at(key, distance)
    @counters[chunk] = min(@counters[chunk] + 1, 255)
  }
}

fn PlainMap.uncount(edit self, key: K, start: Int, end: Int) {
  for distance in start..end {
    chunk = @chunk_at(key, distance)
    if @counters[chunk] == 255 { @has_stale_counter = true } else { @counters[chunk] -= 1 }
  }
}

fn PlainMap.sweep(edit self, chunk: Int) {
  for slot in chunk * 15..chunk * 15 + 15 {
    key = copy (@slots[slot]?.0 else continue)
    end = @distance(key, chunk)
    for distance in 0..end {
      @slots.swap(slot, @vacancy(@chunk_at(key, distance)) else continue)
      @uncount(key, distance, end)
      break
    }
  }
}

fn PlainMap.recount(edit self) {
  @counters.fill(0)
  for slot in 0..@slots.size {
    key = copy (@slots[slot]?.0 else continue)
    @count(key, @distance(key, slot / 15))
  }

  @has_stale_counter = false
  @removals_since_recount = 0
}

fn PlainMap.empty_table(edit self, chunk_count: Int) {
  @slots = List.filled(chunk_count * 15, none)
  @counters = List.filled(chunk_count, 0)
  @has_stale_counter = false
}

fn PlainMap.resize(edit self, size: Int) {
  entries = @entries()
  @empty_table(chunks_for(size))
  @removals_since_recount = 0
  @next_to_sweep = 0
  for (key, value) in entries { @place(key, value) }
}
