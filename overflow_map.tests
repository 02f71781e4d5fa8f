import random
import ./plain { PlainMap }
import ./test/support/maps { listed_keys, tenfold_map }

test "it stores, replaces and removes values" {
  var ages = OverflowMap<Text, Int>.new()
  expect ages.get("Ann") is none and ages.remove("Ann") is none and ages.capacity() == 0
  expect ages.put("Ann", 30) is none and ages.put("Ann", 31) == 30
  if edit ages.get("Ann") is some(age) { age += 1 }
  expect ages.has("Ann") and not ages.has("Bob") and ages.size == 1
  expect ages.remove("Ann") == 32 and ages.is_empty()
}

test "a Str finds a Text key" (texts: List<Text>, seed: u64) {
  var counts = OverflowMap<Text, Int>.new(seed)
  words = texts.map(text => text[..])
  for word in words { counts.get_or_insert(word, 0) += 1 }
  for word in words {
    expect get_str(counts, word) == words.count(other => other == word)
  }

  for word in words { counts.remove(word) }
  expect words.all(word => get_str(counts, word) is none and not counts.has(word))
}

data Refused {}

test "a value is made only for a new key, and a failure adds nothing" {
  var lists = OverflowMap<Text, List<Int>>.new()
  lists.get_or_insert_by("a", () => [1]).push(2)
  lists.get_or_insert_by("a", () => panic("the key is there")).push(3)
  expect lists.get_or_insert_by("b", () => fail Refused {}) fails Refused {}
  expect lists.get("a") == [1, 2, 3] and lists.size == 1 and lists.is_sound()
}

// Keys with the same `group` have the same hash, so a test can make as many collide as it likes.
type Clumped { group: Int, id: Int }

Clumped is Hashed {
  fn hash(self, state: u64) -> u64 { Hashed.hash(@group, state) }
}

fn clumped(id: Int, groups: Int) -> Clumped { Clumped { group: id % groups, id } }

// Returns the chunks that a key went past to get to `chunk`. It shares no code with the directory.
fn chunks_passed(hash: u64, chunk: Int, chunk_count: Int) -> List<Int> {
  var passed = List<Int>(), at = Int(hash % u64(chunk_count))
  while at != chunk {
    passed.push(at)
    at = (at + Int((hash >> 25) | 1)) % chunk_count
  }

  passed
}

// Returns what each counter would be if it had no maximum.
fn OverflowMap.true_counts(self) -> List<Int> {
  var counts = List.filled(@directory.chunks.size, 0)
  for at, slot in @slots {
    entry = slot.entry else continue
    for chunk in chunks_passed(hash_of<K>(entry.key, @seed), at / 15, counts.size) {
      counts[chunk] += 1
    }
  }

  counts
}

fn OverflowMap.counters(self) -> List<Int> { @directory.chunks.map(chunk => Int(chunk.overflow())) }

// Whether the counters, the drift, the tags and the size all agree with where the entries are.
fn OverflowMap.is_sound(self) -> Bool {
  counts = @true_counts()
  for chunk, counter in @counters() {
    is_stale = counter == 255 and @directory.has_stale_counter
    if counter != min(counts[chunk], 255) and not is_stale { return false }
  }

  vacancies = @directory.chunks.sum(chunk => chunk.vacancies().count())
  @directory.drift == counts.sum()
    and @size == @slots.count(slot => slot.entry is not none)
    and @size == @slots.size - vacancies
}

// Whether keys have gone past full chunks only, and no counter is too high.
fn OverflowMap.is_tidy(self) -> Bool {
  for chunk, count in @true_counts() {
    if count > 0 and @slots[chunk * 15..chunk * 15 + 15].any(slot => slot.entry is none) {
      return false
    }
  }

  @counters() == @true_counts().map(count => min(count, 255))
}

// Whether the report on hits agrees with where the entries are.
fn OverflowMap.reports_true_hits(self) -> Bool {
  var lengths = List<Int>()
  for at, slot in @slots {
    entry = slot.entry else continue
    lengths.push(chunks_passed(hash_of<K>(entry.key, @seed), at / 15, @slots.size / 15).size + 1)
  }

  longest = lengths.max() else 0
  mean = F64(lengths.sum()) / F64(max(lengths.size, 1))
  probes = @probe_lengths()
  probes.keys_by_distance
      == List.filled_by(longest, distance => lengths.count(length => length == distance + 1))
    and probes.longest_hit == longest
    and (probes.mean_hit - mean).abs() < 1e-12
}

// Returns the keys whose slots the scan has marked.
fn OverflowMap.marked_keys<K: Key + Hashed + Owned + Copy, V: Owned>(self) -> Set<K> {
  var keys = Set<K>()
  for slot in 0..@slots.size {
    if @scan.is_marked(slot) { keys.add(@entry_at(slot).key) }
  }

  keys
}

// A step works on a run of keys, so that a short list of steps can fill chunks and empty them.
type Step =
  | put(first: u8, count: RunSize, value: u8)
  | flip(first: u8, count: RunSize)
  | remove(first: u8, count: RunSize)
  | rename(first: u8, count: RunSize, to: u8)
  | evict(count: RunSize)
  | drop_multiples(of: RunSize)
  | reserve(u8)
  | shrink
  | tidy
  | clear
  | start_scan
  | step_scan(limit: u8, drop_multiples_of: RunSize)
  | cancel_scan

type RunSize = Int where 1 <= it <= 40
type Groups = Int where 1 <= it <= 300

test "it behaves like the built-in Map" (steps: List<Step>, groups: Groups, seed: u64) {
  var map = OverflowMap<Clumped, u8>.new(seed), model = Map<Clumped, u8>()
  var waiting = Set<Clumped>()
  for step in steps {
    match step {
      :put(first, count, value) => for id in Int(first)..Int(first) + count {
        key = clumped(id, groups)
        expect map.put(key, value) == model.put(key, value)
      }
      :flip(first, count) => for id in Int(first)..Int(first) + count {
        map.get_or_insert(clumped(id, groups), 7) ^= 1
        model.get_or_insert(clumped(id, groups), 7) ^= 1
      }
      :remove(first, count) => for id in Int(first)..Int(first) + count {
        key = clumped(id, groups)
        expect map.remove(key) == model.swap_remove(key)
      }
      :rename(first, count, to) => for offset in 0..count {
        (old_key, new_key) = (clumped(first + offset, groups), clumped(to + offset, groups))
        outcome = map.rename(old_key, new_key)
        if not model.has(old_key) {
          expect outcome == :missing
        } else if model.has(new_key) {
          expect outcome == :taken
        } else {
          expect outcome == :renamed
          value = try model.swap_remove(old_key)
          model.put(new_key, value)
          waiting.swap_remove(old_key)
        }
      }
      :evict(count) => for _ in 0..count {
        if map.remove_any() is some((key, value)) {
          expect model.swap_remove(key) == value
        } else {
          expect model.is_empty()
        }
      }
      :drop_multiples(factor) => {
        map.retain((key, edit value) => {
          value +%= 1
          key.id % factor != 0
        })

        model.retain((key, _) => key.id % factor != 0)
        for _, edit value in model { value +%= 1 }
      }
      :reserve(more) => {
        map.reserve(more)
        expect map.capacity() >= model.size + more
      }
      :shrink => {
        map.shrink_to_fit()
        expect map.capacity() >= model.size
        expect map.capacity() <= max(2 * model.size - 1, 12)
      }
      :tidy => {
        map.tidy()
        expect map.is_tidy()
      }
      :clear => {
        map.clear()
        model.clear()
      }
      :start_scan => {
        map.start_scan()
        waiting = Set.of(model.keys())
      }
      :step_scan(limit, factor) => {
        left = max(waiting.size - limit, 0)
        map.step_scan(limit, (key, edit value) => {
          expect waiting.has(key) and model.get(key) == value
          waiting.swap_remove(key)
          value +%= 1
          if key.id % factor == 0 { model.swap_remove(key) } else { model.put(key, value) }
          key.id % factor != 0
        })

        expect waiting.size == left
      }
      :cancel_scan => {
        map.cancel_scan()
        waiting = Set()
      }
    }

    waiting.retain(key => model.has(key))
    expect map.keys_waiting() == waiting.size and map.marked_keys() == waiting
    expect map.size == model.size and map.is_sound() and map.reports_true_hits()
  }

  for id in 0..300 {
    expect map.get(clumped(id, groups)) == model.get(clumped(id, groups))
  }
}

fn keys_below(end: Size) -> List<Int> { List.filled_by(end, key => key) }

// Replaces random keys with new ones. `keys` lists those that are in the map.
fn churn(edit map: OverflowMap<Int, Int>, edit keys: [Int], count: Size) {
  var rng = random.new(1)
  first_new = (keys.max() else 0) + 1
  for key in first_new..first_new + count {
    gone = replace(edit keys[rng.below(keys.size)], key)
    expect map.remove(gone) == 10 * gone
    expect map.put(key, 10 * key) is none
  }
}

// Returns a map of the keys below `size`, all of which have the same path.
fn one_clump(size: Size) -> OverflowMap<Clumped, Int> {
  var map = OverflowMap<Clumped, Int>.new()
  for id in 0..size { map.put(clumped(id, 1), id) }
  map
}

test "it reports the probe lengths of keys that all collide" {
  map = one_clump(32)
  expect map.drift() == 15 + 2 * 2
  expect map.probe_lengths().keys_by_distance == [15, 15, 2] and map.reports_true_hits()
  expect map.probe_length(clumped(99, 1)) == 3
}

test "an empty map has no probes to report" {
  map = OverflowMap<Int, Int>.new()
  expect map.probe_length(1) == 0 and map.drift() == 0
  expect map.probe_lengths()
    == ProbeLengths { keys_by_distance: [], longest_hit: 0, mean_hit: 0.0, mean_miss: 0.0 }
}

test "the estimate for misses is close to what real ones take" {
  var map = tenfold_map(12_288), keys = keys_below(12_288)
  churn(edit map, edit keys, 12_288)
  var total = 0
  for key in 1..=20_000 { total += map.probe_length(-key) }
  expect (map.probe_lengths().mean_miss / (F64(total) / 20_000.0) - 1.0).abs() < 0.05
}

test "retain sees each key once, and recounts a counter that it leaves stale" {
  var map = one_clump(400), seen = List<Int>()
  map.retain((key, edit _) => {
    seen.push(key.id)
    key.id >= 380
  })

  expect seen.sorted() == keys_below(400)
  expect map.probe_lengths().keys_by_distance == [15, 5] and map.counters().sum() == 5
}

unique type Ticket { number: Int }

fn tickets_by_row(count: Size) -> OverflowMap<Text, Ticket> {
  var tickets = OverflowMap<Text, Ticket>.new()
  for number in 0..count { _ = tickets.put("row {number}", Ticket { number }) }
  tickets
}

test "it holds values that can't be copied, under keys of several parts" {
  var tickets = OverflowMap<(Text, u8), Ticket>.new()
  for number in 0..50 { _ = tickets.put(("row {number}", 1), Ticket { number }) }
  expect tickets.remove(("row 7", 1))?.number == 7 and not tickets.has(("row 8", 2))
  (key, ticket) = try tickets.remove_any()
  expect key.0 == "row {ticket.number}" and not tickets.has(key)
}

// Whether the entries come in the same order, the counters are the same and the same keys wait.
fn OverflowMap.agrees_with<K: Key + Hashed + Owned + Copy, V: Owned + Copy + Equal>(
  self,
  plain: PlainMap<K, V>,
) -> Bool {
  var listed = List<(K, V)>()
  for (key, value) in @entries() { listed.push((key, value)) }
  listed == plain.listing()
    and @slots.filter_map(slot => slot.entry.map(entry => (entry.key, entry.value)))
      == plain.entries()
    and @counters() == plain.counters
    and @marked_keys() == plain.waiting
    and @keys_waiting() == plain.waiting.size
}

test "it puts every key where the plain map does" (steps: List<Step>, groups: Groups, seed: u64) {
  var map = OverflowMap<Clumped, u8>.new(seed), plain = PlainMap<Clumped, u8>.new(seed)
  for step in steps {
    match step {
      :put(first, count, value) => for id in Int(first)..Int(first) + count {
        expect map.put(clumped(id, groups), value) == plain.put(clumped(id, groups), value)
      }
      :flip(first, count) => for id in Int(first)..Int(first) + count {
        key = clumped(id, groups)
        map.get_or_insert_by(key, () => 7) ^= 1
        plain.put(key, (plain.get(key) else 7) ^ 1)
      }
      :remove(first, count) => for id in Int(first)..Int(first) + count {
        expect map.remove(clumped(id, groups)) == plain.remove(clumped(id, groups))
      }
      :rename(first, count, to) => for offset in 0..count {
        (old_key, new_key) = (clumped(first + offset, groups), clumped(to + offset, groups))
        expect map.rename(old_key, new_key).name == plain.rename(old_key, new_key)
      }
      // Any key may go, but the rest have to end up as if `remove` had been given that one.
      :evict(count) => for _ in 0..count {
        (key, value) = map.remove_any() else break
        expect plain.remove(key) == value
      }
      :drop_multiples(factor) => {
        map.retain((key, edit _) => key.id % factor != 0)
        plain.retain((key, edit _) => key.id % factor != 0)
      }
      :reserve(more) => {
        map.reserve(more)
        plain.reserve(more)
      }
      :shrink => {
        map.shrink_to_fit()
        plain.shrink_to_fit()
      }
      :tidy => {
        map.tidy()
        plain.tidy()
      }
      :clear => {
        map.clear()
        plain.clear()
      }
      :start_scan => {
        map.start_scan()
        plain.start_scan()
      }
      // Any waiting key may be next, but its removal has to do all that `remove` would.
      :step_scan(limit, factor) => map.step_scan(limit, (key, edit value) => {
        is_kept = key.id % factor != 0
        expect plain.show(key, value +% 1, is_kept) == value
        value +%= 1
        is_kept
      })
      :cancel_scan => {
        map.cancel_scan()
        plain.cancel_scan()
      }
    }

    expect map.agrees_with(plain)
  }

  for id in 0..300 {
    expect map.probe_length(clumped(id, groups)) == plain.probe_length(clumped(id, groups))
  }
}

// Returns names of up to 64 bytes, many of which differ in only one.
fn name(number: Int) -> Text { "{"-".repeat(number % 31)}{number}{"+".repeat(number % 29)}" }

test "a server's table of names is the same as the plain map's" {
  set_time_limit(120s)
  size = each(1, 100, 3000)
  var map = OverflowMap<Text, Int>.new(), plain = PlainMap<Text, Int>.new(0), rng = random.new(1)
  for number in 0..size {
    expect map.put(name(number), number) == plain.put(name(number), number)
  }

  for oldest in 0..4000 {
    expect map.remove(name(oldest)) == plain.remove(name(oldest))
    expect map.put(name(oldest + size), oldest) == plain.put(name(oldest + size), oldest)
    for key in [name(oldest + 1 + rng.below(size)), name(oldest)] {
      expect map.get(key) == plain.get(key) and get_str(map, key) == plain.get(key)
      expect map.probe_length(key) == plain.probe_length(key)
    }
  }

  expect map.agrees_with(plain)
}

test "a table that's large enough to prefetch is the same as the plain map's" {
  set_time_limit(120s)
  var map = OverflowMap<Clumped, Int>.new(), plain = PlainMap<Clumped, Int>.new(0)
  map.reserve(keys_per_chunk * min_chunks_to_prefetch)
  plain.reserve(keys_per_chunk * min_chunks_to_prefetch)

  // Groups of 20 spill out of their homes, and the sweeps get to the end of the table.
  for id in 0..20_000 {
    key = Clumped { group: id / 20, id }
    expect map.put(key, id) == plain.put(key, id)
    gone = Clumped { group: (id - 2000) / 20, id: id - 2000 }
    expect map.remove(gone) == plain.remove(gone)
  }

  expect map.agrees_with(plain) and map.is_sound()
  expect map.probe_lengths().keys_by_distance.sum() == 2000 and map.drift() > 0
}

test "remove_any gives a key with its latest value, and nothing once the map is empty" {
  var map = OverflowMap<Int, Int>.new()
  expect map.remove_any() is none and map.capacity() == 0
  map.put(7, 1)
  map.put(7, 2)
  expect map.remove_any() == (7, 2)
  expect map.remove_any() is none and map.size == 0 and map.capacity() == 12
}

// Empties a map, and returns the keys in the order that they went.
fn evict_all(edit map: OverflowMap<Int, Int>) -> List<Int> {
  var keys = List<Int>()
  while map.remove_any() is some((key, _)) { keys.push(key) }
  keys
}

test "the same seed and calls evict the same keys, and a call on an empty map doesn't count" (
  seed: u64,
) {
  var first = OverflowMap<Int, Int>.new(seed), second = OverflowMap<Int, Int>.new(seed)
  first.reserve(100)
  second.reserve(100)
  expect second.remove_any() is none
  for key in 0..100 {
    first.put(key, 10 * key)
    second.put(key, 10 * key)
  }

  expect evict_all(edit first) == evict_all(edit second)
}

// Each key that goes comes back to the same slot. With room to spare, most are found by chunks.
test "every key has about the same chance to go, wherever it's stored" {
  var map = one_clump(45), times_evicted = List.filled(45, 0)
  map.reserve(each(0, 3000))
  for _ in 0..45 * 200 {
    (key, value) = try map.remove_any()
    times_evicted[key.id] += 1
    map.put(key, value)
  }

  expect times_evicted.all(times => 130 < times < 270)
}

test "a lone key is found wherever it is in a large table" {
  var map = OverflowMap<Int, Int>.new()
  map.reserve(49_152)
  for key in 0..200 {
    map.put(key, 10 * key)
    expect map.remove_any() == (key, 10 * key)
  }
}

// A table is most crowded when it's exactly full, as it is with this many keys.
const crowded_size = 3072

// Returns the mean miss of a full table over some turns, of which one in every `gap` is measured.
fn mean_miss_over(
  edit map: OverflowMap<Int, Int>,
  turns: Size,
  gap: Size,
  take_turn: fn(edit OverflowMap<Int, Int>, Int),
) -> F64 {
  var misses = List<F64>()
  for turn in 0..turns {
    take_turn(edit map, turn)
    if turn % gap == 0 { misses.push(map.probe_lengths().mean_miss) }
  }

  expect map.size == crowded_size and map.capacity() == crowded_size
  misses.sum() / F64(misses.size)
}

// A caller who expires keys may finish each scan, or start again for every batch.
type Choosing = at_random | by_remove_any | by_whole_scans | by_restarted_scans

// Replaces the keys of a full table 20 times over, a batch at a time.
fn Choosing.mean_miss(self, batch: Size) -> F64 {
  var cache = tenfold_map(crowded_size), rng = random.new(1)
  (turns, gap) = (20 * crowded_size / batch, max(768 / batch, 1))
  mean_miss_over(edit cache, turns, gap, (edit map, turn) => {
    first_new = crowded_size + turn * batch
    if self == :by_restarted_scans { map.start_scan() }
    for _ in 0..batch {
      match self {
        :at_random => while map.remove(rng.below(first_new)) is none {}
        :by_remove_any => map.remove_any()
        :by_whole_scans | :by_restarted_scans => {
          if map.keys_waiting() == 0 { map.start_scan() }
          map.step_scan(1, (_, edit _) => false)
        }
      }
    }

    for key in first_new..first_new + batch { map.put(key, 10 * key) }
  })
}

test "evicting singly or in batches keeps probes as short as removing random keys does" {
  set_time_limit(120s)
  batch = each(1, 48, 768, 3072)
  expect Choosing.by_remove_any.mean_miss(batch) < 1.03 * Choosing.at_random.mean_miss(batch)
}

// This fills a table of 8,192 chunks. Smaller ones wouldn't show a loop that stops early, or code
// that only runs when the table is worth prefetching.
const large_size = 98_304

test "retain shows each key of a large table once, removes those turned down, and keeps edits" {
  set_time_limit(120s)
  var map = tenfold_map(large_size), times_seen = List.filled(large_size, 0)
  map.retain((key, edit value) => {
    times_seen[key] += 1
    value += 1
    key % 3 == 0
  })

  expect times_seen.all(times => times == 1) and map.size == large_size / 3
  for key in 0..large_size {
    expected: Int? = if key % 3 == 0 { 10 * key + 1 } else { none }
    expect map.get(key) == expected
  }

  expect map.is_sound() and map.is_tidy()
}

test "the report on a large table agrees with each key's probe length" {
  set_time_limit(120s)
  var map = tenfold_map(large_size), counts = List<Size>(), total = 0

  // Turnover leaves keys further out, and gaps among a chunk's guests.
  turns = each(0, large_size)
  for oldest in 0..turns {
    map.remove(oldest)
    map.put(oldest + large_size, 0)
  }

  for key in turns..turns + large_size {
    length = map.probe_length(key)
    counts.grow_to(length, 0)
    counts[length - 1] += 1
    total += length
  }

  probes = map.probe_lengths()
  expect probes.keys_by_distance == counts and probes.longest_hit == counts.size
  expect (probes.mean_hit - F64(total) / F64(large_size)).abs() < 1e-12

  misses = List.filled_by(100_000, at => map.probe_length(-1 - at))
  expect (probes.mean_miss / (F64(misses.sum()) / 100_000.0) - 1.0).abs() < 0.05
}

// Takes a step that gives every key the same answer, and returns what it showed, in that order.
fn step_entries<K: Key + Hashed + Owned + Copy>(
  edit map: OverflowMap<K, Int>,
  limit: Size,
  is_kept: Bool = true,
) -> List<(K, Int)> {
  var entries = List<(K, Int)>()
  map.step_scan(limit, (key, edit value) => {
    entries.push((key, value))
    is_kept
  })

  entries
}

fn step_keys(edit map: OverflowMap<Int, Int>, limit: Size) -> List<Int> {
  step_entries(edit map, limit).map(entry => entry.0)
}

test "a step shows as many waiting keys as its limit, or all that are left" {
  var map = OverflowMap<Int, Int>.new(), shown = List<Int>()
  expect map.keys_waiting() == 0
  map.start_scan()
  expect step_keys(edit map, 10).is_empty() and map.keys_waiting() == 0 and map.capacity() == 0
  for key in 0..10 { map.put(key, 10 * key) }
  expect step_keys(edit map, 10).is_empty()

  map.start_scan()
  for (limit, count, left) in [(0, 0, 10), (4, 4, 6), (4, 4, 2), (4, 2, 0), (4, 0, 0)] {
    keys = step_keys(edit map, limit)
    expect keys.size == count and map.keys_waiting() == left
    shown += keys
  }

  expect shown.sorted() == keys_below(10)
}

test "a key that's removed or added doesn't wait, and one that's changed still does" {
  var map = tenfold_map(10)
  map.start_scan()
  map.remove(3)
  map.remove(4)
  map.put(4, 40)
  map.put(5, 55)
  map.put(10, 100)
  expect map.keys_waiting() == 8

  shown = step_entries(edit map, 100).sorted()
  expect shown == [(0, 0), (1, 10), (2, 20), (5, 55), (6, 60), (7, 70), (8, 80), (9, 90)]
  expect map.size == 10
}

test "a scan can be started again, filtered, canceled and cleared" {
  var map = tenfold_map(100), filtered = 0
  map.start_scan()
  expect step_keys(edit map, 30).size == 30 and map.keys_waiting() == 70
  map.start_scan()
  expect map.keys_waiting() == 100
  map.retain((key, edit _) => {
    filtered += 1
    key % 2 == 0
  })

  expect filtered == 100 and map.keys_waiting() == 50
  map.cancel_scan()
  expect map.keys_waiting() == 0 and map.size == 50 and step_keys(edit map, 100).is_empty()

  map.start_scan()
  map.clear()
  for key in 0..10 { map.put(key, 10 * key) }
  expect map.keys_waiting() == 0 and step_keys(edit map, 100).is_empty()
}

test "the same keys wait after the table grows and shrinks" {
  set_time_limit(120s)
  var map = tenfold_map(large_size)
  map.start_scan()
  var shown = step_keys(edit map, 40_000)
  for key in large_size..large_size + 300_000 { map.put(key, 10 * key) }
  expect map.capacity() == 786_432 and map.keys_waiting() == large_size - 40_000

  shown += step_keys(edit map, 40_000)
  for key in large_size..large_size + 300_000 { map.remove(key) }
  map.shrink_to_fit()
  expect map.capacity() == large_size and map.keys_waiting() == large_size - 80_000

  shown += step_keys(edit map, 40_000)
  expect shown.sorted() == keys_below(large_size) and map.keys_waiting() == 0
}

test "a scan follows its keys through evictions, and doesn't change which are evicted" {
  set_time_limit(120s)
  var map = tenfold_map(large_size), unscanned = tenfold_map(large_size)
  var times_shown = List.filled(large_size, 0), next = large_size, steps = 0
  map.start_scan()
  while map.keys_waiting() > 0 {
    steps += 1
    expect steps <= 984
    for key in step_keys(edit map, 100) {
      expect key < large_size
      times_shown[key] += 1
    }

    for _ in 0..30 {
      expect map.remove_any() == unscanned.remove_any()
      map.put(next, 10 * next)
      unscanned.put(next, 10 * next)
      next += 1
    }
  }

  for key, times in times_shown { expect times == 1 or (times == 0 and not map.has(key)) }
  expect map.slots == unscanned.slots and map.drift() == unscanned.drift()
}

test "a scan edits and removes values that can't be copied" {
  var tickets = tickets_by_row(50)
  tickets.start_scan()
  tickets.reserve(100)
  tickets.step_scan(50, (_, edit ticket) => {
    ticket.number += 100
    ticket.number < 120
  })

  expect tickets.size == 20 and tickets.keys_waiting() == 0
  for (row, ticket) in tickets.entries() { expect row == "row {ticket.number - 100}" }
}

type Meddling = turn_over(RunSize) | evict(RunSize) | filter(RunSize) | reserve(u8) | shrink | tidy

// The generated steps above seldom keep a scan going for long. This one takes a step after each
// call, in a full table whose keys have drifted, and only looks at what a caller can see.
test "a scan shows each key once unless it's removed first, whatever comes between steps" (
  calls: List<(Meddling, RunSize)>,
  groups: Groups,
  seed: u64,
) {
  set_time_limit(120s)
  var map = OverflowMap<Clumped, Int>.new(seed), due = Set<Clumped>(), next = 384
  for id in 0..384 {
    map.put(clumped(id, groups), id)
    due.add(clumped(id, groups))
  }

  map.start_scan()
  for (call, limit) in calls {
    match call {
      // Every other key that goes comes straight back.
      :turn_over(count) => for _ in 0..count {
        gone = clumped(next - 384, groups)
        if map.remove(gone) is not none and next % 2 == 0 {
          map.put(gone, 0)
        } else {
          map.put(clumped(next, groups), 0)
        }

        due.swap_remove(gone)
        next += 1
      }
      :evict(count) => for _ in 0..count { map.remove_any() }
      :filter(factor) => map.retain((key, edit _) => key.id % (factor + 5) != 0)
      :reserve(more) => map.reserve(8 * Int(more))
      :shrink => map.shrink_to_fit()
      :tidy => map.tidy()
    }

    due.retain(key => map.has(key))
    expect map.keys_waiting() == due.size
    map.step_scan(limit, (key, edit _) => {
      expect due.has(key)
      due.swap_remove(key)
      key.id % 3 != 0
    })
  }

  expect map.keys_waiting() == due.size and map.marked_keys() == due
}

test "the same seed and calls show the same order, and a step that shows nothing doesn't count" (
  seed: u64,
) {
  var first = tenfold_map(100, seed: seed), second = tenfold_map(100, seed: seed)
  expect step_keys(edit second, 5).is_empty()
  first.start_scan()
  second.start_scan()
  expect step_keys(edit second, 0).is_empty()
  expect step_keys(edit first, 100) == step_keys(edit second, 100)
}

test "a scan finds the last few keys of a large table" {
  set_time_limit(120s)
  var map = tenfold_map(large_size)
  map.start_scan()
  map.retain((key, edit _) => key < 3)
  expect step_keys(edit map, 2).size == 2 and step_keys(edit map, 2).size == 1
}

test "expiring every key by steps keeps probes as short as removing random keys does" {
  set_time_limit(120s)
  batch = each(1, 48, 768, 3072)
  expiring = each(Choosing.by_whole_scans, Choosing.by_restarted_scans)
  expect expiring.mean_miss(batch) < 1.03 * Choosing.at_random.mean_miss(batch)
}

// An order that took crowded chunks first would leave only the roomy ones for the last steps.
test "probes stay short if only the first, the middle or the last steps of each scan expire keys" {
  set_time_limit(120s)
  first_to_expire = each(0, 14, 28)
  var map = tenfold_map(3072), next = 3072, misses = List<F64>()
  for _ in 0..80 {
    map.start_scan()
    for step in 0..32 {
      map.step_scan(96, (_, edit _) => not (first_to_expire <= step < first_to_expire + 4))
      for _ in map.size..3072 {
        map.put(next, 10 * next)
        next += 1
      }
    }

    misses.push(map.probe_lengths().mean_miss)
  }

  // That's what removing random keys gives.
  expect misses.sum() / 80.0 < 1.48 and map.capacity() == 3072
}

test "a new map has nothing to rename, and gets no table" {
  var map = OverflowMap<Int, Int>.new()
  expect map.rename(1, 2) == :missing and map.size == 0 and map.capacity() == 0
}

test "a renamed entry has its latest value, and its old key is free again" {
  var map = tenfold_map(10)
  map.put(3, 33)
  expect map.rename(3, 100) == :renamed
  expect map.get(100) == 33 and not map.has(3) and map.size == 10
  expect map.rename(3, 101) == :missing and not map.has(101)
  expect map.put(3, 7) is none and map.get(100) == 33 and map.size == 11
}

test "a rename that answers missing or taken changes nothing" {
  var map = tenfold_map(10)
  if each(false, true) { map.start_scan() }
  before = copy map
  expect map.rename(4, 5) == :taken and map.rename(4, 4) == :taken
  for new_key in [5, 21, 20] { expect map.rename(20, new_key) == :missing }
  expect map.slots == before.slots and map.scan == before.scan
  expect map.removals_since_recount == 0 and map.is_sound()
}

test "two entries swap keys by way of a third" {
  var map = tenfold_map(2, first: 1)
  for (old_key, new_key) in [(1, 9), (2, 1), (9, 2)] {
    expect map.rename(old_key, new_key) == :renamed
  }

  expect map.get(1) == 20 and map.get(2) == 10 and not map.has(9) and map.size == 2
}

test "it renames values that can't be copied" {
  var tickets = tickets_by_row(50)
  expect tickets.rename("row 7", "row 8") == :taken and tickets.rename("row 7", "") == :renamed
  expect tickets.remove("")?.number == 7 and tickets.get("row 8")?.number == 8
  expect tickets.size == 49
}

test "it renames keys that all have one hash" {
  var map = one_clump(40)
  for id in 0..40 {
    expect map.rename(clumped(id, 1), clumped(id + 100, 1)) == :renamed
  }

  for id in 0..40 {
    expect map.get(clumped(id + 100, 1)) == id and not map.has(clumped(id, 1))
  }

  expect map.size == 40 and map.is_sound()
}

test "no renamed entry waits for a scan, and nor does a new one under its old key" {
  var map = tenfold_map(10)
  map.start_scan()
  seen = step_keys(edit map, 4)
  map.put(10, 10)
  for key in 5..=10 { expect map.rename(key, key + 100) == :renamed }
  for key in 5..10 { map.put(key, 10 * key) }

  rest = [0, 1, 2, 3, 4].filter(key => not seen.has(key))
  expect map.keys_waiting() == rest.size and step_keys(edit map, 100).sorted() == rest
}

test "renaming the last key that waits ends the scan" {
  var map = tenfold_map(each(1, 100))
  map.start_scan()
  seen = step_keys(edit map, map.size - 1)
  last = try keys_below(map.size).find_where(key => not seen.has(key))
  expect map.rename(last, -1) == :renamed and map.keys_waiting() == 0
  expect step_keys(edit map, 100).is_empty()
}

test "renames neither grow a full table nor keep making lookups slower" {
  set_time_limit(120s)
  var map = tenfold_map(3072), keys = keys_below(3072), rng = random.new(1)
  for new_key in 3072..21 * 3072 {
    expect map.rename(replace(edit keys[rng.below(3072)], new_key), new_key) == :renamed
    if new_key % 3072 != 0 { continue }
    probes = map.probe_lengths()
    expect probes.mean_hit < 1.1 and probes.mean_miss < 1.8
    expect map.capacity() == 3072 and map.is_sound()
  }

  for first_key, key in keys { expect map.get(key) == 10 * first_key }
}

// Each value says which entry it is. A key that's freed is often reused, by one that's been shown
// or by one that waits.
test "a scan shows each key once unless it's renamed first, however keys are reused" (
  groups: Groups,
  limit: RunSize,
  seed: u64,
) {
  set_time_limit(120s)
  var map = OverflowMap<Clumped, Int>.new(seed), rng = random.new(seed)
  var ids = keys_below(96), due = Set.of(ids)
  for id in ids { map.put(clumped(id, groups), id) }
  map.start_scan()
  while map.keys_waiting() > 0 {
    for _ in 0..30 {
      (entry, new_id) = (rng.below(96), rng.below(150))
      outcome = map.rename(clumped(ids[entry], groups), clumped(new_id, groups))
      expect outcome == if ids.has(new_id) { :taken } else { :renamed }
      if outcome == :renamed { due.swap_remove(replace(edit ids[entry], new_id)) }
    }

    expect map.keys_waiting() == due.size
    map.step_scan(limit, (key, edit entry) => {
      expect key.id == ids[entry] and due.has(key.id)
      due.swap_remove(key.id)
      true
    })
  }

  expect due.is_empty()
}

test "a key that's been shown isn't shown again when another entry is renamed to it" {
  var map = tenfold_map(2)
  map.start_scan()
  shown = step_keys(edit map, 1)[0]
  other = 1 - shown
  expect map.rename(shown, 9) == :renamed and map.keys_waiting() == 1
  expect map.rename(other, shown) == :renamed and map.keys_waiting() == 0
  expect step_keys(edit map, 10).is_empty()

  map.start_scan()
  expect step_entries(edit map, 10).sorted() == [(shown, 10 * other), (9, 10 * shown)]
}

test "a rename ends a key's wait for good, unless it's refused" {
  var map = tenfold_map(10)
  map.start_scan()
  expect map.rename(3, 100) == :renamed and map.keys_waiting() == 9
  expect map.rename(4, 5) == :taken and map.rename(4, 4) == :taken
  expect map.rename(20, 21) == :missing and map.keys_waiting() == 9
  expect map.rename(100, 3) == :renamed and map.keys_waiting() == 9
  expect step_entries(edit map, 100, is_kept: false).sorted()
    == [0, 1, 2, 4, 5, 6, 7, 8, 9].map(key => (key, 10 * key))

  expect map.size == 1 and map.get(3) == 30
}

test "a scan of a large table shows just the keys that weren't renamed before their turn" {
  set_time_limit(120s)
  var map = tenfold_map(large_size), keys = keys_below(large_size)
  var due = Set.of(keys), next = large_size, rng = random.new(1)
  map.start_scan()
  while map.keys_waiting() > 0 {
    for key in step_keys(edit map, 100) {
      expect due.has(key)
      due.swap_remove(key)
    }

    for _ in 0..30 {
      old_key = replace(edit keys[rng.below(large_size)], next)
      expect map.rename(old_key, next) == :renamed
      due.swap_remove(old_key)
      next += 1
    }
  }

  expect due.is_empty() and map.size == large_size and map.capacity() == large_size
}

test "a seed fixes the order of a listing, of a scan and of evictions" {
  var map = tenfold_map(20, seed: 7)
  expect listed_keys(map) == [14, 17, 18, 9, 13, 3, 4, 15, 16, 19, 5, 6, 8, 10, 11, 12, 2, 7, 0, 1]

  map.start_scan()
  expect step_keys(edit map, 5) == [3, 2, 12, 19, 8]
  for (key, waiting) in [(6, 14), (2, 14), (11, 13)] {
    expect map.remove_any() == (key, 10 * key) and map.keys_waiting() == waiting
  }
}

test "a copy of a map has its own scan, which goes on in the same order" {
  var map = tenfold_map(100)
  map.start_scan()
  _ = step_keys(edit map, 30)

  var twin = copy map
  shown = step_entries(edit twin, 100, is_kept: false)
  expect shown.size == 70 and twin.size == 30
  expect map.size == 100 and map.keys_waiting() == 70
  expect step_entries(edit map, 100) == shown
}

test "a key that's edited through get_str still waits, and is shown with its new value" {
  var map = OverflowMap<Text, Int>.new()
  map.put("", 1)
  map.put("é", 2)
  map.start_scan()
  if edit get_str(edit map, "") is some(value) { value += 10 }
  expect get_str(map, "e") is none and map.size == 2 and map.keys_waiting() == 2
  expect step_entries(edit map, 10).sorted() == [("", 11), ("é", 2)]
}
