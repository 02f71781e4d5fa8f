// Tests of the map as a whole, and then the helpers that its parts' tests share. The tests of each
// subject are beside its code in map/, and those of keys are in hashing.tests.
import random
import ./plain { PlainMap }
import ./test/support/maps { listed_keys, tenfold_map }

test "it stores, replaces and removes values" {
  var ages = OverflowMap<Text, Int>.new()
  expect ages.get("Ann") is none and ages.remove("Ann") is none and ages.capacity() == 0
  expect ages.put("Ann", 30) is none and ages.put("Ann", 31) == 30
  if edit ages.get("Ann") is some(age) { age += 1 }
  expect ages.has("Ann") and not ages.has("Bob") and ages.size == 1
  expect ages.remove("Ann") == 32 and ages.is_empty()
}

test "a Str finds a Text key" (texts: List<Text>, seed: u64) {
  var counts = OverflowMap<Text, Int>.new(seed)
  words = texts.map(text => text[..])
  for word in words { counts.get_or_insert(word, 0) += 1 }
  for word in words {
    expect get_str(counts, word) == words.count(other => other == word)
  }

  for word in words { counts.remove(word) }
  expect words.all(word => get_str(counts, word) is none and not counts.has(word))
}

test "a value is made only for a new key, and a failure adds nothing" {
  var lists = OverflowMap<Text, List<Int>>.new()
  lists.get_or_insert_by("a", () => [1]).push(2)
  lists.get_or_insert_by("a", () => panic("the key is there")).push(3)
  expect lists.get_or_insert_by("b", () => fail Refused {}) fails Refused {}
  expect lists.get("a") == [1, 2, 3] and lists.size == 1 and lists.is_sound()
}

test "it holds values that can't be copied, under keys of several parts" {
  var tickets = OverflowMap<(Text, u8), Ticket>.new()
  for number in 0..50 { _ = tickets.put(("row {number}", 1), Ticket { number }) }
  expect tickets.remove(("row 7", 1))?.number == 7 and not tickets.has(("row 8", 2))
  (key, ticket) = try tickets.remove_any()
  expect key.0 == "row {ticket.number}" and not tickets.has(key)
}

test "a seed fixes the order of a listing, of a scan and of evictions" {
  var map = tenfold_map(20, seed: 7)
  expect listed_keys(map) == [14, 17, 18, 9, 13, 3, 4, 15, 16, 19, 5, 6, 8, 10, 11, 12, 2, 7, 0, 1]

  map.start_scan()
  expect step_keys(edit map, 5) == [3, 2, 12, 19, 8]
  for (key, waiting) in [(6, 14), (2, 14), (11, 13)] {
    expect map.remove_any() == (key, 10 * key) and map.keys_waiting() == waiting
  }
}

// A step works on a run of keys, so that a short list of steps can fill chunks and empty them.
type Step =
  | put(first: u8, count: RunSize, value: u8)
  | flip(first: u8, count: RunSize)
  | remove(first: u8, count: RunSize)
  | rename(first: u8, count: RunSize, to: u8)
  | evict(count: RunSize)
  | drop_multiples(of: RunSize)
  | reserve(u8)
  | shrink
  | tidy
  | clear
  | start_scan
  | step_scan(limit: u8, drop_multiples_of: RunSize)
  | cancel_scan

test "it behaves like the built-in Map" (steps: List<Step>, groups: Groups, seed: u64) {
  var map = OverflowMap<Clumped, u8>.new(seed), model = Map<Clumped, u8>()
  var waiting = Set<Clumped>()
  for step in steps {
    match step {
      :put(first, count, value) => for id in Int(first)..Int(first) + count {
        key = clumped(id, groups)
        expect map.put(key, value) == model.put(key, value)
      }
      :flip(first, count) => for id in Int(first)..Int(first) + count {
        map.get_or_insert(clumped(id, groups), 7) ^= 1
        model.get_or_insert(clumped(id, groups), 7) ^= 1
      }
      :remove(first, count) => for id in Int(first)..Int(first) + count {
        key = clumped(id, groups)
        expect map.remove(key) == model.swap_remove(key)
      }
      :rename(first, count, to) => for offset in 0..count {
        (old_key, new_key) = (clumped(first + offset, groups), clumped(to + offset, groups))
        outcome = map.rename(old_key, new_key)
        if not model.has(old_key) {
          expect outcome == :missing
        } else if model.has(new_key) {
          expect outcome == :taken
        } else {
          expect outcome == :renamed
          value = try model.swap_remove(old_key)
          model.put(new_key, value)
          waiting.swap_remove(old_key)
        }
      }
      :evict(count) => for _ in 0..count {
        if map.remove_any() is some((key, value)) {
          expect model.swap_remove(key) == value
        } else {
          expect model.is_empty()
        }
      }
      :drop_multiples(factor) => {
        map.retain((key, edit value) => {
          value +%= 1
          key.id % factor != 0
        })

        model.retain((key, _) => key.id % factor != 0)
        for _, edit value in model { value +%= 1 }
      }
      :reserve(more) => {
        map.reserve(more)
        expect map.capacity() >= model.size + more
      }
      :shrink => {
        map.shrink_to_fit()
        expect map.capacity() >= model.size
        expect map.capacity() <= max(2 * model.size - 1, 12)
      }
      :tidy => {
        map.tidy()
        expect map.is_tidy()
      }
      :clear => {
        map.clear()
        model.clear()
      }
      :start_scan => {
        map.start_scan()
        waiting = Set.of(model.keys())
      }
      :step_scan(limit, factor) => {
        left = max(waiting.size - limit, 0)
        map.step_scan(limit, (key, edit value) => {
          expect waiting.has(key) and model.get(key) == value
          waiting.swap_remove(key)
          value +%= 1
          if key.id % factor == 0 { model.swap_remove(key) } else { model.put(key, value) }
          key.id % factor != 0
        })

        expect waiting.size == left
      }
      :cancel_scan => {
        map.cancel_scan()
        waiting = Set()
      }
    }

    waiting.retain(key => model.has(key))
    expect map.keys_waiting() == waiting.size and map.marked_keys() == waiting
    expect map.size == model.size and map.is_sound() and map.reports_true_hits()
  }

  for id in 0..300 {
    expect map.get(clumped(id, groups)) == model.get(clumped(id, groups))
  }
}

test "it puts every key where the plain map does" (steps: List<Step>, groups: Groups, seed: u64) {
  var map = OverflowMap<Clumped, u8>.new(seed), plain = PlainMap<Clumped, u8>.new(seed)
  for step in steps {
    match step {
      :put(first, count, value) => for id in Int(first)..Int(first) + count {
        expect map.put(clumped(id, groups), value) == plain.put(clumped(id, groups), value)
      }
      :flip(first, count) => for id in Int(first)..Int(first) + count {
        key = clumped(id, groups)
        map.get_or_insert_by(key, () => 7) ^= 1
        plain.put(key, (plain.get(key) else 7) ^ 1)
      }
      :remove(first, count) => for id in Int(first)..Int(first) + count {
        expect map.remove(clumped(id, groups)) == plain.remove(clumped(id, groups))
      }
      :rename(first, count, to) => for offset in 0..count {
        (old_key, new_key) = (clumped(first + offset, groups), clumped(to + offset, groups))
        expect map.rename(old_key, new_key).name == plain.rename(old_key, new_key)
      }
      // Any key may go, but the rest have to end up as if `remove` had been given that one.
      :evict(count) => for _ in 0..count {
        (key, value) = map.remove_any() else break
        expect plain.remove(key) == value
      }
      :drop_multiples(factor) => {
        map.retain((key, edit _) => key.id % factor != 0)
        plain.retain((key, edit _) => key.id % factor != 0)
      }
      :reserve(more) => {
        map.reserve(more)
        plain.reserve(more)
      }
      :shrink => {
        map.shrink_to_fit()
        plain.shrink_to_fit()
      }
      :tidy => {
        map.tidy()
        plain.tidy()
      }
      :clear => {
        map.clear()
        plain.clear()
      }
      :start_scan => {
        map.start_scan()
        plain.start_scan()
      }
      // Any waiting key may be next, but its removal has to do all that `remove` would.
      :step_scan(limit, factor) => map.step_scan(limit, (key, edit value) => {
        is_kept = key.id % factor != 0
        expect plain.show(key, value +% 1, is_kept) == value
        value +%= 1
        is_kept
      })
      :cancel_scan => {
        map.cancel_scan()
        plain.cancel_scan()
      }
    }

    expect map.agrees_with(plain)
  }

  for id in 0..300 {
    expect map.probe_length(clumped(id, groups)) == plain.probe_length(clumped(id, groups))
  }
}

// Returns names of up to 64 bytes, many of which differ in only one.
fn name(number: Int) -> Text { "{"-".repeat(number % 31)}{number}{"+".repeat(number % 29)}" }

test "a server's table of names is the same as the plain map's" {
  set_time_limit(120s)
  size = each(1, 100, 3000)
  var map = OverflowMap<Text, Int>.new(), plain = PlainMap<Text, Int>.new(0), rng = random.new(1)
  for number in 0..size {
    expect map.put(name(number), number) == plain.put(name(number), number)
  }

  for oldest in 0..4000 {
    expect map.remove(name(oldest)) == plain.remove(name(oldest))
    expect map.put(name(oldest + size), oldest) == plain.put(name(oldest + size), oldest)
    for key in [name(oldest + 1 + rng.below(size)), name(oldest)] {
      expect map.get(key) == plain.get(key) and get_str(map, key) == plain.get(key)
      expect map.probe_length(key) == plain.probe_length(key)
    }
  }

  expect map.agrees_with(plain)
}

// These are the sizes, keys and maps that tests start from.

// This fills a table of 8,192 chunks. Smaller ones wouldn't show a loop that stops early, or code
// that only runs when the table is worth prefetching.
const large_size = 98_304

// A table is most crowded when it's exactly full, as it is with this many keys.
const crowded_size = 3072

type RunSize = Int where 1 <= it <= 40
type Groups = Int where 1 <= it <= 300

data Refused {}

// Keys with the same `group` have the same hash, so a test can make as many collide as it likes.
type Clumped { group: Int, id: Int }

Clumped is Hashed {
  fn hash(self, state: u64) -> u64 { Hashed.hash(@group, state) }
}

fn clumped(id: Int, groups: Int) -> Clumped { Clumped { group: id % groups, id } }

// Returns a map of the keys below `size`, all of which have the same path.
fn one_clump(size: Size) -> OverflowMap<Clumped, Int> {
  var map = OverflowMap<Clumped, Int>.new()
  for id in 0..size { map.put(clumped(id, 1), id) }
  map
}

unique type Ticket { number: Int }

fn tickets_by_row(count: Size) -> OverflowMap<Text, Ticket> {
  var tickets = OverflowMap<Text, Ticket>.new()
  for number in 0..count { _ = tickets.put("row {number}", Ticket { number }) }
  tickets
}

fn keys_below(end: Size) -> List<Int> { List.filled_by(end, key => key) }

// These make calls on a map.

// Replaces random keys with new ones. `keys` lists those that are in the map.
fn churn(edit map: OverflowMap<Int, Int>, edit keys: [Int], count: Size) {
  var rng = random.new(1)
  first_new = (keys.max() else 0) + 1
  for key in first_new..first_new + count {
    gone = replace(edit keys[rng.below(keys.size)], key)
    expect map.remove(gone) == 10 * gone
    expect map.put(key, 10 * key) is none
  }
}

// Takes a step that gives every key the same answer, and returns what it showed, in that order.
fn step_entries<K: Key + Hashed + Owned + Copy>(
  edit map: OverflowMap<K, Int>,
  limit: Size,
  is_kept: Bool = true,
) -> List<(K, Int)> {
  var entries = List<(K, Int)>()
  map.step_scan(limit, (key, edit value) => {
    entries.push((key, value))
    is_kept
  })

  entries
}

fn step_keys(edit map: OverflowMap<Int, Int>, limit: Size) -> List<Int> {
  step_entries(edit map, limit).map(entry => entry.0)
}

// Returns the mean miss of a full table over some turns, of which one in every `gap` is measured.
fn mean_miss_over(
  edit map: OverflowMap<Int, Int>,
  turns: Size,
  gap: Size,
  take_turn: fn(edit OverflowMap<Int, Int>, Int),
) -> F64 {
  var misses = List<F64>()
  for turn in 0..turns {
    take_turn(edit map, turn)
    if turn % gap == 0 { misses.push(map.probe_lengths().mean_miss) }
  }

  expect map.size == crowded_size and map.capacity() == crowded_size
  misses.sum() / F64(misses.size)
}

// A caller who expires keys may finish each scan, or start again for every batch.
type Choosing = at_random | by_remove_any | by_whole_scans | by_restarted_scans

// Replaces the keys of a full table 20 times over, a batch at a time.
fn Choosing.mean_miss(self, batch: Size) -> F64 {
  var cache = tenfold_map(crowded_size), rng = random.new(1)
  (turns, gap) = (20 * crowded_size / batch, max(768 / batch, 1))
  mean_miss_over(edit cache, turns, gap, (edit map, turn) => {
    first_new = crowded_size + turn * batch
    if self == :by_restarted_scans { map.start_scan() }
    for _ in 0..batch {
      match self {
        :at_random => while map.remove(rng.below(first_new)) is none {}
        :by_remove_any => map.remove_any()
        :by_whole_scans | :by_restarted_scans => {
          if map.keys_waiting() == 0 { map.start_scan() }
          map.step_scan(1, (_, edit _) => false)
        }
      }
    }

    for key in first_new..first_new + batch { map.put(key, 10 * key) }
  })
}

// These look inside a map.

// Returns the chunks that a key went past to get to `chunk`. It shares no code with the directory.
fn chunks_passed(hash: u64, chunk: Int, chunk_count: Int) -> List<Int> {
  var passed = List<Int>(), at = Int(hash % u64(chunk_count))
  while at != chunk {
    passed.push(at)
    at = (at + Int((hash >> 25) | 1)) % chunk_count
  }

  passed
}

// Returns what each counter would be if it had no maximum.
fn OverflowMap.true_counts(self) -> List<Int> {
  var counts = List.filled(@directory.chunks.size, 0)
  for at, slot in @slots {
    entry = slot.entry else continue
    for chunk in chunks_passed(hash_of<K>(entry.key, @seed), at / 15, counts.size) {
      counts[chunk] += 1
    }
  }

  counts
}

fn OverflowMap.counters(self) -> List<Int> { @directory.chunks.map(chunk => Int(chunk.overflow())) }

// Whether the counters, the drift, the tags and the size all agree with where the entries are.
fn OverflowMap.is_sound(self) -> Bool {
  counts = @true_counts()
  for chunk, counter in @counters() {
    is_stale = counter == 255 and @directory.has_stale_counter
    if counter != min(counts[chunk], 255) and not is_stale { return false }
  }

  vacancies = @directory.chunks.sum(chunk => chunk.vacancies().count())
  @directory.drift == counts.sum()
    and @size == @slots.count(slot => slot.entry is not none)
    and @size == @slots.size - vacancies
}

// Whether keys have gone past full chunks only, and no counter is too high.
fn OverflowMap.is_tidy(self) -> Bool {
  for chunk, count in @true_counts() {
    if count > 0 and @slots[chunk * 15..chunk * 15 + 15].any(slot => slot.entry is none) {
      return false
    }
  }

  @counters() == @true_counts().map(count => min(count, 255))
}

// Whether the report on hits agrees with where the entries are.
fn OverflowMap.reports_true_hits(self) -> Bool {
  var lengths = List<Int>()
  for at, slot in @slots {
    entry = slot.entry else continue
    lengths.push(chunks_passed(hash_of<K>(entry.key, @seed), at / 15, @slots.size / 15).size + 1)
  }

  longest = lengths.max() else 0
  mean = F64(lengths.sum()) / F64(max(lengths.size, 1))
  probes = @probe_lengths()
  probes.keys_by_distance
      == List.filled_by(longest, distance => lengths.count(length => length == distance + 1))
    and probes.longest_hit == longest
    and (probes.mean_hit - mean).abs() < 1e-12
}

// Returns the keys whose slots the scan has marked.
fn OverflowMap.marked_keys<K: Key + Hashed + Owned + Copy, V: Owned>(self) -> Set<K> {
  var keys = Set<K>()
  for slot in 0..@slots.size {
    if @scan.is_marked(slot) { keys.add(@entry_at(slot).key) }
  }

  keys
}

// Whether the entries come in the same order, the counters are the same and the same keys wait.
fn OverflowMap.agrees_with<K: Key + Hashed + Owned + Copy, V: Owned + Copy + Equal>(
  self,
  plain: PlainMap<K, V>,
) -> Bool {
  var listed = List<(K, V)>()
  for (key, value) in @entries() { listed.push((key, value)) }
  listed == plain.listing()
    and @slots.filter_map(slot => slot.entry.map(entry => (entry.key, entry.value)))
      == plain.entries()
    and @counters() == plain.counters
    and @marked_keys() == plain.waiting
    and @keys_waiting() == plain.waiting.size
}
