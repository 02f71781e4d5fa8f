import time
import uuid
import ./overflow_map { OverflowMap }
import ./test/support/unspread { Mixing, Unspread, color }

data Point { x: Int, y: Int }
type Shape = dot | circle(Int) | square(Int)
type UserId = distinct Int

fn all_differ<K: Hashed>(keys: [K]) -> Bool {
  Set.of(keys.map(key => hash_of<K>(key, 0))).size == keys.size
}

test "every part of a key counts, and so does its position" {
  expect all_differ([(0, 0), (0, 1), (1, 0), (1, 1), (-1, -1)])
  expect all_differ([Point { x: 1, y: 2 }, Point { x: 2, y: 1 }, Point { x: 1, y: 3 }])
  expect all_differ<Shape>([:dot, :circle(0), :circle(1), :square(0), :square(1)])
  expect all_differ<Int?>([none, 0, 1])
  expect all_differ<(Text, Text)>([("ab", ""), ("a", "b"), ("", "ab")])
  expect all_differ<List<u8>>([[], [0], [0, 0], [0, 1], [1, 0]])
  expect all_differ<[u8; 2]>([[0, 0], [0, 1], [1, 0]])
  expect all_differ<i128>([0, 1, -1, 1 << 64])
  expect all_differ([UserId(1), UserId(2)])
  expect all_differ([false, true]) and all_differ<Char>(['a', 'b'])
}

test "every byte of a text counts, at every size" {
  var texts = List<Text>()
  for size in 0..40 {
    texts.push("a".repeat(size))
    for at in 0..size { texts.push("a".repeat(at) + "b" + "a".repeat(size - at - 1)) }
  }

  expect all_differ(texts)
}

test "the seed changes the hash" {
  expect hash_of<Int>(7, 1) != hash_of<Int>(7, 2) and hash_of<Text>("", 1) != hash_of<Text>("", 2)
}

test "a type's own hash can call that of a number by a dot" (id: Int, state: u64) {
  expect id.hash(state) == Hashed.hash(id, state)
}

// The table takes a key's home from the low bits, its stride from the middle and its tag from the
// top.
test "evenly spaced numbers spread over all parts of the hash" {
  spacing = 1 << each(0, 3, 12, 32, 50)
  for shift in [0, 26, 57] {
    var counts = [0; 64]
    for n in 0..6400 { counts[(hash_of<Int>(n * spacing, 0) >> shift) & 63] += 1 }
    expect counts.all(count => 55 <= count <= 145)
  }
}

type Usd = Decimal(2)
type Outline { points: List<Point> }
type PointId = index of Outline.points

test "times, decimals, indexes and UUIDs can be keys" {
  expect all_differ([1us, 2us, 1s]) and all_differ([Moment.epoch(), Moment.epoch() + 1us])
  expect all_differ<Usd>([0.01, 0.02, 1.00]) and all_differ([PointId(0), PointId(1)])
  expect all_differ([uuid.v4([u8(1); 16]), uuid.v4([u8(2); 16])])
}

test "a deadline can be a key" {
  now = Clock.monotonic()
  expect all_differ([now, now + 1us, MonotonicTime.distant_past(), MonotonicTime.distant_future()])
}

fn hashes_as_it_compares<K: Hashed + Key>(a: K, b: K) -> Bool {
  (hash_of<K>(a, 0) == hash_of<K>(b, 0)) == (a == b)
}

test "each of std's types of time can be a key, to its smallest step" (nanos: i32, gap: u8) {
  (a, b) = (Int(nanos), Int(nanos) + gap)
  expect hashes_as_it_compares(time.Timestamp.from_nanos(a), time.Timestamp.from_nanos(b))
  expect hashes_as_it_compares(time.NanoDuration { ns: a }, time.NanoDuration { ns: b })

  for step in [1us, 1ms, 1s, 24h] {
    (first, second) = (Moment.epoch() + a * 1us, Moment.epoch() + a * 1us + Int(gap) * step)
    now = Clock.monotonic()
    expect hashes_as_it_compares(first, second)
    expect hashes_as_it_compares(first - Moment.epoch(), second - Moment.epoch())
    expect hashes_as_it_compares(now, now + (second - first))
    expect hashes_as_it_compares(time.Timestamp.of(first), time.Timestamp.of(second))
    expect hashes_as_it_compares(time.UnixSeconds.of(first), time.UnixSeconds.of(second))
    expect hashes_as_it_compares(time.UnixMilliseconds.of(first), time.UnixMilliseconds.of(second))
    expect hashes_as_it_compares(time.time_of_day(first), time.time_of_day(second))
    expect hashes_as_it_compares(time.date(first), time.date(second))
    expect hashes_as_it_compares(time.date(first).year_month(), time.date(second).year_month())
  }
}

// The hash of a text, with one loop for every size.
fn plain_hash(bytes: [u8], seed: u64) -> u64 {
  size = bytes.size
  var words: List<u64> = [u64(size)]
  if size >= 8 {
    for at in 0..size by 8 { words.push(bytes.load_le64(min(at, size - 8))) }
  } else if size >= 4 {
    words.push(u64(bytes.load_le32(0)) + (u64(bytes.load_le32(size - 4)) << 32))
  } else if size >= 1 {
    words.push(u64(bytes[0]) + 256 * u64(bytes[size / 2]) + 65_536 * u64(bytes[size - 1]))
  }

  var state = seed
  for word in words { state = mix_word(state, word) }
  folded_product(state, scramble_multiplier)
}

test "a text of any size has the plain hash" (text: Text, seed: u64) {
  var longer = text + "Any text will do here, so long as it has more than 64 bytes in all."
  while longer.pop() is not none {
    expect hash_of<Text>(longer, seed) == plain_hash(longer.bytes, seed)
    expect hash_of<Str>(longer, seed) == plain_hash(longer.bytes, seed)
  }
}

test "texts are the same key only if every byte is the same, at every size" {
  for size in 0..70 {
    text = "a".repeat(size)
    expect same_key<Text>(text, "a".repeat(size))
    expect not same_key<Text>(text, text + "a") and not same_key<Text>(text + "a", text)
    for at in 0..size {
      expect not same_key<Text>(text, "a".repeat(at) + "b" + "a".repeat(size - at - 1))
    }
  }
}

data Cell { row: u64, column: u64 }
type Serial = distinct u64
type Side = left | right

Cell is Hashed {
  fn hash(self, state: u64) -> u64 { Hashed.hash((@row, @column), state) }
}

Serial is Hashed {
  fn hash(self, state: u64) -> u64 { state ^ u64(self) }
}

Side is Hashed {
  fn hash(self, state: u64) -> u64 { state ^ u64(Int(self)) }
}

// The code for every record, wrapper or variant would fit these types too.
test "a type's own hash is never taken to be spread" {
  expect not Cell.is_spread and not Serial.is_spread and not Side.is_spread
  expect all_differ([(Serial(0), Serial(1)), (Serial(1), Serial(0))])
}

test "the seed counts, whatever a hash does with its state" {
  key = Unspread(7, each(Mixing.all))
  expect hash_of<Unspread>(key, 1) != hash_of<Unspread>(key, 2)
}

// A map to fill with `size` keys, and the capacity and the mean hit that it should then have.
data Filling { size: Size, capacity: Size, seed: u64 = 0, mean_hit_under: F64 = 1.1 }

// Whether each key keeps its own value, and probes are as short as they are for random keys.
fn spreads_well<K: Key + Hashed + Owned>(filling: Filling, key_at: fn(Int) -> K) -> Bool {
  var map = OverflowMap<K, Int>.new(filling.seed)
  for at in 0..filling.size {
    map.put(key_at(at), at)

    // Keys that collide would take minutes to add.
    if map.drift() > filling.size { return false }
  }

  for at in 0..filling.size {
    if map.get(key_at(at)) != at { return false }
  }

  probes = map.probe_lengths()
  map.size == filling.size
    and map.capacity() == filling.capacity
    and probes.mean_hit < filling.mean_hit_under
    and probes.longest_hit <= 20
}

test "narrow integers are told apart and spread, over their whole ranges" {
  set_time_limit(120s)
  expect spreads_well<i8>(Filling { size: 256, capacity: 384 }, at => i8(at - 128))

  wide = Filling { size: 65_536, capacity: 98_304 }
  expect spreads_well<i16>(wide, at => i16(at - 32_768))
  expect spreads_well<u16>(wide, at => u16(at))
  expect spreads_well<i32>(wide, at => i32((at - 32_768) * 65_536))
  expect spreads_well<u32>(wide, at => u32(at * 65_536))
}

test "pairs of ids with a simple hash don't collide" {
  expect spreads_well<(Unspread, Unspread)>(Filling { size: 50 * 50, capacity: 3072 }, at => {
    (Unspread(u64(at / 50), :by_xor), Unspread(u64(at % 50), :by_xor))
  })
}

test "evenly spaced ids with a simple hash don't crowd together" {
  full = Filling { size: 768, capacity: 768 }
  expect spreads_well<Unspread>(full, at => Unspread(u64(at) << 14, :by_xor))
}

test "lists of colors spread, though a color's hash ignores its state" {
  set_time_limit(120s)
  expect spreads_well<List<Unspread>>(Filling { size: 65_536, capacity: 98_304 }, at => {
    List.filled_by(8, place => color((at >> (2 * place)) & 3))
  })
}

test "pairs of colors spread, though a color's hash ignores its state" {
  set_time_limit(120s)
  grid = Filling { size: 400 * 250, capacity: 196_608 }
  expect spreads_well<(Unspread, Unspread)>(grid, at => (color(at / 250), color(at % 250)))
}

type Wrapped = distinct Unspread
type Link = between(Unspread, Unspread) | unlinked
type Shift = Int where 0 <= it <= 52

// A key of two parts stands for a point in a grid of 48 by 64, which just fills a table.
fn expect_spread_in_every_place(mixing: Mixing, shift: Shift, seed: u64) {
  grid = Filling { size: 48 * 64, capacity: 48 * 64, seed, mean_hit_under: 1.12 }
  ids = List.filled_by(grid.size, number => Unspread(u64(number) << shift, mixing))
  expect spreads_well<Unspread>(grid, at => ids[at])
  expect spreads_well<(Unspread, Unspread)>(grid, at => (ids[at / 64], ids[at % 64]))
  expect spreads_well<(Unspread, Int)>(grid, at => (ids[at / 64], at % 64))
  expect spreads_well<(Int, Unspread)>(grid, at => (at / 64, ids[at % 64]))
  expect spreads_well<(Wrapped, Int)>(grid, at => (Wrapped(ids[at / 64]), at % 64))
  expect spreads_well<Link>(grid, at => :between(ids[at / 64], ids[at % 64]))
  expect spreads_well<List<Unspread>>(grid, at => [ids[at / 64], ids[at % 64]])
  expect spreads_well<[Unspread; 2]>(grid, at => [ids[at / 64], ids[at % 64]])
  expect spreads_well<(Text, Wrapped?)>(grid, at => ("{at / 64}", Wrapped(ids[at % 64])))
}

test "a hash needn't spread its bits or use its state, wherever it comes in a key" (
  mixing: Mixing,
  shift: Shift,
  seed: u64,
) {
  set_time_limit(120s)
  expect_spread_in_every_place(mixing, shift, seed)
}

// Two parts are likeliest to cancel when both are small numbers, and the seed adds nothing.
test "each kind of hash spreads small numbers under the default seed" {
  set_time_limit(120s)
  expect_spread_in_every_place(each(Mixing.all), shift: 0, seed: 0)
}
