// Tests of `remove_any`. The models in overflow_map.tests cover `remove`.

test "remove_any gives a key with its latest value, and nothing once the map is empty" {
  var map = OverflowMap<Int, Int>.new()
  expect map.remove_any() is none and map.capacity() == 0
  map.put(7, 1)
  map.put(7, 2)
  expect map.remove_any() == (7, 2)
  expect map.remove_any() is none and map.size == 0 and map.capacity() == 12
}

// Empties a map, and returns the keys in the order that they went.
fn evict_all(edit map: OverflowMap<Int, Int>) -> List<Int> {
  var keys = List<Int>()
  while map.remove_any() is some((key, _)) { keys.push(key) }
  keys
}

test "the same seed and calls evict the same keys, and a call on an empty map doesn't count" (
  seed: u64,
) {
  var first = OverflowMap<Int, Int>.new(seed), second = OverflowMap<Int, Int>.new(seed)
  first.reserve(100)
  second.reserve(100)
  expect second.remove_any() is none
  for key in 0..100 {
    first.put(key, 10 * key)
    second.put(key, 10 * key)
  }

  expect evict_all(edit first) == evict_all(edit second)
}

// Each key that goes comes back to the same slot. With room to spare, most are found by chunks.
test "every key has about the same chance to go, wherever it's stored" {
  var map = one_clump(45), times_evicted = List.filled(45, 0)
  map.reserve(each(0, 3000))
  for _ in 0..45 * 200 {
    (key, value) = try map.remove_any()
    times_evicted[key.id] += 1
    map.put(key, value)
  }

  expect times_evicted.all(times => 130 < times < 270)
}

test "a lone key is found wherever it is in a large table" {
  var map = OverflowMap<Int, Int>.new()
  map.reserve(49_152)
  for key in 0..200 {
    map.put(key, 10 * key)
    expect map.remove_any() == (key, 10 * key)
  }
}

test "evicting singly or in batches keeps probes as short as removing random keys does" {
  set_time_limit(120s)
  batch = each(1, 48, 768, 3072)
  expect Choosing.by_remove_any.mean_miss(batch) < 1.03 * Choosing.at_random.mean_miss(batch)
}
