import random

test "it stores, replaces and removes values" {
  var ages = OverflowMap<Text, Int>.new()
  expect ages.get("Ann") is none and ages.remove("Ann") is none and ages.capacity() == 0
  expect ages.put("Ann", 30) is none and ages.put("Ann", 31) == 30
  if edit ages.get("Ann") is some(age) { age += 1 }
  expect ages.has("Ann") and not ages.has("Bob") and ages.size == 1
  expect ages.remove("Ann") == 32 and ages.is_empty()
}

// Keys with the same `group` have the same hash, so a test can make as many collide as it likes.
type Clumped { group: Int, id: Int }

Clumped is Hashed {
  fn hash(self, state: u64) -> u64 { Hashed.hash(@group, state) }
}

fn clumped(id: Int, groups: Int) -> Clumped { Clumped { group: id % groups, id } }

// A step works on a run of keys, so that a short list of steps can fill chunks and empty them.
type Step = put(first: u8, count: RunSize, value: u8) | remove(first: u8, count: RunSize)
type RunSize = Int where 1 <= it <= 40
type Groups = Int where 1 <= it <= 300

test "it behaves like the built-in Map" (steps: List<Step>, groups: Groups, seed: u64) {
  var map = OverflowMap<Clumped, u8>.new(seed), model = Map<Clumped, u8>()
  for step in steps {
    match step {
      :put(first, count, value) => for id in Int(first)..Int(first) + count {
        key = clumped(id, groups)
        expect map.put(key, value) == model.put(key, value)
      }
      :remove(first, count) => for id in Int(first)..Int(first) + count {
        key = clumped(id, groups)
        expect map.remove(key) == model.swap_remove(key)
      }
    }

    expect map.size == model.size
  }

  for id in 0..300 {
    expect map.get(clumped(id, groups)) == model.get(clumped(id, groups))
  }
}

// Returns a map of the numbers below `size`, and a list of them.
fn numbers(size: Size) -> (OverflowMap<Int, Int>, List<Int>) {
  var map = OverflowMap<Int, Int>.new()
  for key in 0..size { map.put(key, -key) }
  (map, List.filled_by(size, key => key))
}

// Replaces random keys with new ones. `keys` lists those that are in the map.
fn churn(edit map: OverflowMap<Int, Int>, edit keys: [Int], count: Size) {
  var rng = random.new(1)
  first_new = (keys.max() else 0) + 1
  for key in first_new..first_new + count {
    gone = replace(edit keys[rng.below(keys.size)], key)
    expect map.remove(gone) == -gone
    expect map.put(key, -key) is none
  }
}

test "turnover never grows the table, even when it's exactly full" {
  var (map, keys) = numbers(each(12, 24, 100, 768))
  capacity = map.capacity()
  churn(edit map, edit keys, 10_000)
  expect map.capacity() == capacity and keys.all(key => map.get(key) == -key)
}

test "a full table grows for a new key, and not for a new value" {
  var (map, _) = numbers(24)
  map.put(0, 1)
  expect map.capacity() == 24
  map.put(24, 1)
  expect map.capacity() == 48
}

test "adding before removing grows a full table just once" {
  var (map, _) = numbers(24)
  for key in 24..5000 {
    map.put(key, -key)
    map.remove(key - 24)
    expect map.capacity() == 48
  }
}
