// Adds and renames keys in the order that `entries` lists them, in full tables.
import overflow_map { OverflowMap }

fn tenfold_map(first: Int, count: Size) -> OverflowMap<Int, Int> {
  var map = OverflowMap<Int, Int>.new()
  for key in first..first + count { map.put(key, 10 * key) }
  map
}

fn check_probes(map: OverflowMap<Int, Int>) {
  probes = map.probe_lengths()
  if probes.mean_hit >= 1.1 or probes.mean_miss >= 1.8 { panic("the probes got long") }
}

fn check_filling_a_cache() {
  size = 98_304
  var cache = OverflowMap<Int, Int>.new(), ages = Deque<Int>()
  for round in 0..28 {
    batch = tenfold_map(70_000 * round, 70_000)
    for at, (key, value) in batch.entries() {
      if cache.size == size and ages.pop_front() is some(oldest) { cache.remove(oldest) }
      cache.put(key, value)
      ages.push_back(key)
      if round > 0 and at % 5000 == 0 { check_probes(cache) }
    }
  }

  if cache.size != size or cache.capacity() != size { panic("the table changed size") }
  check_probes(cache)
}

fn check_renaming_every_key() {
  size = 786_432
  var map = tenfold_map(0, size), keys = List<Int>()
  for (key, _) in map.entries() { keys.push(key) }
  for at, key in keys {
    if map.rename(key, size + at) != :renamed { panic("a rename was refused") }
    if at % 50_000 == 0 { check_probes(map) }
  }

  for at, key in keys {
    if map.get(size + at) != 10 * key { panic("a key has the wrong value") }
  }

  if keys.size != size or map.capacity() != size { panic("the table changed size") }
  check_probes(map)
  if map.probe_lengths().longest_hit > 12 { panic("a key went far from home") }
}

fn main() {
  check_renaming_every_key()
  check_filling_a_cache()
}
