// Adds and renames keys in the order that `entries` lists them, in full tables.
import overflow_map { OverflowMap }
import ./support/maps { check_probes, listed_keys, tenfold_map }

fn check_filling_a_cache() {
  size = 98_304
  var cache = OverflowMap<Int, Int>.new(), ages = Deque<Int>()
  for round in 0..28 {
    batch = tenfold_map(70_000, first: 70_000 * round)
    for at, (key, value) in batch.entries() {
      if cache.size == size and ages.pop_front() is some(oldest) { cache.remove(oldest) }
      cache.put(key, value)
      ages.push_back(key)
      if round > 0 and at % 5000 == 0 { check_probes(cache) }
    }
  }

  if cache.size != size or cache.capacity() != size { panic("the table changed size") }
  check_probes(cache)
}

fn check_renaming_every_key() {
  size = 786_432
  var map = tenfold_map(size)
  keys = listed_keys(map)
  for at, key in keys {
    if map.rename(key, size + at) != :renamed { panic("a rename was refused") }
    if at % 50_000 == 0 { check_probes(map) }
  }

  for at, key in keys {
    if map.get(size + at) != 10 * key { panic("a key has the wrong value") }
  }

  if keys.size != size or map.capacity() != size { panic("the table changed size") }
  check_probes(map)
  if map.probe_lengths().longest_hit > 12 { panic("a key went far from home") }
}

fn main() {
  check_renaming_every_key()
  check_filling_a_cache()
}
