// Adds and renames keys in the order that `entries` lists them, in full tables.
import overflow_map { OverflowMap }

fn tenfold_map(first: Int, count: Size) -> OverflowMap<Int, Int> {
  var map = OverflowMap<Int, Int>.new()
  for key in first..first + count { map.put(key, 10 * key) }
  map
}

fn check_probes(map: OverflowMap<Int, Int>) {
  probes = map.probe_lengths()
  if probes.mean_hit >= 1.1 or probes.mean_miss >= 1.8 { panic("the probes got long") }
}

fn check_filling_a_cache() {
  size = 98_304
  var cache = OverflowMap<Int, Int>.new(), ages = Deque<Int>()
  for round in 0..28 {
    batch = tenfold_map(70_000 * round, 70_000)
    for at, (key, value) in batch.entries() {
      if cache.size == size and ages.pop_front() is some(oldest) { cache.remove(oldest) }
      cache.put(key, value)
      ages.push_back(key)
      if round > 0 and at % 5000 == 0 { check_probes(cache) }
    }
  }

  if cache.size != size or cache.capacity() != size { panic("the table changed size") }
  check_probes(cache)
}

fn main() { check_filling_a_cache() }
