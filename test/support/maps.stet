// Maps of numbers, for the tests and the scripts.
import overflow_map { OverflowMap }

// Returns a map of `size` keys that count up from `first`. Each value is ten times its key.
pub fn tenfold_map(size: Size, first: Int = 0, seed: u64 = 0) -> OverflowMap<Int, Int> {
  var map = OverflowMap<Int, Int>.new(seed)
  for key in first..first + size { map.put(key, 10 * key) }
  map
}

pub fn listed_keys(map: OverflowMap<Int, Int>) -> List<Int> { map.entries().map(entry => entry.0) }

// Panics unless the probes are about as short as a turnover of random keys leaves them.
pub fn check_probes(map: OverflowMap<Int, Int>) {
  probes = map.probe_lengths()
  if probes.mean_hit >= 1.1 or probes.mean_miss >= 1.8 { panic("the probes got long") }
}
