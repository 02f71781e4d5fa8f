// Tests of the probe lengths that the map reports.
import ../test/support/maps { tenfold_map }

test "an empty map has no probes to report" {
  map = OverflowMap<Int, Int>.new()
  expect map.probe_length(1) == 0 and map.drift() == 0
  expect map.probe_lengths()
    == ProbeLengths { keys_by_distance: [], longest_hit: 0, mean_hit: 0.0, mean_miss: 0.0 }
}

test "it reports the probe lengths of keys that all collide" {
  map = one_clump(32)
  expect map.drift() == 15 + 2 * 2
  expect map.probe_lengths().keys_by_distance == [15, 15, 2] and map.reports_true_hits()
  expect map.probe_length(clumped(99, 1)) == 3
}

test "the estimate for misses is close to what real ones take" {
  var map = tenfold_map(12_288), keys = keys_below(12_288)
  churn(edit map, edit keys, 12_288)
  var total = 0
  for key in 1..=20_000 { total += map.probe_length(-key) }
  expect (map.probe_lengths().mean_miss / (F64(total) / 20_000.0) - 1.0).abs() < 0.05
}

test "the report on a large table agrees with each key's probe length" {
  set_time_limit(120s)
  var map = tenfold_map(large_size), counts = List<Size>(), total = 0

  // Turnover leaves keys further out, and gaps among a chunk's guests.
  turns = each(0, large_size)
  for oldest in 0..turns {
    map.remove(oldest)
    map.put(oldest + large_size, 0)
  }

  for key in turns..turns + large_size {
    length = map.probe_length(key)
    counts.grow_to(length, 0)
    counts[length - 1] += 1
    total += length
  }

  probes = map.probe_lengths()
  expect probes.keys_by_distance == counts and probes.longest_hit == counts.size
  expect (probes.mean_hit - F64(total) / F64(large_size)).abs() < 1e-12

  misses = List.filled_by(100_000, at => map.probe_length(-1 - at))
  expect (probes.mean_miss / (F64(misses.sum()) / 100_000.0) - 1.0).abs() < 0.05
}
