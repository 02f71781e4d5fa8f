// Tests of `retain`.
import ../test/support/maps { tenfold_map }

test "retain sees each key once, and recounts a counter that it leaves stale" {
  var map = one_clump(400), seen = List<Int>()
  map.retain((key, edit _) => {
    seen.push(key.id)
    key.id >= 380
  })

  expect seen.sorted() == keys_below(400)
  expect map.probe_lengths().keys_by_distance == [15, 5] and map.counters().sum() == 5
}

test "retain shows each key of a large table once, removes those turned down, and keeps edits" {
  set_time_limit(120s)
  var map = tenfold_map(large_size), times_seen = List.filled(large_size, 0)
  map.retain((key, edit value) => {
    times_seen[key] += 1
    value += 1
    key % 3 == 0
  })

  expect times_seen.all(times => times == 1) and map.size == large_size / 3
  for key in 0..large_size {
    expected: Int? = if key % 3 == 0 { 10 * key + 1 } else { none }
    expect map.get(key) == expected
  }

  expect map.is_sound() and map.is_tidy()
}
