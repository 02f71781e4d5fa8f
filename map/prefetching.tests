// Tests that prefetching changes no answer.
import ../plain { PlainMap }

test "a table that's large enough to prefetch is the same as the plain map's" {
  set_time_limit(120s)
  var map = OverflowMap<Clumped, Int>.new(), plain = PlainMap<Clumped, Int>.new(0)
  map.reserve(keys_per_chunk * min_chunks_to_prefetch)
  plain.reserve(keys_per_chunk * min_chunks_to_prefetch)

  // Groups of 20 spill out of their homes, and the sweeps get to the end of the table.
  for id in 0..20_000 {
    key = Clumped { group: id / 20, id }
    expect map.put(key, id) == plain.put(key, id)
    gone = Clumped { group: (id - 2000) / 20, id: id - 2000 }
    expect map.remove(gone) == plain.remove(gone)
  }

  expect map.agrees_with(plain) and map.is_sound()
  expect map.probe_lengths().keys_by_distance.sum() == 2000 and map.drift() > 0
}
