// Tests of `entries`, and of adding and removing keys in its order.
import ../test/support/maps { listed_keys, tenfold_map }

test "a listing of a cleared map or a new one visits nothing" {
  var map = tenfold_map(30)
  map.clear()
  expect map.capacity() == 48 and listed_keys(map).is_empty()
  expect listed_keys(OverflowMap<Int, Int>.new()).is_empty()
}

test "two listings of one map don't disturb each other" {
  map = tenfold_map(30)
  var pairs = List<(Int, Int)>()
  for (outer, _) in map.entries() {
    for (inner, _) in map.entries() { pairs.push((outer, inner)) }
  }

  expect pairs.size == 900 and Set.of(pairs).size == 900
}

// The keys arrive sorted by their homes, which makes some tables quadratic.
test "copying one map into another keeps probes short on the way" {
  source = tenfold_map(10_000)
  var map = OverflowMap<Int, Int>.new(), chunks_read = 0
  for (key, value) in source.entries() {
    map.put(key, value)
    chunks_read += map.probe_length(key)
  }

  expect chunks_read < 2 * source.size
}

// A listing's order matters most to a table of about its own size.
type SourceSize = Int where crowded_size / 4 <= it <= 2 * crowded_size
type Leaving = by_removal | by_rename

// Random keys give about 1.5, here and in the next test.
test "keys may arrive in the order of listings, whatever the size of those maps" (
  source_size: SourceSize,
  seed: u64,
) {
  set_time_limit(120s)
  var cache = tenfold_map(crowded_size, seed: seed), arrivals = keys_below(crowded_size)
  while arrivals.size < 5 * crowded_size {
    arrivals += listed_keys(tenfold_map(source_size, first: arrivals.size, seed: seed))
  }

  // README.md gives this limit. Each pass then arrives a little before the same one leaves.
  is_just_smaller = crowded_size * 92 / 100 < source_size < crowded_size
  expect mean_miss_over(edit cache, arrivals.size - crowded_size, gap: 100, (edit map, at) => {
    key = arrivals[crowded_size + at]
    map.remove(arrivals[at])
    map.put(key, 10 * key)
  }) < if is_just_smaller { 2.0 } else { 1.8 }
}

test "keys may leave in the order of a listing, time after time" (leaving: Leaving, seed: u64) {
  set_time_limit(120s)
  var sessions = tenfold_map(crowded_size, seed: seed), total = 0.0
  for round in 1..=3 {
    keys = listed_keys(sessions)
    total += mean_miss_over(edit sessions, keys.size, gap: 100, (edit map, at) => {
      (key, new_key) = (keys[at], round * crowded_size + at)
      match leaving {
        :by_removal => map.put(new_key, map.remove(key) else panic("the key was listed"))
        :by_rename => expect map.rename(key, new_key) == :renamed
      }
    })
  }

  expect total / 3.0 < 1.8
}
