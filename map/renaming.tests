// Tests of `rename`. Those of renames during a scan are in scanning.tests.
import random
import ../test/support/maps { tenfold_map }

test "a new map has nothing to rename, and gets no table" {
  var map = OverflowMap<Int, Int>.new()
  expect map.rename(1, 2) == :missing and map.size == 0 and map.capacity() == 0
}

test "a renamed entry has its latest value, and its old key is free again" {
  var map = tenfold_map(10)
  map.put(3, 33)
  expect map.rename(3, 100) == :renamed
  expect map.get(100) == 33 and not map.has(3) and map.size == 10
  expect map.rename(3, 101) == :missing and not map.has(101)
  expect map.put(3, 7) is none and map.get(100) == 33 and map.size == 11
}

test "a rename that answers missing or taken changes nothing" {
  var map = tenfold_map(10)
  if each(false, true) { map.start_scan() }
  before = copy map
  expect map.rename(4, 5) == :taken and map.rename(4, 4) == :taken
  for new_key in [5, 21, 20] { expect map.rename(20, new_key) == :missing }
  expect map.slots == before.slots and map.scan == before.scan
  expect map.removals_since_recount == 0 and map.is_sound()
}

test "two entries swap keys by way of a third" {
  var map = tenfold_map(2, first: 1)
  for (old_key, new_key) in [(1, 9), (2, 1), (9, 2)] {
    expect map.rename(old_key, new_key) == :renamed
  }

  expect map.get(1) == 20 and map.get(2) == 10 and not map.has(9) and map.size == 2
}

test "it renames values that can't be copied" {
  var tickets = tickets_by_row(50)
  expect tickets.rename("row 7", "row 8") == :taken and tickets.rename("row 7", "") == :renamed
  expect tickets.remove("")?.number == 7 and tickets.get("row 8")?.number == 8
  expect tickets.size == 49
}

test "it renames keys that all have one hash" {
  var map = one_clump(40)
  for id in 0..40 {
    expect map.rename(clumped(id, 1), clumped(id + 100, 1)) == :renamed
  }

  for id in 0..40 {
    expect map.get(clumped(id + 100, 1)) == id and not map.has(clumped(id, 1))
  }

  expect map.size == 40 and map.is_sound()
}

test "renames neither grow a full table nor keep making lookups slower" {
  set_time_limit(120s)
  var map = tenfold_map(3072), keys = keys_below(3072), rng = random.new(1)
  for new_key in 3072..21 * 3072 {
    expect map.rename(replace(edit keys[rng.below(3072)], new_key), new_key) == :renamed
    if new_key % 3072 != 0 { continue }
    probes = map.probe_lengths()
    expect probes.mean_hit < 1.1 and probes.mean_miss < 1.8
    expect map.capacity() == 3072 and map.is_sound()
  }

  for first_key, key in keys { expect map.get(key) == 10 * first_key }
}
