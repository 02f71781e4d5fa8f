// Tests of what a scan shows, then of scans under renames, and then of probes while keys expire.
import random
import ../test/support/maps { tenfold_map }

test "a step shows as many waiting keys as its limit, or all that are left" {
  var map = OverflowMap<Int, Int>.new(), shown = List<Int>()
  expect map.keys_waiting() == 0
  map.start_scan()
  expect step_keys(edit map, 10).is_empty() and map.keys_waiting() == 0 and map.capacity() == 0
  for key in 0..10 { map.put(key, 10 * key) }
  expect step_keys(edit map, 10).is_empty()

  map.start_scan()
  for (limit, count, left) in [(0, 0, 10), (4, 4, 6), (4, 4, 2), (4, 2, 0), (4, 0, 0)] {
    keys = step_keys(edit map, limit)
    expect keys.size == count and map.keys_waiting() == left
    shown += keys
  }

  expect shown.sorted() == keys_below(10)
}

test "a key that's removed or added doesn't wait, and one that's changed still does" {
  var map = tenfold_map(10)
  map.start_scan()
  map.remove(3)
  map.remove(4)
  map.put(4, 40)
  map.put(5, 55)
  map.put(10, 100)
  expect map.keys_waiting() == 8

  shown = step_entries(edit map, 100).sorted()
  expect shown == [(0, 0), (1, 10), (2, 20), (5, 55), (6, 60), (7, 70), (8, 80), (9, 90)]
  expect map.size == 10
}

test "a key that's edited through get_str still waits, and is shown with its new value" {
  var map = OverflowMap<Text, Int>.new()
  map.put("", 1)
  map.put("é", 2)
  map.start_scan()
  if edit get_str(edit map, "") is some(value) { value += 10 }
  expect get_str(map, "e") is none and map.size == 2 and map.keys_waiting() == 2
  expect step_entries(edit map, 10).sorted() == [("", 11), ("é", 2)]
}

test "a scan can be started again, filtered, canceled and cleared" {
  var map = tenfold_map(100), filtered = 0
  map.start_scan()
  expect step_keys(edit map, 30).size == 30 and map.keys_waiting() == 70
  map.start_scan()
  expect map.keys_waiting() == 100
  map.retain((key, edit _) => {
    filtered += 1
    key % 2 == 0
  })

  expect filtered == 100 and map.keys_waiting() == 50
  map.cancel_scan()
  expect map.keys_waiting() == 0 and map.size == 50 and step_keys(edit map, 100).is_empty()

  map.start_scan()
  map.clear()
  for key in 0..10 { map.put(key, 10 * key) }
  expect map.keys_waiting() == 0 and step_keys(edit map, 100).is_empty()
}

test "a copy of a map has its own scan, which goes on in the same order" {
  var map = tenfold_map(100)
  map.start_scan()
  _ = step_keys(edit map, 30)

  var twin = copy map
  shown = step_entries(edit twin, 100, is_kept: false)
  expect shown.size == 70 and twin.size == 30
  expect map.size == 100 and map.keys_waiting() == 70
  expect step_entries(edit map, 100) == shown
}

test "the same seed and calls show the same order, and a step that shows nothing doesn't count" (
  seed: u64,
) {
  var first = tenfold_map(100, seed: seed), second = tenfold_map(100, seed: seed)
  expect step_keys(edit second, 5).is_empty()
  first.start_scan()
  second.start_scan()
  expect step_keys(edit second, 0).is_empty()
  expect step_keys(edit first, 100) == step_keys(edit second, 100)
}

test "a scan edits and removes values that can't be copied" {
  var tickets = tickets_by_row(50)
  tickets.start_scan()
  tickets.reserve(100)
  tickets.step_scan(50, (_, edit ticket) => {
    ticket.number += 100
    ticket.number < 120
  })

  expect tickets.size == 20 and tickets.keys_waiting() == 0
  for (row, ticket) in tickets.entries() { expect row == "row {ticket.number - 100}" }
}

test "the same keys wait after the table grows and shrinks" {
  set_time_limit(120s)
  var map = tenfold_map(large_size)
  map.start_scan()
  var shown = step_keys(edit map, 40_000)
  for key in large_size..large_size + 300_000 { map.put(key, 10 * key) }
  expect map.capacity() == 786_432 and map.keys_waiting() == large_size - 40_000

  shown += step_keys(edit map, 40_000)
  for key in large_size..large_size + 300_000 { map.remove(key) }
  map.shrink_to_fit()
  expect map.capacity() == large_size and map.keys_waiting() == large_size - 80_000

  shown += step_keys(edit map, 40_000)
  expect shown.sorted() == keys_below(large_size) and map.keys_waiting() == 0
}

test "a scan follows its keys through evictions, and doesn't change which are evicted" {
  set_time_limit(120s)
  var map = tenfold_map(large_size), unscanned = tenfold_map(large_size)
  var times_shown = List.filled(large_size, 0), next = large_size, steps = 0
  map.start_scan()
  while map.keys_waiting() > 0 {
    steps += 1
    expect steps <= 984
    for key in step_keys(edit map, 100) {
      expect key < large_size
      times_shown[key] += 1
    }

    for _ in 0..30 {
      expect map.remove_any() == unscanned.remove_any()
      map.put(next, 10 * next)
      unscanned.put(next, 10 * next)
      next += 1
    }
  }

  for key, times in times_shown { expect times == 1 or (times == 0 and not map.has(key)) }
  expect map.slots == unscanned.slots and map.drift() == unscanned.drift()
}

test "a scan finds the last few keys of a large table" {
  set_time_limit(120s)
  var map = tenfold_map(large_size)
  map.start_scan()
  map.retain((key, edit _) => key < 3)
  expect step_keys(edit map, 2).size == 2 and step_keys(edit map, 2).size == 1
}

type Meddling = turn_over(RunSize) | evict(RunSize) | filter(RunSize) | reserve(u8) | shrink | tidy

// The generated steps above seldom keep a scan going for long. This one takes a step after each
// call, in a full table whose keys have drifted, and only looks at what a caller can see.
test "a scan shows each key once unless it's removed first, whatever comes between steps" (
  calls: List<(Meddling, RunSize)>,
  groups: Groups,
  seed: u64,
) {
  set_time_limit(120s)
  var map = OverflowMap<Clumped, Int>.new(seed), waiting = Set<Clumped>(), next = 384
  for id in 0..384 {
    map.put(clumped(id, groups), id)
    waiting.add(clumped(id, groups))
  }

  map.start_scan()
  for (call, limit) in calls {
    match call {
      // Every other key that goes comes straight back.
      :turn_over(count) => for _ in 0..count {
        gone = clumped(next - 384, groups)
        if map.remove(gone) is not none and next % 2 == 0 {
          map.put(gone, 0)
        } else {
          map.put(clumped(next, groups), 0)
        }

        waiting.swap_remove(gone)
        next += 1
      }
      :evict(count) => for _ in 0..count { map.remove_any() }
      :filter(factor) => map.retain((key, edit _) => key.id % (factor + 5) != 0)
      :reserve(more) => map.reserve(8 * Int(more))
      :shrink => map.shrink_to_fit()
      :tidy => map.tidy()
    }

    waiting.retain(key => map.has(key))
    expect map.keys_waiting() == waiting.size
    map.step_scan(limit, (key, edit _) => {
      expect waiting.has(key)
      waiting.swap_remove(key)
      key.id % 3 != 0
    })
  }

  expect map.keys_waiting() == waiting.size and map.marked_keys() == waiting
}

test "no renamed entry waits for a scan, and nor does a new one under its old key" {
  var map = tenfold_map(10)
  map.start_scan()
  seen = step_keys(edit map, 4)
  map.put(10, 10)
  for key in 5..=10 { expect map.rename(key, key + 100) == :renamed }
  for key in 5..10 { map.put(key, 10 * key) }

  rest = [0, 1, 2, 3, 4].filter(key => not seen.has(key))
  expect map.keys_waiting() == rest.size and step_keys(edit map, 100).sorted() == rest
}

test "renaming the last key that waits ends the scan" {
  var map = tenfold_map(each(1, 100))
  map.start_scan()
  seen = step_keys(edit map, map.size - 1)
  last = try keys_below(map.size).find_where(key => not seen.has(key))
  expect map.rename(last, -1) == :renamed and map.keys_waiting() == 0
  expect step_keys(edit map, 100).is_empty()
}

test "a key that's been shown isn't shown again when another entry is renamed to it" {
  var map = tenfold_map(2)
  map.start_scan()
  shown = step_keys(edit map, 1)[0]
  other = 1 - shown
  expect map.rename(shown, 9) == :renamed and map.keys_waiting() == 1
  expect map.rename(other, shown) == :renamed and map.keys_waiting() == 0
  expect step_keys(edit map, 10).is_empty()

  map.start_scan()
  expect step_entries(edit map, 10).sorted() == [(shown, 10 * other), (9, 10 * shown)]
}

test "a rename ends a key's wait for good, unless it's refused" {
  var map = tenfold_map(10)
  map.start_scan()
  expect map.rename(3, 100) == :renamed and map.keys_waiting() == 9
  expect map.rename(4, 5) == :taken and map.rename(4, 4) == :taken
  expect map.rename(20, 21) == :missing and map.keys_waiting() == 9
  expect map.rename(100, 3) == :renamed and map.keys_waiting() == 9
  expect step_entries(edit map, 100, is_kept: false).sorted()
    == [0, 1, 2, 4, 5, 6, 7, 8, 9].map(key => (key, 10 * key))

  expect map.size == 1 and map.get(3) == 30
}

test "a scan of a large table shows just the keys that weren't renamed before their turn" {
  set_time_limit(120s)
  var map = tenfold_map(large_size), keys = keys_below(large_size)
  var waiting = Set.of(keys), next = large_size, rng = random.new(1)
  map.start_scan()
  while map.keys_waiting() > 0 {
    for key in step_keys(edit map, 100) {
      expect waiting.has(key)
      waiting.swap_remove(key)
    }

    for _ in 0..30 {
      old_key = replace(edit keys[rng.below(large_size)], next)
      expect map.rename(old_key, next) == :renamed
      waiting.swap_remove(old_key)
      next += 1
    }
  }

  expect waiting.is_empty() and map.size == large_size and map.capacity() == large_size
}

// Each value says which entry it is. A key that's freed is often reused, by one that's been shown
// or by one that waits.
test "a scan shows each key once unless it's renamed first, however keys are reused" (
  groups: Groups,
  limit: RunSize,
  seed: u64,
) {
  set_time_limit(120s)
  var map = OverflowMap<Clumped, Int>.new(seed), rng = random.new(seed)
  var ids = keys_below(96), waiting = Set.of(ids)
  for id in ids { map.put(clumped(id, groups), id) }
  map.start_scan()
  while map.keys_waiting() > 0 {
    for _ in 0..30 {
      (entry, new_id) = (rng.below(96), rng.below(150))
      outcome = map.rename(clumped(ids[entry], groups), clumped(new_id, groups))
      expect outcome == if ids.has(new_id) { :taken } else { :renamed }
      if outcome == :renamed { waiting.swap_remove(replace(edit ids[entry], new_id)) }
    }

    expect map.keys_waiting() == waiting.size
    map.step_scan(limit, (key, edit entry) => {
      expect key.id == ids[entry] and waiting.has(key.id)
      waiting.swap_remove(key.id)
      true
    })
  }

  expect waiting.is_empty()
}

test "expiring every key by steps keeps probes as short as removing random keys does" {
  set_time_limit(120s)
  batch = each(1, 48, 768, 3072)
  expiring = each(Choosing.by_whole_scans, Choosing.by_restarted_scans)
  expect expiring.mean_miss(batch) < 1.03 * Choosing.at_random.mean_miss(batch)
}

// An order that took crowded chunks first would leave only the roomy ones for the last steps.
test "probes stay short if only the first, the middle or the last steps of each scan expire keys" {
  set_time_limit(120s)
  first_to_expire = each(0, 14, 28)
  var map = tenfold_map(3072), next = 3072, misses = List<F64>()
  for _ in 0..80 {
    map.start_scan()
    for step in 0..32 {
      map.step_scan(96, (_, edit _) => not (first_to_expire <= step < first_to_expire + 4))
      for _ in map.size..3072 {
        map.put(next, 10 * next)
        next += 1
      }
    }

    misses.push(map.probe_lengths().mean_miss)
  }

  // That's what removing random keys gives.
  expect misses.sum() / 80.0 < 1.48 and map.capacity() == 3072
}
