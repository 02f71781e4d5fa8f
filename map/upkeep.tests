// Tests of sweeps and tidying, and then of saturated counters and recounts.
import ../plain { PlainMap }
import ../test/support/maps { tenfold_map }

test "lookups stay short however long the turnover goes on" {
  var map = tenfold_map(3072), keys = keys_below(3072)
  for _ in 0..10 {
    churn(edit map, edit keys, 2 * 3072)
    probes = map.probe_lengths()

    // With no sweeps, these settle at about 1.18 and 3.5.
    expect probes.mean_hit < 1.1 and probes.mean_miss < 1.8 and map.is_sound()
  }
}

test "a removal moves at most one chunk's keys, and none further from home" {
  var map = OverflowMap<Clumped, Int>.new(), total_moved = 0
  keys = List.filled_by(190, id => clumped(id, 5))
  for key in keys { map.put(key, key.id) }
  for at, gone in keys {
    rest = keys[at + 1..]
    before = rest.map(key => map.probe_length(key))
    map.remove(gone)
    var moved = 0
    for i, key in rest {
      expect map.get(key) == key.id and map.probe_length(key) <= before[i]
      moved += Int(map.probe_length(key) < before[i])
    }

    expect moved <= 15 and map.is_sound()
    total_moved += moved
  }

  expect total_moved > 0
}

test "tidying undoes the drift of a long turnover" {
  var map = tenfold_map(3072), keys = keys_below(3072)
  churn(edit map, edit keys, 10_000)
  expect not map.is_tidy()
  map.tidy()
  expect map.is_tidy() and map.is_sound() and keys.all(key => map.get(key) == 10 * key)
}

test "tidying goes on until no key can move" {
  var map = tenfold_map(384), keys = keys_below(384)
  for _ in 0..100 {
    churn(edit map, edit keys, 100)
    map.tidy()
    expect map.is_tidy()
  }
}

// The rest are about saturated counters, under each kind of removal.

test "a saturated counter stays put until a recount, and no key is lost meanwhile" {
  var map = one_clump(400)
  home = try map.true_counts().find(385)

  // A recount is due after 232 removals, which is the 168 keys that are left plus the 64 chunks.
  for id in 0..231 {
    map.remove(clumped(id, 1))
    expect map.counters()[home] == 255 and map.is_sound()
  }

  expect map.true_counts()[home] < 255
  for id in 231..400 { expect map.get(clumped(id, 1)) == id }

  map.remove(clumped(231, 1))
  expect map.counters() == map.true_counts()
  for id in 232..400 { expect map.get(clumped(id, 1)) == id }
}

test "remove_any takes only its own key from beyond saturated counters, and recounts when due" {
  var map = one_clump(400), is_gone = List.filled(400, false)
  for removals in 1..=400 {
    (key, value) = try map.remove_any()
    expect value == key.id and not replace(edit is_gone[key.id], true)
    for id in 0..400 {
      expected: Int? = if is_gone[id] { none } else { id }
      expect map.get(clumped(id, 1)) == expected
    }

    // As with `remove`, the recount is due after 232 removals.
    expect map.is_sound() and map.counters().has(255) == (removals < 232)
  }

  expect map.remove_any() is none
}

test "steps remove only their own keys from beyond saturated counters" {
  var map = one_clump(400), is_gone = List.filled(400, false), steps = 0
  map.start_scan()
  while map.keys_waiting() > 0 {
    map.step_scan(1, (key, edit _) => {
      is_gone[key.id] = key.id % 2 == 0
      key.id % 2 == 1
    })

    steps += 1
    if steps % 50 == 0 { map.tidy() }
    expect map.keys_waiting() == 400 - steps and map.is_sound()
    for id in 0..400 {
      expected: Int? = if is_gone[id] { none } else { id }
      expect map.get(clumped(id, 1)) == expected
    }
  }

  expect steps == 400 and map.size == 200 and is_gone == List.filled_by(400, id => id % 2 == 0)
}

// Returns the plain map that has the keys of `one_clump`.
fn plain_clump(size: Size) -> PlainMap<Clumped, Int> {
  var plain = PlainMap<Clumped, Int>.new(0)
  for id in 0..size { plain.put(clumped(id, 1), id) }
  plain
}

test "a step recounts at the very removal at which that's due" {
  var map = one_clump(400), plain = plain_clump(400)
  map.start_scan()
  plain.start_scan()
  limit = each(231, 232, 300)
  map.step_scan(limit, (key, edit value) => {
    expect plain.show(key, value, false) == value
    false
  })

  // As with `remove`, the recount is due after 232 removals.
  expect map.agrees_with(plain) and map.counters().has(255) == (limit < 232)
  expect map.removals_since_recount == limit % 232
}

test "renames leave a saturated counter alone until a recount is due" {
  var map = one_clump(400), plain = plain_clump(400)
  map.start_scan()
  plain.start_scan()

  // The first 400 renames break up the clump. The recount is due at the 400 keys plus 64 chunks.
  for id in 0..464 {
    old_key = if id < 400 { clumped(id, 1) } else { Clumped { group: id, id } }
    new_key = Clumped { group: id + 400, id: id + 400 }
    expect map.counters().has(255)
    expect map.rename(old_key, new_key) == :renamed and plain.rename(old_key, new_key) == "renamed"
    expect map.is_sound() and map.agrees_with(plain)
  }

  expect map.counters() == map.true_counts() and not map.counters().has(255)
}

test "a recount leaves a counter saturated if that many keys are still beyond it" {
  var map = one_clump(each(269, 270, 271, 300))
  counters = map.counters()
  map.recount()
  expect map.counters() == counters and map.is_sound()
}

test "a counter is recounted even if no key is left beyond it" {
  var map = one_clump(400)
  map.retain((key, edit _) => key.id < 15)
  expect map.drift() == 0 and map.counters().sum() == 0
}

test "removals never recount a table that has no saturated counter" {
  var map = tenfold_map(768), keys = keys_below(768)
  churn(edit map, edit keys, 5000)
  expect map.removals_since_recount == 5000 and not map.directory.has_stale_counter
}

// Every removal here leaves a counter stale, so only the count of removals holds a recount back.
test "a large table is recounted only when that's due, and the count then starts again" {
  set_time_limit(120s)
  var map = OverflowMap<Clumped, Int>.new(), recounts = List<Int>()
  for id in 0..300 { map.put(Clumped { group: 0, id }, id) }
  for id in 1..=90_000 { map.put(Clumped { group: id, id }, id) }
  for oldest in 0..250_000 {
    expect map.remove(Clumped { group: 0, id: oldest }) == oldest
    if map.removals_since_recount == 0 { recounts.push(oldest + 1) }
    expect map.removals_since_recount == oldest + 1 - (recounts.last() else 0)
    map.put(Clumped { group: 0, id: oldest + 300 }, oldest + 300)
  }

  // That's the 90,299 keys plus the 8,192 chunks.
  expect recounts == [98_491, 2 * 98_491]
}

test "turnover among keys that saturate counters loses nothing, and doesn't grow the table" {
  var map = one_clump(384)
  for id in 0..1000 {
    expect map.remove(clumped(id, 1)) == id
    map.put(clumped(id + 384, 1), id + 384)
    if id % 100 == 0 { expect map.is_sound() }
  }

  expect map.capacity() == 384
  for id in 1000..1384 { expect map.get(clumped(id, 1)) == id }
}

type Group = first | second
type CrowdedStep = add(Group, RunSize) | remove_oldest(Group, RunSize) | drop(Group) | tidy
type CrowdedSteps = List<CrowdedStep> where it.size <= 12

// The other generated tests seldom saturate a counter. This one starts with two long paths that do,
// and the seed decides where they cross.
test "keys are found and counters stay sound beyond saturated counters" (
  steps: CrowdedSteps,
  seed: u64,
) {
  set_time_limit(120s)
  var map = OverflowMap<Clumped, Int>.new(seed), oldest = [0, 0], next = [290, 290]
  for id in 0..290 {
    for group in 0..2 { map.put(Clumped { group, id }, id) }
  }

  for step in steps {
    match step {
      :add(group, count) => for _ in 0..count {
        id = next[Int(group)]
        expect map.put(Clumped { group: Int(group), id }, id) is none
        next[Int(group)] += 1
      }
      :remove_oldest(group, count) => for _ in 0..min(
        count,
        next[Int(group)] - oldest[Int(group)],
      ) {
        id = oldest[Int(group)]
        expect map.remove(Clumped { group: Int(group), id }) == id
        oldest[Int(group)] += 1
      }
      :drop(group) => {
        map.retain((key, edit _) => key.group != Int(group))
        oldest[Int(group)] = next[Int(group)]
      }
      :tidy => map.tidy()
    }

    expect map.is_sound()
    if step is :drop(_) | :tidy { expect map.is_tidy() }
  }

  for group in 0..2 {
    for id in 0..next[group] {
      expected: Int? = if id >= oldest[group] { id } else { none }
      expect map.get(Clumped { group, id }) == expected
    }
  }
}
