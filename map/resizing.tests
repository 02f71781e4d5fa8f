// Tests of when the table grows and shrinks, and of where its keys then go.
import ../plain { PlainMap }
import ../test/support/maps { tenfold_map }

test "turnover never grows the table, even when it's exactly full" {
  size = each(12, 24, 100, 768)
  var map = tenfold_map(size), keys = keys_below(size)
  capacity = map.capacity()
  churn(edit map, edit keys, 10_000)
  expect map.capacity() == capacity and keys.all(key => map.get(key) == 10 * key)
}

test "a full table grows for a new key, and not for a new value" {
  var map = tenfold_map(24)
  map.put(0, 1)
  expect map.capacity() == 24
  map.put(24, 1)
  expect map.capacity() == 48
}

test "a full table grows only once a new key's value is made, and its scan goes on" {
  var map = tenfold_map(12)
  map.start_scan()
  expect map.get_or_insert_by(12, () => fail Refused {}) fails Refused {}
  expect map.size == 12 and map.capacity() == 12 and map.keys_waiting() == 12

  expect map.get_or_insert_by(12, () => 120) == 120
  expect map.size == 13 and map.capacity() == 24 and map.keys_waiting() == 12
  expect step_keys(edit map, 100).sorted() == keys_below(12)
}

test "adding before removing grows a full table just once" {
  var map = tenfold_map(24)
  for key in 24..5000 {
    map.put(key, 10 * key)
    map.remove(key - 24)
    expect map.capacity() == 48
  }
}

test "only shrink_to_fit gives memory back" {
  var map = tenfold_map(100)
  map.reserve(0)
  map.clear()
  expect map.capacity() == 192
  map.shrink_to_fit()
  expect map.capacity() == 0
  map.reserve(13)
  expect map.capacity() == 24
}

test "reserving and shrinking change the capacity only when they have to" {
  var map = OverflowMap<Int, Int>.new()
  map.reserve(0)
  expect map.capacity() == 0

  for key in 0..5 { map.put(key, 10 * key) }
  map.reserve(7)
  expect map.capacity() == 12
  map.reserve(8)
  expect map.capacity() == 24

  for key in 5..=12 { map.put(key, 10 * key) }
  map.shrink_to_fit()
  expect map.capacity() == 24
  map.remove(12)
  map.shrink_to_fit()
  expect map.capacity() == 12
  for key in 0..12 { expect map.get(key) == 10 * key }
}

test "resizing a table whose keys have drifted puts them where the plain map does" {
  set_time_limit(120s)
  groups = each(1, 7, 1000)
  var map = OverflowMap<Clumped, Int>.new(), plain = PlainMap<Clumped, Int>.new(0)
  for id in 0..760 {
    expect map.put(clumped(id, groups), id) == plain.put(clumped(id, groups), id)
    gone = clumped(id - 380, groups)
    expect map.remove(gone) == plain.remove(gone)
  }

  expect map.agrees_with(plain)
  more = each(5, 5000)
  map.reserve(more)
  plain.reserve(more)
  expect map.agrees_with(plain) and map.is_sound()
  map.shrink_to_fit()
  plain.shrink_to_fit()
  expect map.agrees_with(plain) and map.is_sound()
}
