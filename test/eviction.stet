// Uses full tables as a bounded cache would, evicting with `remove_any`.
import overflow_map { OverflowMap }
import ./support/maps { check_probes, tenfold_map }

const cache_size = 98_304

// Empties a new map, and returns the keys in the order that they went.
fn eviction_order(size: Size) -> List<Int> {
  var map = tenfold_map(size), keys = List<Int>()
  start = Clock.monotonic()
  while map.remove_any() is some((key, value)) {
    if value != 10 * key { panic("a key came with the wrong value") }
    keys.push(key)
  }

  if Clock.monotonic() - start >= 2s { panic("emptying the map was slow") }
  if map.drift() != 0 { panic("an empty map has drift") }
  if map.capacity() != size { panic("the table changed size") }
  keys
}

fn check_emptying() {
  size = 786_432
  keys = eviction_order(size)
  if keys.sorted() != List.filled_by(size, key => key) { panic("the keys didn't each come once") }
  if eviction_order(size) != keys { panic("the same calls gave another order") }
}

// Evicts `count` keys, and puts as many new ones.
fn turn_over(edit map: OverflowMap<Int, Int>, count: Size, first_new: Int) {
  for _ in 0..count { map.remove_any() }
  for key in first_new..first_new + count { map.put(key, 10 * key) }
  if map.size != cache_size or map.capacity() != cache_size { panic("the table changed size") }
}

fn check_evicting_singly() {
  var map = tenfold_map(cache_size), first_keys_left = 0
  for turn in 0..491_520 { turn_over(edit map, 1, first_new: cache_size + turn) }
  check_probes(map)
  for key in 0..cache_size { first_keys_left += Int(map.has(key)) }
  if first_keys_left * 50 >= cache_size { panic("too many of the first keys stayed") }
}

fn check_evicting_in_batches() {
  var map = tenfold_map(cache_size)
  for batch in 0..20 {
    turn_over(edit map, 24_576, first_new: cache_size + batch * 24_576)
    check_probes(map)
  }
}

fn main() {
  check_emptying()
  check_evicting_singly()
  check_evicting_in_batches()
}
