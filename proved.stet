// This file is only here for its proofs, and the package's users can't import it.
import ./overflow_map { Hashed, OverflowMap, get_str }

// The calls that lend a value in place can't have claims of their own, so theirs are here. Since no
// importer builds this file, it may use `proved require`.

pub fn look_up<K: Key + Hashed + Owned, V: Owned + Copy>(map: OverflowMap<K, V>, key: K) -> V? {
  proved require map.is_valid()
  claim identical(result, map.value_of(key))

  map.get(key)
}

// With only built-in traits, a generic function that nothing calls is proved just for Int.
pub trait AnyValue {}

pub fn look_up_str<V: AnyValue + Owned + Copy>(map: OverflowMap<Text, V>, key: Text) -> V? {
  proved require map.is_valid()
  claim identical(result, map.value_of(key))

  get_str(map, key)
}

// A write through `get` changes that key's value, and nothing else.
pub fn write_through_get<K: Key + Hashed + Owned, V: Owned>(
  edit map: OverflowMap<K, V>,
  key: K,
  take value: V,
) {
  proved require map.is_valid()
  claim map.is_valid() and map.capacity() == (old map).capacity() and map.keeps_maxima_of(old map)
  claim map.keeps_scan_of(old map) and map.keys_waiting() == (old map).keys_waiting()
  claim if (old map).value_of(key) is none {
    map.has_entries_of(old map)
  } else {
    map.differs_only_at(old map, key, value)
  }

  if edit map.get(key) is some(held) { held = value }
}

// So does a write through `get_str`.
pub fn write_through_get_str<V: AnyValue + Owned>(
  edit map: OverflowMap<Text, V>,
  key: Text,
  take value: V,
) {
  proved require map.is_valid()
  claim map.is_valid() and map.capacity() == (old map).capacity() and map.keeps_maxima_of(old map)
  claim map.keeps_scan_of(old map) and map.keys_waiting() == (old map).keys_waiting()
  claim if (old map).value_of(key) is none {
    map.has_entries_of(old map)
  } else {
    map.differs_only_at(old map, key, value)
  }

  if edit get_str(edit map, key) is some(held) { held = value }
}

// `get_or_insert` lends the key's value, or else `default`, and a write there changes only that
// key.
pub fn swap_or_insert<K: Key + Hashed + Owned + Copy, V: Owned>(
  edit map: OverflowMap<K, V>,
  key: K,
  take default: V,
  take value: V,
) -> V {
  proved require map.is_valid()
  claim identical(result, (old map).value_of(key) else default)
  claim map.differs_only_at(old map, key, value)
  claim map.size == old map.size + Int((old map).value_of(key) is none)
  claim map.is_valid() and map.grew_only_if_full(old map) and map.counted_no_removal(old map)
  claim map.keeps_maxima_of(old map) or map.capacity() > (old map).capacity()
  claim map.keeps_scan_of(old map) and map.keys_waiting() == (old map).keys_waiting()

  replace(edit map.get_or_insert(key, default), value)
}

pub data NotMade {}

// So does `get_or_insert_by`. It only makes a value for a new key, and if that fails it adds
// nothing.
pub fn swap_or_make<K: Key + Hashed + Owned + Copy, V: Owned + Copy>(
  edit map: OverflowMap<K, V>,
  key: K,
  default: V?,
  take value: V,
) -> V {
  proved require map.is_valid()
  claim fails == ((old map).value_of(key) is none and default is none)
  claim if fails { identical(map, old map) }
  claim map.is_valid() and map.grew_only_if_full(old map) and map.counted_no_removal(old map)
  claim map.keeps_maxima_of(old map) or map.capacity() > (old map).capacity()
  claim map.keeps_scan_of(old map) and map.keys_waiting() == (old map).keys_waiting()
  claim if succeeds {
    identical(some(result), (old map).value_of(key) else default)
      and map.differs_only_at(old map, key, value)
      and map.size == old map.size + Int((old map).value_of(key) is none)
  }

  replace(edit map.get_or_insert_by(key, () => default else fail NotMade {}), value)
}

// A loop over `entries` visits each key once, with its value.
pub fn list<K: Key + Hashed + Owned + Copy, V: Owned + Copy>(
  map: OverflowMap<K, V>,
) -> List<(K, V)> {
  proved require map.is_valid()
  claim map.is_listed_in(result)

  var listed = List<(K, V)>()
  for (key, value) in map.entries() {
    // What's been listed and what's left make up the whole.
    invariant identical(listed + _rest.remaining(), map.entries().remaining())

    listed.push((key, value))
  }

  listed
}

pub type Arrival = put | get_or_insert | get_or_insert_by

pub data Turn<K: Owned> { leaving: K, should_tidy: Bool, arriving: K, arrival: Arrival }

// However long a turnover at a constant size goes on, the table doesn't grow.
pub fn turn_over<K: Key + Hashed + Owned + Copy, V: Owned + Copy>(
  edit map: OverflowMap<K, V>,
  turns: [Turn<K>],
) {
  proved require map.is_valid()
  claim map.capacity() == (old map).capacity()

  for turn in turns {
    invariant map.is_valid() and map.capacity() == (old map).capacity()

    value = map.remove(turn.leaving) else continue
    if turn.should_tidy { map.tidy() }
    match turn.arrival {
      :put => map.put(turn.arriving, value)
      :get_or_insert => _ = map.get_or_insert(turn.arriving, value)
      :get_or_insert_by => _ = map.get_or_insert_by(turn.arriving, () => value)
    }
  }
}

pub data Pause<K: Owned> { limit: Size, leaving: K, arriving: K, should_shrink: Bool }

// A scan is over once its steps' limits add up to the size at its start, even if a key is added
// after every step.
pub fn scan_while_serving<K: Key + Hashed + Owned + Copy, V: Owned + Copy>(
  edit map: OverflowMap<K, V>,
  pauses: [Pause<K>],
  value: V,
  keep: fn(K, edit V) -> Bool,
) {
  proved require map.is_valid()
  claim map.keys_waiting() <= max(old map.size - pauses.sum(pause => pause.limit), 0)

  map.start_scan()
  for at, pause in pauses {
    // Each call's claims assume this.
    invariant map.is_valid()
    invariant map.keys_waiting() <= max(old map.size - pauses[..at].sum(done => done.limit), 0)

    map.step_scan(pause.limit, keep)
    map.remove(pause.leaving)
    map.put(pause.arriving, value)
    if pause.should_shrink { map.shrink_to_fit() }
  }
}

// However long a caller expires keys by steps and adds as many, the table doesn't grow.
pub fn expire_and_refill<K: Key + Hashed + Owned + Copy, V: Owned + Copy>(
  edit map: OverflowMap<K, V>,
  arrivals: [(K, V)],
  limit: Size,
  keep: fn(K, edit V) -> Bool,
) {
  proved require map.is_valid()
  claim map.capacity() == (old map).capacity()

  size = map.size
  for (key, value) in arrivals {
    invariant map.is_valid() and map.capacity() == (old map).capacity() and map.size <= size

    if map.keys_waiting() == 0 { map.start_scan() }
    if map.size == size { map.step_scan(limit, keep) }
    if map.size < size { map.put(key, value) }
  }
}

// A method's claims are proved for the types that it's called with. This calls each of them with
// types about which nothing is known, so their claims hold for every key, value and hash.
pub fn call_each_method<K: Key + Hashed + Owned + Copy, V: Owned>(
  seed: u64,
  key: K,
  new_key: K,
  take value: V,
  more: Size,
  keep: fn(K, edit V) -> Bool,
) -> OverflowMap<K, V> {
  claim result.is_valid()

  var map = OverflowMap<K, V>.new(seed)
  map.reserve(more)
  _ = map.put(key, value)
  _ = (map.has(key), map.probe_length(key), map.drift(), map.probe_lengths())
  map.retain(keep)
  map.tidy()
  map.shrink_to_fit()
  _ = map.rename(key, new_key)
  _ = map.remove(key)
  _ = map.remove_any()
  map.start_scan()
  map.step_scan(more, keep)
  _ = map.keys_waiting()
  map.cancel_scan()
  map.clear()
  map
}

pub type Lookup = has | get | get_str | probe_length

// The other claims are about calls that return. These two say that the calls end, and that a lookup
// doesn't panic.

pub fn lookups_return(map: OverflowMap<Text, Int>, key: Text, lookup: Lookup) {
  proved require map.is_valid()
  claim never panics
  claim terminates

  match lookup {
    :has => _ = map.has(key)
    :get => _ = map.get(key)
    :get_str => _ = get_str(map, key)
    :probe_length => _ = map.probe_length(key)
  }
}

pub fn edits_end(edit map: OverflowMap<Text, Int>, key: Text, new_key: Text, more: Size) {
  claim terminates

  map.put(key, 0)
  map.get_or_insert(key, 0) = 1
  map.get_or_insert_by(key, () => 0) = 1
  _ = map.rename(key, new_key)
  map.remove(key)
  map.remove_any()
  map.retain((_, edit value) => value > 0)
  map.start_scan()
  map.step_scan(more, (_, edit value) => value > 0)
  map.cancel_scan()
  map.tidy()
  map.reserve(more)
  map.shrink_to_fit()
  map.clear()
}
