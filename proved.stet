// This file is only here for its proofs, and the package's users can't import it.
import ./overflow_map { Hashed, OverflowMap, get_str }

// The calls that lend a value in place can't have claims of their own, so theirs are here.

pub fn look_up<K: Key + Hashed + Owned, V: Owned + Copy>(map: OverflowMap<K, V>, key: K) -> V? {
  claim identical(result, map.value_of(key))

  map.get(key)
}

pub fn look_up_str<V: Owned + Copy>(map: OverflowMap<Text, V>, key: Text) -> V? {
  claim identical(result, map.value_of(key))

  get_str(map, key)
}

// A write through `get` changes that key's value, and nothing else.
pub fn write_through_get<K: Key + Hashed + Owned, V: Owned>(
  edit map: OverflowMap<K, V>,
  key: K,
  take value: V,
) {
  claim if (old map).value_of(key) is none {
    map.has_entries_of(old map)
  } else {
    map.differs_only_at(old map, key, value)
  }

  if edit map.get(key) is some(held) { held = value }
}

// `get_or_insert` lends the key's value, or else `default`, and a write there changes only that
// key.
pub fn swap_or_insert<K: Key + Hashed + Owned + Copy, V: Owned>(
  edit map: OverflowMap<K, V>,
  key: K,
  take default: V,
  take value: V,
) -> V {
  claim identical(result, (old map).value_of(key) else default)
  claim map.differs_only_at(old map, key, value)
  claim map.size == old map.size + Int((old map).value_of(key) is none)

  replace(edit map.get_or_insert(key, default), value)
}

pub data NotMade {}

// So does `get_or_insert_by`. It only makes a value for a new key, and if that fails it adds
// nothing.
pub fn swap_or_make<K: Key + Hashed + Owned + Copy, V: Owned + Copy>(
  edit map: OverflowMap<K, V>,
  key: K,
  default: V?,
  take value: V,
) -> V {
  claim fails == ((old map).value_of(key) is none and default is none)
  claim if fails { identical(map, old map) }
  claim if succeeds {
    identical(some(result), (old map).value_of(key) else default)
      and map.differs_only_at(old map, key, value)
      and map.size == old map.size + Int((old map).value_of(key) is none)
  }

  replace(edit map.get_or_insert_by(key, () => default else fail NotMade {}), value)
}

// However long a turnover at a constant size goes on, the table doesn't grow.
pub fn turn_over(edit map: OverflowMap<Int, Int>, changes: [(Int, Int)]) {
  claim map.capacity() == (old map).capacity()

  for (leaving, arriving) in changes {
    if map.remove(leaving) is some(value) { map.put(arriving, value) }
  }
}
