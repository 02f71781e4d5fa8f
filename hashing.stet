// How keys are hashed. Integers, decimals, text and times need no code of their own, and nor do the
// lists, tuples, variants and `data` records that are made of them.
import masks
import time { Timestamp }
import type_parts { Array }

// Odd constants with no pattern in their bits, from SplitMix64.
const word_multiplier: u64 = 0x9e37_79b9_7f4a_7c15
const word_offset: u64 = 0x94d0_49bb_1331_11eb
const scramble_multiplier: u64 = 0xbf58_476d_1ce4_e5b9

// `state` stands for the seed and the earlier parts of a key. Different values should give
// different results, but `hash` needn't use the state or spread its bits, since the map does both.
// To mix in several fields, hash a tuple of them, as in "Hashed.hash((@row, @column), state)".
pub trait Hashed reads {
  hash(self, state: u64) -> u64 uses nothing

  // Whether `hash` mixes in its state and spreads its own bits, as those in this module do. That
  // saves two multiplications.
  internal const is_spread: Bool = false

  // Says whether two keys are equal, or returns none to leave that to `==`.
  internal equals_quickly(self, _other: Self) -> Bool? uses nothing {
    claim if result is some(is_same) { is_same == identical(self, _other) }

    none
  }

  // Starts loading what `hash` will read from outside the key's slot.
  internal prefetch_for_hash(self) uses nothing {}
}

pub inline fn same_key<K: Hashed + Key>(a: K, b: K) -> Bool {
  claim result == (a == b)

  a.equals_quickly(b) else (a == b)
}

pub inline fn prefetch_key<K: Hashed>(key: K) { key.prefetch_for_hash() }

// Returns the hash that the table uses, in which every bit depends on all of the key.
pub inline fn hash_of<K: Hashed>(key: K, seed: u64) -> u64 {
  folded_product(mix_value<K>(seed, key), scramble_multiplier)
}

// Every call of `hash` goes through here. If a state weren't spread, the next part of the key could
// cancel this one, and the final product alone would leave some evenly spaced keys in clumps.
//
// A type's own hash may have dropped the state, so that goes in again. It's first scrambled in a
// way that no `hash` uses, or it would cancel in one that did use it, such as "state ^ @id".
inline fn mix_value<T: Hashed>(state: u64, value: T) -> u64 {
  mixed = value.hash(state)
  if T.is_spread { mixed } else { mix_word(folded_product(state, scramble_multiplier), mixed) }
}

inline fn folded_product(a: u64, b: u64) -> u64 { (a *% b) ^ a.mul_high(b) }

// A folded product leaves 0 and -1 as they are, so without the offset, (0, 0) and (-1, -1) collide.
inline fn mix_word(state: u64, word: u64) -> u64 {
  folded_product(state ^ word ^ word_offset, word_multiplier)
}

// The last word may overlap the one before it. The size goes in first, so that's not ambiguous.
// The first few words are written out, since a loop that short spends as long counting as mixing.
inline fn mix_bytes(state: u64, bytes: [u8]) -> u64 {
  size = bytes.size
  var mixed = mix_word(state, u64(size))
  if size > 16 {
    mixed = mix_word(mix_word(mixed, bytes.load_le64(0)), bytes.load_le64(8))
    if size > 24 {
      mixed = mix_word(mixed, bytes.load_le64(16))
      if size > 32 {
        mixed = mix_word(mixed, bytes.load_le64(24))
        for at in 32..size - 8 by 8 { mixed = mix_word(mixed, bytes.load_le64(at)) }
      }
    }

    mix_word(mixed, bytes.load_le64(size - 8))
  } else if size >= 8 {
    if size > 8 { mixed = mix_word(mixed, bytes.load_le64(0)) }
    mix_word(mixed, bytes.load_le64(size - 8))
  } else if size >= 4 {
    mix_word(mixed, u64(bytes.load_le32(0)) | (u64(bytes.load_le32(size - 4)) << 32))
  } else if size >= 1 {
    mix_word(mixed, u64(bytes[0]) | (u64(bytes[size / 2]) << 8) | (u64(bytes[size - 1]) << 16))
  } else {
    mixed
  }
}

// Three overlapping vectors cover 16 to 48 bytes, with no branch on the size for the processor to
// guess wrong. Returns none for any other size.
pub inline fn same_bytes(a: [u8], b: [u8]) -> Bool? {
  claim if result is some(is_same) { is_same == (a == b) }

  size = b.size
  if a.size != size { return false }
  if size < 16 or size > 48 { return none }
  last = size - 16
  middle = last / 2
  masks.bitmask_x16(at => {
    ((a[at] ^ b[at]) | (a[middle + at] ^ b[middle + at]) | (a[last + at] ^ b[last + at])) == 0
  }) == 0xffff
}

fn mix_items<T: Hashed>(state: u64, items: [T]) -> u64 {
  var mixed = mix_word(state, u64(items.size))
  for item in items { mixed = mix_value<T>(mixed, item) }
  mixed
}

// Each hash below has to say `is_spread` for itself. A trait has one default, which must be the
// safe one for a user's own hash. And each type of number needs its own line, since with one block
// for all of them, a user could no longer write "@id.hash(state)".

u8 is Hashed {
  is_spread = true
  fn hash(self, state: u64) -> u64 { mix_word(state, self) }
}

u16 is Hashed {
  is_spread = true
  fn hash(self, state: u64) -> u64 { mix_word(state, self) }
}

u32 is Hashed {
  is_spread = true
  fn hash(self, state: u64) -> u64 { mix_word(state, self) }
}

u64 is Hashed {
  is_spread = true
  fn hash(self, state: u64) -> u64 { mix_word(state, self) }
}

i8 is Hashed {
  is_spread = true
  fn hash(self, state: u64) -> u64 { mix_word(state, u64.wrap(self)) }
}

i16 is Hashed {
  is_spread = true
  fn hash(self, state: u64) -> u64 { mix_word(state, u64.wrap(self)) }
}

i32 is Hashed {
  is_spread = true
  fn hash(self, state: u64) -> u64 { mix_word(state, u64.wrap(self)) }
}

Int is Hashed {
  is_spread = true
  fn hash(self, state: u64) -> u64 { mix_word(state, u64.wrap(self)) }
}

Bool is Hashed {
  is_spread = true
  fn hash(self, state: u64) -> u64 { mix_word(state, u64(Int(self))) }
}

Char is Hashed {
  is_spread = true
  fn hash(self, state: u64) -> u64 { mix_word(state, u64(Int(self))) }
}

Text is Hashed {
  is_spread = true
  inline fn hash(self, state: u64) -> u64 { mix_bytes(state, @bytes) }

  inline fn equals_quickly(self, other: Text) -> Bool? { same_bytes(@bytes, other.bytes) }

  inline fn prefetch_for_hash(self) {
    @bytes.prefetch(0)
    @bytes.prefetch(@size - 1)
  }
}

// This has to agree with Text's, since `get_str` looks for a Text by it.
Str is Hashed {
  is_spread = true
  inline fn hash(self, state: u64) -> u64 { mix_bytes(state, @bytes) }
}

List<T: Hashed> is Hashed {
  is_spread = true
  fn hash(self, state: u64) -> u64 { mix_items(state, self) }
}

Array<T: Hashed, n> is Hashed {
  is_spread = true
  fn hash(self, state: u64) -> u64 { mix_items(state, self) }
}

i128 is Hashed {
  is_spread = true
  fn hash(self, state: u64) -> u64 {
    mix_word(mix_word(state, u64.wrap(self)), u64.wrap(self >> 64))
  }
}

every record of Hashed is Hashed {
  is_spread = true
  fn hash(self, state: u64) -> u64 {
    var mixed = state
    for part<F> in Self { mixed = mix_value<F>(mixed, self[part]) }
    mixed
  }
}

// This repeats the block for records, since code that loops over parts can take only one shape.
every wrapper of Hashed is Hashed {
  is_spread = true
  fn hash(self, state: u64) -> u64 {
    var mixed = state
    for part<F> in Self { mixed = mix_value<F>(mixed, self[part]) }
    mixed
  }
}

every variant of Hashed is Hashed {
  is_spread = true
  fn hash(self, state: u64) -> u64 {
    match self {
      for case(values) => {
        var mixed = mix_word(state, u64(case.index))
        for part<F> in case { mixed = mix_value<F>(mixed, values[part]) }
        mixed
      }
    }
  }
}

every Index is Hashed {
  is_spread = true
  fn hash(self, state: u64) -> u64 { mix_word(state, u64.wrap(Int(self))) }
}

every Decimal is Hashed {
  is_spread = true
  fn hash(self, state: u64) -> u64 { mix_word(state, u64.wrap(@units)) }
}

Duration is Hashed {
  is_spread = true
  fn hash(self, state: u64) -> u64 { mix_word(state, u64.wrap(@micros())) }
}

Moment is Hashed {
  is_spread = true
  fn hash(self, state: u64) -> u64 { mix_word(state, u64.wrap(@micros())) }
}

// It doesn't convert to a number, but the time since any fixed one is exact.
MonotonicTime is Hashed {
  is_spread = true
  fn hash(self, state: u64) -> u64 {
    mix_value<Duration>(state, self - MonotonicTime.distant_past())
  }
}

Timestamp is Hashed {
  is_spread = true
  fn hash(self, state: u64) -> u64 { mix_value<(Int, Int)>(state, @to_parts()) }
}
