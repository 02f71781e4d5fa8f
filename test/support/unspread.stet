// A key with a weak hash of its own, for the tests and the scripts.
import overflow_map { Hashed }

pub type Mixing =
  | by_xor
  | by_sum
  | by_horner
  | by_rotation
  | by_built_in
  | by_hashing_the_state
  | stateless
  | stateless_built_in

// Its hash tells any two numbers apart, and may do nothing to spread them. It may also drop the
// state, or use it in a way that would cancel a careless second use by the map.
pub type Unspread { number: u64, mixing: Mixing }

pub fn Unspread.new(number: u64, mixing: Mixing) -> Unspread { Unspread { number, mixing } }

pub Unspread is Hashed {
  fn hash(self, state: u64) -> u64 {
    match @mixing {
      :by_xor => state ^ @number
      :by_sum => state +% @number
      :by_horner => state *% 31 +% @number
      :by_rotation => state.rotate_left(5) ^ @number
      :by_built_in => Hashed.hash(@number, state)
      :by_hashing_the_state => Hashed.hash(state, 0) ^ @number
      :stateless => @number
      :stateless_built_in => Hashed.hash(@number, 0)
    }
  }
}

// Returns a key whose hash is just its code, which is a usual way to write one.
pub fn color(code: Int) -> Unspread { Unspread(u64(code), :stateless) }
