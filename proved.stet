// This file is only here for its proofs, and the package's users can't import it.
import ./overflow_map { OverflowMap }

// However long a turnover at a constant size goes on, the table doesn't grow.
pub fn turn_over(edit map: OverflowMap<Int, Int>, changes: [(Int, Int)]) {
  claim map.capacity() == (old map).capacity()

  for (leaving, arriving) in changes {
    if map.remove(leaving) is some(value) { map.put(arriving, value) }
  }
}
