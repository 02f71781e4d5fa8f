// Renames every entry of a large map, each to the key that the one before it gave up.
import ./support/maps { tenfold_map }

const size = 1_000_000

fn main() {
  var map = tenfold_map(size)
  for key in reverse 0..size {
    if map.rename(key, key + 1) != :renamed { panic("a rename was refused") }
  }

  if map.has(0) or map.size != size { panic("the map has the wrong keys") }
  for key in 1..=size {
    if map.get(key) != 10 * (key - 1) { panic("a key has the wrong value") }
  }
}
