// A value may be as large as the stack has room for, so the map can't put a chunk of them there.
import overflow_map { OverflowMap }

const value_size = 5_000_000

fn main() {
  var map = OverflowMap<Int, [u8; value_size]>.new()
  for key in 0..13 { map.put(key, [u8(key); value_size]) }
  map.start_scan()
  map.remove(3)
  if map.rename(4, 40) != :renamed or map.rename(40, 4) != :renamed { panic("a rename failed") }
  map.shrink_to_fit()
  map.step_scan(12, (key, edit value) => Int(value[0]) == key)
  for (key, value) in map.entries() {
    if Int(value[value_size - 1]) != key { panic("a value changed") }
  }

  if map.size != 12 or map.capacity() != 12 { panic("the table is the wrong size") }
  (key, value) = map.remove_any() else panic("a key was lost")
  if Int(value[value_size - 1]) != key { panic("a value changed") }
  map.start_scan()
  map.step_scan(5, (_, edit _) => false)
  if map.size != 6 { panic("a step removed the wrong number of keys") }
}
