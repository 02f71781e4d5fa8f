// Measures the peak memory of a large map on Linux, and panics if growing or shrinking needs more
// than README.md says.
import io
import overflow_map { OverflowMap }

// README.md's figure for each key of `capacity`, in a map from Int to Int.
const bytes_per_key = 23

// Returns the most memory that this process has used so far, in bytes.
fn peak_memory() -> Int {
  status = io.read("/proc/self/status").utf8_lossy()
  for line in status.lines() {
    figure = line.strip_prefix("VmHWM:") else continue
    return 1024 * (figure.trim_suffix("kB").trim().to_int() else panic("the peak is a number"))
  }

  panic("the status has the peak")
}

fn main() {
  var map = OverflowMap<Int, Int>.new()
  for key in 0..13_000_000 { map.put(key, 10 * key) }
  for key in 0..1_000_000 { map.remove(key) }
  if map.capacity() != 25_165_824 { panic("the table grew to the wrong size") }
  before = peak_memory()
  if before > bytes_per_key * map.capacity() * 11 / 10 { panic("growing held a second table") }

  map.shrink_to_fit()
  rise = peak_memory() - before
  Console.print("The peak rose from {before >> 20} MB by {rise >> 20} MB.")
  if map.capacity() != 12_582_912 { panic("the table shrank to the wrong size") }
  if rise > bytes_per_key * map.capacity() { panic("shrinking took more than the new table") }
  if 2 * rise > before { panic("shrinking took more than half as much again") }

  if map.size != 12_000_000 { panic("the size changed") }
  for key in 1_000_000..13_000_000 {
    if map.get(key) != 10 * key { panic("a key has the wrong value") }
  }
}
