// Times OverflowMap beside the built-in Map, and shows what a long turnover does to its probes.
// The arguments are the sizes to try.
import overflow_map { OverflowMap }
import random
import splitmix
import ./sizes { run_each_size }

// These fill their tables exactly, which is the worst case, apart from the last, at two thirds.
const default_sizes: List<Int> = [3072, 98_304, 1_572_864, 8_388_608]

// A small map's lookups and turnover are repeated until there have been this many.
const min_operations = 4_000_000

// The calls that are timed, so that one piece of code can time both maps.
trait Timed {
  store(edit self, key: u64)
  fetch(self, key: u64) -> u64?
  discard(edit self, key: u64) -> Bool
}

type Ours { map: OverflowMap<u64, u64> }
type BuiltIn { map: Map<u64, u64> }

Ours is Timed {
  fn store(edit self, key: u64) { @map.put(key, key) }
  fn fetch(self, key: u64) -> u64? { @map.get(key) }
  fn discard(edit self, key: u64) -> Bool { @map.remove(key) is not none }
}

BuiltIn is Timed {
  fn store(edit self, key: u64) { @map.put(key, key) }
  fn fetch(self, key: u64) -> u64? { @map.get(key) }
  fn discard(edit self, key: u64) -> Bool { @map.swap_remove(key) is not none }
}

// Each number gives a different key.
fn key_number(number: Int) -> u64 { splitmix.mix(u64(number)) }

// Returns the nanoseconds that each of `count` calls took, on average.
fn time_each(count: Int, operation: fn(Int)) -> F64 {
  start = Clock.monotonic()
  for at in 0..count { operation(at) }
  F64((Clock.monotonic() - start).micros()) * 1000.0 / F64(count)
}

// Fills the map, replaces each key several times over, and then looks keys up.
fn measure<T: Timed>(edit map: T, size: Int) -> Text {
  count = max(4 * size, min_operations)
  var keys = List.filled_by(size, key_number), rng = random.new(1)
  fill = time_each(size, at => map.store(keys[at]))

  // The keys are chosen first, so that the times are the map's alone.
  leaving = List.filled_by(count, at => replace(edit keys[rng.below(size)], key_number(size + at)))
  turnover = time_each(count, at => {
    if not map.discard(leaving[at]) { panic("a key was lost") }
    map.store(key_number(size + at))
  })

  present = List.filled_by(count, _ => keys[rng.below(size)])
  hit = time_each(count, at => if map.fetch(present[at]) != present[at] { panic("a key was lost") })
  miss = time_each(count, at => if map.fetch(leaving[at]) is not none { panic("a key came back") })
  [fill, turnover, hit, miss].map(time => time.to_fixed(1).pad_start(10)).join("")
}

fn compare(size: Int) {
  var ours = Ours { map: OverflowMap<u64, u64>.new() }, built_in = BuiltIn { map: Map() }
  Console.print("{"{size} keys, ns".pad_end(20)}      fill  turnover       hit      miss")
  Console.print("{"  OverflowMap".pad_end(20)}{measure(edit ours, size)}")
  Console.print("{"  Map".pad_end(20)}{measure(edit built_in, size)}")

  probes = ours.map.probe_lengths()
  Console.print("  capacity {ours.map.capacity()}, longest hit {probes.longest_hit} chunks")
  Console.print(
    "  mean hit {probes.mean_hit.to_fixed(3)}, mean miss {probes.mean_miss.to_fixed(3)}"
  )
}

fn main() -> u8 { run_each_size(default_sizes, compare) }
