// Expires keys from full tables a few at a time, as a server would.
import overflow_map { OverflowMap }
import random

const server_size = 98_304

fn numbers(size: Size) -> OverflowMap<Int, Int> {
  var map = OverflowMap<Int, Int>.new()
  for key in 0..size { map.put(key, key) }
  map
}

// Runs ten scans, and replaces each key that `keep` turns down after the step that removed it.
fn check_turnover(keep: fn(Int, edit Int) -> Bool) {
  var map = numbers(server_size), next = server_size, refills = 0
  for _ in 0..10 {
    map.start_scan()
    while map.keys_waiting() > 0 {
      map.step_scan(100, keep)
      for _ in map.size..server_size {
        map.put(next, next)
        next += 1
      }

      refills += 1
      if refills % 100 != 0 { continue }
      if map.capacity() != server_size { panic("the table changed size") }
      probes = map.probe_lengths()
      if probes.mean_hit >= 1.1 or probes.mean_miss >= 1.8 { panic("the probes got long") }
    }
  }
}

fn main() {
  var rng = random.new(1)
  check_turnover((_, edit _) => false)
  check_turnover((_, edit _) => rng.below(2) == 0)
}
