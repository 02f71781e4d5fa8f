// Expires keys from full tables a few at a time, as a server would.
import random
import ./support/maps { check_probes, tenfold_map }

const server_size = 98_304

// Runs ten scans, and replaces each key that `keep` turns down after the step that removed it.
fn check_turnover(keep: fn(Int, edit Int) -> Bool) {
  var map = tenfold_map(server_size), next = server_size, refills = 0
  for _ in 0..10 {
    map.start_scan()
    while map.keys_waiting() > 0 {
      map.step_scan(100, keep)
      for _ in map.size..server_size {
        map.put(next, 10 * next)
        next += 1
      }

      refills += 1
      if refills % 100 != 0 { continue }
      if map.capacity() != server_size { panic("the table changed size") }
      check_probes(map)
    }
  }
}

fn main() {
  var rng = random.new(1)
  check_turnover((_, edit _) => false)
  check_turnover((_, edit _) => rng.below(2) == 0)
}
