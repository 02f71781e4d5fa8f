#!/bin/sh
# A program that imports the map proves its own claim, and none of the map's. A claim on one of the
# map's types, or a `proved require`, would make it prove them all again for its own keys. That
# takes minutes, and fails for a hash like this one, which can panic.
set -eu
. test/support/builds.sh

enter_importer
cat > src/main.stet <<'END'
import local/overflow_map { Hashed, OverflowMap }

type Share { parts: u64 }

Share is Hashed {
  fn hash(self, state: u64) -> u64 { state ^ (360 / @parts) }
}

fn twice(number: u8) -> Int {
  claim result >= number

  2 * Int(number)
}

fn main() {
  var map = OverflowMap<Share, Int>.new()
  map.put(Share { parts: 3 }, twice(1))
  map.get_or_insert(Share { parts: 4 }, 0) += 1
  _ = map.rename(Share { parts: 4 }, Share { parts: 5 })
  map.remove(Share { parts: 3 })
  for (_, count) in map.entries() { Console.print("{count}") }
  map.remove_any()
  map.retain((_, edit count) => count > 0)
  map.start_scan()
  map.step_scan(map.keys_waiting(), (_, edit count) => count > 0)
  map.cancel_scan()
  map.shrink_to_fit()
}
END

stet prove --time-limit 50 > report 2>&1 || true
cat report
grep -q '^Proved  *1 claim,' report
grep -q '^prove: passed' report
