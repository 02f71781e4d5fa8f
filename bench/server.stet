// Times the tables of a long-running server under steady turnover. Each map is filled from empty,
// goes through its rounds, and reports its probe lengths. The answers go to standard output and the
// times to standard error, so `stet profile` can compare two builds.
// The arguments are the sizes to try.
import overflow_map { OverflowMap, ProbeLengths }
import random
import splitmix
import ./sizes { run_each_size }

const default_sizes: List<Int> = [3000, 70_000, 1_500_000]
const rounds = 2_000_000

// Failed lookups take turns among this many names, which is too many for a processor to learn.
const stranger_count = 1 << 16

data Session { user: Int, opened: Int, requests: Int, last_seen: Int }

// Each number gives a different id.
fn id_number(number: Int) -> u64 { splitmix.mix(u64.wrap(number)) }

// Each number gives a different name, of 20 to 40 bytes.
fn name_number(number: Int) -> Text {
  id = id_number(number)
  "{"eu-west/production/sessions/"[..Int(id % 21) + 1]}{(id >> 4) + 1_000_000_000_000_000_000}"
}

fn new_session(number: Int) -> Session {
  Session { user: number, opened: number, requests: 0, last_seen: number }
}

// Scattered ids, of which a random one leaves in each round.
fn run_ids(size: Int) {
  start = Clock.monotonic()
  var map = OverflowMap<u64, u64>.new(), rng = random.new(1), checksum: u64 = 0
  var ids = List.filled_by(size, id_number)
  for id in ids { map.put(id, ~id) }

  filled = Clock.monotonic()
  for round in 0..rounds {
    id = id_number(size + round)
    checksum +%= map.remove(replace(edit ids[rng.below(size)], id)) else panic("a key was lost")
    map.put(id, ~id)
    for turn in 1..=2 {
      checksum +%= map.get(ids[rng.below(size)]) else panic("a key was lost")
      if map.has(id_number(-2 * round - turn)) { panic("a stranger was found") }
    }
  }

  report("{size} ids", checksum, map.probe_lengths(), start, filled)
}

// Named sessions, of which the oldest leaves in each round.
fn run_names(size: Int) {
  strangers = List.filled_by(stranger_count, number => name_number(-1 - number))
  start = Clock.monotonic()
  var map = OverflowMap<Text, Session>.new(), rng = random.new(1), checksum: u64 = 0
  var names = List.filled_by(size, name_number), oldest = 0
  for number, name in names { map.put(name, new_session(number)) }

  filled = Clock.monotonic()
  for round in 0..rounds {
    closed = map.remove(names[oldest]) else panic("a key was lost")
    checksum +%= u64(closed.user + closed.requests)
    names[oldest] = name_number(size + round)
    map.put(names[oldest], new_session(size + round))
    oldest = if oldest + 1 == size { 0 } else { oldest + 1 }
    for turn in 0..2 {
      edit session = map.get(names[rng.below(size)]) else panic("a key was lost")
      session.requests += 1
      if map.has(strangers[(2 * round + turn) % stranger_count]) { panic("a stranger was found") }
    }
  }

  report("{size} names", checksum, map.probe_lengths(), start, filled)
}

fn report(
  title: Str,
  checksum: u64,
  probes: ProbeLengths,
  start: MonotonicTime,
  filled: MonotonicTime,
) {
  end = Clock.monotonic()
  means = "hit {probes.mean_hit.to_fixed(4)}, miss {probes.mean_miss.to_fixed(4)}"
  Console.print("{title}: checksum {checksum}, {means}, by distance {probes.keys_by_distance}")
  Log.line("{title}: fill {(filled - start).ms()} ms, rounds {(end - filled).ms()} ms")
}

fn main() -> u8 {
  run_each_size(default_sizes, size => {
    run_ids(size)
    run_names(size)
  })
}
