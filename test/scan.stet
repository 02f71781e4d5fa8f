// Expires keys from full tables a few at a time, as a server would.
import overflow_map { OverflowMap }
import random

const server_size = 98_304
const large_size = 3_145_728

fn numbers(size: Size) -> OverflowMap<Int, Int> {
  var map = OverflowMap<Int, Int>.new()
  for key in 0..size { map.put(key, key) }
  map
}

// Runs ten scans, and replaces each key that `keep` turns down after the step that removed it.
fn check_turnover(keep: fn(Int, edit Int) -> Bool) {
  var map = numbers(server_size), next = server_size, refills = 0
  for _ in 0..10 {
    map.start_scan()
    while map.keys_waiting() > 0 {
      map.step_scan(100, keep)
      for _ in map.size..server_size {
        map.put(next, next)
        next += 1
      }

      refills += 1
      if refills % 100 != 0 { continue }
      if map.capacity() != server_size { panic("the table changed size") }
      probes = map.probe_lengths()
      if probes.mean_hit >= 1.1 or probes.mean_miss >= 1.8 { panic("the probes got long") }
    }
  }
}

// Scans a large map, and returns the time of the start and then of each step.
fn time_a_scan() -> List<Duration> {
  var map = numbers(large_size), times = List<Duration>()
  times.push(time_of(() => map.start_scan()))
  while map.keys_waiting() > 0 {
    times.push(time_of(() => map.step_scan(100, (key, edit value) => {
      value += 1
      key % 100 != 0
    })))
  }

  if times.size != 1 + 31_458 { panic("the scan took the wrong number of steps") }
  if map.size != 3_114_270 { panic("the wrong number of keys stayed") }
  for (key, value) in map.entries() {
    if key % 100 == 0 or value != key + 1 { panic("a key wasn't shown just once") }
  }

  times
}

fn time_of(call: fn()) -> Duration {
  start = Clock.monotonic()
  call()
  Clock.monotonic() - start
}

// Each scan does the same work in the same step, so the best of a few times leaves out the noise.
fn check_speed() {
  var best = time_a_scan(), total = 0s
  for _ in 0..2 {
    for at, time in time_a_scan() { best[at] = min(best[at], time) }
  }

  for time in best { total += time }
  slowest = best[1..].max() else panic("there were steps")
  Console.print("start {best[0]}, slowest step {slowest}, in all {total}")
  if best[0] >= 5ms { panic("the start was slow") }
  if slowest >= 1ms { panic("a step was slow") }
  if total >= 2s { panic("the scan was slow") }
}

fn main() {
  var rng = random.new(1)
  check_turnover((_, edit _) => false)
  check_turnover((_, edit _) => rng.below(2) == 0)
  check_speed()
}
