// Times a scan of a large map, and panics if it's too slow or gives a wrong answer.
import overflow_map { OverflowMap }

const size = 3_145_728

// Scans a large map, and returns the time of the start and then of each step.
fn time_a_scan() -> List<Duration> {
  var map = OverflowMap<Int, Int>.new(), times = List<Duration>()
  for key in 0..size { map.put(key, key) }
  times.push(time_of(() => map.start_scan()))
  while map.keys_waiting() > 0 {
    times.push(time_of(() => map.step_scan(100, (key, edit value) => {
      value += 1
      key % 100 != 0
    })))
  }

  if times.size != 1 + 31_458 { panic("the scan took the wrong number of steps") }
  if map.size != 3_114_270 { panic("the wrong number of keys stayed") }
  for (key, value) in map.entries() {
    if key % 100 == 0 or value != key + 1 { panic("a key wasn't shown just once") }
  }

  times
}

fn time_of(call: fn()) -> Duration {
  start = Clock.monotonic()
  call()
  Clock.monotonic() - start
}

// Each scan does the same work in the same step, so the best of a few times leaves out the noise.
fn main() {
  var best = time_a_scan(), total = 0s
  for _ in 0..2 {
    for at, time in time_a_scan() { best[at] = min(best[at], time) }
  }

  for time in best { total += time }
  slowest = best[1..].max() else panic("there were steps")
  Console.print("start {best[0]}, slowest step {slowest}, in all {total}")
  if best[0] >= 5ms { panic("the start was slow") }
  if slowest >= 1ms { panic("a step was slow") }
  if total >= 2s { panic("the scan was slow") }
}
