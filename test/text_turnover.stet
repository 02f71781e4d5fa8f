// Uses the package as an importer would, on a full table of 786,432 text keys. The oldest key
// leaves each time, until all of them have been replaced three times.
import overflow_map { OverflowMap }

const size = 12 << 16
const turnover = 3 * size

fn name(number: Int) -> Text { "session-{number}" }

fn main() {
  var map = OverflowMap<Text, Int>.new()
  for number in 0..size { map.put(name(number), number) }
  for number in 0..turnover {
    if map.remove(name(number)) != number { panic("a key was lost") }
    map.put(name(number + size), number + size)
  }

  if map.size != size or map.capacity() != size { panic("the table changed size") }
  probes = map.probe_lengths()
  if probes.mean_hit > 1.1 or probes.mean_miss > 1.6 { panic("the probes got long") }
  for number in turnover - size..turnover + size {
    expected: Int? = if number >= turnover { number } else { none }
    if map.get(name(number)) != expected { panic("a lookup gave the wrong answer") }
  }
}
