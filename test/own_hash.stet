// Fills maps with keys whose last part has a hash that ignores its state.
import overflow_map { Hashed, OverflowMap }
import ./support/unspread { Unspread }

const size = 400_000

data Swatch { number: Int, color: Unspread }

fn check_filling<K: Key + Hashed + Owned>(key_of: fn(Int, Unspread) -> K) {
  var map = OverflowMap<K, Int>.new()
  start = Clock.monotonic()
  for at in 0..size {
    map.put(key_of(at / 4, unspread.color(at % 4)), at)
    if (at + 1) % 1000 == 0 and Clock.monotonic() - start >= 1s { panic("filling was slow") }
  }

  if map.size != size { panic("a key was lost") }
  if map.probe_lengths().mean_hit >= 1.1 { panic("the probes got long") }
}

fn main() {
  check_filling<(Int, Unspread)>((number, color) => (number, color))
  check_filling<Swatch>((number, color) => Swatch { number, color })
}
