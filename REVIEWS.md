# Reviews

## 2027-01-09, of 0d480bd
Two bugs, both about speed. I saw no wrong answer, lost entry or panic.

### Bugs
**1. A hash of your own that tells values apart can still make the map quadratic.**

```stet
import local/overflow_map { Hashed, OverflowMap }

type Color { code: u64 }

Color is Hashed {
  fn hash(self, _state: u64) -> u64 { @code }
}

fn main() {
  var map = OverflowMap<(Int, Color), Int>.new()
  for i in 0..400_000 { map.put((i / 4, Color { code: u64(i % 4) }), i) }
  Console.print("{map.probe_lengths().mean_hit}")
}
```

- Right: hundredths of a second, and a mean hit of about 1 chunk. README.md says that a hash "only has to tell values apart", and that "keys spread as well as random ones, even with a hash of your own that only tells them apart". This one gives each Color a different result, and returning the id is a usual way to write a hash.
- Seen: 42 s, a mean hit of 3,757 chunks and a longest of 8,058, with no warning from the compiler. 100,000 keys take 1.9 s, and a million took 14 minutes on a busy machine.
- The same 400,000 keys as `(Color, Int)` take 0.014 s. With `state ^ @code` for the hash, they take 0.024 s in the order above.

**2. Renaming every entry, in the order that `entries` lists them, makes probes long.** This is the lesser bug. It's the plain way to give every session a new id.

```stet
var map = OverflowMap<Int, Int>.new(), ids = List<Int>()
n = 786_432
for id in 0..n { map.put(id, id) }
for (id, _) in map.entries() { ids.push(id) }
for at, id in ids { _ = map.rename(id, n + at) }
```

- Right: a miss of about 1.5 chunks and a longest hit of about 10, which is what the same renames give when `ids` is shuffled. README.md says that probes stay short "under renames", and warns of the order of `entries` only for evicting. The project's own test of renames asks for a mean hit under 1.1 and a miss under 1.8.
- Seen: a mean hit of 1.32, a miss of 3.6 and a longest hit of 467. Partway through, a miss reads 5 chunks and the longest hit 1,028.
- It doesn't keep getting worse. Over 20 such rounds, a miss stays at 3 to 4 chunks. A table of 3,072 keys has much the same means. At 76% of capacity a miss stays under 1.5, and `tidy` undoes it all.

### For the owner to decide
README.md or NOTES.md names the first four, so they aren't counted as bugs.
- **A nearly empty table makes `remove_any` slow.** In a map that once held a million keys and now holds one, each call takes 60 µs, against under 0.2 µs in a full one. A work list that has had one burst pays that until it calls `shrink_to_fit`.
- **Evicting in the order of `entries` is still a trap.** In a full table of 98,304 keys, in batches of 2,000, a miss came to read 10.5 chunks (README.md says 6 to 9), and the longest hit 5,310. Emptying 100,000 keys by the first entry takes 4 s.
- **An exactly full map that adds before it removes doubles once.** 786,432 keys ended with room for 1,572,864.
- **A scan can show one key twice, for two entries,** if renames pass the key from one to the other. That's the open question in NOTES.md. It would hurt a caller who records a scan's results by key.
- **`clear` takes time in proportion to the capacity,** which no page says. In a map that once held a million keys, 1,000 rounds of one `put` and a `clear` take 1 s. The built-in Map takes under 0.01 ms.
- **A scan's order is random, but not even.** Over many starts on the same 768 keys, one key came first 17 times as often as another. So the first step of a scan isn't a fair sample, which a reader of "the order is random" might expect.

### What I tried
All of it was through a program that imports the package.
- About 70 million random calls, checked against the built-in Map and a set of waiting keys, with scans, renames, resizes and copies mixed. They had three seeds, up to 100,000 keys, and hashes from good to all the same. Keys included the empty text and `none`, and values included optionals and an empty record.
- Keys that are recursive, refined, distinct, boxed, frozen, decimal or of size 0. The spread of evenly spaced numbers, grids, lists of Bools, times and similar texts.
- Copying and draining one map into another, and probe lengths under seven ways of evicting and expiring.
- README.md's four examples, a map that's built as a constant, and an importer's own claims about `put` and `get_or_insert`.
- I didn't try keys that are crafted against the built-in hash, or another machine.

### What's called proved
I planted slips in a copy, and two got past `stet prove`. README.md now names both gaps.
- **`ask` can reverse the answer of `keep`,** so that `retain` and `step_scan` remove just the wrong keys. The tests catch it.
- **`step_scan` can loop forever in a scan that's partly done.** `edits_end` makes one fixed series of edits, whose only step comes straight after a start. Endless loops in `get_or_insert`, `remove_any`, `cancel_scan` and a scan's first step were refused.

An importer's claim that `map.has(id)` holds after a `put` isn't proved, since `has` isn't known not to panic. The same claim with `value_of` is proved, so README.md now says to use that.

## 2027-01-09, a second review, of 5b5fb3a
Two more bugs, one about memory and one about speed. I saw no wrong answer or lost entry. The code hasn't changed since the review above, so its two bugs are still open.

### Bugs
**1. `shrink_to_fit` holds two tables at once, so it can run out of memory while giving memory back.**

```stet
import local/overflow_map { OverflowMap }

fn main() {
  var map = OverflowMap<Int, Int>.new()
  for id in 0..13_000_000 { map.put(id, id) }
  for id in 0..1_000_000 { map.remove(id) }
  map.shrink_to_fit()
  Console.print("{map.capacity()}")
}
```

- Right: a peak close to the 582 MB that the program takes without the `shrink_to_fit`. README.md says that the table is "resized in place, without a second table", and the comment on `rebuild` that the map "never holds two tables". Growing does keep to that.
- Seen: a peak of 824 MB. Inside `tasks.isolated` with a `memory` limit of 600, 700 or 800 MB, the task is stopped in `shrink_to_fit`, and its map is lost. At 600 MB, it says "it's using 538624 KB and asked for 261120 KB more". Without that call, it finishes under each of those limits.
- It hurts a program that shrinks because memory is short. NOTES.md warns of running out only in a `reserve` or an insertion.

**2. Probes get long in a cache whose new keys come from another map's `entries`.** This is the lesser bug. The cache evicts its oldest key, as README.md advises, and both maps have the default seed.

```stet
var cache = OverflowMap<Int, Int>.new(), ages = Deque<Int>()
for round in 0..28 {
  var batch = OverflowMap<Int, Int>.new()
  for id in round * 70_000..(round + 1) * 70_000 { batch.put(id, id) }
  for (id, value) in batch.entries() {
    if cache.size == 98_304 and ages.pop_front() is some(oldest) { cache.remove(oldest) }
    cache.put(id, value)
    ages.push_back(id)
  }
}
```

- Right: a mean hit of 1.08 chunks, a miss of 1.5 and a longest hit of 7, which is what it gives when `batch` is made by `new(1)`. README.md says that "probes stay short under a long turnover of the oldest keys or random ones". It warns against evicting in the order of `entries`, but not against adding in it.
- Seen: a mean hit of 1.50, a miss of 6.1 and a longest hit of 156. Partway through, a miss reads 9 chunks, which is as bad as the trap that README.md warns of. Evicting by `remove_any` gives a miss of about 2.1.
- It levels off, and the whole run takes under twice as long. At 8 times the size, the means are the same. A miss is 3.3 at 92% of capacity and 1.6 at 76%, and batches of 10,000 keys or fewer leave the means alone. `tidy` brings a miss down to 1.7.

### For the owner to decide
- **Keys that collide are easy to make for the default seed.** README.md names this gap. Putting `(u64(i), Hashed.hash(u64(i), 0))` for 200,000 values of `i` takes 34 s, and for 100,000 takes 8 s. With another seed, the 200,000 take 0.009 s. So a server that calls plain `new()` on keys from strangers can be stalled.
- **A `net.Address` can't be a key,** though the built-in Map takes one. The compiler refuses it, and README.md doesn't promise it, but a server may well want a table of its peers.

### What I tried
All of it was through programs that import the package. These showed nothing wrong:
- 291,000 values with a `cleanup`, through every edit, with panics in `keep`, `make` and a hash. Each was cleaned up once, and none while it was in the map.
- The same random calls in an optimized build, a development build and JavaScript, checked against the built-in Map. All three gave the same answers and orders, with extreme seeds and Ints too.
- A refined Text with its own hash, inside a dozen shapes of key, which all used that hash. The compiler refuses `get_str` on such a map.
- A key nested a million deep, a trie made of maps, values of 3 MB through `get_or_insert`, and 100 million keys put and removed.
- Memory while growing, and over 10 million rounds of edits with text keys. A `reserve` that's too large stops the program, as NOTES.md says.
- Eight tasks that share one map, and add, rename and expire its keys. The counts added up.
- Merging maps, and renaming every key in a scan's order. The estimate for misses was off by up to 28% at 96 keys, and 10% at 1,536.
- `stet release` of an importer, and an importer's own claims about `rename`, `remove_any` and `step_scan`.

I didn't run it on another processor. As the issue asked, I didn't go through what README.md calls proved.
