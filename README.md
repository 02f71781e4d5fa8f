# overflow_map
This is a hash map for programs that keep adding and removing keys, such as a cache or a server's table of sessions. Many hash tables leave a marker where a key was removed, and slow down as those pile up. This one leaves none, so at a constant size it neither grows nor keeps getting slower.

It's [proved](#whats-proved) that a key keeps its latest value until you remove or rename it, and that the table only grows when it's full or you ask it to. That lookups stay fast, and that edits don't panic, is [only tested](#whats-only-tested). Read the [limits](#limits) before you rely on its speed or its memory.

Add it to your project with `stet add DIR local/overflow_map`, where DIR is this folder.

## Adding and removing keys at a constant size
Call `reserve` for the most keys that the map will hold at once, and then `remove` and `put` for as long as you like. This program keeps 10,000 sessions open, and closes the oldest for each new one.

```stet
import local/overflow_map { OverflowMap }

const open_sessions = 10_000

fn main() {
  var users = OverflowMap<Int, Text>.new()
  users.reserve(open_sessions)
  for id in 0..open_sessions { users.put(id, "user {id}") }
  Console.print("At the start, it has {users.size} keys and room for {users.capacity()}.")

  for id in open_sessions..open_sessions + 1_000_000 {
    users.remove(id - open_sessions)
    users.put(id, "user {id}")
  }

  Console.print("A million logins later, it has {users.size} keys and room for {users.capacity()}.")
  if users.get(1_000_000) is some(user) { Console.print("The oldest session is that of {user}.") }
  if not users.has(0) { Console.print("The first one is closed.") }
}
```

```text
At the start, it has 10000 keys and room for 12288.
A million logins later, it has 10000 keys and room for 12288.
The oldest session is that of user 1000000.
The first one is closed.
```

## Chunks, homes and probes
The map's table is made of *chunks*, each of which has 15 slots for entries. A key's hash gives it a *path*, which is the order in which it tries the chunks, and the first of those is its *home*. The key goes in the first one that has room. Its *distance* is how many chunks it went past, and the map's *drift* is the sum of its keys' distances.

Each chunk has a *counter* of the keys that spilled past it. A lookup follows the key's path, and gives up at a chunk whose counter is 0. A removal retraces the path and lowers the counters, which is why it needs no marker. Removals also do a little *upkeep*, which moves other keys back toward home. A counter that reaches 255, which takes a very bad hash, is *saturated*. It stays there until a *recount* works out every counter afresh.

A lookup is also called a *probe*, and its length is the number of chunks that it reads. It's a *hit* if it finds its key, and a *miss* if it doesn't. In a full table whose keys keep changing, a hit reads about 1.1 chunks and a miss about 1.5.

## The calls
| Call | What it does |
|-|-|
| `new(seed = 0)` | Makes an empty map. The same seed and calls always give the same answers, in the same order. |
| `get(key)`, `has(key)` | Finds a value, which you can change in place, or says whether there is one. |
| `get_str(map, key)` | Does what `get` does, for a Str in a map of Text. It's a plain function. The methods accept a Str too, but copy it. |
| `put(key, value)`, `remove(key)` | Stores or removes a value, and returns the one that the key had. |
| `remove_any()` | Removes a random key and returns it with its value, or returns none if the map is empty. |
| `rename(old_key, new_key)` | Gives an entry a new key and returns `:renamed`, or changes nothing and returns `:missing` or `:taken`. |
| `get_or_insert(key, value)`, `get_or_insert_by(key, make)` | Returns the value in place, after adding it if the key is new. |
| `entries()` | Lists the keys and values, in no particular order. |
| `retain(keep)`, `clear()` | Removes the keys that `keep` turns down, or all of them. `keep` may edit the values. |
| `start_scan()`, `cancel_scan()` | Starts or ends a [scan](#expiring-keys-a-few-at-a-time), in which every key that's now in the map waits to be shown. A map has one scan at a time. |
| `step_scan(limit, keep)` | Does what `retain` does, for `limit` of the waiting keys, or all of them if there are fewer. They then wait no more. |
| `keys_waiting()` | Says how many keys the scan has yet to show, in constant time. At 0 it's over. |
| `size`, `is_empty()`, `capacity()` | Says how many keys there are, and how many fit before the table grows. |
| `reserve(more)`, `shrink_to_fit()` | Makes room ahead of time, or gives memory back. |
| `drift()` | Returns the sum of the keys' distances from home, in constant time. |
| `probe_length(key)` | Returns how many chunks a lookup of that key reads. |
| `probe_lengths()` | Reports how many keys are at each distance, the mean and longest hit, and an estimate of the mean miss, which is rougher in tables of under 1,000 keys. |
| `tidy()` | Brings every key as near to home as there's room for, and corrects any counter that's too high. |

## Changing a session's id
`rename` never overwrites another entry. It answers `:missing` if the old key isn't in the map, whether or not the new one is, and `:taken` if both are, even if they're the same key.

```stet
import local/overflow_map { OverflowMap }

data Session { user: Text }

// Gives a session a random id that's not in use, or returns none if there's no such session.
fn change_id(edit sessions: OverflowMap<u64, Session>, id: u64) -> u64? {
  loop {
    new_id = Random.bytes(8).load_le64(0)
    match sessions.rename(id, new_id) {
      :renamed => return new_id
      :missing => return none
      :taken => continue
    }
  }
}

fn main() {
  var sessions = OverflowMap<u64, Session>.new()
  sessions.put(1, Session { user: "Ann" })

  if change_id(edit sessions, 1) is some(id) and sessions.get(id) is some(session) {
    Console.print("{session.user} has a new id.")
  }

  if change_id(edit sessions, 1) is none { Console.print("The old one no longer works.") }
}
```

```text
Ann has a new id.
The old one no longer works.
```

A rename costs about as much as a `remove` and a `put`, and does the same upkeep. It never grows the table, and doesn't copy the value. If a scan is under way, the old key stops waiting and the new one doesn't wait, so an entry that's renamed before its turn is left for the next scan.

## Expiring keys a few at a time
`retain` reads the whole table in one call. A scan does the same job in steps, and any other call may come between them.

```stet
import local/overflow_map { OverflowMap }

data Session { last_seen: Int }

const idle_limit = 60

fn main() {
  var sessions = OverflowMap<Int, Session>.new(), steps = 0
  for id in 0..1000 { sessions.put(id, Session { last_seen: id % 100 }) }

  now = 100
  sessions.start_scan()
  while sessions.keys_waiting() > 0 {
    sessions.step_scan(100, (_, edit session) => now - session.last_seen <= idle_limit)
    steps += 1

    // The server goes on serving. This new session waits for the next scan.
    sessions.put(1000 + steps, Session { last_seen: now })
  }

  Console.print("{sessions.size} sessions are open after {steps} steps.")
}
```

```text
610 sessions are open after 10 steps.
```

A scan shows each key that was there at its start exactly once, with its latest value, unless it's removed or renamed before its turn, and it shows no other key. A key that comes later, by an insertion or a rename, doesn't wait, even if it was there at the start and has been away since. The price is that an entry that's renamed before its turn is left for the next scan. Resizing, tidying and changing a value make no difference to which keys wait. The order is random, and the same seed and calls give the same one. Probes stay as short as when random keys are removed, even if every key expires.

## Keys
Integers, decimals, text and times work as they are, and so do lists, arrays, tuples, optionals, variants and `data` records of those. A record with private fields says how it's hashed. Its hash only has to tell values apart, as `@id` or `state ^ @id` does, since the map spreads the bits and mixes in the seed and the rest of the key. For several fields, write `Hashed.hash((@row, @column), state)`, which does the same for each of them.

If strangers choose your keys, hash them with SipHash under a random seed:

```stet
import siphash
import local/overflow_map { Hashed, OverflowMap }

type UserName { text: Text }

UserName is Hashed {
  fn hash(self, state: u64) -> u64 {
    var secret = [u8(0); 16]
    secret.store_le64(0, state)
    siphash.siphash(secret, @text.bytes)
  }
}

fn main() {
  var logins = OverflowMap<UserName, Int>.new(seed: Random.bytes(8).load_le64(0))
  logins.get_or_insert(UserName { text: "ann" }, 0) += 1
}
```

## Limits

### Memory
- **A constant size means the peak.** If the map is exactly full and you add a key before you remove one, it grows once.
- **Only `shrink_to_fit` gives the table's memory back.** Removals and `clear` keep it. From Int to Int, a table takes 23 bytes for each key of `capacity`.
- **A shrink needs room for the new table while it still holds the old one.** That's up to half as much again as the map had, so shrink before memory is short. Shrinking 12,000,000 keys from a capacity of 25,165,824 to 12,582,912 takes the peak from 556 MB to 786 MB, and leaves a table of 271 MB. The new table is the smallest that holds the keys, so the more of them you remove first, the less it needs. An empty map's shrink needs nothing.
- **A scan takes 10 bytes for each chunk,** until no key waits. There's a chunk for every 12 keys of `capacity`.

### Time
A table that once held many keys stays large, so call `shrink_to_fit` on a map that will stay nearly empty.
- **`clear` takes time in proportion to the capacity.** That's about 0.8 ms in a map that once held a million keys, even when it's empty.
- **`remove_any` is slow in a nearly empty table.** With fewer keys than chunks, it reads about chunks / keys of them, and at worst each chunk once, after 16 tries at single slots. Otherwise it reads no more of a large map than of a small one, on average.
- **A whole scan takes time in proportion to the table's size,** however small its steps are. Its start reads 16 bytes of each chunk, and no entries. A step reads the entries that it shows. To find each one, it reads two bytes of marks for about 1.25 chunks in a full table, and on average for at most 15 in a nearly empty one.
- **A step can be slow after other calls have removed or renamed most of the waiting keys.** It may pass over every chunk's marks to find the rest, which takes 3 ms in a table for 3,145,728 keys. The scan pays that once for each chunk that those calls emptied. At the very worst, a step reads each chunk's marks 15 times, and one chunk's more for each key that it shows or moves.
- **A removal that recounts reads the whole table.** That goes for a step's removals and for renames too, and only happens with a very bad hash.

### Orders
- **Don't evict the keys that come first in `entries`,** since each listing starts again at the same slot. Evicting the first 2,000 listed keys at a time, from a full map of 98,304, left a longest hit of 1,741 chunks. Emptying a map by its first entry takes quadratic time. To evict, call `remove_any` or use a scan, or keep a queue of the keys if the oldest should go.
- **Don't evict, rename or add keys in the order that `retain` shows them.** It goes through the table from one end to the other, so that packs one end. In a full table a miss then reads up to 10 chunks, and the longest hit thousands.
- **A cache that's filled from other maps may need its own seed.** You can rename or remove every key in the order of a whole listing, or put them in another map in that order, and probes stay about as short as in a random order. The exception is a full cache that evicts its oldest key, and is filled from maps of 92 to 99% of its size that have its seed. There a miss averages up to 1.8 chunks and reaches 2.2, against 1.5.
- **The start of a scan isn't a fair sample.** Of 768 keys, one came first 17 times as often as another.
- **An entry that's renamed before its turn in every scan is never shown.** So check a session's age when you change its id, or use `retain`.

### Kinds of key
- **A `net.Address` isn't a key as it is.** Use its host and port, as in `("{address.host}", Int(address.port))`.
- **The built-in hash isn't meant to resist an attacker.** Keys that are chosen to collide make the map slow, though never wrong. [Keys](#keys) shows what to use instead.

## How it works
- A chunk has a one-byte tag for each slot, which holds part of the key's hash. One vector comparison tests all of the tags.
- Every fourth removal moves the keys that had spilled into one chunk back toward home, if there's room. The chunks take turns, and a rename counts as a removal.
- `remove_any` draws random slots until one has a key. After 16 vacant ones, it follows a random path to the first chunk that has keys, and draws one of those.
- `entries` goes through the table five times, for a few of each chunk's slots at a time, so no stretch of a listing has too many keys with the same homes. That takes 0.8 to 1.9 times as long as going through it once, and the most for a table that's too large for the cache.
- A scan keeps a mark for each slot whose key waits, which moves with the key, and a pool of the chunks that have such marks. It goes through that pool in 15 rounds, each in a new random order, and spreads each chunk's keys evenly over them.
- The table doubles when a new key would make it more than 80% full, and at no other time unless you `reserve`. It grows in place, without a second table, but a shrink holds both for a moment. That's because the entries are in one List, which Stet can only make smaller by moving it. A table in several pieces could be freed a piece at a time, but each layout that was tried made a hit 12% slower or more.
- Once there's room for 49,152 keys, a lookup prefetches its home chunk's entries while it waits for the tags.

demo/main.stet keeps a full table of sessions under turnover. `stet build demo/main.stet -o tmp/demo && tmp/demo` prints this, where a hit and a miss are in chunks read:

```text
at the start         12288 of 12288 keys, drift 605, hit 1.05, miss 1.27
after 50000 logins   12288 of 12288 keys, drift 903, hit 1.07, miss 1.47
after 100000 logins  12288 of 12288 keys, drift 887, hit 1.07, miss 1.48
after 150000 logins  12288 of 12288 keys, drift 926, hit 1.08, miss 1.48
tidied               12288 of 12288 keys, drift 604, hit 1.05, miss 1.25
idle ones closed     6106 of 12288 keys, drift 0, hit 1.00, miss 1.00
```

## Speed
The map is tuned for a server's tables under steady turnover. `stet build bench/server.stet -o tmp/server && tmp/server` fills six maps from empty, and gives each 2,000,000 rounds of one removal, one insertion, two hits and two misses. These are the milliseconds that each map takes, including the time to make its keys. The peak memory is 277 MB, of which about 100 MB is the benchmark's own keys.

| Keys | u64 ids and values | Names of 20 to 40 bytes, with records of four Ints |
|-:|-:|-:|
| 3,000 | 116 | 309 |
| 70,000 | 112 | 945 |
| 1,500,000 | 792 | 2,710 |

All the times here are medians on a shared 2.6 GHz EPYC. The large tables mostly wait for memory, so their times vary a lot with what else is using the cache.

`stet build bench/main.stet -o tmp/bench && tmp/bench` times each call by itself, with u64 keys and values. These are nanoseconds a call, with the built-in Map's in parentheses. Lookups are timed after the turnover.

| Keys | Of capacity | Fill | Remove and put | Hit | Miss |
|-:|-:|-:|-:|-:|-:|
| 3,072 | 100% | 31 (30) | 37 (16) | 8 (4) | 14 (4) |
| 98,304 | 100% | 23 (17) | 49 (48) | 13 (9) | 18 (8) |
| 1,572,864 | 100% | 63 (52) | 142 (215) | 52 (56) | 32 (30) |
| 8,388,608 | 67% | 111 (72) | 142 (304) | 60 (70) | 44 (54) |

So the built-in Map is quicker to fill, and quicker when it's small. When they're large, this map is quicker under turnover, and their lookups are close. For a key that's probably not there, prefer `has` to `get`, since it doesn't prefetch any entries.

`stet build bench/scan.stet -o tmp/scan && tmp/scan` scans 3,145,728 keys in steps of 100. The start takes 0.4 ms, the slowest step 0.02 ms and the whole scan 0.3 s. A first start also waits for fresh memory, which takes from half a millisecond to several. `stet build bench/shrink.stet -o tmp/shrink && tmp/shrink` measures the memory that a shrink needs.

## What's proved
These rules hold after any series of calls, for any type of key and value, however bad the hash is. They say what a call has done if it returns. The gaps are listed after them.

### Keys and values
- **A key is found, with its latest value, until it's removed or renamed.** `get`, `get_str` and `has` answer as if they'd looked in every slot.
- **An edit changes only its own key.** That goes for `put`, `remove`, `get_or_insert`, `get_or_insert_by` and changing a value in place. `put` and `remove` return the value that the key had, and the other two the one that it has now. `clear` leaves no key.
- **No key is there twice.** `size` is the number of keys, and `entries` visits each one once, with its value.
- **`remove_any` gives a key that was in the map, with its latest value, and removes only that key.** It gives nothing only when the map is empty, and then changes nothing.
- **A rename never loses, doubles or overwrites a value.** It answers `:missing` if the old key isn't in the map, and `:taken` if both keys are, and then changes nothing. Otherwise the new key has the old one's value, the old key is gone, and every other key keeps its own. The size and the capacity stay the same.
- **`retain` shows each key to `keep` once, with its value.** It removes just the keys that `keep` turns down, and the others have the values that `keep` left.
- **Moving keys and resizing the table neither lose a key nor change its value.**

### Scans
- **A scan shows each key that was there at its start once, unless it's removed or renamed first, and shows no other key.** That holds whatever calls come between its steps. Starting or canceling a scan changes nothing but which keys wait.
- **A step shows `limit` different waiting keys, or all of them if there are fewer, each with its latest value.** They then wait no more. It removes just those that `keep` turns down, the rest have the values that `keep` left, and every other key is as it was.
- **A step that neither changes a value nor removes a key changes only the scan.** One that shows no key changes nothing.
- **`keys_waiting` is the number of keys that wait, and only a start raises it.** Each step lowers it by the number that it shows, so adding keys can't keep a scan going.

### The table
- **The table only grows when a new key doesn't fit, or when you `reserve` more than there's room for.** So however many times you remove or expire a key and then add one, it doesn't grow. A key that doesn't fit doubles it, and only `shrink_to_fit` makes it smaller.
- **Removing keys and tidying take no key further from home.** Nor does a rename, apart from the entry that it renames.
- **A counter below 255 is exactly the number of keys that spilled past its chunk.** One at 255 may be too high, and is only lowered by counting afresh. No counter is too high after a recount, a resize, `clear`, `tidy` or `retain`.
- **A removal recounts only when that's due, and then leaves no counter too high.** It's due once there have been as many removals as keys plus chunks, since the last recount or resize. That counts each removal by `remove`, `remove_any` or a step, and each rename that succeeds.
- **The distances that the map reports are the real ones.** `drift` is their sum, and the `probe_length` of a key that's in the map is its distance plus one. `probe_lengths` gives the real number of keys at each distance, and the longest hit.
- **A path visits each chunk once,** and searches and removals follow the same one.

### Where the proofs stop
- **That a call returns is mostly only tested.** For a map from Text to Int, it's proved that lookups end and never panic. For that map, it's also proved that no edit loops forever, but only in one fixed series of calls, `edits_end` in proved.stet. That series leaves out a scan's later steps.
- **The rules about `keep` rely on a small helper, `ask`, that's only tested.** It calls `keep` for `retain` and `step_scan`, and passes on the answer. That nothing else calls `keep` is only tested too.
- **Nothing is proved about speed,** or about how well a hash spreads keys. The proofs assume that a key's `hash` returns.

### Using them in your own claims
Your program doesn't prove any of this again, unless a claim of your own relies on it. The rules assume `map.is_valid()`, which `new` makes true and each call keeps, so state that in your claim. To say what a key holds, write `map.value_of(key)`, since the prover doesn't know that `has` returns. terms.stet defines such words, and proved.stet has the claims of `get` and the other calls that return a value in place.

## What's only tested
- No edit panics, and nor does `probe_lengths`. The map is compared with the built-in Map on generated steps, with hashes that range from good to all the same, and with a plain count when counters are saturated.
- Keys do move back when there's room, `tidy` leaves none that could, and probes stay short under a long turnover of the oldest keys or random ones, and under renames.
- Probes stay short when keys are added, removed or renamed in the order of `entries`, and the same seed and calls give the same listing.
- `remove_any` keeps probes as short as random removals do, singly or in batches, and empties a large map quickly. It spares no key for where it's stored, and the same seed and calls give the same keys.
- Expiring keys by steps keeps probes as short as random removals do, whether scans are finished or started again, and the same seed and calls give the same order.
- A scan makes no difference to where other calls put keys, or to which key `remove_any` takes.
- Each example here that shows its output does print it.
- A scan of 3,145,728 keys is quick. A scan has no chunk in its pool twice, and gives its memory back when it ends.
- Growing to 13,000,000 keys holds no second table, and shrinking needs no more than the new table's memory. That's only tested on Linux.
- Removals don't recount a table in which no counter is saturated.
- Keys spread as well as random ones, even with a hash of your own that only tells values apart, with or without its state, wherever it comes in a key.
- A failed lookup stops at the first counter that's 0, and reads as many chunks as `probe_length` says.
- The mean hit that `probe_lengths` reports agrees with a plain count of where the keys are, and its estimate for misses is close.
- Every key is in the same slot as in the plain map of plain.tests, which has no tags, vectors or prefetching and resizes by copying. Text hashes as a plain loop would hash it.

Indexes and sums that aren't proved are checked at run time. So are a few of the map's own assumptions, such as that a slot with a tag has an entry.

## Where things are
| Path | What it holds |
|-|-|
| overflow_map.stet | It has the calls that a user makes, with their claims. |
| map/ | Each file does one of the jobs behind those calls, and has that subject's tests beside it. |
| directory.stet, chunk.stet, path.stet | These decide which slot each key is in, and see only hashes. |
| scan.stet, hashing.stet | One marks and picks the slots whose keys wait, and the other hashes keys. |
| terms.stet, proved.stet, proofs/ | These have the words that claims use, the claims that no one method can make, and the lemmas by subject. |
| overflow_map.tests, plain.tests | These have the tests of the whole map, the helpers that map/ shares, and the slow model. |
| test/ | The scripts here try large maps and importers. test/support/ has their helpers, some of which the tests use too. |
| bench/, demo/ | These programs measure the map and show it at work. |
