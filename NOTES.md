# Notes

## Open questions about the spec
None.

## Rules that must always hold
1. A key that I put in is found, with its latest value, until I remove or rename it: a search never stops before a chunk that could hold its key.
2. A counter that has reached its maximum is never lowered without a recount. Every other counter is exactly the number of keys that spilled past its chunk.
3. Steady insertion and removal at a constant size never makes the table grow. That size is the peak, so an exactly full map that adds before it removes grows once.
4. Lookups don't keep getting slower as keys come and go. A removal leaves nothing behind, and keys that drifted move back when there's room.
5. Moving a key never loses it, doubles it or takes it further from home. A resize gives every key a new home, so its distances start afresh.
6. Every search ends, however bad the hash is.
7. The drift and the probe lengths that the map reports for its keys are the real ones.
8. A program that imports the map doesn't have to prove the map's claims again, unless its own claims rely on them.
9. `remove_any` gives me a key that was in the map, with its latest value, and takes only that key. It gives nothing only when the map is empty, and then changes nothing.
10. Evicting with `remove_any` and adding, at a constant size, neither grows the table nor keeps making lookups slower. Singly or in batches, probes stay as short as when random keys are removed.
11. `retain` shows each key to `keep` once, removes just those that it turns down, and keeps its edits.
12. A scan shows me exactly once each key that was there at its start, unless it's removed or renamed before its turn, and shows no other key, whatever I do between steps. A key that's removed and put back, or renamed and renamed back, is a new key.
13. The number of keys waiting is the real one, and only a start raises it. So a scan ends, however fast I add keys.
14. Expiring by steps and adding, at a constant size, neither grows the table nor keeps making lookups slower. Probes stay as short as when random keys are removed, even if every key expires.
15. A step shows as many waiting keys as its limit, or all of them if there are fewer, each with its latest value. It removes just those that `keep` turns down, and keeps its edits.
16. A scan that edits and removes nothing changes no other call's answer, and no upkeep or resize is put off for a scan.
17. A rename never loses, doubles or overwrites a value. The new key has just what the old one had, and every other key keeps its own.
18. A rename that answers missing or taken changes nothing.
19. Unless they're chosen to collide, keys spread as well as random ones if each part's hash tells its values apart, with or without the state.
20. Probes stay short if keys are added, removed or renamed in the order of a whole listing by `entries`, even among maps that have the same seed.

## Other rules
- A counter that may be too high is recounted by the first removal at which the removals since the last recount are as many as the keys plus the chunks. That one call reads the whole table, and the count of removals then starts again. No other removal recounts. `tidy` and `retain` recount at once, and a resize or `clear` counts from scratch. After `clear`, the next recount may come early.
- `remove_any` is a removal like any other, and so is each removal by a scan's step. Every rule for `remove` holds for them, including the upkeep, which a step does after each key that it removes.
- A rename that succeeds counts as one removal, and does that upkeep once the entry has its new key. So rules 3 and 4 hold under renames too, and no rename changes the capacity, even of an exactly full table. The entry's distance from home starts afresh.
- Which key `remove_any` takes depends only on the seed and the calls made so far. No key stays for good because of where it's stored.
- The order in which a scan shows keys depends only on the seed and the calls made so far. Each start gives a new order, so scans that are never finished don't keep showing the same keys.
- Only `remove`, `remove_any`, a step that removes a key, a rename that succeeds, `retain`, `tidy` and a resize move keys. A lookup changes nothing.
- One removal moves at most 15 other keys, and usually none.
- The order of `entries` depends only on the seed and the calls made so far. It can change whenever keys move.
- `put` on a key that's there replaces the value and keeps the stored key. It never grows the table.
- A new map has no table, so its capacity and its probe lengths are 0. Any other capacity is 12 times a power of two.
- A `reserve`, an insertion or a shrink that there's no memory for stops the program.
- Removals and `clear` keep the table's memory. Only `shrink_to_fit` gives it back. A scan's own memory is given back as soon as no key waits.
