# Notes

## Open questions about the spec
- **What is "a constant size" when the map is exactly full?** A caller that adds a key before it removes one holds one key more for a moment. The map can't tell that key from the start of a longer run of insertions, so it grows once, and never again. A caller that removes first, or reserves room for the extra key, never sees it grow.
- **Should it be cheap to evict "any one key"?** The spec doesn't say. `entries` and `retain` go in the table's order, so a cache that always evicts the first keys that they give empties one end of the table and packs the rest. Probes then settle at several times their usual length, and each new `entries` scans the empty end again. README.md warns of this. The alternative is a call that removes an arbitrary key, from each chunk in turn.

## Rules that must always hold
1. A key that I put in is found, with its latest value, until I remove it: a search never stops before a chunk that could hold its key.
2. A counter that has reached its maximum is never lowered without a recount. Every other counter is exactly the number of keys that spilled past its chunk.
3. Steady insertion and removal at a constant size never makes the table grow.
4. Lookups don't keep getting slower as keys come and go. A removal leaves nothing behind, and keys that drifted move back when there's room.
5. Moving a key never loses it, doubles it or takes it further from home. A resize gives every key a new home, so its distances start afresh.
6. Every search ends, however bad the hash is.
7. The drift and the probe lengths that the map reports for its keys are the real ones.
8. A program that imports the map doesn't have to prove the map's claims again, unless its own claims rely on them.

## Other rules
- A counter that may be too high is recounted by the first removal at which the removals since the last recount are as many as the keys plus the chunks. That one call reads the whole table. `tidy` and `retain` recount at once, and a resize or `clear` counts from scratch. After `clear`, the next recount may come early.
- Only `remove`, `retain`, `tidy` and a resize move keys. A lookup changes nothing.
- One `remove` moves at most 15 other keys, and usually none.
- The order of `entries` depends only on the seed and the calls made so far. It can change whenever keys move.
- `put` on a key that's there replaces the value and keeps the stored key. It never grows the table.
- A new map has no table, so its capacity and its probe lengths are 0. Any other capacity is 12 times a power of two.
- A `reserve` or an insertion that there's no memory for stops the program.
- Removals and `clear` keep the memory. Only `shrink_to_fit` gives it back.
