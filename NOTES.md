# Notes

## Open questions about the spec
- **What is "a constant size" when the map is exactly full?** A caller that adds a key before it removes one holds one key more for a moment. The map can't tell that key from the start of a longer run of insertions, so it grows once, and never again. A caller that removes first, or reserves room for the extra key, never sees it grow.

## Rules that must always hold
1. A key that I put in is found, with its latest value, until I remove it: a search never stops before a chunk that could hold its key.
2. A counter that has reached its maximum is never lowered without a recount. Every other counter is exactly the number of keys that spilled past its chunk.
3. Steady insertion and removal at a constant size never makes the table grow.
4. Lookups don't keep getting slower as keys come and go. A removal leaves nothing behind, and keys that drifted move back when there's room.
5. Moving a key never loses it, doubles it or takes it further from home.
6. Every search ends, however bad the hash is.
7. The drift and the probe lengths that the map reports for its keys are the real ones.
