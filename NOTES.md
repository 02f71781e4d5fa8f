# Notes

## Open questions about the spec
None.

## Rules that must always hold
1. A key that I put in is found, with its latest value, until I remove or rename it: a search never stops before a chunk that could hold its key.
2. Every search ends, however bad the hash is.
3. A counter that has reached its maximum is never lowered without a recount. Every other counter is exactly the number of keys that spilled past its chunk.
4. At a constant peak size, the table never grows and lookups don't keep getting slower, whether keys leave by `remove`, `remove_any`, a scan's steps or renames. A removal leaves nothing behind, and keys that drifted move back when there's room. Evicting or expiring keys, in batches of any size, keeps probes as short as removing random ones does.
5. Probes stay short if keys are added, removed or renamed in the order of a whole listing by `entries`, even among maps that have the same seed. The exception is a full cache that evicts its oldest key, and is filled from maps of 92 to 99% of its size that have its seed. There a miss may average 1.8 chunks and reach 2.2.
6. Unless they're chosen to collide, keys spread as well as random ones if each part's hash tells its values apart, with or without the state.
7. Moving a key never loses it, doubles it or takes it further from home. Only a resize or a rename gives an entry a new home, and its distance then starts afresh.
8. The drift, the keys' probe lengths and the number of keys waiting that the map reports are the real ones.
9. `remove_any` gives me a key that was in the map, with its latest value, and takes only that key. It gives nothing only when the map is empty, and then changes nothing.
10. A rename never loses, doubles or overwrites a value. The new key has just what the old one had, and every other key keeps its own. One that answers missing or taken changes nothing.
11. `keep` is obeyed: just the keys that it turns down are removed, and its edits are kept. `retain` shows it each key once, and a step shows it as many waiting keys as its limit, or all of them if there are fewer. Each comes with its latest value.
12. A scan shows me exactly once each key that was there at its start, unless it's removed or renamed before its turn, and shows no other key, whatever I do between steps. A key that's removed and put back, or renamed and renamed back, is a new key. Only a start makes keys wait, so a scan ends however fast I add them.
13. A scan that edits and removes nothing changes no other call's answer, and no upkeep or resize is put off for a scan.
14. A program that imports the map doesn't have to prove the map's claims again, unless its own claims rely on them.

## Other rules
- Each key that `remove`, `remove_any` or a step takes counts as one removal, and so does a rename that succeeds. The same upkeep follows each one. A rename does it once the entry has its new key.
- One removal moves at most 15 other keys, and usually none. Apart from removals, only `retain`, `tidy` and a resize move keys. A lookup changes nothing.
- A counter that may be too high is recounted by the first removal at which a recount is due, and the count of removals then starts again. After `clear`, the next recount may come early.
- The order of `entries` can change whenever keys move.
- Each start of a scan gives a new order, so scans that are never finished don't keep showing the same keys.
- `put` on a key that's there keeps the stored key.
- A new map has no table, so its capacity and its probe lengths are 0. Any other capacity is 12 times a power of two.
- A `reserve`, an insertion or a shrink that there's no memory for stops the program.
