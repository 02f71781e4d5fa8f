// How `probe_lengths` counts the keys at each distance from home.
part of overflow_map

// Takes every key to be at home, and then corrects that for each guest, so only those are hashed.
inline fn OverflowMap.tally_distances(self) -> List<Size> {
  spec residents = @directory.residents

  claim if @is_valid() { is_tally_of(result, residents, residents.size, @size) }

  var tally: List<Size> = if @is_empty() { [] } else { [@size] }
  for at, chunk in @directory.chunks {
    invariant if @is_valid() { is_tally_of(tally, residents, at * 15, @size) }

    @prefetch_guests_after(at)
    spec var counted = at * 15
    for lane in chunk.guests() {
      invariant if @is_valid() {
        is_tally_of(tally, residents, counted, @size)
          and are_guests_from(_rest, residents, at, counted)
      }

      proof if @is_valid() {
        only_guests_are_tallied(tally, residents, counted, slot_of(at, lane), @size)
      }

      spec before = tally
      distance = distance_to(at, hash_in(@slots, slot_of(at, lane), @seed), @directory.chunks.size)
      tally.grow_to(distance + 1, 0)
      tally[distance] += 1
      tally[0] -= 1
      proof if @is_valid() {
        one_more_is_tallied(tally, before, residents, slot_of(at, lane), distance, @size)
      }

      spec counted = slot_of(at, lane) + 1
    }

    proof if @is_valid() {
      only_guests_are_tallied(tally, residents, counted, at * 15 + 15, @size)
    }
  }

  tally
}
