// Why a tally of just the guests gives the real number of keys at each distance.
part of overflow_map

spec fn is_at(resident: Resident?, distance: Int) -> Bool {
  resident is some(key) and key.distance == distance
}

// Whether the guests in the slots below `end` are tallied by their distances, and the rest of the
// `size` keys are taken to be at home.
spec fn is_tally_of(tally: [Size], residents: [Resident?], end: Int, size: Int) -> Bool {
  0 <= end <= residents.size
    and tally.is_empty() == (size == 0)
    and (tally.is_empty() or tally[0] == size - residents[..end].count(is_guest))
    and (tally.size <= 1 or tally[tally.size - 1] > 0)
    and (every distance in 1..tally.size {
      tally[distance] == residents[..end].count(resident => is_at(resident, distance))
    })
    and every slot in 0..end {
      if residents[slot] is some(key) and key.distance > 0 { key.distance < tally.size }
    }
}

proof fn only_guests_are_tallied(
  tally: [Size],
  residents: [Resident?],
  start: Int,
  end: Int,
  size: Int,
) {
  require is_tally_of(tally, residents, start, size), start <= end <= residents.size
  require every slot in start..end { not is_guest(residents[slot]) }
  decreases end - start
  claim is_tally_of(tally, residents, end, size)

  if start < end {
    only_guests_are_tallied(tally, residents, start, end - 1, size)
  }
}

proof fn one_more_is_tallied(
  tally: [Size],
  before: [Size],
  residents: [Resident?],
  slot: Int,
  distance: Int,
  size: Int,
) {
  require is_tally_of(before, residents, slot, size), slot < residents.size, size > 0
  require is_at(residents[slot], distance), distance > 0
  require tally.size == max(before.size, distance + 1)
  require every at, count in tally {
    count == (before.get(at) else 0) + Int(at == distance) - Int(at == 0)
  }

  claim is_tally_of(tally, residents, slot + 1, size)
}

proof fn tally_is_complete<K: Key + Hashed + Owned, V: Owned>(
  map: OverflowMap<K, V>,
  tally: [Size],
) {
  spec residents = map.directory.residents

  require map.is_valid(), is_tally_of(tally, residents, residents.size, map.size)

  claim every distance: Size { map.keys_at(distance) == (tally.get(distance) else 0) }
  claim tally.is_empty() or tally[tally.size - 1] > 0

  prove every at, resident in residents { map.distance_at(at) == (resident?.distance else 0) }
  prove every distance: Size {
    map.keys_at(distance) == residents.count(resident => is_at(resident, distance))
  }

  prove map.size == residents.count(resident => resident is not none)
  prove map.size == residents.count(is_guest) + residents.count(resident => is_at(resident, 0))
}
