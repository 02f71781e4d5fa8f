part of directory

spec fn vacancies(count: Int) -> List<Resident?> {
  claim result.size == max(count, 0) and every resident in result { resident is none }

  if count <= 0 { [] } else { vacancies(count - 1) + [none] }
}

spec fn have_same_tags(chunks: [Chunk], others: [Chunk]) -> Bool {
  chunks.size == others.size and every at, chunk in chunks { chunk.has_tags_of(others[at]) }
}

// Whether one more key has been counted in the first `end` chunks of its path.
spec fn are_raised(chunks: [Chunk], before: [Chunk], hash: u64, end: Int) -> Bool {
  chunks.size == before.size and every at, chunk in chunks {
    is_passed = distance_of(hash, at, chunks.size) < end
    chunk.overflow() == min(before[at].overflow() + Int(is_passed), 255)
  }
}

// Whether a key has been taken off the counters from `start` up to `end` on its path.
spec fn are_lowered(
  chunks: [Chunk],
  before: [Chunk],
  hash: u64,
  start: Int,
  end: Int,
  is_stale: Bool,
) -> Bool {
  chunks.size == before.size and every at, chunk in chunks {
    is_passed = start <= distance_of(hash, at, chunks.size) < end
    if before[at].overflow() == 255 {
      chunk.overflow() == 255 and (is_stale or not is_passed)
    } else {
      chunk.overflow() == before[at].overflow() - Int(is_passed)
    }
  }
}

proof fn one_slot_changes_the_count(
  residents: [Resident?],
  slot: Int,
  resident: Resident?,
  chunk: Int,
  chunk_count: Int,
) {
  require 0 <= slot < residents.size

  about spilled_past(residents.with_item_at(slot, resident), chunk, chunk_count)
  claim spilled_past(residents.with_item_at(slot, resident), chunk, chunk_count)
    == spilled_past(residents, chunk, chunk_count)
      - Int(is_beyond(residents[slot], chunk, chunk_count))
      + Int(is_beyond(resident, chunk, chunk_count))
}

pub spec fn is_guest(resident: Resident?) -> Bool { resident is some(key) and key.distance > 0 }

// Whether the counters are right for the keys in the slots below `end`.
spec fn are_counted(chunks: [Chunk], residents: [Resident?], end: Int) -> Bool {
  0 <= end <= residents.size and every at, chunk in chunks {
    chunk.overflow() == min(spilled_past(residents[..end], at, chunks.size), 255)
  }
}

proof fn only_guests_count(chunks: [Chunk], residents: [Resident?], start: Int, end: Int) {
  require are_counted(chunks, residents, start), start <= end <= residents.size
  require every slot in start..end { not is_guest(residents[slot]) }
  decreases end - start
  claim are_counted(chunks, residents, end)

  if start < end { only_guests_count(chunks, residents, start, end - 1) }
}

proof fn one_more_counts(
  chunks: [Chunk],
  before: [Chunk],
  residents: [Resident?],
  slot: Int,
  hash: u64,
) {
  require are_counted(before, residents, slot), slot < residents.size
  require residents[slot] is some(key)
    and key.hash == hash
    and are_raised(chunks, before, hash, key.distance)
  claim are_counted(chunks, residents, slot + 1)
}

// Whether these are the lanes of a chunk's guests, leaving out those in the slots below `start`.
pub spec fn are_guests_from(lanes: Lanes, residents: [Resident?], chunk: Int, start: Int) -> Bool {
  0 <= chunk * 15 <= start <= chunk * 15 + 15 <= residents.size and every lane in 0..15 {
    lanes.includes(lane) == (chunk * 15 + lane >= start and is_guest(residents[chunk * 15 + lane]))
  }
}

spec fn are_in_use(chunk: Chunk, lanes: Lanes) -> Bool {
  every lane in 0..15 {
    if lanes.includes(lane) { chunk.tag(lane) != vacant }
  }
}

// Whether a search that has come this far, and has these lanes left to try, will get to a slot.
spec fn Directory.is_still_ahead(self, slot: Int, distance: Int, lanes: Lanes) -> Bool {
  0 <= slot < @residents.size
    and @residents[slot] is some(key)
    and (key.distance > distance or (key.distance == distance and lanes.includes(slot % 15)))
}

// This is why a search may stop at a counter that's 0.
proof fn nothing_is_beyond_zero(directory: Directory, hash: u64, distance: Size) {
  require distance < directory.chunks.size
  claim if directory.is_valid()
      and directory.chunks[chunk_at(hash, distance, directory.chunks.size)].overflow() == 0 {
    every resident in directory.residents {
      if resident is some(key) and key.hash == hash { key.distance <= distance }
    }
  }
}

// Whether the first `end` chunks of a path are empty.
spec fn has_no_key_before(residents: [Resident?], hash: u64, end: Int) -> Bool {
  every slot, resident in residents {
    resident is none or distance_of(hash, slot / 15, residents.size / 15) >= end
  }
}
