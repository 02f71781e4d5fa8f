// The order in which a key tries the chunks. It starts at the key's home, and goes on in equal
// strides that wrap around. The count of chunks has to be a power of two.
part proofs/path

pub inline fn chunk_on_path(hash: u64, distance: Size, chunk_count: Size) -> Size {
  require chunk_count > 0
  claim if chunk_count.is_power_of_two() { result == chunk_at(hash, distance, chunk_count) } by {
    wrapping_keeps_the_chunk(hash, distance, chunk_count)
  }

  Int((hash +% u64(distance) *% stride_of(hash)) & u64(chunk_count - 1))
}

pub inline fn home_of(hash: u64, chunk_count: Size) -> Size {
  require chunk_count > 0
  claim if chunk_count.is_power_of_two() { result == chunk_at(hash, 0, chunk_count) }

  Int(hash & u64(chunk_count - 1))
}

// A search takes each step from the chunk before, and a removal works it out from the distance.
pub inline fn next_on_path(hash: u64, chunk: Size, chunk_count: Size) -> Size {
  require chunk_count > 0
  claim every distance in 0..chunk_count {
    if chunk_count.is_power_of_two() and chunk == chunk_at(hash, distance, chunk_count) {
      result == chunk_at(hash, distance + 1, chunk_count)
    }
  } by {
    one_more_stride(hash, distance, chunk_count)
  }

  Int((u64(chunk) + stride_of(hash)) & u64(chunk_count - 1))
}

pub inline fn distance_to(chunk: Size, hash: u64, chunk_count: Size) -> Size {
  claim if chunk_count.is_power_of_two() {
    result == distance_of(hash, chunk, chunk_count)
      and result < chunk_count
      and chunk_at(hash, result, chunk_count) == chunk
  }

  for distance in 0..chunk_count {
    if chunk_on_path(hash, distance, chunk_count) == chunk { return distance }
  }

  panic("a path visits every chunk")
}

// In a table of up to 2^25 chunks, the stride shares no bits with the home.
const stride_shift = 25

// An odd stride reaches all of a power of two of chunks before it repeats one. It comes from other
// bits than the home does, so keys that spill from one chunk don't crowd into the same next one.
inline fn stride_of(hash: u64) -> u64 {
  claim result % 2 == 1

  (hash >> stride_shift) | 1
}

// The chunk that's this far along a path.
pub spec fn chunk_at(hash: u64, distance: Int, chunk_count: Int) -> Int {
  opaque

  claim if distance >= 0 and chunk_count > 0 { 0 <= result < chunk_count }

  if chunk_count <= 0 { 0 } else { (hash + distance * stride_of(hash)) % chunk_count }
}

// How far along a path this chunk is.
pub spec fn distance_of(hash: u64, chunk: Int, chunk_count: Int) -> Int {
  opaque

  claim result >= 0

  range_list(0, chunk_count).find_where(at => chunk_at(hash, at, chunk_count) == chunk) else 0
}

// A path visits no chunk twice.
pub proof fn each_distance_has_its_own_chunk(hash: u64, distance: Size, chunk_count: Size) {
  require chunk_count.is_power_of_two(), distance < chunk_count

  about chunk_at(hash, distance, chunk_count)
  claim distance_of(hash, chunk_at(hash, distance, chunk_count), chunk_count) == distance

  prove every nearer in 0..distance {
    chunk_at(hash, nearer, chunk_count) != chunk_at(hash, distance, chunk_count)
  } by {
    chunks_differ(hash, nearer, distance, chunk_count)
  }

  nearest_is_found(hash, distance, chunk_count)
}

// A path visits every chunk.
pub proof fn each_chunk_has_a_distance(hash: u64, chunk: Size, chunk_count: Size) {
  require chunk_count.is_power_of_two(), chunk < chunk_count

  about distance_of(hash, chunk, chunk_count)
  claim distance_of(hash, chunk, chunk_count) < chunk_count
  claim chunk_at(hash, distance_of(hash, chunk, chunk_count), chunk_count) == chunk

  pigeonhole_in_range(
    range_list(0, chunk_count),
    at => chunk_at(hash, at, chunk_count),
    0,
    chunk_count,
  )
}
