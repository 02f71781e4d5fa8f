part of path

// The count of chunks divides 2^64, so it makes no difference that the code's arithmetic wraps.
proof fn wrapping_keeps_the_chunk(hash: u64, distance: Size, chunk_count: Size) {
  require chunk_count.is_power_of_two()
  claim (hash +% u64(distance) *% stride_of(hash)) % u64(chunk_count)
    == chunk_at(hash, distance, chunk_count)

  bits = chunk_count.trailing_zeros()
  shift_of_sum(64 - bits, bits)
}

proof fn one_more_stride(hash: u64, distance: Size, chunk_count: Size) {
  require chunk_count > 0
  claim (chunk_at(hash, distance, chunk_count) + stride_of(hash)) % chunk_count
    == chunk_at(hash, distance + 1, chunk_count)
}

// An odd factor doesn't help to make a multiple of a power of two.
proof fn no_multiple_of_power(steps: Int, odd: Int, bits: Int, times: Int) {
  require bits >= 0, 0 < steps < 1 << bits, odd > 0, odd % 2 == 1
  decreases bits
  claim steps * odd != times * (1 << bits)

  if steps % 2 == 0 { no_multiple_of_power(steps / 2, odd, bits - 1, times) }
}

proof fn chunks_differ(hash: u64, near: Size, far: Size, chunk_count: Size) {
  require chunk_count.is_power_of_two(), near < far < chunk_count
  claim chunk_at(hash, near, chunk_count) != chunk_at(hash, far, chunk_count)

  stride = stride_of(hash)
  laps = (hash + far * stride) / chunk_count - (hash + near * stride) / chunk_count
  no_multiple_of_power(far - near, stride, chunk_count.trailing_zeros(), laps)
}

proof fn nearest_is_found(hash: u64, distance: Size, chunk_count: Size) {
  spec chunk = chunk_at(hash, distance, chunk_count)

  require distance < chunk_count,
    every nearer in 0..distance { chunk_at(hash, nearer, chunk_count) != chunk }

  claim distance_of(hash, chunk, chunk_count) == distance

  distances = range_list(0, chunk_count)
  prove distances[distance] == distance
}
