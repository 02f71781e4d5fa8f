fn plain_lanes(bytes: [u8; 16], matches: fn(u8) -> Bool) -> List<Int> {
  var lanes = List<Int>()
  for lane in 0..15 {
    if matches(bytes[lane]) { lanes.push(lane) }
  }

  lanes
}

fn lane_numbers(lanes: Lanes) -> List<Int> { lanes.map(lane => Int(lane)) }

test "the vector tests find the slots that a plain loop does" (bytes: [u8; 16], tag: Tag) {
  chunk = Chunk { bytes }
  expect lane_numbers(chunk.tagged(tag)) == plain_lanes(bytes, byte => byte == tag)
  expect lane_numbers(chunk.vacancies()) == plain_lanes(bytes, byte => byte == 128)
  expect lane_numbers(chunk.occupied()) == plain_lanes(bytes, byte => byte != 128)
  expect lane_numbers(chunk.guests()) == plain_lanes(bytes, byte => byte > 128)
}

test "the counter is never mistaken for a slot" {
  var chunk = Chunk.new()
  for lane in 0..15 { chunk.occupy(lane, 1) }
  for _ in 0..200 {
    expect chunk.vacancies().lowest() is none
    chunk.raise_overflow()
  }

  expect chunk.tagged(200).lowest() is none and chunk.guests().lowest() is none
}

test "a removal leaves no marker" {
  var chunk = Chunk.new()
  chunk.occupy(each(0..15), 7)
  for lane in chunk.tagged(7) { chunk.vacate(lane) }
  expect chunk == Chunk.new()
}

test "a counter goes back down from 254, and stays at 255" {
  var chunk = Chunk.new()
  for _ in 0..254 { chunk.raise_overflow() }
  chunk.lower_overflow()
  expect chunk.overflow() == 253

  for _ in 0..10 { chunk.raise_overflow() }
  for _ in 0..263 { chunk.lower_overflow() }
  expect chunk.overflow() == 255

  chunk.reset_overflow()
  expect chunk.overflow() == 0
}
