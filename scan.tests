// Returns a scan of a table that has keys in just these slots.
fn scan_of(slots: [Int], chunk_count: Size, seed: u64 = 0) -> Scan {
  var chunks = List.filled(chunk_count, Chunk.new()), scan = Scan.new(seed)
  for slot in slots { chunks[slot / 15].occupy(slot % 15, 1) }
  scan.start(chunks, slots.size)
  scan
}

// Picks every marked slot, and returns them in order of position.
fn Scan.drain(edit self) -> List<Int> {
  var slots = List<Int>()
  while @pick() is some((chunk, lane)) { slots.push(chunk * 15 + lane) }

  slots.sorted()
}

test "each marked slot is picked once, and the memory is then given back" (
  numbers: List<u8>,
  seed: u64,
) {
  slots = Set.of(numbers.map(number => Int(number))).keys().sorted()
  var scan = scan_of(slots, 32, seed)
  expect scan.size == slots.size and scan.drain() == slots
  expect scan.size == 0 and scan.marks.is_empty() and scan.pool.is_empty()
}

test "a mark follows its key, and no chunk is in the pool twice" (
  moves: List<(u8, u8)>,
  seed: u64,
) {
  var slots = List.filled_by(40, at => 3 * at)
  var scan = scan_of(slots, 16, seed)
  for (which, place) in moves {
    to = Int(place) % 240
    if slots.is_empty() or slots.has(to) { continue }
    scan.move(replace(edit slots[Int(which) % slots.size], to), to)

    // A pick drops the chunks that it finds empty, which a later move has to put back in the pool.
    (chunk, lane) = try scan.pick()
    slots.swap_remove(try slots.find(chunk * 15 + lane))
    expect Set.of(scan.pool).size == scan.pool.size
  }

  expect scan.drain() == slots.sorted()
}

test "a key that doesn't wait changes nothing when it moves or goes" {
  var scan = scan_of([3], 2)
  scan.move(4, 20)
  scan.remove(5)
  expect scan == scan_of([3], 2)
}

test "a resize gives back the old marks, and takes memory only if a key waits" {
  var scan = scan_of([3, 20], 2), idle = Scan.new(0)
  before = scan.resize(8)
  for slot in 0..30 {
    if before.is_marked(slot) { scan.mark(slot + 90) }
  }

  expect scan.marks.size == 8 and scan.drain() == [93, 110]
  expect not idle.resize(8).is_marked(3) and idle == Scan.new(0)
}

test "a full chunk gives up one key in each round" (seed: u64) {
  var scan = scan_of(List.filled_by(120, slot => slot), 8, seed)
  for _ in 0..15 {
    chunks = List.filled_by(8, _ => scan.pick()?.0 else -1)
    expect chunks.sorted() == List.filled_by(8, chunk => chunk)
  }
}

test "any key may come first, and each start draws a new order" {
  var chunks = List.filled(2, Chunk.new()), scan = Scan.new(0), times_first = List.filled(30, 0)
  for slot in 0..30 { chunks[slot / 15].occupy(slot % 15, 1) }
  for _ in 0..30 * 400 {
    scan.start(chunks, 30)
    (chunk, lane) = try scan.pick()
    times_first[chunk * 15 + lane] += 1
  }

  expect times_first.all(times => 320 < times < 480)
}
