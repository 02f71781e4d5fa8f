// Returns a hash whose path starts at `home`, and goes on in steps of `stride`, which is odd.
fn aimed(home: u8, stride: u8 = 1) -> u64 { u64(home) | (u64(stride) << 25) }

fn Directory.counters(self) -> List<u8> { @chunks.map(chunk => chunk.overflow()) }

fn Directory.occupy_many(edit self, hash: u64, count: Size) -> List<Spot> {
  List.filled_by(count, _ => @occupy(hash))
}

fn Directory.finds(self, hash: u64, spot: Spot) -> Bool {
  @find(hash, slot => slot == spot.slot()) == spot
}

test "each chunk counts the keys that went past it, until they're removed" {
  var directory = Directory.new(4)
  hash = aimed(home: 1, stride: 3)
  spots = directory.occupy_many(hash, 32)
  expect directory.counters() == [2, 17, 0, 0] and directory.drift == 15 + 2 * 2
  expect spots.all(spot => directory.finds(hash, spot))

  for spot in spots { directory.vacate(hash, spot) }
  expect directory.chunks == Directory.new(4).chunks
  expect directory.drift == 0 and not directory.has_stale_counter
}

test "a search goes on past a chunk that's been emptied" {
  var directory = Directory.new(2)
  spots = directory.occupy_many(aimed(0), 16)
  for spot in spots[..15] { directory.vacate(aimed(0), spot) }
  expect directory.finds(aimed(0), spots[15])
}

test "a failed search stops at a full chunk that no key went past" {
  var directory = Directory.new(4), slots_tried = 0
  _ = directory.occupy_many(aimed(0), 15)

  // This leaves a guest with the same tag in the next chunk on the path.
  _ = directory.occupy_many(aimed(home: 2, stride: 3), 16)
  found = directory.find(aimed(0), _ => {
    slots_tried += 1
    false
  })

  expect found is none and slots_tried == 15
}

// With one tag for all of the keys, a search tries each guest in every chunk that it reads.
test "a failed search reads just the chunks that miss_length counts" (
  paths: List<(u8, u8)>,
  home: u8,
  stride: u8,
) {
  var directory = Directory.new(8)
  for (start, step) in paths.first_items(6) { _ = directory.occupy_many(aimed(start, step), 20) }
  hash = aimed(home, stride)
  var guests_tried = List<Int>(), expected = List<Int>()
  _ = directory.find(hash, slot => {
    if slot / 15 != home % 8 { guests_tried.push(slot) }
    false
  })

  for distance in 1..directory.miss_length(hash) {
    chunk = (Int(home) + distance * Int(stride | 1)) % 8
    for lane in directory.chunks[chunk].guests() { expected.push(chunk * 15 + lane) }
  }

  expect guests_tried == expected
}

test "a search ends even if no counter is 0" {
  var directory = Directory.new(2)
  for spot in directory.occupy_many(aimed(0), 16)[..15] { directory.vacate(aimed(0), spot) }
  _ = directory.occupy_many(aimed(1), 15)
  expect directory.counters() == [1, 1]
  expect directory.find(aimed(0), _ => false) is none
}

test "a directory with no chunks finds nothing" {
  expect Directory.new(0).find(aimed(0), _ => true) is none
}

test "a guest moves to the nearest room on its path, and only if that's nearer" {
  var directory = Directory.new(4)
  hash = aimed(0)
  spots = directory.occupy_many(hash, 46)
  last = spots[45]
  expect directory.move_homeward(last.chunk, last.lane, hash) is none

  directory.vacate(hash, spots[20])
  directory.vacate(hash, spots[35])
  moved = try directory.move_homeward(last.chunk, last.lane, hash)
  expect moved == spots[20] and directory.finds(hash, moved)
  expect directory.counters() == [29, 14, 0, 0]

  directory.vacate(hash, spots[3])
  home = try directory.move_homeward(moved.chunk, moved.lane, hash)
  expect home == spots[3] and directory.finds(hash, home)
  expect directory.counters() == [28, 14, 0, 0] and directory.chunks[0].guests().count() == 0
}
