// Marks the slots whose keys a scan has yet to show, and picks them in a random order. The map
// moves a key's mark whenever it moves the key.
//
// It takes 10 bytes for each chunk while any key waits, and no memory otherwise.
import masks
import splitmix
import ./chunk { Chunk, Lane, Lanes, slots_per_chunk }

type Rounds = Int where 1 <= it <= slots_per_chunk

pub type Scan {
  // How many keys are waiting.
  pub readonly size: Size = 0,
  marks: List<Marks> = [],
  // Each chunk that has a mark is here once, so a pick needn't search for the last few keys. One
  // whose keys were removed or moved stays until it's next visited.
  pool: List<Size> = [],
  // How many chunks at the start of the pool this round has visited.
  visited: Size = 0,
  // This counts the round that's under way.
  rounds_left: Rounds = slots_per_chunk,
  // The state of `pick`'s random numbers. It carries on from one scan to the next.
  pick_state: u64,
}

pub fn Scan.new(seed: u64) -> Scan {
  claim result.is_over()

  Scan { pick_state: seed }
}

// Marks the slot of every key in these chunks. `size` is the number of those keys.
pub fn Scan.start(edit self, chunks: [Chunk], size: Size) {
  claim @is_valid(chunks.size) and @size == size
  claim every slot in 0..chunks.size * 15 {
    @includes(slot) == (size > 0 and chunks[slot / 15].tag(slot % 15) != 128)
  }

  @cancel()
  @size = size
  @allocate(chunks.size)
  if size == 0 { return }
  for at, chunk in chunks {
    invariant every done in 0..at {
      every lane in 0..15 { @marks[done].has(lane) == (chunks[done].tag(lane) != 128) }
    }

    lanes = chunk.occupied()
    if lanes.is_empty() { continue }
    @marks[at] = Marks.pooled(lanes)
    @pool.push(at)
  }
}

pub fn Scan.cancel(edit self) {
  claim @is_over()

  self = Scan.new(@pick_state)
}

pub inline fn Scan.is_marked(self, slot: Int) -> Bool {
  claim if slot >= 0 { result == @includes(slot) }

  @size > 0 and @marks[slot / slots_per_chunk].has(slot % slots_per_chunk)
}

// Stops the key in a slot from waiting, if it does.
pub inline fn Scan.remove(edit self, slot: Int) {
  claim if slot >= 0 { @lost(old self, slot) }

  if not @is_marked(slot) { return }
  @unmark(slot)
  @count_down()
}

// Follows an entry to a slot that was vacant.
pub inline fn Scan.move(edit self, from: Int, to: Int) {
  claim if from >= 0 and to >= 0 { @followed(old self, from, to) }

  if not @is_marked(from) { return }
  @unmark(from)
  @mark(to)
}

// Changes to a table of another size, and returns the old marks. The caller has to `mark` the new
// slot of each key that had one.
pub fn Scan.resize(edit self, chunk_count: Size) -> Scan {
  claim every slot: Int {
    result.includes(slot) == (old self).includes(slot) and not @includes(slot)
  }

  claim @size == old @size and if (old self).is_valid(old @marks.size) { @is_valid(chunk_count) }

  before = Scan { size: @size, marks: replace(edit @marks, []), pick_state: @pick_state }
  @allocate(chunk_count)
  before
}

// Marks the new slot of a key that's already counted in `size`.
pub fn Scan.mark(edit self, slot: Int) {
  claim @size == old @size and @stays_valid(old self)
  claim if @size > 0 and slot >= 0 {
    every other: Int {
      @includes(other) == (other == slot or (old self).includes(other))
    }
  }

  chunk = slot / slots_per_chunk
  if not @marks[chunk].is_pooled() {
    // A copy of a scan has no spare room, and a push alone could double its memory.
    @pool.reserve_exact(@marks.size - @pool.size)
    @pool.push(chunk)
  }

  @marks[chunk].add(slot % slots_per_chunk)
}

// Stops the next key from waiting, and returns its chunk and lane, or none if no key waits.
//
// Each round visits the chunks in a new random order, and takes at most one key from each. So a
// chunk's keys are spread evenly over the scan, and whichever steps expire keys, it loses its
// share. In the table's order, or a chunk at a time, the keys that a caller added would overflow
// the chunks that were still to come.
pub fn Scan.pick(edit self) -> (Size, Lane)? {
  spec was_valid = (old self).is_valid(old @marks.size)

  claim if was_valid {
    if result is some((chunk, lane)) {
      (old self).includes(chunk * 15 + lane) and @lost(old self, chunk * 15 + lane)
    } else {
      every slot: Int { not (old self).includes(slot) }
    }
  }

  claim if (old self).is_over() { identical(self, old self) }

  while not @pool.is_empty() {
    invariant if was_valid { @pools_its_marks() }
    invariant every slot: Int { @includes(slot) == (old self).includes(slot) }
    decreases (@rounds_left, @pool.size, @pool.size - @visited)

    chunk = @next_chunk()
    gives_a_key = draw(edit @pick_state, @rounds_left) < @marks[chunk].count()
    if not gives_a_key {
      @leave(chunk)
      continue
    }

    lane = @marks[chunk].next_from(draw(edit @pick_state, slots_per_chunk))
    @unmark(chunk * slots_per_chunk + lane)
    @leave(chunk)
    @count_down()
    return (chunk, lane)
  }

  none
}

// Draws a chunk that this round hasn't visited, and puts it just after those that it has.
inline fn Scan.next_chunk(edit self) -> Size {
  claim @visited < @pool.size and result == @pool[@visited] and @pool.size == old @pool.size
  claim every chunk in old @pool { @pool.has(chunk) }

  if @visited >= @pool.size {
    @visited = 0

    // Keys that moved may be left over, so the last round repeats.
    if @rounds_left > 1 { @rounds_left -= 1 }
  }

  drawn = @visited + draw(edit @pick_state, @pool.size - @visited)
  @pool.swap(@visited, drawn)
  @pool[@visited]
}

// Ends the visit to a chunk, and drops it from the pool if it has no marks.
inline fn Scan.leave(edit self, chunk: Size) {
  claim @marks.size == old @marks.size
    and every slot: Int { @includes(slot) == (old self).includes(slot) }
  claim if (old @pool).get(old @visited) == chunk and @size > 0 and (old self).pools_its_marks() {
    @pools_its_marks()
  }

  if @marks[chunk].is_empty() {
    @marks[chunk] = Marks {}
    @pool.swap_remove(@visited)
  } else {
    @visited += 1
  }
}

fn Scan.count_down(edit self) {
  @size -= 1
  if @size == 0 { @cancel() }
}

// Returns a random number below `end`.
inline fn draw(edit state: u64, end: Size) -> Size {
  Int(splitmix.next(edit state).mul_high(u64(end)))
}

// Makes room for a table's marks and goes to the first round, unless no key waits.
fn Scan.allocate(edit self, chunk_count: Size) {
  if @size == 0 { return }
  @visited = 0
  @rounds_left = slots_per_chunk
  @pool = []
  @marks = List.filled(chunk_count, Marks {})
  @pool.reserve_exact(chunk_count)
}

fn Scan.unmark(edit self, slot: Int) {
  claim @marks.size == old @marks.size and if (old self).pools_its_marks() { @pools_its_marks() }
  claim if slot >= 0 {
    every other: Int {
      @includes(other) == (other != slot and (old self).includes(other))
    }
  }

  @marks[slot / slots_per_chunk].remove(slot % slots_per_chunk)
}

// A bit for each of a chunk's slots, and `pooled_bit` if the chunk is in the scan's pool.
type Marks { bits: u16 = 0 }

const pooled_bit: u16 = 1 << slots_per_chunk

fn Marks.pooled(lanes: Lanes) -> Marks {
  claim every lane in 0..15 { result.has(lane) == lanes.includes(lane) }

  Marks { bits: u16(lanes.bits) | pooled_bit }
}

fn Marks.is_pooled(self) -> Bool { @bits >= pooled_bit }

fn Marks.has(self, lane: Lane) -> Bool { ((@bits >> lane) & 1) == 1 }

fn Marks.lanes(self) -> u64 { u64(@bits & ~pooled_bit) }

fn Marks.is_empty(self) -> Bool {
  claim result == every lane in 0..15 { not @has(lane) }

  @lanes() == 0
}

fn Marks.count(self) -> Int {
  claim (result == 0) == @is_empty()

  @lanes().count_ones()
}

// Returns the first marked lane from `start` on, going around to 0 if it has to. There has to be
// one.
fn Marks.next_from(self, start: Lane) -> Lane {
  claim if not @is_empty() { @has(result) }

  later = (@lanes() >> start) << start
  masks.first_set_bit(if later == 0 { @lanes() } else { later })
}

// A chunk that has a mark is always in the pool.
fn Marks.add(edit self, lane: Lane) {
  claim every at in 0..15 { @has(at) == (at == lane or (old self).has(at)) }

  @bits |= (u16(1) << lane) | pooled_bit
}

fn Marks.remove(edit self, lane: Lane) {
  claim every at in 0..15 { @has(at) == (at != lane and (old self).has(at)) }
  claim @bits <= old @bits

  @bits &= ~(u16(1) << lane)
}

// The claims above are written in these terms, which are never compiled.

// Whether the key in this slot waits.
pub spec fn Scan.includes(self, slot: Int) -> Bool {
  opaque

  claim if result { @size > 0 }

  @size > 0 and 0 <= slot < @marks.size * 15 and @marks[slot / 15].has(slot % 15)
}

pub spec fn Scan.is_over(self) -> Bool { @size == 0 and @marks.is_empty() and @pool.is_empty() }

// Whether the marks fit a table of this many chunks, and `pick` can get to all of them.
pub spec fn Scan.is_valid(self, chunk_count: Int) -> Bool {
  opaque

  if @size == 0 { @is_over() } else { @marks.size == chunk_count and @pools_its_marks() }
}

spec fn Scan.pools_its_marks(self) -> Bool {
  every at, marks in @marks { marks.bits == 0 or @pool.has(at) }
}

pub spec fn Scan.stays_valid(self, before: Scan) -> Bool {
  every chunk_count: Int {
    if before.is_valid(chunk_count) { @is_valid(chunk_count) }
  }
}

// Whether just this slot has lost its mark, if it had one. The scan ends when its count gets to 0.
pub spec fn Scan.lost(self, before: Scan, slot: Int) -> Bool {
  @stays_valid(before) and @size == before.size - Int(before.includes(slot)) and every other: Int {
    @includes(other) == (before.includes(other) and other != slot and @size > 0)
  }
}

// Whether the only change is that a mark at `from` has gone to `to`.
pub spec fn Scan.followed(self, before: Scan, from: Int, to: Int) -> Bool {
  @stays_valid(before) and @size == before.size and every slot: Int {
    @includes(slot)
      == ((slot == to and before.includes(from)) or (slot != from and before.includes(slot)))
  }
}
