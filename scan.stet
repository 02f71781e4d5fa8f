// Marks the slots whose keys a scan has yet to show, and picks them in a random order. The map
// moves a key's mark whenever it moves the key.
//
// It takes 10 bytes for each chunk while any key waits, and no memory otherwise.
import masks
import splitmix
import ./chunk { Chunk, Lane, Lanes, slots_per_chunk }

// `pick` tries this many slots before it settles for any marked one in the last chunk that it drew.
const slots_to_try = 16

pub type Scan {
  // How many keys are waiting.
  pub readonly size: Size = 0,
  marks: List<Marks> = [],
  // Each chunk that has a mark is here once, so a pick needn't search for the last few keys. One
  // that has lost its marks stays until it's next drawn.
  listed: List<Size> = [],
  // The state of `pick`'s random numbers. It carries on from one scan to the next.
  pick_state: u64,
}

pub fn Scan.new(seed: u64) -> Scan { Scan { pick_state: seed } }

// Marks the slot of every key in these chunks. `size` is the number of those keys.
pub fn Scan.start(edit self, chunks: [Chunk], size: Size) {
  @cancel()
  @size = size
  @allocate(chunks.size)
  if size == 0 { return }
  for at, chunk in chunks {
    lanes = chunk.occupied()
    if lanes.is_empty() { continue }
    @marks[at] = Marks.listed(lanes)
    @listed.push(at)
  }
}

pub fn Scan.cancel(edit self) { self = Scan.new(@pick_state) }

pub inline fn Scan.is_marked(self, slot: Int) -> Bool {
  @size > 0 and @marks[slot / slots_per_chunk].has(slot % slots_per_chunk)
}

// Stops the key in a slot from waiting, if it does.
pub inline fn Scan.remove(edit self, slot: Int) {
  if not @is_marked(slot) { return }
  @unmark(slot)
  @size -= 1
  if @size == 0 { @cancel() }
}

// Follows a key to a slot that was vacant.
pub inline fn Scan.move(edit self, from: Int, to: Int) {
  if not @is_marked(from) { return }
  @unmark(from)
  @mark(to)
}

// Changes to a table of another size, and returns the old marks. The caller has to `mark` the new
// slot of each key that had one.
pub fn Scan.resize(edit self, chunk_count: Size) -> Scan {
  before = Scan { size: @size, marks: replace(edit @marks, []), pick_state: @pick_state }
  @allocate(chunk_count)
  before
}

// Marks the new slot of a key that's already counted in `size`.
pub fn Scan.mark(edit self, slot: Int) {
  chunk = slot / slots_per_chunk
  if not @marks[chunk].is_listed() {
    // A copy of a scan has no spare room, and a push alone could double its memory.
    @listed.reserve_exact(@marks.size - @listed.size)
    @listed.push(chunk)
  }

  @marks[chunk].add(slot % slots_per_chunk)
}

// Returns the chunk and the lane of a random marked slot, or none if there's none.
pub fn Scan.pick(edit self) -> (Size, Lane)? {
  // Drawing slots gives each key the same chance. If a caller expired keys in the table's order, or
  // a chunk at a time, the keys that it added would overflow the chunks that were still to come.
  var tries = 0
  while not @listed.is_empty() {
    bits = splitmix.next(edit @pick_state)
    at = Int(bits.mul_high(u64(@listed.size)))
    (chunk, lane) = (@listed[at], Int((bits <<% 32).mul_high(slots_per_chunk)))
    if @marks[chunk].has(lane) { return (chunk, lane) }
    if @marks[chunk].lowest() is some(lowest) {
      tries += 1
      if tries >= slots_to_try { return (chunk, lowest) }
    } else {
      @marks[chunk] = Marks {}
      @listed.swap_remove(at)
    }
  }

  none
}

// Makes room for a table's marks, unless no key waits.
fn Scan.allocate(edit self, chunk_count: Size) {
  if @size == 0 { return }
  @listed = []
  @marks = List.filled(chunk_count, Marks {})
  @listed.reserve_exact(chunk_count)
}

fn Scan.unmark(edit self, slot: Int) {
  @marks[slot / slots_per_chunk].remove(slot % slots_per_chunk)
}

// A bit for each of a chunk's slots, and `listed_bit` if the chunk is in the scan's list.
type Marks { bits: u16 = 0 }

const listed_bit: u16 = 1 << slots_per_chunk

fn Marks.listed(lanes: Lanes) -> Marks { Marks { bits: u16(lanes.bits) | listed_bit } }

fn Marks.is_listed(self) -> Bool { @bits >= listed_bit }

fn Marks.has(self, lane: Lane) -> Bool { ((@bits >> lane) & 1) == 1 }

fn Marks.lowest(self) -> Lane? {
  lanes = u64(@bits & ~listed_bit)
  if lanes == 0 { none } else { masks.first_set_bit(lanes) }
}

// A chunk that has a mark is always listed.
fn Marks.add(edit self, lane: Lane) { @bits |= (u16(1) << lane) | listed_bit }

fn Marks.remove(edit self, lane: Lane) { @bits &= ~(u16(1) << lane) }
