// The 16 bytes that a search reads of each chunk: a tag for each of 15 slots, and a counter of the
// keys that spilled past. They fit one vector, so one comparison tests all of the tags.
import masks

pub const slots_per_chunk = 15

// A counter that gets here has lost count, so it stays here until a recount.
pub const max_overflow: u8 = 255

// The position of a slot in its chunk.
pub type Lane = Int where 0 <= it < slots_per_chunk

// Seven bits of a key's hash, and `guest_bit` if this chunk isn't the key's home.
pub type Tag = u8 where it != vacant

pub const guest_bit: u8 = 0x80

// A slot whose key was removed has the same tag as one that was never used. It's a guest's
// tag that's given up for this, so that the common lookup can use a hash's bits as they are.
pub const vacant: u8 = guest_bit

const counter_at = slots_per_chunk

const all_lanes: u64 = (1 << slots_per_chunk) - 1

pub type Chunk { bytes: [u8; 16] }
  claim every pub method except [reset_overflow] {
    if (old self).is_saturated() { @is_saturated() }
  }

// This is made at build time. A vector that's read just after one of its bytes was written stalls.
const empty_bytes: [u8; 16] = vacant_and_uncounted()

fn vacant_and_uncounted() -> [u8; 16] {
  var bytes = [vacant; 16]
  bytes[counter_at] = 0
  bytes
}

pub fn Chunk.new() -> Chunk {
  claim result.overflow() == 0 and every lane in 0..15 { result.tag(lane) == vacant }

  Chunk { bytes: empty_bytes }
}

pub spec fn Chunk.tag(self, lane: Lane) -> u8 { @bytes[lane] }

pub spec fn Chunk.has_tags_of(self, other: Chunk) -> Bool {
  every lane in 0..15 { @tag(lane) == other.tag(lane) }
}

// Returns how many keys went past this chunk because it was full, and are still stored beyond it.
pub fn Chunk.overflow(self) -> u8 { @bytes[counter_at] }

pub fn Chunk.is_saturated(self) -> Bool { @overflow() == max_overflow }

pub fn Chunk.raise_overflow(edit self) {
  claim @overflow() == min(Int((old self).overflow()) + 1, 255)
  claim @has_tags_of(old self)

  if not @is_saturated() { @bytes[counter_at] += 1 }
}

pub fn Chunk.lower_overflow(edit self) {
  require @overflow() > 0
  claim if (old self).overflow() < 255 { @overflow() == (old self).overflow() - 1 }
  claim @has_tags_of(old self)

  if not @is_saturated() { @bytes[counter_at] -= 1 }
}

// Only a recount may call this, since it has to count the keys again before the next search.
pub fn Chunk.reset_overflow(edit self) {
  claim @overflow() == 0 and @has_tags_of(old self)

  @bytes[counter_at] = 0
}

pub fn Chunk.occupy(edit self, lane: Lane, tag: Tag) {
  claim @overflow() == (old self).overflow()
  claim every at in 0..15 {
    @tag(at) == if at == lane { tag } else { (old self).tag(at) }
  }

  @bytes[lane] = tag
}

pub fn Chunk.vacate(edit self, lane: Lane) {
  claim @overflow() == (old self).overflow()
  claim every at in 0..15 {
    @tag(at) == if at == lane { vacant } else { (old self).tag(at) }
  }

  @bytes[lane] = vacant
}

pub inline fn Chunk.tagged(self, tag: Tag) -> Lanes {
  claim every lane in 0..15 { result.includes(lane) == (@tag(lane) == tag) }

  @lanes_where(byte => byte == tag)
}

pub inline fn Chunk.vacancies(self) -> Lanes {
  claim every lane in 0..15 { result.includes(lane) == (@tag(lane) == 128) }

  @lanes_where(byte => byte == vacant)
}

pub inline fn Chunk.is_occupied(self, lane: Lane) -> Bool { @bytes[lane] != vacant }

pub inline fn Chunk.occupied(self) -> Lanes {
  claim every lane in 0..15 { result.includes(lane) == (@tag(lane) != 128) }

  @lanes_where(byte => byte != vacant)
}

// Returns the slots whose keys spilled here from another chunk.
pub inline fn Chunk.guests(self) -> Lanes {
  claim every lane in 0..15 { result.includes(lane) == (@tag(lane) > 128) }

  @lanes_where(byte => byte > guest_bit)
}

// The counter is tested along with the tags, to fill the vector, and its bit is then dropped.
inline fn Chunk.lanes_where(self, matches: fn(u8) -> Bool) -> Lanes {
  Lanes { bits: u64(masks.bitmask_x16(at => matches(@bytes[at]))) & all_lanes }
}

// Some of a chunk's slots, with a bit for each. A loop visits them from the lowest.
pub type Lanes { pub readonly bits: u64 } where bits < 1 << slots_per_chunk

pub inline fn Lanes.is_empty(self) -> Bool {
  claim result == every lane in 0..15 { not @includes(lane) }

  @bits == 0
}

pub inline fn Lanes.lowest(self) -> Lane? {
  claim if result is some(lane) { @includes(lane) }
  claim every lane in 0..(result else 15) { not @includes(lane) }

  if @bits == 0 { none } else { masks.first_set_bit(@bits) }
}

pub Lanes is Iterator {
  fn next(edit self) -> Lane? {
    claim result == (old self).lowest()
    claim result is none or @mask() < (old self).mask()
    claim every lane in 0..15 {
      @includes(lane) == ((old self).includes(lane) and result != lane)
    }

    lane = try @lowest()
    @bits = masks.clear_first_set_bit(@bits)
    lane
  }
}

pub spec fn Lanes.includes(self, lane: Lane) -> Bool { ((@bits >> lane) & 1) == 1 }

// This gets smaller at each lane that a loop visits.
pub spec fn Lanes.mask(self) -> Int { @bits }
