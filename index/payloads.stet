// Keeps the bytes of stores that are longer than a word. Programs often store the same bytes again,
// as when they copy a buffer or clear a page, so recent payloads are shared.
import ./arena { Arena }
import ./span { region_size }

const slot_bits = 5

// A payload's position, and then from this bit on, how many zeros were dropped from its end. At
// least eight zeros are kept before those.
pub type Handle = u64
const dropped_shift = 50
type Position = Int where 0 <= it < 1 << dropped_shift

// Dropping fewer than this isn't worth the wider column that their count needs.
const least_dropped = 512

data Recent { fingerprint: u64, size: Size, position: Position }

pub type Payloads { arena: Arena, recent: [Recent; 1 << slot_bits] }
  claim every recent in @recent { @arena.has(recent.position, recent.size) }

spec fn position_of(handle: Handle) -> Int { Int(handle % (1 << dropped_shift)) }

// Whether a handle stands for a payload of the given size.
pub spec fn Payloads.has(self, handle: Handle, size: Size) -> Bool {
  (start, kept) = (position_of(handle), kept_size(handle, size))
  kept >= 8
    and @arena.has(start, kept)
    and (kept == size
      or every position in start + kept - 8..start + kept { @arena.byte(position) == 0 })
}

// One byte of such a payload.
pub spec fn Payloads.byte(self, handle: Handle, size: Size, offset: Int) -> u8 {
  if offset < kept_size(handle, size) {
    @arena.byte(position_of(handle) + offset) else 0
  } else {
    0
  }
}

pub spec fn Payloads.bytes(self, handle: Handle, size: Size) -> [u8] {
  range_list(0, size).map(offset => @byte(handle, size, offset))
}

// Whether all the earlier payloads are still as they were.
pub spec fn Payloads.extends(self, earlier: Payloads) -> Bool { @arena.extends(earlier.arena) }

pub proof fn Payloads.keeps(self, earlier: Payloads, handle: Handle, size: Size) {
  require @extends(earlier), earlier.has(handle, size)
  claim @has(handle, size)
  claim @bytes(handle, size) == earlier.bytes(handle, size)
}

pub fn Payloads.new() -> Payloads {
  unused = Recent { fingerprint: 0, size: 0, position: 0 }
  Payloads { arena: Arena.new(), recent: [unused; 1 << slot_bits] }
}

pub fn Payloads.add(edit self, bytes: [u8]) -> Handle {
  require 8 <= bytes.size <= region_size
  claim @extends(old self) and @has(result, bytes.size)
  claim @bytes(result, bytes.size) == bytes

  dropped = droppable_zeros(bytes)
  handle_for(@position_for(bytes[..bytes.size - dropped]), dropped)
}

inline fn handle_for(position: Position, dropped: Size) -> Handle {
  proved require dropped <= region_size
  claim position_of(result) == position and result >> dropped_shift == dropped

  u64(position) | (u64(dropped) << dropped_shift)
}

inline fn droppable_zeros(bytes: [u8]) -> Size {
  claim result == 0
    or (result + 8 <= bytes.size
      and every i in bytes.size - result - 8..bytes.size { bytes[i] == 0 })

  if bytes.size < least_dropped { return 0 }
  var end = bytes.size
  while end >= 8 and bytes.load_le64(end - 8) == 0 { end -= 8 }

  count = bytes.size - end - 8
  if count >= least_dropped { count } else { 0 }
}

inline fn Payloads.position_for(edit self, bytes: [u8]) -> Position {
  claim @extends(old self) and @arena.holds(result, bytes)

  size = bytes.size
  fingerprint = (bytes.load_le64(0) +% bytes.load_le64(size - 8).rotate_left(29) +% u64(size))
    *% 0x9e37_79b9_7f4a_7c15
  edit recent = @recent[Int(fingerprint >> (64 - slot_bits))]
  is_alike = recent.fingerprint == fingerprint and recent.size == size
  if is_alike and @arena.at(recent.position)[..size] == bytes { return recent.position }

  position = @arena.allocate(size)
  @arena.at(position)[..size].copy_from(bytes)
  recent = Recent { fingerprint, size, position }
  position
}

// Returns what was kept of a payload, and whatever follows that in the arena.
inline fn Payloads.at(self, handle: Handle) -> [u8] {
  @arena.at(Int(handle % (1 << dropped_shift)))
}

inline fn kept_size(handle: Handle, size: Size) -> Int { size - Int(handle >> dropped_shift) }

// Returns eight bytes of a payload of the given size. Any that are past its end mean nothing.
pub inline fn Payloads.word(self, handle: Handle, size: Size, offset: Size) -> u64 {
  claim every k in 0..8 {
    if @has(handle, size) and offset + k < size {
      byte_of(result, k) == @byte(handle, size, offset + k)
    }
  }

  // With this outside the branch, several words of one payload share the work of finding it.
  bytes = @at(handle)
  if offset < kept_size(handle, size) - (if handle >> dropped_shift == 0 { 0 } else { 8 }) {
    bytes.load_le64(offset)
  } else {
    0
  }
}

// Fills `to` with such a payload's bytes from an offset on.
pub inline fn Payloads.read(self, handle: Handle, size: Size, offset: Size, edit to: [u8]) {
  claim if @has(handle, size) {
    every i in 0..to.size { to[i] == @byte(handle, size, offset + i) }
  }

  kept = (kept_size(handle, size) - offset).clamp(0, to.size)
  if kept > 0 { to[..kept].copy_from(@at(handle)[offset..][..kept]) }
  if kept < to.size { to[kept..].fill(0) }
}

pub inline fn Payloads.prefetch(self, handle: Handle, offset: Size) { @at(handle).prefetch(offset) }
