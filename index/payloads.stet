// Keeps the bytes of stores that are longer than a word. Programs often store the same bytes again,
// as when they copy a buffer or clear a page, so recent payloads are shared.
import ./arena { Arena, Position }

const slot_bits = 5

data Recent { fingerprint: u64, size: Size, position: Position }

pub type Payloads { arena: Arena, recent: [Recent; 1 << slot_bits] }

pub fn Payloads.new() -> Payloads {
  unused = Recent { fingerprint: 0, size: 0, position: 0 }
  Payloads { arena: Arena.new(), recent: [unused; 1 << slot_bits] }
}

pub fn Payloads.add(edit self, bytes: [u8]) -> Position {
  require bytes.size >= 8

  size = bytes.size
  fingerprint = (bytes.load_le64(0) +% bytes.load_le64(size - 8).rotate_left(29) +% u64(size))
    *% 0x9e37_79b9_7f4a_7c15
  edit recent = @recent[Int(fingerprint >> (64 - slot_bits))]
  is_alike = recent.fingerprint == fingerprint and recent.size == size
  if is_alike and @arena.at(recent.position)[..size] == bytes { return recent.position }

  position = @arena.allocate(size)
  @arena.at(position)[..size].copy_from(bytes)
  recent = Recent { fingerprint, size, position }
  position
}

// Returns a payload, followed by at least the arena's slack.
pub inline fn Payloads.at(self, position: Position) -> [u8] { @arena.at(position) }
