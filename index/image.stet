// What memory held before the run.
import ./span { Span }

// This is smaller than a region, so that scattered segments don't each take one.
pub const line_size = 256

// An aligned line. One that's all the fill is no different from one that nothing was loaded into.
pub data Line { address: u64, bytes: [u8; line_size], is_all_fill: Bool }

// A line that nothing was loaded into has `fill` in every byte.
pub type Image { pub readonly fill: u8, lines: Map<u64, [u8; line_size]> }

pub spec fn Image.byte(self, address: Int) -> u8 {
  if 0 <= address < 1 << 64 and @lines.get(u64(address) / line_size) is some(line) {
    line[address % line_size]
  } else {
    @fill
  }
}

pub fn Image.new(fill: u8) -> Image {
  claim every address: u64 { result.byte(address) == fill }

  Image { fill, lines: Map() }
}

pub fn Image.load(edit self, span: Span, bytes: [u8]) {
  require bytes.size == span.size
  claim every address: u64 {
    @byte(address) == (bytes.get(address - span.address) else (old self).byte(address))
  }

  each_line(span.address, span.size, (number, offset, at, size) => {
    invariant every address: u64 {
      @byte(address)
        == if 0 <= address - span.address < min(at, bytes.size) {
          bytes[address - span.address]
        } else {
          (old self).byte(address)
        }
    }

    edit line = @lines.get_or_insert(number, [@fill; line_size])
    line[offset..offset + size].copy_from(bytes[at..at + size])
  })
}

// Fills `bytes` with the initial contents from an address on.
pub fn Image.read(self, address: u64, edit bytes: [u8]) {
  claim every i, byte in bytes { byte == @byte(address + i) }

  bytes.fill(@fill)
  if @lines.is_empty() { return }
  each_line(address, bytes.size, (number, offset, at, size) => {
    invariant every i, byte in bytes {
      byte == if i < at { @byte(address + i) } else { @fill }
    }

    line = @lines.get(number) else return
    bytes[at..at + size].copy_from(line[offset..offset + size])
  })
}

// Returns the line that begins at an address.
pub inline fn Image.line(self, address: u64) -> Line {
  bytes = @lines.get(address / line_size) else [@fill; line_size]
  Line { address, bytes, is_all_fill: @is_all_fill(bytes) }
}

// Returns where the lines begin that have anything but the fill.
pub fn Image.line_addresses(self) -> List<u64> {
  @lines.filter_map((number, bytes) => {
    if @is_all_fill(bytes) { none } else { some(number * line_size) }
  })
}

inline fn Image.is_all_fill(self, bytes: [u8; line_size]) -> Bool { bytes == [@fill; line_size] }

// Visits a range's part in each line: the line's number, where the part begins in the line and in
// the range, and its size.
pub inline fn each_line(address: u64, size: Size, visit: fn(u64, Int, Int, Int)) {
  var at = 0
  while at < size {
    offset = Int((address + u64(at)) % line_size)
    count = min(line_size - offset, size - at)
    visit((address + u64(at)) / line_size, offset, at, count)
    at += count
  }
}
