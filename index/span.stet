// Ranges of addresses, and how they divide among the regions that stores are filed under.

pub const region_size = 4096

// How many regions the 64-bit addresses make.
pub const region_count = (1 << 64) / region_size

// A byte's position in its region.
pub type Offset = Int where 0 <= it < region_size

// One or more neighboring bytes of a region. Both ends are included.
pub data Extent { first: Offset, last: Offset } where first <= last

pub const whole_region = Extent { first: 0, last: region_size - 1 }

pub fn Extent.size(self) -> Size { @last - @first + 1 }

pub spec fn Extent.has(self, offset: Int) -> Bool { @first <= offset <= @last }

pub fn Extent.overlaps(self, other: Extent) -> Bool {
  (@first <= other.last) & (other.first <= @last)
}

pub fn Extent.intersection(self, other: Extent) -> Extent {
  require @overlaps(other)

  Extent { first: max(@first, other.first), last: min(@last, other.last) }
}

// A range of memory, which may be empty.
pub data Span { address: u64, size: Size } where fits(address, size)

// The bytes of a span that lie in one region. `lead` counts the span's bytes before them.
pub data Piece { region: u64, extent: Extent, lead: Size }

// Given a byte for each address of the whole span, returns those of this piece.
pub fn Piece.share_of(self, bytes: [u8]) -> [u8] { bytes[@lead..@lead + @extent.size()] }

pub fn Piece.address(self) -> u64 { @region * region_size + u64(@extent.first) }

// Whether a range ends at or before the end of the address space.
pub fn fits(address: u64, size: Size) -> Bool { i128(address) + i128(size) <= 1 << 64 }

// How many regions the span reaches.
pub fn Span.piece_count(self) -> Size {
  if @size == 0 { 0 } else { (Int(@address % region_size) + @size - 1) / region_size + 1 }
}

// Returns one of the span's pieces, which are numbered from its lowest address.
pub fn Span.piece(self, number: Size) -> Piece {
  require number < @piece_count()

  // The piece is where those bytes of the span are.
  claim result.region * region_size + result.extent.first == @address + result.lead
  claim result.region == @address / region_size + number

  // It has all of the span's bytes in its region, and no others.
  claim result.lead == 0 or result.extent.first == 0
  claim result.lead + result.extent.size() <= @size
  claim result.lead + result.extent.size() == @size or result.extent.last == region_size - 1

  // Positions here count from the start of the span's first region.
  start = Int(@address % region_size)
  base = number * region_size
  first = max(start, base)
  last = min(start + @size, base + region_size) - 1
  Piece {
    region: @address / region_size + u64(number),
    extent: Extent { first: first - base, last: last - base },
    lead: first - start,
  }
}

// Returns the number of the piece that has one of the span's bytes, so no byte is left out.
pub spec fn Span.piece_with(self, at: Int) -> Int {
  require 0 <= at < @size
  claim 0 <= result < @piece_count()
  claim 0 <= at - @piece(result).lead < @piece(result).extent.size()

  (Int(@address % region_size) + at) / region_size
}
