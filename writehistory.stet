// Indexes every store in a recorded run, and answers who last wrote an address and what it held at
// any moment.
//
// Stores are filed by region of memory, and in each region by time, in packed chunks with a summary
// of the bytes that they touched. A query unpacks only chunks that touched its bytes.

pub module

import ./index/entry { Entry, Stamp }
import ./index/image { Image }
import ./index/region { Region }
import ./index/span { Span, fits }

// The machine's clock, such as a count of instructions. A step may make any number of stores.
pub type Step = Int where it >= 0

// How many bytes a word has. Words are little-endian, and needn't be aligned.
pub type Width = Int where 1 <= it <= 8

// Bytes that were in memory before the run.
pub data Segment { address: u64, bytes: List<u8> }

// A moment between two stores. `:end` is after all that have been recorded so far.
pub type When = start | before_step(Int) | after_step(Int) | end

// A range of bytes goes past the last 64-bit address.
pub data PastEnd { address: u64, size: Size }

// A store's step is before that of the store that was recorded last.
pub data OutOfOrder { step: Step, last_step: Step }

// A value has more bytes than its word.
pub data TooWide { value: u64, width: Width }

PastEnd is Shown {
  fn text(self) -> Text {
    "{@size} bytes at 0x{@address.hex(1)} go past the last address"
  }
}

OutOfOrder is Shown {
  fn text(self) -> Text {
    "a store at step {@step} can't follow one at step {@last_step}"
  }
}

TooWide is Shown {
  fn text(self) -> Text { "0x{@value.hex(1)} doesn't fit in a {@width}-byte word" }
}

pub type History {
  image: Image,
  regions: Map<u64, Region>,
  stores_in_last_step: Size,
  pub readonly store_count: Size,
  // The step of the last store, or 0 if there are none.
  pub readonly last_step: Step,
}

// Starts the history of a machine whose memory holds the given segments, and `fill` everywhere
// else. Where segments overlap, the later one counts.
pub fn History.new(initial: [Segment] = [], fill: u8 = 0) -> History fails PastEnd {
  var image = Image.new(fill)
  for segment in initial {
    image.load(checked_span(segment.address, segment.bytes.size), segment.bytes)
  }

  History { image, regions: Map(), stores_in_last_step: 0, store_count: 0, last_step: 0 }
}

// Records a store of any size. `writer` is whatever says who made it, such as a program counter.
// Stores have to be recorded in the order in which they happened.
pub fn History.record(edit self, step: Step, writer: u64, address: u64, bytes: [u8])
    fails OutOfOrder | PastEnd {
  claim fails == (step < old @last_step or address + bytes.size > 1 << 64)
  claim if fails { identical(self, old self) }
  claim if succeeds { @store_count == old @store_count + 1 and @last_step == step }

  if step < @last_step { fail OutOfOrder { step, last_step: @last_step } }
  span = checked_span(address, bytes.size)

  stamp = Stamp { step, order: if step == @last_step { @stores_in_last_step } else { 0 } }
  for number in 0..span.piece_count() {
    piece = span.piece(number)
    @regions.get_or_insert_by(piece.region, () => Region.new(stamp)).add(Entry {
      stamp,
      writer,
      extent: piece.extent,
      lead: piece.lead,
      trail: span.size - piece.lead - piece.extent.size(),
      bytes: piece.share_of(bytes),
    })
  }

  @last_step = step
  @stores_in_last_step = stamp.order + 1
  @store_count += 1
}

// Records a store of one word.
pub fn History.record_word(
  edit self,
  step: Step,
  writer: u64,
  address: u64,
  width: Width,
  value: u64,
) fails OutOfOrder | PastEnd | TooWide {
  claim fails == (step < old @last_step or address + width > 1 << 64 or value >= 1 << (8 * width))
  claim if fails { identical(self, old self) }

  check_width(value, width)
  @record(step, writer, address, value.le_bytes()[..width])
}

// Returns the bytes that memory held at a moment.
pub fn History.read(self, address: u64, size: Size, at: When) -> List<u8> fails PastEnd {
  span = checked_span(address, size)
  var bytes = List<u8>()
  bytes.reserve(size)
  for number in 0..span.piece_count() {
    piece = span.piece(number)
    @image.append_to(edit bytes, piece)
    region = @regions.get(piece.region) else continue
    region.each_written_byte(piece.extent, cut_at(at), (offset, entry) => {
      bytes[piece.position_of(offset)] = entry.byte_at(offset)
    })
  }

  bytes
}

// Returns the word that memory held at a moment.
pub fn History.read_word(self, address: u64, width: Width, at: When) -> u64 fails PastEnd {
  @read(address, width, at).load_le64_padded()
}

// Returns a stamp that's after those of the stores that had happened by a moment, and no others.
fn cut_at(moment: When) -> Stamp {
  match moment {
    :start => Stamp { step: 0, order: 0 }
    :before_step(step) => Stamp { step, order: 0 }
    :after_step(step) => Stamp { step, order: Int.max_value() }
    :end => Stamp { step: Int.max_value(), order: Int.max_value() }
  }
}

fn checked_span(address: u64, size: Size) -> Span {
  if not fits(address, size) { fail PastEnd { address, size } }
  Span { address, size }
}

// Dropping the high bytes instead would hide a wrong width, or arguments that were swapped.
fn check_width(value: u64, width: Width) {
  if width < 8 and value >> (8 * width) != 0 { fail TooWide { value, width } }
}
