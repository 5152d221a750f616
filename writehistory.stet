// Indexes every store in a recorded run, and answers who last wrote an address and what it held at
// any moment.
//
// Stores are filed by region of memory, and in each region by time, in packed chunks with a summary
// of the bytes that they touched. A query unpacks only chunks that touched its bytes.

pub module

import ./index/entry { Entry, Stamp }
import ./index/image { Image }
import ./index/region { Region }
import ./index/span { Piece, Span, fits, region_size }

// The machine's clock, such as a count of instructions. A step may make any number of stores.
pub type Step = Int where it >= 0

// How many bytes a word has. Words are little-endian, and needn't be aligned.
pub type Width = Int where 1 <= it <= 8

// Bytes that were in memory before the run.
pub data Segment { address: u64, bytes: List<u8> }

// A store that a query found. `order` counts the stores that its step had already made. The address
// and the size are those of the whole store, even if the query asked about only some of its bytes.
pub data Write { step: Step, order: Size, writer: u64, address: u64, size: Size }

// Where a byte's value came from.
pub type Origin = initial | written(Write)

// A moment between two stores. `:end` is after all that have been recorded so far.
pub type When = start | before_step(Int) | after_step(Int) | before(Write) | after(Write) | end

// A range of bytes goes past the last 64-bit address.
pub data PastEnd { address: u64, size: Size }

// A store's step is before that of the store that was recorded last.
pub data OutOfOrder { step: Step, last_step: Step }

// A value has more bytes than its word.
pub data TooWide { value: u64, width: Width }

PastEnd is Shown {
  fn text(self) -> Text {
    "{@size} bytes at 0x{@address.hex(1)} go past the last address"
  }
}

OutOfOrder is Shown {
  fn text(self) -> Text {
    "a store at step {@step} can't follow one at step {@last_step}"
  }
}

TooWide is Shown {
  fn text(self) -> Text { "0x{@value.hex(1)} doesn't fit in a {@width}-byte word" }
}

pub type History {
  image: Image,
  regions: Map<u64, Region>,
  stores_in_last_step: Size,
  pub readonly store_count: Size,
  // The step of the last store, or 0 if there are none.
  pub readonly last_step: Step,
}

// Starts the history of a machine whose memory holds the given segments, and `fill` everywhere
// else. Where segments overlap, the later one counts.
pub fn History.new(initial: [Segment] = [], fill: u8 = 0) -> History fails PastEnd {
  var image = Image.new(fill)
  for segment in initial {
    image.load(checked_span(segment.address, segment.bytes.size), segment.bytes)
  }

  History { image, regions: Map(), stores_in_last_step: 0, store_count: 0, last_step: 0 }
}

// Records a store of any size. `writer` is whatever says who made it, such as a program counter.
// Stores have to be recorded in the order in which they happened.
pub fn History.record(edit self, step: Step, writer: u64, address: u64, bytes: [u8])
    fails OutOfOrder | PastEnd {
  claim fails == (step < old @last_step or address + bytes.size > 1 << 64)
  claim if fails { identical(self, old self) }
  claim if succeeds { @store_count == old @store_count + 1 and @last_step == step }

  if step < @last_step { fail OutOfOrder { step, last_step: @last_step } }
  span = checked_span(address, bytes.size)

  stamp = Stamp { step, order: if step == @last_step { @stores_in_last_step } else { 0 } }
  for number in 0..span.piece_count() {
    piece = span.piece(number)
    @regions.get_or_insert_by(piece.region, () => Region.new(stamp)).add(Entry {
      stamp,
      writer,
      extent: piece.extent,
      lead: piece.lead,
      trail: span.size - piece.lead - piece.extent.size(),
      bytes: piece.share_of(bytes),
    })
  }

  @last_step = step
  @stores_in_last_step = stamp.order + 1
  @store_count += 1
}

// Records a store of one word.
pub fn History.record_word(
  edit self,
  step: Step,
  writer: u64,
  address: u64,
  width: Width,
  value: u64,
) fails OutOfOrder | PastEnd | TooWide {
  claim fails == (step < old @last_step or address + width > 1 << 64 or value >= 1 << (8 * width))
  claim if fails { identical(self, old self) }

  check_width(value, width)
  @record(step, writer, address, value.le_bytes()[..width])
}

// Returns the bytes that memory held at a moment.
pub fn History.read(self, address: u64, size: Size, at: When) -> List<u8> fails PastEnd {
  span = checked_span(address, size)
  var bytes = List<u8>()
  bytes.reserve(size)
  for number in 0..span.piece_count() {
    piece = span.piece(number)
    @image.append_to(edit bytes, piece)
    region = @regions.get(piece.region) else continue
    region.each_written_byte(piece.extent, cut_at(at), (offset, entry) => {
      bytes[piece.position_of(offset)] = entry.byte_at(offset)
    })
  }

  bytes
}

// Returns the word that memory held at a moment.
pub fn History.read_word(self, address: u64, width: Width, at: When) -> u64 fails PastEnd {
  @read(address, width, at).load_le64_padded()
}

// Returns where each byte of a range had got its value, at a moment.
pub fn History.origins(self, address: u64, size: Size, at: When) -> List<Origin> fails PastEnd {
  span = checked_span(address, size)
  var origins = List.filled(size, Origin.initial)
  @each_written_piece(span, (piece, region) => {
    region.each_written_byte(piece.extent, cut_at(at), (offset, entry) => {
      origins[piece.position_of(offset)] = :written(whole_write(entry, piece))
    })
  })

  origins
}

// Returns the last write to any byte of a range before a moment, or none if they all still had
// their initial contents.
pub fn History.previous_write(self, address: u64, size: Size, at: When) -> Write? fails PastEnd {
  var latest: Write? = none
  @each_written_piece(checked_span(address, size), (piece, region) => {
    entry = region.last_entry(piece.extent, cut_at(at)) else return
    if latest is some(write) and entry.stamp.is_before(cut_at(:after(write))) { return }
    latest = whole_write(entry, piece)
  })

  latest
}

// Returns the first write to any byte of a range after a moment.
pub fn History.next_write(self, address: u64, size: Size, at: When) -> Write? fails PastEnd {
  var earliest: Write? = none
  @each_written_piece(checked_span(address, size), (piece, region) => {
    until: When = if earliest is some(write) { :before(write) } else { :end }
    region.scan(piece.extent, cut_at(at), cut_at(until), entry => {
      earliest = whole_write(entry, piece)
      false
    })
  })

  earliest
}

// Returns the writes to any byte of a range between two moments, oldest first.
pub fn History.writes(
  self,
  address: u64,
  size: Size,
  since: When = :start,
  until: When = :end,
) -> List<Write> fails PastEnd {
  span = checked_span(address, size)
  var writes = List<Write>()
  @each_written_piece(span, (piece, region) => {
    region.scan(piece.extent, cut_at(since), cut_at(until), entry => {
      // If the store and the range both begin in lower regions, one of those reports it.
      if entry.lead == 0 or piece.lead == 0 { writes.push(whole_write(entry, piece)) }
      true
    })
  })

  if span.piece_count() > 1 { writes.sort_by(write => (write.step, write.order)) }
  writes
}

// Visits the pieces of a span whose regions have any stores, in no particular order.
fn History.each_written_piece(self, span: Span, visit: fn(Piece, Region)) {
  // A span can reach trillions of regions, so this goes through whichever are fewer.
  if span.piece_count() <= @regions.size {
    for number in 0..span.piece_count() {
      piece = span.piece(number)
      if @regions.get(piece.region) is some(region) { visit(piece, region) }
    }
  } else {
    for number, region in @regions {
      if span.piece_in(number) is some(piece) { visit(piece, region) }
    }
  }
}

// Describes the store that an entry in a piece's region is a part of.
fn whole_write(entry: Entry, piece: Piece) -> Write {
  Write {
    step: entry.stamp.step,
    order: entry.stamp.order,
    writer: entry.writer,
    address: piece.region * region_size + u64(entry.extent.first) - u64(entry.lead),
    size: entry.lead + entry.extent.size() + entry.trail,
  }
}

// Returns a stamp that's after those of the stores that had happened by a moment, and no others.
fn cut_at(moment: When) -> Stamp {
  match moment {
    :start => Stamp { step: 0, order: 0 }
    :before_step(step) => Stamp { step, order: 0 }
    :after_step(step) => Stamp { step, order: Int.max_value() }
    :before(write) => Stamp { step: write.step, order: write.order }
    :after(write) => Stamp { step: write.step, order: write.order + 1 }
    :end => Stamp { step: Int.max_value(), order: Int.max_value() }
  }
}

fn checked_span(address: u64, size: Size) -> Span {
  if not fits(address, size) { fail PastEnd { address, size } }
  Span { address, size }
}

// Dropping the high bytes instead would hide a wrong width, or arguments that were swapped.
fn check_width(value: u64, width: Width) {
  if width < 8 and value >> (8 * width) != 0 { fail TooWide { value, width } }
}
