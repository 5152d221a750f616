// Indexes every store in a recorded run, and answers who last wrote an address and what it held at
// any moment.
//
// Stores are filed by region of memory, and in each region by time, in packed chunks with a summary
// of the bytes that they touched. A query unpacks only chunks that touched its bytes.

pub module

import ./index/entry { Entry, Stamp }
import ./index/image { Image }
import ./index/region { Region }
import ./index/span { Piece, Span, fits, region_size }

// The machine's clock, such as a count of instructions. A step may make any number of stores.
pub type Step = Int where it >= 0

// How many bytes a word has. Words are little-endian, and needn't be aligned.
pub type Width = Int where 1 <= it <= 8

// Bytes that were in memory before the run.
pub data Segment { address: u64, bytes: List<u8> }

// A store that a query found. `order` counts the stores that its step had already made. The address
// and the size are those of the whole store, even if the query asked about only some of its bytes.
pub data Write { step: Step, order: Size, writer: u64, address: u64, size: Size }

// Where a byte's value came from.
pub type Origin = initial | written(Write)

// A moment between two stores. `:end` is after all that have been recorded so far.
pub type When = start | before_step(Int) | after_step(Int) | before(Write) | after(Write) | end

// An unbroken time for which memory held a value. `began_by` is none if it already held it where
// the search began, and `ended_by` is none if it still held it where the search ended.
pub data Period { began_by: Write?, ended_by: Write? }

// A range of bytes goes past the last 64-bit address.
pub data PastEnd { address: u64, size: Size }

// A store's step is before that of the store that was recorded last.
pub data OutOfOrder { step: Step, last_step: Step }

// A value has more bytes than its word.
pub data TooWide { value: u64, width: Width }

PastEnd is Shown {
  fn text(self) -> Text {
    "{@size} bytes at 0x{@address.hex(1)} go past the last address"
  }
}

OutOfOrder is Shown {
  fn text(self) -> Text {
    "a store at step {@step} can't follow one at step {@last_step}"
  }
}

TooWide is Shown {
  fn text(self) -> Text { "0x{@value.hex(1)} doesn't fit in a {@width}-byte word" }
}

pub type History {
  image: Image,
  regions: Map<u64, Region>,
  stores_in_last_step: Size,
  pub readonly store_count: Size,
  // The step of the last store, or 0 if there are none.
  pub readonly last_step: Step,
}

// Starts the history of a machine whose memory holds the given segments, and `fill` everywhere
// else. Where segments overlap, the later one counts.
pub fn History.new(initial: [Segment] = [], fill: u8 = 0) -> History fails PastEnd {
  var image = Image.new(fill)
  for segment in initial {
    image.load(checked_span(segment.address, segment.bytes.size), segment.bytes)
  }

  History { image, regions: Map(), stores_in_last_step: 0, store_count: 0, last_step: 0 }
}

// Records a store of any size. `writer` is whatever says who made it, such as a program counter.
// Stores have to be recorded in the order in which they happened.
pub fn History.record(edit self, step: Step, writer: u64, address: u64, bytes: [u8])
    fails OutOfOrder | PastEnd {
  claim fails == (step < old @last_step or address + bytes.size > 1 << 64)
  claim if fails { identical(self, old self) }
  claim if succeeds { @store_count == old @store_count + 1 and @last_step == step }

  if step < @last_step { fail OutOfOrder { step, last_step: @last_step } }
  span = checked_span(address, bytes.size)

  stamp = Stamp { step, order: if step == @last_step { @stores_in_last_step } else { 0 } }
  for number in 0..span.piece_count() {
    piece = span.piece(number)
    @regions.get_or_insert_by(piece.region, () => Region.new(stamp)).add(Entry {
      stamp,
      writer,
      extent: piece.extent,
      lead: piece.lead,
      trail: span.size - piece.lead - piece.extent.size(),
      bytes: piece.share_of(bytes),
    })
  }

  @last_step = step
  @stores_in_last_step = stamp.order + 1
  @store_count += 1
}

// Records a store of one word.
pub fn History.record_word(
  edit self,
  step: Step,
  writer: u64,
  address: u64,
  width: Width,
  value: u64,
) fails OutOfOrder | PastEnd | TooWide {
  claim fails == (step < old @last_step or address + width > 1 << 64 or value >= 1 << (8 * width))
  claim if fails { identical(self, old self) }

  check_width(value, width)
  @record(step, writer, address, value.le_bytes()[..width])
}

// Returns the bytes that memory held at a moment.
pub fn History.read(self, address: u64, size: Size, at: When) -> List<u8> fails PastEnd {
  span = checked_span(address, size)
  var bytes = List<u8>()
  bytes.reserve(size)
  for number in 0..span.piece_count() {
    @append_contents(edit bytes, span.piece(number), cut_at(at))
  }

  bytes
}

// Returns the word that memory held at a moment.
pub fn History.read_word(self, address: u64, width: Width, at: When) -> u64 fails PastEnd {
  @read(address, width, at).load_le64_padded()
}

// Returns where each byte of a range had got its value, at a moment.
pub fn History.origins(self, address: u64, size: Size, at: When) -> List<Origin> fails PastEnd {
  span = checked_span(address, size)
  var origins = List.filled(size, Origin.initial)
  @each_written_piece(span, (piece, region) => {
    region.each_written_byte(piece.extent, cut_at(at), (offset, entry) => {
      origins[piece.position_of(offset)] = :written(whole_write(entry, piece))
    })
  })

  origins
}

// Returns the last write to any byte of a range before a moment, or none if they all still had
// their initial contents.
pub fn History.previous_write(self, address: u64, size: Size, at: When) -> Write? fails PastEnd {
  var latest: Write? = none
  @each_written_piece(checked_span(address, size), (piece, region) => {
    entry = region.last_entry(piece.extent, cut_at(at)) else return
    if latest is some(write) and entry.stamp.is_before(cut_at(:after(write))) { return }
    latest = whole_write(entry, piece)
  })

  latest
}

// Returns the first write to any byte of a range after a moment.
pub fn History.next_write(self, address: u64, size: Size, at: When) -> Write? fails PastEnd {
  var earliest: Write? = none
  @each_written_piece(checked_span(address, size), (piece, region) => {
    until: When = if earliest is some(write) { :before(write) } else { :end }
    region.scan(piece.extent, cut_at(at), cut_at(until), entry => {
      earliest = whole_write(entry, piece)
      false
    })
  })

  earliest
}

// Returns the writes to any byte of a range between two moments, oldest first.
pub fn History.writes(
  self,
  address: u64,
  size: Size,
  since: When = :start,
  until: When = :end,
) -> List<Write> fails PastEnd {
  span = checked_span(address, size)
  var writes = List<Write>()
  @each_written_piece(span, (piece, region) => {
    region.scan(piece.extent, cut_at(since), cut_at(until), entry => {
      // If the store and the range both begin in lower regions, one of those reports it.
      if entry.lead == 0 or piece.lead == 0 { writes.push(whole_write(entry, piece)) }
      true
    })
  })

  if span.piece_count() > 1 { writes.sort_by(write => (write.step, write.order)) }
  writes
}

// Returns the periods between two moments for which a word held a value, oldest first. Writing the
// same value again doesn't end a period.
pub fn History.periods_holding_word(
  self,
  address: u64,
  width: Width,
  value: u64,
  since: When = :start,
  until: When = :end,
) -> List<Period> fails PastEnd | TooWide {
  check_width(value, width)
  @periods_holding(address, value.le_bytes()[..width], since, until)
}

// Does the same for any number of bytes.
pub fn History.periods_holding(
  self,
  address: u64,
  value: [u8],
  since: When = :start,
  until: When = :end,
) -> List<Period> fails PastEnd {
  span = checked_span(address, value.size)
  if cut_at(until).is_before(cut_at(since)) { return [] }

  // Each piece is searched only during the periods for which all those below it matched.
  var periods: List<Period> = [Period { began_by: none, ended_by: none }]
  for number in 0..span.piece_count() {
    piece = span.piece(number)
    for period in periods.take() {
      @narrow_period(period, piece, piece.share_of(value), since, until, edit periods)
    }
  }

  periods
}

// Adds to `found` the parts of a period for which a piece held a value. `since` and `until` stand
// for the period's open ends.
fn History.narrow_period(
  self,
  period: Period,
  piece: Piece,
  value: [u8],
  since: When,
  until: When,
  edit found: List<Period>,
) {
  start = cut_at(if period.began_by is some(write) { :after(write) } else { since })
  end = cut_at(if period.ended_by is some(write) { :before(write) } else { until })
  var held = List<u8>()
  @append_contents(edit held, piece, start)

  var is_holding = held == value, began_by = period.began_by
  if @regions.get(piece.region) is some(region) {
    region.scan(piece.extent, start, end, entry => {
      common = entry.extent.intersection(piece.extent)
      for offset in common.first..=common.last {
        held[offset - piece.extent.first] = entry.byte_at(offset)
      }

      if (held == value) != is_holding {
        write = whole_write(entry, piece)
        if is_holding { found.push(Period { began_by, ended_by: write }) } else { began_by = write }
        is_holding = not is_holding
      }

      true
    })
  }

  if is_holding { found.push(Period { began_by, ended_by: period.ended_by }) }
}

// Adds what a piece held at a cut to the end of a list.
fn History.append_contents(self, edit bytes: List<u8>, piece: Piece, cut: Stamp) {
  base = bytes.size - piece.extent.first
  @image.append_to(edit bytes, piece)
  region = @regions.get(piece.region) else return
  region.each_written_byte(piece.extent, cut, (offset, entry) => {
    bytes[base + offset] = entry.byte_at(offset)
  })
}

// Visits the pieces of a span whose regions have any stores, in no particular order.
fn History.each_written_piece(self, span: Span, visit: fn(Piece, Region)) {
  // A span can reach trillions of regions, so this goes through whichever are fewer.
  if span.piece_count() <= @regions.size {
    for number in 0..span.piece_count() {
      piece = span.piece(number)
      if @regions.get(piece.region) is some(region) { visit(piece, region) }
    }
  } else {
    for number, region in @regions {
      if span.piece_in(number) is some(piece) { visit(piece, region) }
    }
  }
}

// Describes the store that an entry in a piece's region is a part of.
fn whole_write(entry: Entry, piece: Piece) -> Write {
  Write {
    step: entry.stamp.step,
    order: entry.stamp.order,
    writer: entry.writer,
    address: piece.region * region_size + u64(entry.extent.first) - u64(entry.lead),
    size: entry.lead + entry.extent.size() + entry.trail,
  }
}

// Returns a stamp that's after those of the stores that had happened by a moment, and no others.
fn cut_at(moment: When) -> Stamp {
  match moment {
    :start => Stamp { step: Int.min_value(), order: 0 }
    :before_step(step) => Stamp { step, order: 0 }
    :after_step(step) => Stamp { step, order: Int.max_value() }
    :before(write) => Stamp { step: write.step, order: write.order }
    :after(write) => Stamp { step: write.step, order: write.order + 1 }
    :end => Stamp { step: Int.max_value(), order: Int.max_value() }
  }
}

fn checked_span(address: u64, size: Size) -> Span {
  if not fits(address, size) { fail PastEnd { address, size } }
  Span { address, size }
}

// Dropping the high bytes instead would hide a wrong width, or arguments that were swapped.
fn check_width(value: u64, width: Width) {
  if width < 8 and value >> (8 * width) != 0 { fail TooWide { value, width } }
}
