// A chunk is a run of one region's entries, packed in batches of 32. A batch has a column for each
// field, whose width is the same throughout the chunk, so any entry can be read by itself.
//
//   firsts   1 or 2 bytes each
//   lengths  0 to 2
//   steps    0 to 8
//   writers  0 to 8
//   values   0 to 8
//   tags     0 to 4
//
// A step is kept less the chunk's first. Of any other field, a column has just the low bytes in
// which the entries differ, and the header has the rest. All numbers are little-endian.
part batch

import masks
import ./arena { Arena, Position, slack }
import ./search { bisect, gallop }
import ./span { Extent }

// The part of one store that fell in one region. ./storage says what its value and its tag mean.
pub data Entry { step: Int, writer: u64, value: u64, shape: Shape }

// An extent and a tag. The first offset is at bit 0, the length (the size less 1) is at bit 16, and
// the tag is at bit 32.
pub type Shape { bits: u64 }

const offset_mask = 0xfff

pub inline fn Shape.new(extent: Extent, tag: u32) -> Shape {
  Shape { bits: u64(extent.first) | (u64(extent.last - extent.first) << 16) | (u64(tag) << 32) }
}

pub inline fn Shape.first(self) -> Size { Int(@bits & offset_mask) }

pub inline fn Shape.size(self) -> Size { Int((@bits >> 16) & offset_mask) + 1 }

pub inline fn Shape.last(self) -> Size { @first() + @size() - 1 }

pub inline fn Shape.extent(self) -> Extent { Extent { first: @first(), last: @last() } }

pub inline fn Shape.tag(self) -> u32 { u32(@bits >> 32) }

pub const batch_size = 32

// An entry's place in its batch, and in its chunk.
pub type Lane = masks.Lane32
pub type Index = Int where 0 <= it <= 1 << 16
type Width = u8 where it <= 8
type Shift = u8 where it <= 8

// Item n has the bits of a number's n low bytes.
pub const low_bytes: [u64; 9] = [
  0, 0xff, 0xffff, 0xff_ffff, 0xffff_ffff, 0xff_ffff_ffff, 0xffff_ffff_ffff, 0xff_ffff_ffff_ffff,
  0xffff_ffff_ffff_ffff,
]

// `first_shift` counts the low bits that one-byte firsts leave out, as with aligned words. `total`
// is the size of a packed entry.
data Widths {
  first: Width,
  first_shift: Shift,
  length: Width,
  step: Width,
  writer: Width,
  value: Width,
  tag: Width,
  total: u8,
}

inline fn Widths.lengths_at(self) -> Size { batch_size * Int(@first) }

inline fn Widths.steps_at(self) -> Size { @lengths_at() + batch_size * Int(@length) }

inline fn Widths.writers_at(self) -> Size { @steps_at() + batch_size * Int(@step) }

inline fn Widths.values_at(self) -> Size { @writers_at() + batch_size * Int(@writer) }

inline fn Widths.tags_at(self) -> Size { @values_at() + batch_size * Int(@value) }

// `base` is what's added to the columns' items.
pub type Header { base: Entry, pub readonly position: Position, widths: Widths }

pub fn Header.first_step(self) -> Int { @base.step }

pub fn Header.entry_size(self) -> u8 { @widths.total }

// Stands in for the header of a chunk that hasn't been packed yet.
pub fn Header.unpacked(first: Entry) -> Header { Header { ..no_header, base: first } }

inline fn width_of(number: u64) -> Width { u8((number.bit_width() + 7) / 8) }

// Packs some whole batches of entries, which have to be in the order of their steps.
pub simd fn pack(entries: [Entry], edit arena: Arena) -> Header {
  require 0 < entries.size <= 1 << 16, entries.size % batch_size == 0

  head = entries[0]
  var writers: u64 = 0, values: u64 = 0, shapes: u64 = 0
  for entry in entries {
    writers |= entry.writer ^ head.writer
    values |= entry.value ^ head.value
    shapes |= entry.shape.bits ^ head.shape.bits
  }

  (firsts, lengths) = (shapes & 0xffff, (shapes >> 16) & 0xffff)
  alignment = (firsts | 0x100).trailing_zeros()
  is_narrow = (firsts >> alignment) | lengths <= 0xff
  shift = if is_narrow { alignment } else { 0 }
  var widths = Widths {
    first: if is_narrow { 1 } else { 2 },
    first_shift: u8(shift),
    length: if is_narrow { width_of(lengths) } else { 2 },
    step: width_of(u64(entries[entries.size - 1].step - head.step)),
    writer: width_of(writers),
    value: width_of(values),
    tag: width_of(shapes >> 32),
    total: 0,
  }

  widths.total =
    widths.first + widths.length + widths.step + widths.writer + widths.value + widths.tag
  position = arena.allocate(entries.size * Int(widths.total))
  for start in 0..entries.size by batch_size {
    batch = entries[start..][..batch_size]
    edit out = arena.at(position)[start * Int(widths.total)..][..slack]
    put_column(batch, edit out, 0, widths.first, it => (it.shape.bits & 0xffff) >> shift)
    put_column(batch, edit out, widths.lengths_at(), widths.length, it => it.shape.bits >> 16)
    put_column(batch, edit out, widths.steps_at(), widths.step, it => u64(it.step - head.step))
    put_column(batch, edit out, widths.writers_at(), widths.writer, it => it.writer)
    put_column(batch, edit out, widths.values_at(), widths.value, it => it.value)
    put_column(batch, edit out, widths.tags_at(), widths.tag, it => it.shape.bits >> 32)
  }

  kept_shape = (low_bytes[widths.first] << shift)
    | (low_bytes[widths.length] << 16)
    | (low_bytes[widths.tag] << 32)
  base = Entry {
    step: head.step,
    writer: head.writer & ~low_bytes[widths.writer],
    value: head.value & ~low_bytes[widths.value],
    shape: Shape { bits: head.shape.bits & ~kept_shape },
  }

  Header { base, position, widths }
}

// Each item is stored as eight bytes, and the next overwrites those that aren't wanted.
inline fn put_column(
  batch: [Entry],
  edit out: [u8],
  column: Size,
  width: Width,
  field: fn(Entry) -> u64,
) {
  if width == 0 { return }
  for k in 0..batch_size { out.store_le64(column + k * Int(width), field(batch[k])) }
}

// Reads a chunk. If it hasn't been packed yet, its entries are in `open` and `bytes` is empty.
pub type Chunk { header: read Header, bytes: [u8], open: [Entry], pub readonly size: Index }

const no_header = Header {
  base: Entry { step: 0, writer: 0, value: 0, shape: Shape { bits: 0 } },
  position: 0,
  widths: Widths {
    first: 0,
    first_shift: 0,
    length: 0,
    step: 0,
    writer: 0,
    value: 0,
    tag: 0,
    total: 0,
  },
}

pub inline fn Chunk.packed(header: Header, size: Index, arena: Arena) -> Chunk {
  Chunk { header, bytes: arena.at(header.position), open: [], size }
}

pub inline fn Chunk.unpacked(entries: [Entry]) -> Chunk {
  Chunk { header: no_header, bytes: [], open: entries, size: entries.size }
}

pub inline fn Chunk.entry(self, index: Index) -> Entry {
  (batch, k) = (@batch(index & -batch_size), index % batch_size)
  Entry {
    step: batch.step(k),
    writer: batch.writer(k),
    value: batch.value(k),
    shape: batch.shape(k),
  }
}

// Counts the entries that are before a step, given a guess at the answer.
pub inline fn Chunk.count_before(self, step: Int, guess: Index) -> Index {
  if @bytes.is_empty() {
    return gallop(guess, @size, index => @open[index].step < step)
  }

  (widths, wanted) = (@header.widths, u64(step - @header.base.step))
  begun = gallop(guess / batch_size, @size / batch_size, number => {
    @batch(number * batch_size).item(widths.steps_at(), widths.step, 0) < wanted
  })

  if begun == 0 { return 0 }
  start = (begun - 1) * batch_size
  batch = @batch(start)
  start + bisect(1, batch_size, k => batch.item(widths.steps_at(), widths.step, k) < wanted)
}

// Starts to load the entries around an index together, so that they aren't waited for in turn.
pub inline fn Chunk.prefetch(self, index: Index, behind: Size, ahead: Size) {
  (start, end) = (max(index - behind, 0), min(index + ahead, @size))
  if @bytes.is_empty() {
    for at in start..end by 2 { @open.prefetch(at) }
    return
  }

  total = Int(@header.widths.total)
  var low = start * total, high = end * total
  while low < high {
    @bytes.prefetch(if behind > ahead { high - 1 } else { low })
    if behind > ahead { high -= 64 } else { low += 64 }
  }
}

// Starts to load one batch, if the chunk has it.
pub inline fn Chunk.prefetch_batch(self, start: Index) {
  if start >= @size { return }
  if @bytes.is_empty() { return @prefetch(start, 0, batch_size) }
  total = Int(@header.widths.total)
  for line in 0..4 { @bytes.prefetch(start * total + 64 * line) }
  if total > 8 {
    for line in 4..8 { @bytes.prefetch(start * total + 64 * line) }
  }
}

// Visits the entries before `end` that overlap an extent, newest first, while `visit` returns true.
// It may leave out those whose bytes were all overwritten by one that it has visited.
pub inline fn Chunk.each_before(self, end: Index, extent: Extent, visit: fn(Batch, Lane) -> Bool) {
  // Leaving them out only pays where many entries have the same few bytes.
  is_repetitive = @size > 8 * batch_size and (extent.size() <= 256 or @header.widths.first == 1)
  var rest = end, covered: Extent? = none
  while rest > 0 {
    start = (rest - 1) & -batch_size
    batch = @batch(start)
    var found = batch.overlapping(extent) & bits_between(0, rest - start)
    loop {
      if covered is some(newer) { found &= ~batch.inside(newer) }
      if found == 0 { break }
      k = found.bit_width() - 1
      if not visit(batch, k) { return }
      found ^= u32(1) << k
      if is_repetitive { covered = batch.shape(k).extent() }
    }

    rest = start
  }
}

// Visits those in `start..end`, oldest first. Returns false as soon as `visit` does.
pub inline fn Chunk.each_between(
  self,
  start: Index,
  end: Index,
  extent: Extent,
  visit: fn(Batch, Lane) -> Bool,
) -> Bool {
  var at = start & -batch_size
  while at < end {
    batch = @batch(at)
    var found = batch.overlapping(extent) & bits_between(start - at, end - at)
    while found != 0 {
      if not visit(batch, found.trailing_zeros()) { return false }
      found &= found - 1
    }

    at += batch_size
  }

  true
}
