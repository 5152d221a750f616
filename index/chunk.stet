// A chunk is a run of one region's entries. It's packed into a column for each field, in which all
// items have the same width, so any entry can be read without those before it.
//
//   firsts   1 or 2 bytes each
//   lengths  0 to 2
//   steps    0 to 8
//   writers  0 to 8
//   values   0 to 8
//   tags     0 to 4
//
// A step is kept less the chunk's first. Of any other field, a column has just the low bytes in
// which the entries differ, and the header has the rest. All numbers are little-endian.
import masks
import ./arena { Arena, Position }
import ./byte_set { ByteSet }
import ./search { bisect, gallop }
import ./span { Extent, whole_region }

// The part of one store that fell in one region. ./storage says what its value and its tag mean.
pub data Entry { step: Int, writer: u64, value: u64, shape: Shape }

// An extent and a tag. The first offset is at bit 0, the length (the size less 1) is at bit 16, and
// the tag is at bit 32.
pub type Shape { bits: u64 }

const offset_mask = 0xfff

pub inline fn Shape.new(extent: Extent, tag: u32) -> Shape {
  Shape { bits: u64(extent.first) | (u64(extent.last - extent.first) << 16) | (u64(tag) << 32) }
}

pub inline fn Shape.first(self) -> Size { Int(@bits & offset_mask) }

pub inline fn Shape.size(self) -> Size { Int((@bits >> 16) & offset_mask) + 1 }

pub inline fn Shape.last(self) -> Size { @first() + @size() - 1 }

pub inline fn Shape.extent(self) -> Extent { Extent { first: @first(), last: @last() } }

pub inline fn Shape.tag(self) -> u32 { u32(@bits >> 32) }

// Entries are searched this many at a time.
pub const batch_size = 32

pub type Index = Int where 0 <= it <= 1 << 16
type Width = u8 where it <= 8
type Shift = u8 where it <= 8

// Item n has the bits of a number's n low bytes.
pub const low_bytes: [u64; 9] = [
  0, 0xff, 0xffff, 0xff_ffff, 0xffff_ffff, 0xff_ffff_ffff, 0xffff_ffff_ffff, 0xff_ffff_ffff_ffff,
  0xffff_ffff_ffff_ffff,
]

// `first_shift` counts the low bits that one-byte firsts leave out, as with aligned words.
data Widths {
  first: Width,
  first_shift: Shift,
  length: Width,
  step: Width,
  writer: Width,
  value: Width,
  tag: Width,
}

// `base` is what's added to the columns' items.
pub type Header { base: Entry, position: Position, widths: Widths }

pub fn Header.first_step(self) -> Int { @base.step }

inline fn width_of(number: u64) -> Width { u8((number.bit_width() + 7) / 8) }

// Packs some whole batches of entries, which have to be in the order of their steps.
pub simd fn pack(entries: [Entry], edit arena: Arena) -> Header {
  require 0 < entries.size <= 1 << 16, entries.size % batch_size == 0

  head = entries[0]
  var writers: u64 = 0, values: u64 = 0, shapes: u64 = 0
  for entry in entries {
    writers |= entry.writer ^ head.writer
    values |= entry.value ^ head.value
    shapes |= entry.shape.bits ^ head.shape.bits
  }

  (firsts, lengths) = (shapes & 0xffff, (shapes >> 16) & 0xffff)
  alignment = (firsts | 0x100).trailing_zeros()
  is_narrow = (firsts >> alignment) | lengths <= 0xff
  shift = if is_narrow { alignment } else { 0 }
  widths = Widths {
    first: if is_narrow { 1 } else { 2 },
    first_shift: u8(shift),
    length: if is_narrow { width_of(lengths) } else { 2 },
    step: width_of(u64(entries[entries.size - 1].step - head.step)),
    writer: width_of(writers),
    value: width_of(values),
    tag: width_of(shapes >> 32),
  }

  total = widths.first + widths.length + widths.step + widths.writer + widths.value + widths.tag
  position = arena.allocate(entries.size * Int(total))
  edit out = arena.at(position)
  var at = 0
  put_column(
    entries,
    widths.first,
    edit out,
    edit at,
    entry => (entry.shape.bits & 0xffff) >> shift,
  )
  put_column(entries, widths.length, edit out, edit at, entry => entry.shape.bits >> 16)
  put_column(entries, widths.step, edit out, edit at, entry => u64(entry.step - head.step))
  put_column(entries, widths.writer, edit out, edit at, entry => entry.writer)
  put_column(entries, widths.value, edit out, edit at, entry => entry.value)
  put_column(entries, widths.tag, edit out, edit at, entry => entry.shape.bits >> 32)

  kept_shape = (low_bytes[widths.first] << shift)
    | (low_bytes[widths.length] << 16)
    | (low_bytes[widths.tag] << 32)
  base = Entry {
    step: head.step,
    writer: head.writer & ~low_bytes[widths.writer],
    value: head.value & ~low_bytes[widths.value],
    shape: Shape { bits: head.shape.bits & ~kept_shape },
  }

  Header { base, position, widths }
}

// Each item is stored as eight bytes, and the next overwrites those that aren't wanted.
inline fn put_column(
  entries: [Entry],
  width: Width,
  edit out: [u8],
  edit at: Int,
  field: fn(Entry) -> u64,
) {
  if width == 0 { return }
  for start in 0..entries.size by 8 {
    group = entries[start..start + 8]
    edit to = out[at..at + 7 * Int(width) + 8]
    for k in 0..8 { to.store_le64(k * Int(width), field(group[k])) }
    at += 8 * Int(width)
  }
}

// Reads a chunk. If it hasn't been packed yet, its entries are in `open` and `bytes` is empty.
pub type Chunk { header: read Header, bytes: [u8], open: [Entry], pub readonly size: Index }

const no_header = Header {
  base: Entry { step: 0, writer: 0, value: 0, shape: Shape { bits: 0 } },
  position: 0,
  widths: Widths { first: 0, first_shift: 0, length: 0, step: 0, writer: 0, value: 0, tag: 0 },
}

pub inline fn Chunk.packed(header: Header, size: Index, arena: Arena) -> Chunk {
  Chunk { header, bytes: arena.at(header.position), open: [], size }
}

pub inline fn Chunk.unpacked(entries: [Entry]) -> Chunk {
  Chunk { header: no_header, bytes: [], open: entries, size: entries.size }
}

inline fn Chunk.steps_at(self) -> Size {
  @size * (Int(@header.widths.first) + Int(@header.widths.length))
}

inline fn Chunk.writers_at(self) -> Size { @steps_at() + @size * Int(@header.widths.step) }

inline fn Chunk.values_at(self) -> Size { @writers_at() + @size * Int(@header.widths.writer) }

inline fn Chunk.tags_at(self) -> Size { @values_at() + @size * Int(@header.widths.value) }

inline fn Chunk.item(self, column: Size, width: Width, index: Index) -> u64 {
  @bytes.load_le64(column + index * Int(width)) & low_bytes[width]
}

pub inline fn Chunk.step(self, index: Index) -> Int {
  if @bytes.is_empty() { return @open[index].step }
  @header.base.step + Int(@item(@steps_at(), @header.widths.step, index))
}

pub inline fn Chunk.value(self, index: Index) -> u64 {
  if @bytes.is_empty() { return @open[index].value }
  @header.base.value | @item(@values_at(), @header.widths.value, index)
}

pub inline fn Chunk.writer(self, index: Index) -> u64 {
  if @bytes.is_empty() { return @open[index].writer }
  @header.base.writer | @item(@writers_at(), @header.widths.writer, index)
}

pub inline fn Chunk.shape(self, index: Index) -> Shape {
  if @bytes.is_empty() { return @open[index].shape }
  widths = @header.widths
  var bits = @header.base.shape.bits | (@item(0, widths.first, index) << widths.first_shift)

  // Loading from an empty column would wait for memory for nothing.
  if widths.length != 0 {
    bits |= @item(@size * Int(widths.first), widths.length, index) << 16
  }

  if widths.tag != 0 { bits |= @item(@tags_at(), widths.tag, index) << 32 }
  Shape { bits }
}

pub fn Chunk.entry(self, index: Index) -> Entry {
  Entry { step: @step(index), writer: @writer(index), value: @value(index), shape: @shape(index) }
}

// Returns the bytes that a packed chunk's entries wrote.
pub simd fn Chunk.touched(self) -> ByteSet {
  (widths, base) = (@header.widths, @header.base.shape)
  var touched = ByteSet.empty()
  if widths.length == 0 {
    // The entries are all of one size, and have at most 256 different extents.
    var is_used = [false; 256]
    for item in @bytes[..@size] { is_used[item] = true }
    for item in 0..256 {
      if not is_used[item] { continue }
      first = base.first() | (item << widths.first_shift)
      touched.add(Extent { first, last: first + base.size() - 1 })
    }

    return touched
  }

  for start in 0..@size by batch_size {
    if @matching(start, whole_region) != 0 { return ByteSet.of(whole_region) }
  }

  for index in 0..@size { touched.add(@shape(index).extent()) }
  touched
}

// Returns a bit for each entry of the batch at `start`, which says whether it overlaps an extent.
pub inline fn Chunk.overlapping(self, start: Index, extent: Extent) -> u32 {
  (low, high) = (i16(extent.first), i16(extent.last))
  @select(start, (first, last) => (first <= high) & (last >= low))
}

// Does the same for whether it has just the bytes of the extent.
pub inline fn Chunk.matching(self, start: Index, extent: Extent) -> u32 {
  (low, high) = (i16(extent.first), i16(extent.last))
  @select(start, (first, last) => (first == low) & (last == high))
}

// Does the same for whether its tag is odd.
pub inline fn Chunk.odd_tags(self, start: Index) -> u32 {
  if not @bytes.is_empty() and @header.widths.tag == 0 {
    return 0 -% (@header.base.shape.tag() & 1)
  }

  var found: u32 = 0
  for k in 0..min(@size - start, batch_size) { found |= (@shape(start + k).tag() & 1) << k }
  found
}

inline fn Chunk.select(self, start: Index, is_wanted: fn(i16, i16) -> Bool) -> u32 {
  if @bytes.is_empty() {
    var found: u32 = 0
    for k, entry in @open[start..].first_items(batch_size) {
      found |= u32(is_wanted(i16(entry.shape.first()), i16(entry.shape.last()))) << k
    }

    return found
  }

  widths = @header.widths
  var firsts = [u16(0); batch_size], lengths = [u16(0); batch_size]
  if widths.first == 2 {
    (one, other) = (@bytes[2 * start..][..64], @bytes[2 * (@size + start)..][..64])
    for k in 0..batch_size { firsts[k] = one.load_le16(2 * k) }
    for k in 0..batch_size { lengths[k] = other.load_le16(2 * k) }
  } else {
    base = @header.base.shape
    (first, length) = (u16(base.first()), u16(base.size() - 1))
    kept = u16(low_bytes[widths.length])
    (one, other) = (@bytes[start..][..32], @bytes[@size * Int(widths.length) + start..][..32])
    for k in 0..batch_size { firsts[k] = first | (u16(one[k]) << widths.first_shift) }
    for k in 0..batch_size { lengths[k] = length | (u16(other[k]) & kept) }
  }

  masks.bitmask_x32(k => {
    (first, length) = (i16(firsts[k] & offset_mask), i16(lengths[k] & offset_mask))
    is_wanted(first, first + length)
  })
}

// Counts the entries that are before a step, given a guess at the answer.
pub inline fn Chunk.count_before(self, step: Int, guess: Index) -> Index {
  if @bytes.is_empty() {
    return gallop(guess, @size, index => @open[index].step < step)
  }

  start = (guess - batch_size).clamp(0, @size - 2 * batch_size)
  end = start + 2 * batch_size
  @prefetch(start, end)
  (column, width, wanted) = (@steps_at(), @header.widths.step, u64(step - @header.base.step))
  count = bisect(start, end - 1, index => @item(column, width, index) < wanted)
  if start < count < end - 1 { return count }
  bisect(0, @size, index => @item(column, width, index) < wanted)
}

// Starts to load some entries' columns together, so that they aren't waited for in turn.
pub inline fn Chunk.prefetch(self, start: Index, end: Index) {
  widths = @header.widths
  var column = 0
  for width in [widths.first, widths.length, widths.step, widths.writer, widths.value] {
    for at in column + start * Int(width)..column + end * Int(width) + 63 by 64 {
      @bytes.prefetch(at)
    }

    column += @size * Int(width)
  }
}

// Starts to load every entry's extent and value.
pub inline fn Chunk.prefetch_contents(self) {
  for index in 0..@open.size by 2 { @open.prefetch(index) }
  for at in 0..@steps_at() by 64 { @bytes.prefetch(at) }
  for at in @values_at()..@tags_at() by 64 { @bytes.prefetch(at) }
}

// Visits the entries before `end` that overlap an extent, newest first, while `visit` returns true.
pub inline fn Chunk.each_before(self, end: Index, extent: Extent, visit: fn(Index) -> Bool) {
  var rest = end
  while rest > 0 {
    start = (rest - 1) & -batch_size
    var found = @overlapping(start, extent) & (u32.max_value() >> (start + batch_size - rest))
    while found != 0 {
      k = found.bit_width() - 1
      if not visit(start + k) { return }
      found ^= u32(1) << k
    }

    rest = start
  }
}

// Visits those in `start..end`, oldest first. Returns false as soon as `visit` does.
pub inline fn Chunk.each_between(
  self,
  start: Index,
  end: Index,
  extent: Extent,
  visit: fn(Index) -> Bool,
) -> Bool {
  for batch in (start & -batch_size)..end by batch_size {
    var found = @overlapping(batch, extent) & bits_between(start - batch, end - batch)
    while found != 0 {
      if not visit(batch + found.trailing_zeros()) { return false }
      found &= found - 1
    }
  }

  true
}

// Returns those of a batch's bits that are in `start..end`.
pub inline fn bits_between(start: Int, end: Int) -> u32 {
  (u32.max_value() <<% max(start, 0)) & (u32.max_value() >> max(batch_size - end, 0))
}

pub inline fn each_bit(bits: u32, visit: fn(masks.Lane32)) {
  var rest = bits
  while rest != 0 {
    visit(rest.trailing_zeros())
    rest &= rest - 1
  }
}
