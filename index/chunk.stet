// A chunk is a run of one region's entries, packed in batches of 32. A batch has a column for each
// field, whose width is the same throughout the chunk, so any entry can be read by itself.
//
//   firsts   1 or 2 bytes each
//   lengths  0 to 2
//   steps    0 to 8
//   writers  0 to 8
//   values   0 to 8
//   tags     0 to 4
//
// A step is kept less the chunk's first. Of any other field, a column has just the low bytes in
// which the entries differ, and the header has the rest. All numbers are little-endian.
part batch, proofs/columns, proofs/chunk

import masks
import ./arena { Arena, Position, slack }
import ./search { bisect, gallop, no_answers }
import ./span { Extent }
import ./trail { Trail, first_in, hides, is_within, newest, overlapping }

// The part of one store that fell in one region. ./storage says what its value and its tag mean.
pub data Entry { step: Int, writer: u64, value: u64, shape: Shape }

// An extent and a tag. The first offset is at bit 0, the length (the size less 1) is at bit 16, and
// the tag is at bit 32.
pub type Shape { bits: u64 }

const offset_mask = 0xfff

pub inline fn Shape.new(extent: Extent, tag: u32) -> Shape {
  claim result.first() == extent.first and result.last() == extent.last and result.tag() == tag

  Shape { bits: u64(extent.first) | (u64(extent.last - extent.first) << 16) | (u64(tag) << 32) }
}

pub inline fn Shape.first(self) -> Size { Int(@bits & offset_mask) }

pub inline fn Shape.size(self) -> Size { Int((@bits >> 16) & offset_mask) + 1 }

pub inline fn Shape.last(self) -> Size { @first() + @size() - 1 }

pub inline fn Shape.extent(self) -> Extent { Extent { first: @first(), last: @last() } }

pub inline fn Shape.tag(self) -> u32 { u32(@bits >> 32) }

pub spec fn Shape.has(self, offset: Int) -> Bool { @first() <= offset <= @last() }

pub spec fn Shape.overlaps(self, extent: Extent) -> Bool {
  @first() <= extent.last and extent.first <= @last()
}

pub const batch_size = 32

// An entry's place in its batch, and in its chunk.
pub type Lane = masks.Lane32
pub type Index = Int where 0 <= it <= 1 << 16
type Width = u8 where it <= 8
type Shift = u8 where it <= 8

// Item n has the bits of a number's n low bytes.
pub const low_bytes: [u64; 9] = [
  0, 0xff, 0xffff, 0xff_ffff, 0xffff_ffff, 0xff_ffff_ffff, 0xffff_ffff_ffff, 0xff_ffff_ffff_ffff,
  0xffff_ffff_ffff_ffff,
]

// `first_shift` counts the low bits that one-byte firsts leave out, as with aligned words. `total`
// is the size of a packed entry.
data Widths {
  first: Width,
  first_shift: Shift,
  length: Width,
  step: Width,
  writer: Width,
  value: Width,
  tag: Width,
  total: u8,
}

inline fn Widths.lengths_at(self) -> Size { batch_size * Int(@first) }

inline fn Widths.steps_at(self) -> Size { @lengths_at() + batch_size * Int(@length) }

inline fn Widths.writers_at(self) -> Size { @steps_at() + batch_size * Int(@step) }

inline fn Widths.values_at(self) -> Size { @writers_at() + batch_size * Int(@writer) }

inline fn Widths.tags_at(self) -> Size { @values_at() + batch_size * Int(@value) }

// The bits of a shape that the columns have.
inline fn Widths.shape_mask(self) -> u64 {
  (low_bytes[@first] <<% @first_shift) | (low_bytes[@length] <<% 16) | (low_bytes[@tag] <<% 32)
}

// `base` is what's added to the columns' items. `entries` are those that were packed.
pub type Header {
  base: Entry,
  pub readonly position: Position,
  widths: Widths,
  pub readonly entries: ProofOnly<List<Entry>> = proof_only([]),
}

// Whether an arena has the columns of the header's entries.
pub spec fn Header.is_in(self, arena: Arena) -> Bool {
  opaque
  @is_valid() and arena.holds(@position, @encoded(@entries.size))
}

pub spec fn steps_rise(entries: [Entry]) -> Bool {
  every j in 0..entries.size {
    every i in 0..=j { 0 <= entries[i].step <= entries[j].step }
  }
}

pub fn Header.first_step(self) -> Int { @base.step }

pub fn Header.entry_size(self) -> u8 { @widths.total }

// Stands in for the header of a chunk that hasn't been packed yet.
pub fn Header.unpacked(first: Entry) -> Header { Header { ..no_header, base: first } }

inline fn width_of(number: u64) -> Width {
  claim number <= low_bytes[result] and number & low_bytes[result] == number
  claim result == 0 or number > low_bytes[result - 1]

  u8((number.bit_width() + 7) / 8)
}

// Packs some whole batches of entries, which have to be in the order of their steps.
pub simd fn pack(entries: [Entry], edit arena: Arena) -> Header {
  require 0 < entries.size <= 1 << 16, entries.size % batch_size == 0
  claim arena.extends(old arena)
    and result.entries == entries
    and result.first_step() == entries[0].step
  claim if steps_rise(entries) { result.is_in(arena) }

  var header = plan(entries)
  header.position = arena.allocate(entries.size * Int(header.widths.total))
  for start in 0..entries.size by batch_size {
    invariant if header.is_valid() { arena.holds(header.position, header.encoded(start)) }

    at = start * Int(header.widths.total)
    put_batch(header, entries[start..][..batch_size], edit arena.at(header.position)[at..][..slack])

    prove if header.is_valid() {
      arena.holds(header.position + at, header.columns(entries[start..start + batch_size]))
    }

    // The earlier batches are as they were, and this one comes straight after them.
    proof if header.is_valid() {
      arena.holds_both(
        header.position,
        header.encoded(start),
        header.columns(entries[start..start + batch_size]),
      )
    }
  }

  header
}

// Returns the header that some entries need, apart from its position.
inline fn plan(entries: [Entry]) -> Header {
  claim result.entries == entries and result.first_step() == entries[0].step
  claim if steps_rise(entries) and entries.size % batch_size == 0 { result.is_valid() }

  head = entries[0]
  var writers: u64 = 0, values: u64 = 0, shapes: u64 = 0
  for entry in entries {
    writers |= entry.writer ^ head.writer
    values |= entry.value ^ head.value
    shapes |= entry.shape.bits ^ head.shape.bits
  }

  (firsts, lengths) = (shapes & 0xffff, (shapes >> 16) & 0xffff)
  alignment = (firsts | 0x100).trailing_zeros()
  is_narrow = (firsts >> alignment) | lengths <= 0xff
  shift = if is_narrow { alignment } else { 0 }
  var widths = Widths {
    first: if is_narrow { 1 } else { 2 },
    first_shift: u8(shift),
    length: if is_narrow { width_of(lengths) } else { 2 },
    step: width_of(u64(entries[entries.size - 1].step - head.step)),
    writer: width_of(writers),
    value: width_of(values),
    tag: width_of(shapes >> 32),
    total: 0,
  }

  widths.total =
    widths.first + widths.length + widths.step + widths.writer + widths.value + widths.tag
  kept_shape = widths.shape_mask()
  base = Entry {
    step: head.step,
    writer: head.writer & ~low_bytes[widths.writer],
    value: head.value & ~low_bytes[widths.value],
    shape: Shape { bits: head.shape.bits & ~kept_shape },
  }

  prove every entry in entries {
    base.writer | (entry.writer & low_bytes[widths.writer]) == entry.writer
  } by {
    low_bytes_suffice(entry.writer, head.writer, writers, low_bytes[widths.writer])
  }

  prove every entry in entries {
    base.value | (entry.value & low_bytes[widths.value]) == entry.value
  } by {
    low_bytes_suffice(entry.value, head.value, values, low_bytes[widths.value])
  }

  proof shapes_fit(widths, shapes, head.shape.bits)
  prove every entry in entries {
    base.shape.bits | (entry.shape.bits & kept_shape) == entry.shape.bits
  } by {
    low_bytes_suffice(entry.shape.bits, head.shape.bits, shapes, kept_shape)
  }

  Header { base, position: 0, widths, entries: proof_only(entries) }
}

inline fn put_batch(header: Header, batch: [Entry], edit out: [u8]) {
  claim if header.is_valid()
      and batch.size == batch_size
      and every entry in batch { header.fits(entry) } {
    appears_at(out, header.columns(batch), 0)
  }

  (widths, first_step) = (header.widths, header.base.step)
  put_column(batch, edit out, 0, widths.first, it => (it.shape.bits & 0xffff) >> widths.first_shift)
  put_column(batch, edit out, widths.lengths_at(), widths.length, it => it.shape.bits >> 16)
  put_column(batch, edit out, widths.steps_at(), widths.step, it => u64(it.step - first_step))
  put_column(batch, edit out, widths.writers_at(), widths.writer, it => it.writer)
  put_column(batch, edit out, widths.values_at(), widths.value, it => it.value)
  put_column(batch, edit out, widths.tags_at(), widths.tag, it => it.shape.bits >> 32)
}

// Each item is stored as eight bytes, and the next overwrites those that aren't wanted.
inline fn put_column(
  batch: [Entry],
  edit out: [u8],
  column: Size,
  width: Width,
  field: fn(Entry) -> u64,
) {
  claim every i in 0..min(column, out.size) { out[i] == (old out)[i] }
  claim every items: List<u64> {
    if column <= out.size and are_fields(items, batch, field) {
      appears_at(out, column_of(items, width), column)
    }
  }

  if width == 0 { return }
  for k in 0..batch_size {
    invariant k == 0 or column + k * width <= out.size
    invariant every items: List<u64> {
      if are_fields(items, batch, field) {
        every i in column..column + k * width { out[i] == column_of(items, width)[i - column] }
      }
    }

    item = field(batch[k])
    out.store_le64(column + k * Int(width), item)
    prove every i in column + k * width..column + k * width + 8 {
      out[i] == byte_of(item, i - column - k * width)
    }

    prove every items: List<u64> {
      if are_fields(items, batch, field) {
        items[k] == item and has_item(column_of(items, width), k * width, width, item)
      }
    } by {
      if items.size == batch_size { column_has_item(items, width, k) }
    }
  }
}

// Reads a chunk. If it hasn't been packed yet, its entries are in `open` and `bytes` is empty.
pub type Chunk { header: read Header, bytes: [u8], open: [Entry], pub readonly size: Index }

const no_header = Header {
  base: Entry { step: 0, writer: 0, value: 0, shape: Shape { bits: 0 } },
  position: 0,
  widths: Widths {
    first: 0,
    first_shift: 0,
    length: 0,
    step: 0,
    writer: 0,
    value: 0,
    tag: 0,
    total: 0,
  },
}

pub spec fn Chunk.entries(self) -> [Entry] {
  if @bytes.is_empty() { @open } else { @header.entries }
}

// Whether the chunk's bytes are those of its entries.
pub spec fn Chunk.is_valid(self) -> Bool {
  @size == @entries().size and (@bytes.is_empty() or @header.matches(@bytes))
}

pub inline fn Chunk.packed(header: Header, size: Index, arena: Arena) -> Chunk {
  claim if header.is_in(arena) and size == header.entries.size {
    result.is_valid() and result.entries() == header.entries
  }

  Chunk { header, bytes: arena.at(header.position), open: [], size }
}

pub inline fn Chunk.unpacked(entries: [Entry]) -> Chunk {
  claim result.is_valid() and result.entries() == entries

  Chunk { header: no_header, bytes: [], open: entries, size: entries.size }
}

pub inline fn Chunk.entry(self, index: Index) -> Entry {
  claim if @is_valid() and index < @size { result == @entries()[index] }

  @batch(index & -batch_size).entry(index % batch_size)
}

// Whether just the first `count` entries are before a step.
pub spec fn Chunk.has_before(self, step: Int, count: Int) -> Bool {
  @is_valid()
    and 0 <= count <= @size
    and every i, entry in @entries() { (entry.step < step) == (i < count) }
}

// Counts the entries that are before a step, given a guess at the answer.
pub inline fn Chunk.count_before(self, step: Int, guess: Index) -> Index {
  claim every count: Int {
    if @has_before(step, count) { result == count }
  }

  var answers = no_answers()
  if @bytes.is_empty() {
    return gallop(guess, @size, edit answers, index => {
      invariant every count: Int {
        if @has_before(step, count) { answers.allow(count) }
      }

      @open[index].step < step
    })
  }

  wanted = u64(step - @header.base.step)
  begun = gallop(guess / batch_size, @size / batch_size, edit answers, number => {
    invariant every count: Int {
      if @has_before(step, count) { answers.allow((count + 31) / batch_size) }
    }

    probed = @batch(number * batch_size)
    prove if @is_valid() { probed.has(0, @entries()[number * batch_size]) }
    probed.step_item(0) < wanted
  })

  if begun == 0 { return 0 }
  start = (begun - 1) * batch_size
  batch = @batch(start)

  answers = no_answers()
  start + bisect(1, batch_size, edit answers, k => {
    invariant every count: Int {
      if @has_before(step, count) { answers.allow(count - start) }
    }

    prove every count: Int {
      if @has_before(step, count) { batch.has(k, @entries()[start + k]) }
    }

    batch.step_item(k) < wanted
  })
}

// Starts to load the entries around an index together, so that they aren't waited for in turn.
pub inline fn Chunk.prefetch(self, index: Index, behind: Size, ahead: Size) {
  (start, end) = (max(index - behind, 0), min(index + ahead, @size))
  if @bytes.is_empty() {
    for at in start..end by 2 { @open.prefetch(at) }
    return
  }

  total = Int(@header.widths.total)
  var low = start * total, high = end * total
  while low < high {
    @bytes.prefetch(if behind > ahead { high - 1 } else { low })
    if behind > ahead { high -= 64 } else { low += 64 }
  }
}

// Starts to load one batch, if the chunk has it.
pub inline fn Chunk.prefetch_batch(self, start: Index) {
  if start >= @size { return }
  if @bytes.is_empty() { return @prefetch(start, 0, batch_size) }
  total = Int(@header.widths.total)
  for line in 0..4 { @bytes.prefetch(start * total + 64 * line) }
  if total > 8 {
    for line in 4..8 { @bytes.prefetch(start * total + 64 * line) }
  }
}

// Visits the entries before `end` that overlap an extent, newest first, while `visit` returns true.
// It may leave out those whose bytes were all overwritten by one that it has visited. Returns false
// as soon as `visit` does.
pub inline fn Chunk.each_before(
  self,
  end: Index,
  extent: Extent,
  edit seen: Trail,
  visit: fn(Batch, Lane, ProofOnly<Entry>) -> Bool,
) -> Bool {
  spec is_sound = @is_valid() and end <= @size

  claim if is_sound {
    every part: Extent {
      if is_within(part, extent) and (result or first_in(seen, part) is not none) {
        first_in(seen, part) == newest(old seen, @entries(), end, part)
      }
    }
  }

  claim if is_sound { trail.keeps_finds(seen, old seen) }

  // Leaving them out only pays where many entries have the same few bytes.
  is_repetitive = @size > 8 * batch_size and (extent.size() <= 256 or @header.widths.first == 1)
  var rest = end, covered: Extent? = none
  while rest > 0 {
    invariant rest <= end
    invariant if is_sound { @is_walked(seen, rest, covered, old seen, end, extent) }

    start = (rest - 1) & -batch_size
    prove start == (rest - 1) / batch_size * batch_size
    batch = @batch(start)
    var found = batch.overlapping(extent) & bits_between(0, rest - start)
    spec var reached: Int = rest
    loop {
      invariant start <= reached <= rest and every k in 0..batch_size {
        if has_bit32(found, k) { start + k < reached }
      }

      invariant if is_sound { @is_walked(seen, reached, covered, old seen, end, extent) }
      invariant if is_sound { @are_candidates(found, start, reached, seen, extent) }

      if covered is some(newer) { found &= ~batch.inside(newer) }
      prove if is_sound { @are_candidates(found, start, reached, seen, extent) }
      if found == 0 { break }
      k = take_highest(edit found)
      entry = @proof_entry(start + k)
      prove if is_sound {
        start + k < reached and batch.has(k, entry) and entry.shape.overlaps(extent)
      }

      proof if is_sound {
        trail.hidden_are_skipped(seen, @entries(), start + k + 1, reached, extent)
        trail.newest_is_visited(seen, @entries(), start + k)
        trail.trail_grows(seen, entry)
      }

      goes_on = visit(batch, k, entry)
      seen = proof_only(seen + [entry])
      spec reached = start + k
      if not goes_on { return false }
      if is_repetitive { covered = batch.shape(k).extent() }
    }

    proof if is_sound {
      trail.hidden_are_skipped(seen, @entries(), start, reached, extent)
    }

    rest = start
  }

  true
}

// Gives a proof an entry, without unpacking it.
inline fn Chunk.proof_entry(self, _index: Int) -> ProofOnly<Entry> {
  proof_only(@entries().get(_index) else @header.base)
}

// Visits those in `start..end`, oldest first. Returns false as soon as `visit` does.
pub inline fn Chunk.each_between(
  self,
  start: Index,
  end: Index,
  extent: Extent,
  edit seen: Trail,
  visit: fn(Batch, Lane) -> Bool,
) -> Bool {
  spec is_sound = @is_valid() and end <= @size
  spec whole = old seen + overlapping(@entries(), start, end, extent)

  claim if is_sound {
    if result { seen == whole } else { seen.is_prefix_of(whole) and seen.size > (old seen).size }
  }

  var at = start & -batch_size
  while at < end {
    invariant at % batch_size == 0 and at >= 0 and start < at + batch_size
    invariant if is_sound {
      seen == old seen + overlapping(@entries(), start, min(at, end), extent)
    }

    batch = @batch(at)
    var found = batch.overlapping(extent) & bits_between(start - at, end - at)
    spec var reached: Int = max(at, start)
    while found != 0 {
      invariant if is_sound {
        max(at, start) <= reached <= max(min(at + batch_size, end), start)
      }

      invariant if is_sound {
        seen == old seen + overlapping(@entries(), start, reached, extent)
      }

      invariant if is_sound { @are_left(found, at, reached, end, extent) }

      spec lanes = found
      k = take_lowest(edit found)
      entry = @proof_entry(at + k)
      prove if is_sound {
        reached <= at + k < end and batch.has(k, entry) and entry.shape.overlaps(extent)
      }

      proof if is_sound {
        @gap_is_skipped(lanes, at, start, reached, at + k, end, extent)
        trail.overlapping_splits(@entries(), start, at + k + 1, end, extent)
      }

      goes_on = visit(batch, k)
      seen = proof_only(seen + [entry])
      spec reached = at + k + 1
      if not goes_on { return false }
    }

    proof if is_sound and start < end {
      @gap_is_skipped(found, at, start, reached, min(at + batch_size, end), end, extent)
    }

    at += batch_size
  }

  true
}
