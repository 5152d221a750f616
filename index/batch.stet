// Reads and searches one batch of a chunk.
part of chunk

// As in a Chunk, either `bytes` or `open` is empty. An open chunk's last batch may be short.
pub type Batch { header: read Header, bytes: [u8], open: [Entry] }

// How many entries the batch has.
pub spec fn Batch.size(self) -> Int {
  if @is_open() { @open.size } else { batch_size }
}

// Whether one of its lanes has an entry.
pub spec fn Batch.has(self, k: Int, entry: Entry) -> Bool {
  opaque
  0 <= k < @size()
    and if @is_open() { @open[k] == entry } else { @header.has_lane(@bytes, k, entry) }
}

// Whether it's the batch of some entries that begins at an index.
pub spec fn Batch.is_at(self, entries: [Entry], start: Int) -> Bool {
  start >= 0
    and @size() == min(entries.size - start, batch_size)
    and every i in start..start + @size() { @has(i - start, entries[i]) }
}

pub inline fn Chunk.batch(self, start: Index) -> Batch {
  claim identical(result.header, @header) and result.is_open() == @bytes.is_empty()

  claim if @is_valid() and start < @size and start % batch_size == 0 {
    result.is_at(@entries(), start)
  }

  if @bytes.is_empty() {
    return Batch { header: @header, bytes: [], open: @open[start..].first_items(batch_size) }
  }

  bytes = @bytes[start * Int(@header.widths.total)..][..slack]
  proof if @is_valid() and start < @size and start % batch_size == 0 {
    @header.batch_reads_back(@bytes, start, bytes)
  }

  Batch { header: @header, bytes, open: [] }
}

inline fn Batch.is_open(self) -> Bool { @bytes.size < slack }

inline fn Batch.item(self, column: Size, width: Width, k: Lane) -> u64 {
  claim result == item_at(@bytes, column, width, k)

  @bytes.load_le64(column + k * Int(width)) & low_bytes[width]
}

inline fn Batch.step_item(self, k: Lane) -> u64 {
  claim every entry: Entry {
    if @has(k, entry) and not @is_open() { result == entry.step - @header.base.step }
  }

  @item(@header.widths.steps_at(), @header.widths.step, k)
}

pub inline fn Batch.step(self, k: Lane) -> Int {
  claim every entry: Entry {
    if @has(k, entry) { result == entry.step }
  }

  if @is_open() { return @open[k].step }
  @header.base.step + Int(@step_item(k))
}

pub inline fn Batch.value(self, k: Lane) -> u64 {
  claim every entry: Entry {
    if @has(k, entry) { result == entry.value }
  }

  if @is_open() { return @open[k].value }
  @header.base.value | @item(@header.widths.values_at(), @header.widths.value, k)
}

pub inline fn Batch.writer(self, k: Lane) -> u64 {
  claim every entry: Entry {
    if @has(k, entry) { result == entry.writer }
  }

  if @is_open() { return @open[k].writer }
  @header.base.writer | @item(@header.widths.writers_at(), @header.widths.writer, k)
}

pub inline fn Batch.shape(self, k: Lane) -> Shape {
  claim every entry: Entry {
    if @has(k, entry) { result == entry.shape }
  }

  if @is_open() { return @open[k].shape }
  widths = @header.widths
  var bits = @header.base.shape.bits | (@item(0, widths.first, k) << widths.first_shift)
  if widths.length != 0 { bits |= @item(widths.lengths_at(), widths.length, k) << 16 }
  if widths.tag != 0 { bits |= @item(widths.tags_at(), widths.tag, k) << 32 }
  prove every entry: Entry {
    if @header.has_lane(@bytes, k, entry) { bits == entry.shape.bits }
  } by {
    @header.shape_reads_back(@bytes, k, entry)
  }

  Shape { bits }
}

pub inline fn Batch.entry(self, k: Lane) -> Entry {
  claim every entry: Entry {
    if @has(k, entry) { result == entry }
  }

  Entry { step: @step(k), writer: @writer(k), value: @value(k), shape: @shape(k) }
}

// Whether a mask has the bits of just those entries whose shapes are wanted.
pub spec fn Batch.is_selection(self, lanes: u32, is_wanted: fn(Shape) -> Bool) -> Bool {
  every k in 0..batch_size {
    every entry: Entry {
      if @has(k, entry) { has_bit32(lanes, k) == is_wanted(entry.shape) }
    }
  }
}

// Returns a bit for each entry, which says whether it overlaps an extent.
pub inline fn Batch.overlapping(self, extent: Extent) -> u32 {
  claim @is_selection(result, shape => shape.overlaps(extent))

  (low, high) = (i16(extent.first), i16(extent.last))
  @select((first, last) => (first <= high) & (last >= low))
}

// Does the same for whether it has just the bytes of the extent.
pub inline fn Batch.matching(self, extent: Extent) -> u32 {
  claim @is_selection(
    result,
    shape => shape.first() == extent.first and shape.last() == extent.last,
  )

  (low, high) = (i16(extent.first), i16(extent.last))
  @select((first, last) => (first == low) & (last == high))
}

// Does the same for whether it has only bytes of the extent.
inline fn Batch.inside(self, extent: Extent) -> u32 {
  claim @is_selection(
    result,
    shape => extent.first <= shape.first() and shape.last() <= extent.last,
  )

  (low, high) = (i16(extent.first), i16(extent.last))
  @select((first, last) => (first >= low) & (last <= high))
}

// Does the same for whether its tag is odd.
pub inline fn Batch.odd_tags(self) -> u32 {
  claim @is_selection(result, shape => shape.tag() % 2 == 1)

  proof @tags_are_alike()

  if not @is_open() and @header.widths.tag == 0 {
    return u32.max_value() * (@header.base.shape.tag() & 1)
  }

  var found: u32 = 0
  for k in 0..(if @is_open() { @open.size } else { batch_size }) {
    invariant every j in 0..batch_size {
      if j >= k {
        not has_bit32(found, j)
      } else {
        every entry: Entry {
          if @has(j, entry) { has_bit32(found, j) == (entry.shape.tag() % 2 == 1) }
        }
      }
    }

    set_bit(edit found, k, @shape(k).tag() % 2 == 1)
  }

  found
}

// Returns those of some entries that have a value.
pub inline fn Batch.having_value(self, lanes: u32, wanted: u64) -> u32 {
  claim @have_value(result, lanes, 0, wanted)

  var found: u32 = 0, rest = lanes
  while rest != 0 {
    k = take_lowest(edit rest)
    set_bit(edit found, k, @value(k) == wanted)
  }

  found
}

// Whether `found` has just those of some lanes that have a value, apart from the `rest`.
spec fn Batch.have_value(self, found: u32, lanes: u32, rest: u32, wanted: u64) -> Bool {
  every k in 0..batch_size {
    if has_bit32(lanes, k) and not has_bit32(rest, k) {
      every entry: Entry {
        if @has(k, entry) { has_bit32(found, k) == (entry.value == wanted) }
      }
    } else {
      not has_bit32(found, k) and has_bit32(lanes, k) == has_bit32(rest, k)
    }
  }
}

// Whether some entries are known to have the same shape as each other.
pub inline fn Batch.are_alike(self, lanes: u32) -> Bool {
  claim every k in 0..batch_size {
    every entry: Entry {
      every lowest: Entry {
        if result
            and has_bit32(lanes, k)
            and @has(k, entry)
            and @has(lanes.trailing_zeros(), lowest) {
          entry.shape.first() == lowest.shape.first()
            and entry.shape.last() == lowest.shape.last()
            and entry.shape.tag() == lowest.shape.tag()
        }
      }
    }
  }

  proof @tags_are_alike()

  not @is_open()
    and @header.widths.tag == 0
    and lanes & ~@matching(@shape(lanes.trailing_zeros()).extent()) == 0
}

inline fn Batch.select(self, is_wanted: fn(i16, i16) -> Bool) -> u32 {
  claim @is_selection(result, shape => is_wanted(i16(shape.first()), i16(shape.last())))

  if @is_open() and @open.size < batch_size {
    var found: u32 = 0
    for k, entry in @open {
      invariant every j in 0..batch_size {
        has_bit32(found, j)
          == (j < k and is_wanted(i16(@open[j].shape.first()), i16(@open[j].shape.last())))
      }

      found |= u32(is_wanted(i16(entry.shape.first()), i16(entry.shape.last()))) << k
    }

    return found
  }

  (firsts, lengths) = @extents()
  masks.bitmask_x32(k => {
    (first, length) = (i16(firsts[k] & offset_mask), i16(lengths[k] & offset_mask))
    is_wanted(first, first + length)
  })
}

// Returns the first offset and the length of each entry in a full batch.
inline fn Batch.extents(self) -> ([u16; batch_size], [u16; batch_size]) {
  claim every k in 0..batch_size {
    every entry: Entry {
      if @has(k, entry) { entry.shape.has_quarters(result.0[k], result.1[k]) }
    }
  }

  (widths, bytes) = (@header.widths, @bytes)
  var firsts = [u16(0); batch_size], lengths = [u16(0); batch_size]
  if @is_open() {
    var shapes = [u32(0); batch_size]
    for k in 0..batch_size { shapes[k] = u32.wrap(@open[k].shape.bits) }
    for k in 0..batch_size { firsts[k] = u16.wrap(shapes[k]) }
    for k in 0..batch_size { lengths[k] = u16(shapes[k] >> 16) }
  } else if widths.first == 2 {
    for k in 0..batch_size { firsts[k] = bytes.load_le16(2 * k) }
    for k in 0..batch_size { lengths[k] = bytes.load_le16(2 * batch_size + 2 * k) }
  } else {
    base = @header.base.shape
    (first, length) = (u16(base.first()), u16(base.size() - 1))
    kept: u16 = if widths.length == 0 { 0 } else { 0xff }
    for k in 0..batch_size { firsts[k] = first | (u16(bytes[k]) << widths.first_shift) }
    for k in 0..batch_size { lengths[k] = length | (u16(bytes[batch_size + k]) & kept) }
  }

  prove every k in 0..batch_size {
    every entry: Entry {
      if not @is_open() and @header.has_lane(bytes, k, entry) {
        entry.shape.has_quarters(firsts[k], lengths[k])
      }
    }
  } by {
    @header.extent_reads_back(bytes, k, entry)
  }

  (firsts, lengths)
}

// Returns those of a batch's bits that are in `start..end`.
pub inline fn bits_between(start: Int, end: Int) -> u32 {
  claim if start < batch_size and end > 0 {
    every k in 0..batch_size { has_bit32(result, k) == (start <= k < end) }
  }

  (u32.max_value() <<% max(start, 0)) & (u32.max_value() >> max(batch_size - end, 0))
}

pub inline fn each_bit(bits: u32, visit: fn(Lane)) {
  var rest = bits
  while rest != 0 {
    visit(rest.trailing_zeros())
    rest &= rest - 1
  }
}

inline fn take_highest(edit lanes: u32) -> Lane {
  claim has_bit32(old lanes, result)
  claim every k in 0..batch_size {
    if k < result {
      has_bit32(lanes, k) == has_bit32(old lanes, k)
    } else {
      not has_bit32(lanes, k) and has_bit32(old lanes, k) == (k == result)
    }
  }

  k = highest(lanes)
  lanes ^= u32(1) << k
  k
}

pub inline fn highest(lanes: u32) -> Lane {
  claim has_bit32(lanes, result)
    and every k in 0..batch_size { k <= result or not has_bit32(lanes, k) }

  lanes.bit_width() - 1
}

pub inline fn take_lowest(edit lanes: u32) -> Lane {
  claim old lanes != 0
    and result == (old lanes).trailing_zeros()
    and lanes == old lanes & (old lanes - 1)

  claim has_bit32(old lanes, result)
  claim every k in 0..batch_size {
    if k > result {
      has_bit32(lanes, k) == has_bit32(old lanes, k)
    } else {
      not has_bit32(lanes, k) and has_bit32(old lanes, k) == (k == result)
    }
  }

  lowest = lanes.trailing_zeros()
  lanes &= lanes - 1
  lowest
}

pub inline fn set_bit(edit lanes: u32, k: Lane, is_set: Bool) {
  claim every j in 0..batch_size {
    has_bit32(lanes, j) == (has_bit32(old lanes, j) or (j == k and is_set))
  }

  lanes |= u32(is_set) << k
}
