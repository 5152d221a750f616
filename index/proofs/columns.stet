// The bytes of a packed chunk, as proofs see them.
part of chunk

// Whether the columns are wide enough for all in which an entry differs from the base.
spec fn Header.fits(self, entry: Entry) -> Bool {
  0 <= entry.step - @base.step <= low_bytes[@widths.step]
    and @base.writer | (entry.writer & low_bytes[@widths.writer]) == entry.writer
    and @base.value | (entry.value & low_bytes[@widths.value]) == entry.value
    and @base.shape.bits | (entry.shape.bits & @widths.shape_mask()) == entry.shape.bits
}

// Whether the shapes' columns have one of the two layouts that a search expects.
spec fn Widths.suit(self, base: Shape) -> Bool {
  @tag <= 4
    and if @first == 2 {
      @first_shift == 0 and @length == 2 and base.bits & 0xffff_ffff == 0
    } else {
      @first == 1 and @length <= 1
    }
}

spec fn Header.is_valid(self) -> Bool {
  @entries.size > 0
    and @entries.size % batch_size == 0
    and @base.step >= 0
    and @widths.suit(@base.shape)
    and batch_size * @widths.total == @widths.tags_at() + batch_size * @widths.tag
    and every entry in @entries { @fits(entry) }
}

spec fn column_of(items: [u64], width: Width) -> [u8] {
  opaque

  claim result.size == batch_size * width

  if width == 0 { return [] }
  range_list(0, batch_size * width).map(i => byte_of(items.get(i / width) else 0, i % width))
}

spec fn Header.columns(self, batch: [Entry]) -> [u8] {
  opaque

  claim result.size == @widths.tags_at() + batch_size * @widths.tag

  column_of(@firsts(batch), @widths.first)
    + column_of(lengths_of(batch), @widths.length)
    + column_of(@steps(batch), @widths.step)
    + column_of(writers_of(batch), @widths.writer)
    + column_of(values_of(batch), @widths.value)
    + column_of(tags_of(batch), @widths.tag)
}

spec fn Header.firsts(self, batch: [Entry]) -> [u64] {
  batch.map(it => (it.shape.bits & 0xffff) >> @widths.first_shift)
}

spec fn lengths_of(batch: [Entry]) -> [u64] { batch.map(it => it.shape.bits >> 16) }

spec fn Header.steps(self, batch: [Entry]) -> [u64] {
  batch.map(it => u64(max(it.step - @base.step, 0)))
}

spec fn writers_of(batch: [Entry]) -> [u64] { batch.map(it => it.writer) }

spec fn values_of(batch: [Entry]) -> [u64] { batch.map(it => it.value) }

spec fn tags_of(batch: [Entry]) -> [u64] { batch.map(it => it.shape.bits >> 32) }

// The same, a column at a time.
spec fn Header.has_columns(self, bytes: [u8], batch: [Entry]) -> Bool {
  appears_at(bytes, column_of(@firsts(batch), @widths.first), 0)
    and appears_at(bytes, column_of(lengths_of(batch), @widths.length), @widths.lengths_at())
    and appears_at(bytes, column_of(@steps(batch), @widths.step), @widths.steps_at())
    and appears_at(bytes, column_of(writers_of(batch), @widths.writer), @widths.writers_at())
    and appears_at(bytes, column_of(values_of(batch), @widths.value), @widths.values_at())
    and appears_at(bytes, column_of(tags_of(batch), @widths.tag), @widths.tags_at())
}

// The bytes of the first `count` entries, which are whole batches.
spec fn Header.encoded(self, count: Int) -> [u8] {
  claim if @is_valid() and 0 <= count <= @entries.size and count % batch_size == 0 {
    result.size == count * @widths.total
  }

  if not (batch_size <= count <= @entries.size) { return [] }
  @encoded(count - batch_size) + @columns(@entries[count - batch_size..count])
}

spec fn are_fields(items: [u64], batch: [Entry], field: fn(Entry) -> u64) -> Bool {
  items.size == batch_size and batch.size == batch_size and every k in 0..batch_size {
    if field(batch[k]) returns item { items[k] == item }
  }
}

spec fn has_item(bytes: [u8], at: Int, width: Width, item: u64) -> Bool {
  0 <= at
    and at + width <= bytes.size
    and every i in at..at + width { bytes[i] == byte_of(item, i - at) }
}

proof fn column_has_item(items: [u64], width: Width, k: Lane) {
  require items.size == batch_size
  claim has_item(column_of(items, width), k * width, width, items[k])
}

spec fn differs_within(one: u64, other: u64, bits: u64) -> Bool { (one ^ other) & ~bits == 0 }

proof fn low_bytes_suffice(number: u64, head: u64, differing: u64, kept: u64) {
  require differs_within(number, head, differing), differing & kept == differing
  claim (head & ~kept) | (number & kept) == number
}

proof fn shapes_fit(widths: Widths, shapes: u64, head: u64) {
  require widths.tag <= 4, shapes >> 32 <= low_bytes[widths.tag]
  require (widths.first == 2 and widths.first_shift == 0 and widths.length == 2)
    or (widths.first == 1
      and widths.length <= 1
      and (shapes >> 16) & 0xffff <= low_bytes[widths.length]
      and widths.first_shift == ((shapes & 0xffff) | 0x100).trailing_zeros()
      and (shapes & 0xffff) >> widths.first_shift <= 0xff)
  claim shapes & widths.shape_mask() == shapes by { cases widths.first, widths.length, widths.tag }
  claim if widths.first == 2 { (head & ~widths.shape_mask()) & 0xffff_ffff == 0 }
}

// Whether some bytes are the header's columns, as far as both go.
spec fn Header.matches(self, bytes: [u8]) -> Bool {
  opaque

  claim if result { @is_valid() }

  all = @encoded(@entries.size)
  @is_valid() and every i in 0..min(bytes.size, all.size) { bytes[i] == all[i] }
}

proof fn Header.has_batch(self, count: Int, start: Int) {
  require @is_valid(),
    0 <= start < count <= @entries.size,
    start % batch_size == 0,
    count % batch_size == 0
  claim appears_at(
    @encoded(count),
    @columns(@entries[start..start + batch_size]),
    @encoded(start).size,
  )

  if start + batch_size < count { @has_batch(count - batch_size, start) }
}

proof fn item_reads_back(bytes: [u8], at: Size, width: Width, item: u64) {
  require has_item(bytes, at, width, item), at + 8 <= bytes.size
  claim bytes.load_le64(at) & low_bytes[width] == item & low_bytes[width]

  same_low_bytes(bytes.load_le64(at), item, width)
}

proof fn same_low_bytes(one: u64, other: u64, width: Width) {
  require every k in 0..8 { k >= width or byte_of(one, k) == byte_of(other, k) }
  claim one & low_bytes[width] == other & low_bytes[width]
}

// An item of a column, as a batch reads it.
spec fn item_at(bytes: [u8], column: Int, width: Width, k: Int) -> u64 {
  opaque
  at = column + k * width
  if 0 <= at <= bytes.size - 8 { bytes.load_le64(at) & low_bytes[width] } else { 0 }
}

proof fn column_reads_back(bytes: [u8], column: Size, items: [u64], width: Width, k: Lane) {
  require items.size == batch_size, bytes.size == slack, column <= 1280
  require appears_at(bytes, column_of(items, width), column)
  claim item_at(bytes, column, width, k) == items[k] & low_bytes[width]

  item_reads_back(bytes, column + k * width, width, items[k])
}

// Whether one lane of a batch's bytes has an entry.
spec fn Header.has_lane(self, bytes: [u8], k: Int, entry: Entry) -> Bool {
  opaque
  (widths, bits) = (@widths, entry.shape.bits)
  @fits(entry)
    and widths.suit(@base.shape)
    and bytes.size == slack
    and item_at(bytes, 0, widths.first, k)
      == ((bits & 0xffff) >> widths.first_shift) & low_bytes[widths.first]
    and item_at(bytes, widths.lengths_at(), widths.length, k)
      == (bits >> 16) & low_bytes[widths.length]
    and item_at(bytes, widths.steps_at(), widths.step, k) == entry.step - @base.step
    and item_at(bytes, widths.writers_at(), widths.writer, k)
      == entry.writer & low_bytes[widths.writer]
    and item_at(bytes, widths.values_at(), widths.value, k) == entry.value & low_bytes[widths.value]
    and item_at(bytes, widths.tags_at(), widths.tag, k) == (bits >> 32) & low_bytes[widths.tag]
}

proof fn Header.splits_into_columns(self, bytes: [u8], batch: [Entry]) {
  require appears_at(bytes, @columns(batch), 0)
  claim @has_columns(bytes, batch)
}

proof fn small_number_is_kept(number: u64, width: Width) {
  require number <= low_bytes[width]
  claim number & low_bytes[width] == number
}

proof fn Header.lane_reads_back(self, bytes: [u8], batch: [Entry], k: Lane) {
  require batch.size == batch_size, bytes.size == slack, @has_columns(bytes, batch)
  require @fits(batch[k]), @widths.suit(@base.shape)
  claim @has_lane(bytes, k, batch[k])

  column_reads_back(bytes, @widths.lengths_at(), lengths_of(batch), @widths.length, k)
  column_reads_back(bytes, @widths.tags_at(), tags_of(batch), @widths.tag, k)
  small_number_is_kept(@steps(batch)[k], @widths.step)
}

proof fn Header.batch_reads_back(self, all: [u8], start: Index, bytes: [u8]) {
  require @matches(all), start < @entries.size, start % batch_size == 0
  require bytes.size == slack, appears_at(all, bytes, start * @widths.total)
  claim every k in 0..batch_size { @has_lane(bytes, k, @entries[start + k]) }

  batch = @entries[start..start + batch_size]
  @has_batch(@entries.size, start)
  @splits_into_columns(bytes, batch)
  prove every k in 0..batch_size { @has_lane(bytes, k, @entries[start + k]) } by {
    @lane_reads_back(bytes, batch, k)
  }
}

// A shape is its base and its three items together.
proof fn Header.shape_reads_back(self, bytes: [u8], k: Lane, entry: Entry) {
  require @has_lane(bytes, k, entry)
  claim entry.shape.bits
    == @base.shape.bits
      | (item_at(bytes, 0, @widths.first, k) <<% @widths.first_shift)
      | (item_at(bytes, @widths.lengths_at(), @widths.length, k) <<% 16)
      | (item_at(bytes, @widths.tags_at(), @widths.tag, k) <<% 32)
  claim @widths.length != 0 or item_at(bytes, @widths.lengths_at(), @widths.length, k) == 0
  claim @widths.tag != 0 or item_at(bytes, @widths.tags_at(), @widths.tag, k) == 0

  fields_join(
    entry.shape.bits,
    low_bytes[@widths.first],
    @widths.first_shift,
    low_bytes[@widths.length],
    low_bytes[@widths.tag],
  )
}

proof fn fields_join(bits: u64, firsts: u64, shift: Shift, lengths: u64, tags: u64) {
  require firsts == 0xff or (firsts == 0xffff and shift == 0)
  claim bits & ((firsts <<% shift) | (lengths <<% 16) | (tags <<% 32))
    == ((((bits & 0xffff) >> shift) & firsts) <<% shift)
      | (((bits >> 16) & lengths) <<% 16)
      | (((bits >> 32) & tags) <<% 32) by bits
}

spec fn Shape.has_quarters(self, first: u16, length: u16) -> Bool {
  first & offset_mask == @bits & offset_mask and length & offset_mask == (@bits >> 16) & offset_mask
}

// A search reads the shapes' columns with narrower loads.
proof fn Header.extent_reads_back(self, bytes: [u8], k: Lane, entry: Entry) {
  require @has_lane(bytes, k, entry)
  claim bytes.size == slack
  claim if @widths.first == 2 {
    entry.shape.has_quarters(bytes.load_le16(2 * k), bytes.load_le16(2 * batch_size + 2 * k))
  } else {
    entry.shape.has_quarters(
      u16(@base.shape.first()) | (u16(bytes[k]) <<% @widths.first_shift),
      u16(@base.shape.size() - 1)
        | (if @widths.length == 0 { 0 } else { u16(bytes[batch_size + k]) }),
    )
  }

  unfold @has_lane(bytes, k, entry)
  narrow_items(bytes, 0, k)
  narrow_items(bytes, @widths.lengths_at(), k)
  if @widths.first != 2 {
    narrow_shape(
      entry.shape.bits,
      @base.shape.bits,
      @widths.first_shift,
      low_bytes[@widths.length],
      low_bytes[@widths.tag],
      bytes[k],
      if @widths.length == 0 { 0 } else { bytes[batch_size + k] },
    )
  }
}

proof fn narrow_shape(
  bits: u64,
  base: u64,
  shift: Shift,
  lengths: u64,
  tags: u64,
  first: u8,
  length: u8,
) {
  require lengths is 0 | 0xff,
    base | (bits & ((u64(0xff) <<% shift) | (lengths <<% 16) | (tags <<% 32))) == bits
  require first == ((bits & 0xffff) >> shift) & 0xff, length == (bits >> 16) & lengths
  claim (u16(base & offset_mask) | (u16(first) <<% shift)) & offset_mask
    == bits & offset_mask by bits
  claim (u16((base >> 16) & offset_mask) | u16(length)) & offset_mask
    == (bits >> 16) & offset_mask by bits
}

proof fn narrow_items(bytes: [u8], column: Size, k: Lane) {
  require bytes.size == slack, column <= 256
  claim item_at(bytes, column, 1, k) == bytes[column + k]
  claim item_at(bytes, column, 2, k) == bytes.load_le16(column + 2 * k)
}

proof fn Batch.tags_are_alike(self) {
  claim every k in 0..batch_size {
    every entry: Entry {
      if not @is_open() and @header.widths.tag == 0 and @has(k, entry) {
        entry.shape.tag() == @header.base.shape.tag()
      }
    }
  } by {
    @header.tag_is_in_base(entry)
  }
}

proof fn Header.tag_is_in_base(self, entry: Entry) {
  require @fits(entry), @widths.suit(@base.shape), @widths.tag == 0
  claim entry.shape.tag() == @base.shape.tag()

  prove @widths.shape_mask() >> 32 == 0
}
