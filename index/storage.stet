// The memory that all regions share, and how a store is turned into entries and back.
//
// An entry's value is its bytes if it has up to eight, or else the handle of their payload. Its
// tag is twice its store's order. A store that reaches several regions, or whose order is too large
// for that, is "spilled": its tag is 1, and its value is the handle of a payload that has the
// usual value, the order, and the whole store's address and size.
import ./arena { Arena }
import ./chunk { Batch, Entry, Lane, Shape, low_bytes }
import ./payloads { Payloads }
import ./span { Extent, Piece, Span, region_size }
import ./summaries { Sets }

// When a store happened. `order` counts the stores that its step had already made.
pub data Stamp { step: Int, order: Int }

pub inline fn Stamp.is_before(self, other: Stamp) -> Bool {
  @step < other.step or (@step == other.step and @order < other.order)
}

pub data Storage { chunks: Arena, payloads: Payloads, sets: Sets }

pub fn Storage.new() -> Storage {
  Storage { chunks: Arena.new(), payloads: Payloads.new(), sets: Sets.new() }
}

const spilled: u32 = 1

// Returns the shape of a store's only entry, or none if it's empty or has to be spilled.
pub inline fn simple_shape(address: u64, size: Size, order: Size) -> Shape? {
  first = Int(address % region_size)
  if size == 0 or first + size > region_size or order >= 1 << 31 { return none }
  Shape.new(Extent { first, last: first + size - 1 }, u32(2 * order))
}

// Returns the value that stands for some bytes.
pub inline fn Storage.keep(edit self, bytes: [u8]) -> u64 {
  if bytes.size <= 8 { bytes.load_le64_padded() } else { @payloads.add(bytes) }
}

// Makes the entry for one piece of a store.
pub fn Storage.spill(
  edit self,
  stamp: Stamp,
  writer: u64,
  span: Span,
  piece: Piece,
  bytes: [u8],
) -> Entry {
  require bytes.size == span.size

  var record = [u8(0); 32]
  record.store_le64(0, @keep(piece.share_of(bytes)))
  record.store_le64(8, u64(stamp.order))
  record.store_le64(16, span.address)
  record.store_le64(24, u64(span.size))
  Entry { step: stamp.step, writer, value: @keep(record), shape: Shape.new(piece.extent, spilled) }
}

inline fn Storage.spilled_field(self, value: u64, number: Int) -> u64 {
  @payloads.word(value, 32, 8 * number)
}

pub inline fn Storage.stamp_of(self, entry: Entry) -> Stamp {
  store = @store_of(0, entry)
  Stamp { step: store.step, order: store.order }
}

// A store, apart from its bytes.
pub data Store { step: Int, order: Size, writer: u64, address: u64, size: Size }

// Describes the whole store that an entry of a region is a part of.
pub inline fn Storage.store_of(self, region: u64, entry: Entry) -> Store {
  Entry { step, writer, value, shape } = entry
  if shape.tag() == spilled {
    (order, size) = (Int(@spilled_field(value, 1)), Int(@spilled_field(value, 3)))
    return Store { step, order, writer, address: @spilled_field(value, 2), size }
  }

  address = region * region_size + u64(shape.first())
  Store { step, order: Int(shape.tag() / 2), writer, address, size: shape.size() }
}

// Does the same for a batch's entry, and only loads its value if it has to.
pub inline fn Storage.store_at(self, region: u64, batch: Batch, k: Lane) -> Store {
  (step, writer, shape) = (batch.step(k), batch.writer(k), batch.shape(k))
  value = if shape.tag() == spilled { batch.value(k) } else { 0 }
  @store_of(region, Entry { step, writer, value, shape })
}

// What an entry wrote. Its value is never a spilled one.
pub data Contents { extent: Extent, value: u64 }

pub inline fn Storage.contents(self, batch: Batch, k: Lane) -> Contents {
  (shape, value) = (batch.shape(k), batch.value(k))
  Contents {
    extent: shape.extent(),
    value: if shape.tag() == spilled { @spilled_field(value, 0) } else { value },
  }
}

// Starts to load what was written at an offset, or from the start if that's later.
pub inline fn Storage.prefetch(self, contents: Contents, offset: Int) {
  if contents.extent.size() <= 8 { return }
  @payloads.prefetch(contents.value, max(offset - contents.extent.first, 0))
}

// Returns what was written to a word of up to eight bytes, and a mask of the bits that were.
pub inline fn Storage.bits_in(self, contents: Contents, word: Extent) -> (u64, u64) {
  common = contents.extent.intersection(word)
  (skipped, shift) = (common.first - contents.extent.first, 8 * (common.first - word.first))
  bits = if contents.extent.size() <= 8 {
    contents.value >> (8 * skipped)
  } else {
    @payloads.word(contents.value, contents.extent.size(), skipped)
  }

  mask = low_bytes[common.size()]
  ((bits & mask) << shift, mask << shift)
}

// Copies what was written to an extent into `bytes`, which has an item for each of its bytes.
pub inline fn Storage.copy_into(self, contents: Contents, extent: Extent, edit bytes: [u8]) {
  common = contents.extent.intersection(extent)
  skipped = common.first - contents.extent.first
  edit to = bytes[common.first - extent.first..][..common.size()]
  if contents.extent.size() <= 8 {
    to.copy_from(contents.value.le_bytes()[skipped..][..to.size])
  } else {
    @payloads.read(contents.value, contents.extent.size(), skipped, edit to)
  }
}
