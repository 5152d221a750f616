// The memory that all regions share, and how a store is turned into entries and back.
//
// An entry's value is its bytes if it has up to eight, or else the handle of their payload. Its
// tag is twice its store's order. A store that reaches several regions, or whose order is too large
// for that, is "spilled": its tag is 1, and its value is the handle of a payload that has the
// usual value, the order, and the whole store's address and size.
part proofs/storage

import ./arena { Arena }
import ./chunk { Batch, Entry, Lane, Shape, low_bytes }
import ./payloads { Payloads }
import ./span { Extent, Piece, Span, region_size }
import ./summaries { Sets }

// When a store happened. `order` counts the stores that its step had already made.
pub data Stamp { step: Int, order: Int }

Stamp is Ordered

pub inline fn Stamp.is_before(self, other: Stamp) -> Bool {
  @step < other.step or (@step == other.step and @order < other.order)
}

// This is after every store's stamp.
pub const end_of_run = Stamp { step: Int.max_value(), order: Int.max_value() }

pub data Storage { chunks: Arena, payloads: Payloads, sets: Sets }

pub fn Storage.new() -> Storage {
  Storage { chunks: Arena.new(), payloads: Payloads.new(), sets: Sets.new() }
}

const spilled: u32 = 1

// What an entry's value and tag stand for. `bytes` are those that it wrote in its region. `size` is
// the whole store's, and so is `address`, which only a spilled entry has.
pub spec data Meaning { order: Int, address: u64?, size: Int, bytes: List<u8> }

pub spec fn meaning(payloads: Payloads, entry: Entry) -> Meaning {
  opaque

  claim result.bytes.size == entry.shape.size() and result.order >= 0

  bytes = value_bytes(payloads, plain_value(payloads, entry), entry.shape.size())
  if entry.shape.tag() != spilled {
    return Meaning { order: entry.shape.tag() / 2, address: none, size: entry.shape.size(), bytes }
  }

  Meaning {
    order: field(payloads, entry.value, 1),
    address: field(payloads, entry.value, 2),
    size: field(payloads, entry.value, 3),
    bytes,
  }
}

// Whether the payloads that an entry refers to exist.
pub spec fn is_kept(payloads: Payloads, entry: Entry) -> Bool {
  opaque
  (entry.shape.tag() != spilled or payloads.has(entry.value, 32))
    and has_value(payloads, plain_value(payloads, entry), entry.shape.size())
}

// What an entry wrote at one of its region's offsets.
pub spec fn byte_from(payloads: Payloads, entry: Entry?, offset: Int) -> u8? {
  source = try entry
  meaning(payloads, source).bytes.get(offset - source.shape.first())
}

pub spec fn has_stamp(payloads: Payloads, entry: Entry, stamp: Stamp) -> Bool {
  stamp.step == entry.step and stamp.order == meaning(payloads, entry).order
}

pub spec fn is_before_cut(payloads: Payloads, entry: Entry, cut: Stamp) -> Bool {
  entry.step < cut.step or (entry.step == cut.step and meaning(payloads, entry).order < cut.order)
}

pub spec fn precedes(payloads: Payloads, one: Entry, other: Entry) -> Bool {
  one.step < other.step
    or (one.step == other.step and meaning(payloads, one).order < meaning(payloads, other).order)
}

// Whether some entries can all be read, and are in the order in which they happened.
pub spec fn are_in_order(payloads: Payloads, entries: [Entry]) -> Bool {
  opaque
  (every entry in entries { entry.step >= 0 and is_kept(payloads, entry) })
    and every j in 0..entries.size {
      every i in 0..j { precedes(payloads, entries[i], entries[j]) }
    }
}

// Whether all that was stored earlier is as it was, apart from one region's scratch set.
pub spec fn Storage.extends(self, earlier: Storage, region: u64?) -> Bool {
  @chunks.extends(earlier.chunks)
    and @payloads.extends(earlier.payloads)
    and @sets.extends_except(earlier.sets, region)
}

// Whether an entry of a region is a part of a store.
pub spec fn is_part_of(payloads: Payloads, region: u64, entry: Entry, store: Store) -> Bool {
  whole = meaning(payloads, entry)
  store.step == entry.step
    and store.writer == entry.writer
    and store.order == whole.order
    and store.size == whole.size
    and if whole.address is some(address) {
      store.address == address
    } else {
      store.address == region * region_size + entry.shape.first()
    }
}

// Returns the shape of a store's only entry, or none if it's empty or has to be spilled.
pub inline fn simple_shape(address: u64, size: Size, order: Size) -> Shape? {
  claim (result is none)
    == (size == 0 or address % region_size + size > region_size or order >= 1 << 31)
  claim if result is some(shape) {
    shape.first() == address % region_size and shape.size() == size and shape.tag() == 2 * order
  }

  first = Int(address % region_size)
  if size == 0 or first + size > region_size or order >= 1 << 31 { return none }
  Shape.new(Extent { first, last: first + size - 1 }, u32(2 * order))
}

pub spec fn Storage.only_adds_payloads_to(self, earlier: Storage) -> Bool {
  @payloads.extends(earlier.payloads)
    and identical(@chunks, earlier.chunks)
    and identical(@sets, earlier.sets)
}

// Returns the value that stands for some bytes.
pub inline fn Storage.keep(edit self, bytes: [u8]) -> u64 {
  claim @only_adds_payloads_to(old self)
  claim has_value(@payloads, result, bytes.size)
    and value_bytes(@payloads, result, bytes.size) == bytes

  if bytes.size <= 8 { bytes.load_le64_padded() } else { @payloads.add(bytes) }
}

// Makes the entry for one piece of a store.
pub fn Storage.spill(
  edit self,
  stamp: Stamp,
  writer: u64,
  span: Span,
  piece: Piece,
  bytes: [u8],
) -> Entry {
  require bytes.size == span.size
  claim @only_adds_payloads_to(old self) and is_kept(@payloads, result)
  claim result.step == stamp.step and result.writer == writer
  claim result.shape.first() == piece.extent.first and result.shape.last() == piece.extent.last
  claim piece.lead + piece.extent.size() <= bytes.size
    and meaning(@payloads, result) == Meaning {
      order: stamp.order,
      address: span.address,
      size: span.size,
      bytes: piece.share_of(bytes),
    }

  var record = [u8(0); 32]
  value = @keep(piece.share_of(bytes))
  record.store_le64(0, value)
  record.store_le64(8, u64(stamp.order))
  record.store_le64(16, span.address)
  record.store_le64(24, u64(span.size))
  spec earlier = @payloads
  handle = @keep(record)
  proof value_stays(earlier, @payloads, value, piece.extent.size())
  prove @payloads.bytes(handle, 32) == record
  prove field(@payloads, handle, 0) == value, field(@payloads, handle, 1) == stamp.order
  prove field(@payloads, handle, 2) == span.address, field(@payloads, handle, 3) == span.size
  Entry { step: stamp.step, writer, value: handle, shape: Shape.new(piece.extent, spilled) }
}

inline fn Storage.spilled_field(self, value: u64, number: Int) -> u64 {
  proved require 0 <= number < 4
  claim if @payloads.has(value, 32) { result == field(@payloads, value, number) }

  @payloads.word(value, 32, 8 * number)
}

pub inline fn Storage.stamp_of(self, entry: Entry) -> Stamp {
  claim result.step == entry.step
  claim if is_kept(@payloads, entry) { result.order == meaning(@payloads, entry).order }

  store = @store_of(0, entry)
  Stamp { step: store.step, order: store.order }
}

// A store, apart from its bytes.
pub data Store { step: Int, order: Size, writer: u64, address: u64, size: Size }

// Describes the whole store that an entry of a region is a part of.
pub inline fn Storage.store_of(self, region: u64, entry: Entry) -> Store {
  claim result.step == entry.step
  claim if entry.shape.tag() != spilled or is_kept(@payloads, entry) {
    is_part_of(@payloads, region, entry, result)
  }

  Entry { step, writer, value, shape } = entry
  if shape.tag() == spilled {
    (order, size) = (Int(@spilled_field(value, 1)), Int(@spilled_field(value, 3)))
    return Store { step, order, writer, address: @spilled_field(value, 2), size }
  }

  address = region * region_size + u64(shape.first())
  Store { step, order: Int(shape.tag() / 2), writer, address, size: shape.size() }
}

// Does the same for a batch's entry, and only loads its value if it has to.
pub inline fn Storage.store_at(self, region: u64, batch: Batch, k: Lane) -> Store {
  claim every entry: Entry {
    if batch.has(k, entry) and is_kept(@payloads, entry) {
      is_part_of(@payloads, region, entry, result)
    }
  }

  (step, writer, shape) = (batch.step(k), batch.writer(k), batch.shape(k))
  value = if shape.tag() == spilled { batch.value(k) } else { 0 }
  @store_of(region, Entry { step, writer, value, shape })
}

// What an entry wrote. Its value is never a spilled one.
pub data Contents { extent: Extent, value: u64 }

// Whether some contents are those of an entry, and can be read.
pub spec fn Contents.are_of(self, payloads: Payloads, entry: Entry) -> Bool {
  @extent.first == entry.shape.first()
    and @extent.last == entry.shape.last()
    and has_value(payloads, @value, @extent.size())
    and @bytes(payloads) == meaning(payloads, entry).bytes
}

pub spec fn Contents.bytes(self, payloads: Payloads) -> [u8] {
  value_bytes(payloads, @value, @extent.size())
}

pub inline fn Storage.contents(self, batch: Batch, k: Lane) -> Contents {
  claim every entry: Entry {
    if batch.has(k, entry) and is_kept(@payloads, entry) { result.are_of(@payloads, entry) }
  }

  @unspilled(batch.shape(k), batch.value(k))
}

// Does the same for an entry that has been unpacked.
pub inline fn Storage.contents_of(self, entry: Entry) -> Contents {
  claim if is_kept(@payloads, entry) { result.are_of(@payloads, entry) }

  @unspilled(entry.shape, entry.value)
}

inline fn Storage.unspilled(self, shape: Shape, value: u64) -> Contents {
  Contents {
    extent: shape.extent(),
    value: if shape.tag() == spilled { @spilled_field(value, 0) } else { value },
  }
}

// Starts to load what was written at an offset, or from the start if that's later.
pub inline fn Storage.prefetch(self, contents: Contents, offset: Int) {
  if contents.extent.size() <= 8 { return }
  @payloads.prefetch(contents.value, max(offset - contents.extent.first, 0))
}

// Returns what was written to a word of up to eight bytes, and a mask of the bits that were.
pub inline fn Storage.bits_in(self, contents: Contents, word: Extent) -> (u64, u64) {
  claim every k in 0..8 {
    offset = word.first + k
    if word.has(offset) and contents.extent.has(offset) {
      byte_of(result.1, k) == 0xff
        and (not has_value(@payloads, contents.value, contents.extent.size())
          or byte_of(result.0, k) == contents.bytes(@payloads)[offset - contents.extent.first])
    } else {
      byte_of(result.0, k) == 0 and byte_of(result.1, k) == 0
    }
  }

  common = contents.extent.intersection(word)
  skipped = common.first - contents.extent.first
  bits = if contents.extent.size() <= 8 {
    contents.value >> (8 * skipped)
  } else {
    @payloads.word(contents.value, contents.extent.size(), skipped)
  }

  prove if has_value(@payloads, contents.value, contents.extent.size()) {
    every k in 0..8 {
      if k < common.size() { byte_of(bits, k) == contents.bytes(@payloads)[skipped + k] }
    }
  }

  placed(bits, common.size(), common.first - word.first)
}

// Moves a number's `size` low bytes up to `start`, and returns them with their mask.
inline fn placed(bits: u64, size: Size, start: Size) -> (u64, u64) {
  claim every k in 0..8 {
    if start <= k < start + size {
      byte_of(result.0, k) == byte_of(bits, k - start) and byte_of(result.1, k) == 0xff
    } else {
      byte_of(result.0, k) == 0 and byte_of(result.1, k) == 0
    }
  }

  mask = low_bytes[size]
  ((bits & mask) << (8 * start), mask << (8 * start))
}

// Copies what was written to an extent into `bytes`, which has an item for each of its bytes.
pub inline fn Storage.copy_into(self, contents: Contents, extent: Extent, edit bytes: [u8]) {
  claim if has_value(@payloads, contents.value, contents.extent.size()) {
    every i, byte in bytes {
      offset = extent.first + i
      byte
        == if extent.has(offset) and contents.extent.has(offset) {
          contents.bytes(@payloads)[offset - contents.extent.first]
        } else {
          (old bytes)[i]
        }
    }
  }

  common = contents.extent.intersection(extent)
  skipped = common.first - contents.extent.first
  edit to = bytes[common.first - extent.first..][..common.size()]
  if contents.extent.size() <= 8 {
    to.copy_from(contents.value.le_bytes()[skipped..][..to.size])
  } else {
    @payloads.read(contents.value, contents.extent.size(), skipped, edit to)
  }
}
