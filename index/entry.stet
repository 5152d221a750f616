// The packed format of a chunk. A chunk is a series of entries, each of which is the part of one
// store that fell in the chunk's region. All numbers are little-endian.
//
//   4 bytes  a Header
//   0 to 8   the step, less that of the entry before
//   0 to 8   the writer, XOR that of the entry before
//   0 to 256 the bytes that were stored, without the zeros at their end
//   and, unless all three are 0, the order, the lead and the trail in LEB128
//
// A chunk's first entry counts from step 0 and writer 0, so each chunk can be unpacked alone.
import leb128
import ./span { Extent, Offset, region_size }

// When a store happened. `order` counts the stores that its step had already made.
pub data Stamp { step: Int, order: Int }

pub fn Stamp.is_before(self, other: Stamp) -> Bool {
  @step < other.step or (@step == other.step and @order < other.order)
}

pub data Entry {
  stamp: Stamp,
  writer: u64,
  extent: Extent,
  lead: Size,   // How many bytes the store wrote in lower regions.
  trail: Size,  // How many it wrote in higher ones.
  bytes: [u8],  // If there are fewer than the extent has, the rest are zeros.
}

// Returns what the entry stored in one of its bytes.
pub fn Entry.byte_at(self, offset: Offset) -> u8 {
  require @extent.first <= offset <= @extent.last

  @bytes.get(offset - @extent.first) else 0
}

// Says how many bytes a difference takes. To fit in three bits, 7 stands for 8.
type SizeCode = Int where 0 <= it <= 7
type KeptSize = Int where 0 <= it <= region_size

data Header {
  first: Offset,
  last: Offset,
  kept_size: KeptSize,
  step_code: SizeCode,
  writer_code: SizeCode,
  has_extras: Bool,
}

fn Header.bits(self) -> u32 {
  claim Header.from_bits(result) == self

  u32(@first)
    | (u32(@last) << 8)
    | (u32(@kept_size) << 16)
    | (u32(@step_code) << 25)
    | (u32(@writer_code) << 28)
    | (u32(@has_extras) << 31)
}

inline fn Header.from_bits(bits: u32) -> Header {
  Header {
    first: bits & 0xff,
    last: (bits >> 8) & 0xff,
    kept_size: (bits >> 16) & 0x1ff,
    step_code: (bits >> 25) & 7,
    writer_code: (bits >> 28) & 7,
    has_extras: bits >> 31 == 1,
  }
}

// The bits of a number that each SizeCode keeps.
const code_masks: [u64; 8] = [
  0, 0xff, 0xffff, 0xff_ffff, 0xffff_ffff, 0xff_ffff_ffff, 0xffff_ffff_ffff, 0xffff_ffff_ffff_ffff,
]

fn size_code(number: u64) -> SizeCode {
  claim number < 1 << (8 * coded_size(result))
  claim number & code_masks[result] == number

  min(significant_bytes(number), 7)
}

fn coded_size(code: SizeCode) -> Size { code + Int(code == 7) }

fn significant_bytes(number: u64) -> Size { (number.bit_width() + 7) / 8 }

// Packs the entries of one chunk, which have to come in the order of their steps.
pub type Packer { step: Int, writer: u64 }

pub fn Packer.new() -> Packer { Packer { step: 0, writer: 0 } }

pub inline fn Packer.pack(edit self, entry: Entry, edit packed: List<u8>) {
  step_change = u64(entry.stamp.step - @step)
  writer_change = entry.writer ^ @writer
  (@step, @writer) = (entry.stamp.step, entry.writer)
  header = Header {
    first: entry.extent.first,
    last: entry.extent.last,
    kept_size: size_without_zeros(entry.bytes),
    step_code: size_code(step_change),
    writer_code: size_code(writer_change),
    has_extras: (entry.stamp.order | entry.lead | entry.trail) != 0,
  }

  packed.put_le32(header.bits())
  put_number(step_change, header.step_code, edit packed)
  put_number(writer_change, header.writer_code, edit packed)
  packed.extend(entry.bytes[..header.kept_size])
  if header.has_extras {
    for extra in [entry.stamp.order, entry.lead, entry.trail] {
      leb128.put(edit packed, u64(extra))
    }
  }
}

// Writing all eight bytes and dropping some is quicker than a loop.
inline fn put_number(number: u64, code: SizeCode, edit packed: List<u8>) {
  end = packed.size + coded_size(code)
  packed.put_le64(number)
  packed.truncate(end)
}

// Returns how many bytes are left once the zeros at their end are dropped.
inline fn size_without_zeros(bytes: [u8]) -> Size {
  var end = bytes.size
  while end >= 8 {
    end -= 8
    word = bytes.load_le64(end)
    if word != 0 { return end + significant_bytes(word) }
  }

  significant_bytes(bytes[..end].load_le64_padded())
}

// Goes through the entries of one chunk that overlap an extent, oldest first. It only reads what a
// Packer wrote, so damage is a bug, and panics.
pub type Unpacker { chunk: [u8], wanted: Extent, at: Int, step: Int, writer: u64 }

pub fn Unpacker.new(chunk: [u8], wanted: Extent) -> Unpacker {
  Unpacker { chunk, wanted, at: 0, step: 0, writer: 0 }
}

pub Unpacker is Iterator {
  inline fn next(edit self) -> Entry? {
    while @at < @chunk.size {
      header = Header.from_bits(@chunk.load_le32(@at))
      @at += 4
      @step += Int(@next_number(header.step_code))
      @writer ^= @next_number(header.writer_code)
      start = @at
      @at += header.kept_size
      (order, lead, trail) = if header.has_extras {
        (@next_extra(), @next_extra(), @next_extra())
      } else {
        (0, 0, 0)
      }

      extent = Extent { first: header.first, last: header.last }
      if extent.overlaps(@wanted) {
        stamp = Stamp { step: @step, order }
        bytes = @chunk[start..start + header.kept_size]
        return Entry { stamp, writer: @writer, extent, lead, trail, bytes }
      }
    }

    none
  }
}

inline fn Unpacker.next_number(edit self, code: SizeCode) -> u64 {
  number = @chunk[@at..].load_le64_padded() & code_masks[code]
  @at += coded_size(code)
  number
}

inline fn Unpacker.next_extra(edit self) -> Int {
  Int(leb128.read(@chunk, edit @at) else panic("an entry has the extras that its header promises"))
}
