// A set of one region's bytes, with a bit for each. This is what summarizes a chunk.
import ./span { Extent, Offset, region_size }

const word_count = region_size / 64
const all_bits = u64.max_value()

pub type ByteSet { words: [u64; word_count] }

pub fn ByteSet.empty() -> ByteSet {
  claim every offset: Offset { not result.has(offset) }

  ByteSet { words: [0; word_count] }
}

pub fn ByteSet.of(extent: Extent) -> ByteSet {
  tested claim every offset: Offset {
    result.has(offset) == (extent.first <= offset <= extent.last)
  }

  var set = ByteSet.empty()
  set.add(extent)
  set
}

// Visits the number of each word that has bits for an extent, with those bits.
inline fn each_word(extent: Extent, visit: fn(Int, u64)) {
  var bits = all_bits <<% (extent.first % 64)
  for number in extent.first / 64..extent.last / 64 {
    visit(number, bits)
    bits = all_bits
  }

  visit(extent.last / 64, bits & (all_bits >> (63 - extent.last % 64)))
}

pub inline fn ByteSet.add(edit self, extent: Extent) {
  each_word(extent, (number, bits) => { @words[number] |= bits })
}

// Removes an extent's bytes, and returns how many of them the set had.
pub inline fn ByteSet.remove(edit self, extent: Extent) -> Int {
  tested claim every offset: Offset {
    @has(offset) == ((old self).has(offset) and not (extent.first <= offset <= extent.last))
  }

  var count = 0
  each_word(extent, (number, bits) => {
    count += (@words[number] & bits).count_ones()
    @words[number] &= ~bits
  })

  count
}

pub fn ByteSet.has(self, offset: Offset) -> Bool { (@words[offset / 64] >> (offset % 64)) & 1 == 1 }

pub inline fn ByteSet.has_any(self, extent: Extent) -> Bool {
  var common: u64 = 0
  each_word(extent, (number, bits) => { common |= @words[number] & bits })
  common != 0
}

// Returns the bits of the eight bytes from an offset on. Any past the region's end mean nothing.
pub inline fn ByteSet.eight_from(self, offset: Offset) -> u8 {
  (low, high) = (@words[offset / 64], @words[min(offset + 7, region_size - 1) / 64])
  u8.wrap((low >> (offset % 64)) | ((high <<% 1) <<% (63 - offset % 64)))
}

pub fn ByteSet.union(self, other: ByteSet) -> ByteSet {
  claim every offset: Offset { result.has(offset) == (@has(offset) or other.has(offset)) }

  var words = @words
  for i in 0..word_count { words[i] = @words[i] | other.words[i] }
  ByteSet { words }
}

// Whether the two sets have a byte in common.
pub fn ByteSet.meets(self, other: ByteSet) -> Bool {
  claim every offset: Offset {
    if @has(offset) and other.has(offset) { result }
  }

  for i in 0..word_count {
    if @words[i] & other.words[i] != 0 { return true }
  }

  false
}
