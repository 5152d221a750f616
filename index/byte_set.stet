// A set of one region's bytes, with a bit for each. This is what summarizes a chunk.
part proofs/byte_set

import ./span { Extent, Offset, region_size }

const word_count = region_size / 64
const all_bits = u64.max_value()

pub type ByteSet { words: [u64; word_count] }

pub fn ByteSet.empty() -> ByteSet {
  claim every offset: Offset { not result.has(offset) }

  ByteSet { words: [0; word_count] }
}

pub fn ByteSet.of(extent: Extent) -> ByteSet {
  claim every offset: Offset { result.has(offset) == extent.has(offset) }
  claim result.size() == extent.size()

  var set = ByteSet.empty()
  set.add(extent)
  proof extent_is_counted(set, extent, region_size)
  set
}

// Visits the number of each word that has bits for an extent, with those bits.
inline fn each_word(extent: Extent, visit: fn(Int, u64)) {
  var bits = all_bits <<% (extent.first % 64)
  for number in extent.first / 64..extent.last / 64 {
    invariant bits == all_bits <<% (if number == extent.first / 64 { extent.first % 64 } else { 0 })

    visit(number, bits)
    bits = all_bits
  }

  visit(extent.last / 64, bits & (all_bits >> (63 - extent.last % 64)))
}

pub inline fn ByteSet.add(edit self, extent: Extent) {
  claim every offset: Offset {
    @has(offset) == ((old self).has(offset) or extent.has(offset))
  }

  each_word(extent, (number, bits) => {
    invariant every i in 0..word_count {
      @words[i] == (old @words)[i] | (if i < number { mask(extent, i) } else { 0 })
    }

    @words[number] |= bits
  })
}

// Removes an extent's bytes, and returns how many of them the set had.
pub inline fn ByteSet.remove(edit self, extent: Extent) -> Int {
  claim every offset: Offset {
    @has(offset) == ((old self).has(offset) and not extent.has(offset))
  }

  claim result == (old self).size() - @size()
  claim result >= 0 and (result > 0 or @includes(old self))

  var count = 0
  each_word(extent, (number, bits) => {
    invariant every i in 0..word_count {
      @words[i] == (old @words)[i] & ~(if i < number { mask(extent, i) } else { 0 })
    }

    invariant count + @words.sum(ones) == (old @words).sum(ones)

    proof ones_split(@words[number], bits)
    count += (@words[number] & bits).count_ones()
    @words[number] &= ~bits
  })

  proof {
    ones_are_counted(self, word_count)
    ones_are_counted(old self, word_count)
  }

  // Clearing each word's mask removes just the extent.
  proof masks_remove_bytes(old self, self, extent)
  proof subset_is_smaller(self, old self, region_size)
  count
}

pub fn ByteSet.has(self, offset: Offset) -> Bool { (@words[offset / 64] >> (offset % 64)) & 1 == 1 }

pub spec fn ByteSet.includes(self, other: ByteSet) -> Bool {
  every offset: Offset {
    if other.has(offset) { @has(offset) }
  }
}

// How many bytes the set has.
pub spec fn ByteSet.size(self) -> Int { @count_below(region_size) }

spec fn ByteSet.count_below(self, end: Int) -> Int {
  claim result >= 0
  claim result > 0
    or end > region_size
    or every offset: Offset { offset >= end or not @has(offset) }

  if 0 < end <= region_size { @count_below(end - 1) + Int(@has(end - 1)) } else { 0 }
}

pub inline fn ByteSet.has_any(self, extent: Extent) -> Bool {
  claim result == any offset: Offset { @has(offset) and extent.has(offset) }

  var common: u64 = 0
  each_word(extent, (number, bits) => {
    invariant (common == 0) == every i in 0..number { @words[i] & mask(extent, i) == 0 }

    common |= @words[number] & bits
  })

  proof masks_find_bytes(self, extent)
  common != 0
}

// Returns the bits of the eight bytes from an offset on. Any past the region's end mean nothing.
pub inline fn ByteSet.eight_from(self, offset: Offset) -> u8 {
  claim every k in 0..8 {
    if offset + k < region_size { has_bit(result, k) == @has(offset + k) }
  }

  (low, high) = (@words[offset / 64], @words[min(offset + 7, region_size - 1) / 64])
  u8.wrap((low >> (offset % 64)) | ((high <<% 1) <<% (63 - offset % 64)))
}

pub fn ByteSet.union(self, other: ByteSet) -> ByteSet {
  claim every offset: Offset { result.has(offset) == (@has(offset) or other.has(offset)) }

  var words = @words
  for i in 0..word_count { words[i] = @words[i] | other.words[i] }
  ByteSet { words }
}

// Whether the two sets have a byte in common.
pub fn ByteSet.meets(self, other: ByteSet) -> Bool {
  claim result == any offset: Offset { @has(offset) and other.has(offset) }

  for i in 0..word_count {
    if @words[i] & other.words[i] != 0 { return true }
  }

  false
}
