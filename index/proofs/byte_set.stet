// Lemmas about the words of a ByteSet.
part of byte_set

// The bits that an extent has in one word.
spec fn mask(extent: Extent, number: Int) -> u64 {
  claim every k in 0..64 { has_bit(result, k) == extent.has(64 * number + k) }

  if number < extent.first / 64 or number > extent.last / 64 { return 0 }
  (all_bits <<% (if number == extent.first / 64 { extent.first % 64 } else { 0 }))
    & (all_bits >> (if number == extent.last / 64 { 63 - extent.last % 64 } else { 0 }))
}

proof fn masks_find_bytes(set: ByteSet, extent: Extent) {
  claim (every i in 0..word_count { set.words[i] & mask(extent, i) == 0 })
    != any offset: Offset { set.has(offset) and extent.has(offset) }

  prove every i in 0..word_count {
    common = set.words[i] & mask(extent, i)
    if common != 0 {
      set.has(64 * i + common.trailing_zeros()) and extent.has(64 * i + common.trailing_zeros())
    }
  }
}

proof fn masks_remove_bytes(before: ByteSet, after: ByteSet, extent: Extent) {
  require every i in 0..word_count { after.words[i] == before.words[i] & ~mask(extent, i) }
  claim every offset: Offset {
    after.has(offset) == (before.has(offset) and not extent.has(offset))
  } by {
    (i, k) = (offset / 64, offset % 64)
    prove has_bit(after.words[i], k)
      == (has_bit(before.words[i], k) and not has_bit(mask(extent, i), k))
  }
}

spec fn ones(word: u64) -> Int { word.count_ones() }

proof fn ones_split(word: u64, bits: u64) {
  claim ones(word) == ones(word & bits) + ones(word & ~bits) by bits
}

proof fn ones_of_word(set: ByteSet, number: Int, k: Int) {
  require 0 <= number < word_count, 0 <= k < 64
  decreases 64 - k
  claim set.count_below(64 * number + k) + ones(set.words[number] >> k)
    == set.count_below(64 * number + 64)

  if k < 63 { ones_of_word(set, number, k + 1) }
}

proof fn ones_are_counted(set: ByteSet, count: Int) {
  require 0 <= count <= word_count
  claim set.words[..count].sum(ones) == set.count_below(64 * count)

  if count > 0 {
    ones_are_counted(set, count - 1)
    ones_of_word(set, count - 1, 0)
  }
}

proof fn extent_is_counted(set: ByteSet, extent: Extent, end: Int) {
  require 0 <= end <= region_size, every offset: Offset { set.has(offset) == extent.has(offset) }
  claim set.count_below(end) == max(min(end, extent.last + 1) - extent.first, 0)

  if end > 0 { extent_is_counted(set, extent, end - 1) }
}

proof fn subset_is_smaller(part: ByteSet, whole: ByteSet, end: Int) {
  require 0 <= end <= region_size, whole.includes(part)
  claim part.count_below(end) <= whole.count_below(end)
  claim part.count_below(end) < whole.count_below(end)
    or every offset: Offset { offset >= end or part.has(offset) == whole.has(offset) }

  if end > 0 { subset_is_smaller(part, whole, end - 1) }
}
