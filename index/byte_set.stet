// A set of one region's bytes, with a bit for each. This is what summarizes a chunk.
import ./span { Extent, Offset }

pub type ByteSet { words: [u64; 4] }

pub fn ByteSet.empty() -> ByteSet {
  claim every offset: Offset { not result.has(offset) }

  ByteSet { words: [0; 4] }
}

pub inline fn ByteSet.of(extent: Extent) -> ByteSet {
  tested claim every offset: Offset {
    result.has(offset) == (extent.first <= offset <= extent.last)
  }

  prefixes[extent.last + 1].without(prefixes[extent.first])
}

// Item n has the first n bytes. Every store makes a set, and with this table that takes no branch.
const prefixes: [ByteSet; 257] = make_prefixes()

fn make_prefixes() -> [ByteSet; 257] {
  var sets = [ByteSet.empty(); 257]
  for offset in 0..256 {
    sets[offset + 1] = sets[offset]
    sets[offset + 1].words[offset / 64] |= u64(1) << (offset % 64)
  }

  sets
}

pub fn ByteSet.has(self, offset: Offset) -> Bool { (@words[offset / 64] >> (offset % 64)) & 1 == 1 }

pub fn ByteSet.is_empty(self) -> Bool {
  claim if result {
    every offset: Offset { not @has(offset) }
  }

  (@words[0] | @words[1] | @words[2] | @words[3]) == 0
}

pub fn ByteSet.union(self, other: ByteSet) -> ByteSet {
  claim every offset: Offset { result.has(offset) == (@has(offset) or other.has(offset)) }

  @combine(other, (a, b) => a | b)
}

pub fn ByteSet.without(self, other: ByteSet) -> ByteSet {
  claim every offset: Offset {
    result.has(offset) == (@has(offset) and not other.has(offset))
  }

  @combine(other, (a, b) => a & ~b)
}

// Whether the two sets have a byte in common.
pub fn ByteSet.meets(self, other: ByteSet) -> Bool {
  claim every offset: Offset {
    if @has(offset) and other.has(offset) { result }
  }

  not @combine(other, (a, b) => a & b).is_empty()
}

inline fn ByteSet.combine(self, other: ByteSet, operation: fn(u64, u64) -> u64) -> ByteSet {
  [a, b, c, d] = @words
  [w, x, y, z] = other.words
  ByteSet { words: [operation(a, w), operation(b, x), operation(c, y), operation(d, z)] }
}
