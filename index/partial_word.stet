// A word whose bytes are found one write at a time, newest first.

// `known` masks the bytes that have been found. `missing` has a bit for each that's still wanted.
pub type PartialWord { pub readonly value: u64, pub readonly known: u64, pub readonly missing: u8 }
  claim every k in 0..8 {
    if byte_of(@known, k) == 0 {
      byte_of(@value, k) == 0
    } else {
      byte_of(@known, k) == 0xff and not has_bit(@missing, k)
    }
  }

pub spec fn PartialWord.byte(self, k: Int) -> u8? {
  if 0 <= k < 8 and byte_of(@known, k) != 0 { byte_of(@value, k) } else { none }
}

// Whether the bytes that are wanted are just those of the first `size` that haven't been found.
pub spec fn PartialWord.has_size(self, size: Int) -> Bool {
  size <= 8 and every k in 0..8 { (has_bit(@missing, k) or @byte(k) is not none) == (k < size) }
}

pub inline fn PartialWord.new(size: Size) -> PartialWord {
  claim result.has_size(size) and every k in 0..8 { result.byte(k) is none }

  PartialWord { value: 0, known: 0, missing: bits_for(0, size) }
}

// Takes in an older write of `size` bytes from `start` on, which are those that `mask` has.
pub inline fn PartialWord.add(edit self, bits: u64, mask: u64, start: Size, size: Size) {
  proved require every k in 0..8 {
    if start <= k < start + size {
      byte_of(mask, k) == 0xff
    } else {
      byte_of(mask, k) == 0 and byte_of(bits, k) == 0
    }
  }

  claim every k in 0..8 {
    @byte(k)
      == ((old self).byte(k)
        else if start <= k < start + size { some(byte_of(bits, k)) } else { none })
  }

  claim every k in 0..8 {
    has_bit(@missing, k) == (has_bit(old @missing, k) and not (start <= k < start + size))
  }

  // Each byte is worked out by itself.
  prove every k in 0..8 {
    byte_of(@known | mask, k) == byte_of(@known, k) | byte_of(mask, k)
      and byte_of(@value | (bits & ~@known), k)
        == byte_of(@value, k) | (byte_of(bits, k) & ~byte_of(@known, k))
  } by bits

  @missing &= ~bits_for(start, size)
  (@value, @known) = (@value | (bits & ~@known), @known | mask)
}

// Returns the word, with another's bytes in place of those that weren't found.
pub inline fn PartialWord.over(self, other: u64) -> u64 {
  claim every k in 0..8 { byte_of(result, k) == (@byte(k) else byte_of(other, k)) }

  @value | (other & ~@known)
}

inline fn bits_for(start: Size, size: Size) -> u8 {
  require start + size <= 8
  claim every k in 0..8 { has_bit(result, k) == (start <= k < start + size) }

  u8(((1 << size) - 1) << start)
}
