// Tells one run from another, so that a part is only loaded after what it continues. Saved parts
// have these numbers in them, so the hashes can't change.
must not panic

import splitmix

// A run as far as some moment. Each half is a sum of hashes, so it doesn't depend on where the
// parts were cut. Stores of no bytes have their own, since the index can't list them again.
pub data Fingerprint { contents: u64, empty_stores: u64 }

// What a first part follows.
pub const nothing = Fingerprint { contents: 0, empty_stores: 0 }

pub fn of_fill(fill: u8) -> u64 { absorb(0, fill) }

pub fn of_segment(address: u64, bytes: [u8]) -> u64 { absorb_bytes(absorb(0, address), bytes) }

pub inline fn of_store(step: Int, order: Int, writer: u64, address: u64, bytes: [u8]) -> u64 {
  absorb_bytes(of_head(step, order, writer, address), bytes)
}

// Returns the same for a store of one to eight bytes, given as a word.
pub inline fn of_word(
  step: Int,
  order: Int,
  writer: u64,
  address: u64,
  size: Size,
  value: u64,
) -> u64 {
  absorb(absorb(of_head(step, order, writer, address), u64(size)), value)
}

inline fn of_head(step: Int, order: Int, writer: u64, address: u64) -> u64 {
  absorb(absorb(absorb(absorb(0, u64.wrap(step)), u64.wrap(order)), writer), address)
}

inline fn absorb(hash: u64, number: u64) -> u64 {
  splitmix.mix((hash ^ number) +% splitmix.increment)
}

inline fn absorb_bytes(start: u64, bytes: [u8]) -> u64 {
  var hash = absorb(start, u64(bytes.size))
  for at in 0..bytes.size by 8 { hash = absorb(hash, bytes[at..].load_le64_padded()) }
  hash
}
