// What values stand for, as proofs see them.
part of storage

spec fn has_value(payloads: Payloads, value: u64, size: Size) -> Bool {
  if size <= 8 {
    every k in 0..8 { k < size or byte_of(value, k) == 0 }
  } else {
    payloads.has(value, size)
  }
}

spec fn value_bytes(payloads: Payloads, value: u64, size: Size) -> [u8] {
  opaque

  claim result.size == size

  if size <= 8 { value.le_bytes()[..size] } else { payloads.bytes(value, size) }
}

// One of the four numbers in a spilled entry's payload.
spec fn field(payloads: Payloads, value: u64, number: Int) -> u64 {
  opaque

  require 0 <= number < 4

  payloads.bytes(value, 32).load_le64(8 * number)
}

spec fn plain_value(payloads: Payloads, entry: Entry) -> u64 {
  if entry.shape.tag() == spilled { field(payloads, entry.value, 0) } else { entry.value }
}

pub proof fn same_bytes_are_equal(one: u64, other: u64) {
  require every k in 0..8 { byte_of(one, k) == byte_of(other, k) }
  claim one == other
}

proof fn value_stays(earlier: Payloads, later: Payloads, value: u64, size: Size) {
  require later.extends(earlier), has_value(earlier, value, size)
  claim has_value(later, value, size)
    and value_bytes(later, value, size) == value_bytes(earlier, value, size)
}

// Adding payloads doesn't change what an entry means.
pub proof fn meaning_stays(earlier: Payloads, later: Payloads, entry: Entry) {
  require later.extends(earlier), is_kept(earlier, entry)
  claim is_kept(later, entry) and identical(meaning(later, entry), meaning(earlier, entry))

  if entry.shape.tag() == spilled { later.keeps(earlier, entry.value, 32) }
  value_stays(earlier, later, plain_value(earlier, entry), entry.shape.size())
}

pub proof fn order_stays(earlier: Payloads, later: Payloads, entries: [Entry]) {
  require later.extends(earlier), are_in_order(earlier, entries)
  claim every entry in entries {
    is_kept(later, entry) and identical(meaning(later, entry), meaning(earlier, entry))
  } by {
    meaning_stays(earlier, later, entry)
  }

  claim are_in_order(later, entries)
}

pub proof fn short_value_is_its_bytes(payloads: Payloads, entry: Entry) {
  require is_kept(payloads, entry), entry.shape.tag() % 2 == 0, entry.shape.size() <= 8
  claim every k in 0..8 {
    byte_of(entry.value, k) == (meaning(payloads, entry).bytes.get(k) else 0)
  }
}
