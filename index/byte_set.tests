test "an extent's set has its bytes and no others" {
  start = each(0, region_size - 256)
  for first in start..start + 256 {
    var words = [u64(0); word_count]
    for last in first..start + 256 {
      words[last / 64] += u64(2).pow(last % 64)
      expect ByteSet.of(Extent { first, last }).words == words
    }
  }
}

test "sets combine as their bytes do" (one: Extent, other: Extent) {
  (a, b) = (ByteSet.of(one), ByteSet.of(other))
  var shared_bytes = 0, rest = copy a
  (both, removed) = (a.union(b), rest.remove(other))
  for offset in 0..region_size {
    (in_a, in_b) = (one.first <= offset <= one.last, other.first <= offset <= other.last)
    expect both.has(offset) == (in_a or in_b)
    expect rest.has(offset) == (in_a and not in_b)
    for k in 0..min(8, offset + 1) { expect (a.eight_from(offset - k) >> k) & 1 == u8(in_a) }
    if in_a and in_b { shared_bytes += 1 }
  }

  expect a.meets(b) == (shared_bytes > 0) and a.has_any(other) == (shared_bytes > 0)
  expect one.overlaps(other) == (shared_bytes > 0)
  expect removed == shared_bytes
}
