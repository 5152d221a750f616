test "every extent's set has its bytes and no others" {
  for first in 0..256 {
    var words = [u64(0); 4]
    for last in first..256 {
      words[last / 64] += u64(2).pow(last % 64)
      expect ByteSet.of(Extent { first, last }).words == words
    }
  }
}

test "sets combine as their bytes do" (one: Extent, other: Extent) {
  (a, b) = (ByteSet.of(one), ByteSet.of(other))
  var shared_bytes = 0
  for offset in 0..256 {
    (in_a, in_b) = (one.first <= offset <= one.last, other.first <= offset <= other.last)
    expect a.union(b).has(offset) == (in_a or in_b)
    expect a.without(b).has(offset) == (in_a and not in_b)
    if in_a and in_b { shared_bytes += 1 }
  }

  expect a.meets(b) == (shared_bytes > 0)
  expect one.overlaps(other) == (shared_bytes > 0)
  expect a.without(b).is_empty() == (shared_bytes == one.size())
}
