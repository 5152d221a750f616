test fits {
  0, 0                     => true
  u64.max_value(), 1       => true
  u64.max_value(), 2       => false
  u64.max_value() - 7, 8   => true
  u64.max_value(), 1 << 56 => false
}

test "a span's pieces have each of its bytes once, in order" {
  span = Span {
    address: each(u64(0), 1, 4095, 4096, u64.max_value() - 8999),
    size: each(0, 1, 2, 4096, 4097, 9000),
  }

  var addresses = List<u64>()
  for number in 0..span.piece_count() {
    piece = span.piece(number)
    expect piece.lead == addresses.size
    for offset in piece.extent.first..=piece.extent.last {
      addresses.push(piece.region * region_size + u64(offset))
    }
  }

  expect addresses == List.filled_by(span.size, i => span.address + u64(i))
}
