test "an order that's too large for a tag is spilled, and reads back" {
  var storage = Storage.new()
  largest = (1 << 31) - 1
  shape = try simple_shape(5000, 2, largest)
  expect storage.stamp_of(Entry { step: 3, writer: 4, value: 0, shape }).order == largest
  expect simple_shape(5000, 2, largest + 1) is none

  (span, stamp) = (Span { address: 5000, size: 2 }, Stamp { step: 3, order: 1 << 56 })
  entry = storage.spill(stamp, 4, span, span.piece(0), [1, 2])
  expect storage.store_of(1, entry)
    == Store { step: 3, order: 1 << 56, writer: 4, address: 5000, size: 2 }
}
