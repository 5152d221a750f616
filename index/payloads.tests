fn Payloads.expect_bytes(self, handle: Handle, bytes: [u8]) {
  for offset in 0..bytes.size {
    var rest = List.filled(bytes.size - offset, u8(0xee))
    @read(handle, bytes.size, offset, edit rest)
    expect rest == bytes[offset..]
    expect @word(handle, bytes.size, offset).le_bytes().starts_with(rest.first_items(8))
  }
}

test "the same bytes are kept once" {
  var payloads = Payloads.new()
  handle = payloads.add("a row of a table")
  expect payloads.add("a row of a table") == handle
}

test "payloads with the same ends read back as they were" (middles: List<List<u8>>) {
  var payloads = Payloads.new()
  all = middles.map(middle => concat(["the head", middle.first_items(2), "the tail"]))
  handles = all.map(bytes => payloads.add(bytes))
  for i, bytes in all { payloads.expect_bytes(handles[i], bytes) }
}

test "many zeros at the end are dropped and restored" {
  zeros = each(0, 519, 520, 521, 599, 600, 601)
  var payloads = Payloads.new()
  bytes = List.filled(601 - zeros, u8(7)) + List.filled(zeros, u8(0))
  (handle, _) = (payloads.add(bytes), payloads.add("what follows it"))
  payloads.expect_bytes(handle, bytes)
  expect (kept_size(handle, 601) < 100) == (zeros >= 520)
}
