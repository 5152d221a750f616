test "the same bytes are kept once" {
  var payloads = Payloads.new()
  position = payloads.add("a row of a table")
  expect payloads.add("a row of a table") == position
}

test "payloads with the same ends read back as they were" (middles: List<List<u8>>) {
  var payloads = Payloads.new()
  all = middles.map(middle => concat(["the head", middle.first_items(2), "the tail"]))
  positions = all.map(bytes => payloads.add(bytes))
  for i, bytes in all { expect payloads.at(positions[i]).starts_with(bytes) }
}
