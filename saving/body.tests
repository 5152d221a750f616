fn body_of(take writer: Writer) -> List<u8> {
  part = writer.finish(fingerprint.nothing, fingerprint.nothing)
  frame.open(part, fingerprint.nothing)?.body else panic("the part was just sealed")
}

test "the format, worked by hand" {
  var writer = Writer.new()
  writer.put_start(0xee, 1)
  writer.put_segment(0x18, [7, 0, 0, 0])
  writer.put_store(Head { step: 10, writer: 64, address: 3 }, "Margaret!\0")
  writer.put_empty_stores(10, 300)
  writer.put_store(Head { step: 11, writer: 63, address: u64.max_value() - 8 }, "Margaret!")
  expect body_of(writer) == concat([
    [0xee, 1, 0x18, 4, 2, 7],
    [10, 10, 0x80, 1, 6, 18],
    "Margaret!",
    [0, 0, 0xac, 2],
    [1, 9, 1, 23, 19, 17],
  ])
}

test "a later part with segments, worked by hand" {
  var writer = Writer.new()
  writer.put_later_start(1)
  writer.put_segment(0x100, [7, 0, 0, 0])
  writer.put_store(Head { step: 10, writer: 1, address: 3 }, [9])
  bytes = writer.finish(fingerprint.nothing, fingerprint.nothing)
  part = try frame.open(bytes, fingerprint.nothing)
  expect bytes.starts_with(concat(["WHP", [2]]))
  expect part.body == concat([[1], [0x80, 2, 4, 2, 7], [10, 1, 2, 6, 2, 9]])
}

// There are few patterns, so that blocks are often repeated.
data Drawn { advance: u32, writer: u64, address: u64, pattern: Bool, used: u16, zeros: u16 }

fn Drawn.bytes(self) -> List<u8> {
  List.filled_by(@used % 9000, i => u8(if @pattern { i % 251 } else { 1 }))
    + List.filled(@zeros % 9000, u8(0))
}

test "what's written is read back" (all: List<Drawn>) {
  var writer = Writer.new(), expected = List<Item>(), step = 0
  for drawn in all + all {
    step += drawn.advance
    head = Head { step, writer: drawn.writer, address: drawn.address }
    if drawn.bytes().is_empty() {
      writer.put_empty_stores(step, drawn.advance)
      expected.push(:empty_stores(step, drawn.advance))
    } else {
      writer.put_store(head, drawn.bytes())
      expected.push(:store(head))
    }
  }

  body = body_of(writer)
  var reader = Reader.new(body), bytes = List<u8>()
  for i, drawn in all + all {
    expect reader.item(edit bytes) == expected[i]
    expect expected[i] is not :store(_) or bytes == drawn.bytes()
  }

  expect reader.is_at_end()
}

test "a word is written and hashed just as its bytes are" (number: u64, head: Head) {
  size = each(1..=8)
  bytes = number.le_bytes()[..size]
  var one = Writer.new(), other = Writer.new()
  one.put_word(head, size, bytes.load_le64_padded())
  other.put_store(head, bytes)
  expect body_of(one) == body_of(other)
  expect fingerprint.of_word(
    head.step,
    1,
    head.writer,
    head.address,
    size,
    bytes.load_le64_padded(),
  ) == fingerprint.of_store(head.step, 1, head.writer, head.address, bytes)
}

test "zeros and repeated pages take little room" {
  var writer = Writer.new()
  writer.put_store(no_head, List.filled(100 * block_size, u8(0)))
  writer.put_store(no_head, List.filled(100 * block_size, u8(1)))
  expect body_of(writer).size < block_size + 600
}

test "a malformed item is refused" {
  body: List<u8> = each(
    [0x80],  // A number is cut short.
    [0xff, 0xff, 0xff, 0xff, 0xff, 0xff, 0xff, 0xff, 0xff, 1, 0, 1],  // The step is too large.
    [0, 2, 0, 0, 4, 7],  // A block is cut short.
    [0, 1, 0, 0, 4, 7, 7],  // A block is longer than its store.
    [0, 1, 0, 0, 3, 5],  // A reference is to before the body.
    [0, 2, 0, 0, 5, 1],  // A reference reaches its own block.
    [0, 0xff, 0xff, 0xff, 0xff, 0xff, 0xff, 0x7f, 0, 0, 0],  // A huge store has one block.
  )

  var reader = Reader.new(body), bytes = List<u8>()
  expect reader.item(edit bytes) fails Malformed {}
}
