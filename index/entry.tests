const whole_region = Extent { first: 0, last: 255 }

fn sample(step: Int, writer: u64, first: Offset, bytes: [u8]) -> Entry {
  extent = Extent { first, last: first + bytes.size - 1 }
  Entry { stamp: Stamp { step, order: 0 }, writer, extent, lead: 0, trail: 0, bytes }
}

fn packed(entries: [Entry]) -> List<u8> {
  var packer = Packer.new(), chunk = List<u8>()
  for entry in entries { packer.pack(entry, edit chunk) }
  chunk
}

fn expect_round_trip(entries: [Entry]) {
  chunk = packed(entries)
  unpacked = Unpacker.new(chunk, whole_region).list()
  expect unpacked.size == entries.size
  for i, entry in unpacked {
    bytes = List.filled_by(entry.extent.size(), k => entry.byte_at(entry.extent.first + k))
    expect Entry { ..entry, bytes } == entries[i]
  }
}

test "the format, worked by hand" {
  chunk = packed([sample(0x102, 0x4010, 8, [7, 0, 0, 0]), sample(0x105, 0x4014, 3, [0])])
  expect chunk[..9] == [8, 11, 1, 0b0_010_010_0, 0x02, 0x01, 0x10, 0x40, 7]
  expect chunk[9..] == [3, 3, 0, 0b0_001_001_0, 3, 4]
}

test "differences of every size survive packing" {
  for bit in 0..64 {
    for number in [u64(1) << bit, u64.max_value() >> bit] {
      expect_round_trip([
        sample(Int(number / 2), number, 0, [1]),
        sample(Int.max_value(), 0, 9, [2]),
      ])
    }
  }
}

test "any number of zeros at the end is dropped and restored" {
  size = each(1, 7, 8, 9, 23, 256)
  for kept in 0..=size {
    bytes = List.filled_by(size, i => u8(i == kept - 1))
    expect packed([sample(0, 0, 0, bytes)]).size == 4 + kept
    expect_round_trip([sample(0, 0, 0, bytes)])
  }
}

test "the extras survive packing" (order: Size, lead: Size, trail: Size, bytes: [u8; 3]) {
  entry = Entry { ..sample(5, 6, 0, bytes), stamp: Stamp { step: 5, order }, lead, trail }
  expect_round_trip([entry, sample(6, 7, 253, bytes)])
}

test "entries outside the wanted bytes are passed over" {
  chunk = packed([sample(1, 9, 0, [1, 2]), sample(2, 8, 1, [3, 4]), sample(3, 7, 3, [5])])
  found = Unpacker.new(chunk, Extent { first: 2, last: 2 }).list()
  expect found == [sample(2, 8, 1, [3, 4])]
}
