import random
import ./span { region_size }

fn sample(step: Int, writer: u64, value: u64, first: Int, size: Int, tag: u32 = 0) -> Entry {
  Entry { step, writer, value, shape: Shape.new(Extent { first, last: first + size - 1 }, tag) }
}

// Checks a chunk's entries, and its searches for an extent, both before and after packing.
fn expect_round_trip(entries: [Entry], wanted: Extent = Extent { first: 0, last: 0 }) {
  var arena = Arena.new()
  header = pack(entries, edit arena)
  for chunk in [Chunk.unpacked(entries), Chunk.packed(header, entries.size, arena)] {
    expect List.filled_by(chunk.size, i => chunk.entry(i)) == entries
    for start in 0..entries.size by batch_size {
      extents = entries[start..start + batch_size].map(entry => entry.shape.extent())
      expect chunk.batch(start).overlapping(wanted)
        == masks.bitmask_x32(k => extents[k].overlaps(wanted))
      expect chunk.batch(start).matching(wanted) == masks.bitmask_x32(k => extents[k] == wanted)
    }
  }
}

test "the format, worked by hand" {
  var arena = Arena.new()
  entries = List.filled_by(32, i => sample(1000 + 3 * i, 0x4010, u64(0x500 + i), 8 * i, 8))
  bytes = copy arena.at(pack(entries, edit arena).position)
  expect bytes[..32] == List.filled_by(32, i => u8(i))
  expect bytes[32..64] == List.filled_by(32, i => u8(3 * i))
  expect bytes[64..96] == List.filled_by(32, i => u8(i))
  expect bytes.size == 96 + slack
}

test "differences of every size survive packing" {
  for bit in 0..64 {
    for number in [u64(1) << bit, u64.max_value() >> bit] {
      odd = sample(Int.max_value() - Int(number / 2), number, ~number, 0, 1, u32.wrap(number))
      expect_round_trip([odd] + List.filled(31, sample(Int.max_value(), 0, u64.max_value(), 9, 1)))
    }
  }
}

test "extents of any alignment and spread survive packing, and are found" (seed: u32) {
  var rng = random.new(seed)
  (stride, places) = (1 << rng.below(10), 1 << rng.below(13))
  (start, size, sizes) = (rng.below(region_size), 1 + rng.below(600), 1 << rng.below(13))
  entries = List.filled_by(2 * batch_size, i => {
    first = (start + stride * rng.below(places)) % region_size
    sample(i, 0, 0, first, min(size + rng.below(sizes), region_size - first))
  })

  expect_round_trip(entries, entries[rng.below(entries.size)].shape.extent())
}
