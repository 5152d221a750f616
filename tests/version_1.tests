// Bytes that version 1 of the format wrote have to load in every later version. Never write the
// sample again. If the format changes, add another beside it.
import writehistory { History, Segment }

// The three parts of `sample_run`, which have every kind of item and block.
const sample: [u8] = embed "version_1.history"
const first_part_size = 634

const top = u64.max_value()

// Returns the history, and passes it to `end_part` where each of the sample's parts ends.
fn sample_run(end_part: fn(edit History)) -> History {
  initial = [Segment { address: 0x18, bytes: [7, 0, 0, 0] }, Segment { address: top, bytes: [5] }]
  var history = History.new(initial, fill: 0xee)
  history.record_word(10, 0x400, 0x18, 4, 1000)
  history.record(12, 0x410, 0x18, [])
  history.record(25, 0x480, 0x10, "Margaret Hamilton\0")
  history.record(25, 0x490, 0xff8, "Margaret Hamilton\0")
  end_part(edit history)

  history.record(25, 1, 0, [])
  history.record(25, top, 0x1ffe, List.filled(4094, u8(0)) + [1, 2, 3, 4, 0, 0])
  end_part(edit history)

  history.record(1 << 40, 2, top - 1, [9])
  history.record(Int.max_value(), 3, 0, [])
  end_part(edit history)
  history
}

fn expect_same(loaded: History, history: History) {
  expect loaded.store_count == history.store_count and loaded.last_step == history.last_step
  for (address, size) in [(u64(0), 0x4000), (top - 299, 300)] {
    writes = history.writes(address, size)
    expect loaded.writes(address, size) == writes
    expect loaded.read(address, size, :start) == history.read(address, size, :start)
    for write in writes {
      expect loaded.read(address, size, :after(write)) == history.read(address, size, :after(write))
    }
  }
}

test "the sample loads" {
  loaded = History.load(sample)
  expect loaded.store_count == 8
  expect_same(loaded, sample_run((edit _) => {}))
}

test "a new part continues the sample" {
  var loaded = History.load(sample), history = sample_run((edit _) => {})
  loaded.record(Int.max_value(), 4, 0x18, [6])
  history.record(Int.max_value(), 4, 0x18, [6])
  expect_same(History.load(sample + loaded.take_part()), history)
}

test "the sample's later parts follow a new save of its first" {
  save = History.load(sample[..first_part_size]).save()
  expect_same(History.load(save + sample[first_part_size..]), sample_run((edit _) => {}))
}
