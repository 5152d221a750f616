// Bytes that version 2 of the format wrote have to load in every later version. Never write the
// sample again. If the format changes, add another beside it.
import writehistory { History, Segment }

// A first part with the fill 0xee and 07 at 0x18. The second gives "Margaret" at 0xffc, and stores
// 01 02 at 0xfff at step 10. The third puts the fill back at 0x18, and gives 05 at the last
// address.
const sample: [u8] = embed "version_2.history"

const top = u64.max_value()

test "the sample loads" {
  history = History.load(sample)
  expect history.store_count == 1 and history.last_step == 10
  expect history.read(0xffc, 8, :start) == "Margaret"
  expect history.read(0xffe, 4, :end) == ['r', 1, 2, 'r']
  expect history.read(0x18, 1, :start) == [0xee] and history.read(top - 1, 2, :end) == [0xee, 5]
}

test "a new part of the same run continues the sample" {
  initial = [Segment { address: 0xffc, bytes: "Margaret" }, Segment { address: top, bytes: [5] }]
  var history = History.new(initial, fill: 0xee)
  history.record(10, 0x400, 0xfff, [1, 2])
  _ = history.take_part()
  history.set_initial(top, [6])
  expect History.load(sample + history.take_part()).read(top, 1, :start) == [6]
}
