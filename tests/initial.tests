// Gives initial contents after a run has begun, and checks the answers and the parts that follow.
import writehistory { BadPart, History, PastEnd, Period, Segment, Write }

const top = u64.max_value()
const first_write = Write { step: 10, order: 0, writer: 0x400, address: 0x1001, size: 2 }
const second_write = Write { step: 20, order: 0, writer: 0x440, address: 0x1001, size: 2 }

// A run of those two writes, over a fill of 0xee.
fn word_written_twice(initial: [Segment] = []) -> History {
  var history = History.new(initial, fill: 0xee)
  history.record(10, 0x400, 0x1001, [1, 2])
  history.record(20, 0x440, 0x1001, [0x0b, 0x0c])
  history
}

test "initial contents count at every moment, under the stores" {
  var history = word_written_twice()
  expect history.read(0x1000, 5, :start) == [0xee; 5]
  history.set_initial(0x1000, [0x0a, 0x0b, 0x0c, 0x0d])
  expect history.read(0x1000, 5, :start) == [0x0a, 0x0b, 0x0c, 0x0d, 0xee]
  expect history.read(0x1000, 5, :after_step(10)) == [0x0a, 1, 2, 0x0d, 0xee]
  expect history.read(0x1000, 5, :end) == [0x0a, 0x0b, 0x0c, 0x0d, 0xee]
  expect history.origins(0x1000, 5, :end)
    == [:initial, :written(second_write), :written(second_write), :initial, :initial]
}

test "giving them isn't a store" {
  var history = word_written_twice()
  history.set_initial(0x1000, [0x0a, 0x0b, 0x0c, 0x0d])
  expect history.store_count == 2 and history.last_step == 20
  expect history.writes(0x1000, 1) == []
  history.record(20, 1, 0x1000, [5])
  expect history.writes(0x1000, 1)
    == [Write { step: 20, order: 1, writer: 1, address: 0x1000, size: 1 }]
}

test "periods follow them" {
  var history = word_written_twice()
  value: List<u8> = [0x0a, 0x0b, 0x0c, 0x0d]
  expect history.periods_holding(0x1000, value) == []
  history.set_initial(0x1000, value)
  expect history.periods_holding(0x1000, value) == [
    Period { began_by: none, ended_by: first_write },
    Period { began_by: second_write, ended_by: none },
  ]
}

test "the later bytes count, even if they're the fill" {
  var history = History.new([Segment { address: 0xffe, bytes: [1, 2, 3, 4] }], fill: 0xee)
  history.set_initial(0xfff, [9, 9])
  history.set_initial(0x1000, [0xee])
  expect history.read(0xffd, 6, :end) == [0xee, 1, 9, 0xee, 4, 0xee]
  expect history.origins(0xffd, 6, :end).all(origin => origin is :initial)
  expect history.store_count == 0
}

test "they may reach the last address, but not pass it" {
  var history = word_written_twice()
  expect history.set_initial(top, [1, 2]) fails PastEnd { address, size: 2 } and address == top
  expect history.read(top, 1, :end) == [0xee]
  history.set_initial(top, [])
  expect history.read(top, 1, :end) == [0xee]
  history.set_initial(top, [1])
  expect history.read(top, 1, :start) == [1] and history.read(top, 1, :end) == [1]
}

test "the next part has them, even with no new store, and so does a save" {
  var history = word_written_twice()
  first = history.take_part()
  if each(false, true) { history = History.load(first) }
  history.set_initial(0xfff, [7, 8, 9])
  history.set_initial(top, [1])
  save = history.save()
  second = history.take_part()
  expect history.take_part() == []

  loaded = History.load(each(first + second, save))
  expect loaded.read(0xffe, 5, :start) == [0xee, 7, 8, 9, 0xee]
  expect loaded.read(0xffe, 5, :end) == [0xee, 7, 8, 0x0b, 0x0c]
  expect loaded.read(top, 1, :end) == [1]
  expect loaded.store_count == 2 and loaded.last_step == 20
  expect History.load(first).read(0xfff, 1, :start) == [0xee]
}

test "a part can put the fill back" {
  var history = word_written_twice([Segment { address: 8, bytes: [1] }])
  first = history.take_part()
  history.set_initial(8, [0xee])
  expect History.load(first + history.take_part()).read(8, 1, :start) == [0xee]
}

test "what leaves them as they were is nothing new for a part" {
  var history = word_written_twice([Segment { address: 8, bytes: [1] }])
  _ = history.take_part()
  match each(0..5) {
    0 => history.set_initial(8, [])
    1 => { expect history.set_initial(top, [1, 2]) fails PastEnd { .. } }
    2 => history.set_initial(8, [1])
    3 => history.set_initial(9000, [0xee])
    else => for byte in [u8(2), 1] { history.set_initial(8, [byte]) }
  }

  expect history.take_part() == []
}

// Returns three parts of a run. The second only gives a byte, and the third only stores one.
fn parts_giving(byte: u8) -> (List<u8>, List<u8>, List<u8>) {
  var history = word_written_twice([Segment { address: 8, bytes: [1] }])
  first = history.take_part()
  history.set_initial(8, [byte])
  second = history.take_part()
  history.record(30, 1, 9, [5])
  (first, second, history.take_part())
}

test "a part that gives them can't be left out, repeated, moved or swapped for another run's" {
  (p1, p2, p3) = parts_giving(2)
  (good, rest) =
    each((p1, p3), (p1, p3 + p2), (p1 + p2, p2), (p1 + parts_giving(3).1, p3), (List<u8>(), p2))
  expect History.load(good + rest) fails BadPart { good_bytes } and good_bytes == good.size
}

test "runs haven't differed if they only gave their initial contents at different times" {
  byte = each(u8(2), 0xee)
  save = word_written_twice([Segment { address: 8, bytes: [byte] }]).save()
  expect History.load(save + parts_giving(byte).2).read(8, 2, :end) == [byte, 5]
}

test "parts that end with the initial contents as they began can be left out or repeated" {
  var history = History.new()
  p0 = history.take_part()
  history.set_initial(100, [1])
  p1 = history.take_part()
  history.set_initial(100, [0])
  p2 = history.take_part()
  history.record(1, 1, 101, [5])
  p3 = history.take_part()

  skipping = History.load(p0 + p3)
  expect skipping.store_count == 1 and skipping.read(100, 2, :end) == [0, 5]
  repeating = History.load(p0 + p1 + p2 + p1)
  expect repeating.store_count == 0 and repeating.read(100, 2, :end) == [1, 0]
  expect History.load(p0 + p1 + p3) fails BadPart { good_bytes } and good_bytes == p0.size + p1.size
}
