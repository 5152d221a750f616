// Saves histories, whole and in parts, and loads them again from good bytes and bad ones.
import writehistory { BadPart, History, OutOfOrder, Segment, Write }

// An account has an eight-byte name at 0x10, and then its balance, which starts as 7.
fn account() -> History {
  History.new([Segment { address: 0x18, bytes: [7, 0, 0, 0] }], fill: 0xee)
}

// Its balance is set to 1000 twice, and then a name that's too long overwrites the lowest byte.
fn overrun_account() -> History {
  var history = account()
  history.record_word(10, 0x400, 0x18, 4, 1000)
  history.record_word(20, 0x440, 0x18, 4, 1000)
  history.record(25, 0x480, 0x10, "Margaret\0")
  history
}

test "a save loads with its stores, its initial contents and its fill" {
  history = History.load(overrun_account().save())
  expect history.store_count == 3 and history.last_step == 25
  expect history.read_word(0x18, 4, :start) == 7
  expect history.read_word(0x18, 4, :after_step(20)) == 1000
  expect history.read_word(0x18, 4, :end) == 768
  expect history.writes(0x18, 4).map(write => write.step) == [10, 20, 25]
  periods = history.periods_holding_word(0x18, 4, 1000)
  expect periods.map(period => (period.began_by?.step, period.ended_by?.step)) == [(10, 25)]
  expect history.read(0x0f, 1, :end) == [0xee] and history.origins(0x0f, 1, :end) == [:initial]
}

test "a write that was found before saving names the same moment" {
  culprit = try overrun_account().previous_write(0x18, 4, :end)
  history = History.load(overrun_account().save())
  expect history.read_word(0x18, 4, :before(culprit)) == 1000
  expect history.read_word(0x18, 4, :after(culprit)) == 768
}

test "a last store of no bytes is saved, and recording goes on within its step" {
  var saved = overrun_account()
  saved.record(30, 1, 0x18, [])
  var history = History.load(saved.save())
  expect history.store_count == 4 and history.last_step == 30
  expect history.record(29, 1, 0x18, [1]) fails OutOfOrder { step: 29, last_step: 30 }
  history.record(30, 1, 0x18, [1])
  expect history.previous_write(0x18, 1, :end)
    == Write { step: 30, order: 1, writer: 1, address: 0x18, size: 1 }
}

test "the first and last addresses, steps and writers are saved" {
  top = u64.max_value()
  var saved = History.new([Segment { address: top, bytes: [5] }])
  saved.record(0, top, 0, [0])
  saved.record(Int.max_value(), 1 << 63, top - 1, [1])
  saved.record(Int.max_value(), 0, top, [])
  history = History.load(saved.save())
  expect history.store_count == 3 and history.last_step == Int.max_value()
  expect history.writes(0, 1) == saved.writes(0, 1)
  expect history.writes(top - 1, 2) == saved.writes(top - 1, 2)
  expect history.read(top - 2, 3, :end) == [0, 1, 5]
}

test "a save that's cut short or has a changed byte has no good bytes" {
  flipped = each(u8(1), 0x80, 0xff)
  save = overrun_account().save()
  for at in 0..save.size {
    var changed = copy save
    changed[at] ^= flipped
    for bytes in [save[..at], changed[..]] {
      expect History.load(bytes) fails BadPart { good_bytes: 0 }
      expect History.recover(bytes) fails BadPart { good_bytes: 0 }
    }
  }
}

test "a stray byte after a save is a bad part" {
  save = overrun_account().save()
  expect History.load(save + [0]) fails BadPart { good_bytes } and good_bytes == save.size
  (history, good_bytes) = History.recover(save + [0])
  expect good_bytes == save.size and history.store_count == 3 and history.save() == save
}

test "a first part has the initial contents, and a part with nothing new is no bytes" {
  var saved = account()
  var history = History.load(saved.take_part())
  expect history.store_count == 0 and history.last_step == 0
  expect history.read(0x17, 2, :end) == [0xee, 7]
  expect history.origins(0x17, 2, :end) == [:initial, :initial]
  expect saved.take_part() == [] and history.take_part() == []
}

// A run's parts, with one store in each, and a save that was made just before the second.
data ThreeParts { p1: List<u8>, save: List<u8>, p2: List<u8>, p3: List<u8> }

fn three_parts(first_writer: u64 = 1) -> ThreeParts {
  var history = History.new()
  history.record(5, first_writer, 0xffc, [1, 2, 3, 4, 5, 6, 7, 8])
  p1 = history.take_part()
  history.record(5, 2, 0xfff, [0xff, 0xff])
  save = history.save()
  p2 = history.take_part()
  history.record(6, 3, u64.max_value(), [9])
  ThreeParts { p1, save, p2, p3: history.take_part() }
}

test "parts load when they're joined in order, and a save counts as a first part" {
  ThreeParts { p1, save, p2, p3 } = three_parts()
  history = History.load(each(p1 + p2, save) + p3)
  expect history.store_count == 3
  expect history.read(0xffc, 8, :end) == [1, 2, 3, 0xff, 0xff, 6, 7, 8]
  expect history.read(u64.max_value(), 1, :end) == [9]
  expect history.writes(0x1000, 1) == [
    Write { step: 5, order: 0, writer: 1, address: 0xffc, size: 8 },
    Write { step: 5, order: 1, writer: 2, address: 0xfff, size: 2 },
  ]

  expect History.load(p1).store_count == 1 and History.load(save).store_count == 2
}

test "a recovered history's next part continues the good bytes" {
  ThreeParts { p1, p2, .. } = three_parts()
  torn = p1 + p2[..p2.size - 1]
  expect History.load(torn) fails BadPart { good_bytes } and good_bytes == p1.size
  var (history, good_bytes) = History.recover(torn)
  expect good_bytes == p1.size and history.store_count == 1
  expect history.read(0xfff, 1, :end) == [4]

  history.record(5, 4, 0xffc, [0xaa])
  loaded = History.load(p1 + history.take_part())
  expect loaded.store_count == 2
  expect loaded.previous_write(0xffc, 1, :end)
    == Write { step: 5, order: 1, writer: 4, address: 0xffc, size: 1 }
}

fn expect_bad_after(good: [u8], rest: [u8]) {
  expect History.load(good + rest) fails BadPart { good_bytes } and good_bytes == good.size
  if good.is_empty() {
    expect History.recover(rest) fails BadPart { good_bytes: 0 }
  } else {
    (history, good_bytes) = History.recover(good + rest)
    expect good_bytes == good.size and history.save() == History.load(good).save()
  }
}

test "a part is bad if one was left out, repeated or moved, or it's from another run" {
  ThreeParts { p1, save, p2, p3 } = three_parts()
  expect_bad_after([], p2)
  expect_bad_after(p1, p3)
  expect_bad_after(p1, p3 + p2)
  expect_bad_after(p1, p1)
  expect_bad_after(p1, save)
  expect_bad_after(save, p2)
  expect_bad_after(p1 + p2, p2)
  expect_bad_after(p1, three_parts(first_writer: 9).p2)
  expect_bad_after(p1 + p2, three_parts(first_writer: 9).p3)
}

// Each number makes one difference in the first part. The second has the same store in all of them.
fn parts_that_differ(difference: Int) -> (List<u8>, List<u8>) {
  d = List.filled_by(13, i => u8(i == difference))
  var history = History.new([Segment { address: 8 + d[1], bytes: [9 + d[2]] }], fill: d[3])
  history.record(1 + d[4], 2 + d[5], 3 + d[6], List.filled(9 + d[7], u8(0)) + [d[8]])
  history.record(3 + d[9], 4 + d[10], 5 + d[11], [])
  if d[12] == 1 { history.record(5, 0, 0, []) }
  history.record(6, 7, 8, [9])
  first = history.take_part()
  history.record(7, 8, 9, [10])
  (first, history.take_part())
}

test "any difference between two runs keeps their parts apart" {
  (one, other) = (each(0..13), each(0..13))
  (first, second) = (parts_that_differ(one).0, parts_that_differ(other).1)
  if one == other {
    expect History.load(first + second).last_step == 7
  } else {
    expect_bad_after(first, second)
  }
}

test "runs haven't differed if only their segments' bounds did" {
  var one = History.new([Segment { address: 255, bytes: [1, 2] }])
  var other = History.new([
    Segment { address: 256, bytes: [2] + List.filled(1000, u8(0)) },
    Segment { address: 255, bytes: [1] },
  ])

  _ = other.take_part()
  other.record(1, 2, 3, [4])
  expect History.load(one.take_part() + other.take_part()).store_count == 1
}

test "a copy takes its own parts, and a refused store makes none" {
  var history = overrun_account()
  first = history.take_part()
  expect history.record(24, 1, 2, [3]) fails OutOfOrder { .. }
  expect history.take_part() == []

  history.record(25, 1, 2, [])
  var twin = copy history
  second = history.take_part()
  expect twin.take_part() == second and History.load(first + second).store_count == 4
}

test "a copy that goes another way has parts that don't mix with its original's" {
  var history = History.new()
  history.record(1, 1, 8, [1])
  first = history.take_part()
  var twin = copy history
  history.record(2, 1, 8, [2])
  twin.record(2, 1, 8, [3])
  (second, twins_second) = (history.take_part(), twin.take_part())

  expect History.load(first + second).read(8, 1, :end) == [2]
  expect History.load(first + twins_second).read(8, 1, :end) == [3]
  expect_bad_after(first + second, twins_second)
  expect History.recover(first + second + twins_second).0.read(8, 1, :end) == [2]
}

expect "{BadPart { good_bytes: 70 }}" == "a saved history has no good part at byte 70"
