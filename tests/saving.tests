// Saves histories and loads them again, mostly as in the cases of the ticket that asked for it.
import writehistory { BadPart, History, OutOfOrder, Segment, Write }

fn start_of_a() -> History {
  History.new([Segment { address: 0x18, bytes: [7, 0, 0, 0] }], fill: 0xee)
}

fn run_a() -> History {
  var history = start_of_a()
  history.record_word(10, 0x400, 0x18, 4, 1000)
  history.record_word(20, 0x440, 0x18, 4, 1000)
  history.record(25, 0x480, 0x10, "Margaret\0")
  history
}

test "a save loads with its stores, its initial contents and its fill" {
  history = History.load(run_a().save())
  expect history.store_count == 3 and history.last_step == 25
  expect history.read_word(0x18, 4, :start) == 7
  expect history.read_word(0x18, 4, :after_step(20)) == 1000
  expect history.read_word(0x18, 4, :end) == 768
  expect history.writes(0x18, 4).map(write => write.step) == [10, 20, 25]
  periods = history.periods_holding_word(0x18, 4, 1000)
  expect periods.map(period => (period.began_by?.step, period.ended_by?.step)) == [(10, 25)]
  expect history.read(0x0f, 1, :end) == [0xee] and history.origins(0x0f, 1, :end) == [:initial]
}

test "a write that was found before saving names the same moment" {
  culprit = try run_a().previous_write(0x18, 4, :end)
  history = History.load(run_a().save())
  expect history.read_word(0x18, 4, :before(culprit)) == 1000
  expect history.read_word(0x18, 4, :after(culprit)) == 768
}

test "a last store of no bytes is saved, and recording goes on within its step" {
  var saved = run_a()
  saved.record(30, 1, 0x18, [])
  var history = History.load(saved.save())
  expect history.store_count == 4 and history.last_step == 30
  expect history.record(29, 1, 0x18, [1]) fails OutOfOrder { step: 29, last_step: 30 }
  history.record(30, 1, 0x18, [1])
  expect history.previous_write(0x18, 1, :end)
    == Write { step: 30, order: 1, writer: 1, address: 0x18, size: 1 }
}

test "the first and last addresses, steps and writers are saved" {
  top = u64.max_value()
  var saved = History.new([Segment { address: top, bytes: [5] }])
  saved.record(0, top, 0, [0])
  saved.record(Int.max_value(), 1 << 63, top - 1, [1])
  saved.record(Int.max_value(), 0, top, [])
  history = History.load(saved.save())
  expect history.store_count == 3 and history.last_step == Int.max_value()
  expect history.writes(0, 1) == saved.writes(0, 1)
  expect history.writes(top - 1, 2) == saved.writes(top - 1, 2)
  expect history.read(top - 2, 3, :end) == [0, 1, 5]
}

test "a save that's cut short or has a changed byte has no good bytes" {
  flipped = each(u8(1), 0x80, 0xff)
  save = run_a().save()
  for at in 0..save.size {
    var changed = copy save
    changed[at] ^= flipped
    for bytes in [save[..at], changed[..]] {
      expect History.load(bytes) fails BadPart { good_bytes: 0 }
    }
  }
}

test "a stray byte after a save is a bad part" {
  save = run_a().save()
  expect History.load(save + [0]) fails BadPart { good_bytes } and good_bytes == save.size
}

expect "{BadPart { good_bytes: 70 }}" == "a saved history has no good part at byte 70"
