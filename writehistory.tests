import crc

const top = u64.max_value()

// Three stores of different widths, by writers 1, 2 and 3, that overlap across a region's edge.
fn overlapping() -> History {
  var history = History.new()
  history.record_word(10, 1, 0xffc, 8, 0x1817_1615_1413_1211)
  history.record_word(20, 2, 0xfff, 2, 0x2221)
  history.record_word(30, 3, 0xffa, 4, 0x31)
  history
}

test "memory is what it was then, after overlapping writes of different widths" {
  history = overlapping()
  expect history.read_word(0xffc, 8, :before_step(10)) == 0
  expect history.read_word(0xffc, 8, :after_step(10)) == 0x1817_1615_1413_1211
  expect history.read_word(0xffc, 8, :after_step(25)) == 0x1817_1622_2113_1211
  expect history.read_word(0xffc, 8, :end) == 0x1817_1622_2113_0000
  expect history.read(0xff9, 3, :end) == [0, 0x31, 0]
}

test "bytes that weren't written have their initial contents" {
  initial = [Segment { address: 254, bytes: [1, 2, 3, 4] }, Segment { address: 257, bytes: [5] }]
  var history = History.new(initial, fill: 0xee)
  history.record(0, 1, 255, [0])
  expect history.read(253, 6, :start) == [0xee, 1, 2, 3, 5, 0xee]
  expect history.read(253, 6, :after_step(-1)) == [0xee, 1, 2, 3, 5, 0xee]
  expect history.read(253, 6, :after_step(0)) == [0xee, 1, 0, 3, 5, 0xee]
  expect history.read(9000, 1, :end) == [0xee]
}

test "the last address and the last step can be used" {
  var history = History.new()
  history.record_word(Int.max_value(), top, top - 7, 8, top)
  expect history.read(top, 1, :before_step(Int.max_value())) == [0]
  expect history.read(top, 1, :after_step(Int.max_value())) == [0xff]
  expect history.read_word(top - 7, 8, :end) == top
}

test "what's refused changes nothing" {
  var history = overlapping()
  expect history.record(29, 4, 0, [1]) fails OutOfOrder { step: 29, last_step: 30 }
  expect history.record(40, 4, top, [1, 2]) fails PastEnd { size: 2, .. }
  expect history.record_word(40, 4, 0, 1, 256) fails TooWide { value: 256, width: 1 }
  (storage, before) = (history.storage, overlapping())
  expect (history.store_count, history.last_step, history.stores_in_last_step) == (3, 30, 1)
  expect storage.chunks == before.storage.chunks and storage.payloads == before.storage.payloads
  expect history.writes(0, 1 << 56) == before.writes(0, 1 << 56) and history.writes(top, 1) == []
  expect history.read(top, 2, :end) fails PastEnd { .. }
  expect History.new([Segment { address: top, bytes: [1, 2] }]) fails PastEnd { .. }
}

test "a failure says what was wrong" {
  expect "{PastEnd { address: top, size: 2 }}"
    == "2 bytes at 0xffffffffffffffff go past the last address"
  expect "{OutOfOrder { step: 1, last_step: 2 }}" == "a store at step 1 can't follow one at step 2"
  expect "{TooWide { value: 256, width: 1 }}" == "0x100 doesn't fit in a 1-byte word"
}

const wide = Write { step: 10, order: 0, writer: 1, address: 0xffc, size: 8 }
const narrow = Write { step: 20, order: 0, writer: 2, address: 0xfff, size: 2 }
const lower = Write { step: 30, order: 0, writer: 3, address: 0xffa, size: 4 }

test "the previous and next writes are the nearest that touched the range" {
  history = overlapping()
  expect history.previous_write(0x1000, 1, :end) == narrow
  expect history.previous_write(0x1000, 1, :before_step(20)) == wide
  expect history.previous_write(0x1000, 1, :before(wide)) is none
  expect history.next_write(0xffc, 1, :after(wide)) == lower
  expect history.next_write(0xffc, 8, :after(wide)) == narrow
  expect history.next_write(0x1004, 8, :start) is none
  expect history.writes(0xffc, 8) == [wide, narrow, lower]
  expect history.writes(0xffc, 8, :after_step(10), :before_step(30)) == [narrow]
}

test "each byte has its own origin" {
  expect overlapping().origins(0x1000, 5, :end)
    == [:written(narrow), :written(wide), :written(wide), :written(wide), :initial]
}

test "a store that left the value unchanged is a write" {
  var history = History.new([Segment { address: 8, bytes: [7] }])
  history.record(1, 41, 8, [7, 0])
  history.record(2, 42, 8, [7, 0])
  expect history.writes(8, 1).map(write => write.writer) == [41, 42]
  expect history.previous_write(9, 1, :end)?.writer == 42
  expect history.origins(8, 3, :after_step(1)).map(origin => origin is :initial)
    == [false, false, true]
}

test "the stores of one step can be told apart" {
  var history = History.new()
  for value in 1..=100 { history.record(5, 0, 8, [u8(value)]) }

  var at = When.end
  for value in reverse 1..=100 {
    write = try history.previous_write(8, 1, at)
    expect history.read(8, 1, :after(write)) == [u8(value)]
    at = :before(write)
  }

  expect history.previous_write(8, 1, at) is none
}

test "a store of many regions is one write" {
  var history = History.new()
  page = List.filled_by(4096, i => u8(i % 251))
  history.record(1, 2, 100, page)
  whole = Write { step: 1, order: 0, writer: 2, address: 100, size: 4096 }
  expect history.read(100, 4096, :end) == page
  expect history.writes(0, 9000) == [whole] and history.writes(2000, 600) == [whole]
  expect history.writes(4100, 5000) == [whole]
}

test "an empty store touches nothing, and an empty range finds nothing" {
  var history = overlapping()
  history.record(40, 4, 0xffd, [])
  expect history.previous_write(0xffc, 8, :end) == lower
  expect history.previous_write(0xffd, 0, :end) is none and history.read(0xffd, 0, :end) == []
}

test "a huge range is searched without visiting its empty regions" {
  var history = overlapping()
  history.record(40, 4, 1 << 60, [1])
  expect history.writes(0, 1 << 56) == [wide, narrow, lower]
  expect history.previous_write(0x1000, 1 << 56, :end) == narrow
}

fn steps_of(periods: [Period]) -> List<(Int?, Int?)> {
  periods.map(period => (period.began_by?.step, period.ended_by?.step))
}

test "a word's periods follow partial writes, and outlast rewrites of the same value" {
  address = each(u64(8), 4095)
  var history = History.new([Segment { address, bytes: [1, 2] }])
  history.record(0, 0, address, [9])
  history.record(2, 0, address + 1, [9])
  history.record(3, 0, address, [1])
  history.record(4, 0, address + 1, [2])
  history.record(5, 0, address, [1, 2])
  history.record(6, 0, address - 1, [0, 0, 0, 0])
  history.record(7, 0, address, [1, 2])

  expect steps_of(history.periods_holding_word(address, 2, 0x201)) == [(none, 0), (4, 6), (7, none)]
  expect history.periods_holding_word(address, 2, 0x102) == []
  expect steps_of(history.periods_holding(address, [1, 2], :after_step(4), :after_step(5)))
    == [(none, none)]
  expect history.periods_holding(address, [1, 2], :after_step(5), :after_step(4)) == []
  expect history.periods_holding_word(address, 1, 0x201) fails TooWide { .. }
}

test "a store across a region's edge is never seen half done" {
  var history = History.new()
  history.record(1, 0, 4095, [1, 1])
  history.record(2, 0, 4095, [0, 0])
  expect history.periods_holding(4095, [1, 0]) == [] and history.periods_holding(4095, [0, 1]) == []
}

test "a value of many regions is held only while all of them have their shares" {
  var history = History.new()
  history.record(1, 0, 0, [1])
  history.record(2, 0, 20_000, [1])
  history.record(3, 0, 0, [0])
  history.record(4, 0, 20_000, [0])
  history.record(5, 0, 8191, [1, 0])
  history.record(6, 0, 8191, [0, 1])  // This mends one region just as it spoils the next.
  history.record(7, 0, 8192, [0])
  history.record(8, 0, 12_287, [1, 1])
  history.record(9, 0, 12_287, [0, 0])

  zeros = List.filled(20_001, u8(0))
  expect steps_of(history.periods_holding(0, zeros)) == [(none, 1), (4, 5), (7, 8), (9, none)]
  expect steps_of(history.periods_holding(0, zeros, :after_step(4), :after_step(7)))
    == [(none, 5), (7, none)]
  expect steps_of(history.periods_holding(0, [])) == [(none, none)]
}

test "a value that lasted for only part of a step has a period" {
  var history = History.new()
  history.record(5, 0, 8, [1])
  history.record(5, 0, 8, [0])
  expect steps_of(history.periods_holding(8, [1])) == [(5, 5)]
}

test "the end of a step is before the start of the next" {
  history = overlapping()
  expect history.periods_holding(8, [0], :after_step(5), :before_step(6)).size == 1
  expect history.periods_holding(8, [0], :before_step(6), :after_step(5)) == []
}

test "the end is later than the end of the last possible step" {
  var history = History.new()
  history.record(10, 0, 8, [7])
  last = When.after_step(Int.max_value())
  expect history.periods_holding(8, [7], :end, last) == []
  expect steps_of(history.periods_holding(8, [7], last, :end)) == [(none, none)]
  expect steps_of(history.periods_holding(8, [7], :end, :end)) == [(none, none)]
}

test "the start is at the same time as the start of the first possible step" {
  (history, first) = (History.new(), When.before_step(Int.min_value()))
  expect steps_of(history.periods_holding(8, [0], :start, first)) == [(none, none)]
  expect steps_of(history.periods_holding(8, [0], first, :start)) == [(none, none)]
  expect history.periods_holding(8, [0], :before_step(Int.min_value() + 1), :start) == []
}

test "the end of a step is later than its last write, even for the value of no bytes" {
  var history = History.new()
  history.record(10, 1, 8, [7])
  write = try history.previous_write(8, 1, :end)
  expect steps_of(history.periods_holding(8, [], :after(write), :after_step(10))) == [(none, none)]
  expect history.periods_holding(8, [], :after_step(10), :after(write)) == []
}

test "a value's second region can end the last of its first region's many periods" {
  var history = History.new()
  for step in 1..=20 { history.record(step, 1, 4095, [u8(step % 2)]) }
  history.record(21, 1, 4096, [1])

  periods = steps_of(history.periods_holding(4095, [0, 0]))
  expect periods.size == 11 and periods[0] == (none, 1)
  for i in 1..11 { expect periods[i] == (2 * i, 2 * i + 1) }
}

// Returns the parts of a short run that has every kind of item and block.
fn varied_parts() -> List<List<u8>> {
  var history = History.new([Segment { address: 8, bytes: [7] }], fill: 0), parts = List<List<u8>>()
  for step in [3, 1 << 62] {
    history.record(step, 1, 0xffc, "across an edge")
    history.record(step, 2, 0, [])
    history.record(step + 1, 3, top - 13, "across an edge")
    parts.push(history.take_part())
  }

  parts
}

// No accident is likely to do this, so these are the only tests that reach the checks of a body.
fn with_right_checksum(take part: List<u8>) -> List<u8> {
  part.store_le64(part.size - 8, crc.crc64(0, part[..part.size - 8]))
  part
}

test "a damaged body with the right checksum is loaded whole or not at all" {
  (parts, damaged) = (varied_parts(), each(0, 1))
  (before, size) = (parts[..damaged].join([]), parts[damaged].size)
  for at in frame.header_size..size - 8 {
    for byte in [u8(0), 1, 2, 3, 29, 0x7f, 0x80, 0xff] {
      var part = copy parts[damaged]
      part[at] = byte
      (history, good_bytes) = History.recover(before + with_right_checksum(part)) catch e {
        expect damaged == 0 and e.good_bytes == 0
        continue
      }

      if good_bytes == before.size + size { continue }
      expect good_bytes == before.size and history.save() == History.load(before).save()
    }
  }
}

test "a part that no history could have written is bad, with all of its stores" {
  var history = overlapping(), writer = body.Writer.new()
  first = history.take_part()
  match each(0..6) {
    0 => writer.put_store(body.Head { step: 29, writer: 0, address: 0 }, [1])
    1 => writer.put_empty_stores(29, 1)
    2 => writer.put_empty_stores(30, 0)
    3 => writer.put_empty_stores(30, Size.largest())
    4 => writer.put_empty_stores(30, Size.largest() - 3)
    else => {
      writer.put_store(body.Head { step: 30, writer: 0, address: 0 }, [1])
      writer.put_store(body.Head { step: 30, writer: 0, address: top }, [1, 2])
    }
  }

  writer.put_store(body.Head { step: 31, writer: 0, address: 0 }, [1])
  reaches = try history.mark?.reaches
  (recovered, good_bytes) = History.recover(first + writer.finish(reaches, reaches))
  expect good_bytes == first.size and recovered.save() == first
}

test "a later part's segments are loaded, unless anything in it is malformed" {
  var history = overlapping(), writer = body.Writer.new()
  first = history.take_part()
  (address, step) = each((top - 1, 30), (top, 30), (top - 1, 29))
  writer.put_later_start(2)
  writer.put_segment(0xffc, [7])
  writer.put_segment(address, [1, 2])
  writer.put_store(body.Head { step, writer: 0, address: 0 }, [1])
  reaches = try history.mark?.reaches
  (recovered, good_bytes) = History.recover(first + writer.finish(reaches, reaches))
  if address == top or step == 29 {
    expect good_bytes == first.size and recovered.save() == first
  } else {
    expect recovered.read(0xffc, 1, :start) == [7] and recovered.read(address, 2, :end) == [1, 2]
    expect recovered.store_count == 4
  }
}

test "a step of billions of stores is saved in a few bytes" {
  var history = History.new()
  history.count_empty_stores(5, 1 << 40)
  history.record(5, 1, 8, [1])
  save = history.save()
  expect save.size < 100
  expect History.load(save).writes(8, 1).map(write => write.order) == [1 << 40]
}
