// Compares every query with a plain version that goes through all of the stores. These runs are too
// long and too wide for the machine in tests/model.tests.
import random
import writehistory { History, Origin, Period, When, Write }
import ./support/checks { check }

const base: u64 = 0xffff_f000
const memory_size = 2 << 20
const fill: u8 = 1

data Range { start: Int, size: Int }

fn Range.address(self) -> u64 { base + u64(@start) }

data Store { write: Write, start: Int, bytes: List<u8> }

// Its queries take a moment as a count of stores. Memory starts as `initial`, and then the fill.
type Replay { stores: List<Store>, initial: List<u8> = [] }

fn Replay.add(edit self, step: Int, writer: u64, start: Int, take bytes: List<u8>) {
  order = if @stores.last()?.write is some(last) and last.step == step { last.order + 1 } else { 0 }
  write = Write { step, order, writer, address: base + u64(start), size: bytes.size }
  @stores.push(Store { write, start, bytes })
}

// Visits the bytes of a range that a store wrote, each with its position in the range.
fn Store.each_byte(self, range: Range, visit: fn(Int, u8)) {
  for at in max(@start, range.start)..min(@start + @bytes.size, range.start + range.size) {
    visit(at - range.start, @bytes[at - @start])
  }
}

fn Store.touches(self, range: Range) -> Bool {
  max(@start, range.start) < min(@start + @bytes.size, range.start + range.size)
}

fn Replay.read(self, range: Range, count: Int) -> List<u8> {
  var bytes = List.filled_by(range.size, at => @initial.get(range.start + at) else fill)
  for store in @stores[..count] {
    store.each_byte(range, (at, byte) => { bytes[at] = byte })
  }

  bytes
}

fn Replay.origins(self, range: Range, count: Int) -> List<Origin> {
  var origins = List.filled(range.size, Origin.initial)
  for store in @stores[..count] {
    store.each_byte(range, (at, _) => { origins[at] = :written(store.write) })
  }

  origins
}

fn Replay.periods(self, range: Range, value: [u8], since: Int, until: Int) -> List<Period> {
  var held = @read(range, since), periods = List<Period>()
  var is_holding = held == value
  if is_holding { periods.push(Period { began_by: none, ended_by: none }) }
  for store in @stores[since..until] {
    if not store.touches(range) { continue }
    store.each_byte(range, (at, byte) => { held[at] = byte })
    if (held == value) == is_holding { continue }
    is_holding = not is_holding
    if is_holding {
      periods.push(Period { began_by: store.write, ended_by: none })
    } else {
      periods[periods.size - 1].ended_by = store.write
    }
  }

  periods
}

// Returns a moment, and the count of the stores before it.
fn Replay.random_moment(self, edit rng: random.Rng) -> (When, Int) {
  count = rng.below(@stores.size)
  write = @stores[count].write
  step = write.step + rng.below(3) - 1
  match rng.below(6) {
    0 => (:start, 0)
    1 => (:end, @stores.size)
    2 => (:before(write), count)
    3 => (:after(write), count + 1)
    4 => (:before_step(step), @stores.partition_point(store => store.write.step < step))
    else => (:after_step(step), @stores.partition_point(store => store.write.step <= step))
  }
}

// Returns the earliest and the latest name for the moment after some stores.
fn Replay.names_after(self, count: Int) -> (When, When) {
  (
    if @stores.get(count - 1) is some(last) { :after(last.write) } else { :start },
    if @stores.get(count) is some(next) { :before(next.write) } else { :end },
  )
}

// Where most of a run's stores go.
type Habit = two_words | aligned_words | mixed_widths | across_edge | rows | everywhere

// How a run's steps advance.
type Pace = steady | bursts | long_steps

fn random_range(edit rng: random.Rng, habit: Habit) -> Range {
  (start, size) = match habit {
    :two_words => (4096 + 8 * rng.below(2), 8)
    :aligned_words => (5120 + 4 * rng.below(200), 4)
    :mixed_widths => (4352 + rng.below(40), 1 + rng.below(12))
    :across_edge => (4088 + rng.below(12), rng.below(9))
    :rows => (rng.below(12_000), rng.below(if rng.chance(0.002) { 10_000 } else { 120 }))
    :everywhere => (rng.below(memory_size - 20), rng.below(20))
  }

  Range { start, size }
}

fn step_change(edit rng: random.Rng, pace: Pace) -> Int {
  match pace {
    :steady => 1 + rng.below(5)
    :bursts => rng.below(if rng.chance(0.998) { 3 } else { 1 << rng.below(50) })
    :long_steps => Int(rng.chance(0.0002))
  }
}

fn add_store(
  edit history: History,
  edit plain: Replay,
  edit rng: random.Rng,
  step: Int,
  at: Range,
) {
  // Mostly zeros, so that words often return to an old value.
  used = if rng.chance(0.5) { at.size } else { rng.below(at.size + 1) }
  bytes =
    List.filled_by(at.size, i => u8(if i < used and rng.chance(0.1) { rng.below(256) } else { 0 }))
  writer = rng.next() >> (if rng.chance(0.001) { rng.below(64) } else { 58 })
  if 1 <= at.size <= 8 and rng.chance(0.5) {
    history.record_word(step, writer, at.address(), at.size, bytes.load_le64_padded())
  } else {
    history.record(step, writer, at.address(), bytes)
  }

  plain.add(step, writer, at.start, bytes)
}

fn give_segment(edit history: History, edit plain: Replay, edit rng: random.Rng, at: Range) {
  bytes = List.filled_by(at.size, _ => u8(rng.below(3)))
  history.set_initial(at.address(), bytes)
  if plain.initial.is_empty() { plain.initial = List.filled(memory_size, fill) }
  plain.initial[at.start..][..at.size].copy_from(bytes)
}

fn check_answer(is_right: Bool, what: Str, range: Range) {
  check(is_right, "the history is right about {what} of {range}")
}

fn compare(history: History, plain: Replay, edit rng: random.Rng, range: Range) {
  (address, size) = (range.address(), range.size)
  (one, other) = (plain.random_moment(edit rng), plain.random_moment(edit rng))
  (since, first) = if other.1 < one.1 { other } else { one }
  (until, last) = if other.1 > one.1 { other } else { one }

  bytes = plain.read(range, last)
  check_answer(history.read(address, size, until) == bytes, "the contents", range)
  if 1 <= size <= 8 {
    word = bytes.load_le64_padded()
    check_answer(history.read_word(address, size, until) == word, "the word", range)
  }

  origins = plain.origins(range, last)
  check_answer(history.origins(address, size, until) == origins, "the origins", range)
  previous = plain.stores[..last].last_where(store => store.touches(range))?.write
  check_answer(
    history.previous_write(address, size, until) == previous,
    "the previous write",
    range,
  )
  next = plain.stores[first..].first_where(store => store.touches(range))?.write
  check_answer(history.next_write(address, size, since) == next, "the next write", range)
  writes = plain.stores[first..last].filter(store => store.touches(range)).map(store => store.write)
  check_answer(history.writes(address, size, since, until) == writes, "the writes", range)
  periods = plain.periods(range, bytes, first, last)
  check_answer(
    history.periods_holding(address, bytes, since, until) == periods,
    "the periods",
    range,
  )

  (earliest, latest) = plain.names_after(last)
  for (from, to) in [(earliest, until), (until, latest), (earliest, latest)] {
    check_answer(history.writes(address, size, from, to) == [], "one moment's writes", range)
    found = history.periods_holding(address, bytes, from, to)
    check_answer(found == [Period { began_by: none, ended_by: none }], "one moment's period", range)
  }
}

fn add_stores(
  edit history: History,
  edit plain: Replay,
  edit rng: random.Rng,
  habit: Habit,
  pace: Pace,
  count: Int,
) {
  for _ in 0..count {
    step = history.last_step + step_change(edit rng, pace)
    range = random_range(edit rng, if rng.chance(0.0002) { :rows } else { habit })
    add_store(edit history, edit plain, edit rng, step, range)
  }
}

fn compare_run(
  edit rng: random.Rng,
  habit: Habit,
  pace: Pace,
  is_reloaded: Bool,
  segment_count: Int = 0,
) {
  var history = History.new(fill: fill), plain = Replay { stores: [] }, parts = List<u8>()

  // Queries are made between these batches of stores.
  for count in [300, 20_000, 130_000] {
    add_stores(edit history, edit plain, edit rng, habit, pace, count)
    for i in 0..segment_count {
      range = random_range(edit rng, if i % 2 == 0 { :rows } else { habit })
      give_segment(edit history, edit plain, edit rng, range)
    }

    if is_reloaded {
      parts.append(history.take_part())
      history = History.load(parts)
      if history.store_count != plain.stores.size { panic("a loaded history has the wrong count") }
    }

    for i in 0..24 {
      range = random_range(edit rng, if i % 4 == 0 { :rows } else { habit })
      slack = if i % 3 == 0 { rng.below(6) } else { 0 }
      compare(history, plain, edit rng, Range { ..range, start: range.start + slack })
    }

    compare(history, plain, edit rng, Range { start: 4096, size: 4096 })
    compare(history, plain, edit rng, Range { start: 4000, size: 5000 })
    if habit is :everywhere {
      compare(history, plain, edit rng, Range { start: 77, size: memory_size })
    }
  }
}

// A search for periods has a stage for about every 400,000 of a region's stores. Past 16 stages,
// they get longer instead.
fn compare_stages(edit rng: random.Rng, habit: Habit, pace: Pace, count: Int) {
  var history = History.new(fill: fill), plain = Replay { stores: [] }
  add_stores(edit history, edit plain, edit rng, habit, pace, count)

  // The last two are seldom written, so their periods last through whole stages.
  for (start, size) in [(4096, 8), (4092, 8), (4352, 12), (8000, 8), (8000, 100)] {
    range = Range { start, size }
    (one, other) = (plain.random_moment(edit rng), plain.random_moment(edit rng))
    windows: List<((When, Int), (When, Int))> = [
      ((:start, 0), (:end, count)),
      (if other.1 < one.1 { other } else { one }, if other.1 > one.1 { other } else { one }),
    ]

    for ((since, first), (until, last)) in windows {
      for value in [List.filled(size, u8(0)), plain.read(range, first)] {
        found = history.periods_holding(range.address(), value, since, until)
        check_answer(
          found == plain.periods(range, value, first, last),
          "a long run's periods",
          range,
        )
      }
    }
  }
}

// Takes and releases locks in many regions and across their edges, a few at a time, so that the
// whole buffer has many periods and its regions have many more.
fn compare_locks(edit rng: random.Rng, pages: Int, pace: Pace) {
  var history = History.new(fill: fill), plain = Replay { stores: [] }, taken = List<Int>()
  for _ in 0..1 + rng.below(1 << rng.below(16)) {
    is_taking = rng.below(3) >= taken.size
    if is_taking {
      taken.push(4096 * rng.below(1 + rng.below(pages)) + 4093 + rng.below(3))
    }

    start = if is_taking { taken[taken.size - 1] } else { taken.swap_remove(rng.below(taken.size)) }
    step = history.last_step + step_change(edit rng, pace)
    bytes = List.filled(2, fill + u8(is_taking))
    history.record(step, 0, base + u64(start), bytes)
    plain.add(step, 0, start, bytes)
  }

  for _ in 0..4 {
    range = Range { start: rng.below(4096), size: 4096 * pages }
    compare(history, plain, edit rng, range)
  }
}

fn main() {
  var rng = random.new(1)
  for habit in Habit.all {
    for pace in Pace.all { compare_run(edit rng, habit, pace, is_reloaded: false) }
  }

  compare_stages(edit rng, :mixed_widths, :bursts, 1_500_000)
  compare_stages(edit rng, :across_edge, :steady, 2_000_000)
  compare_stages(edit rng, :two_words, :long_steps, 6_500_000)

  for habit in Habit.all {
    for pace in Pace.all { compare_run(edit rng, habit, pace, is_reloaded: true) }
  }

  for habit in Habit.all {
    for is_reloaded in [false, true] {
      compare_run(edit rng, habit, :bursts, is_reloaded, segment_count: 100)
    }
  }

  for pages in [1, 2, 3, 5, 9, 40] {
    for turn in 0..30 { compare_locks(edit rng, pages, Pace.all[turn % 3]) }
  }
}
