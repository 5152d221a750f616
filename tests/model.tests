// Compares every query with a plain machine that keeps a copy of its memory after each store.
import random
import writehistory { BadPart, History, Origin, Period, Segment, When, Write }

const memory_size = 1024

// With this base, the machine's byte 256 begins a region.
const across_edge: u64 = (1 << 20) - 256

// The machine's memory begins at `base`, and `memories[n]` is what it held after n stores. Its
// queries take a moment as a count of stores.
type Machine { base: u64, writes: List<Write>, memories: List<List<u8>> }

// Some bytes of the machine's memory.
data Range { start: Int, size: Int }

fn Machine.store(edit self, step: Int, writer: u64, start: Int, bytes: [u8]) {
  order = @writes.count(write => write.step == step)
  var memory = copy @memories[@writes.size]
  memory[start..start + bytes.size].copy_from(bytes)
  @memories.push(memory)
  @writes.push(Write { step, order, writer, address: @base + u64(start), size: bytes.size })
}

// Runs the same stores again, from other initial contents.
fn Machine.rerun(edit self, initial: [u8]) {
  var memory = copy initial
  for count, write in @writes {
    start = Int(write.address - @base)
    @memories[count] = memory
    memory[start..][..write.size].copy_from(@memories[count + 1][start..][..write.size])
  }

  @memories[@writes.size] = memory
}

fn Machine.stores_by(self, moment: When) -> Int {
  match moment {
    :start => 0
    :before_step(step) => @writes.count(write => write.step < step)
    :after_step(step) => @writes.count(write => write.step <= step)
    :before(write) => @writes.find(write) else panic("the write is the machine's")
    :after(write) => @stores_by(:before(write)) + 1
    :end => @writes.size
  }
}

fn Machine.read(self, range: Range, count: Int) -> [u8] {
  @memories[count][range.start..range.start + range.size]
}

fn Machine.writes_to(self, range: Range, since: Int, until: Int) -> List<Write> {
  @writes[since..until].filter(write => {
    start = Int(write.address - @base)
    max(start, range.start) < min(start + write.size, range.start + range.size)
  })
}

fn Machine.origins(self, range: Range, count: Int) -> List<Origin> {
  var origins = List.filled(memory_size, Origin.initial)
  for write in @writes[..count] {
    start = Int(write.address - @base)
    origins[start..start + write.size].fill(:written(write))
  }

  origins[range.start..range.start + range.size]
}

fn Machine.periods(self, range: Range, value: [u8], since: Int, until: Int) -> List<Period> {
  var periods = List<Period>()
  for count in since..=until {
    if @read(range, count) != value { continue }
    if count == since {
      periods.push(Period { began_by: none, ended_by: none })
    } else if @read(range, count - 1) != value {
      periods.push(Period { began_by: @writes[count - 1], ended_by: none })
    }

    periods[periods.size - 1].ended_by = if count < until { @writes[count] } else { none }
  }

  periods
}

// Most ranges crowd around byte 256, so the bytes elsewhere are written many chunks apart.
fn random_range(edit rng: random.Rng, crowded_share: F64) -> Range {
  if rng.chance(crowded_share) {
    return Range { start: 248 + rng.below(12), size: rng.below(9) }
  }

  size = rng.below(if rng.chance(0.15) { 700 } else { 9 })
  Range { start: min(rng.below(memory_size), memory_size - size), size }
}

fn Machine.random_moment(self, edit rng: random.Rng) -> When {
  write = rng.choice(@writes) else return :end
  match rng.below(10) {
    0 => :start
    1 => :end
    2 | 3 => :before(write)
    4 | 5 => :after(write)
    6 | 7 => :before_step(write.step + rng.below(3) - 1)
    else => :after_step(write.step + rng.below(3) - 1)
  }
}

fn random_run(edit rng: random.Rng, base: u64, store_count: Int) -> (History, Machine) {
  image = List.filled_by(300, _ => u8(rng.below(2)))
  var history = History.new([Segment { address: base + 200, bytes: image }], fill: 1)
  memory = List.filled(200, u8(1)) + image + List.filled(memory_size - 500, u8(1))
  var machine = Machine { base, writes: [], memories: [memory] }
  add_stores(edit rng, edit history, edit machine, store_count)
  (history, machine)
}

fn add_stores(edit rng: random.Rng, edit history: History, edit machine: Machine, count: Int) {
  var step = machine.writes.last()?.step else 0
  for _ in 0..count {
    step += rng.below(if rng.chance(0.9) { 3 } else { 1 << rng.below(52) })
    writer = rng.next() >> rng.below(64)
    range = random_range(edit rng, 0.9)

    // With so few values, words often return to an old one, and stores often change nothing.
    bytes = List.filled_by(range.size, _ => u8(rng.below(if rng.chance(0.95) { 2 } else { 256 })))
    machine.store(step, writer, range.start, bytes)
    address = machine.base + u64(range.start)
    if 1 <= bytes.size <= 8 and rng.chance(0.5) {
      history.record_word(step, writer, address, bytes.size, bytes.load_le64_padded())
    } else {
      history.record(step, writer, address, bytes)
    }
  }
}

// Some of these are all the fill, so that a whole line can go back to it.
fn give_segment(edit rng: random.Rng, edit history: History, edit machine: Machine) {
  (range, is_fill) = (random_range(edit rng, 0.3), rng.chance(0.3))
  bytes = List.filled_by(range.size, _ => u8(if is_fill { 1 } else { rng.below(2) }))
  history.set_initial(machine.base + u64(range.start), bytes)

  var initial = copy machine.memories[0]
  initial[range.start..][..range.size].copy_from(bytes)
  machine.rerun(initial)
}

fn compare_at(history: History, machine: Machine, range: Range, at: When) {
  (address, count) = (machine.base + u64(range.start), machine.stores_by(at))
  expect history.read(address, range.size, at) == machine.read(range, count)
  expect history.origins(address, range.size, at) == machine.origins(range, count)
  expect history.previous_write(address, range.size, at)
    == machine.writes_to(range, 0, count).last()
  expect history.next_write(address, range.size, at)
    == machine.writes_to(range, count, machine.writes.size).first()
}

fn compare_between(history: History, machine: Machine, range: Range, since: When, until: When) {
  address = machine.base + u64(range.start)
  (first, last) = (machine.stores_by(since), machine.stores_by(until))
  expect history.writes(address, range.size, since, until) == machine.writes_to(range, first, last)
  for count in [first, (first + last) / 2, last] {
    value = machine.read(range, count)
    expect history.periods_holding(address, value, since, until)
      == machine.periods(range, value, first, last)
  }
}

// Returns names for the moment after some stores, in groups that are in the order of the clock.
// Those in one group are at the same time by the clock too.
fn Machine.names_after(self, count: Int) -> List<List<When>> {
  (last, next) = (@writes.get(count - 1), @writes.get(count))
  if last is some(one) and next is some(other) and one.step == other.step {
    return [[:after(one), :before(other)]]
  }

  var names: List<List<When>> = if last is some(write) {
    [[:after(write)], [:after_step(write.step)]]
  } else {
    [[:start]]
  }

  idle = (last?.step else -2) + 1
  if next?.step != idle { names.append([[:before_step(idle)], [:after_step(idle)]]) }
  names.push(if next is some(write) { [:before_step(write.step), :before(write)] } else { [:end] })
  names
}

fn compare_names(history: History, machine: Machine, range: Range, count: Int) {
  (address, groups) = (machine.base + u64(range.start), machine.names_after(count))
  for i, group in groups {
    for since in group {
      expect machine.stores_by(since) == count
      compare_at(history, machine, range, since)
      for until in groups[i..].join([]) { compare_between(history, machine, range, since, until) }
      for until in groups[..i].join([]) {
        expect history.writes(address, range.size, since, until) == []
        expect history.periods_holding(address, machine.read(range, count), since, until) == []
      }
    }
  }
}

fn compare_run(seed: u32, base: u64, store_count: Int, query_count: Int) {
  var rng = random.new(seed)
  (history, machine) = random_run(edit rng, base, store_count)
  compare_queries(edit rng, history, machine, query_count)
}

fn compare_queries(edit rng: random.Rng, history: History, machine: Machine, count: Int) {
  for _ in 0..count {
    range = random_range(edit rng, 0.4)
    (one, other) = (machine.random_moment(edit rng), machine.random_moment(edit rng))
    compare_at(history, machine, range, one)
    match (machine.stores_by(other) - machine.stores_by(one)).sign() {
      1 => compare_between(history, machine, range, one, other)
      0 => compare_between(history, machine, range, one, one)
      else => compare_between(history, machine, range, other, one)
    }
  }
}

test "short runs agree with the plain machine" (seed: u32, store_count: u8) {
  compare_run(seed, each(u64(0), across_edge), store_count, 10)
}

test "long runs agree with the plain machine, at both ends of memory and across an edge" {
  base = each(u64(0), across_edge, u64.max_value() - (memory_size - 1))
  compare_run(each(u32(1), 2), base, 5000, 300)
}

test "a window between two names for one moment agrees with the plain machine" {
  var rng = random.new(3)
  (history, machine) = random_run(edit rng, each(u64(0), across_edge), 800)
  for count in 0..=800 {
    compare_names(history, machine, random_range(edit rng, 0.8), count)
  }
}

fn compare_given(seed: u32, base: u64, segment_count: Int, most_between: Int) {
  var rng = random.new(seed)
  var (history, machine) = random_run(edit rng, base, 0)
  for _ in 0..segment_count {
    count = rng.below(most_between + 1)
    add_stores(edit rng, edit history, edit machine, count)
    give_segment(edit rng, edit history, edit machine)
    compare_queries(edit rng, history, machine, 4)
  }
}

test "a run that's given initial contents as it goes agrees with the plain machine" (
  seed: u32,
  segment_count: u8,
) {
  compare_given(seed, each(u64(0), across_edge), segment_count / 8, most_between: 7)
}

test "so does one that has packed many chunks by then" {
  base = each(u64(0), across_edge, u64.max_value() - (memory_size - 1))
  compare_given(4, base, 40, most_between: 200)
}

// What a recorder does next. Damage is at a position in its file, which wraps around.
type Action =
  | record(u8)
  | give
  | take_part
  | replace_file_by_save
  | restart
  | cut(u16)
  | change(u16, u8)

// How far a run has got.
data State { store_count: Int, initial: List<u8> }

fn Machine.state(self) -> State { State { store_count: @writes.size, initial: @memories[0] } }

// `ends` has, for each part in the file, where it ends and the run's state by then.
type Recorder {
  history: History,
  machine: Machine,
  file: List<u8>,
  ends: List<(Int, State)>,
  has_given: Bool = false,
}

fn fingerprint_reached(part: [u8]) -> [u8] { part[36..52] }

fn Recorder.take_part(edit self) {
  part = @history.take_part()
  expect part.is_empty() or fingerprint_reached(part) == fingerprint_reached(@history.save())
  expect part.is_empty() == (@ends.last()?.1 == @machine.state())
  @file.extend(part)
  @ends.push((@file.size, @machine.state()))
}

// Starts again from the file, whose first damage is at a position. The machine goes back too.
fn Recorder.recover(edit self, damaged: [u8], position: Int) {
  kept = @ends.filter(((end, _)) => end <= position)
  (good_bytes, state) = kept.last() else {
    expect History.load(damaged) fails BadPart { good_bytes: 0 }
    expect History.recover(damaged) fails BadPart { good_bytes: 0 }
    return
  }

  if good_bytes < damaged.size {
    expect History.load(damaged) fails BadPart { good_bytes: found } and found == good_bytes
  }

  (history, size) = History.recover(damaged)
  expect size == good_bytes
  (@history, @ends) = (history, kept)
  @file.truncate(good_bytes)
  @machine.writes.truncate(state.store_count)
  @machine.memories.truncate(state.store_count + 1)
  @machine.rerun(state.initial)
}

fn Recorder.act(edit self, edit rng: random.Rng, action: Action) {
  match action {
    :record(count) => add_stores(edit rng, edit @history, edit @machine, count % 40)
    :give => {
      give_segment(edit rng, edit @history, edit @machine)
      @has_given = true
    }
    :take_part => @take_part()
    :replace_file_by_save => {
      @take_part()
      @file = @history.save()
      @ends = [(@file.size, @machine.state())]
    }
    :restart => {
      @take_part()
      save = @history.save()
      @history = History.load(@file)

      // A save lists lines in the order in which they were first given, and a part leaves out a
      // new line that's all the fill. So after loading, that line may be listed later.
      again = @history.save()
      expect fingerprint_reached(again) == fingerprint_reached(save)
      expect again == save or @has_given
    }
    :cut(back) => {
      size = @file.size - back % (@file.size + 1)
      @recover(copy @file[..size], size)
    }
    :change(back, flipped) => {
      var damaged = copy @file
      position = @file.size - 1 - back % @file.size
      damaged[position] ^= max(flipped, 1)
      @recover(damaged, position)
    }
  }
}

fn compare_recorder(seed: u32, base: u64, actions: [Action]) {
  var rng = random.new(seed)
  (history, machine) = random_run(edit rng, base, rng.below(3))
  var recorder = Recorder { history, machine, file: [], ends: [] }
  recorder.take_part()
  for action in actions {
    recorder.act(edit rng, action)
    expect recorder.history.store_count == recorder.machine.writes.size
    expect recorder.history.last_step == (recorder.machine.writes.last()?.step else 0)
    compare_between(
      recorder.history,
      recorder.machine,
      Range { start: 0, size: 1024 },
      :start,
      :end,
    )
    expect recorder.history.read(base, memory_size, :start) == recorder.machine.memories[0]
    compare_queries(edit rng, recorder.history, recorder.machine, 2)
  }
}

test "a run that's saved, damaged and recovered agrees with the plain machine" (
  seed: u32,
  actions: List<Action>,
) {
  compare_recorder(seed, each(u64(0), across_edge), actions)
}

test "so does a long one, with parts of a few stores each" {
  (seed, is_giving) = (each(u32(1), 2, 3), each(false, true))
  var rng = random.new(seed)
  actions = List.filled_by(400, _ => match rng.below(if is_giving { 16 } else { 12 }) {
    0 => Action.restart
    1 => :cut(u16(rng.below(200)))
    2 => :change(u16(rng.below(200)), u8(rng.below(256)))
    3..=6 => :take_part
    7..=11 => :record(u8(rng.below(6)))
    else => :give
  })

  compare_recorder(seed, each(across_edge, u64.max_value() - (memory_size - 1)), actions)
}
