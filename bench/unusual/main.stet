// Times runs that are unlike a storage engine's, so that tuning for one doesn't slow them unseen.
// Give a word from a run's name to time just that one.
import random
import writehistory { History, OutOfOrder, PastEnd, TooWide, When }

fn main() {
  time("100,000 tiny histories", tiny)
  time("stores scattered over all of memory", scattered)
  time("a query after every store", interleaved)
  time("a run of one step", one_step)
  time("steps in bursts", bursts)
  time("memory filled a word at a time", sequential)
  time("large stores that are mostly zeros", large_stores)
  time("a busy word across an edge", across_edge)
  time("a word with one busy byte", half_busy)
}

fn time(name: Str, run: fn() -> Int fails OutOfOrder | PastEnd | TooWide) {
  if Env.args() is [word] and not name.contains("{word}") { return }
  start = Clock.monotonic()
  checksum = run()
  Console.print("{name.pad_end(40)}{(Clock.monotonic() - start).ms()} ms  (checksum {checksum})")
}

fn tiny() -> Int {
  var sum = 0
  for round in 0..100_000 {
    var history = History.new()
    for step in 0..5 { history.record_word(step, 1, u64(8 * step), 8, u64(round)) }
    history.record(5, 2, 20, "a short row")
    sum += Int(history.read_word(8, 8, :end)) + history.periods_holding_word(8, 8, 0).size
  }

  sum
}

fn scattered() -> Int {
  var history = History.new(), rng = random.new(1), replay = random.new(1), sum = 0
  for step in 0..1_000_000 { history.record_word(step, 1, rng.next() / 2, 4, 7) }
  for _ in 0..1_000_000 { sum += Int(history.read_word(replay.next() / 2, 4, :end)) }
  sum
}

fn interleaved() -> Int {
  var history = History.new(), rng = random.new(1), sum = 0
  for step in 0..2_000_000 {
    address = u64(8 * rng.below(if step % 2 == 0 { 64 } else { 1 << 17 }))
    history.record_word(step, 1, address, 8, u64(step))
    sum += Int(history.read_word(address + 8, 8, :end))
  }

  sum
}

fn one_step() -> Int {
  var history = History.new(), at = When.end, sum = 0
  for i in 0..4_000_000 { history.record_word(7, 1, u64(8 * (i % 8)), 8, u64(i)) }
  while history.previous_write(0, 8, at) is some(write) {
    sum += write.order
    at = :before(write)
  }

  sum
}

fn bursts() -> Int {
  var history = History.new(), rng = random.new(1), steps: List<Int> = [0], sum = 0
  for i in 0..4_000_000 {
    history.record_word(steps[i], 1, u64(8 * (i % 8)), 8, u64(i))
    steps.push(steps[i] + (if rng.chance(0.001) { 1 << rng.below(40) } else { 1 }))
  }

  for i in 0..500_000 {
    sum += Int(history.read_word(0, 8, :after_step(steps[i * 7919 % steps.size])))
  }

  sum
}

fn sequential() -> Int {
  var history = History.new()
  for step in 0..8 << 20 { history.record_word(step, 1, u64(8 * step), 8, u64(step)) }
  history.read(0, 64 << 20, :end).count(byte => byte == 1)
}

fn large_stores() -> Int {
  var history = History.new(), bytes = List.filled(1 << 20, u8(0))
  for step in 0..500 {
    for at in 0..bytes.size by 4096 { bytes.store_le32(at + 100, u32(at + step)) }
    history.record(step, 1, u64((step % 16) << 20), bytes)
  }

  history.read(0, 16 << 20, :after_step(250)).count(byte => byte != 0)
}

fn across_edge() -> Int {
  var history = History.new()
  for step in 0..1_000_000 { history.record_word(step, 1, 4092, 8, u64(step % 2)) }
  history.periods_holding_word(4092, 8, 1).size
}

fn half_busy() -> Int {
  var history = History.new(), rng = random.new(1), sum = 0
  for step in 0..2_000_000 {
    history.record_word(step, 1, 0, if step % 3000 == 0 { 8 } else { 1 }, u64(step % 256))
  }

  for _ in 0..100_000 {
    at = When.after_step(rng.below(2_000_000))
    sum += Int(history.read_word(0, 8, at)) + history.read(0, 16, at)[0]
  }

  sum
}
