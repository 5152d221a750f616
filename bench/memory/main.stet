// Apart from its value and its answer, a search for periods may take at most as much memory again
// as its history does. A process has only one peak, so this makes one search, which its argument
// names.
import random
import unix { Process }
import writehistory { History, OutOfOrder, PastEnd, Period, TooWide }

// What a search may take however small its history is, such as for starting other threads.
const fixed_amount = 8 << 20

// The bytes in each item of an answer.
const period_size = 96

fn main() {
  [name] = Env.args() else panic("give one argument")
  match "{name}" {
    "page" => search_page()
    "word" => search_word()
    else => search_random_run(name.to_int() else panic("name a search, or give a seed"))
  }
}

fn peak_memory() -> Int {
  :ok(_, _, bytes) = Process.resource_usage() else panic("the system doesn't report memory")
  bytes
}

fn measured_search(
  address: u64,
  value: [u8],
  record: fn(edit History) fails OutOfOrder | PastEnd | TooWide,
) -> List<Period> {
  start = peak_memory()
  var history = History.new()
  record(edit history)
  recorded = peak_memory()
  periods = history.periods_holding(address, value)
  extra = peak_memory() - recorded - periods.size * period_size
  Log.line(
    "{periods.size} periods, {recorded - start} bytes of history, and {extra} more to search"
  )
  if extra > recorded - start + fixed_amount { panic("a search takes too much memory") }
  periods
}

fn search_page() {
  periods = measured_search(0x2000, List.filled(8191, u8(0)) + [1], (edit history) => {
    for step in 0..100_000_000 { history.record_word(step, 1, 0x2000, 8, u64(1 - step % 2)) }
  })

  if periods != [] { panic("the last byte was never 1") }
}

fn search_word() {
  periods = measured_search(4092, [u8(0); 8], (edit history) => {
    for step in 0..100_000_000 {
      history.record_word(step, 1, 4092, 8, 1 << (32 * (step % 2)))
    }

    history.record_word(100_000_000, 1, 4092, 8, 0)
  })

  steps = periods.map(period => (period.began_by?.step, period.ended_by?.step))
  if steps != [(none, 0), (100_000_000, none)] { panic("the word was 0 before and after the run") }
}

// Whether a run has many moments at which all of its locks are free, or why it doesn't.
type Habit = released | handed_over | first_byte_set | last_byte_set

// Searches for zeros in a buffer, some of whose pages have locks that are taken in turn.
fn search_random_run(seed: Int) {
  var rng = random.new(seed)
  (habit, pages) = (Habit.all[seed % 4], [1, 2, 3, 70, 5000, 100_000][seed / 4 % 6])
  spacing = if rng.chance(0.7) { 1 } else { 1 + rng.below(pages) }
  (offset, width) = if rng.chance(0.3) { (4095, 2) } else { (8, 1 + rng.below(8)) }
  locks = List.filled_by(pages / spacing, i => u64(4096 * spacing * i + offset))
  turns = if locks.size > 5000 { locks.size << rng.below(5) } else { 2_000_000 }
  (pace, size) = (rng.below(2), 4096 * pages)
  _ = measured_search(0, List.filled(size, u8(0)), (edit history) => {
    spoiled = u64(if habit is :first_byte_set { 0 } else { size - 1 })
    for turn in 0..turns {
      if turn == 1 and habit is :first_byte_set | :last_byte_set {
        history.record(pace, 1, spoiled, [1])
      }

      taken = locks[(turn + Int(habit is :handed_over)) % locks.size]
      history.record(pace * turn, 1, taken, [u8(1); 8][..width])
      history.record_word(pace * turn, 1, locks[turn % locks.size], width, 0)
    }

    history.record(pace * turns, 1, spoiled, [0])
  })
}
