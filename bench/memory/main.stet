// Apart from its value and its answer, a search for periods may take at most as much memory again
// as its history does. A process has only one peak, so this makes one search, which its argument
// names.
import unix { Process }
import writehistory { History, OutOfOrder, PastEnd, Period, TooWide }

// What a search may take however small its history is, such as for starting other threads.
const fixed_amount = 8 << 20

// The bytes in each item of an answer.
const period_size = 96

fn main() {
  [name] = Env.args() else panic("name a search")
  match "{name}" {
    "page" => search_page()
    "word" => search_word()
    else => panic("there's no such search")
  }
}

fn peak_memory() -> Int {
  :ok(_, _, bytes) = Process.resource_usage() else panic("the system doesn't report memory")
  bytes
}

fn measured_search(
  address: u64,
  value: [u8],
  record: fn(edit History) fails OutOfOrder | PastEnd | TooWide,
) -> List<Period> {
  start = peak_memory()
  var history = History.new()
  record(edit history)
  recorded = peak_memory()
  periods = history.periods_holding(address, value)
  extra = peak_memory() - recorded - periods.size * period_size
  Log.line(
    "{periods.size} periods, {recorded - start} bytes of history, and {extra} more to search"
  )
  if extra > recorded - start + fixed_amount { panic("a search takes too much memory") }
  periods
}

fn search_page() {
  periods = measured_search(0x2000, List.filled(8191, u8(0)) + [1], (edit history) => {
    for step in 0..100_000_000 { history.record_word(step, 1, 0x2000, 8, u64(1 - step % 2)) }
  })

  if periods != [] { panic("the last byte was never 1") }
}

fn search_word() {
  periods = measured_search(4092, [u8(0); 8], (edit history) => {
    for step in 0..100_000_000 {
      history.record_word(step, 1, 4092, 8, 1 << (32 * (step % 2)))
    }

    history.record_word(100_000_000, 1, 4092, 8, 0)
  })

  steps = periods.map(period => (period.began_by?.step, period.ended_by?.step))
  if steps != [(none, 0), (100_000_000, none)] { panic("the word was 0 before and after the run") }
}
