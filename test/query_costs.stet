// No query may take far longer than it took to record the whole run. Both times are measured here,
// so that the machine's speed doesn't matter.
import writehistory { History, PastEnd }

// A query's answer can be many times the size of the index, and other scripts run beside this one.
const most_times_slower = 100

type Run { history: History, recording_time: Duration }

// Fills a buffer a word at a time. After that, only its locks are taken and released, in turn.
fn record_run(size: Size, locks: [u64], turns: Int) -> Run {
  start = Clock.monotonic()
  var history = History.new()
  for address in 0..size by 8 { history.record_word(0, 1, u64(address), 8, u64(address)) }
  for turn in 0..turns {
    lock = locks[turn % locks.size]
    history.record_word(2 * turn + 1, 2, lock, 8, 1)
    history.record_word(2 * turn + 2, 3, lock, 8, 0)
  }

  Run { history, recording_time: Clock.monotonic() - start }
}

// A query has a second try, in case the machine was busy.
fn Run.check_time(self, what: Str, query: fn() fails PastEnd) {
  for _ in 0..2 {
    start = Clock.monotonic()
    query()
    time = Clock.monotonic() - start
    if time <= @recording_time * most_times_slower { return }
    Log.line("{what} took {time}, and recording took {@recording_time}")
  }

  panic("a query is too slow")
}

fn check_lock_at_start() {
  (size, turns) = (1 << 20, 10_000)
  run = record_run(size, [0], turns)
  contents = run.history.read(0, size, :end)
  run.check_time("the periods of a buffer that begins with a lock", () => {
    periods = run.history.periods_holding(0, contents)
    if periods.size != turns + 1 { panic("each release begins a period, as the filling does") }
  })
}

fn main() { check_lock_at_start() }
