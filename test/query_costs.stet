// No query may take far longer than it took to record the whole run, wherever the busy words of its
// range are. Both times are measured here, so that the machine's speed doesn't matter.
import random
import writehistory { History, When }
import ./support/checks { check, check_time }

// A query's answer can be many times the size of the index, and other scripts run beside this one.
const most_times_slower = 100

// `limit` is the time that each query has.
type Run { history: History, limit: Duration }

// Fills a buffer a word at a time. After that, only its locks are taken and released, in turn.
fn record_run(size: Size, locks: [u64], turns: Int) -> Run {
  start = Clock.monotonic()
  var history = History.new()
  for address in 0..size by 8 { history.record_word(0, 1, u64(address), 8, u64(address)) }
  for turn in 0..turns {
    lock = locks[turn % locks.size]
    history.record_word(2 * turn + 1, 2, lock, 8, 1)
    history.record_word(2 * turn + 2, 3, lock, 8, 0)
  }

  Run { history, limit: (Clock.monotonic() - start) * most_times_slower }
}

fn check_lock_at_start() {
  (size, turns) = (1 << 20, 10_000)
  Run { history, limit } = record_run(size, [0], turns)
  contents = history.read(0, size, :end)
  check_time("the periods of a buffer that begins with a lock", limit, () => {
    periods = history.periods_holding(0, contents)
    check(periods.size == turns + 1, "each release begins a period, as the filling does")
  })
}

// Where a buffer's locks are.
type Layout = at_end | anywhere | across_edge | at_both_ends | in_every_page | at_start

fn random_locks(edit rng: random.Rng, layout: Layout, pages: Int) -> List<u64> {
  (first, last) = (rng.below(4088), 4096 * pages - 8 - rng.below(4088))
  addresses: List<Int> = match layout {
    :at_end => [last]
    :anywhere => List.filled_by(1 + rng.below(8), _ => rng.below(last))
    :across_edge => [4096 * (1 + rng.below(pages - 1)) - 4]
    :at_both_ends => [first, last]
    :in_every_page => List.filled_by(pages, page => 4096 * page + first)
    :at_start => [first]
  }

  addresses.map(address => u64(address))
}

fn check_every_query(edit rng: random.Rng, layout: Layout) {
  (pages, turns) = (2 + rng.below(1 << (1 + rng.below(9))), 50_000 + rng.below(50_000))
  (size, what) = (4096 * pages, "{pages} pages with locks {layout}")
  Run { history, limit } = record_run(size, random_locks(edit rng, layout, pages), turns)
  at = When.after_step(rng.below(2 * turns))

  check_time("the contents of {what}", limit, () => { _ = history.read(0, size, at) })
  check_time("the origins of {what}", limit, () => { _ = history.origins(0, size, at) })
  check_time("the previous write to {what}", limit, () => {
    _ = history.previous_write(0, size, at)
  })

  check_time("the next write to {what}", limit, () => { _ = history.next_write(0, size, at) })
  check_time("the writes to {what}", limit, () => { _ = history.writes(0, size) })
  for moment in [When.start, at, When.end] {
    contents = history.read(0, size, moment)
    check_time("the periods of {what}", limit, () => { _ = history.periods_holding(0, contents) })
  }
}

fn main() {
  var rng = random.new(1)
  for layout in Layout.all {
    for _ in 0..8 { check_every_query(edit rng, layout) }
  }

  check_lock_at_start()
}
