// Searches the history of a storage engine's run.
import random
import writehistory { History, PastEnd, Period, TooWide, When, Write }
import ./run { counter, lock, page_address, page_count, page_size, pool, pool_size, rows_start }

// Returns a line with a checksum of the answers to each kind of query, and logs their times.
pub fn search(history: History, updates: Int) -> List<Text> {
  var sums = List<Text>()
  steps = history.last_step
  (many, fewer) = (updates.ceil_div(3), updates.ceil_div(150))
  time(edit sums, "word reads", many, steps, (edit rng, step) => {
    history.read_word(any_word(edit rng), 8, :after_step(step))
  })

  time(edit sums, "previous writers", many, steps, (edit rng, step) => {
    digest(history.previous_write(any_word(edit rng), 8, :after_step(step)))
  })

  time(edit sums, "next writers", many, steps, (edit rng, step) => {
    digest(history.next_write(any_word(edit rng), 8, :after_step(step)))
  })

  time(edit sums, "page contents", fewer, steps, (edit rng, step) => {
    digest_bytes(history.read(any_page(edit rng), page_size, :after_step(step)))
  })

  time(edit sums, "page origins", fewer, steps, (edit rng, step) => {
    origins = history.origins(any_page(edit rng), page_size, :after_step(step))
    if origins[rng.below(page_size)] is :written(write) { digest(write) } else { 0 }
  })

  time(edit sums, "page writes in a window", fewer, steps, (edit rng, step) => {
    (since, until) = (When.after_step(step), When.after_step(step + steps / 100))
    var sum: u64 = 0
    for write in history.writes(any_page(edit rng), page_size, since, until) {
      sum = mix(sum, digest(write))
    }

    sum
  })

  time(edit sums, "periods of a page's word", fewer, steps, (edit rng, step) => {
    address = if rng.chance(0.5) { any_page(edit rng) } else { any_row_word(edit rng) }
    value = history.read_word(address, 8, :after_step(step))
    digest_periods(history.periods_holding_word(address, 8, value))
  })

  time(edit sums, "periods of the lock", 15, steps, (edit rng, _) => {
    digest_periods(history.periods_holding_word(lock, 8, u64(rng.below(2))))
  })

  time(edit sums, "periods of the counter", 15, steps, (edit rng, _) => {
    digest_periods(history.periods_holding_word(counter, 8, u64(rng.below(updates))))
  })

  time(edit sums, "previous and next writes to the pool", 10, steps, (edit _, step) => {
    earlier = history.previous_write(pool, pool_size, :after_step(step))
    mix(digest(earlier), digest(history.next_write(pool, pool_size, :after_step(steps - step))))
  })

  time(edit sums, "pool contents", 5, steps, (edit _, step) => {
    digest_bytes(history.read(pool, pool_size, :after_step(step)))
  })

  sums
}

// Makes a query many times, at random steps.
fn time(
  edit sums: List<Text>,
  name: Str,
  calls: Int,
  last_step: Int,
  query: fn(edit random.Rng, Int) -> u64 fails PastEnd | TooWide,
) {
  var rng = random.new(name.size), checksum: u64 = 0
  start = Clock.monotonic()
  for _ in 0..calls {
    step = rng.below(last_step + 1)
    checksum = mix(checksum, query(edit rng, step))
  }

  Log.line("{(Clock.monotonic() - start).ms()} ms for {calls} {name}")
  sums.push("{checksum.hex(16)} {name}")
}

fn any_page(edit rng: random.Rng) -> u64 { page_address(rng.below(page_count)) }

fn any_row_word(edit rng: random.Rng) -> u64 {
  any_page(edit rng) + u64(rows_start + 8 * rng.below((page_size - rows_start) / 8))
}

fn any_word(edit rng: random.Rng) -> u64 {
  match rng.below(4) {
    0 => any_page(edit rng)
    1 => any_row_word(edit rng)
    2 => run.stack + u64(8 * rng.below(run.stack_size / 8))
    else => counter
  }
}

fn mix(sum: u64, number: u64) -> u64 { (sum.rotate_left(5) ^ number) *% 0x9e37_79b9_7f4a_7c15 }

fn digest(found: Write?) -> u64 {
  write = found else return 0
  mix(mix(u64(write.step), write.writer), write.address) +% u64(write.order + (write.size << 8))
}

fn digest_bytes(bytes: [u8]) -> u64 {
  var sum: u64 = 0
  for at in 0..bytes.size - 7 by 8 { sum = sum.rotate_left(1) ^ bytes.load_le64(at) }
  sum
}

// Looks at no more than about a thousand of the periods.
fn digest_periods(periods: [Period]) -> u64 {
  var sum = u64(periods.size)
  for i in 0..min(periods.size, 1000) {
    period = periods[i * max(periods.size / 1000, 1)]
    sum = mix(mix(sum, digest(period.began_by)), digest(period.ended_by))
  }

  sum
}
