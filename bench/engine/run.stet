// Makes up the stores of a storage engine that updates rows in a pool of pages. Unlike
// ../workload, it has a lock and a log, and stores whole rows and pages as well as words.
import random
import writehistory { History }

pub const page_size = 4096
pub const pool_size = 16 << 20
pub const page_count = pool_size / page_size
pub const stack_size = 512
pub const log_size = 1 << 20

pub const pool: u64 = 0x1000_0000
pub const log: u64 = 0x2000_0000
pub const lock: u64 = 0x6000_0000
pub const counter: u64 = lock + 8
pub const stack: u64 = 0x7fff_ffff_e000

// A page has an 8-byte header, then its 2-byte slots, and then its rows.
const slot_count = 60
pub const rows_start = 8 + 2 * slot_count

// Rows and pages are cut from this many random bytes.
const noise_size = 1 << 18

pub fn page_address(number: Int) -> u64 { pool + u64(number * page_size) }

// Records a run, which is the same every time.
pub fn record(edit history: History, updates: Int) {
  record_with(edit history, updates, (edit _, _) => {})
}

// Does the same, and passes the history to `after_update` with the number of each update.
pub fn record_with(edit history: History, updates: Int, after_update: fn(edit History, Int)) {
  var rng = random.new(1), step = 0, log_end = 0
  noise = rng.bytes(noise_size + page_size)
  for update in 1..=updates {
    page = page_address(rng.below(page_count))
    step += 1 + rng.below(40)
    history.record_word(step, writer: 0x40_1000, address: lock, width: 8, value: 1)
    step += 3
    history.record_word(step, writer: 0x40_1010, address: counter, width: 8, value: u64(update))

    // A frame has numbers of every size.
    frame = stack + u64(8 * rng.below(stack_size / 8 - 7))
    for i in 0..8 {
      bits = rng.next()
      step += 1 + Int(bits & 3)
      (writer, address) = (u64(0x40_2000 + 12 * i), frame + u64(8 * i))
      history.record_word(step, writer, address, width: 8, value: bits >> Int(bits & 0x38))
    }

    if update % 50 == 0 {
      step += 200
      bytes = noise[rng.below(noise_size)..][..page_size]
      history.record(step, writer: 0x41_0000, address: page, bytes: bytes)
    }

    row = noise[rng.below(noise_size)..][..16 + rng.below(100)]
    if log_end + row.size > log_size { log_end = 0 }
    step += 10
    history.record(step, writer: 0x40_3000, address: log + u64(log_end), bytes: row)
    log_end += row.size

    offset = u64(rows_start + rng.below(page_size - rows_start - row.size + 1))
    step += 4 + row.size / 8
    history.record(step, writer: 0x40_3040, address: page + offset, bytes: row)
    step += 4 + row.size / 8
    slot = page + u64(8 + 2 * rng.below(slot_count))
    history.record_word(step, writer: 0x40_3080, address: slot, width: 2, value: offset)
    step += 2
    history.record_word(step, writer: 0x40_3090, address: page, width: 8, value: u64(update))
    step += 5
    history.record_word(step, writer: 0x40_1040, address: lock, width: 8, value: 0)
    after_update(edit history, update)
  }
}
