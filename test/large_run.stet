// Records five million stores, and then replays them on flat memory, comparing along the way.
import writehistory { History }
import ../bench/workload { Workload, flag, pool_size }
import ./support/checks { check }

const store_count = 5_000_000

fn main() {
  var history = History.new(), run = Workload.new()
  for _ in 0..store_count {
    store = run.next_store()
    history.record_word(store.step, store.writer, store.address, store.width, store.value)
  }

  var pool = List.filled(pool_size, u8(0)), replay = Workload.new()
  for made in 1..=store_count {
    workload.Store { step, writer, address, width, value } = replay.next_store()
    if address < pool_size {
      pool[Int(address)..Int(address) + width].copy_from(value.le_bytes()[..width])
    }

    if made % 997 == 0 {
      write = history.previous_write(address, width, :after_step(step))
      check(write?.step == step and write?.writer == writer, "a previous write is right")
      check(
        history.next_write(address, width, :before_step(step)) == write,
        "a next write is right",
      )
      check(history.read_word(address, width, :after_step(step)) == value, "a word is right")
      check(history.read_word(flag, 1, :after_step(step)) == 1, "the flag is right")
    }

    if made % 1_000_000 == 0 {
      check(history.read(0, pool_size, :after_step(step)) == pool, "the pool is right")
    }
  }
}
