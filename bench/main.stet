// Times recording and each query. Its argument is the number of stores, which is ten million by
// default.
import random
import writehistory { History, When }
import ./workload { Workload, counter, flag, pool_size, stack }

// Prints the mean time of a query, at random moments and pool addresses. Its answers are printed
// too, so that the compiler can't drop the work.
fn time(
  name: Str,
  calls: Int,
  last_step: Int,
  query: fn(u64, When) -> Int fails writehistory.PastEnd,
) {
  var rng = random.new(2), checksum = 0
  start = Clock.monotonic()
  for _ in 0..calls {
    checksum += query(u64(rng.below(pool_size)), :after_step(rng.below(last_step + 1)))
  }

  nanos = (Clock.monotonic() - start).micros() * 1000 / calls
  Console.print("{name.pad_end(36)}{nanos.with_commas().pad_start(13)} ns  (checksum {checksum})")
}

fn main() -> u8 {
  count = (if Env.args() is [text] { text.to_int() } else { 10_000_000 }) else 0
  if count <= 0 {
    Log.line("the argument has to be a positive number of stores")
    return 2
  }

  var history = History.new(), run = Workload.new()
  start = Clock.monotonic()
  for _ in 0..count {
    store = run.next_store()
    history.record_word(store.step, store.writer, store.address, store.width, store.value)
  }

  Console.print("made and recorded {count.with_commas()} stores in {Clock.monotonic() - start}")
  time_queries(history)
  0
}

fn time_queries(history: History) {
  (many, steps) = (200_000, history.last_step)
  time("read a pool word", many, steps, (address, at) => history.read(address, 8, at)[0])
  time("read a stack word", many, steps, (_, at) => history.read(stack, 8, at)[0])
  time("read the counter", many, steps, (_, at) => history.read(counter, 8, at)[0])
  time("read a 4 KB page", 2000, steps, (address, at) => history.read(address, 4096, at)[0])
  time("previous write to a pool word", many, steps, (address, at) => {
    history.previous_write(address, 8, at)?.size else 0
  })

  time("previous write to the flag", many, steps, (_, at) => {
    history.previous_write(flag, 1, at)?.size else 0
  })

  time(
    "next write to the flag",
    many,
    steps,
    (_, at) => history.next_write(flag, 1, at)?.size else 0,
  )
  time("all writes to the counter", 3, steps, (_, _) => history.writes(counter, 8).size)
  time("periods of a pool word", many, steps, (address, _) => {
    history.periods_holding(address, [0; 8]).size
  })

  time("periods of the counter", 3, steps, (_, _) => history.periods_holding(counter, [0; 8]).size)
}
