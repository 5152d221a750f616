// A part's size and time go with what's new in it, however many stores and regions came before.
// The times are compared with that of a save, so that the machine's speed doesn't matter.
import random
import writehistory { History }
import ./support/checks { check, check_time }

const part_count = 200

// Records a store and takes its part, many times.
fn check_parts(edit history: History, edit rng: random.Rng, saving_time: Duration) {
  check_time("{part_count} parts", saving_time / 10, () => {
    for turn in 0..part_count {
      address = if turn % 2 == 0 { 8 } else { rng.next() / 2 }
      history.record_word(history.last_step, 1, address, 8, rng.next())
      check(history.take_part().size <= 100, "a part of one word has at most 100 bytes")
    }
  })
}

fn main() {
  // All of these are in one step. A tenth have regions of their own, and the rest share a word.
  var history = History.new(), rng = random.new(1)
  for made in 0..3_000_000 {
    history.record_word(7, 1, if made % 10 == 0 { rng.next() / 2 } else { 8 }, 8, u64(made))
  }

  start = Clock.monotonic()
  save = history.save()
  saving_time = Clock.monotonic() - start

  _ = history.take_part()
  check_parts(edit history, edit rng, saving_time)
  history = History.load(save)
  check_parts(edit history, edit rng, saving_time)
}
