// Giving initial contents takes time that goes with their own size, and so does their part.
import random
import writehistory { History }
import ./support/checks { check, check_time }

const page_count = 50_000
const turn_count = 200

// Gives each page just before it's first written, as a machine that maps a file would.
fn touch_pages(edit history: History) {
  start = Clock.monotonic()
  page = List.filled(4096, u8(0x55))
  for n in 1..=page_count {
    history.set_initial(u64(4096 * n), page)
    history.record_word(n, 1, u64(4096 * n), 4, u64(n))
  }

  time = Clock.monotonic() - start
  Log.line("{page_count} pages took {time}")
  check(time < 10s, "the pages take under ten seconds")
}

fn check_answers(history: History) {
  address: u64 = 4096 * 30_000
  check(history.store_count == page_count, "each page has one store")
  check(history.read_word(address, 4, :start) == 0x5555_5555, "the word starts as it was given")
  check(history.read_word(address, 4, :after_step(29_999)) == 0x5555_5555, "it stays so")
  check(history.read_word(address, 4, :end) == 30_000, "it ends as it was stored")
  check(history.read_word(address + 4, 4, :end) == 0x5555_5555, "the next ends as it was given")
  check(history.origins(address + 4, 4, :end).all(origin => origin is :initial), "that's initial")
}

// The turns are compared with a save, so that the machine's speed doesn't matter.
fn check_turns(edit history: History, saving_time: Duration) {
  var rng = random.new(1)
  check_time("{turn_count} words and their parts", saving_time / 10, () => {
    for turn in 0..turn_count {
      address = if turn % 2 == 0 { u64(4096 * rng.below(page_count)) } else { rng.next() / 16 * 8 }
      history.set_initial(address, rng.next().le_bytes())
      check(60 < history.take_part().size < 350, "a word's part has just its line")
    }
  })
}

fn main() {
  var plain = History.new()
  touch_pages(edit plain)
  check_answers(plain)

  var history = History.new()
  first = history.take_part()
  touch_pages(edit history)
  check_answers(History.load(first + history.take_part()))

  start = Clock.monotonic()
  save = history.save()
  saving_time = Clock.monotonic() - start
  check_answers(History.load(save))
  check_turns(edit history, saving_time)
}
