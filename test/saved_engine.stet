// Saves and loads the storage engine's run, in parts and at its full size. slow/saving_time.stet
// has the limit on their times.
import writehistory { History }
import ../bench/engine/queries
import ../bench/engine/run
import ./support/checks { check }

// The full run's history was measured at 1,020 MB.
const size_in_memory = 1_000_000_000

fn check_same(loaded: History, original: History, updates: Int) {
  check(loaded.store_count == original.store_count, "the counts of stores are the same")
  check(loaded.last_step == original.last_step, "the last steps are the same")
  check(
    queries.search(loaded, updates) == queries.search(original, updates),
    "answers are the same",
  )
}

fn check_parts() {
  updates = 300_000
  var history = History.new(), joined = List<u8>()
  run.record_with(edit history, updates, (edit so_far, update) => {
    if update % (updates / 100) == 0 { joined.append(so_far.take_part()) }
  })

  save = history.save()
  Log.line("100 parts have {joined.size} bytes, and a save has {save.size}")
  check(joined.size <= 2 * save.size, "the parts are at most twice the size of the save")
  check_same(History.load(joined), history, updates)
  check_same(History.load(save), history, updates)
}

fn check_full_size() {
  updates = 3_000_000
  var history = History.new()
  run.record(edit history, updates)

  save = history.save()
  check(save.size < size_in_memory, "the save is smaller than the history")
  check_same(History.load(save), history, updates)
}

fn main() {
  check_parts()
  check_full_size()
}
