// Saving and loading the storage engine's run each have to take under ten seconds. Build this and
// run it alone, since the scripts in test/ can slow each other down three times over.
import writehistory { History }
import ../bench/engine/run

const time_limit = 10s

fn main() {
  var history = History.new()
  run.record(edit history, 3_000_000)

  start = Clock.monotonic()
  save = history.save()
  saved = Clock.monotonic()
  loaded = History.load(save)
  (saving, loading) = (saved - start, Clock.monotonic() - saved)
  Console.print("{saving.ms()} ms to save {save.size} bytes")
  Console.print("{loading.ms()} ms to load {loaded.store_count} stores")
  if saving >= time_limit or loading >= time_limit { panic("saving or loading is too slow") }
}
