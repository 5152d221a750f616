// Records a storage engine's run, and then searches it. Its argument is the number of row updates,
// which is three million by default. Checksums of the answers are printed, and times are logged.
import writehistory { History }
import ./queries
import ./run

const default_updates = 3_000_000

fn main() -> u8 {
  updates = (if Env.args() is [text] { text.to_int() } else { default_updates }) else 0
  if updates <= 0 {
    Log.line("the argument has to be a positive number of updates")
    return 2
  }

  var history = History.new()
  start = Clock.monotonic()
  run.record(edit history, updates)
  Log.line("{(Clock.monotonic() - start).ms()} ms to make and record {history.store_count} stores")
  for line in queries.search(history, updates) { Console.print(line) }
  Log.line("{(Clock.monotonic() - start).ms()} ms in all")
  0
}
