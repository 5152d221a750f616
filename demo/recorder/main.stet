// Records a machine that counts, and appends a part to run.history every thousand steps.
import io
import writehistory { History }

fn main() {
  if io.exists("run.history") { move_last_run() }
  var history = History.new(), file = io.open_appender("run.history")
  for step in 1..=1_000_000 {
    history.record_word(step, writer: 0x400, address: 0x18, width: 8, value: u64(step))
    if step % 1000 == 0 {
      file.add(history.take_part())
      file.sync()  // Without this, a part outlasts a crash but not a power cut.
    }
  }
}

fn move_last_run() {
  var number = 1
  while io.exists("run.history.old-{number}") { number += 1 }
  io.rename_new("run.history", "run.history.old-{number}")
  Console.print("Moved the last run to run.history.old-{number}.")
}
