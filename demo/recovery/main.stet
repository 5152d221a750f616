// Recovers what the recorder left in run.history, and records one more store there.
import io
import writehistory { History }

fn main() {
  var file = io.open_appender("run.history")
  var (history, good_bytes) = History.recover(file.file.read_all())
  Console.print("At step {history.last_step}, the count was {history.read_word(0x18, 8, :end)}.")

  file.cut_to(good_bytes)  // The next part has to come straight after the good ones.
  history.record_word(history.last_step + 1, writer: 0x440, address: 0x18, width: 8, value: 0)
  file.add(history.take_part())
  file.sync()
}
