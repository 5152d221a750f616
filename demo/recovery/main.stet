// Recovers what the recorder left in run.history, and records one more store there.
import io
import writehistory { History }

fn main() {
  var file = io.open_appender("run.history")
  bytes = file.file.read_all()
  var (history, good_bytes) = History.recover(bytes)
  Console.print("At step {history.last_step}, the count was {history.read_word(0x18, 8, :end)}.")

  if good_bytes < bytes.size { set_aside(bytes[good_bytes..]) }
  file.cut_to(good_bytes)  // The next part has to come straight after the good ones.
  history.record_word(history.last_step + 1, writer: 0x440, address: 0x18, width: 8, value: 0)
  file.add(history.take_part())
  file.sync()
}

// Keeps some bytes in a new file, safe from a power cut. They may have many undamaged parts.
fn set_aside(bytes: [u8]) {
  var number = 1
  while io.exists("run.history.aside-{number}") { number += 1 }
  io.save_new("run.history.aside-{number}", bytes)
  io.write_stdout("Set {bytes.size} bytes aside in run.history.aside-{number}.\n")
}
