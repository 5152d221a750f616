// Loses a part, and goes on recording in new.history.
import io
import writehistory { History }

// Saves the whole history in a new file, to which the later parts can be appended.
fn start_file(edit history: History, path: Path) -> io.Appender {
  // The next part has to start just where the save ends. The save has all that this one does.
  _ = history.take_part()
  io.save_new(path, history.save())
  io.open_appender(path)
}

fn main() {
  var history = History.new()
  history.record_word(step: 1, writer: 0x400, address: 0x18, width: 8, value: 1)
  _ = history.take_part()  // Suppose that this couldn't be written.
  history.record_word(step: 2, writer: 0x400, address: 0x18, width: 8, value: 2)

  var file = start_file(edit history, "new.history")
  history.record_word(step: 3, writer: 0x400, address: 0x18, width: 8, value: 3)
  file.add(history.take_part())
  file.sync()
  Console.print("new.history has {History.load(io.read("new.history")).store_count} stores.")
}
