import system { FakeDisk, FakeLog, FakeStdout }

with Fs, Disk, FileInfo, FileControl = FakeDisk.new(), Console = FakeStdout.new()
with Log = FakeLog.new()

test "the example's new file has all of its stores" {
  expect main() == 0
  expect Console.out.utf8_lossy() == "new.history has 3 stores.\n"
}

fn count(edit history: History, step: Int) { history.record_word(step, 0x400, 0x18, 8, u64(step)) }

test "a file that's started a store after a lost part has the whole run" {
  var history = History.new()
  for step in 1..=2001 {
    count(edit history, step)
    if step % 1000 == 0 { _ = history.take_part() }
  }

  history.set_initial(0x100, [0x0a])
  var file = start_file(edit history, "new.history")
  for step in 2002..=1_000_000 {
    count(edit history, step)
    if step % 1000 == 0 { file.add(history.take_part()) }
  }

  loaded = History.load(io.read("new.history"))
  expect loaded.store_count == 1_000_000
  expect loaded.read_word(0x18, 8, :after_step(1500)) == 1500
  expect loaded.read_word(0x18, 8, :end) == 1_000_000
  expect loaded.read(0x100, 1, :end) == [0x0a]
}
