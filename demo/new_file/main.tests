import system { FakeDisk, FakeLog, FakeStdout }

with Fs, Disk, FileInfo, FileControl = FakeDisk.new(), Console = FakeStdout.new()
with Log = FakeLog.new()

test "the example's new file has all of its stores" {
  expect main() == 0
  expect Console.out.utf8_lossy() == "new.history has 3 stores.\n"
}

fn count(edit history: History, step: Int) { history.record_word(step, 0x400, 0x18, 8, u64(step)) }

test "a file that's started a store after a lost part has the whole run" {
  var history = History.new()
  for step in 1..=2001 {
    count(edit history, step)
    if step % 1000 == 0 { _ = history.take_part() }
  }

  history.set_initial(0x100, [0x0a])
  var file = start_file(edit history, "new.history")
  for step in 2002..=1_000_000 {
    count(edit history, step)
    if step % 1000 == 0 { file.add(history.take_part()) }
  }

  loaded = History.load(io.read("new.history"))
  expect loaded.store_count == 1_000_000
  expect loaded.read_word(0x18, 8, :after_step(1500)) == 1500
  expect loaded.read_word(0x18, 8, :end) == 1_000_000
  expect loaded.read(0x100, 1, :end) == [0x0a]
}

// A store comes a number of steps after the last. Both kinds of bytes go just below a region's
// edge.
type Action = record(steps: u8, bytes: List<u8>) | give(List<u8>) | take_part | reload

// Returns the parts that were taken.
fn act(edit history: History, actions: [Action]) -> List<u8> {
  var parts = List<u8>()
  for action in actions {
    match action {
      :record(steps, bytes) => history.record(history.last_step + steps, 0x400, 4094, bytes)
      :give(bytes) => history.set_initial(4093, bytes)
      :take_part | :reload => parts.append(history.take_part())
    }

    if action is :reload { history = History.load(history.save()) }
  }

  parts
}

test "a new file has the whole run, whatever came before it" (
  earlier: List<Action>,
  later: List<Action>,
) {
  var history = History.new()
  _ = act(edit history, earlier)
  var file = start_file(edit history, "new.history")
  file.add(act(edit history, later + [:take_part]))

  loaded = History.load(io.read("new.history"))
  expect loaded.store_count == history.store_count and loaded.last_step == history.last_step
  writes = history.writes(0, 8192)
  expect loaded.writes(0, 8192) == writes
  for at in writes.map(write => writehistory.When.before(write)) + [:end] {
    expect loaded.read(0, 8192, at) == history.read(0, 8192, at)
  }
}

test "a new file never takes an old one's place" {
  Fs.files["new.history"] = [1, 2, 3]
  expect main() == 1
  expect io.read("new.history") == [1, 2, 3]
}
