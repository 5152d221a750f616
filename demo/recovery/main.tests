// Runs the recovery program on damaged files, on a disk that fails and loses power.
import system { FakeDisk, FakeLog, FakeStdout }

with Fs, Disk, FileInfo, FileControl = FakeDisk.new(), Console, Stdout = FakeStdout.new()
with Log = FakeLog.new()

// A position counts from the end of the first part, and wraps around.
type Damage = cut(u8) | flip(u8) | add(List<u8>)

// Saves a damaged run of four parts, and returns its good bytes and the rest.
fn save_run(damage: Damage) -> (List<u8>, List<u8>) {
  var history = History.new()
  var bytes = history.take_part()
  first_size = bytes.size
  for step in 1..=3 {
    history.record_word(step, 0x400, 0x18, 8, u64(step))
    bytes.append(history.take_part())
  }

  later_size = bytes.size - first_size
  match damage {
    :cut(position) => bytes.truncate(first_size + position % later_size)
    :flip(position) => bytes[first_size + position % later_size] ^= 1
    :add(stray) => bytes.extend(stray)
  }

  Fs.files["run.history"] = bytes
  good_bytes = History.recover(bytes).1
  (copy bytes[..good_bytes], copy bytes[good_bytes..])
}

fn files_set_aside() -> Map<Text, List<u8>> {
  var files = copy Fs.files
  files.retain((name, _) => name != "run.history")
  files
}

test "each recovery keeps what it cuts off in a new file, and says where" (damages: [Damage; 3]) {
  for damage in damages {
    (good, rest) = save_run(damage)
    earlier = files_set_aside()
    Console.out.clear()
    expect main() == 0

    bytes = io.read("run.history")
    expect bytes.starts_with(good)
    expect History.load(bytes).store_count == History.load(good).store_count + 1

    var added = files_set_aside()
    for name, contents in earlier { expect added.swap_remove(name) == contents }
    expect added.values() == if rest.is_empty() { [] } else { [rest] }
    expect Console.out.utf8_lossy().lines()[1..].join("\n")
      == added.map((name, _) => "Set {rest.size} bytes aside in {name}.").join("\n")
  }
}

test "no byte is lost, wherever the disk fails or the power is cut" {
  (good, rest) = save_run(each(Damage.cut(100), :flip(100)))
  change = each(0..20)
  if each(false, true) { Fs.failing_changes = [change] } else { Disk.power_loss_after = change }
  _ = main()
  Disk.restart(each(0..10))

  bytes = io.read("run.history")
  expect bytes == good + rest or (bytes.starts_with(good) and files_set_aside().values().has(rest))
}
