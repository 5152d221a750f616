import system { FakeLog, FakeStdout }

test "the demo blames the name's terminator for the wrong balance" {
  var stdout = FakeStdout.new()
  code = with Console = edit stdout, Log = FakeLog.new() { main() }
  expect code == 0
  expect stdout.out.utf8_lossy().trim_end() == """
    The balance should be 1000, and is 768.
    It was right from insert_balance at step 2 until rename at step 4.
    Its last writer stored 9 bytes at 0x10.
    The bytes around it came from:
      0x17  74  rename at step 4
      0x18  00  rename at step 4
      0x19  03  replay_log at step 3
      0x1a  00  replay_log at step 3
      0x1b  00  replay_log at step 3
      0x1c  ff  initial contents
    """
}
