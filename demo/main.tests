import system { FakeLog, FakeStdout }

test "the second release reads the first one's log" {
  var stdout = FakeStdout.new()
  code = with Console = edit stdout, Log = FakeLog.new() { main() }
  expect code == 0
  expect stdout.out.utf8_lossy().trim() == """
    Release 1: 28671 of 65536 words free, for a payload of up to 14 bits
      click   0 x:8 y:7
      key     1000 modifiers:4 code:8
      quit    1001000000000000
    Release 2: revised key; 12287 of 65536 words free, for a payload of up to 13 bits
      click   0 x:8 y:7
      key     1000 modifiers:4 code:8 (retired)
      quit    1001000000000000
      key     11 modifiers:4 code:10
    The log:
      6464 is click [200, 100], version 1
      8141 is key [1, 65], version 1
        and is now c441
      c784 is key [1, 900], version 2
      9000 is quit [], version 1
    """
}

test "the second release doesn't retire a variant that its list leaves out" {
  newer = Layout.new(16, [Variant("Key"), Variant("quit"), Variant("zoom")])
  expect second_release(newer.save()) fails WouldRetire { names: ["Key", "zoom"] }
}
