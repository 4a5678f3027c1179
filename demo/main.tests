import system { FakeLog, FakeStdout }

test "the demo answers each of its questions" {
  var stdout = FakeStdout.new()
  code = with Console = edit stdout, Log = FakeLog.new() { main() }
  expect code == 0
  expect stdout.out.utf8_lossy().trim_end() == """
    What do two lists make?
      whole = [run, both, ways]
      That's all.
    What came before?
      front = [run, both]
      That's all.
    How can it be split?
      front = [], back = [run, both, ways]
      front = [run], back = [both, ways]
      front = [run, both], back = [ways]
      front = [run, both, ways], back = []
      There may be more.
    What ends with `ways`, but doesn't start with it?
      whole = [_0, ways] where _0 != ways
      whole = [_0, _1, ways] where _0 != ways
      whole = [_0, _1, _2, ways] where _0 != ways
      whole = [_0, _1, _2, _3, ways] where _0 != ways
      There may be more.
    Does an endless branch get in the way?
      back = [ways]
      Still looking after 1000 steps.
    """
}
