import system { FakeLog, FakeStdout }

test "the demo gets back the rhythms and the drift that it mixed" {
  var stdout = FakeStdout.new()
  code = with Console = edit stdout, Log = FakeLog.new() { main() }
  expect code == 0
  expect stdout.out.utf8_lossy() == """
    time (s)            2.0    4.0    6.0    8.0
    oscillation 1 is clean
      frequency (Hz)   11.9   14.0   16.0   17.9
      amplitude         1.0    1.0    1.0    1.0
    oscillation 2 is clean
      frequency (Hz)    2.0    2.0    2.0    2.0
      amplitude         1.4    1.8    2.2    2.6
    trend               1.0    2.0    3.0    4.0

    """
}
