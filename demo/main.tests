import system { FakeLog, FakeStdout }

test "borrowing sends the large packet at once, and the next one waits for the debt" {
  var stdout = FakeStdout.new()
  code = with Console = edit stdout, Log = FakeLog.new() { main() }
  expect code == 0
  expect stdout.out.utf8_lossy() == """
    Strict meter
      1000 bytes at 0 ms: conforms, balance 1000
      1500 bytes at 1 ms: too_early, balance 1100
      64 bytes at 2 ms: conforms, balance 1136
      9000 bytes at 3 ms: too_large, balance 1236
      500 bytes at 20 ms: conforms, balance 1500
    Borrowing meter
      1000 bytes at 0 ms: conforms, balance 1000
      1500 bytes at 1 ms: conforms, balance -400
      64 bytes at 2 ms: too_early, balance -300
      9000 bytes at 3 ms: too_large, balance -200
      500 bytes at 20 ms: conforms, balance 1000
    Strict shaper
      1000 bytes at 0 ms: sent at 0 ms
      1500 bytes at 1 ms: sent at 5 ms
      64 bytes at 2 ms: sent at 5.64 ms
      9000 bytes at 3 ms: dropped
      500 bytes at 20 ms: sent at 20 ms
    Borrowing shaper
      1000 bytes at 0 ms: sent at 0 ms
      1500 bytes at 1 ms: sent at 1 ms
      64 bytes at 2 ms: sent at 5 ms
      9000 bytes at 3 ms: dropped
      500 bytes at 20 ms: sent at 20 ms

    """
}
