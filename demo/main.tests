import system { FakeLog, FakeStdout }

test "the demo finds the loop, and charges the shared font to the app alone" {
  var stdout = FakeStdout.new()
  code = with Console = edit stdout, Log = FakeLog.new() { main() }
  expect code == 0
  expect stdout.out.utf8_lossy() == """
    Every path to step passes through: step, if, while, entry
    A variable that's set in entry and count merges at: step, while
    The loop at while goes round again from: step
    Whether count runs is decided by: if

    app keeps 110,448 bytes alive
    cache keeps 90,128 bytes alive
    thumbnails keeps 90,000 bytes alive
    font keeps 20,000 bytes alive
    window keeps 256 bytes alive
    closed dialog is garbage

    """
}
