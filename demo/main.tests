import system { FakeLog, FakeStdout }

test "the demo finds the loop and the unset read, and charges the shared font to the app alone" {
  var stdout = FakeStdout.new()
  code = with Console = edit stdout, Log = FakeLog.new() { main() }
  expect code == 0
  expect stdout.out.utf8_lossy() == """
    Every path to step passes through: step, if, while, entry
    A variable that's set in entry and count merges at: step, while
    The loop at while goes round again from: step
    Whether count runs is decided by: if

    At step, last merges the write at count.3 and the merge point at while
    At step, total merges the write at count.1 and the merge point at while
    At while, i merges the write at entry.0 and the write at step.1
    At while, last merges the entry value and the merge point at step
    At while, total merges the write at entry.1 and the merge point at step
    The item that count reads is from the write at if.1
    That write is read in: count, if
    The read at return.1 may be unset

    With skip on the edge from if to step, if is just above: count, skip, step
    At its end, count copies total from the write at count.1
    At its end, skip copies total from the merge point at while

    app keeps 110,448 bytes alive
    cache keeps 90,128 bytes alive
    thumbnails keeps 90,000 bytes alive
    font keeps 20,000 bytes alive
    window keeps 256 bytes alive
    closed dialog is garbage

    """
}
