// What the time_ scripts share. Each runs the package on graphs of a million nodes, or as many as
// its argument says, and prints the times. Most of the shapes would overflow a recursion's stack,
// or take a simpler algorithm hours, so one that goes over its limit is stopped, and fails the run.
import tasks

pub data WrongAnswer { what: Text }
pub data Stopped { shape: Text, limit: Duration }

pub fn check(what: Str, is_right: Bool) {
  if not is_right { fail WrongAnswer { what } }
}

// The limit is 20 s for a million nodes, where the slowest shape takes about two. It's on CPU time,
// so other work on the machine doesn't count against it.
pub fn run_shape<E: Copy>(shape: Str, size: Int, work: fn(Int) fails E) fails Stopped | E {
  limit = 1s + 19us * size
  start = Clock.monotonic()
  tasks.isolated(
    limits: tasks.Limits { cpu: :total(limit) },
    () => work(size),
  ) catch tasks.StopReport(report) {
    Log.line("{shape} was stopped: {report}")
    fail Stopped { shape, limit }
  }

  Console.print("{shape}: {(Clock.monotonic() - start).ms()} ms")
}

// The script's argument, or else a million.
pub fn chosen_size() -> Int {
  size = if Env.args() is [argument] { argument.to_int() else 0 } else { 1_000_000 }
  check("the size has to be an even number, and at least 6", size >= 6 and size % 2 == 0)
  size
}
