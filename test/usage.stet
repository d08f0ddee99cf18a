// Measures what a script's work costs. Scripts run side by side, so this goes by the processor's
// time and not by the clock.

import unix
import ./large { confirm }

const megabyte = 1_000_000

data Usage { time: Duration, peak_bytes: Int }

fn usage() -> Usage {
  :ok(user, system, peak_bytes) = Process.resource_usage() else panic("a process has a usage")
  Usage { time: 1us * (user + system), peak_bytes }
}

// Runs a case that should take about a second at most, and under 200 MB. The time has room for a
// slower machine. The memory is the script's peak so far.
pub fn cheaply<E>(what: Str, work: fn() fails E) {
  start = usage().time
  work()
  Usage { time, peak_bytes } = usage()
  Console.print("{what}: {(time - start).ms()} ms, {peak_bytes / megabyte} MB")
  confirm(peak_bytes < 200 * megabyte, "the memory for {what}")
  confirm(time - start < 5s, "the time for {what}")
}

// Returns the least time that the work takes in a few rounds.
pub fn least_time<E>(work: fn() fails E) -> Duration {
  var least = 1h
  for _ in 0..3 {
    start = usage().time
    work()
    least = min(least, usage().time - start)
  }

  least
}
