// What the scripts in this folder share. It has no `main`, so it isn't run as one of them.
//
// Scripts run side by side, so every time here is the processor's, and not the clock's.

import unix

pub data Wrong { what: Text }

pub fn confirm(is_right: Bool, what: Str) {
  if not is_right { fail Wrong { what } }
}

pub fn numbers(size: Size) -> List<Int> { List.filled_by(size, number => number) }

data Usage { time: Duration, peak_bytes: Int }

fn usage() -> Usage {
  :ok(user, system, peak_bytes) = Process.resource_usage() else panic("a process has a usage")
  Usage { time: 1us * (user + system), peak_bytes }
}

// Returns the work's answer, and how long it took.
pub fn measured<T, E>(work: fn() -> T fails E) -> (T, Duration) fails E {
  start = usage().time
  answer = work()
  (answer, usage().time - start)
}

// Returns the work's answer, and prints how long it took.
pub fn timed<T, E>(what: Str, work: fn() -> T fails E) -> T fails E {
  (answer, time) = measured(work)
  Console.print("{what}: {time.ms()} ms")
  answer
}

// Returns the least time that the work takes in any round, which is the one that other programs
// disturbed the least.
pub fn least_time<E>(work: fn() fails E, rounds: Size = 3) -> Duration fails E {
  List.filled_by(rounds, _ => measured(work).1).min() else panic("there's at least one round")
}

const megabyte = 1_000_000

// Runs a case that should take about a second at most, and under 200 MB. The time has room for a
// slower machine. The memory is the script's peak so far.
pub fn cheaply<E>(what: Str, work: fn() fails E) {
  (_, time) = measured(work)
  peak_bytes = usage().peak_bytes
  Console.print("{what}: {time.ms()} ms, {peak_bytes / megabyte} MB")
  confirm(peak_bytes < 200 * megabyte, "the memory for {what}")
  confirm(time < 5s, "the time for {what}")
}
