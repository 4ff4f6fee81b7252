// How the scripts in this folder run each check.

import evidence { BadWeight, Problem }
import tasks

pub const unlimited = tasks.Limits {}
pub const gigabyte = tasks.Limits { memory: 1_000_000_000 }
pub const promptly = tasks.Limits { ..gigabyte, cpu: :total(10s) }

// Prints how long the check took. The script fails if it's wrong, or goes over a limit.
pub fn timed(
  name: Str,
  limits: tasks.Limits,
  is_right: pure fn() -> Bool fails Problem | BadWeight,
) {
  start = Clock.monotonic()
  if not tasks.isolated(limits, () => is_right()) { panic("wrong answer for {name}") }
  Console.print("{name}: {(Clock.monotonic() - start).ms()} ms")
}
