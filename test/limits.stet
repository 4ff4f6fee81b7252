// Runs combinations that are far too large. Each has to be refused within 1 GB and ten seconds.

import evidence { Evidence, Frame, Problem, Rule, Weight, combine }
import tasks

const gigabyte = tasks.Limits { cpu: :total(10s), memory: 1_000_000_000 }

fn numbers(count: Size) -> Frame<Int> { Frame.of(List.filled_by(count, n => n)) }

// Tests that each clear a different part with weight 90%. Each doubles the number of sets.
fn checklist(frame: Frame<Int>, tests: Size) -> List<Evidence<Int>> {
  List.filled_by(tests, cleared => {
    Evidence.simple(frame, frame.possibilities().filter(n => n != cleared), Weight.percent(90))
  })
}

fn expect_refused(name: Str, sources: [Evidence<Int>], rule: Rule) {
  start = Clock.monotonic()
  outcome = tasks.isolated(
    gigabyte,
    () => "conflict {combine(sources, rule).conflict}",
  ) catch Problem(problem) {
    "{problem}"
  }

  if not outcome.contains("too large") { panic("{name} gave {outcome}") }
  Console.print("{name}, {rule}: {(Clock.monotonic() - start).ms()} ms")
}

fn main() {
  for rule in [Rule.dempster, Rule.yager, Rule.dubois_prade] {
    expect_refused("30 tests on 31 parts", checklist(numbers(31), 30), rule)
  }
}
