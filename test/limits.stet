// Runs combinations that are far too large. Each has to be refused within 1 GB and ten seconds.

import evidence { Evidence, Frame, Mass, Problem, Rule, Weight, combine }
import random
import tasks

const gigabyte = tasks.Limits { cpu: :total(10s), memory: 1_000_000_000 }

fn numbers(count: Size) -> Frame<Int> { Frame.of(List.filled_by(count, n => n)) }

// Tests that each clear a different part with weight 90%. Each doubles the number of sets.
fn checklist(frame: Frame<Int>, tests: Size) -> List<Evidence<Int>> {
  List.filled_by(tests, cleared => {
    Evidence.simple(frame, frame.possibilities().filter(n => n != cleared), Weight.percent(90))
  })
}

fn evenly(frame: Frame<Int>, sets: [List<Int>]) -> Evidence<Int> {
  weight = Weight.ratio(1, sets.size)
  Evidence.of(frame, sets.map(on => Mass { on, weight }))
}

fn random_sets(edit rng: random.Rng, frame: Frame<Int>, count: Size) -> Evidence<Int> {
  evenly(frame, List.filled_by(count, _ => frame.possibilities().filter(_ => rng.below(2) == 0)))
}

// Runs of neighbors take little room, until the first source's frame scatters them.
fn scattered_by_the_first(edit rng: random.Rng) -> List<Evidence<Int>> {
  frame = numbers(100_000)
  var order = copy frame.possibilities()
  rng.shuffle(edit order)
  runs = evenly(frame, List.filled_by(2000, start => copy frame.possibilities()[start..][..1000]))
  [Evidence.simple(Frame.of(order), [0], Weight.percent(50))] + List.filled(100, runs)
}

fn expect_refused(name: Str, sources: [Evidence<Int>], rule: Rule) {
  start = Clock.monotonic()
  outcome = tasks.isolated(
    gigabyte,
    () => "conflict {combine(sources, rule).conflict}",
  ) catch Problem(problem) {
    "{problem}"
  }

  if not outcome.contains("too large") { panic("{name} gave {outcome}") }
  Console.print("{name}, {rule}: {(Clock.monotonic() - start).ms()} ms")
}

fn main() {
  for rule in [Rule.dempster, Rule.yager, Rule.dubois_prade] {
    expect_refused("30 tests on 31 parts", checklist(numbers(31), 30), rule)
    expect_refused("20 tests on 100,000 parts", checklist(numbers(100_000), 20), rule)
  }

  sixty = numbers(60)
  choices = List.filled_by(30, n => evenly(sixty, [[2 * n], [2 * n + 1]]))
  expect_refused("30 choices of two parts", choices, :disjunctive)

  // Every part is disputed twice, so even the conflict is too much to find.
  once = checklist(numbers(30), 30)
  expect_refused("30 tests, twice over", once + once, :average)

  var rng = random.new(1)
  for parts in [100, 5000] {
    pair = List.filled_by(2, _ => random_sets(edit rng, numbers(parts), 5000))
    for rule in [Rule.dempster, Rule.dubois_prade, Rule.disjunctive] {
      expect_refused("two sources of 5,000 sets on {parts} parts", pair, rule)
    }
  }

  large = numbers(200_000)
  rumor = Evidence.simple(large, [0], Weight.percent(80))
  doubted = [evenly(large, large.possibilities().map(n => [n])), rumor, rumor]
  expect_refused("200,000 sets, and then two sources with doubt", doubted, :dubois_prade)

  scattered = scattered_by_the_first(edit rng)
  for rule in Rule.all {
    expect_refused("sets that another order scatters", scattered, rule)
  }
}
