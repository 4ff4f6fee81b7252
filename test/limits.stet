// Runs combinations that are far too large. Each has to be refused within 1 GB, and the simplest
// within ten seconds. It also runs a large one that has to be answered.

import big { Nat }
import evidence { Evidence, Frame, Mass, Problem, Rule, Weight, combine }
import random
import tasks

const gigabyte = tasks.Limits { memory: 1_000_000_000 }
const promptly = tasks.Limits { ..gigabyte, cpu: :total(10s) }

fn numbers(count: Size) -> Frame<Int> { Frame.of(List.filled_by(count, n => n)) }

// Tests that each clear a different part with weight 90%. Each doubles the number of sets.
fn checklist(frame: Frame<Int>, tests: Size) -> List<Evidence<Int>> {
  List.filled_by(tests, cleared => {
    Evidence.simple(frame, frame.possibilities().filter(n => n != cleared), Weight.percent(90))
  })
}

fn evenly(frame: Frame<Int>, sets: [List<Int>]) -> Evidence<Int> {
  weight = Weight.ratio(1, sets.size)
  Evidence.of(frame, sets.map(on => Mass { on, weight }))
}

fn random_sets(edit rng: random.Rng, frame: Frame<Int>, count: Size) -> Evidence<Int> {
  evenly(frame, List.filled_by(count, _ => frame.possibilities().filter(_ => rng.below(2) == 0)))
}

// Runs of neighbors take little room, until the first source's frame scatters them.
fn scattered_by_the_first(edit rng: random.Rng) -> List<Evidence<Int>> {
  frame = numbers(100_000)
  var order = copy frame.possibilities()
  rng.shuffle(edit order)
  runs = evenly(frame, List.filled_by(2000, start => copy frame.possibilities()[start..][..1000]))
  [Evidence.simple(Frame.of(order), [0], Weight.percent(50))] + List.filled(100, runs)
}

fn expect_refused(
  name: Str,
  sources: [Evidence<Int>],
  rule: Rule,
  limits: tasks.Limits = gigabyte,
) {
  start = Clock.monotonic()
  outcome = tasks.isolated(
    limits,
    () => "conflict {combine(sources, rule).conflict}",
  ) catch Problem(problem) {
    "{problem}"
  }

  if not outcome.contains("too large") { panic("{name} gave {outcome}") }
  Console.print("{name}, {rule}: {(Clock.monotonic() - start).ms()} ms")
}

fn is_million_sets_answered() -> Bool {
  frame = numbers(21)
  tests = checklist(frame, 20)
  known = tasks.isolated(promptly, () => combine(tests, :dempster))
  answer = known.assess([20])
  ignorance = Evidence.ignorance(frame)
  answer.support == Weight.big_ratio(Nat.from_u64(9).pow(20), Nat.from_u64(10).pow(20))
    and answer.plausibility.is_one()
    and answer.conflict.is_zero()
    and (combine(tests, :dempster, max_size: 0) catch :too_large(0) { none }) is none
    and combine([known, ignorance], :dempster, max_size: 0) == known
    and combine([ignorance, known], :dempster, max_size: 0) == known
}

fn main() {
  if not is_million_sets_answered() { panic("wrong answer for 20 tests on 21 parts") }

  for rule in [Rule.dempster, Rule.yager, Rule.dubois_prade] {
    expect_refused("30 tests on 31 parts", checklist(numbers(31), 30), rule, promptly)
    expect_refused("20 tests on 100,000 parts", checklist(numbers(100_000), 20), rule, promptly)
  }

  sixty = numbers(60)
  choices = List.filled_by(30, n => evenly(sixty, [[2 * n], [2 * n + 1]]))
  expect_refused("30 choices of two parts", choices, :disjunctive, promptly)

  // These are answered if the sure source comes first.
  thirty = numbers(30)
  all = thirty.possibilities()
  tests = all.map(n => Evidence.simple(thirty, all.filter(m => m != n), Weight.percent(50)))
  sure = Evidence.simple(thirty, [0, 1], Weight.one())
  expect_refused("30 tests, and then a sure source", tests + [sure], :dempster)

  // Every part is disputed twice, so even the conflict is too much to find.
  once = checklist(numbers(30), 30)
  expect_refused("30 tests, twice over", once + once, :average)

  var rng = random.new(1)
  for (parts, sets) in [(100, 4000), (5000, 1200)] {
    pair = List.filled_by(2, _ => random_sets(edit rng, numbers(parts), sets))
    for rule in [Rule.dempster, Rule.dubois_prade, Rule.disjunctive] {
      expect_refused("two sources of {sets} sets on {parts} parts", pair, rule)
    }
  }

  large = numbers(200_000)
  rumor = Evidence.simple(large, [0], Weight.percent(80))
  doubted = [evenly(large, large.possibilities().map(n => [n])), rumor, rumor]
  expect_refused("200,000 sets, and then two sources with doubt", doubted, :dubois_prade)

  scattered = scattered_by_the_first(edit rng)
  for rule in Rule.all {
    expect_refused("sets that another order scatters", scattered, rule)
  }
}
