// Runs combinations that are far too large. Each has to be refused within 1 GB, and the simplest
// within ten seconds. It also runs a large one that has to be answered.

import big { Nat }
import evidence { Evidence, Frame, Rule, Weight, combine }
import random
import tasks

import ./inputs { checklist, even_table, evenly, numbers, random_sets, shuffled, sure_of }
import ./timing { gigabyte, promptly, timed }

// Runs of neighbors take little room, until the first source's frame scatters them.
fn scattered_by_the_first(edit rng: random.Rng) -> List<Evidence<Int>> {
  frame = numbers(100_000)
  order = shuffled(edit rng, 100_000)
  runs = evenly(frame, List.filled_by(2000, start => copy frame.possibilities()[start..][..1000]))
  [Evidence.simple(Frame.of(order), [0], Weight.percent(50))] + List.filled(100, runs)
}

fn expect_refused(
  name: Str,
  sources: [Evidence<Int>],
  rule: Rule,
  limits: tasks.Limits = gigabyte,
) {
  timed(
    "{name}, {rule}",
    limits,
    () => (combine(sources, rule) catch :too_large(_) { none }) is none,
  )
}

fn is_million_sets_answered() -> Bool {
  frame = numbers(21)
  tests = checklist(frame, 20)
  known = tasks.isolated(promptly, () => combine(tests, :dempster))
  answer = known.assess([20])
  ignorance = Evidence.ignorance(frame)
  answer.support == Weight.big_ratio(Nat.from_u64(9).pow(20), Nat.from_u64(10).pow(20))
    and answer.plausibility.is_one()
    and answer.conflict.is_zero()
    and (combine(tests, :dempster, max_size: 0) catch :too_large(0) { none }) is none
    and combine([known, ignorance], :dempster, max_size: 0) == known
    and combine([ignorance, known], :dempster, max_size: 0) == known
}

fn main() {
  if not is_million_sets_answered() { panic("wrong answer for 20 tests on 21 parts") }

  for rule in [Rule.dempster, Rule.yager, Rule.dubois_prade] {
    expect_refused("30 tests on 31 parts", checklist(numbers(31), 30), rule, promptly)
    expect_refused("20 tests on 100,000 parts", checklist(numbers(100_000), 20), rule, promptly)
  }

  sixty = numbers(60)
  choices = List.filled_by(30, n => evenly(sixty, [[2 * n], [2 * n + 1]]))
  expect_refused("30 choices of two parts", choices, :disjunctive, promptly)

  // These are answered if the sure source comes first.
  thirty = numbers(30)
  sure_last = checklist(thirty, 30, weight: 50) + [sure_of(thirty, [0, 1])]
  expect_refused("30 tests, and then a sure source", sure_last, :dempster)

  // Every part is disputed twice, so even the conflict is too much to find.
  once = checklist(numbers(30), 30)
  expect_refused("30 tests, twice over", once + once, :average)

  var rng = random.new(1)
  for (parts, sets) in [(100, 4000), (5000, 1200)] {
    pair = List.filled_by(2, _ => random_sets(edit rng, numbers(parts), sets))
    for rule in [Rule.dempster, Rule.dubois_prade, Rule.disjunctive] {
      expect_refused("two sources of {sets} sets on {parts} parts", pair, rule)
    }
  }

  large = numbers(200_000)
  rumor = Evidence.simple(large, [0], Weight.percent(80))
  doubted = [even_table(large), rumor, rumor]
  expect_refused("200,000 sets, and then two sources with doubt", doubted, :dubois_prade)

  scattered = scattered_by_the_first(edit rng)
  for rule in Rule.all {
    expect_refused("sets that another order scatters", scattered, rule)
  }
}
