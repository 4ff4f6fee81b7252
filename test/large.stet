// Runs large inputs through each operation, checks the answers, and prints how long each took.

import big { Nat }
import bytes
import evidence { Evidence, Frame, Mass, Rule, Saved, Weight, combine }
import json
import random

fn numbers(count: Size) -> Frame<Int> { Frame.of(List.filled_by(count, n => n)) }

fn timed(name: Str, is_right: fn() -> Bool fails evidence.Problem | evidence.BadWeight) {
  start = Clock.monotonic()
  if not is_right() { panic("wrong answer for {name}") }
  Console.print("{name}: {(Clock.monotonic() - start).ms()} ms")
}

// Puts equal weight on random sets, each of which has about half of the possibilities.
fn scattered(edit rng: random.Rng, frame: Frame<Int>, sets: Size) -> Evidence<Int> {
  var masses = List<Mass<Int>>()
  for _ in 0..sets {
    on = frame.possibilities().filter(_ => rng.below(2) == 0)
    masses.push(Mass { on, weight: Weight.ratio(1, sets) })
  }

  Evidence.of(frame, masses)
}

fn is_whole(known: Evidence<Int>) -> Bool {
  known.assess(known.frame.possibilities()).support.is_one()
}

fn million_possibilities() -> Bool {
  frame = numbers(1_000_000)
  groups = numbers(1000)
  even = Evidence.simple(frame, frame.possibilities().filter(n => n % 2 == 0), Weight.percent(50))
  low = Evidence.simple(groups, [0, 1], Weight.one()).refined(frame, n => n % 1000)
  both = combine([even, low.discounted_by(Weight.percent(20))], :dempster)
  both.masses().size == 4
    and both.coarsened(groups, n => n % 1000).assess([0]).support == Weight.percent(40)
}

fn million_in_another_order() -> Bool {
  frame = numbers(1_000_000)
  backwards = Frame.of(frame.possibilities().reversed())
  even = Evidence.simple(frame, frame.possibilities().filter(n => n % 2 == 0), Weight.percent(50))
  last = Evidence.simple(backwards, [999_999], Weight.percent(40))
  even.conflict_with(last) == Weight.percent(20)
    and combine([even, last], :dempster).assess([999_999]).support == Weight.percent(25)
}

fn million_weights() -> Bool {
  frame = numbers(1_000_000)
  weight = Weight.ratio(1, 1_000_000)
  known = Evidence.of(frame, frame.possibilities().map(n => Mass { on: [n], weight }))
  known.assess([0, 999_999]).support == Weight.ratio(2, 1_000_000)
}

fn million_weights_saved() -> Bool {
  frame = numbers(1_000_000)
  weight = Weight.ratio(1, 1_000_000)
  known = Evidence.of(frame, frame.possibilities().map(n => Mass { on: [n], weight }))
  json.try_decode<Saved<Int>>(json.encode(known.saved_for_json())) is some(from_json)
    and Evidence.restore(from_json) == known
    and bytes.try_decode<Saved<Int>>(bytes.encode(known.saved())) is some(from_bytes)
    and Evidence.restore(from_bytes) == known
}

// Each source rules out a different possibility, so they clash only if all of them are believed.
fn ruling_out(count: Size, rule: Rule) -> Bool {
  frame = numbers(count)
  sources = frame.possibilities().map(ruled_out => {
    Evidence.simple(frame, frame.possibilities().filter(n => n != ruled_out), Weight.percent(50))
  })

  combine(sources, rule).conflict == Weight.big_ratio(Nat.from_u64(1), Nat.from_u64(1).shl(count))
}

// The sources take turns to name each of four possibilities.
fn taking_turns(count: Size) -> List<Evidence<Int>> {
  frame = numbers(4)
  List.filled_by(count, n => Evidence.simple(frame, [n % 4], Weight.percent(37)))
}

fn at_once(sources: [Evidence<Int>], rule: Rule) -> Bool {
  known = combine(sources, rule)
  is_whole(known) and known.assess([0]) == known.assess([3])
}

fn in_stages(sources: [Evidence<Int>], rule: Rule) -> Bool {
  var known = sources[0]
  for source in sources[1..] { known = combine([known, source], rule) }
  is_whole(known) and (rule != :dempster or known == combine(sources, rule))
}

fn main() {
  timed("a million possibilities", million_possibilities)
  timed("a million possibilities in another order", million_in_another_order)
  timed("a weight for each of a million possibilities", million_weights)
  timed("those weights, saved and restored in both formats", million_weights_saved)
  for rule in [Rule.disjunctive, Rule.average] {
    timed("1,000 sources that each rule one out, {rule}", () => ruling_out(1000, rule))
  }

  var rng = random.new(1)
  frame = numbers(100)
  pair = [scattered(edit rng, frame, 1000), scattered(edit rng, frame, 1000)]
  for rule in Rule.all {
    timed("two sources of 1,000 sets, {rule}", () => is_whole(combine(pair, rule)))
    timed("10,000 sources at once, {rule}", () => at_once(taking_turns(10_000), rule))
    timed("300 sources in stages, {rule}", () => in_stages(taking_turns(300), rule))
  }

  timed("1,000 sources in stages, dempster", () => in_stages(taking_turns(1000), :dempster))
}
