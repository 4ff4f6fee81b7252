// Runs large inputs through each operation, checks the answers, and prints how long each took.

import big { Nat }
import bytes
import evidence { Evidence, Frame, Rule, Saved, Weight, combine }
import json
import random

import ../tests/inputs {
  checklist, even_table, in_stages, numbers, random_sets, sure_of, taking_turns,
}
import ./timing { timed, unlimited }

fn is_whole(known: Evidence<Int>) -> Bool {
  known.assess(known.frame.possibilities()).support.is_one()
}

fn million_possibilities() -> Bool {
  frame = numbers(1_000_000)
  groups = numbers(1000)
  even = Evidence.simple(frame, frame.possibilities().filter(n => n % 2 == 0), Weight.percent(50))
  low = sure_of(groups, [0, 1]).refined(frame, n => n % 1000)
  both = combine([even, low.discounted_by(Weight.percent(20))], :dempster)
  both.masses().size == 4
    and both.coarsened(groups, n => n % 1000).assess([0]).support == Weight.percent(40)
}

fn million_in_another_order() -> Bool {
  frame = numbers(1_000_000)
  backwards = Frame.of(frame.possibilities().reversed())
  even = Evidence.simple(frame, frame.possibilities().filter(n => n % 2 == 0), Weight.percent(50))
  last = Evidence.simple(backwards, [999_999], Weight.percent(40))
  even.conflict_with(last) == Weight.percent(20)
    and combine([even, last], :dempster).assess([999_999]).support == Weight.percent(25)
}

fn million_weights() -> Bool {
  known = even_table(numbers(1_000_000))
  known.assess([0, 999_999]).support == Weight.ratio(2, 1_000_000)
}

fn million_weights_saved() -> Bool {
  known = even_table(numbers(1_000_000))
  json.try_decode<Saved<Int>>(json.encode(known.saved_for_json())) is some(from_json)
    and Evidence.restore(from_json) == known
    and bytes.try_decode<Saved<Int>>(bytes.encode(known.saved())) is some(from_bytes)
    and Evidence.restore(from_bytes) == known
}

// Each source rules out a different possibility, so they clash only if all of them are believed.
fn ruling_out(count: Size, rule: Rule) -> Bool {
  sources = checklist(numbers(count), count, weight: 50)
  combine(sources, rule).conflict == Weight.big_ratio(Nat.from_u64(1), Nat.from_u64(1).shl(count))
}

fn is_right_at_once(sources: [Evidence<Int>], rule: Rule) -> Bool {
  known = combine(sources, rule)
  is_whole(known) and known.assess([0]) == known.assess([3])
}

fn is_right_in_stages(sources: [Evidence<Int>], rule: Rule) -> Bool {
  known = in_stages(sources, rule)
  is_whole(known) and (rule != :dempster or known == combine(sources, rule))
}

fn main() {
  timed("a million possibilities", unlimited, million_possibilities)
  timed("a million possibilities in another order", unlimited, million_in_another_order)
  timed("a weight for each of a million possibilities", unlimited, million_weights)
  timed("those weights, saved and restored in both formats", unlimited, million_weights_saved)
  for rule in [Rule.disjunctive, Rule.average] {
    timed("1,000 sources that each rule one out, {rule}", unlimited, () => ruling_out(1000, rule))
  }

  var rng = random.new(1)
  frame = numbers(100)
  pair = [random_sets(edit rng, frame, 1000), random_sets(edit rng, frame, 1000)]
  for rule in Rule.all {
    timed("two sources of 1,000 sets, {rule}", unlimited, () => is_whole(combine(pair, rule)))
    timed(
      "10,000 sources at once, {rule}",
      unlimited,
      () => is_right_at_once(taking_turns(numbers(4), 10_000), rule),
    )
    timed(
      "300 sources in stages, {rule}",
      unlimited,
      () => is_right_in_stages(taking_turns(numbers(4), 300), rule),
    )
  }

  timed(
    "1,000 sources in stages, dempster",
    unlimited,
    () => is_right_in_stages(taking_turns(numbers(4), 1000), :dempster),
  )
}
