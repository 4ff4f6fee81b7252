// Checks the answers of large combinations. Those that have to be refused are in too_large.stet.

import big { Nat }
import evidence { Evidence, Frame, Mass, Rule, Weight, combine }
import random

import ./inputs { checklist, even_table, evenly, in_stages, numbers, random_sets, taking_turns }
import ./timing { promptly, timed, unlimited }

fn both_orders(a: Evidence<Int>, b: Evidence<Int>) -> List<List<Evidence<Int>>> { [[a, b], [b, a]] }

fn two_tables() {
  frame = numbers(100_000)
  parts = frame.possibilities()
  flat = even_table(frame)
  rising =
    Evidence.of(frame, parts.map(n => Mass { on: [n], weight: Weight.ratio(n + 1, 5_000_050_000) }))

  for pair in both_orders(flat, rising) {
    clash = Weight.ratio(99_999, 100_000)
    timed("two tables' conflict", promptly, () => pair[0].conflict_with(pair[1]) == clash)
    timed("two tables, dempster", promptly, () => {
      both = combine(pair, :dempster)
      both.masses() == rising.masses() and both.conflict == clash and both.discarded == clash
    })

    timed("two tables, average", promptly, () => {
      mean = combine(pair, :average)
      mean.weight_on([0]) == Weight.ratio(100_003, 20_000_200_000)
        and mean.conflict == clash
        and mean.discarded.is_zero()
    })
  }

  doubted = flat.discounted_by(Weight.percent(10))
  for pair in both_orders(doubted, rising.discounted_by(Weight.percent(20))) {
    clash = Weight.ratio(899_991, 1_250_000)
    timed(
      "two discounted tables' conflict",
      promptly,
      () => pair[0].conflict_with(pair[1]) == clash,
    )
    timed(
      "two discounted tables, average",
      promptly,
      () => combine(pair, :average).conflict == clash,
    )
    timed("two discounted tables, dempster", promptly, () => {
      both = combine(pair, :dempster)
      both.weight_on([99_999]) == Weight.ratio(1_700_081, 140_005_000_036)
        and both.weight_on(parts) == Weight.ratio(25_000, 350_009)
        and both.conflict == clash
    })

    timed("two discounted tables, yager", promptly, () => {
      both = combine(pair, :yager)
      both.weight_on([99_999]) == Weight.ratio(1_700_081, 500_005_000_000)
        and both.weight_on(parts) == Weight.ratio(924_991, 1_250_000)
        and both.conflict == clash
    })
  }

  even = evenly(frame, parts.filter(n => n % 2 == 0).map(n => [n]))
  for pair in both_orders(even, evenly(frame, parts.filter(n => n % 2 == 1).map(n => [n]))) {
    timed("two tables in complete conflict", promptly, () => {
      pair[0].conflict_with(pair[1]).is_one()
        and (combine(pair, :dempster) catch :complete_conflict { none }) is none
    })
  }
}

fn a_table_and_a_rumor(frame: Frame<Int>) {
  parts = frame.possibilities()
  for pair in both_orders(even_table(frame), Evidence.simple(frame, [0], Weight.percent(80))) {
    timed("a table of a million parts and a source with doubt, disjunctive", promptly, () => {
      either = combine(pair, :disjunctive)
      either.weight_on(parts) == Weight.ratio(1, 5)
        and either.weight_on([0]) == Weight.ratio(1, 1_250_000)
        and either.weight_on([0, 1]) == Weight.ratio(1, 1_250_000)
        and either.weight_on([1]).is_zero()
        and either.conflict == Weight.ratio(999_999, 1_250_000)
        and either.discarded.is_zero()
    })
  }
}

fn one_in_another_order(frame: Frame<Int>) {
  votes = taking_turns(frame, 1000)
  backwards = Evidence.simple(Frame.of(frame.possibilities().reversed()), [0], Weight.percent(37))
  for (place, first_part) in [(0, 999_999), (1000, 0)] {
    var sources = copy votes
    sources.insert(place, backwards)
    timed("1,001 sources on a million parts, with source {place} backwards", promptly, () => {
      all = combine(sources, :dempster)
      all.assess([0]).support.to_fixed(10) == "0.3460207612"
        and all.frame.possibilities()[0] == first_part
    })
  }
}

fn million_in_another_order() -> Bool {
  frame = numbers(1_000_000)
  backwards = Frame.of(frame.possibilities().reversed())
  even = Evidence.simple(frame, frame.possibilities().filter(n => n % 2 == 0), Weight.percent(50))
  last = Evidence.simple(backwards, [999_999], Weight.percent(40))
  even.conflict_with(last) == Weight.percent(20)
    and combine([even, last], :dempster).assess([999_999]).support == Weight.percent(25)
}

fn is_whole(known: Evidence<Int>) -> Bool {
  known.assess(known.frame.possibilities()).support.is_one()
}

fn many_sets() {
  var rng = random.new(1)
  frame = numbers(100)
  pair = [random_sets(edit rng, frame, 1000), random_sets(edit rng, frame, 1000)]
  for rule in Rule.all {
    timed("two sources of 1,000 sets, {rule}", unlimited, () => is_whole(combine(pair, rule)))
  }
}

// Each source rules out a different possibility, so they clash only if all of them are believed.
fn ruling_out(count: Size, rule: Rule) -> Bool {
  sources = checklist(numbers(count), count, weight: 50)
  combine(sources, rule).conflict == Weight.big_ratio(Nat.from_u64(1), Nat.from_u64(1).shl(count))
}

fn is_right_at_once(sources: [Evidence<Int>], rule: Rule) -> Bool {
  known = combine(sources, rule)
  is_whole(known) and known.assess([0]) == known.assess([3])
}

fn is_right_in_stages(sources: [Evidence<Int>], rule: Rule) -> Bool {
  known = in_stages(sources, rule)
  is_whole(known) and (rule != :dempster or known == combine(sources, rule))
}

fn many_sources() {
  for rule in [Rule.disjunctive, Rule.average] {
    timed("1,000 sources that each rule one out, {rule}", unlimited, () => ruling_out(1000, rule))
  }

  votes = taking_turns(numbers(4), 10_000)
  for rule in Rule.all {
    timed("10,000 sources at once, {rule}", unlimited, () => is_right_at_once(votes, rule))
    timed("300 sources in stages, {rule}", unlimited, () => is_right_in_stages(votes[..300], rule))
  }

  timed("1,000 in stages, dempster", unlimited, () => is_right_in_stages(votes[..1000], :dempster))
}

fn main() {
  two_tables()
  million = numbers(1_000_000)
  a_table_and_a_rumor(million)
  one_in_another_order(million)
  timed("a million possibilities in another order", unlimited, million_in_another_order)
  many_sets()
  many_sources()
}
