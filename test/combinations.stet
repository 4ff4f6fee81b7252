// Makes large combinations whose answers are about the size of their sources, checks them, and
// prints how long each took. Each has to end within ten seconds.

import evidence { Evidence, Frame, Mass, Weight, combine }

import ../tests/inputs { even_table, evenly, numbers, taking_turns }
import ./timing { promptly, timed }

fn both_orders(a: Evidence<Int>, b: Evidence<Int>) -> List<List<Evidence<Int>>> { [[a, b], [b, a]] }

fn two_tables() {
  frame = numbers(100_000)
  parts = frame.possibilities()
  flat = even_table(frame)
  rising =
    Evidence.of(frame, parts.map(n => Mass { on: [n], weight: Weight.ratio(n + 1, 5_000_050_000) }))

  for pair in both_orders(flat, rising) {
    clash = Weight.ratio(99_999, 100_000)
    timed("two tables' conflict", promptly, () => pair[0].conflict_with(pair[1]) == clash)
    timed("two tables, dempster", promptly, () => {
      both = combine(pair, :dempster)
      both.masses() == rising.masses() and both.conflict == clash and both.discarded == clash
    })

    timed("two tables, average", promptly, () => {
      mean = combine(pair, :average)
      mean.weight_on([0]) == Weight.ratio(100_003, 20_000_200_000)
        and mean.conflict == clash
        and mean.discarded.is_zero()
    })
  }

  doubted = flat.discounted_by(Weight.percent(10))
  for pair in both_orders(doubted, rising.discounted_by(Weight.percent(20))) {
    clash = Weight.ratio(899_991, 1_250_000)
    timed(
      "two discounted tables' conflict",
      promptly,
      () => pair[0].conflict_with(pair[1]) == clash,
    )
    timed(
      "two discounted tables, average",
      promptly,
      () => combine(pair, :average).conflict == clash,
    )
    timed("two discounted tables, dempster", promptly, () => {
      both = combine(pair, :dempster)
      both.weight_on([99_999]) == Weight.ratio(1_700_081, 140_005_000_036)
        and both.weight_on(parts) == Weight.ratio(25_000, 350_009)
        and both.conflict == clash
    })

    timed("two discounted tables, yager", promptly, () => {
      both = combine(pair, :yager)
      both.weight_on([99_999]) == Weight.ratio(1_700_081, 500_005_000_000)
        and both.weight_on(parts) == Weight.ratio(924_991, 1_250_000)
        and both.conflict == clash
    })
  }

  even = evenly(frame, parts.filter(n => n % 2 == 0).map(n => [n]))
  for pair in both_orders(even, evenly(frame, parts.filter(n => n % 2 == 1).map(n => [n]))) {
    timed("two tables in complete conflict", promptly, () => {
      pair[0].conflict_with(pair[1]).is_one()
        and (combine(pair, :dempster) catch :complete_conflict { none }) is none
    })
  }
}

fn a_table_and_a_rumor(frame: Frame<Int>) {
  parts = frame.possibilities()
  for pair in both_orders(even_table(frame), Evidence.simple(frame, [0], Weight.percent(80))) {
    timed("a table of a million parts and a source with doubt, disjunctive", promptly, () => {
      either = combine(pair, :disjunctive)
      either.weight_on(parts) == Weight.ratio(1, 5)
        and either.weight_on([0]) == Weight.ratio(1, 1_250_000)
        and either.weight_on([0, 1]) == Weight.ratio(1, 1_250_000)
        and either.weight_on([1]).is_zero()
        and either.conflict == Weight.ratio(999_999, 1_250_000)
        and either.discarded.is_zero()
    })
  }
}

fn one_in_another_order(frame: Frame<Int>) {
  votes = taking_turns(frame, 1000)
  backwards = Evidence.simple(Frame.of(frame.possibilities().reversed()), [0], Weight.percent(37))
  for (place, first_part) in [(0, 999_999), (1000, 0)] {
    var sources = copy votes
    sources.insert(place, backwards)
    timed("1,001 sources on a million parts, with source {place} backwards", promptly, () => {
      all = combine(sources, :dempster)
      all.assess([0]).support.to_fixed(10) == "0.3460207612"
        and all.frame.possibilities()[0] == first_part
    })
  }
}

fn main() {
  two_tables()
  million = numbers(1_000_000)
  a_table_and_a_rumor(million)
  one_in_another_order(million)
}
