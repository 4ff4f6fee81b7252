import evidence { Cost, Decision, Evidence, Frame, Rule, Saved, Weight, combine }
import json

import ../test/inputs { even_table, numbers }
import ./samples { Fault, quarrel, readings, suspects }

type Repair = new_pump | new_valve | rewire | overhaul

table repair_cost(repair: Repair, fault: Fault) -> Int {
  :new_pump  | :pump   => 100
  :new_pump  | _       => 500
  :new_valve | :valve  => 20
  :new_valve | _       => 420
  :rewire    | :wiring => 50
  :rewire    | _       => 450
  :overhaul  | _       => 320
}

// Each action with its least, betting and greatest costs.
fn rows<Action: Key + Copy + Owned + Shown>(decision: Decision<Action>) -> List<Text> {
  decision.actions.map(row => "{row.action} {row.least} {row.betting} {row.greatest}")
}

fn scores<Action: Key + Copy + Owned + Shown>(decision: Decision<Action>) -> List<Text> {
  decision.actions.map(row => "{row.action} {row.score}")
}

fn beaten<Action: Key + Copy + Owned + Shown>(decision: Decision<Action>) -> List<Text> {
  decision.actions.filter_map(row => row.beaten_by.map(rival => "{rival} beats {row.action}"))
}

test "with no caution, the lowest betting cost is chosen" {
  decision = readings().decide(Repair.all, repair_cost)
  expect rows(decision) == [
    "rewire 150 880/3 410",
    "new_valve 160 910/3 420",
    "overhaul 320 320 320",
    "new_pump 320 1120/3 400",
  ]

  expect decision.actions.all(row => row.score == row.betting)
  expect decision.chosen == [:rewire] and beaten(decision).is_empty()
}

test "with full caution, the lowest greatest cost is chosen" {
  decision = readings().decide(Repair.all, repair_cost, caution: Weight.one())
  expect scores(decision) == ["overhaul 320", "new_pump 400", "rewire 410", "new_valve 420"]
  expect decision.chosen == [:overhaul]
}

test "a caution of zero goes by the least cost, and not the betting cost" {
  decision = readings().decide(Repair.all, repair_cost, caution: Weight.zero())
  expect scores(decision) == ["rewire 150", "new_valve 160", "new_pump 320", "overhaul 320"]
}

test "all that tie are chosen, in the caller's order" {
  caution = Weight.ratio(17, 26)
  decision = readings().decide(Repair.all, repair_cost, caution)
  expect scores(decision) == ["rewire 320", "overhaul 320", "new_valve 330", "new_pump 4840/13"]
  expect decision.chosen == [:rewire, :overhaul]
  expect readings().decide(Repair.all.reversed(), repair_cost, caution).chosen
    == [:overhaul, :rewire]
}

test "a decision carries the conflict and the discarded weight" {
  clash = Weight.ratio(9999, 10_000)
  scaled = quarrel(:dempster).decide(Repair.all, repair_cost)
  expect scaled.chosen == [:new_valve] and rows(scaled)[0] == "new_valve 20 20 20"
  expect scaled.conflict == clash and scaled.discarded == clash

  doubtful = quarrel(:yager).decide(Repair.all, repair_cost)
  expect doubtful.chosen == [:new_valve] and rows(doubtful)[0] == "new_valve 20 7166/25 10499/25"
  expect doubtful.conflict == clash and doubtful.discarded.is_zero()
}

type Kind = mechanical | electrical
type Trade = fitter | electrician

table kind_of(fault: Fault) -> Kind {
  :pump or :valve    => :mechanical
  :wiring or :sensor => :electrical
}

table call_out_cost(trade: Trade, kind: Kind) -> Int {
  :fitter      | :mechanical => 0
  :fitter      | :electrical => 90
  :electrician | :mechanical => 70
  :electrician | :electrical => 0
}

test "refining can change the betting costs, and so the choice" {
  unknown = Evidence.ignorance(Frame.of(Kind.all))
  coarse = unknown.decide(Trade.all, call_out_cost)
  expect rows(coarse) == ["electrician 0 35 70", "fitter 0 45 90"]

  fine = unknown.refined(suspects(), kind_of)
    .decide(Trade.all, (trade, fault) => call_out_cost(trade, kind_of(fault)))
  expect rows(fine) == ["fitter 0 30 90", "electrician 0 140/3 70"]
  expect beaten(coarse).is_empty() and beaten(fine).is_empty()
}

// Decides among named lists of costs, each of which is in the order of `Fault`.
fn among(known: Evidence<Fault>, priced: [(Text, List<Int>)], margin: Int = 0) -> Decision<Text> {
  costs = Map.of_pairs(priced)
  known.decide(costs.keys(), (action, fault) => costs[action][Int(fault)], margin: margin)
}

test "an action can be beaten though it's cheaper for most faults, and the ranges overlap" {
  decision = among(readings(), [("patch", [500, 440, 40]), ("rewire", [450, 450, 50])])
  expect rows(decision) == ["rewire 150 880/3 410", "patch 155 907/3 427"]
  expect decision.chosen == ["rewire"] and beaten(decision) == ["rewire beats patch"]
}

test "an action isn't beaten if one sharing makes the two equal" {
  decision = among(readings(), [("patch", [480, 440, 40]), ("rewire", [450, 450, 50])])
  expect rows(decision) == ["rewire 150 880/3 410", "patch 150 296 418"]
  expect decision.chosen == ["rewire"] and beaten(decision).is_empty()
}

test "lower least, betting and greatest costs aren't enough to beat an action" {
  unknown = Evidence.ignorance(suspects())
  expect beaten(among(unknown, [("a", [0, 1, 2]), ("b", [3, 2, 1])])).is_empty()
  expect beaten(among(unknown, [("a", [0, 1, 2]), ("b", [1, 3, 2])])).is_empty()
}

test "the rival that's named is the first in the decision's list that does beat it" {
  decision = among(Evidence.ignorance(suspects()), [
    ("worst", [10, 10, 10]),
    ("fair", [9, 9, 9]),
    ("good", [8, 8, 8]),
    ("gamble", [0, 0, 12]),
  ])

  expect decision.chosen == ["gamble"]
  expect beaten(decision) == ["good beats fair", "good beats worst"]
}

test "Dempster's rule leaves one repair that beats the rest, and Yager's doesn't" {
  expect beaten(quarrel(:dempster).decide(Repair.all, repair_cost))
    == ["new_valve beats overhaul", "new_valve beats rewire", "new_valve beats new_pump"]
  expect beaten(quarrel(:yager).decide(Repair.all, repair_cost)).is_empty()
}

test "huge costs and gains don't overflow" {
  n = 9_000_000_000_000_000_000
  known = Evidence.simple(Frame<Fault>.of([:pump, :valve]), [:pump], Weight.ratio(3, 4))
  decision = among(known, [("A", [n, -n]), ("B", [-n, n]), ("C", [0, -1])])
  expect rows(decision)
    == ["B {-n} {-n / 4 * 3} {-n / 2}", "C -1/4 -1/8 0", "A {n / 2} {n / 4 * 3} {n}"]

  expect beaten(decision) == ["B beats C", "B beats A"]

  small = decision.actions[1].betting
  expect small.to_fixed(2) == "-0.13" and small.to_fixed(0) == "0" and small.to_float() == -0.125
}

test "a cost can be any Int" {
  low = Int.min_value()
  high = Int.max_value()
  decision = among(readings(), [("high", [high, high, high]), ("low", [low, low, low])])
  expect rows(decision) == ["low {low} {low} {low}", "high {high} {high} {high}"]
  expect decision.actions[0].score == Cost.of(low) and beaten(decision) == ["low beats high"]
}

expect readings().decide(List<Repair>(), repair_cost) fails :no_actions

expect readings()
  .decide([Repair.overhaul, :rewire, :rewire, :overhaul], repair_cost) fails :repeated_action(
    "rewire"
  )

data NoPrice { fault: Fault }

test "a missing cost fails the call, even under a possibility that's ruled out" {
  prices = Map<Fault, Int>.of_pairs([(:pump, 100), (:valve, 500)])
  sure = Evidence.simple(suspects(), [:pump], Weight.one())
  expect sure.decide([Repair.new_pump], (_, fault) => prices.get(fault)
    else fail NoPrice { fault }) fails NoPrice { fault: :wiring }
}

test "conflict above the ceiling is refused, whatever has been done with the evidence since" {
  half = Weight.percent(50)
  known = quarrel(each(Rule.all))
  discounted = known.discounted_by(half)
  restored = Evidence.restore(json.decode<Saved<Fault>>(json.encode(discounted.saved())))
  mapped = known.coarsened(Frame.of(Kind.all), kind_of).refined(suspects(), kind_of)
  expect each(known, discounted, restored, mapped)
      .decide(Repair.all, repair_cost, ceiling: half) fails :conflict_above_ceiling(named)
    and named == half
}

test "conflict that equals the ceiling is accepted, and changes nothing" {
  known = quarrel(:dempster)
  expect known.decide(Repair.all, repair_cost, ceiling: Weight.ratio(9999, 10_000))
    == known.decide(Repair.all, repair_cost)
  expect known.decide(
    Repair.all,
    repair_cost,
    ceiling: Weight.parse("0.9998{"9".repeat(30)}"),
  ) fails :conflict_above_ceiling(_)
  expect readings().decide(Repair.all, repair_cost, ceiling: Weight.zero()).chosen == [:rewire]
}

test "with no ceiling, even a conflict of 1 is accepted" {
  sure = Fault.all[..2].map(fault => Evidence.simple(suspects(), [fault], Weight.one()))
  decision = combine(sure, :yager).decide(Repair.all, repair_cost)
  expect decision.conflict.is_one() and decision.chosen == [:new_valve]
}

test "the refusals are for no actions, a repeat and the ceiling, in that order, before any cost" {
  known = quarrel(:dempster)
  half = Weight.percent(50)
  expect known.decide(List<Repair>(), no_price, ceiling: half) fails :no_actions
  expect known.decide(
    [Repair.rewire, :overhaul, :rewire],
    no_price,
    ceiling: half,
  ) fails :repeated_action("rewire")
  expect known.decide(Repair.all, no_price, ceiling: half) fails :conflict_above_ceiling(_)
}

fn no_price(_repair: Repair, fault: Fault) -> Int { fail NoPrice { fault } }

test "a margin is measured from the lowest score, and changes only what's chosen" {
  (margin, count) = each((0, 1), (9, 1), (10, 2), (26, 2), (27, 3), (79, 3), (80, 4))
  plain = readings().decide(Repair.all, repair_cost)
  expect scores(plain) == ["rewire 880/3", "new_valve 910/3", "overhaul 320", "new_pump 1120/3"]

  best_first: List<Repair> = [:rewire, :new_valve, :overhaul, :new_pump]
  expect readings().decide(Repair.all, repair_cost, margin: margin)
    == Decision { ..plain, chosen: best_first[..count] }
}

fn cautious_choice(caution: Weight, margin: Int) -> List<Repair> {
  readings().decide(Repair.all, repair_cost, caution, margin: margin).chosen
}

test "a margin means the same with a caution" {
  expect cautious_choice(Weight.ratio(17, 26), 9) == [:rewire, :overhaul]
  expect cautious_choice(Weight.ratio(17, 26), 10) == [:rewire, :overhaul, :new_valve]
  expect cautious_choice(Weight.one(), 79) == [:overhaul]
  expect cautious_choice(Weight.one(), 80) == [:overhaul, :new_pump]
}

fn pump_or_valve() -> Frame<Fault> { Frame.of([:pump, :valve]) }

test "a margin means the same for gains" {
  unknown = Evidence.ignorance(pump_or_valve())
  deals: List<(Text, List<Int>)> = [("lease", [-10, -100]), ("sell", [-100, -20])]
  expect scores(among(unknown, deals)) == ["sell -60", "lease -55"]
  expect among(unknown, deals, margin: 4).chosen == ["sell"]
  expect among(unknown, deals, margin: 5).chosen == ["sell", "lease"]
}

test "a margin is compared exactly" {
  tiny = Weight.parse("1/1{"0".repeat(30)}")
  priced: List<(Text, List<Int>)> = [("A", [0, 40]), ("B", [60, 0])]
  expect among(Evidence.simple(pump_or_valve(), [:pump], tiny), priced, margin: 10).chosen == ["A"]
  expect among(Evidence.simple(pump_or_valve(), [:valve], tiny), priced, margin: 10).chosen
    == ["A", "B"]
}

test "a huge margin doesn't overflow" {
  n = 9_000_000_000_000_000_000
  unknown = Evidence.ignorance(pump_or_valve())
  priced: List<(Text, List<Int>)> = [("A", [n, 0]), ("B", [n, n]), ("C", [0, n])]
  expect among(unknown, priced, margin: n / 2 - 1).chosen == ["A", "C"]
  expect among(unknown, priced, margin: each(n / 2, n, Int.max_value())).chosen == ["A", "C", "B"]
}

test "two scores can be further apart than any margin" {
  low = Int.min_value()
  high = Int.max_value()
  decision = among(
    Evidence.ignorance(pump_or_valve()),
    [("A", [low, low]), ("B", [low, high - 1]), ("C", [low, high])],
    margin: high,
  )

  expect decision.chosen == ["A", "B"] and beaten(decision).is_empty()
}

test "a decision with a margin carries the conflict" {
  narrow = quarrel(:yager).decide(Repair.all, repair_cost, margin: 30)
  wide = quarrel(:yager).decide(Repair.all, repair_cost, margin: 34)
  expect narrow.chosen == [:new_valve] and wide.chosen == [:new_valve, :rewire, :overhaul]
  expect each(narrow, wide).conflict == Weight.ratio(9999, 10_000)
}

test "a margin chooses among many actions, in order" {
  parts = numbers(200).possibilities()
  known = even_table(numbers(200)).discounted_by(Weight.percent(10))
  decision = known.decide(parts, (i, part) => if i == part { i } else { 1000 + i }, margin: 50)
  expect decision.chosen == parts[..51]
}

test "no margin chooses a beaten action, though it chooses one with a higher score" {
  decision = among(
    readings(),
    [("patch", [500, 440, 40]), ("rewire", [450, 450, 50]), ("overhaul", [320, 320, 320])],
    margin: each(27, Int.max_value()),
  )

  expect scores(decision) == ["rewire 880/3", "patch 907/3", "overhaul 320"]
  expect decision.chosen == ["rewire", "overhaul"] and beaten(decision) == ["rewire beats patch"]
}

test "a negative margin is refused and named, before any cost is asked for" {
  margin = each(-1, Int.min_value())
  known = quarrel(:yager)
  expect known.decide(Repair.all, repair_cost, margin: margin) fails :negative_margin(named)
    and named == margin
  expect known.decide(Repair.all, no_price, margin: margin) fails :negative_margin(_)
}

test "the other refusals come before that of a negative margin" {
  margin = each(34, -1)
  known = quarrel(:yager)
  expect known.decide(List<Repair>(), repair_cost, margin: margin) fails :no_actions
  expect known.decide([Repair.rewire, :rewire], repair_cost, margin: margin) fails :repeated_action(
    _
  )
  expect known.decide(
    Repair.all,
    repair_cost,
    ceiling: Weight.percent(50),
    margin: margin,
  ) fails :conflict_above_ceiling(_)
}
