import big { Nat }
import evidence { Evidence, Frame, Mass, Weight, Rule, combine }

import ./samples { Draft, Fault, World, faults, percent, source, suspects }

fn pressure() -> Evidence<Fault> {
  Evidence.simple(faults(), [:pump, :valve], Weight.percent(80))
}

fn meter() -> Evidence<Fault> {
  source([percent([:pump], 50), percent([:wiring], 30), percent(Fault.all, 20)])
}

fn certain(fault: Fault) -> Evidence<Fault> { source([percent([fault], 100)]) }

test "Dempster's rule scales up what the sources agree on, and reports the rest" {
  both = combine([pressure(), meter()], :dempster)
  expect both.masses() == [
    Mass<Fault> { on: [:pump], weight: Weight.ratio(50, 76) },
    Mass<Fault> { on: [:wiring], weight: Weight.ratio(6, 76) },
    Mass<Fault> { on: [:pump, :valve], weight: Weight.ratio(16, 76) },
    Mass<Fault> { on: Fault.all, weight: Weight.ratio(4, 76) },
  ]

  expect both.discarded == Weight.percent(24)
  expect both.assess([:pump]).conflict == Weight.percent(24)
}

test "in Zadeh's example, the certainty comes with its conflict" {
  first = source([percent([:pump], 99), percent([:sensor], 1)])
  second = source([percent([:valve], 99), percent([:sensor], 1)])
  verdict = combine([first, second], :dempster).assess([:sensor])
  expect verdict.support.is_one() and verdict.conflict == Weight.parse("99.99%")
}

expect combine([certain(:pump), certain(:valve)], :dempster) fails :complete_conflict

test "three sources can be in complete conflict when no two of them clash" {
  a = source([percent([:pump, :valve], 100)])
  b = source([percent([:valve, :wiring], 100)])
  c = source([percent([:wiring, :pump], 100)])
  expect combine([a, b], :dempster).conflict.is_zero()
  expect combine([a, b, c], :dempster) fails :complete_conflict
}

test "a conflict that a float would round to 1 isn't complete" {
  doubter = Evidence.simple(faults(), [:valve], Weight.parse("0.999999999999999999999999999999"))
  both = combine([certain(:pump), doubter], :dempster)
  expect both.masses() == certain(:pump).masses()
  expect both.discarded == doubter.weight_on([:valve]) and both.discarded.to_float() == 1.0
}

test "ignorance changes nothing, not even the record of an earlier clash" (draft: Draft) {
  known = combine([draft.evidence(), meter()], :dempster)
  expect combine([known, Evidence.ignorance(faults())], :dempster) == known
  expect combine([Evidence.ignorance(faults()), known], :dempster) == known
}

test "ignorance changes nothing when its frame is in another order" (
  world: World,
  a: Draft,
  b: Draft,
  seed: u32,
) {
  rival = world.evidence(b).discounted_by(Weight.percent(10))
  known = combine([world.evidence(a), rival], :dempster)
  ignorance = Evidence.ignorance(world.frame(seed))
  expect combine([known, ignorance], :dempster) == known
  expect known.conflict_with(ignorance).is_zero()

  reordered = combine([ignorance, known], :dempster)
  expect reordered.frame == ignorance.frame
  expect Evidence.of(known.frame, reordered.masses()).masses() == known.masses()
  expect reordered.conflict == known.conflict and reordered.discarded == known.discarded
}

test "Dempster's rule gives the same in stages as at once" (
  a: Draft,
  b: Draft,
  c: Draft,
  d: Draft,
) {
  at_once = combine([a, b, c, d].map(draft => draft.evidence()), :dempster) catch _ { none }
  in_stages = {
    left = combine([d.evidence(), b.evidence()], :dempster)
    right = combine([a.evidence(), c.evidence()], :dempster)
    some(combine([left, right], :dempster))
  } catch _ {
    none
  }

  expect in_stages == at_once
}

expect combine(List<Evidence<Fault>>(), :dempster) fails :no_sources

test "sources about different possibilities are refused" {
  other = Evidence.ignorance(Frame<Fault>.of([:pump, :valve]))
  expect combine([meter(), other], :dempster) fails :different_frames
  expect combine([other, meter()], :dempster) fails :different_frames
}

test "a frame with a possibility more, fewer or other is refused in any place" {
  mine = Evidence.ignorance(Frame<Int>.of([1, 2, 3]))
  listed: List<Int> = each([1, 2], [3, 1], [1, 2, 3, 4], [4, 3, 2, 1], [1, 2, 4], [7, 8, 9])
  other = Evidence.ignorance(Frame.of(listed))
  expect mine.conflict_with(other) fails :different_frames
  expect other.conflict_with(mine) fails :different_frames

  rule = each(Rule.all)
  expect combine([other, mine, mine], rule) fails :different_frames
  expect combine([mine, other, mine], rule) fails :different_frames
  expect combine([mine, mine, other], rule) fails :different_frames
}

test "the other rules keep the weight that clashed, and still report it" {
  agreed = [percent([:pump], 50), percent([:wiring], 6), percent([:pump, :valve], 16)].list()
  (rule, masses) = each(
    (Rule.yager, agreed + [percent(Fault.all, 28)]),
    (Rule.dubois_prade, agreed + [percent([:pump, :valve, :wiring], 24), percent(Fault.all, 4)]),
    (
      Rule.disjunctive,
      [
        percent([:pump, :valve], 40),
        percent([:pump, :valve, :wiring], 24),
        percent(Fault.all, 36),
      ].list(),
    ),
    (
      Rule.average,
      [
        percent([:pump], 25),
        percent([:wiring], 15),
        percent([:pump, :valve], 40),
        percent(Fault.all, 20),
      ].list(),
    ),
  )

  both = combine([pressure(), meter()], rule)
  expect both.masses() == masses
  expect both.conflict == Weight.percent(24) and both.discarded.is_zero()
}

test "the other rules accept complete conflict" {
  both =
    combine([certain(:pump), certain(:valve)], each(:yager, :dubois_prade, :disjunctive, :average))
  expect both.conflict.is_one() and both.assess([:pump]).support.compare(Weight.percent(50)) <= 0
}

test "a clash that Yager's rule turned into ignorance stays on the record" {
  clashed = combine([certain(:pump), certain(:valve)], :yager)
  later = combine([clashed, pressure(), meter()], :dempster)
  expect later.conflict.is_one() and later.discarded == Weight.percent(24)
}

test "one source is left as it is by every rule" {
  known = combine([pressure(), meter()], :dempster)
  expect combine([known], each(Rule.all)) == known
}

test "the same possibilities in another order are lined up" {
  backwards = Frame<Fault>.of(Fault.all.reversed())
  rule = each(Rule.all)
  expect combine([pressure(), Evidence.of(backwards, meter().masses())], rule)
    == combine([pressure(), meter()], rule)
}

test "== compares the order of the frames, and the record of conflict" {
  backwards = Frame<Fault>.of(Fault.all.reversed())
  expect backwards != faults() and Evidence.ignorance(backwards) != Evidence.ignorance(faults())

  known = combine([pressure(), meter()], :dempster)
  rebuilt = source(known.masses())
  expect rebuilt.masses() == known.masses() and rebuilt.conflict.is_zero() and rebuilt != known
}

test "evidence prints with its conflict" {
  expect "{certain(:pump)}" == "1 on pump"
  expect "{combine([certain(:pump), certain(:valve)], :dubois_prade)}"
    == "1 on pump or valve (conflict 1)"
}

test "one step's clash can be asked for before it's taken, apart from the record" {
  known = combine([pressure(), meter()], :dempster)
  newcomer = Evidence.simple(faults(), [:wiring], Weight.percent(38))
  expect known.conflict_with(newcomer) == Weight.percent(33)
  expect newcomer.conflict_with(known) == Weight.percent(33)
  expect combine([known, newcomer], :dempster).discarded == Weight.parse("49.08%")
  expect certain(:pump).conflict_with(certain(:valve)).is_one()
}

test "a clash is between possibilities, and not between their places in the frames" {
  backwards = Frame<Fault>.of(Fault.all.reversed())
  expect certain(:pump).conflict_with(Evidence.simple(backwards, [:pump], Weight.one())).is_zero()
  expect certain(:pump).conflict_with(Evidence.simple(backwards, [:sensor], Weight.one())).is_one()
}

test "each stage adds its own clash to the records, under any mix of rules" (
  world: World,
  first: Draft,
  stages: [(Draft, Rule); 3],
) {
  var known = world.evidence(first), agreed = Weight.one(), kept = Weight.one()
  for (draft, rule) in stages {
    newcomer = world.evidence(draft)
    clash = known.conflict_with(newcomer)
    next = combine([newcomer, known], rule) catch :complete_conflict { none }
    expect (next is none) == (rule == :dempster and clash.is_one())

    known = next else continue
    agreed = agreed.times(clash.complement())
    if rule == :dempster { kept = kept.times(clash.complement()) }
    expect known.conflict == agreed.complement() and known.discarded == kept.complement()
  }
}

// The proofs hold for fractions in any terms, but `==` needs the lowest.
test "long weights stay in lowest terms" (a: Draft, b: Draft, limbs: [u64; 8], rule: Rule) {
  long = Nat.from_limbs(limbs).add(Nat.from_u64(1).shl(512))
  rate = Weight.big_ratio(long, long.mul(Nat.from_u64(3)).add(Nat.from_u64(1)))
  first = combine([a.evidence().discounted_by(rate), meter()], rule)
  known = combine([first, b.evidence().discounted_by(rate.complement())], rule)

  answer = known.assess([:pump, :valve])
  weights = known.masses().map(mass => mass.weight)
    + [answer.support, answer.plausibility, known.conflict, known.discarded]
  expect weights.all(weight => weight.numerator.gcd(weight.denominator) == Nat.from_u64(1))
  expect first.discounted_by(rate).discounted_by(rate)
    == first.discounted_by(rate.compounded([rate]))
  expect a.evidence().discounted_by(rate).discounted_by(Weight.one())
    == Evidence.ignorance(faults())
}

fn three_reports() -> List<Evidence<Fault>> {
  [
    Evidence.simple(suspects(), [:pump], Weight.percent(80)),
    Evidence.simple(suspects(), [:valve], Weight.percent(50)),
    Evidence.simple(suspects(), [:pump, :wiring], Weight.percent(50)),
  ]
}

test "Yager's rule, Dubois and Prade's and the average give other weights in stages" {
  sets: List<List<Fault>> = [
    [:pump],
    [:valve],
    [:pump, :valve],
    [:pump, :wiring],
    [:pump, :valve, :wiring],
  ]
  (rule, is_in_stages, weights, conflict) = each(
    (Rule.yager, false, "2/5 1/20 0 1/20 1/2", "9/20"),
    (Rule.yager, true, "2/5 1/20 0 1/4 3/10", "43/100"),
    (Rule.dubois_prade, false, "2/5 1/20 0 1/20 1/2", "9/20"),
    (Rule.dubois_prade, true, "3/5 1/20 1/5 1/20 1/10", "43/100"),
    (Rule.average, false, "4/15 1/6 0 1/6 2/5", "9/20"),
    (Rule.average, true, "1/5 1/8 0 1/4 17/40", "19/40"),
  )

  reports = three_reports()
  known = if is_in_stages {
    combine([combine(reports[..2], rule), reports[2]], rule)
  } else {
    combine(reports, rule)
  }

  expect sets.map(set => "{known.weight_on(set)}").join(" ") == weights
  expect "{known.conflict}" == conflict and known.discarded.is_zero()
}

test "a source that's given twice counts twice, and so does its record" {
  reports = three_reports()
  expect combine([reports[0], reports[0]], :dempster)
    == Evidence.simple(suspects(), [:pump], Weight.ratio(24, 25))

  clashed = combine(reports[..2], :dempster)
  expect clashed.conflict == Weight.ratio(2, 5)
  expect clashed.conflict_with(clashed) == Weight.ratio(2, 9)

  twice = combine([clashed, clashed], :dempster)
  expect "{twice}" == "6/7 on pump, 3/28 on valve, 1/28 on pump or valve or wiring (conflict 18/25)"
  expect twice.discarded == Weight.ratio(18, 25)
}
