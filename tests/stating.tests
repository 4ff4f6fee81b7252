import evidence { Evidence, Frame, Mass, Weight }

import ./samples { Draft, Fault, World, faults, percent, source }

test "weight on the pump or the valve takes no view on which" {
  pressure = Evidence.simple(faults(), [:pump, :valve], Weight.percent(80))
  expect pressure.assess([:pump, :valve]).support == Weight.percent(80)
  expect pressure.assess([:pump]).support == Weight.zero()
  expect pressure.assess([:pump]).plausibility == Weight.one()
  expect pressure.assess([:wiring]).plausibility == Weight.percent(20)
  expect pressure.weight_on([:valve, :pump]) == Weight.percent(80)
  expect pressure.weight_on([:pump, :valve, :wiring]) == Weight.zero()
}

test "an empty claim is impossible, and the whole frame is certain" {
  report = source([percent([:pump], 30), percent([:valve, :wiring], 70)])
  expect report.assess([]).support.is_zero() and report.assess([]).plausibility.is_zero()
  expect report.assess(Fault.all).support.is_one()
}

test "ignorance supports nothing short of the whole frame, and allows everything" {
  nothing_known = Evidence.ignorance(faults())
  expect nothing_known.assess([:pump, :valve, :wiring]).support.is_zero()
  expect nothing_known.assess([:sensor]).plausibility.is_one()
  expect nothing_known == Evidence.simple(faults(), [:pump], Weight.zero())
  expect nothing_known == Evidence.simple(faults(), Fault.all, Weight.percent(40))
}

test "masses are merged and put in order, and zeros are dropped" {
  report = source([
    percent([:wiring, :pump], 10),
    percent([:sensor], 30),
    percent([], 0),
    percent([:pump], 0),
    percent([:valve], 35),
    percent([:pump, :wiring, :pump], 25),
  ])

  listed = [percent([:valve], 35), percent([:sensor], 30), percent([:pump, :wiring], 35)]
  expect report.masses() == listed
  expect report == source(listed)
}

test "masses lists smaller sets first, and otherwise keeps to the frame's order" (
  world: World,
  draft: Draft,
) {
  known = world.evidence(draft)
  places =
    known.masses().map(mass => mass.on.filter_map(one => known.frame.possibilities().find(one)))
  expect places.all(set => set.is_sorted())
  expect places.map(set => (set.size, set)).is_sorted()
}

test "a half, a third and a sixth total exactly one" {
  report = source([
    Mass { on: [:pump], weight: Weight.ratio(1, 2) },
    Mass { on: [:valve], weight: Weight.ratio(1, 3) },
    Mass { on: [:wiring], weight: Weight.ratio(1, 6) },
  ])

  expect report.assess([:valve, :wiring]).support == Weight.percent(50)
}

test "any other total is refused" {
  expect source([]) fails :total_below_one(_)
  expect source([percent([:pump], 60), percent([:valve], 41)]) fails :total_above_one

  nearly = Weight.parse("0.999999999999999999999999999999")
  expect source([Mass { on: [:pump], weight: nearly }]) fails :total_below_one(total)
    and total == nearly
}

expect source([percent([], 10), percent([:pump], 90)]) fails :weight_on_nothing

test "a possibility from outside the frame is refused" {
  frame = Frame<Text>.of(["pump", "valve"])
  expect Evidence.simple(frame, ["fan"], Weight.one()) fails :unknown_possibility("fan")
  expect Evidence.ignorance(frame).assess(["fan"]) fails :unknown_possibility("fan")
}

test "an empty set can only be given a weight of zero" {
  expect Evidence.simple(faults(), [], Weight.percent(1)) fails :weight_on_nothing
  expect Evidence.simple(faults(), [], Weight.zero()) == Evidence.ignorance(faults())
}
