import evidence { Evidence, Percent, Weight, combine }

import ./samples { Draft, Fault, every_claim, faults, percent, source }

test "a discount moves that much of each weight to ignorance" {
  report = source([percent([:pump], 50), percent([:valve, :wiring], 30), percent(Fault.all, 20)])
  expect report.discounted_by(Weight.percent(10))
    == source([percent([:pump], 45), percent([:valve, :wiring], 27), percent(Fault.all, 28)])
}

test "no discount changes nothing, and a full one leaves ignorance" (draft: Draft) {
  expect draft.evidence().discounted_by(Weight.zero()) == draft.evidence()
  expect draft.evidence().discounted_by(Weight.one()) == Evidence.ignorance(faults())
}

test "a discount scales support and doubt alike" (draft: Draft, rate: Percent) {
  report = draft.evidence()
  discounted = report.discounted_by(Weight.percent(rate))
  kept = Weight.percent(100 - rate)
  for asked in every_claim().filter(set => 0 < set.size < Fault.all.size) {
    before = report.assess(asked)
    after = discounted.assess(asked)
    expect after.support == before.support.times(kept)
    expect after.plausibility.complement() == before.plausibility.complement().times(kept)
  }
}

test "a discount lets sources in complete conflict be combined, and keeps their record" {
  doubt = Weight.percent(10)
  first = source([percent([:pump], 100)]).discounted_by(doubt)
  second = source([percent([:valve], 100)]).discounted_by(doubt)
  both = combine([first, second], :dempster).discounted_by(Weight.percent(50))
  expect both.assess([:pump]).support == Weight.ratio(9, 38)
  expect both.conflict == Weight.percent(81) and both.discarded == Weight.percent(81)
}
