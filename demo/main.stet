// A fault finder that weighs three reports about a boiler.

import evidence { Evidence, Frame, Mass, Rule, Weight, combine }

type Fault = pump | valve | wiring
type Trade = plumber | electrician

table trade_for(fault: Fault) -> Trade {
  :pump or :valve => :plumber
  :wiring         => :electrician
}

// The truth is between the support and the plausibility. The gap is what nobody knows.
fn range<T: Key + Copy + Owned + Shown>(known: Evidence<T>, possibility: T) -> Text {
  answer = known.assess([possibility])
  "{possibility} {answer.support.to_fixed(2)} to {answer.plausibility.to_fixed(2)}"
}

fn ranges<T: Key + Copy + Owned + Shown>(known: Evidence<T>) -> Text {
  known.frame.possibilities().map(possibility => range(known, possibility)).join(", ")
}

fn main() {
  faults = Frame.of(Fault.all)
  trades = Frame.of(Trade.all)

  pressure = Evidence.simple(faults, [:pump, :valve], Weight.percent(80))
  meter = Evidence.of(faults, [
    Mass { on: [:pump], weight: Weight.percent(50) },
    Mass { on: [:wiring], weight: Weight.percent(30) },
    Mass { on: Fault.all, weight: Weight.percent(20) },
  ])

  // The tenant is sure that it's electrical, but is only reliable one time in three.
  tenant = Evidence.simple(trades, [:electrician], Weight.one())
    .discounted_by(Weight.ratio(2, 3))
    .refined(faults, trade_for)

  Console.print("The pressure gauge: {pressure}")
  Console.print("The current meter: {meter}")
  Console.print("The tenant: {tenant}\n")

  sources = [pressure, meter, tenant]
  for rule in Rule.all {
    Console.print("{rule.name.pad_end(13)} {ranges(combine(sources, rule))}")
  }

  known = combine(sources, :dempster)
  Console.print("\nDempster's rule discarded {known.discarded} of the weight as conflict.")
  Console.print("Whom to call: {ranges(known.coarsened(trades, trade_for))}")
}
