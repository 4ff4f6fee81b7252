// What the tests of the public interface share.

import evidence { Evidence, Frame, Mass, Weight }

pub type Fault = pump | valve | wiring | sensor

pub fn faults() -> Frame<Fault> { Frame.of(Fault.all) }

pub fn percent(on: [Fault], amount: Int) -> Mass<Fault> {
  Mass { on: copy on, weight: Weight.ratio(amount, 100) }
}

pub fn source(masses: [Mass<Fault>]) -> Evidence<Fault> { Evidence.of(faults(), masses) }
