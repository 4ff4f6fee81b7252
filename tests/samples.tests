// What the tests of the public interface share.

import evidence { Evidence, Frame, Mass, Weight }

pub type Fault = pump | valve | wiring | sensor

pub fn faults() -> Frame<Fault> { Frame.of(Fault.all) }

pub fn percent(on: [Fault], amount: Int) -> Mass<Fault> {
  Mass { on: copy on, weight: Weight.ratio(amount, 100) }
}

pub fn source(masses: [Mass<Fault>]) -> Evidence<Fault> { Evidence.of(faults(), masses) }

// A generated source. It has one to four votes, each for a set that isn't empty.
pub data Draft { first: Vote, second: Vote?, third: Vote?, fourth: Vote? }
pub data Vote { one: Fault, two: Fault?, three: Fault?, count: VoteCount }
pub type VoteCount = Int where 1 <= it <= 9

pub fn Draft.votes(self) -> List<Vote> {
  [some(@first), @second, @third, @fourth].filter_map(vote => vote)
}

pub fn Vote.set(self) -> List<Fault> {
  Fault.all.filter(fault => fault == @one or fault == @two or fault == @three)
}

pub fn Draft.evidence(self) -> Evidence<Fault> {
  total = @votes().sum(vote => vote.count)
  source(@votes().map(vote => Mass { on: vote.set(), weight: Weight.ratio(vote.count, total) }))
}

pub fn every_claim() -> List<List<Fault>> {
  List.filled_by(16, bits => Fault.all.filter(fault => (bits >> Int(fault)) & 1 == 1))
}
