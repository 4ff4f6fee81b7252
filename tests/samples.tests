// What the tests of the public interface share.

import evidence { Evidence, Frame, Mass, Rule, Weight, combine }
import random

pub type Fault = pump | valve | wiring | sensor

pub fn faults() -> Frame<Fault> { Frame.of(Fault.all) }

pub fn percent(on: [Fault], amount: Int) -> Mass<Fault> {
  Mass { on: copy on, weight: Weight.ratio(amount, 100) }
}

pub fn source(masses: [Mass<Fault>]) -> Evidence<Fault> { Evidence.of(faults(), masses) }

// The sensor is known to work, so it isn't in this frame.
pub fn suspects() -> Frame<Fault> { Frame.of([:pump, :valve, :wiring]) }

pub fn readings() -> Evidence<Fault> {
  Evidence.of(suspects(), [
    percent([:pump], 25),
    percent([:wiring], 10),
    percent([:valve, :wiring], 45),
    percent([:pump, :valve, :wiring], 20),
  ])
}

// Two sources that agree only on what both think least likely.
pub fn quarrel(rule: Rule) -> Evidence<Fault> {
  first = Evidence.of(suspects(), [percent([:pump], 99), percent([:valve], 1)])
  second = Evidence.of(suspects(), [percent([:wiring], 99), percent([:valve], 1)])
  combine([first, second], rule)
}

// A generated source. It has one to four votes, each for any set that isn't empty, and may have one
// more for the whole frame. With a `shuffle`, it lists a world's possibilities in its own order.
pub data Draft {
  first: Vote,
  second: Vote?,
  third: Vote?,
  fourth: Vote?,
  doubt: VoteCount?,
  shuffle: u32?,
}

pub data Vote { one: Part, others: List<Part>, count: VoteCount }
pub type VoteCount = Int where 1 <= it <= 9
pub type Part = Int where 0 <= it < 6

// Some votes for a set of parts, which are in ascending order.
pub data Count { set: List<Int>, count: Int }

// The source's votes in a frame of this many parts.
pub fn Draft.counts(self, size: Size) -> List<Count> {
  parts = List.filled_by(size, part => Int(part))
  var counts = [some(@first), @second, @third, @fourth].filter_map(vote => vote).map(vote => {
    named = (vote.others + [vote.one]).map(part => part % size)
    Count { set: parts.filter(part => named.has(part)), count: vote.count }
  })

  if @doubt is some(count) { counts.push(Count { set: parts, count }) }
  counts
}

fn as_masses<T: Key + Copy + Owned + Shown>(
  counts: [Count],
  members: fn([Int]) -> List<T>,
) -> List<Mass<T>> {
  total = counts.sum(c => c.count)
  counts.map(c => Mass { on: members(c.set), weight: Weight.ratio(c.count, total) })
}

pub fn Draft.evidence(self) -> Evidence<Fault> {
  source(as_masses(@counts(Fault.all.size), set => set.map(part => Fault.all[part])))
}

pub fn every_claim() -> List<List<Fault>> {
  List.filled_by(16, bits => Fault.all.filter(fault => (bits >> Int(fault)) & 1 == 1))
}

// A generated frame of one to six parts. A part is one possibility, or in a wide world it's 32 that
// always go together, so that a set takes up to three words of bits, and a model stays small.
pub data World { size: WorldSize, is_wide: Bool }
pub type WorldSize = Int where 1 <= it <= 6

pub fn World.parts(self) -> List<Int> { List.filled_by(@size, part => Int(part)) }

pub fn World.members(self, parts: [Int]) -> List<Int> {
  parts.flat_map(part => List.filled_by(if @is_wide { 32 } else { 1 }, n => 100 * part + n))
}

pub fn World.frame(self, shuffle: u32?) -> Frame<Int> {
  var possibilities = @members(@parts())
  if shuffle is some(seed) {
    var rng = random.new(seed)
    rng.shuffle(edit possibilities)
  }

  Frame.of(possibilities)
}

pub fn World.evidence(self, draft: Draft) -> Evidence<Int> {
  Evidence.of(@frame(draft.shuffle), as_masses(draft.counts(@size), set => @members(set)))
}

pub fn World.every_set(self) -> List<List<Int>> {
  List.filled_by(1 << @size, bits => @parts().filter(part => (bits >> part) & 1 == 1))
}
