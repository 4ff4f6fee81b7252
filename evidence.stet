// Dempster-Shafer evidence over any set of possibilities, with exact weights.

pub module

part combining, deciding, lining_up, ranking, saving, proofs/evidence

import bytes { Bytes }
import json { Json }
import system { no_limit }

import ./frames
import ./core/bodies { Body }
import ./core/chances
import ./core/cost
import ./core/fraction { Fraction, total_of }
import ./core/limit { Limit }
import ./core/outlook { Outlook }
import ./core/problem
import ./core/rules
import ./core/subset { Subset, same_members }
import ./core/tally
import ./core/weight

pub type Frame<T: Key + Copy + Owned + Shown> = frames.Frame<T>
pub type Weight = weight.Weight
pub type Percent = weight.Percent
pub type BadWeight = weight.BadWeight
pub type Cost = cost.Cost
pub type Rule = rules.Rule
pub type Problem = problem.Problem

// The limit on a combination's size, which README.md defines. A unit stands for up to 16 bytes, and
// a call holds a set three times at most, so this keeps its sets under 1 GB.
pub const default_max_size: Size = 20_000_000

// Weight that's put on a set as a whole, with no view on which of its members is the true one.
pub data Mass<T: Key + Copy + Owned + Shown> { on: List<T>, weight: Weight }

// What a body of evidence says about the claim that the truth is in some set.
pub data Assessment {
  support: Weight,       // The weight on sets that lie within the claim. It's also called belief.
  plausibility: Weight,  // The weight on sets that overlap the claim, and so allow it.
  conflict: Weight,      // How much the sources clashed. It's the same for every claim.
}

// A body of evidence: weights on sets of a frame's possibilities, which total exactly one.
pub type Evidence<T: Key + Copy + Owned + Shown> {
  pub readonly frame: Frame<T>,
  internal readonly body: Body,
  // How much its sources clashed, compounded over every combination that led to it.
  pub readonly conflict: Weight = Weight.zero(),
  // How much weight Dempster's rule discarded in those combinations.
  pub readonly discarded: Weight = Weight.zero(),
}
  claim @body.whole == @frame.whole()
  claim is_possible_record(@conflict, @discarded)

pub Evidence is Equal

// Prints as "1/2 on pump, 1/2 on pump or valve", followed by the conflict if there was any.
pub Evidence<T: Key + Copy + Owned + Shown> is Shown {
  fn text(self) -> Text {
    parts = @masses().map(mass => "{mass.weight} on {mass.on.map(one => "{one}").join(" or ")}")
    parts.join(", ") + if @conflict.is_zero() { "" } else { " (conflict {@conflict})" }
  }
}

// The weights have to total exactly one. If a set is listed twice, its weights are added.
pub fn Evidence.of(frame: Frame<T>, masses: [Mass<T>]) -> Evidence<T> fails Problem {
  claim succeeds
    == ((every mass in masses { can_weigh(frame, mass.on, mass.weight) }) and totals_one(masses))

  claim if succeeds { result.is_source_on(frame) and result.has_weights(masses) }

  sets = masses.map(mass => (frame.subset(mass.on), mass.weight))
  proof same_masses(frame, masses, sets)
  body = Body.of(frame.whole(), sets)
  Evidence { frame, body }
}

// Puts this much weight on one set, and leaves the rest uncommitted, on the whole frame.
pub fn Evidence.simple(frame: Frame<T>, set: [T], weight: Weight) -> Evidence<T> fails Problem {
  claim succeeds == can_weigh(frame, set, weight)
  claim if succeeds { result.is_source_on(frame) and result.is_simple(set, weight) }

  masses = [(frame.subset(set), weight), (copy frame.whole(), weight.complement())]
  proof simple_masses(frame, set, weight, masses)
  Evidence { frame, body: Body.of(frame.whole(), masses) }
}

// Total ignorance, which has all its weight on the whole frame.
pub fn Evidence.ignorance(frame: Frame<T>) -> Evidence<T> {
  claim result.is_source_on(frame) and result.body.is_ignorance()

  Evidence { frame, body: Body.ignorance(frame.whole()) }
}

// Weighs the claim that the truth is one of these possibilities.
pub fn Evidence.assess(self, hypothesis: [T]) -> Assessment fails Problem {
  claim if @frame.has_all(hypothesis) { succeeds } else { fails :unknown_possibility(_) }
  claim if succeeds { result.support.is_at_most(result.plausibility) }
  claim if @frame.subset(hypothesis) returns asked {
    succeeds
      and result.support.is_fraction(@body.supporting(asked), @body.total.value())
      and result.plausibility.is_fraction(@body.allowing(asked), @body.total.value())
      and result.conflict == @conflict
  }

  set = @frame.subset(hypothesis)
  support = @body.support(set)
  plausibility = @body.plausibility(set)
  proof bodies.support_is_at_most_plausibility(@body, set, support, plausibility)
  Assessment { support, plausibility, conflict: @conflict }
}

// Returns the weight on exactly this set, without that on its subsets.
pub fn Evidence.weight_on(self, set: [T]) -> Weight fails Problem {
  claim if @frame.has_all(set) { succeeds } else { fails :unknown_possibility(_) }
  claim if @frame.subset(set) returns asked {
    succeeds and result.is_fraction(@body.tally.on(asked), @body.total.value())
  }

  @body.weight_on(@frame.subset(set))
}

// Lists each set that has any weight. Smaller sets come first, and ties are in the frame's order.
pub fn Evidence.masses(self) -> List<Mass<T>> {
  claim totals_one(result) and @has_weights(result)
  claim result.size == @body.tally.shares.size
  claim every mass in result {
    can_weigh(@frame, mass.on, mass.weight) and not mass.weight.is_zero()
  }

  var sets = @body.tally.shares.keys().map(set => (set.positions(), set))
  spec unsorted = sets
  sets.sort_by(((positions, _)) => (positions.size, positions[..]))
  listed = sets.map(((_, set)) => Mass { on: @frame.members(set), weight: @body.weight_on(set) })
  proof {
    permutation_map(sets, unsorted, pair => pair.1)
    prove identical(unsorted.map(pair => pair.1), @body.tally.shares.keys())
    listed_masses(self, sets.map(pair => pair.1), listed)
  }

  listed
}

// Allows for the chance that the source is unreliable, by moving that fraction of every weight to
// the whole frame. For a source that's 90% reliable, the rate is 10%.
pub fn Evidence.discounted_by(self, rate: Weight) -> Evidence<T> {
  claim identical(result.frame, @frame) and result.body.is_discounted(@body, rate)
  claim result.conflict == @conflict and result.discarded == @discarded

  @with_weights(@frame, @body.discounted_by(rate))
}

// Restates the evidence in coarser categories. Each set's weight goes to the categories that it
// touches. Every category needs at least one member.
pub fn Evidence.coarsened<T: Key + Copy + Owned + Shown, Coarse: Key + Copy + Owned + Shown, E>(
  self,
  coarse: Frame<Coarse>,
  category_of: fn(T) -> Coarse fails E,
) -> Evidence<Coarse> fails Problem | E {
  claim succeeds == @frame.maps_onto(coarse, category_of)
  claim if @frame.categories(coarse, category_of) returns categories {
    succeeds and identical(result.frame, coarse) and result.body.is_coarsening_of(@body, categories)
  }

  claim if succeeds {
    result.conflict == @conflict and result.discarded == @discarded
  }

  @with_weights(coarse, @body.coarsened(coarse.whole(), @frame.categories(coarse, category_of)))
}

// Restates the evidence in finer possibilities, given the same function that would coarsen them.
// A category's weight goes to its members as one set, and isn't divided among them.
pub fn Evidence.refined<T: Key + Copy + Owned + Shown, Fine: Key + Copy + Owned + Shown, E>(
  self,
  fine: Frame<Fine>,
  category_of: fn(Fine) -> T fails E,
) -> Evidence<Fine> fails Problem | E {
  claim succeeds == fine.maps_onto(@frame, category_of)
  claim if fine.categories(@frame, category_of) returns categories {
    succeeds and identical(result.frame, fine) and result.body.is_refinement_of(@body, categories)
  }

  claim if succeeds {
    result.conflict == @conflict and result.discarded == @discarded
  }

  @with_weights(fine, @body.refined(fine.whole(), fine.categories(@frame, category_of)))
}

// Keeps the record of conflict, with other weights.
fn Evidence.with_weights<T: Key + Copy + Owned + Shown, U: Key + Copy + Owned + Shown>(
  self,
  frame: Frame<U>,
  take body: Body,
) -> Evidence<U> {
  proved require body.whole == frame.whole()

  Evidence { frame, body, conflict: @conflict, discarded: @discarded }
}

// The claims above use these definitions.

// Dempster's rule only discards weight that clashed, and never all of it.
spec fn is_possible_record(conflict: Weight, discarded: Weight) -> Bool {
  discarded.is_at_most(conflict) and not discarded.is_one()
}

// Whether the evidence is about this frame, and has no conflict on its record.
spec fn Evidence.is_source_on(self, frame: Frame<T>) -> Bool {
  identical(@frame, frame) and @conflict.is_zero() and @discarded.is_zero()
}

spec fn can_weigh<T: Key + Copy + Owned + Shown>(
  frame: Frame<T>,
  set: [T],
  weight: Weight,
) -> Bool {
  frame.has_all(set) and (set.size > 0 or weight.is_zero())
}

spec fn totals_one<T: Key + Copy + Owned + Shown>(masses: [Mass<T>]) -> Bool {
  total_of(masses.map(mass => Fraction.of(mass.weight))).is_one()
}

// Whether each set has the total of the weights that are listed for it.
internal spec fn Evidence.has_weights(self, masses: [Mass<T>]) -> Bool {
  every set: Subset {
    given = masses.map(mass => Fraction.of(mass.weight).only_if(@frame.is_set_of(set, mass.on)))
    @body.weight(set).equals(total_of(given))
  }
}

// Whether the listed set has this weight, and the whole frame has the rest.
spec fn Evidence.is_simple(self, listed: [T], weight: Weight) -> Bool {
  every set: Subset {
    on_listed = Fraction.of(weight).only_if(@frame.is_set_of(set, listed))
    on_whole = Fraction.of(weight).complement().only_if(set == @frame.whole())
    @body.weight(set).equals(on_listed.plus(on_whole))
  }
}
