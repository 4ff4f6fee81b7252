// Evidence about numbered parts, for the scripts here and the tests in tests/. A script can't
// import a .tests file, so these aren't in tests/samples.tests.

import evidence { Evidence, Frame, Mass, Percent, Rule, Weight, combine }
import random

pub fn numbers(count: Size) -> Frame<Int> { Frame.of(List.filled_by(count, n => n)) }

pub fn shuffled(edit rng: random.Rng, count: Size) -> List<Int> {
  var parts = List.filled_by(count, n => Int(n))
  rng.shuffle(edit parts)
  parts
}

pub fn sure_of(frame: Frame<Int>, set: [Int]) -> Evidence<Int> {
  Evidence.simple(frame, set, Weight.one())
}

// Puts an equal weight on each of these sets.
pub fn evenly(frame: Frame<Int>, sets: [List<Int>]) -> Evidence<Int> {
  weight = Weight.ratio(1, sets.size)
  Evidence.of(frame, sets.map(on => Mass { on, weight }))
}

// Puts an equal weight on each part.
pub fn even_table(frame: Frame<Int>) -> Evidence<Int> {
  evenly(frame, frame.possibilities().map(n => [n]))
}

// Puts an equal weight on each of some random sets, which each have about half of the parts.
pub fn random_sets(edit rng: random.Rng, frame: Frame<Int>, count: Size) -> Evidence<Int> {
  evenly(frame, List.filled_by(count, _ => frame.possibilities().filter(_ => rng.below(2) == 0)))
}

// Tests that each clear a different part with this weight. Each doubles the number of sets.
pub fn checklist(frame: Frame<Int>, tests: Size, weight: Percent = 90) -> List<Evidence<Int>> {
  List.filled_by(tests, cleared => {
    Evidence.simple(frame, frame.possibilities().filter(n => n != cleared), Weight.percent(weight))
  })
}

// Sources that take turns to put 37% on each of the first four parts.
pub fn taking_turns(frame: Frame<Int>, count: Size) -> List<Evidence<Int>> {
  List.filled_by(count, n => Evidence.simple(frame, [n % 4], Weight.percent(37)))
}

// Combines each source with what's known so far.
pub fn in_stages(sources: [Evidence<Int>], rule: Rule) -> Evidence<Int> {
  var known = sources[0]
  for source in sources[1..] { known = combine([known, source], rule) }
  known
}
