// The chances that come from dividing each set's weight equally among its members.

part of evidence

pub data Ranked<T: Key + Copy + Owned + Shown> {
  possibility: T,
  support: Weight,
  chance: Weight,
  plausibility: Weight,
}

pub data Ranking<T: Key + Copy + Owned + Shown> {
  // The highest chance is first, and ties are in the frame's order.
  possibilities: List<Ranked<T>>,
  conflict: Weight,
  discarded: Weight,
}

// Returns the chance that the truth is one of these possibilities. Unlike their support and
// plausibility, it depends on how finely the frame is divided.
pub fn Evidence.chance_of(self, hypothesis: [T]) -> Weight fails Problem {
  chances.chance_of(@body, @frame.subset(hypothesis))
}

// Lists every possibility by its chance, even one that the evidence rules out.
pub fn Evidence.ranking(self) -> Ranking<T> {
  listed = @frame.possibilities()
  possibilities = chances.ranked(@body, listed.size).map(prospect => Ranked {
    possibility: listed[prospect.position],
    support: prospect.support,
    chance: prospect.chance,
    plausibility: prospect.plausibility,
  })

  Ranking { possibilities, conflict: @conflict, discarded: @discarded }
}
