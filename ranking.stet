// The chances that come from dividing each set's weight equally among its members.

part of evidence

pub data Ranked<T: Key + Copy + Owned + Shown> {
  possibility: T,
  support: Weight,
  chance: Weight,
  plausibility: Weight,
}

pub data Ranking<T: Key + Copy + Owned + Shown> {
  // The highest chance is first, and ties are in the frame's order.
  possibilities: List<Ranked<T>>,
  conflict: Weight,
  discarded: Weight,
}

// Returns the chance that the truth is one of these possibilities. Unlike their support and
// plausibility, it depends on how finely the frame is divided.
pub fn Evidence.chance_of(self, hypothesis: [T]) -> Weight fails Problem {
  claim if @frame.has_all(hypothesis) { succeeds } else { fails :unknown_possibility(_) }
  claim if @frame.subset(hypothesis) returns asked {
    succeeds and Fraction.of(result).equals(chances.chance(@body, asked.members()))
  }

  chances.chance_of(@body, @frame.subset(hypothesis))
}

// Lists every possibility by its chance, even one that the evidence rules out.
pub fn Evidence.ranking(self) -> Ranking<T> {
  claim result.conflict == @conflict and result.discarded == @discarded
  claim total_of(result.possibilities.map(row => Fraction.of(row.chance))).is_one()
  claim result.possibilities.size == @frame.possibilities().size
  claim every n, possibility in @frame.possibilities() {
    any row in result.possibilities { row.possibility == possibility and row.at(n).is_from(@body) }
  }

  claim every later, low in result.possibilities {
    every high in result.possibilities[..later] {
      low.chance.is_at_most(high.chance)
        and (not high.chance.is_at_most(low.chance)
          or is_listed_before(@frame.possibilities(), high.possibility, low.possibility))
    }
  }

  listed = @frame.possibilities()
  prospects = chances.ranked(@body, listed.size)
  possibilities = prospects.map(prospect => Ranked {
    possibility: listed[prospect.position],
    support: prospect.support,
    chance: prospect.chance,
    plausibility: prospect.plausibility,
  })

  prove every i, row in possibilities { identical(row.at(prospects[i].position), prospects[i]) }
  prove identical(
    possibilities.map(row => Fraction.of(row.chance)),
    prospects.map(prospect => Fraction.of(prospect.chance)),
  )
  Ranking { possibilities, conflict: @conflict, discarded: @discarded }
}

// The claims above use these definitions.

internal spec fn Ranked.at(self, position: Size) -> chances.Prospect {
  chances.Prospect { position, support: @support, chance: @chance, plausibility: @plausibility }
}

spec fn is_listed_before<T: Key + Copy + Owned + Shown>(listed: [T], first: T, second: T) -> Bool {
  any later in 0..listed.size {
    listed[later] == second and any earlier in 0..later { listed[earlier] == first }
  }
}
