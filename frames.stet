// The possibilities that evidence is about, and the translation between them and their positions.

import ./core/bodies { is_partition }
import ./core/problem { Problem }
import ./core/subset { Subset }

// A list of possibilities, of which exactly one is true. Each can be a case of a variant, a Text, a
// number, or a tuple or record of those. Copies of a frame share their memory.
pub type Frame<T: Key + Copy + Owned + Shown> { index: Frozen<Index<T>> }
  claim @index.possibilities.size > 0
  claim every n: Int { @index.whole.has(n) == (0 <= n < @index.possibilities.size) }
  // The list and the map are each other's inverse, so no possibility is listed twice.
  claim every position, possibility in @index.possibilities {
    @index.positions.get(possibility) == position
  }

  claim every possibility, position in @index.positions {
    position < @index.possibilities.size and @index.possibilities[position] == possibility
  }

data Index<T: Key + Copy + Owned + Shown> {
  possibilities: List<T>,
  positions: Map<T, Size>,
  whole: Subset,
}

pub Frame is Equal

pub fn Frame.of(possibilities: [T]) -> Frame<T> fails Problem {
  claim succeeds == (possibilities.size > 0 and has_no_repeats(possibilities))
  claim if succeeds { result.possibilities() == possibilities }

  if possibilities.is_empty() { fail :no_possibilities }
  var positions = Map<T, Size>()
  for position, possibility in possibilities {
    invariant every at in 0..position { positions.get(possibilities[at]) == at }
    invariant every seen, at in positions { at < position and possibilities[at] == seen }

    // Two things that share a name would otherwise be silently treated as one.
    if positions.has(possibility) { fail :repeated_possibility("{possibility}") }
    positions[possibility] = position
  }

  whole = Subset.of(List.filled_by(possibilities.size, position => position))
  Frame { index: Frozen.of(Index { possibilities: copy possibilities, positions, whole }) }
}

pub fn Frame.possibilities(self) -> [T] { @index.possibilities }

internal fn Frame.whole(self) -> read Subset { @index.whole }

// A possibility that isn't in the frame is refused, since a misspelled one would otherwise look
// like one that the evidence had ruled out.
internal fn Frame.position(self, possibility: T) -> Size fails Problem {
  claim if @possibilities().has(possibility) {
    succeeds and result < @possibilities().size and @possibilities()[result] == possibility
  } else {
    fails :unknown_possibility(_)
  }

  @index.positions.get(possibility) else fail :unknown_possibility("{possibility}")
}

internal fn Frame.subset(self, possibilities: [T]) -> Subset fails Problem {
  claim if @has_all(possibilities) {
    succeeds and result.is_within(@whole()) and @is_set_of(result, possibilities)
  } else {
    fails :unknown_possibility(_)
  }

  Subset.of(possibilities.map(possibility => @position(possibility)))
}

internal fn Frame.members(self, subset: Subset) -> List<T> {
  proved require subset.is_within(@whole())
  claim @has_all(result) and @is_set_of(subset, result)

  subset.positions().map(position => @index.possibilities[position])
}

// Returns the position in `coarse` of each possibility's category. A category with no members is
// refused. Coarsening would rule it out on no evidence, and refining would lose its weight.
internal fn Frame.categories<T: Key + Copy + Owned + Shown, Category: Key + Copy + Owned + Shown, E>(
  self,
  coarse: Frame<Category>,
  category_of: fn(T) -> Category fails E,
) -> List<Size> fails Problem | E {
  claim if succeeds { is_partition(@whole(), coarse.whole(), result) }
  claim if succeeds {
    every n, possibility in @possibilities() {
      category_of(possibility) == coarse.possibilities()[result[n]]
    }
  }

  claim succeeds == @maps_onto(coarse, category_of)

  categories = @possibilities().map(possibility => coarse.position(category_of(possibility)))
  prove every category in categories { category < coarse.possibilities().size }
  prove every n, possibility in @possibilities() {
    category_of(possibility) == coarse.possibilities()[categories[n]]
  }

  used = Subset.of(categories)
  for position, category in coarse.possibilities() {
    invariant every done in coarse.possibilities()[..position] {
      any possibility in @possibilities() { category_of(possibility) == done }
    }

    prove used.has(position)
      == any possibility in @possibilities() { category_of(possibility) == category }
    if not used.has(position) { fail Problem.empty_category("{category}") }
  }

  categories
}

// Returns each possibility's position in a frame that lists the same ones in another order.
internal fn Frame.positions_in(self, other: Frame<T>) -> List<Size> fails Problem {
  claim if @has_same_possibilities(other) {
    succeeds and @has_positions(other, result)
  } else {
    fails :different_frames
  }

  @categories(other, possibility => possibility) catch _ { fail :different_frames }
}

// The claims above use these definitions.

internal spec fn has_no_repeats<T: Key + Copy + Owned + Shown>(possibilities: [T]) -> Bool {
  every later in 0..possibilities.size {
    every earlier in 0..later { possibilities[earlier] != possibilities[later] }
  }
}

internal spec fn Frame.has_all(self, listed: [T]) -> Bool {
  every possibility in listed { @possibilities().has(possibility) }
}

// Whether the set has the position of each listed possibility, and nothing else.
internal spec fn Frame.is_set_of(self, set: Subset, listed: [T]) -> Bool {
  every n: Int {
    set.has(n) == (0 <= n < @possibilities().size and listed.has(@possibilities()[n]))
  }
}

// Whether each possibility has a category in `coarse`, and each of those has a member.
internal spec fn Frame.maps_onto<T: Key + Copy + Owned + Shown, Category: Key + Copy + Owned + Shown, E>(
  self,
  coarse: Frame<Category>,
  category_of: fn(T) -> Category fails E,
) -> Bool {
  (every possibility in @possibilities() {
    category_of(possibility) returns category and coarse.possibilities().has(category)
  })
    and every category in coarse.possibilities() {
      any possibility in @possibilities() {
        category_of(possibility) returns found and found == category
      }
    }
}

internal spec fn Frame.has_same_possibilities(self, other: Frame<T>) -> Bool {
  @has_all(other.possibilities()) and other.has_all(@possibilities())
}

// Whether `positions` says where each of these possibilities is in the other frame.
internal spec fn Frame.has_positions(self, other: Frame<T>, positions: [Size]) -> Bool {
  positions.size == @possibilities().size
    and is_partition(@whole(), other.whole(), positions)
    and every n, possibility in @possibilities() {
      other.possibilities().get(positions[n]) == possibility
    }
}

// Whether a set of this frame's positions and a set of the other's have the same possibilities.
internal spec fn Frame.is_same_set(self, mine: Subset, other: Frame<T>, theirs: Subset) -> Bool {
  mine.is_within(@whole())
    and theirs.is_within(other.whole())
    and every n, possibility in @possibilities() {
      every m, same in other.possibilities() { possibility != same or mine.has(n) == theirs.has(m) }
    }
}
