// A set of possibilities, as one bit for each position in a frame. Unlike a BitSet, it can be the
// key of a Map.

part proofs/subset

// The last word is never zero, so each set has one form, and `==` compares members.
pub type Subset { words: List<u64> }
  claim @words.is_empty() or @words[@words.size - 1] != 0
  // Each word holds a member, so a small set is small in a frame of any size.
  claim every word in @words { word != 0 }

pub Subset is Equal

pub fn Subset.empty() -> Subset { Subset { words: [] } }

pub fn Subset.of(positions: [Size]) -> Subset {
  claim every n: Int { result.has(n) == lists(positions, n) }

  last = positions.max() else return Subset.empty()
  var words = List.filled(last / 64 + 1, u64(0))
  for at, position in positions {
    invariant every n: Int { is_set_in(words, n) == lists(positions[..at], n) }

    words[position / 64] |= u64(1) << (position % 64)
  }

  trimmed(words)
}

fn trimmed(take words: List<u64>) -> Subset {
  claim every n: Int { result.has(n) == is_set_in(old words, n) }

  while words.last() == 0 { _ = words.pop() }
  Subset { words }
}

// Every word past the stored ones is zero.
fn Subset.word(self, index: Int) -> u64 { @words.get(index) else 0 }

pub fn Subset.has(self, position: Int) -> Bool {
  position >= 0 and (@word(position / 64) >> (position % 64)) & 1 == 1
}

pub fn Subset.is_empty(self) -> Bool {
  claim result == every n: Int { not @has(n) }

  proof if not @words.is_empty() { shared_bit_is_member(self, self, @words.size - 1) }
  @words.is_empty()
}

// Returns the positions in ascending order.
pub fn Subset.positions(self) -> List<Size> {
  claim every n: Int { @has(n) == lists(result, n) }

  var positions = List<Size>()
  for index, word in @words {
    // The members in the earlier words have been listed.
    invariant every n: Int { lists(positions, n) == (@has(n) and n < 64 * index) }

    var rest = word
    while rest != 0 {
      invariant rest & ~word == 0
      invariant every n: Int {
        lists(positions, n)
          == (@has(n) and (n < 64 * index or n / 64 == index and not has_bit(rest, n % 64)))
      }

      positions.push(64 * index + rest.trailing_zeros())
      rest &= rest - 1
    }
  }

  positions
}

pub fn Subset.intersection(self, other: Subset) -> Subset {
  claim every n: Int { result.has(n) == (@has(n) and other.has(n)) }
  claim never panics
  claim terminates

  trimmed(List.filled_by(min(@words.size, other.words.size), i => @words[i] & other.words[i]))
}

pub fn Subset.union(self, other: Subset) -> Subset {
  claim every n: Int { result.has(n) == (@has(n) or other.has(n)) }
  claim never panics
  claim terminates

  trimmed(List.filled_by(max(@words.size, other.words.size), i => @word(i) | other.word(i)))
}

pub fn Subset.is_within(self, other: Subset) -> Bool {
  claim result == every n: Int { not @has(n) or other.has(n) }

  prove every i in 0..@words.size {
    if @words[i] & ~other.word(i) != 0 {
      any n: Int { @has(n) and not other.has(n) }
    }
  } by {
    extra_bit_is_member(self, other, i)
  }

  every i in 0..@words.size { @words[i] & ~other.word(i) == 0 }
}

pub fn Subset.overlaps(self, other: Subset) -> Bool {
  claim result == any n: Int { @has(n) and other.has(n) }

  prove every i in 0..@words.size {
    if @words[i] & other.word(i) != 0 {
      any n: Int { @has(n) and other.has(n) }
    }
  } by {
    shared_bit_is_member(self, other, i)
  }

  any i in 0..@words.size { @words[i] & other.word(i) != 0 }
}

// In this function and the next, `categories` has the coarse position for each fine one.

// Returns the categories that have a member in this set.
pub fn Subset.coarsened(self, categories: [Size]) -> Subset {
  claim result.is_coarsening_of(self, categories)
  claim every n: Int {
    if @has(n) { n < categories.size and result.has(categories[n]) }
  }

  Subset.of(@positions().map(position => categories[position]))
}

// Returns all the members of the categories in this set.
pub fn Subset.refined(self, categories: [Size]) -> Subset {
  claim result.is_refinement_of(self, categories)

  var members = List<Size>()
  for position, category in categories {
    invariant every n: Int {
      lists(members, n) == (0 <= n < position and @has(categories[n]))
    }

    if @has(category) { members.push(position) }
  }

  Subset.of(members)
}

pub spec fn lists(positions: [Size], n: Int) -> Bool {
  any position in positions { position == n }
}

// Whether this set has just the categories that have a member in `fine`.
pub spec fn Subset.is_coarsening_of(self, fine: Subset, categories: [Size]) -> Bool {
  opaque

  every n: Int {
    @has(n) == any position: Int {
      fine.has(position) and position < categories.size and categories[position] == n
    }
  }
}

// Whether this set has just the members of the categories in `coarse`.
pub spec fn Subset.is_refinement_of(self, coarse: Subset, categories: [Size]) -> Bool {
  opaque

  every n: Int {
    @has(n) == (0 <= n < categories.size and coarse.has(categories[n]))
  }
}
