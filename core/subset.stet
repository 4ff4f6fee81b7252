// A set of possibilities, as one bit for each position in a frame. Unlike a BitSet, it can be the
// key of a Map.

// The last word is never zero, so each set has one form, and `==` compares members.
pub type Subset { words: List<u64> }
  claim @words.is_empty() or @words[@words.size - 1] != 0

pub Subset is Equal

pub fn Subset.empty() -> Subset { Subset { words: [] } }

pub fn Subset.of(positions: [Size]) -> Subset {
  last = positions.max() else return Subset.empty()
  var words = List.filled(last / 64 + 1, u64(0))
  for position in positions { words[position / 64] |= u64(1) << (position % 64) }
  trimmed(words)
}

fn trimmed(take words: List<u64>) -> Subset {
  while words.last() == 0 { _ = words.pop() }
  Subset { words }
}

// Every word past the stored ones is zero.
fn Subset.word(self, index: Int) -> u64 { @words.get(index) else 0 }

pub fn Subset.has(self, position: Int) -> Bool {
  position >= 0 and (@word(position / 64) >> (position % 64)) & 1 == 1
}

pub fn Subset.is_empty(self) -> Bool { @words.is_empty() }

// Returns the positions in ascending order.
pub fn Subset.positions(self) -> List<Size> {
  var positions = List<Size>()
  for index, word in @words {
    var rest = word
    while rest != 0 {
      positions.push(64 * index + rest.trailing_zeros())
      rest &= rest - 1
    }
  }

  positions
}

pub fn Subset.intersection(self, other: Subset) -> Subset {
  trimmed(List.filled_by(min(@words.size, other.words.size), i => @words[i] & other.words[i]))
}

pub fn Subset.union(self, other: Subset) -> Subset {
  trimmed(List.filled_by(max(@words.size, other.words.size), i => @word(i) | other.word(i)))
}

pub fn Subset.is_within(self, other: Subset) -> Bool {
  every i in 0..@words.size { @words[i] & ~other.word(i) == 0 }
}

pub fn Subset.overlaps(self, other: Subset) -> Bool {
  any i in 0..@words.size { @words[i] & other.word(i) != 0 }
}

// In this function and the next, `categories` has the coarse position for each fine one.

// Returns the categories that have a member in this set.
pub fn Subset.coarsened(self, categories: [Size]) -> Subset {
  Subset.of(@positions().map(position => categories[position]))
}

// Returns all the members of the categories in this set.
pub fn Subset.refined(self, categories: [Size]) -> Subset {
  var members = List<Size>()
  for position, category in categories {
    if @has(category) { members.push(position) }
  }

  Subset.of(members)
}
