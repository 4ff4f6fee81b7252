// A set of possibilities, as one bit for each position in a frame. Unlike a BitSet, it can be the
// key of a Map.

part proofs/subset

// Each set has one form, so `==` compares members.
pub type Subset { words: List<Word> }
  claim is_in_order(@words)
  // Each word holds a member, so a small set is small in a frame of any size.
  claim every word in @words { word.bits != 0 }

// The bits for the 64 positions that start at `64 * index`.
data Word { index: WordIndex, bits: u64 }

// A list has room for one word at each index, and no frame comes near that.
type WordIndex = Int where 0 <= it < Size.max_items()

pub Subset is Equal

pub fn Subset.empty() -> Subset {
  claim every n: Int { not result.has(n) }

  Subset { words: [] }
}

pub fn Subset.of(positions: [Size]) -> Subset {
  claim every n: Int { result.has(n) == lists(positions, n) }

  var sorted = copy positions, words = List<Word>()
  sorted.sort_by_int(position => position)
  for at, position in sorted {
    invariant every word in words { at > 0 and word.index <= sorted[at - 1] / 64 }
    invariant every n: Int { is_set_in(words, n) == lists(sorted[..at], n) }

    index = position / 64
    bit = u64(1) << (position % 64)
    if words.last()?.index == index {
      words[words.size - 1].bits |= bit
    } else {
      words.push(Word { index, bits: bit })
    }
  }

  Subset { words }
}

// A word that isn't stored is zero.
fn Subset.bits_at(self, index: Int) -> u64 {
  claim every word in @words { word.index != index or result == word.bits }
  claim result == 0 or any word in @words { word.index == index }
  claim never panics
  claim terminates

  // In a set with no gaps, there's no need to search.
  if @words.get(index) is some(word) and word.index == index { return word.bits }

  at = @words.partition_point(word => word.index < index)
  if @words.get(at) is some(word) and word.index == index { word.bits } else { 0 }
}

pub fn Subset.has(self, position: Int) -> Bool {
  claim result == is_set_in(@words, position)

  position >= 0 and (@bits_at(position / 64) >> (position % 64)) & 1 == 1
}

pub fn Subset.is_empty(self) -> Bool {
  claim result == every n: Int { not @has(n) }

  proof if not @words.is_empty() { shared_bit_is_member(self, self, @words[0].index) }
  @words.is_empty()
}

// Whether the set has exactly one member. Unlike `count`, it's as quick for a large set.
pub fn Subset.is_single(self) -> Bool {
  claim if result {
    any only: Int {
      every n: Int { @has(n) == (n == only) }
    }
  }

  claim never panics
  claim terminates

  is_single = @words.size == 1 and @words[0].bits.count_ones() == 1
  proof if is_single {
    prove every n: Int { @has(n) == (n == @members()[0]) }
  }

  is_single
}

pub fn Subset.count(self) -> Size {
  claim result == @members().size

  @words.sum(word => word.bits.count_ones())
}

// What the set counts for against a limit: 8 for its place in a tally, and 1 for each word that it
// would need in the worst order of the frame's possibilities.
pub fn Subset.size_in(self, whole: Subset) -> Size { 8 + min(@count(), whole.words.size) }

// Returns the positions in ascending order.
pub fn Subset.positions(self) -> List<Size> {
  claim every n: Int { @has(n) == lists(result, n) }
  claim result == @members()

  var positions = List<Size>()
  for at, word in @words {
    // The members in the earlier words have been listed.
    invariant every n: Int { lists(positions, n) == is_set_in(@words[..at], n) }
    invariant positions == members_in(@words[..at])

    var rest = word.bits
    while rest != 0 {
      invariant rest & ~word.bits == 0
      invariant positions + members_at(word.index, rest)
        == members_in(@words[..at]) + members_at(word.index, word.bits)
      invariant every n: Int {
        lists(positions, n)
          == (is_set_in(@words[..at], n) or word.has(n) and not has_bit(rest, n % 64))
      }

      positions.push(64 * word.index + rest.trailing_zeros())
      rest &= rest - 1
    }
  }

  positions
}

// Returns the highest value that any member has. A decision does this for every set many times
// over, and listing the positions first would take most of its time.
pub fn Subset.highest(self, value_of: fn(Size) -> i128) -> i128 {
  claim every n in @members() { value_of(n) <= result }
  claim @members().size == 0 or any n in @members() { value_of(n) == result }

  var highest = i128.min_value()
  spec var seen = List<Size>()
  for at, word in @words {
    invariant seen == members_in(@words[..at])
    invariant every n in seen { value_of(n) <= highest }
    invariant if seen.size == 0 {
      highest == i128.min_value()
    } else {
      any n in seen { value_of(n) == highest }
    }

    var rest = word.bits
    while rest != 0 {
      invariant seen + members_at(word.index, rest)
        == members_in(@words[..at]) + members_at(word.index, word.bits)
      invariant every n in seen { value_of(n) <= highest }
      invariant if seen.size == 0 {
        highest == i128.min_value()
      } else {
        any n in seen { value_of(n) == highest }
      }

      spec seen += [64 * word.index + rest.trailing_zeros()]
      highest = max(highest, value_of(64 * word.index + rest.trailing_zeros()))
      rest &= rest - 1
    }
  }

  highest
}

pub fn Subset.intersection(self, other: Subset) -> Subset {
  claim every n: Int { result.has(n) == (@has(n) and other.has(n)) }
  claim never panics
  claim terminates

  // Going through the smaller set makes it quick to cut a few members from the whole frame.
  small = if @words.size <= other.words.size { self } else { other }
  large = if @words.size <= other.words.size { other } else { self }
  var words = List<Word>()
  words.reserve(small.words.size)
  for at, word in small.words {
    invariant every kept in words {
      kept.bits != 0 and at > 0 and kept.index <= small.words[at - 1].index
    }

    invariant every n: Int {
      is_set_in(words, n) == (is_set_in(small.words[..at], n) and large.has(n))
    }

    bits = word.bits & large.bits_at(word.index)
    if bits != 0 { words.push(Word { index: word.index, bits }) }
  }

  Subset { words }
}

pub fn Subset.without(self, other: Subset) -> Subset {
  claim every n: Int { result.has(n) == (@has(n) and not other.has(n)) }
  claim never panics
  claim terminates

  var words = List<Word>()
  for at, word in @words {
    invariant every kept in words {
      kept.bits != 0 and at > 0 and kept.index <= @words[at - 1].index
    }

    invariant every n: Int {
      is_set_in(words, n) == (is_set_in(@words[..at], n) and not other.has(n))
    }

    bits = word.bits & ~other.bits_at(word.index)
    if bits != 0 { words.push(Word { index: word.index, bits }) }
  }

  Subset { words }
}

// Going through the set takes a step for each of its words.
pub fn Subset.word_count(self) -> Size { @words.size }

pub fn Subset.union(self, other: Subset) -> Subset {
  claim every n: Int { result.has(n) == (@has(n) or other.has(n)) }
  claim never panics
  claim terminates

  var words = List<Word>(), mine = 0, theirs = 0
  words.reserve(max(@words.size, other.words.size))
  while mine < @words.size or theirs < other.words.size {
    invariant 0 <= mine <= @words.size and 0 <= theirs <= other.words.size
    invariant is_in_order(words)
      and (words.is_empty() or words.size <= words[words.size - 1].index + 1)
    invariant every word in words {
      word.bits != 0
        and (mine == @words.size or word.index < @words[mine].index)
        and (theirs == other.words.size or word.index < other.words[theirs].index)
    }

    invariant every n: Int {
      is_set_in(words, n) == (is_set_in(@words[..mine], n) or is_set_in(other.words[..theirs], n))
    }

    decreases @words.size - mine + other.words.size - theirs

    if theirs == other.words.size
        or mine < @words.size and @words[mine].index < other.words[theirs].index {
      words.push(@words[mine])
      mine += 1
    } else if mine == @words.size or other.words[theirs].index < @words[mine].index {
      words.push(other.words[theirs])
      theirs += 1
    } else {
      words.push(Word {
        index: @words[mine].index,
        bits: @words[mine].bits | other.words[theirs].bits,
      })

      mine += 1
      theirs += 1
    }
  }

  Subset { words }
}

// Builds the union of many sets. Calling `union` for each would copy all the members so far.
pub type Gathering { bits: List<u64> }

pub fn Gathering.new() -> Gathering {
  claim every n: Int { not result.has(n) }

  Gathering { bits: [] }
}

pub fn Gathering.add(edit self, set: Subset) {
  claim every n: Int { @has(n) == ((old self).has(n) or set.has(n)) }

  for at, word in set.words {
    invariant every n: Int {
      @has(n) == ((old self).has(n) or is_set_in(set.words[..at], n))
    }

    @bits.grow_to(word.index + 1, 0)
    @bits[word.index] |= word.bits
  }
}

fn Gathering.add_one(edit self, position: Size) {
  claim every n: Int { @has(n) == ((old self).has(n) or n == position) }

  index = position / 64
  if index >= @bits.size { @bits.grow_to(index + 1, 0) }
  @bits[index] |= u64(1) << (position % 64)
}

pub fn Gathering.to_set(self) -> Subset {
  claim every n: Int { result.has(n) == @has(n) }

  var words = List<Word>()
  for index, bits in @bits {
    invariant every word in words { word.bits != 0 and word.index < index }
    invariant every n: Int { is_set_in(words, n) == (n / 64 < index and @has(n)) }

    if bits != 0 { words.push(Word { index, bits }) }
  }

  Subset { words }
}

pub spec fn Gathering.has(self, n: Int) -> Bool {
  n >= 0 and n / 64 < @bits.size and has_bit(@bits[n / 64], n % 64)
}

spec fn Gathering.has_categories_of(self, positions: [Size], categories: [Size]) -> Bool {
  (every position in positions { position < categories.size }) and every n: Int {
    @has(n) == any position in positions { categories[position] == n }
  }
}

pub fn Subset.is_within(self, other: Subset) -> Bool {
  claim result == every n: Int { not @has(n) or other.has(n) }

  prove every word in @words {
    if word.bits & ~other.bits_at(word.index) != 0 {
      any n: Int { @has(n) and not other.has(n) }
    }
  } by {
    extra_bit_is_member(self, other, word.index)
  }

  @words.all(word => word.bits & ~other.bits_at(word.index) == 0)
}

pub fn Subset.overlaps(self, other: Subset) -> Bool {
  claim result == any n: Int { @has(n) and other.has(n) }
  claim never panics
  claim terminates

  if @words.size <= other.words.size { @finds_any_in(other) } else { other.finds_any_in(self) }
}

fn Subset.finds_any_in(self, other: Subset) -> Bool {
  claim result == any n: Int { @has(n) and other.has(n) }
  claim never panics
  claim terminates

  prove every word in @words {
    if word.bits & other.bits_at(word.index) != 0 {
      any n: Int { @has(n) and other.has(n) }
    }
  } by {
    shared_bit_is_member(self, other, word.index)
  }

  @words.any(word => word.bits & other.bits_at(word.index) != 0)
}

// In the functions below, `categories` has the coarse position for each fine one.

// Returns the categories that have a member in this set.
pub fn Subset.coarsened(self, categories: [Size]) -> Subset {
  claim result.is_coarsening_of(self, categories)
  claim every n: Int {
    if @has(n) { n < categories.size and result.has(categories[n]) }
  }

  // Sorting suits a few members, and a bit for every category suits many.
  if @count() < categories.size / 64 {
    return Subset.of(@positions().map(position => categories[position]))
  }

  var touched = Gathering.new()
  for at, word in @words {
    invariant touched.has_categories_of(members_in(@words[..at]), categories)

    spec var seen = copy members_in(@words[..at])
    var rest = word.bits
    while rest != 0 {
      invariant seen + members_at(word.index, rest)
        == members_in(@words[..at]) + members_at(word.index, word.bits)
      invariant touched.has_categories_of(seen, categories)

      spec seen += [64 * word.index + rest.trailing_zeros()]
      touched.add_one(categories[64 * word.index + rest.trailing_zeros()])
      rest &= rest - 1
    }
  }

  touched.to_set()
}

// Returns the fine positions that are in each category.
pub fn members_by_category(categories: [Size]) -> List<List<Size>> {
  claim is_grouping(result, categories)

  count = if categories.max() is some(last) { last + 1 } else { 0 }
  var members = List.filled(count, List<Size>())
  for position, category in categories { members[category].push(position) }

  members
}

// Returns all the members of the categories in this set.
pub fn Subset.refined(self, members: [List<Size>]) -> Subset {
  claim every n: Int {
    result.has(n) == any category, group in members { @has(category) and lists(group, n) }
  }

  categories = @positions()
  var found = List<Size>()
  for at, category in categories {
    invariant every done in categories[..at] { done < members.size }
    invariant every n: Int {
      lists(found, n) == any done in categories[..at] { lists(members[done], n) }
    }

    found.extend(members[category])
  }

  Subset.of(found)
}

// The set's positions, in ascending order.
pub spec fn Subset.members(self) -> [Size] {
  opaque

  claim is_ascending(result) and every n: Int { lists(result, n) == @has(n) }

  members_in(@words)
}

pub spec fn Subset.count_in(self, other: Subset) -> Int { @members().count(n => other.has(n)) }

pub spec fn is_ascending(positions: [Size]) -> Bool {
  every later in 0..positions.size {
    every earlier in 0..later { positions[earlier] < positions[later] }
  }
}

pub spec fn is_grouping(members: [List<Size>], categories: [Size]) -> Bool {
  (every category in categories { category < members.size }) and every category, group in members {
    every n: Int {
      lists(group, n) == (0 <= n < categories.size and categories[n] == category)
    }
  }
}

pub spec fn lists(positions: [Size], n: Int) -> Bool {
  any position in positions { position == n }
}

// Whether this set has just the categories that have a member in `fine`.
pub spec fn Subset.is_coarsening_of(self, fine: Subset, categories: [Size]) -> Bool {
  opaque

  every n: Int {
    @has(n) == any position: Int {
      fine.has(position) and position < categories.size and categories[position] == n
    }
  }
}

// Whether this set has just the members of the categories in `coarse`.
pub spec fn Subset.is_refinement_of(self, coarse: Subset, categories: [Size]) -> Bool {
  opaque

  every n: Int {
    @has(n) == (0 <= n < categories.size and coarse.has(categories[n]))
  }
}
