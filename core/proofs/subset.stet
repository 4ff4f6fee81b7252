// Lemmas that tie a Subset's words to its members.

part of subset

spec fn Word.has(self, n: Int) -> Bool { n >= 0 and n / 64 == @index and has_bit(@bits, n % 64) }

spec fn is_set_in(words: [Word], n: Int) -> Bool {
  any word in words { word.has(n) }
}

spec fn is_in_order(words: [Word]) -> Bool {
  every later in 0..words.size {
    every earlier in 0..later { words[earlier].index < words[later].index }
  }
}

spec fn members_at(index: WordIndex, bits: u64) -> [Size] {
  decreases bits
  claim result.size == bits.count_ones()
  claim every n in result { n >= 64 * index + bits.trailing_zeros() }
  claim is_ascending(result)
  claim every n: Int { lists(result, n) == Word { index, bits }.has(n) }

  if bits == 0 { return [] }
  [Size(64 * index + bits.trailing_zeros())] + members_at(index, bits & (bits - 1))
}

spec fn members_in(words: [Word]) -> [Size] {
  claim result.size == words.sum(word => word.bits.count_ones())
  claim every n: Int { lists(result, n) == is_set_in(words, n) }
  claim if is_in_order(words) { is_ascending(result) }

  last = words.last() else return []
  members_in(words[..words.size - 1]) + members_at(last.index, last.bits)
}

proof fn shared_bit_is_member(a: Subset, b: Subset, index: Int) {
  require a.bits_at(index) & b.bits_at(index) != 0
  claim any n: Int { a.has(n) and b.has(n) }

  bits = a.bits_at(index) & b.bits_at(index)
  member = 64 * index + bits.trailing_zeros()
  prove a.has(member) and b.has(member)
}

proof fn extra_bit_is_member(a: Subset, b: Subset, index: Int) {
  require a.bits_at(index) & ~b.bits_at(index) != 0
  claim any n: Int { a.has(n) and not b.has(n) }

  bits = a.bits_at(index) & ~b.bits_at(index)
  member = 64 * index + bits.trailing_zeros()
  prove a.has(member) and not b.has(member)
}

pub proof fn same_members(a: Subset, b: Subset) {
  require every n: Int { a.has(n) == b.has(n) }
  claim a == b

  prove every i: Size { a.bits_at(i) == b.bits_at(i) } by {
    if a.bits_at(i) & ~b.bits_at(i) != 0 { extra_bit_is_member(a, b, i) }
    if b.bits_at(i) & ~a.bits_at(i) != 0 { extra_bit_is_member(b, a, i) }
  }

  same_members_sorted(a.words, b.words, (x, y) => x.index < y.index)
}

pub proof fn groups_give_refinement(
  coarse: Subset,
  fine: Subset,
  members: [List<Size>],
  categories: [Size],
) {
  require is_grouping(members, categories)
  require every n: Int {
    fine.has(n) == any category, group in members { coarse.has(category) and lists(group, n) }
  }

  claim fine.is_refinement_of(coarse, categories)
}

pub proof fn same_ascending(a: [Size], b: [Size]) {
  require is_ascending(a), is_ascending(b), every n: Int { lists(a, n) == lists(b, n) }
  claim a == b
}

proof fn members_within(set: Subset, other: Subset) {
  claim is_ascending(set.members().filter(n => other.has(n)))
  claim every m: Int {
    lists(set.members().filter(n => other.has(n)), m) == (set.has(m) and other.has(m))
  }
}

// The members that two sets share can be counted in either.
pub proof fn shared_count(a: Subset, b: Subset) {
  claim a.count_in(b) == b.count_in(a)

  members_within(a, b)
  members_within(b, a)
  same_ascending(a.members().filter(n => b.has(n)), b.members().filter(n => a.has(n)))
}

pub proof fn intersection_count(a: Subset, b: Subset, both: Subset) {
  require every n: Int { both.has(n) == (a.has(n) and b.has(n)) }
  claim both.members().size == a.count_in(b)

  members_within(a, b)
  same_ascending(both.members(), a.members().filter(n => b.has(n)))
}
