// Lemmas that tie a Subset's words to its members.

part of subset

spec fn is_set_in(words: [u64], n: Int) -> Bool {
  0 <= n < 64 * words.size and (words[n / 64] >> (n % 64)) & 1 == 1
}

proof fn lowest_bit(word: u64) {
  require word != 0
  claim word.trailing_zeros() < 64 and has_bit(word, word.trailing_zeros())
  claim every k in 0..64 {
    has_bit(word & (word - 1), k) == (has_bit(word, k) and k != word.trailing_zeros())
  }
}

proof fn same_bits(a: u64, b: u64) { claim a == b or a & ~b != 0 or b & ~a != 0 }

proof fn shared_bit_is_member(a: Subset, b: Subset, index: Int) {
  require a.word(index) & b.word(index) != 0
  claim any n: Int { a.has(n) and b.has(n) }

  bits = a.word(index) & b.word(index)
  lowest_bit(bits)
  member = 64 * index + bits.trailing_zeros()
  prove a.has(member) and b.has(member)
}

proof fn extra_bit_is_member(a: Subset, b: Subset, index: Int) {
  require a.word(index) & ~b.word(index) != 0
  claim any n: Int { a.has(n) and not b.has(n) }

  bits = a.word(index) & ~b.word(index)
  lowest_bit(bits)
  member = 64 * index + bits.trailing_zeros()
  prove a.has(member) and not b.has(member)
}

pub proof fn same_members(a: Subset, b: Subset) {
  require every n: Int { a.has(n) == b.has(n) }
  claim a == b

  prove every i in 0..max(a.words.size, b.words.size) { a.word(i) == b.word(i) } by {
    if a.word(i) & ~b.word(i) != 0 { extra_bit_is_member(a, b, i) }
    if b.word(i) & ~a.word(i) != 0 { extra_bit_is_member(b, a, i) }
    same_bits(a.word(i), b.word(i))
  }
}
