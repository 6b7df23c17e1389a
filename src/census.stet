// Counts the members of a set of bits. BitSet.count does the same, but a proof can't tell what that
// gives.
import bitset { BitSet }

// How many of the numbers below `limit` the set has.
pub spec fn members_below(set: BitSet, limit: Int) -> Int {
  range_list(0, limit).count(number => set.has(number))
}

pub spec fn size_of(set: BitSet) -> Int {
  opaque
  set.key().sum(word => word.count_ones())
}

pub fn count_members(set: BitSet) -> Size {
  claim result == size_of(set)

  set.key().sum(word => word.count_ones())
}

spec fn has_bit(word: u64, bit: Int) -> Bool { 0 <= bit < 64 and ((word >> bit) & 1) == 1 }

// The next four lemmas count a set's bits, then its words, and then the numbers past its end.
proof fn counts_bits(word: u64) {
  claim word.count_ones() == range_list(0, 64).count(bit => has_bit(word, bit))
}

proof fn counts_part_of_word(set: BitSet, at: Int, bits: Int) {
  require 0 <= at < set.key().size and 0 <= bits <= 64
  claim members_below(set, 64 * at + bits)
    == members_below(set, 64 * at) + range_list(0, bits).count(bit => has_bit(set.key()[at], bit))

  if bits > 0 {
    counts_part_of_word(set, at, bits - 1)
    prove set.has(64 * at + bits - 1) == has_bit(set.key()[at], bits - 1)
  }
}

proof fn counts_words(set: BitSet, words: Int) {
  require 0 <= words <= set.key().size
  claim members_below(set, 64 * words) == set.key()[..words].sum(word => word.count_ones())

  if words > 0 {
    counts_words(set, words - 1)
    counts_part_of_word(set, words - 1, 64)
    counts_bits(set.key()[words - 1])
  }
}

proof fn ignores_empty_range(set: BitSet, from: Int, to: Int) {
  require 0 <= from <= to and every number: Size { number < from or not set.has(number) }
  claim members_below(set, to) == members_below(set, from)

  if from < to { ignores_empty_range(set, from, to - 1) }
}

// A set's size is its number of members.
pub proof fn size_counts_members(set: BitSet, limit: Int) {
  require limit >= 0 and every number: Size { number < limit or not set.has(number) }
  claim size_of(set) == members_below(set, limit)

  end = 64 * set.key().size
  counts_words(set, set.key().size)
  if limit <= end {
    ignores_empty_range(set, limit, end)
  } else {
    ignores_empty_range(set, end, limit)
  }
}

pub proof fn grows_by_one(set: BitSet, was: BitSet, added: Size) {
  require not was.has(added) and every it: Size { set.has(it) == (it == added or was.has(it)) }
  claim size_of(set) == size_of(was) + 1

  limit = 64 * max(set.key().size, was.key().size)
  size_counts_members(set, limit)
  size_counts_members(was, limit)
  count_differs_at(range_list(0, limit), added, it => set.has(it), it => was.has(it))
}

test "a set has as many members as BitSet.count says" (numbers: List<u8>, removed: List<u8>) {
  var set = BitSet.of(numbers.map(number => Size(number)))
  for number in removed { set.remove(number) }
  expect count_members(set) == set.count()
}
