// Ranks workers by how rare their abilities are, so that a call goes to the one that's easiest to
// spare. An ability is a function, or a label with its value.
//
// Workers compare by their rarest abilities, then by their next rarest, and one that has no more is
// the commoner. That's the same as comparing how many abilities each has to itself, then how many
// it shares with one other, and so on, which takes no sorting when a worker comes or goes.
import bitset { BitSet }
import sorted { SortedMap }
import ./tally { Tally, is_narrowed }

// Level n counts, for each seat, its abilities that just n workers have.
pub type Ranking { levels: SortedMap<Int, Tally> = SortedMap.new() }

// Some abilities that the same seats have.
pub data Kinship { holders: BitSet, abilities: Size }

pub fn Ranking.new() -> Ranking { Ranking {} }

// The seat is one of the holders, and has just joined them.
pub fn Ranking.add(edit self, seat: Size, take kinship: Kinship) {
  @count(kinship.holders, kinship.abilities)
  kinship.holders.remove(seat)
  @count(kinship.holders, -kinship.abilities)
}

// The seat is one of the holders, and is about to leave them.
pub fn Ranking.remove(edit self, seat: Size, take kinship: Kinship) {
  @count(kinship.holders, -kinship.abilities)
  kinship.holders.remove(seat)
  @count(kinship.holders, kinship.abilities)
}

fn Ranking.count(edit self, holders: BitSet, abilities: Int) {
  size = holders.count()
  edit level = @levels.get_or_insert(size, Tally.new())
  level.add(holders, abilities)
  if level.is_all_zero() { _ = @levels.remove(size) }
}

pub fn Ranking.keep_commonest(self, edit seats: BitSet) {
  claim is_narrowed(seats, old seats)

  for level in @levels.iter() { level.value.keep_lowest(edit seats) }
}

test "workers that leave take their levels with them" {
  var ranking = Ranking.new()
  ranking.add(0, Kinship { holders: BitSet.of([0]), abilities: 3 })
  ranking.add(1, Kinship { holders: BitSet.of([0, 1]), abilities: 3 })
  ranking.remove(0, Kinship { holders: BitSet.of([0, 1]), abilities: 3 })
  ranking.remove(1, Kinship { holders: BitSet.of([1]), abilities: 3 })
  expect ranking.levels.is_empty()
}
