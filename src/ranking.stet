// Ranks workers by how rare their abilities are, so that a call goes to the one that's easiest to
// spare. An ability is a function, or a label with its value.
//
// Workers compare by their rarest abilities, then by their next rarest, and one that has no more is
// the commoner. That's the same as comparing how many abilities each has to itself, then how many
// it shares with one other, and so on, which takes no sorting when a worker comes or goes.
import bitset { BitSet }
import sorted { SortedMap }
import ./census { count_members, grows_by_one, size_of }
import ./tally { Tally, is_narrowed }

// Level n counts, for each seat, its abilities that just n workers have.
pub type Ranking { levels: SortedMap<Int, Tally> = SortedMap.new() }
  claim @levels.is_valid()

// Some abilities that the same seats have.
pub data Kinship { holders: BitSet, abilities: Size }

pub spec fn Ranking.count_of(self, level: Size, seat: Size) -> Int {
  opaque

  claim result >= 0

  if @levels.get(level) is some(tally) { tally.count_of(seat) } else { 0 }
}

// An ability that has these holders counts for the seat on this level.
pub spec fn counts_for(holders: BitSet, level: Int, seat: Size) -> Bool {
  holders.has(seat) and size_of(holders) == level
}

// How many of the kinships' abilities count for the seat on this level.
pub spec fn abilities_in(kinships: [Kinship], level: Int, seat: Size) -> Int {
  claim result >= 0

  kinships.sum(it => if counts_for(it.holders, level, seat) { it.abilities } else { 0 })
}

// The same, as it would be without `absent`, which is among the holders of them all.
pub spec fn abilities_without(kinships: [Kinship], absent: Size, level: Int, seat: Size) -> Int {
  if seat == absent { 0 } else { abilities_in(kinships, level + 1, seat) }
}

pub fn Ranking.new() -> Ranking {
  claim every level: Size {
    every seat: Size { result.count_of(level, seat) == 0 }
  }

  Ranking {}
}

// The seat has just joined the holders of these abilities, which moves each up a level.
pub fn Ranking.add(edit self, seat: Size, take kinships: List<Kinship>) {
  proved require every kinship in kinships { kinship.holders.has(seat) }
  proved require every level: Size {
    every it: Size {
      @count_of(level, it) >= abilities_without(kinships, seat, level, it)
    }
  }

  claim every level: Size {
    every it: Size {
      @count_of(level, it)
        == (old self).count_of(level, it)
          + abilities_in(old kinships, level, it)
          - abilities_without(old kinships, seat, level, it)
    }
  }

  for at, kinship in take kinships {
    invariant every level: Size {
      every it: Size {
        @count_of(level, it)
            == (old self).count_of(level, it)
              + abilities_in((old kinships)[..at], level, it)
              - abilities_without((old kinships)[..at], seat, level, it)
          and @count_of(level, it) >= abilities_without((old kinships)[at..], seat, level, it)
      }
    }

    @count(kinship.holders, kinship.abilities)
    @count(without(kinship.holders, seat), -kinship.abilities)
  }
}

// The seat is about to leave the holders of these abilities, which moves each down a level.
pub fn Ranking.remove(edit self, seat: Size, take kinships: List<Kinship>) {
  proved require every kinship in kinships { kinship.holders.has(seat) }
  proved require every level: Size {
    every it: Size { @count_of(level, it) >= abilities_in(kinships, level, it) }
  }

  claim every level: Size {
    every it: Size {
      @count_of(level, it)
        == (old self).count_of(level, it)
          - abilities_in(old kinships, level, it)
          + abilities_without(old kinships, seat, level, it)
    }
  }

  for at, kinship in take kinships {
    invariant every level: Size {
      every it: Size {
        @count_of(level, it)
            == (old self).count_of(level, it)
              - abilities_in((old kinships)[..at], level, it)
              + abilities_without((old kinships)[..at], seat, level, it)
          and @count_of(level, it) >= abilities_in((old kinships)[at..], level, it)
      }
    }

    @count(kinship.holders, -kinship.abilities)
    @count(without(kinship.holders, seat), kinship.abilities)
  }
}

fn without(take holders: BitSet, seat: Size) -> BitSet {
  proved require holders.has(seat)
  claim every level: Size {
    every it: Size {
      counts_for(result, level, it) == (it != seat and counts_for(old holders, level + 1, it))
    }
  }

  holders.remove(seat)
  proof grows_by_one(old holders, holders, seat)
  holders
}

// Adds to each holder's count, on the level for that many holders.
fn Ranking.count(edit self, holders: BitSet, abilities: Int) {
  claim every level: Size {
    every it: Size {
      sum = (old self).count_of(level, it)
        + if counts_for(holders, level, it) { abilities } else { 0 }
      sum < 0 or @count_of(level, it) == sum
    }
  }

  size = count_members(holders)
  edit tally = @levels.get_or_insert(size, Tally.new())
  tally.add(holders, abilities)
  if tally.is_all_zero() { _ = @levels.remove(size) }
}

pub fn Ranking.keep_commonest(self, edit seats: BitSet) {
  claim is_narrowed(seats, old seats)

  for level in @levels.iter() { level.value.keep_lowest(edit seats) }
}

test "workers that leave take their levels with them" {
  var ranking = Ranking.new()
  ranking.add(0, [Kinship { holders: BitSet.of([0]), abilities: 3 }])
  ranking.add(1, [Kinship { holders: BitSet.of([0, 1]), abilities: 3 }])
  ranking.remove(0, [Kinship { holders: BitSet.of([0, 1]), abilities: 3 }])
  ranking.remove(1, [Kinship { holders: BitSet.of([1]), abilities: 3 }])
  expect ranking.levels.is_empty()
}
