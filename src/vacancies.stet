// The seats of workers that have a free slot, and which of them a call should get.
import bitset { BitSet }
import ./ranking { Ranking }
import ./tally { Tally }
import ./worker { WorkerId }

pub type Vacancies {
  pub readonly seats: BitSet = BitSet.new(),
  free_slots: Tally = Tally.new(),
  workers: Tally = Tally.new(),  // the id of each seat's worker
}

pub fn Vacancies.new() -> Vacancies {
  claim every seat: Size { not result.seats.has(seat) }

  Vacancies {}
}

// Takes the seat out if it has no free slots.
pub fn Vacancies.set(edit self, seat: Size, worker: WorkerId, free_slots: Int) {
  claim every it: Size {
    @seats.has(it) == if it == seat { free_slots > 0 } else { (old @seats).has(it) }
  }

  if free_slots > 0 {
    @free_slots.set(seat, free_slots)
    if @seats.add(seat) { @workers.set(seat, Int(worker)) }
  } else {
    @seats.remove(seat)
  }
}

// Of these seats, the commoner worker's goes first, then the one with more free slots, and then the
// one whose worker registered first.
pub fn Vacancies.best_of(self, take seats: BitSet, ranking: Ranking) -> Size? {
  claim if result is some(seat) { (old seats).has(seat) and @seats.has(seat) }
  claim if result is none {
    every seat: Size { not ((old seats).has(seat) and @seats.has(seat)) }
  }

  seats.retain_all(@seats)
  if seats.count() > 1 {
    ranking.keep_commonest(edit seats)
    @free_slots.keep_highest(edit seats)
    @workers.keep_lowest(edit seats)
  }

  seats.first_from(0)
}
