// The seats of workers that have a free slot, and which of them a call should get.
import bitset { BitSet }
import ./audience { Audience }
import ./ledger { WorkerId }

// A worker's `tier` says how rare its abilities are, where 0 is the commonest.
pub data Vacancy { worker: WorkerId, tier: Int, free_slots: Size }

// Any worker that has room goes before this.
const no_vacancy = Vacancy { worker: WorkerId(0), tier: Int.max_value(), free_slots: 0 }

// The commoner worker goes first, then the one with more free slots, and then the one that
// registered first.
fn Vacancy.goes_before(self, other: Vacancy) -> Bool {
  if @tier != other.tier { return @tier < other.tier }
  if @free_slots != other.free_slots { return @free_slots > other.free_slots }
  @worker < other.worker
}

const row_size = 64

// Each row of seats has a leader, which goes before the rest. So a call only has to look along a
// row if it can't have the leader, and hasn't found a better worker already.
data Row { vacancies: List<Vacancy> = [], leader: Size = 0 }

fn Row.at(self, place: Int) -> Vacancy { @vacancies.get(place) else no_vacancy }

fn Row.set(edit self, place: Size, vacancy: Vacancy) {
  @vacancies.grow_to(place + 1, no_vacancy)
  @vacancies[place] = vacancy
  if place != @leader {
    if vacancy.goes_before(@at(@leader)) { @leader = place }
    return
  }

  for rival, it in @vacancies {
    if it.goes_before(@at(@leader)) { @leader = rival }
  }
}

pub type Vacancies { pub readonly seats: BitSet = BitSet.new(), rows: List<Row> = [] }

pub fn Vacancies.new() -> Vacancies {
  claim every seat: Size { not result.seats.has(seat) }

  Vacancies {}
}

pub fn Vacancies.at(self, seat: Size) -> Vacancy {
  (@rows.get(seat / row_size) else return no_vacancy).at(seat % row_size)
}

// Takes the seat out if it has no free slots.
pub fn Vacancies.set(edit self, seat: Size, vacancy: Vacancy) {
  claim every it: Size {
    @seats.has(it) == if it == seat { vacancy.free_slots > 0 } else { (old @seats).has(it) }
  }

  has_room = vacancy.free_slots > 0
  if has_room { @seats.add(seat) } else { @seats.remove(seat) }
  @rows.grow_to(seat / row_size + 1, Row {})
  @rows[seat / row_size].set(seat % row_size, if has_room { vacancy } else { no_vacancy })
}

// Finds the seat that goes first, of those in the audience.
pub fn Vacancies.best_for(self, audience: Audience) -> Size? {
  claim if result is some(seat) { audience.has(seat) and @seats.has(seat) }
  claim if result is none {
    every seat: Size { not (audience.has(seat) and @seats.has(seat)) }
  }

  var seats = copy audience.seats
  seats.retain_all(@seats)
  var best = try seats.first_from(0), to_beat = @at(best)
  for number, row in @rows {
    start = number * row_size
    if not row.at(row.leader).goes_before(to_beat) { continue }
    if seats.has(start + row.leader) {
      best = start + row.leader
      to_beat = row.at(row.leader)
      continue
    }

    for seat in seats.iter_from(start) {
      if seat >= start + row_size { break }
      if row.at(seat - start).goes_before(to_beat) {
        best = seat
        to_beat = row.at(seat - start)
      }
    }
  }

  best
}
