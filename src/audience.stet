// The set of workers that suit a need, whether they're busy or free.
import bitset { BitSet }

// It has a bit for each worker's seat, and keeps count of them.
pub data Audience { size: Int = 0, seats: BitSet = BitSet.new() }

pub fn Audience.of(take seats: BitSet) -> Audience { Audience { size: seats.count(), seats } }

pub fn Audience.has(self, seat: Size) -> Bool { @seats.has(seat) }

pub fn Audience.add(edit self, seat: Size) {
  claim every other: Size { @has(other) == (other == seat or (old self).has(other)) }

  if @seats.add(seat) { @size += 1 }
}

pub fn Audience.remove(edit self, seat: Size) {
  claim every other: Size { @has(other) == (other != seat and (old self).has(other)) }

  if @seats.remove(seat) { @size -= 1 }
}

type Edge = Int where 0 <= it <= 5

test "an audience depends only on who is in it" (changes: List<(Bool, Edge)>) {
  seats: List<Size> = [0, 1, 63, 64, 127, 300]
  var audience = Audience {}, model = Set<Size>()
  for (joins, edge) in changes {
    seat = seats[edge]
    if joins { audience.add(seat) } else { audience.remove(seat) }
    if joins { model.add(seat) } else { model.swap_remove(seat) }
  }

  afresh = Audience.of(BitSet.of(model.keys()))
  expect audience == afresh and audience.size == model.size
  for seat in 0..400 { expect audience.has(seat) == model.has(seat) }
}
