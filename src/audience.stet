// The set of workers that suit a need, whether they're busy or free.

// It has a bit for each worker's seat, so it's small enough to be a key. The last word is never 0,
// which makes equal sets equal keys.
pub data Audience { size: Int = 0, words: List<u64> = [] }

fn bit(seat: Size) -> u64 { u64(1) << (seat % 64) }

pub fn Audience.has(self, seat: Size) -> Bool {
  @words.get(seat / 64) is some(word) and (word & bit(seat)) != 0
}

pub fn Audience.add(edit self, seat: Size) {
  claim every other: Size { @has(other) == (other == seat or (old self).has(other)) }

  if @has(seat) { return }
  @words.grow_to(seat / 64 + 1, 0)
  @words[seat / 64] |= bit(seat)
  @size += 1
}

pub fn Audience.remove(edit self, seat: Size) {
  claim every other: Size { @has(other) == (other != seat and (old self).has(other)) }

  if not @has(seat) { return }
  @words[seat / 64] &= ~bit(seat)
  while @words.last() == 0 { _ = @words.pop() }
  @size -= 1
}

type Edge = Int where 0 <= it <= 5

test "an audience depends only on who is in it" (changes: List<(Bool, Edge)>) {
  seats: List<Size> = [0, 1, 63, 64, 127, 300]
  var audience = Audience {}, model = Set<Size>()
  for (joins, edge) in changes {
    seat = seats[edge]
    if joins { audience.add(seat) } else { audience.remove(seat) }
    if joins { model.add(seat) } else { model.swap_remove(seat) }
  }

  var afresh = Audience {}
  for seat in model { afresh.add(seat) }
  expect audience == afresh and audience.size == model.size
  for seat in 0..400 { expect audience.has(seat) == model.has(seat) }
}
