// What a tally's planes stand for, and the terms that its claims use. None of this runs.
part of tally

pub spec fn Tally.count_of(self, member: Size) -> Int {
  opaque

  claim result >= 0

  count_in(@planes, member)
}

spec fn two_to(power: Int) -> Int {
  claim result >= 1

  if power <= 0 { 1 } else { 2 * two_to(power - 1) }
}

// What a plane adds to a member's count.
spec fn worth(plane: BitSet, bit: Int, member: Size) -> Int {
  if plane.has(member) { two_to(bit) } else { 0 }
}

spec fn count_in(planes: [BitSet], member: Size) -> Int {
  claim 0 <= result < two_to(planes.size)

  highest = planes.last() else return 0
  count_in(planes[..planes.size - 1], member) + worth(highest, planes.size - 1, member)
}

// No other member's bits have changed.
spec fn has_same_bits_but(planes: [BitSet], was: [BitSet], member: Size) -> Bool {
  was.size <= planes.size and every k in 0..planes.size {
    every other: Size {
      other == member or planes[k].has(other) == (k < was.size and was[k].has(other))
    }
  }
}

// Each of the members' counts has gone up by the amount, unless that would take it below 0. No
// other has changed.
pub spec fn has_added(tally: Tally, was: Tally, members: BitSet, amount: Int) -> Bool {
  every member: Size {
    sum = was.count_of(member) + if members.has(member) { amount } else { 0 }
    sum < 0 or tally.count_of(member) == sum
  }
}

// Some of the members are left, if there were any.
pub spec fn is_narrowed(members: BitSet, was: BitSet) -> Bool {
  (every it: Size { was.has(it) or not members.has(it) }) and members.is_empty() == was.is_empty()
}

// A member's count is the same if it's in the same planes, however many others there are.
proof fn goes_by_own_bits(planes: [BitSet], was: [BitSet], member: Size) {
  require was.size <= planes.size
  require every k in 0..planes.size {
    planes[k].has(member) == (k < was.size and was[k].has(member))
  }

  claim count_in(planes, member) == count_in(was, member)

  if planes.size > 0 {
    goes_by_own_bits(planes[..planes.size - 1], was[..min(was.size, planes.size - 1)], member)
  }
}
