// A count for each member of a large set, stored so that a whole subset's counts can be changed or
// compared at once, 64 members to an instruction. A member's count starts at 0.
part tally_proofs

import bitset { BitSet }

// A count is an Int that isn't negative, so it has no more bits than this.
const count_bits = 63

// Plane k has the members whose count has bit k. So if member 0 has 5 and member 1 has 6, the
// planes are {0}, {1} and {0, 1}.
pub type Tally { planes: List<BitSet> = [] }

pub fn Tally.new() -> Tally {
  claim every member: Size { result.count_of(member) == 0 }

  Tally {}
}

pub fn Tally.is_all_zero(self) -> Bool {
  claim every member: Size { not result or @count_of(member) == 0 }

  @planes.all(plane => plane.is_empty())
}

pub fn Tally.get(self, member: Size) -> Int {
  var count = 0
  for bit in 0..count_bits {
    plane = @planes.get(bit) else break
    if plane.has(member) { count |= 1 << bit }
  }

  count
}

pub fn Tally.set(edit self, member: Size, count: Int) {
  claim count < 0 or @count_of(member) == count
  claim every other: Size {
    other == member or @count_of(other) == (old self).count_of(other)
  }

  var bits = count
  for at, edit plane in @planes {
    invariant count < 0
      or (bits >= 0 and count_in(@planes[..at], member) + bits * two_to(at) == count)
    invariant has_same_bits_but(@planes, old @planes, member)

    if bits % 2 == 1 { plane.add(member) } else { plane.remove(member) }
    bits /= 2
  }

  while bits > 0 {
    invariant count < 0
      or (bits >= 0 and count_in(@planes, member) + bits * two_to(@planes.size) == count)

    @planes.push(if bits % 2 == 1 { BitSet.of([member]) } else { BitSet.new() })
    bits /= 2
  }
}

// Adds to the count of each of the members. A negative amount mustn't take one below 0.
pub fn Tally.add(edit self, members: BitSet, amount: Int) {
  claim has_added(self, old self, members, amount)

  // The amount goes in one power of two at a time. The least Int has one bit more than any count.
  var bits = amount
  spec var added = 0
  for lowest in 0..count_bits + 1 {
    invariant added + bits * two_to(lowest) == amount
    invariant if amount >= 0 { added >= 0 and bits >= 0 } else { added <= 0 and bits <= 0 }
    invariant has_added(self, old self, members, added)

    if bits == 0 { break }
    if bits % 2 == 1 { @carry(members, lowest) }
    if bits % 2 == -1 { @borrow(members, lowest) }
    spec added += (bits % 2) * two_to(lowest)
    bits /= 2
  }
}

fn Tally.grow_to(edit self, size: Size) {
  claim @planes.size >= size
  claim every member: Size { count_in(@planes, member) == count_in(old @planes, member) }

  @planes.grow_to(size, BitSet.new())
  prove every member: Size { count_in(@planes, member) == count_in(old @planes, member) } by {
    goes_by_own_bits(@planes, old @planes, member)
  }
}

// Adds 2 to the power `lowest` to each member's count, as in long addition. A plane flips the bit
// of each member that reaches it. Those whose bit was 1, and is now 0, carry on to the next plane.
fn Tally.carry(edit self, take members: BitSet, lowest: Size) {
  claim has_added(self, old self, old members, two_to(lowest))

  @grow_to(lowest)
  for bit in lowest..@planes.size {
    invariant every it: Size {
      count_in(@planes, it) + worth(members, bit, it)
        == count_in(old @planes, it) + worth(old members, lowest, it)
    }

    if members.is_empty() { return }
    @flip(bit, members)
    members.remove_all(@planes[bit])
  }

  if not members.is_empty() { @planes.push(members) }
}

// Subtracts that power of two in the same way. Here it's the members whose bit was 0, and is now 1,
// that go on to borrow from the next plane.
fn Tally.borrow(edit self, take members: BitSet, lowest: Size) {
  claim has_added(self, old self, old members, -two_to(lowest))

  @grow_to(lowest)
  for bit in lowest..@planes.size {
    invariant every it: Size {
      count_in(@planes, it) - worth(members, bit, it)
        == count_in(old @planes, it) - worth(old members, lowest, it)
    }

    if members.is_empty() { return }
    @flip(bit, members)
    members.retain_all(@planes[bit])
  }
}

fn Tally.flip(edit self, bit: Size, members: BitSet) {
  proved require bit < @planes.size
  claim @planes.size == (old @planes).size
  claim every it: Size {
    @planes[bit].has(it) == ((old @planes)[bit].has(it) != members.has(it))
      and count_in(@planes, it)
        == count_in(old @planes, it)
          + worth(@planes[bit], bit, it)
          - worth((old @planes)[bit], bit, it)
  }

  @planes[bit].toggle_all(members)
}

// Keeps the members that tie for the lowest count. From the highest plane down, those that have the
// bit drop out, unless they all have it.
pub fn Tally.keep_lowest(self, edit members: BitSet) {
  claim is_narrowed(members, old members)

  for plane in reverse @planes {
    if not plane.has_all(members) { members.remove_all(plane) }
  }
}

// Keeps this many of the members, those with the lowest counts, and any that tie with the last.
pub fn Tally.keep_first(self, edit members: BitSet, how_many: Size) {
  claim is_narrowed(members, old members)

  // `members` has those that are still tied for the last places.
  var ahead = BitSet.new(), tied: Int = members.count(), places: Int = how_many
  for plane in reverse @planes {
    invariant every it: Size {
      (old members).has(it) or not (members.has(it) or ahead.has(it))
    }

    invariant (old members).is_empty() or not members.is_empty() or not ahead.is_empty()

    if tied <= places { break }
    if plane.has_all(members) { continue }
    lower = tied - members.count_shared(plane)
    if lower >= places {
      if lower < tied { members.remove_all(plane) }
      tied = lower
    } else {
      var passed = copy members
      passed.remove_all(plane)
      ahead.add_all(passed)
      members.retain_all(plane)
      places -= lower
      tied -= lower
    }
  }

  members.add_all(ahead)
}

pub fn Tally.keep_highest(self, edit members: BitSet) {
  claim is_narrowed(members, old members)

  for plane in reverse @planes {
    if plane.has_any(members) { members.retain_all(plane) }
  }
}
