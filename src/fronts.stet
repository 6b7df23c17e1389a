// The calls that are next in line, each with its audience. There may be as many audiences as calls,
// so each seat remembers how far it has looked, and doesn't look at the same call again.
import bitset { BitSet }
import ./audience { Audience }
import ./line { Line }
import ./protocol { CallId }

// The calls are grouped by the size of their audience.
pub type Fronts { groups: Map<Int, Group> = Map() }
  claim every size, group in @groups {
    every _, audience in group.audiences { audience.size == size }
  }

pub spec fn Fronts.has(self, audience: Audience, call: CallId) -> Bool {
  opaque
  @groups.get(audience.size) is some(group) and group.audiences.get(call) == audience
}

pub fn Fronts.new() -> Fronts {
  claim every audience: Audience {
    every call: CallId { not result.has(audience, call) }
  }

  Fronts {}
}

pub fn Fronts.add(edit self, audience: Audience, call: CallId) {
  proved require every other: Audience { not @has(other, call) }
  claim every it: Audience {
    every id: CallId {
      @has(it, id) == ((it == audience and id == call) or (old self).has(it, id))
    }
  }

  @groups.get_or_insert(audience.size, Group {}).add(audience, call)
}

pub fn Fronts.remove(edit self, audience: Audience, call: CallId) {
  proved require @has(audience, call)
  claim every it: Audience {
    every id: CallId {
      @has(it, id) == ((it != audience or id != call) and (old self).has(it, id))
    }
  }

  edit group = @groups[audience.size]
  group.remove(call)
  if group.audiences.is_empty() { @groups.swap_remove(audience.size) }
}

// Of the calls whose audience has the seat, finds the one with the smallest, and then the oldest.
pub fn Fronts.first_for(edit self, seat: Size) -> CallId? {
  claim every it: Audience {
    every id: CallId { @has(it, id) == (old self).has(it, id) }
  }

  claim if result is some(call) {
    any it: Audience { @has(it, call) and it.has(seat) }
  }

  claim if result is none {
    every it: Audience {
      every id: CallId { not (@has(it, id) and it.has(seat)) }
    }
  }

  sizes = @groups.keys().sorted()
  for at, size in sizes {
    invariant every key: Int {
      identical(@groups.get(key)?.audiences, (old @groups).get(key)?.audiences)
    }

    invariant every key, group in @groups {
      sizes[at..].has(key) or every _, it in group.audiences { not it.has(seat) }
    }

    if @groups[size].oldest_for(seat) is some(call) { return call }
  }

  none
}

type Group {
  calls: Line = Line.new(),
  audiences: Map<CallId, Audience> = Map(),
  passed: Map<Size, CallId> = Map(),  // the last call that each seat looked at in vain
  passers: BitSet = BitSet.new(),     // the seats that have ever passed a call
}
  claim every call: CallId { @calls.has(call) == @audiences.has(call) }

  // No seat has passed a call that's for it.
  claim every seat, last in @passed {
    every call, audience in @audiences { last < call or not audience.has(seat) }
  }
  claim every seat, _ in @passed { @passers.has(seat) }

fn Group.add(edit self, audience: Audience, call: CallId) {
  claim every id: CallId {
    @audiences.get(id) == if id == call { some(audience) } else { (old @audiences).get(id) }
  }

  // A seat only has to start over when workers come or go, or hand calls back, since other calls
  // join at the back.
  if @passers.has_any(audience.seats) {
    @passed.retain((seat, last) => last < call or not audience.has(seat))
  }

  @calls.add(call)
  @audiences[call] = audience
}

fn Group.remove(edit self, call: CallId) {
  claim every id: CallId {
    @audiences.get(id) == if id == call { none } else { (old @audiences).get(id) }
  }

  @calls.remove(call)
  @audiences.swap_remove(call)
}

fn Group.oldest_for(edit self, seat: Size) -> CallId? {
  claim identical(@audiences, old @audiences)
  claim if result is some(call) { @audiences.get(call) is some(it) and it.has(seat) }
  claim if result is none {
    every _, it in @audiences { not it.has(seat) }
  }

  while @calls.first_after(@passed.get(seat)) is some(call) {
    if @audiences[call].has(seat) { return call }
    @passed[seat] = call
    @passers.add(seat)
  }

  none
}

test "a call is found though its seat has passed later ones, and leaves no group behind" {
  var mine = Audience {}, theirs = Audience {}, fronts = Fronts.new()
  mine.add(0)
  theirs.add(1)
  fronts.add(theirs, CallId(2))
  expect fronts.first_for(0) is none

  fronts.add(mine, CallId(1))
  expect fronts.first_for(0) == CallId(1)

  fronts.remove(mine, CallId(1))
  fronts.remove(theirs, CallId(2))
  expect fronts.groups.is_empty()
}
