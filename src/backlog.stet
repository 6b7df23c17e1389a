// The calls that are waiting for a slot. Calls with the same need share a lane, and lanes that suit
// the same workers share an audience. So finding work for a worker takes a step for each audience,
// however many calls are waiting and however their conditions differ.
import ./audience { Audience }
import ./ledger { Worker, WorkerId }
import ./line { Line }
import ./matching { Need, Offer, satisfies }
import ./protocol { CallId }

pub type Backlog {
  lanes: Map<Need, Lane> = Map(),
  fronts: Fronts = Fronts {},

  // Each worker has a seat, which is its number in an audience. Seats are used again, to stay low.
  seats: Map<WorkerId, Size> = Map(),
  seated: List<WorkerId?> = [],

  // The calls and the workers that it has been told of.
  pub readonly waiting: ProofOnly<SpecMap<CallId, Need>> = proof_only(SpecMap()),
  pub readonly offers: ProofOnly<SpecMap<WorkerId, Offer>> = proof_only(SpecMap()),
}
  // The lanes hold exactly the waiting calls.
  claim every call, need in @waiting { @lanes.get(need) is some(lane) and lane.calls.has(call) }
  claim every need, lane in @lanes {
    every call: CallId {
      if lane.calls.has(call) { @waiting.get(call) == need }
    }
  }

  // The fronts are exactly the lanes' oldest calls.
  claim @fronts.lists_all(@lanes) and @fronts.lists_only(@lanes, @waiting)

  // Each worker has a seat of its own, and a lane's audience is exactly the workers that suit it.
  claim every worker: WorkerId { @seats.has(worker) == @offers.has(worker) }
  claim every worker, seat in @seats { seat < @seated.size and @seated[seat] == worker }
  claim every seat, holder in @seated {
    if holder is some(worker) { @seats.get(worker) == seat }
  }
  claim every need, lane in @lanes { is_audience(lane.audience, need, @seated, @offers) }

spec fn is_audience(
  audience: Audience,
  need: Need,
  seated: [WorkerId?],
  offers: SpecMap<WorkerId, Offer>,
) -> Bool {
  every seat: Size {
    audience.has(seat)
      == (seat < seated.size
        and seated[seat] is some(worker)
        and offers.get(worker) is some(offer)
        and satisfies(offer, need))
  }
}

// It knows of just these workers, and what each offers.
pub spec fn Backlog.knows(self, workers: Map<WorkerId, Worker>) -> Bool {
  every id: WorkerId { identical(@offers.get(id), workers.get(id)?.offer) }
}

data Lane { audience: Audience, calls: Line = Line.new() }

// The oldest call of each lane that has any, by the lane's audience.
type Fronts { lines: Map<Audience, Line> = Map() }
  claim every _, line in @lines { line.front() is not none }

spec fn Fronts.has(self, audience: Audience, call: CallId) -> Bool {
  @lines.get(audience) is some(line) and line.has(call)
}

spec fn Fronts.lists_all(self, lanes: Map<Need, Lane>) -> Bool {
  every _, lane in lanes {
    lane.calls.front() is some(call) and @has(lane.audience, call)
  }
}

spec fn Fronts.lists_only(self, lanes: Map<Need, Lane>, waiting: SpecMap<CallId, Need>) -> Bool {
  every audience: Audience {
    every call: CallId {
      if @has(audience, call) {
        waiting.get(call) is some(need)
          and lanes.get(need) is some(lane)
          and lane.is_led_by(audience, call)
      }
    }
  }
}

spec fn Lane.is_led_by(self, audience: Audience, call: CallId) -> Bool {
  @audience == audience and @calls.front() == call
}

fn Fronts.add(edit self, lane: Lane) {
  claim every audience: Audience {
    every call: CallId {
      @has(audience, call) == (lane.is_led_by(audience, call) or (old self).has(audience, call))
    }
  }

  front = lane.calls.front() else return
  @lines.get_or_insert(lane.audience, Line.new()).add(front)
}

fn Fronts.remove(edit self, lane: Lane) {
  proved require if lane.calls.front() is some(call) { @has(lane.audience, call) }
  claim every audience: Audience {
    every call: CallId {
      @has(audience, call)
        == (not lane.is_led_by(audience, call) and (old self).has(audience, call))
    }
  }

  front = lane.calls.front() else return
  edit line = @lines[lane.audience]
  line.remove(front)
  if line.front() is none { @lines.swap_remove(lane.audience) }
}

pub fn Backlog.new() -> Backlog {
  claim result.waiting.is_empty() and result.offers.is_empty()

  Backlog {}
}

pub fn Backlog.add(edit self, need: Need, call: CallId, workers: Map<WorkerId, Worker>) {
  proved require @knows(workers) and not @waiting.has(call)
  claim identical(@waiting, (old @waiting).with_entry(call, need))

  edit lane =
    @lanes.get_or_insert_by(need, () => Lane { audience: audience_of(need, workers, @seats) })
  @fronts.remove(lane)
  lane.calls.add(call)
  @fronts.add(lane)
  @waiting = proof_only(@waiting.with_entry(call, need))
}

fn audience_of(need: Need, workers: Map<WorkerId, Worker>, seats: Map<WorkerId, Size>) -> Audience {
  proved require every id, _ in workers { seats.has(id) }
  claim every id, worker in workers {
    if satisfies(worker.offer, need) { result.has(seats[id]) }
  }

  claim every seat: Size {
    if result.has(seat) {
      any id, worker in workers { seats[id] == seat and satisfies(worker.offer, need) }
    }
  }

  var audience = Audience {}
  for id, worker in workers {
    if worker.offer.suits(need) { audience.add(seats[id]) }
  }

  audience
}

pub fn Backlog.remove(edit self, need: Need, call: CallId) {
  proved require @waiting.get(call) == need
  claim identical(@waiting, (old @waiting).without(call))

  edit lane = @lanes[need]
  @fronts.remove(lane)
  lane.calls.remove(call)
  @fronts.add(lane)
  if lane.calls.front() is none { @lanes.swap_remove(need) }
  @waiting = proof_only(@waiting.without(call))
}

pub fn Backlog.add_worker(edit self, worker: WorkerId, offer: Offer) {
  proved require not @offers.has(worker)
  claim identical(@offers, (old @offers).with_entry(worker, offer))

  seat = @seated.find(none) else @seated.size
  @seated.grow_to(seat + 1, none)
  @seated[seat] = worker
  @seats[worker] = seat
  @offers = proof_only(@offers.with_entry(worker, offer))
  for need, edit lane in @lanes {
    invariant @fronts.lists_all(@lanes) and @fronts.lists_only(@lanes, @waiting)
    invariant every key: Need {
      identical(@lanes.get(key)?.calls, (old @lanes).get(key)?.calls)
    }

    invariant every key, it in @lanes {
      if _rest.has(key) {
        it.audience == (old @lanes)[key].audience
      } else {
        is_audience(it.audience, key, @seated, @offers)
      }
    }

    if not offer.suits(need) { continue }
    @fronts.remove(lane)
    lane.audience.add(seat)
    @fronts.add(lane)
  }
}

pub fn Backlog.remove_worker(edit self, worker: WorkerId) {
  proved require @offers.has(worker)
  claim identical(@offers, (old @offers).without(worker))

  seat = @seats.swap_remove(worker) else never
  @seated[seat] = none
  @offers = proof_only(@offers.without(worker))
  for _, edit lane in @lanes {
    invariant @fronts.lists_all(@lanes) and @fronts.lists_only(@lanes, @waiting)
    invariant every key: Need {
      identical(@lanes.get(key)?.calls, (old @lanes).get(key)?.calls)
    }

    invariant every key, it in @lanes {
      if _rest.has(key) {
        it.audience == (old @lanes)[key].audience
      } else {
        is_audience(it.audience, key, @seated, @offers)
      }
    }

    if not lane.audience.has(seat) { continue }
    @fronts.remove(lane)
    lane.audience.remove(seat)
    @fronts.add(lane)
  }
}

// Of the calls that a worker suits, finds the one that the fewest workers suit, and then the
// oldest.
pub fn Backlog.next(self, worker: WorkerId) -> CallId? {
  proved require @offers.has(worker)
  spec offer = @offers.get(worker) else never
  claim if result is some(call) { @waiting.get(call) is some(need) and satisfies(offer, need) }
  claim if result is none {
    every _, need in @waiting { not satisfies(offer, need) }
  }

  seat = @seats[worker]
  var best: (Int, CallId)? = none
  for audience, line in @fronts.lines {
    invariant if best is none {
      every other, _ in @fronts.lines { _rest.has(other) or not other.has(seat) }
    }

    if not audience.has(seat) { continue }
    call = line.front() else never
    if best is some(better) and better < (audience.size, call) { continue }
    best = (audience.size, call)
  }

  (try best).1
}
