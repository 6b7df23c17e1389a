// The calls that are waiting for a slot. Calls with the same need share a lane, whose audience is
// the workers that suit it. A free slot only has to choose among the lanes' oldest calls.
import ./audience { Audience }
import ./fronts { Fronts }
import ./ledger { WorkerId }
import ./line { Line }
import ./matching { Need, Offer, satisfies }
import ./protocol { CallId }
import ./roster { Roster }

pub type Backlog {
  lanes: Map<Need, Lane> = Map(),
  fronts: Fronts = Fronts.new(),
  pub readonly roster: Roster = Roster.new(),

  // The calls that it has been told of.
  pub readonly waiting: ProofOnly<SpecMap<CallId, Need>> = proof_only(SpecMap()),
}
  // The lanes hold exactly the waiting calls.
  claim every call, need in @waiting { @lanes.get(need) is some(lane) and lane.calls.has(call) }
  claim every need, lane in @lanes {
    every call: CallId {
      if lane.calls.has(call) { @waiting.get(call) == need }
    }
  }

  // The fronts are exactly the lanes' oldest calls.
  claim lists_all(@fronts, @lanes) and lists_only(@fronts, @lanes, @waiting)

  // A lane's audience is exactly the workers that suit it.
  claim every need, lane in @lanes { @roster.is_audience(lane.audience, need) }

data Lane { audience: Audience, calls: Line = Line.new() }

spec fn lists_all(fronts: Fronts, lanes: Map<Need, Lane>) -> Bool {
  every _, lane in lanes {
    lane.calls.front() is some(call) and fronts.has(lane.audience, call)
  }
}

spec fn lists_only(fronts: Fronts, lanes: Map<Need, Lane>, waiting: SpecMap<CallId, Need>) -> Bool {
  every audience: Audience {
    every call: CallId {
      if fronts.has(audience, call) {
        waiting.get(call) is some(need)
          and lanes.get(need) is some(lane)
          and lane.is_led_by(audience, call)
      }
    }
  }
}

spec fn Lane.is_led_by(self, audience: Audience, call: CallId) -> Bool {
  @audience == audience and @calls.front() == call
}

fn add_front(edit fronts: Fronts, lane: Lane) {
  proved require if lane.calls.front() is some(call) {
    every audience: Audience { not fronts.has(audience, call) }
  }

  claim every audience: Audience {
    every call: CallId {
      fronts.has(audience, call)
        == (lane.is_led_by(audience, call) or (old fronts).has(audience, call))
    }
  }

  if lane.calls.front() is some(front) { fronts.add(lane.audience, front) }
}

fn remove_front(edit fronts: Fronts, lane: Lane) {
  proved require if lane.calls.front() is some(call) { fronts.has(lane.audience, call) }
  claim every audience: Audience {
    every call: CallId {
      fronts.has(audience, call)
        == (not lane.is_led_by(audience, call) and (old fronts).has(audience, call))
    }
  }

  if lane.calls.front() is some(front) { fronts.remove(lane.audience, front) }
}

pub fn Backlog.new() -> Backlog {
  claim result.waiting.is_empty() and result.roster.offers.is_empty()

  Backlog {}
}

pub fn Backlog.add(edit self, need: Need, call: CallId, take audience: Audience) {
  proved require not @waiting.has(call) and @roster.is_audience(audience, need)
  claim identical(@waiting, (old @waiting).with_entry(call, need))

  edit lane = @lanes.get_or_insert(need, Lane { audience })
  remove_front(edit @fronts, lane)
  lane.calls.add(call)
  add_front(edit @fronts, lane)
  @waiting = proof_only(@waiting.with_entry(call, need))
}

pub fn Backlog.remove(edit self, need: Need, call: CallId) {
  proved require @waiting.get(call) == need
  claim identical(@waiting, (old @waiting).without(call))

  edit lane = @lanes[need]
  remove_front(edit @fronts, lane)
  lane.calls.remove(call)
  add_front(edit @fronts, lane)
  if lane.calls.front() is none { @lanes.swap_remove(need) }
  @waiting = proof_only(@waiting.without(call))
}

pub fn Backlog.add_worker(edit self, worker: WorkerId, offer: Offer) {
  proved require not @roster.offers.has(worker)
  claim identical(@roster.offers, (old @roster.offers).with_entry(worker, offer))

  seat = @roster.add(worker, offer)
  for need, edit lane in @lanes {
    invariant lists_all(@fronts, @lanes) and lists_only(@fronts, @lanes, @waiting)
    invariant every key: Need {
      identical(@lanes.get(key)?.calls, (old @lanes).get(key)?.calls)
    }

    invariant every key, it in @lanes {
      if _rest.has(key) {
        identical(it.audience, (old @lanes)[key].audience)
      } else {
        @roster.is_audience(it.audience, key)
      }
    }

    prove (old @roster).is_audience(lane.audience, need)
    if not offer.suits(need) { continue }
    remove_front(edit @fronts, lane)
    lane.audience.add(seat)
    add_front(edit @fronts, lane)
  }
}

pub fn Backlog.remove_worker(edit self, worker: WorkerId, offer: Offer) {
  proved require identical(@roster.offers.get(worker), some(offer))
  claim identical(@roster.offers, (old @roster.offers).without(worker))

  seat = @roster.remove(worker, offer)
  for _, edit lane in @lanes {
    invariant lists_all(@fronts, @lanes) and lists_only(@fronts, @lanes, @waiting)
    invariant every key: Need {
      identical(@lanes.get(key)?.calls, (old @lanes).get(key)?.calls)
    }

    invariant every key, it in @lanes {
      if _rest.has(key) {
        identical(it.audience, (old @lanes)[key].audience)
      } else {
        @roster.is_audience(it.audience, key)
      }
    }

    if not lane.audience.has(seat) { continue }
    remove_front(edit @fronts, lane)
    lane.audience.remove(seat)
    add_front(edit @fronts, lane)
  }
}

pub fn Backlog.set_free_slots(edit self, worker: WorkerId, free_slots: Int) {
  proved require @roster.offers.has(worker)

  @roster.set_free_slots(worker, free_slots)
}

// Of the calls that a worker suits, finds the one that the fewest workers suit, and then the
// oldest.
pub fn Backlog.next(edit self, worker: WorkerId) -> CallId? {
  proved require @roster.offers.has(worker)
  spec offer = (old @roster.offers).get(worker) else never
  claim if result is some(call) { @waiting.get(call) is some(need) and satisfies(offer, need) }
  claim if result is none {
    every _, need in @waiting { not satisfies(offer, need) }
  }

  @fronts.first_for(@roster.seats[worker])
}
