// The calls that are waiting for a slot. Calls with the same need share a lane, and lanes that suit
// the same workers share an audience. So finding work for a worker takes a step for each audience,
// however many calls are waiting and however their conditions differ.
import sorted { SortedSet }
import ./audience { Audience }
import ./ledger { Worker, WorkerId }
import ./matching { Need, Offer }
import ./protocol { CallId }

pub type Backlog {
  lanes: Map<Need, Lane> = Map(),
  fronts: Fronts = Fronts {},

  // Each worker has a seat, which is its number in an audience. Seats are used again, to stay low.
  seats: Map<WorkerId, Size> = Map(),
  seated: List<WorkerId?> = [],
}

data Lane { audience: Audience, calls: SortedSet<CallId> = SortedSet.new() }

// The oldest call of each lane that has any, by the lane's audience.
data Fronts { calls: Map<Audience, SortedSet<CallId>> = Map() }

fn Fronts.add(edit self, lane: Lane) {
  front = lane.calls.first() else return
  _ = @calls.get_or_insert(lane.audience, SortedSet.new()).add(front)
}

fn Fronts.remove(edit self, lane: Lane) {
  front = lane.calls.first() else return
  edit calls = @calls.get(lane.audience) else panic("every lane's front is listed")
  _ = calls.remove(front)
  if calls.is_empty() { @calls.swap_remove(lane.audience) }
}

pub fn Backlog.new() -> Backlog { Backlog {} }

pub fn Backlog.add(edit self, need: Need, call: CallId, workers: Map<WorkerId, Worker>) {
  edit lane = @lanes.get_or_insert_by(need, () => {
    var audience = Audience {}
    for id, worker in workers {
      if worker.offer.suits(need) { audience.add(@seats[id]) }
    }

    Lane { audience }
  })

  @fronts.remove(lane)
  _ = lane.calls.add(call)
  @fronts.add(lane)
}

pub fn Backlog.remove(edit self, need: Need, call: CallId) {
  edit lane = @lanes.get(need) else panic("a waiting call is in its lane")
  @fronts.remove(lane)
  _ = lane.calls.remove(call)
  @fronts.add(lane)
  if lane.calls.is_empty() { @lanes.swap_remove(need) }
}

pub fn Backlog.add_worker(edit self, worker: WorkerId, offer: Offer) {
  seat = @seated.find(none) else @seated.size
  @seated.grow_to(seat + 1, none)
  @seated[seat] = worker
  @seats[worker] = seat
  for need, edit lane in @lanes {
    if not offer.suits(need) { continue }
    @fronts.remove(lane)
    lane.audience.add(seat)
    @fronts.add(lane)
  }
}

pub fn Backlog.remove_worker(edit self, worker: WorkerId) {
  seat = @seats.swap_remove(worker) else panic("every worker has a seat")
  @seated[seat] = none
  for _, edit lane in @lanes {
    if not lane.audience.has(seat) { continue }
    @fronts.remove(lane)
    lane.audience.remove(seat)
    @fronts.add(lane)
  }
}

// Of the calls that a worker suits, finds the one that the fewest workers suit, and then the
// oldest.
pub fn Backlog.next(self, worker: WorkerId) -> CallId? {
  seat = @seats[worker]
  var best: (Int, CallId)? = none
  for audience, calls in @fronts.calls {
    if not audience.has(seat) { continue }
    call = calls.first() else panic("an audience with no calls is removed")
    if best is some(better) and better < (audience.size, call) { continue }
    best = (audience.size, call)
  }

  (try best).1
}
