// The calls that are waiting for a slot. Calls with the same need share a lane, and lanes that suit
// the same workers share an audience. So finding work for a worker takes a step for each audience,
// however many calls are waiting and however their conditions differ.
import random
import sorted { SortedSet }
import ./ledger { WorkerId }
import ./matching { Need, Offer }
import ./protocol { CallId }

pub type Backlog { lanes: Map<Need, Lane> = Map(), fronts: Fronts = Fronts {} }

// Stands for the set of workers that suit a need, whether they're busy or free. The fingerprint is
// the XOR of a hash of each one. If two sets ever had the same, a call might wait when it needn't,
// but couldn't go to the wrong worker, since the ledger decides that.
data Audience { size: Int = 0, fingerprint: u64 = 0 }

fn Audience.changed(self, worker: WorkerId, by: Int) -> Audience {
  var hasher = random.new(Int(worker))
  Audience { size: @size + by, fingerprint: @fingerprint ^ hasher.next() }
}

data Lane { audience: Audience, calls: SortedSet<CallId> = SortedSet.new() }

// The oldest call of each lane that has any, by the lane's audience.
data Fronts { calls: Map<Audience, SortedSet<CallId>> = Map() }

fn Fronts.add(edit self, lane: Lane) {
  front = lane.calls.first() else return
  _ = @calls.get_or_insert(lane.audience, SortedSet.new()).add(front)
}

fn Fronts.remove(edit self, lane: Lane) {
  front = lane.calls.first() else return
  edit calls = @calls.get(lane.audience) else panic("every lane's front is listed")
  _ = calls.remove(front)
  if calls.is_empty() { @calls.swap_remove(lane.audience) }
}

pub fn Backlog.new() -> Backlog { Backlog {} }

pub fn Backlog.add(edit self, need: Need, call: CallId, suitable_workers: fn() -> List<WorkerId>) {
  edit lane = @lanes.get_or_insert_by(need, () => {
    var audience = Audience {}
    for worker in suitable_workers() { audience = audience.changed(worker, 1) }
    Lane { audience }
  })

  @fronts.remove(lane)
  _ = lane.calls.add(call)
  @fronts.add(lane)
}

pub fn Backlog.remove(edit self, need: Need, call: CallId) {
  edit lane = @lanes.get(need) else panic("a waiting call is in its lane")
  @fronts.remove(lane)
  _ = lane.calls.remove(call)
  @fronts.add(lane)
  if lane.calls.is_empty() { @lanes.swap_remove(need) }
}

pub fn Backlog.add_worker(edit self, worker: WorkerId, offer: Offer) {
  @change_audiences(worker, offer, 1)
}

pub fn Backlog.remove_worker(edit self, worker: WorkerId, offer: Offer) {
  @change_audiences(worker, offer, -1)
}

fn Backlog.change_audiences(edit self, worker: WorkerId, offer: Offer, by: Int) {
  for need, edit lane in @lanes {
    if not offer.suits(need) { continue }
    @fronts.remove(lane)
    lane.audience = lane.audience.changed(worker, by)
    @fronts.add(lane)
  }
}

// Of the calls that a worker can take, finds the one that the fewest workers suit, and then the
// oldest. `can_take` is only asked about the oldest call of each audience.
pub fn Backlog.next(self, can_take: fn(CallId) -> Bool) -> CallId? {
  claim if result is some(call) { can_take(call) }

  var best: (Int, CallId)? = none
  for audience, calls in @fronts.calls {
    call = calls.first() else panic("an audience with no calls is removed")
    if best is some(better) and better < (audience.size, call) { continue }
    if can_take(call) { best = (audience.size, call) }
  }

  (try best).1
}
