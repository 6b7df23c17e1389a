// The calls that are waiting for a slot. Calls with the same need share a lane, so that finding
// work for a worker takes a step for each distinct need, however many calls are waiting.
import sorted { SortedSet }
import ./matching { Need, Offer }
import ./protocol { CallId }

pub type Backlog { lanes: Map<Need, Lane> = Map() }

data Lane {
  suitable_workers: Int,  // whether they're busy or free
  calls: SortedSet<CallId> = SortedSet.new(),
}

fn Lane.oldest(self) -> CallId { @calls.first() else panic("an empty lane is removed") }

pub fn Backlog.new() -> Backlog { Backlog {} }

pub fn Backlog.add(edit self, need: Need, call: CallId, count_suitable_workers: fn() -> Int) {
  edit lane =
    @lanes.get_or_insert_by(need, () => Lane { suitable_workers: count_suitable_workers() })
  _ = lane.calls.add(call)
}

pub fn Backlog.remove(edit self, need: Need, call: CallId) {
  edit lane = @lanes.get(need) else panic("a waiting call is in its lane")
  _ = lane.calls.remove(call)
  if lane.calls.is_empty() { @lanes.swap_remove(need) }
}

pub fn Backlog.add_worker(edit self, offer: Offer) {
  for need, edit lane in @lanes {
    if offer.suits(need) { lane.suitable_workers += 1 }
  }
}

pub fn Backlog.remove_worker(edit self, offer: Offer) {
  for need, edit lane in @lanes {
    if offer.suits(need) { lane.suitable_workers -= 1 }
  }
}

// Of the calls that `can_take` accepts, finds the one that the fewest workers suit, and then the
// oldest. `can_take` is only asked about the first call in a lane.
pub fn Backlog.next(self, can_take: fn(CallId) -> Bool) -> CallId? {
  var best: (Int, CallId)? = none
  for _, lane in @lanes {
    if lane.suitable_workers == 0 { continue }
    place = (lane.suitable_workers, lane.oldest())
    if best is some(better) and better < place { continue }
    if can_take(place.1) { best = place }
  }

  (try best).1
}
