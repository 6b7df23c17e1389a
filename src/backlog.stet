// The calls that are waiting for a slot. Calls with the same need share a lane, so that finding
// work for a worker takes a step for each distinct need, however many calls are waiting.
import sorted { SortedSet }
import ./matching { Need }
import ./protocol { CallId }

pub type Backlog { lanes: Map<Need, Lane> = Map() }

data Lane { calls: SortedSet<CallId> = SortedSet.new() }

fn Lane.oldest(self) -> CallId { @calls.first() else panic("an empty lane is removed") }

pub fn Backlog.new() -> Backlog { Backlog {} }

pub fn Backlog.add(edit self, need: Need, call: CallId) {
  _ = @lanes.get_or_insert_by(need, () => Lane {}).calls.add(call)
}

pub fn Backlog.remove(edit self, need: Need, call: CallId) {
  edit lane = @lanes.get(need) else panic("a waiting call is in its lane")
  _ = lane.calls.remove(call)
  if lane.calls.is_empty() { @lanes.swap_remove(need) }
}

// Finds the oldest call that `can_take` accepts. That's only asked about the first in each lane.
pub fn Backlog.next(self, can_take: fn(CallId) -> Bool) -> CallId? {
  var best: CallId? = none
  for _, lane in @lanes {
    if best is some(call) and call < lane.oldest() { continue }
    if can_take(lane.oldest()) { best = lane.oldest() }
  }

  best
}
