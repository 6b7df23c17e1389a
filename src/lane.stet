// The waiting calls that have the same need, with the oldest in front.
import sorted { SortedMap }
import ./protocol { CallId }

// This isn't a SortedSet, since that has no claims for a proof to use.
pub type Lane { calls: SortedMap<CallId, ()> }
  claim @calls.is_valid()

pub spec fn Lane.has(self, call: CallId) -> Bool {
  opaque
  @calls.has(call)
}

pub fn Lane.new() -> Lane {
  claim every call: CallId { not result.has(call) }

  Lane { calls: SortedMap.new() }
}

pub fn Lane.front(self) -> CallId? {
  claim if result is some(front) { @has(front) }
  claim every call: CallId {
    if @has(call) { result is some(front) and front <= call }
  }

  (try @calls.first()).key
}

pub fn Lane.add(edit self, call: CallId) {
  claim every other: CallId { @has(other) == (other == call or (old self).has(other)) }

  _ = @calls.put(call, ())
}

pub fn Lane.remove(edit self, call: CallId) {
  claim every other: CallId { @has(other) == (other != call and (old self).has(other)) }

  _ = @calls.remove(call)
}
