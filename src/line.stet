// A set of calls, with the oldest in front.
import sorted { SortedMap }
import ./protocol { CallId }

// This isn't a SortedSet, since that has no claims for a proof to use.
pub type Line { calls: SortedMap<CallId, ()> }
  claim @calls.is_valid()

pub spec fn Line.has(self, call: CallId) -> Bool {
  opaque
  @calls.has(call)
}

pub fn Line.new() -> Line {
  claim every call: CallId { not result.has(call) }

  Line { calls: SortedMap.new() }
}

pub fn Line.front(self) -> CallId? {
  claim if result is some(front) { @has(front) }
  claim every call: CallId {
    if @has(call) { result is some(front) and front <= call }
  }

  (try @calls.first()).key
}

pub fn Line.add(edit self, call: CallId) {
  claim every other: CallId { @has(other) == (other == call or (old self).has(other)) }

  _ = @calls.put(call, ())
}

pub fn Line.remove(edit self, call: CallId) {
  claim every other: CallId { @has(other) == (other != call and (old self).has(other)) }

  _ = @calls.remove(call)
}
