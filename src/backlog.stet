// The calls that are waiting for a slot. Calls with the same need share a lane, so a free slot only
// has to choose among the lanes' oldest calls. There may be as many lanes as calls, so nothing here
// goes through them one at a time. A lane is known by its position in `lanes`, and its takers are
// the workers that suit its need, whether they're busy or free.
//
// When a worker has a free slot, placement's `fill` asks `Backlog.next` for a call:
// 1. If the worker has a shortlist whose oldest call isn't past its cutoff, that's the call.
//    Otherwise the next three steps draw up a new shortlist.
// 2. The sieve finds the lanes that the worker suits, as a set of bits.
// 3. The tally `taker_counts` narrows those to the ones that have the fewest takers.
// 4. If that leaves more than a shortlist holds, the tally `fronts` narrows them to the ones whose
//    front calls are oldest, and the newest of those calls is the cutoff.
// 5. The slot gets the oldest call in the shortlist's lanes.
//
// A shortlist stays right as calls leave. All are thrown away when a worker comes or goes, which
// changes the counts of takers, or when a call comes that might go ahead of one of theirs.
import bitset { BitSet }
import ./lane { Lane }
import ./matching { Need, Offer, count_takers, satisfies }
import ./protocol { CallId }
import ./sieve { Sieve }
import ./tally { Tally }
import ./worker { WorkerId }

pub type Backlog {
  lanes: List<Lane> = [],
  lane_of: Map<Frozen<Need>, Size> = Map(),
  empty_lanes: BitSet = BitSet.new(),  // They're used again, to keep the numbers low.
  sieve: Sieve = Sieve.new(),
  taker_counts: Tally = Tally.new(),  // how many takers each lane has
  fronts: Tally = Tally.new(),        // the id of each lane's oldest call
  shortlists: Shortlists = Shortlists {},

  // The calls and the workers that it has been told of.
  pub readonly waiting: ProofOnly<SpecMap<CallId, Need>> = proof_only(SpecMap()),
  pub readonly offers: ProofOnly<SpecMap<WorkerId, Offer>> = proof_only(SpecMap()),
}
  // The sieve has exactly the needs that have a lane.
  claim every need, lane in @lane_of { @sieve.needs.get(lane) == need }
  claim every lane, need in @sieve.needs { @lane_of.get(need) == lane }

  // The lanes hold exactly the waiting calls, and each need's lane has some.
  claim every call, need in @waiting {
    @lane_of.get(need) is some(lane) and lane < @lanes.size and @lanes[lane].has(call)
  }
  claim every lane, calls in @lanes {
    every call: CallId {
      if calls.has(call) {
        @waiting.has(call) and @waiting.get(call) == @sieve.needs.get(lane)
      }
    }
  }
  claim every lane, _ in @sieve.needs { lane < @lanes.size and @lanes[lane].front() is not none }
  claim every lane: Size {
    if @empty_lanes.has(lane) { lane < @lanes.size and not @sieve.needs.has(lane) }
  }

  // Each lane's count is that of the workers that suit it.
  claim every lane, need in @sieve.needs {
    @taker_counts.count_of(lane) == count_takers(@offers, need)
  }

  claim every worker, shortlist in @shortlists.lists {
    @offers.get(worker) is some(offer) and shortlist.is_for(offer, @sieve.needs, @lanes)
  }

const shortlist_size = 64

// This is later than any call. It's for a shortlist that has every lane with the fewest takers.
const no_cutoff = CallId(Int.max_value())

// The lanes that a worker's next few calls come from, which saves a search for each. Of the calls
// that the worker suits, these lanes' go first, up to `cutoff`. After that, a lane that didn't fit
// on the list may have an older one.
data Shortlist { lanes: List<Size>, cutoff: CallId }

// The worker suits the calls that it lists, and it only has no lanes if the worker suits none.
spec fn Shortlist.is_for(self, offer: Offer, needs: SpecMap<Size, Need>, lanes: [Lane]) -> Bool {
  (every lane in @lanes {
    lane < lanes.size and every call: CallId {
      if lanes[lane].has(call) and call <= @cutoff {
        needs.get(lane) is some(need) and satisfies(offer, need)
      }
    }
  })
    and (not @lanes.is_empty()
      or (@cutoff == no_cutoff and every _, need in needs { not satisfies(offer, need) }))
}

type Shortlists {
  lists: Map<WorkerId, Shortlist> = Map(),
  latest_cutoff: CallId = CallId(0),
  most_takers: Int = 0,  // of any of their lanes
}
  claim every _, shortlist in @lists { shortlist.cutoff <= @latest_cutoff }

fn Shortlists.put(edit self, worker: WorkerId, take shortlist: Shortlist, taker_counts: Tally) {
  if shortlist.lanes.first() is some(lane) {
    @most_takers = max(@most_takers, taker_counts.get(lane))
  }

  @latest_cutoff = max(@latest_cutoff, shortlist.cutoff)
  @lists[worker] = shortlist
}

// Whether a call that's new at the front of its lane might go ahead of one that's shortlisted. To
// do that, it has to be older or have fewer takers.
fn Shortlists.may_be_overtaken_by(self, call: CallId, taker_count: Size) -> Bool {
  call <= @latest_cutoff or taker_count < @most_takers
}

fn Shortlist.oldest(self, lanes: [Lane]) -> CallId? {
  proved require every lane in @lanes { lane < lanes.size }
  claim if result is some(call) {
    any lane in @lanes { lanes[lane].has(call) }
  }

  claim if result is none {
    every lane in @lanes { lanes[lane].front() is none }
  }

  @lanes.filter_map(lane => lanes[lane].front()).min()
}

pub fn Backlog.new() -> Backlog {
  claim result.waiting.is_empty() and result.offers.is_empty()

  Backlog {}
}

pub fn Backlog.add(edit self, need: Frozen<Need>, call: CallId, taker_count: Size) {
  proved require not @waiting.has(call) and taker_count == count_takers(@offers, need)
  claim identical(@waiting, (old @waiting).with_entry(call, need))

  lane = @lane_of.get_or_insert(need, @empty_lanes.first_from(0) else @lanes.size)
  @lanes.grow_to(lane + 1, Lane.new())
  if @lanes[lane].front() is none {
    @empty_lanes.remove(lane)
    @sieve.add(lane, need)
    @taker_counts.set(lane, taker_count)
  }

  @lanes[lane].add(call)
  if @lanes[lane].front() == call {
    @fronts.set(lane, Int(call))
    if @shortlists.may_be_overtaken_by(call, taker_count) { @shortlists = Shortlists {} }
  }

  @waiting = proof_only(@waiting.with_entry(call, need))
}

pub fn Backlog.remove(edit self, need: Frozen<Need>, call: CallId) {
  proved require @waiting.get(call) == need
  claim identical(@waiting, (old @waiting).without(call))

  lane = @lane_of[need]
  @lanes[lane].remove(call)
  if @lanes[lane].front() is some(front) {
    @fronts.set(lane, Int(front))
  } else {
    @lanes[lane] = Lane.new()
    @lane_of.swap_remove(need)
    @empty_lanes.add(lane)
    @sieve.remove(lane, need)
  }

  @waiting = proof_only(@waiting.without(call))
}

pub fn Backlog.add_worker(edit self, worker: WorkerId, offer: Offer) {
  proved require not @offers.has(worker)
  claim identical(@offers, (old @offers).with_entry(worker, offer))

  @taker_counts.add(@sieve.suited_by(offer), 1)
  @shortlists = Shortlists {}
  @offers = proof_only(@offers.with_entry(worker, offer))
}

pub fn Backlog.remove_worker(edit self, worker: WorkerId, offer: Offer) {
  proved require identical(@offers.get(worker), some(offer))
  claim identical(@offers, (old @offers).without(worker))

  @taker_counts.add(@sieve.suited_by(offer), -1)
  @shortlists = Shortlists {}
  @offers = proof_only(@offers.without(worker))
}

// Of the calls that a worker suits, finds the one that the fewest workers suit, and then the
// oldest.
pub fn Backlog.next(edit self, worker: WorkerId, offer: Offer) -> CallId? {
  proved require identical(@offers.get(worker), some(offer))
  claim if result is some(call) { @waiting.get(call) is some(need) and satisfies(offer, need) }
  claim if result is none {
    every _, need in @waiting { not satisfies(offer, need) }
  }

  if @shortlists.lists.get(worker) is some(shortlist) {
    if shortlist.lanes.is_empty() { return none }
    if shortlist.oldest(@lanes) is some(call) and call <= shortlist.cutoff { return call }
  }

  shortlist = @draw_up_shortlist(offer)
  call = shortlist.oldest(@lanes)
  @shortlists.put(worker, shortlist, @taker_counts)
  call
}

// Of the lanes that the offer suits and that have the fewest takers, lists the oldest.
fn Backlog.draw_up_shortlist(self, offer: Offer) -> Shortlist {
  claim result.is_for(offer, @sieve.needs, @lanes)
  claim every lane in result.lanes {
    @sieve.needs.get(lane) is some(need) and satisfies(offer, need)
  }

  var lanes = @sieve.suited_by(offer)
  @taker_counts.keep_lowest(edit lanes)
  if lanes.count() <= shortlist_size { return Shortlist { lanes: lanes.list(), cutoff: no_cutoff } }

  @fronts.keep_first(edit lanes, shortlist_size)
  oldest = lanes.list()
  cutoff = oldest.filter_map(lane => @lanes[lane].front()).max() else no_cutoff
  Shortlist { lanes: oldest, cutoff }
}
