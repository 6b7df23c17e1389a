// The calls that are waiting for a slot. Calls with the same need share a lane, so a free slot only
// has to choose among the lanes' oldest calls. There may be as many lanes as calls, so nothing here
// goes through them one at a time.
import bitset { BitSet }
import ./ledger { WorkerId }
import ./line { Line }
import ./matching { Need, Offer, satisfies }
import ./protocol { CallId }
import ./sieve { Sieve }
import ./tally { Tally }

pub type Backlog {
  lanes: List<Line> = [],
  numbers: Map<Frozen<Need>, Size> = Map(),  // the lane of each need
  empty_lanes: BitSet = BitSet.new(),        // They're used again, to keep the numbers low.
  sieve: Sieve = Sieve.new(),
  takers: Tally = Tally.new(),  // how many workers suit each lane, whether they're busy or free
  fronts: Tally = Tally.new(),  // the id of each lane's oldest call
  shortlists: Map<WorkerId, Shortlist> = Map(),

  // The calls and the workers that it has been told of.
  pub readonly waiting: ProofOnly<SpecMap<CallId, Need>> = proof_only(SpecMap()),
  pub readonly offers: ProofOnly<SpecMap<WorkerId, Offer>> = proof_only(SpecMap()),
}
  // The sieve has exactly the needs that have a lane.
  claim every need, number in @numbers { @sieve.needs.get(number) == need }
  claim every number, need in @sieve.needs { @numbers.get(need) == number }

  // The lanes hold exactly the waiting calls, and each need's lane has some.
  claim every call, need in @waiting {
    @numbers.get(need) is some(number) and number < @lanes.size and @lanes[number].has(call)
  }
  claim every number, lane in @lanes {
    every call: CallId {
      if lane.has(call) {
        @waiting.has(call) and @waiting.get(call) == @sieve.needs.get(number)
      }
    }
  }
  claim every number, _ in @sieve.needs {
    number < @lanes.size and @lanes[number].front() is not none
  }
  claim every number: Size {
    if @empty_lanes.has(number) { number < @lanes.size and not @sieve.needs.has(number) }
  }

  claim every worker, shortlist in @shortlists {
    @offers.get(worker) is some(offer) and shortlist.is_for(offer, @sieve.needs, @lanes.size)
  }

const shortlist_size = 64

// The lanes that a worker's next few calls come from, which saves a search for each. No other lane
// has a call that goes before those of these lanes up to `last`. That stays true as calls leave.
data Shortlist { lanes: List<Size>, last: CallId }

// The worker suits each of its lanes that's still in use, and it only has none if that's all.
spec fn Shortlist.is_for(self, offer: Offer, needs: SpecMap<Size, Need>, lane_count: Int) -> Bool {
  (every number in @lanes {
    number < lane_count and (needs.get(number) is not some(need) or satisfies(offer, need))
  }) and (not @lanes.is_empty() or every _, need in needs { not satisfies(offer, need) })
}

fn Shortlist.oldest(self, lanes: [Line]) -> CallId? {
  proved require every number in @lanes { number < lanes.size }
  claim if result is some(call) {
    any number in @lanes { lanes[number].has(call) }
  }

  claim if result is none {
    every number in @lanes { lanes[number].front() is none }
  }

  @lanes.filter_map(number => lanes[number].front()).min()
}

pub fn Backlog.new() -> Backlog {
  claim result.waiting.is_empty() and result.offers.is_empty()

  Backlog {}
}

// `takers` is the number of workers that suit the need.
pub fn Backlog.add(edit self, need: Frozen<Need>, call: CallId, takers: Size) {
  proved require not @waiting.has(call)
  claim identical(@waiting, (old @waiting).with_entry(call, need))

  number = @numbers.get_or_insert(need, @empty_lanes.first_from(0) else @lanes.size)
  @lanes.grow_to(number + 1, Line.new())
  if @lanes[number].front() is none {
    @empty_lanes.remove(number)
    @sieve.add(number, need)
    @takers.set(number, takers)
  }

  @lanes[number].add(call)
  if @lanes[number].front() == call {
    @fronts.set(number, Int(call))
    @shortlists.clear()
  }

  @waiting = proof_only(@waiting.with_entry(call, need))
}

pub fn Backlog.remove(edit self, need: Frozen<Need>, call: CallId) {
  proved require @waiting.get(call) == need
  claim identical(@waiting, (old @waiting).without(call))

  number = @numbers[need]
  @lanes[number].remove(call)
  if @lanes[number].front() is some(front) {
    @fronts.set(number, Int(front))
  } else {
    @lanes[number] = Line.new()
    @numbers.swap_remove(need)
    @empty_lanes.add(number)
    @sieve.remove(number, need)
  }

  @waiting = proof_only(@waiting.without(call))
}

pub fn Backlog.add_worker(edit self, worker: WorkerId, offer: Offer) {
  proved require not @offers.has(worker)
  claim identical(@offers, (old @offers).with_entry(worker, offer))

  @takers.add(@sieve.suited_by(offer), 1)
  @shortlists.clear()
  @offers = proof_only(@offers.with_entry(worker, offer))
}

pub fn Backlog.remove_worker(edit self, worker: WorkerId, offer: Offer) {
  proved require identical(@offers.get(worker), some(offer))
  claim identical(@offers, (old @offers).without(worker))

  @takers.add(@sieve.suited_by(offer), -1)
  @shortlists.clear()
  @offers = proof_only(@offers.without(worker))
}

// Of the calls that a worker suits, finds the one that the fewest workers suit, and then the
// oldest.
pub fn Backlog.next(edit self, worker: WorkerId, offer: Offer) -> CallId? {
  proved require identical(@offers.get(worker), some(offer))
  claim if result is some(call) { @waiting.get(call) is some(need) and satisfies(offer, need) }
  claim if result is none {
    every _, need in @waiting { not satisfies(offer, need) }
  }

  if @shortlists.get(worker) is some(shortlist) {
    if shortlist.lanes.is_empty() { return none }
    if shortlist.oldest(@lanes) is some(call) and call <= shortlist.last { return call }
  }

  shortlist = @draw_up_shortlist(offer)
  call = shortlist.oldest(@lanes)
  @shortlists[worker] = shortlist
  call
}

// Of the lanes that the offer suits and that have the fewest takers, lists the oldest.
fn Backlog.draw_up_shortlist(self, offer: Offer) -> Shortlist {
  claim result.is_for(offer, @sieve.needs, @lanes.size)
  claim every number in result.lanes { @sieve.needs.has(number) }

  var lanes = @sieve.suited_by(offer)
  @takers.keep_lowest(edit lanes)
  if lanes.count() <= shortlist_size {
    return Shortlist { lanes: lanes.list(), last: CallId(Int.max_value()) }
  }

  @fronts.keep_first(edit lanes, shortlist_size)
  oldest = lanes.list()
  last = oldest.filter_map(number => @lanes[number].front()).max() else CallId(0)
  Shortlist { lanes: oldest, last }
}
