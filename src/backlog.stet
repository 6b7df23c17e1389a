// The calls that are waiting for a slot. Calls with the same need share a lane, so a free slot only
// has to choose among the lanes' oldest calls. There may be as many lanes as calls, so nothing here
// goes through them one at a time.
import bitset { BitSet }
import ./line { Line }
import ./matching { Need, Offer, satisfies }
import ./protocol { CallId }
import ./sieve { Sieve }
import ./tally { Tally }
import ./worker { WorkerId }

pub type Backlog {
  lanes: List<Line> = [],
  numbers: Map<Frozen<Need>, Size> = Map(),  // the lane of each need
  empty_lanes: BitSet = BitSet.new(),        // They're used again, to keep the numbers low.
  sieve: Sieve = Sieve.new(),
  takers: Tally = Tally.new(),  // how many workers suit each lane, whether they're busy or free
  fronts: Tally = Tally.new(),  // the id of each lane's oldest call
  shortlists: Shortlists = Shortlists {},

  // The calls and the workers that it has been told of.
  pub readonly waiting: ProofOnly<SpecMap<CallId, Need>> = proof_only(SpecMap()),
  pub readonly offers: ProofOnly<SpecMap<WorkerId, Offer>> = proof_only(SpecMap()),
}
  // The sieve has exactly the needs that have a lane.
  claim every need, number in @numbers { @sieve.needs.get(number) == need }
  claim every number, need in @sieve.needs { @numbers.get(need) == number }

  // The lanes hold exactly the waiting calls, and each need's lane has some.
  claim every call, need in @waiting {
    @numbers.get(need) is some(number) and number < @lanes.size and @lanes[number].has(call)
  }
  claim every number, lane in @lanes {
    every call: CallId {
      if lane.has(call) {
        @waiting.has(call) and @waiting.get(call) == @sieve.needs.get(number)
      }
    }
  }
  claim every number, _ in @sieve.needs {
    number < @lanes.size and @lanes[number].front() is not none
  }
  claim every number: Size {
    if @empty_lanes.has(number) { number < @lanes.size and not @sieve.needs.has(number) }
  }

  claim every worker, shortlist in @shortlists.lists {
    @offers.get(worker) is some(offer) and shortlist.is_for(offer, @sieve.needs, @lanes)
  }

const shortlist_size = 64
const any_call = CallId(Int.max_value())

// The lanes that a worker's next few calls come from, which saves a search for each. Of the calls
// that the worker suits, these lanes' go first, up to `last`. That stays true as calls leave.
data Shortlist { lanes: List<Size>, last: CallId }

// The worker suits the calls that it lists, and it only has no lanes if the worker suits none.
spec fn Shortlist.is_for(self, offer: Offer, needs: SpecMap<Size, Need>, lanes: [Line]) -> Bool {
  (every number in @lanes {
    number < lanes.size and every call: CallId {
      if lanes[number].has(call) and call <= @last {
        needs.get(number) is some(need) and satisfies(offer, need)
      }
    }
  })
    and (not @lanes.is_empty()
      or (@last == any_call and every _, need in needs { not satisfies(offer, need) }))
}

// A new call can't belong on any of them if it's later than `last` and has `most_takers` or more.
type Shortlists {
  lists: Map<WorkerId, Shortlist> = Map(),
  last: CallId = CallId(0),
  most_takers: Int = 0,
}
  claim every _, shortlist in @lists { shortlist.last <= @last }

fn Shortlists.put(edit self, worker: WorkerId, take shortlist: Shortlist, takers: Tally) {
  if shortlist.lanes.first() is some(lane) { @most_takers = max(@most_takers, takers.get(lane)) }
  @last = max(@last, shortlist.last)
  @lists[worker] = shortlist
}

fn Shortlist.oldest(self, lanes: [Line]) -> CallId? {
  proved require every number in @lanes { number < lanes.size }
  claim if result is some(call) {
    any number in @lanes { lanes[number].has(call) }
  }

  claim if result is none {
    every number in @lanes { lanes[number].front() is none }
  }

  @lanes.filter_map(number => lanes[number].front()).min()
}

pub fn Backlog.new() -> Backlog {
  claim result.waiting.is_empty() and result.offers.is_empty()

  Backlog {}
}

// `takers` is the number of workers that suit the need.
pub fn Backlog.add(edit self, need: Frozen<Need>, call: CallId, takers: Size) {
  proved require not @waiting.has(call)
  claim identical(@waiting, (old @waiting).with_entry(call, need))

  number = @numbers.get_or_insert(need, @empty_lanes.first_from(0) else @lanes.size)
  @lanes.grow_to(number + 1, Line.new())
  if @lanes[number].front() is none {
    @empty_lanes.remove(number)
    @sieve.add(number, need)
    @takers.set(number, takers)
  }

  @lanes[number].add(call)
  if @lanes[number].front() == call {
    @fronts.set(number, Int(call))
    if call <= @shortlists.last or takers < @shortlists.most_takers { @shortlists = Shortlists {} }
  }

  @waiting = proof_only(@waiting.with_entry(call, need))
}

pub fn Backlog.remove(edit self, need: Frozen<Need>, call: CallId) {
  proved require @waiting.get(call) == need
  claim identical(@waiting, (old @waiting).without(call))

  number = @numbers[need]
  @lanes[number].remove(call)
  if @lanes[number].front() is some(front) {
    @fronts.set(number, Int(front))
  } else {
    @lanes[number] = Line.new()
    @numbers.swap_remove(need)
    @empty_lanes.add(number)
    @sieve.remove(number, need)
  }

  @waiting = proof_only(@waiting.without(call))
}

pub fn Backlog.add_worker(edit self, worker: WorkerId, offer: Offer) {
  proved require not @offers.has(worker)
  claim identical(@offers, (old @offers).with_entry(worker, offer))

  @takers.add(@sieve.suited_by(offer), 1)
  @shortlists = Shortlists {}
  @offers = proof_only(@offers.with_entry(worker, offer))
}

pub fn Backlog.remove_worker(edit self, worker: WorkerId, offer: Offer) {
  proved require identical(@offers.get(worker), some(offer))
  claim identical(@offers, (old @offers).without(worker))

  @takers.add(@sieve.suited_by(offer), -1)
  @shortlists = Shortlists {}
  @offers = proof_only(@offers.without(worker))
}

// Of the calls that a worker suits, finds the one that the fewest workers suit, and then the
// oldest.
pub fn Backlog.next(edit self, worker: WorkerId, offer: Offer) -> CallId? {
  proved require identical(@offers.get(worker), some(offer))
  claim if result is some(call) { @waiting.get(call) is some(need) and satisfies(offer, need) }
  claim if result is none {
    every _, need in @waiting { not satisfies(offer, need) }
  }

  if @shortlists.lists.get(worker) is some(shortlist) {
    if shortlist.lanes.is_empty() { return none }
    if shortlist.oldest(@lanes) is some(call) and call <= shortlist.last { return call }
  }

  shortlist = @draw_up_shortlist(offer)
  call = shortlist.oldest(@lanes)
  @shortlists.put(worker, shortlist, @takers)
  call
}

// Of the lanes that the offer suits and that have the fewest takers, lists the oldest.
fn Backlog.draw_up_shortlist(self, offer: Offer) -> Shortlist {
  claim result.is_for(offer, @sieve.needs, @lanes)
  claim every number in result.lanes {
    @sieve.needs.get(number) is some(need) and satisfies(offer, need)
  }

  var lanes = @sieve.suited_by(offer)
  @takers.keep_lowest(edit lanes)
  if lanes.count() <= shortlist_size { return Shortlist { lanes: lanes.list(), last: any_call } }

  @fronts.keep_first(edit lanes, shortlist_size)
  oldest = lanes.list()
  last = oldest.filter_map(number => @lanes[number].front()).max() else any_call
  Shortlist { lanes: oldest, last }
}
