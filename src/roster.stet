// Gives each worker a seat, and lists the seats by what their workers offer. So a need's audience
// takes a few operations on sets of bits, and not a question to each worker.
import bitset { BitSet }
import ./audience { Audience }
import ./ledger { WorkerId }
import ./matching { Choice, Name, Need, Offer, satisfies }

// Something about a worker that a need can ask for, or rule out.
type Feature = function(Name) | label(Name) | value(label: Name, value: Name)

spec fn has_feature(offer: Offer, feature: Feature) -> Bool {
  match feature {
    :function(name) => offer.functions.has(name)
    :label(label) => offer.labels.has(label)
    :value(label, value) => offer.labels.get(label) == value
  }
}

fn features_of(offer: Offer) -> List<Feature> {
  claim every feature: Feature { result.has(feature) == has_feature(offer, feature) }

  offer.functions.map(name => Feature.function(name))
    + offer.labels.map((label, _) => Feature.label(label))
    + offer.labels.map((label, value) => Feature.value(label, value))
}

pub type Roster {
  // A worker's seat is its number in an audience. Seats are used again, to stay low.
  pub readonly seats: Map<WorkerId, Size> = Map(),
  pub readonly seated: List<WorkerId?> = [],
  holders: Map<Feature, BitSet> = Map(),
  pub readonly offers: ProofOnly<SpecMap<WorkerId, Offer>> = proof_only(SpecMap()),
}
  // Each worker has a seat of its own.
  claim every worker: WorkerId { @seats.has(worker) == @offers.has(worker) }
  claim every worker, seat in @seats { seat < @seated.size and @seated[seat] == worker }
  claim every seat, holder in @seated {
    if holder is some(worker) { @seats.get(worker) == seat }
  }

  // A feature's holders are exactly the workers that have it.
  claim every feature: Feature {
    every seat: Size {
      holds(@holders, feature, seat) == (@offer_at(seat) is some(it) and has_feature(it, feature))
    }
  }

spec fn holds(holders: Map<Feature, BitSet>, feature: Feature, seat: Size) -> Bool {
  holders.get(feature) is some(seats) and seats.has(seat)
}

pub spec fn Roster.offer_at(self, seat: Size) -> Offer? {
  if @seated.get(seat) is some(some(worker)) { @offers.get(worker) } else { none }
}

// The audience is exactly the workers that suit the need.
pub spec fn Roster.is_audience(self, audience: Audience, need: Need) -> Bool {
  every seat: Size {
    audience.has(seat) == (@offer_at(seat) is some(offer) and satisfies(offer, need))
  }
}

pub fn Roster.new() -> Roster {
  claim result.offers.is_empty()

  Roster {}
}

// Returns the worker's seat.
pub fn Roster.add(edit self, worker: WorkerId, offer: Offer) -> Size {
  proved require not @offers.has(worker)
  claim identical(@offers, (old @offers).with_entry(worker, offer))
  claim (old self).offer_at(result) is none and identical(@offer_at(result), some(offer))
  claim every other: Size {
    other == result or identical(@offer_at(other), (old self).offer_at(other))
  }

  seat = @seated.find(none) else @seated.size
  @seated.grow_to(seat + 1, none)
  @seated[seat] = worker
  @seats[worker] = seat
  @offers = proof_only(@offers.with_entry(worker, offer))
  for feature in take features_of(offer) { @holders.get_or_insert(feature, BitSet.new()).add(seat) }
  seat
}

// Returns the seat that the worker had.
pub fn Roster.remove(edit self, worker: WorkerId, offer: Offer) -> Size {
  proved require identical(@offers.get(worker), some(offer))
  claim identical(@offers, (old @offers).without(worker))
  claim @offer_at(result) is none
  claim every other: Size {
    other == result or identical(@offer_at(other), (old self).offer_at(other))
  }

  seat = @seats.swap_remove(worker) else never
  @seated[seat] = none
  @offers = proof_only(@offers.without(worker))
  for feature in features_of(offer) {
    edit seats = @holders[feature]
    seats.remove(seat)
    if seats.is_empty() { @holders.swap_remove(feature) }
  }

  seat
}

pub fn Roster.audience_of(self, need: Need) -> Audience {
  claim @is_audience(result, need)

  var seats = @holders_of(:function(need.function))
  for condition in need.conditions {
    match condition {
      :one_of(choice) => seats.retain_all(@holders_of_any(choice))
      :none_of(choice) => seats.remove_all(@holders_of_any(choice))
      :present(it) => seats.retain_all(@holders_of(:label(it.label)))
      :absent(it) => seats.remove_all(@holders_of(:label(it.label)))
    }
  }

  Audience.of(seats)
}

fn Roster.holders_of(self, feature: Feature) -> BitSet { @holders.get(feature) else BitSet.new() }

fn Roster.holders_of_any(self, choice: Choice) -> BitSet {
  var seats = BitSet.new()
  for value in choice.values {
    if @holders.get(:value(choice.label, value)) is some(it) { seats.add_all(it) }
  }

  seats
}

test "a worker that leaves takes its features with it" {
  offer = Offer { functions: Set.of(["add"]), labels: Map.of_pairs([("gpu", "yes")]), slots: 1 }
  var roster = Roster.new()
  for n in 0..2 { _ = roster.add(WorkerId(n), offer) }
  for n in 0..2 { _ = roster.remove(WorkerId(n), offer) }
  expect roster.holders.is_empty()
}
