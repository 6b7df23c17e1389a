// Gives each worker a seat, and lists the seats by what their workers offer. A need's takers are
// the workers that suit it, whether they're busy or free. Finding them, and the best of them, takes
// a few operations on sets of bits, and not a question to each worker.
import bitset { BitSet }
import ./census { members_below, size_counts_members, size_of }
import ./holders { Feature, Holders, features_of, has_feature, is_ranked }
import ./ledger { Ledger }
import ./matching { Condition, Need, Offer, count_takers, meets, satisfies }
import ./ranking { Ranking }
import ./vacancies { Vacancies }
import ./worker { WorkerId }

pub type Roster {
  // A worker's seat is its number in a set of bits. Seats are used again, to stay low.
  pub readonly seats: Map<WorkerId, Size> = Map(),
  pub readonly seated: List<WorkerId?> = [],
  holders: Holders = Holders.new(),
  ranking: Ranking = Ranking.new(),
  vacancies: Vacancies = Vacancies.new(),
  pub readonly offers: ProofOnly<SpecMap<WorkerId, Offer>> = proof_only(SpecMap()),
}
  // Each worker has a seat of its own.
  claim every worker: WorkerId { @seats.has(worker) == @offers.has(worker) }
  claim every worker, seat in @seats { seat < @seated.size and @seated[seat] == worker }
  claim every seat, holder in @seated {
    if holder is some(worker) { @seats.get(worker) == seat }
  }

  // A feature's holders are exactly the workers that have it.
  claim every feature: Feature {
    every seat: Size {
      @holders.has(feature, seat)
        == (seat < @seated.size
          and @seated[seat] is some(worker)
          and @offers.get(worker) is some(offer)
          and has_feature(offer, feature))
    }
  }

  claim is_ranked(@holders, @ranking)

  // Counting seats is as good as counting workers.
  claim every need: Need {
    count_seats(@seated, @offers, need) == count_takers(@offers, need)
  }

  // An empty seat has no free slot.
  claim every seat: Size {
    if @vacancies.seats.has(seat) { seat < @seated.size and @seated[seat] is not none }
  }

spec fn is_taker(holder: WorkerId?, offers: SpecMap<WorkerId, Offer>, need: Need) -> Bool {
  holder is some(worker) and offers.get(worker) is some(offer) and satisfies(offer, need)
}

spec fn count_seats(seated: [WorkerId?], offers: SpecMap<WorkerId, Offer>, need: Need) -> Int {
  seated.count(holder => is_taker(holder, offers, need))
}

spec fn Roster.offer_at(self, seat: Size) -> Offer? {
  if @seated.get(seat) is some(some(worker)) { @offers.get(worker) } else { none }
}

pub spec fn Roster.suits(self, seat: Size, need: Need) -> Bool {
  opaque
  seat < @seated.size
    and @seated[seat] is some(worker)
    and @offers.get(worker) is some(offer)
    and satisfies(offer, need)
}

// These are the seats of exactly the workers that suit the need.
pub spec fn Roster.are_takers(self, takers: BitSet, need: Need) -> Bool {
  every seat: Size { takers.has(seat) == @suits(seat, need) }
}

// It knows of just the workers that are serving, and what each offers.
pub spec fn Roster.knows(self, ledger: Ledger) -> Bool {
  every id: WorkerId { identical(@offers.get(id), ledger.offer_of(id)) }
}

pub spec fn Roster.has_room(self, worker: WorkerId) -> Bool {
  opaque
  @seats.get(worker) is some(seat) and @vacancies.seats.has(seat)
}

pub fn Roster.new() -> Roster {
  claim result.offers.is_empty() and every worker: WorkerId { not result.has_room(worker) }

  Roster {}
}

// The worker has no room until its free slots are set.
pub fn Roster.add(edit self, worker: WorkerId, offer: Offer) {
  proved require not @offers.has(worker)
  claim identical(@offers, (old @offers).with_entry(worker, offer))
  claim every it: WorkerId { @has_room(it) == (old self).has_room(it) }

  prove every need: Need {
    count_seats(@seated, @offers.with_entry(worker, offer), need)
      == count_seats(@seated, @offers, need)
  } by {
    ignores_unseated(@seated, @offers.with_entry(worker, offer), @offers, need)
  }

  seat = @seated.find(none) else @seated.size
  @seated.grow_to(seat + 1, none)
  @seated[seat] = worker
  @seats[worker] = seat
  @offers = proof_only(@offers.with_entry(worker, offer))
  @holders.add(features_of(offer), seat, edit @ranking)
}

pub fn Roster.remove(edit self, worker: WorkerId, offer: Offer) {
  proved require identical(@offers.get(worker), some(offer))
  claim identical(@offers, (old @offers).without(worker))
  claim every it: WorkerId { @has_room(it) == (it != worker and (old self).has_room(it)) }

  seat = @seats.swap_remove(worker) else never
  @seated[seat] = none
  @offers = proof_only(@offers.without(worker))
  prove every need: Need {
    count_seats(@seated, @offers, need) == count_seats(@seated, old @offers, need)
  } by {
    ignores_unseated(@seated, @offers, old @offers, need)
  }

  @vacancies.set(seat, worker, 0)
  @holders.remove(features_of(offer), seat, edit @ranking)
}

pub fn Roster.set_free_slots(edit self, worker: WorkerId, free_slots: Int) {
  proved require @offers.has(worker)
  claim every it: WorkerId {
    @has_room(it) == if it == worker { free_slots > 0 } else { (old self).has_room(it) }
  }

  @vacancies.set(@seats[worker], worker, free_slots)
}

// Of the takers that have room, chooses the one that's easiest to spare.
pub fn Roster.best_for(self, take takers: BitSet) -> WorkerId? {
  claim if result is some(worker) {
    @seats.has(worker) and @has_room(worker) and (old takers).has(@seats[worker])
  }

  claim if result is none {
    every worker, seat in @seats { not (@has_room(worker) and (old takers).has(seat)) }
  }

  @seated[try @vacancies.best_of(takers, @ranking)] else never
}

pub fn Roster.takers_of(self, need: Need) -> BitSet {
  claim @are_takers(result, need)

  var seats = @holders.of_feature(:function(need.function))
  for at, condition in need.conditions {
    invariant every seat: Size {
      seats.has(seat)
        == (@offer_at(seat) is some(offer)
          and offer.functions.has(need.function)
          and every it in need.conditions[..at] { meets(offer.labels, it) })
    }

    @narrow(edit seats, condition)
  }

  seats
}

// Keeps the seats whose workers meet a condition.
fn Roster.narrow(self, edit seats: BitSet, condition: Condition) {
  claim every seat: Size {
    if @offer_at(seat) is some(offer) {
      seats.has(seat) == ((old seats).has(seat) and meets(offer.labels, condition))
    } else {
      (old seats).has(seat) or not seats.has(seat)
    }
  }

  match condition {
    :one_of(choice) => seats.retain_all(@holders.of_any(choice))
    :none_of(choice) => seats.remove_all(@holders.of_any(choice))
    :present(it) => seats.retain_all(@holders.of_feature(:label(it.label)))
    :absent(it) => seats.remove_all(@holders.of_feature(:label(it.label)))
  }
}

// The offer of a worker that has no seat makes no difference.
proof fn ignores_unseated(
  seated: [WorkerId?],
  offers: SpecMap<WorkerId, Offer>,
  others: SpecMap<WorkerId, Offer>,
  need: Need,
) {
  require every holder in seated {
    is_taker(holder, offers, need) == is_taker(holder, others, need)
  }

  claim count_seats(seated, offers, need) == count_seats(seated, others, need)
}

// The size of a set of takers is the number of workers that suit the need.
pub proof fn counts_takers(roster: Roster, takers: BitSet, need: Need) {
  require roster.are_takers(takers, need)
  claim size_of(takers) == count_takers(roster.offers, need)

  size_counts_members(takers, roster.seated.size)
  prove every n in 0..=roster.seated.size {
    members_below(takers, n) == count_seats(roster.seated[..n], roster.offers, need)
  }
}

test "a worker that leaves takes its features with it" {
  offer = Offer { functions: Set.of(["add"]), labels: Map.of_pairs([("gpu", "yes")]), slots: 1 }
  var roster = Roster.new()
  for n in 0..2 { roster.add(WorkerId(n), offer) }
  for n in 0..2 { roster.remove(WorkerId(n), offer) }
  expect roster.holders.seats.is_empty()
}
