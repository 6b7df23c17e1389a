// The proofs don't cover which call comes first, or what keeps the backlog small. The model's tests
// have too few lanes to overflow a shortlist.
import random
import ./matching { Condition, Label }
import ./sieve { some_need, some_offer }

test "lanes and workers that come and go leave nothing behind" {
  offer = Offer { functions: Set.of(["add"]), labels: Map.of_pairs([("gpu", "yes")]), slots: 1 }
  var backlog = Backlog.new()
  backlog.add(Frozen.of(Need { function: "add", conditions: [] }), CallId(0), takers: 0)
  for n in 1..100 {
    conditions: List<Condition> = [:present(Label { label: "{n}" })]
    need = Frozen.of(Need { function: "add", conditions })
    backlog.add(need, CallId(n), takers: 0)
    backlog.add_worker(WorkerId(n), offer)
    expect backlog.next(WorkerId(n), offer) == CallId(0)
    backlog.remove_worker(WorkerId(n), offer)
    backlog.remove(need, CallId(n))
    expect backlog.lanes.size == 2 and backlog.numbers.size == 1
    expect backlog.takers.is_all_zero() and backlog.shortlists.lists.is_empty()
  }
}

// The backlog, beside a plain list of what it has been told.
data Pair {
  backlog: Backlog = Backlog.new(),
  offers: Map<WorkerId, Offer> = Map(),
  waiting: Map<CallId, Frozen<Need>> = Map(),
}

fn Pair.takers(self, need: Need) -> Size { Size(@offers.count((_, offer) => offer.suits(need))) }

fn Pair.add(edit self, call: CallId, need: Frozen<Need>) {
  if @waiting.has(call) { return }
  @waiting[call] = need
  @backlog.add(need, call, @takers(need))
}

fn Pair.remove(edit self, call: CallId) {
  @backlog.remove(@waiting[call], call)
  @waiting.swap_remove(call)
}

fn Pair.next(edit self, worker: WorkerId) -> CallId? {
  offer = @offers[worker]
  suited = @waiting.filter_map((call, need) => {
    if offer.suits(need) { (@takers(need), call) } else { none }
  })

  call = @backlog.next(worker, offer)
  expect call == suited.min().map(((_, it)) => it)
  call
}

test "a slot's call is the one that a look at every call finds" (seed: u32) {
  var rng = random.new(seed), pair = Pair {}, newest = 0
  needs = List.filled_by(1 + rng.below(900), _ => Frozen.of(some_need(edit rng)))
  for n in 0..8 {
    if pair.offers.size <= rng.below(4) {
      pair.offers[WorkerId(n)] = some_offer(edit rng)
      pair.backlog.add_worker(WorkerId(n), pair.offers[WorkerId(n)])
    } else if pair.offers.size > 1 {
      leaver = pair.offers.key_at(rng.below(pair.offers.size))
      pair.backlog.remove_worker(leaver, pair.offers[leaver])
      pair.offers.swap_remove(leaver)
    }

    pace = 1 + rng.below(2)
    for round in 0..150 {
      // Calls come in a burst, and then singly or not at all. Some come out of order, as retried
      // ones do.
      for _ in 0..rng.below(if round == 0 { 500 } else { pace }) {
        newest += 2
        id = if rng.below(10) == 0 { rng.below(newest) } else { newest }
        pair.add(CallId(id), needs[rng.below(needs.size)])
      }

      if pair.next(pair.offers.key_at(rng.below(pair.offers.size))) is some(call) {
        is_canceled = rng.below(5) == 0
        pair.remove(
          if is_canceled { pair.waiting.key_at(rng.below(pair.waiting.size)) } else { call }
        )
      }
    }
  }
}
