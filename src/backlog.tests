// The proofs don't cover which call comes first, or what keeps the backlog small. The model's tests
// have too few lanes to overflow a shortlist.
import random
import ./matching { Condition, Label }
import ./samples { some_need, some_offer }

test "lanes and workers that come and go leave nothing behind" {
  offer = Offer { functions: Set.of(["add"]), labels: Map.of_pairs([("gpu", "yes")]), slots: 1 }
  var backlog = Backlog.new()
  backlog.add(Frozen.of(Need { function: "add", conditions: [] }), CallId(0), taker_count: 0)
  for n in 1..100 {
    conditions: List<Condition> = [:present(Label { label: "{n}" })]
    need = Frozen.of(Need { function: "add", conditions })
    backlog.add(need, CallId(n), taker_count: 0)
    backlog.add_worker(WorkerId(n), offer)
    expect backlog.next(WorkerId(n), offer) == CallId(0)
    backlog.remove_worker(WorkerId(n), offer)
    backlog.remove(need, CallId(n))
    expect backlog.lanes.size == 2 and backlog.lane_of.size == 1
    expect backlog.taker_counts.is_all_zero() and backlog.shortlists.lists.is_empty()
  }
}

// The backlog, beside a plain list of what it has been told.
data CheckedBacklog {
  backlog: Backlog = Backlog.new(),
  offers: Map<WorkerId, Offer> = Map(),
  waiting: Map<CallId, Frozen<Need>> = Map(),
}

fn CheckedBacklog.taker_count(self, need: Need) -> Size {
  Size(@offers.count((_, offer) => offer.suits(need)))
}

fn CheckedBacklog.add(edit self, call: CallId, need: Frozen<Need>) {
  if @waiting.has(call) { return }
  @waiting[call] = need
  @backlog.add(need, call, @taker_count(need))
}

fn CheckedBacklog.remove(edit self, call: CallId) {
  @backlog.remove(@waiting[call], call)
  @waiting.swap_remove(call)
}

fn CheckedBacklog.next(edit self, worker: WorkerId) -> CallId? {
  offer = @offers[worker]
  suited = @waiting.filter_map((call, need) => {
    if offer.suits(need) { (@taker_count(need), call) } else { none }
  })

  call = @backlog.next(worker, offer)
  expect call == suited.min().map(((_, it)) => it)
  call
}

test "a slot's call is the one that a look at every call finds" (seed: u32) {
  var rng = random.new(seed), checked = CheckedBacklog {}, newest = 0
  needs = List.filled_by(1 + rng.below(900), _ => Frozen.of(some_need(edit rng)))
  for n in 0..8 {
    if checked.offers.size <= rng.below(4) {
      checked.offers[WorkerId(n)] = some_offer(edit rng)
      checked.backlog.add_worker(WorkerId(n), checked.offers[WorkerId(n)])
    } else if checked.offers.size > 1 {
      leaver = checked.offers.key_at(rng.below(checked.offers.size))
      checked.backlog.remove_worker(leaver, checked.offers[leaver])
      checked.offers.swap_remove(leaver)
    }

    pace = 1 + rng.below(2)
    for round in 0..150 {
      // Calls come in a burst, and then singly or not at all. Some come out of order, as retried
      // ones do.
      for _ in 0..rng.below(if round == 0 { 500 } else { pace }) {
        newest += 2
        id = if rng.below(10) == 0 { rng.below(newest) } else { newest }
        checked.add(CallId(id), needs[rng.below(needs.size)])
      }

      if checked.next(checked.offers.key_at(rng.below(checked.offers.size))) is some(call) {
        is_canceled = rng.below(5) == 0
        checked.remove(
          if is_canceled { checked.waiting.key_at(rng.below(checked.waiting.size)) } else { call }
        )
      }
    }
  }
}
