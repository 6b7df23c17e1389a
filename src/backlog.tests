// The proofs don't cover which call comes first, or what keeps the backlog small. The model's tests
// have too few lanes to overflow a shortlist.
import random
import ./matching { Condition, Label }
import ./sieve { some_need, some_offer }

test "lanes and workers that come and go leave nothing behind" {
  offer = Offer { functions: Set.of(["add"]), labels: Map.of_pairs([("gpu", "yes")]), slots: 1 }
  var backlog = Backlog.new()
  backlog.add(Frozen.of(Need { function: "add", conditions: [] }), CallId(0), takers: 0)
  for n in 1..100 {
    conditions: List<Condition> = [:present(Label { label: "{n}" })]
    need = Frozen.of(Need { function: "add", conditions })
    backlog.add(need, CallId(n), takers: 0)
    backlog.add_worker(WorkerId(n), offer)
    expect backlog.next(WorkerId(n), offer) == CallId(0)
    backlog.remove_worker(WorkerId(n), offer)
    backlog.remove(need, CallId(n))
    expect backlog.lanes.size == 2 and backlog.numbers.size == 1
    expect backlog.takers.is_all_zero() and backlog.shortlists.is_empty()
  }
}

test "a slot's call is the one that a look at every call finds" (seed: u32) {
  var rng = random.new(seed), backlog = Backlog.new()
  var waiting = Map<CallId, Frozen<Need>>(), offers = Map<WorkerId, Offer>()
  needs = List.filled_by(1 + rng.below(600), _ => Frozen.of(some_need(edit rng)))
  for n in 0..30 {
    // Calls arrive out of order, as those that are retried do.
    for _ in 0..rng.below(2) * rng.below(300) {
      call = CallId(rng.below(2000))
      if waiting.has(call) { continue }
      waiting[call] = needs[rng.below(needs.size)]
      backlog.add(waiting[call], call, Size(offers.count((_, it) => it.suits(waiting[call]))))
    }

    if offers.size <= rng.below(4) {
      offers[WorkerId(n)] = some_offer(edit rng)
      backlog.add_worker(WorkerId(n), offers[WorkerId(n)])
    } else if offers.size > 1 and rng.below(2) == 0 {
      leaver = offers.key_at(rng.below(offers.size))
      backlog.remove_worker(leaver, offers[leaver])
      offers.swap_remove(leaver)
    }

    var in_order =
      waiting.keys().sorted_by(call => (offers.count((_, it) => it.suits(waiting[call])), call))
    for _ in 0..rng.below(150) {
      worker = offers.key_at(rng.below(offers.size))
      call = backlog.next(worker, offers[worker])
      expect call == in_order.first_where(it => offers[worker].suits(waiting[it]))

      // Some calls are canceled or expire.
      gone = (if rng.below(5) == 0 { rng.choice(in_order) } else { call }) else continue
      backlog.remove(waiting[gone], gone)
      in_order.retain(it => it != gone)
      waiting.swap_remove(gone)
    }
  }
}
