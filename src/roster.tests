// The model's tests have too few workers to fill a word of bits, and too few abilities to a worker.
import random
import ./samples { some_offer_with_rare_abilities }

data ListedWorker { id: WorkerId, offer: Offer, free_slots: Int }

// How many workers share each of an offer's abilities, fewest first. More is easier to spare.
fn commonness(offer: Offer, workers: [ListedWorker]) -> List<Int> {
  counts = offer.functions.map(name => workers.count(it => it.offer.functions.has(name)))
    + offer.labels.map((label, value) => workers.count(it => it.offer.labels.get(label) == value))
  counts.sorted() + [Int.max_value()]
}

test "the best worker is the one that a look at every worker finds" (seed: u32) {
  var rng = random.new(seed), roster = Roster.new(), workers = List<ListedWorker>()
  for n in 0..200 {
    workers.push(ListedWorker {
      id: WorkerId(n),
      offer: some_offer_with_rare_abilities(edit rng),
      free_slots: 0,
    })

    roster.add(WorkerId(n), workers[workers.size - 1].offer)
    edit changed = workers[rng.below(workers.size)]
    changed.free_slots = rng.below(4)
    roster.set_free_slots(changed.id, changed.free_slots)
    if rng.below(3) == 0 {
      leaver = workers.swap_remove(rng.below(workers.size))
      roster.remove(leaver.id, leaver.offer)
    }

    if n % 10 != 9 { continue }
    need = Need { function: "f{rng.below(9)}", conditions: [] }
    able = workers.filter(it => it.free_slots > 0 and it.offer.suits(need))
    expect roster.best_for(roster.takers_of(need))
      == able.max_by(it => (commonness(it.offer, workers), it.free_slots, -Int(it.id)))?.id
  }
}
