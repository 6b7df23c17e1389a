// Moves calls into free slots. These are steps of a broker's change, so they take its parts.
import bitset { BitSet }
import ./backlog { Backlog }
import ./ledger { Ledger, WorkerId, has_same_calls, has_same_offers }
import ./matching { satisfies }
import ./protocol { CallId }
import ./rarity { Ranking }
import ./roster { Roster }
import ./vacancies { Vacancies, Vacancy }

// The backlog has the ledger's workers, and its waiting calls apart from those yet to be placed.
pub spec fn agree(ledger: Ledger, backlog: Backlog, unplaced: [CallId]) -> Bool {
  backlog.knows(ledger.workers) and every id: CallId {
    backlog.waiting.get(id) == if unplaced.has(id) { none } else { ledger.waiting_need(id) }
  }
}

// The ranking has exactly the ledger's workers.
pub spec fn is_ranked(ledger: Ledger, ranking: Ranking) -> Bool {
  every worker: WorkerId { ranking.has(worker) == ledger.workers.has(worker) }
}

// No worker that has room, apart from one that's about to be filled, suits a call in the backlog.
pub spec fn is_settled(ledger: Ledger, backlog: Backlog, apart_from: WorkerId?) -> Bool {
  every id, worker in ledger.workers {
    every _, need in backlog.waiting {
      id == apart_from or not ledger.has_room(id) or not satisfies(worker.offer, need)
    }
  }
}

// Gives each of these waiting calls a slot, or else puts it in the backlog. Those that the fewest
// workers suit go first, and then the oldest.
pub fn place(edit ledger: Ledger, edit backlog: Backlog, edit ranking: Ranking, calls: [CallId]) {
  proved require agree(ledger, backlog, calls) and is_ranked(ledger, ranking)
  proved require is_settled(ledger, backlog, none)
  proved require every at, call in calls {
    ledger.waiting_need(call) is not none and not calls[at + 1..].has(call)
  }

  claim agree(ledger, backlog, []) and is_ranked(ledger, ranking)
  claim is_settled(ledger, backlog, none)
  claim has_same_calls(ledger, old ledger) and has_same_offers(ledger, old ledger)
  claim identical(ledger.clients, (old ledger).clients)

  if calls.is_empty() { return }
  (ordered, wanted) = survey(ledger, backlog.roster, calls)
  tiers = ranking.tiers()

  // A tier is looked at once at most, when a call has no vacancy among the commoner workers.
  var vacancies = Vacancies.new(), tier: Size = 0
  for call in ordered {
    audience = backlog.roster.audience_of(ledger.calls[call].need)
    while tier < tiers.size and not vacancies.seats.has_any(audience.seats) {
      for worker in tiers[tier] {
        seat = backlog.roster.seats[worker]
        if wanted.has(seat) { vacancies.set(seat, vacancy_of(ledger, worker, tier)) }
      }

      tier += 1
    }

    if vacancies.best_for(audience) is some(seat) {
      worker = backlog.roster.seated[seat] else never
      ledger.assign(call, worker)
      vacancies.set(seat, vacancy_of(ledger, worker, vacancies.at(seat).tier))
    } else {
      backlog.add(ledger.calls[call].need, call, audience)
    }
  }
}

// Orders calls by the number of workers that suit each, and then by age. It also returns the seats
// of the workers that suit any of them.
fn survey(ledger: Ledger, roster: Roster, calls: [CallId]) -> (List<CallId>, BitSet) {
  proved require every call in calls { ledger.calls.has(call) }
  claim is_permutation(result.0, calls)

  var choices = List<(Int, CallId)>(), wanted = BitSet.new()
  for call in calls {
    audience = roster.audience_of(ledger.calls[call].need)
    choices.push((audience.size, call))
    wanted.add_all(audience.seats)
  }

  (choices.sorted().map(((_, call)) => call), wanted)
}

fn vacancy_of(ledger: Ledger, worker: WorkerId, tier: Int) -> Vacancy {
  proved require ledger.workers.has(worker)

  Vacancy { worker, tier, free_slots: ledger.workers[worker].free_slots() }
}

// Fills a worker's free slots from the backlog.
pub fn fill(edit ledger: Ledger, edit backlog: Backlog, worker: WorkerId) {
  proved require agree(ledger, backlog, []) and ledger.workers.has(worker)
  proved require is_settled(ledger, backlog, worker)
  claim agree(ledger, backlog, []) and is_settled(ledger, backlog, none)
  claim has_same_calls(ledger, old ledger) and has_same_offers(ledger, old ledger)
  claim identical(ledger.clients, (old ledger).clients)

  while ledger.workers[worker].free_slots() > 0 {
    invariant agree(ledger, backlog, []) and is_settled(ledger, backlog, worker)

    call = backlog.next(worker) else return
    backlog.remove(ledger.calls[call].need, call)
    ledger.assign(call, worker)
  }
}
