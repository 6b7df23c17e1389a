// Moves calls into free slots. These are steps of a broker's change, so they take its parts.
import ./backlog { Backlog }
import ./ledger { Ledger, WorkerId, has_same_calls, has_same_offers }
import ./matching { satisfies }
import ./protocol { CallId }
import ./rarity { Ranking }
import ./roster { Roster }

// The backlog has the ledger's workers, and its waiting calls apart from those yet to be placed.
pub spec fn agree(ledger: Ledger, backlog: Backlog, unplaced: [CallId]) -> Bool {
  backlog.knows(ledger.workers) and every id: CallId {
    backlog.waiting.get(id) == if unplaced.has(id) { none } else { ledger.waiting_need(id) }
  }
}

// The ranking has exactly the ledger's workers.
pub spec fn is_ranked(ledger: Ledger, ranking: Ranking) -> Bool {
  every worker: WorkerId { ranking.has(worker) == ledger.workers.has(worker) }
}

// No worker that has room, apart from one that's about to be filled, suits a call in the backlog.
pub spec fn is_settled(ledger: Ledger, backlog: Backlog, apart_from: WorkerId?) -> Bool {
  every id, worker in ledger.workers {
    every _, need in backlog.waiting {
      id == apart_from or not ledger.has_room(id) or not satisfies(worker.offer, need)
    }
  }
}

// Gives a waiting call a slot, or else puts it in the backlog.
pub fn place(edit ledger: Ledger, edit backlog: Backlog, edit ranking: Ranking, call: CallId) {
  proved require backlog.knows(ledger.workers) and is_ranked(ledger, ranking)
  proved require ledger.waiting_need(call) is not none and not backlog.waiting.has(call)
  proved require is_settled(ledger, backlog, none)
  claim is_ranked(ledger, ranking) and is_settled(ledger, backlog, none)
  claim backlog.knows(ledger.workers) and backlog.waiting.get(call) == ledger.waiting_need(call)
  claim every other: CallId {
    other == call
      or (backlog.waiting.get(other) == (old backlog).waiting.get(other)
        and ledger.waiting_need(other) == (old ledger).waiting_need(other))
  }

  claim has_same_calls(ledger, old ledger) and has_same_offers(ledger, old ledger)
  claim identical(ledger.clients, (old ledger).clients)

  match choose_worker(ledger, edit ranking, call) {
    some(worker) => ledger.assign(call, worker)
    none => backlog.add(ledger.calls[call].need, call)
  }
}

// Of the workers that could take a call now, chooses the one whose abilities are commonest. Between
// equals, that's the one with the most free slots, and then the one that registered first.
fn choose_worker(ledger: Ledger, edit ranking: Ranking, call: CallId) -> WorkerId? {
  proved require is_ranked(ledger, ranking)
  claim is_ranked(ledger, ranking)
  claim if result is some(worker) { ledger.can_assign(call, worker) }
  claim if result is none {
    every worker, _ in ledger.workers { not ledger.can_assign(call, worker) }
  }

  ranking.find_commonest(tier => {
    able = tier.filter(worker => ledger.can_assign(call, worker))
    able.min_by(worker => (-ledger.workers[worker].free_slots(), worker))
  })
}

// Fills a worker's free slots from the backlog.
pub fn fill(edit ledger: Ledger, edit backlog: Backlog, worker: WorkerId) {
  proved require agree(ledger, backlog, []) and ledger.workers.has(worker)
  proved require is_settled(ledger, backlog, worker)
  claim agree(ledger, backlog, []) and is_settled(ledger, backlog, none)
  claim has_same_calls(ledger, old ledger) and has_same_offers(ledger, old ledger)
  claim identical(ledger.clients, (old ledger).clients)

  while ledger.workers[worker].free_slots() > 0 {
    invariant agree(ledger, backlog, []) and is_settled(ledger, backlog, worker)

    call = backlog.next(worker) else return
    backlog.remove(ledger.calls[call].need, call)
    ledger.assign(call, worker)
  }
}

// Orders calls by the number of workers that suit each, and then by age.
pub fn fewest_choices_first(ledger: Ledger, roster: Roster, calls: [CallId]) -> List<CallId> {
  proved require every call in calls { ledger.calls.has(call) }
  claim is_permutation(result, calls)

  calls
    .map(call => (roster.audience_of(ledger.calls[call].need).size, call))
    .sorted()
    .map(((_, call)) => call)
}
