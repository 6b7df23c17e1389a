// Moves calls into free slots. These are steps of a broker's change, so they take its parts.
import ./backlog { Backlog }
import ./census { count_members }
import ./ledger { Ledger, has_same_calls, has_same_workers }
import ./matching { satisfies }
import ./protocol { CallId, is_oldest_first }
import ./roster { Roster, counts_takers }
import ./worker { WorkerId }

// The roster and the backlog have the workers that are serving, and the backlog has the waiting
// calls apart from those yet to be placed.
pub spec fn agree(ledger: Ledger, roster: Roster, backlog: Backlog, unplaced: [CallId]) -> Bool {
  roster.knows(ledger) and identical(backlog.offers, roster.offers) and every id: CallId {
    backlog.waiting.get(id) == if unplaced.has(id) { none } else { ledger.waiting_need(id) }
  }
}

// Apart from a worker that's about to be filled, the roster knows which have room, and none of
// those suits a call in the backlog.
pub spec fn is_settled(
  ledger: Ledger,
  roster: Roster,
  backlog: Backlog,
  apart_from: WorkerId?,
) -> Bool {
  (every id: WorkerId {
    id == apart_from or roster.has_room(id) == ledger.has_room(id)
  })
    and every id, worker in ledger.workers {
      every _, need in backlog.waiting {
        id == apart_from or not ledger.has_room(id) or not satisfies(worker.offer, need)
      }
    }
}

// Gives each of these waiting calls a slot, or else puts it in the backlog. Those that the fewest
// workers suit go first, and then the oldest.
pub fn place(edit ledger: Ledger, edit roster: Roster, edit backlog: Backlog, calls: [CallId]) {
  proved require agree(ledger, roster, backlog, calls)
  proved require is_settled(ledger, roster, backlog, none)
  proved require every call in calls { ledger.waiting_need(call) is not none }
  proved require is_oldest_first(calls)

  claim agree(ledger, roster, backlog, [])
  claim is_settled(ledger, roster, backlog, none)
  claim has_same_calls(ledger, old ledger) and has_same_workers(ledger, old ledger)
  claim identical(ledger.clients, (old ledger).clients)

  ordered = in_order(ledger, roster, calls)
  for at, call in ordered {
    invariant has_same_calls(ledger, old ledger) and has_same_workers(ledger, old ledger)
    invariant agree(ledger, roster, backlog, ordered[at..])
      and is_settled(ledger, roster, backlog, none)
    invariant every later in ordered[at..] { ledger.waiting_need(later) is not none }

    prove not ordered[at + 1..].has(call)
    place_one(edit ledger, edit roster, edit backlog, call)
  }
}

fn place_one(edit ledger: Ledger, edit roster: Roster, edit backlog: Backlog, call: CallId) {
  proved require roster.knows(ledger) and is_settled(ledger, roster, backlog, none)
  proved require ledger.waiting_need(call) is not none and not backlog.waiting.has(call)
  proved require identical(backlog.offers, roster.offers)
  claim is_settled(ledger, roster, backlog, none) and identical(roster.offers, (old roster).offers)
  claim identical(backlog.offers, (old backlog).offers)
  claim roster.knows(ledger) and backlog.waiting.get(call) == ledger.waiting_need(call)
  claim every other: CallId {
    other == call
      or (backlog.waiting.get(other) == (old backlog).waiting.get(other)
        and ledger.waiting_need(other) == (old ledger).waiting_need(other))
  }

  claim has_same_calls(ledger, old ledger) and has_same_workers(ledger, old ledger)
  claim identical(ledger.clients, (old ledger).clients)

  takers = roster.takers_of(ledger.calls[call].need)
  taker_count = count_members(takers)
  proof counts_takers(roster, takers, ledger.calls[call].need)
  match roster.best_for(takers) {
    some(worker) => {
      ledger.assign(call, worker)
      roster.set_free_slots(worker, ledger.workers[worker].free_slots())
    }
    none => {
      prove every id, worker in ledger.workers {
        if worker.phase is :serving and satisfies(worker.offer, ledger.calls[call].need) {
          roster.suits(roster.seats[id], ledger.calls[call].need) and not ledger.has_room(id)
        }
      }

      backlog.add(ledger.calls[call].need, call, taker_count)
    }
  }
}

// Orders calls by the number of workers that suit each, and then by age.
fn in_order(ledger: Ledger, roster: Roster, calls: [CallId]) -> List<CallId> {
  proved require every call in calls { ledger.calls.has(call) }
  claim is_permutation(result, calls)

  if calls.size == 1 { return calls }
  var choices = List<(Int, CallId)>()
  for at, call in calls {
    invariant choices.map(((_, it)) => it) == calls[..at]

    choices.push((count_members(roster.takers_of(ledger.calls[call].need)), call))
  }

  choices.sorted().map(((_, call)) => call)
}

// Stops counting a worker among those that calls may go to.
pub fn withdraw(ledger: Ledger, edit roster: Roster, edit backlog: Backlog, worker: WorkerId) {
  proved require agree(ledger, roster, backlog, []) and ledger.offer_of(worker) is not none

  roster.remove(worker, ledger.workers[worker].offer)
  backlog.remove_worker(worker, ledger.workers[worker].offer)
}

// Fills a worker's free slots from the backlog.
pub fn fill(edit ledger: Ledger, edit roster: Roster, edit backlog: Backlog, worker: WorkerId) {
  proved require agree(ledger, roster, backlog, []) and ledger.workers.has(worker)
  proved require is_settled(ledger, roster, backlog, worker)
  claim agree(ledger, roster, backlog, []) and is_settled(ledger, roster, backlog, none)
  claim has_same_calls(ledger, old ledger) and has_same_workers(ledger, old ledger)
  claim identical(ledger.clients, (old ledger).clients)

  if not ledger.workers[worker].is_serving() { return }
  while ledger.workers[worker].free_slots() > 0 {
    invariant agree(ledger, roster, backlog, []) and is_settled(ledger, roster, backlog, worker)

    call = backlog.next(worker, ledger.workers[worker].offer) else break
    backlog.remove(ledger.calls[call].need, call)
    ledger.assign(call, worker)
  }

  roster.set_free_slots(worker, ledger.workers[worker].free_slots())
}
