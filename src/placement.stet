// Moves calls into free slots. These are steps of a broker's change, so they take its parts.
import bitset { BitSet }
import ./backlog { Backlog }
import ./ledger { Ledger, WorkerId, has_same_calls, has_same_workers }
import ./matching { Need, satisfies }
import ./protocol { CallId }
import ./rarity { Ranking }
import ./roster { Roster }
import ./search { Search }

// The backlog has the workers that are serving, and the waiting calls apart from those yet to be
// placed.
pub spec fn agree(ledger: Ledger, backlog: Backlog, unplaced: [CallId]) -> Bool {
  backlog.roster.knows(ledger) and every id: CallId {
    backlog.waiting.get(id) == if unplaced.has(id) { none } else { ledger.waiting_need(id) }
  }
}

// The ranking has exactly the workers that are serving.
pub spec fn is_ranked(ledger: Ledger, ranking: Ranking) -> Bool {
  every worker: WorkerId { ranking.has(worker) == (ledger.offer_of(worker) is not none) }
}

// No worker that has room, apart from one that's about to be filled, suits a call in the backlog.
pub spec fn is_settled(ledger: Ledger, backlog: Backlog, apart_from: WorkerId?) -> Bool {
  every id, worker in ledger.workers {
    every _, need in backlog.waiting {
      id == apart_from or not ledger.has_room(id) or not satisfies(worker.offer, need)
    }
  }
}

// Gives each of these waiting calls a slot, or else puts it in the backlog. Those that the fewest
// workers suit go first, and then the oldest.
pub fn place(edit ledger: Ledger, edit backlog: Backlog, edit ranking: Ranking, calls: [CallId]) {
  proved require agree(ledger, backlog, calls) and is_ranked(ledger, ranking)
  proved require is_settled(ledger, backlog, none)
  proved require every call in calls { ledger.waiting_need(call) is not none }
  proved require every j in 0..calls.size {
    every i in 0..j { calls[i] < calls[j] }
  }

  claim agree(ledger, backlog, []) and is_ranked(ledger, ranking)
  claim is_settled(ledger, backlog, none)
  claim has_same_calls(ledger, old ledger) and has_same_workers(ledger, old ledger)
  claim identical(ledger.clients, (old ledger).clients)

  if calls.is_empty() { return }
  (ordered, wanted) = survey(ledger, backlog.roster, calls)

  var search = Search { tiers: ranking.tiers(), wanted }
  for at, call in ordered {
    invariant has_same_calls(ledger, old ledger) and has_same_workers(ledger, old ledger)
    invariant agree(ledger, backlog, ordered[at..]) and is_settled(ledger, backlog, none)
    invariant every later in ordered[at..] { ledger.waiting_need(later) is not none }
    invariant search.is_current(ledger, backlog.roster)
    invariant every it in calls {
      covers(search.wanted, backlog.roster, (old ledger).calls[it].need)
    }

    prove not ordered[at + 1..].has(call)
    prove ledger.calls[call].need == (old ledger).calls[call].need
    place_one(edit ledger, edit backlog, edit search, call)
  }
}

fn place_one(edit ledger: Ledger, edit backlog: Backlog, edit search: Search, call: CallId) {
  proved require backlog.roster.knows(ledger) and is_settled(ledger, backlog, none)
  proved require ledger.waiting_need(call) is not none and not backlog.waiting.has(call)
  proved require search.is_current(ledger, backlog.roster)
  proved require covers(search.wanted, backlog.roster, ledger.calls[call].need)
  claim search.is_current(ledger, backlog.roster) and identical(search.wanted, (old search).wanted)
  claim identical(backlog.roster, (old backlog).roster) and is_settled(ledger, backlog, none)
  claim backlog.roster.knows(ledger) and backlog.waiting.get(call) == ledger.waiting_need(call)
  claim every other: CallId {
    other == call
      or (backlog.waiting.get(other) == (old backlog).waiting.get(other)
        and ledger.waiting_need(other) == (old ledger).waiting_need(other))
  }

  claim has_same_calls(ledger, old ledger) and has_same_workers(ledger, old ledger)
  claim identical(ledger.clients, (old ledger).clients)

  audience = backlog.roster.audience_of(ledger.calls[call].need)
  match search.choose(ledger, backlog.roster, audience) {
    some(worker) => {
      prove backlog.roster.suits(backlog.roster.seats[worker], ledger.calls[call].need)
      ledger.assign(call, worker)
      search.update(ledger, backlog.roster, worker)
    }
    none => {
      prove every id, worker in ledger.workers {
        if worker.phase is :serving and satisfies(worker.offer, ledger.calls[call].need) {
          backlog.roster.suits(backlog.roster.seats[id], ledger.calls[call].need)
            and not ledger.has_room(id)
        }
      }

      backlog.add(ledger.calls[call].need, call, audience)
    }
  }
}

spec fn covers(seats: BitSet, roster: Roster, need: Need) -> Bool {
  every seat: Size { seats.has(seat) or not roster.suits(seat, need) }
}

// Orders calls by the number of workers that suit each, and then by age. It also returns the seats
// of the workers that suit any of them.
fn survey(ledger: Ledger, roster: Roster, calls: [CallId]) -> (List<CallId>, BitSet) {
  proved require every call in calls { ledger.calls.has(call) }
  claim is_permutation(result.0, calls)
  claim every call in calls { covers(result.1, roster, ledger.calls[call].need) }

  var choices = List<(Int, CallId)>(), wanted = BitSet.new()
  for at, call in calls {
    invariant choices.map(((_, it)) => it) == calls[..at]

    audience = roster.audience_of(ledger.calls[call].need)
    choices.push((audience.size, call))
    wanted.add_all(audience.seats)
  }

  (choices.sorted().map(((_, call)) => call), wanted)
}

// Stops counting a worker among those that calls may go to.
pub fn withdraw(ledger: Ledger, edit backlog: Backlog, edit ranking: Ranking, worker: WorkerId) {
  proved require agree(ledger, backlog, []) and is_ranked(ledger, ranking)
  proved require ledger.offer_of(worker) is not none

  backlog.remove_worker(worker, ledger.workers[worker].offer)
  ranking.remove(worker)
}

// Fills a worker's free slots from the backlog.
pub fn fill(edit ledger: Ledger, edit backlog: Backlog, worker: WorkerId) {
  proved require agree(ledger, backlog, []) and ledger.workers.has(worker)
  proved require is_settled(ledger, backlog, worker)
  claim agree(ledger, backlog, []) and is_settled(ledger, backlog, none)
  claim has_same_calls(ledger, old ledger) and has_same_workers(ledger, old ledger)
  claim identical(ledger.clients, (old ledger).clients)

  while ledger.workers[worker].free_slots() > 0 {
    invariant agree(ledger, backlog, []) and is_settled(ledger, backlog, worker)

    call = backlog.next(worker) else return
    backlog.remove(ledger.calls[call].need, call)
    ledger.assign(call, worker)
  }
}
