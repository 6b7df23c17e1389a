// Chooses workers for a run of calls. It looks each worker up once at most, and only reaches a tier
// when some call has no vacancy among the commoner workers.
import bitset { BitSet }
import ./audience { Audience }
import ./ledger { Ledger, WorkerId }
import ./rarity { Tiers }
import ./roster { Roster }
import ./vacancies { Vacancies, Vacancy }

pub data Search {
  tiers: Tiers,
  wanted: BitSet,  // the seats of the workers that suit any of the calls
  tiers_seen: Size = 0,
  vacancies: Vacancies = Vacancies.new(),
}

// Each vacancy is real, and none that's wanted has been missed in the tiers that it has seen.
pub spec fn Search.is_current(self, ledger: Ledger, roster: Roster) -> Bool {
  @is_current_apart_from(ledger, roster, none)
}

spec fn Search.is_current_apart_from(
  self,
  ledger: Ledger,
  roster: Roster,
  stale: WorkerId?,
) -> Bool {
  (every id: WorkerId { (ledger.offer_of(id) is not none) == roster.seats.has(id) })
    and (every id: WorkerId {
      roster.seats.has(id) == any tier in @tiers { tier.has(id) }
    })
    and (every seat: Size {
      if @vacancies.seats.has(seat) {
        seat < roster.seated.size
          and roster.seated[seat] is some(id)
          and (id == stale or ledger.has_room(id))
      }
    })
    and every at, tier in @tiers {
      at >= @tiers_seen or every id in tier { id == stale or @has_found(ledger, roster, id) }
    }
}

spec fn Search.has_found(self, ledger: Ledger, roster: Roster, id: WorkerId) -> Bool {
  roster.seats.get(id) is some(seat)
    and (@vacancies.seats.has(seat) or not @wanted.has(seat) or not ledger.has_room(id))
}

// Of the workers in the audience that have room, chooses the one whose abilities are commonest.
pub fn Search.choose(edit self, ledger: Ledger, roster: Roster, audience: Audience) -> WorkerId? {
  proved require @is_current(ledger, roster)
  proved require every seat: Size { @wanted.has(seat) or not audience.has(seat) }
  claim @is_current(ledger, roster) and identical(@wanted, old @wanted)
  claim if result is some(id) { ledger.has_room(id) and audience.has(roster.seats[id]) }
  claim if result is none {
    every id, seat in roster.seats { not (ledger.has_room(id) and audience.has(seat)) }
  }

  while @tiers_seen < @tiers.size and not @vacancies.seats.has_any(audience.seats) {
    tier = @tiers[@tiers_seen]
    for at, id in tier {
      invariant @is_current(ledger, roster)
      invariant every done in tier[..at] { @has_found(ledger, roster, done) }

      seat = roster.seats[id]
      if @wanted.has(seat) { @vacancies.set(seat, vacancy_of(ledger, id, @tiers_seen)) }
    }

    @tiers_seen += 1
  }

  roster.seated[try @vacancies.best_for(audience)] else never
}

// Takes note that a worker has been given a call.
pub fn Search.update(edit self, ledger: Ledger, roster: Roster, id: WorkerId) {
  proved require roster.seats.has(id) and @is_current_apart_from(ledger, roster, id)
  claim @is_current(ledger, roster) and identical(@wanted, old @wanted)

  seat = roster.seats[id]
  @vacancies.set(seat, vacancy_of(ledger, id, @vacancies.at(seat).tier))
}

fn vacancy_of(ledger: Ledger, worker: WorkerId, tier: Int) -> Vacancy {
  proved require ledger.workers.has(worker)
  claim (result.free_slots > 0) == ledger.has_room(worker)

  Vacancy { worker, tier, free_slots: ledger.workers[worker].free_slots() }
}
