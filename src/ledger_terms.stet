// The terms in which the claims about the ledger are written. None of this runs.
part of ledger

pub spec fn Ledger.has_room(self, id: WorkerId) -> Bool {
  @workers.get(id) is some(worker)
    and worker.phase is :serving
    and worker.reserved.size + worker.running.size < worker.offer.slots
}

pub spec fn has_same_room(ledger: Ledger, was: Ledger, apart_from: WorkerId?) -> Bool {
  every id: WorkerId { id == apart_from or ledger.has_room(id) == was.has_room(id) }
}

// No other job gives up its slot.
spec fn keeps_other_jobs(ledger: Ledger, was: Ledger, worker: WorkerId?, id: CallId) -> Bool {
  every holder, it in was.workers {
    every job in it.running {
      (holder == worker and job == id)
        or (ledger.workers.get(holder) is some(now) and now.running.has(job))
    }
  }
}

// What a call needs, if it's waiting for a slot.
pub spec fn Ledger.waiting_need(self, id: CallId) -> Need? {
  if @calls.get(id) is some(call) and call.stage is :waiting { call.need } else { none }
}

// The list has each call that has begun to wait, once and oldest first. No other has stopped.
spec fn lists_new_waiters(calls: [CallId], ledger: Ledger, was: Ledger) -> Bool {
  is_oldest_first(calls) and every id: CallId {
    if calls.has(id) {
      ledger.waiting_need(id) is not none and was.waiting_need(id) is none
    } else {
      ledger.waiting_need(id) == was.waiting_need(id)
    }
  }
}

// A worker that's retiring offers nothing.
pub spec fn Ledger.offer_of(self, id: WorkerId) -> Offer? {
  if @workers.get(id) is some(worker) and worker.phase is :serving { worker.offer } else { none }
}

pub spec fn Ledger.phase_of(self, id: WorkerId) -> Phase? { @workers.get(id)?.phase }

spec fn is_same_worker(ledger: Ledger, was: Ledger, id: WorkerId) -> Bool {
  identical(ledger.offer_of(id), was.offer_of(id)) and ledger.phase_of(id) == was.phase_of(id)
}

pub spec fn has_same_workers(ledger: Ledger, was: Ledger) -> Bool {
  every id: WorkerId { is_same_worker(ledger, was, id) }
}

pub spec fn has_same_workers_but(ledger: Ledger, was: Ledger, changed: WorkerId) -> Bool {
  every id: WorkerId { id == changed or is_same_worker(ledger, was, id) }
}

pub spec fn has_same_calls(ledger: Ledger, was: Ledger) -> Bool {
  (every id, _ in was.calls { ledger.calls.has(id) })
    and (every id, call in ledger.calls {
      was.calls.has(id) and asks_the_same(call, was.calls[id])
    })
    and uses_no_retries(ledger, was)
}

// Each call has used as many retries as it had, and a new one has used none.
pub spec fn uses_no_retries(ledger: Ledger, was: Ledger) -> Bool {
  every id, call in ledger.calls {
    call.retries_used == (was.calls.get(id)?.retries_used else 0)
  }
}

// Each call that the lost worker was sent, and that's still open, has used one more retry. No other
// has.
pub spec fn uses_retries_for(ledger: Ledger, was: Ledger, lost: WorkerId) -> Bool {
  every id, call in ledger.calls {
    was.calls.get(id) is some(before)
      and call.retries_used
        == before.retries_used + if before.stage == :running(lost) { 1 } else { 0 }
  }
}

// The client's latest message is this answer to the call.
spec fn is_answered(
  client: Client,
  call: Call,
  status: Status,
  value: RawJson?,
  reason: Text?,
) -> Bool {
  client.latest() is some(:answer(answer))
    and answer.id == call.tag
    and answer.status == status
    and answer.attempts == call.attempts
    and identical(answer.value, value)
    and answer.reason == reason
}

// The client's latest message has just what the call's worker said, or else why that's not known.
// If the worker gave the job up, it says why.
pub spec fn is_told_ending(client: Client, call: Call, worker: Worker, ending: Ending) -> Bool {
  why: Text? = if gives_up(worker, call, ending) { given_up_reason } else { none }
  match ending {
    :reported(status, value) => is_answered(client, call, status, value, why)
    :spoiled(reason) => is_answered(client, call, :uncertain, none, reason)
  }
}

pub spec fn is_told_retrying(client: Client, call: Call) -> Bool {
  client.latest() is some(:retrying(it)) and it.id == call.tag
}

spec fn Ledger.times_uncertain(self, client: ClientId, tag: Tag) -> Int {
  if @clients.get(client) is some(it) { it.times_uncertain(tag) } else { 0 }
}

// Since the ledger was `was`, the call's client has been told that it's uncertain. An earlier call
// may have had the same tag, so this counts such answers.
pub spec fn is_told_uncertain(ledger: Ledger, was: Ledger, call: Call) -> Bool {
  ledger.times_uncertain(call.client, call.tag) > was.times_uncertain(call.client, call.tag)
}

spec fn keeps_uncertain_answers(ledger: Ledger, was: Ledger) -> Bool {
  every id: ClientId {
    every tag: Tag {
      ledger.times_uncertain(id, tag) >= was.times_uncertain(id, tag)
    }
  }
}

// The bytes that the answer to a call counts for, until its client reads it.
pub spec fn answer_size(call: Call, worker: Worker, ending: Ending) -> Int {
  why = if gives_up(worker, call, ending) { given_up_reason.size } else { 0 }
  128 + call.tag.size + why + match ending {
    :reported(_, value) => if value is some(it) { it.text().size } else { 0 }
    :spoiled(reason) => reason.size
  }
}

// The client's latest message is this progress on the call.
pub spec fn has_progress(client: Client, call: Call, value: RawJson?) -> Bool {
  client.latest() is some(:progress(sent)) and sent.id == call.tag and identical(sent.value, value)
}

spec fn holds_its_slot(workers: Map<WorkerId, Worker>, id: CallId, call: Call) -> Bool {
  match call.stage {
    :waiting => true
    :reserved(holder) => workers.get(holder) is some(worker)
      and worker.reserved.has(id)
      and satisfies(worker.offer, call.need)
    :running(holder) => workers.get(holder) is some(worker) and worker.running.has(id)
  }
}
