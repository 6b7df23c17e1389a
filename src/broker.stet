// The state that all connections share. After each event it moves calls into free slots, so that no
// call waits while a worker that suits it has room.
import tasks
import server/config
import ./backlog { Backlog }
import ./call {
  asks_the_same, gives_up, is_as_requested, is_job_for, is_uncertain_if_lost, may_be_retried,
}
import ./client { ClientId, is_next_message }
import ./ledger {
  Ledger, answer_size, timer_changed, has_progress, has_same_calls, has_same_workers,
  has_same_workers_but, is_told_ending, is_told_retrying, is_told_uncertain, uses_no_retries,
  uses_retries_for,
}
import ./matching { Offer, satisfies }
import ./placement { agree, fill, is_settled, place, withdraw }
import ./protocol {
  CallId, Ending, Fault, Report, Request, Status, Tag, ToClient, ToWorker, is_oldest_first,
}
import ./roster { Roster }
import ./worker { Phase, WorkerId, is_in_turn }

pub shared port Hub = Broker {
  add_client,
  abandon_calls,
  remove_client,
  submit,
  reject,
  cancel,
  has_for_client,
  next_for_client,
  add_worker,
  retire,
  remove_worker,
  pass_progress,
  finish,
  has_for_worker,
  next_for_worker,
  next_deadline_or_grace_end,
  end_overdue_calls_and_graces,
}

// The most that one client may have.
pub data Quotas {
  open_calls: Size = 100_000,
  open_bytes: Size = 256 << 20,
  unread_bytes: Size = 256 << 20,  // Past this, the client is disconnected.

  // Past this it misses progress, and it's disconnected if the broker is short of memory.
  lagging_bytes: Size = 4 << 20,
}

const fell_behind: Fault = Fault { reason: "this client fell too far behind" }

pub type Broker {
  quotas: Quotas,
  ledger: Ledger = Ledger.new(),
  roster: Roster = Roster.new(),
  backlog: Backlog = Backlog.new(),
}
  claim agree(@ledger, @roster, @backlog, [])
  claim is_settled(@ledger, @roster, @backlog, none)

  // A worker's retiring only moves on when it asks, or is handed a notice.
  claim every pub method except [add_worker, retire, next_for_worker, remove_worker] {
    has_same_workers(@ledger, old @ledger)
  }

  // Only the loss of a worker uses a retry, so a handing back doesn't.
  claim every pub method except [remove_worker] { uses_no_retries(@ledger, old @ledger) }

  // A client is only dropped when a reply or an answer finds it too far behind.
  claim every pub method except [remove_client, submit, reject, finish] {
    every id, _ in (old @ledger).clients { @ledger.clients.has(id) }
  }
  claim every pub method except [remove_client, finish] {
    keeps_readers(@ledger, old @ledger, @quotas)
  }

// Every client that was within both limits on unread bytes is still there.
spec fn keeps_readers(ledger: Ledger, was: Ledger, quotas: Quotas) -> Bool {
  every id, client in was.clients {
    ledger.clients.has(id) or client.outbox.bytes > min(quotas.lagging_bytes, quotas.unread_bytes)
  }
}

// Every other client is still there, with all of its calls.
spec fn spares_all_but(ledger: Ledger, was: Ledger, client: ClientId) -> Bool {
  (every id, _ in was.clients { id == client or ledger.clients.has(id) })
    and every id, call in was.calls { call.client == client or ledger.calls.has(id) }
}

// In any state of the broker, no call waits while a worker that suits it has a free slot.
pub proof fn no_call_waits_needlessly(broker: Broker, call_id: CallId, worker_id: WorkerId) {
  claim if broker.ledger.calls.get(call_id) is some(call)
      and broker.ledger.workers.get(worker_id) is some(worker)
      and call.stage is :waiting
      and worker.phase is :serving
      and satisfies(worker.offer, call.need) {
    worker.reserved.size + worker.running.size == worker.offer.slots
  }

  prove broker.backlog.waiting.get(call_id) == broker.ledger.waiting_need(call_id)
}

pub fn Broker.new(quotas: Quotas = Quotas {}) -> Broker { Broker { quotas } }

pub fn Broker.add_client(edit self) -> ClientId { @ledger.add_client() }

// Answers all of a client's open calls at once, because its connection is about to end.
pub fn Broker.abandon_calls(edit self, id: ClientId) {
  claim @ledger.clients.has(id) == (old @ledger).clients.has(id)
  claim every call, it in @ledger.calls { it.client != id and (old @ledger).calls.has(call) }
  claim spares_all_but(@ledger, old @ledger, id)

  client = @ledger.clients.get(id) else return
  calls = client.open.values().sorted()
  prove is_oldest_first(calls)

  for at, call in calls {
    invariant @ledger.clients.has(id) and spares_all_but(@ledger, old @ledger, id)
    invariant uses_no_retries(@ledger, old @ledger)
    invariant every later in calls[at..] { @ledger.calls.has(later) }
    invariant every other, it in @ledger.calls {
      (old @ledger).calls.has(other) and (it.client != id or calls[at..].has(other))
    }

    status: Status = if @ledger.calls[call].attempts == 0 { :rejected } else { :uncertain }
    @close(call, status, "the connection is ending")
  }
}

pub fn Broker.remove_client(edit self, id: ClientId) {
  claim spares_all_but(@ledger, old @ledger, id)

  if not @ledger.clients.has(id) { return }
  @abandon_calls(id)
  @ledger.remove_client(id)
}

// `size` is that of the request's line.
pub fn Broker.submit(edit self, client: ClientId, request: Request, size: Size, now: MonotonicTime)
    fails Fault {
  // A request is never ignored. It's either owed an answer, or its connection ends.
  claim if succeeds {
    @ledger.clients[client].made == (old @ledger).clients[client].made + [request.id]
  }

  // A client that's within its quotas has its call opened, unless memory is short.
  claim if (old @ledger).clients.get(client) is some(was)
      and not was.open.has(request.id)
      and was.open.size < @quotas.open_calls
      and was.open_bytes + size <= @quotas.open_bytes
      and was.outbox.bytes <= @quotas.unread_bytes
      and not (config.has_memory_for_growth returned false) {
    succeeds and @ledger.clients[client].open.has(request.id)
  }

  // The only call that it opens is the one that was asked for.
  claim every id, call in @ledger.calls {
    (old @ledger).calls.has(id) or (call.client == client and is_as_requested(call, request, now))
  }

  @check_can_call(client, request.id)
  if @refusal(client, size) is some(reason) { return @ledger.reject(client, request.id, reason) }
  call = @ledger.open(client, request, size, now)
  prove @ledger.clients[client].open.has(request.id)
  place(edit @ledger, edit @roster, edit @backlog, [call])
}

pub fn Broker.reject(edit self, client: ClientId, tag: Tag, reason: Str) fails Fault {
  claim if succeeds {
    @ledger.clients[client].made == (old @ledger).clients[client].made + [tag]
  }

  @check_can_call(client, tag)
  @ledger.reject(client, tag, reason)
}

fn Broker.check_can_call(edit self, id: ClientId, tag: Tag) fails Fault {
  claim if succeeds {
    identical(self, old self) and @ledger.clients.has(id) and not @ledger.clients[id].open.has(tag)
  }

  claim every call, _ in @ledger.calls { (old @ledger).calls.has(call) }
  claim keeps_readers(@ledger, old @ledger, @quotas) and has_same_workers(@ledger, old @ledger)
  claim uses_no_retries(@ledger, old @ledger)

  @remove_if_too_far_behind(id)
  client = @ledger.clients.get(id) else fail fell_behind

  // This call can't even be rejected, as that would pass for an answer to the open one.
  if client.open.has(tag) { fail Fault { reason: "a call with that id is still open" } }
}

// Its connection learns of that the next time that it reads or writes a message.
fn Broker.remove_if_too_far_behind(edit self, id: ClientId) {
  claim identical(self, old self) or not @ledger.clients.has(id)
  claim spares_all_but(@ledger, old @ledger, id) and has_same_workers(@ledger, old @ledger)
  claim identical(self, old self)
    or ((old @ledger).clients.get(id) is some(was)
      and (was.outbox.bytes > @quotas.unread_bytes
        or (was.outbox.bytes > @quotas.lagging_bytes
          and config.has_memory_for_growth returned false)))
  claim every call, _ in @ledger.calls { (old @ledger).calls.has(call) }
  claim uses_no_retries(@ledger, old @ledger)

  unread = (@ledger.clients.get(id) else return).outbox.bytes
  if unread > @quotas.unread_bytes
      or (unread > @quotas.lagging_bytes and not config.has_memory_for_growth()) {
    @remove_client(id)
  }
}

fn Broker.refusal(self, id: ClientId, request_size: Size) -> Text? {
  proved require @ledger.clients.has(id)

  client = @ledger.clients[id]
  if client.open.size >= @quotas.open_calls { return "this client has too many open calls" }
  if client.open_bytes > @quotas.open_bytes - request_size {
    return "this client's open calls are too large"
  }

  if config.has_memory_for_growth() { none } else { "the broker is full" }
}

// Does nothing if the call isn't open, since a cancel can cross its answer on the wire.
pub fn Broker.cancel(edit self, client: ClientId, tag: Tag) fails Fault {
  call = (@ledger.clients.get(client) else fail fell_behind).open.get(tag) else return
  if @ledger.calls[call].stage is :running(_) {
    @ledger.ask_to_stop(call)
  } else {
    @close(call, :canceled)
  }
}

pub fn Broker.has_for_client(self, id: ClientId) -> Bool {
  claim result or @ledger.clients[id].told() == @ledger.clients[id].sent

  client = @ledger.clients.get(id) else return true  // It has to be told that it fell behind.
  not client.outbox.messages.is_empty()
}

pub fn Broker.next_for_client(edit self, id: ClientId) -> ToClient? fails Fault {
  claim succeeds == (old @ledger).clients.has(id)
  claim if succeeds {
    is_next_message(result, @ledger.clients[id], (old @ledger).clients[id])
  }

  if not @ledger.clients.has(id) { fail fell_behind }
  @ledger.next_for_client(id)
}

pub fn Broker.add_worker(edit self, offer: Offer) -> WorkerId {
  claim identical(@ledger.offer_of(result), some(offer))
  claim has_same_workers_but(@ledger, old @ledger, result)

  id = @ledger.add_worker(offer)
  @roster.add(id, offer)
  @backlog.add_worker(id, offer)
  fill(edit @ledger, edit @roster, edit @backlog, id)
  id
}

// Gives a worker no more calls, and finds others for those that it hasn't been sent. If it's
// already retiring, this can only bring the end of its grace sooner.
pub fn Broker.retire(edit self, id: WorkerId, grace_end: MonotonicTime) {
  // No call ends, and no client hears of it.
  claim has_same_calls(@ledger, old @ledger) and identical(@ledger.clients, (old @ledger).clients)

  // Asking again doesn't start its retiring over.
  spec was = (old @ledger).phase_of(id)
  claim @ledger.phase_of(id) == if was == :serving { some(Phase.asked) } else { was }
  claim has_same_workers_but(@ledger, old @ledger, id)

  @check_is_registered(id)
  @ledger.shorten_grace(id, grace_end)
  if not @ledger.workers[id].is_serving() { return }
  withdraw(@ledger, edit @roster, edit @backlog, id)
  unsent = @ledger.retire(id)
  place(edit @ledger, edit @roster, edit @backlog, unsent)
}

pub fn Broker.remove_worker(edit self, id: WorkerId) {
  // A call survives unless this worker was sent it and it can't be retried. A retry uses one up.
  claim every call, was in (old @ledger).calls {
    @ledger.calls.has(call) == (was.stage != :running(id) or may_be_retried(was))
  }

  claim uses_retries_for(@ledger, old @ledger, id)

  // However retries are counted, a safe call that's still wanted gets every try that it asked for.
  claim every call, was in (old @ledger).calls {
    if was.is_safe and not was.is_canceled and not @ledger.calls.has(call) {
      was.max_retries is some(most) and (old @ledger).dispatched.count_of(call) > most
    }
  }

  // A call that doesn't survive is uncertain, unless it's safe and had been canceled.
  claim every _, was in (old @ledger).calls {
    if was.stage == :running(id) and is_uncertain_if_lost(was) {
      is_told_uncertain(@ledger, old @ledger, was)
    }
  }

  // No call is left with a worker that has gone.
  claim not @ledger.workers.has(id) and has_same_workers_but(@ledger, old @ledger, id)

  if not @ledger.workers.has(id) { return }
  if @ledger.workers[id].is_serving() { withdraw(@ledger, edit @roster, edit @backlog, id) }
  lost = @ledger.remove_worker(id)
  place(edit @ledger, edit @roster, edit @backlog, lost)
}

pub fn Broker.pass_progress(edit self, worker: WorkerId, take report: Report) {
  // The call's client gets the worker's value, unless it's lagging.
  claim if (old @ledger).calls.get(old report.job) is some(open)
      and open.stage == :running(worker)
      and (old @ledger).clients[open.client].outbox.bytes <= @quotas.lagging_bytes {
    has_progress(@ledger.clients[open.client], open, old report.value)
  }

  call = @ledger.calls.get(report.job) else return
  if @ledger.clients[call.client].outbox.bytes > @quotas.lagging_bytes { return }
  @ledger.pass_progress(worker, report.job, report.value)
}

pub fn Broker.finish(edit self, worker: WorkerId, job: CallId, take ending: Ending) {
  // A safe call outlives a worker that gives it up. Otherwise the call's client is told how the job
  // ended, unless that would leave it too much unread.
  claim if (old @ledger).calls.get(job) is some(call) and call.stage == :running(worker) {
    holder = (old @ledger).workers[worker]
    unread = (old @ledger).clients[call.client].outbox.bytes + answer_size(call, holder, old ending)
    if call.is_safe and gives_up(holder, call, old ending) {
      has_same_calls(@ledger, old @ledger) and is_told_retrying(@ledger.clients[call.client], call)
    } else if @ledger.clients.get(call.client) is some(caller) {
      is_told_ending(caller, call, holder, old ending)
    } else {
      unread > @quotas.unread_bytes
        or (unread > @quotas.lagging_bytes and config.has_memory_for_growth returned false)
    }
  }

  // No other call ends, unless it goes with that client.
  spec own = (old @ledger).calls.get(job)
  claim every id, was in (old @ledger).calls {
    @ledger.calls.has(id)
      or (own?.stage == :running(worker)
        and (id == job or (own?.client == was.client and not @ledger.clients.has(was.client))))
  }

  claim every id, _ in (old @ledger).clients {
    @ledger.clients.has(id) or (own?.stage == :running(worker) and own?.client == id)
  }

  @check_is_registered(worker)
  if not @ledger.workers[worker].running.has(job) { return }
  if @ledger.is_handed_back(worker, job, ending) {
    @ledger.take_back(job)
    return place(edit @ledger, edit @roster, edit @backlog, [job])
  }

  client = @ledger.calls.get(job)?.client
  @ledger.finish(worker, job, ending)
  fill(edit @ledger, edit @roster, edit @backlog, worker)

  // So far, only the job's own call has ended.
  prove own is none or own?.stage == :running(worker)
  prove every id, was in (old @ledger).calls {
    id == job or @ledger.calls.get(id)?.client == was.client
  }

  if client is some(id) { @remove_if_too_far_behind(id) }
}

pub fn Broker.has_for_worker(self, id: WorkerId) -> Bool {
  claim result or every _, call in @ledger.calls { call.stage != :reserved(id) }
  claim result or is_in_turn(none, @ledger.workers[id], @ledger.phase_of(id))

  @check_is_registered(id)
  worker = @ledger.workers[id]
  not worker.outbox.is_empty() or worker.is_owed_notice()
}

pub fn Broker.next_for_worker(edit self, id: WorkerId, now: MonotonicTime) -> ToWorker? {
  // A job has its own call's function and arguments, and the time until that call's deadline.
  claim if result is some(:run(job)) {
    (old @ledger).calls.get(job.job) is some(call) and is_job_for(job, call, now)
  }

  // It's this worker that suits the job's call, and whose slot the job takes.
  claim if result is some(:run(job)) {
    @ledger.workers.get(id) is some(worker)
      and satisfies(worker.offer, (old @ledger).calls[job.job].need)
      and worker.running.has(job.job)
  }

  // A worker that has asked to retire gets no job, and gets each notice once, when it's due.
  claim is_in_turn(result, @ledger.workers[id], (old @ledger).phase_of(id))
  claim has_same_workers_but(@ledger, old @ledger, id)

  // The jobs that are counted as sent are exactly those that a session is handed.
  claim @ledger.dispatched
    == (old @ledger).dispatched + if result is some(:run(job)) { [job.job] } else { [] }

  @end_overdue_calls_and_graces(now)  // The timer may be late, and an overdue call mustn't start.
  @check_is_registered(id)
  message = @ledger.next_for_worker(id, now)
  if message is none { @ledger.trim_worker(id) }  // Its connection may now be idle for long.
  message
}

// Only a worker's own session has its id, and it's only removed when that session ends.
fn Broker.check_is_registered(self, id: WorkerId) {
  claim @ledger.workers.has(id)

  if not @ledger.workers.has(id) { panic("a worker's id is only used while it's registered") }
}

pub fn Broker.next_deadline_or_grace_end(self) -> MonotonicTime? {
  @ledger.next_deadline_or_grace_end()
}

pub fn Broker.end_overdue_calls_and_graces(edit self, now: MonotonicTime) {
  claim every _, call in @ledger.calls { now < call.deadline }
  claim every id, call in @ledger.calls {
    (old @ledger).calls.get(id) is some(was) and asks_the_same(call, was)
  }

  // No call expires early.
  claim every id, was in (old @ledger).calls { was.deadline <= now or @ledger.calls.has(id) }

  while @ledger.overdue_call(now) is some(call) {
    invariant uses_no_retries(@ledger, old @ledger)
    invariant every id, was in (old @ledger).calls { was.deadline <= now or @ledger.calls.has(id) }
    invariant every id, it in @ledger.calls {
      (old @ledger).calls.get(id) is some(was) and asks_the_same(it, was)
    }

    @close(call, :expired)
  }

  @ledger.end_graces(now)
}

// Answers a call without waiting for its worker.
fn Broker.close(edit self, call: CallId, status: Status, take reason: Text? = none) {
  proved require @ledger.calls.has(call)
  proved require status is not :done | :failed  // Only a worker can say so.
  proved require status is not :rejected or not @ledger.dispatched.has(call)
  claim every id: CallId {
    @ledger.calls.has(id) == (id != call and (old @ledger).calls.has(id))
  }

  claim every id, it in @ledger.calls { asks_the_same(it, (old @ledger).calls[id]) }
  claim every id: ClientId { @ledger.clients.has(id) == (old @ledger).clients.has(id) }
  claim has_same_workers(@ledger, old @ledger) and uses_no_retries(@ledger, old @ledger)

  stage = @ledger.calls[call].stage
  if stage is :waiting { @backlog.remove(@ledger.calls[call].need, call) }
  @ledger.close(call, status, reason: reason)
  if stage is :reserved(worker) { fill(edit @ledger, edit @roster, edit @backlog, worker) }
}

// Answers each call that reaches its deadline, and ends each grace, until this task is canceled.
pub fn watch_deadlines_and_graces() {
  while not tasks.is_canceled() {
    Hub.end_overdue_calls_and_graces(Clock.monotonic())
    next = Hub.next_deadline_or_grace_end()
    timeout = if next is some(time) { time - Clock.monotonic() } else { forever }
    _ = timer_changed.wait_until(timeout, () => Hub.next_deadline_or_grace_end() != next)
  }
}
