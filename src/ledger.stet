// The record of every open call: who is owed its answer, and how far it has got. The ledger keeps
// the broker's promises, and leaves the choice of a worker to its caller.
part ledger_terms

import json { RawJson }
import sorted { SortedMap }
import tasks
import ./call {
  Call, answer_if_lost, asks_the_same, given_up_reason, gives_up, is_as_requested, is_given_up,
  is_job_for, is_recovered, is_uncertain_if_lost, may_be_retried, no_retries_reason, worker_of,
}
import ./client { Client, ClientId, is_next_message }
import ./matching { Need, Offer, satisfies }
import ./protocol {
  Answer, CallId, Ending, Job, JobRef, Progress, Request, Status, Tag, ToClient, ToWorker,
  is_oldest_first,
}
import ./worker { Phase, Worker, WorkerId, is_in_turn }

// This is woken when the next deadline or end of a grace may have come sooner.
pub const timer_changed = tasks.Notify.new()

pub type Ledger {
  pub readonly clients: Map<ClientId, Client> = Map(),
  pub readonly workers: Map<WorkerId, Worker> = Map(),
  pub readonly calls: Map<CallId, Call> = Map(),
  deadlines: SortedMap<(MonotonicTime, CallId), ()> = SortedMap.new(),
  graces: SortedMap<(MonotonicTime, WorkerId), ()> = SortedMap.new(),  // those that have yet to end
  next_id: Int = 1,

  // A call's id is added here each time that it's sent to a worker.
  pub readonly dispatched: ProofOnly<List<CallId>> = proof_only([]),
}
  // A client's open calls are exactly the ledger's calls from it, so none is forgotten.
  claim every id, call in @calls {
    @clients.get(call.client) is some(client) and client.open.get(call.tag) == id
  }
  claim every client_id, client in @clients {
    every tag, id in client.open {
      @calls.get(id) is some(call) and call.client == client_id and call.tag == tag
    }
  }

  // No worker's slots are overbooked, and a call only holds a slot of a worker that suits it.
  claim every _, worker in @workers {
    worker.reserved.size + worker.running.size <= worker.offer.slots
  }
  claim every id, call in @calls { holds_its_slot(@workers, id, call) }
  claim every worker_id, worker in @workers {
    every id in worker.reserved { @calls.get(id)?.stage == :reserved(worker_id) }
  }
  claim every worker_id, worker in @workers {
    every id in worker.running {
      Int(id) < @next_id and (not @calls.has(id) or @calls[id].stage == :running(worker_id))
    }
  }

  // Once it has been sent, a call that isn't safe to repeat stays with that worker until it ends.
  claim every id, call in @calls { call.attempts == @dispatched.count_of(id) }
  claim every _, call in @calls {
    call.is_safe or call.attempts == 0 or call.stage is :running(_)
  }

  // No call is retried more than it may be, or charged for a worker that wasn't sent it.
  claim every _, call in @calls { call.retries_used <= (call.max_retries else 0) }
  claim every _, call in @calls { not call.is_safe or call.max_retries is not none }
  claim every _, call in @calls {
    call.retries_used + (if call.stage is :running(_) { 1 } else { 0 }) <= call.attempts
  }

  // Every open call's deadline is watched.
  claim @deadlines.is_valid()
  claim every id, call in @calls { @deadlines.has((call.deadline, id)) }
  claim every entry in @deadlines.entries() { @calls.get(entry.key.1)?.deadline == entry.key.0 }

  // A grace is only watched for a worker that's there.
  claim @graces.is_valid()
  claim every entry in @graces.entries() { @workers.get(entry.key.1)?.grace_end == entry.key.0 }

  // No id is used twice.
  claim every id in @dispatched { Int(id) < @next_id }
  claim every id, _ in @calls { Int(id) < @next_id }
  claim every id, _ in @clients { Int(id) < @next_id }
  claim every id, _ in @workers { Int(id) < @next_id }

  // What a client asked for never changes.
  claim every pub method {
    every id, was in old @calls {
      if @calls.get(id) is some(call) { asks_the_same(call, was) }
    }
  }

  // Only the loss of a worker uses a retry.
  claim every pub method except [remove_worker] { uses_no_retries(self, old self) }

  // A job that was sent holds its slot until the worker answers it, hands it back or is lost.
  claim every pub method except [finish, take_back, remove_worker] {
    every id, was in old @workers {
      @workers.get(id) is some(worker) and every job in was.running { worker.running.has(job) }
    }
  }

  // No other method changes the workers' offers or phases, or which calls are waiting.
  claim every pub method except [add_worker, retire, next_for_worker, remove_worker] {
    has_same_workers(self, old self)
  }
  claim every pub method except [open, assign, take_back, close, retire, remove_worker] {
    every id: CallId { @waiting_need(id) == (old self).waiting_need(id) }
  }

  // A worker's room only changes when it comes or goes, or a call takes or leaves its slot.
  claim every pub method except [
    add_worker,
    retire,
    remove_worker,
    assign,
    finish,
    take_back,
    close,
  ] { has_same_room(self, old self, none) }

pub fn Ledger.new() -> Ledger { Ledger {} }

fn Ledger.new_id(edit self) -> Int {
  @next_id += 1
  @next_id - 1
}

pub fn Ledger.add_client(edit self) -> ClientId {
  id = ClientId(@new_id())
  @clients[id] = Client.new()
  id
}

pub fn Ledger.remove_client(edit self, id: ClientId) {
  proved require every _, call in @calls { call.client != id }

  @clients.swap_remove(id)
}

pub fn Ledger.add_worker(edit self, take offer: Offer) -> WorkerId {
  claim not (old @workers).has(result) and identical(@offer_of(result), some(old offer))
  claim every other: WorkerId {
    other == result or identical(@workers.get(other), (old @workers).get(other))
  }

  id = WorkerId(@new_id())
  @workers[id] = Worker.new(offer)
  id
}

// Gives a worker no more calls. Returns those that had its slots but hadn't been sent, which are
// now waiting again.
pub fn Ledger.retire(edit self, id: WorkerId) -> List<CallId> {
  proved require @workers.get(id) is some(worker) and worker.phase is :serving
  claim @phase_of(id) == :asked and has_same_workers_but(self, old self, id)
  claim has_same_calls(self, old self) and identical(@clients, old @clients)
  claim lists_new_waiters(result, self, old self) and has_same_room(self, old self, id)

  unsent = @workers[id].reserved.keys().sorted()
  prove is_oldest_first(unsent)

  prove every call: CallId {
    unsent.has(call) == (@calls.get(call)?.stage == :reserved(id))
  }

  for at, call in unsent {
    invariant has_same_workers(self, old self) and has_same_room(self, old self, id)
    invariant identical(@clients, old @clients)
    invariant every holder, was in old @workers {
      @workers.get(holder) is some(worker) and every job in was.running { worker.running.has(job) }
    }

    invariant every other: CallId {
      if unsent[..at].has(other) {
        identical(@calls.get(other), some(Call { ..(old @calls)[other], stage: :waiting }))
      } else {
        identical(@calls.get(other), (old @calls).get(other))
      }
    }

    prove not unsent[..at].has(call)
    @take_back(call)
  }

  prove every _ in @workers[id].reserved { false }  // None is left.
  @workers[id].begin_retiring()
  unsent
}

// Does nothing if the worker's grace already ends by then.
pub fn Ledger.shorten_grace(edit self, id: WorkerId, end: MonotonicTime) {
  proved require @workers.has(id)
  claim identical(@calls, old @calls) and identical(@clients, old @clients) and @workers.has(id)

  edit worker = @workers[id]
  if worker.grace_end <= end { return }
  _ = @graces.remove((worker.grace_end, id))
  worker.set_grace_end(end)
  _ = @graces.put((end, id), ())
  timer_changed.wake_all()
}

// Asks each worker whose grace has just ended to stop its jobs. Their calls stay as they are.
pub fn Ledger.end_graces(edit self, now: MonotonicTime) {
  claim identical(@calls, old @calls) and identical(@clients, old @clients)

  while @graces.first()?.key is some((end, id)) and end <= now {
    _ = @graces.remove((end, id))
    edit worker = @workers[id]
    for job in worker.running.keys().sorted() { worker.ask_to_stop(id, job) }
  }
}

// Returns the calls that the worker held and that are now waiting again.
pub fn Ledger.remove_worker(edit self, id: WorkerId) -> List<CallId> {
  proved require @workers.has(id)

  // The calls that end here are those that this worker was sent, and that can't be retried.
  claim every other, was in old @calls {
    @calls.has(other) == (was.stage != :running(id) or may_be_retried(was))
  }

  claim uses_retries_for(self, old self, id)

  // Each of those is uncertain, unless it's safe and its client had canceled it.
  claim every _, was in old @calls {
    if was.stage == :running(id) and is_uncertain_if_lost(was) {
      is_told_uncertain(self, old self, was)
    }
  }

  claim lists_new_waiters(result, self, old self)
  claim not @workers.has(id)
  claim has_same_workers_but(self, old self, id) and has_same_room(self, old self, id)

  worker = @workers[id]
  jobs = (worker.reserved.keys() + worker.running.keys()).sorted()
  prove is_oldest_first(jobs)

  var waiting = List<CallId>()
  for at, job in jobs {
    invariant every other, was in old @calls {
      if @calls.get(other) is some(call) {
        identical(call, was) or (worker_of(was) == id and is_recovered(call, was))
      } else {
        was.stage == :running(id) and not may_be_retried(was)
      }
    }

    invariant every other, _ in @calls { (old @calls).has(other) }
    invariant every other, call in @calls { (worker_of(call) == id) == jobs[at..].has(other) }
    invariant keeps_uncertain_answers(self, old self)
    invariant every other, was in old @calls {
      if was.stage == :running(id) and is_uncertain_if_lost(was) {
        identical(@calls.get(other), some(was)) or is_told_uncertain(self, old self, was)
      }
    }

    invariant has_same_workers(self, old self) and has_same_room(self, old self, id)
    invariant is_oldest_first(waiting)

    invariant every done in waiting {
      every later in jobs[at..] { done < later }
    }

    invariant every other: CallId {
      if waiting.has(other) {
        @waiting_need(other) is not none and (old self).waiting_need(other) is none
      } else {
        @waiting_need(other) == (old self).waiting_need(other)
      }
    }

    prove every other: CallId {
      jobs[at + 1..].has(other) == (other != job and jobs[at..].has(other))
    }

    if @calls.has(job) and @recover(job) { waiting.push(job) }
  }

  _ = @graces.remove((@workers[id].grace_end, id))
  @workers.swap_remove(id)
  prove every other: WorkerId {
    other == id or @has_room(other) == (old self).has_room(other)
  }

  waiting
}

// Answers a lost worker's call, or else makes it wait again and returns true.
fn Ledger.recover(edit self, id: CallId) -> Bool {
  proved require @calls.has(id)
  spec was = (old @calls)[id]
  claim has_same_workers(self, old self) and has_same_room(self, old self, worker_of(was))
  claim if result {
    @calls.get(id) is some(call) and is_recovered(call, was)
  } else {
    not @calls.has(id) and was.stage is :running(_) and not may_be_retried(was)
  }

  claim keeps_uncertain_answers(self, old self)
  spec why = if was.max_retries == was.retries_used { some(no_retries_reason) } else { none }
  claim if was.stage is :running(_) and is_uncertain_if_lost(was) {
    is_answered(@clients[was.client], was, :uncertain, none, why)
      and is_told_uncertain(self, old self, was)
  }

  claim every other: CallId {
    other == id or identical(@calls.get(other), (old @calls).get(other))
  }

  if answer_if_lost(@calls[id]) is some((status, reason)) {
    @close(id, status, reason: reason)
    return false
  }

  was_sent = @calls[id].stage is :running(_)
  @take_back(id)
  if was_sent { @calls[id].retries_used += 1 }
  true
}

// Makes a call wait again. If it was running, its client is told that progress will start over.
pub fn Ledger.take_back(edit self, id: CallId) {
  proved require @calls.get(id) is some(lost) and (lost.is_safe or lost.attempts == 0)
  claim has_same_workers(self, old self)
    and has_same_room(self, old self, worker_of((old @calls)[id]))
  claim keeps_uncertain_answers(self, old self)
  claim @calls.has(id) and identical(@calls[id], Call { ..(old @calls)[id], stage: :waiting })
  spec was = (old @calls)[id]
  claim if was.stage is :running(_) {
    is_told_retrying(@clients[was.client], was)
  } else {
    identical(@clients, old @clients)
  }

  claim keeps_other_jobs(self, old self, if was.stage is :running(it) { it } else { none }, id)
  claim every client, _ in old @clients { @clients.has(client) }
  claim every other: CallId {
    other == id or identical(@calls.get(other), (old @calls).get(other))
  }

  edit call = @calls[id]
  match call.stage {
    :waiting => {}
    :reserved(worker_id) => @workers[worker_id].unreserve(id)
    :running(worker_id) => {
      @workers[worker_id].release(id)
      @clients[call.client].tell_retrying(call.tag)
      call.client.wake()
    }
  }

  call.stage = :waiting
}

pub fn Ledger.open(
  edit self,
  client: ClientId,
  request: Request,
  size: Size,
  now: MonotonicTime,
) -> CallId {
  require not @clients[client].open.has(request.id)
  claim @clients.has(client) and @clients[client].made == (old @clients)[client].made + [request.id]
  claim @calls.get(result) is some(call)
    and call.client == client
    and is_as_requested(call, request, now)
    and call.stage is :waiting
  claim not (old @calls).has(result)
  claim every other: CallId {
    other == result or identical(@calls.get(other), (old @calls).get(other))
  }

  id = CallId(@new_id())
  deadline = now + Duration.from_ms(request.timeout_ms)
  @calls[id] = Call {
    client,
    tag: request.id,
    need: Frozen.of(request.need()),
    args: request.args,
    request_size: size,
    is_safe: request.safe,
    max_retries: request.retry_limit(),
    deadline,
  }

  @clients[client].open_call(request.id, id, size)
  _ = @deadlines.put((deadline, id), ())
  if @deadlines.first()?.key == (deadline, id) { timer_changed.wake_all() }
  id
}

pub fn Ledger.reject(edit self, client: ClientId, tag: Tag, reason: Str) {
  require not @clients[client].open.has(tag)
  claim @clients.has(client) and @clients[client].made == (old @clients)[client].made + [tag]

  @clients[client].reject(tag, reason)
  client.wake()
}

pub fn Ledger.next_deadline_or_grace_end(self) -> MonotonicTime? {
  of_call = @deadlines.first().map(entry => entry.key.0)
  of_grace = (@graces.first() else return of_call).key.0
  min(of_call else of_grace, of_grace)
}

pub fn Ledger.overdue_call(self, now: MonotonicTime) -> CallId? {
  claim if result is some(id) { @calls.get(id) is some(call) and call.deadline <= now }
  claim if result is none {
    every _, call in @calls { now < call.deadline }
  }

  (deadline, id) = (try @deadlines.first()).key
  if deadline <= now { id } else { none }
}

pub fn Ledger.can_assign(self, id: CallId, worker_id: WorkerId) -> Bool {
  call = @calls.get(id) else return false
  worker = @workers.get(worker_id) else return false
  call.stage is :waiting and worker.free_slots() > 0 and worker.offer.suits(call.need)
}

pub fn Ledger.assign(edit self, id: CallId, worker_id: WorkerId) {
  proved require @can_assign(id, worker_id)
  claim @calls.get(id)?.stage == :reserved(worker_id)
  claim has_same_room(self, old self, worker_id)
  claim every other: CallId {
    other == id or identical(@calls.get(other), (old @calls).get(other))
  }

  @calls[id].stage = :reserved(worker_id)
  @workers[worker_id].reserve(worker_id, id)
}

// From here on a job counts as having reached the worker, whether or not the write succeeds.
pub fn Ledger.next_for_worker(edit self, worker_id: WorkerId, now: MonotonicTime) -> ToWorker? {
  proved require @workers.has(worker_id)
  proved require every _, call in @calls { now < call.deadline }
  claim @dispatched
    == if result is some(:run(job)) { old @dispatched + [job.job] } else { old @dispatched }

  // A call that isn't safe to repeat has never been sent before.
  claim if result is some(:run(job)) {
    (old @calls)[job.job].is_safe or not (old @dispatched).has(job.job)
  }

  // The worker offers the job's function, and meets its call's conditions.
  claim if result is some(:run(job)) {
    job.function == (old @calls)[job.job].need.function
      and satisfies(@workers[worker_id].offer, (old @calls)[job.job].need)
  }

  // The job is what its call asked for, and counts the times that it has been sent.
  claim if result is some(:run(job)) {
    is_job_for(job, (old @calls)[job.job], now) and job.attempt == @dispatched.count_of(job.job)
  }

  // It moves this worker's retiring on, and changes nothing else about who is serving.
  claim @workers.has(worker_id)
    and is_in_turn(result, @workers[worker_id], (old self).phase_of(worker_id))
  claim has_same_workers_but(self, old self, worker_id)
    and identical(@offer_of(worker_id), (old self).offer_of(worker_id))

  // It only runs out once every call that has one of this worker's slots has been sent.
  claim if result is none {
    every _, call in @calls { call.stage != :reserved(worker_id) }
  }

  // The job takes up a slot that no unanswered job has.
  claim if result is some(:run(job)) {
    @workers[worker_id].running.has(job.job)
      and not (old @workers)[worker_id].running.has(job.job)
      and (old @workers)[worker_id].running.size < @workers[worker_id].offer.slots
  }

  edit worker = @workers[worker_id]
  if worker.is_owed_notice() { return worker.next_notice() }
  match try worker.next_order() {
    :cancel(id) => :cancel(JobRef { job: id })
    :run(id) => {
      edit call = @calls[id]
      call.stage = :running(worker_id)
      call.attempts += 1
      @dispatched = proof_only(@dispatched + [id])
      timeout_ms = max((call.deadline - now).ms(), 1)  // A worker might take 0 for no limit.
      :run(Job {
        job: id,
        function: call.need.function,
        args: call.args,
        timeout_ms,
        attempt: call.attempts,
      })
    }
  }
}

// Gives back the room that a burst of jobs took.
pub fn Ledger.trim_worker(edit self, id: WorkerId) {
  proved require @workers.has(id)
  claim identical(@calls, old @calls) and identical(@clients, old @clients)
  claim @workers.has(id) and @workers[id].running.size == (old @workers)[id].running.size

  @workers[id].trim()
}

pub fn Ledger.next_for_client(edit self, id: ClientId) -> ToClient? {
  proved require @clients.has(id)
  claim @clients.has(id) and is_next_message(result, @clients[id], (old @clients)[id])

  @clients[id].next_message()
}

// Does nothing unless the worker is running the job, and its call is still open.
pub fn Ledger.pass_progress(edit self, worker_id: WorkerId, id: CallId, take value: RawJson?) {
  claim if (old @calls).get(id) is some(open) and open.stage == :running(worker_id) {
    has_progress(@clients[open.client], open, old value)
  } else {
    identical(@clients, old @clients)
  }

  call = @calls.get(id) else return
  if call.stage != :running(worker_id) { return }
  @clients[call.client].tell_progress(Progress { id: call.tag, value })
  call.client.wake()
}

// Asks a running call's worker to stop. The call stays open, since only the worker knows whether
// that's too late.
pub fn Ledger.ask_to_stop(edit self, id: CallId) {
  proved require @calls.has(id)

  edit call = @calls[id]
  :running(worker_id) = call.stage else return
  if call.is_canceled { return }
  call.is_canceled = true
  @workers[worker_id].ask_to_stop(worker_id, id)
}

// Whether the worker is giving up a safe call, which then waits again and gets no answer yet.
pub fn Ledger.is_handed_back(self, worker_id: WorkerId, id: CallId, ending: Ending) -> Bool {
  call = @calls.get(id) else return false
  call.stage == :running(worker_id)
    and call.is_safe
    and is_given_up(call, @workers[worker_id], ending)
}

// Takes a worker's answer to a job, which frees the slot. Does nothing unless it's running the job.
pub fn Ledger.finish(edit self, worker_id: WorkerId, id: CallId, take ending: Ending) {
  proved require @workers.has(worker_id)
  claim has_same_room(self, old self, worker_id)

  // No other call changes, and no client is dropped.
  claim every other: CallId {
    other == id or identical(@calls.get(other), (old @calls).get(other))
  }

  claim every client, _ in old @clients { @clients.has(client) }

  claim keeps_other_jobs(self, old self, worker_id, id)

  // If the call is open and this worker has it, its client is told how it ended.
  // Otherwise no client hears of it.
  claim if (old @calls).get(id) is some(call) and call.stage == :running(worker_id) {
    is_told_ending(@clients[call.client], call, (old @workers)[worker_id], old ending)
      and @clients[call.client].outbox.bytes
        == (old @clients)[call.client].outbox.bytes
          + answer_size(call, (old @workers)[worker_id], old ending)
  } else {
    identical(@clients, old @clients)
  }

  if not @workers[worker_id].running.has(id) { return }
  if @calls.get(id) is some(call) {
    why: Text? = if is_given_up(call, @workers[worker_id], ending) { given_up_reason } else { none }
    match take ending {
      :reported(status, value) => @close(id, status, value, why)
      :spoiled(reason) => @close(id, :uncertain, reason: reason)
    }
  }

  prove not @calls.has(id)  // So no call loses its slot.
  @workers[worker_id].release(id)
}

// Gives a call its final answer. If a worker is still running it, that worker is told to stop.
pub fn Ledger.close(
  edit self,
  id: CallId,
  status: Status,
  take value: RawJson? = none,
  take reason: Text? = none,
) {
  proved require @calls.has(id)

  // Nobody is told that a call didn't run once it has been sent, even if it's waiting again.
  proved require status is not :rejected or not @dispatched.has(id)
  claim not @calls.has(id)
  claim has_same_room(
    self,
    old self,
    if (old @calls)[id].stage is :reserved(worker) { worker } else { none },
  )
  claim every other: CallId {
    other == id or identical(@calls.get(other), (old @calls).get(other))
  }

  // The answer goes to the call's client, and says how many workers the call was sent to.
  spec was = (old @calls)[id]
  claim is_answered(@clients[was.client], was, status, old value, old reason)
  claim was.attempts == @dispatched.count_of(id)
  claim keeps_uncertain_answers(self, old self)
  claim if status is :uncertain { is_told_uncertain(self, old self, was) }
  claim @clients[was.client].latest() is some(message)
    and @clients[was.client].outbox.bytes
      == (old @clients)[was.client].outbox.bytes + message.size()

  call = @calls.swap_remove(id) else never
  _ = @deadlines.remove((call.deadline, id))
  match call.stage {
    :waiting => {}
    :reserved(worker_id) => @workers[worker_id].unreserve(id)
    :running(worker_id) => if not call.is_canceled {
      @workers[worker_id].ask_to_stop(worker_id, id)
    }
  }

  answer = Answer { id: call.tag, status, attempts: call.attempts, value, reason }
  @clients[call.client].answer(answer, call.request_size)
  call.client.wake()
}
