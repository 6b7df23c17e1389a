// One worker's slots and its retiring, and the orders that it has yet to be sent.
import tasks
import ./high_water { HighWater }
import ./matching { Offer }
import ./protocol { CallId, ToWorker }

pub type WorkerId = distinct Int

const any_output_added = tasks.Notify.new()

// The task that writes to this worker waits on this.
pub fn WorkerId.output_added(self) -> tasks.Notify { any_output_added.derive(Int(self)) }

// What a worker has yet to be told. It's skipped if the job has ended by then, and so is a second
// cancel.
pub type Order = run(CallId) | cancel(CallId)

// A worker is `serving` until it has `asked` to retire. The last two are what it has been told.
pub type Phase = serving | asked | retiring | retired

pub type Worker {
  pub readonly offer: Offer,
  pub readonly phase: Phase = :serving,
  pub readonly reserved: Set<CallId> = Set(),
  // A job stays here until the worker answers, even if its call ends.
  pub readonly running: Set<CallId> = Set(),
  pub readonly stopping: Set<CallId> = Set(),  // the running jobs that it has had a cancel for
  pub readonly outbox: Deque<Order> = Deque(),
  pub readonly grace_end: MonotonicTime = MonotonicTime.distant_future(),
  high_water: HighWater = HighWater.new(),  // of its jobs and its orders
}
  // A call that has a slot is on its way to the worker.
  claim every id in @reserved { @outbox.items().has(:run(id)) }

  // A worker that's retiring has no call on its way.
  claim @phase is :serving or @reserved.is_empty()

// The message is one that a worker may be handed next, if its phase was `was`. It's told that it's
// retiring, and then that it's retired as soon as it holds no job. It gets no job after either.
pub spec fn is_in_turn(message: ToWorker?, worker: Worker, was: Phase?) -> Bool {
  if was == :asked {
    message is some(:retiring) and worker.phase is :retiring
  } else if was == :retiring and worker.running.is_empty() {
    message is some(:retired) and worker.phase is :retired
  } else {
    was == worker.phase
      and message is not some(:retiring | :retired)
      and (was == :serving or message is not some(:run(_)))
  }
}

pub fn Worker.new(take offer: Offer) -> Worker { Worker { offer } }

pub fn Worker.is_serving(self) -> Bool { @phase is :serving }

pub fn Worker.free_slots(self) -> Int {
  if @is_serving() { @offer.slots - @reserved.size - @running.size } else { 0 }
}

pub fn Worker.begin_retiring(edit self) {
  proved require @reserved.is_empty()

  @phase = :asked
}

pub fn Worker.set_grace_end(edit self, end: MonotonicTime) { @grace_end = end }

// Whether it's time to tell the worker that it's `retiring`, or that it's `retired`. Only its own
// lines bring that about, so its session is already awake.
pub fn Worker.is_owed_notice(self) -> Bool {
  @phase is :asked or (@phase is :retiring and @running.is_empty())
}

pub fn Worker.next_notice(edit self) -> ToWorker {
  proved require @is_owed_notice()

  if @phase is :asked {
    @phase = :retiring
    :retiring
  } else {
    @phase = :retired
    :retired
  }
}

// Takes the next order that still stands. If that's to run a job, the job is now running.
pub fn Worker.next_order(edit self) -> Order? {
  claim identical(@offer, old @offer) and @phase == old @phase and @grace_end == old @grace_end
  claim result is not none or @reserved.is_empty()
  claim if result is some(:run(id)) {
    (old @reserved).has(id)
      and @reserved.size == (old @reserved).size - 1
      and @running.size == (old @running).size + if (old @running).has(id) { 0 } else { 1 }
      and every job: CallId {
        @reserved.has(job) == (job != id and (old @reserved).has(job))
          and @running.has(job) == (job == id or (old @running).has(job))
      }
  } else {
    identical(@reserved, old @reserved) and identical(@running, old @running)
  }

  while @outbox.pop_front() is some(order) {
    match order {
      :cancel(id) => if @running.has(id) and @stopping.add(id) { return order }
      :run(id) => if @reserved.has(id) {
        @reserved.swap_remove(id)
        @running.add(id)
        return order
      }
    }
  }

  none
}

// Frees the slot of a job that has been sent.
pub fn Worker.release(edit self, job: CallId) {
  claim every it: CallId { @running.has(it) == (it != job and (old @running).has(it)) }

  @running.swap_remove(job)
  @stopping.swap_remove(job)
}

// Keeps a slot for a call, and queues its job. `id` is this worker's own.
pub fn Worker.reserve(edit self, id: WorkerId, call: CallId) {
  proved require @is_serving()

  @order(id, :run(call))
  @reserved.add(call)
}

// Frees the slot of a call that hasn't been sent.
pub fn Worker.unreserve(edit self, call: CallId) { @reserved.swap_remove(call) }

pub fn Worker.ask_to_stop(edit self, id: WorkerId, job: CallId) { @order(id, :cancel(job)) }

fn Worker.order(edit self, id: WorkerId, order: Order) {
  @outbox.push_back(order)
  @high_water.note(@running.size + @outbox.size)
  id.output_added().wake_all()
}

pub fn Worker.trim(edit self) {
  if not @high_water.should_shrink(@running.size + @outbox.size) { return }
  @reserved.shrink_to_fit()
  @running.shrink_to_fit()
  @stopping.shrink_to_fit()
  @outbox.shrink_to_fit()
}
