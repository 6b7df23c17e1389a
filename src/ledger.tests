// A ledger with one client, and one worker whose only slot is reserved for that client's call.
data Setup { ledger: Ledger, client: ClientId, worker: WorkerId, call: CallId }

const start = MonotonicTime.distant_past()

fn request() -> Request { Request { id: "a", function: "add", timeout_ms: 1000 } }

fn adder() -> Offer {
  Offer { functions: Set.of(["add"]), labels: Map(), slots: 1 }
}

fn reserved_call() -> Setup {
  var ledger = Ledger.new()
  client = ledger.add_client()
  worker = ledger.add_worker(adder())
  call = ledger.open(client, request(), 100, start)
  ledger.assign(call, worker)
  Setup { ledger, client, worker, call }
}

fn Setup.answer(edit self) -> (Status, Int)? {
  :answer(answer) = try @ledger.next_for_client(@client) else panic("that wasn't an answer")
  (answer.status, answer.attempts)
}

test "a job's answer counts once, and only from the worker that it was sent to" {
  var it = reserved_call()
  other = it.ledger.add_worker(adder())
  it.ledger.finish(it.worker, it.call, :reported(:failed, none))
  expect it.ledger.next_for_worker(it.worker, start) is some(:run(_))

  it.ledger.finish(other, it.call, :reported(:failed, none))
  it.ledger.finish(it.worker, it.call, :reported(:done, none))
  it.ledger.finish(it.worker, it.call, :reported(:failed, none))
  expect it.answer() == (:done, 1)
  expect it.answer() is none
}

test "a call that ends before it's sent frees its slot, and is never sent" {
  var it = reserved_call()
  it.ledger.close(it.call, :canceled)
  expect it.ledger.workers[it.worker].free_slots() == 1
  expect it.ledger.next_for_worker(it.worker, start) is none
  expect it.answer() == (:canceled, 0)
}

test "a call that ends after it's sent keeps its slot until the worker answers" {
  var it = reserved_call()
  _ = it.ledger.next_for_worker(it.worker, start)
  it.ledger.close(it.call, :expired)
  next = it.ledger.open(it.client, request(), 100, start)
  expect not it.ledger.can_assign(next, it.worker)

  it.ledger.finish(it.worker, it.call, :reported(:done, none))
  expect it.ledger.can_assign(next, it.worker)
  expect it.answer() == (:expired, 1)
  expect it.answer() is none
}

test "a call that never left the broker waits again when its worker is lost" {
  var it = reserved_call()
  expect it.ledger.remove_worker(it.worker) == [it.call]
  expect it.answer() is none
}

test "a call that was sent is uncertain when its worker is lost" {
  var it = reserved_call()
  _ = it.ledger.next_for_worker(it.worker, start)
  expect it.ledger.remove_worker(it.worker) == []
  expect it.answer() == (:uncertain, 1)
}

test "a worker is told to stop a job whose call has ended, unless it has answered" {
  var it = reserved_call()
  _ = it.ledger.next_for_worker(it.worker, start)
  var answered = copy it.ledger
  it.ledger.close(it.call, :expired)
  expect it.ledger.next_for_worker(it.worker, start) == :cancel(JobRef { job: it.call })

  answered.finish(it.worker, it.call, :reported(:done, none))
  expect answered.next_for_worker(it.worker, start) is none
}

test "a call is overdue from its deadline on" {
  it = reserved_call()
  expect it.ledger.overdue_call(start + 999ms) is none
  expect it.ledger.overdue_call(start + 1s) == it.call
}
