import json
import random
import ./matching { Choice, Condition, Label, Name }
import ./protocol { Answer, Job }

const start = MonotonicTime.distant_past()
const no_grace_end = MonotonicTime.distant_future()

fn offer(functions: [Str], slots: Int = 1, labels: List<(Name, Name)> = []) -> Offer {
  Offer {
    functions: Set.of(functions.map(name => Text(name))),
    labels: Map.of_pairs(labels),
    slots,
  }
}

// The call's argument is its tag, which shows in its job. `size` is that of its request's line.
fn Broker.call(
  edit self,
  client: ClientId,
  tag: Str,
  function: Str,
  conditions: List<Condition> = [],
  safe: Bool = false,
  size: Size = 100,
) {
  args = json.encode_raw(Text(tag))
  request = Request { id: tag, function, safe, timeout_ms: 1000, args, conditions }
  @submit(client, request, size, start)
}

// Empties a client's outbox, and returns the answers that were in it.
fn Broker.answers(edit self, client: ClientId) -> List<Text> {
  var answers = List<Text>()
  while @next_for_client(client) is some(message) {
    if message is :answer(answer) { answers.push("{answer.id} {answer.status.name}") }
  }

  answers
}

// Sends a worker its jobs and answers each of them, until it has no more. Returns their calls'
// tags.
fn Broker.work(edit self, worker: WorkerId) -> List<Text> {
  var tags = List<Text>()
  while @next_for_worker(worker, start) is some(:run(job)) {
    tags.push((job.args else panic("no argument")).decode<Text>())
    @finish(worker, job.job, :reported(:done, none))
  }

  tags
}

test "a worker takes the oldest calls that it suits" {
  var broker = Broker.new()
  client = broker.add_client()
  for (tag, function) in [("a", "sub"), ("b", "add"), ("c", "mul"), ("d", "mul"), ("e", "add")] {
    broker.call(client, tag, function)
  }

  expect broker.work(broker.add_worker(offer(["add", "mul"]))) == ["b", "c", "d", "e"]
  expect broker.work(broker.add_worker(offer(["add", "sub"]))) == ["a"]
}

test "a client that leaves gives up its slots and its places in line" {
  var broker = Broker.new()
  worker = broker.add_worker(offer(["add"]))
  leaver = broker.add_client()
  stayer = broker.add_client()
  broker.call(leaver, "a", "add")
  broker.call(leaver, "b", "add")
  broker.call(stayer, "c", "add")
  broker.remove_client(leaver)
  expect broker.work(worker) == ["c"]
}

test "a call that a lost worker was never sent goes to another" {
  var broker = Broker.new()
  client = broker.add_client()
  lost = broker.add_worker(offer(["add"]))
  broker.call(client, "a", "add")
  spare = broker.add_worker(offer(["add"]))
  broker.remove_worker(lost)
  expect broker.work(spare) == ["a"]
}

test "an overdue call doesn't start, even if the timer is late" {
  var broker = Broker.new()
  client = broker.add_client()
  worker = broker.add_worker(offer(["add"]))
  broker.call(client, "a", "add")
  expect broker.next_for_worker(worker, start + 1s) is none
  expect broker.next_for_client(client)
    is some(:answer(Answer { status: :expired, attempts: 0, .. }))
}

test "a job with under a millisecond left is given one, and not none" {
  var broker = Broker.new()
  client = broker.add_client()
  worker = broker.add_worker(offer(["add"]))
  broker.call(client, "a", "add")
  expect broker.next_for_worker(worker, start + 999_500us) is some(:run(Job { timeout_ms: 1, .. }))
}

test "a worker with a rare function or label is used last" {
  var broker = Broker.new()
  client = broker.add_client()
  renderer = broker.add_worker(offer(["add", "render"], slots: 9))
  gpus = [0, 1].map(_ => broker.add_worker(offer(["add"], labels: [("gpu", "yes")])))
  plain = broker.add_worker(offer(["add"]))
  for tag in ["a", "b", "c", "d"] { broker.call(client, tag, "add") }
  expect [plain, gpus[0], gpus[1], renderer].map(worker => broker.work(worker))
    == [["a"], ["b"], ["c"], ["d"]]
}

test "one rare ability outweighs many common ones, until its rivals leave" {
  var broker = Broker.new()
  client = broker.add_client()
  rare = broker.add_worker(offer(["add", "render"]))
  broad = broker.add_worker(offer(["add", "sub", "mul", "div"]))
  rival = broker.add_worker(offer(["sub", "mul", "div"]))
  broker.call(client, "a", "add")
  expect broker.work(broad) == ["a"]

  broker.remove_worker(rival)
  broker.call(client, "b", "add")
  expect broker.work(rare) == ["b"]
}

test "workers that differ only in their names share the load" {
  var broker = Broker.new()
  client = broker.add_client()
  workers =
    ["x", "y"].map(host => broker.add_worker(offer(["add"], slots: 2, labels: [("host", host)])))
  for tag in ["a", "b", "c"] { broker.call(client, tag, "add") }
  expect workers.map(worker => broker.work(worker)) == [["a", "c"], ["b"]]
}

test "a free slot goes to the call that the fewest workers suit" {
  var broker = Broker.new()
  client = broker.add_client()
  renderer = broker.add_worker(offer(["add", "render"]))
  _ = broker.add_worker(offer(["add"]))
  for tag in ["a", "b", "c"] { broker.call(client, tag, "add") }
  broker.call(client, "rare", "render")
  expect broker.work(renderer) == ["b", "rare", "c"]
}

test "when a lost worker's calls compete for a slot, the one with fewer choices gets it" {
  var broker = Broker.new()
  client = broker.add_client()
  lost = broker.add_worker(offer(["add", "render"], slots: 2))
  broker.call(client, "a", "add")
  broker.call(client, "rare", "render")
  _ = broker.add_worker(offer(["add"]))
  broker.call(client, "b", "add")
  spare = broker.add_worker(offer(["add", "render"]))
  broker.remove_worker(lost)
  expect broker.work(spare) == ["rare", "a"]
}

test "a retiring worker doesn't count toward how rare an ability is" {
  var broker = Broker.new()
  client = broker.add_client()
  p = broker.add_worker(offer(["f", "g"]))
  q = broker.add_worker(offer(["g"]))
  r = broker.add_worker(offer(["g"]))
  s = broker.add_worker(offer(["f", "h"]))
  _ = broker.add_worker(offer(["h"]))
  for (tag, worker) in [("q", q), ("r", r)] {
    broker.call(client, tag, "g")
    expect broker.next_for_worker(worker, start) is some(:run(_))
  }

  broker.call(client, "a", "f")
  expect broker.work(p) == ["a"]

  for worker in [q, r] { broker.retire(worker, no_grace_end) }
  broker.call(client, "b", "f")
  expect broker.work(s) == ["b"]
}

test "a retiring worker doesn't count toward how many workers suit a waiting call" {
  var broker = Broker.new()
  client = broker.add_client()
  x = broker.add_worker(offer(["f", "g"]))
  y = broker.add_worker(offer(["g"]))
  for (tag, function) in [("x", "f"), ("y", "g"), ("p", "g"), ("q", "f")] {
    broker.call(client, tag, function)
  }

  expect broker.next_for_worker(y, start) is some(:run(_))
  retires = each(true, false)
  if retires { broker.retire(y, no_grace_end) }
  expect broker.work(x) == if retires { ["x", "p", "q"] } else { ["x", "q", "p"] }
}

test "a grace is watched until it ends or its worker leaves, and not after" {
  var broker = Broker.new()
  worker = broker.add_worker(offer(["add"]))
  for grace in [3s, 1s, 2s] { broker.retire(worker, start + grace) }
  expect broker.next_deadline_or_grace_end() == start + 1s

  if each(true, false) {
    broker.remove_worker(worker)
  } else {
    broker.end_overdue_calls_and_graces(start + 1s)
    broker.retire(worker, start + 1s)
  }

  expect broker.next_deadline_or_grace_end() is none
}

test "a call that's handed back outlives its client's lag, as a lost worker's does" {
  var broker = Broker.new(Quotas { unread_bytes: 100 })
  client = broker.add_client()
  worker = broker.add_worker(offer(["add"]))
  broker.call(client, "a", "add", safe: true, size: 1)
  some(:run(job)) = broker.next_for_worker(worker, start) else panic("no job")
  broker.retire(worker, no_grace_end)
  broker.finish(worker, job.job, :reported(:canceled, none))
  expect broker.next_for_client(client) is some(:retrying(_))
  expect broker.ledger.calls.has(job.job)
}

// The two calls suit equally many workers, but none of the same ones.
test "a call doesn't wait behind one that's for other workers" {
  var broker = Broker.new()
  workers =
    List.filled_by(72, n => broker.add_worker(offer(["add"], labels: [("host", "{n + 1}")])))
  client = broker.add_client()
  for n in 1..=72 { broker.call(client, "busy {n}", "add") }
  for (id, hosts) in [
    ("a", [3, 5, 7, 11, 12, 15, 16, 17, 18, 22, 25, 27]),
    ("b", [30, 34, 39, 48, 49, 56, 62, 64, 66, 67, 68, 72]),
  ] {
    condition = Condition.one_of(Choice { label: "host", values: hosts.map(host => "{host}") })
    broker.call(client, id, "add", [condition])
  }

  expect broker.work(workers[71]) == ["busy 72", "b"]
  expect broker.work(workers[2]) == ["busy 3", "a"]
}

test "a call past its client's quota is rejected, until an answer makes room" {
  var broker = Broker.new(each(Quotas { open_calls: 2 }, Quotas { open_bytes: 200 }))
  greedy = broker.add_client()
  other = broker.add_client()
  for tag in ["a", "b", "c"] { broker.call(greedy, tag, "add") }
  broker.call(other, "d", "add")
  broker.cancel(greedy, "a")
  broker.call(greedy, "c", "add")
  expect broker.answers(greedy) == ["c rejected", "a canceled"]
  expect broker.work(broker.add_worker(offer(["add"]))) == ["b", "d", "c"]
}

test "a client that lags misses progress, but not its answer" {
  var broker = Broker.new(Quotas { lagging_bytes: 200 })
  client = broker.add_client()
  worker = broker.add_worker(offer(["add"]))
  broker.call(client, "a", "add")
  some(:run(job)) = broker.next_for_worker(worker, start) else panic("no job")
  for _ in 0..100 { broker.pass_progress(worker, Report { job: job.job }) }
  broker.finish(worker, job.job, :reported(:done, none))
  expect broker.ledger.clients[client].outbox.messages.size == 3
  expect broker.answers(client) == ["a done"]
}

test "a client that leaves too many answers unread is dropped, with its calls" {
  var broker = Broker.new(Quotas { unread_bytes: 200 })
  slow = broker.add_client()
  other = broker.add_client()
  for tag in ["a", "b", "c"] { broker.call(slow, tag, "add") }
  broker.call(other, "d", "add")
  expect broker.work(broker.add_worker(offer(["add"]))) == ["a", "b", "d"]
  expect broker.answers(other) == ["d done"]

  expect broker.has_for_client(slow)
  expect broker.next_for_client(slow) fails Fault { .. }
  expect broker.call(slow, "e", "add") fails Fault { .. }
  expect broker.cancel(slow, "c") fails Fault { .. }
  broker.remove_client(slow)
}

test "unread rejections count toward a client's quota too" {
  var broker = Broker.new(Quotas { unread_bytes: 200 })
  client = broker.add_client()
  for _ in 0..2 { broker.reject(client, "a", "bad") }
  expect broker.reject(client, "a", "bad") fails Fault { .. }
}

test "a client's open calls may come to 256 MiB" {
  var broker = Broker.new()
  client = broker.add_client()
  for (id, size) in [("most", (256 << 20) - 1), ("last", 1), ("over", 1)] {
    broker.call(client, id, "add", size: size)
  }

  expect broker.answers(client) == ["over rejected"]
}

test "a client begins to miss progress at 4 MiB unread" {
  var broker = Broker.new()
  client = broker.add_client()
  worker = broker.add_worker(offer(["add"]))
  broker.call(client, "a", "add")
  some(:run(job)) = broker.next_for_worker(worker, start) else panic("no job")
  value = json.encode_raw("x".repeat(1 << 20))
  for _ in 0..6 { broker.pass_progress(worker, Report { job: job.job, value }) }
  expect broker.ledger.clients[client].outbox.messages.size == 4
}

type AfterBacklog =
  | workers_answer
  | large_worker_joins
  | other_calls_pass
  | client_leaves
  | calls_expire

// Each run of a test has 30 s. That's plenty for a few looks at each call, and far too little to
// look through the backlog for each.
test "the work for each call doesn't grow with the backlog, whichever workers its calls suit" {
  count = 100_000
  var broker = Broker.new(), rng = random.new(1)
  workers = List.filled_by(32, n => broker.add_worker(offer(["add"], labels: [("host", "{n}")])))
  client = broker.add_client()
  is_one_of = each(true, false)
  for n in 0..count {
    hosts = Choice { label: "host", values: List.filled_by(5, _ => "{rng.below(32)}") }
    condition: Condition = if is_one_of { :one_of(hosts) } else { :none_of(hosts) }
    broker.call(client, "{n}", "add", [condition])
  }

  match each(AfterBacklog.all) {
    :workers_answer => {
      expect workers.sum(worker => broker.work(worker).size) == count
    }
    :large_worker_joins => {
      large = broker.add_worker(offer(["add"], slots: count, labels: [("host", "0")]))
      expect ([large] + workers).sum(worker => broker.work(worker).size) == count
    }
    :other_calls_pass => {
      other = broker.add_worker(offer(["sub"]))
      caller = broker.add_client()
      for _ in 0..count {
        broker.call(caller, "a", "sub")
        expect broker.work(other) == ["a"]
      }
    }
    :client_leaves => {
      broker.remove_client(client)
      expect broker.next_deadline_or_grace_end() is none
    }
    :calls_expire => {
      broker.end_overdue_calls_and_graces(start + 1s)
      expect broker.answers(client).size == count
    }
  }
}

// What each of a lost worker's calls asks for.
type CallShape = nothing | label_of_its_own | one_host | all_but_one_host

// The workers that are left, and how many of the calls they'd have room for.
table Crowd      | function: Str | zone: Str | slots: Int | room: Int {
  other_function | "sub"         | "eu"      | 1          | 0
  other_zone     | "add"         | "us"      | 1          | 0
  little_room    | "add"         | "eu"      | 1          | 10_000
  room_for_all   | "add"         | "eu"      | 10         | 100_000
}

fn CallShape.conditions(self, n: Int) -> List<Condition> {
  hosts = Choice { label: "host", values: ["{n % 10_000}"] }
  in_zone: List<Condition> = [:one_of(Choice { label: "zone", values: ["eu"] })]
  in_zone + match self {
    :nothing => []
    :label_of_its_own => [:absent(Label { label: "{n}" })]
    :one_host => [:one_of(Choice { ..hosts, values: hosts.values + ["big"] })]
    :all_but_one_host => [:none_of(hosts)]
  }
}

// As above, there's far too little time to ask each worker about each call.
test "a big worker is soon replaced, whatever its calls need and whichever workers are left" {
  count = 100_000
  shape = each(CallShape.all)
  crowd = each(Crowd.all)
  var broker = Broker.new()
  big = broker.add_worker(offer(["add"], slots: count, labels: [("zone", "eu"), ("host", "big")]))
  client = broker.add_client()
  for n in 0..count {
    broker.call(client, "{n}", "add", shape.conditions(n), safe: true)
    expect broker.next_for_worker(big, start) is some(:run(_))
  }

  // Each of the others looks at this call in vain.
  broker.call(broker.add_client(), "a", "nobody")
  others = List.filled_by(10_000, n => {
    labels: List<(Name, Name)> = [("zone", crowd.zone), ("host", "{n}")]
    broker.add_worker(offer([crowd.function], crowd.slots, labels))
  })

  broker.remove_worker(big)
  expect broker.answers(client) == []
  expect others.sum(worker => broker.ledger.workers[worker].reserved.size) == crowd.room
}
