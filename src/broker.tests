import json
import ./protocol { Answer }

const start = MonotonicTime.distant_past()

fn offer(functions: [Str], slots: Int = 1) -> Offer {
  Offer { functions: Set.of(functions.map(name => Text(name))), labels: Map(), slots }
}

// The call's argument is its tag, which shows in its job.
fn Broker.call(edit self, client: ClientId, tag: Str, function: Str) {
  @submit(
    client,
    Request { id: tag, function, timeout_ms: 1000, args: json.encode_raw(Text(tag)) },
    start,
  )
}

// Sends a worker its jobs and answers each of them, until it has no more. Returns their calls'
// tags.
fn Broker.work(edit self, worker: WorkerId) -> List<Text> {
  var tags = List<Text>()
  while @next_for_worker(worker, start) is some(:run(job)) {
    tags.push((job.args else panic("no argument")).decode<Text>())
    @finish(worker, :done, Report { job: job.job })
  }

  tags
}

test "a worker takes the oldest calls that it suits" {
  var broker = Broker.new()
  client = broker.add_client()
  for (tag, function) in [("a", "sub"), ("b", "add"), ("c", "mul"), ("d", "mul"), ("e", "add")] {
    broker.call(client, tag, function)
  }

  expect broker.work(broker.add_worker(offer(["add", "mul"]))) == ["b", "c", "d", "e"]
  expect broker.work(broker.add_worker(offer(["add", "sub"]))) == ["a"]
}

test "a client that leaves gives up its slots and its places in line" {
  var broker = Broker.new()
  worker = broker.add_worker(offer(["add"]))
  leaver = broker.add_client()
  stayer = broker.add_client()
  broker.call(leaver, "a", "add")
  broker.call(leaver, "b", "add")
  broker.call(stayer, "c", "add")
  broker.remove_client(leaver)
  expect broker.work(worker) == ["c"]
}

test "a call that a lost worker was never sent goes to another" {
  var broker = Broker.new()
  client = broker.add_client()
  lost = broker.add_worker(offer(["add"]))
  broker.call(client, "a", "add")
  spare = broker.add_worker(offer(["add"]))
  broker.remove_worker(lost)
  expect broker.work(spare) == ["a"]
}

test "an overdue call doesn't start, even if the timer is late" {
  var broker = Broker.new()
  client = broker.add_client()
  worker = broker.add_worker(offer(["add"]))
  broker.call(client, "a", "add")
  expect broker.next_for_worker(worker, start + 1s) is none
  expect broker.next_for_client(client)
    is some(:answer(Answer { status: :expired, attempts: 0, .. }))
}
