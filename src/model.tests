// Compares the broker with a plain model, which keeps no indexes and works everything out afresh.
// After each step, both have to send the same messages to the same peers.
import json
import ./broker { Broker }
import ./call { no_retries_reason }
import ./client { ClientId }
import ./matching { Choice, Condition, Label, Name, Offer }
import ./protocol { CallId, Outcome, Report, Request, Status, ToClient, ToWorker }
import ./worker { WorkerId }

type Few = Int where 0 <= it <= 3
type Word = x | y
type ZoneWish = any_worker | zone_is(Word) | zone_is_not(Word) | some_zone | no_zone

data Ask {
  function: Word,
  wish: ZoneWish,
  is_safe: Bool,
  max_retries: Few?,
  seconds: Int where 0 <= it <= 20,
}

data Skills { function: Word, other_function: Word, zone: Word?, slots: Int where 1 <= it <= 3 }

// A worker, a job or an open call is picked by its position, counting around.
type Step =
  | call(is_ann: Bool, ask: Ask)
  | call_twice(is_ann: Bool, ask: Ask)
  | cancel(call: Few)
  | reconnect_bob
  | join(Skills)
  | vanish(worker: Few)
  | retire(worker: Few, grace_seconds: Few?)
  | write_to(worker: Few)
  | write_to_all
  | progress(worker: Few, job: Few)
  | answer(worker: Few, job: Few, status: Outcome)
  | give_up_all(worker: Few)
  | spoil(worker: Few, job: Few)  // The job needn't be one that the worker holds.
  | tick

data PlainCall {
  number: Int,
  is_ann: Bool,
  ask: Ask,
  deadline: Int,
  holder: WorkerId? = none,
  attempts: Int = 0,
  lost_workers: Int = 0,  // of those that it was sent to
  is_canceled: Bool = false,
}

data PlainWorker {
  id: WorkerId,
  skills: Skills,
  jobs: List<Int> = [],             // the calls that it has been sent and hasn't answered
  to_send: List<(Text, Int)> = [],  // "run" or "cancel", and a call's number
  asked_to_stop: Set<Int> = Set(),
  is_retiring: Bool = false,
  grace_ends: List<Int> = [],  // one for each time that it retired with a grace
  notices: Set<Text> = Set(),  // what it has been told about its retiring
}

data Model {
  now: Int = 0,
  calls: List<PlainCall> = [],
  workers: List<PlainWorker> = [],
  told_ann: List<Text> = [],
  told_bob: List<Text> = [],
}

fn suits(skills: Skills, ask: Ask) -> Bool {
  [skills.function, skills.other_function].has(ask.function) and match ask.wish {
    :any_worker => true
    :zone_is(zone) => skills.zone == zone
    :zone_is_not(zone) => skills.zone != zone
    :some_zone => skills.zone is not none
    :no_zone => skills.zone is none
  }
}

// The workers that count when a call is placed.
fn Model.serving(self) -> List<PlainWorker> { @workers.filter(worker => not worker.is_retiring) }

fn Model.free_slots(self, worker: PlainWorker) -> Int {
  worker.skills.slots - worker.jobs.size - worker.to_send.count(order => order.0 == "run")
}

// How many workers share each of a worker's abilities, fewest first. More is easier to spare.
fn Model.commonness(self, skills: Skills) -> List<Int> {
  counts = [Word.x, Word.y].map(word => {
    if not [skills.function, skills.other_function].has(word) { return 1000 }
    @serving().count(other => other.skills.function == word or other.skills.other_function == word)
  })

  in_zone = if skills.zone is none {
    1000
  } else {
    @serving().count(other => other.skills.zone == skills.zone)
  }

  (counts + [in_zone]).sorted()
}

fn Model.free_takers(self, ask: Ask) -> List<PlainWorker> {
  @serving().filter(worker => suits(worker.skills, ask) and @free_slots(worker) > 0)
}

// Hands out waiting calls for as long as any has a taker.
fn Model.settle(edit self) {
  loop {
    ready = @calls.filter(call => call.holder is none and not @free_takers(call.ask).is_empty())
    call = ready.min_by(call => (@serving().count(it => suits(it.skills, call.ask)), call.number))
      else return
    worker = @free_takers(call.ask)
        .max_by(it => (@commonness(it.skills), @free_slots(it), -Int(it.id)))
      else panic("no taker")
    @call(call.number).holder = worker.id
    @worker(worker.id).to_send.push(("run", call.number))
  }
}

fn Model.call(self, number: Int) -> edit PlainCall {
  @calls.first_where(call => call.number == number) else panic("no such call")
}

fn Model.worker(self, id: WorkerId) -> edit PlainWorker {
  @workers.first_where(worker => worker.id == id) else panic("no such worker")
}

fn Model.is_open(self, number: Int) -> Bool { @calls.any(call => call.number == number) }

fn Model.tell(edit self, call: PlainCall, news: Str) {
  edit told = if call.is_ann { @told_ann } else { @told_bob }
  told.push("{call.number} {news}")
}

fn PlainWorker.ask_to_stop(edit self, job: Int) {
  if @asked_to_stop.add(job) { @to_send.push(("cancel", job)) }
}

fn Model.end(edit self, call: PlainCall, status: Status, remark: Str = "") {
  @calls.retain(other => other.number != call.number)
  @tell(call, "{status.name} after {call.attempts}{remark}")
  edit worker = @worker(call.holder else return)
  worker.to_send.retain(order => order != ("run", call.number))
  if worker.jobs.has(call.number) { worker.ask_to_stop(call.number) }
}

fn Model.end_overdue_calls_and_graces(edit self) {
  for call in @calls.filter(call => call.deadline <= @now).sorted_by(call => call.deadline) {
    @end(copy @call(call.number), :expired)
    @settle()
  }

  for edit worker in @workers {
    if worker.grace_ends.any(end => end <= @now) {
      for job in worker.jobs.sorted() { worker.ask_to_stop(job) }
    }
  }
}

fn Model.cancel(edit self, call: PlainCall) {
  if call.holder is some(id) and @worker(id).jobs.has(call.number) {
    @worker(id).ask_to_stop(call.number)
    @call(call.number).is_canceled = true
  } else {
    @end(call, :canceled)
  }
}

fn Model.vanish(edit self, worker: PlainWorker) {
  for call in @calls.filter(call => call.holder == worker.id) {
    has_arrived = worker.jobs.has(call.number)
    if has_arrived { @call(call.number).lost_workers += 1 }
    losses = @call(call.number).lost_workers
    limit: Few? = if call.ask.is_safe and call.ask.max_retries is none {
      2
    } else {
      call.ask.max_retries
    }

    if not has_arrived {
      @call(call.number).holder = none
    } else if call.ask.is_safe and call.is_canceled {
      @end(call, :canceled)
    } else if limit is some(most) and losses > most {
      @end(call, :uncertain, ", out of retries")
    } else if call.ask.is_safe {
      @tell(call, "retrying")
      @call(call.number).holder = none
    } else {
      @end(call, :uncertain)
    }
  }

  @workers.retain(other => other.id != worker.id)
}

fn Model.retire(edit self, worker: PlainWorker, grace_seconds: Few?) {
  if grace_seconds is some(it) { @worker(worker.id).grace_ends.push(@now + it) }
  @worker(worker.id).is_retiring = true
  @worker(worker.id).to_send.retain(order => order.0 != "run")
  for edit call in @calls {
    if call.holder == worker.id and not worker.jobs.has(call.number) { call.holder = none }
  }
}

fn Model.write_to(edit self, id: WorkerId) -> List<Text> {
  var lines = List<Text>()
  edit worker = @worker(id)
  if worker.is_retiring {
    if worker.notices.add("retiring") { lines.push("retiring") }
    if worker.jobs.is_empty() and worker.notices.add("retired") { lines.push("retired") }
  }

  for (order, number) in replace(edit @worker(id).to_send, []) {
    lines.push("{order} {number}")
    if order == "run" {
      @worker(id).jobs.push(number)
      @call(number).attempts += 1
    }
  }

  lines
}

fn Model.answer(edit self, id: WorkerId, job: Int, status: Status) {
  @worker(id).jobs.retain(other => other != job)
  @worker(id).to_send.retain(order => order.1 != job)
  if not @is_open(job) { return }
  call = copy @call(job)
  if status is not :canceled or not @worker(id).is_retiring or call.is_canceled {
    @end(call, status)
  } else if call.ask.is_safe {
    @tell(call, "retrying")
    @call(job).holder = none
  } else {
    @end(call, :canceled, ", given up")
  }
}

// The real broker beside the model. A call's tag and argument are both its number in the model.
data BrokerAndModel {
  real: Broker,
  ann: ClientId,
  bob: ClientId,
  model: Model = Model {},
  call_count: Int = 0,
  job_ids: Map<Int, CallId> = Map(),
}

fn BrokerAndModel.now(self) -> MonotonicTime { MonotonicTime.distant_past() + 1s * @model.now }

fn conditions(wish: ZoneWish) -> List<Condition> {
  match wish {
    :any_worker => []
    :zone_is(zone) => [:one_of(Choice { label: "zone", values: [zone.name] })]
    :zone_is_not(zone) => [:none_of(Choice { label: "zone", values: [zone.name] })]
    :some_zone => [:present(Label { label: "zone" })]
    :no_zone => [:absent(Label { label: "zone" })]
  }
}

fn BrokerAndModel.call(edit self, is_ann: Bool, ask: Ask) {
  @call_count += 1
  request = Request {
    id: "{@call_count}",
    function: ask.function.name,
    safe: ask.is_safe,
    timeout_ms: ask.seconds * 1000,
    args: json.encode_raw(@call_count),
    conditions: conditions(ask.wish),
    max_retries: ask.max_retries,
  }

  @real.submit(if is_ann { @ann } else { @bob }, request, 100, @now())
  @model.calls.push(PlainCall {
    number: @call_count,
    is_ann,
    ask,
    deadline: @model.now + ask.seconds,
  })

  @model.settle()
}

fn BrokerAndModel.join(edit self, skills: Skills) {
  var offer = Offer { functions: Set(), labels: Map(), slots: skills.slots }
  for word in [skills.function, skills.other_function] { offer.functions.add(word.name) }
  if skills.zone is some(zone) { offer.labels["zone"] = zone.name }
  @model.workers.push(PlainWorker { id: @real.add_worker(offer), skills })
}

fn BrokerAndModel.write_to(edit self, worker: WorkerId) {
  var lines = List<Text>()
  has_message = @real.has_for_worker(worker)
  while @real.next_for_worker(worker, @now()) is some(message) {
    match message {
      :run(job) => {
        number = (job.args else panic("no argument")).decode<Int>()
        @job_ids[number] = job.job
        lines.push("run {number}")
      }
      :cancel(job) => {
        for number, id in @job_ids {
          if id == job.job { lines.push("cancel {number}") }
        }
      }
      :retiring => lines.push("retiring")
      :retired => lines.push("retired")
    }
  }

  expect lines == @model.write_to(worker)
  expect has_message or lines.is_empty()
}

fn BrokerAndModel.read(edit self, client: ClientId) -> List<Text> {
  var lines = List<Text>()
  while @real.next_for_client(client) is some(message) {
    lines.push(match message {
      :progress(it) => "{it.id} progress"
      :retrying(it) => "{it.id} retrying"
      :answer(it) => {
        remark = if it.reason == no_retries_reason {
          ", out of retries"
        } else if it.status is :canceled and it.reason is not none {
          ", given up"
        } else {
          ""
        }

        "{it.id} {it.status.name} after {it.attempts}{remark}"
      }
    })
  }

  lines
}

fn pick<T: Copy>(items: [T], position: Int) -> T? {
  if items.is_empty() { none } else { items[position % items.size] }
}

fn BrokerAndModel.take_step(edit self, step: Step) {
  match step {
    :call(is_ann, ask) => @call(is_ann, ask)
    :call_twice(is_ann, ask) => for _ in 0..2 { @call(is_ann, ask) }
    :cancel(position) => {
      call = pick(@model.calls, position) else return
      @real.cancel(if call.is_ann { @ann } else { @bob }, "{call.number}")
      @model.cancel(call)
    }
    :reconnect_bob => {
      @real.remove_client(@bob)
      @bob = @real.add_client()
      for call in @model.calls.filter(call => not call.is_ann) {
        @model.end(copy @model.call(call.number), :canceled)
        @model.settle()
      }

      @model.told_bob.clear()
    }
    :join(skills) => @join(skills)
    :vanish(position) => {
      worker = pick(@model.workers, position) else return
      @real.remove_worker(worker.id)
      @model.vanish(worker)
    }
    :retire(position, grace_seconds) => {
      worker = pick(@model.workers, position) else return
      grace_end = grace_seconds.map(it => @now() + 1s * it) else MonotonicTime.distant_future()
      @real.retire(worker.id, grace_end)
      @model.retire(worker, grace_seconds)
    }
    :write_to(position) => @write_to((pick(@model.workers, position) else return).id)
    :write_to_all => for id in @model.workers.map(worker => worker.id) { @write_to(id) }
    :progress(position, job_position) => {
      worker = pick(@model.workers, position) else return
      job = pick(worker.jobs, job_position) else return
      @real.pass_progress(worker.id, Report { job: @job_ids[job] })
      if @model.is_open(job) { @model.tell(copy @model.call(job), "progress") }
    }
    :answer(position, job_position, status) => {
      worker = pick(@model.workers, position) else return
      job = pick(worker.jobs, job_position) else return
      @real.finish(worker.id, @job_ids[job], :reported(status, none))
      @model.answer(worker.id, job, status)
    }
    :give_up_all(position) => {
      worker = pick(@model.workers, position) else return
      for job in worker.jobs {
        @real.finish(worker.id, @job_ids[job], :reported(:canceled, none))
        @model.answer(worker.id, job, :canceled)
        @model.settle()
      }
    }
    :spoil(position, job_position) => {
      worker = pick(@model.workers, position) else return
      job = pick(worker.jobs + @job_ids.keys().reversed(), job_position) else return
      @real.finish(worker.id, @job_ids[job], :spoiled("it has NaN"))
      if worker.jobs.has(job) { @model.answer(worker.id, job, :uncertain) }
    }
    :tick => @model.now += 1
  }
}

fn BrokerAndModel.compare(edit self) {
  @model.settle()
  @real.end_overdue_calls_and_graces(@now())
  @model.end_overdue_calls_and_graces()
  expect @read(@ann) == replace(edit @model.told_ann, [])
  expect @read(@bob) == replace(edit @model.told_bob, [])
}

fn agree(steps: [Step]) {
  var real = Broker.new()
  ann = real.add_client()
  bob = real.add_client()
  var both = BrokerAndModel { real, ann, bob }
  for step in steps {
    both.take_step(step)
    both.compare()
  }

  // Once every deadline has passed, every call has had its answer.
  both.model.now += 20
  both.compare()
  expect both.model.calls.is_empty() and both.real.next_deadline_or_grace_end() is none
}

test "the broker agrees with the model" (steps: List<Step>) { agree(steps) }

test "the broker agrees with the model over a long run" (steps: [Step; 200]) { agree(steps) }
