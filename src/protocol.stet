// The messages on the wire. Each is one line of JSON, whose "type" says which it is.
import json { Json, RawJson }
import ./matching { Condition, Name, Need, Offer, Slots }

pub const max_line_size = 1 << 20
pub const too_long_reason: Text = "a line is longer than {max_line_size} bytes"

// A client's own name for a call. It may use one again once that call has been answered.
pub type Tag = Text where 1 <= it.size <= 256

// The broker's number for a call, by which a worker knows its job. Later calls have higher ones.
pub type CallId = distinct Int

// The ids rise, so none is there twice.
pub spec fn is_oldest_first(calls: [CallId]) -> Bool {
  every j in 0..calls.size {
    every i in 0..j { calls[i] < calls[j] }
  }
}

// How many times a call may be tried again, after a worker that it was sent to is lost.
pub type RetryLimit = Int where 0 <= it <= 100

const default_max_retries: RetryLimit = 2  // for a safe call

pub type FromClient = call(Request) | cancel(CallRef) | ping
pub FromClient is Json { tag = :member("type") }

pub data Request {
  id: Tag,
  function: Name,
  safe: Bool = false,             // It does no harm to run it more than once.
  timeout_ms: Int where it >= 0,  // The deadline is this long after the broker reads the request.
  args: RawJson? = none,
  conditions: List<Condition> where it.size <= 100 = [],
  max_retries: RetryLimit? = none,
}

pub Request is Json { null_is_none = false }

pub fn Request.retry_limit(self) -> RetryLimit? {
  if @safe { @max_retries else default_max_retries } else { @max_retries }
}

pub fn Request.need(self) -> Need { Need { function: @function, conditions: @conditions } }

pub data CallRef { id: Tag }

pub type ToClient = progress(Progress) | retrying(CallRef) | answer(Answer)
pub ToClient is Json { tag = :member("type") }

// Roughly the bytes that a message takes while it waits to be sent.
pub fn ToClient.size(self) -> Int {
  128 + match self {
    :progress(it) => it.id.size + value_size(it.value)
    :retrying(it) => it.id.size
    :answer(it) => it.id.size + value_size(it.value) + (it.reason?.size else 0)
  }
}

fn value_size(value: RawJson?) -> Size {
  if value is some(it) { it.text().size } else { 0 }
}

pub data Progress { id: Tag, value: RawJson? }

// A call's final answer. `attempts` is the number of workers that it was sent to.
pub data Answer {
  id: Tag,
  status: Status,
  attempts: Size,
  value: RawJson? = none,
  reason: Text? = none,
}

pub type Status = done | failed | canceled | expired | uncertain | rejected

// How a worker may end a job.
pub type Outcome = Status where it is :done | :failed | :canceled

// What became of a worker's last report on a job. A report is `spoiled` if it begins with its type
// and its job, but the rest is refused.
pub type Ending = reported(status: Outcome, value: RawJson?) | spoiled(reason: Text)

pub type FromWorker =
  | register(Registration)
  | progress(Report)
  | done(Report)
  | failed(Report)
  | canceled(Report)
  | retire(Retirement)
  | ping

pub FromWorker is Json { tag = :member("type") }

pub type ToWorker = run(Job) | cancel(JobRef) | retiring | retired
pub ToWorker is Json { tag = :member("type") }

pub data Job { job: CallId, function: Name, args: RawJson?, timeout_ms: Int, attempt: Int }
pub data JobRef { job: CallId }

pub data Report { job: CallId, value: RawJson? = none }

pub data Registration {
  functions: Set<Name> where 1 <= it.size <= 1000,
  labels: Map<Name, Name> where it.size <= 100 = Map(),
  slots: Slots,
  max_silence_ms: Int where it >= 1 = 30_000,  // After this long, the worker is taken to be lost.
}

pub fn Registration.offer(self) -> Offer {
  Offer { functions: @functions, labels: @labels, slots: @slots }
}

// After the grace, the worker is asked to stop the jobs that it still holds. By default that
// time never comes.
pub data Retirement { grace_ms: Int where it >= 0 = Int.max_value() }

// What the broker says about a connection itself. An error is the connection's last line.
pub type Notice = registered | pong | error(Fault)
pub Notice is Json { tag = :member("type") }

pub data Fault { reason: Text }

data Envelope { kind: Text, id: RawJson? = none }
Envelope is Json { kind as "type" }

// Reads just enough of a line to tell what it was meant to be.
fn envelope(line: [u8]) -> Envelope? {
  json.decode<Envelope>(line) catch _ { none }
}

pub fn is_registration(line: [u8]) -> Bool { envelope(line)?.kind == "register" }

// Finds the id of a line that was meant to be a call, whatever else is wrong with it.
pub fn tag_of_call(line: [u8]) -> Tag? {
  Envelope { kind, id } = try envelope(line)
  if kind != "call" { return none }
  json.decode_strict<Tag>((try id).text()) catch _ { none }  // A lenient read could change it.
}

pub type ReportStart = progress(CallId) | ending(CallId)

// Reads the type and the job that a report begins with, whatever follows them.
pub fn report_start(line: [u8]) -> ReportStart? {
  members = line[..try end_of_second_member(line)]
  message = decode<FromWorker>(concat([members, "}"])) catch _ { return none }
  match message {
    :progress(report) => :progress(report.job)
    :done(report) | :failed(report) | :canceled(report) => :ending(report.job)
    :register(_) | :retire(_) | :ping => none
  }
}

const blanks = ascii_set(" \t\r")
const number_ends = ascii_set(" \t\r,}")

// This only has to be right for a type and a job, in which no text has a colon or a quote. A number
// with nothing after it doesn't count, since it may be the start of another job's.
fn end_of_second_member(line: [u8]) -> Size? {
  var at = 0
  for _ in 0..2 { at += (try line[at..].find(':')) + 1 }
  at = line.skip(at, blanks)
  if line.get(at) == '"' { return at + (try line[at + 1..].find('"')) + 2 }
  at + (try line[at..].find_in(number_ends))
}

// An unknown field is a fault, so that a misspelled one can't go unnoticed.
pub fn decode<T: Json + Owned>(line: [u8]) -> T fails Fault {
  json.decode_strict<T>(line) catch e { fail Fault { reason: e.public_message() } }
}

pub fn encode<T: Json>(message: T) -> Text { json.encode(message) + "\n" }
