// Plays the broker's clients and workers, for the tests beside this file. Each is known by the name
// of its connection, which is opened when it's first used.
import json
import server/scenarios { write_bytes }

// Returns the lines that arrive on the named connection, and then "closed" if it has ended. This
// takes about 100 ms.
pub fn exchange(connection: Str, bytes: [u8]) -> List<Text> {
  reply = write_bytes(connection, bytes, 100ms)
  var lines: List<Text> = reply.bytes().utf8_lossy().lines().map(line => Text(line))
  if reply.is_closed() { lines.push("closed") }
  lines
}

pub fn send(connection: Str, line: Str) -> List<Text> { exchange(connection, "{line}\n") }

pub fn receive(connection: Str) -> List<Text> { exchange(connection, "") }

pub const ping: Text = `{"type":"ping"}`
pub const pong: Text = `{"type":"pong"}`
pub const retiring: Text = `{"type":"retiring"}`
pub const retired: Text = `{"type":"retired"}`

// A simulated socket holds 64 KB, so the rest of a line with this in it waits until it's read.
pub const more_than_a_socket_holds: Text = "x".repeat(200_000)

// Writes a message with single quotes, which are easier to read in a test.
pub fn message(type_name: Str, fields: Str) -> Text {
  "\{'type':'{type_name}',{fields}}".replace("'", `"`)
}

pub fn call(tag: Str, fields: Str = "", timeout_ms: Int = 60_000) -> Text {
  message("call", "'id':'{tag}','function':'add','timeout_ms':{timeout_ms}{fields}")
}

pub fn safe_call(tag: Str, max_retries: Int) -> Text {
  call(tag, ",'safe':true,'max_retries':{max_retries}")
}

pub fn cancel_call(tag: Str) -> Text { message("cancel", "'id':'{tag}'") }

pub fn cancel_of(job: Int) -> Text { message("cancel", "'job':{job}") }

pub fn retrying(tag: Str) -> Text { message("retrying", "'id':'{tag}'") }

pub fn answer(tag: Str, status: Str, attempts: Int, fields: Str = "") -> Text {
  message("answer", "'id':'{tag}','status':'{status}','attempts':{attempts}{fields}")
}

pub fn abandoned(tag: Str, status: Str, attempts: Int) -> Text {
  answer(tag, status, attempts, ",'reason':'the connection is ending'")
}

pub fn out_of_retries(tag: Str, attempts: Int) -> Text {
  answer(tag, "uncertain", attempts, ",'reason':'its worker was lost, and it had no retries left'")
}

pub fn goodbye(reason: Str) -> List<Text> { [message("error", "'reason':'{reason}'"), "closed"] }

// Expects a worker to have been sent just one job, and returns its number.
pub fn receive_job(worker: Str) -> Int { only_job(receive(worker)) }

pub fn only_job(lines: [Text]) -> Int {
  [line] = lines else panic("expected one job, but got {lines}")
  expect json.parse(line).at("type").text() == "run"
  json.parse(line).at("job").int()
}

pub fn job_numbers(lines: [Text]) -> List<Int> { lines.map(line => only_job([line])) }

// Whether the lines are just one job, with this text as its `args`.
pub fn is_job_with_args(args: Str, lines: [Text]) -> Bool {
  lines is [line] and json.parse(line).at("args").as_text() == args
}

// Expects the lines to be just this call's answer for a spoiled report, and returns its reason.
pub fn spoiled_reason(tag: Str, lines: [Text]) -> Text {
  reason = json.parse(lines.first() else panic("no answer")).at("reason").text()
  expect lines
    == [answer(tag, "uncertain", 1).trim_suffix("}") + `,"reason":` + json.quote(reason) + "}"]
  reason
}

pub fn register(worker: Str, fields: Str = "'functions':['add'],'slots':1") {
  expect send(worker, message("register", fields)) == [`{"type":"registered"}`]
}

// Registers a worker with one slot, and returns the job that it's sent at once.
pub fn register_for_job(worker: Str, attempt: Int, fields: Str = "") -> Int {
  lines = send(worker, message("register", "'functions':['add'],'slots':1{fields}"))
  job = only_job(lines[1..])
  expect json.parse(lines[1]).at("attempt").int() == attempt
  job
}

pub fn retire(worker: Str) -> List<Text> { send(worker, `{"type":"retire"}`) }

pub fn retire_within(worker: Str, grace_ms: Int) -> List<Text> {
  send(worker, message("retire", "'grace_ms':{grace_ms}"))
}

// Either the worker has a third slot, or a third call waits, whose id and `args` are both "c".
pub type BesideTwoJobs = spare_slot | waiting_call

// Has worker "w" hold two calls from "client": a, which is safe, and b, which isn't. Returns their
// jobs.
pub fn hold_two_jobs(beside: BesideTwoJobs, timeout_of_a: Int = 60_000) -> (Int, Int) {
  register("w", "'functions':['add'],'slots':{if beside is :spare_slot { 3 } else { 2 }}")
  var calls: List<Text> = [call("a", ",'safe':true", timeout_of_a), call("b")]
  if beside is :waiting_call { calls.push(call("c", ",'args':'c'")) }
  expect write_bytes("client", calls.join("\n") + "\n", 10ms).bytes().is_empty()
  [a, b] = job_numbers(receive("w")) else panic("expected two jobs")
  (a, b)
}
