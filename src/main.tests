// These tests run the real main on a simulated network and clock.
import json
import tasks
import server/scenarios { checkpoint, close, send_sigterm, wait, write_bytes }

fn with_broker(scenario: fn()) {
  scenarios.run(main, settings: ["--listen", "127.0.0.1:8090"], scenario)
}

// Returns the lines that arrive on the named connection, and then "closed" if it has ended. This
// takes about 100 ms.
fn exchange(connection: Str, bytes: [u8]) -> List<Text> {
  reply = write_bytes(connection, bytes, 100ms)
  var lines: List<Text> = reply.bytes().utf8_lossy().lines().map(line => Text(line))
  if reply.is_closed() { lines.push("closed") }
  lines
}

fn send(connection: Str, line: Str) -> List<Text> { exchange(connection, "{line}\n") }

fn receive(connection: Str) -> List<Text> { exchange(connection, "") }

const ping: Text = `{"type":"ping"}`
const pong: Text = `{"type":"pong"}`
const retiring: Text = `{"type":"retiring"}`
const retired: Text = `{"type":"retired"}`

// A simulated socket holds 64 KB, so the rest of a line with this in it waits until it's read.
const more_than_a_socket_holds: Text = "x".repeat(200_000)

// Writes a message with single quotes, which are easier to read in a test.
fn message(type_name: Str, fields: Str) -> Text {
  "\{'type':'{type_name}',{fields}}".replace("'", `"`)
}

fn call(tag: Str, fields: Str = "", timeout_ms: Int = 60_000) -> Text {
  message("call", "'id':'{tag}','function':'add','timeout_ms':{timeout_ms}{fields}")
}

fn safe_call(tag: Str, max_retries: Int) -> Text {
  call(tag, ",'safe':true,'max_retries':{max_retries}")
}

fn cancel_call(tag: Str) -> Text { message("cancel", "'id':'{tag}'") }

fn cancel_of(job: Int) -> Text { message("cancel", "'job':{job}") }

fn retrying(tag: Str) -> Text { message("retrying", "'id':'{tag}'") }

fn answer(tag: Str, status: Str, attempts: Int, fields: Str = "") -> Text {
  message("answer", "'id':'{tag}','status':'{status}','attempts':{attempts}{fields}")
}

fn abandoned(tag: Str, status: Str, attempts: Int) -> Text {
  answer(tag, status, attempts, ",'reason':'the connection is ending'")
}

fn out_of_retries(tag: Str, attempts: Int) -> Text {
  answer(tag, "uncertain", attempts, ",'reason':'its worker was lost, and it had no retries left'")
}

fn goodbye(reason: Str) -> List<Text> { [message("error", "'reason':'{reason}'"), "closed"] }

// Expects a worker to have been sent just one job, and returns its number.
fn receive_job(worker: Str) -> Int { only_job(receive(worker)) }

fn only_job(lines: [Text]) -> Int {
  [line] = lines else panic("expected one job, but got {lines}")
  expect json.parse(line).at("type").text() == "run"
  json.parse(line).at("job").int()
}

fn job_numbers(lines: [Text]) -> List<Int> { lines.map(line => only_job([line])) }

// Whether the lines are just one job, with this text as its `args`.
fn is_job_with_args(args: Str, lines: [Text]) -> Bool {
  lines is [line] and json.parse(line).at("args").as_text() == args
}

// Expects the lines to be just this call's answer for a spoiled report, and returns its reason.
fn spoiled_reason(tag: Str, lines: [Text]) -> Text {
  reason = json.parse(lines.first() else panic("no answer")).at("reason").text()
  expect lines
    == [answer(tag, "uncertain", 1).trim_suffix("}") + `,"reason":` + json.quote(reason) + "}"]
  reason
}

fn register(worker: Str, fields: Str = "'functions':['add'],'slots':1") {
  expect send(worker, message("register", fields)) == [`{"type":"registered"}`]
}

// Registers a worker with one slot, and returns the job that it's sent at once.
fn register_for_job(worker: Str, attempt: Int, fields: Str = "") -> Int {
  lines = send(worker, message("register", "'functions':['add'],'slots':1{fields}"))
  job = only_job(lines[1..])
  expect json.parse(lines[1]).at("attempt").int() == attempt
  job
}

fn retire(worker: Str) -> List<Text> { send(worker, `{"type":"retire"}`) }

fn retire_within(worker: Str, grace_ms: Int) -> List<Text> {
  send(worker, message("retire", "'grace_ms':{grace_ms}"))
}

// Either the worker has a third slot, or a third call waits, whose id and `args` are both "c".
type BesideTwoJobs = spare_slot | waiting_call

// Has worker "w" hold two calls from "client": a, which is safe, and b, which isn't. Returns their
// jobs.
fn hold_two_jobs(beside: BesideTwoJobs, timeout_of_a: Int = 60_000) -> (Int, Int) {
  register("w", "'functions':['add'],'slots':{if beside is :spare_slot { 3 } else { 2 }}")
  var calls: List<Text> = [call("a", ",'safe':true", timeout_of_a), call("b")]
  if beside is :waiting_call { calls.push(call("c", ",'args':'c'")) }
  expect write_bytes("client", calls.join("\n") + "\n", 10ms).bytes().is_empty()
  [a, b] = job_numbers(receive("w")) else panic("expected two jobs")
  (a, b)
}

test "a worker that pings stays, and a silent one is dropped" with scenarios {
  with_broker(() => {
    register("w", `"functions":["add"],"slots":1,"max_silence_ms":2000`)
    for _ in 0..3 {
      wait(1500ms)
      expect send("w", ping) == [pong]
    }

    wait(2s)
    expect receive("w") == goodbye("the connection was silent for too long")
  })
}

test "a worker registers once" with scenarios {
  with_broker(() => {
    register("w")
    expect send("w", `{"type":"register","functions":["add"],"slots":9}`)
      == goodbye("this worker has already registered")
  })
}

test "a bad first line closes the connection" with scenarios {
  with_broker(() => {
    for line in [
      "",
      "hello",
      `{"type":"register","functions":[],"slots":1}`,
      `{"type":"register","functions":["add"],"slots":0}`,
      `{"type":"register","functions":["add"],"slots":1,"lables":{}}`,
    ] {
      [error, "closed"] = send("w", line) else panic("{line} was accepted")
      expect error.starts_with(`{"type":"error","reason":`)
    }
  })
}

test "a line that's too long closes the connection" with scenarios {
  with_broker(() => {
    expect send("w", " ".repeat((1 << 20) + 1)) == goodbye("a line is longer than 1048576 bytes")
  })
}

test "a call goes to a worker, and its result or failure comes back" with scenarios {
  with_broker(() => {
    register("w")

    // Spaces aren't passed on, which matters because some readers would end a line at a \r.
    expect send("client", call("a", ",'args':[1,\r 2.50]")) == []
    expect receive("w")
      == [message("run", "'job':3,'function':'add','args':[1,2.50],'timeout_ms':60000,'attempt':1")]
    expect send("w", message("done", "'job':3,'value':3.50")) == []
    expect receive("client") == [answer("a", "done", 1, ",'value':3.50")]

    expect send("client", call("a")) == []
    expect send("w", message("failed", "'job':{receive_job("w")},'value':null")) == []
    expect receive("client") == [answer("a", "failed", 1, ",'value':null")]
  })
}

test "a call waits for a worker that meets its conditions" with scenarios {
  with_broker(() => {
    register("us", "'functions':['add'],'labels':\{'region':'us'},'slots':1")
    _ = send(
      "client",
      call("a", ",'conditions':[\{'test':'one_of','label':'region','values':['eu']}]"),
    )
    expect receive("us") == []

    lines =
      send("eu", message("register", "'functions':['add'],'labels':\{'region':'eu'},'slots':1"))
    _ = only_job(lines[1..])
  })
}

test "clients that call at once share a slot, and each gets its own answer" with scenarios {
  with_broker(() => {
    register("w")
    _ = simulate(
      only: [],
      () => tasks.map_index(3, i => send("client {i}", call("a", ",'args':{i}"))),
    )
    var lines = receive("w")
    for _ in 0..3 {
      job = only_job(lines)
      lines =
        send("w", message("done", "'job':{job},'value':{json.parse(lines[0]).at("args").int()}"))
    }

    for i in 0..3 {
      expect receive("client {i}") == [answer("a", "done", 1, ",'value':{i}")]
    }
  })
}

test "a call is uncertain if its worker vanishes, and no other worker gets it" with scenarios {
  with_broker(() => {
    register("lost")
    _ = send("client", call("a"))
    _ = receive_job("lost")
    register("spare")
    close("lost")
    expect receive("client") == [answer("a", "uncertain", 1)]
    expect receive("spare") == []
  })
}

test "using an open call's id closes the connection, with one answer for that id" with scenarios {
  with_broker(() => {
    for second in [call("a"), call("a", timeout_ms: -1)] {
      expect send("client", call("a")) == []
      expect send("client", second)
        == [abandoned("a", "rejected", 0)] + goodbye("a call with that id is still open")
    }
  })
}

test "each call expires at its own deadline, however near or far that is" with scenarios {
  with_broker(() => {
    expect send("client", call("never", timeout_ms: Int.max_value())) == []
    expect send("client", call("later", timeout_ms: 120_000)) == []
    expect send("client", call("soon", timeout_ms: 1000)) == []
    expect send("client", call("now", timeout_ms: 0)) == [answer("now", "expired", 0)]
    wait(500ms)
    expect receive("client") == []
    wait(300ms)
    expect receive("client") == [answer("soon", "expired", 0)]
    wait(2m)
    expect receive("client") == [answer("later", "expired", 0)]
  })
}

test "a job that expires is told to stop, and holds its slot until it does" with scenarios {
  with_broker(() => {
    register("w")
    _ = send("client", call("slow", timeout_ms: 1000))
    _ = send("client", call("next"))
    job = receive_job("w")
    wait(1s)
    expect receive("client") == [answer("slow", "expired", 1)]
    expect receive("w") == [cancel_of(job)]

    expect only_job(send("w", message("done", "'job':{job}"))) != job
    expect receive("client") == []
  })
}

test "progress arrives in order, and only from the job's worker while it runs" with scenarios {
  with_broker(() => {
    register("w")
    _ = send("client", call("a"))
    job = receive_job("w")
    register("stranger")
    expect send("stranger", message("progress", "'job':{job},'value':0")) == []
    for n in 1..=2 {
      _ = send("w", message("progress", "'job':{job},'value':{n}"))
    }

    _ = send("w", message("done", "'job':{job}"))
    expect send("w", message("progress", "'job':{job},'value':3")) == []
    expect receive("client") == [
      message("progress", "'id':'a','value':1"),
      message("progress", "'id':'a','value':2"),
      answer("a", "done", 1),
    ]
  })
}

test "a waiting call is canceled at once, and only by its own client" with scenarios {
  with_broker(() => {
    _ = send("client", call("a"))
    expect send("stranger", cancel_call("a")) == []
    expect receive("client") == []
    expect send("client", cancel_call("a")) == [answer("a", "canceled", 0)]
    expect send("client", cancel_call("a")) == []
    register("w")
  })
}

test "a running call's worker hears of a cancel once, and decides the answer" with scenarios {
  with_broker(() => {
    register("w")
    for status in ["canceled", "done"] {
      _ = send("client", call("a"))
      job = receive_job("w")
      for _ in 0..2 { expect send("client", cancel_call("a")) == [] }
      expect receive("w") == [cancel_of(job)]
      _ = send("w", message(status, "'job':{job}"))
      expect receive("client") == [answer("a", status, 1)]
    }
  })
}

test "a client that leaves has its jobs canceled" with scenarios {
  with_broker(() => {
    register("w")
    _ = send("client", call("a"))
    job = receive_job("w")
    close("client")
    expect receive("w") == [cancel_of(job)]
  })
}

test "a safe call moves on from a worker that vanishes or falls silent" with scenarios {
  with_broker(() => {
    register("lost")
    _ = send("client", call("a", ",'safe':true"))
    job = receive_job("lost")
    register("silent", "'functions':['add'],'slots':1,'max_silence_ms':2000")
    close("lost")
    expect receive("client") == [retrying("a")]
    expect receive_job("silent") == job

    register("good")
    wait(2s)
    expect receive("client") == [retrying("a")]
    expect json.parse(receive("good")[0]).at("attempt").int() == 3
    _ = send("good", message("done", "'job':{job}"))
    expect receive("client") == [answer("a", "done", 3)]
  })
}

test "a retried job keeps its arguments, and has only the time that's left" with scenarios {
  with_broker(() => {
    register("lost")
    _ = send("client", call("a", ",'safe':true,'args':[7]", timeout_ms: 10_000))
    job = receive_job("lost")
    register("spare")
    wait(3s)
    close("lost")
    [line] = receive("spare") else panic("expected one job")
    left = json.parse(line).at("timeout_ms").int()
    expect 6500 <= left <= 7000
    expect line
      == message("run", "'job':{job},'function':'add','args':[7],'timeout_ms':{left},'attempt':2")

    wait(Duration.from_ms(left - 400))
    expect receive("client") == [retrying("a")]
    wait(400ms)
    expect receive("client") == [answer("a", "expired", 2)]
  })
}

test "a call that was canceled isn't retried, and is uncertain unless it's safe" with scenarios {
  with_broker(() => {
    register("lost", "'functions':['add'],'slots':2")
    _ = send("client", call("safe", ",'safe':true"))
    _ = send("client", call("unsafe"))
    for tag in ["safe", "unsafe"] { _ = send("client", cancel_call(tag)) }
    register("spare")
    close("lost")
    expect receive("client") == [answer("safe", "canceled", 1), answer("unsafe", "uncertain", 1)]
    expect receive("spare") == []
  })
}

test "a canceled unsafe call is uncertain if its worker leaves without ending it" with scenarios {
  with_broker(() => {
    register("w")
    _ = send("client", call("a"))
    job = receive_job("w")
    expect send("client", cancel_call("a")) == []
    expect receive("w") == [cancel_of(job)]
    close("w")
    expect receive("client") == [answer("a", "uncertain", 1)]
  })
}

test "a client that reads everything gets each answer, and stays connected" with scenarios {
  with_broker(() => {
    register("w", "'functions':['add'],'slots':2")
    for tag in ["a", "b"] { expect send("client", call(tag)) == [] }
    [a, b] = job_numbers(receive("w")) else panic("expected two jobs")
    expect send("w", message("done", "'job':{a},'value':1")) == []
    expect receive("client") == [answer("a", "done", 1, ",'value':1")]
    expect send("w", message("failed", "'job':{b},'value':2")) == []
    expect receive("client") == [answer("b", "failed", 1, ",'value':2")]
    expect send("client", ping) == [pong]
  })
}

test "a worker's last answer counts, though its connection ends straight after" with scenarios {
  with_broker(() => {
    register("w")
    _ = send("client", call("a"))
    _ = send("w", message("done", "'job':{receive_job("w")}") + "\ngoodbye")
    expect receive("client") == [answer("a", "done", 1)]
  })
}

test "a malformed call is rejected, and its client's other calls carry on" with scenarios {
  with_broker(() => {
    _ = send("client", call("good"))
    for (line, reason) in [
      (call("bad", timeout_ms: -1), "timeout_ms"),
      (call("bad", ",'conditons':[]"), "conditons"),
      (call("bad", ",'safe':'yes'"), "safe"),
      (message("call", "'id':'bad','function':'add'"), "timeout_ms"),
    ] {
      [reply] = send("client", line) else panic("{line} didn't get one reply")
      expect reply.starts_with(answer("bad", "rejected", 0).trim_suffix("}"))
      expect json.parse(reply).at("reason").text().contains(reason)
    }

    expect send("client", cancel_call("good")) == [answer("good", "canceled", 0)]
  })
}

test "a client that doesn't read holds up nobody else" with scenarios {
  with_broker(() => {
    register("w")
    _ = send("slow", call("a"))
    _ = send("w", message("done", "'job':{receive_job("w")},'value':'{more_than_a_socket_holds}'"))
    _ = send("quick", call("b"))
    _ = send("w", message("done", "'job':{receive_job("w")}"))
    expect receive("quick") == [answer("b", "done", 1)]
    expect receive("slow") == [answer("a", "done", 1, ",'value':'{more_than_a_socket_holds}'")]
  })
}

test "a shutdown answers every open call, and says which may have run" with scenarios {
  with_broker(() => {
    register("w")
    _ = send("client", call("running"))
    _ = send("client", call("waiting"))
    since = checkpoint()
    simulate(only: [], send_sigterm)
    expect since.exit_codes() == [0]
    expect checkpoint().at - since.at < 3000

    // The first answer has no reason if the worker's connection was the first to end.
    lines = receive("client")
    expect [answer("running", "uncertain", 1), abandoned("running", "uncertain", 1)].has(lines[0])
    expect lines[1..]
      == [abandoned("waiting", "rejected", 0)] + goodbye("the broker is shutting down")
  })
}

test "a shutdown waits for a client to read answers that don't fit in its socket" with scenarios {
  with_broker(() => {
    register("w")
    tags = List.filled_by(500, n => "{n}".pad_start(200))
    _ = send("client", (["big"] + tags).map(tag => call(tag)).join("\n"))

    // The shutdown comes either partway through a write, or with nothing to write yet.
    is_writing = each(true, false)
    if is_writing {
      _ = send(
        "w",
        message("done", "'job':{receive_job("w")},'value':'{more_than_a_socket_holds}'"),
      )
    }

    (_, lines) = tasks.all(send_sigterm, () => {
      _ = tasks.sleep(500ms)
      receive("client")
    })

    expect lines[..501].map(line => json.parse(line).at("id").text()) == ["big"] + tags
    expect lines[501..] == goodbye("the broker is shutting down")
  })
}

test "a client gets its answers, whichever way the broker ends its connection" with scenarios {
  with_broker(() => {
    register("w", "'functions':['add'],'slots':1,'max_silence_ms':600000")
    _ = send("client", call("running", timeout_ms: 600_000))
    _ = send("client", call("waiting", timeout_ms: 600_000))
    job = receive_job("w")

    (lines, reason) = match each(Misstep.all) {
      :long_line =>
        (send("client", " ".repeat((1 << 20) + 1)), "a line is longer than 1048576 bytes")
      :bad_line => (send("client", `{"type":"cancel"}`), `\"id\": is needed`)
      :stall => {
        expect exchange("client", `{"type":`) == []
        wait(59s)
        expect receive("client") == []
        wait(1s)
        (receive("client"), "the connection was silent for too long")
      }
    }

    expect lines
      == [abandoned("running", "uncertain", 1), abandoned("waiting", "rejected", 0)]
        + goodbye(reason)
    expect receive("w") == [cancel_of(job)]
  })
}

type Misstep = long_line | bad_line | stall

test "a call that's waiting to be retried is uncertain when its connection ends" with scenarios {
  with_broker(() => {
    register("lost")
    _ = send("client", call("a", ",'safe':true"))
    _ = receive_job("lost")
    close("lost")
    expect receive("client") == [retrying("a")]
    expect send("client", call("a"))
      == [abandoned("a", "uncertain", 1)] + goodbye("a call with that id is still open")
  })
}

test "a worker that stalls partway through a line is lost after its own silence" with scenarios {
  with_broker(() => {
    max_silence = each(2s, 90s)
    register("w", "'functions':['add'],'slots':1,'max_silence_ms':{max_silence.ms()}")
    _ = send("client", call("a", timeout_ms: 600_000))
    expect exchange("w", `{"type":"done","job":` + "{receive_job("w")}") == []
    wait(max_silence - 500ms)
    expect receive("client") == []
    wait(500ms)
    expect receive("client") == [answer("a", "uncertain", 1)]
    expect receive("w") == goodbye("the connection was silent for too long")
  })
}

test "a worker that stops reading is lost after its own silence" with scenarios {
  with_broker(() => {
    max_silence = each(2s, 90s)
    register("w", "'functions':['add'],'slots':2,'max_silence_ms':{max_silence.ms()}")

    // The first job doesn't fit in the socket, so the second never leaves the broker.
    _ = send("client", call("big", ",'args':'{more_than_a_socket_holds}'", timeout_ms: 600_000))
    _ = send("client", call("behind", timeout_ms: 600_000))
    register("spare", "'functions':['add'],'slots':1,'max_silence_ms':600000")
    wait(max_silence - 800ms)
    expect receive("client") == []
    wait(1s)
    expect receive("client") == [answer("big", "uncertain", 1)]
    _ = send("spare", message("done", "'job':{receive_job("spare")}"))
    expect receive("client") == [answer("behind", "done", 1)]
  })
}

test "a silent worker is lost after 30 s by default, however many jobs it's sent" with scenarios {
  with_broker(() => {
    register("w", "'functions':['add'],'slots':9")
    for tag in ["a", "b", "c"] {
      expect send("client", call(tag)) == []
      wait(9700ms)
    }

    expect receive("client") == []
    wait(1s)
    expect receive("client") == ["a", "b", "c"].map(tag => answer(tag, "uncertain", 1))
  })
}

type Happening = pings | sends_a_blank | reads | gets_small_call | gets_large_call | nothing
type Tenths = Int where 0 <= it <= 9

// This worker reads whenever it writes, so the limit on not reading never comes first.
test "a worker is lost just when its silence ends, whatever came before and whatever it's sent" (
  history: [(Happening, Tenths); 6],
) with scenarios {
  with_broker(() => {
    var heard_at = checkpoint().at
    register("w", "'functions':['add'],'slots':9,'max_silence_ms':10000")
    _ = send("witness", call("a"))
    for n, (happening, tenths) in history {
      wait(100ms * tenths)
      if happening is :pings | :sends_a_blank { heard_at = checkpoint().at }
      _ = match happening {
        :pings => send("w", ping)
        :sends_a_blank => exchange("w", " ")
        :reads => receive("w")
        :gets_small_call => send("client", call("{n}"))
        :gets_large_call => send("client", call("{n}", ",'args':'{more_than_a_socket_holds}'"))
        :nothing => []
      }
    }

    wait(Duration.from_ms(heard_at + 9800 - checkpoint().at))
    expect receive("witness") == []
    wait(100ms)
    expect receive("witness") == [answer("a", "uncertain", 1)]
  })
}

test "a client may be silent between lines, but has 60 s to begin its first" with scenarios {
  with_broker(() => {
    expect receive("mute") == []
    expect send("client", ping) == [pong]
    wait(59s)
    expect receive("mute") == []
    wait(1s)
    expect receive("mute") == goodbye("the connection was silent for too long")
    wait(1h)
    expect send("client", ping) == [pong]
  })
}

test "a client that reads nothing for 60 s is dropped, and its jobs are canceled" with scenarios {
  with_broker(() => {
    register("w", "'functions':['add'],'slots':1,'max_silence_ms':600000")
    _ = send("client", call("a", timeout_ms: 600_000))
    job = receive_job("w")
    _ = send("w", message("progress", "'job':{job},'value':'{more_than_a_socket_holds}'"))
    wait(59s)
    expect receive("w") == []
    wait(2s)
    expect receive("w") == [cancel_of(job)]
  })
}

type Errand = malformed_call | canceled_call | ping

test "a burst of lines gets the replies that its lines get one at a time" (errands: [Errand; 6])
    with scenarios {
  lines = errands.map(errand => match errand {
    :malformed_call => call("a", timeout_ms: -1)
    :canceled_call => call("b") + "\n" + cancel_call("b")
    :ping => ping
  })

  with_broker(() => {
    one_at_a_time = lines.flat_map(line => send("patient", line))
    expect one_at_a_time.size == lines.size
    expect send("hasty", lines.join("\n")) == one_at_a_time
  })
}

test "a call whose id isn't valid text isn't answered under another id" with scenarios {
  with_broker(() => {
    expect send("client", call(`a\ud83d`)) == goodbye(`\"id\": has half of a surrogate pair`)
  })
}

test "a worker may begin with a byte-order mark, as a client may" with scenarios {
  with_broker(() => {
    expect send("client", "\u{feff}" + ping) == [pong]
    expect send("w", "\u{feff}" + message("register", "'functions':['add'],'slots':1"))
      == [`{"type":"registered"}`]
  })
}

test "a spoiled ending costs only its own job" with scenarios {
  with_broker(() => {
    (a, b) = hold_two_jobs(:waiting_call)
    (line, fault) = match each(0..4) {
      0 => (concat([`{"type": "done", "job": `, "{a}", `, "value": NaN}`]), "JSON")
      1 => (concat([`{"job":`, "{a}", `,"type":"failed","value":{"x":1,"x":2}}`]), "duplicate")
      2 => (concat([message("done", "'job':{a},'vlaue':1")]), "vlaue")
      else => (concat([`{"type":"done","job":`, "{a}", `,"value":"`, [0xff], `"}`]), "UTF-8")
    }

    expect is_job_with_args("c", exchange("w", concat([line, "\n"])))
    expect spoiled_reason("a", receive("client")).contains(fault)
    expect send("w", message("done", "'job':{b},'value':5")) == []
    expect receive("client") == [answer("b", "done", 1, ",'value':5")]
  })
}

type AfterLongLine = newline | leaves | stalls

test "a report that's too long only takes effect at its newline" with scenarios {
  with_broker(() => {
    (a, b) = hold_two_jobs(:waiting_call)
    start = message("done", "'job':{a},'value':").trim_suffix("}")
    expect exchange("w", start + " ".repeat(3 << 20) + message("done", "'job':{b}")) == []
    expect receive("client") == []
    match each(AfterLongLine.all) {
      :newline => {
        expect is_job_with_args("c", send("w", ""))
        expect spoiled_reason("a", receive("client")).contains("1048576 bytes")
      }
      :leaves => {
        close("w")
        expect receive("client") == [retrying("a"), answer("b", "uncertain", 1)]
      }
      :stalls => {
        wait(29s)
        expect receive("client") == []
        wait(1s)
        expect receive("client") == [retrying("a"), answer("b", "uncertain", 1)]
      }
    }
  })
}

test "spoiled progress is dropped, as is a spoiled report on a job that isn't held" with scenarios {
  with_broker(() => {
    (a, b) = hold_two_jobs(:waiting_call)
    expect send("w", message("progress", "'job':{a},'value':Infinity")) == []
    for job in [b + 1, 999] {
      expect send("w", message("done", "'job':{job},'value':NaN")) == []
    }

    register("stranger", "'functions':['sub'],'slots':1")
    expect send("stranger", message("done", "'job':{a},'value':NaN")) == []
    expect receive("client") == []
    expect send("w", ping) == [pong]

    expect is_job_with_args("c", send("w", message("done", "'job':{a},'value':1")))
    expect receive("client") == [answer("a", "done", 1, ",'value':1")]
  })
}

test "a spoiled ending frees the slot of a call that has expired" with scenarios {
  with_broker(() => {
    (a, _) = hold_two_jobs(:waiting_call, timeout_of_a: 200)
    wait(200ms)
    expect receive("client") == [answer("a", "expired", 1)]
    expect receive("w") == [cancel_of(a)]
    expect is_job_with_args("c", send("w", message("done", "'job':{a},'value':NaN")))
    expect receive("client") == []
  })
}

test "a bad report that doesn't begin with its type and job ends the connection" with scenarios {
  with_broker(() => {
    (a, _) = hold_two_jobs(:waiting_call)
    value = each("NaN", "1")
    lines = send("w", "\{'value':{value},'type':'done','job':{a}}".replace("'", `"`))
    if value == "1" {
      expect receive("client") == [answer("a", "done", 1, ",'value':1")]
    } else {
      expect lines is [error, "closed"] and error.starts_with(`{"type":"error"`)
      expect receive("client") == [retrying("a"), answer("b", "uncertain", 1)]
    }
  })
}

table Kind | spelling: Str {
  progress | `"progress"`
  done     | `"done"`
  failed   | `"f\u0061iled"`
  canceled | `"canceled"`
}

data Opening { kind: Kind, is_job_first: Bool, has_spaces: Bool, has_mark: Bool }

fn Opening.text(self, job: Int) -> Text {
  members: List<Text> = [`"type" : ` + @kind.spelling, `"job" : ` + "{job}"]
  text = " \{ {(if @is_job_first { members.reversed() } else { members }).join(" , ")} , "
  mark = if @has_mark { "\u{feff}" } else { "" }
  mark + text.replace(" ", if @has_spaces { " \t\r" } else { "" })
}

type Flaw = not_json | unknown_name | other_job | other_type | second_message | too_deep | too_long

// No report is good once it has this, whatever comes next.
fn Flaw.text(self, other_job: Int) -> Text {
  match self {
    :not_json => `"value":-Infinity`
    :unknown_name => `"result":`
    :other_job => `"job":` + "{other_job}}"
    :other_type => `"type":"ping"}`
    :second_message => `"value":1}` + "\r" + message("done", "'job':{other_job}")
    :too_deep => `"value":` + "[".repeat(100_000) + "]".repeat(100_000) + "}"
    :too_long => `"value":"` + "x".repeat(1 << 20) + `"}`
  }
}

test "however a report is spoiled, its worker and the other calls carry on" (
  opening: Opening,
  flaw: Flaw,
  rest: List<u8>,
) with scenarios {
  with_broker(() => {
    (a, b) = hold_two_jobs(:waiting_call)
    line = concat([opening.text(a), flaw.text(b), rest.filter(byte => byte != '\n'), "\n"])
    if opening.kind is :progress {
      expect exchange("w", line) == []
    } else {
      expect is_job_with_args("c", exchange("w", line))
      expect not spoiled_reason("a", receive("client")).is_empty()
    }

    _ = send("w", message("done", "'job':{b},'value':5"))
    expect receive("client") == [answer("b", "done", 1, ",'value':5")]
  })
}

test "no part of a long report is taken for a message, and the next line is" with scenarios {
  with_broker(() => {
    (a, b) = hold_two_jobs(:waiting_call)
    start = message("progress", "'job':{a}")
    inner = each(Text(""), message("done", "'job':{b}"))
    line = start.pad_end(each(1 << 20, (2 << 20) - 3) + each(1..=5)) + inner + each("\n", "\r\n")
    expect is_job_with_args("c", send("w", line + message("failed", "'job':{b}")))
    expect receive("client") == [answer("b", "failed", 1)]
  })
}

test "a report may have exactly 1 MiB" with scenarios {
  with_broker(() => {
    (a, _) = hold_two_jobs(:waiting_call)
    _ = exchange("w", message("done", "'job':{a}").pad_end(1 << 20) + each("\n", "\r\n"))
    expect receive("client") == [answer("a", "done", 1)]
  })
}

test "a job number that the size limit cuts short isn't taken for another job's" with scenarios {
  with_broker(() => {
    (a, _) = hold_two_jobs(:waiting_call)
    line = (`{"type":"done","job":` + "{a}").pad_start(1 << 20) + "0}"
    expect send("w", line) == goodbye("a line is longer than 1048576 bytes")
    expect receive("client") == [retrying("a"), answer("b", "uncertain", 1)]
  })
}

test "a worker is still sent its messages partway through a long report" with scenarios {
  with_broker(() => {
    (a, b) = hold_two_jobs(:waiting_call)
    expect exchange("w", message("done", "'job':{a}").pad_end(3 << 20)) == []
    _ = send("client", cancel_call("b"))
    expect receive("w") == [cancel_of(b)]
  })
}

test "a retiring worker gets no new call, and is retired when its jobs have ended" with scenarios {
  with_broker(() => {
    (a, b) = hold_two_jobs(:spare_slot)
    expect retire("w") == [retiring]
    expect send("client", call("c")) == []
    expect send("w", message("progress", "'job':{a}")) == []
    expect receive("client") == [message("progress", "'id':'a'")]
    expect send("w", message("done", "'job':{a},'value':1")) == []
    expect send("w", message("failed", "'job':{b},'value':2")) == [retired]
    expect receive("client")
      == [answer("a", "done", 1, ",'value':1"), answer("b", "failed", 1, ",'value':2")]
    expect send("w", ping) == [pong]
    expect retire("w") == []

    expect send("v", message("done", "'job':{register_for_job("v", attempt: 1)}")) == []
    expect receive("client") == [answer("c", "done", 1)]
    expect retire("v") == [retiring, retired]
  })
}

test "a retiring worker that vanishes or falls silent is lost like any other" with scenarios {
  with_broker(() => {
    _ = hold_two_jobs(:spare_slot)
    expect retire("w") == [retiring]
    if each(true, false) { close("w") } else { wait(30s) }
    expect receive("client") == [retrying("a"), answer("b", "uncertain", 1)]
  })
}

test "a retiring worker holds the job of a client that has left, until it ends it" with scenarios {
  with_broker(() => {
    (a, b) = hold_two_jobs(:spare_slot)
    expect retire("w") == [retiring]
    close("client")
    expect receive("w") == [cancel_of(a), cancel_of(b)]
    expect send("w", message("canceled", "'job':{a}")) == []
    expect send("w", message("done", "'job':{b},'value':NaN")) == [retired]
  })
}

test "a client can't retire" with scenarios {
  with_broker(() => {
    expect retire("new") is [error, "closed"] and error.starts_with(`{"type":"error"`)
    expect send("client", call("a")) == []
    [last_answer, _, "closed"] = retire("client") else panic("it was accepted")
    expect last_answer == abandoned("a", "rejected", 0)
  })
}

test "a call that hadn't left the broker moves on when its worker retires" with scenarios {
  with_broker(() => {
    register("w", "'functions':['add'],'slots':3")

    // The first job doesn't fit in the socket, so the next two never leave the broker.
    _ = send("client", call("big", ",'args':'{more_than_a_socket_holds}'"))
    for line in [call("unsafe"), call("safe", ",'safe':true"), call("newer")] {
      _ = send("client", line)
    }

    lines = retire("w")
    expect lines[1..] == [retiring]
    expect send("w", message("done", "'job':{only_job(lines[..1])}")) == [retired]

    var job = register_for_job("v", attempt: 1)
    for _ in 0..2 { job = only_job(send("v", message("done", "'job':{job}"))) }
    expect receive("client") == ["big", "unsafe", "safe"].map(tag => answer(tag, "done", 1))
  })
}

test "the end of a grace cancels each job, and ends no call" with scenarios {
  with_broker(() => {
    (a, b) = hold_two_jobs(:spare_slot)
    expect retire_within("w", 2000) == [retiring]
    expect retire("w") == []
    wait(1600ms)
    expect receive("w") == []
    wait(200ms)
    expect receive("w") == [cancel_of(a), cancel_of(b)]
    expect receive("client") == []

    // The cancels weren't the client's, so its safe call is still wanted.
    close("w")
    expect receive("client") == [retrying("a"), answer("b", "uncertain", 1)]
  })
}

test "a grace that isn't given, or is as long as can be, never ends" with scenarios {
  with_broker(() => {
    register("w", "'functions':['add'],'slots':1,'max_silence_ms':{Int.max_value()}")
    _ = send("client", call("a", timeout_ms: Int.max_value()))
    job = receive_job("w")
    lines = if each(true, false) { retire("w") } else { retire_within("w", Int.max_value()) }
    expect lines == [retiring]
    wait(24h)
    expect receive("w") == []
    expect retire_within("w", 0) == [cancel_of(job)]
  })
}

test "a grace can only be shortened, and no job is canceled twice" with scenarios {
  with_broker(() => {
    (a, b) = hold_two_jobs(:spare_slot)
    expect send("client", cancel_call("b")) == []
    expect receive("w") == [cancel_of(b)]
    expect retire_within("w", 60_000) == [retiring]
    expect retire_within("w", 0) == [cancel_of(a)]
    expect retire_within("w", 60_000) == []
    expect send("client", cancel_call("a")) == []
    expect receive("w") == []

    expect send("w", message("canceled", "'job':{a}")) == []
    expect send("w", message("canceled", "'job':{b}")) == [retired]
    expect receive("client") == [answer("a", "canceled", 1), answer("b", "canceled", 1)]
  })
}

test "after its grace a worker still decides, and still holds a job that expires" with scenarios {
  with_broker(() => {
    (a, b) = hold_two_jobs(:spare_slot, timeout_of_a: 300)
    expect retire_within("w", 0) == [retiring, cancel_of(a), cancel_of(b)]
    expect send("w", message("done", "'job':{b},'value':5")) == []
    expect receive("client") == [answer("b", "done", 1, ",'value':5"), answer("a", "expired", 1)]
    expect receive("w") == []
    expect send("w", message("canceled", "'job':{a}")) == [retired]
    expect receive("client") == []
  })
}

test "a malformed retire ends the connection" with scenarios {
  with_broker(() => {
    (a, _) = hold_two_jobs(:spare_slot)
    grace = each("-1", "1.5", "null", "'5'", "9223372036854775808", "5,'job':{a}")
    expect send("w", message("retire", "'grace_ms':{grace}")) is [error, "closed"]
      and error.starts_with(`{"type":"error"`)
    expect receive("client") == [retrying("a"), answer("b", "uncertain", 1)]
  })
}

test "a retiring worker hands back a safe call, and gives up an unsafe one" with scenarios {
  with_broker(() => {
    (a, b) = hold_two_jobs(:spare_slot)
    _ = send("client", call("c", ",'args':'c','conditions':[\{'test':'present','label':'new'}]"))
    if each(true, false) {
      expect retire_within("w", 200) == [retiring]
      wait(50ms)
      expect receive("w") == [cancel_of(a), cancel_of(b)]
    } else {
      expect retire("w") == [retiring]
    }

    expect receive("client") == []
    expect send("w", message("canceled", "'job':{a},'value':7")) == []
    expect receive("client") == [retrying("a")]
    expect send("w", message("canceled", "'job':{b},'value':8")) == [retired]
    expect receive("client")
      == [answer("b", "canceled", 1, ",'value':8,'reason':'its worker was retiring'")]

    expect register_for_job("v", attempt: 2, fields: ",'labels':\{'new':'yes'}") == a
    for kind in ["progress", "canceled", "done"] {
      expect send("w", message(kind, "'job':{a}")) == []
    }

    lines = send("v", message("done", "'job':{a},'value':9"))
    expect is_job_with_args("c", lines)
    expect receive("client") == [answer("a", "done", 2, ",'value':9")]
    expect send("v", message("done", "'job':{only_job(lines)}")) == []
  })
}

test "a call that's handed back keeps its deadline, and its next worker is told" with scenarios {
  with_broker(() => {
    (a, _) = hold_two_jobs(:spare_slot, timeout_of_a: 2000)
    register("v")
    _ = retire_within("w", 0)
    _ = send("w", message("canceled", "'job':{a}"))
    expect receive_job("v") == a
    wait(1200ms)
    expect receive("client") == [retrying("a")]
    wait(200ms)
    expect receive("client") == [answer("a", "expired", 2)]
    expect receive("v") == [cancel_of(a)]
  })
}

test "a spoiled ending is never a handing back" with scenarios {
  with_broker(() => {
    (a, _) = hold_two_jobs(:spare_slot)
    register("spare")
    expect retire("w") == [retiring]
    expect send("w", message("canceled", "'job':{a},'value':NaN")) == []
    expect spoiled_reason("a", receive("client")).contains("JSON")
    close("w")
    expect receive("client") == [answer("b", "uncertain", 1)]
    expect receive("spare") == []
  })
}

test "a worker that isn't retiring gives up even a safe call for good" with scenarios {
  with_broker(() => {
    (a, b) = hold_two_jobs(:spare_slot)
    for job in [a, b] {
      expect send("w", message("canceled", "'job':{job},'value':7")) == []
    }

    expect receive("client") == ["a", "b"].map(tag => answer(tag, "canceled", 1, ",'value':7"))
  })
}

test "a call is retried once or canceled, when its client and its worker cancel at once"
    with scenarios {
  with_broker(() => {
    (a, _) = hold_two_jobs(:spare_slot)
    expect retire("w") == [retiring]
    (lines, _) = simulate(
      only: [],
      () => tasks.all(
        () => send("client", cancel_call("a")),
        () => send("w", message("canceled", "'job':{a}")),
      ),
    )

    last: List<Text> = [answer("a", "canceled", 1)]
    expect [last, [retrying("a")] + last].has(lines + receive("client"))
    register("spare")
  })
}

test "a call with no retries is uncertain when its worker is lost" with scenarios {
  with_broker(() => {
    register("w")
    _ = send("client", call("a", ",'safe':{each(true, false)},'max_retries':0"))
    _ = receive_job("w")
    register("v")
    close("w")
    expect receive("client") == [out_of_retries("a", 1)]
    expect receive("v") == []
  })
}

test "a call that isn't safe is never retried, whatever its max_retries" with scenarios {
  with_broker(() => {
    register("w")
    _ = send("client", call("a", ",'max_retries':{each(1, 100)}"))
    _ = receive_job("w")
    register("v")
    close("w")
    expect receive("client") == [answer("a", "uncertain", 1)]
    expect receive("v") == []
  })
}

test "a call's last retry keeps its place in line, and ends it either way" with scenarios {
  with_broker(() => {
    register("w")
    _ = send("client", safe_call("a", max_retries: 1))
    _ = send("client", call("b", ",'safe':true"))
    job = receive_job("w")
    close("w")
    expect receive("client") == [retrying("a")]
    expect register_for_job("v", attempt: 2, fields: ",'max_silence_ms':300") == job

    if each(true, false) {
      _ = send("v", message("done", "'job':{job},'value':9"))
      expect receive("client") == [answer("a", "done", 2, ",'value':9")]
    } else {
      wait(300ms)
      expect receive("client") == [out_of_retries("a", 2)]
      expect register_for_job("x", attempt: 1) != job
    }
  })
}

test "being handed back uses no retry, but losing a retiring worker does" with scenarios {
  with_broker(() => {
    _ = send("client", safe_call("a", max_retries: 1))
    for before, worker in ["w", "v", "x"] {
      job = register_for_job(worker, attempt: before + 1)
      if worker == "v" {
        close(worker)
      } else {
        expect retire(worker) == [retiring]
        expect send(worker, message("canceled", "'job':{job}")) == [retired]
      }

      expect receive("client") == [retrying("a")]
    }

    job = register_for_job("y", attempt: 4)
    if each(true, false) {
      _ = send("y", message("done", "'job':{job}"))
      expect receive("client") == [answer("a", "done", 4)]
    } else {
      expect retire("y") == [retiring]
      close("y")
      expect receive("client") == [out_of_retries("a", 4)]
    }
  })
}

test "each of a lost worker's calls goes by its own retries" with scenarios {
  with_broker(() => {
    register("w", "'functions':['add'],'slots':4")
    _ = send(
      "client",
      [safe_call("a", 0), safe_call("b", 0), safe_call("c", 5), call("d")].join("\n"),
    )
    [_, b, _, _] = job_numbers(receive("w")) else panic("expected four jobs")
    _ = send("client", cancel_call("b"))
    expect receive("w") == [cancel_of(b)]
    expect send("w", "goodbye") is [_, "closed"]
    expect receive("client") == [
      out_of_retries("a", 1),
      answer("b", "canceled", 1),
      retrying("c"),
      answer("d", "uncertain", 1),
    ]
  })
}

test "moving a call that hadn't left the broker uses no retry, and needs none" with scenarios {
  with_broker(() => {
    register("w", "'functions':['add'],'slots':3")

    // The first job doesn't fit in the socket, so the next two never leave the broker.
    _ = send(
      "client",
      call("big", ",'safe':true,'max_retries':0,'args':'{more_than_a_socket_holds}'"),
    )
    for (tag, retries) in [("a", 0), ("b", 1)] { _ = send("client", safe_call(tag, retries)) }
    register("v", "'functions':['add'],'slots':3")
    close("w")
    expect receive("client") == [out_of_retries("big", 1)]
    expect receive("v").map(line => json.parse(line).at("attempt").int()) == [1, 1]

    close("v")
    expect receive("client") == [out_of_retries("a", 1), retrying("b")]
  })
}

test "a max_retries that isn't a whole number from 0 to 100 is rejected" with scenarios {
  with_broker(() => {
    register("w")
    for value in ["-1", "101", "1.5", "'2'", "null", "true", "18446744073709551617"] {
      [reply] = send("client", call("a", ",'safe':true,'max_retries':{value}"))
        else panic("{value} didn't get one reply")
      expect reply.starts_with(answer("a", "rejected", 0).trim_suffix("}"))
      expect json.parse(reply).at("reason").text().contains("max_retries")
    }

    expect receive("w") == []
    expect send("client", safe_call("a", max_retries: 100)) == []
    _ = receive_job("w")
  })
}

test "by default, a safe call that crashes each worker costs three of them" with scenarios {
  with_broker(() => {
    var pool = List<Text>()
    for newcomers in [5, 3] {
      for n in 0..newcomers {
        worker = "{n} of {newcomers}"
        register(worker)
        pool.push(worker)
      }

      expect send("client", call("a", ",'safe':true")) == []
      for attempt in 1..=3 {
        [(worker, line)] =
          pool.flat_map(it => receive(it).map(line => (it, line))) else panic("expected one job")
        expect json.parse(line).at("attempt").int() == attempt
        pool.retain(other => other != worker)
        close(worker)
      }

      expect receive("client") == [retrying("a"), retrying("a"), out_of_retries("a", 3)]
      for worker in pool { expect receive(worker) == [] }
    }
  })
}
