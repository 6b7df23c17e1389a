// Reports that begin with their type and job, but whose rest is refused.
import server/scenarios { close, wait }
import /src/main { with_broker }
import ./peers {
  answer, cancel_call, cancel_of, exchange, goodbye, hold_two_jobs, is_job_with_args, message, ping,
  pong, receive, register, retrying, send, spoiled_reason,
}

test "a spoiled ending costs only its own job" with scenarios {
  with_broker(() => {
    (a, b) = hold_two_jobs(:waiting_call)
    (line, fault) = match each(0..4) {
      0 => (concat([`{"type": "done", "job": `, "{a}", `, "value": NaN}`]), "JSON")
      1 => (concat([`{"job":`, "{a}", `,"type":"failed","value":{"x":1,"x":2}}`]), "duplicate")
      2 => (concat([message("done", "'job':{a},'vlaue':1")]), "vlaue")
      else => (concat([`{"type":"done","job":`, "{a}", `,"value":"`, [0xff], `"}`]), "UTF-8")
    }

    expect is_job_with_args("c", exchange("w", concat([line, "\n"])))
    expect spoiled_reason("a", receive("client")).contains(fault)
    expect send("w", message("done", "'job':{b},'value':5")) == []
    expect receive("client") == [answer("b", "done", 1, ",'value':5")]
  })
}

type AfterLongLine = newline | leaves | stalls

test "a report that's too long only takes effect at its newline" with scenarios {
  with_broker(() => {
    (a, b) = hold_two_jobs(:waiting_call)
    start = message("done", "'job':{a},'value':").trim_suffix("}")
    expect exchange("w", start + " ".repeat(3 << 20) + message("done", "'job':{b}")) == []
    expect receive("client") == []
    match each(AfterLongLine.all) {
      :newline => {
        expect is_job_with_args("c", send("w", ""))
        expect spoiled_reason("a", receive("client")).contains("1048576 bytes")
      }
      :leaves => {
        close("w")
        expect receive("client") == [retrying("a"), answer("b", "uncertain", 1)]
      }
      :stalls => {
        wait(29s)
        expect receive("client") == []
        wait(1s)
        expect receive("client") == [retrying("a"), answer("b", "uncertain", 1)]
      }
    }
  })
}

test "spoiled progress is dropped, as is a spoiled report on a job that isn't held" with scenarios {
  with_broker(() => {
    (a, b) = hold_two_jobs(:waiting_call)
    expect send("w", message("progress", "'job':{a},'value':Infinity")) == []
    for job in [b + 1, 999] {
      expect send("w", message("done", "'job':{job},'value':NaN")) == []
    }

    register("stranger", "'functions':['sub'],'slots':1")
    expect send("stranger", message("done", "'job':{a},'value':NaN")) == []
    expect receive("client") == []
    expect send("w", ping) == [pong]

    expect is_job_with_args("c", send("w", message("done", "'job':{a},'value':1")))
    expect receive("client") == [answer("a", "done", 1, ",'value':1")]
  })
}

test "a spoiled ending frees the slot of a call that has expired" with scenarios {
  with_broker(() => {
    (a, _) = hold_two_jobs(:waiting_call, timeout_of_a: 200)
    wait(200ms)
    expect receive("client") == [answer("a", "expired", 1)]
    expect receive("w") == [cancel_of(a)]
    expect is_job_with_args("c", send("w", message("done", "'job':{a},'value':NaN")))
    expect receive("client") == []
  })
}

test "a bad report that doesn't begin with its type and job ends the connection" with scenarios {
  with_broker(() => {
    (a, _) = hold_two_jobs(:waiting_call)
    value = each("NaN", "1")
    lines = send("w", "\{'value':{value},'type':'done','job':{a}}".replace("'", `"`))
    if value == "1" {
      expect receive("client") == [answer("a", "done", 1, ",'value':1")]
    } else {
      expect lines is [error, "closed"] and error.starts_with(`{"type":"error"`)
      expect receive("client") == [retrying("a"), answer("b", "uncertain", 1)]
    }
  })
}

table Kind | spelling: Str {
  progress | `"progress"`
  done     | `"done"`
  failed   | `"f\u0061iled"`
  canceled | `"canceled"`
}

data Opening { kind: Kind, is_job_first: Bool, has_spaces: Bool, has_mark: Bool }

fn Opening.text(self, job: Int) -> Text {
  members: List<Text> = [`"type" : ` + @kind.spelling, `"job" : ` + "{job}"]
  text = " \{ {(if @is_job_first { members.reversed() } else { members }).join(" , ")} , "
  mark = if @has_mark { "\u{feff}" } else { "" }
  mark + text.replace(" ", if @has_spaces { " \t\r" } else { "" })
}

type Flaw = not_json | unknown_name | other_job | other_type | second_message | too_deep | too_long

// No report is good once it has this, whatever comes next.
fn Flaw.text(self, other_job: Int) -> Text {
  match self {
    :not_json => `"value":-Infinity`
    :unknown_name => `"result":`
    :other_job => `"job":` + "{other_job}}"
    :other_type => `"type":"ping"}`
    :second_message => `"value":1}` + "\r" + message("done", "'job':{other_job}")
    :too_deep => `"value":` + "[".repeat(100_000) + "]".repeat(100_000) + "}"
    :too_long => `"value":"` + "x".repeat(1 << 20) + `"}`
  }
}

test "however a report is spoiled, its worker and the other calls carry on" (
  opening: Opening,
  flaw: Flaw,
  rest: List<u8>,
) with scenarios {
  with_broker(() => {
    (a, b) = hold_two_jobs(:waiting_call)
    line = concat([opening.text(a), flaw.text(b), rest.filter(byte => byte != '\n'), "\n"])
    if opening.kind is :progress {
      expect exchange("w", line) == []
    } else {
      expect is_job_with_args("c", exchange("w", line))
      expect not spoiled_reason("a", receive("client")).is_empty()
    }

    _ = send("w", message("done", "'job':{b},'value':5"))
    expect receive("client") == [answer("b", "done", 1, ",'value':5")]
  })
}

test "no part of a long report is taken for a message, and the next line is" with scenarios {
  with_broker(() => {
    (a, b) = hold_two_jobs(:waiting_call)
    start = message("progress", "'job':{a}")
    inner = each(Text(""), message("done", "'job':{b}"))
    line = start.pad_end(each(1 << 20, (2 << 20) - 3) + each(1..=5)) + inner + each("\n", "\r\n")
    expect is_job_with_args("c", send("w", line + message("failed", "'job':{b}")))
    expect receive("client") == [answer("b", "failed", 1)]
  })
}

test "a report may have exactly 1 MiB" with scenarios {
  with_broker(() => {
    (a, _) = hold_two_jobs(:waiting_call)
    _ = exchange("w", message("done", "'job':{a}").pad_end(1 << 20) + each("\n", "\r\n"))
    expect receive("client") == [answer("a", "done", 1)]
  })
}

test "a job number that the size limit cuts short isn't taken for another job's" with scenarios {
  with_broker(() => {
    (a, _) = hold_two_jobs(:waiting_call)
    line = (`{"type":"done","job":` + "{a}").pad_start(1 << 20) + "0}"
    expect send("w", line) == goodbye("a line is longer than 1048576 bytes")
    expect receive("client") == [retrying("a"), answer("b", "uncertain", 1)]
  })
}

test "a worker is still sent its messages partway through a long report" with scenarios {
  with_broker(() => {
    (a, b) = hold_two_jobs(:waiting_call)
    expect exchange("w", message("done", "'job':{a}").pad_end(3 << 20)) == []
    _ = send("client", cancel_call("b"))
    expect receive("w") == [cancel_of(b)]
  })
}
