// What the broker accepts as a line, and what a bad one costs whoever sent it.
import json
import server/scenarios
import /src/main { with_broker }
import ./peers {
  abandoned, answer, call, cancel_call, cancel_of, goodbye, message, ping, pong, receive,
  receive_job, register, send,
}

test "a bad first line closes the connection" with scenarios {
  with_broker(() => {
    for line in [
      "",
      "hello",
      `{"type":"register","functions":[],"slots":1}`,
      `{"type":"register","functions":["add"],"slots":0}`,
      `{"type":"register","functions":["add"],"slots":1,"lables":{}}`,
    ] {
      [error, "closed"] = send("w", line) else panic("{line} was accepted")
      expect error.starts_with(`{"type":"error","reason":`)
    }
  })
}

test "a line that's too long closes the connection" with scenarios {
  with_broker(() => {
    expect send("w", " ".repeat((1 << 20) + 1)) == goodbye("a line is longer than 1048576 bytes")
  })
}

test "a worker registers once" with scenarios {
  with_broker(() => {
    register("w")
    expect send("w", `{"type":"register","functions":["add"],"slots":9}`)
      == goodbye("this worker has already registered")
  })
}

test "a worker may begin with a byte-order mark, as a client may" with scenarios {
  with_broker(() => {
    expect send("client", "\u{feff}" + ping) == [pong]
    expect send("w", "\u{feff}" + message("register", "'functions':['add'],'slots':1"))
      == [`{"type":"registered"}`]
  })
}

test "a malformed call is rejected, and its client's other calls carry on" with scenarios {
  with_broker(() => {
    _ = send("client", call("good"))
    for (line, reason) in [
      (call("bad", timeout_ms: -1), "timeout_ms"),
      (call("bad", ",'conditons':[]"), "conditons"),
      (call("bad", ",'safe':'yes'"), "safe"),
      (message("call", "'id':'bad','function':'add'"), "timeout_ms"),
    ] {
      [reply] = send("client", line) else panic("{line} didn't get one reply")
      expect reply.starts_with(answer("bad", "rejected", 0).trim_suffix("}"))
      expect json.parse(reply).at("reason").text().contains(reason)
    }

    expect send("client", cancel_call("good")) == [answer("good", "canceled", 0)]
  })
}

test "a call whose id isn't valid text isn't answered under another id" with scenarios {
  with_broker(() => {
    expect send("client", call(`a\ud83d`)) == goodbye(`\"id\": has half of a surrogate pair`)
  })
}

test "using an open call's id closes the connection, with one answer for that id" with scenarios {
  with_broker(() => {
    for second in [call("a"), call("a", timeout_ms: -1)] {
      expect send("client", call("a")) == []
      expect send("client", second)
        == [abandoned("a", "rejected", 0)] + goodbye("a call with that id is still open")
    }
  })
}

type Errand = malformed_call | canceled_call | ping

test "a burst of lines gets the replies that its lines get one at a time" (errands: [Errand; 6])
    with scenarios {
  lines = errands.map(errand => match errand {
    :malformed_call => call("a", timeout_ms: -1)
    :canceled_call => call("b") + "\n" + cancel_call("b")
    :ping => ping
  })

  with_broker(() => {
    one_at_a_time = lines.flat_map(line => send("patient", line))
    expect one_at_a_time.size == lines.size
    expect send("hasty", lines.join("\n")) == one_at_a_time
  })
}

test "args that repeat a name cost their own call, and NaN costs the connection" with scenarios {
  with_broker(() => {
    register("w")
    for tag in ["a", "b"] { expect send("client", call(tag)) == [] }
    job = receive_job("w")
    [reply] = send("client", call("c", ",'args':\{'x':1,'x':2}")) else panic("expected one reply")
    expect reply.starts_with(answer("c", "rejected", 0).trim_suffix("}"))
    expect receive("w") == []

    [a, b, error, "closed"] = send("client", call("d", ",'args':NaN")) else panic("it was accepted")
    expect [a, b] == [abandoned("a", "uncertain", 1), abandoned("b", "rejected", 0)]
    expect error.starts_with(`{"type":"error","reason":`)
    expect receive("w") == [cancel_of(job)]
  })
}

test "args and a value may be nested 10,000 deep" with scenarios {
  with_broker(() => {
    nested = "[".repeat(10_000) + "]".repeat(10_000)
    register("w")
    expect send("client", call("a", ",'args':{nested}")) == []
    expect receive("w")
      == [message("run", "'job':3,'function':'add','args':{nested},'timeout_ms':60000,'attempt':1")]
    expect send("w", message("done", "'job':3,'value':{nested}")) == []
    expect receive("client") == [answer("a", "done", 1, ",'value':{nested}")]
  })
}
