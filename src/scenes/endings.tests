// The answers that a client gets when the broker ends its connection, or shuts down.
import json
import tasks
import server/scenarios { checkpoint, close, send_sigterm, wait }
import /src/main { with_broker }
import ./peers {
  abandoned, answer, call, cancel_of, exchange, goodbye, message, more_than_a_socket_holds, receive,
  receive_job, register, retrying, send,
}

type Misstep = long_line | bad_line | stall

test "a client gets its answers, whichever way the broker ends its connection" with scenarios {
  with_broker(() => {
    register("w", "'functions':['add'],'slots':1,'max_silence_ms':600000")
    _ = send("client", call("running", timeout_ms: 600_000))
    _ = send("client", call("waiting", timeout_ms: 600_000))
    job = receive_job("w")

    (lines, reason) = match each(Misstep.all) {
      :long_line =>
        (send("client", " ".repeat((1 << 20) + 1)), "a line is longer than 1048576 bytes")
      :bad_line => (send("client", `{"type":"cancel"}`), `\"id\": is needed`)
      :stall => {
        expect exchange("client", `{"type":`) == []
        wait(59s)
        expect receive("client") == []
        wait(1s)
        (receive("client"), "the connection was silent for too long")
      }
    }

    expect lines
      == [abandoned("running", "uncertain", 1), abandoned("waiting", "rejected", 0)]
        + goodbye(reason)
    expect receive("w") == [cancel_of(job)]
  })
}

test "a call that's waiting to be retried is uncertain when its connection ends" with scenarios {
  with_broker(() => {
    register("lost")
    _ = send("client", call("a", ",'safe':true"))
    _ = receive_job("lost")
    close("lost")
    expect receive("client") == [retrying("a")]
    expect send("client", call("a"))
      == [abandoned("a", "uncertain", 1)] + goodbye("a call with that id is still open")
  })
}

test "a shutdown answers every open call, and says which may have run" with scenarios {
  with_broker(() => {
    register("w")
    _ = send("client", call("running"))
    _ = send("client", call("waiting"))
    since = checkpoint()
    simulate(only: [], send_sigterm)
    expect since.exit_codes() == [0]
    expect checkpoint().at - since.at < 3000

    // The first answer has no reason if the worker's connection was the first to end.
    lines = receive("client")
    expect [answer("running", "uncertain", 1), abandoned("running", "uncertain", 1)].has(lines[0])
    expect lines[1..]
      == [abandoned("waiting", "rejected", 0)] + goodbye("the broker is shutting down")
  })
}

test "a shutdown waits for a client to read answers that don't fit in its socket" with scenarios {
  with_broker(() => {
    register("w")
    tags = List.filled_by(500, n => "{n}".pad_start(200))
    _ = send("client", (["big"] + tags).map(tag => call(tag)).join("\n"))

    // The shutdown comes either partway through a write, or with nothing to write yet.
    is_writing = each(true, false)
    if is_writing {
      _ = send(
        "w",
        message("done", "'job':{receive_job("w")},'value':'{more_than_a_socket_holds}'"),
      )
    }

    (_, lines) = tasks.all(send_sigterm, () => {
      _ = tasks.sleep(500ms)
      receive("client")
    })

    expect lines[..501].map(line => json.parse(line).at("id").text()) == ["big"] + tags
    expect lines[501..] == goodbye("the broker is shutting down")
  })
}
