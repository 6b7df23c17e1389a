// A call's way to a worker and back, its deadline, and canceling it.
import json
import tasks
import server/scenarios { close, wait }
import /src/main { with_broker }
import ./peers {
  answer, call, cancel_call, cancel_of, job_numbers, message, more_than_a_socket_holds, only_job,
  ping, pong, receive, receive_job, register, send,
}

test "a call goes to a worker, and its result or failure comes back" with scenarios {
  with_broker(() => {
    register("w")

    // Spaces aren't passed on, which matters because some readers would end a line at a \r.
    expect send("client", call("a", ",'args':[1,\r 2.50]")) == []
    expect receive("w")
      == [message("run", "'job':3,'function':'add','args':[1,2.50],'timeout_ms':60000,'attempt':1")]
    expect send("w", message("done", "'job':3,'value':3.50")) == []
    expect receive("client") == [answer("a", "done", 1, ",'value':3.50")]

    expect send("client", call("a")) == []
    expect send("w", message("failed", "'job':{receive_job("w")},'value':null")) == []
    expect receive("client") == [answer("a", "failed", 1, ",'value':null")]
  })
}

test "a call waits for a worker that meets its conditions" with scenarios {
  with_broker(() => {
    register("us", "'functions':['add'],'labels':\{'region':'us'},'slots':1")
    _ = send(
      "client",
      call("a", ",'conditions':[\{'test':'one_of','label':'region','values':['eu']}]"),
    )
    expect receive("us") == []

    lines =
      send("eu", message("register", "'functions':['add'],'labels':\{'region':'eu'},'slots':1"))
    _ = only_job(lines[1..])
  })
}

test "clients that call at once share a slot, and each gets its own answer" with scenarios {
  with_broker(() => {
    register("w")
    _ = simulate(
      only: [],
      () => tasks.map_index(3, i => send("client {i}", call("a", ",'args':{i}"))),
    )
    var lines = receive("w")
    for _ in 0..3 {
      job = only_job(lines)
      lines =
        send("w", message("done", "'job':{job},'value':{json.parse(lines[0]).at("args").int()}"))
    }

    for i in 0..3 {
      expect receive("client {i}") == [answer("a", "done", 1, ",'value':{i}")]
    }
  })
}

test "a client that reads everything gets each answer, and stays connected" with scenarios {
  with_broker(() => {
    register("w", "'functions':['add'],'slots':2")
    for tag in ["a", "b"] { expect send("client", call(tag)) == [] }
    [a, b] = job_numbers(receive("w")) else panic("expected two jobs")
    expect send("w", message("done", "'job':{a},'value':1")) == []
    expect receive("client") == [answer("a", "done", 1, ",'value':1")]
    expect send("w", message("failed", "'job':{b},'value':2")) == []
    expect receive("client") == [answer("b", "failed", 1, ",'value':2")]
    expect send("client", ping) == [pong]
  })
}

test "progress arrives in order, and only from the job's worker while it runs" with scenarios {
  with_broker(() => {
    register("w")
    _ = send("client", call("a"))
    job = receive_job("w")
    register("stranger")
    expect send("stranger", message("progress", "'job':{job},'value':0")) == []
    for n in 1..=2 {
      _ = send("w", message("progress", "'job':{job},'value':{n}"))
    }

    _ = send("w", message("done", "'job':{job}"))
    expect send("w", message("progress", "'job':{job},'value':3")) == []
    expect receive("client") == [
      message("progress", "'id':'a','value':1"),
      message("progress", "'id':'a','value':2"),
      answer("a", "done", 1),
    ]
  })
}

test "a worker's last answer counts, though its connection ends straight after" with scenarios {
  with_broker(() => {
    register("w")
    _ = send("client", call("a"))
    _ = send("w", message("done", "'job':{receive_job("w")}") + "\ngoodbye")
    expect receive("client") == [answer("a", "done", 1)]
  })
}

test "a client that doesn't read holds up nobody else" with scenarios {
  with_broker(() => {
    register("w")
    _ = send("slow", call("a"))
    _ = send("w", message("done", "'job':{receive_job("w")},'value':'{more_than_a_socket_holds}'"))
    _ = send("quick", call("b"))
    _ = send("w", message("done", "'job':{receive_job("w")}"))
    expect receive("quick") == [answer("b", "done", 1)]
    expect receive("slow") == [answer("a", "done", 1, ",'value':'{more_than_a_socket_holds}'")]
  })
}

test "each call expires at its own deadline, however near or far that is" with scenarios {
  with_broker(() => {
    expect send("client", call("never", timeout_ms: Int.max_value())) == []
    expect send("client", call("later", timeout_ms: 120_000)) == []
    expect send("client", call("soon", timeout_ms: 1000)) == []
    expect send("client", call("now", timeout_ms: 0)) == [answer("now", "expired", 0)]
    wait(500ms)
    expect receive("client") == []
    wait(300ms)
    expect receive("client") == [answer("soon", "expired", 0)]
    wait(2m)
    expect receive("client") == [answer("later", "expired", 0)]
  })
}

test "a job that expires is told to stop, and holds its slot until it does" with scenarios {
  with_broker(() => {
    register("w")
    _ = send("client", call("slow", timeout_ms: 1000))
    _ = send("client", call("next"))
    job = receive_job("w")
    wait(1s)
    expect receive("client") == [answer("slow", "expired", 1)]
    expect receive("w") == [cancel_of(job)]

    expect only_job(send("w", message("done", "'job':{job}"))) != job
    expect receive("client") == []
  })
}

test "a waiting call is canceled at once, and only by its own client" with scenarios {
  with_broker(() => {
    _ = send("client", call("a"))
    expect send("stranger", cancel_call("a")) == []
    expect receive("client") == []
    expect send("client", cancel_call("a")) == [answer("a", "canceled", 0)]
    expect send("client", cancel_call("a")) == []
    register("w")
  })
}

test "a running call's worker hears of a cancel once, and decides the answer" with scenarios {
  with_broker(() => {
    register("w")
    for status in ["canceled", "done"] {
      _ = send("client", call("a"))
      job = receive_job("w")
      for _ in 0..2 { expect send("client", cancel_call("a")) == [] }
      expect receive("w") == [cancel_of(job)]
      _ = send("w", message(status, "'job':{job}"))
      expect receive("client") == [answer("a", status, 1)]
    }
  })
}

test "a client that leaves has its jobs canceled" with scenarios {
  with_broker(() => {
    register("w")
    _ = send("client", call("a"))
    job = receive_job("w")
    close("client")
    expect receive("w") == [cancel_of(job)]
  })
}
