// Workers that retire: their notices, their graces, and the calls that they give up.
import tasks
import server/scenarios { close, wait }
import /src/main { with_broker }
import ./peers {
  abandoned, answer, call, cancel_call, cancel_of, hold_two_jobs, is_job_with_args, message,
  more_than_a_socket_holds, only_job, ping, pong, receive, receive_job, register, register_for_job,
  retire, retire_within, retired, retiring, retrying, send, spoiled_reason,
}

test "a retiring worker gets no new call, and is retired when its jobs have ended" with scenarios {
  with_broker(() => {
    (a, b) = hold_two_jobs(:spare_slot)
    expect retire("w") == [retiring]
    expect send("client", call("c")) == []
    expect send("w", message("progress", "'job':{a}")) == []
    expect receive("client") == [message("progress", "'id':'a'")]
    expect send("w", message("done", "'job':{a},'value':1")) == []
    expect send("w", message("failed", "'job':{b},'value':2")) == [retired]
    expect receive("client")
      == [answer("a", "done", 1, ",'value':1"), answer("b", "failed", 1, ",'value':2")]
    expect send("w", ping) == [pong]
    expect retire("w") == []

    expect send("v", message("done", "'job':{register_for_job("v", attempt: 1)}")) == []
    expect receive("client") == [answer("c", "done", 1)]
    expect retire("v") == [retiring, retired]
  })
}

test "a retiring worker that vanishes or falls silent is lost like any other" with scenarios {
  with_broker(() => {
    _ = hold_two_jobs(:spare_slot)
    expect retire("w") == [retiring]
    if each(true, false) { close("w") } else { wait(30s) }
    expect receive("client") == [retrying("a"), answer("b", "uncertain", 1)]
  })
}

test "a retiring worker holds the job of a client that has left, until it ends it" with scenarios {
  with_broker(() => {
    (a, b) = hold_two_jobs(:spare_slot)
    expect retire("w") == [retiring]
    close("client")
    expect receive("w") == [cancel_of(a), cancel_of(b)]
    expect send("w", message("canceled", "'job':{a}")) == []
    expect send("w", message("done", "'job':{b},'value':NaN")) == [retired]
  })
}

test "a call that hadn't left the broker moves on when its worker retires" with scenarios {
  with_broker(() => {
    register("w", "'functions':['add'],'slots':3")

    // The first job doesn't fit in the socket, so the next two never leave the broker.
    _ = send("client", call("big", ",'args':'{more_than_a_socket_holds}'"))
    for line in [call("unsafe"), call("safe", ",'safe':true"), call("newer")] {
      _ = send("client", line)
    }

    lines = retire("w")
    expect lines[1..] == [retiring]
    expect send("w", message("done", "'job':{only_job(lines[..1])}")) == [retired]

    var job = register_for_job("v", attempt: 1)
    for _ in 0..2 { job = only_job(send("v", message("done", "'job':{job}"))) }
    expect receive("client") == ["big", "unsafe", "safe"].map(tag => answer(tag, "done", 1))
  })
}

test "a client can't retire" with scenarios {
  with_broker(() => {
    expect retire("new") is [error, "closed"] and error.starts_with(`{"type":"error"`)
    expect send("client", call("a")) == []
    [last_answer, _, "closed"] = retire("client") else panic("it was accepted")
    expect last_answer == abandoned("a", "rejected", 0)
  })
}

test "a malformed retire ends the connection" with scenarios {
  with_broker(() => {
    (a, _) = hold_two_jobs(:spare_slot)
    grace = each("-1", "1.5", "null", "'5'", "9223372036854775808", "5,'job':{a}")
    expect send("w", message("retire", "'grace_ms':{grace}")) is [error, "closed"]
      and error.starts_with(`{"type":"error"`)
    expect receive("client") == [retrying("a"), answer("b", "uncertain", 1)]
  })
}

test "the end of a grace cancels each job, and ends no call" with scenarios {
  with_broker(() => {
    (a, b) = hold_two_jobs(:spare_slot)
    expect retire_within("w", 2000) == [retiring]
    expect retire("w") == []
    wait(1600ms)
    expect receive("w") == []
    wait(200ms)
    expect receive("w") == [cancel_of(a), cancel_of(b)]
    expect receive("client") == []

    // The cancels weren't the client's, so its safe call is still wanted.
    close("w")
    expect receive("client") == [retrying("a"), answer("b", "uncertain", 1)]
  })
}

test "a grace that isn't given, or is as long as can be, never ends" with scenarios {
  with_broker(() => {
    register("w", "'functions':['add'],'slots':1,'max_silence_ms':{Int.max_value()}")
    _ = send("client", call("a", timeout_ms: Int.max_value()))
    job = receive_job("w")
    lines = if each(true, false) { retire("w") } else { retire_within("w", Int.max_value()) }
    expect lines == [retiring]
    wait(24h)
    expect receive("w") == []
    expect retire_within("w", 0) == [cancel_of(job)]
  })
}

test "a grace can only be shortened, and no job is canceled twice" with scenarios {
  with_broker(() => {
    (a, b) = hold_two_jobs(:spare_slot)
    expect send("client", cancel_call("b")) == []
    expect receive("w") == [cancel_of(b)]
    expect retire_within("w", 60_000) == [retiring]
    expect retire_within("w", 0) == [cancel_of(a)]
    expect retire_within("w", 60_000) == []
    expect send("client", cancel_call("a")) == []
    expect receive("w") == []

    expect send("w", message("canceled", "'job':{a}")) == []
    expect send("w", message("canceled", "'job':{b}")) == [retired]
    expect receive("client") == [answer("a", "canceled", 1), answer("b", "canceled", 1)]
  })
}

test "after its grace a worker still decides, and still holds a job that expires" with scenarios {
  with_broker(() => {
    (a, b) = hold_two_jobs(:spare_slot, timeout_of_a: 300)
    expect retire_within("w", 0) == [retiring, cancel_of(a), cancel_of(b)]
    expect send("w", message("done", "'job':{b},'value':5")) == []
    expect receive("client") == [answer("b", "done", 1, ",'value':5"), answer("a", "expired", 1)]
    expect receive("w") == []
    expect send("w", message("canceled", "'job':{a}")) == [retired]
    expect receive("client") == []
  })
}

test "a retiring worker hands back a safe call, and gives up an unsafe one" with scenarios {
  with_broker(() => {
    (a, b) = hold_two_jobs(:spare_slot)
    _ = send("client", call("c", ",'args':'c','conditions':[\{'test':'present','label':'new'}]"))
    if each(true, false) {
      expect retire_within("w", 200) == [retiring]
      wait(50ms)
      expect receive("w") == [cancel_of(a), cancel_of(b)]
    } else {
      expect retire("w") == [retiring]
    }

    expect receive("client") == []
    expect send("w", message("canceled", "'job':{a},'value':7")) == []
    expect receive("client") == [retrying("a")]
    expect send("w", message("canceled", "'job':{b},'value':8")) == [retired]
    expect receive("client")
      == [answer("b", "canceled", 1, ",'value':8,'reason':'its worker was retiring'")]

    expect register_for_job("v", attempt: 2, fields: ",'labels':\{'new':'yes'}") == a
    for kind in ["progress", "canceled", "done"] {
      expect send("w", message(kind, "'job':{a}")) == []
    }

    lines = send("v", message("done", "'job':{a},'value':9"))
    expect is_job_with_args("c", lines)
    expect receive("client") == [answer("a", "done", 2, ",'value':9")]
    expect send("v", message("done", "'job':{only_job(lines)}")) == []
  })
}

test "a call that's handed back keeps its deadline, and its next worker is told" with scenarios {
  with_broker(() => {
    (a, _) = hold_two_jobs(:spare_slot, timeout_of_a: 2000)
    register("v")
    _ = retire_within("w", 0)
    _ = send("w", message("canceled", "'job':{a}"))
    expect receive_job("v") == a
    wait(1200ms)
    expect receive("client") == [retrying("a")]
    wait(200ms)
    expect receive("client") == [answer("a", "expired", 2)]
    expect receive("v") == [cancel_of(a)]
  })
}

test "a spoiled ending is never a handing back" with scenarios {
  with_broker(() => {
    (a, _) = hold_two_jobs(:spare_slot)
    register("spare")
    expect retire("w") == [retiring]
    expect send("w", message("canceled", "'job':{a},'value':NaN")) == []
    expect spoiled_reason("a", receive("client")).contains("JSON")
    close("w")
    expect receive("client") == [answer("b", "uncertain", 1)]
    expect receive("spare") == []
  })
}

test "a worker that isn't retiring gives up even a safe call for good" with scenarios {
  with_broker(() => {
    (a, b) = hold_two_jobs(:spare_slot)
    for job in [a, b] {
      expect send("w", message("canceled", "'job':{job},'value':7")) == []
    }

    expect receive("client") == ["a", "b"].map(tag => answer(tag, "canceled", 1, ",'value':7"))
  })
}

test "a call is retried once or canceled, when its client and its worker cancel at once"
    with scenarios {
  with_broker(() => {
    (a, _) = hold_two_jobs(:spare_slot)
    expect retire("w") == [retiring]
    (lines, _) = simulate(
      only: [],
      () => tasks.all(
        () => send("client", cancel_call("a")),
        () => send("w", message("canceled", "'job':{a}")),
      ),
    )

    last: List<Text> = [answer("a", "canceled", 1)]
    expect [last, [retrying("a")] + last].has(lines + receive("client"))
    register("spare")
  })
}
