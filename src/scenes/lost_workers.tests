// What becomes of a lost worker's calls, and how their retries are counted.
import json
import server/scenarios { close, wait }
import /src/main { with_broker }
import ./peers {
  answer, call, cancel_call, cancel_of, job_numbers, message, more_than_a_socket_holds,
  out_of_retries, receive, receive_job, register, register_for_job, retire, retired, retiring,
  retrying, safe_call, send,
}

test "a call is uncertain if its worker vanishes, and no other worker gets it" with scenarios {
  with_broker(() => {
    register("lost")
    _ = send("client", call("a"))
    _ = receive_job("lost")
    register("spare")
    close("lost")
    expect receive("client") == [answer("a", "uncertain", 1)]
    expect receive("spare") == []
  })
}

test "a safe call moves on from a worker that vanishes or falls silent" with scenarios {
  with_broker(() => {
    register("lost")
    _ = send("client", call("a", ",'safe':true"))
    job = receive_job("lost")
    register("silent", "'functions':['add'],'slots':1,'max_silence_ms':2000")
    close("lost")
    expect receive("client") == [retrying("a")]
    expect receive_job("silent") == job

    register("good")
    wait(2s)
    expect receive("client") == [retrying("a")]
    expect json.parse(receive("good")[0]).at("attempt").int() == 3
    _ = send("good", message("done", "'job':{job}"))
    expect receive("client") == [answer("a", "done", 3)]
  })
}

test "a retried job keeps its arguments, and has only the time that's left" with scenarios {
  with_broker(() => {
    register("lost")
    _ = send("client", call("a", ",'safe':true,'args':[7]", timeout_ms: 10_000))
    job = receive_job("lost")
    register("spare")
    wait(3s)
    close("lost")
    [line] = receive("spare") else panic("expected one job")
    left = json.parse(line).at("timeout_ms").int()
    expect 6500 <= left <= 7000
    expect line
      == message("run", "'job':{job},'function':'add','args':[7],'timeout_ms':{left},'attempt':2")

    wait(Duration.from_ms(left - 400))
    expect receive("client") == [retrying("a")]
    wait(400ms)
    expect receive("client") == [answer("a", "expired", 2)]
  })
}

test "a call that was canceled isn't retried, and is uncertain unless it's safe" with scenarios {
  with_broker(() => {
    register("lost", "'functions':['add'],'slots':2")
    _ = send("client", call("safe", ",'safe':true"))
    _ = send("client", call("unsafe"))
    for tag in ["safe", "unsafe"] { _ = send("client", cancel_call(tag)) }
    register("spare")
    close("lost")
    expect receive("client") == [answer("safe", "canceled", 1), answer("unsafe", "uncertain", 1)]
    expect receive("spare") == []
  })
}

test "a canceled unsafe call is uncertain if its worker leaves without ending it" with scenarios {
  with_broker(() => {
    register("w")
    _ = send("client", call("a"))
    job = receive_job("w")
    expect send("client", cancel_call("a")) == []
    expect receive("w") == [cancel_of(job)]
    close("w")
    expect receive("client") == [answer("a", "uncertain", 1)]
  })
}

test "a call with no retries is uncertain when its worker is lost" with scenarios {
  with_broker(() => {
    register("w")
    _ = send("client", call("a", ",'safe':{each(true, false)},'max_retries':0"))
    _ = receive_job("w")
    register("v")
    close("w")
    expect receive("client") == [out_of_retries("a", 1)]
    expect receive("v") == []
  })
}

test "a call that isn't safe is never retried, whatever its max_retries" with scenarios {
  with_broker(() => {
    register("w")
    _ = send("client", call("a", ",'max_retries':{each(1, 100)}"))
    _ = receive_job("w")
    register("v")
    close("w")
    expect receive("client") == [answer("a", "uncertain", 1)]
    expect receive("v") == []
  })
}

test "a call's last retry keeps its place in line, and ends it either way" with scenarios {
  with_broker(() => {
    register("w")
    _ = send("client", safe_call("a", max_retries: 1))
    _ = send("client", call("b", ",'safe':true"))
    job = receive_job("w")
    close("w")
    expect receive("client") == [retrying("a")]
    expect register_for_job("v", attempt: 2, fields: ",'max_silence_ms':300") == job

    if each(true, false) {
      _ = send("v", message("done", "'job':{job},'value':9"))
      expect receive("client") == [answer("a", "done", 2, ",'value':9")]
    } else {
      wait(300ms)
      expect receive("client") == [out_of_retries("a", 2)]
      expect register_for_job("x", attempt: 1) != job
    }
  })
}

test "being handed back uses no retry, but losing a retiring worker does" with scenarios {
  with_broker(() => {
    _ = send("client", safe_call("a", max_retries: 1))
    for before, worker in ["w", "v", "x"] {
      job = register_for_job(worker, attempt: before + 1)
      if worker == "v" {
        close(worker)
      } else {
        expect retire(worker) == [retiring]
        expect send(worker, message("canceled", "'job':{job}")) == [retired]
      }

      expect receive("client") == [retrying("a")]
    }

    job = register_for_job("y", attempt: 4)
    if each(true, false) {
      _ = send("y", message("done", "'job':{job}"))
      expect receive("client") == [answer("a", "done", 4)]
    } else {
      expect retire("y") == [retiring]
      close("y")
      expect receive("client") == [out_of_retries("a", 4)]
    }
  })
}

test "each of a lost worker's calls goes by its own retries" with scenarios {
  with_broker(() => {
    register("w", "'functions':['add'],'slots':4")
    _ = send(
      "client",
      [safe_call("a", 0), safe_call("b", 0), safe_call("c", 5), call("d")].join("\n"),
    )
    [_, b, _, _] = job_numbers(receive("w")) else panic("expected four jobs")
    _ = send("client", cancel_call("b"))
    expect receive("w") == [cancel_of(b)]
    expect send("w", "goodbye") is [_, "closed"]
    expect receive("client") == [
      out_of_retries("a", 1),
      answer("b", "canceled", 1),
      retrying("c"),
      answer("d", "uncertain", 1),
    ]
  })
}

test "moving a call that hadn't left the broker uses no retry, and needs none" with scenarios {
  with_broker(() => {
    register("w", "'functions':['add'],'slots':3")

    // The first job doesn't fit in the socket, so the next two never leave the broker.
    _ = send(
      "client",
      call("big", ",'safe':true,'max_retries':0,'args':'{more_than_a_socket_holds}'"),
    )
    for (tag, retries) in [("a", 0), ("b", 1)] { _ = send("client", safe_call(tag, retries)) }
    register("v", "'functions':['add'],'slots':3")
    close("w")
    expect receive("client") == [out_of_retries("big", 1)]
    expect receive("v").map(line => json.parse(line).at("attempt").int()) == [1, 1]

    close("v")
    expect receive("client") == [out_of_retries("a", 1), retrying("b")]
  })
}

test "a max_retries that isn't a whole number from 0 to 100 is rejected" with scenarios {
  with_broker(() => {
    register("w")
    for value in ["-1", "101", "1.5", "'2'", "null", "true", "18446744073709551617"] {
      [reply] = send("client", call("a", ",'safe':true,'max_retries':{value}"))
        else panic("{value} didn't get one reply")
      expect reply.starts_with(answer("a", "rejected", 0).trim_suffix("}"))
      expect json.parse(reply).at("reason").text().contains("max_retries")
    }

    expect receive("w") == []
    expect send("client", safe_call("a", max_retries: 100)) == []
    _ = receive_job("w")
  })
}

test "by default, a safe call that crashes each worker costs three of them" with scenarios {
  with_broker(() => {
    var pool = List<Text>()
    for newcomers in [5, 3] {
      for n in 0..newcomers {
        worker = "{n} of {newcomers}"
        register(worker)
        pool.push(worker)
      }

      expect send("client", call("a", ",'safe':true")) == []
      for attempt in 1..=3 {
        [(worker, line)] =
          pool.flat_map(it => receive(it).map(line => (it, line))) else panic("expected one job")
        expect json.parse(line).at("attempt").int() == attempt
        pool.retain(other => other != worker)
        close(worker)
      }

      expect receive("client") == [retrying("a"), retrying("a"), out_of_retries("a", 3)]
      for worker in pool { expect receive(worker) == [] }
    }
  })
}
