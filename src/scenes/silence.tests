// Peers that stop writing or reading.
import server/scenarios { checkpoint, wait }
import /src/main { with_broker }
import ./peers {
  answer, call, cancel_of, exchange, goodbye, message, more_than_a_socket_holds, ping, pong,
  receive, receive_job, register, retire, retired, retiring, send,
}

test "a worker that pings stays, and a silent one is dropped" with scenarios {
  with_broker(() => {
    register("w", `"functions":["add"],"slots":1,"max_silence_ms":2000`)
    for _ in 0..3 {
      wait(1500ms)
      expect send("w", ping) == [pong]
    }

    wait(2s)
    expect receive("w") == goodbye("the connection was silent for too long")
  })
}

test "a worker that has retired is still dropped for its silence" with scenarios {
  with_broker(() => {
    register("w", "'functions':['add'],'slots':1,'max_silence_ms':1000")
    expect retire("w") == [retiring, retired]
    wait(700ms)
    expect receive("w") == []
    wait(100ms)
    expect receive("w") == goodbye("the connection was silent for too long")
  })
}

test "a silent worker is lost after 30 s by default, however many jobs it's sent" with scenarios {
  with_broker(() => {
    register("w", "'functions':['add'],'slots':9")
    for tag in ["a", "b", "c"] {
      expect send("client", call(tag)) == []
      wait(9700ms)
    }

    expect receive("client") == []
    wait(1s)
    expect receive("client") == ["a", "b", "c"].map(tag => answer(tag, "uncertain", 1))
  })
}

test "a worker that stalls partway through a line is lost after its own silence" with scenarios {
  with_broker(() => {
    max_silence = each(2s, 90s)
    register("w", "'functions':['add'],'slots':1,'max_silence_ms':{max_silence.ms()}")
    _ = send("client", call("a", timeout_ms: 600_000))
    expect exchange("w", `{"type":"done","job":` + "{receive_job("w")}") == []
    wait(max_silence - 500ms)
    expect receive("client") == []
    wait(500ms)
    expect receive("client") == [answer("a", "uncertain", 1)]
    expect receive("w") == goodbye("the connection was silent for too long")
  })
}

test "a worker that stops reading is lost after its own silence" with scenarios {
  with_broker(() => {
    max_silence = each(2s, 90s)
    register("w", "'functions':['add'],'slots':2,'max_silence_ms':{max_silence.ms()}")

    // The first job doesn't fit in the socket, so the second never leaves the broker.
    _ = send("client", call("big", ",'args':'{more_than_a_socket_holds}'", timeout_ms: 600_000))
    _ = send("client", call("behind", timeout_ms: 600_000))
    register("spare", "'functions':['add'],'slots':1,'max_silence_ms':600000")
    wait(max_silence - 800ms)
    expect receive("client") == []
    wait(1s)
    expect receive("client") == [answer("big", "uncertain", 1)]
    _ = send("spare", message("done", "'job':{receive_job("spare")}"))
    expect receive("client") == [answer("behind", "done", 1)]
  })
}

type Happening = pings | sends_a_blank | reads | gets_small_call | gets_large_call | nothing
type Tenths = Int where 0 <= it <= 9

// This worker reads whenever it writes, so the limit on not reading never comes first.
test "a worker is lost just when its silence ends, whatever came before and whatever it's sent" (
  history: [(Happening, Tenths); 6],
) with scenarios {
  with_broker(() => {
    var heard_at = checkpoint().at
    register("w", "'functions':['add'],'slots':9,'max_silence_ms':10000")
    _ = send("witness", call("a"))
    for n, (happening, tenths) in history {
      wait(100ms * tenths)
      if happening is :pings | :sends_a_blank { heard_at = checkpoint().at }
      _ = match happening {
        :pings => send("w", ping)
        :sends_a_blank => exchange("w", " ")
        :reads => receive("w")
        :gets_small_call => send("client", call("{n}"))
        :gets_large_call => send("client", call("{n}", ",'args':'{more_than_a_socket_holds}'"))
        :nothing => []
      }
    }

    wait(Duration.from_ms(heard_at + 9800 - checkpoint().at))
    expect receive("witness") == []
    wait(100ms)
    expect receive("witness") == [answer("a", "uncertain", 1)]
  })
}

test "a client may be silent between lines, but has 60 s to begin its first" with scenarios {
  with_broker(() => {
    expect receive("mute") == []
    expect send("client", ping) == [pong]
    wait(59s)
    expect receive("mute") == []
    wait(1s)
    expect receive("mute") == goodbye("the connection was silent for too long")
    wait(1h)
    expect send("client", ping) == [pong]
  })
}

test "a client that reads nothing for 60 s is dropped, and its jobs are canceled" with scenarios {
  with_broker(() => {
    register("w", "'functions':['add'],'slots':1,'max_silence_ms':600000")
    _ = send("client", call("a", timeout_ms: 600_000))
    job = receive_job("w")
    _ = send("w", message("progress", "'job':{job},'value':'{more_than_a_socket_holds}'"))
    wait(59s)
    expect receive("w") == []
    wait(2s)
    expect receive("w") == [cancel_of(job)]
  })
}
