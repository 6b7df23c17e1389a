// These tests run the real main on a simulated network and clock.
import server/scenarios { wait, write_bytes }

fn with_broker(scenario: fn()) {
  scenarios.run(main, settings: ["--listen", "127.0.0.1:8090"], scenario)
}

// Returns the lines that arrive on the named connection, and then "closed" if it has ended. This
// takes about 100 ms.
fn exchange(connection: Str, text: Str) -> List<Text> {
  reply = write_bytes(connection, text, 100ms)
  var lines: List<Text> = reply.bytes().utf8_lossy().lines().map(line => Text(line))
  if reply.is_closed() { lines.push("closed") }
  lines
}

fn send(connection: Str, line: Str) -> List<Text> { exchange(connection, "{line}\n") }

fn receive(connection: Str) -> List<Text> { exchange(connection, "") }

fn register(worker: Str, fields: Str = `"functions":["add"],"slots":1`) {
  expect send(worker, "\{\"type\":\"register\",{fields}}") == [`{"type":"registered"}`]
}

fn goodbye(reason: Str) -> List<Text> {
  ["\{\"type\":\"error\",\"reason\":\"{reason}\"}", "closed"]
}

test "a worker that pings stays, and a silent one is dropped" with scenarios {
  with_broker(() => {
    register("w", `"functions":["add"],"slots":1,"max_silence_ms":2000`)
    for _ in 0..3 {
      wait(1500ms)
      expect send("w", `{"type":"ping"}`) == [`{"type":"pong"}`]
    }

    wait(2s)
    expect receive("w") == goodbye("the connection was silent for too long")
  })
}

test "a worker registers once" with scenarios {
  with_broker(() => {
    register("w")
    expect send("w", `{"type":"register","functions":["add"],"slots":9}`)
      == goodbye("this worker has already registered")
  })
}

test "a bad first line closes the connection" with scenarios {
  with_broker(() => {
    for line in [
      "",
      "hello",
      `{"type":"register","functions":[],"slots":1}`,
      `{"type":"register","functions":["add"],"slots":0}`,
      `{"type":"register","functions":["add"],"slots":1,"lables":{}}`,
    ] {
      [error, "closed"] = send("w", line) else panic("{line} was accepted")
      expect error.starts_with(`{"type":"error","reason":`)
    }
  })
}

test "a line that's too long closes the connection" with scenarios {
  with_broker(() => {
    expect send("w", " ".repeat((1 << 20) + 1)) == goodbye("a line is longer than 1048576 bytes")
  })
}
