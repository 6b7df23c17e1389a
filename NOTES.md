# Notes

## Open questions
None.

## Rules that must always hold
1. Every call from a connected client gets exactly one final answer, and nothing after it. There's no
   exception: a client that can't be answered, even at the memory limit, is disconnected, and never
   left connected and waiting.
2. A call that isn't marked safe to repeat never reaches a second worker.
3. A worker never holds more unanswered jobs than it has slots.
4. A worker never gets a call for a function that it doesn't offer, or whose conditions it fails.
5. I'm never told that my call didn't run when it may have.
6. No call waits while a worker that suits it has a free slot. A retiring worker suits no call.
7. A spoiled report ends no call but its own, and no part of it is ever taken for another message.
8. My call is only `done` or `failed` if I get the value that its worker sent.
9. A worker is sent no job after `retiring`. It's then sent `retired` once, as soon as it holds no job,
   and never sooner.
10. A worker's retiring never by itself makes my call `uncertain`, or ends a safe call that I still want.
11. A worker is never sent two cancels for one job, whatever their causes.
12. My call is never retried after more lost workers than its `max_retries`, and a safe one is never
    ended for want of retries while it has one left.
13. A connection that has been idle for a second costs under 40 KiB, whatever it sent or was sent
    before. That's besides its open calls, and the functions and labels that it offers.
14. A worker that sends nothing for its `max_silence_ms` is lost then, whatever the broker is sending
    it, and even if it has retired.
15. No call stays open past its deadline. If my worker's answer reaches the broker well before my
    deadline, I get it. My deadline is 2 s late at most, whatever other calls wait and however many
    workers come or go. This still fails in two extremes, which are among README.md's
    [known bugs](README.md#known-bugs).

## Other rules
These are the ones that neither SPEC.md nor README.md gives.

Messages:
- An id, a function, a label or a label's value has 1 to 256 bytes. A call has up to 100 conditions,
  of up to 100 values. A worker has 1 to 1,000 functions, up to 100 labels, and 1 to 100,000 slots.
- A `max_retries`, a `grace_ms` or a `max_silence_ms` is malformed if it's `null`, or 2^63 or more. A
  `max_retries` or a `timeout_ms` is malformed if it's written as `2.0` or `1e1`.
- JSON may be nested 10,000 deep. A line that's far deeper is malformed, as is one with an unknown field.
- A malformed call is `rejected` if its id can be read. Any other bad line from a client, or a call with
  an open call's id, ends the connection.
- A report's `type` and `job` are only readable within its first 1 MiB. A blank, a comma or a closing
  brace has to follow the job's number, since one that was cut short could be another job's.
- A cancel for a call that isn't open is ignored, as is a report on a job that the worker doesn't hold.
  A worker that reconnects is a new worker, so it can't answer its old jobs.

Calls:
- A rare worker isn't kept idle. It gets a common call when no commoner worker is free, so a rare call
  may then wait for a slot.
- A steady stream of calls that few workers suit can hold others up until they expire.
- A call that goes to another worker keeps its job number and its place in line. If it hadn't left the
  broker, it gets no `retrying`.
- An unsafe call that gives a `max_retries` above 0 is `uncertain` with no `reason` if its worker is lost.
- A client that leaves has its waiting calls dropped, and its running jobs canceled.

Connections:
- A connection is closed if it takes 60 s to begin its first line. A client is also closed if it stalls
  for 60 s partway through a line, or reads nothing that it's sent for 60 s. A worker may stall
  partway through a line for its `max_silence_ms`.
- Before the broker ends a client's connection for a bad line, a stall partway through a line or a
  shutdown, it answers the open calls: `rejected` if they were never sent, and otherwise `uncertain`.
- SIGTERM doesn't wait for running jobs. Clients get 5 to 10 s to read their answers.
- Every answer that reaches the broker before its worker's connection closes counts. But closing with
  input unread can discard a worker's last lines, so it should close its sending side and read to the end.
- When thousands of workers register, retire or are lost at once, they take turns with everyone else.
  Each takes up to a few milliseconds, and a worker that joins, retires or is lost meanwhile may wait
  for them all. Until its turn, a lost worker's calls get no `retrying` or answer.

Quotas and memory:
- A client may have 100,000 open calls, of 256 MiB in all. Calls past that are `rejected`, as they are
  when the broker is short of memory.
- A client with over 4 MiB unread misses progress, and is disconnected if the broker is short of memory.
  One that's disconnected for falling behind loses its unread answers. A `retrying` never causes that.
- When memory is short, a client that's partway through a line may be answered and ended as for a bad
  line, and such a worker may be lost. At the memory limit itself, a connection may be reset with no
  answers, so its calls may have run.
