# Notes

## Open questions
None.

## Rules that must always hold
1. Every call from a connected client gets exactly one final answer, and nothing after it. There's no
   exception: a client that can't be answered, even at the memory limit, is disconnected, and never
   left connected and waiting.
2. A call that isn't marked safe to repeat never reaches a second worker.
3. A worker never holds more unanswered jobs than it has slots.
4. A worker never gets a call for a function that it doesn't offer, or whose conditions it fails.
5. I'm never told that my call didn't run when it may have.
6. No call waits while a worker that suits it has a free slot, or stays open past its deadline. A
   retiring worker suits no call.
7. A spoiled report ends no call but its own, and no part of it is ever taken for another message.
8. My call is only `done` or `failed` if I get the value that its worker sent.
9. A worker is sent no job after `retiring`. It's then sent `retired` once, as soon as it holds no job,
   and never sooner.
10. A worker's retiring never by itself makes my call `uncertain`, or ends a safe call that I still want.
11. A worker is never sent two cancels for one job, whatever their causes.
12. My call is never retried after more lost workers than its `max_retries`.
13. A safe call is never ended for want of retries while it has one left.
14. A connection that's idle costs little memory, whatever it sent or was sent before.
15. A worker that sends nothing for its `max_silence_ms` is lost then, whatever the broker is sending it.
16. If my worker's answer reaches the broker well before my deadline, I get it. My deadline is 2 s late
    at most, whatever other calls wait and however many workers come or go.

## Other rules
- There's no sign-in. Anyone who reaches the port may call any function, or register as a worker and
  so see others' arguments.
- A rare worker isn't kept idle. It gets a common call when no commoner worker is free, so a rare call
  may then wait for a slot.
- Every label counts as an ability, even one that no call asks for.
- A worker that ignores a cancel keeps that slot taken, for as long as it stays connected.
- `max_retries` is 0 to 100, and 2 for a safe call that doesn't give it. Anything else, even `null`, is
  malformed. So are `2.0` and `1e1`, as they are for `timeout_ms`.
- An unsafe call that gives a `max_retries` above 0 is `uncertain` with no `reason` if its worker is lost.
- Each lost worker that a safe call was sent to uses one retry, however it was lost, whether or not it
  was retiring, and whichever call crashed it. Being handed back uses none, and works with none left,
  as does moving a call that hadn't left the broker.
- A call with no retries left is `uncertain` as soon as its worker is lost, with a `reason` that says
  so. That includes an unsafe call that gave 0, but a safe one that its client canceled is `canceled`.
- A retiring worker doesn't count toward how rare an ability is, or how many workers suit a call.
- A call that had a retiring worker's slot, but hadn't left the broker, keeps its place in line. It
  gets no `retrying`, and isn't charged an attempt.
- The end of a grace only sends cancels, and ends no call. A further `retire` can bring it sooner, but
  never later.
- A retiring worker's `canceled` hands a safe call back to be retried, unless its client has canceled
  it. A spoiled ending never does.
- Like any `retrying`, one for a call that's handed back never gets a lagging client disconnected.
- A `grace_ms` of `null`, or of 2^63 or more, is malformed, as such a `max_silence_ms` is.
- A worker that has retired still has to ping, or it's disconnected for its silence.
- When thousands of workers register, retire or are lost at once, they take turns with everyone else.
  Each takes up to a few milliseconds, and a worker that joins, retires or is lost meanwhile may wait
  for them all. Until its turn, a lost worker's calls get no `retrying` or answer.
- The broker's lines may be 2 KiB over 1 MiB. JSON that repeats a name is refused.
- A client that leaves has its waiting calls dropped, and its running jobs canceled.
- An unknown field is an error. A malformed call whose id can be read is `rejected`, and a spoiled
  report costs only its job. Any other bad line, or a call with an open call's id, ends the connection.
- A report's `type` and `job` are only readable within its first 1 MiB. A blank, a comma or a closing
  brace has to follow the job's number, since one that was cut short could be another job's.
- Before the broker ends a client's connection for a bad line, a stall partway through a line or a
  shutdown, it answers the open calls: `rejected` if they were never sent, and otherwise `uncertain`.
- When memory is short, a client that's partway through a line may be ended in the same way, and such
  a worker may be lost. At the memory limit itself, a connection may be reset with no answers, so its
  calls may have run.
- A connection that has been idle for a second costs under 40 KiB, besides its open calls and the
  functions and labels that it offers.
- SIGTERM doesn't wait for running jobs. Clients get 5 to 10 s to read their answers.
- A cancel for a call that isn't open is ignored, as is a report on a job that the worker doesn't hold.
- A retried call keeps its job number, its deadline and its place in line.
- Calls that few workers suit go first, so a steady stream of them can hold others up until they expire.
- Every answer that reaches the broker before its worker's connection closes counts. But closing with
  input unread can discard a worker's last lines, so it should close its sending side and read to the end.
- JSON may be nested 10,000 deep. A line that's far deeper is malformed.
- A worker that reconnects is a new worker, and can't answer its old jobs.
- An id, a function, a label or a label's value has 1 to 256 bytes. A call has up to 100 conditions,
  of up to 100 values. A worker has 1 to 1,000 functions, up to 100 labels, and 1 to 100,000 slots.
- A client may have 100,000 open calls, of 256 MiB in all. Calls past that are `rejected`, as they are
  when the broker is short of memory.
- A slow client's calls aren't held back. With over 4 MiB unread it misses progress. It's disconnected,
  and loses its unread answers, at 256 MiB, or at 4 MiB if the broker is short of memory.
- A connection is closed if it takes 60 s to begin its first line. A client is also closed if it stalls
  for 60 s partway through a line, or reads nothing that it's sent for 60 s. For a worker, both of
  those are its `max_silence_ms`.
