# Reviews

## 2027-01-07, at 0f6afcf

I read src/, and ran the built broker on real sockets. These went as documented: odd, huge and deeply
nested JSON as arguments and as values, extreme deadlines, malformed calls, lines of up to 400 MB,
200,000 progress reports in a burst, a paused broker whose workers kept pinging, and a shutdown with
calls at each stage. I also tried silent and slow workers, and whole pools that join, retire or
disconnect at once, which found three bugs. The times are from a machine with 4 cores.

### Bugs, worst first

**1. When many workers come or go beside a varied backlog, the broker stalls, and other clients'
finished calls expire.**
- Input: 2,000 workers register for `f`, each with 1 slot and its own `host` label. A client makes
  100,000 calls to `f`, each with a `none_of` on three random hosts and an hour's deadline. A second
  client makes ten calls to `g`, with `timeout_ms` 15000, and a healthy worker for `g` is sent them.
  All the workers for `f` disconnect. The one for `g` sends a `done` each second, for ten seconds.
- Right answer: ten `done`, since each reached the broker at least 5 s before its deadline. Deadlines
  should also be kept (rule 6 in NOTES.md, which allows about a second for losing a worker).
- What it did: all ten were `expired`, after 18.7 s, and their values were lost. The broker was busy
  for 80 s. In another run, a call with a deadline of 500 ms was answered 83 s late.
- The same ten expired when the workers sent `retire` instead (107 s), and with 1,000 workers (44 s).
  With 500, leaving took 21 s, and registering beside such a backlog took 24 s. When all the calls had
  the same condition, the 500 left with no delay.

**2. Losing a big pool takes minutes if its calls are safe, even with no backlog.**
- Input: 4,000 workers register, each with the same 1,000 functions, 1 slot and its own `host` label.
  A client makes 4,000 safe calls with no conditions, so each worker holds one. They all disconnect.
- Right answer: each call gets `retrying` within a second or so, and other deadlines are kept.
- What it did: the last `retrying` came after 205 s, and another client's deadline was 6.4 s late.
- With 2,000 workers it took 51 s, against 0.3 s when the calls weren't safe. With 6,000 workers of
  only 20 functions, it took 14 s.

**3. A silent worker is kept for up to twice its `max_silence_ms`, if its socket fills.**
- Input: W registers with 8 slots and the default of 30 s, and then neither sends nor reads. At 28 s, a
  client makes 8 safe calls, each with 1 MB of `args` and `timeout_ms` 20000. Then a healthy V
  registers with 8 slots.
- Right answer: W is lost at 30 s, since README.md says that a worker that sends nothing for that long
  is. The calls move to V and are `done`, as happens when `args` has 10 bytes.
- What it did: it kept W until 58 s. The first call got no `retrying`, and was `expired` at 48 s with
  `attempts` 1, while V was idle. With `max_silence_ms` 3000 and large calls at 2.7 s, W lasted 5.8 s.

### For the owner to decide

I saw each of these. They follow the written rules, but could hurt a user.

- **Should a worker that has already disconnected cost a retry?** 500 workers with 4 slots each held
  one safe call apiece, beside an idle worker with 500 slots and a rarer label. All 500 disconnected
  while the broker was paused. It then sent the calls on to those closed connections, and 149 ended
  `uncertain` with no retries left. Without the pause, a run like it lost 69. A pool of 100 lost none.
- **Should a harmless call pay for a crashing one?** Two safe calls that shared three lost workers
  were retried together each time, and both ended `uncertain`.
- **Should a worker that pings be lost for not reading?** One with 16 slots, sent 16 calls of 1 MB,
  was lost after its `max_silence_ms` though it pinged throughout, and its jobs were `uncertain`. That
  would catch a worker that only reads between long jobs. NOTES.md has the rule, but README.md tells
  a worker only to ping and to keep reading while it writes.
- **Should `NaN` in one call's `args` end the client's other calls?** Python's `json.dumps` writes it.
  The connection ended, a running call was `uncertain`, and the bad call got no answer, though its
  `id` came first. In a worker's report, `NaN` costs only that job.
- **Should a job that ignores its cancel keep its slot for good?** After one such job expired, its
  1-slot worker stayed connected, and the next call expired unsent.
- **Should a label that no call asks for make a worker rare?** A plain call went to one of two GPU
  workers, and not to an idle plain worker that alone had a `host` label.
- **Should an unsafe call with `max_retries` above 0 be accepted?** It's never retried, and its
  `uncertain` gives no `reason`. This is the open question in NOTES.md.
- **Is it right that there's no sign-in?** Any connection could register for a function, and so read
  and answer other people's calls.

### What's called proved

README.md said that a worker never has more unanswered jobs than slots, that no call waits beside a
free slot, and that `retired` comes as soon as a worker holds no job. Those are proved only by the
broker's own count of jobs. In a scratch copy, `stet prove` still passed when `Ledger.finish` never
freed the slot, and when `Broker.cancel` freed it without waiting for the worker. The program as it's
committed does neither.
