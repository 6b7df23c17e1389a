# Reviews

Bugs 1 to 6 have since been fixed, and the owner has settled the questions here as built. README.md
lists the bugs that are left.

## 2027-01-07, at 0f6afcf

I read src/, and ran the built broker on real sockets. These went as documented: odd, huge and deeply
nested JSON as arguments and as values, extreme deadlines, malformed calls, lines of up to 400 MB,
200,000 progress reports in a burst, a paused broker whose workers kept pinging, and a shutdown with
calls at each stage. I also tried silent and slow workers, and whole pools that join, retire or
disconnect at once, which found three bugs. The times are from a machine with 4 cores.

### Bugs, worst first

**1. When many workers come or go beside a varied backlog, the broker stalls, and other clients'
finished calls expire.**
- Input: 2,000 workers register for `f`, each with 1 slot and its own `host` label. A client makes
  100,000 calls to `f`, each with a `none_of` on three random hosts and an hour's deadline. A second
  client makes ten calls to `g`, with `timeout_ms` 15000, and a healthy worker for `g` is sent them.
  All the workers for `f` disconnect. The one for `g` sends a `done` each second, for ten seconds.
- Right answer: ten `done`, since each reached the broker at least 5 s before its deadline. Deadlines
  should also be kept (rule 6 in NOTES.md, which allows about a second for losing a worker).
- What it did: all ten were `expired`, after 18.7 s, and their values were lost. The broker was busy
  for 80 s. In another run, a call with a deadline of 500 ms was answered 83 s late.
- The same ten expired when the workers sent `retire` instead (107 s), and with 1,000 workers (44 s).
  With 500, leaving took 21 s, and registering beside such a backlog took 24 s. When all the calls had
  the same condition, the 500 left with no delay.

**2. Losing a big pool takes minutes if its calls are safe, even with no backlog.**
- Input: 4,000 workers register, each with the same 1,000 functions, 1 slot and its own `host` label.
  A client makes 4,000 safe calls with no conditions, so each worker holds one. They all disconnect.
- Right answer: each call gets `retrying` within a second or so, and other deadlines are kept.
- What it did: the last `retrying` came after 205 s, and another client's deadline was 6.4 s late.
- With 2,000 workers it took 51 s, against 0.3 s when the calls weren't safe. With 6,000 workers of
  only 20 functions, it took 14 s.

**3. A silent worker is kept for up to twice its `max_silence_ms`, if its socket fills.**
- Input: W registers with 8 slots and the default of 30 s, and then neither sends nor reads. At 28 s, a
  client makes 8 safe calls, each with 1 MB of `args` and `timeout_ms` 20000. Then a healthy V
  registers with 8 slots.
- Right answer: W is lost at 30 s, since README.md says that a worker that sends nothing for that long
  is. The calls move to V and are `done`, as happens when `args` has 10 bytes.
- What it did: it kept W until 58 s. The first call got no `retrying`, and was `expired` at 48 s with
  `attempts` 1, while V was idle. With `max_silence_ms` 3000 and large calls at 2.7 s, W lasted 5.8 s.

### For the owner to decide

I saw each of these. They follow the written rules, but could hurt a user.

- **Should a worker that has already disconnected cost a retry?** 500 workers with 4 slots each held
  one safe call apiece, beside an idle worker with 500 slots and a rarer label. All 500 disconnected
  while the broker was paused. It then sent the calls on to those closed connections, and 149 ended
  `uncertain` with no retries left. Without the pause, a run like it lost 69. A pool of 100 lost none.
- **Should a harmless call pay for a crashing one?** Two safe calls that shared three lost workers
  were retried together each time, and both ended `uncertain`.
- **Should a worker that pings be lost for not reading?** One with 16 slots, sent 16 calls of 1 MB,
  was lost after its `max_silence_ms` though it pinged throughout, and its jobs were `uncertain`. That
  would catch a worker that only reads between long jobs. NOTES.md has the rule, but README.md tells
  a worker only to ping and to keep reading while it writes.
- **Should `NaN` in one call's `args` end the client's other calls?** Python's `json.dumps` writes it.
  The connection ended, a running call was `uncertain`, and the bad call got no answer, though its
  `id` came first. In a worker's report, `NaN` costs only that job.
- **Should a job that ignores its cancel keep its slot for good?** After one such job expired, its
  1-slot worker stayed connected, and the next call expired unsent.
- **Should a label that no call asks for make a worker rare?** A plain call went to one of two GPU
  workers, and not to an idle plain worker that alone had a `host` label.
- **Should an unsafe call with `max_retries` above 0 be accepted?** It's never retried, and its
  `uncertain` gives no `reason`. This is the open question in NOTES.md.
- **Is it right that there's no sign-in?** Any connection could register for a function, and so read
  and answer other people's calls.

### What's called proved

README.md said that a worker never has more unanswered jobs than slots, that no call waits beside a
free slot, and that `retired` comes as soon as a worker holds no job. Those are proved only by the
broker's own count of jobs. In a scratch copy, `stet prove` still passed when `Ledger.finish` never
freed the slot, and when `Broker.cancel` freed it without waiting for the worker. The program as it's
committed does neither.

## 2027-01-07, a second review, at 503547c

The code is the same as above, so those three bugs are still open. I read src/ and demo/, and ran the
built broker on real sockets, looking where that review didn't. It found four more bugs.

These went as documented:

- Arguments that look like messages or like HTTP, or have a carriage return between their tokens, and
  names that grow when they're escaped.
- A silent worker that's sent a steady stream of jobs, and one with the longest `max_silence_ms` that
  stops partway through a line while its socket is full.
- Up to 1,000 workers that send 2 GB of answers to one client that reads at full speed.
- A worker that empties a backlog which has filled the memory, and one that joins beside 7,000,000
  waiting calls (4 s), or beside 16,800 that each have the longest conditions (7 s).
- A client that leaves with 100,000 open calls, beside 14,000 workers (1 s).
- A shutdown with 5,000 clients, with 1,000,000 open calls, or with a client that's partway through a
  line or keeps sending.

### Bugs, worst first

They're numbered on from the first review's. Bugs 5 and 6 need the same kind of backlog as bug 1, so
try them again when that's fixed.

**4. Idle clients fill the memory, and then each large call gets its worker disconnected.**
- Input: the broker has `STET_MEMORY=2G`, as in the tests. W has 11 slots, and holds ten long calls
  that aren't safe. Clients connect one at a time. Each makes one call with 1 MB of `args`, reads its
  `done`, and stays connected without sending anything more.
- Right answer: every call is `done`, since no more than 1 MB of calls is ever open, and nothing is
  unread. A broker that's short of memory should also say `rejected` (NOTES.md), and keep its workers.
- What it did: it grew by 1 MB for each idle client, to 1.4 GB. At the 1,426th call it reset W's
  connection, so that call and the ten others were `uncertain`. Three new workers were each reset in
  turn by the next such call. The memory came back when the idle clients disconnected.
- With 200M it happened at the 120th client, and with 512M and 100 kB of `args`, at the 3,455th. When
  each client sent a `ping` after its answer, all 2,500 calls were `done`, and the broker had 42 MB.

**5. SIGTERM loses nearly all of a client's answers, if 100 workers have a varied backlog.**
- Input: 100 workers register for `f`, each with 1 slot and its own `host` label. A client makes
  100,000 calls to `f`, each with a `none_of` on three random hosts and an hour's deadline. The broker
  gets SIGTERM, and the client reads as fast as it can.
- Right answer: 100 `uncertain`, 99,900 `rejected`, and then the `error`. NOTES.md says that open calls
  are answered before a shutdown ends a connection, and that clients get 5 to 10 s to read them.
- What it did: it sent 706 answers, reset the connection after 5.6 s, and exited with 0. The client
  can't tell that the other 99,294 calls never ran.
- With 200 workers it sent 742 answers. With 500 it sent 849, and took 27 s to exit. With 1,000 workers
  and 20,000 calls, it sent 1,027. All the answers came with 50 workers, and with 200 when the calls
  all had the same condition (0.6 s).

**6. Finished calls expire beside another function's varied backlog, though no worker comes or goes.**
- Input: 2,000 workers register for `g`, and one for `f`, each with 1 slot. A client makes 100,000
  calls to `f`, each with a `none_of` on a different `shard` and an hour's deadline. A second client
  then makes 2,000 calls to `g`, with no conditions and `timeout_ms` 5000. Each worker for `g` is sent
  one, and they all send `done` within 0.1 s.
- Right answer: 2,000 `done` at once, since each reached the broker about 5 s before its deadline.
- What it did: 1,669 were `expired`, and their values were lost. The last answer came after 27 s.
- With no worker for `f`, 1,285 expired, and the broker was busy for 14 s. With 6,000 workers for `g`
  and none for `f`, 5,413 expired, and it was busy for 38 s. A second round of calls to the same
  workers took 0.1 s, as did the first when the waiting calls all had the same condition.

**7. A client that reads slowly but steadily is disconnected after 60 s, and loses its answers.**
- Input: a client makes 100,000 calls. Their worker ends all but one at once, each with a value of ten
  letters, which makes about 8 MB of answers. The client reads ten answers a second through Python's
  `makefile`, and pings every 5 s.
- Right answer: it gets every answer. README.md says that a slow client is disconnected at 256 MiB
  unread, and NOTES.md adds only one that "reads nothing that it's sent for 60 s".
- What it did: at 60 s, when the client had read 597 answers, it reset the connection and canceled the
  job that was still running. The client got 1,441 of the 99,999 answers, and no `error`.
- A client that read one answer of 1 kB each second was reset too. Those that read 20 small answers a
  second, or five of 1 kB, were still connected after 150 s. If a broker can't see such slow reading
  through TCP, then README.md has to give the slowest pace that's allowed.

### For the owner to decide

- **Should the demo's worker survive any `args` that the broker accepts?** A number of 5,000 digits, or
  a list nested 2,000 deep, ends it with a Python error. One such safe call killed three of four. People
  may copy it for their own workers.
- **Should one byte that isn't UTF-8 in a call's `args` end the client's connection?** It did, with no
  answer to that call, though its `id` came first. This is like the question on `NaN` above.
