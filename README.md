# Calls to registered workers

This broker lets a team call its internal functions without knowing which machines run them.

A *worker* connects to the broker over TCP, and says which functions it offers, which *labels* describe
it, such as its region, and how many jobs it can run at once, which are its *slots*. A *client* connects
and makes a *call*, which names a function and a deadline, and may set conditions on the labels. The
broker picks a suitable worker, and sends it the call as a *job*. It then carries progress,
cancellations and the answer between the two. If the worker vanishes, a call that's marked safe to
repeat is tried on another, and any other call is reported as uncertain.

The broker keeps everything in memory. It has no sign-in, so have it listen on a private network.
Anyone who reaches the port may call any function, or register as a worker and so see other people's
arguments.

## Making a call

You need Stet to build the broker, and Python 3 for the demo. Run each command from the project's top
folder. First build the broker and start it:

    stet build
    tmp/main --listen 127.0.0.1:7400

In a second terminal, start the demo's worker. It offers one function, `count`, which counts up to its
argument.

    demo/worker.py 7400 region=eu

In a third terminal, call that function:

    demo/call.py 7400 '{"function": "count", "args": 2, "timeout_ms": 5000}'

The call prints these three lines, and exits with 0 because its status is `done`:

    {"type":"progress","id":"1","value":1}
    {"type":"progress","id":"1","value":2}
    {"type":"answer","id":"1","status":"done","attempts":1,"value":2}

Your own program can do just what demo/call.py does. It connects, sends this line, and reads lines until
one is an `answer`:

    {"type":"call","id":"1","function":"count","args":2,"timeout_ms":5000}

### A rolling restart

On SIGTERM the demo's worker [retires](#retiring): it gets no new calls, has 5 s to finish its jobs,
and then stops any that are left and exits. So replace your workers one at a time. To try that, stop
the worker that you started above, and run this:

    demo/worker.py 7400 region=eu & old=$!
    demo/call.py 7400 '{"function": "count", "args": 20, "timeout_ms": 60000, "safe": true}' &
    sleep 1

    demo/worker.py 7400 region=eu &    # Start the new worker,
    kill -TERM $old                    # tell the old one to retire,
    wait $old                          # and let it exit before you go on to the next.

This call outlasts the old one's grace, so it prints `retrying` and is
`done` on the new one. A call that isn't safe would be `canceled`, so give a worker more grace than
its longest such job. Have whatever stops the worker wait longer still, since one that's killed while
it holds jobs is lost.

## The protocol

Each message is one line of JSON. Yours may have up to 1 MiB, and the broker's may be 2 KiB longer.
A connection is a worker's if its first line is `register`, and otherwise it's a client's. Either
may then send `{"type":"ping"}`, and gets `{"type":"pong"}`. When the broker ends a connection, it
sends `{"type":"error","reason":"…"}` if it can. Keep reading while you write, and don't close your
sending side, which counts as leaving.

### Clients

    {"type":"call","id":"a","function":"count","args":2,"timeout_ms":5000,"safe":true,"max_retries":1,"conditions":[{"test":"one_of","label":"region","values":["eu"]}]}
    {"type":"cancel","id":"a"}

- `id` is a string of your choosing, which none of this connection's open calls may have.
- `timeout_ms` sets the deadline, and covers waiting, running and any retries.
- `args` is optional, and may be any JSON in which no object repeats a name. So may a `value`.
- `safe` means that it does no harm to run the call more than once. It's false unless you say so.
- `max_retries` is how many times a safe call may be tried again after [losing its worker](#when-a-worker-is-lost).
  It's a whole number from 0 to 100, and **2 unless you say so.** A call that isn't safe may give it
  too, but is never retried.
- A worker has to meet all of the `conditions`. The tests `one_of` and `none_of` take a `label` and
  `values`, and `present` and `absent` take just a `label`. A missing label passes `none_of`.

A call may get `progress` messages, and `{"type":"retrying","id":"a"}` if its worker is lost or hands
it back, and its progress will start over. Then it gets one `answer`, whose `attempts` is the number
of workers that it was sent to. **If that's 0, the call didn't run. Otherwise it may have, whatever the status.**

| `status` | Meaning |
|-|-|
| `done`, `failed` | The worker said so, with its `value` |
| `canceled` | You canceled it, or the worker gave up, with a `reason` if it was retiring. Once a job has been sent, its worker decides, so a cancel may still end in `done` |
| `expired` | The deadline passed. If a worker had it, that worker has been told to stop |
| `uncertain` | It was sent to a worker, and how it ended isn't known: the worker was lost, or see the `reason` |
| `rejected` | The broker didn't run it, for the `reason` given: it's malformed or over a quota, or the connection is ending |

The broker doesn't hold calls back for a client that reads slowly, and disconnects one that has
256 MiB unread. If your answers may come faster than you read them, keep fewer calls open.

### Workers

    {"type":"register","functions":["count"],"labels":{"region":"eu"},"slots":2,"max_silence_ms":30000}

`labels` and `max_silence_ms` are optional. A worker that sends nothing for that long (30 s by
default) is taken to be lost, whatever it's being sent, so ping more often than that.

**A worker has to read as well as ping.** If its socket is full and it reads nothing for its
`max_silence_ms`, it's lost however often it pings. So keep reading while your jobs run.

After `{"type":"registered"}`, a worker is sent these:

    {"type":"run","job":7,"function":"count","args":2,"timeout_ms":4999,"attempt":1}
    {"type":"cancel","job":7}

It may report progress, and ends each job with `done`, `failed` or `canceled`. `value` is optional.
**A job holds its slot until the worker ends it,** even after a cancel or its deadline.

    {"type":"progress","job":7,"value":1}
    {"type":"done","job":7,"value":2}

**Put `type` and `job` first,** in either order. Then if the rest is refused, as it is for `NaN`, a
repeated or unknown name, or a line of over 1 MiB, the report is only *spoiled*. Any other bad line
ends the connection.

- Spoiled progress is dropped, and the job goes on.
- A spoiled ending frees the slot. Its call is `uncertain`, with a `reason` and no `value`, and isn't
  retried even if it's safe.
- Like any line, it only takes effect at its newline.

### Retiring

To stop without losing calls, a worker sends this, and carries on until it's sent `{"type":"retired"}`:

    {"type":"retire","grace_ms":20000}

- The broker replies `{"type":"retiring"}`. **A `run` may still come before that,** and is an ordinary
  job. None comes after it, and the calls that hadn't left the broker go to other workers or wait.
- Its jobs go on as usual. `retired` comes once it has ended them all, even those whose calls have
  expired or whose clients have left. The connection stays open, for the worker to close.
- When the grace ends, it's sent a `cancel` for each job that it still holds and hasn't had one for.
  It may still end them with `done` or `failed`. Without `grace_ms`, the grace never ends.
- Retiring can't be undone. A further `retire` gets no reply, and can only end the grace sooner.

A retiring worker may end a job with `canceled`, before or after its grace ends:

| The call | What happens |
|-|-|
| Its client has canceled it | It's `canceled` |
| Otherwise, safe | It's handed back: `retrying`, on another worker. The value is dropped |
| Otherwise, not safe | It's `canceled`, with the value and the `reason` "its worker was retiring" |

### Which worker gets a call

A call goes to the free, suitable worker that's easiest to spare: the one whose rarest function or
label value is shared by the most workers, and then its next rarest. Between equals, it goes to the
one with the most free slots. If none is free or connected, the call waits until its deadline. A
slot that comes free goes to the waiting call that the fewest workers suit, and then to the oldest. A
retiring worker counts in none of this. Both choices are exact, however many calls are waiting.

Every label counts, even one that no call asks for. A worker that alone has a `host` label looks
rarer than two that share a GPU label, so give a label such as `host` to every worker or to none.

### When a worker is lost

| How far the call had got | Safe | Not safe |
|-|-|-|
| It had a slot, but hadn't left the broker | goes to another worker | goes to another worker |
| It had been sent, and has a retry left | `retrying`, on another worker | `uncertain` |
| It had been sent, and has none left | `uncertain` | `uncertain` |
| It had been sent, and its client had canceled | `canceled` | `uncertain` |

Each `retrying` here uses one of the call's `max_retries`, so by default a call that crashes its
workers costs three of them. If it's `uncertain` once they're used up, or with a `max_retries` of 0,
its `reason` is "its worker was lost, and it had no retries left".

- Every way of losing a worker counts, even if it was retiring. The broker can't tell which call was
  to blame, so each call that the worker had been sent uses a retry.
- Being handed back uses none, and works with none left. So does moving a call that hadn't left the
  broker. `attempts` counts the workers that handed it back too, so it may be over `max_retries` + 1.

**A pool that disconnects at once can use several of a safe call's retries.** The broker learns of the
losses one at a time, so it may send the call on to workers that have already gone. When 500 workers
that each held one safe call disconnected together, 155 of the calls ended `uncertain`.
[Retiring](#retiring) the workers avoids that.

## What's proved, and what's tested

The compiler has **proved** the rules in the next five lists, for every order of events. They're about
the broker's state, and the messages that it hands to each connection.

Calls and their answers:

- Each call is either open with no answer, or has exactly one. Only an open call gets progress.
- Until a client leaves or is dropped, its messages stay in order, and none is lost or changed.
- A call is accepted if its id is free, its client is within its quotas, and memory isn't short.
- A client that's within the limits on unread bytes is never dropped for falling behind.
- When a worker ends a job, the open call's client gets that status and value, unless the job is
  handed back or the answer takes the client past a limit on unread bytes. For a spoiled ending, it
  gets `uncertain`, with the reason and no value.
- Ending a job ends no other call, unless that client is dropped. Ending one that the worker doesn't
  hold ends none.
- A client gets each value of progress, unless it has fallen behind.
- An accepted call's `attempts` is the number of times that it was handed to a worker. It's only
  `rejected` if that's 0.
- A call's deadline is the one that was asked for, and never moves. Whenever the deadlines are
  checked, every overdue call ends, and no other.

Jobs and slots:

- A worker is only handed a job if it offers the function, meets the conditions, and holds fewer jobs
  than it has slots.
- A job has its own call's function and arguments. Its `timeout_ms` is the time that's left, to
  within a millisecond, and is never 0.
- No call waits while a worker that suits it, and isn't retiring, has a free slot. A call that has a
  slot has been handed to that worker or is queued for it.

Lost workers:

- A call that isn't safe is handed to a worker at most once, whatever its `max_retries`. If that
  worker is lost while the call is open, it's `uncertain`, even if it had been canceled.
- A call is never retried after more lost workers than its `max_retries`, which is 2 for a safe call
  that gave none. Losing the worker that's running it uses one retry, and nothing else uses any.
- A safe call that hasn't been canceled stays open when its worker is lost, if it has a retry left.
  With none left, it's `uncertain` at once.
- Losing a worker ends no call that it wasn't running.

Retiring:

- A worker that has asked to retire is handed no more jobs. It's handed `retiring` once, and then
  `retired` once, as soon as it holds no job and never sooner. No other worker is handed either.
- Neither a `retire` nor the end of a grace ends a call.
- If a retiring worker says `canceled` for an open call that its client hasn't canceled, a safe call
  stays open and gets `retrying`, even with no retries left. An unsafe one's answer has the `reason`.

The counts behind the broker's choices:

- The broker knows exactly which workers suit a call. For each waiting call, the count that it keeps of
  them is right, however workers come, retire or are lost.
- For each worker that isn't retiring, the broker's count of how many workers share each of its
  functions and label values is right too.

No lookup or sum in src/ can panic, unless a running count overflows 64 bits, or a total of bytes
overflows 128.

**These rules go by the broker's own records** of which jobs a worker holds, and which calls have been
canceled. It's only tested that ending a job frees its slot, that a cancel or a deadline doesn't free
it sooner, and that a call counts as canceled just when its client has asked.

**The proofs stop** at the methods of `Broker`. They don't show that a connection calls the right one
with the right time, is woken when it has something to send, or writes what it's handed. Nor do they
show that anything happens on time, that a loop ends, that memory lasts, or that a library never panics.

The rest is **only tested**. The tests check these things:

- Messages are read and written correctly, up to their size limits, and neither direction of a
  connection holds up the other.
- A spoiled report is recognized, and no part of a long one is kept or taken for a message.
- A lost or stalled peer is noticed, and the timer for deadlines goes off on time.
- A client's calls are answered before the broker ends its connection or shuts down.
- The bytes of open calls are counted, and a client that's past a quota is refused or dropped.
- Cancels reach the worker, including when a grace ends, and no job is canceled twice.
- The `retrying` message and an answer's status and `reason` are right, where the lists above don't
  give them.
- A call gets the worker that's easiest to spare, and a free slot gets the call that should go first.
  The counts are proved, but comparing them to make the choice is only tested.
- Deadlines are kept and answers get through, while a big worker or thousands of workers come or go,
  beside a long and varied backlog.
- A silent worker is lost on time, and an idle connection costs little memory.

The tests compare the broker with a plain model, run it on a simulated network, and run the built
program with 100,000 open calls, with 10,000 workers, with little memory, and with workers that keep
dying or retiring.

One thing is **checked as it runs**: that a worker's id isn't used after its session has ended. If it
were, the process would stop, and so close every connection.

## Known bugs

- **A very slow reader is taken for one that has stopped.** A client with megabytes unread that reads
  ten small answers a second is disconnected after 60 s, and loses them. Twenty a second is enough.
- **Deadlines can still be over 2 s late in two extremes,** and a finished call may then expire.
  - Thousands of workers end a job at the same moment, beside a million different sets of conditions,
    or beside 100,000 that are spread over 1,000 functions which they all offer. With 2,000 workers
    deadlines are under 2 s late, and with 12,000 about 6 s.
  - 100,000 calls that each list hundreds of values move at once, because one worker takes them all or
    is lost, or their client leaves. With 100 values that takes about 1 s, and with 300 up to 3 s.
- **A lost worker's calls can exhaust the memory,** if they list very many values that no other call
  does. Those take about three times as much when they wait as when they run, and nothing is kept in
  reserve for that. With 200 MB, 16,000 such calls of 100 values each got connections reset, and more
  can stop the broker.

## The code

A line comes in through session.stet, which calls a method of the broker. The broker records it in the
ledger, and has placement.stet move calls into free slots. The top of backlog.stet explains how a free
slot finds its call.

| In src/ | What it has |
|-|-|
| main, session | Startup, and each connection's loop |
| link | Reading and writing at once on a connection |
| turnstile | Making workers that come or go take turns with everyone else |
| protocol, matching | The messages, and whether a worker suits a call |
| broker | The shared state, which ties the rest together, and the quotas |
| ledger | Every open call, client and worker, and how far each has got, with the proved rules |
| call, client, worker | One of each, as the ledger records it |
| high_water | When a client's or a worker's tables should shrink |
| placement | Moving calls into free slots |
| roster, holders | Which workers suit a call's function and conditions |
| ranking, vacancies | Which of those workers a call should get |
| backlog, lane | The waiting calls, and which of them a slot should get |
| sieve, index | Which of the backlog's lanes a worker suits |
| tally, census | Counts that are changed and compared 64 at a time, and the size of a set of bits |
| ledger_terms, holders_proofs, tally_proofs | The terms and lemmas that those three modules' claims use |

`stet prove` proves the claims. `stet test` runs the tests in src/, and with `--scripts` it also runs
those in test/. A module's own tests are at its end, or in the .tests file beside it.

| Other tests in src/ | What they have |
|-|-|
| scenes/ | The real main on a simulated network, with a file for each subject |
| scenes/peers.tests, main.tests | The helpers that play clients and workers, and that start the broker |
| model.tests | A plain model of the broker, which the real one has to agree with |
| samples.tests | Random needs and offers |

The scripts in test/ run the built broker on real sockets, with the helpers in harness.py.

| In test/ | What it checks |
|-|-|
| start_and_stop, demo | Exit codes, shutdown, and the programs in demo/ |
| full_sockets, silence | Peers whose sockets are full, or that stop writing or reading |
| retries, retiring | Workers that die or retire |
| big_backlog, big_worker | 100,000 calls that wait, or that one worker holds |
| pool_by_offer, pool_by_backlog | Thousands of workers that come and go, with each mix of functions, or beside each kind of backlog |
| pool_while_others_work, pool_at_its_slowest | The same while other calls finish, or with each coming and going as slow as can be |
| memory_limits, idle | Quotas, running short of memory, and what an idle connection costs |
