#!/usr/bin/env python3
"""Runs the built broker on real sockets, with its largest messages, a crowd, and workers that die."""
import collections
import contextlib
import json
import random
import select
import signal

from harness import (
    MAX_LINE, MAX_OPEN_CALLS, Peer, avoiding_three_of, broker, call, client_with_calls,
    deadlines_kept, echo, in_background, memory, run, safe_call, worker,
)


def longest_lines():
    """The client writes everything before it reads, and the worker does one thing at a time."""
    with broker():
        in_background(echo, worker(["echo"], slots=12), 12)
        client = Peer()
        padding = "x" * (MAX_LINE - len(json.dumps(call(10, "echo", args=""))))
        client.send(*(call(n, "echo", args=padding) for n in range(10, 22)))
        for _ in range(12):
            assert client.receive()["value"] == padding


def fullest_backlog():
    with broker():
        client = client_with_calls(lambda n: call(n, "echo", args=n))
        client.send(call(MAX_OPEN_CALLS, "echo"))
        last = client.receive()
        assert (last["id"], last["status"]) == (str(MAX_OPEN_CALLS), "rejected"), last

        in_background(echo, worker(["echo"], slots=100), MAX_OPEN_CALLS)
        for n in range(MAX_OPEN_CALLS):
            answer = client.receive()
            assert (answer["id"], answer["value"]) == (str(n), n), answer


def many_needs():
    """No two calls have the same conditions."""
    with broker():
        client = client_with_calls(
            lambda n: call(n, "echo", conditions=[{"test": "absent", "label": str(n)}])
        )
        in_background(echo, worker(["echo"], slots=100), MAX_OPEN_CALLS)
        for n in range(MAX_OPEN_CALLS):
            assert client.receive()["id"] == str(n)


def many_audiences():
    """Each call avoids three of a hundred busy hosts, and then a worker joins with room for all."""
    with broker():
        hosts = [str(n) for n in range(100)]
        workers = [worker(["f"], 1, {"host": host}) for host in hosts]
        client = client_with_calls(avoiding_three_of(hosts))
        large = worker(["f"], slots=MAX_OPEN_CALLS)
        for _ in range(MAX_OPEN_CALLS - len(workers)):
            assert large.receive()["type"] == "run"


def many_workers():
    with broker():
        functions = [f"f{n}" for n in range(1000)]
        workers = [worker(functions, 1, {"host": str(n)}) for n in range(500)]
        client = Peer()
        client.send(*(call(n, "f0") for n in range(500)))
        for each in workers:
            assert each.receive()["type"] == "run"
        for each in workers:
            each.close()
        for _ in workers:
            assert client.receive()["status"] == "uncertain"


def big_worker_lost():
    """A deadline is kept to about a second while a worker with the most jobs is lost in a crowd."""
    with broker():
        big = worker(["f"], slots=MAX_OPEN_CALLS)
        owner = client_with_calls(safe_call)
        for _ in range(MAX_OPEN_CALLS):
            assert big.receive()["type"] == "run"
        crowd = [worker(["g"], slots=1) for _ in range(6000)]

        with deadlines_kept(within=1):
            big.close()
            for n in range(MAX_OPEN_CALLS):
                assert owner.receive() == {"type": "retrying", "id": str(n)}
        owner.sync()

        client = Peer()
        client.send(call("b", "g"))
        echo(crowd[0], 1)
        assert client.receive()["status"] == "done"
        for each in [owner, *crowd]:
            each.close()


def dying_workers():
    """Checks the rules from outside, while workers keep vanishing with jobs in hand."""
    count, slots = 1500, 3
    received, broken_rules = [], []

    def live_and_die(zone, rng):
        with contextlib.suppress(OSError):  # The broker stops when the test is over.
            while True:
                peer = Peer()
                peer.send({
                    "type": "register", "functions": ["f"], "slots": slots, "labels": {"zone": zone},
                })
                held = []
                while rng.random() > 0.05:
                    # Whatever comes before the pong was sent while these jobs were held.
                    peer.send({"type": "ping"})
                    for message in iter(peer.receive, {"type": "pong"}):
                        if message is None:
                            return
                        if message["type"] == "run":
                            held.append(message["job"])
                            received.append(message["args"]["tag"])
                            if len(held) > slots or message["args"]["zone"] != zone:
                                broken_rules.append(message)
                    if held:
                        peer.send({"type": "done", "job": held.pop(rng.randrange(len(held)))})
                peer.close()

    with broker() as process:
        clients = [Peer() for _ in range(3)]
        for c, client in enumerate(clients):
            for n in range(count):
                tag, zone = f"{c}-{n}", "ab"[n // 2 % 2]
                condition = {"test": "one_of", "label": "zone", "values": [zone]}
                args = {"tag": tag, "zone": zone}
                retries = {"safe": True, "max_retries": 100} if n % 2 == 0 else {}
                client.send(call(tag, "f", args=args, conditions=[condition], **retries))
        for seed, zone in enumerate("aabb"):
            in_background(live_and_die, zone, random.Random(seed))

        answers = {}
        for c, client in enumerate(clients):
            while len(answers) < count * (c + 1):
                message = client.receive()
                assert message["id"] not in answers, message
                if message["type"] == "answer":
                    answers[message["id"]] = message
            client.sync()

    assert not broken_rules, broken_rules
    times = collections.Counter(received)
    for tag, answer in answers.items():
        assert times[tag] <= answer["attempts"], answer
        if int(tag.split("-")[1]) % 2 == 0:
            assert answer["status"] == "done", answer
        else:
            assert answer["status"] in ("done", "uncertain") and answer["attempts"] == 1, answer
    assert any(answer["attempts"] > 1 for answer in answers.values())
    assert any(answer["status"] == "uncertain" for answer in answers.values())


def answers_during_a_burst():
    """A client that reads all that it's sent isn't dropped, however many calls it sends at once."""
    with broker():
        busy = worker(["f"], slots=400)
        client = Peer()
        client.send(*(call(n, "f") for n in range(400)))
        jobs = [busy.receive()["job"] for _ in range(400)]
        client.send(*(call(n, "nobody") for n in range(400, 10_000)))
        answers = 0
        while answers < 400:
            if jobs and not select.select([client.socket], [], [], 0)[0]:
                line = b'{"type":"done","job":%d,"value":"%b"}\n' % (jobs.pop(), b"x" * 1_000_000)
                busy.socket.sendall(line)
            else:
                piece = client.socket.recv(MAX_LINE)
                assert piece, f"dropped after {answers} lines"
                answers += piece.count(b"\n")


def worker_with_full_socket(client):
    """Returns a worker with more jobs than its socket holds, and the job of the client's call a."""
    busy = worker(["f"], slots=17)
    client.send(call("a", "f"))
    job = busy.receive()["job"]
    client.send(*(call(n, "f", args="x" * 1_000_000) for n in range(16)))
    client.sync()
    return busy, job


def answer_behind_large_jobs():
    with broker():
        client = Peer()
        busy, job = worker_with_full_socket(client)
        busy.send({"type": "done", "job": job})
        answer = client.receive()
        assert (answer["id"], answer["status"]) == ("a", "done"), answer
        busy.close()


def lines_from_full_sockets():
    """Each line has its effect though its sender's socket is full, even if a worker then goes."""
    for leaves in (False, True):
        for kind in ("progress", "done", "failed", "canceled"):
            with broker() as process:
                client = Peer()
                busy, job = worker_with_full_socket(client)
                process.send_signal(signal.SIGSTOP)  # It's to find the line and the reset together.
                busy.send({"type": kind, "job": job, "value": 7})
                if leaves:
                    busy.close()
                process.send_signal(signal.SIGCONT)
                news = client.receive()
                assert (news.get("status", news["type"]), news.get("value")) == (kind, 7), news
                busy.close()

    for line, order in ((call("b", "f"), "run"), ({"type": "cancel", "id": "a"}, "cancel")):
        with broker():
            busy = worker(["f"], slots=17)
            deaf = Peer()
            deaf.send(*(call(tag, "f") for tag in [*range(16), "a"]))
            for job in [busy.receive() for _ in range(17)][:16]:
                busy.send({"type": "done", "job": job["job"], "value": "x" * 1_000_000})
            busy.sync()
            deaf.send(line)
            assert busy.receive()["type"] == order
            deaf.close()


def endless_report():
    """A report of 200 MiB costs only its job and a few MiB, even if its worker's socket is full."""
    for is_full in (False, True):
        with broker() as process:
            client = Peer()
            if is_full:
                busy, job = worker_with_full_socket(client)
            else:
                busy = worker(["f"], slots=2)
                client.send(call("a", "f", safe=True), call("b", "f"), call("c", "f", args="c"))
                job, _ = (busy.receive()["job"] for _ in range(2))
            before = memory(process, peak=True)
            busy.socket.sendall(b'{"type":"done","job":%d,"value":' % job)
            for _ in range(200):
                busy.socket.sendall(b" " * MAX_LINE)
            busy.socket.sendall(b'{"type":"done","job":%d}' % (job + 1))
            client.sync()

            busy.socket.sendall(b"\n")
            answer = client.receive()
            assert (answer["id"], answer["status"]) == ("a", "uncertain"), answer
            assert str(MAX_LINE) in answer["reason"], answer
            client.sync()
            assert is_full or busy.receive()["args"] == "c"
            growth = memory(process, peak=True) - before
            assert growth < 8 << 20, growth
            busy.close()


def most_unread_answers():
    """With memory to spare, a client may leave 256 MiB unread, and is dropped past that."""
    with broker():
        padding = "x" * 1_000_000
        busy = worker(["f"], slots=321)
        deaf = Peer()
        deaf.send(*(call(n, "f") for n in range(321)))
        jobs = [busy.receive()["job"] for _ in range(321)]
        for job in jobs[:268]:
            busy.send({"type": "done", "job": job, "value": padding})
        busy.sync()

        # The sockets hold some answers too. The last job is still running when the client is dropped.
        for job in jobs[268:-1]:
            busy.send({"type": "done", "job": job, "value": padding})
        assert {"type": "cancel", "job": jobs[-1]} in iter(busy.receive, None)
        deaf.close()


def calls_fill_memory():
    with broker(memory_limit="200M"):
        client = Peer()
        for n in range(200):
            client.send(call(n, "nobody", args="x" * 1_000_000))
        assert client.receive()["reason"] == "the broker is full"
        client.close()


def answers_fill_memory():
    """A client that never reads is dropped, and the others are served."""
    with broker(memory_limit="200M"):
        padding = "x" * 1_000_000
        busy = worker(["f"], slots=300)
        deaf = Peer()
        deaf.send(*(call(n, "f") for n in range(300)))
        for job in [busy.receive() for _ in range(300)]:
            busy.send({"type": "done", "job": job["job"], "value": padding})
        busy.send({"type": "ping"})
        assert any(each["type"] == "cancel" for each in list(iter(busy.receive, {"type": "pong"})))

        in_background(echo, worker(["echo"], slots=1), 1)
        client = Peer()
        client.send(call(0, "echo"))
        assert client.receive()["status"] == "done"
        deaf.close()


def unfinished_lines_fill_memory():
    """A client that's ended for want of memory, partway through a line, still gets its answers.

    This fills just over half of the memory. Near the limit, the runtime resets connections instead.
    """
    with broker(memory_limit="200M"):
        hog = client_with_calls(lambda n: call(n, "nobody", args="x" * 1_000_000), count=85)
        clients = [Peer() for _ in range(30)]
        for client in clients:
            client.send(call("a", "nobody"))
            client.sync()
        for client in clients:
            client.socket.sendall(b" " * 1_000_000)

        ended, _, _ = select.select([client.socket for client in clients], [], [], 30)
        assert ended
        for client in clients:
            if client.socket in ended:
                answer = client.receive()
                assert (answer.get("id"), answer.get("status")) == ("a", "rejected"), answer
                assert client.receive() == {"type": "error", "reason": "the broker is full"}
        for client in [hog, *clients]:
            client.close()


def at_the_memory_limit():
    """Each client is answered or disconnected. One that's left waiting times this out."""
    with broker(memory_limit="200M"):
        hog = client_with_calls(lambda n: call(n, "nobody", args="x" * 1_000_000), count=85)
        clients = [Peer() for _ in range(400)]
        for client in clients:
            client.send(call("a", "nobody", timeout_ms=2000))

        def send_part_of_a_line(client):
            with contextlib.suppress(ConnectionError):
                client.socket.sendall(b" " * 1_000_000)

        for client in clients[100:]:
            in_background(send_part_of_a_line, client)
        for client in clients:
            with contextlib.suppress(ConnectionError):
                for message in iter(client.receive, None):
                    if message["type"] == "answer":
                        break
        for client in [hog, *clients]:
            client.close()


def shutdown():
    with broker() as process:
        client = client_with_calls(lambda n: call(n, "nobody"), count=10_000)
        process.terminate()
        *answers, last = iter(client.receive, None)
        assert [each["id"] for each in answers] == [str(n) for n in range(10_000)]
        assert last == {"type": "error", "reason": "the broker is shutting down"}
        client.close()
        process.wait(10)


run([
    longest_lines,
    fullest_backlog,
    many_needs,
    many_audiences,
    many_workers,
    big_worker_lost,
    dying_workers,
    answers_during_a_burst,
    answer_behind_large_jobs,
    lines_from_full_sockets,
    endless_report,
    most_unread_answers,
    calls_fill_memory,
    answers_fill_memory,
    unfinished_lines_fill_memory,
    at_the_memory_limit,
    shutdown,
])
