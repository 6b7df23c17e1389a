#!/usr/bin/env python3
"""Checks that a connection to the built broker costs little memory once it's idle."""
import itertools
import json
import time

from harness import Peer, broker, call, memory, registration, run, worker

LARGE = "x" * 1_000_000


def expect_done(client, tag):
    answer = client.receive()
    assert (answer["id"], answer["status"]) == (str(tag), "done"), answer
    return answer


def idle_clients():
    """Each client makes one large call and stays, beside a worker that holds ten long ones."""
    with broker(memory_limit="200M"):
        busy, owner = worker(["f"], slots=11), Peer()
        owner.send(*(call(n, "f") for n in range(10)))
        long_jobs = [busy.receive()["job"] for _ in range(10)]
        clients = []
        for n in range(400):
            clients.append(Peer())
            clients[n].send(call(n, "f", args=LARGE))
            job = busy.receive()
            assert job, f"the worker was disconnected at call {n}"
            busy.send({"type": "done", "job": job["job"]})
            expect_done(clients[n], n)

        for n, job in enumerate(long_jobs):
            busy.send({"type": "done", "job": job})
            expect_done(owner, n)


def idle_workers():
    """Each worker sends one large value and stays."""
    with broker(memory_limit="200M"):
        client, workers = Peer(), []
        for n in range(400):
            workers.append(worker([f"f{n}"], slots=1))
            client.send(call(n, f"f{n}"))
            workers[n].send({"type": "done", "job": workers[n].receive()["job"], "value": LARGE})
            assert expect_done(client, n)["value"] == LARGE
        for each in workers:
            each.sync()


def talk(function, padding, count, fate):
    """Makes a client and a worker that exchange every kind of line, and then fall idle.

    Each line that they send has `padding` blanks. They get through `count` calls at once, and
    leave one more open.
    """
    def send(peer, *messages):
        peer.socket.sendall(b"".join(
            json.dumps(each).encode() + b" " * padding + b"\n" for each in messages
        ))

    client, busy = Peer(), Peer()
    load = "x" * (1_000_000 - padding) if count == 1 else None
    send(client, *(call(n, function, args=load) for n in range(count)))
    send(client, call("open", function), {"type": "ping"})
    assert client.receive() == {"type": "pong"}
    send(busy, registration([function], count + 1, max_silence_ms=600_000))
    assert busy.receive() == {"type": "registered"}
    jobs = [busy.receive()["job"] for _ in range(count + 1)][:count]
    if fate == "canceled":
        send(client, *({"type": "cancel", "id": str(n)} for n in range(count)))
        for job in jobs:
            assert busy.receive() == {"type": "cancel", "job": job}
    else:
        send(busy, {"type": "progress", "job": jobs[0], "value": load})
        assert client.receive()["type"] == "progress"

    spoiler = {"unknown": 1} if fate == "uncertain" else {}
    kind = "done" if spoiler else fate
    send(busy, *({"type": kind, "job": job, "value": load, **spoiler} for job in jobs))
    for _ in jobs:
        assert client.receive()["status"] == fate
    if count == 1:
        send(client, call("last", function, args=load, timeout_ms=-1 if spoiler else 0))
        assert client.receive()["status"] == ("rejected" if spoiler else "expired")
    return client, busy


def any_history():
    """Whatever has passed over it, an idle connection costs under 40 KiB."""
    pairs, excesses = 40, []
    sizes = [(0, 1), (60_000, 1), (1_000_000, 1), (0, 2000)]
    for (padding, count), fate in itertools.product(sizes, ["done", "canceled", "uncertain"]):
        with broker() as process:
            peers = [talk(f"warm{n}", padding, count, fate) for n in range(5)]
            before = memory(process)
            peers += [talk(f"f{n}", padding, count, fate) for n in range(pairs)]
            give_up_at = time.monotonic() + 5  # A buffer is only freed after a second's quiet.
            while (cost := (memory(process) - before) // (2 * pairs)) >= 40 << 10:
                if time.monotonic() > give_up_at:
                    excesses.append(f"{cost >> 10} KiB, after {padding=} {count=} {fate=}")
                    break
                time.sleep(0.1)
    assert not excesses, "\n".join(excesses)


run([idle_clients, idle_workers, any_history])
