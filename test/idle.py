#!/usr/bin/env python3
"""Checks that a connection to the built broker costs little memory once it's idle."""
from harness import Peer, broker, call, run, worker

LARGE = "x" * 1_000_000


def expect_done(client, tag):
    answer = client.receive()
    assert (answer["id"], answer["status"]) == (str(tag), "done"), answer
    return answer


def idle_clients():
    """Each client makes one large call and stays, beside a worker that holds ten long ones."""
    with broker(memory="200M"):
        busy, owner = worker(["f"], slots=11), Peer()
        owner.send(*(call(n, "f") for n in range(10)))
        long_jobs = [busy.receive()["job"] for _ in range(10)]
        clients = []
        for n in range(400):
            clients.append(Peer())
            clients[n].send(call(n, "f", args=LARGE))
            job = busy.receive()
            assert job, f"the worker was disconnected at call {n}"
            busy.send({"type": "done", "job": job["job"]})
            expect_done(clients[n], n)

        for n, job in enumerate(long_jobs):
            busy.send({"type": "done", "job": job})
            expect_done(owner, n)


def idle_workers():
    """Each worker sends one large value and stays."""
    with broker(memory="200M"):
        client, workers = Peer(), []
        for n in range(400):
            workers.append(worker([f"f{n}"], slots=1))
            client.send(call(n, f"f{n}"))
            workers[n].send({"type": "done", "job": workers[n].receive()["job"], "value": LARGE})
            assert expect_done(client, n)["value"] == LARGE
        for each in workers:
            each.sync()


run([idle_clients, idle_workers])
