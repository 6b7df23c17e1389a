#!/usr/bin/env python3
"""Checks that deadlines are kept while one worker that holds 100,000 jobs comes or goes."""
import random

from harness import (
    MAX_OPEN_CALLS, Peer, broker, call, client_with_calls, deadlines_kept, echo, on_host,
    out_of_retries, run, safe_call, worker,
)


def big_worker_lost():
    """A deadline is kept to about a second while a worker with the most jobs is lost in a crowd."""
    with broker():
        big = worker(["f"], slots=MAX_OPEN_CALLS)
        owner = client_with_calls(safe_call)
        for _ in range(MAX_OPEN_CALLS):
            assert big.receive()["type"] == "run"
        crowd = [worker(["g"], slots=1) for _ in range(6000)]

        with deadlines_kept(within=1):
            big.close()
            for n in range(MAX_OPEN_CALLS):
                assert owner.receive() == {"type": "retrying", "id": str(n)}
        owner.sync()

        client = Peer()
        client.send(call("b", "g"))
        echo(crowd[0], 1)
        assert client.receive()["status"] == "done"
        for each in [owner, *crowd]:
            each.close()


def big_worker_retires():
    """Deadlines are kept to about a second while a worker in a crowd hands back the most jobs."""
    with broker():
        big = worker(["f"], slots=MAX_OPEN_CALLS)
        owner = client_with_calls(safe_call)
        jobs = [big.receive()["job"] for _ in range(MAX_OPEN_CALLS)]
        crowd = [worker(["g"], slots=1) for _ in range(6000)]

        with deadlines_kept(within=1, timeout_ms=20):
            big.send({"type": "retire", "grace_ms": 100})
            assert big.receive() == {"type": "retiring"}
            for job in jobs:
                assert big.receive() == {"type": "cancel", "job": job}
            big.send(*({"type": "canceled", "job": job} for job in jobs))
            assert big.receive() == {"type": "retired"}

        for n in range(MAX_OPEN_CALLS):
            assert owner.receive() == {"type": "retrying", "id": str(n)}
        owner.sync()
        for each in [owner, *crowd]:
            each.close()


def most_calls_run_out():
    """Deadlines are kept to about a second while the most calls use up their retries together."""
    with broker():
        owner = client_with_calls(safe_call)
        for attempt in (1, 2, 3):
            big = worker(["f"], slots=MAX_OPEN_CALLS)
            for _ in range(MAX_OPEN_CALLS):
                assert big.receive()["attempt"] == attempt

            with deadlines_kept(within=1, timeout_ms=20):
                big.close()
                for n in range(MAX_OPEN_CALLS):
                    retrying = {"type": "retrying", "id": str(n)}
                    assert owner.receive() == (retrying if attempt < 3 else out_of_retries(n, 3))
        owner.sync()


def big_worker_with_long_conditions():
    """One worker takes the most calls, each of which lists 100 values, and is then lost."""
    hosts, rng = [f"h{n}" for n in range(1000)], random.Random(1)

    def long_call(n):
        return call(n, "f", safe=True, conditions=[on_host("none_of", rng.sample(hosts, 100))])

    with broker():
        owner = client_with_calls(long_call)
        with deadlines_kept():
            big = worker(["f"], slots=MAX_OPEN_CALLS)
            for _ in range(MAX_OPEN_CALLS):
                assert big.receive()["type"] == "run"
            big.close()
            for n in range(MAX_OPEN_CALLS):
                assert owner.receive() == {"type": "retrying", "id": str(n)}
        owner.close()


run([big_worker_lost, big_worker_retires, most_calls_run_out, big_worker_with_long_conditions])
