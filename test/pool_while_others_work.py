#!/usr/bin/env python3
"""Checks that other calls get their values while a pool comes or goes beside a varied backlog."""
import concurrent.futures
import contextlib
import time

from harness import (
    Peer, avoiding_three_of, broker, call, client_with_calls, deadlines_kept, pool, run, worker,
)

HOSTS = [str(n) for n in range(1000)]


@contextlib.contextmanager
def others_served():
    """Meanwhile a worker for g ends one of ten calls each second, well before their deadlines."""
    busy, client = worker(["g"], slots=10), Peer()
    client.send(*(call(n, "g", timeout_ms=15_000) for n in range(10)))
    jobs = [busy.receive()["job"] for _ in range(10)]

    def end_jobs():
        for job in jobs:
            time.sleep(1)
            busy.send({"type": "done", "job": job})
        return [client.receive()["status"] for _ in jobs]

    with concurrent.futures.ThreadPoolExecutor() as threads, deadlines_kept():
        statuses = threads.submit(end_jobs)
        yield
        assert statuses.result() == ["done"] * 10, statuses.result()


def pool_disconnects():
    with broker():
        workers, owner = pool([["f"]] * len(HOSTS)), client_with_calls(avoiding_three_of(HOSTS))
        for each in workers:
            assert each.receive()["type"] == "run"
        with others_served():
            for each in workers:
                each.close()
        for _ in workers:
            assert owner.receive()["status"] == "uncertain"
        owner.sync()  # No other call has ended.
        owner.close()


def pool_retires():
    with broker():
        workers, owner = pool([["f"]] * len(HOSTS)), client_with_calls(avoiding_three_of(HOSTS))
        for each in workers:
            assert each.receive()["type"] == "run"
        with others_served():
            for each in workers:
                each.send({"type": "retire"})
        for each in workers:
            assert each.receive() == {"type": "retiring"}
        owner.sync()
        owner.close()


def pool_registers():
    with broker():
        owner = client_with_calls(avoiding_three_of(HOSTS))
        with others_served():
            workers = pool([["f"]] * len(HOSTS))
        for host, each in enumerate(workers):
            assert str(host) not in each.receive()["args"]["values"]
            each.sync()
        owner.close()


run([pool_disconnects, pool_retires, pool_registers])
