#!/usr/bin/env python3
"""Checks that the built broker keeps time beside a backlog in which no two calls are alike."""
import concurrent.futures
import contextlib
import time

from harness import (
    MAX_OPEN_CALLS, Peer, avoiding_three_of, broker, call, client_with_calls, deadlines_kept, pool,
    run, worker,
)

HOSTS = [str(n) for n in range(1000)]


@contextlib.contextmanager
def others_served():
    """Meanwhile a worker for g ends one of ten calls each second, well before their deadlines."""
    busy, client = worker(["g"], slots=10), Peer()
    client.send(*(call(n, "g", timeout_ms=15_000) for n in range(10)))
    jobs = [busy.receive()["job"] for _ in range(10)]

    def end_jobs():
        for job in jobs:
            time.sleep(1)
            busy.send({"type": "done", "job": job})
        return [client.receive()["status"] for _ in jobs]

    with concurrent.futures.ThreadPoolExecutor() as threads, deadlines_kept():
        statuses = threads.submit(end_jobs)
        yield
        assert statuses.result() == ["done"] * 10, statuses.result()


def pool_disconnects():
    with broker():
        workers, owner = pool([["f"]] * len(HOSTS)), client_with_calls(avoiding_three_of(HOSTS))
        for each in workers:
            assert each.receive()["type"] == "run"
        with others_served():
            for each in workers:
                each.close()
        for _ in workers:
            assert owner.receive()["status"] == "uncertain"
        owner.sync()  # No other call has ended.
        owner.close()


def pool_retires():
    with broker():
        workers, owner = pool([["f"]] * len(HOSTS)), client_with_calls(avoiding_three_of(HOSTS))
        for each in workers:
            assert each.receive()["type"] == "run"
        with others_served():
            for each in workers:
                each.send({"type": "retire"})
        for each in workers:
            assert each.receive() == {"type": "retiring"}
        owner.sync()
        owner.close()


def pool_registers():
    with broker():
        owner = client_with_calls(avoiding_three_of(HOSTS))
        with others_served():
            workers = pool([["f"]] * len(HOSTS))
        for host, each in enumerate(workers):
            assert str(host) not in each.receive()["args"]["values"]
            each.sync()
        owner.close()


def beside_another_function():
    def avoiding_a_shard(n):
        condition = {"test": "none_of", "label": "shard", "values": [str(n)]}
        return call(n, "f", timeout_ms=3_600_000, conditions=[condition], args=condition)

    with broker():
        workers, _ = pool([["g"]] * 2000), worker(["f"], slots=1)
        owner = client_with_calls(avoiding_a_shard)
        client = Peer()
        client.send(*(call(n, "g", timeout_ms=5000) for n in range(2000)))
        for each, job in [(each, each.receive()["job"]) for each in workers]:
            each.send({"type": "done", "job": job})
        answers = [client.receive() for _ in workers]
        late = sum((each["status"], each["attempts"]) != ("done", 1) for each in answers)
        assert late == 0, f"{late} calls weren't done"
        owner.close()


def shutdown():
    with broker() as process:
        workers, owner = pool([["f"]] * len(HOSTS)), client_with_calls(avoiding_three_of(HOSTS))
        process.terminate()
        *answers, last = iter(owner.receive, None)
        assert len({each["id"] for each in answers}) == len(answers) == MAX_OPEN_CALLS, len(answers)
        assert last == {"type": "error", "reason": "the broker is shutting down"}
        for each in [owner, *workers]:
            each.close()
        process.wait(10)


run([pool_disconnects, pool_retires, pool_registers, beside_another_function, shutdown])
