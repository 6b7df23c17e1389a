#!/usr/bin/env python3
"""Puts a pool through its whole life beside each kind of backlog, on the built broker."""
import random
import time

from harness import (
    MAX_OPEN_CALLS, Peer, broker, call, client_with_calls, deadlines_kept,
    lose_half_and_retire_the_rest, on_host, pool, run,
)

HOSTS = [str(n) for n in range(2000)]
rng = random.Random(1)


def beside(conditions, count=MAX_OPEN_CALLS, functions=["f"]):
    """All at once, the pool joins, runs a call each for another client, and retires or is lost."""
    def waiting_call(n):
        return call(n, rng.choice(functions), conditions=conditions(n), timeout_ms=600_000)

    with broker():
        owner, client = client_with_calls(waiting_call, count), Peer()
        with deadlines_kept():
            workers = pool([["g", *functions]] * len(HOSTS))
            start = time.monotonic()
            client.send(*(
                call(host, "g", args="g", conditions=[on_host("one_of", [host])], timeout_ms=5000)
                for host in HOSTS
            ))
            client.sync()
            for each in workers:
                job = {}
                while job.get("args") != "g":
                    job = each.receive()
                    assert time.monotonic() - start < 5, "the pool had no time to run its calls"
                    each.send({"type": "done", "job": job["job"]})
            assert all(client.receive()["status"] == "done" for _ in workers)

            _, retiring = lose_half_and_retire_the_rest(workers)
            for each in retiring:
                assert {"type": "retiring"} in iter(each.receive, None)
        owner.close()


def calls_for_most_workers():
    beside(lambda _: [on_host("none_of", rng.sample(HOSTS, 3))])


def calls_for_a_few_workers():
    beside(lambda _: [on_host("one_of", rng.sample(HOSTS, 3))])


def calls_for_no_worker():
    beside(lambda n: [{"test": "present", "label": "host"}, {"test": "present", "label": str(n)}])


def calls_to_many_functions():
    beside(lambda _: [on_host("none_of", rng.sample(HOSTS, 3))], functions=HOSTS[:999])


def calls_with_the_longest_conditions():
    others = [f"x{n}" for n in range(99)]
    beside(lambda _: [on_host("none_of", [host, *others]) for host in rng.sample(HOSTS, 100)], 500)


run([
    calls_for_most_workers,
    calls_for_a_few_workers,
    calls_for_no_worker,
    calls_to_many_functions,
    calls_with_the_longest_conditions,
])
