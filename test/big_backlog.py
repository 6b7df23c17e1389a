#!/usr/bin/env python3
"""Checks that the built broker gets through the longest backlog that a client may have."""
from harness import (
    MAX_OPEN_CALLS, Peer, avoiding_three_of, broker, call, client_with_calls, echo, in_background,
    pool, run, worker,
)


def fullest_backlog():
    with broker():
        client = client_with_calls(lambda n: call(n, "echo", args=n))
        client.send(call(MAX_OPEN_CALLS, "echo"))
        last = client.receive()
        assert (last["id"], last["status"]) == (str(MAX_OPEN_CALLS), "rejected"), last

        in_background(echo, worker(["echo"], slots=100), MAX_OPEN_CALLS)
        for n in range(MAX_OPEN_CALLS):
            answer = client.receive()
            assert (answer["id"], answer["value"]) == (str(n), n), answer


def many_needs():
    """No two calls have the same conditions."""
    with broker():
        client = client_with_calls(
            lambda n: call(n, "echo", conditions=[{"test": "absent", "label": str(n)}])
        )
        in_background(echo, worker(["echo"], slots=100), MAX_OPEN_CALLS)
        for n in range(MAX_OPEN_CALLS):
            assert client.receive()["id"] == str(n)


def many_sets_of_takers():
    """Each call avoids three of a hundred busy hosts, and then a worker joins with room for all."""
    with broker():
        hosts = [str(n) for n in range(100)]
        workers = [worker(["f"], 1, {"host": host}) for host in hosts]
        client = client_with_calls(avoiding_three_of(hosts))
        large = worker(["f"], slots=MAX_OPEN_CALLS)
        for _ in range(MAX_OPEN_CALLS - len(workers)):
            assert large.receive()["type"] == "run"


def beside_another_function():
    def avoiding_a_shard(n):
        condition = {"test": "none_of", "label": "shard", "values": [str(n)]}
        return call(n, "f", timeout_ms=3_600_000, conditions=[condition], args=condition)

    with broker():
        workers, _ = pool([["g"]] * 2000), worker(["f"], slots=1)
        owner = client_with_calls(avoiding_a_shard)
        client = Peer()
        client.send(*(call(n, "g", timeout_ms=5000) for n in range(2000)))
        for each, job in [(each, each.receive()["job"]) for each in workers]:
            each.send({"type": "done", "job": job})
        answers = [client.receive() for _ in workers]
        late = sum((each["status"], each["attempts"]) != ("done", 1) for each in answers)
        assert late == 0, f"{late} calls weren't done"
        owner.close()


run([fullest_backlog, many_needs, many_sets_of_takers, beside_another_function])
