#!/usr/bin/env python3
"""Has pools with each mix of functions come and go on the built broker, which has to keep time."""
import random
import time

from harness import (
    Peer, broker, call, deadlines_kept, echo, lose_half_and_retire_the_rest, pool, registration,
    run, worker,
)

FUNCTIONS = [f"f{n}" for n in range(1000)]


def pool_with_unsafe_calls_lost():
    with broker():
        workers = [worker(FUNCTIONS, 1, {"host": str(n)}) for n in range(500)]
        client = Peer()
        client.send(*(call(n, "f0") for n in range(500)))
        for each in workers:
            assert each.receive()["type"] == "run"
        for each in workers:
            each.close()
        for _ in workers:
            assert client.receive()["status"] == "uncertain"


def pool_with_safe_calls_lost():
    with broker():
        workers, client = pool([FUNCTIONS] * 2000), Peer()
        client.send(*(call(n, "f0", safe=True) for n in range(2000)))
        for each in workers:
            assert each.receive()["type"] == "run"

        with deadlines_kept():
            start = time.monotonic()
            for each in workers:
                each.close()
            news = [client.receive() for _ in workers]
            took = time.monotonic() - start
            assert took < 5, f"the last retrying came after {took:.1f} s"
        assert sorted(news, key=lambda each: int(each["id"])) == [
            {"type": "retrying", "id": str(n)} for n in range(2000)
        ]
        client.sync()

        echo(worker(["f0"], slots=2000), 2000)
        for _ in workers:
            answer = client.receive()
            assert (answer["status"], answer["attempts"]) == ("done", 2), answer


def come_and_go(offers):
    """Calls are placed between the comings and goings, and have free slots to choose from."""
    with broker(), deadlines_kept():
        workers, client = [Peer() for _ in offers], Peer()
        client.sync()  # The listener accepts about a connection a millisecond, which isn't timed.
        start = time.monotonic()
        for n, (each, functions) in enumerate(zip(workers, offers)):
            each.send(registration(functions, 2, {"host": str(n), "rack": str(n // 20)}))
            assert each.receive() == {"type": "registered"}
            client.send(call(n, functions[0], safe=True, max_retries=100))
            assert time.monotonic() - start < 15, f"only {n} workers had joined after 15 s"
        client.sync()

        start = time.monotonic()
        _, retiring = lose_half_and_retire_the_rest(workers)
        for each in retiring:
            assert {"type": "retiring"} in iter(each.receive, None)
            each.close()
        took = time.monotonic() - start
        assert took < 5, f"the pool took {took:.1f} s to go"
        client.close()


def alike_workers():
    come_and_go([FUNCTIONS] * 2000)


def workers_with_a_function_of_their_own():
    come_and_go([FUNCTIONS[1:] + [f"own{n}"] for n in range(2000)])


def workers_that_all_differ():
    rng = random.Random(1)
    come_and_go([rng.sample(FUNCTIONS, 500) for _ in range(2000)])


def many_small_workers():
    come_and_go([FUNCTIONS[:20]] * 10_000)


run([
    pool_with_unsafe_calls_lost,
    pool_with_safe_calls_lost,
    alike_workers,
    workers_with_a_function_of_their_own,
    workers_that_all_differ,
    many_small_workers,
])
