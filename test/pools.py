#!/usr/bin/env python3
"""Has thousands of workers come and go at once on the built broker, which has to keep time."""
import time

from harness import Peer, broker, call, deadlines_kept, echo, pool, run, worker

FUNCTIONS = [f"f{n}" for n in range(1000)]


def pool_with_safe_calls_lost():
    with broker():
        workers, client = pool([FUNCTIONS] * 2000), Peer()
        client.send(*(call(n, "f0", safe=True) for n in range(2000)))
        for each in workers:
            assert each.receive()["type"] == "run"

        with deadlines_kept():
            start = time.monotonic()
            for each in workers:
                each.close()
            news = [client.receive() for _ in workers]
            took = time.monotonic() - start
            assert took < 5, f"the last retrying came after {took:.1f} s"
        assert sorted(news, key=lambda each: int(each["id"])) == [
            {"type": "retrying", "id": str(n)} for n in range(2000)
        ]
        client.sync()

        echo(worker(["f0"], slots=2000), 2000)
        for _ in workers:
            answer = client.receive()
            assert (answer["status"], answer["attempts"]) == ("done", 2), answer


run([pool_with_safe_calls_lost])
