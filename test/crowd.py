#!/usr/bin/env python3
"""Has so many workers come and go that it takes the built broker seconds. It still has to keep time."""
import json
import random

from harness import MAX_OPEN_CALLS, Peer, broker, call, deadlines_kept, registration, run

FUNCTIONS = [f"f{n}" for n in range(1000)]


def slow_comings_and_goings():
    rng, owner_calls = random.Random(1), []
    for n in range(MAX_OPEN_CALLS):
        condition = {"test": "absent", "label": str(n)}
        owner_calls.append(call(n, rng.choice(FUNCTIONS), conditions=[condition], timeout_ms=600_000))
    offers = [registration(rng.sample(FUNCTIONS, 500), 1, max_silence_ms=600_000) for _ in range(8000)]
    lines = [json.dumps(each).encode() + b"\n" for each in offers]

    with broker():
        workers, owner = [Peer() for _ in lines], Peer()
        owner.send(*owner_calls)
        owner.sync()
        with deadlines_kept():
            for each, line in zip(workers, lines):
                each.socket.sendall(line)
            for each in workers:
                assert each.receive() == {"type": "registered"}
                assert each.receive()["type"] == "run"

            for lost, retiring in zip(workers[::2], workers[1::2]):
                lost.close()
                retiring.send({"type": "retire"})
            for each in workers[1::2]:
                assert each.receive() == {"type": "retiring"}
            for _ in workers[::2]:
                assert owner.receive()["status"] == "uncertain"
        owner.close()


run([slow_comings_and_goings])
