#!/usr/bin/env python3
"""Makes a pool's comings and goings as slow as can be. The built broker still has to keep time."""
import json
import random

from harness import (
    Peer, broker, call, client_with_calls, deadlines_kept, lose_half_and_retire_the_rest,
    registration, run,
)

FUNCTIONS = [f"f{n}" for n in range(1000)]
rng = random.Random(1)


def slow_comings_and_goings():
    offers = (
        registration(rng.sample(FUNCTIONS, 500), 1, max_silence_ms=600_000) for _ in range(8000)
    )
    lines = [json.dumps(each).encode() + b"\n" for each in offers]

    def waiting_call(n):
        conditions = [{"test": "absent", "label": str(n)}]
        return call(n, rng.choice(FUNCTIONS), conditions=conditions, timeout_ms=600_000)

    with broker():
        workers, owner = [Peer() for _ in lines], client_with_calls(waiting_call)
        with deadlines_kept():
            for each, line in zip(workers, lines):
                each.socket.sendall(line)
            for each in workers:
                assert each.receive() == {"type": "registered"}
                assert each.receive()["type"] == "run"

            lost, retiring = lose_half_and_retire_the_rest(workers)
            for each in retiring:
                assert each.receive() == {"type": "retiring"}
            for _ in lost:
                assert owner.receive()["status"] == "uncertain"
        owner.close()


run([slow_comings_and_goings])
