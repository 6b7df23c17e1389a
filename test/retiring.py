#!/usr/bin/env python3
"""Retires workers of the built broker: with a full socket, at full size, under load, and the demo's."""
import collections
import concurrent.futures
import contextlib
import os
import random
import subprocess
import sys
import threading
import time

from harness import (
    MAX_OPEN_CALLS, PORT, Peer, broker, call, client_with_calls, deadlines_kept, run, safe_call,
    worker,
)


def retiring_with_full_socket():
    """The calls that hadn't left the broker go to another worker, though none is safe."""
    with broker():
        old = worker(["f"], slots=200)
        client = Peer()
        client.send(*(call(n, "f", args="x" * 500_000) for n in range(200)))
        client.sync()
        new = worker(["f"], slots=200)
        old.send({"type": "retire"})
        moved = [new.receive()]
        kept = list(iter(old.receive, {"type": "retiring"}))
        moved += [new.receive() for _ in range(199 - len(kept))]
        assert len({job["job"] for job in kept + moved}) == 200

        for peer, jobs in ((old, kept), (new, moved)):
            peer.send(*({"type": "done", "job": job["job"]} for job in jobs))
        assert old.receive() == {"type": "retired"}
        for _ in range(200):
            answer = client.receive()
            assert (answer.get("status"), answer.get("attempts")) == ("done", 1), answer
        for each in (old, new, client):
            each.sync()


def big_worker_retires():
    """Deadlines are kept to about a second while a worker in a crowd hands back the most jobs."""
    with broker():
        big = worker(["f"], slots=MAX_OPEN_CALLS)
        owner = client_with_calls(safe_call)
        jobs = [big.receive()["job"] for _ in range(MAX_OPEN_CALLS)]
        crowd = [worker(["g"], slots=1) for _ in range(6000)]

        with deadlines_kept(within=1, timeout_ms=20):
            big.send({"type": "retire", "grace_ms": 100})
            assert big.receive() == {"type": "retiring"}
            for job in jobs:
                assert big.receive() == {"type": "cancel", "job": job}
            big.send(*({"type": "canceled", "job": job} for job in jobs))
            assert big.receive() == {"type": "retired"}

        for n in range(MAX_OPEN_CALLS):
            assert owner.receive() == {"type": "retrying", "id": str(n)}
        owner.sync()
        for each in [owner, *crowd]:
            each.close()


def rolling_restarts():
    """Four workers keep retiring under load. They hand back safe jobs, and finish the others."""
    count, received, is_over = 3000, [], threading.Event()

    def serve_until_retired(jobs_to_do):
        peer, held = worker(["f"], slots=8), []
        peer.send({"type": "ping"})
        for message in iter(peer.receive, {"type": "retiring"}):
            if message["type"] == "pong":
                peer.send({"type": "retire" if jobs_to_do == 0 or is_over.is_set() else "ping"})
                continue
            received.append(message["args"])
            if jobs_to_do > 0:
                jobs_to_do -= 1
                peer.send({"type": "done", "job": message["job"]})
            else:
                held.append(message)
        for job in held:
            peer.sync()  # It isn't retired yet, and has no new job.
            peer.send({"type": "canceled" if job["args"] % 2 == 0 else "done", "job": job["job"]})
        assert peer.receive() == {"type": "retired"}
        peer.close()

    def keep_restarting(rng):
        while not is_over.is_set():
            serve_until_retired(rng.randrange(40))

    with broker(), concurrent.futures.ThreadPoolExecutor(4) as pool:
        client = Peer()
        client.send(*(call(n, "f", args=n, safe=n % 2 == 0) for n in range(count)))
        workers = [pool.submit(keep_restarting, random.Random(seed)) for seed in range(4)]
        answers, retries = {}, collections.Counter()
        try:
            while len(answers) < count:
                message = client.receive()
                assert message["id"] not in answers, message
                if message["type"] == "answer":
                    answers[message["id"]] = message
                else:
                    retries[message["id"]] += 1
        finally:
            is_over.set()
        for each in workers:
            each.result()

    times = collections.Counter(received)
    for tag, answer in answers.items():
        assert answer["status"] == "done", answer
        assert answer["attempts"] == times[int(tag)] == retries[tag] + 1, answer
    assert retries and all(int(tag) % 2 == 0 for tag in retries)


@contextlib.contextmanager
def demo_worker():
    script = os.path.join(os.path.dirname(os.path.abspath(__file__)), "..", "demo", "worker.py")
    process = subprocess.Popen([sys.executable, script, str(PORT)])
    try:
        yield process
    finally:
        process.kill()


def demo_retires():
    """On SIGTERM the demo's worker finishes a short job, and hands back a long one after 5 s."""
    with broker(), demo_worker() as old:
        client = Peer()
        client.send(call("short", "count", args=3), call("long", "count", args=100, safe=True))
        news = (each for each in iter(client.receive, None) if each["type"] != "progress")
        assert client.receive()["type"] == "progress"
        start = time.monotonic()
        old.terminate()
        assert next(news)["status"] == "done"
        assert next(news) == {"type": "retrying", "id": "long"}
        assert old.wait(10) == 0
        assert 5 <= time.monotonic() - start < 8

        with demo_worker() as new:
            assert client.receive() == {"type": "progress", "id": "long", "value": 1}
            client.send({"type": "cancel", "id": "long"})
            assert next(news)["attempts"] == 2
            new.terminate()
            assert new.wait(4) == 0


run([retiring_with_full_socket, big_worker_retires, rolling_restarts, demo_retires])
