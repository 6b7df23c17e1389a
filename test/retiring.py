#!/usr/bin/env python3
"""Retires workers of the built broker: with a full socket, and under load."""
import collections
import concurrent.futures
import random
import threading

from harness import Peer, broker, call, run, worker


def retiring_with_full_socket():
    """The calls that hadn't left the broker go to another worker, though none is safe."""
    with broker():
        old = worker(["f"], slots=200)
        client = Peer()
        client.send(*(call(n, "f", args="x" * 500_000) for n in range(200)))
        client.sync()
        new = worker(["f"], slots=200)
        old.send({"type": "retire"})
        moved = [new.receive()]
        kept = list(iter(old.receive, {"type": "retiring"}))
        moved += [new.receive() for _ in range(199 - len(kept))]
        assert len({job["job"] for job in kept + moved}) == 200

        for peer, jobs in ((old, kept), (new, moved)):
            peer.send(*({"type": "done", "job": job["job"]} for job in jobs))
        assert old.receive() == {"type": "retired"}
        for _ in range(200):
            answer = client.receive()
            assert (answer.get("status"), answer.get("attempts")) == ("done", 1), answer
        for each in (old, new, client):
            each.sync()


def rolling_restarts():
    """Four workers keep retiring under load. They hand back safe jobs, and finish the others."""
    count, received, is_over = 3000, [], threading.Event()

    def serve_until_retired(jobs_to_do):
        peer, held = worker(["f"], slots=8), []
        peer.send({"type": "ping"})
        for message in iter(peer.receive, {"type": "retiring"}):
            if message["type"] == "pong":
                peer.send({"type": "retire" if jobs_to_do == 0 or is_over.is_set() else "ping"})
                continue
            received.append(message["args"])
            if jobs_to_do > 0:
                jobs_to_do -= 1
                peer.send({"type": "done", "job": message["job"]})
            else:
                held.append(message)
        for job in held:
            peer.sync()  # It isn't retired yet, and has no new job.
            peer.send({"type": "canceled" if job["args"] % 2 == 0 else "done", "job": job["job"]})
        assert peer.receive() == {"type": "retired"}
        peer.close()

    def keep_restarting(rng):
        while not is_over.is_set():
            serve_until_retired(rng.randrange(40))

    with broker(), concurrent.futures.ThreadPoolExecutor(4) as pool:
        client = Peer()
        client.send(*(call(n, "f", args=n, safe=n % 2 == 0) for n in range(count)))
        workers = [pool.submit(keep_restarting, random.Random(seed)) for seed in range(4)]
        answers, retries = {}, collections.Counter()
        try:
            while len(answers) < count:
                message = client.receive()
                assert message["id"] not in answers, message
                if message["type"] == "answer":
                    answers[message["id"]] = message
                else:
                    retries[message["id"]] += 1
        finally:
            is_over.set()
        for each in workers:
            each.result()

    times = collections.Counter(received)
    for tag, answer in answers.items():
        assert answer["status"] == "done", answer
        assert answer["attempts"] == times[int(tag)] == retries[tag] + 1, answer
    assert retries and all(int(tag) % 2 == 0 for tag in retries)


run([retiring_with_full_socket, rolling_restarts])
