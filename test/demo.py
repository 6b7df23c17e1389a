#!/usr/bin/env python3
"""Runs the programs in demo/ against the built broker."""
import contextlib
import os
import subprocess
import sys
import time

from harness import PORT, Peer, broker, call, run


@contextlib.contextmanager
def demo_worker():
    script = os.path.join(os.path.dirname(os.path.abspath(__file__)), "..", "demo", "worker.py")
    process = subprocess.Popen([sys.executable, script, str(PORT)])
    try:
        yield process
    finally:
        process.kill()


def demo_retires():
    """On SIGTERM the demo's worker finishes a short job, and hands back a long one after 5 s."""
    with broker(), demo_worker() as old:
        client = Peer()
        client.send(call("short", "count", args=3), call("long", "count", args=100, safe=True))
        news = (each for each in iter(client.receive, None) if each["type"] != "progress")
        assert client.receive()["type"] == "progress"
        start = time.monotonic()
        old.terminate()
        assert next(news)["status"] == "done"
        assert next(news) == {"type": "retrying", "id": "long"}
        assert old.wait(10) == 0
        assert 5 <= time.monotonic() - start < 8

        with demo_worker() as new:
            assert client.receive() == {"type": "progress", "id": "long", "value": 1}
            client.send({"type": "cancel", "id": "long"})
            assert next(news)["attempts"] == 2
            new.terminate()
            assert new.wait(4) == 0


run([demo_retires])
