#!/usr/bin/env python3
"""Runs the programs in demo/ against the built broker."""
import contextlib
import os
import subprocess
import sys
import time

from harness import PORT, Peer, broker, call, run


def demo_command(name, *args):
    script = os.path.join(os.path.dirname(os.path.abspath(__file__)), "..", "demo", name)
    return [sys.executable, script, str(PORT), *args]


@contextlib.contextmanager
def demo_worker():
    process = subprocess.Popen(demo_command("worker.py", "region=eu"))
    try:
        yield process
    finally:
        process.kill()


def demo_call(request):
    """Returns the exit code, and the lines that it printed."""
    ended = subprocess.run(demo_command("call.py", request), capture_output=True, timeout=30)
    return ended.returncode, ended.stdout.decode().splitlines()


def first_call():
    """This is README.md's first call, and then one that fails."""
    with broker(), demo_worker():
        assert demo_call('{"function": "count", "args": 2, "timeout_ms": 5000}') == (0, [
            '{"type":"progress","id":"1","value":1}',
            '{"type":"progress","id":"1","value":2}',
            '{"type":"answer","id":"1","status":"done","attempts":1,"value":2}',
        ])
        assert demo_call('{"function": "count", "args": "x", "timeout_ms": 5000}') == (1, [
            '{"type":"answer","id":"1","status":"failed","attempts":1,'
            '"value":"the argument has to be a whole number"}',
        ])


def demo_retires():
    """On SIGTERM the demo's worker finishes a short job, and hands back a long one after 5 s."""
    with broker(), demo_worker() as old:
        client = Peer()
        client.send(call("short", "count", args=3), call("long", "count", args=100, safe=True))
        news = (each for each in iter(client.receive, None) if each["type"] != "progress")
        assert client.receive()["type"] == "progress"
        start = time.monotonic()
        old.terminate()
        assert next(news)["status"] == "done"
        assert next(news) == {"type": "retrying", "id": "long"}
        assert old.wait(10) == 0
        assert 5 <= time.monotonic() - start < 8

        with demo_worker() as new:
            assert client.receive() == {"type": "progress", "id": "long", "value": 1}
            client.send({"type": "cancel", "id": "long"})
            assert next(news)["attempts"] == 2
            new.terminate()
            assert new.wait(4) == 0


run([first_call, demo_retires])
