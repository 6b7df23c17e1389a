"""Starts the built broker and talks to it, for the scripts beside this file.

PROGRAM is the broker's path, and PORT is a free port.
"""
import concurrent.futures
import contextlib
import json
import os
import random
import resource
import socket
import subprocess
import threading
import time

PROGRAM = os.environ["PROGRAM"]
PORT = int(os.environ["PORT"])
ADDRESS = f"127.0.0.1:{PORT}"
MAX_LINE = 1 << 20
MAX_OPEN_CALLS = 100_000

_, most_files = resource.getrlimit(resource.RLIMIT_NOFILE)
resource.setrlimit(resource.RLIMIT_NOFILE, (most_files, most_files))


class Peer:
    def __init__(self):
        self.socket = socket.create_connection(("127.0.0.1", PORT), timeout=60)
        self.socket.setsockopt(socket.IPPROTO_TCP, socket.TCP_NODELAY, 1)
        self.lines = self.socket.makefile("rb")

    def send(self, *messages):
        self.socket.sendall("".join(json.dumps(each) + "\n" for each in messages).encode())

    def receive(self):
        line = self.lines.readline()
        return json.loads(line) if line else None

    def sync(self):
        """Returns once the broker has handled all that this peer has sent."""
        self.send({"type": "ping"})
        assert self.receive() == {"type": "pong"}

    def close(self):
        self.lines.close()
        self.socket.close()


def registration(functions, slots, labels={}, **fields):
    return {"type": "register", "functions": functions, "slots": slots, "labels": labels, **fields}


def worker(functions, slots, labels={}, **fields):
    peer = Peer()
    peer.send(registration(functions, slots, labels, **fields))
    assert peer.receive() == {"type": "registered"}
    return peer


def call(tag, function, **fields):
    return {"type": "call", "id": str(tag), "function": function, "timeout_ms": 120_000, **fields}


def on_host(test, values):
    return {"test": test, "label": "host", "values": values}


def safe_call(tag):
    return call(tag, "f", safe=True)


def avoiding_three_of(hosts):
    """Makes calls to f that each avoid other hosts. A call's argument is its condition."""
    rng = random.Random(1)

    def make_call(tag):
        condition = on_host("none_of", rng.sample(hosts, 3))
        return call(tag, "f", timeout_ms=3_600_000, conditions=[condition], args=condition)

    return make_call


def out_of_retries(tag, attempts):
    return {
        "type": "answer",
        "id": str(tag),
        "status": "uncertain",
        "attempts": attempts,
        "reason": "its worker was lost, and it had no retries left",
    }


def client_with_calls(make_call, count=MAX_OPEN_CALLS):
    """Returns a client that has made `make_call(n)` for each n. None of them has been answered."""
    client = Peer()
    client.send(*map(make_call, range(count)))
    client.sync()
    return client


def echo(peer, count):
    for _ in range(count):
        job = peer.receive()
        peer.send({"type": "done", "job": job["job"], "value": job.get("args")})


def in_background(work, *args):
    threading.Thread(target=work, args=args, daemon=True).start()


@contextlib.contextmanager
def broker(memory_limit="2G"):
    command = [PROGRAM, "--listen", ADDRESS]
    process = subprocess.Popen(
        command, stdout=subprocess.PIPE, env={**os.environ, "STET_MEMORY": memory_limit}
    )
    try:
        assert process.stdout.readline().startswith(b"listening")
        yield process
        process.terminate()
        assert process.wait(10) == 0
    finally:
        process.kill()


def memory(process, peak=False):
    """Returns the bytes that a process has in memory now, or the most that it has ever had."""
    field = "VmHWM" if peak else "VmRSS"
    with open(f"/proc/{process.pid}/status") as status:
        return next(int(line.split()[1]) << 10 for line in status if line.startswith(field))


@contextlib.contextmanager
def deadlines_kept(within=2, timeout_ms=500):
    """Meanwhile a client keeps calling a function that nobody offers, starting just before.

    Each call has to expire less than `within` seconds late. A stall can hide in the time that a call
    has to wait anyway, so a shorter `timeout_ms` catches shorter ones.
    """
    expired = {"type": "answer", "id": "a", "status": "expired", "attempts": 0}
    client, is_over = Peer(), threading.Event()
    client.sync()

    def make_call():
        deadline = time.monotonic() + timeout_ms / 1000
        client.send(call("a", "nobody", timeout_ms=timeout_ms))
        return deadline

    def worst_lateness(deadline):
        worst = 0
        while True:
            answer = client.receive()
            assert answer == expired, answer
            worst = max(worst, time.monotonic() - deadline)
            if is_over.is_set():
                return worst
            deadline = make_call()

    with concurrent.futures.ThreadPoolExecutor() as threads:
        lateness = threads.submit(worst_lateness, make_call())
        try:
            yield
        finally:
            is_over.set()
    assert lateness.result() < within, f"a deadline was {lateness.result():.1f} s late"
    client.close()


def pool(offers, slots=1):
    """Registers a worker for each list of functions, all at once, each with its own host label."""
    workers = [Peer() for _ in offers]
    Peer().sync()  # Otherwise the pace at which they're accepted would spread them out.
    for n, functions in enumerate(offers):
        workers[n].send(registration(functions, slots, {"host": str(n)}, max_silence_ms=600_000))
    for each in workers:
        assert each.receive() == {"type": "registered"}
    return workers


def lose_half_and_retire_the_rest(workers):
    """Does both at once. Returns those that were lost, and those that have asked to retire."""
    lost, retiring = workers[::2], workers[1::2]
    for one, other in zip(lost, retiring):
        one.close()
        other.send({"type": "retire"})
    return lost, retiring


def run(checks):
    for check in checks:
        start = time.monotonic()
        check()
        print(f"{check.__name__}: {time.monotonic() - start:.1f} s", flush=True)
