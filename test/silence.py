#!/usr/bin/env python3
"""Checks that the built broker notices a peer that stops writing or reading, on real sockets."""
import collections
import concurrent.futures
import contextlib
import itertools
import socket
import time

from harness import Peer, broker, call, echo, in_background, run, worker


def large_calls_just_before_the_end():
    with broker():
        silent, client = worker(["f"], slots=8, max_silence_ms=3000), Peer()
        time.sleep(2.7)
        args = "x" * 1_000_000
        client.send(*(call(n, "f", safe=True, args=args, timeout_ms=2000) for n in range(8)))
        in_background(echo, worker(["f"], slots=8), 8)
        retries, answers = collections.Counter(), []
        while len(answers) < 8:
            message = client.receive()
            if message["type"] == "retrying":
                retries[message["id"]] += 1
            else:
                answers.append((message["status"], message["attempts"] - retries[message["id"]]))
        assert answers == [("done", 1)] * 8, answers
        assert set(retries.values()) == {1}, retries
        silent.close()


def silence_until_lost(name, last_words, args_size, calls_from, read_size):
    """Returns how long a worker with a limit of 3 s lasts after its last byte.

    From `calls_from` seconds on it's sent a call each 50 ms, and reads up to `read_size` as often.
    """
    silent, witness, client = worker([name], slots=1000, max_silence_ms=3000), Peer(), Peer()
    witness.send(call("a", name))
    assert silent.receive()["type"] == "run"
    time.sleep(0.5)
    start = time.monotonic()
    silent.socket.sendall(last_words)

    def keep_busy():
        with contextlib.suppress(OSError):
            time.sleep(calls_from)
            for n in range(30):
                client.send(call(n, name, args="x" * args_size))
                time.sleep(0.05)

    def keep_reading():
        with contextlib.suppress(OSError):
            while read_size and silent.socket.recv(read_size):
                time.sleep(0.05)

    in_background(keep_busy)
    in_background(keep_reading)
    assert witness.receive()["status"] == "uncertain"
    return time.monotonic() - start


def whatever_it_is_sent():
    last_words = [b'{"type":"ping"}\n', b'{"type":']
    args_sizes, read_sizes = [10, 60_000, 500_000], [0, 30_000, 1 << 20]
    cases = list(itertools.product(last_words, args_sizes, [0, 1.8], read_sizes))
    with broker(), concurrent.futures.ThreadPoolExecutor(len(cases)) as pool:
        times = pool.map(lambda case: silence_until_lost(str(case), *case), cases)
        wrong = [f"{took:.1f} s: {case}" for case, took in zip(cases, times) if not 3 <= took < 4]
    assert not wrong, "\n".join(wrong)


def worker_that_pings_but_never_reads():
    def keep_pinging(peer):
        with contextlib.suppress(OSError):
            while True:
                peer.send({"type": "ping"})
                time.sleep(0.2)

    with broker():
        deaf, client = worker(["f"], slots=16, max_silence_ms=2000), Peer()
        in_background(keep_pinging, deaf)
        calls = [call(n, "f", args="x" * 1_000_000, timeout_ms=60_000) for n in range(16)]
        start = time.monotonic()
        client.send(*calls)
        answers = [client.receive()]
        assert 2 <= time.monotonic() - start
        client.send({"type": "ping"})
        answers += iter(client.receive, {"type": "pong"})
        assert time.monotonic() - start < 4
        assert 0 < len(answers) < 16 and answers == [
            {"type": "answer", "id": str(n), "status": "uncertain", "attempts": 1}
            for n in range(len(answers))
        ], answers

        spare = worker(["f"], slots=16)
        for n in range(len(answers), 16):
            job = spare.receive()
            assert job["attempt"] == 1, job["attempt"]
            spare.send({"type": "done", "job": job["job"]})
            answer = client.receive()
            assert (answer["id"], answer["status"]) == (str(n), "done"), answer
        spare.sync()
        deaf.close()


def client_that_closes_its_sending_side():
    with broker():
        busy, client = worker(["f"], slots=1), Peer()
        client.send(*(call(tag, "f", args=tag, timeout_ms=60_000) for tag in "ab"))
        client.sync()
        job = busy.receive()
        assert job["args"] == "a", job
        client.socket.shutdown(socket.SHUT_WR)
        assert client.receive() is None
        assert busy.receive() == {"type": "cancel", "job": job["job"]}
        busy.send({"type": "canceled", "job": job["job"]})
        busy.sync()
        busy.sync()  # A job for b could have come just behind the first pong.


run([
    large_calls_just_before_the_end,
    whatever_it_is_sent,
    worker_that_pings_but_never_reads,
    client_that_closes_its_sending_side,
])
