#!/usr/bin/env python3
"""Checks that the built broker loses a silent worker on time, since real sockets can hide that."""
import collections
import time

from harness import Peer, broker, call, echo, in_background, run, worker


def large_calls_just_before_the_end():
    with broker():
        silent, client = worker(["f"], slots=8, max_silence_ms=3000), Peer()
        time.sleep(2.7)
        args = "x" * 1_000_000
        client.send(*(call(n, "f", safe=True, args=args, timeout_ms=2000) for n in range(8)))
        in_background(echo, worker(["f"], slots=8), 8)
        retries, answers = collections.Counter(), []
        while len(answers) < 8:
            message = client.receive()
            if message["type"] == "retrying":
                retries[message["id"]] += 1
            else:
                answers.append((message["status"], message["attempts"] - retries[message["id"]]))
        assert answers == [("done", 1)] * 8, answers
        assert set(retries.values()) == {1}, retries
        silent.close()


run([large_calls_just_before_the_end])
