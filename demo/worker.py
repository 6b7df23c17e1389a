#!/usr/bin/env python3
"""A worker that offers `count`, which counts up to its argument, a number every half second.

    demo/worker.py PORT [LABEL=VALUE ...]

On SIGTERM it retires, with 5 s for its jobs to end, and exits once it holds none.
"""
import json
import signal
import socket
import sys
import threading
import time

broker = socket.create_connection(("127.0.0.1", int(sys.argv[1])))
send_lock = threading.Lock()
cancels = {}  # an Event for each job that's running


def send(kind, **fields):
    with send_lock:
        broker.sendall(json.dumps({"type": kind, **fields}).encode() + b"\n")


def count(job, limit):
    if not isinstance(limit, int):
        return "failed", "the argument has to be a whole number"
    for number in range(1, limit + 1):
        if cancels[job].wait(0.5):
            return "canceled", None
        send("progress", job=job, value=number)
    return "done", limit


def run(job, args):
    status, value = count(job, args)
    del cancels[job]
    send(status, job=job, value=value)


def keep_alive():
    while True:
        time.sleep(10)
        send("ping")


def retire_on_sigterm():
    signal.sigwait([signal.SIGTERM])
    send("retire", grace_ms=5000)


# A thread waits for the signal, since a handler could interrupt a send and wait for its lock.
signal.pthread_sigmask(signal.SIG_BLOCK, [signal.SIGTERM])
send("register", functions=["count"], slots=2, labels=dict(a.split("=", 1) for a in sys.argv[2:]))
threading.Thread(target=keep_alive, daemon=True).start()
threading.Thread(target=retire_on_sigterm, daemon=True).start()
for line in broker.makefile("rb"):
    message = json.loads(line)
    if message["type"] == "run":
        cancels[message["job"]] = threading.Event()
        threading.Thread(target=run, args=(message["job"], message.get("args")), daemon=True).start()
    elif message["type"] == "cancel" and (cancel := cancels.get(message["job"])):
        cancel.set()
    elif message["type"] == "retired":
        sys.exit()
    elif message["type"] == "error":
        sys.exit(message["reason"])
