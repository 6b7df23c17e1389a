#!/usr/bin/env python3
"""Checks that neither direction of a connection holds up the other, even when a socket is full."""
import json
import select
import signal

from harness import MAX_LINE, Peer, broker, call, echo, in_background, memory, run, worker


def longest_lines():
    """The client writes everything before it reads, and the worker does one thing at a time."""
    with broker():
        in_background(echo, worker(["echo"], slots=12), 12)
        client = Peer()
        padding = "x" * (MAX_LINE - len(json.dumps(call(10, "echo", args=""))))
        client.send(*(call(n, "echo", args=padding) for n in range(10, 22)))
        for _ in range(12):
            assert client.receive()["value"] == padding


def answers_during_a_burst():
    """A client that reads all that it's sent isn't dropped, however many calls it sends at once."""
    with broker():
        busy = worker(["f"], slots=400)
        client = Peer()
        client.send(*(call(n, "f") for n in range(400)))
        jobs = [busy.receive()["job"] for _ in range(400)]
        client.send(*(call(n, "nobody") for n in range(400, 10_000)))
        answers = 0
        while answers < 400:
            if jobs and not select.select([client.socket], [], [], 0)[0]:
                line = b'{"type":"done","job":%d,"value":"%b"}\n' % (jobs.pop(), b"x" * 1_000_000)
                busy.socket.sendall(line)
            else:
                piece = client.socket.recv(MAX_LINE)
                assert piece, f"dropped after {answers} lines"
                answers += piece.count(b"\n")


def worker_with_full_socket(client):
    """Returns a worker with more jobs than its socket holds, and the job of the client's call a."""
    busy = worker(["f"], slots=17)
    client.send(call("a", "f"))
    job = busy.receive()["job"]
    client.send(*(call(n, "f", args="x" * 1_000_000) for n in range(16)))
    client.sync()
    return busy, job


def answer_behind_large_jobs():
    with broker():
        client = Peer()
        busy, job = worker_with_full_socket(client)
        busy.send({"type": "done", "job": job})
        answer = client.receive()
        assert (answer["id"], answer["status"]) == ("a", "done"), answer
        busy.close()


def lines_from_full_sockets():
    """Each line has its effect though its sender's socket is full, even if a worker then goes."""
    for leaves in (False, True):
        for kind in ("progress", "done", "failed", "canceled"):
            with broker() as process:
                client = Peer()
                busy, job = worker_with_full_socket(client)
                process.send_signal(signal.SIGSTOP)  # It's to find the line and the reset together.
                busy.send({"type": kind, "job": job, "value": 7})
                if leaves:
                    busy.close()
                process.send_signal(signal.SIGCONT)
                news = client.receive()
                assert (news.get("status", news["type"]), news.get("value")) == (kind, 7), news
                busy.close()

    for line, order in ((call("b", "f"), "run"), ({"type": "cancel", "id": "a"}, "cancel")):
        with broker():
            busy = worker(["f"], slots=17)
            deaf = Peer()
            deaf.send(*(call(tag, "f") for tag in [*range(16), "a"]))
            for job in [busy.receive() for _ in range(17)][:16]:
                busy.send({"type": "done", "job": job["job"], "value": "x" * 1_000_000})
            busy.sync()
            deaf.send(line)
            assert busy.receive()["type"] == order
            deaf.close()


def endless_report():
    """A report of 200 MiB costs only its job and a few MiB, even if its worker's socket is full."""
    for is_full in (False, True):
        with broker() as process:
            client = Peer()
            if is_full:
                busy, job = worker_with_full_socket(client)
            else:
                busy = worker(["f"], slots=2)
                client.send(call("a", "f", safe=True), call("b", "f"), call("c", "f", args="c"))
                job, _ = (busy.receive()["job"] for _ in range(2))
            before = memory(process, peak=True)
            busy.socket.sendall(b'{"type":"done","job":%d,"value":' % job)
            for _ in range(200):
                busy.socket.sendall(b" " * MAX_LINE)
            busy.socket.sendall(b'{"type":"done","job":%d}' % (job + 1))
            client.sync()

            busy.socket.sendall(b"\n")
            answer = client.receive()
            assert (answer["id"], answer["status"]) == ("a", "uncertain"), answer
            assert str(MAX_LINE) in answer["reason"], answer
            client.sync()
            assert is_full or busy.receive()["args"] == "c"
            growth = memory(process, peak=True) - before
            assert growth < 8 << 20, growth
            busy.close()


run([
    longest_lines,
    answers_during_a_burst,
    answer_behind_large_jobs,
    lines_from_full_sockets,
    endless_report,
])
