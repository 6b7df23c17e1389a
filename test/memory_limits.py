#!/usr/bin/env python3
"""Checks what the built broker gives up when a quota is reached, or its memory runs short."""
import contextlib
import select

from harness import Peer, broker, call, client_with_calls, echo, in_background, run, worker


def most_unread_answers():
    """With memory to spare, a client may leave 256 MiB unread, and is dropped past that."""
    with broker():
        padding = "x" * 1_000_000
        busy = worker(["f"], slots=321)
        deaf = Peer()
        deaf.send(*(call(n, "f") for n in range(321)))
        jobs = [busy.receive()["job"] for _ in range(321)]
        for job in jobs[:268]:
            busy.send({"type": "done", "job": job, "value": padding})
        busy.sync()

        # The sockets hold some answers too. The last job is still running when the client is dropped.
        for job in jobs[268:-1]:
            busy.send({"type": "done", "job": job, "value": padding})
        assert {"type": "cancel", "job": jobs[-1]} in iter(busy.receive, None)
        deaf.close()


def calls_fill_memory():
    with broker(memory_limit="200M"):
        client = Peer()
        for n in range(200):
            client.send(call(n, "nobody", args="x" * 1_000_000))
        assert client.receive()["reason"] == "the broker is full"
        client.close()


def answers_fill_memory():
    """A client that never reads is dropped, and the others are served."""
    with broker(memory_limit="200M"):
        padding = "x" * 1_000_000
        busy = worker(["f"], slots=300)
        deaf = Peer()
        deaf.send(*(call(n, "f") for n in range(300)))
        for job in [busy.receive() for _ in range(300)]:
            busy.send({"type": "done", "job": job["job"], "value": padding})
        busy.send({"type": "ping"})
        assert any(each["type"] == "cancel" for each in list(iter(busy.receive, {"type": "pong"})))

        in_background(echo, worker(["echo"], slots=1), 1)
        client = Peer()
        client.send(call(0, "echo"))
        assert client.receive()["status"] == "done"
        deaf.close()


def unfinished_lines_fill_memory():
    """A client that's ended for want of memory, partway through a line, still gets its answers.

    This fills just over half of the memory. Near the limit, the runtime resets connections instead.
    """
    with broker(memory_limit="200M"):
        hog = client_with_calls(lambda n: call(n, "nobody", args="x" * 1_000_000), count=85)
        clients = [Peer() for _ in range(30)]
        for client in clients:
            client.send(call("a", "nobody"))
            client.sync()
        for client in clients:
            client.socket.sendall(b" " * 1_000_000)

        ended, _, _ = select.select([client.socket for client in clients], [], [], 30)
        assert ended
        for client in clients:
            if client.socket in ended:
                answer = client.receive()
                assert (answer.get("id"), answer.get("status")) == ("a", "rejected"), answer
                assert client.receive() == {"type": "error", "reason": "the broker is full"}
        for client in [hog, *clients]:
            client.close()


def at_the_memory_limit():
    """Each client is answered or disconnected. One that's left waiting times this out."""
    with broker(memory_limit="200M"):
        hog = client_with_calls(lambda n: call(n, "nobody", args="x" * 1_000_000), count=85)
        clients = [Peer() for _ in range(400)]
        for client in clients:
            client.send(call("a", "nobody", timeout_ms=2000))

        def send_part_of_a_line(client):
            with contextlib.suppress(ConnectionError):
                client.socket.sendall(b" " * 1_000_000)

        for client in clients[100:]:
            in_background(send_part_of_a_line, client)
        for client in clients:
            with contextlib.suppress(ConnectionError):
                for message in iter(client.receive, None):
                    if message["type"] == "answer":
                        break
        for client in [hog, *clients]:
            client.close()


run([
    most_unread_answers,
    calls_fill_memory,
    answers_fill_memory,
    unfinished_lines_fill_memory,
    at_the_memory_limit,
])
