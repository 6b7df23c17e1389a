#!/usr/bin/env python3
"""Loses workers of the built broker: with a full socket, to calls that crash them, and at random."""
import collections
import concurrent.futures
import contextlib
import random

from harness import Peer, broker, call, in_background, out_of_retries, run, worker


def lost_with_full_socket():
    """The calls that hadn't left the broker go to another worker, though none has a retry."""
    with broker():
        lost = worker(["f"], slots=200)
        client = Peer()
        args = "x" * 500_000
        client.send(*(call(n, "f", safe=True, max_retries=0, args=args) for n in range(200)))
        client.sync()
        spare = worker(["f"], slots=200)
        lost.close()
        first = spare.receive()
        spare.send({"type": "done", "job": first["job"]})

        sent = 0
        while (answer := client.receive()).get("status") != "done":
            assert answer == out_of_retries(sent, 1), answer
            sent += 1
        assert 0 < sent < 200 and answer["id"] == str(sent), answer
        for job in [first] + [spare.receive() for _ in range(199 - sent)]:
            assert job["attempt"] == 1, job["attempt"]
        for each in (spare, client):
            each.sync()


def calls_that_crash_workers():
    """Four clients' calls crash a pool at once, and each costs one worker more than its retries."""
    costs = {"none": 1, "one": 2, "default": 3, "most": 101}

    def crash_on_first_job(peer):
        job = peer.receive()
        peer.close()
        return job.get("args")

    def make_call(tag):
        client = Peer()
        limit = {} if tag == "default" else {"max_retries": costs[tag] - 1}
        client.send(call(tag, "f", args=tag, safe=True, **limit))
        for _ in range(costs[tag] - 1):
            assert client.receive() == {"type": "retrying", "id": tag}
        assert client.receive() == out_of_retries(tag, costs[tag])
        client.sync()

    with concurrent.futures.ThreadPoolExecutor(120) as pool, broker():
        crashes = [pool.submit(crash_on_first_job, worker(["f"], slots=1)) for _ in range(110)]
        list(pool.map(make_call, costs))

    # The survivors are only sent the shutdown's error.
    assert collections.Counter(each.result() for each in crashes) == {**costs, None: 3}


def dying_workers():
    """Checks the rules from outside, while workers keep vanishing with jobs in hand."""
    count, slots = 1500, 3
    received, broken_rules = [], []

    def live_and_die(zone, rng):
        with contextlib.suppress(OSError):  # The broker stops when the test is over.
            while True:
                peer = Peer()
                peer.send({
                    "type": "register", "functions": ["f"], "slots": slots, "labels": {"zone": zone},
                })
                held = []
                while rng.random() > 0.05:
                    # Whatever comes before the pong was sent while these jobs were held.
                    peer.send({"type": "ping"})
                    for message in iter(peer.receive, {"type": "pong"}):
                        if message is None:
                            return
                        if message["type"] == "run":
                            held.append(message["job"])
                            received.append(message["args"]["tag"])
                            if len(held) > slots or message["args"]["zone"] != zone:
                                broken_rules.append(message)
                    if held:
                        peer.send({"type": "done", "job": held.pop(rng.randrange(len(held)))})
                peer.close()

    with broker() as process:
        clients = [Peer() for _ in range(3)]
        for c, client in enumerate(clients):
            for n in range(count):
                tag, zone = f"{c}-{n}", "ab"[n // 2 % 2]
                condition = {"test": "one_of", "label": "zone", "values": [zone]}
                args = {"tag": tag, "zone": zone}
                retries = {"safe": True, "max_retries": 100} if n % 2 == 0 else {}
                client.send(call(tag, "f", args=args, conditions=[condition], **retries))
        for seed, zone in enumerate("aabb"):
            in_background(live_and_die, zone, random.Random(seed))

        answers = {}
        for c, client in enumerate(clients):
            while len(answers) < count * (c + 1):
                message = client.receive()
                assert message["id"] not in answers, message
                if message["type"] == "answer":
                    answers[message["id"]] = message
            client.sync()

    assert not broken_rules, broken_rules
    times = collections.Counter(received)
    for tag, answer in answers.items():
        assert times[tag] <= answer["attempts"], answer
        if int(tag.split("-")[1]) % 2 == 0:
            assert answer["status"] == "done", answer
        else:
            assert answer["status"] in ("done", "uncertain") and answer["attempts"] == 1, answer
    assert any(answer["attempts"] > 1 for answer in answers.values())
    assert any(answer["status"] == "uncertain" for answer in answers.values())


run([lost_with_full_socket, calls_that_crash_workers, dying_workers])
