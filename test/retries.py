#!/usr/bin/env python3
"""Uses up calls' retries on the built broker: with a full socket, at full size, and in a pool."""
import collections
import concurrent.futures

from harness import (
    MAX_OPEN_CALLS, Peer, broker, call, client_with_calls, deadlines_kept, run, safe_call, worker,
)


def out_of_retries(tag, attempts):
    return {
        "type": "answer",
        "id": str(tag),
        "status": "uncertain",
        "attempts": attempts,
        "reason": "its worker was lost, and it had no retries left",
    }


def lost_with_full_socket():
    """The calls that hadn't left the broker go to another worker, though none has a retry."""
    with broker():
        lost = worker(["f"], slots=200)
        client = Peer()
        args = "x" * 500_000
        client.send(*(call(n, "f", safe=True, max_retries=0, args=args) for n in range(200)))
        client.sync()
        spare = worker(["f"], slots=200)
        lost.close()
        first = spare.receive()
        spare.send({"type": "done", "job": first["job"]})

        sent = 0
        while (answer := client.receive()).get("status") != "done":
            assert answer == out_of_retries(sent, 1), answer
            sent += 1
        assert 0 < sent < 200 and answer["id"] == str(sent), answer
        for job in [first] + [spare.receive() for _ in range(199 - sent)]:
            assert job["attempt"] == 1, job["attempt"]
        for each in (spare, client):
            each.sync()


def most_calls_run_out():
    """Deadlines are kept to about a second while the most calls use up their retries together."""
    with broker():
        owner = client_with_calls(safe_call)
        for attempt in (1, 2, 3):
            big = worker(["f"], slots=MAX_OPEN_CALLS)
            for _ in range(MAX_OPEN_CALLS):
                assert big.receive()["attempt"] == attempt

            with deadlines_kept(within=1, timeout_ms=20):
                big.close()
                for n in range(MAX_OPEN_CALLS):
                    retrying = {"type": "retrying", "id": str(n)}
                    assert owner.receive() == (retrying if attempt < 3 else out_of_retries(n, 3))
        owner.sync()


def calls_that_crash_workers():
    """Four clients' calls crash a pool at once, and each costs one worker more than its retries."""
    costs = {"none": 1, "one": 2, "default": 3, "most": 101}

    def crash_on_first_job(peer):
        job = peer.receive()
        peer.close()
        return job.get("args")

    def make_call(tag):
        client = Peer()
        limit = {} if tag == "default" else {"max_retries": costs[tag] - 1}
        client.send(call(tag, "f", args=tag, safe=True, **limit))
        for _ in range(costs[tag] - 1):
            assert client.receive() == {"type": "retrying", "id": tag}
        assert client.receive() == out_of_retries(tag, costs[tag])
        client.sync()

    with concurrent.futures.ThreadPoolExecutor(120) as pool, broker():
        crashes = [pool.submit(crash_on_first_job, worker(["f"], slots=1)) for _ in range(110)]
        list(pool.map(make_call, costs))

    # The survivors are only sent the shutdown's error.
    assert collections.Counter(each.result() for each in crashes) == {**costs, None: 3}


run([lost_with_full_socket, most_calls_run_out, calls_that_crash_workers])
