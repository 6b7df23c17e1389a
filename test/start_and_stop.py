#!/usr/bin/env python3
"""Checks how the built broker starts, and how it shuts down."""
import subprocess

from harness import (
    ADDRESS, MAX_OPEN_CALLS, PROGRAM, Peer, avoiding_three_of, broker, call, client_with_calls,
    pool, run,
)


def second_broker():
    def exit_code(*options):
        return subprocess.run([PROGRAM, *options], capture_output=True, timeout=30).returncode

    with broker():
        assert exit_code() == 2
        assert exit_code("--listen", ADDRESS) == 1
        Peer().sync()


def expect_answers_at_shutdown(process, client, count, others=[]):
    """Stops the broker. Returns the client's answers, of which each call has to get one."""
    process.terminate()
    *answers, last = iter(client.receive, None)
    assert len({each["id"] for each in answers}) == len(answers) == count, len(answers)
    assert last == {"type": "error", "reason": "the broker is shutting down"}
    for each in [client, *others]:
        each.close()
    process.wait(10)
    return answers


def shutdown_answers_in_order():
    with broker() as process:
        client = client_with_calls(lambda n: call(n, "nobody"), count=10_000)
        answers = expect_answers_at_shutdown(process, client, 10_000)
        assert [each["id"] for each in answers] == [str(n) for n in range(10_000)]


def shutdown_with_a_pool_and_a_varied_backlog():
    hosts = [str(n) for n in range(1000)]
    with broker() as process:
        workers, owner = pool([["f"]] * len(hosts)), client_with_calls(avoiding_three_of(hosts))
        expect_answers_at_shutdown(process, owner, MAX_OPEN_CALLS, others=workers)


run([second_broker, shutdown_answers_in_order, shutdown_with_a_pool_and_a_varied_backlog])
