#!/usr/bin/env python3
"""Starts the built broker on data that it has saved, or that another broker is using."""
import subprocess

from harness import PORT, Broker, Client, confirmations, operator, run, subscriber


def a_large_backlog_outlasts_a_kill_and_a_shutdown():
    count = 500_000
    message = b"m" * 100
    with Broker("backlog") as broker:
        assert operator().ask(b"CAP t ann %d" % count) == b"OK 0"
        assert Client().publish(b"t", message, count) == confirmations(1, count)
        broker.kill()
        broker.start()
        broker.stop()
        broker.start()
        ann = subscriber(b"t", b"ann")
        for number in range(1, count + 1):
            assert ann.line() == b"MSG %d %s" % (number, message)
        assert ann.ask(b"ACK %d" % count) == b"OK %d" % count
        assert operator().ask(b"STATUS t") == b"OK %d 0 1" % count


def a_second_broker_leaves_the_data_to_the_first():
    with Broker("taken"):
        client = Client()
        assert client.ask(b"PUB t x") == b"OK 1"
        second = Broker("taken", port=PORT + 1)
        assert subprocess.run(second.command, env=second.environment, timeout=60).returncode == 3
        assert client.ask(b"PUB t x") == b"OK 2"


run([
    a_large_backlog_outlasts_a_kill_and_a_shutdown,
    a_second_broker_leaves_the_data_to_the_first,
])
