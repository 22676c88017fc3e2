#!/usr/bin/env python3
"""Runs the built broker with the most subscribers, and with one that has a long backlog."""
from harness import (Broker, Client, Worker, becomes_true, confirmations, keep_for_ann, operator,
                     run, status)


def a_topic_takes_the_most_subscribers():
    with Broker("subscribers"):
        olga = operator()
        olga.socket.sendall(b"".join(b"CAP t %0128d 5000\n" % index for index in range(10_001)))
        assert [olga.line() for _ in range(10_000)] == [b"OK 0"] * 10_000
        assert olga.line() == b"ERR too_many_subscribers"
        assert Client().publish(b"t", b"m", 5_000) == confirmations(1, 5_000)
        assert olga.ask(b"STATUS t") == b"OK 5000 5000 10000"
        for index in range(10_000):
            assert olga.line() == b"SUBSCRIBER %0128d 0 5000 holding" % index


def acknowledgments_of_short_messages_take_effect():
    holding = b"SUBSCRIBER ann 27000 1000000 holding"
    with Broker("short", default_cap=10_000):
        keep_for_ann(1_000_000, b"x")
        ann = Worker(b"t")
        ann.work_with_pauses(27_000)
        assert becomes_true(2, lambda: status(b"t") == [b"OK 1000000 973000 1", holding])
        Client().publish(b"t", b"x", 25_000)
        assert status(b"t") == [b"OK 1025000 998000 1", holding]
        while ann.done < 1_025_000:
            ann.take_message()


run([
    a_topic_takes_the_most_subscribers,
    acknowledgments_of_short_messages_take_effect,
])
